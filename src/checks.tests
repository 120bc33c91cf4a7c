import ./helpers { outline, page_of, warnings_in }
import ./samples { disk_type, file_type }

test "a comment that matches its function has no warnings" {
  expect warnings_in("/// Adds.\n/// @param a x\n/// @param b y\n/// @returns z\nfn f(a, b) -> T")
    == []
}

test "tags that no longer match are reported on their own lines" {
  source = `
    module m {
      /// Moves.
      /// @param y down
      /// @param speed gone
      /// @param x across
      /// @returns gone too
      fn move(x, y)
    }
    `
  expect warnings_in(source) == [
    "4: m.move has no parameter named speed",
    "5: x is declared before y, but documented after it",
    "6: m.move returns nothing, but has @returns",
  ]
}

test "only a function has parameters and a result" {
  expect warnings_in("/// @returns a\n/// @param b c\n{each("type", "module")} T") == [
    "1: @returns doesn't apply to T, which isn't a function",
    "2: @param doesn't apply to T, which isn't a function",
  ]
}

test "a renamed parameter is reported at both ends" {
  expect warnings_in("/// Waits.\n/// @param ms how long\nfn wait(seconds)")
    == ["2: wait has no parameter named ms", "3: wait has no @param for seconds"]
}

test "what's missing is reported, unless it's inherited" {
  source = `
    type Base {
      /// @param a first
      fn f(a) -> T
      fn g(a, b) -> T
    }
    type Child : Base {
      /// Own.
      /// @returns own
      fn f(renamed, added) -> T
    }
    `
  expect warnings_in(source) == [
    "3: Base.f has no description",
    "3: Base.f has no @returns for its result",
    "4: Base.g isn't documented",
    "9: Child.f has no @param for added",
    "9: Child.f inherits the text for renamed from a in Base.f, whose parameters differ",
  ]
}

test "text that's inherited from a longer list of parameters is reported" {
  source = file_type + "type Temp : File \{\n  fn open(mode)\n}\n"
  expect warnings_in(source)
    == ["8: Temp.open inherits the text for mode from path in File.open, whose parameters differ"]
  expect outline(page_of(source, "Temp")).last()
    == "where it is (from path in [File.html#open File.open])"
}

test "text that's inherited by a parameter that has moved is reported" {
  source =
    file_type + "type Swapped : File \{\n  /// @param mode its own text\n  fn open(mode, path)\n}\n"
  expect warnings_in(source) == [
    "9: Swapped.open inherits the text for path from mode in File.open, whose parameters differ",
  ]
  expect outline(page_of(source, "Swapped")).last()
    == "how to open it (from mode in [File.html#open File.open])"
}

test "a parameter that takes the place of one that moved is reported" {
  source = disk_type + `
    type Cloud : Disk {
      /// Uploads it.
      /// @param to where it goes
      fn copy(to, log)
    }
    `
  expect warnings_in(source)
    == ["10: Cloud.copy inherits the text for log from to in Disk.copy, whose parameters differ"]
  expect outline(page_of(source, "Cloud")).last()
    == "the file that is lost (from to in [Disk.html#copy Disk.copy])"
}

test "a parameter that's only renamed, is kept or has its own text isn't reported" {
  source = file_type + `
    type Renamed : File { fn open(place, how) }
    type Shorter : File { fn open(path) }
    type Temp : File {
      /// @param mode its own text
      fn open(mode)
    }
    `
  expect warnings_in(source) == []
  expect outline(page_of(source, "Temp")).last() == "its own text"
}

// The text around a place in a comment, outside code and examples, where words can be written.
table Setting | before: Str  | after: Str {
  description | ""           | ""
  parameter   | "@param a "  | ""
  result      | "@returns "  | ""
  see_label   | "@see f "    | ""
  link_label  | "\{@link f " | "}"
}

test "a link that can't work is reported on its line, wherever it's written" {
  setting = each(Setting.all)
  lines_down = each(0..3)
  link = each("\{@link gone}", "\{@link gone label}", "\{@link}", "\{@link gone")
  source = """
    type Base \{
      /// Everything is described here, so that nothing is missing below.
      /// @param a first
      /// @returns result
      fn f(a) -> T
    }
    type Child : Base \{
      /// {setting.before}{"words\n/// ".repeat(lines_down)}{link}{setting.after}
      fn f(a) -> T
    }
    """
  expect warnings_in(source).any(warning => warning.starts_with("{8 + lines_down}: "))
}

test "a no-break space is text, unless it's directly after the slashes" {
  line = each(" \u{a0}@param a b", "\u{a0}\u{a0}@param a b", " \u{a0}```", " \u{a0}")
  expect warnings_in("///{line}\nfn f(a)") == ["2: f has no @param for a"]
}

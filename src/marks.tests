// What @internal does to pages and warnings, which spans several modules. members.tests has what it
// does to that command.
import ./helpers { outline, page_of, warnings_in }
import ./reference
import ./samples { file_type, internal_parent, marked_close, marked_override, pool, pool_mark }

test "a marked function needs no documentation, and its note isn't checked" {
  source = `
    /// @internal
    fn trace(level: Int) -> Text

    type Buffer {
      /// Makes more room.
      /// @internal Goes in 3.0, once {@link nowhere} is done.
      fn grow(by: Int) -> Int
    }
    `
  expect warnings_in(source) == []
  expect outline(page_of(source, "Buffer")).last() == "type Buffer"
}

test "nothing in a marked module needs documentation, whichever file it's in" {
  (first, second) = each((pool, pool_mark), (pool_mark, pool))
  expect reference.of([first, second]).warnings == []
}

test "a module's later comment can mark it, and nothing else in that is checked" {
  first = "/// Pools.\nmodule pool \{ fn take() }\n"
  repeated = "3: module pool already has a comment, and that one is used"
  expect warnings_in("{first}/// \{@link}\n/// @internal\nmodule pool") == [repeated]
  expect warnings_in("{first}/// ```\n/// @internal\nmodule pool")
    == ["2: pool.take isn't documented", repeated]
}

test "a marked function keeps its other warnings" {
  stale = "/// @internal\n/// @param ms how long\nfn wait(seconds: Int)\n"
  expect warnings_in(stale) == ["2: wait has no parameter named ms"]
  expect outline(page_of(stale)) == ["Reference"]

  shorter = file_type + "type Temp : File \{\n  /// @internal\n  fn open(mode)\n}\n"
  expect warnings_in(shorter)
    == ["9: Temp.open inherits the text for mode from path in File.open, whose parameters differ"]
  expect not page_of(shorter, "Temp").contains("open")
}

test "a note's second paragraph is description, so an override publishes it" {
  source = `
    type Base {
      /// @internal Goes in 3.0.
      ///
      /// Unsafe for now.
      fn grow()
    }
    type File : Base { fn grow() }
    `
  expect outline(page_of(source, "File")).last() == "Unsafe for now. (from Base.grow)"
}

test "@internal marks wherever it begins a line, even in a wrapped sentence" {
  source = "/// Anything that is tagged\n/// @internal is left out.\nmodule m"
  expect warnings_in(source) == [] and outline(page_of(source)) == ["Reference"]
}

test "a second @internal is a repeated tag" {
  source = "/// @internal\n/// @internal again\nfn trace(level: Int)\n"
  expect warnings_in(source) == ["2: @internal is repeated, and the first one is used"]
  expect outline(page_of(source)) == ["Reference"]
}

test "a function that overrides an internal one still needs documentation" {
  base = each("/// @internal\ntype A \{ fn f() }", "type A \{\n/// @internal\nfn f() }")
  source = "type B : A \{ fn f() }\n{base}"
  expect warnings_in(source) == ["1: B.f isn't documented"]
  expect outline(page_of(source, "B")).last() == "Not documented."
}

test "a marked function doesn't uncover the one that it overrides" {
  expect not page_of(marked_override, each("B", "C")).contains("wait")
}

test "a marked function hands on its text, but not its mark, and gets no link" {
  expect warnings_in(marked_override) == []
  expect outline(page_of(marked_override, "D"))[3..]
    == ["Functions", "fn wait()", "Overrides B.wait", "Waits for ms. (from B.wait)"]
}

test "a marked function hides an unrelated parent's function of its name" {
  expect not page_of(marked_close, "File").contains("close")
}

test "a public type still lists the unmarked functions of an internal parent" {
  expect warnings_in(internal_parent) == []
  expect outline(page_of(internal_parent, "File"))[2..] == [
    "Inherits from Base",
    "Inherited from Base",
    "fn copy(count) -&gt; Base",
    "Copies count bytes.",
  ]
}

const misplaced = "@internal marks nothing unless it begins a line"

test "an @internal that doesn't begin its line is reported, and still shown" {
  trailing = "/// Makes more room.\n/// Grows it. @internal\nfn grow()\n"
  expect warnings_in(trailing) == ["2: {misplaced}"]
  expect outline(page_of(trailing)).last_items(2)
    == ["fn grow()", "Makes more room. Grows it. @internal"]

  spaced = "/// Grows it.\n/// @param by how much\n///\u{3000}@internal\nfn grow(by)\n"
  expect warnings_in(spaced) == ["3: {misplaced}"]
  expect outline(page_of(spaced)).last() == "how much \u{3000}@internal"
}

test "a misplaced @internal in a module's later comment is reported after the comment is" {
  expect warnings_in("/// Pools.\nmodule pool\n/// Helpers. @internal\nmodule pool\n")
    == ["3: module pool already has a comment, and that one is used", "3: {misplaced}"]
}

test "a misplaced @internal is reported before the other flaws in its line" {
  expect warnings_in(
    "/// \{@link} @internal\n/// @returns a\n/// @returns \{@link} @internal\nfn f() -> T"
  )
    == [
      "1: {misplaced}",
      "1: a link is written \{@link NAME} or \{@link NAME label}",
      "3: {misplaced}",
      "3: @returns is repeated, and the first one is used",
    ]
}

test "@internal isn't reported as a parameter's name, or in an unknown tag" {
  source = "/// Does it.\n/// @param @internal a\n/// @since @internal\nfn f()"
  expect warnings_in(source) == [
    "2: f has no parameter named @internal",
    "3: @since isn't a tag: the tags are @param, @returns, @see and @internal",
  ]
}

test "@internal isn't reported in code, a longer word, an example or a note" {
  source = """
    /// Reads `@internal` and the @internals, for team@internal.example.
    /// ```
    /// mark(@internal)
    /// ```
    fn read()
    /// @internal Stays @internal until 3.0.
    fn grow()
    """
  expect warnings_in(source) == []
  expect outline(page_of(source)).filter(line => line.starts_with("fn ")) == ["fn read()"]
}

// What's directly before or after an @internal.
table Neighbor | text: Str  | joins: Bool {
  space        | " "        | false
  ideographic  | "\u{3000}" | false
  no_break     | "\u{a0}"   | false
  accented     | "é"        | false
  hyphen       | "-"        | false
  brace        | "\{"       | false
  code         | " `a`"     | false
  lower        | "z"        | true
  upper        | "A"        | true
  digit        | "0"        | true
  underscore   | "_"        | true
}

type Mention =
  | bare(before: Neighbor, after: Neighbor)
  | in_code
  | in_wrapped_code
  | in_label
  | line_break

// How a block of a comment begins, and whether an @internal in its text is reported.
table Block          | opening: Str               | is_checked: Bool {
  description        | ""                         | true
  parameter          | "@param a"                 | true
  repeated_parameter | "@param a first\n@param a" | true
  result             | "@returns"                 | true
  short_result       | "@return"                  | true
  see                | "@see"                     | true
  see_label          | "@see f"                   | true
  note               | "@internal"                | false
  example            | "```\n"                    | false
}

test "each line with a misplaced @internal is reported once, and no other" (
  mentions: List<Mention>,
) {
  block = each(Block.all)
  var text = "{block.opening} x", expected = List<Int>()
  for mention in mentions {
    text.add(match mention {
      :bare(before, after) => " {before.text}@internal{after.text} x"
      :in_code => " `@internal` x"
      :in_wrapped_code => " ``a @internal\n` @internal`` x"
      :in_label => " \{@link f\nthe @internal} x"
      :line_break => "\nx"
    })

    if mention is :in_label
        or (mention is :bare(before, after) and not before.joins and not after.joins) {
      if block.is_checked { expected.push_unique(text.lines().size) }
    }
  }

  // Any of a module's comments could have marked it.
  below = each("fn f(a) -> T", "type T", "module m")
  source = "/// First.\nmodule m\n/// {text.replace("\n", "\n/// ")}\n{below}"
  expect warnings_in(source).filter(warning => warning.ends_with(misplaced))
    == expected.map(line => "{2 + line}: {misplaced}")
}

test "a misplaced @internal is found at the edge of a text, and beside backticks that aren't code" {
  text = each(
    "@returns @internal",
    "@see @internal",
    "`a`@internal`b`",
    "``@internal`",
    "\{@link f `} @internal `a`",
    "\{@link f `@internal`}",
  )
  expect warnings_in("/// {text}\nfn f() -> T").has("1: {misplaced}")
}

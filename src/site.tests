import ./entries
import ./helpers { id_of, outline, page_of, warnings_in }
import ./reference
import ./samples { disk_type }

fn files(source: Str) -> List<Text> {
  library = reference.of([source]).library
  Site(library).files.values()
}

fn description(source: Str, function: Str) -> Text {
  library = reference.of([source]).library
  id = id_of(library, function)
  passage = entries.of(library, id).description else panic("the function has no description")
  Site(library).paragraph(passage.paragraphs[0], passage.author, id).into_text()
}

test "no two pages share a file, even on a disk that ignores case" {
  expect files("module m \{ type Url  type URL  fn f() }  module index")
    == ["index.html", "m.html", "m.Url.html", "m.URL-2.html", "index-2.html"]
}

test "a name that's too long for a file is cut" {
  long = "a".repeat(200)
  expect files("type {long}b  type {long}c") == ["index.html", "{long}.html", "{long}-2.html"]
}

test "links lead to pages, functions and parameters, and a broken one is only text" {
  expect description(
    "/// \{@link .T} \{@link T.g it} \{@link p} \{@link x}\nfn f(p)\ntype T \{ fn g() }",
    "f",
  )
    == `<a href="./T.html"><code>T</code></a> <a href="./T.html#g">it</a> `
      + `<a href="./index.html#f.p"><code>p</code></a> <code>x</code>`
}

test "an inherited link means what it meant to its author" {
  source = `
    module old {
      fn help()
      type Base {
        /// {@link help} {@link a} {@link b}
        fn f(a, b)
      }
    }
    module new {
      fn help()
      type Child : old.Base { fn f(b) }
    }
    `
  expect description(source, "new.Child.f")
    == `<a href="./old.html#help"><code>help</code></a> `
      + `<a href="./old.Base.html#f.a"><code>a</code></a> `
      + `<a href="./old.Base.html#f.b"><code>b</code></a>`
}

test "an inherited link follows a parameter that was renamed, and not one that moved" {
  source = disk_type + `
    type Cloud : Disk {
      /// @param to the file that is lost
      /// @param from the file to read
      fn copy(to, from)
    }
    type Sub : Cloud
    type Tape : Disk { fn copy(source, target) }
    type List {
      /// Adds {@link item} to the list.
      /// @param item what to add
      fn add(item)
    }
    type Deque : List {
      /// @param index where it goes
      /// @param item what to add
      fn add(index, item)
    }
    `
  from_disk = "(from [Disk.html#copy Disk.copy])"
  as_written = "Overwrites [Disk.html#copy.to to] with [Disk.html#copy.from from]. {from_disk}"
  expect warnings_in(source) == []
  expect outline(page_of(source, "Cloud")).has(as_written)
  expect outline(page_of(source, "Sub")).has(as_written)
  expect outline(page_of(source, "Tape")).has(
    "Overwrites [Tape.html#copy.target target] with [Tape.html#copy.source source]. {from_disk}"
  )
  expect outline(page_of(source, "Deque"))
    .has("Adds [List.html#add.item item] to the list. (from [List.html#add List.add])")
}

test "a comment can't add markup" {
  expect description("/// <i>& `<b>` \{@link f <u>} \{@link <s>}\nfn f()", "f")
    == `&lt;i&gt;&amp; <code>&lt;b&gt;</code> <a href="./index.html#f">&lt;u&gt;</a> <code>&lt;s&gt;</code>`
}

test "something internal has no page, and takes no page's name" {
  expect files("/// @internal\ntype Url  type URL\n/// @internal\nmodule index \{ type T }")
    == ["index.html", "URL.html"]
}

test "a link to something internal is only text, even if an outer one has its name" {
  source = `
    type T { fn g() }
    module m {
      /// @internal
      type T { fn g() }
      /// {@link T} {@link T.g it}
      fn f()
    }
    `
  expect description(source, "m.f") == "<code>T</code> it"
}

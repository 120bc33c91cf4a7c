// These tests run the members command on a simulated machine.
import server/scenarios { CommandResult, read_file, run_command, write_file }
import ./helpers { outline }
import ./main { printed, with_tool, write_sources }
import ./model
import ./samples { internal_parent, io_module, marked_close, marked_override, pool, pool_mark }
import ./sketches { Scale }

fn members_of(name: Str, source: Str) -> CommandResult {
  write_file("a.api", source)
  run_command("members {name} a.api")
}

test "members prints a type's own functions, and then those it inherits" with scenarios {
  stdout = `
    io.File.read(size: Int) -> Bytes
    io.File.seek(to: Int)
    io.Reader.line() -> Text?
    io.Writer.write(data)
    io.Closeable.close()

    `
  with_tool(() => {
    expect members_of("io.File", io_module) == CommandResult { stdout }
  })
}

test "members follows the order of ancestors, and lays signatures out as a page does"
    with scenarios {
  parents = `
    type Collection {
      fn size()->Int
      fn add(item)
    }
    type List : Collection {
      fn group(by:Map<Text,Int>)
      fn add(index,
        item)
    }
    `
  with_tool(() => {
    write_file("a.api", "type Deque : Collection, List\n")
    write_file("b.api", parents)
    expect run_command("members .Deque a.api b.api") == CommandResult {
      stdout: "List.group(by: Map<Text, Int>)\nList.add(index, item)\nCollection.size() -> Int\n",
    }
  })
}

test "members accepts a type with no functions, and nothing but a type" with scenarios {
  source = "module m \{\n  type Empty\n  fn f()\n}\n"
  with_tool(() => {
    expect members_of("m.Empty", source) == CommandResult {}
    for name in ["Empty", "m", "m.f", "m.Empty.", "."] {
      expect members_of(name, source)
        == CommandResult { exit_code: 2, stderr: "refdoc: {name} isn't a type\n" }
    }

    expect members_of("\u{1b}[31m", source).stderr == "refdoc: \\x1b[31m isn't a type\n"
    expect run_command("members m.Empty").exit_code == 2
  })
}

test "members fails on a bad source as check does" with scenarios {
  file = each("broken.api", "gone.api")
  with_tool(() => {
    expect run_command("members T {file}") == run_command("check {file}")
  })
}

test "members leaves out marked functions, own or inherited" with scenarios {
  source = `
    module io {
      type Reader {
        /// @internal
        fn refill()
        fn read(count: Int) -> Bytes
      }
      type File : Reader {
        fn seek(to: Int)
        /// The system's number for it.
        /// @internal
        fn descriptor() -> Int
      }
    }
    `
  with_tool(() => {
    expect members_of("io.File", source)
      == CommandResult { stdout: "io.File.seek(to: Int)\nio.Reader.read(count: Int) -> Bytes\n" }
  })
}

test "@internal in a sentence or an example marks nothing" with scenarios {
  source = `
    type Tags {
      /// Reads a tag such as @internal from a line.
      fn read()
      /// Writes one.
      /// ```
      /// @internal
      /// ```
      fn write()
    }
    `
  with_tool(() => {
    expect members_of("Tags", source) == CommandResult { stdout: "Tags.read()\nTags.write()\n" }
  })
}

test "members doesn't uncover the function that a marked one overrides" with scenarios {
  with_tool(() => {
    expect members_of(each("B", "C"), marked_override) == CommandResult {}
  })
}

test "members leaves out an unrelated parent's function that a marked one hides" with scenarios {
  with_tool(() => {
    expect members_of("File", marked_close)
      == CommandResult { stdout: "Reader.read(into: List<Map<Text, Int>?>, limit) -> Int?\n" }
  })
}

test "members still lists the unmarked functions of an internal parent" with scenarios {
  with_tool(() => {
    expect members_of("File", internal_parent)
      == CommandResult { stdout: "Base.copy(count) -> Base\n" }
  })
}

test "members refuses an internal type, by the name that it was given" with scenarios {
  with_tool(() => {
    write_file("a.api", pool)
    write_file("b.api", pool_mark)
    for name in ["io.pool.Slab", ".io.pool.Slab"] {
      expect run_command("members {name} a.api b.api")
        == CommandResult { exit_code: 2, stderr: "refdoc: {name} is internal\n" }
    }

    expect run_command("members io.pool a.api b.api").stderr == "refdoc: io.pool isn't a type\n"
    expect members_of("T", "/// @internal\ntype T \{ fn f() }")
      == CommandResult { exit_code: 2, stderr: "refdoc: T is internal\n" }
  })
}

test "members says which parents are missing from its list, and exits with 1" with scenarios {
  source = `
    type Temp : File { fn keep() }
    type File : Reader { fn seek(to: Int) }
    type Other : Gone
    `
  with_tool(() => {
    expect members_of("Temp", source) == CommandResult {
      exit_code: 1,
      stdout: "Temp.keep()\nFile.seek(to: Int)\n",
      stderr: "a.api:2: warning: the parent Reader isn't a type that's in scope\n",
    }
  })
}

test "members warns of missing parents in the order of the sources" with scenarios {
  with_tool(() => {
    write_file("a.api", "type Base : Gone \{ fn close() }\n")
    write_file("b.api", "type File : Base, Lost \{ fn seek(to: Int) }\n")
    expect run_command("members File a.api b.api") == CommandResult {
      exit_code: 1,
      stdout: "File.seek(to: Int)\nBase.close()\n",
      stderr: `
        a.api:1: warning: the parent Gone isn't a type that's in scope
        b.api:1: warning: the parent Lost isn't a type that's in scope

        `,
    }
  })
}

test "members warns of a missing parent once, and not of a cycle or anything else" with scenarios {
  source = `
    type A : Gone, B, B { fn f() }
    type B : A {
      fn f(x)
      fn g()
    }
    `
  with_tool(() => {
    expect members_of("A", source) == CommandResult {
      exit_code: 1,
      stdout: "A.f()\nB.g()\n",
      stderr: "a.api:1: warning: the parent Gone isn't a type that's in scope\n",
    }
  })
}

test "members passes over another type's missing parent, even on the same line" with scenarios {
  source = `
    type Temp : File, Gone
    type File : Reader { fn seek(to: Int) }
    type Reader { fn read() }
    `
  with_tool(() => {
    expect members_of("File", each(source, source.replace("\n", " ")))
      == CommandResult { stdout: "File.seek(to: Int)\nReader.read()\n" }
  })
}

// This goes by the command's own answers, and not by the model's.
test "members never passes a shorter list when a source is forgotten" (seed: u64, scale: Scale)
    with scenarios {
  types = sketches.family(seed, scale).items.filter(item => item.form == :type)
  sources = List.filled_by(types.size, at => {
    item = types[at]
    parents: Text = if item.parents.is_empty() { "" } else { ": {item.parents.join(", ")}" }
    declaration = "type {item.name()} {parents} \{ fn f{at}() }"
    if item.path.size == 1 { declaration } else { "module m \{ {declaration} }" }
  })

  with_tool(() => {
    files = write_sources(sources)
    whole = run_command("members {types[0].full_name()} {files.join(" ")}")
    expect whole.exit_code == 0
    for forgotten in files[1..] {
      others = files.filter(file => file != forgotten)
      part = run_command("members {types[0].full_name()} {others.join(" ")}")
      expect if part.stdout == whole.stdout {
        part == whole
      } else {
        part.exit_code == 1 and not part.stderr.is_empty()
      }
    }
  })
}

test "members prints what the model says" (seed: u64, scale: Scale, is_family: Bool)
    with scenarios {
  sketch = if is_family { sketches.family(seed, scale) } else { sketches.generate(seed, scale) }
  with_tool(() => {
    files = write_sources(sketch.sources()).join(" ")
    for item in sketch.items.filter(item => item.form == :type) {
      expected = if model.is_internal(sketch, item.path) {
        CommandResult { exit_code: 2, stderr: "refdoc: {item.full_name()} is internal\n" }
      } else {
        stderr = printed(model.interface_warnings(sketch, item))
        exit_code: u8 = if stderr.is_empty() { 0 } else { 1 }
        CommandResult { exit_code, stdout: model.interface(sketch, item), stderr }
      }

      expect run_command("members {item.full_name()} {files}") == expected
    }
  })
}

// Returns a line for each function on a type's page, in the words of `members`.
fn listed_on(html: Str, own_name: Str) -> Text {
  var text = "", owner: Text = own_name
  for line in outline(html.replace("<a href", "<i ").replace("</a>", "")) {
    if line.strip_prefix("Inherited from ") is some(name) { owner = name }
    if line.strip_prefix("fn ") is some(rest) {
      text.add("{owner}.{rest.replace("&lt;", "<").replace("&gt;", ">")}\n")
    }
  }

  text
}

test "members and the page agree" (seed: u64, scale: Scale) with scenarios {
  sketch = sketches.family(seed, scale)
  typed = "type Typed : T0, m.T0 \{ fn z(a:Map<Text,List<.Typed?>?>,b,c:m.T1)->T0? }"
  source = "{sketch.sources().join("\n")}\n{typed}"
  missing = if sketch.items.any(item => item.full_name() == "T0") { "m.T0" } else { "T0" }
  stderr =
    "a.api:{source.lines().size}: warning: the parent {missing} isn't a type that's in scope\n"
  with_tool(() => {
    write_file("a.api", source)
    expect run_command("build a.api -o docs").exit_code == 0
    for name in sketch.items.filter(item => item.form == :type).map(item => item.full_name())
        + ["Typed"] {
      expect members_of(name, source) == match read_file("docs/{name}.html") {
        some(html) if name == "Typed" => CommandResult {
          exit_code: 1,
          stdout: listed_on(html, name),
          stderr,
        }
        some(html) => CommandResult { stdout: listed_on(html, name) }
        none => CommandResult { exit_code: 2, stderr: "refdoc: {name} is internal\n" }
      }
    }
  })
}

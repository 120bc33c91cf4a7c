// These tests run the real main on a simulated machine. members.tests has those of that command.
import file_details
import io
import server/scenarios { CommandResult, check_concurrent, read_file, run_command, write_file }
import ./helpers { outline }
import ./model
import ./sketches { Complaint, Scale }

pub fn with_tool(scene: fn()) {
  scenarios.run(
    main,
    autostart: false,
    files: [
      ("good.api", "/// Waits.\nfn wait()\n"),
      ("stale.api", "/// Stops.\n/// @param now gone\nfn stop()\n/// Left over.\n"),
      ("broken.api", "\nfn (\n"),
    ],
    scene,
  )
}

const stale_warnings = """
  stale.api:2: warning: stop has no parameter named now
  stale.api:4: warning: this comment isn't directly above a declaration

  """

test "check is silent if all is well, and exits with 1 after warnings" with scenarios {
  with_tool(() => {
    expect run_command("check good.api") == CommandResult {}
    expect run_command("check good.api stale.api")
      == CommandResult { exit_code: 1, stderr: stale_warnings }
  })
}

test "a source that can't be read or understood exits with 2" with scenarios {
  with_tool(() => {
    expect run_command("check good.api broken.api") == CommandResult {
      exit_code: 2,
      stderr: "broken.api:2: error: expected a name, but found '('\n",
    }

    expect run_command("check gone.api")
      == CommandResult { exit_code: 2, stderr: "refdoc: gone.api: no such file or folder\n" }

    write_file("binary.api", [0xff])
    expect run_command("check binary.api")
      == CommandResult { exit_code: 2, stderr: "refdoc: binary.api: it isn't UTF-8 text\n" }
  })
}

test "a command and a source are required" with scenarios {
  with_tool(() => {
    expect run_command(each("", "check", "good.api", "build good.api")).exit_code == 2
    expect run_command("--help").stdout.contains("usage")
  })
}

test "build writes a page for each scope, even if there are warnings" with scenarios {
  with_tool(() => {
    write_file("more.api", "module m \{ type T }")
    expect run_command("build good.api stale.api more.api --out docs/api")
      == CommandResult { stderr: stale_warnings }
    expect read_file("docs/api/index.html") is some(index) and index.contains("<p>Waits.</p>")
    expect read_file("docs/api/m.html") is not none and read_file("docs/api/m.T.html") is not none
  })
}

test "an error in a source leaves the old pages alone" with scenarios {
  with_tool(() => {
    expect run_command("build good.api -o docs") == CommandResult {}
    before = read_file("docs/index.html")
    expect run_command("build stale.api broken.api -o docs").exit_code == 2
    expect read_file("docs/index.html") == before
  })
}

test "a name that two files declare is an error, and nothing is written" with scenarios {
  with_tool(() => {
    write_file("a.api", "module m \{ fn f() }\n")
    write_file("b.api", "module m \{\n  type f\n}\n")
    expect run_command("build a.api b.api --out pages") == CommandResult {
      exit_code: 2,
      stderr: "b.api:2: error: f is already declared in this scope\n",
    }

    expect not io.exists("pages")
  })
}

test "build replaces a file that has a page's name, and leaves the others" with scenarios {
  with_tool(() => {
    for name in ["index", "Deleted"] { write_file("docs/{name}.html", "By hand.") }
    expect run_command("build good.api -o docs") == CommandResult {}
    expect read_file("docs/index.html") is some(index) and index.contains("<p>Waits.</p>")
    expect read_file("docs/Deleted.html") == "By hand."
  })
}

test "build leaves out all that's marked, and all that's inside it" with scenarios {
  source = `
    module io {
      type Reader {
        /// Skips a line.
        fn skip()
        /// @internal Goes in 3.0.
        fn refill()
      }
      type File : Reader
      /// For tests.
      /// @internal
      type Stub : Reader { fn feed(data: Bytes) }
      /// @internal
      module pool { type Slab : Reader }
      /// @internal
      fn trace(level: Int)
    }
    `
  with_tool(() => {
    write_file("a.api", source)
    expect run_command("check a.api") == CommandResult {}
    expect run_command("build a.api -o docs") == CommandResult {}
    expect read_file("docs/io.Reader.html") is some(reader)
      and outline(reader).last_items(2) == ["Subtypes", "[io.File.html io.File]"]
    expect io.list_names("docs") == ["index.html", "io.File.html", "io.Reader.html", "io.html"]
    for name in io.list_names("docs") {
      html = read_file("docs/{name}") else panic("it was just listed")
      for word in ["Stub", "pool", "Slab", "refill", "trace", "Goes in 3.0"] {
        expect not html.contains(word)
      }
    }
  })
}

test "build removes no page of a type that has since been marked" with scenarios {
  with_tool(() => {
    write_file("public.api", "type T")
    write_file("marked.api", "/// @internal\ntype T")
    for file in ["public.api", "marked.api"] {
      expect run_command("check {file}") == CommandResult {}
    }

    expect run_command("build public.api -o docs") == CommandResult {}
    before = read_file("docs/T.html")
    expect run_command("build marked.api -o docs") == CommandResult {}
    expect before is not none and read_file("docs/T.html") == before
  })
}

test "a page never overwrites a source" with scenarios {
  with_tool(() => {
    write_file("index.html", "type T")
    expect run_command("build index.html -o .")
      == CommandResult { exit_code: 2, stderr: "refdoc: a page would overwrite index.html\n" }
    expect read_file("index.html") == "type T" and read_file("T.html") is none
  })
}

test "a page never overwrites a source that's named by a link" with scenarios {
  with_tool(() => {
    write_file("docs/T.html", "type T")
    file_details.make_symlink("docs/T.html", "linked.api")
    expect run_command("build linked.api -o docs")
      == CommandResult { exit_code: 2, stderr: "refdoc: a page would overwrite linked.api\n" }
    expect read_file("docs/T.html") == "type T"
  })
}

// How the command line gets to a source.
type Route = direct | link | link_to_link | linked_folder | hard_link

// Returns a path to the file in docs that has this name.
fn path_by(route: Route, name: Str) -> Text {
  file: Path = "docs/{name}"
  match route {
    :direct => return "docs/{name}"
    :link => file_details.make_symlink(file.any_links(), "other.api")
    :link_to_link => {
      file_details.make_symlink(file.any_links(), "between.html")
      file_details.make_symlink("between.html", "other.api")
    }
    :linked_folder => {
      file_details.make_symlink("docs", "other")
      return "other/{name}"
    }
    :hard_link => file_details.make_hard_link(file, "other.api")
  }

  "other.api"
}

test "a build is refused just when a page is a source, however that's named" with scenarios {
  pages = ["index.html", "m.html", "m.T.html"]
  name = each("index.html", "m.html", "m.T.html", "T.html", "m.api")
  source = "module m \{ type T }"
  with_tool(() => {
    write_file("docs/{name}", source)
    path = path_by(each(Route.all), name)
    files: Text = if each(true, false) { "{path} good.api" } else { "good.api {path}" }
    ended = run_command("build {files} -o docs")
    expect read_file("docs/{name}") == source
    if pages.has(name) {
      expect ended
        == CommandResult { exit_code: 2, stderr: "refdoc: a page would overwrite {path}\n" }
      expect pages.all(page => page == name or read_file("docs/{page}") is none)
    } else {
      expect ended == CommandResult {}
      expect pages.all(page => read_file("docs/{page}") is not none)
    }
  })
}

test "pages that can't be written exit with 3" with scenarios {
  with_tool(() => {
    scenarios.set_disk_fault(:full)
    failed = run_command("build good.api -o docs")
    expect failed.exit_code == 3 and failed.stderr.starts_with("refdoc: the pages are incomplete: ")
  })
}

test "two builds at once act as if one ran after the other" with scenarios {
  with_tool(() => check_concurrent("build good.api -o docs", "build stale.api -o docs"))
}

const readme: Str = embed "../README.md"
const timers: Str = embed "../example/timers.api"

test "the first run in README.md goes as it's shown" with scenarios {
  expect readme.contains("```\n{timers}```")
  shown = readme.split_text("\n$ out/refdoc ")[1..].map(run => run.cut_text("\n```").0)
  expect shown.size == 3
  with_tool(() => {
    write_file("example/timers.api", timers)
    for run in shown {
      (command, some(output)) = run.cut('\n') else panic("each of the commands prints something")
      ended = run_command(command)
      expect ended.stdout + ended.stderr == "{output}\n"
    }

    expect read_file("tmp/reference/Alarm.html") is some(html)
      and outline(html).last_items(4) == [
        "how long to pause (from [Timer.html#wait Timer.wait])",
        "Inherited from [Timer.html Timer]",
        "fn [Timer.html#cancel cancel]()",
        "Ends the pause early.",
      ]
  })
}

// These count down, so that the order of the names isn't the order of the command line.
fn source_name(file: Int) -> Text { "part{99 - file}.api" }

// Writes each source to a file, and returns their names.
pub fn write_sources(sources: [Text]) -> List<Text> {
  names = List.filled_by(sources.size, file => source_name(file))
  for file, source in sources { write_file("./{names[file]}", source) }
  names
}

// Returns the model's warnings as the command prints them for those files.
pub fn printed(warnings: [Complaint]) -> Text {
  warnings
    .map(each => "{source_name(each.spot.file)}:{each.spot.line}: warning: {each.message}\n")
    .join("")
}

test "the command prints the model's warnings and writes its pages" (seed: u64, scale: Scale)
    with scenarios {
  sketch = sketches.generate(seed, scale)
  stderr = printed(model.warnings(sketch))

  with_tool(() => {
    files = write_sources(sketch.sources()).join(" ")
    expect run_command("check {files}")
      == CommandResult { exit_code: if stderr.is_empty() { 0 } else { 1 }, stderr }
    expect run_command("build {files} -o docs") == CommandResult { stderr }
    for path in model.scopes(sketch) {
      expect read_file("docs/{model.file_of(path)}") is some(html)
        and outline(html) == model.page(sketch, path)
    }
  })
}

test "warnings from inside a comment name the comment's file" with scenarios {
  with_tool(() => {
    write_file(
      "odd.api",
      "/// Odd \{@link}.\n/// @param a\n/// \{@link\n/// ```\nfn f(a) /// Beside.",
    )
    expect run_command("check good.api odd.api").stderr == `
      odd.api:1: warning: a link is written {@link NAME} or {@link NAME label}
      odd.api:3: warning: a link is written {@link NAME} or {@link NAME label}
      odd.api:4: warning: this example has no closing line of backticks
      odd.api:5: warning: this comment isn't directly above a declaration

      `
  })
}

test "a color code in a tag's name doesn't reach the terminal" with scenarios {
  stderr = `
    a.api:2: warning: @foo\x1b[31m isn't a tag: the tags are @param, @returns, @see and @internal

    `
  with_tool(() => {
    write_file("a.api", "/// Does it.\n/// @foo\u{1b}[31m red\nfn f()\n")
    expect run_command("check a.api") == CommandResult { exit_code: 1, stderr }
    expect run_command("build a.api -o docs") == CommandResult { stderr }
    expect read_file("docs/index.html") is not none
  })
}

// Returns what's printed when `text` is in each place that a warning quotes.
fn messages_about(text: Str, command: Str) -> Text {
  write_file(
    "warned.api",
    """
      /// @tag{text}z
      /// @param empty{text}z
      /// @param gone{text}z \{@link broken{text}z}
      /// @param gone{text}z again
      /// @see broken{text}z \{@link inner{text}z}
      fn f()
      """,
  )
  run_command("{command} warned.api").stderr
}

test "every control character in a warning or an error is shown in hex" with scenarios {
  (first, last) = each((0x00, 0x1f), (0x7f, 0x9f))
  command = each("check", "build -o docs")
  with_tool(() => {
    harmless = messages_about("é[31m", command)
    expect harmless.count("é") == 7
    for code in first..=last {
      control = Char.of(u32(code)) else panic("it's below the surrogates")
      shown = "\\x{code.hex(2)}"

      // These end a word or a line, so no message can quote them.
      if control is '\t' | '\n' | '\r' { continue }
      expect messages_about("{control}[31m", command) == harmless.replace("é", shown)

      // In code, a form feed is a space.
      if control == '\u{c}' { continue }
      write_file("bad.api", "fn {control}[31m")
      expect run_command("{command} bad.api").stderr
        == "bad.api:1: error: unexpected character '{shown}'\n"
    }
  })
}

test "a source's name can't color the terminal either" with scenarios {
  with_tool(() => {
    write_file("\u{1b}[31m.api", each("fn f()", "fn ("))
    expect run_command("check \u{1b}[31m.api").stderr.starts_with(`\x1b[31m.api:1: `)
  })
}

// These tests run the real main on a simulated machine.
import server/scenarios { CommandResult, check_concurrent, read_file, run_command, write_file }

fn with_tool(scene: fn()) {
  scenarios.run(
    main,
    autostart: false,
    files: [
      ("good.api", "/// Waits.\nfn wait()\n"),
      ("stale.api", "/// Stops.\n/// @param now gone\nfn stop()\n/// Left over.\n"),
      ("broken.api", "\nfn (\n"),
    ],
    scene,
  )
}

const stale_warnings = """
  stale.api:2: warning: stop has no parameter named now
  stale.api:4: warning: this comment isn't directly above a declaration

  """

test "check is silent if all is well, and exits with 1 after warnings" with scenarios {
  with_tool(() => {
    expect run_command("check good.api") == CommandResult {}
    expect run_command("check good.api stale.api")
      == CommandResult { exit_code: 1, stderr: stale_warnings }
  })
}

test "a source that can't be read or understood exits with 2" with scenarios {
  with_tool(() => {
    expect run_command("check good.api broken.api") == CommandResult {
      exit_code: 2,
      stderr: "broken.api:2: error: expected a name, but found '('\n",
    }

    expect run_command("check gone.api")
      == CommandResult { exit_code: 2, stderr: "refdoc: gone.api: no such file or folder\n" }

    write_file("binary.api", [0xff])
    expect run_command("check binary.api")
      == CommandResult { exit_code: 2, stderr: "refdoc: binary.api: it isn't UTF-8 text\n" }
  })
}

test "a command and a source are required" with scenarios {
  with_tool(() => {
    expect run_command(each("", "check", "good.api", "build good.api")).exit_code == 2
    expect run_command("--help").stdout.contains("usage")
  })
}

test "build writes a page for each scope, even if there are warnings" with scenarios {
  with_tool(() => {
    write_file("more.api", "module m \{ type T }")
    expect run_command("build good.api stale.api more.api --out docs/api")
      == CommandResult { stderr: stale_warnings }
    expect read_file("docs/api/index.html") is some(index) and index.contains("<p>Waits.</p>")
    expect read_file("docs/api/m.html") is not none and read_file("docs/api/m.T.html") is not none
  })
}

test "an error in a source leaves the old pages alone" with scenarios {
  with_tool(() => {
    expect run_command("build good.api -o docs") == CommandResult {}
    before = read_file("docs/index.html")
    expect run_command("build stale.api broken.api -o docs").exit_code == 2
    expect read_file("docs/index.html") == before
  })
}

test "a page never overwrites a source" with scenarios {
  with_tool(() => {
    write_file("index.html", "type T")
    expect run_command("build index.html -o .")
      == CommandResult { exit_code: 2, stderr: "refdoc: a page would overwrite index.html\n" }
    expect read_file("index.html") == "type T" and read_file("T.html") is none
  })
}

test "pages that can't be written exit with 3" with scenarios {
  with_tool(() => {
    scenarios.set_disk_fault(:full)
    failed = run_command("build good.api -o docs")
    expect failed.exit_code == 3 and failed.stderr.starts_with("refdoc: the pages are incomplete: ")
  })
}

test "two builds at once act as if one ran after the other" with scenarios {
  with_tool(() => check_concurrent("build good.api -o docs", "build stale.api -o docs"))
}

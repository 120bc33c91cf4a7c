// These tests run the real main on a simulated machine.
import server/scenarios { CommandResult, run_command, write_file }

fn with_tool(scene: fn()) {
  scenarios.run(
    main,
    autostart: false,
    files: [
      ("good.api", "/// Waits.\nfn wait()\n"),
      ("stale.api", "/// Stops.\n/// @param now gone\nfn stop()\n/// Left over.\n"),
      ("broken.api", "\nfn (\n"),
    ],
    scene,
  )
}

const stale_warnings = """
  stale.api:2: warning: stop has no parameter named now
  stale.api:4: warning: this comment isn't directly above a declaration

  """

test "check is silent if all is well, and exits with 1 after warnings" with scenarios {
  with_tool(() => {
    expect run_command("check good.api") == CommandResult {}
    expect run_command("check good.api stale.api")
      == CommandResult { exit_code: 1, stderr: stale_warnings }
  })
}

test "a source that can't be read or understood exits with 2" with scenarios {
  with_tool(() => {
    expect run_command("check good.api broken.api") == CommandResult {
      exit_code: 2,
      stderr: "broken.api:2: error: expected a name, but found '('\n",
    }

    expect run_command("check gone.api")
      == CommandResult { exit_code: 2, stderr: "refdoc: gone.api: no such file or folder\n" }

    write_file("binary.api", [0xff])
    expect run_command("check binary.api")
      == CommandResult { exit_code: 2, stderr: "refdoc: binary.api: it isn't UTF-8 text\n" }
  })
}

test "a command and a source are required" with scenarios {
  with_tool(() => {
    expect run_command(each("", "check", "good.api")).exit_code == 2
    expect run_command("--help").stdout.contains("usage")
  })
}

// These tests run the real main on a simulated machine. Recording needs a real pseudo-terminal, so
// most of it is tested by test/record.py.
import server/scenarios { CommandResult, read_file, run_command }

fn with_tool(scene: fn()) {
  scenarios.run(main, autostart: false, files: [("old.cast", "kept")], scene)
}

test "recording never overwrites a take" with scenarios {
  with_tool(() => {
    expect run_command("record old.cast sh")
      == CommandResult { exit_code: 1, stderr: "takes: \"old.cast\": it already exists\n" }
    expect read_file("old.cast") == "kept"
  })
}

test "a wrong command line exits with 2" with scenarios {
  with_tool(() => {
    expect run_command(each("", "record", "record a.cast --size 0x5")).exit_code == 2
    expect run_command("--help").stdout.contains("usage")
  })
}

// The command line. The tests of what each command does are in src/scenes/. Recording needs a real
// pseudo-terminal, so most of it is tested by test/record.py.
import server/scenarios { read_file, run_command }
import ./scenes/tool { refusal, with_tool }

test "recording never overwrites a take" with scenarios {
  with_tool(() => {
    expect run_command("record -o old.cast sh") == refusal(`"old.cast": it already exists`)
    expect read_file("old.cast") == "kept"
  })
}

test "a wrong command line exits with 2" with scenarios {
  with_tool(() => {
    expect run_command(
      each("", "record", "record -o a.cast --size 0x5", "edit demo/list")
    ).exit_code == 2
    expect run_command("--help").stdout.contains("usage")
  })
}

// Finding a place, in a take or in a finished recording.
import server/scenarios { CommandResult, read_file, run_command, write_file }
import ../samples { take_of, timed_file }
import ./tool { edit_take, edit_with, refusal, report_on, with_tool, write_demo }

test "shows the screen at a place" with scenarios {
  with_tool(() => {
    expect run_command("show retake.cast")
      == CommandResult { stdout: "--- 4s of 4s ---\n$ make\ndone\n" }
    expect run_command(`show demo/first.cast '"gti" + 0.5s'`).stdout
      == "--- 2.5s of 7s ---\n$ gti\n"
    expect run_command("show retake.cast 1m")
      == refusal("that's outside the take, which runs from 0s to 4s")
  })
}

test "text that a space or an erasure brings back is found again" with scenarios {
  with_tool(() => {
    pieces: [(F64, Str)] = [
      (0.0, "[ ] Tests^[1;2H"),
      (1.0, "x\u{8}"),
      (2.0, each(" \u{8}", "^[X")),
      (3.0, "\r\nsaved: [ ] Tests"),
      (4.0, ""),
    ]

    expect report_on(pieces, "cut from before '[x]' to '[ ] Tests'")
      == ["join at 1s (line 2): nothing changes", "wrote out.cast: 3s = 3s kept + 0s held"]
    expect run_command(`show a.cast '2nd "[ ] Tests"'`).stdout == "--- 2s of 4s ---\n[ ] Tests\n"
  })
}

test "a join doesn't draw a prompt that never left, but does draw what it brings" with scenarios {
  with_tool(() => {
    file = timed_file([(0.0, "$ "), (1.0, "l"), (2.0, "s"), (3.0, "\r\napp\r\n$ "), (4.0, "")])
    report = """
      join at 0.5s (line 2): 2 cells change in row 1, the cursor moves 2 cells
      wrote out.cast: 2.5s = 2.5s kept + 0s held
      wrote out.txt: the screen at 1.5s

      """
    expect edit_take(file, "cut from 0.5s to 'ls'", `-o out.cast --still '2nd "$ "'`)
      == CommandResult { stdout: report }
    expect run_command(`show out.cast '"$ ls"'`).stdout == "--- 0.5s of 2.5s ---\n$ ls\n"
  })
}

test "the demo's second prompt is the same to a still, to `show` and to another list"
    with scenarios {
  with_tool(() => {
    write_demo()
    write_file("demo/list", "take first.cast\nsplice by gone 'eh' into retake.cast")
    expect run_command(`edit demo/list -o out.cast --still '2nd "$ "'`).stdout
      .ends_with("wrote out.txt: the screen at 3.753248s\n")
    expect read_file("out.txt") == "$ echo Hello, world\nHello, world\n$\n"
    expect run_command(`show out.cast '2nd "$ "'`).stdout.starts_with("--- 3.753248s ")

    expect edit_with("take out.cast/cut from 2nd '$ ' to end", "-o again.cast").stdout
      .starts_with("wrote again.cast: 3.753248s ")
  })
}

test "text stays through a join whose resize crops it" with scenarios {
  with_tool(() => {
    write_file("b.cast", take_of(["^[1mtop", "\rtop", "^[2J"], "9x2").file())
    pieces: [(F64, Str)] = [(0.0, "top^[5Hbottom"), (1.0, "")]
    _ = report_on(pieces, "splice at end into b.cast from 1s", exit_code: 3)
    expect run_command(`show out.cast '2nd "top"'`).stdout == "--- 2s of 4s ---\ntop\n"

    report = edit_with("take out.cast/cut from gone 'top' to end", "-o again.cast").stdout
    expect report.count("UNSURE") == 1 and report.contains("is resized")
    expect report.ends_with("3s = 3s kept + 0s held\n")
  })
}

// What `edit` makes of a list of cuts, holds and splices, and what it leaves alone.
import server/scenarios { CommandResult, check_all_or_nothing, read_file, run_command, write_file }
import ../samples { timed_file }
import ./tool { edit_with, make_link, refusal, with_tool, write_demo, written }

test "cuts, holds and splices" with scenarios {
  with_tool(() => {
    report = """
      join at 2s (line 2): 1 cell changes in row 1, the cursor moves 1 cell
      JUMP at 6.5s (line 4): 10 cells change in rows 1-3, the cursor moves 40 cells
      wrote old.cast: 9.5s = 8s kept + 1.5s held

      """
    expect run_command("edit demo/list -o old.cast") == CommandResult { stdout: report }
    expect run_command("show old.cast 5.4s").stdout == "--- 5.4s of 9.5s ---\n$ git\nclean\n$\n"
    expect run_command("show old.cast").stdout == "--- 9.5s of 9.5s ---\n$ make\ndone\n"
    expect not written("old.cast").contains("mkae")
  })
}

test "the demo gives the report that README.md shows" with scenarios {
  with_tool(() => {
    write_demo()
    expect run_command("edit demo/hello.edits -o hello.cast --strict").stdout.lines() == [
      "join at 0.677323s (line 2): nothing changes",
      "join at 4.482399s (line 4): nothing changes",
      "wrote hello.cast: 6.837383s = 3.837383s kept + 3s held",
    ]
  })
}

const secret_then_vi: [(F64, Str)] = [
  (0.0, "$ export KEY=s3cret\r\n$ vi\r\n"),
  (1.0, "^[?1049h^[Hediting"),
  (2.0, " more"),
  (4.0, "^[?1049l$ "),
  (5.0, ""),
]

test "the shell behind a full-screen program is published only if it's uncovered" with scenarios {
  with_tool(() => {
    lines = "take a.cast from 'editing'/cut from 1.5s to before 'more'/"
    join = "join at 0.5s (line 2): nothing changes\n"
    write_file("a.cast", timed_file(secret_then_vi))
    expect edit_with(lines, "-o out.cast --strict")
      == CommandResult { stdout: "{join}wrote out.cast: 3.5s = 3.5s kept + 0s held\n" }
    expect run_command("show out.cast 3s").stdout
      == "--- 3s of 3.5s ---\n$ export KEY=s3cret\n$ vi\n$\n"
    expect run_command(`show out.cast '"$ vi"'`)
      == refusal(`"$ vi" is behind a full-screen program at 0.5s, and isn't drawn again`)

    expect edit_with(lines + "cut from 3s to end", "-o out.cast --strict")
      == CommandResult { stdout: "{join}wrote out.cast: 1.5s = 1.5s kept + 0s held\n" }
    expect run_command("show out.cast").stdout == "--- 1.5s of 1.5s ---\nediting more\n"
    expect not written("out.cast").contains("s3cret")
  })
}

test "an edit that fails says where, and leaves the last recording" with scenarios {
  with_tool(() => {
    for (lines, message) in [
      ("take retake.cast\nhold 1s at 'oops'", `bad: line 2: "oops" isn't on the screen after 0s`),
      ("take gone.cast", "bad: line 1: ./gone.cast: no such file or folder"),
      (
        "take old.cast",
        "bad: line 1: old.cast: line 1: expected the header of an asciicast version 2 file",
      ),
    ] {
      write_file("bad", lines)
      expect run_command("edit bad -o old.cast") == refusal(message)
      expect read_file("old.cast") == "kept"
    }
  })
}

test "an edit never overwrites its list or a take" with scenarios {
  with_tool(() => {
    out = each("demo/list", "demo/first.cast", "retake.cast")
    before = read_file(out)
    expect run_command("edit demo/list -o {out}")
      == refusal("the output would overwrite the edit list or one of its takes")
    expect read_file(out) == before
  })
}

test "an edit never overwrites a take that goes by another name" with scenarios {
  with_tool(() => {
    make_link("retake.cast", at: "link.cast")
    before = read_file("retake.cast")
    expect run_command("edit demo/list -o {each("link.cast", "./demo/../retake.cast")}")
      == refusal("the output would overwrite the edit list or one of its takes")
    expect read_file("retake.cast") == before
  })
}

test "whatever fails, the finished recording is the old one or the new one" with scenarios {
  with_tool(() => check_all_or_nothing("edit demo/list -o old.cast"))
}

// The lines of the report that start with JUMP or UNSURE.
import server/scenarios { read_file, run_command }
import ../cast
import ../samples { take_of }
import ./tool { edit_take, edit_with, report_on, with_tool, written }

test "a strict edit exits with 3 if a join is over the tolerance" with scenarios {
  with_tool(() => {
    expect run_command("edit demo/list -o new.cast --strict --tolerance 39").exit_code == 3
    expect read_file("new.cast") is not none
    expect run_command("edit demo/list -o new.cast --strict --tolerance 40").exit_code == 0
  })
}

test "small joins at one instant add up to a jump" with scenarios {
  with_tool(() => {
    file = take_of(["$ ", "abc", "d", "efg"]).file()
    flagged =
      edit_take(file, "cut from 1.5s to before 'd'/cut from 'd' to 4.5s", "-o new.cast --strict")
    expect flagged.exit_code == 3 and flagged.stdout.count("JUMP at 1.5s") == 2
    expect flagged.stdout.count("but another join is at the same instant\n") == 2
    expect run_command("edit list -o new.cast --strict --tolerance 6").exit_code == 0
  })
}

test "a found join that shares its instant with a jump still ends with its route" with scenarios {
  with_tool(() => {
    pieces: [(F64, Str)] = [(0.0, "$ "), (3.0, "a"), (4.0, "b"), (5.0, "")]
    expect report_on(pieces, "trim pauses to 1s/cut from 'a' to 'b'", exit_code: 3)[..2] == [
      "JUMP at 1s (line 2): nothing changes, but another join is at the same instant, from a.cast 1s to a.cast 3s",
      "JUMP at 1s (line 3): 1 cell changes in row 1, the cursor moves 1 cell",
    ]
  })
}

test "drawing that was taken for a pause is flagged" with scenarios {
  with_tool(() => {
    report = report_on([(0.0, "$ "), (5.0, "^Pq~^\\")], "trim pauses to 1s", exit_code: 3)
    expect report[0].starts_with("UNSURE: a.cast at 5s draws a picture")
  })
}

test "drawing that can't be bridged is flagged, unless it comes after all that's kept"
    with scenarios {
  with_tool(() => {
    file = take_of(["a", "^Pq~^\\", "b"]).file()
    flagged = edit_take(file, "cut from 1s to 2s", "-o new.cast --strict")
    expect flagged.exit_code == 3
    expect flagged.stdout.starts_with("UNSURE: a.cast at 2s draws a picture, so check the joins")
    expect edit_with("take a.cast/cut from 1s to end", "-o new.cast --strict").exit_code == 0
  })
}

test "a cut over a sequence that clears some terminals is flagged" with scenarios {
  with_tool(() => {
    file = take_of(["$ ", "abc^[?3l", "", "x"]).file()
    flagged = edit_take(file, "cut from 1.5s to 3s", "-o new.cast --strict")
    expect flagged.exit_code == 3
    expect flagged.stdout.starts_with("UNSURE: a.cast at 2s chooses 80 or 132 columns")
  })
}

test "output that's held back by an unfinished sequence is flagged, if it's kept" with scenarios {
  with_tool(() => {
    // A curly quote that was encoded twice ends in the code that starts a title.
    file = take_of(["$ "]).file() + cast.event_line(3_000_000, "o", "â€\u{9d} ok")
    flagged = edit_take(file, "", "-o new.cast --strict")
    expect flagged.exit_code == 3
    expect flagged.stdout.starts_with("UNSURE: a.cast at 3s leaves a sequence unfinished")
    expect edit_with("take a.cast/cut from 2.5s to end", "-o new.cast --strict").exit_code == 0
  })
}

test "the first take's title and theme are kept, and another theme or size is flagged"
    with scenarios {
  with_tool(() => {
    header = `{"version":2,"width":9,"height":2,"title":"Demo","theme":{"bg":"#fff"}`
    file = header + `}` + "\n" + `[1, "o", "a"]`
    expect edit_take(file, "splice at end into retake.cast", "-o new.cast").stdout.lines() == [
      "UNSURE: retake.cast has a theme of its own, but is shown in the first take's",
      "JUMP at 1s (line 2): the size changes",
      "wrote new.cast: 5s = 5s kept + 0s held",
    ]

    saved = written("new.cast")
    expect saved.starts_with(header) and saved.contains(`[1.000000,"r","20x4"]`)
  })
}

test "a last instant is flagged if the list skips to it, and not if it cuts to the end"
    with scenarios {
  with_tool(() => {
    pieces: [(F64, Str)] = [(0.0, "$ "), (2.0, "^Pq~^\\done")]
    report = report_on(pieces, "cut from 1s to 'done'", exit_code: 3)
    expect report[0].starts_with("UNSURE: a.cast at 2s draws a picture")
    expect report_on(pieces, "cut from 1s to end") == ["wrote out.cast: 1s = 1s kept + 0s held"]
  })
}

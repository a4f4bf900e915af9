// The cuts that the editor finds: pauses, typos and `splice by`.
import server/scenarios { read_file, run_command, write_file }
import ../samples { timed_file }
import ./tool { edit_take, refusal, report_on, with_tool }

test "a pause goes on through output that shows nothing, and ends at a marker" with scenarios {
  with_tool(() => {
    pieces: [(F64, Str)] = [
      (0.0, "$ "),
      (1.0, "make\r\n"),
      (1.5, "^[31m"),
      (3.0, "^]0;busy\u{7}"),
      (5.0, "failed^[m\r\n$ "),
      (8.0, "#"),
      (12.0, ""),
    ]

    expect report_on(pieces, "trim pauses to 1s") == [
      "join at 2s (line 2): nothing changes, from a.cast 2s to a.cast 5s",
      "join at 3s (line 2): nothing changes, from a.cast 6s to a.cast 8s",
      "wrote out.cast: 4s = 4s kept + 0s held",
    ]
  })
}

test "trimming spares a hold, and a trimmed pause joins the cut that it touches" with scenarios {
  with_tool(() => {
    pieces: [(F64, Str)] = [
      (0.0, "one\r\n"),
      (4.0, "two\r\n"),
      (8.0, "noise\r\n"),
      (9.0, "three\r\n"),
      (13.0, "four\r\n"),
      (17.0, ""),
    ]

    lines = "trim pauses to 500ms/hold 3s at 'two'/cut from before 'noise' to 'three'"
    expect report_on(pieces, lines + "/keep pauses from 'four'", exit_code: 3) == [
      "join at 0.5s (line 2): nothing changes, from a.cast 0.5s to a.cast 4s",
      "JUMP at 4s (line 4): 10 cells change in rows 3-4, the cursor moves 40 cells, from a.cast 4.5s to a.cast 9s",
      "join at 4.5s (line 2): nothing changes, from a.cast 9.5s to a.cast 13s",
      "wrote out.cast: 8.5s = 5.5s kept + 3s held",
    ]
  })
}

const rub = "\u{8}^[K"

test "a typo is cut up to the last time that its picture comes back" with scenarios {
  with_tool(() => {
    pieces: [(F64, Str)] = [
      (0.0, "$ "),
      (1.0, "m"),
      (1.25, "k"),
      (1.5, "a"),
      (2.0, rub),
      (2.25, rub),
      (2.5, "s"),
      (3.0, rub),
      (3.5, "a"),
      (3.75, "k"),
      (4.0, "r"),
      (4.5, rub),
      (5.0, "e"),
      (5.5, "\r\nok\r\n$ "),
      (6.0, ""),
    ]

    expect report_on(pieces, "trim typos") == [
      "join at 1.25s (line 2): nothing changes, from a.cast 1.25s to a.cast 3s",
      "join at 2.25s (line 2): nothing changes, from a.cast 4s to a.cast 4.5s",
      "wrote out.cast: 3.75s = 3.75s kept + 0s held",
    ]
  })
}

test "a spinner, a cleared screen and what's after `keep typos` aren't trimmed" with scenarios {
  with_tool(() => {
    pieces: [(F64, Str)] = [
      (0.0, "$ "),
      (1.0, "make"),
      (2.0, "\r\n"),
      (2.5, "^[?25l|"),
      (3.0, "\u{8}/"),
      (3.5, "\u{8}|"),
      (4.0, "\u{8}^[K^[?25h"),
      (4.5, "$ "),
      (5.0, "clear"),
      (6.0, "^[H^[2J$ "),
      (7.0, "x"),
      (7.5, rub),
      (8.0, "undo "),
      (9.0, "y"),
      (9.5, rub),
      (10.0, ""),
    ]

    expect report_on(pieces, "trim typos/keep typos from 'undo'") == [
      "join at 7s (line 2): nothing changes, from a.cast 7s to a.cast 7.5s",
      "wrote out.cast: 9.5s = 9.5s kept + 0s held",
    ]
  })
}

test "the time on both sides of a typo is one pause" with scenarios {
  with_tool(() => {
    pieces: [(F64, Str)] = [
      (0.0, "$ "),
      (0.5, "x"),
      (2.0, rub),
      (4.0, "l"),
      (6.0, "z"),
      (7.0, rub),
      (9.0, "s"),
      (9.5, ""),
    ]

    expect report_on(pieces, "trim typos/trim pauses to 1s") == [
      "join at 0.5s (line 2): nothing changes, from a.cast 0.5s to a.cast 2s",
      "join at 1s (line 3): nothing changes, from a.cast 2.5s to a.cast 4s",
      "join at 2s (line 2): nothing changes, from a.cast 5s to a.cast 9s",
      "wrote out.cast: 2.5s = 2.5s kept + 0s held",
    ]
  })
}

test "a list that keeps only a typo ends on the picture that it comes back to" with scenarios {
  with_tool(() => {
    pieces: [(F64, Str)] = [(0.0, "$ "), (1.0, "x"), (2.0, rub)]
    expect report_on(pieces, "trim typos/cut from start to before 'x'")
      == ["wrote out.cast: 0s = 0s kept + 0s held"]
    expect run_command("show out.cast").stdout == "--- 0s of 0s ---\n$\n"
  })
}

test "unseen output after a typo doesn't keep the cuts on its two sides apart" with scenarios {
  with_tool(() => {
    pieces: [(F64, Str)] = [(0.0, "$ "), (3.0, "x"), (4.0, rub), (4.0, "^[m"), (6.0, "a")]
    expect report_on(pieces, "trim typos/trim pauses to 1s/cut from 4s to 5s") == [
      "join at 1s (line 4): nothing changes, from a.cast 1s to a.cast 5s",
      "wrote out.cast: 2s = 2s kept + 0s held",
    ]
  })
}

const failed_grep: [(F64, Str)] = [
  (0.0, "$ "),
  (1.0, "ls\r\n"),
  (1.5, "app\r\n$ "),
  (2.0, "g"),
  (2.25, "e"),
  (2.5, "rp"),
  (3.0, "\r\nnot found\r\n$ "),
  (4.0, ""),
]

test "a retake goes on from the last picture in common, and is trimmed too" with scenarios {
  with_tool(() => {
    pieces: [(F64, Str)] = [
      (0.5, "$ "),
      (2.0, "ls\r\napp\r\n$ "),
      (3.0, "g"),
      (3.5, "r"),
      (3.75, "ep"),
      (4.0, "\r\n"),
      (9.0, "^[32mfound^[m\r\n$ "),
      (9.5, ""),
    ]

    write_file("b.cast", timed_file(pieces))
    expect report_on(failed_grep, "trim pauses to 2s/splice by 'not found' into b.cast") == [
      "join at 2s (line 3): nothing changes, from a.cast 2s to b.cast 3s",
      "join at 5s (line 2): nothing changes, from b.cast 6s to b.cast 9s",
      "wrote out.cast: 5.5s = 5.5s kept + 0s held",
    ]

    expect run_command(`show out.cast '"found"'`).stdout
      == "--- 5s of 5.5s ---\n$ ls\napp\n$ grep\nfound\n$\n"
  })
}

test "a retake whose prompt has another color has no picture in common" with scenarios {
  with_tool(() => {
    write_file("b.cast", timed_file([(0.5, "^[32m$^[m "), (2.0, "ls\r\napp\r\n$ "), (3.0, "")]))
    expect edit_take(timed_file(failed_grep), "splice by 'not found' into b.cast", "-o old.cast")
      == refusal(
        "list: line 2: a.cast from 0s to 3s has no picture in common with b.cast from 0s on"
      )
    expect read_file("old.cast") == "kept"
  })
}

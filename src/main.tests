// These tests run the real main on a simulated machine. Recording needs a real pseudo-terminal, so
// most of it is tested by test/record.py.
import file_details
import server/scenarios {
  CommandResult, HostProcess, check_all_or_nothing, check_concurrent, main_host, read_file,
  run_command, start_command, write_file,
}
import ./samples { screen_after, take_of, timed_file }
import ./screen { Screen }

const fumbled: [Str] = ["$ ", "gti", "\u{8}\u{8}^[K", "it", "\r\n^[32mclean^[m\r\n$ ", "mkae"]
const retake: [Str] = ["^[1m$ ", "make", "\r\ndone"]

const list = """
  take first.cast
  cut from before "gti" to gone "gti"
  hold 1.5s at "clean"
  splice at before "mkae" into ../retake.cast from "$ "
  """

fn with_tool(scene: fn()) {
  first = take_of(fumbled).file()
  second = take_of(retake).file()
  start_files: [(Str, [u8])] = [
    ("old.cast", "kept"),
    ("demo/list", list),
    ("demo/first.cast", first),
    ("retake.cast", second),
  ]
  scenarios.run(main, autostart: false, files: start_files, scene)
}

fn refusal(message: Str) -> CommandResult {
  CommandResult { exit_code: 1, stderr: "takes: {message}\n" }
}

// Writes a list and applies it. A slash in `lines` stands for a new line.
fn edit_with(lines: Str, options: Str) -> CommandResult {
  write_file("list", lines.replace("/", "\n"))
  run_command("edit list {options}")
}

// Likewise, for a list that starts with `take a.cast`, which is this file.
fn edit_take(file: Str, lines: Str, options: Str) -> CommandResult {
  write_file("a.cast", file)
  edit_with("take a.cast/{lines}", options)
}

// Returns the lines that an edit of these pieces prints, if it's as strict as can be.
fn report_on(pieces: [(F64, Str)], lines: Str, exit_code: Int = 0) -> List<Text> {
  done = edit_take(timed_file(pieces), lines, "-o out.cast --strict --tolerance 0")
  expect done.exit_code == exit_code and done.stderr == ""
  done.stdout.lines().map(line => copy line)
}

fn written(path: Str) -> Text { read_file(path) else panic("it was written") }

const demo = embed "../demo/"

fn write_demo() {
  for (name, contents) in demo { write_file("demo/{name}", contents) }
}

test "shows the screen at a place" with scenarios {
  with_tool(() => {
    expect run_command("show retake.cast")
      == CommandResult { stdout: "--- 4s of 4s ---\n$ make\ndone\n" }
    expect run_command(`show demo/first.cast '"gti" + 0.5s'`).stdout
      == "--- 2.5s of 7s ---\n$ gti\n"
    expect run_command("show retake.cast 1m")
      == refusal("that's outside the take, which runs from 0s to 4s")
  })
}

test "cuts, holds and splices" with scenarios {
  with_tool(() => {
    report = """
      join at 2s (line 2): 1 cell changes in row 1, the cursor moves 1 cell
      JUMP at 6.5s (line 4): 10 cells change in rows 1-3, the cursor moves 40 cells
      wrote old.cast: 9.5s = 8s kept + 1.5s held

      """
    expect run_command("edit demo/list -o old.cast") == CommandResult { stdout: report }
    expect run_command("show old.cast 5.4s").stdout == "--- 5.4s of 9.5s ---\n$ git\nclean\n$\n"
    expect run_command("show old.cast").stdout == "--- 9.5s of 9.5s ---\n$ make\ndone\n"
    expect not written("old.cast").contains("mkae")
  })
}

test "the demo gives the report that README.md shows" with scenarios {
  with_tool(() => {
    write_demo()
    expect run_command("edit demo/hello.edits -o hello.cast --strict").stdout.lines() == [
      "join at 0.677323s (line 2): nothing changes",
      "join at 4.482399s (line 4): nothing changes",
      "wrote hello.cast: 6.837383s = 3.837383s kept + 3s held",
    ]
  })
}

test "a strict edit exits with 3 if a join is over the tolerance" with scenarios {
  with_tool(() => {
    expect run_command("edit demo/list -o new.cast --strict --tolerance 39").exit_code == 3
    expect read_file("new.cast") is not none
    expect run_command("edit demo/list -o new.cast --strict --tolerance 40").exit_code == 0
  })
}

test "small joins at one instant add up to a jump" with scenarios {
  with_tool(() => {
    file = take_of(["$ ", "abc", "d", "efg"]).file()
    flagged =
      edit_take(file, "cut from 1.5s to before 'd'/cut from 'd' to 4.5s", "-o new.cast --strict")
    expect flagged.exit_code == 3 and flagged.stdout.count("JUMP at 1.5s") == 2
    expect flagged.stdout.count("but another join is at the same instant\n") == 2
    expect run_command("edit list -o new.cast --strict --tolerance 6").exit_code == 0
  })
}

test "a pause goes on through output that shows nothing, and ends at a marker" with scenarios {
  with_tool(() => {
    pieces: [(F64, Str)] = [
      (0.0, "$ "),
      (1.0, "make\r\n"),
      (1.5, "^[31m"),
      (3.0, "^]0;busy\u{7}"),
      (5.0, "failed^[m\r\n$ "),
      (8.0, "#"),
      (12.0, ""),
    ]

    expect report_on(pieces, "trim pauses to 1s") == [
      "join at 2s (line 2): nothing changes, from a.cast 2s to a.cast 5s",
      "join at 3s (line 2): nothing changes, from a.cast 6s to a.cast 8s",
      "wrote out.cast: 4s = 4s kept + 0s held",
    ]
  })
}

test "trimming spares a hold, and a trimmed pause joins the cut that it touches" with scenarios {
  with_tool(() => {
    pieces: [(F64, Str)] = [
      (0.0, "one\r\n"),
      (4.0, "two\r\n"),
      (8.0, "noise\r\n"),
      (9.0, "three\r\n"),
      (13.0, "four\r\n"),
      (17.0, ""),
    ]

    lines = "trim pauses to 500ms/hold 3s at 'two'/cut from before 'noise' to 'three'"
    expect report_on(pieces, lines + "/keep pauses from 'four'", exit_code: 3) == [
      "join at 0.5s (line 2): nothing changes, from a.cast 0.5s to a.cast 4s",
      "JUMP at 4s (line 4): 10 cells change in rows 3-4, the cursor moves 40 cells, from a.cast 4.5s to a.cast 9s",
      "join at 4.5s (line 2): nothing changes, from a.cast 9.5s to a.cast 13s",
      "wrote out.cast: 8.5s = 5.5s kept + 3s held",
    ]
  })
}

const rub = "\u{8}^[K"

test "a typo is cut up to the last time that its picture comes back" with scenarios {
  with_tool(() => {
    pieces: [(F64, Str)] = [
      (0.0, "$ "),
      (1.0, "m"),
      (1.25, "k"),
      (1.5, "a"),
      (2.0, rub),
      (2.25, rub),
      (2.5, "s"),
      (3.0, rub),
      (3.5, "a"),
      (3.75, "k"),
      (4.0, "r"),
      (4.5, rub),
      (5.0, "e"),
      (5.5, "\r\nok\r\n$ "),
      (6.0, ""),
    ]

    expect report_on(pieces, "trim typos") == [
      "join at 1.25s (line 2): nothing changes, from a.cast 1.25s to a.cast 3s",
      "join at 2.25s (line 2): nothing changes, from a.cast 4s to a.cast 4.5s",
      "wrote out.cast: 3.75s = 3.75s kept + 0s held",
    ]
  })
}

test "a spinner, a cleared screen and what's after `keep typos` aren't trimmed" with scenarios {
  with_tool(() => {
    pieces: [(F64, Str)] = [
      (0.0, "$ "),
      (1.0, "make"),
      (2.0, "\r\n"),
      (2.5, "^[?25l|"),
      (3.0, "\u{8}/"),
      (3.5, "\u{8}|"),
      (4.0, "\u{8}^[K^[?25h"),
      (4.5, "$ "),
      (5.0, "clear"),
      (6.0, "^[H^[2J$ "),
      (7.0, "x"),
      (7.5, rub),
      (8.0, "undo "),
      (9.0, "y"),
      (9.5, rub),
      (10.0, ""),
    ]

    expect report_on(pieces, "trim typos/keep typos from 'undo'") == [
      "join at 7s (line 2): nothing changes, from a.cast 7s to a.cast 7.5s",
      "wrote out.cast: 9.5s = 9.5s kept + 0s held",
    ]
  })
}

test "the time on both sides of a typo is one pause" with scenarios {
  with_tool(() => {
    pieces: [(F64, Str)] = [
      (0.0, "$ "),
      (0.5, "x"),
      (2.0, rub),
      (4.0, "l"),
      (6.0, "z"),
      (7.0, rub),
      (9.0, "s"),
      (9.5, ""),
    ]

    expect report_on(pieces, "trim typos/trim pauses to 1s") == [
      "join at 0.5s (line 2): nothing changes, from a.cast 0.5s to a.cast 2s",
      "join at 1s (line 3): nothing changes, from a.cast 2.5s to a.cast 4s",
      "join at 2s (line 2): nothing changes, from a.cast 5s to a.cast 9s",
      "wrote out.cast: 2.5s = 2.5s kept + 0s held",
    ]
  })
}

test "a list that keeps only a typo ends on the picture that it comes back to" with scenarios {
  with_tool(() => {
    pieces: [(F64, Str)] = [(0.0, "$ "), (1.0, "x"), (2.0, rub)]
    expect report_on(pieces, "trim typos/cut from start to before 'x'")
      == ["wrote out.cast: 0s = 0s kept + 0s held"]
    expect run_command("show out.cast").stdout == "--- 0s of 0s ---\n$\n"
  })
}

test "unseen output after a typo doesn't keep the cuts on its two sides apart" with scenarios {
  with_tool(() => {
    pieces: [(F64, Str)] = [(0.0, "$ "), (3.0, "x"), (4.0, rub), (4.0, "^[m"), (6.0, "a")]
    expect report_on(pieces, "trim typos/trim pauses to 1s/cut from 4s to 5s") == [
      "join at 1s (line 4): nothing changes, from a.cast 1s to a.cast 5s",
      "wrote out.cast: 2s = 2s kept + 0s held",
    ]
  })
}

test "a found join that shares its instant with a jump still ends with its route" with scenarios {
  with_tool(() => {
    pieces: [(F64, Str)] = [(0.0, "$ "), (3.0, "a"), (4.0, "b"), (5.0, "")]
    expect report_on(pieces, "trim pauses to 1s/cut from 'a' to 'b'", exit_code: 3)[..2] == [
      "JUMP at 1s (line 2): nothing changes, but another join is at the same instant, from a.cast 1s to a.cast 3s",
      "JUMP at 1s (line 3): 1 cell changes in row 1, the cursor moves 1 cell",
    ]
  })
}

const failed_grep: [(F64, Str)] = [
  (0.0, "$ "),
  (1.0, "ls\r\n"),
  (1.5, "app\r\n$ "),
  (2.0, "g"),
  (2.25, "e"),
  (2.5, "rp"),
  (3.0, "\r\nnot found\r\n$ "),
  (4.0, ""),
]

test "a retake goes on from the last picture in common, and is trimmed too" with scenarios {
  with_tool(() => {
    pieces: [(F64, Str)] = [
      (0.5, "$ "),
      (2.0, "ls\r\napp\r\n$ "),
      (3.0, "g"),
      (3.5, "r"),
      (3.75, "ep"),
      (4.0, "\r\n"),
      (9.0, "^[32mfound^[m\r\n$ "),
      (9.5, ""),
    ]

    write_file("b.cast", timed_file(pieces))
    expect report_on(failed_grep, "trim pauses to 2s/splice by 'not found' into b.cast") == [
      "join at 2s (line 3): nothing changes, from a.cast 2s to b.cast 3s",
      "join at 5s (line 2): nothing changes, from b.cast 6s to b.cast 9s",
      "wrote out.cast: 5.5s = 5.5s kept + 0s held",
    ]

    expect run_command(`show out.cast '"found"'`).stdout
      == "--- 5s of 5.5s ---\n$ ls\napp\n$ grep\nfound\n$\n"
  })
}

test "a retake whose prompt has another color has no picture in common" with scenarios {
  with_tool(() => {
    write_file("b.cast", timed_file([(0.5, "^[32m$^[m "), (2.0, "ls\r\napp\r\n$ "), (3.0, "")]))
    expect edit_take(timed_file(failed_grep), "splice by 'not found' into b.cast", "-o old.cast")
      == refusal(
        "list: line 2: a.cast from 0s to 3s has no picture in common with b.cast from 0s on"
      )
    expect read_file("old.cast") == "kept"
  })
}

test "drawing that was taken for a pause is flagged" with scenarios {
  with_tool(() => {
    report = report_on([(0.0, "$ "), (5.0, "^Pq~^\\")], "trim pauses to 1s", exit_code: 3)
    expect report[0].starts_with("UNSURE: a.cast at 5s draws a picture")
  })
}

test "drawing that can't be bridged is flagged, unless it comes after all that's kept"
    with scenarios {
  with_tool(() => {
    file = take_of(["a", "^Pq~^\\", "b"]).file()
    flagged = edit_take(file, "cut from 1s to 2s", "-o new.cast --strict")
    expect flagged.exit_code == 3
    expect flagged.stdout.starts_with("UNSURE: a.cast at 2s draws a picture, so check the joins")
    expect edit_with("take a.cast/cut from 1s to end", "-o new.cast --strict").exit_code == 0
  })
}

test "a cut over a sequence that clears some terminals is flagged" with scenarios {
  with_tool(() => {
    file = take_of(["$ ", "abc^[?3l", "", "x"]).file()
    flagged = edit_take(file, "cut from 1.5s to 3s", "-o new.cast --strict")
    expect flagged.exit_code == 3
    expect flagged.stdout.starts_with("UNSURE: a.cast at 2s chooses 80 or 132 columns")
  })
}

test "output that's held back by an unfinished sequence is flagged, if it's kept" with scenarios {
  with_tool(() => {
    // A curly quote that was encoded twice ends in the code that starts a title.
    file = take_of(["$ "]).file() + cast.event_line(3_000_000, "o", "â€\u{9d} ok")
    flagged = edit_take(file, "", "-o new.cast --strict")
    expect flagged.exit_code == 3
    expect flagged.stdout.starts_with("UNSURE: a.cast at 3s leaves a sequence unfinished")
    expect edit_with("take a.cast/cut from 2.5s to end", "-o new.cast --strict").exit_code == 0
  })
}

test "the first take's title and theme are kept, and another theme or size is flagged"
    with scenarios {
  with_tool(() => {
    header = `{"version":2,"width":9,"height":2,"title":"Demo","theme":{"bg":"#fff"}`
    file = header + `}` + "\n" + `[1, "o", "a"]`
    expect edit_take(file, "splice at end into retake.cast", "-o new.cast").stdout.lines() == [
      "UNSURE: retake.cast has a theme of its own, but is shown in the first take's",
      "JUMP at 1s (line 2): the size changes",
      "wrote new.cast: 5s = 5s kept + 0s held",
    ]

    saved = written("new.cast")
    expect saved.starts_with(header) and saved.contains(`[1.000000,"r","20x4"]`)
  })
}

test "an edit that fails says where, and leaves the last recording" with scenarios {
  with_tool(() => {
    for (lines, message) in [
      ("take retake.cast\nhold 1s at 'oops'", `bad: line 2: "oops" isn't on the screen after 0s`),
      ("take gone.cast", "bad: line 1: ./gone.cast: no such file or folder"),
      (
        "take old.cast",
        "bad: line 1: old.cast: line 1: expected the header of an asciicast version 2 file",
      ),
    ] {
      write_file("bad", lines)
      expect run_command("edit bad -o old.cast") == refusal(message)
      expect read_file("old.cast") == "kept"
    }
  })
}

test "an edit never overwrites its list or a take" with scenarios {
  with_tool(() => {
    out = each("demo/list", "demo/first.cast", "retake.cast")
    before = read_file(out)
    expect run_command("edit demo/list -o {out}")
      == refusal("the output would overwrite the edit list or one of its takes")
    expect read_file(out) == before
  })
}

fn make_link(target: Path, at: Path) {
  main_host().edit_disk(disk => with Fs, Disk, FileInfo, FileControl = edit disk {
    file_details.make_symlink(target, at)
  })
}

test "an edit never overwrites a take that goes by another name" with scenarios {
  with_tool(() => {
    make_link("retake.cast", at: "link.cast")
    before = read_file("retake.cast")
    expect run_command("edit demo/list -o {each("link.cast", "./demo/../retake.cast")}")
      == refusal("the output would overwrite the edit list or one of its takes")
    expect read_file("retake.cast") == before
  })
}

test "whatever fails, the finished recording is the old one or the new one" with scenarios {
  with_tool(() => check_all_or_nothing("edit demo/list -o old.cast"))
}

const made_ok = timed_file([(0.0, "$ "), (1.0, "make\r\n"), (5.0, "^[32mok^[m\r\n$ "), (6.0, "")])

test "a still is saved beside the recording" with scenarios {
  with_tool(() => {
    expect edit_take(made_ok, "", "-o out.cast --still end") == CommandResult {
      stdout: "wrote out.cast: 6s = 6s kept + 0s held\nwrote out.txt: the screen at 6s\n",
    }

    expect read_file("out.txt") == "$ make\nok\n$\n"
  })
}

test "a still is found in the finished recording, and replaces the old one" with scenarios {
  with_tool(() => {
    write_file("site/hello.v2.txt", "$ old\n")
    lines = `trim pauses to 1s/hold 500ms at "make"`
    expect edit_take(made_ok, lines, "-o site/hello.v2.cast").exit_code == 0
    expect read_file("site/hello.v2.txt") == "$ old\n"

    report = """
      join at 2.5s (line 2): nothing changes, from a.cast 2s to a.cast 5s
      wrote site/hello.v2.cast: 3.5s = 3s kept + 0.5s held
      wrote site/hello.v2.txt: the screen at 2.5s

      """
    expect edit_take(made_ok, lines, `-o site/hello.v2.cast --still '"ok"'`)
      == CommandResult { stdout: report }
    expect read_file("site/hello.v2.txt") == "$ make\nok\n$\n"
  })
}

test "a dot in a folder's name, or at the start of a file's, isn't an extension" with scenarios {
  with_tool(() => {
    write_file("site.new/index.html", "\n")
    expect edit_take(made_ok, "", `-o site.new/hello --still '"make" + 250ms'`) == CommandResult {
      stdout: "wrote site.new/hello: 6s = 6s kept + 0s held\nwrote site.new/hello.txt: the screen at 1.25s\n",
    }

    expect read_file("site.new/hello.txt") == "$ make\n"
    expect edit_take(made_ok, "hold 2s at end", "-o .clip --still 7.5s") == CommandResult {
      stdout: "wrote .clip: 8s = 6s kept + 2s held\nwrote .clip.txt: the screen at 7.5s\n",
    }

    expect read_file(".clip.txt") == "$ make\nok\n$\n"
  })
}

test "a strict edit that exits with 3 still saves its still" with scenarios {
  with_tool(() => {
    write_file("b.cast", timed_file([
      (0.0, "$ "),
      (0.5, "make\r\n"),
      (1.5, "built\r\n$ "),
      (2.0, ""),
    ]))
    report = """
      JUMP at 2s (line 2): 6 cells change in rows 2-3, the cursor moves 22 cells
      wrote out.cast: 2.5s = 2.5s kept + 0s held
      wrote out.txt: the screen at 2s

      """
    expect edit_take(
      made_ok,
      `splice at 2s into b.cast from "built"`,
      `-o out.cast --still '"built"' --strict`,
    ) == CommandResult { exit_code: 3, stdout: report }
    expect read_file("out.txt") == "$ make\nbuilt\n$\n"
  })
}

test "a still of what was cut fails the edit, which saves nothing" with scenarios {
  with_tool(() => {
    expect edit_take(made_ok, "cut from 3s to end", `-o old.cast --still '"ok"'`)
      == refusal(`"ok" isn't on the screen after 0s`)
    expect edit_take(made_ok, "cut from 2s to 4s", "-o old.cast --still 5s")
      == refusal("that's outside the take, which runs from 0s to 4s")
    expect read_file("old.cast") == "kept" and read_file("old.txt") is none
  })
}

test "a still never overwrites the list or a take" with scenarios {
  with_tool(() => {
    write_file("list.txt", "take take.txt")
    write_file("take.txt", made_ok)
    make_link("take.txt", at: "link.txt")
    expect run_command("edit list.txt --still end -o {each("list", "demo/../take", "link")}.cast")
      == refusal("the still would overwrite the edit list or one of its takes")
    expect read_file("list.txt") == "take take.txt" and read_file("take.txt") == made_ok
  })
}

test "a still and its recording are never one file" with scenarios {
  with_tool(() => {
    make_link("old.cast", at: "old.txt")
    make_link("ahead.txt", at: "ahead.cast")
    make_link("back.cast", at: "back.txt")
    expect edit_take(
      made_ok,
      "",
      "--still end -o {each("new.txt", "old.txt", "old.cast", "ahead.cast", "back.cast")}",
    ) == refusal("the still and the recording would be the same file")
    expect read_file("old.cast") == "kept" and read_file("new.txt") is none
    expect read_file("back.cast") is none
  })
}

test "if the still or the recording can't be written, the other stays as it was" with scenarios {
  with_tool(() => {
    (blocked, other) = each(("out.txt", "out.cast"), ("out.cast", "out.txt"))
    write_file("{blocked}/inside", "")
    write_file(other, "kept")
    expect edit_take(made_ok, "", "-o out.cast --still end")
      == refusal("\"{blocked}\": it's a folder")
    expect read_file(other) == "kept"
  })
}

test "a still is what `show` prints or refuses, and doesn't change the recording" with scenarios {
  with_tool(() => {
    plain = run_command("edit demo/list -o plain.cast")
    for place in [
      "start",
      "here",
      "end",
      "2s",
      "6.5s",
      "end - 1s",
      `"clean" + 1s`,
      `before "make"`,
      `2nd "$ "`,
      `gone "clean"`,
      "",
      "soon",
      "1s 2s",
      `"open`,
      `"mkae"`,
      `9th "$ "`,
      `gone "done"`,
      "end + 1ms",
    ] {
      shown = run_command("show plain.cast '{place}'")
      edited = run_command("edit demo/list -o new.cast --still '{place}'")
      if shown.exit_code == 0 {
        (heading, rows) = shown.stdout.cut('\n')
        time = heading.words().get(1) else panic("it has the time")
        report = plain.stdout.replace("plain.", "new.") + "wrote new.txt: the screen at {time}\n"
        expect edited == CommandResult { stdout: report }
        expect read_file("new.txt") == rows and read_file("new.cast") == read_file("plain.cast")
      } else {
        expect edited == shown and edited.exit_code == 1
      }
    }
  })
}

test "whatever fails, the recording is the old one or the new one, and a rerun mends its still"
    with scenarios {
  with_tool(() => {
    expect edit_take(made_ok, "", "-o out.cast --still end").exit_code == 0
    check_all_or_nothing("edit demo/list -o out.cast --still end", reads: ["show out.cast"])
  })
}

test "edits with stills that overlap leave what they would one after the other" with scenarios {
  with_tool(() => {
    write_file("other", "take demo/first.cast")
    check_concurrent(
      "edit demo/list -o c.cast --still end",
      "edit other -o {each("c.cast", "demo/../c.cast")} --still end",
    )
  })
}

const linked_names: [Str] = ["c.cast", "c.txt", "third"]

test "however its two names are linked, an edit saves both of its files or makes none"
    with scenarios {
  with_tool(() => {
    for name in linked_names {
      target = each(linked_names)
      if target != name {
        make_link(system.any_path(target), at: system.any_path(name))
      }
    }

    if edit_take(made_ok, "", "-o c.cast --still end").exit_code == 0 {
      // `read_file` doesn't follow a link.
      expect (read_file("c.txt") else read_file("third")) == "$ make\nok\n$\n"
      expect run_command("show c.cast").stdout == "--- 6s of 6s ---\n$ make\nok\n$\n"
    } else {
      expect linked_names.all(name => read_file(name) is none)
    }
  })
}

const secret_then_vi: [(F64, Str)] = [
  (0.0, "$ export KEY=s3cret\r\n$ vi\r\n"),
  (1.0, "^[?1049h^[Hediting"),
  (2.0, " more"),
  (4.0, "^[?1049l$ "),
  (5.0, ""),
]

test "the shell behind a full-screen program is published only if it's uncovered" with scenarios {
  with_tool(() => {
    lines = "take a.cast from 'editing'/cut from 1.5s to before 'more'/"
    join = "join at 0.5s (line 2): nothing changes\n"
    write_file("a.cast", timed_file(secret_then_vi))
    expect edit_with(lines, "-o out.cast --strict")
      == CommandResult { stdout: "{join}wrote out.cast: 3.5s = 3.5s kept + 0s held\n" }
    expect run_command("show out.cast 3s").stdout
      == "--- 3s of 3.5s ---\n$ export KEY=s3cret\n$ vi\n$\n"
    expect run_command(`show out.cast '"$ vi"'`)
      == refusal(`"$ vi" is behind a full-screen program at 0.5s, and isn't drawn again`)

    expect edit_with(lines + "cut from 3s to end", "-o out.cast --strict")
      == CommandResult { stdout: "{join}wrote out.cast: 1.5s = 1.5s kept + 0s held\n" }
    expect run_command("show out.cast").stdout == "--- 1.5s of 1.5s ---\nediting more\n"
    expect not written("out.cast").contains("s3cret")
  })
}

test "text that a space or an erasure brings back is found again" with scenarios {
  with_tool(() => {
    pieces: [(F64, Str)] = [
      (0.0, "[ ] Tests^[1;2H"),
      (1.0, "x\u{8}"),
      (2.0, each(" \u{8}", "^[X")),
      (3.0, "\r\nsaved: [ ] Tests"),
      (4.0, ""),
    ]

    expect report_on(pieces, "cut from before '[x]' to '[ ] Tests'")
      == ["join at 1s (line 2): nothing changes", "wrote out.cast: 3s = 3s kept + 0s held"]
    expect run_command(`show a.cast '2nd "[ ] Tests"'`).stdout == "--- 2s of 4s ---\n[ ] Tests\n"
  })
}

test "a join doesn't draw a prompt that never left, but does draw what it brings" with scenarios {
  with_tool(() => {
    file = timed_file([(0.0, "$ "), (1.0, "l"), (2.0, "s"), (3.0, "\r\napp\r\n$ "), (4.0, "")])
    report = """
      join at 0.5s (line 2): 2 cells change in row 1, the cursor moves 2 cells
      wrote out.cast: 2.5s = 2.5s kept + 0s held
      wrote out.txt: the screen at 1.5s

      """
    expect edit_take(file, "cut from 0.5s to 'ls'", `-o out.cast --still '2nd "$ "'`)
      == CommandResult { stdout: report }
    expect run_command(`show out.cast '"$ ls"'`).stdout == "--- 0.5s of 2.5s ---\n$ ls\n"
  })
}

test "the demo's second prompt is the same to a still, to `show` and to another list"
    with scenarios {
  with_tool(() => {
    write_demo()
    write_file("demo/list", "take first.cast\nsplice by gone 'eh' into retake.cast")
    expect run_command(`edit demo/list -o out.cast --still '2nd "$ "'`).stdout
      .ends_with("wrote out.txt: the screen at 3.753248s\n")
    expect read_file("out.txt") == "$ echo Hello, world\nHello, world\n$\n"
    expect run_command(`show out.cast '2nd "$ "'`).stdout.starts_with("--- 3.753248s ")

    expect edit_with("take out.cast/cut from 2nd '$ ' to end", "-o again.cast").stdout
      .starts_with("wrote again.cast: 3.753248s ")
  })
}

test "text stays through a join whose resize crops it" with scenarios {
  with_tool(() => {
    write_file("b.cast", take_of(["^[1mtop", "\rtop", "^[2J"], "9x2").file())
    pieces: [(F64, Str)] = [(0.0, "top^[5Hbottom"), (1.0, "")]
    _ = report_on(pieces, "splice at end into b.cast from 1s", exit_code: 3)
    expect run_command(`show out.cast '2nd "top"'`).stdout == "--- 2s of 4s ---\ntop\n"

    report = edit_with("take out.cast/cut from gone 'top' to end", "-o again.cast").stdout
    expect report.count("UNSURE") == 1 and report.contains("is resized")
    expect report.ends_with("3s = 3s kept + 0s held\n")
  })
}

fn screen_of(process: HostProcess) -> Screen { screen_after(process.terminal_output(), "80x24") }

test "plays each event at its time, and lasts as long as the recording" with scenarios {
  with_tool(() => {
    write_file("a.cast", take_of(["one", " two"], "80x24").file())
    process = start_command("play a.cast", has_terminal: true)
    expect process.wait_for_exit(1500ms) is none and screen_of(process).text() == "one"
    expect process.wait_for_exit(1400ms) is none and screen_of(process).text() == "one two"
    expect process.wait_for_exit(200ms) == 0 and screen_of(process).text() == "one two"
  })
}

test "stopping a preview puts the terminal back" with scenarios {
  with_tool(() => {
    write_file("a.cast", take_of(["$ vi^[?1049h^[?25l", "a", "b"], "80x24").file())
    process = start_command("play a.cast", has_terminal: true)
    process.type_text("\u{1b}P1$r2 q\u{1b}\\")
    expect process.wait_for_exit(1500ms) is none and screen_of(process).covered is not none
    way = each("q", "\u{3}", "signal")
    if way == "signal" { process.signal(:term) } else { process.type_text(way) }
    expect process.wait_for_exit(100ms) == if way == "signal" { 143 } else { 0 }
    expect screen_of(process).text() == "$ vi" and screen_of(process).settings.is_on(:show_cursor)
  })
}

const whole_lines = """
  \{"version": 2, "width": 20, "height": 5}
  [0, "o", "$ make\\r\\n"]
  [1.5, "o", "compiling\\r\\n"]

  """

const cut_short = "takes: k.cast is cut short, so its last line is left out\n"

test "a take that stops inside its last line is read without it" with scenarios {
  with_tool(() => {
    write_file("k.cast", whole_lines + `[2, "o", "linki`)
    expect run_command("show k.cast end")
      == CommandResult { stdout: "--- 1.5s of 1.5s ---\n$ make\ncompiling\n", stderr: cut_short }

    write_file(
      "k.cast",
      whole_lines + each("[2, \"o\", \"linki\n", `[2, "o"]`, `{"a":1,"a":2}`, "[\n["),
    )
    expect run_command("show k.cast end")
      == refusal(`k.cast: line 4: expected an event, such as [1.5, "o", "text"]`)
  })
}

test "a take that's cut off anywhere after its header keeps all of its whole events"
    with scenarios {
  with_tool(() => {
    command = each("show k.cast", "play k.cast", "edit list -o out.cast --strict")
    write_file("list", "take k.cast\nhold 1s at end\nsplice at end into k.cast from end")
    var file = whole_lines.lines()[0] + "\n"
    for line in [`[0.5,"o","é漢😀\"]"]`, `[1e0, "m", "\u001b"]`] {
      write_file("k.cast", file)
      shorter = run_command(command)
      saved = read_file("out.cast")
      expect shorter.exit_code == 0 and shorter.stderr == ""
      for length in 1..line.size {
        write_file("k.cast", concat([file, line.bytes[..length]]))
        expect run_command(command) == CommandResult { ..shorter, stderr: cut_short }
        expect read_file("out.cast") == saved
      }

      // A line that lacks only its ending is whole.
      write_file("k.cast", file + line + "\r\n")
      longer = run_command(command)
      for ending in ["", "\r", "\r\n "] {
        write_file("k.cast", file + line + ending)
        expect run_command(command) == longer
      }

      file += line + "\r\n"
    }
  })
}

test "recording never overwrites a take" with scenarios {
  with_tool(() => {
    expect run_command("record -o old.cast sh") == refusal(`"old.cast": it already exists`)
    expect read_file("old.cast") == "kept"
  })
}

test "a wrong command line exits with 2" with scenarios {
  with_tool(() => {
    expect run_command(
      each("", "record", "record -o a.cast --size 0x5", "edit demo/list")
    ).exit_code == 2
    expect run_command("--help").stdout.contains("usage")
  })
}

// What `edit --still` saves, and what it refuses.
import system
import server/scenarios {
  CommandResult, check_all_or_nothing, check_concurrent, read_file, run_command, write_file,
}
import ../samples { timed_file }
import ./tool { edit_take, make_link, refusal, with_tool }

const made_ok = timed_file([(0.0, "$ "), (1.0, "make\r\n"), (5.0, "^[32mok^[m\r\n$ "), (6.0, "")])

test "a still is saved beside the recording" with scenarios {
  with_tool(() => {
    expect edit_take(made_ok, "", "-o out.cast --still end") == CommandResult {
      stdout: "wrote out.cast: 6s = 6s kept + 0s held\nwrote out.txt: the screen at 6s\n",
    }

    expect read_file("out.txt") == "$ make\nok\n$\n"
  })
}

test "a still is found in the finished recording, and replaces the old one" with scenarios {
  with_tool(() => {
    write_file("site/hello.v2.txt", "$ old\n")
    lines = `trim pauses to 1s/hold 500ms at "make"`
    expect edit_take(made_ok, lines, "-o site/hello.v2.cast").exit_code == 0
    expect read_file("site/hello.v2.txt") == "$ old\n"

    report = """
      join at 2.5s (line 2): nothing changes, from a.cast 2s to a.cast 5s
      wrote site/hello.v2.cast: 3.5s = 3s kept + 0.5s held
      wrote site/hello.v2.txt: the screen at 2.5s

      """
    expect edit_take(made_ok, lines, `-o site/hello.v2.cast --still '"ok"'`)
      == CommandResult { stdout: report }
    expect read_file("site/hello.v2.txt") == "$ make\nok\n$\n"
  })
}

test "a dot in a folder's name, or at the start of a file's, isn't an extension" with scenarios {
  with_tool(() => {
    write_file("site.new/index.html", "\n")
    expect edit_take(made_ok, "", `-o site.new/hello --still '"make" + 250ms'`) == CommandResult {
      stdout: "wrote site.new/hello: 6s = 6s kept + 0s held\nwrote site.new/hello.txt: the screen at 1.25s\n",
    }

    expect read_file("site.new/hello.txt") == "$ make\n"
    expect edit_take(made_ok, "hold 2s at end", "-o .clip --still 7.5s") == CommandResult {
      stdout: "wrote .clip: 8s = 6s kept + 2s held\nwrote .clip.txt: the screen at 7.5s\n",
    }

    expect read_file(".clip.txt") == "$ make\nok\n$\n"
  })
}

test "a strict edit that exits with 3 still saves its still" with scenarios {
  with_tool(() => {
    write_file("b.cast", timed_file([
      (0.0, "$ "),
      (0.5, "make\r\n"),
      (1.5, "built\r\n$ "),
      (2.0, ""),
    ]))
    report = """
      JUMP at 2s (line 2): 6 cells change in rows 2-3, the cursor moves 22 cells
      wrote out.cast: 2.5s = 2.5s kept + 0s held
      wrote out.txt: the screen at 2s

      """
    expect edit_take(
      made_ok,
      `splice at 2s into b.cast from "built"`,
      `-o out.cast --still '"built"' --strict`,
    ) == CommandResult { exit_code: 3, stdout: report }
    expect read_file("out.txt") == "$ make\nbuilt\n$\n"
  })
}

test "a still is what `show` prints or refuses, and doesn't change the recording" with scenarios {
  with_tool(() => {
    plain = run_command("edit demo/list -o plain.cast")
    for place in [
      "start",
      "here",
      "end",
      "2s",
      "6.5s",
      "end - 1s",
      `"clean" + 1s`,
      `before "make"`,
      `2nd "$ "`,
      `gone "clean"`,
      "",
      "soon",
      "1s 2s",
      `"open`,
      `"mkae"`,
      `9th "$ "`,
      `gone "done"`,
      "end + 1ms",
    ] {
      shown = run_command("show plain.cast '{place}'")
      edited = run_command("edit demo/list -o new.cast --still '{place}'")
      if shown.exit_code == 0 {
        (heading, rows) = shown.stdout.cut('\n')
        time = heading.words().get(1) else panic("it has the time")
        report = plain.stdout.replace("plain.", "new.") + "wrote new.txt: the screen at {time}\n"
        expect edited == CommandResult { stdout: report }
        expect read_file("new.txt") == rows and read_file("new.cast") == read_file("plain.cast")
      } else {
        expect edited == shown and edited.exit_code == 1
      }
    }
  })
}

test "a still of what was cut fails the edit, which saves nothing" with scenarios {
  with_tool(() => {
    expect edit_take(made_ok, "cut from 3s to end", `-o old.cast --still '"ok"'`)
      == refusal(`"ok" isn't on the screen after 0s`)
    expect edit_take(made_ok, "cut from 2s to 4s", "-o old.cast --still 5s")
      == refusal("that's outside the take, which runs from 0s to 4s")
    expect read_file("old.cast") == "kept" and read_file("old.txt") is none
  })
}

test "a still never overwrites the list or a take" with scenarios {
  with_tool(() => {
    write_file("list.txt", "take take.txt")
    write_file("take.txt", made_ok)
    make_link("take.txt", at: "link.txt")
    expect run_command("edit list.txt --still end -o {each("list", "demo/../take", "link")}.cast")
      == refusal("the still would overwrite the edit list or one of its takes")
    expect read_file("list.txt") == "take take.txt" and read_file("take.txt") == made_ok
  })
}

test "a still and its recording are never one file" with scenarios {
  with_tool(() => {
    make_link("old.cast", at: "old.txt")
    make_link("ahead.txt", at: "ahead.cast")
    make_link("back.cast", at: "back.txt")
    expect edit_take(
      made_ok,
      "",
      "--still end -o {each("new.txt", "old.txt", "old.cast", "ahead.cast", "back.cast")}",
    ) == refusal("the still and the recording would be the same file")
    expect read_file("old.cast") == "kept" and read_file("new.txt") is none
    expect read_file("back.cast") is none
  })
}

const linked_names: [Str] = ["c.cast", "c.txt", "third"]

test "however its two names are linked, an edit saves both of its files or makes none"
    with scenarios {
  with_tool(() => {
    for name in linked_names {
      target = each(linked_names)
      if target != name {
        make_link(system.any_path(target), at: system.any_path(name))
      }
    }

    if edit_take(made_ok, "", "-o c.cast --still end").exit_code == 0 {
      // `read_file` doesn't follow a link.
      expect (read_file("c.txt") else read_file("third")) == "$ make\nok\n$\n"
      expect run_command("show c.cast").stdout == "--- 6s of 6s ---\n$ make\nok\n$\n"
    } else {
      expect linked_names.all(name => read_file(name) is none)
    }
  })
}

test "if the still or the recording can't be written, the other stays as it was" with scenarios {
  with_tool(() => {
    (blocked, other) = each(("out.txt", "out.cast"), ("out.cast", "out.txt"))
    write_file("{blocked}/inside", "")
    write_file(other, "kept")
    expect edit_take(made_ok, "", "-o out.cast --still end")
      == refusal("\"{blocked}\": it's a folder")
    expect read_file(other) == "kept"
  })
}

test "whatever fails, the recording is the old one or the new one, and a rerun mends its still"
    with scenarios {
  with_tool(() => {
    expect edit_take(made_ok, "", "-o out.cast --still end").exit_code == 0
    check_all_or_nothing("edit demo/list -o out.cast --still end", reads: ["show out.cast"])
  })
}

test "edits with stills that overlap leave what they would one after the other" with scenarios {
  with_tool(() => {
    write_file("other", "take demo/first.cast")
    check_concurrent(
      "edit demo/list -o c.cast --still end",
      "edit other -o {each("c.cast", "demo/../c.cast")} --still end",
    )
  })
}

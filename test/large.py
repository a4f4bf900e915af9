#!/usr/bin/env python3
"""Edits takes far longer than any website's clip, and one with the largest screen that a file can ask for."""
import os
from pathlib import Path
from harness import printed_by, run_tests, shown, write_take

COMMANDS = int(os.environ.get("COMMANDS", "2000"))
STRICT = "--strict", "--tolerance", "0"
TIMEOUT = 120


def edit(lines, *options, out="film.cast"):
    Path("list").write_text(lines)
    return printed_by("edit", "list", "-o", out, *options, timeout=TIMEOUT)


def screen(name, place):
    return shown(name, place, timeout=TIMEOUT)


def check_still(place):
    """Runs the edit that made film.cast again, with a still."""
    edit(Path("list").read_text(), "--still", place, out="again.cast")
    assert open("again.cast", "rb").read() == open("film.cast", "rb").read()
    assert open("again.txt", encoding="utf-8").read() == screen("film.cast", place)


def session():
    """Ten seconds for each command: a typo that's rubbed out, and then a hundred colored lines."""
    for number in range(COMMANDS):
        start = number * 10
        yield from [(start, "$ "), (start + 1, "mkae"), (start + 2, "\b\b\b\b\x1b[K"), (start + 3, "make\r\n")]
        for line in range(100):
            yield start + 4 + line / 100, f"\x1b[3{line % 8}mcompiling\x1b[m 漢 {number}-{line} {'.' * 60}\r\n"
    yield COMMANDS * 10, ""


def attempt(goes_wrong_at):
    """20,000 pieces: for each command a typo, a pause of three seconds, and a line of output."""
    for number in range(4000):
        start, verdict = number * 7, "failed" if number >= goes_wrong_at else "passed"
        yield from [(start, "$ "), (start + 1, "n"), (start + 2, "\b\x1b[K"), (start + 3, f"make {number}\r\n")]
        yield start + 6, f"\x1b[32m{verdict}\x1b[m {'.' * 100}\r\n"


def test_a_long_take_with_a_cut_and_a_hold_for_each_command():
    write_take("long.cast", 120, 40, session())
    lines = 'cut from before "mkae" to gone "mkae"\nhold 250ms at "-99 "\n' * COMMANDS
    report = edit(f"take long.cast\n{lines}", *STRICT).splitlines()
    assert len(report) == COMMANDS + 1
    assert report[-1] == f"wrote film.cast: {COMMANDS * 37 // 4}s = {COMMANDS * 9}s kept + {COMMANDS // 4}s held"
    assert "mkae" not in open("film.cast", encoding="utf-8").read()
    assert screen("film.cast", "end") == screen("long.cast", "end")
    check_still(f'"{COMMANDS - 1}-99 "')


def test_long_takes_are_trimmed_and_spliced_by_picture():
    write_take("first.cast", 120, 40, attempt(2000))
    write_take("retake.cast", 120, 40, attempt(4000))
    assert edit("take first.cast\nsplice by end into retake.cast\n", *STRICT).splitlines() == [
        "join at 14003s (line 2): nothing changes, from first.cast 14003s to retake.cast 14003s",
        "wrote film.cast: 27999s = 27999s kept + 0s held",
    ]
    report = edit("take first.cast\ntrim typos\ntrim pauses to 2s\nsplice by end into retake.cast\n", *STRICT).splitlines()
    assert len(report) == 8002 and report[-1] == "wrote film.cast: 19999s = 19999s kept + 0s held"
    assert screen("film.cast", "end") == screen("retake.cast", "end")


def test_a_long_take_inside_a_full_screen_program_that_is_left_only_at_its_end():
    end = COMMANDS * 10
    write_take("vi.cast", 120, 40, [(0, "s3cret\r\n"), (0, "\x1b[?1049h"), *session(), (end + 1, "\x1b[?1049l")])
    for ending, is_uncovered in ("", True), (f"cut from {end}s to end", False):
        cuts = "".join(f"cut from {start + 0.5}s to {start + 2}s\n" for start in range(0, end, 10))
        edit(f"take vi.cast from 0s\n{cuts}{ending}", *STRICT)
        assert ("s3cret" in open("film.cast", encoding="utf-8").read()) == is_uncovered
        assert screen("film.cast", "end") == screen("vi.cast", "end" if is_uncovered else f"{end}s")


def test_the_largest_screen():
    write_take("huge.cast", 65535, 65535, [(1, "a"), (2, "\x1b[65535;65535Hb\r\n\x1b[?1049h"), (3, "\x1b[?1049lc"), (4, "")])
    assert edit("take huge.cast\ncut from 1s to 2s\n").startswith("JUMP at 1s")
    check_still("end")
    assert screen("film.cast", "end") == screen("huge.cast", "end")
    assert edit("take huge.cast\ntrim typos\ntrim pauses to 500ms\nsplice by 1s into huge.cast\n").endswith("2s = 2s kept + 0s held\n")
    assert screen("film.cast", "end") == screen("huge.cast", "end")


run_tests()

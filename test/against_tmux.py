#!/usr/bin/env python3
"""Checks edits on a terminal that shares no code with the editor: after each join, tmux has to show
the same cells, colors and cursor for the film as it does for the source take."""
import os, random, subprocess, time
from harness import PROGRAM, output_in, printed_by, read_take, run_tests, shown, write_take
from viewer import ENVIRONMENT, first_difference, picture, text_of, tmux_server

ROUNDS = int(os.environ.get("ROUNDS", "16"))
COLUMNS, ROWS = 40, 10


def record_shell(name, steps):
    recorder = subprocess.Popen(
        [PROGRAM, "record", "-o", name, "--size", f"{COLUMNS}x{ROWS}", "--", "bash", "--norc"],
        env={**ENVIRONMENT, "PS1": r"\[\e[1;32m\]demo\[\e[m\]$ "},
        stdin=subprocess.PIPE, stdout=subprocess.DEVNULL, stderr=subprocess.DEVNULL)
    for keys in steps:
        time.sleep(0.15)
        recorder.stdin.write(keys.encode())
        recorder.stdin.flush()
    time.sleep(0.15)
    recorder.terminate()
    recorder.wait(30)
    return name


def real_takes():
    open("notes.c", "w", encoding="utf-8").write(
        "".join(f'int line_{n} = {n};\t/* 漢字 cafe\u0301 "{"x" * (n % 30)}" */\n' for n in range(60)))
    return [
        record_shell("shell.cast", [
            "ls --color=always /\r", "ehco", "\x7f\x7f\x7f", "cho a line that is long enough to wrap 漢字",
            "\x01", "\x06\x06\x06\x06\x06", "new ", "\r", "\x0c", "less notes.c\r", " ", "/line_3\r", "k", "k",
            "q", "top -d 0.1\r", "", "q", "grep --color 5 notes.c\r"]),
        record_shell("vim.cast", [
            "echo before\r", "vim -n -u NONE -N '+syntax on' '+set number' notes.c\r", "", "", "\x04", "\x05",
            "\x19", ":split\r", "\x05", "dd", "Oinserted", "\x1b", "Vjj", "\x1b", ":qa!\r", "echo after\r"]),
    ]


def random_piece(rng):
    """Output that leaves state behind, in the forms that tmux and xterm agree on. None of it may be
    flagged. unsure_or_equal.py has the other forms. With many more ROUNDS, a take may happen to split a
    wide character, which is rightly flagged."""
    row, column, count = rng.randint(1, ROWS), rng.randint(1, COLUMNS), rng.randint(1, 9)
    return rng.choice([
        "text ", "lqqk x", "\r\n", "\r\n", "\r\t\t", f"^[{column}G^H", "^[3g", "\r^M", "\r=^[12b",  # tmux doesn't wrap a repeat
        f"^[{row};{column}H", f"^[{row};{COLUMNS - 2}Hend", "x" * 45, "\r^[2K^(B\x0f漢e\u0301",
        "^[m", "^[1;31m", "^[7m", "^[3;4:3;38;2;1;2;3m", "^[92m",
        # A wrap that scrolls leaves tmux's new row without the background, so none wraps with one.
        "^[44m\rblue^[K\r\n^[49m", "^[48;5;17m\r\n\nnavy^[J^[2S^[49m",
        "^[K", "\r^[J", "\r^[2K", "^(0", "^(B", "^)0\x0e", "\x0f", "^[?25l", "^[?25h", "\r^[S", "\r^[T",
        f"^[{rng.randint(1, 4)};{rng.randint(6, ROWS)}r", "^[r", "\r^7", "^8",
        f"\r^[{count}@", f"\r^[{count}P", f"\r^[5C^[{count}X", f"^[r^[{row}H^[{count}L", f"^[r^[{row}H^[{count}M",
        f"^[{count}A", f"^[{count}B", f"^[{count}C", f"^[{column}G^[{count}D", "\rback\b\b", "\rdown\n",
        "\r^[4hin ^[1msert^[4l", f"^[?6h^[{row};{count + 3}Horigin^[?6l",
    ]).replace("^", "\x1b")


def generated_take(name, rng):
    # Unlike xterm, tmux has one saved cursor for both screens, and doesn't bring the character sets
    # back with the main screen. So each switch has the same sets, and saves the cursor again.
    sets = rng.choice(["\x1b(B\x1b)B\x0f", "\x1b(0\x1b)B\x0f", "\x1b(B\x1b)0\x0e"])
    switches = ["\x1b7", f"\r{sets}\x1b[?1049h\x1b7", f"\r{sets}\x1b[?1049l\x1b7"]
    output = "".join(switches[which] + "".join(random_piece(rng) for _ in range(30)) for which in (0, 1, 2, 1, 2))
    ends = sorted(rng.sample(range(len(output)), 60)) + [len(output)]
    pieces = [output[start:end] for start, end in zip([0] + ends, ends)]
    write_take(name, COLUMNS, ROWS, [(number / 10, piece) for number, piece in enumerate(pieces)])
    return name


def times_in(name):
    return [event.micros for event in read_take(name)[1]]


def check_splice(rng, first, second):
    times = times_in(second)
    leave, enter = rng.choice(times_in(first)), rng.choice(times[:-1])
    edits = f"take {first}\nsplice at {leave / 1e6:.6f}s into {second} from {enter / 1e6:.6f}s\n"
    open("list", "w").write(edits)
    assert "UNSURE" not in printed_by("edit", "list", "-o", "film.cast")
    assert times_in("film.cast")[-1] == leave + times[-1] - enter, edits
    later = [at for at in times if at > enter]
    for moment in {enter, *later[:2], *later[5:6], *later[-1:]}:
        expected = picture(output_in(second, moment), COLUMNS, ROWS)
        found = picture(output_in("film.cast", leave + moment - enter), COLUMNS, ROWS)
        assert found == expected, (edits, moment, first_difference(found, expected))
        text = shown(second, f"{moment / 1e6:.6f}s")
        assert text.rstrip() == text_of(expected[1]), f"{second} at {moment}:\n{text}---\n{text_of(expected[1])}"


def test_splices_of_real_and_generated_takes_show_what_the_takes_do():
    recorded = real_takes()
    for seed in range(ROUNDS):
        rng = random.Random(seed)
        check_splice(rng, rng.choice(recorded), recorded[seed % 2])
        check_splice(rng, generated_take("a.cast", rng), generated_take("b.cast", rng))


run_tests(around=tmux_server)

#!/usr/bin/env python3
"""Records real programs on real pseudo-terminals with the built program, $PROGRAM."""
import fcntl, itertools, os, pty, resource, select, signal, struct, subprocess, termios, time
from harness import PROGRAM, output_in, read_take, run, run_tests


def record(name, script, keys=b"", flags=(), **options):
    return run("record", "-o", name, *flags, "--", "sh", "-c", script, input=keys, **options)


class Window:
    """Runs the recorder on a terminal of its own, as a person would."""

    def __init__(self, name, script):
        self.master, self.slave = pty.openpty()
        self.resize(50, 10)
        self.modes = termios.tcgetattr(self.slave)
        self.seen = b""
        self.process = subprocess.Popen(
            [PROGRAM, "record", "-o", name, "--", "sh", "-c", script],
            stdin=self.slave, stdout=self.slave, stderr=self.slave, start_new_session=True,
            preexec_fn=lambda: fcntl.ioctl(0, termios.TIOCSCTTY, 0))

    def resize(self, columns, rows):
        fcntl.ioctl(self.master, termios.TIOCSWINSZ, struct.pack("4H", rows, columns, 0, 0))

    def wait_for(self, text):
        while text not in self.seen:
            assert select.select([self.master], [], [], 30)[0], (text, self.seen)
            self.seen += os.read(self.master, 4096)


def test_the_program_gets_a_terminal_and_its_timing_is_kept():
    done = record("a.cast", "stty size; echo $TERM; sleep 0.3; echo late >/dev/tty; sleep 0.3; exit 7",
                  flags=["--size", "40x7"])
    header, events = read_take("a.cast")
    assert done.returncode == 0 and (header["width"], header["height"]) == (40, 7), done
    assert output_in("a.cast") == done.stdout.decode() == "7 40\r\nxterm-256color\r\nlate\r\n"
    assert next(event.micros for event in events if "late" in event.text) >= 250_000 and events[-1].micros >= 550_000


def test_a_character_that_is_split_between_reads_stays_whole():
    record("b.cast", r"printf 'a\346'; sleep 0.1; printf '\274'; sleep 0.1; printf '\242\377z\303'")
    assert output_in("b.cast") == "a漢\ufffdz\ufffd"


def test_nothing_is_lost_from_a_flood_in_both_directions():
    lines = "".join(f"{number} é漢\n" for number in range(200_000))
    record("c.cast", "seq 300000")
    assert output_in("c.cast") == "".join(f"{number}\r\n" for number in range(1, 300_001))
    record("d.cast", "tee copy", keys=lines.encode())
    assert open("copy", encoding="utf-8").read() == lines


def test_a_shell_ends_when_piped_input_does():
    done = run("record", "-o", "e.cast", input=b"echo $((6 * 7))\n", env={**os.environ, "SHELL": "/bin/bash", "HOME": "."})
    assert done.returncode == 0 and "42\r\n" in output_in("e.cast")


def test_a_process_that_is_left_behind_does_not_hold_the_take_open():
    started = time.monotonic()
    record("f.cast", "trap '' HUP; sleep 30 & echo $! >left; echo done")
    assert output_in("f.cast") == "done\r\n" and time.monotonic() - started < 20
    subprocess.run(["sh", "-c", "kill $(cat left) 2>/dev/null"])


def test_a_program_may_close_its_terminal_and_open_it_again():
    record("l.cast", "exec </dev/null >/dev/null 2>&1; sleep 0.2; seq 30000 >/dev/tty")
    assert output_in("l.cast") == "".join(f"{number}\r\n" for number in range(1, 30_001))


def test_prompts_and_answers_get_through_whichever_streams_are_closed():
    for number, closed in enumerate(itertools.product(["", "</dev/null"], ["", ">/dev/null"], ["", "2>/dev/null"])):
        name = f"m{number}.cast"
        window = Window(name, f"exec {' '.join(closed)}; for turn in 1 2; do sleep 0.1;"
                              "{ echo ask $turn; read line; echo got $line; } </dev/tty >/dev/tty; done")
        for turn in b"1", b"2":
            window.wait_for(b"ask " + turn + b"\r\n")
            os.write(window.master, turn + b"\r")
        assert window.process.wait(30) == 0
        assert output_in(name) == "ask 1\r\n1\r\ngot 1\r\nask 2\r\n2\r\ngot 2\r\n", closed


def test_keys_and_resizes_reach_the_program_and_the_terminal_is_restored():
    window = Window("g.cast", "trap 'stty size' WINCH; trap 'echo stopped; exit' INT; stty size;"
                              "while :; do sleep 0.05; done")
    window.wait_for(b"10 50\r\n")
    window.resize(60, 12)
    window.wait_for(b"12 60\r\n")
    os.write(window.master, b"\x03")
    window.wait_for(b"stopped\r\n")
    assert window.process.wait(30) == 0 and termios.tcgetattr(window.slave) == window.modes
    assert [text for _, code, text in read_take("g.cast")[1] if code == "r"] == ["60x12"]


def test_a_recorder_that_is_stopped_leaves_a_take():
    for number in signal.SIGTERM, signal.SIGHUP, signal.SIGKILL:
        name = f"h{number}.cast"
        window = Window(name, "trap 'echo bye; exit' HUP; echo ready; read line")
        window.wait_for(b"ready\r\n")
        window.process.send_signal(number)
        assert window.process.wait(30) == -number
        if number == signal.SIGKILL:
            assert output_in(name) == "ready\r\n"
        else:
            window.wait_for(b"bye\r\n")  # Even the last output is shown unchanged.
            assert output_in(name) == "ready\r\nbye\r\n" and termios.tcgetattr(window.slave) == window.modes


def test_a_file_that_cannot_grow_is_reported_and_keeps_whole_lines():
    done = record("i.cast", "echo first; sleep 0.5; seq 100000",
                  preexec_fn=lambda: resource.setrlimit(resource.RLIMIT_FSIZE, (20_000, 20_000)))
    assert done.returncode == 1 and output_in("i.cast").startswith("first\r\n"), done.stderr


def test_a_take_that_ends_early_because_nobody_is_watching_says_so():
    done = run("record", "-o", "k.cast", "--", "sh", "-c", "echo first; read line",
               stdin=pty.openpty()[1], stdout=open("/dev/full", "w"))
    assert done.returncode == 1 and b"ends early" in done.stderr and output_in("k.cast").startswith("first"), done


def test_a_command_that_does_not_start_leaves_no_file():
    done = run("record", "-o", "j.cast", "no-such-program")
    assert done.returncode == 1 and b"didn't start" in done.stderr and not os.path.exists("j.cast")


run_tests()

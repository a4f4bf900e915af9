#!/usr/bin/env python3
"""Saves stills on a real disk with the built program, $PROGRAM, under its real limits."""
import contextlib, os, resource, signal, subprocess
from pathlib import Path
from harness import PROGRAM, run, run_tests, shown, write_take

SITE = Path("../site.new")


@contextlib.contextmanager
def working_folder():
    """A test runs in a folder with a list and its take, and saves to the site's folder beside that."""
    os.mkdir("work")
    os.chdir("work")
    SITE.mkdir()
    Path("list").write_text("take a.cast\n")
    write_take("a.cast", 20, 5, [(1, "\r\n漢 e\u0301\u202e\r\n$ ")])
    yield


def edit(out, **options):
    return run("edit", "list", "-o", out, "--still", "end", **options)


def linked_recording():
    """Returns a link to an old recording, that recording, and the still that goes with the link."""
    site = SITE.resolve()
    (site / "real.cast").write_text("old")
    (site / "link.cast").symlink_to("real.cast")
    return site / "link.cast", site / "real.cast", site / "link.txt"


def allow_only_short_files():
    signal.signal(signal.SIGXFSZ, signal.SIG_IGN)
    resource.setrlimit(resource.RLIMIT_FSIZE, (50, 50))


def test_the_recording_may_be_outside_the_working_folder_and_have_any_name():
    site = SITE.resolve()
    for folder, out, still in [(site, "a.v2.cast", "a.v2.txt"), (SITE, "b", "b.txt"), (site, ".c.cast", ".c.txt"),
                               (site, "d.", "d.txt"), (site, "\udcff.cast", "\udcff.txt")]:
        done = edit(f"{folder}/{out}")
        assert done.returncode == 0, done
        assert (site / still).read_bytes() == shown(site / out).encode()


def test_as_without_a_still_a_link_is_followed_and_the_file_keeps_its_mode():
    link, recording, still = linked_recording()
    recording.chmod(0o640)
    plain, new = SITE.resolve() / "plain.cast", SITE / "new"
    assert edit(link).returncode == edit(new).returncode == run("edit", "list", "-o", plain).returncode == 0
    assert recording.read_bytes() == plain.read_bytes() and recording.stat().st_mode & 0o777 == 0o640
    assert still.stat().st_mode == new.stat().st_mode == plain.stat().st_mode


def test_neither_is_replaced_if_there_is_room_for_the_still_but_not_the_recording():
    link, recording, still = linked_recording()
    still.write_text("old")
    names = set(SITE.iterdir())
    done = edit(link, preexec_fn=allow_only_short_files)
    assert (done.returncode, done.stdout) == (1, b""), done
    assert recording.read_text() == still.read_text() == "old" and set(SITE.iterdir()) == names


def test_a_still_that_cannot_be_written_leaves_the_recording_and_no_draft():
    link, recording, still = linked_recording()
    os.mkfifo(still)
    names = set(SITE.iterdir())
    done = edit(link)
    assert (done.returncode, done.stdout) == (1, b""), done
    assert recording.read_text() == "old" and set(SITE.iterdir()) == names


def test_two_edits_at_once_leave_a_still_and_a_recording_that_belong_together():
    Path("other").write_text("take b.cast\n")
    write_take("b.cast", 20, 5, [(1, "other")])
    for _ in range(30):
        edits = [subprocess.Popen([PROGRAM, "edit", name, "-o", out, "--still", "end"], stdout=subprocess.DEVNULL)
                 for name, out in [("list", SITE.resolve() / "c.cast"), ("other", SITE / "c.cast")]]
        assert [process.wait(60) for process in edits] == [0, 0]
        assert (SITE / "c.txt").read_bytes() == shown(SITE.resolve() / "c.cast").encode()


run_tests(around=working_folder)

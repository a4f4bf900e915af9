#!/usr/bin/env python3
"""Saves stills on a real disk with the built program, $PROGRAM, under its real limits."""
import json, os, resource, signal, subprocess
from pathlib import Path

PROGRAM = os.environ["PROGRAM"]


def run(*arguments, **options):
    return subprocess.run([PROGRAM, *arguments], cwd="work", capture_output=True, timeout=60, **options)


def edit(out, **options):
    return run("edit", "list", "-o", out, "--still", "end", **options)


def allow_only_short_files():
    signal.signal(signal.SIGXFSZ, signal.SIG_IGN)
    resource.setrlimit(resource.RLIMIT_FSIZE, (50, 50))


os.mkdir("work")
os.mkdir("site.new")
site = Path("site.new").resolve()
Path("work/list").write_text("take a.cast\n")
Path("work/a.cast").write_text('{"version":2,"width":20,"height":5}\n' + json.dumps([1, "o", "\r\n漢 e\u0301\u202e\r\n$ "]))

# The recording may be outside the working folder, and its name needn't be UTF-8.
for folder, out, still in [(site, "a.v2.cast", "a.v2.txt"), ("../site.new", "b", "b.txt"), (site, ".c.cast", ".c.txt"),
                           (site, "d.", "d.txt"), (site, "\udcff.cast", "\udcff.txt")]:
    done = edit(f"{folder}/{out}")
    assert done.returncode == 0, done
    assert (site / still).read_bytes() == run("show", site / out).stdout.split(b"\n", 1)[1]

# As without a still, a link is followed, and the file keeps its mode.
recording, still = site / "real.cast", site / "link.txt"
recording.write_text("old")
recording.chmod(0o640)
(site / "link.cast").symlink_to("real.cast")
assert edit(site / "link.cast").returncode == 0
assert run("edit", "list", "-o", site / "plain.cast").returncode == 0
assert recording.read_bytes() == (site / "plain.cast").read_bytes() and recording.stat().st_mode & 0o777 == 0o640
assert still.stat().st_mode == (site / "b").stat().st_mode == (site / "plain.cast").stat().st_mode

# If there's room for the still but not for the recording, neither is replaced.
recording.write_text("old")
still.write_text("old")
names = set(site.iterdir())
done = edit(site / "link.cast", preexec_fn=allow_only_short_files)
assert (done.returncode, done.stdout) == (1, b""), done
assert recording.read_text() == still.read_text() == "old" and set(site.iterdir()) == names

# A still that can't be written leaves the recording, and no draft of it.
still.unlink()
os.mkfifo(still)
done = edit(site / "link.cast")
assert (done.returncode, done.stdout) == (1, b""), done
assert recording.read_text() == "old" and set(site.iterdir()) == names

# Two edits at once leave a still and a recording that belong together.
Path("work/other").write_text("take b.cast\n")
Path("work/b.cast").write_text('{"version":2,"width":20,"height":5}\n[1,"o","other"]\n')
for _ in range(30):
    edits = [subprocess.Popen([PROGRAM, "edit", name, "-o", out, "--still", "end"], cwd="work", stdout=subprocess.DEVNULL)
             for name, out in [("list", site / "c.cast"), ("other", "../site.new/c.cast")]]
    assert [process.wait(60) for process in edits] == [0, 0]
    assert (site / "c.txt").read_bytes() == run("show", site / "c.cast").stdout.split(b"\n", 1)[1]

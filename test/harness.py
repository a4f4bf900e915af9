"""What every script needs: running the built program, $PROGRAM, writing and reading takes, and running
the script's tests. Nothing here needs tmux."""
import collections, contextlib, json, math, os, subprocess, sys, time

PROGRAM = os.environ["PROGRAM"]

Event = collections.namedtuple("Event", "micros code text")


def run(*arguments, timeout=60, **options):
    """Runs the program, and captures the streams that the options don't redirect."""
    streams = {"stdout": subprocess.PIPE, "stderr": subprocess.PIPE}
    return subprocess.run([PROGRAM, *arguments], timeout=timeout, **{**streams, **options})


def printed_by(*arguments, **options):
    """Returns what the program prints, in a run that has to succeed."""
    done = run(*arguments, **options)
    assert done.returncode == 0, (arguments, done.returncode, done.stderr)
    return done.stdout.decode()


def shown(name, place="end", **options):
    """Returns the screen that `show` prints, without the line that gives its time."""
    return printed_by("show", name, place, **options).split("\n", 1)[1]


def write_take(name, columns, rows, pieces):
    """Each piece of output is a time in seconds and a text."""
    with open(name, "w") as file:
        print(json.dumps({"version": 2, "width": columns, "height": rows}), file=file)
        for seconds, text in pieces:
            print(json.dumps([seconds, "o", text]), file=file)


def read_take(name):
    """Returns the header and the events, which have to be in order."""
    with open(name, encoding="utf-8") as file:
        header, *lines = map(json.loads, file)
    assert [line[0] for line in lines] == sorted(line[0] for line in lines), name
    return header, [Event(round(seconds * 1e6), code, text) for seconds, code, text in lines]


def output_in(name, until_micros=math.inf):
    return "".join(text for micros, code, text in read_take(name)[1] if code == "o" and micros <= until_micros)


def run_tests(around=contextlib.nullcontext):
    """Runs each of the script's functions whose name starts with test_, in an empty folder of its own
    and inside `around()`. Call it last."""
    tests = [value for name, value in vars(sys.modules["__main__"]).items() if name.startswith("test_")]
    assert tests, "the script has no tests"
    top = os.getcwd()
    for test in tests:
        started = time.monotonic()
        os.mkdir(test.__name__)
        os.chdir(test.__name__)
        with around():
            test()
        os.chdir(top)
        print(f"{test.__name__}: {time.monotonic() - started:.2f}s", flush=True)

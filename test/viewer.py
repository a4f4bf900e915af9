"""Shows output on tmux, for the scripts that compare a film with its take there. A script
that imports this is skipped if tmux isn't installed."""
import contextlib, os, re, shutil, subprocess, sys, time

ENVIRONMENT = {"PATH": os.environ["PATH"], "HOME": os.getcwd(), "LANG": "C.UTF-8", "SHELL": "/bin/sh"}
LINE_DRAWING = dict(zip("+,-.0`abcdefghijklmnopqrstuvwxyz{|}~", "→←↑↓▮◆▒␉␌␍␊°±␤␋┘┐┌└┼⎺⎻─⎼⎽├┤┴┬│≤≥π≠£·"))
END_SEQUENCE = "\x18\x1b\\"  # CAN and ST, for a take that is in the middle of one.

if not shutil.which("tmux"):
    open(os.environ["SKIP_FILE"], "w").write("tmux isn't installed")
    sys.exit(0)


def tmux(*arguments):
    command = ["tmux", "-u", "-S", "socket", "-f", "tmux.conf", *arguments]
    return subprocess.check_output(command, env=ENVIRONMENT, timeout=60).decode()


@contextlib.contextmanager
def tmux_server():
    open("tmux.conf", "w").write("set -g status off\n")
    tmux("new-session", "-d", "-s", "keep", "sleep 600")
    try:
        yield
    finally:
        tmux("kill-server")


def apply_style(style, codes):
    while codes:
        code = codes.pop(0)
        number = int(code.split(":")[0] or 0)
        if number in (38, 48, 58):
            style[number] = tuple(codes.pop(0) for _ in range(2 if codes[0] == "5" else 4))
        elif number == 0:
            style.clear()
        elif number in (39, 49, 59):
            style.pop(number - 1, None)
        elif number >= 30 and number != 53:
            style[48 if number // 10 in (4, 10) else 38] = code
        else:
            style[number] = code


def rows_of(captured):
    """Turns tmux's capture into rows of (character, style), with no blanks at their ends."""
    rows, style, draws_lines = [[]], {}, False
    for codes, character in re.findall(r"\x1b\[([0-9;:]*)m|(.)", captured, re.S):
        if not character:
            apply_style(style, codes.split(";"))
        elif character in "\x0e\x0f":
            draws_lines = character == "\x0e"
        elif character == "\n":
            while rows[-1] and rows[-1][-1][0] == " ":
                rows[-1].pop()
            rows.append([])
        else:
            shown = LINE_DRAWING.get(character, character) if draws_lines else character
            rows[-1].append((shown, dict(style)))
    return rows


def capture(output, columns, rows):
    # The title says that all is drawn.
    open("output", "w", encoding="utf-8", newline="").write(output + END_SEQUENCE + "\x1b]2;drawn\a")
    tmux("new-session", "-d", "-s", "view", "-x", str(columns), "-y", str(rows),
         "stty raw -echo; cat output; exec sleep 60")
    while tmux("display", "-p", "-t", "view", "#{pane_title}") != "drawn\n":
        time.sleep(0.005)
    state = "#{cursor_x} #{cursor_y} #{cursor_flag} #{alternate_on} #{scroll_region_upper} #{scroll_region_lower}"
    first, cells = tmux("display", "-p", "-t", "view", state, ";", "capture-pane", "-epN", "-t", "view",
                        ";", "kill-session", "-t", "view").split("\n", 1)
    return first, rows_of(cells)


def picture(output, columns, rows):
    # tmux doesn't capture erased cells at the end of a row, even colored ones, so a second capture
    # has a bar in the last column.
    bars = "".join(f"\x1b[{row + 1};{columns}H|" for row in range(rows))
    state, cells = capture(output, columns, rows)
    return state, cells, capture(output + END_SEQUENCE + "\x1b[m\x1b(B\x0f\x1b[4l\x1b[?6l" + bars, columns, rows)[1]


def text_of(rows):
    return "\n".join("".join(character for character, _ in row).rstrip() for row in rows).rstrip()


def first_difference(found, expected):
    if isinstance(found, (list, tuple)) and len(found) == len(expected):
        at = next(at for at in range(len(found)) if found[at] != expected[at])
        return at, first_difference(found[at], expected[at])
    return found, expected

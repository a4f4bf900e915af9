#!/usr/bin/env python3
"""Whatever a take sends, the editor has to say UNSURE, or else tmux has to show the same for the film as
for the take. against_tmux.py checks that ordinary output isn't flagged."""
import ctypes, itertools, locale, os, random, re
from harness import output_in, printed_by, run_tests, write_take
from viewer import first_difference, picture, tmux_server

ROUNDS = int(os.environ.get("ROUNDS", "150"))
COLUMNS, ROWS = 10, 5  # Small, so that output keeps running into the edges.


def escaped(pieces):
    return [piece.replace("^", "\x1b") for piece in pieces]


def write_pieces(name, pieces):
    """Each piece is printed at the second that is its number, counting from 1."""
    write_take(name, COLUMNS, ROWS, enumerate(escaped(pieces) + [""], 1))


def edit(lines):
    """Returns the indexes of the pieces that are flagged."""
    open("list", "w").write(lines)
    report = printed_by("edit", "list", "-o", "film.cast")
    return [int(second) - 1 for second in re.findall(r"^UNSURE: \S+ at (\d+)s", report, re.M)]


def splice(left, skipped, kept):
    """Plays `left`, and goes on in a take of `skipped` and `kept`. Returns whether that's flagged."""
    write_pieces("a.cast", left)
    write_pieces("b.cast", skipped + kept)
    return bool(edit(f"take a.cast\nsplice at end into b.cast from {len(skipped)}.5s"))


def difference_from(pieces):
    """Compares the end of the last film with the end of its take."""
    found = picture(output_in("film.cast"), COLUMNS, ROWS)
    expected = picture("".join(escaped(pieces)), COLUMNS, ROWS)
    return None if found == expected else first_difference(found, expected)


def test_what_tmux_shows_differently_is_flagged():
    full = "0123456789"
    for skipped in ["abc^[?3l", full + "\b", full + "\n", full + "^[D", full + "a\r\b", "a^[L", "ab^[?1049l",
                    "👨\u200d💻^[m", "☰^[m", "^(0+^(B", "^[?6h^7^c^8^[2;5r^[1d"]:
        assert splice(["$ "], [skipped], ["x"]), skipped
        assert difference_from([skipped, "x"]), f"tmux now agrees on {skipped!r}"


def test_a_saved_cursor_is_bridged_even_if_a_switch_of_screens_saved_the_same_one():
    assert not splice(["^[2;2H^[?1049h^[?1049l"], ["^[2;2H^7"], ["^[H^8x"])
    assert not (difference := difference_from(["^[2;2H^7^[H^8x"])), difference


def test_takes_that_reach_one_picture_by_different_ways_go_on_as_they_should():
    here, elsewhere, enter, leave = "^[2;2H", "^[4;4H", "^[?1049h", "^[?1049l"
    saves = ["", here + "^7", elsewhere + "^7"]
    ways = [save + here + rest + here for save in saves
            for rest in ["", enter, enter + "^[H^7", enter + leave, enter + elsewhere + "^7" + leave]]
    compared = 0
    for left, skipped, kept in itertools.product(ways, ways, ["^8x", leave + "x"]):
        if not splice([left], [skipped], [kept]):
            assert not (difference := difference_from([skipped, kept])), (left, skipped, kept, difference)
            compared += 1
    assert compared == 15 * 12, compared  # Six ways may restore the cursor, and six may leave.


def test_a_shell_that_was_left_out_is_drawn_at_the_join_before_it_is_uncovered():
    pieces = ["^[31m$ vi\r\n", "^[?1049h^[m^[H~", " one", " two", "^[?1049l$ "]
    write_pieces("a.cast", pieces)
    assert not edit("take a.cast from 2s\ncut from 3.25s to 3.75s")
    assert not (difference := difference_from(pieces)), difference


def test_a_reset_forgets_whatever_was_set_or_saved():
    states = ["^[?6h", "^[?7l", "^[4h", "^[?25l", "^[1;44m", "^(0", "^)0\x0e", "^[3;3H", "^[2;3r", "^[3g"]
    saves = ["", "^7", "^7^[?6l^[?1049h^[?1049l"]
    after = "^[2;5r^[1dlq\tk wraps\rx"
    compared = 0
    for state, save, restore in itertools.product(states, saves, ["", "^8"]):
        skipped = state + save + "^c" + restore
        if not splice(["$ "], [skipped], [after]):
            assert not (difference := difference_from([skipped, after])), (skipped, difference)
            compared += 1
    assert compared > 40, compared


def test_every_sequence_is_followed_or_flagged():
    finals = [chr(code) for code in range(0x40, 0x7f)]
    sequences = [chr(code) for code in range(0x20) if code != 0x1b] + [chr(code) for code in range(0x7f, 0xa0)]
    sequences += [f"^{middle}{chr(code)}" for middle in ["", "(", "#"] for code in range(0x30, 0x7f)]
    sequences += [f"^[{start}{final}" for start in ["", "2", "?2", ">2", "2 ", "!"] for final in finals]
    modes = [*range(70), *range(1000, 1050), 2004, 2026, 2027, 2031, 2048, 7727, 9001]
    sequences += [f"^[{marker}{mode}{turn}" for marker in ["", "?"] for mode in modes for turn in "hl"]
    sequences += [f"^[{code}m" for code in range(110)]

    # Parameters that are left out, extra, many or large.
    for code, between in itertools.product(["4", "38", "48", "58"], ";:"):
        for numbers in ["5", "9"], ["2", "1", "2", "3"], ["2", "", "1", "2", "3"], ["1", "2"]:
            forms = [numbers, numbers + ["3"]] + [numbers[:at] + [""] + numbers[at + 1:] for at in range(len(numbers))]
            sequences += [f"^[{between.join([code, *form])}m" for form in forms]
    sequences += [f"^[{'1;' * count}31m" for count in range(20, 26)] + [f"^[{31:0{size}}m" for size in (9, 70)]
    sequences += [f"^[{'0001;' * 12}{31:0{size}}m" for size in range(2, 6)]
    sequences += [f"^[{number}{final}" for number in (2 ** 16, 2 ** 31 - 1, 2 ** 31) for final in "ACPX"]

    # Strings that end in each way, and a repeat after each kind of thing that draws nothing.
    sequences += [start + end + "a" for start in ("^]0;t", "^P$qm", "^_t") for end in ("^\\", "\a", "^[m", "\x18")]
    sequences += [f"a{idle}^[2b" for idle in ("\a", "\x7f", "^Z", "^[m", "^[?u", "^]0;t\a", "^Pzz^\\")]

    # What follows would show a change in the pen, the character set, a mode, a tab stop or a margin.
    before, after = "one\r\n^[1mtwo 2222\r\nthree\r\nfour^[2;4H", "\x18lq\tk\r\nlong enough to wrap\n\n\n^8x"
    compared = 0
    for sequence in sequences:
        if not splice([before], [before, sequence + "\x18"], [after]):
            assert not (difference := difference_from([before, sequence + "\x18", after])), (sequence, difference)
            compared += 1
    assert compared > 200, compared  # An editor that flagged everything would pass otherwise.


def test_every_character_is_drawn_the_same_or_flagged():
    # tmux takes its widths from the C library. These are the ends of each run that has one width there.
    locale.setlocale(locale.LC_CTYPE, "C.UTF-8")
    codes = itertools.chain(range(0xa0, 0xd800), range(0xe000, 0x110000))
    runs = [list(same) for _, same in itertools.groupby(codes, ctypes.CDLL(None).wcwidth)]
    texts = [chr(code) for same in runs for code in {same[0], same[-1]}]
    texts += ["☰", "⚊", "㉈", "𝌀", "❤\ufe0f", "👍🏽", "🇫🇷", "👨\u200d💻", "क्\u200dष", "1\ufe0f\u20e3"]
    texts += [f"^(0{chr(code)}^(B" for code in range(0x20, 0x7f) if chr(code) != "^"]

    # Each has a take of its own, since a take is flagged only for the first.
    for number, text in enumerate(texts):
        write_pieces(f"{number}.cast", [text])
    open("list", "w").write("take " + "\nsplice at end into ".join(f"{n}.cast" for n in range(len(texts))))
    flagged = set(re.findall(r"^UNSURE: (\d+)", printed_by("edit", "list", "-o", "film.cast"), re.M))
    trusted = [text for number, text in enumerate(texts) if str(number) not in flagged]
    assert len(trusted) > 1500 and {"❤\ufe0f", "👍🏽", "🇫🇷", "^(0q^(B"} <= set(trusted), len(trusted)

    # A bridge reaches the bar by printing spaces, so a wrong width would move it.
    for at in range(0, len(trusted), ROWS):
        rows = "\r\n".join(f"a{text}^[7G|" for text in trusted[at:at + ROWS])
        assert not splice(["$ "], [rows], [])
        assert not (difference := difference_from([rows])), (ascii(rows), difference)


def test_a_take_may_stop_inside_any_sequence():
    starts = ["^", "^(", "^[", "^[1;", "^[?", "^]0;", "^P$q", "^_", *map(chr, range(0x80, 0xa0))]
    compared = 0
    for start, rest in itertools.product(starts, ["", " ", "\r\n", "\b", "\t"]):
        if not splice(["$ "], ["one"], [start, rest]):
            assert not (difference := difference_from(["one", start, rest])), (start, rest, difference)
            compared += 1
    assert compared >= 16, compared  # A read may end inside any ordinary sequence.


def random_piece(rng):
    count = rng.choice(["", 0, 1, 2, 3, 4, COLUMNS - 1, COLUMNS, 99])
    row, column = rng.randint(1, ROWS), rng.choice([1, COLUMNS - 1, COLUMNS, rng.randint(1, COLUMNS)])
    return rng.choice(rng.choice([
        ["q", "lxk a", "abcdefghijklm"[:rng.randint(1, 13)], "\r", f"^[{row};{column}H"],
        ["漢", "漢字x", "e\u0301", "\u0301", f"^[{row};{COLUMNS - 1}Hyz", "\r\n", f"=^[{count}b", "lxk a"],
        ["\b", "\n", "\t", "\v", "^D", "^E", "^M", "^H", "^7", "^8", "^[s", "^[u", "^[3g", "^[g",
         "^(0", "^(B", "^)0\x0e", "\x0f"],
        [f"^[{count}{command}" for command in "@ABCDEFGILMPSTXZ`abde"]
        + [f"^[{rng.randint(0, 3)}J", f"^[{rng.randint(0, 2)}K"] * 2,
        [f"^[{mode}{rng.choice('hl')}" for mode in "4 20 ?6 ?7 ?25 ?47 ?1047 ?1048 ?1049 ?1049".split()]
        + [f"^[{rng.randint(0, 3)};{rng.randint(0, ROWS + 1)}r", "^[r", "^[m", "^[m", "^[1;31m", "^[44m", "^[7;4m",
           rng.choice(["^c", "^[!p"])],
    ]))


def unflagged_pieces(rng, count):
    """Generates output, and drops only the pieces that the editor flags."""
    pieces = [random_piece(rng) for _ in range(count)]
    while True:
        write_pieces("a.cast", pieces)
        if not (flagged := edit("take a.cast")):
            return pieces
        del pieces[min(flagged)]


def test_what_is_not_flagged_is_shown_the_same():
    survivors = 0
    for seed in range(ROUNDS):
        rng = random.Random(seed)
        left, take = unflagged_pieces(rng, 20), unflagged_pieces(rng, 30)
        survivors += len(left + take)
        at = len(take) - rng.randint(0, 10)
        assert not splice(left, take[:at], take[at:]), seed
        assert not (difference := difference_from(take)), (seed, left, take[:at], take[at:], difference)
    assert survivors > 0.8 * 50 * ROUNDS, survivors


run_tests(around=tmux_server)

# Reviews

## 2027-01-07, at f9308c0

### Bugs, worst first
The first two use the takes in demo/, with the lists beside them.

**1. In a finished recording, a join can count as another drawing of text that never left the screen,
so `--still` saves the wrong screen.**

    take first.cast
    splice by gone "eh" into retake.cast

- Input: that list, and `takes edit list -o out.cast --strict --still '2nd "$ "'`.
- Right: the second prompt, at 3.753248s, with the rows `$ echo Hello, world`, `Hello, world` and `$`.
  The same place gives that screen in each take. NOTES.md counts text that's drawn again in the same
  place, but neither take draws the first prompt twice, and the report says of the join that "nothing
  changes". A user has no way to tell which joins add to the count.
- Seen: exit 0, no flag, "the screen at 1.772122s", and out.txt holds `$ e`. Later counts are one off
  too: `4th "$ "` is found, though there are three prompts.
- `cut from "eh" to "ec"` as the second line does the same, while demo/hello.edits doesn't. `show` on the
  result gives the same wrong counts, and so does a list that uses the result as a take.

**2. Two edits to one `-o` at once can both succeed, and leave one's still beside the other's
recording.**
- Input: a.edits is `take first.cast`, and b.edits is `take retake.cast`. Run
  `takes edit a.edits -o c.cast --still end & takes edit b.edits -o c.cast --still end; wait`, as a
  watcher might when a list is saved twice.
- Right: c.txt is the last screen of c.cast, whichever edit wins (rule 9 in NOTES.md), or an edit fails.
  NOTES.md excuses only a kill or a failing disk.
- Seen: both exited with 0 every time, and in 45 of 100 tries c.txt wasn't what `show c.cast` prints.

**3. `play` draws the wrong screen if its standard input isn't the terminal.**
- Input: a 60x12 recording with the event `[0, "o", "ab\ncd\r\n"]`, and `takes play lf.cast </dev/null` in
  a 60x12 terminal.
- Right: `cd` starts in the third column, as it does without the redirection. NOTES.md says that `play`
  passes a recording's sequences on as they are.
- Seen: `cd` starts in the first column, with no warning. A real take of tmux with two panes side by
  side loses all of its divider but the top cell.

### Gaps for the owner to decide
Each of these was seen. NOTES.md, README.md or the ticket allows it, but it could hurt.
- **Text that no viewer sees is published.** A list that starts inside a full-screen program, and ends
  before that does, still has the shell's screen behind it in the file. An `export KEY=s3cret` that was
  typed before `vi` was there in plain text, and `--strict` exited with 0.
- **A stopped edit can leave a new still beside the old recording.** A plain SIGTERM, sent as the still
  appeared, did so in 50 of 50 tries.
- **A still replaces any .txt of its name,** even one that was never a still: `-o requirements.cast`
  overwrote requirements.txt. Likewise, `-o` overwrites a take that its list doesn't name.
- **`"$ "` also finds a `$` that's being typed,** as in `echo $HOME`, since a blank cell matches a space.
  The demo uses it for "the next prompt". There `--still '2nd "$ "'` saved `$ echo $`.
- **A still breaks a long command where the screen wrapped it,** even inside a word, so a visitor who
  copies it gets several commands.
- **Joins that are a millisecond apart aren't added up.** Three of 3 cells each, within 2 ms, passed
  `--strict`.
- **`trim typos` removes a progress line that's then erased.** Nine seconds of percentages became one
  join that says "nothing changes".
- **A take that's cut short at the end of a line** reads as a shorter take, with no warning.
- **A hold inside a synchronized update keeps that update open** for the whole hold, with no flag. A
  player that honors it may hold the picture before. Only the file was looked at.

### Tried, and found right
- 170,000 random lists of cuts, holds, splices and trims, on tiny screens with modes, wide characters,
  accents and resizes: no panic. For the 134,000 that were accepted, the still or its refusal matched
  `show`, and a still never changed the recording's bytes.
- A real take of bash, vim, less, node and top, spliced into itself at 200 random moments: on tmux, the
  result matched the take cell by cell, and the still matched its text. Four emoji of uncertain width
  were bridged rightly too.
- Still names with odd dots, spaces, newlines, bytes that aren't UTF-8, and the longest length. A still
  that's the list, a take, a hard link to a take or the recording. Places at and past the ends.
- Takes that come through a pipe or have odd headers, and a list with a byte-order mark and CR LF.
- Recording a flood, piped input, the recorder itself and a missing command, and to a name in use.
- A 24 MB take of 200,000 pieces: 2 s with a still, 10 s with trimming too, 14 s to refuse a text that
  starts with its commonest character, and 16 s for 19 splices by text.

No xterm or web player was tried.

## 2027-01-08, at 8037004
This looks where the review above didn't. No code has changed since then, so its bugs still stand.

### Bugs, worst first
**1. Text that comes back when a space is drawn isn't found, so a place silently means a later moment.**

    {"version":2,"width":20,"height":3}
    [0,"o","[ ] Tests"]
    [1,"o","\r[x"]
    [2,"o","\b "]
    [3,"o","\r\nsaved: [ ] Tests"]
    [4,"o",""]

- Input: that take, in which a box is ticked and unticked, and `takes show b.cast '2nd "[ ] Tests"'`.
- Right: 2s, with the one row `[ ] Tests`. The text left the screen at 1s, and `show b.cast 2s` has it
  back. NOTES.md's rule on text that's already showing doesn't apply, since it wasn't showing.
- Seen: 3s, with the `saved:` row too. `edit --strict --still` at that place exits with 0 and saves that
  screen. `cut from before "[x]" to "[ ] Tests"` cuts 2s, not 1s, and makes a jump where there'd be none.
- A real take of a curses menu does the same: it missed both untickings, and `3rd` was refused as "drawn
  only 2 times". Yet `2nd "[x] Tests"`, for which only the `x` is drawn, is found.

**2. A recorder that's killed while output is coming can leave a take that no command will read.**
- Input: `takes record -o k.cast -- yes 'compiling a crate with a long name'`, and SIGKILL to the recorder
  after 20 to 40 ms. Then `takes show k.cast`.
- Right: the take up to the kill (rule 6 in NOTES.md). src/recorder.stet and test/record.py both mean
  that to cover SIGKILL.
- Seen: in 20 of 2,000 tries the file ended partway through a line. `show`, `play` and `edit` then refuse
  all of it, with `line 2368: expected an event`, even for a list that keeps only its first millisecond.
  Deleting the last line by hand gets the take back, but nothing says so.

**3. `play` doesn't reset all of the terminal's modes, so keys can type garbage afterward.**
- Input: a take of `vim -u DEFAULTS`, which sends `ESC [ > 4 ; 2 m`. In tmux with `extended-keys on`,
  play it and press q while vim is showing. Or play a clip that ends inside vim to its end.
- Right: the shell gets its keys as before. NOTES.md says that `play` "resets the terminal's modes at the
  end".
- Seen: Shift-Enter at bash's prompt then types `;2u`. It doesn't before the play, or after one that
  reaches vim's exit.
- After `[0,"o","\u001b[3;9r\u001b[?6h\u001b[3gx"]`, origin mode is still on too, and a tab goes to the
  last column.

### Gaps for the owner to decide
Each of these was seen.
- **Window titles and clipboard writes are published.** No viewer sees them, `show` doesn't print them,
  and `--strict` exits with 0. Many prompts put the user, the host and the folder in the title.
- **Text that looks the same isn't always found.** `"café"` misses an `e` with a separate accent, and
  `"a b"` misses a no-break space.
- **`record … | tee log` records at 80x24** in a 100x30 window, though its keys come from that window.
- **A change in the window's pixels alone is recorded as a resize,** from 100x30 to 100x30. The take is
  then `UNSURE`, and `--strict` exits with 3.
- **A take is lost if the recorded command removes it,** as `git clean -f` does in the take's folder.
  `record` does exit with 1, but only at the end.
- **`play` warns of a wrong window only by the first size.** A film that's spliced from 20x3 into 60x12
  played in a 20x3 window with no warning.
- **If a recording ends on a question to the terminal,** the answer is typed at the prompt after `play`.

### Tried, and found right
- 16,000 generated splices on tmux, at four sizes, with links, rare styles, Thai, Hebrew, Korean, emoji
  and invisible characters. Six differed, each only in the underline color of a space with no underline.
- Real takes of `gdb -tui`, git's pager, `watch`, Python, bash's line editing and tmux, spliced into one
  another at 300 random moments. The results and `show` matched tmux, as did each trimmed take's end.
- Counts of text on 4,000 generated takes, against a separate model. None was found where it wasn't
  showing, and the one miss was of a text with a space in it.
- What the recorded program inherits: signals, open files, limits, terminal modes, and arguments and
  variables that aren't UTF-8. Recording under `nohup`, with closed streams, with blocked output, in a
  window that's closed, and with a process left behind that floods. Ctrl-C in a flood.
- `-o` with `..`, a link, a pipe or a folder. An old file keeps its owner and mode, with or without a
  still. An interrupted edit leaves a hidden draft, which the next one clears.
- With trimming and a still: one 24 MB piece, a 20 MB image, 10 MB of random bytes and 100,000 accents on
  one letter took under 5 s each, 100,000 pieces on a full 200x60 screen 12 s, and a screen of 10,000
  rows 19 s. 25,000 holds by text took 2 s, and 200 splices backward in 50,000 pieces 23 s.

No xterm or web player was tried.

# Reviews

## 2027-01-07, at f9308c0

### Bugs, worst first
The first two use the takes in demo/, with the lists beside them.

**1. In a finished recording, a join can count as another drawing of text that never left the screen,
so `--still` saves the wrong screen.**

    take first.cast
    splice by gone "eh" into retake.cast

- Input: that list, and `takes edit list -o out.cast --strict --still '2nd "$ "'`.
- Right: the second prompt, at 3.753248s, with the rows `$ echo Hello, world`, `Hello, world` and `$`.
  The same place gives that screen in each take. NOTES.md counts text that's drawn again in the same
  place, but neither take draws the first prompt twice, and the report says of the join that "nothing
  changes". A user has no way to tell which joins add to the count.
- Seen: exit 0, no flag, "the screen at 1.772122s", and out.txt holds `$ e`. Later counts are one off
  too: `4th "$ "` is found, though there are three prompts.
- `cut from "eh" to "ec"` as the second line does the same, while demo/hello.edits doesn't. `show` on the
  result gives the same wrong counts, and so does a list that uses the result as a take.

**2. Two edits to one `-o` at once can both succeed, and leave one's still beside the other's
recording.**
- Input: a.edits is `take first.cast`, and b.edits is `take retake.cast`. Run
  `takes edit a.edits -o c.cast --still end & takes edit b.edits -o c.cast --still end; wait`, as a
  watcher might when a list is saved twice.
- Right: c.txt is the last screen of c.cast, whichever edit wins (rule 9 in NOTES.md), or an edit fails.
  NOTES.md excuses only a kill or a failing disk.
- Seen: both exited with 0 every time, and in 45 of 100 tries c.txt wasn't what `show c.cast` prints.

**3. `play` draws the wrong screen if its standard input isn't the terminal.**
- Input: a 60x12 recording with the event `[0, "o", "ab\ncd\r\n"]`, and `takes play lf.cast </dev/null` in
  a 60x12 terminal.
- Right: `cd` starts in the third column, as it does without the redirection. NOTES.md says that `play`
  passes a recording's sequences on as they are.
- Seen: `cd` starts in the first column, with no warning. A real take of tmux with two panes side by
  side loses all of its divider but the top cell.

### Gaps for the owner to decide
Each of these was seen. NOTES.md, README.md or the ticket allows it, but it could hurt.
- **Text that no viewer sees is published.** A list that starts inside a full-screen program, and ends
  before that does, still has the shell's screen behind it in the file. An `export KEY=s3cret` that was
  typed before `vi` was there in plain text, and `--strict` exited with 0.
- **A stopped edit can leave a new still beside the old recording.** A plain SIGTERM, sent as the still
  appeared, did so in 50 of 50 tries.
- **A still replaces any .txt of its name,** even one that was never a still: `-o requirements.cast`
  overwrote requirements.txt. Likewise, `-o` overwrites a take that its list doesn't name.
- **`"$ "` also finds a `$` that's being typed,** as in `echo $HOME`, since a blank cell matches a space.
  The demo uses it for "the next prompt". There `--still '2nd "$ "'` saved `$ echo $`.
- **A still breaks a long command where the screen wrapped it,** even inside a word, so a visitor who
  copies it gets several commands.
- **Joins that are a millisecond apart aren't added up.** Three of 3 cells each, within 2 ms, passed
  `--strict`.
- **`trim typos` removes a progress line that's then erased.** Nine seconds of percentages became one
  join that says "nothing changes".
- **A take that's cut short at the end of a line** reads as a shorter take, with no warning.
- **A hold inside a synchronized update keeps that update open** for the whole hold, with no flag. A
  player that honors it may hold the picture before. Only the file was looked at.

### Tried, and found right
- 170,000 random lists of cuts, holds, splices and trims, on tiny screens with modes, wide characters,
  accents and resizes: no panic. For the 134,000 that were accepted, the still or its refusal matched
  `show`, and a still never changed the recording's bytes.
- A real take of bash, vim, less, node and top, spliced into itself at 200 random moments: on tmux, the
  result matched the take cell by cell, and the still matched its text. Four emoji of uncertain width
  were bridged rightly too.
- Still names with odd dots, spaces, newlines, bytes that aren't UTF-8, and the longest length. A still
  that's the list, a take, a hard link to a take or the recording. Places at and past the ends.
- Takes that come through a pipe or have odd headers, and a list with a byte-order mark and CR LF.
- Recording a flood, piped input, the recorder itself and a missing command, and to a name in use.
- A 24 MB take of 200,000 pieces: 2 s with a still, 10 s with trimming too, 14 s to refuse a text that
  starts with its commonest character, and 16 s for 19 splices by text.

No xterm or web player was tried.

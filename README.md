# takes

`takes` records terminal sessions on Linux and edits them, so that a fumbled command doesn't mean
recording a whole clip again. You list what to cut out, where to pause and where to go on in another
attempt. It writes one recording that still displays correctly, and tells you where the picture jumps.

## An example
The folder demo/ has two attempts at one session, and this list of edits, demo/hello.edits:

    take first.cast
    cut from before "eh" to gone "eh"   # a typo that was rubbed out
    hold 1s at 2nd "Hello, world"       # once typed, and once printed
    splice at before "sq" into retake.cast from before "se"
    hold 2s at "$ "                     # the next prompt
    cut from here to end

From the top of a checkout, build the program and apply the list:

    stet build -o tmp/takes
    tmp/takes edit demo/hello.edits -o tmp/hello.cast

It prints this report:

    join at 0.677323s (line 2): nothing changes
    join at 4.482399s (line 4): nothing changes
    wrote tmp/hello.cast: 6.837383s = 3.837383s kept + 3s held

So a viewer can see neither the cut on line 2 nor the splice on line 4. To watch the result, run
`tmp/takes play tmp/hello.cast`, and press q to stop early. The asciinema player reads the file too.

## The words used here
- A **take** is one recorded session. Takes and finished recordings are asciicast version 2 files. The
  code calls a finished recording a *film*.
- A **piece of output** is what the recorded program printed at one moment. A take is a series of
  those, each with its time, and may also have resizes and **markers**, which name its chapters.
- A **span** is the stretch of a take that a list keeps from one of its lines to the next.
- A **join** is where the finished recording goes on from another moment than the one that it had
  reached, because of a cut or a splice.
- A **bridge** is output that the editor adds at a join. Later output depends on the screen's contents,
  the colors and the cursor, so the bridge sets those to what they were in the take.
- A **still** is one screen of the finished recording, saved as plain text.

## Recording and looking at a take
    tmp/takes record -o tmp/mine.cast --size 80x24       # your shell, until you exit it
    tmp/takes record -o tmp/list.cast -- ls --color /    # or one command
    tmp/takes show demo/first.cast '"not found"'         # the time and the screen at a place

A recorder that's killed can leave part of a line at the end of its take. So a last line is left out if
it follows the header, has no line feed, and is neither blank nor whole JSON. `show`, `play` and `edit`
then warn that the take is `cut short`, which `play` does after playing, and `--strict` doesn't count
that as a flag. Any other bad line is refused.

## Edit lists
Each line of a list carries on from the moment where the one before it left off. A line names a moment
by a place, which the second table explains.

| Line | What it does |
|-|-|
| `take FILE [from PLACE]` | Starts the list. File names start from the list's folder. |
| `cut from PLACE to PLACE` | Leaves out what's between them. |
| `hold TIME at PLACE` | Freezes the picture there. |
| `splice at PLACE into FILE [from PLACE]` | Leaves this take, and goes on in another, or anywhere in the same one. |
| `splice by PLACE into FILE [from PLACE]` | The same, at the last picture up to the first place that FILE also shows. |
| `trim pauses to TIME [from PLACE]` | From there on, shortens each longer pause to that time, which must be above zero. |
| `trim typos [from PLACE]` | From there on, cuts out what's typed and rubbed out again. |
| `keep pauses [from PLACE]`, `keep typos [from PLACE]` | From there on, stops that trimming. |

| Place | The moment |
|-|-|
| `12.5s`, `250ms`, `1m30s` | That time in the take |
| `start`, `end`, `here` | Its ends, and where the edits have reached |
| `"text"`, `3rd "text"` | Just after the text is next drawn, or drawn for the third time from here |
| `before "text"`, `before 3rd "text"` | Just before that |
| `gone "text"` | Just after the text has left the screen |
| `PLACE + 1s`, `PLACE - 200ms` | That much later or earlier |

Text is found on the screen, whatever its colors, even if it wraps. Single quotes work too.
NOTES.md says just when a text counts as drawn again.

A cut removes time, and not what that time left on the screen. If a failed command is still showing
when the cut ends, it's in the result, and the join is flagged. Splice to a retake instead.

A full-screen program covers the shell's screen. A bridge, at the start or at a join, writes that
covered screen only if the output that's kept up to the next join uncovers it. A piece of output that
leaves the program, and also clears that screen or covers it again, doesn't count. So a clip that starts
and ends inside `vi` doesn't hold what you typed before. But kept output is copied as it is, and in a
finished recording that includes its joins. To take a shell out of one that uncovers it, edit the
original takes again.

## Letting the editor find the cuts
    take first.cast
    trim typos
    trim pauses to 500ms
    splice by "not found" into retake.cast

Two moments have the same picture if a join between them would say "nothing changes", and the cursor
shows in both or neither. The editor cuts and splices only between such moments.

`trim` and `keep` keep the take up to their place, by default `here`, and last through later splices.
Places are found in the untrimmed takes. Each span between two of the list's places is then trimmed by
itself, typos first, so a hold is never shortened. A marker ends a pause, and no typo contains one.

**A pause** is time in which the picture stays the same, even if there's output. A long one keeps its
first part. The time on both sides of a removed typo is one pause.

**A typo** leaves a picture and comes back to it, while the cursor shows and stays in its row, and
nothing outside that row changes. It's cut up to the last time that the picture comes back. That's a
guess, so watch the result.
- It misses a typo across a wrap, one that's mended in place without coming back to an earlier
  picture, one that's abandoned with Enter or Ctrl-C, and one in a program that hides the cursor or
  updates another row as you type, such as an editor's status line.
- It takes by mistake a spinner or a blinking message with the cursor showing, a progress line that's
  then erased, and anything that you do and undo on purpose, such as going through the shell's history
  or moving the cursor left and back. Put `keep typos` before those, and `trim typos from …` after.

**`splice by`** looks at this take's pictures from `here` up to its first place, and picks the last one
with any text that FILE also shows, from its own place on. It leaves when that picture last appeared,
or at `here` if it has shown ever since. It goes on at FILE's first moment with that picture, so the
pace is the retake's. If there's no picture in common, the edit fails. The whole screen has to match,
so a clock in the prompt or a window of another size prevents it.

## The report
The report has a line for each join, which gives its time in the finished recording, the line of the list
that led to it, and what changes on the screen. It ends with the recording's length.

Trimmed time doesn't count as kept. Cuts that touch make one join, whose line is that of the last `cut`
or `splice` among them, or else of `trim typos`, or else of `trim pauses`. If the editor found any of
them, the report says where the join leaves and where it goes on:

    join at 2s (line 2): nothing changes, from a.cast 2s to a.cast 5s

A line starts with `JUMP` if more than 3 cells change, if the cursor moves more than 3 cells, or if
the size or the color scheme changes. `--tolerance CELLS` replaces the 3. Joins at the same instant
are added up, and are flagged together.

A line starts with `UNSURE` if a take has something that a join can't be trusted to carry over:
- pictures, side margins, block edits, protected cells, double-size lines, a third character set,
  reverse wrapping, a choice of 80 or 132 columns, a resize, or another theme
- any other sequence that the editor neither follows nor knows to be harmless
- something on which terminals differ, which NOTES.md lists

`edit` exits with 1 if it fails, and with 2 for a wrong command line. With `--strict`, it writes the
recording and exits with 3 if there's any `JUMP` or `UNSURE`.

## Saving a still
    tmp/takes edit demo/hello.edits -o tmp/hello.cast --still '"Hello, world" + 1s'

`--still PLACE` also writes what `show` would print for that place of the finished recording, without
its first line. So a time counts holds, and leaves out what was cut. The file has the `-o` name with
`.txt` in place of its last extension, or added if there's none, and replaces any old one. It's written
even if `--strict` exits with 3. The report ends with its name and the place's time:

    wrote tmp/hello.txt: the screen at 3.491126s

The edit fails, with no report and no new recording, if `show` would refuse the place, or if the still
would be the list, a take or the recording itself, as with `-o clip.txt`. If a link leads both names to
a file that doesn't exist yet, that file isn't made.

If either file can't be written, the edit fails and both of the old ones stay. The still is put in place
first, so a kill or a failing disk just then can leave a new still beside the old recording, until you
run the edit again.

Edits with `--still` take turns to save, by an flock on the folder of `-o`. So they need permission to
read that folder, and they wait for as long as anything else locks it. The lock leaves no file, and a
killed edit releases it.

## Known limits
- Window titles and clipboard writes in kept output are published, though no viewer sees them. Many
  prompts put the user, the host and the folder in the title.
- A blank cell matches a space, so `"$ "` also finds a `$` that's being typed. Text that only looks the
  same isn't found, such as an `é` whose accent is a separate character. Typed text is drawn when it's
  complete, so `before` lands just before its last letter.
- A still replaces any .txt of its name, even one that was never a still. It breaks lines where the
  screen did, even inside a long command.
- A hold inside a synchronized update keeps that update open, so a player may hold the picture before.
- A take that's cut off at the end of a line reads as a shorter take, with no warning.
- `record` uses 80x24 if its output is piped. It takes a change in the window's pixels for a resize,
  which makes the take `UNSURE`. It loses a take that the recorded command removes.
- `play` draws bare line feeds wrongly if its input isn't the terminal. It leaves extended keys, origin
  mode and cleared tab stops behind. It warns of a window of the wrong size only by the recording's
  first size. If a recording ends on a question to the terminal, the answer can be typed at your prompt.

## What's proved, checked and tested
A rule is **proved** if the compiler has shown that it holds for every input. It's **checked** if the
program tests it as it runs, and stops without writing anything if it's broken. It's **only tested** if
it has just been tried on examples, many of them generated.

The proofs are about one run at a time, and an edit that succeeds. "Screen" and "control sequence" in
them mean what this program's own terminal emulator and parser make of them.

### The three promises of SPEC.md
**1. After a join, every kept moment shows exactly the screen that it showed in its take.** The first
moment is checked on every join: the program plays its bridge, and compares the screen with the take's.
It's proved that every later moment up to the next join then matches too, even in a hold. Rows that a
full-screen program covers may differ, since nobody sees them. Where they do, the screens are checked
again after each resize, and each piece of output that leaves the program. That a right bridge is
always found is only tested, and so is that a real terminal agrees with the emulator.

**2. No cut lands inside a character or a control sequence.** This is proved. A take is regrouped as
it's read, so that every piece of output ends between characters and outside any sequence, and cuts
fall only between pieces. Regrouping loses and reorders nothing, though it leaves out a sequence that
the take never finishes. That a bridge is such a piece is checked on every join.

**3. The finished length equals the kept spans plus the added holds.** This is proved, to the
microsecond, and so is that the saved file's last line is at that time. Time that's trimmed doesn't count
as kept. Putting the spans together fails only if they come to over 31 years.

### What else is proved
**The list is obeyed.** The spans and holds are those that its parsed lines ask for. They follow one
another in order, and the recording ends on the last one's last screen. A time, `start`, `end`, `here`
and an offset each give exactly that moment. For text, the proof says only that the moment is just before
or just after a piece of output from `here` on.

**Trimming stays within its bounds.** It cuts only where the lines turn it on, and never shortens a hold.
Each cut is checked to have no marker, and to end on the picture that it starts with. Unless typos are
being trimmed, it's also checked to have no other picture.

**`splice by` keeps the picture.** It leaves between `here` and its first place. It goes on at the
retake's first moment with that picture, from the retake's own place on.

**Jumps are flagged.** Every join is measured between the last screen before it and the first after it,
and gets a line of the report. That starts with `JUMP` just if the joins at its instant are over the
limits, and `--strict` then exits with 3. So at an instant that isn't flagged, the joins change no more
cells of text than the tolerance.

**What's saved is what was made.** The file has a header that starts with the recording's size, and then
a line for each event, with its exact time and text. `--still` changes no byte of it. A still is taken
from the saved recording's screen at its place.

**Your other files are left alone.**
- `edit` saves only its `-o` file and, if asked, its still. It saves each only after the system has said
  that it isn't the list or one of its takes.
- `edit` prints no report until its files are saved. It fails if the system says that the still and the
  recording are one file.
- `record` writes or removes only a file that it has just created, though the recorded program can do
  anything. `show` and `play` change no file.

Only those proofs confine what the program writes. Its limits in package.stet let it edit any file that
its user can, since a limit can't name a still beside an `-o` in any folder. The limits do keep the use
of files to two modules.

### What's only tested
- **Real terminals.** Recordings are compared with their takes on tmux, cell by cell, and have to match
  unless the edit says `UNSURE`. The takes are of bash, less, top and vim, of sweeps through controls,
  sequences, modes and characters, and of generated output that runs into the edges. No xterm or web
  player has been tried.
- **Reading.** Parsing a list or a place, loading the take that a name means, and reading it are only
  tested. That includes a take that's cut off at any byte after its header. So is accepting a good
  list, though a plain time that's in range is proved to be accepted.
- **Finding text.** Tests decide whether a place means the right piece of output. On generated takes and
  lists, a finished recording has to count text as its takes do, plus what its joins bring.
- **The cuts that the editor finds.** A slow model says which stretches are typos and pauses, how much of
  a pause stays, which picture and moment `splice by` picks, and which line and places the report gives.
  The editor is compared with it on generated takes and lists.
- **Covered shells.** On generated takes and lists, a shell that no viewer sees has to make no difference
  to the file.
- **The rest of the report.** All but the lines' `join` or `JUMP` is only tested, including `UNSURE`.
- **Stills.** A still has to get the right name, and its text and refusals have to match what `show`
  prints. Reading the recording back and turning a screen into text are only tested.
- **Saving.** An edit has to save all of its recording or none, and recognize a take through a link. If
  it can't write the still or the recording, or they're one file, the old files have to stay. Two edits
  to one `-o` have to leave a still and a recording from the same edit, wherever one is paused for the
  other, and a killed edit mustn't block the next.
- **Recording.** It's tried on real pseudo-terminals, with floods, resizes, signals and a file that can't
  grow, and on generated bytes that are split anywhere.

## Speed
A 25 MB take with 2,000 cuts takes about 6 seconds. Trimming 20,000 pieces of output, or each
`splice by` between two such takes, takes about a second on a full 80x24 screen, and 4 to 7 on a full
200x60 one. Memory is about three times the takes' size, and 80 bytes for each cell in use on a screen.
A still adds the time that `show` would take, and about the recording's size in memory.
A list that starts inside a long full-screen program can take about twice as long as one that doesn't.

## Working on it
`stet prove --thorough` proves the claims, and `stet test --thorough --scripts` runs the tests. NOTES.md
has the rules that this page doesn't give.

An edit starts at `apply_edits` in src/main.stet, and goes through these modules in src/:

| Module | What it does |
|-|-|
| `files`, `cast` | Read and save the files. |
| `edits` | Parses the list. |
| `plans`, `places`, `search` | Turn its lines into spans, by finding their places. |
| `trims`, `retakes` | Find the typos and the pauses, and where a retake matches. |
| `film`, `bridge`, `covers` | Put what's left together, with a bridge at each join. |
| `screen`, `player` | Emulate a terminal, to tell what a take shows at any moment. |
| `jumps`, `unsupported`, `report` | Work out what to flag, and word the report. |

A module's tests are beside it. Those in src/scenes/ run whole commands on a simulated machine, and the
scripts in test/ run the built program. The two scripts that need tmux are skipped without it.

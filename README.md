# takes

Records terminal sessions on Linux, cuts the mistakes out, and splices takes into one recording.
At each join it draws whatever the following output depends on, such as the screen's contents, the
colors and the cursor. It flags the joins where the picture jumps. Takes and results are asciicast
version 2 files, which the asciinema player reads.

    stet build -o tmp/takes

    tmp/takes record -o tmp/mine.cast --size 80x24       # your shell, until you exit it
    tmp/takes record -o tmp/list.cast -- ls --color /    # or one command
    tmp/takes show demo/first.cast '"not found"'         # the time and the screen at a place
    tmp/takes edit demo/hello.edits -o tmp/hello.cast
    tmp/takes play tmp/hello.cast                        # q stops it

A recorder that's killed can leave part of a line at the end of its take. So a last line is left out if
it follows the header, has no line feed, and is neither blank nor whole JSON. `show`, `play` and `edit`
then warn that the take is `cut short`, which `play` does after playing, and `--strict` doesn't count
that as a flag. Any other bad line is refused.

## Edit lists
This is demo/hello.edits. Each line carries on from the moment where the one before it left off.

    take first.cast
    cut from before "eh" to gone "eh"   # a typo that was rubbed out
    hold 1s at 2nd "Hello, world"       # once typed, and once printed
    splice at before "sq" into retake.cast from before "se"
    hold 2s at "$ "                     # the next prompt
    cut from here to end

| Line | What it does |
|-|-|
| `take FILE [from PLACE]` | Starts the list. File names start from the list's folder. |
| `cut from PLACE to PLACE` | Leaves out what's between them. |
| `hold TIME at PLACE` | Freezes the picture there. |
| `splice at PLACE into FILE [from PLACE]` | Leaves this take, and goes on in another, or anywhere in the same one. |
| `splice by PLACE into FILE [from PLACE]` | The same, at the last picture up to the first place that FILE also shows. |
| `trim pauses to TIME [from PLACE]` | From there on, shortens each longer pause to that time, which must be above zero. |
| `trim typos [from PLACE]` | From there on, cuts out what's typed and rubbed out again. |
| `keep pauses [from PLACE]`, `keep typos [from PLACE]` | From there on, stops that trimming. |

| Place | The moment |
|-|-|
| `12.5s`, `250ms`, `1m30s` | That time in the take |
| `start`, `end`, `here` | Its ends, and where the edits have reached |
| `"text"`, `3rd "text"` | Just after the text is next drawn, or drawn for the third time from here |
| `before "text"`, `before 3rd "text"` | Just before that |
| `gone "text"` | Just after the text has left the screen |
| `PLACE + 1s`, `PLACE - 200ms` | That much later or earlier |

Text is found on the screen, whatever its colors, even if it wraps. Single quotes work too. Text that
leaves and comes back is drawn again, but text that stays in its place across a join isn't.

A cut removes time, and not what that time left on the screen. If a failed command is still showing
when the cut ends, it's in the result, and the join is flagged. Splice to a retake instead.

A full-screen program covers the shell's screen. The opening or a join writes that covered screen only
if the output that's kept up to the next join uncovers it. A piece of output that leaves the program,
and also clears that screen or covers it again, doesn't count. So a clip that starts and ends inside
`vi` doesn't hold what you typed before. But kept output is copied as it is, and in a finished recording
that includes its joins. To take a shell out of one that uncovers it, edit the original takes again.

## Letting the editor find the cuts
    take first.cast
    trim typos
    trim pauses to 500ms
    splice by "not found" into retake.cast

Two moments have the same picture if a join between them would say "nothing changes", and the cursor
shows in both or neither. The editor cuts and splices only between such moments.

`trim` and `keep` keep the take up to their place, by default `here`, and last through later splices.
Places are found in the untrimmed takes. Each span between two of the list's places is then trimmed by
itself, typos first, so a hold is never shortened. A marker ends a pause, and no typo contains one.

**A pause** is time in which the picture stays the same, even if there's output. A long one keeps its
first part. The time on both sides of a removed typo is one pause.

**A typo** leaves a picture and comes back to it, while the cursor shows and stays in its row, and
nothing outside that row changes. It's cut up to the last time that the picture comes back. That's a
guess, so watch the result.
- It misses a typo across a wrap, one that's mended in place without coming back to an earlier
  picture, one that's abandoned with Enter or Ctrl-C, and one in a program that hides the cursor or
  updates another row as you type, such as an editor's status line.
- It takes by mistake a spinner or a blinking message with the cursor showing, a progress line that's
  then erased, and anything that you do and undo on purpose, such as going through the shell's history
  or moving the cursor left and back. Put `keep typos` before those, and `trim typos from …` after.

**`splice by`** looks at this take's pictures from `here` up to its first place, and picks the last one
with any text that FILE also shows, from its own place on. It leaves when that picture last appeared,
or at `here` if it has shown ever since. It goes on at FILE's first moment with that picture, so the
pace is the retake's. If there's no picture in common, the edit fails. The whole screen has to match,
so a clock in the prompt or a window of another size prevents it.

## The report
    join at 0.677323s (line 2): nothing changes
    join at 4.482399s (line 4): nothing changes
    wrote tmp/hello.cast: 6.837383s = 3.837383s kept + 3s held

Trimmed time doesn't count as kept. Cuts that touch make one join, whose line is that of the last `cut`
or `splice` among them, or else of `trim typos`, or else of `trim pauses`. If the editor found any of
them, the report says where the join leaves and where it goes on:

    join at 2s (line 2): nothing changes, from a.cast 2s to a.cast 5s

A line starts with `JUMP` if more than 3 cells change, if the cursor moves more than 3 cells, or if
the size or the color scheme changes. `--tolerance CELLS` replaces the 3. Joins at the same instant
are added up, and are flagged together.

A line starts with `UNSURE` if a take has something that a join can't be trusted to carry over:
- pictures, side margins, block edits, protected cells, double-size lines, a third character set,
  reverse wrapping, a choice of 80 or 132 columns, a resize, or another theme
- any other sequence that the editor neither follows nor knows to be harmless
- something on which terminals differ, which NOTES.md lists

It exits with 1 if it fails, and with 2 for a wrong command line. With `--strict`, it writes the
recording and exits with 3 if there's any `JUMP` or `UNSURE`.

## Saving a still
    tmp/takes edit demo/hello.edits -o tmp/hello.cast --still '"Hello, world" + 1s'

`--still PLACE` also writes what `show` would print for that place of the finished recording, without
its first line. So a time counts holds, and leaves out what was cut. The file has the `-o` name with
`.txt` in place of its last extension, or added if there's none, and replaces any old one. It's written
even if `--strict` exits with 3. The report ends with its name and the place's time:

    wrote tmp/hello.txt: the screen at 3.491126s

The edit fails, with no report and no new recording, if `show` would refuse the place, or if the still
would be the list, a take or the recording itself, as with `-o clip.txt`. If a link leads both names to
a file that doesn't exist yet, that file isn't made.

If either file can't be written, the edit fails and both of the old ones stay. The still is put in place
first, so a kill or a failing disk just then can leave a new still beside the old recording, until you
run the edit again.

Edits with `--still` take turns to save, by an flock on the folder of `-o`. So they need permission to
read that folder, and they wait for as long as anything else locks it. The lock leaves no file, and a
killed edit releases it.

## Known limits
- Window titles and clipboard writes in kept output are published, though no viewer sees them. Many
  prompts put the user, the host and the folder in the title.
- A blank cell matches a space, so `"$ "` also finds a `$` that's being typed. Text that only looks the
  same isn't found, such as an `é` whose accent is a separate character. Typed text is drawn when it's
  complete, so `before` lands just before its last letter.
- A still replaces any .txt of its name, even one that was never a still. It breaks lines where the
  screen did, even inside a long command.
- A hold inside a synchronized update keeps that update open, so a player may hold the picture before.
- A take that's cut off at the end of a line reads as a shorter take, with no warning.
- `record` uses 80x24 if its output is piped. It takes a change in the window's pixels for a resize,
  which makes the take `UNSURE`. It loses a take that the recorded command removes.
- `play` draws bare line feeds wrongly if its input isn't the terminal. It leaves extended keys, origin
  mode and cleared tab stops behind. It warns of a window of the wrong size only by the recording's
  first size. If a recording ends on a question to the terminal, the answer can be typed at your prompt.

## What's proved, checked and tested
**Proved,** of an edit that succeeds, from the parsed lines of its list to the bytes that it saves:
- The spans and holds are those that the lines ask for, in their order. A time, `start`, `end`, `here`
  and an offset each give exactly that moment. For text, the proof says only that the moment is just
  before or just after a piece of output from `here` on. Which piece is only tested.
- `splice by` leaves between `here` and its first place, and goes on at the retake's first moment, from
  its own place on, with the picture that it left. That it picks the last picture in common, one with
  text, and the moment when that appeared, is only tested.
- Trimming cuts only where the lines turn it on, and never shortens a hold. Below, a span is what
  trimming leaves.
- What trimming cuts out has no marker, and ends on the picture that it starts with. Unless typos are
  being trimmed, it has no other picture. That's **checked on every cut**: if it's not so, the program
  stops and writes nothing.
- The recording's length is the kept spans plus the holds, to the microsecond. Assembling it fails
  only if that's over 31 years.
- The spans follow one another in order, and the recording ends on the last one's last screen. Every
  moment of a span, and of its hold, has the screen that it had in the take, apart from any rows that a
  full-screen program covers. For a span's first moment that's **checked on every join**: the program
  plays what it has drawn there, the bridge, and if the screen is wrong it stops and writes nothing.
  Where covered rows were left out, it's **checked** in the same way after each resize, and each piece
  of output that leaves the program.
- Every piece of output ends between characters and outside any control sequence, and cuts fall only
  between pieces. Regrouping a take into such pieces loses and reorders nothing, though a sequence
  that the take never finishes is left out. That a bridge is such a piece is checked on every join.
- The saved file has a header that starts with the recording's size, and then a line for each of its
  events, with the exact time and text. Its last line is at the recording's length.
- Every join is measured between the last screen before it and the first after it, and gets a line of
  the report. That starts with `JUMP` just if the joins at its instant are over the limits above, and
  `--strict` then exits with 3. So at an instant that isn't flagged, the joins change no more cells of
  text than the tolerance. The rest of the report, including `UNSURE`, is only tested.
- A still is taken from the saved recording's screen at its place. Parsing that place, finding its
  text, reading the recording back and turning the screen into plain text are only tested.
- `--still` changes no byte of the recording.

**Proved,** of the files that it changes:
- `edit` saves only its `-o` file and, if asked, its still, and each only after the system has said that
  it isn't the list or one of its takes. That the still gets the right name is only tested.
- `edit` prints no report until its files are saved, and fails if the system says that the still and the
  recording are one file. That the old recording is then left as it was is only tested.
- `record` writes or removes only a file that it has just created, though the recorded program can do
  anything. `show` and `play` change no file.

**Only those proofs confine what it writes.** Its limits in package.stet let it edit any file that its
user can, and nothing checks more as it runs. A limit can name the `-o` file or a fixed folder, but not
a still beside an `-o` in any folder. The limits do keep the use of files to two modules.

"Screen" and "control sequence" there mean what this program's own emulator and parser make of them.
The proofs are about one run at a time.

**Only tested:**
- That a real terminal agrees, or else the edit says `UNSURE`. Films are compared with their takes on
  tmux, cell by cell: bash, less, top and vim, sweeps of controls, sequences, modes and characters, and
  generated output that runs into the edges. No xterm or web player has been tried.
- Which stretches are typos and pauses, how much of a pause stays, and the line and the places that the
  report gives for the joins that they make. These and `splice by` are compared with a slow model, on
  generated takes and lists.
- That a right bridge is always found, on generated screens.
- That a covered shell which no viewer sees makes no difference to the file, and that a film counts
  text as its takes do, plus what its joins bring. Both are tried on generated takes and lists.
- That a take which is cut off at any byte after its header is read as its whole lines are.
- That two edits with `--still` to one `-o` leave a still and a recording from the same edit, wherever
  one is paused for the other, and that a killed edit doesn't block the next.
- Parsing an edit list, reading a take, loading the one that a name means, and finding text. That a
  good list is accepted is only tested too, though a plain time is proved to be if it's in range.
- Recording, on real pseudo-terminals, with floods, resizes, signals and a file that can't grow, and
  on generated bytes that are split anywhere.
- That a take is recognized through a link, and that an edit saves all of its recording or none.
- That a still and its refusals match what `show` prints, and that if the still or the recording can't
  be written, the other stays as it was.

A 25 MB take with 2,000 cuts takes about 6 seconds. Trimming 20,000 pieces of output, or each
`splice by` between two such takes, takes about a second on a full 80x24 screen, and 4 to 7 on a full
200x60 one. Memory is about three times the takes' size, and 80 bytes for each cell in use on a screen.
A still adds the time that `show` would take, and about the recording's size in memory.
A list that starts inside a long full-screen program can take about twice as long as one that doesn't.

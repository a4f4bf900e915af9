# Notes

## Open questions about the spec
None.

## Rules that must always hold
1. After a join, every kept moment shows exactly the screen that it showed in its source take.
2. No cut lands inside a character or a control sequence.
3. The finished length equals the kept spans plus the added holds.
4. Every join where the picture jumps is flagged.
5. Recording never overwrites a file, and an edit never overwrites its own list or takes. An edit
   that fails before its report leaves the last finished recording as it was.
6. A take has everything that the program printed, in order, up to when the recorder was stopped.
   One that's cut off anywhere after its header keeps all of its whole events.
7. A cut or splice that the editor finds never changes the picture. Rules 1 to 4 hold for it too.
8. Trimming loses no marker, no part of a hold, and no picture except those inside a typo.
9. After an edit with `--still` succeeds, the still is the saved recording's screen at that place, and
   the recording is byte for byte what it would be without `--still`. When such edits to one `-o`
   overlap, the still and the recording that they leave come from the same edit.

## Other rules that a user would notice
These are the ones that neither SPEC.md nor README.md gives.

### Takes and screens
- Other versions of asciicast than 2 are refused. A take's size isn't limited, and any up to
  65535x65535 is accepted, even if it uses up the memory.
- A character is one Unicode code point. An accent that a take draws later than its letter is a moment
  of its own, so a cut may fall between the two, and the bridge allows for that.
- A sequence that a take prints in several pieces takes effect at the time of the last piece, along
  with any control character inside it.
- The screen is xterm's, except that erasing spares the last column while a wrap is pending, a saved
  cursor forgets that wrap, and the alternate screen always starts blank. A player that differs in
  those three, or over the width of an emoji such as ❤️, 👍🏽 or a flag, may differ after a join too,
  with no warning. Scrollback, the delay of a synchronized update and the window's title aren't part
  of the screen, and aren't bridged.
- Where tmux is known to differ from the editor, a take gets an `UNSURE` line, even if the site's
  player would be right:
  - while a wrap is pending: a backspace, a bare line feed, a move to the left or to a row, an edit
    of characters or tab stops, a change of screen or of wrapping, or a scroll with wrapping off
  - a backspace at the left edge, below the first row
  - a repeat or an insert that reaches the right edge, and there a wide character or an accent with
    wrapping off
  - a wrap that scrolls while there's a background color
  - inserting or deleting lines away from the left edge, or outside the scrolling rows
  - setting the scrolling rows in origin mode, or a full reset while the saved cursor has that mode
  - switching screens by the older modes, out of turn, or with a saved cursor, a character set or
    origin mode to bring back
  - changing half of a wide character
  - a joined emoji, a character that's newer than Unicode 14, or one such as ☰ whose width has changed
  - `+ , - . 0 _` in the line-drawing set
  - a piece of output that ends inside a sequence which has a control character in it
  - a device string that's broken off, or a sequence with 24 parameters, 64 bytes of them, or one of
    ten digits
  - a repeat that doesn't directly follow its character
  - controls that tmux lacks, such as a soft reset, new-line mode and the one-byte controls

### Places
- At a time, whatever happened at exactly that time has happened. `start` is before all of it.
- A place that's earlier than the edits have reached, or outside the take, is an error.
- Text is counted once for each piece of output that draws a copy of it, however many it draws. Text
  that's drawn and removed within one piece was never visible, and isn't found. Beyond that:
  - Text that's already showing counts only when it's drawn again. If that's in the same place, it
    counts when its last character is.
  - A copy that leaves the screen and comes back in a later piece counts again, whatever completes it,
    even a space or an erasure.
  - Leaving a full-screen program doesn't draw what it covered, so name that moment by `gone` and some
    of the program's text.
  - In a finished recording, a join or the opening draws only the text that it brings. That leaves out
    text that stays in its place, even if its color or the screen's size changes, a row that it
    uncovers as it was, and what it puts behind a full-screen program.
  - A bridge is known by the `ESC [ 0;00;000 m` that it starts with. In an older recording without
    that, it counts as a take's own output.

### Joins and trimming
- Joins are added up only if they're at exactly the same instant. A cell that two of them change counts
  twice, and kept output between them doesn't count. A wide character counts as two cells, and a cursor
  that appears, vanishes or changes shape counts for nothing.
- `UNSURE` is about all of a take up to the last moment that's kept of it before trimming, even what's
  cut, and even if no join follows. So it covers a pause that's trimmed from the end, which may really
  be a drawing that the editor doesn't follow. `tput init` and `reset` send sequences that cause it.
- A take that starts partway opens with its screen already drawn, which isn't a join. Nor is a pause or
  a typo that's trimmed from the very start or end of the result. One that's trimmed just before a hold
  is a join before the hold.
- Trimming and `splice by` see the picture after each piece of output, even if it lasts no time, and
  never one inside a piece.
- If a list skips to text or splices by picture, and only an instant of the take is left, the result
  ends on that instant. So it does if the last span is nothing but a typo.

### The finished recording
- It has the title and theme of the first take that it shows, and the markers of kept spans. It has no
  keystrokes, and no limit on idle time, which would shorten the holds.
- Splicing takes of different sizes resizes the player at the join.
- A mistake in a list's syntax is reported first, then a take that can't be read, and then a place.
- An edit whose report can't be printed still saves, and then exits with 101, or 141 for a closed pipe.

### Recording and playing
- The recorded program gets TERM=xterm-256color, and no COLUMNS or LINES. Without `--size` it follows
  the window's size, or has 80x24 if there's no window.
- Keystrokes aren't recorded, and bytes that aren't UTF-8 are recorded as U+FFFD.
- When piped input ends, the recorded program gets Ctrl-D twice a second.
- A take ends when its program does, even if that leaves processes behind, and `record` exits with 0
  whatever the program's own code was. If the recorder is told to stop, the program gets SIGHUP, and
  is killed a second later.
- `play` clears the screen first, and doesn't resize the window. At the end it leaves any full-screen
  program, and resets the colors, the scrolling rows and most modes, but not those that README.md lists
  under "Known limits". It passes a recording's sequences on as they are, so play only recordings that
  you trust.

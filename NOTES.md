# Notes

## Open questions about the spec
None.

## Rules that must always hold
1. After a join, every kept moment shows exactly the screen that it showed in its source take.
2. No cut lands inside a character or a control sequence.
3. The finished length equals the kept spans plus the added holds.
4. Every join where the picture jumps is flagged.
5. Recording never overwrites a file, and an edit never overwrites its own list or takes. An edit
   that fails before its report leaves the last finished recording as it was.
6. A take has everything that the program printed, in order, up to when the recorder was stopped.
7. A cut or splice that the editor finds never changes the picture. Rules 1 to 4 hold for it too.
8. Trimming loses no marker, no part of a hold, and no picture except those inside a typo.
9. After an edit with `--still` succeeds, the still is the saved recording's screen at that place.
10. That recording is byte for byte what the edit would have written without `--still`.
11. A take that's cut off anywhere after its header keeps all of its whole events.
12. When edits with `--still` to one `-o` overlap, the still and the recording that they leave come from
    the same edit.

## Other rules that a user would notice
- Takes and finished recordings are asciicast version 2, and other versions are refused.
- A take's last line is left out if it follows the header, has no line feed, and is neither blank nor
  whole JSON. `show`, `play` and `edit` then warn that the take is `cut short`, which `play` does after
  playing. That isn't a flag for `--strict`. Any other bad line is refused.
- A take's size isn't limited. Any up to 65535x65535 is accepted, even if it uses up the memory.
- The screen is xterm's, except that erasing spares the last column while a wrap is pending, a saved
  cursor forgets that wrap, and the alternate screen always starts blank. A player that differs in
  those three, or over the width of an emoji such as ❤️, 👍🏽 or a flag, may differ after a join too,
  with no warning. Scrollback, the delay of a synchronized update and the window's title aren't part
  of the screen, and aren't bridged.
- Where tmux is known to differ from the editor, a take gets an `UNSURE` line, even if the site's
  player would be right:
  - while a wrap is pending: a backspace, a bare line feed, a move to the left or to a row, an edit
    of characters or tab stops, a change of screen or of wrapping, or a scroll with wrapping off
  - a backspace at the left edge, below the first row
  - a repeat or an insert that reaches the right edge, and there a wide character or an accent with
    wrapping off
  - a wrap that scrolls while there's a background color
  - inserting or deleting lines away from the left edge, or outside the scrolling rows
  - setting the scrolling rows in origin mode, or a full reset while the saved cursor has that mode
  - switching screens by the older modes, out of turn, or with a saved cursor, a character set or
    origin mode to bring back
  - changing half of a wide character
  - a joined emoji, a character that's newer than Unicode 14, or one such as ☰ whose width has changed
  - `+ , - . 0 _` in the line-drawing set
  - a piece of output that ends inside a sequence which has a control character in it
  - a device string that's broken off, or a sequence with 24 parameters, 64 bytes of them, or one of
    ten digits
  - a repeat that doesn't directly follow its character
  - controls that tmux lacks, such as a soft reset, new-line mode and the one-byte controls
- A character is one Unicode code point. An accent that a take draws later than its letter is a moment
  of its own, so a cut may fall between the two, and the bridge allows for that.
- A picture jumps when it changes by more than three keystrokes would. Joins are added up only if
  they're at exactly the same instant, and a cursor that appears, vanishes or changes shape counts for
  nothing.
- An edit whose report can't be printed still saves, and then exits with 101, or 141 for a closed pipe.
- At a time, whatever happened at exactly that time has happened. `start` is before all of it.
- A sequence that a take prints in several pieces takes effect at the time of the last piece, along
  with any control character inside it.
- Text that's already showing is found only when it's drawn again, even in the same place, where
  its last character is what counts. Leaving a full-screen program doesn't draw what it covered, so
  name that moment by `gone` and some of the program's text.
- A copy that leaves the screen and comes back in a later piece is found again, whatever completes
  it, even a space or an erasure.
- In a finished recording, text that shows in the same place just before and just after a join isn't
  drawn by that join, even if its color or the screen's size changes. Nor is a row that a join uncovers
  as it was, or what a join puts behind a full-screen program. Other text that a join or the opening
  brings is found there. Their drawing starts with `ESC [ 0;00;000 m`, and in an older recording
  without that, it counts as a take's own.
- Text that is drawn and removed within one piece of output was never visible, and isn't found.
  Several copies that are drawn in one piece count as one.
- A place that's earlier than the edits have reached, or outside the take, is an error.
- A mistake in a list's syntax is reported first, then a take that can't be read, and then a place.
- A wide character counts as two cells of a jump. A cell that two joins at the same instant both
  change counts twice, and kept output between them doesn't count.
- `UNSURE` is about all of a take up to the last moment that's kept of it before trimming, even what's
  cut, and even if no join follows. `tput init` and `reset` send sequences that cause it.
- `UNSURE` covers a pause that's trimmed from the end too, since the editor may take a drawing that it
  doesn't follow, such as an image, for a pause.
- A take that starts partway opens with its screen already drawn, which isn't a join.
- The opening or a join writes the screen behind a full-screen program only if the output that's kept
  up to the next join uncovers it. A piece that leaves the program, and clears all of that screen or
  covers it again, doesn't. Kept output is never changed, even a finished recording's joins.
- Trimming and `splice by` see the picture after each piece of output, even if it lasts no time, and
  never one inside a piece.
- A pause or a typo that's trimmed from the very start or end of the result isn't a join. One that's
  trimmed just before a hold is a join before the hold.
- If a list skips to text or splices by picture, and only an instant of the take is left, the result
  ends on that instant. So it does if the last span is nothing but a typo.
- The result has the title and theme of the first take that it shows, and the markers of kept spans.
  It has no keystrokes, and no limit on idle time, which would shorten the holds.
- An edit fails if its still would be the list, a take or the recording itself, as with `-o clip.txt`.
  If a link leads both names to a file that doesn't exist yet, that file isn't made.
- Edits with `--still` take turns to save, by an flock on the folder of `-o`, and wait as long as that
  takes. It leaves no file, and a killed edit releases it.
- An edit that can't write its still leaves the old recording, and one that can't write its recording
  leaves the old still. The still is put in place first, so a kill or a failing disk just then can
  leave a new still beside the old recording, until the edit is run again.
- Splicing takes of different sizes resizes the player at the join.
- The recorded program gets TERM=xterm-256color, and no COLUMNS or LINES. Without `--size` it follows
  the window's size, or has 80x24 if there's no window.
- Keystrokes aren't recorded, and bytes that aren't UTF-8 are recorded as U+FFFD.
- When piped input ends, the recorded program gets Ctrl-D twice a second.
- A take ends when its program does, even if that leaves processes behind, and `record` exits with 0
  whatever the program's own code was. If the recorder is told to stop, the program gets SIGHUP, and
  is killed a second later.
- `play` clears the screen first, doesn't resize the window, and resets the terminal's modes at the
  end. It passes a recording's sequences on as they are, so play only recordings that you trust.

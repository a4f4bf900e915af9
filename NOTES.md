# Notes

## Open questions about the spec
- **Which format is "playable"?** Takes and finished recordings are asciicast version 2, which the
  asciinema web player reads.
- **Which terminal's screen is meant?** Terminals disagree in a few corners. The editor follows
  xterm, except where the web players and tmux agree on something else.
- **What is a "character"?** One Unicode code point. An accent that a take draws later than its
  letter is a moment of its own, so a cut may fall between the two, and the bridge allows for that.
- **When does a picture jump "noticeably"?** When it changes by more than a few keystrokes would.

## Rules that must always hold
1. After a join, every kept moment shows exactly the screen that it showed in its source take.
2. No cut lands inside a character or a control sequence.
3. The finished length equals the kept spans plus the added holds.
4. Every join where the picture jumps is flagged.
5. A take is never overwritten, and an edit that fails leaves the last finished recording as it was.
6. A take has everything that the program printed, in order, even if the recorder is stopped.

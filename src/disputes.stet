// Corners where the emulator knows what to do, but terminals don't agree on it. A bridge draws the
// emulator's answer, so on a terminal with another the film would differ from the take.
// test/unsure_or_equal.py looks for corners that are missing here.
import unicode
import ./rows { Row }
import ./screen { Cursor, Screen }
import ./sequences { Action, Csi, Whole }
import ./widths

pub table Dispute | description: Str {
  pending_wrap    | "moves or edits while a wrap is pending"
  left_edge       | "backspaces at the left edge"
  right_edge      | "repeats, inserts or prints across the right edge"
  colored_scroll  | "scrolls by wrapping while it has a background color"
  line_edit       | "inserts or deletes lines away from the left edge or the scrolling rows"
  origin          | "sets the scrolling rows in origin mode, or resets with that mode saved"
  screens         | "switches screens in an unusual way"
  half_character  | "changes half of a wide character"
  width           | "prints a joined, new or rare character"
  symbol          | "prints an arrow or a block from the line-drawing set"
  unfinished      | "leaves a sequence unfinished with a control character in it"
  broken_string   | "breaks off a device string"
  oversized       | "sends a very long sequence"
  rare            | "uses a control that some terminals lack"
}

// The codes from 0x80 to 0x9f, which some terminals ignore in UTF-8.
pub fn has_short_control(output: Whole) -> Bool {
  output.text.bytes.has(0xc2) and output.text.chars.any(c => Int(c) is 0x80..=0x9f)
}

const string_ends = ascii_set("\u{18}\u{1a}\u{1b}")

// In tmux, only ESC \ ends a string that starts with ESC P.
pub fn has_broken_string(output: Whole) -> Bool {
  output.text.split_text("\u{1b}P").list()[1..].any(rest => {
    end = rest.find_in(string_ends) else return true
    not rest[end..].starts_with("\u{1b}\\")
  })
}

// `screen` is as it was before the action.
pub fn of_action(screen: Screen, action: Action) -> Dispute? {
  match action {
    :print(glyph) if widths.is_disputed(glyph) => :width
    // In the set that draws lines, tmux has arrows and a block for these, and a VT100 has a blank.
    :print('+' | ',' | '-' | '.' | '0' | '_') if screen.cursor.charsets.draws() => :symbol
    :print(glyph) => of_print(screen, glyph)
    :escape("8") | :csi(Csi { marker: "", command: "u", .. }) if screen.has_switched => :screens
    :escape("c") if screen.covered is not none => :screens
    :escape("c") if screen.saved.is_relative => :origin
    :control(0x08 | 0x0a..=0x0c) | :escape("D" | "M" | "H") if is_pending(screen) => :pending_wrap
    :control(0x08) if screen.cursor.column == 0 and screen.cursor.row > 0 => :left_edge
    :csi(csi) if is_oversized(csi) => :oversized
    :csi(csi) if csi.marker == "?" and csi.command is "h" | "l" =>
      csi.numbers().filter_map(number => of_mode(screen, number, csi.command == "h")).first()
    :csi(csi) => of_csi(screen, csi)
    else => none
  }
}

// tmux ignores a sequence that doesn't fit in its buffers.
fn is_oversized(csi: Csi) -> Bool {
  csi.parameters.size >= 64
    or csi.parameters.split(';').count() >= 24
    or csi.parameters.split(';').any(number => number.size >= 10 and not number.has(':'))
}

fn is_past_edge(screen: Screen) -> Bool { screen.cursor.column == screen.size.columns }
fn is_pending(screen: Screen) -> Bool { is_past_edge(screen) and screen.settings.is_on(:wrap) }

fn of_mode(screen: Screen, number: Int, is_on: Bool) -> Dispute? {
  match number {
    7 if is_past_edge(screen) and is_on != screen.settings.is_on(:wrap) => :pending_wrap
    1049 if is_past_edge(screen) => :pending_wrap
    1049 if not switches_plainly(screen, is_on) => :screens
    47 | 1047 => :screens
    1048 => :rare
    else => none
  }
}

// Terminals agree on entering and leaving by turns, if all that leaving has to bring back is the
// cursor's place and its pen.
fn switches_plainly(screen: Screen, enters: Bool) -> Bool {
  covered = screen.covered else return enters
  not enters
    and covered.saved.charsets == screen.cursor.charsets
    and covered.saved.is_relative == screen.cursor.is_relative
}

fn of_print(screen: Screen, glyph: Char) -> Dispute? {
  Cursor { row, column, pen, .. } = screen.cursor
  width = unicode.char_width(glyph)
  wraps = screen.settings.is_on(:wrap)
  if width == 0 {
    return if is_past_edge(screen) and not wraps { :right_edge } else { none }
  }

  if column + width <= screen.size.columns { return of_overprint(screen, row, column, width) }
  if screen.settings.is_on(:insert) or (width == 2 and not wraps) { return :right_edge }
  if not wraps { return of_overprint(screen, row, screen.column(), width) }
  if row == screen.bottom - 1 {
    return if pen.background is :usual { none } else { :colored_scroll }
  }

  of_overprint(screen, min(row + 1, screen.size.rows - 1), 0, width)
}

// Printing over the left half of a wide character is common, and differs only in the color that's
// left in the right half.
fn of_overprint(screen: Screen, row: Size, column: Size, width: Size) -> Dispute? {
  line = screen.rows[row]
  last = column + width - 1
  is_disputed = parts(line, column)
    or if screen.settings.is_on(:insert) {
      parts(line, screen.size.columns - width)
    } else {
      parts(line, last + 1) and line.cell(last).pen.background is not :usual
    }

  if is_disputed { :half_character } else { none }
}

// Whether a wide character lies across the left edge of this column.
fn parts(line: Row, column: Int) -> Bool { column > 0 and line.cell(column).width == 0 }

fn of_csi(screen: Screen, csi: Csi) -> Dispute? {
  if csi.marker == "?" and csi.command is "J" | "K" { return :rare }
  if csi.marker != "" { return none }
  Cursor { row, is_relative, .. } = screen.cursor
  column = if is_pending(screen) { screen.cursor.column } else { screen.column() }
  line = screen.rows[row]
  room = screen.size.columns - column
  match csi.command {
    "D" | "d" | "@" | "P" | "X" if is_pending(screen) => :pending_wrap
    "g" if csi.number(0) == 0 and is_pending(screen) => :pending_wrap
    // This could bring an accent under the cursor, where a bridge has to print it with wrapping
    // off.
    "S" | "T" if is_past_edge(screen) and not screen.settings.is_on(:wrap) => :pending_wrap
    "b" if csi.count() > room => :right_edge
    "b" if screen.repeatable is none => :rare
    "b" if screen.repeatable is some(last) and Int(last) > 0x7f => :rare
    "b" => of_overprint(screen, row, column, csi.count())
    // tmux blanks only as many cells as it moves.
    "@" if room > 1 and csi.count() > room - csi.count() => :right_edge
    "@" if parts(line, column) or parts(line, screen.size.columns - csi.count()) => :half_character
    "P" | "X" if parts(line, column) or parts(line, column + csi.count()) => :half_character
    "J" | "K" if csi.number(0) <= 1 and parts(line, column + csi.number(0)) => :half_character
    "L" | "M" if column > 0 or not (screen.top <= row < screen.bottom) => :line_edit
    "r" if is_relative => :origin
    // tmux takes a last row of 0 for the first.
    "r" if csi.numbers().get(1) == 0 and not csi.parameters.ends_with(";") => :rare
    "h" if csi.numbers().has(20) => :rare
    "I" | "a" | "e" | "!p" => :rare
    else => none
  }
}

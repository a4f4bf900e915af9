// Tells when two moments have the same picture. A take has too many screens to keep or to compare
// in pairs, so a search goes by fingerprints, and then compares the screens that it has chosen.
import splitmix { mix }
import xxh
import ./cast { Cast, Point }
import ./jumps
import ./pen { Color, Pen }
import ./player { Player, screen_at }
import ./rows { Cell, Row }
import ./screen { Screen }

// A join between the two would say "nothing changes", and the cursor shows in both or neither.
pub spec fn are_alike(a: Screen, b: Screen) -> Bool {
  opaque

  jumps.states(jumps.Jump {}, jumps.difference(a, b))
    and a.settings.is_on(:show_cursor) == b.settings.is_on(:show_cursor)
}

// Whether a take has this picture when so many of its events have happened.
pub spec fn shows(recording: Cast, index: Int, picture: Screen) -> Bool {
  screen_at(recording, index) is some(screen) and are_alike(picture, screen)
}

pub fn is_same(a: Screen, b: Screen) -> Bool {
  claim result == are_alike(a, b)

  jumps.cursor_offset(a) == jumps.cursor_offset(b) and not jumps.measure(a, b).is_noticeable(0)
}

// What a search keeps of a screen.
pub data Frame {
  // It's equal for the same picture, and all but certainly not for another.
  picture: u64,
  // Likewise, for which row the cursor is in and all that's outside it. It's none if that's hidden.
  surroundings: u64?,
  has_text: Bool,
}

fn mixed(fingerprint: u64, number: u64) -> u64 { mix(fingerprint +% splitmix.increment) ^ number }

fn with_color(fingerprint: u64, color: Color) -> u64 {
  number: Int = match color {
    :usual => 0
    :basic(index) => 0x100 + Int(index)
    :indexed(index) => 0x200 + Int(index)
    :rgb(red, green, blue) => (1 << 24) | (Int(red) << 16) | (Int(green) << 8) | Int(blue)
  }

  mixed(fingerprint, u64(number))
}

fn with_pen(fingerprint: u64, pen: Pen) -> u64 {
  var styles = Int(pen.underline)
  for is_on in [
    pen.bold,
    pen.dim,
    pen.italic,
    pen.blink,
    pen.reverse,
    pen.hidden,
    pen.strike,
    pen.overline,
  ] {
    styles = styles * 2 + if is_on { 1 } else { 0 }
  }

  colored = with_color(with_color(fingerprint, pen.foreground), pen.background)
  mixed(with_color(colored, pen.underline_color), u64(styles))
}

// The size and the color scheme.
fn fingerprint_of_setup(screen: Screen) -> u64 {
  is_reversed = screen.settings.is_on(:reverse_video)
  var fingerprint = xxh.xxh64("{screen.size} {is_reversed}")
  for index, color in screen.settings.palette {
    if not color.is_empty() {
      fingerprint = xxh.xxh64(color, mixed(fingerprint, u64(index)))
    }
  }

  fingerprint
}

// Leaves out the cells that show nothing, so it's 0 for a row that looks empty.
fn fingerprint_of_row(row: Row) -> u64 {
  var fingerprint: u64 = 0, pen = Pen {}
  for column in 0..row.cells.size {
    cell = jumps.look(row, column)
    if cell == Cell {} { continue }
    if cell.pen != pen { fingerprint = with_pen(fingerprint, cell.pen) }
    pen = cell.pen
    fingerprint = mixed(fingerprint, u64((column << 32) | (Int(cell.glyph) << 8) | Int(cell.width)))
    if not cell.marks.is_empty() { fingerprint = xxh.xxh64(cell.marks, fingerprint) }
  }

  fingerprint
}

fn is_text(cell: Cell) -> Bool {
  not cell.pen.hidden and (cell.glyph != ' ' or not cell.marks.is_empty())
}

fn frame_of(screen: Screen) -> Frame {
  var outside = fingerprint_of_setup(screen), inside: u64 = 0
  cursor = jumps.cursor_offset(screen)
  for number, row in screen.rows {
    fingerprint = fingerprint_of_row(row)
    if cursor is not none and number == screen.cursor.row {
      inside = mixed(fingerprint, u64(screen.column()))
      outside = mixed(outside, u64(number))
    } else if fingerprint != 0 {
      outside = mixed(mixed(outside, u64(number)), fingerprint)
    }
  }

  Frame {
    picture: mixed(outside, inside),
    surroundings: if cursor is none { none } else { outside },
    has_text: screen.rows.any(row => row.cells.any(is_text)),
  }
}

// Returns the frame at `from`, and then the one after each event up to `to`.
pub fn frames(edit source: Player, from: Point, to: Point) -> List<Frame> {
  claim identical(source.cast, old source.cast)

  source.seek(from.index)
  var screen = copy source.screen, found: List<Frame> = [frame_of(screen)]
  for event in source.cast.events[from.index..to.index] {
    player.apply(edit screen, event.change)
    found.push(frame_of(screen))
  }

  found
}

// Looks for text as a viewer would: on the screen, whatever sequences drew it there.
import unicode
import ./cast { Extent }
import ./rows { Cell, Row }
import ./screen { Screen }

// A row and a column.
type Spot = (Size, Size)

// Text to look for, laid out in cells.
pub type Needle {
  pub readonly text: Text,
  cells: List<Cell>,
  // The first cell that isn't a space.
  first: Size,
}

// Returns none if the text has nothing to see, or has a control character, which no screen shows.
pub fn Needle.of(text: Str) -> Needle? {
  if text.has_controls() { return none }
  var cells = List<Cell>()
  for c in text.chars {
    width = unicode.char_width(c)
    if width > 0 {
      cells.push(Cell { glyph: c, width: u8(width) })
    } else {
      if cells.is_empty() { return none }
      cells[cells.size - 1].marks.push_char(c)
    }
  }

  first = try cells.find_where(cell => cell.glyph != ' ')
  Needle { text, cells, first }
}

// The cell may have more marks, so that ❤ is found where it's drawn as an emoji.
fn shows(cell: Cell, wanted: Cell) -> Bool {
  if cell.pen.hidden { return wanted.glyph == ' ' }
  cell.glyph == wanted.glyph and cell.width > 0 and cell.marks.starts_with(wanted.marks)
}

// A position counts cells in reading order. Beyond the screen's ends there are only spaces.
fn shows_at(lines: [Row], columns: Extent, position: Int, wanted: Cell) -> Bool {
  if not (0 <= position < lines.size * columns) { return wanted.glyph == ' ' }
  shows(lines[position / columns].cell(position % columns), wanted)
}

// Returns the row and column of each character but the spaces, if the needle's first such character
// is here. The rows are read as one long line, so that text which has wrapped is found.
fn Needle.spots_at(self, lines: [Row], columns: Extent, row: Size, column: Size) -> List<Spot>? {
  var position = row * columns + column - @first, spots = List<Spot>()
  for wanted in @cells {
    // A wide character that doesn't fit in a row goes to the next, and leaves a blank.
    if wanted.width == 2 and position % columns == columns - 1 {
      if not shows_at(lines, columns, position, Cell {}) { return none }
      position += 1
    }

    if not shows_at(lines, columns, position, wanted) { return none }
    if wanted.glyph != ' ' { spots.push((position / columns, position % columns)) }
    position += Int(wanted.width)
  }

  spots
}

// Returns the spots of each copy of the needle in these rows.
fn Needle.copies(self, lines: [Row], columns: Extent) -> List<List<Spot>> {
  glyph = @cells[@first].glyph
  var found = List<List<Spot>>()
  for number, row in lines {
    for column, cell in row.cells {
      if cell.glyph == glyph and @spots_at(lines, columns, number, column) is some(spots) {
        found.push(spots)
      }
    }
  }

  found
}

pub fn Needle.is_on(self, screen: Screen) -> Bool {
  not @copies(screen.rows, screen.size.columns).is_empty()
}

// Returns whether the needle has been drawn since this was last called. It leaves a mark on the
// cells that show it, which scrolls with them, so an old prompt is never taken for a new one.
pub fn Needle.is_newly_on(self, edit screen: Screen) -> Bool {
  copies = @copies(screen.rows, screen.size.columns)
  has_new = copies.any(spots => is_new(screen, spots))
  for spots in copies {
    for (row, column) in spots { screen.mark_seen(row, column) }
  }

  has_new
}

// A copy that's printed over itself may arrive in several pieces, so only its end counts.
fn is_new(screen: Screen, spots: [Spot]) -> Bool {
  sightings = spots.map(((row, column)) => screen.rows[row].cell(column).sighting)
  sightings.has(:unseen) or sightings.last() == :redrawn
}

// Marks the copies behind a full-screen program, since uncovering them doesn't draw them. Returns
// whether there are any.
pub fn Needle.mark_covered(self, edit screen: Screen) -> Bool {
  main = screen.covered else return false
  copies = @copies(main.rows, screen.size.columns)
  for spots in copies {
    for (row, column) in spots { screen.mark_covered_seen(row, column) }
  }

  not copies.is_empty()
}

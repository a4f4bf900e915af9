// Looks for text as a viewer would: on the screen, whatever sequences drew it there.
import unicode
import ./rows { Cell }
import ./screen { Screen }

// Text to look for, laid out in cells.
pub type Needle {
  pub readonly text: Text,
  cells: List<Cell>,
  // The first cell that isn't a space.
  first: Size,
}

// Returns none if the text has nothing to see, or has a control character, which no screen shows.
pub fn Needle.of(text: Str) -> Needle? {
  if text.has_controls() { return none }
  var cells = List<Cell>()
  for c in text.chars {
    width = unicode.char_width(c)
    if width > 0 {
      cells.push(Cell { glyph: c, width: u8(width) })
    } else {
      if cells.is_empty() { return none }
      cells[cells.size - 1].marks.push_char(c)
    }
  }

  first = try cells.find_where(cell => cell.glyph != ' ')
  Needle { text, cells, first }
}

// The cell may have more marks, so that ❤ is found where it's drawn as an emoji.
fn shows(cell: Cell, wanted: Cell) -> Bool {
  if cell.pen.hidden { return wanted.glyph == ' ' }
  cell.glyph == wanted.glyph and cell.width > 0 and cell.marks.starts_with(wanted.marks)
}

// Returns the row and column of each character but the spaces, if the needle's first such character
// is here. The rows are read as one long line, so that text which has wrapped is found.
fn Needle.spots_at(self, screen: Screen, row: Size, column: Size) -> List<(Size, Size)>? {
  columns = screen.size.columns
  var position = row * columns + column - @first, spots = List<(Size, Size)>()
  for wanted in @cells {
    // A wide character that doesn't fit in a row goes to the next.
    if wanted.width == 2 and position % columns == columns - 1 { position += 1 }
    if 0 <= position < screen.size.rows * columns {
      if not shows(screen.rows[position / columns].cell(position % columns), wanted) { return none }
      if wanted.glyph != ' ' { spots.push((position / columns, position % columns)) }
    } else if wanted.glyph != ' ' {
      return none
    }

    position += Int(wanted.width)
  }

  spots
}

// Returns the spots of every place where the screen shows the needle.
fn Needle.spots(self, screen: Screen) -> List<(Size, Size)> {
  glyph = @cells[@first].glyph
  var found = List<(Size, Size)>()
  for number, row in screen.rows {
    for column, cell in row.cells {
      if cell.glyph == glyph and @spots_at(screen, number, column) is some(spots) {
        found.extend(spots)
      }
    }
  }

  found
}

pub fn Needle.is_on(self, screen: Screen) -> Bool { not @spots(screen).is_empty() }

// Returns whether the needle has been drawn since this was last called. It leaves a mark on the
// cells that show it, which scrolls with them, so an old prompt is never taken for a new one.
pub fn Needle.is_newly_on(self, edit screen: Screen) -> Bool {
  fresh = @spots(screen).filter(((row, column)) => not screen.rows[row].cell(column).is_seen)
  for (row, column) in fresh { screen.mark_seen(row, column) }
  not fresh.is_empty()
}

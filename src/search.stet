// Looks for text as a viewer would: on the screen, whatever sequences drew it there.
import unicode
import ./cast { Change, Event, Extent }
import ./player
import ./rows { Cell, Row }
import ./screen { Layer, Screen }
import ./sightings

// A row and a column.
type Spot = (Size, Size)

// Text to look for, laid out in cells.
pub type Needle {
  pub readonly text: Text,
  cells: List<Cell>,
  // The first cell that isn't a space.
  first: Size,
}

// Returns none if the text has nothing to see, or has a control character, which no screen shows.
pub fn Needle.of(text: Str) -> Needle? {
  if text.has_controls() { return none }
  var cells = List<Cell>()
  for c in text.chars {
    width = unicode.char_width(c)
    if width > 0 {
      cells.push(Cell { glyph: c, width: u8(width) })
    } else {
      if cells.is_empty() { return none }
      cells[cells.size - 1].marks.push_char(c)
    }
  }

  first = try cells.find_where(cell => cell.glyph != ' ')
  Needle { text, cells, first }
}

// The cell may have more marks, so that ❤ is found where it's drawn as an emoji.
fn shows(cell: Cell, wanted: Cell) -> Bool {
  if cell.pen.hidden { return wanted.glyph == ' ' }
  cell.glyph == wanted.glyph and cell.width > 0 and cell.marks.starts_with(wanted.marks)
}

// A position counts cells in reading order. Beyond the screen's ends there are only spaces.
fn shows_at(lines: [Row], columns: Extent, position: Int, wanted: Cell) -> Bool {
  if not (0 <= position < lines.size * columns) { return wanted.glyph == ' ' }
  shows(lines[position / columns].cell(position % columns), wanted)
}

// Returns the row and column of each character but the spaces, if the needle's first such character
// is here. The rows are read as one long line, so that text which has wrapped is found.
fn Needle.spots_at(self, lines: [Row], columns: Extent, row: Size, column: Size) -> List<Spot>? {
  var position = row * columns + column - @first, spots = List<Spot>()
  for wanted in @cells {
    // A wide character that doesn't fit in a row goes to the next, and leaves a blank.
    if wanted.width == 2 and position % columns == columns - 1 {
      if not shows_at(lines, columns, position, Cell {}) { return none }
      position += 1
    }

    if not shows_at(lines, columns, position, wanted) { return none }
    if wanted.glyph != ' ' { spots.push((position / columns, position % columns)) }
    position += Int(wanted.width)
  }

  spots
}

// The spots of each copy of a needle, and where those that have gone since the last look started.
data Survey { copies: List<List<Spot>> = [], lost: List<Spot> = [] }

fn Needle.survey(self, screen: Screen, layer: Layer) -> Survey {
  glyph = @cells[@first].glyph
  lines = screen.rows_in(layer)
  var found = Survey {}
  for number, row in lines {
    for column, cell in row.cells {
      if cell.glyph != glyph { continue }
      if @spots_at(lines, screen.size.columns, number, column) is some(spots) {
        found.copies.push(spots)
      } else if cell.sighting.starts_copy {
        found.lost.push((number, column))
      }
    }
  }

  found
}

fn Survey.mark_starts(self, edit screen: Screen, layer: Layer) {
  for (row, column) in @lost { screen.sighting(layer, row, column).starts_copy = false }
  for spots in @copies {
    screen.sighting(layer, spots[0].0, spots[0].1).starts_copy = true
  }
}

fn Survey.mark_seen(self, edit screen: Screen, layer: Layer) {
  @mark_starts(edit screen, layer)
  for spots in @copies {
    for (row, column) in spots { screen.sighting(layer, row, column).state = :seen }
  }
}

pub fn Needle.is_on(self, screen: Screen, layer: Layer = :shown) -> Bool {
  not @survey(screen, layer).copies.is_empty()
}

// Returns whether the needle has been drawn since this was last called.
pub fn Needle.is_newly_on(self, edit screen: Screen) -> Bool {
  found = @survey(screen, :shown)
  has_new = found.copies.any(spots => is_new(screen.rows, spots))
  found.mark_seen(edit screen, :shown)
  has_new
}

fn is_new(lines: [Row], spots: [Spot]) -> Bool {
  sightings.is_new(spots.map(((row, column)) => lines[row].cell(column).sighting))
}

// Marks the copies behind a full-screen program, since uncovering them doesn't draw them. Returns
// whether there are any.
pub fn Needle.mark_covered(self, edit screen: Screen) -> Bool {
  found = @survey(screen, :covered)
  found.mark_seen(edit screen, :covered)
  not found.copies.is_empty()
}

// Applies a change to a screen whose copies are marked, and returns whether it draws the needle.
pub fn Needle.is_drawn_by(self, change: Change, edit screen: Screen) -> Bool {
  may_change_main = screen.covered is none or player.reaches_behind(change)
  player.apply(edit screen, change)

  // The same piece may have broken a copy and then covered it.
  if may_change_main { @survey(screen, :covered).mark_starts(edit screen, :covered) }
  @is_newly_on(edit screen)
}

// Likewise for a bridge, which prints much that was there already. So this goes by where the copies
// are before and after it.
pub fn Needle.is_brought_by(self, bridge: [Event], edit screen: Screen) -> Bool {
  var known = Set.of(@survey(screen, :shown).copies)
  covered = @survey(screen, :covered).copies
  unseen = Set.of(covered.filter(spots => is_new(screen.rows_in(:covered), spots)))
  covered_texts = screen.rows_in(:covered).map(row => row.text())
  for event in bridge { player.apply(edit screen, event.change) }

  // A row that it uncovers just as it was isn't drawn.
  if screen.covered is none {
    known.extend(covered.filter(spots => {
      not unseen.has(spots)
        and spots.all(((row, _)) => screen.rows.get(row)?.text() == covered_texts[row])
    }))
  }

  // Nor is what it puts behind a full-screen program, when that's uncovered later.
  var behind = @survey(screen, :covered)
  behind.copies.retain(spots => not unseen.has(spots))
  behind.mark_seen(edit screen, :covered)

  found = @survey(screen, :shown)
  found.mark_seen(edit screen, :shown)
  found.copies.any(spots => not known.has(spots))
}

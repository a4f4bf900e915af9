// One row of a screen.
import ./pen { Color, Pen }
import ./sightings { Sighting }

pub data Cell {
  glyph: Char = ' ',
  marks: Text = "",  // accents and joiners, which take no room of their own
  width: u8 = 1,     // A wide character has 2, and the cell that it spills into has 0.
  pen: Pen = Pen {},
  link: Text = "",                   // the parameters and address of a hyperlink
  sighting: Sighting = Sighting {},  // what a search for text knows of the cell
}

const blank = Cell {}

// What erasing leaves behind.
fn erased(background: Color) -> Cell { Cell { pen: Pen { background } } }

// The blank cells at the end of a row aren't stored, so rows that look alike are equal, and a large
// screen takes no more memory than what's on it. No operation leaves half of a wide character.
pub type Row { pub readonly cells: List<Cell> }

pub fn Row.new() -> Row { Row { cells: [] } }

pub fn Row.cell(self, column: Size) -> read Cell { @cells.get(column) else blank }

// Returns the column where the character that covers this one starts.
pub fn Row.start_of(self, column: Size) -> Size {
  if @cell(column).width == 0 { column - 1 } else { column }
}

fn Row.trim(edit self) {
  while @cells.last() is some(cell) and cell == blank { _ = @cells.pop() }
}

// Erases a wide character that lies across the left edge of this column.
fn Row.part_at(edit self, column: Size) {
  if @cell(column).width != 0 { return }
  @cells[column - 1] = erased(@cells[column - 1].pen.background)
  @cells[column] = @cells[column - 1]
}

pub fn Row.put(edit self, column: Size, take cell: Cell) {
  end = column + Int(cell.width)
  if column >= @cells.size and cell == blank { return }

  // Most output adds to the end of a row.
  if column == @cells.size and cell.width == 1 { return @cells.push(cell) }

  @part_at(column)
  @part_at(end)
  @cells.grow_to(end, blank)
  if cell.width == 2 { @cells[column + 1] = Cell { width: 0 } }
  earlier = @cells[column].sighting
  if earlier.was_seen() and @cells[column].glyph == cell.glyph {
    cell.sighting = earlier.reprinted()
  }

  @cells[column] = cell
  @trim()
}

pub fn Row.add_mark(edit self, column: Size, mark: Char) {
  @cells.grow_to(column + 1, blank)
  @cells[@start_of(column)].marks.push_char(mark)
}

pub fn Row.sighting(self, column: Size) -> edit Sighting { @cells[column].sighting }

pub fn Row.erase(edit self, from: Size, to: Size, background: Color) {
  if from >= to { return }
  @part_at(from)
  @part_at(to)
  if background is not :usual { @cells.grow_to(to, blank) }
  for column in from..min(to, @cells.size) { @cells[column] = erased(background) }
  @trim()
}

// Drops whatever doesn't fit in this many columns.
pub fn Row.crop(edit self, columns: Size) {
  @part_at(columns)
  @cells.truncate(columns)
  @trim()
}

// Pushes the cells from `at` on to the right, in a row that has this many columns.
pub fn Row.insert(edit self, at: Size, count: Size, columns: Size, background: Color) {
  @part_at(at)
  @cells.grow_to(at, blank)
  moved = @cells.split_off(at)
  @cells.grow_by(min(count, columns - at), erased(background))
  @cells.append(moved)
  @crop(columns)
}

// Pulls the cells after the deleted ones to the left, in a row that has this many columns.
pub fn Row.delete(edit self, at: Size, count: Size, columns: Size, background: Color) {
  end = min(at + count, columns)
  @part_at(at)
  @part_at(end)
  @cells.remove_range(min(at, @cells.size), min(end, @cells.size))
  @trim()
  @erase(columns - (end - at), columns, background)
}

// Returns the characters that a viewer can read.
pub fn Row.text(self) -> Text {
  var text = ""
  for cell in @cells {
    if cell.pen.hidden {
      text.add(" ".repeat(Int(cell.width)))
    } else if cell.width > 0 {
      text.push_char(cell.glyph)
      text.add(cell.marks)
    }
  }

  text
}

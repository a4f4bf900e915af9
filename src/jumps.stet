// Measures how much the picture changes at a join, and decides whether a viewer would notice.
part proofs/jumps

import ./pen { Pen }
import ./rows { Cell, Row }
import ./screen { Screen }

// About what a few keystrokes do.
pub const usual_tolerance = 3

pub data Jump {
  // How many cells look different, and the rows that have them, counting from 1.
  cells: Size = 0,
  rows: List<Int> = [],
  // How many cells away the cursor lands, in reading order. It's 0 unless it shows on both sides.
  cursor_distance: Size = 0,
  is_resized: Bool = false,
  is_recolored: Bool = false,
}

// Leaves out what can't be seen, such as the color of a space or the address of a link.
pub fn look(row: Row, column: Size) -> Cell {
  // The cell that a wide character spills into shows that character too.
  width = row.cell(column).width
  cell = row.cell(if width == 0 and column > 0 { column - 1 } else { column })
  pen = cell.pen
  has_line = pen.underline is not :no_line or pen.strike or pen.overline
  has_ink = not pen.hidden and (cell.glyph != ' ' or not cell.marks.is_empty() or has_line)
  if has_ink {
    return Cell { glyph: cell.glyph, marks: cell.marks, width, pen }
  }

  if pen.reverse {
    return Cell { pen: Pen { reverse: true, foreground: pen.foreground } }
  }

  Cell { pen: Pen { background: pen.background } }
}

fn changed_cells(before: Row, after: Row) -> Size {
  claim result == unlike_cells(before, after)

  var count = 0
  for column in 0..max(before.cells.size, after.cells.size) {
    if look(before, column) != look(after, column) { count += 1 }
  }

  count
}

pub fn cursor_offset(screen: Screen) -> Int? {
  if not screen.settings.is_on(:show_cursor) { return none }
  screen.cursor.row * screen.size.columns + screen.column()
}

// What a column shows. The right half of a wide character has that character, and a width of 0.
pub spec fn shown(row: Row, column: Int) -> Cell {
  cell = row.cells.get(column) else Cell {}
  if cell.width == 0 and row.cells.get(column - 1) is some(left) {
    Cell { ..left, width: 0 }
  } else {
    cell
  }
}

pub spec fn is_blank(cell: Cell) -> Bool {
  pen = cell.pen
  pen.hidden
    or (cell.glyph == ' '
      and cell.marks == ""
      and pen.underline is :no_line
      and not pen.strike
      and not pen.overline)
}

// All that can be seen of a blank cell is the color that fills it.
pub spec fn look_alike(a: Cell, b: Cell) -> Bool {
  if not (is_blank(a) and is_blank(b)) {
    a.glyph == b.glyph and a.marks == b.marks and a.width == b.width and a.pen == b.pen
  } else if a.pen.reverse {
    b.pen.reverse and a.pen.foreground == b.pen.foreground
  } else {
    not b.pen.reverse and a.pen.background == b.pen.background
  }
}

pub spec fn unlike_cells(a: Row, b: Row) -> Int {
  range_list(0, max(a.cells.size, b.cells.size))
    .count(column => not look_alike(shown(a, column), shown(b, column)))
}

pub spec fn unlike_in_row(before: Screen, after: Screen, number: Int) -> Int {
  if before.rows.get(number) is some(a) and after.rows.get(number) is some(b) {
    unlike_cells(a, b)
  } else {
    0
  }
}

pub spec fn unlike_on_screen(before: Screen, after: Screen) -> Int {
  range_list(0, before.rows.size).sum(at => unlike_in_row(before, after, at))
}

pub spec fn cursor_travel(before: Screen, after: Screen) -> Int {
  if not (before.settings.is_on(:show_cursor) and after.settings.is_on(:show_cursor)) { return 0 }
  last = before.size.columns - 1
  down = after.cursor.row - before.cursor.row
  (
    down * before.size.columns + min(after.cursor.column, last) - min(before.cursor.column, last)
  ).abs()
}

pub spec data Difference { cells: Int, cursor_distance: Int, is_resized: Bool, is_recolored: Bool }

pub spec fn difference(before: Screen, after: Screen) -> Difference {
  if before.size != after.size {
    return Difference { cells: 0, cursor_distance: 0, is_resized: true, is_recolored: false }
  }

  keeps_colors = before.settings.palette == after.settings.palette
    and before.settings.is_on(:reverse_video) == after.settings.is_on(:reverse_video)

  Difference {
    cells: unlike_on_screen(before, after),
    cursor_distance: cursor_travel(before, after),
    is_resized: false,
    is_recolored: not keeps_colors,
  }
}

pub spec fn states(jump: Jump, found: Difference) -> Bool {
  jump.cells == found.cells
    and jump.cursor_distance == found.cursor_distance
    and jump.is_resized == found.is_resized
    and jump.is_recolored == found.is_recolored
}

pub fn measure(before: Screen, after: Screen) -> Jump {
  claim states(result, difference(before, after))

  if before.size != after.size { return Jump { is_resized: true } }
  var jump = Jump {
    is_recolored: before.settings.palette != after.settings.palette
      or before.settings.is_on(:reverse_video) != after.settings.is_on(:reverse_video),
  }

  for number, row in before.rows {
    invariant jump.cells == range_list(0, number).sum(at => unlike_in_row(before, after, at))

    count = changed_cells(row, after.rows[number])
    jump.cells += count
    if count > 0 { jump.rows.push(number + 1) }
  }

  if cursor_offset(before) is some(from) and cursor_offset(after) is some(to) {
    jump.cursor_distance = (to - from).abs()
  }

  jump
}

// Adds a jump that happens at the same instant. A cell that both change counts twice, and the rows
// are left as they are.
pub fn Jump.add(edit self, other: Jump) {
  @cells += other.cells
  @cursor_distance += other.cursor_distance
  @is_resized = @is_resized or other.is_resized
  @is_recolored = @is_recolored or other.is_recolored
}

pub fn Jump.is_noticeable(self, tolerance: Size) -> Bool {
  claim result
    == not (max(@cells, @cursor_distance) <= tolerance and not @is_resized and not @is_recolored)

  @is_resized or @is_recolored or @cells > tolerance or @cursor_distance > tolerance
}

pub fn Jump.description(self) -> Text {
  var parts = List<Text>()
  if @is_resized { parts.push("the size changes") }
  if @is_recolored { parts.push("the color scheme changes") }
  if @rows.first() is some(first) and @rows.last() is some(last) {
    rows = if first == last { "row {first}" } else { "rows {first}-{last}" }
    parts.push("{@cells.with_noun("cell changes", "cells change")} in {rows}")
  }

  if @cursor_distance > 0 {
    parts.push("the cursor moves {@cursor_distance.with_noun("cell", "cells")}")
  }

  if parts.is_empty() { "nothing changes" } else { parts.join(", ") }
}

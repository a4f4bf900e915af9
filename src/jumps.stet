// Measures how much the picture changes at a join, and decides whether a viewer would notice.
import ./pen { Pen }
import ./rows { Cell, Row }
import ./screen { Screen }

// About what a few keystrokes do.
pub const usual_tolerance = 3

pub data Jump {
  // How many cells look different, and the rows that have them, counting from 1.
  cells: Size = 0,
  rows: List<Int> = [],
  // How many cells away the cursor lands, in reading order. It's 0 unless it shows on both sides.
  cursor_distance: Size = 0,
  is_resized: Bool = false,
  is_recolored: Bool = false,
}

// Leaves out what can't be seen, such as the color of a space or the address of a link.
fn look(cell: Cell) -> Cell {
  pen = cell.pen
  has_line = pen.underline is not :no_line or pen.strike or pen.overline
  has_ink = not pen.hidden and (cell.glyph != ' ' or not cell.marks.is_empty() or has_line)
  if has_ink { return Cell { ..cell, link: "" } }
  if pen.reverse {
    return Cell { pen: Pen { reverse: true, foreground: pen.foreground } }
  }

  Cell { pen: Pen { background: pen.background } }
}

fn changed_cells(before: Row, after: Row) -> Size {
  var count = 0
  for column in 0..max(before.cells.size, after.cells.size) {
    if look(before.cell(column)) != look(after.cell(column)) { count += 1 }
  }

  count
}

fn cursor_offset(screen: Screen) -> Int? {
  if not screen.settings.is_on(:show_cursor) { return none }
  screen.cursor.row * screen.size.columns + screen.column()
}

pub fn measure(before: Screen, after: Screen) -> Jump {
  if before.size != after.size { return Jump { is_resized: true } }
  var jump = Jump {
    is_recolored: before.settings.palette != after.settings.palette
      or before.settings.is_on(:reverse_video) != after.settings.is_on(:reverse_video),
  }

  for number, row in before.rows {
    count = changed_cells(row, after.rows[number])
    jump.cells += count
    if count > 0 { jump.rows.push(number + 1) }
  }

  if cursor_offset(before) is some(from) and cursor_offset(after) is some(to) {
    jump.cursor_distance = (to - from).abs()
  }

  jump
}

pub fn Jump.is_noticeable(self, tolerance: Size) -> Bool {
  @is_resized or @is_recolored or @cells > tolerance or @cursor_distance > tolerance
}

pub fn Jump.description(self) -> Text {
  var parts = List<Text>()
  if @is_resized { parts.push("the size changes") }
  if @is_recolored { parts.push("the color scheme changes") }
  if @rows.first() is some(first) and @rows.last() is some(last) {
    rows = if first == last { "row {first}" } else { "rows {first}-{last}" }
    parts.push("{@cells.with_noun("cell changes", "cells change")} in {rows}")
  }

  if @cursor_distance > 0 {
    parts.push("the cursor moves {@cursor_distance.with_noun("cell", "cells")}")
  }

  if parts.is_empty() { "nothing changes" } else { parts.join(", ") }
}

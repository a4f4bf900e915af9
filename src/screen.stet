// A terminal emulator. A Screen holds all that decides how later output is drawn, and nothing else,
// so two that are equal stay equal whatever is printed on them.
part controls

import unicode
import ./cast { Dimensions }
import ./pen { Pen }
import ./rows { Cell, Row }
import ./sequences { Action, Csi, Whole }

// After a character is printed in the last column, `column` is one past it, and the next wraps.
pub data Cursor { row: Size = 0, column: Size = 0, pen: Pen = Pen {} }

pub type Screen {
  pub readonly size: Dimensions,
  pub readonly rows: List<Row>,
  pub readonly cursor: Cursor = Cursor {},
  // The rows from `top` up to but not including `bottom` are the ones that scroll.
  pub readonly top: Size = 0,
  pub readonly bottom: Size,
  pub readonly tab_stops: List<Bool>,
  // What ESC [ b would repeat. It's set only if printing it was the last thing to happen.
  pub readonly repeatable: Char? = none,
}

pub fn Screen.new(size: Dimensions) -> Screen {
  Screen {
    size,
    rows: List.filled(size.rows, Row.new()),
    bottom: size.rows,
    tab_stops: List.filled_by(size.columns, column => column % 8 == 0),
  }
}

pub fn Screen.feed(edit self, output: Whole) { output.each_action(action => @perform(action)) }

// Returns the characters that a viewer can read, with a line for each row up to the last in use.
pub fn Screen.text(self) -> Text {
  @rows.map(row => copy row.text().trim_end()).join("\n").trim_end()
}

fn Screen.print(edit self, glyph: Char) {
  width = unicode.char_width(glyph)
  if width == 0 {
    if @cursor.column > 0 { @rows[@cursor.row].add_mark(@cursor.column - 1, glyph) }
    return
  }

  if width > @size.columns { return }
  if @cursor.column + width > @size.columns {
    @cursor.column = 0
    @line_feed()
  }

  @rows[@cursor.row].put(@cursor.column, Cell { glyph, width: u8(width), pen: @cursor.pen })
  @cursor.column += width
  @repeatable = glyph
}

// The column that the cursor is shown in.
pub fn Screen.column(self) -> Size { min(@cursor.column, @size.columns - 1) }

// A terminal stops the cursor at the screen's edges.
fn Screen.move_to(edit self, row: Int, column: Int) {
  @cursor.row = row.clamp(0, @size.rows - 1)
  @cursor.column = column.clamp(0, @size.columns - 1)
}

fn Screen.move_to_column(edit self, column: Int) { @move_to(@cursor.row, column) }

// Moves up or down, but not out of the scrolling rows.
fn Screen.move_by_rows(edit self, count: Int) {
  highest = if @cursor.row >= @top { @top } else { 0 }
  lowest = if @cursor.row < @bottom { @bottom - 1 } else { @size.rows - 1 }
  @move_to((@cursor.row + count).clamp(highest, lowest), @column())
}

fn Screen.line_feed(edit self) {
  if @cursor.row == @bottom - 1 { @scroll_up(@top, 1) }
  @move_by_rows(1)
}

fn Screen.reverse_line_feed(edit self) {
  if @cursor.row == @top { @scroll_down(@top, 1) }
  @move_by_rows(-1)
}

fn Screen.tab_forward(edit self, count: Size) {
  var left = count
  while left > 0 and @cursor.column < @size.columns - 1 {
    @cursor.column += 1
    if @tab_stops[@cursor.column] { left -= 1 }
  }
}

fn Screen.tab_back(edit self, count: Size) {
  var left = count
  @cursor.column = @column()
  while left > 0 and @cursor.column > 0 {
    @cursor.column -= 1
    if @tab_stops[@cursor.column] { left -= 1 }
  }
}

fn Screen.erase(edit self, row: Size, from: Size, to: Size) {
  @rows[row].erase(from, min(to, @size.columns), @cursor.pen.background)
}

fn Screen.erase_rows(edit self, from: Size, to: Size) {
  for row in from..to { @erase(row, 0, @size.columns) }
}

// Moves the scrolling rows from `first` on upward, and leaves erased ones at the bottom.
fn Screen.scroll_up(edit self, first: Size, count: Size) {
  distance = min(count, @bottom - first)
  for row in first..@bottom - distance { @rows.swap(row, row + distance) }
  @erase_rows(@bottom - distance, @bottom)
}

fn Screen.scroll_down(edit self, first: Size, count: Size) {
  distance = min(count, @bottom - first)
  for row in reverse first..@bottom - distance { @rows.swap(row, row + distance) }
  @erase_rows(first, first + distance)
}

fn Screen.set_scrolling_rows(edit self, top: Size, bottom: Size) {
  if bottom - top < 2 { return }
  @top = top
  @bottom = bottom
  @move_to(0, 0)
}

// A terminal emulator. A Screen holds all that decides how later output is drawn, so two that are
// equal stay equal whatever is printed on them. Its cells also have room for the marks that a
// search for text leaves on a screen of its own, which src/sightings.stet explains.
part controls

import unicode
import ./cast { Dimensions }
import ./harmless
import ./modes { Mode, Settings }
import ./pen { Pen }
import ./rows { Cell, Row }
import ./sequences { Action, Csi, Whole }
import ./sightings { Sighting }

// Either of two character sets can be the one that turns letters into the lines of boxes.
pub data Charsets {
  first_draws: Bool = false,
  second_draws: Bool = false,
  uses_second: Bool = false,
}

// All that ESC 7 saves.
pub data Cursor {
  row: Size = 0,
  // After a character is printed in the last column, this is one past it, and the next one wraps.
  column: Size = 0,
  pen: Pen = Pen {},
  charsets: Charsets = Charsets {},
  // Whether positions count from the first scrolling row (origin mode).
  is_relative: Bool = false,
}

// What a full-screen program covered when it switched to the alternate screen. src/covers.stet says
// when a film can do without these rows.
pub data Covered { rows: List<Row>, saved: Cursor }

pub type Screen {
  pub readonly size: Dimensions,
  pub readonly rows: List<Row>,
  pub readonly cursor: Cursor = Cursor {},
  pub readonly saved: Cursor = Cursor {},
  // Whether the screen has been switched since the cursor was last saved. If so, terminals differ
  // over which cursor they have saved.
  pub readonly has_switched: Bool = false,
  pub readonly covered: Covered? = none,
  pub readonly link: Text = "",
  pub readonly settings: Settings = Settings.new(),
  // The rows from `top` up to but not including `bottom` are the ones that scroll.
  pub readonly top: Size = 0,
  pub readonly bottom: Size,
  pub readonly tab_stops: List<Bool>,
  // What ESC [ b would repeat. It's set only if printing it was the last thing to happen.
  pub readonly repeatable: Char? = none,
}

pub fn Screen.new(size: Dimensions) -> Screen {
  Screen {
    size,
    rows: List.filled(size.rows, Row.new()),
    bottom: size.rows,
    tab_stops: List.filled_by(size.columns, column => column % 8 == 0),
  }
}

// The covered rows are put aside for output that doesn't uncover them, so what it draws can't
// depend on them.
pub fn Screen.feed(edit self, output: Whole) {
  if @covered is none or uncovers(output) { return @perform_all(output) }
  aside = @swap_covered([])
  @perform_all(output)
  _ = @swap_covered(aside)
}

fn Screen.perform_all(edit self, output: Whole) {
  output.each_action(action => { _ = @perform(action) })
}

fn Screen.swap_covered(edit self, take rows: List<Row>) -> List<Row> {
  edit covered = @covered else panic("a full-screen program is running")
  replace(edit covered.rows, rows)
}

// This screen, with other covered rows if it has any.
pub fn Screen.covering(self, take rows: List<Row>) -> Screen {
  covered = @covered else return self
  Screen { ..self, covered: Covered { rows, saved: covered.saved } }
}

// All but the covered rows.
pub fn Screen.front(self) -> Screen {
  // Claims about a film compare fronts, so this mustn't leave out anything that a viewer sees.
  claim Screen { ..result, covered: @covered } == self

  @covering([])
}

// Returns the characters that a viewer can read, with a line for each row up to the last in use.
pub fn Screen.text(self) -> Text {
  @rows.map(row => copy row.text().trim_end()).join("\n").trim_end()
}

// The rows that show, or those that a full-screen program covers.
pub type Layer = shown | covered

// Returns none for the covered rows if no full-screen program is running.
pub fn Screen.rows_in(self, layer: Layer) -> [Row]? {
  if layer is :shown { return @rows }
  (try @covered).rows
}

pub fn Screen.sighting(self, layer: Layer, row: Size, column: Size) -> edit Sighting {
  if layer is :shown { return @rows[row].sighting(column) }
  edit covered = @covered else panic("a full-screen program is running")
  covered.rows[row].sighting(column)
}

// Crops or pads the screen as xterm does, without wrapping its lines again.
pub fn Screen.resize(edit self, size: Dimensions) {
  if size == @size { return }
  fit(edit @rows, edit @cursor, size)
  @saved.row = min(@saved.row, size.rows - 1)
  @saved.column = min(@saved.column, size.columns - 1)
  if edit @covered is some(covered) { fit(edit covered.rows, edit covered.saved, size) }
  @tab_stops = List.filled_by(size.columns, column => @tab_stops.get(column) else (column % 8 == 0))
  @size = size
  @top = 0
  @bottom = size.rows
  @repeatable = none
}

// Drops rows from the top only as far as it takes to keep the cursor's.
fn fit(edit rows: List<Row>, edit cursor: Cursor, size: Dimensions) {
  dropped = max(cursor.row + 1 - size.rows, 0)
  rows.remove_range(0, dropped)
  rows.truncate(size.rows)
  rows.grow_to(size.rows, Row.new())
  for edit row in rows { row.crop(size.columns) }
  cursor.row -= dropped
  cursor.column = min(cursor.column, size.columns - 1)
}

// What the characters from ` to ~ stand for in the set that draws lines.
const line_drawing: List<Char> = "◆▒␉␌␍␊°±␤␋┘┐┌└┼⎺⎻─⎼⎽├┤┴┬│≤≥π≠£·".char_list()

pub fn Charsets.draws(self) -> Bool {
  if @uses_second { @second_draws } else { @first_draws }
}

fn Charsets.translate(self, c: Char) -> Char {
  if @draws() and c is '`'..='~' { line_drawing[Int(c) - 0x60] } else { c }
}

fn Screen.print(edit self, c: Char) {
  width = unicode.char_width(c)
  if width == 0 {
    if @cursor.column > 0 { @rows[@cursor.row].add_mark(@cursor.column - 1, c) }
    return
  }

  if width > @size.columns { return }
  if @cursor.column + width > @size.columns {
    if @settings.is_on(:wrap) {
      @cursor.column = 0
      @line_feed()
    } else {
      @cursor.column = @size.columns - width
    }
  }

  edit row = @rows[@cursor.row]
  if @settings.is_on(:insert) { row.insert(@cursor.column, width, @size.columns, :usual) }
  glyph = @cursor.charsets.translate(c)
  row.put(@cursor.column, Cell { glyph, width: u8(width), pen: @cursor.pen, link: @link })
  @cursor.column += width
  @repeatable = c
}

// The column that the cursor is shown in.
pub fn Screen.column(self) -> Size { min(@cursor.column, @size.columns - 1) }

// A terminal stops the cursor at the screen's edges.
fn Screen.move_to(edit self, row: Int, column: Int) {
  @cursor.row = if @cursor.is_relative {
    row.clamp(@top, @bottom - 1)
  } else {
    row.clamp(0, @size.rows - 1)
  }

  @cursor.column = column.clamp(0, @size.columns - 1)
}

// The row that positions count from.
pub fn Screen.origin(self) -> Size {
  if @cursor.is_relative { @top } else { 0 }
}

fn Screen.move_to_column(edit self, column: Int) { @move_to(@cursor.row, column) }

// Moves up or down, but not out of the scrolling rows.
fn Screen.move_by_rows(edit self, count: Int) {
  highest = if @cursor.row >= @top { @top } else { 0 }
  lowest = if @cursor.row < @bottom { @bottom - 1 } else { @size.rows - 1 }
  @move_to((@cursor.row + count).clamp(highest, lowest), @column())
}

fn Screen.line_feed(edit self) {
  if @cursor.row == @bottom - 1 { @scroll_up(@top, 1) }
  @move_by_rows(1)
}

fn Screen.reverse_line_feed(edit self) {
  if @cursor.row == @top { @scroll_down(@top, 1) }
  @move_by_rows(-1)
}

fn Screen.tab_forward(edit self, count: Size) {
  var left = count
  while left > 0 and @cursor.column < @size.columns - 1 {
    @cursor.column += 1
    if @tab_stops[@cursor.column] { left -= 1 }
  }
}

fn Screen.tab_back(edit self, count: Size) {
  var left = count
  @cursor.column = @column()
  while left > 0 and @cursor.column > 0 {
    @cursor.column -= 1
    if @tab_stops[@cursor.column] { left -= 1 }
  }
}

fn Screen.erase(edit self, row: Size, from: Size, to: Size) {
  @rows[row].erase(from, min(to, @size.columns), @cursor.pen.background)
}

fn Screen.erase_rows(edit self, from: Size, to: Size) {
  for row in from..to { @erase(row, 0, @size.columns) }
}

// Moves the scrolling rows from `first` on upward, and leaves erased ones at the bottom.
fn Screen.scroll_up(edit self, first: Size, count: Size) {
  distance = min(count, @bottom - first)
  for row in first..@bottom - distance { @rows.swap(row, row + distance) }
  @erase_rows(@bottom - distance, @bottom)
}

fn Screen.scroll_down(edit self, first: Size, count: Size) {
  distance = min(count, @bottom - first)
  for row in reverse first..@bottom - distance { @rows.swap(row, row + distance) }
  @erase_rows(first, first + distance)
}

fn Screen.set_scrolling_rows(edit self, top: Size, bottom: Size) {
  if bottom - top < 2 { return }
  @top = top
  @bottom = bottom
  @move_to(0, 0)
}

fn Screen.save_cursor(edit self) {
  @saved = Cursor { ..@cursor, column: @column() }
  @has_switched = false
}

fn Screen.restore_cursor(edit self) {
  @cursor = @saved
  @move_to(@saved.row, @saved.column)
}

// As in tmux and the web players, the alternate screen starts out blank each time. It has a
// saved cursor of its own.
fn Screen.enter_alternate(edit self) {
  if @covered is not none { return }
  rows = replace(edit @rows, List.filled(@size.rows, Row.new()))
  @covered = Covered { rows, saved: replace(edit @saved, Cursor {}) }
  @has_switched = true
}

fn Screen.leave_alternate(edit self) {
  Covered { rows, saved } = @covered.take() else return
  @rows = rows
  @saved = saved
  @has_switched = true
}

fn Screen.soft_reset(edit self) {
  @cursor = Cursor { row: @cursor.row, column: @cursor.column }
  @saved = Cursor {}
  @top = 0
  @bottom = @size.rows
  for mode in [Mode.insert, :wrap, :show_cursor, :cursor_keys, :keypad] {
    @settings.set(mode, mode.starts_on)
  }
}

// The output that stands in for what was cut: it turns the screen before a join into the one after.
import ./cast { Event }
import ./modes { Mode, Settings }
import ./pen { Pen }
import ./rows { Row }
import ./screen { Cursor, Screen }
import ./sequences { Whole }

const esc = "\u{1b}"
const enter_alternate = "\u{1b}[?1049h"
const leave_alternate = "\u{1b}[?1049l"

// A bridge starts with this, so that a search of the saved file can tell it from a take's own
// output. To a terminal it only resets the pen, which a bridge goes on to set anyway.
const signature = "\u{1b}[0;00;000m"

// Returns output after which a terminal that had `from` has `to`, and so goes on as `to` would. It
// redraws only the rows that differ. If the sizes differ, resize the terminal to `to`'s first.
pub fn between(from: Screen, to: Screen) -> Whole {
  output = if from == to { "" } else { signature + drawing(from, to) }
  Whole.of(output) else panic("a bridge ends inside a control sequence")
}

// Returns how many events the bridge at the start of these has, or none if there isn't one. It has
// two if it resizes the terminal first.
pub fn length_in(events: [Event]) -> Size? {
  first = try events.first()
  if drawing_in(first) is not none { return 1 }
  second = try events.get(1)
  if first.change is not :resize(_) or first.time != second.time { return none }

  // A resize that's followed by a bridge with no reset is a take's own.
  if (try drawing_in(second)).contains("{esc}c") { 2 } else { none }
}

// Returns none unless the event is a bridge's output.
fn drawing_in(event: Event) -> Str? {
  :output(whole) = event.change else return none
  whole.text.strip_prefix(signature)
}

fn drawing(from: Screen, to: Screen) -> Text {
  // Terminals don't agree on what a resize leaves behind, so start again from a blank screen.
  if from.size != to.size {
    return "{release(from)}{esc}c{drawing(Screen.new(to.size), to)}"
  }

  var painter = Painter { link: from.link }
  painter.paint_screen(from, to)
  painter.output
}

// Returns output that hands a terminal back to its shell in the usual state.
pub fn release(from: Screen) -> Text {
  var painter = Painter { link: from.link }
  if from.covered is not none { painter.output.add(leave_alternate) }
  painter.output.add(from.settings.changes_to(Settings.new()))
  painter.output.add("{esc}7{esc}[r{esc}8")  // Resetting the scrolling rows moves the cursor.
  painter.set_style(Cursor {})
  painter.set_link("")
  painter.output
}

// Keeps track of the pen and the link, which change from cell to cell.
type Painter { output: Text = "", pen: Pen = Pen {}, link: Text }

fn Painter.paint_screen(edit self, from: Screen, to: Screen) {
  // Covered rows can only be painted while they're showing. And in some terminals a switch of
  // screens saves the cursor elsewhere, so it has to be saved in the way that the take saved it.
  switches = from.covered != to.covered
    or (to.has_switched and not (from.has_switched and from.saved == to.saved))

  if switches and from.covered is not none { @output.add(leave_alternate) }

  // With wrapping off, some terminals put an accent in the last column on the letter before.
  var settings = copy to.settings
  settings.set(:insert, false)
  settings.set(:wrap, true)
  @output.add(from.settings.changes_to(settings))
  @output.add("{esc}[r")
  @reset_cursor()
  if from.tab_stops != to.tab_stops { @set_tab_stops(to.tab_stops) }

  uncovered_rows = from.rows_in(:covered) else from.rows
  if not switches {
    @paint_rows(from.rows, to.rows)
  } else if to.covered is some(covered) {
    @paint_rows(uncovered_rows, covered.rows)
    @save_cursor(covered.saved, enter_alternate)
    @output.add("{esc}[2J")
    @paint_rows(List.filled(to.size.rows, Row.new()), to.rows)
  } else {
    @paint_rows(uncovered_rows, to.rows)
    if to.has_switched { @save_cursor(to.saved, enter_alternate + leave_alternate) }
  }

  if not to.has_switched { @save_cursor(to.saved, "") }
  if to.top > 0 or to.bottom < to.size.rows { @output.add("{esc}[{to.top + 1};{to.bottom}r") }
  if not to.settings.is_on(:wrap) { @output.add(Mode.wrap.sequence(false)) }
  @place_cursor(to)
}

// Painting needs absolute positions, and a character set that leaves letters alone.
fn Painter.reset_cursor(edit self) {
  @output.add("{esc}[?6l")
  @set_style(Cursor {})
}

fn Painter.set_style(edit self, cursor: Cursor) {
  sets = cursor.charsets
  @output.add(if sets.first_draws { "{esc}(0" } else { "{esc}(B" })
  @output.add(if sets.second_draws { "{esc})0" } else { "{esc})B" })
  @output.add(if sets.uses_second { "\u{e}" } else { "\u{f}" })
  @output.add(cursor.pen.sequence())
  @pen = cursor.pen
}

fn Painter.set_pen(edit self, pen: Pen) {
  if pen != @pen { @output.add(pen.sequence()) }
  @pen = pen
}

fn Painter.set_link(edit self, link: Str) {
  if link == @link { return }
  @output.add("{esc}]8;{if link.is_empty() { ";" } else { link }}{esc}\\")
  @link = link
}

fn Painter.move_to(edit self, row: Int, column: Int) {
  @output.add("{esc}[{row + 1};{column + 1}H")
}

fn Painter.set_tab_stops(edit self, stops: [Bool]) {
  @output.add("{esc}[3g")
  for column, is_stop in stops {
    if is_stop { @output.add("{esc}[{column + 1}G{esc}H") }
  }
}

// `then` is sent while the cursor is still where it was saved.
fn Painter.save_cursor(edit self, cursor: Cursor, then: Str) {
  if cursor.is_relative { @output.add("{esc}[?6h") }
  @move_to(cursor.row, cursor.column)
  @set_style(cursor)
  @output.add("{esc}7{then}")
  @reset_cursor()
}

fn Painter.paint_rows(edit self, from: [Row], to: [Row]) {
  for number, row in to {
    if row == from[number] { continue }
    @move_to(number, 0)
    @set_pen(Pen {})
    @output.add("{esc}[K")
    @paint_cells(row, row.cells.size)
  }
}

// Prints a row from its start up to a column. A terminal that gives some emoji another width then
// lays the row out as it did in the take, which it wouldn't if the cursor were placed in between.
fn Painter.paint_cells(edit self, row: Row, end: Size) {
  for column in 0..end {
    cell = row.cell(column)
    if cell.width == 0 { continue }
    @set_pen(cell.pen)
    @set_link(cell.link)
    @output.push_char(cell.glyph)
    @output.add(cell.marks)
  }
}

// No sequence leaves a wrap pending or chooses the character to repeat, so in those cases the
// cursor gets to its place the way that it did in the take, by printing.
fn Painter.place_cursor(edit self, to: Screen) {
  cursor = to.cursor
  row = to.rows[cursor.row]
  if cursor.is_relative { @output.add("{esc}[?6h") }
  column = if to.repeatable is none { cursor.column } else { row.start_of(cursor.column - 1) }
  if to.repeatable is none and column < to.size.columns {
    @move_to(cursor.row - to.origin(), column)
  } else {
    @move_to(cursor.row - to.origin(), 0)
    @paint_cells(row, column)
  }

  @set_style(cursor)
  @set_link(to.link)
  inserts = to.settings.is_on(:insert)
  if inserts { @output.add(Mode.insert.sequence(true)) }
  if to.repeatable is some(last) {
    if inserts { @output.add("{esc}[{cursor.column - column}P") }
    @output.push_char(last)
  }
}

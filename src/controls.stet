// What each control character and sequence does to a screen. One that isn't here does nothing.
part of screen

fn Screen.perform(edit self, action: Action) {
  previous = @repeatable.take()
  match action {
    :print(glyph) => @print(glyph)
    :control(code) => @perform_control(code)
    :escape(name) => @perform_escape(name)
    :csi(csi) if csi.marker == "" and csi.command == "b" => if previous is some(glyph) {
      for _ in 0..csi.count() { @print(glyph) }
      @repeatable = none
    }
    :csi(csi) => if csi.marker == "" { @perform_csi(csi) }
    :osc(_) | :string(_) => {}
  }
}

fn Screen.perform_control(edit self, code: Int) {
  match code {
    0x08 => @move_to_column(@column() - 1)
    0x09 => @tab_forward(1)
    0x0a..=0x0c => @line_feed()
    0x0d => @move_to_column(0)
    else => {}
  }
}

fn Screen.perform_escape(edit self, name: Str) {
  match name {
    "D" => @line_feed()
    "E" => {
      @move_to_column(0)
      @line_feed()
    }
    "H" => @tab_stops[@column()] = true
    "M" => @reverse_line_feed()
    "c" => self = Screen.new(@size)
    else => {}
  }
}

fn Screen.perform_csi(edit self, csi: Csi) {
  count = csi.count()
  match csi.command {
    "m" => @cursor.pen.apply(csi.parameters)
    "H" | "f" => @move_to(count - 1, csi.count(1) - 1)
    "A" => @move_by_rows(-count)
    "B" | "e" => @move_by_rows(count)
    "C" | "a" => @move_to_column(@column() + count)
    "D" => @move_to_column(@column() - count)
    "E" | "F" => {
      @move_by_rows(if csi.command == "E" { count } else { -count })
      @move_to_column(0)
    }
    "G" | "`" => @move_to_column(count - 1)
    "d" => @move_to(count - 1, @column())
    "I" => @tab_forward(count)
    "Z" => @tab_back(count)
    "g" if csi.number(0) == 0 => @tab_stops[@column()] = false
    "g" if csi.number(0) == 3 => @tab_stops.fill(false)
    "J" => @erase_in_screen(csi.number(0))
    "K" => @erase_in_row(csi.number(0))
    "@" | "P" | "X" => @edit_cells(csi.command, count)
    "L" | "M" => if @top <= @cursor.row < @bottom {
      if csi.command == "L" {
        @scroll_down(@cursor.row, count)
      } else {
        @scroll_up(@cursor.row, count)
      }

      @move_to_column(0)
    }
    "S" => @scroll_up(@top, count)
    "T" => @scroll_down(@top, count)
    "r" => {
      bottom = if csi.number(1) == 0 { @size.rows } else { min(csi.number(1), @size.rows) }
      @set_scrolling_rows(count - 1, bottom)
    }
    else => {}
  }
}

// Unlike xterm, the web players and tmux leave the last character alone while a wrap is pending.
fn Screen.erase_in_row(edit self, part: Int) {
  match part {
    0 => @erase(@cursor.row, @cursor.column, @size.columns)
    1 => @erase(@cursor.row, 0, @cursor.column + 1)
    2 => @erase(@cursor.row, 0, @size.columns)
    else => {}
  }
}

fn Screen.erase_in_screen(edit self, part: Int) {
  @erase_in_row(part)
  if part is 0 | 2 { @erase_rows(@cursor.row + 1, @size.rows) }
  if part is 1 | 2 { @erase_rows(0, @cursor.row) }
}

fn Screen.edit_cells(edit self, command: Str, count: Size) {
  at = @column()
  @cursor.column = at
  match command {
    "@" => @rows[@cursor.row].insert(at, count, @size.columns, @cursor.pen.background)
    "P" => @rows[@cursor.row].delete(at, count, @size.columns, @cursor.pen.background)
    else => @erase(@cursor.row, at, at + count)
  }
}

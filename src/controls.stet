// What each control character and sequence does to a screen.
part of screen

// Returns false if the emulator doesn't know all that the action does, so that a real terminal may
// now have another screen.
pub fn Screen.perform(edit self, action: Action) -> Bool {
  previous = @repeatable.take()
  match action {
    :print(glyph) => @print(glyph)
    :control(code) => @perform_control(code)
    :escape(name) => return @perform_escape(name)
    :csi(csi) if csi.marker == "" and csi.command == "m" => return @cursor.pen.apply(csi.parameters)
    :csi(csi) if csi.parameters.has(':') => return false
    :csi(csi) if csi.marker == "" and csi.command == "b" => if previous is some(glyph) {
      for _ in 0..csi.count() { @print(glyph) }
      @repeatable = none
    }
    :csi(csi) if csi.command is "h" | "l" => return @set_modes(csi)
    // With a question mark, an erase spares protected cells, which aren't emulated.
    :csi(csi) if csi.marker == "" or (csi.marker == "?" and csi.command is "J" | "K") =>
      return @perform_csi(csi)
    :csi(csi) => return harmless.is_csi(csi)
    :osc(body) => return @perform_osc(body)
    :string(body) => return harmless.is_string(body)
  }

  true
}

// Whether the output leaves the alternate screen, even if it then goes back.
pub fn uncovers(output: Whole) -> Bool {
  var found = false
  output.each_action(action => match action {
    :escape("c") => found = true
    :csi(csi) if csi.marker == "?" and csi.command == "l" => if csi.numbers()
        .any(number => number is 47 | 1047 | 1049) {
      found = true
    }
    else => {}
  })

  found
}

fn Screen.perform_control(edit self, code: Int) {
  match code {
    0x08 => @move_to_column(@column() - 1)
    0x09 => @tab_forward(1)
    0x0a..=0x0c => {
      @line_feed()
      if @settings.is_on(:new_line) { @move_to_column(0) }
    }
    0x0d => @move_to_column(0)
    0x0e => @cursor.charsets.uses_second = true
    0x0f => @cursor.charsets.uses_second = false
    else => {}
  }
}

fn Screen.perform_escape(edit self, name: Str) -> Bool {
  match name {
    "D" => @line_feed()
    "E" => {
      @move_to_column(0)
      @line_feed()
    }
    "H" => @tab_stops[@column()] = true
    "M" => @reverse_line_feed()
    "c" => self = Screen { ..Screen.new(@size), has_switched: @has_switched }
    "7" => @save_cursor()
    "8" => @restore_cursor()
    "=" | ">" => @settings.set(:keypad, name == "=")
    _ if name.starts_with("(") => {
      @cursor.charsets.first_draws = name == "(0"
      return name is "(0" | "(B"
    }
    _ if name.starts_with(")") => {
      @cursor.charsets.second_draws = name == ")0"
      return name is ")0" | ")B"
    }
    else => return harmless.is_escape(name)
  }

  true
}

fn Screen.set_modes(edit self, csi: Csi) -> Bool {
  var knows_all = true
  for number in csi.numbers() {
    if not @set_mode(csi.marker, number, csi.command == "h") { knows_all = false }
  }

  knows_all
}

fn Screen.set_mode(edit self, marker: Str, number: Int, is_on: Bool) -> Bool {
  match (marker, number) {
    ("?", 6) => {
      @cursor.is_relative = is_on
      @move_to(0, 0)
    }
    ("?", 47 | 1047) => if is_on { @enter_alternate() } else { @leave_alternate() }
    ("?", 1048) => if is_on { @save_cursor() } else { @restore_cursor() }
    ("?", 1049) if is_on => {
      @save_cursor()
      @enter_alternate()
    }
    ("?", 1049) => {
      @leave_alternate()
      @restore_cursor()
    }
    else => {
      mode = Mode.all.first_where(mode => mode.marker == marker and mode.number == number)
        else return harmless.is_mode(marker, number, is_on)

      @settings.set(mode, is_on)
    }
  }

  true
}

fn Screen.perform_osc(edit self, body: Str) -> Bool {
  (head, rest) = body.cut(';')
  number = head.to_int() else return false
  arguments = rest else ""
  if number != 8 {
    return @settings.apply_osc(number, arguments.split(';').list())
      or harmless.is_osc(number, arguments)
  }

  // A link without an address ends the one before it.
  (_, some(address)) = arguments.cut(';') else return false
  @link = if address.is_empty() { "" } else { arguments }
  true
}

fn Screen.perform_csi(edit self, csi: Csi) -> Bool {
  count = csi.count()
  match csi.command {
    "H" | "f" => @move_to(@origin() + count - 1, csi.count(1) - 1)
    "A" => @move_by_rows(-count)
    "B" | "e" => @move_by_rows(count)
    "C" | "a" => @move_to_column(@column() + count)
    "D" => @move_to_column(@column() - count)
    "E" | "F" => {
      @move_by_rows(if csi.command == "E" { count } else { -count })
      @move_to_column(0)
    }
    "G" | "`" => @move_to_column(count - 1)
    "d" => @move_to(@origin() + count - 1, @column())
    "I" => @tab_forward(count)
    "Z" => @tab_back(count)
    "g" if csi.number(0) == 0 => @tab_stops[@column()] = false
    "g" if csi.number(0) == 3 => @tab_stops.fill(false)
    "J" if csi.number(0) <= 3 => @erase_in_screen(csi.number(0))
    "K" if csi.number(0) <= 2 => @erase_in_row(csi.number(0))
    "@" | "P" | "X" => @edit_cells(csi.command, count)
    "L" | "M" => if @top <= @cursor.row < @bottom {
      if csi.command == "L" {
        @scroll_down(@cursor.row, count)
      } else {
        @scroll_up(@cursor.row, count)
      }

      @move_to_column(0)
    }
    "s" => @save_cursor()
    "u" => @restore_cursor()
    "!p" => @soft_reset()
    " q" => @settings.cursor_shape = csi.number(0)
    "S" => @scroll_up(@top, count)
    // With more parameters, it's about the mouse.
    "T" if not csi.parameters.has(';') => @scroll_down(@top, count)
    "r" => {
      bottom = if csi.number(1) == 0 { @size.rows } else { min(csi.number(1), @size.rows) }
      @set_scrolling_rows(count - 1, bottom)
    }
    else => return harmless.is_csi(csi)
  }

  true
}

// Unlike xterm, the web players and tmux leave the last character alone while a wrap is pending.
fn Screen.erase_in_row(edit self, part: Int) {
  match part {
    0 if @settings.is_on(:wrap) => @erase(@cursor.row, @cursor.column, @size.columns)
    0 => @erase(@cursor.row, @column(), @size.columns)
    1 => @erase(@cursor.row, 0, @cursor.column + 1)
    2 => @erase(@cursor.row, 0, @size.columns)
    else => {}
  }
}

fn Screen.erase_in_screen(edit self, part: Int) {
  @erase_in_row(part)
  if part is 0 | 2 { @erase_rows(@cursor.row + 1, @size.rows) }
  if part is 1 | 2 { @erase_rows(0, @cursor.row) }
}

fn Screen.edit_cells(edit self, command: Str, count: Size) {
  at = @column()
  @cursor.column = at
  match command {
    "@" => @rows[@cursor.row].insert(at, count, @size.columns, @cursor.pen.background)
    "P" => @rows[@cursor.row].delete(at, count, @size.columns, @cursor.pen.background)
    else => @erase(@cursor.row, at, at + count)
  }
}

// A terminal's settings that outlast the sequence that made them: its modes, the shape of its
// cursor, and the colors in its palette.
import ./sequences { Parameter }

// ESC [ MARKER NUMBER h turns a mode on, and l in place of h turns it off. Those from `cursor_keys`
// on change no picture, but a cut that left one on would upset the terminal of whoever plays it.
pub table Mode  | marker: Str | number: Int | starts_on: Bool = false {
  insert        | ""          | 4
  new_line      | ""          | 20
  reverse_video | "?"         | 5
  wrap          | "?"         | 7           | true
  blink_cursor  | "?"         | 12
  show_cursor   | "?"         | 25          | true
  freeze        | "?"         | 2026
  cursor_keys   | "?"         | 1
  keypad        | "?"         | 66
  mouse_press   | "?"         | 9
  mouse_click   | "?"         | 1000
  mouse_drag    | "?"         | 1002
  mouse_move    | "?"         | 1003
  focus         | "?"         | 1004
  mouse_utf8    | "?"         | 1005
  mouse_sgr     | "?"         | 1006
  mouse_urxvt   | "?"         | 1015
  paste         | "?"         | 2004
}

pub fn Mode.sequence(self, is_on: Bool) -> Text {
  // Few terminals know the keypad's mode by its number.
  if self is :keypad {
    return if is_on { "\u{1b}=" } else { "\u{1b}>" }
  }

  "\u{1b}[{@marker}{@number}{if is_on { "h" } else { "l" }}"
}

// A program can redefine the 256 numbered colors, and three more that come after them here: the
// usual foreground, the usual background and the cursor's, which are set by OSC 10, 11 and 12.
const numbered = 256
const palette_size = numbered + 3

pub type Settings {
  modes: List<Bool> = Mode.all.map(mode => mode.starts_on),
  pub cursor_shape: Parameter = 0,
  pub readonly palette: List<Text> = List.filled(palette_size, ""),  // empty if it's the usual
}
  claim @modes.size == Mode.all.size

pub fn Settings.new() -> Settings { Settings {} }
pub fn Settings.is_on(self, mode: Mode) -> Bool { @modes[Int(mode)] }
pub fn Settings.set(edit self, mode: Mode, is_on: Bool) { @modes[Int(mode)] = is_on }

// Applies an OSC sequence, or returns false if it isn't about the palette.
pub fn Settings.apply_osc(edit self, number: Int, arguments: [Str]) -> Bool {
  match number {
    4 => for pair in arguments.chunks(2) {
      if pair is [name, color] and color_index(name) is some(index) { @set_color(index, color) }
    }
    10..=12 => for offset, color in arguments.first_items(13 - number) {
      @set_color(numbered + number - 10 + offset, color)
    }
    104 if arguments.all(name => name.is_empty()) => for index in 0..numbered {
      @palette[index] = ""
    }
    104 => for index in arguments.filter_map(color_index) { @palette[index] = "" }
    110..=112 => @palette[numbered + number - 110] = ""
    else => return false
  }

  true
}

fn color_index(name: Str) -> Int? { Int(try u8.of(try name.to_int())) }

fn Settings.set_color(edit self, index: Int, color: Str) {
  // A question mark only asks what the color is.
  if color != "?" and not color.is_empty() { @palette[index] = color }
}

table color_command(index: Int, color: Str) -> Text {
  0..=255 | "" => "104;{index}"
  0..=255 | _  => "4;{index};{color}"
  _       | "" => "{110 + index - numbered}"
  _       | _  => "{10 + index - numbered};{color}"
}

// Returns the output that changes these settings into the wanted ones.
pub fn Settings.changes_to(self, wanted: Settings) -> Text {
  var output = ""
  if @cursor_shape != wanted.cursor_shape { output.add("\u{1b}[{wanted.cursor_shape} q") }

  // Turning any mouse mode off stops them all, so those that go off come first.
  for is_on in [false, true] {
    for mode in Mode.all {
      if @is_on(mode) != is_on and wanted.is_on(mode) == is_on { output.add(mode.sequence(is_on)) }
    }
  }

  for index, color in wanted.palette {
    if color != @palette[index] { output.add("\u{1b}]{color_command(index, color)}\u{7}") }
  }

  output
}

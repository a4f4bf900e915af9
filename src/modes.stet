// A terminal's settings that outlast the sequence that made them: its modes, the shape of its
// cursor, and the colors in its palette.
import ./sequences { Parameter }

// ESC [ MARKER NUMBER h turns a mode on, and l in place of h turns it off. Those from `cursor_keys`
// on change no picture, but a cut that left one on would upset the terminal of whoever plays it.
pub table Mode  | marker: Str | number: Int | starts_on: Bool = false {
  insert        | ""          | 4
  new_line      | ""          | 20
  reverse_video | "?"         | 5
  wrap          | "?"         | 7           | true
  blink_cursor  | "?"         | 12
  show_cursor   | "?"         | 25          | true
  freeze        | "?"         | 2026
  cursor_keys   | "?"         | 1
  keypad        | "?"         | 66
  mouse_press   | "?"         | 9
  mouse_click   | "?"         | 1000
  mouse_drag    | "?"         | 1002
  mouse_move    | "?"         | 1003
  focus         | "?"         | 1004
  mouse_utf8    | "?"         | 1005
  mouse_sgr     | "?"         | 1006
  mouse_urxvt   | "?"         | 1015
  paste         | "?"         | 2004
}

pub fn Mode.sequence(self, is_on: Bool) -> Text {
  // Few terminals know the keypad's mode by its number.
  if self is :keypad {
    return if is_on { "\u{1b}=" } else { "\u{1b}>" }
  }

  "\u{1b}[{@marker}{@number}{if is_on { "h" } else { "l" }}"
}

// A color that a program can redefine: one of the 256, or by its OSC number the usual foreground
// (10), the usual background (11) or the cursor's (12).
pub type Swatch = indexed(u8) | special(Int)

pub type Settings {
  modes: List<Bool> = Mode.all.map(mode => mode.starts_on),
  pub cursor_shape: Parameter = 0,
  pub readonly palette: Map<Swatch, Text> = Map(),
}

pub fn Settings.new() -> Settings { Settings {} }
pub fn Settings.is_on(self, mode: Mode) -> Bool { @modes[Int(mode)] }
pub fn Settings.set(edit self, mode: Mode, is_on: Bool) { @modes[Int(mode)] = is_on }

// Applies an OSC sequence, if it's about the palette.
pub fn Settings.apply_osc(edit self, number: Int, arguments: [Str]) {
  match number {
    4 => for pair in arguments.chunks(2) {
      if pair is [index, color] and indexed(index) is some(swatch) { @set_color(swatch, color) }
    }
    10..=12 => for offset, color in arguments.first_items(13 - number) {
      @set_color(:special(number + offset), color)
    }
    104 if arguments.all(index => index.is_empty()) =>
      @palette.retain((swatch, _) => swatch is :special(_))
    104 => for swatch in arguments.filter_map(indexed) { _ = @palette.swap_remove(swatch) }
    110..=112 => _ = @palette.swap_remove(:special(number - 100))
    else => {}
  }
}

fn indexed(index: Str) -> Swatch? { Swatch.indexed(try u8.of(try index.to_int())) }

fn Settings.set_color(edit self, swatch: Swatch, color: Str) {
  // A question mark only asks what the color is.
  if color != "?" and not color.is_empty() { @palette[swatch] = color }
}

// Returns the output that changes these settings into the wanted ones.
pub fn Settings.changes_to(self, wanted: Settings) -> Text {
  var output = ""
  if @cursor_shape != wanted.cursor_shape { output.add("\u{1b}[{wanted.cursor_shape} q") }

  // Turning any mouse mode off stops them all, so those that go off come first.
  for is_on in [false, true] {
    for mode in Mode.all {
      if @is_on(mode) != is_on and wanted.is_on(mode) == is_on { output.add(mode.sequence(is_on)) }
    }
  }

  for swatch, _ in @palette {
    if wanted.palette.has(swatch) { continue }
    output.add(match swatch {
      :indexed(index) => "\u{1b}]104;{index}\u{7}"
      :special(number) => "\u{1b}]{100 + number}\u{7}"
    })
  }

  for swatch, color in wanted.palette {
    if @palette.get(swatch) == color { continue }
    output.add(match swatch {
      :indexed(index) => "\u{1b}]4;{index};{color}\u{7}"
      :special(number) => "\u{1b}]{number};{color}\u{7}"
    })
  }

  output
}

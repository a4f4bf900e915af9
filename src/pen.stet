// The colors and styles that text is drawn in, and the sequence that sets them (SGR).
import ./sequences { Parameter, parameter_value }

// `basic` is one of the first 16 by its short code. It's kept apart from `indexed`, since many
// terminals brighten only the short form when it's bold.
pub type Color = usual | basic(u8) | indexed(u8) | rgb(u8, u8, u8)

pub type Underline = no_line | single | double | curly | dotted | dashed

pub data Pen {
  foreground: Color = :usual,
  background: Color = :usual,
  underline_color: Color = :usual,
  underline: Underline = :no_line,
  bold: Bool = false,
  dim: Bool = false,
  italic: Bool = false,
  blink: Bool = false,
  reverse: Bool = false,
  hidden: Bool = false,
  strike: Bool = false,
  overline: Bool = false,
}

// Applies the parameters of ESC [ … m. Returns false if it had to ignore any of them.
pub fn Pen.apply(edit self, parameters: Str) -> Bool {
  parts = parameters.split(';').list()
  var at = 0, knows_all = true
  while at < parts.size {
    (head, tail) = parts[at].cut(':')
    code = parameter_value(head)
    at += 1
    is_known = if code is 38 | 48 | 58 {
      if tail is some(joined) {
        @set_color(code, joined.split(':').list())
      } else {
        // The older form, 38;5;N or 38;2;R;G;B, takes up the parameters that follow.
        wanted = if parts.get(at).map(parameter_value) == 2 { 4 } else { 2 }
        numbers = parts[at..].first_items(wanted)
        at += numbers.size
        @set_color(code, numbers)
      }
    } else if code == 4 and tail is some(style) {
      not style.has(':') and @set_underline(parameter_value(style))
    } else {
      tail is none and @apply_simple(code)
    }

    if not is_known { knows_all = false }
  }

  knows_all
}

fn Pen.set_underline(edit self, style: Parameter) -> Bool {
  @underline = Underline.all.get(style) else return false
  true
}

// A terminal ignores a color that's incomplete or out of range.
fn Pen.set_color(edit self, code: Parameter, numbers: [Str]) -> Bool {
  color = extended_color(numbers) else return false
  match code {
    38 => @foreground = color
    48 => @background = color
    else => @underline_color = color
  }

  true
}

fn extended_color(numbers: [Str]) -> Color? {
  match numbers {
    [kind, index] if parameter_value(kind) == 5 => Color.indexed(try color_number(index))
    [kind, red, green, blue] | [kind, _, red, green, blue] if parameter_value(kind) == 2 =>
      Color.rgb(try color_number(red), try color_number(green), try color_number(blue))
    else => none
  }
}

// Only some terminals take a number that's left out for 0.
fn color_number(text: Str) -> u8? { u8.of(try text.to_int()) }

fn Pen.apply_simple(edit self, code: Parameter) -> Bool {
  match code {
    0 => self = Pen {}
    1 => @bold = true
    2 => @dim = true
    3 => @italic = true
    4 => @underline = :single
    5 | 6 => @blink = true
    7 => @reverse = true
    8 => @hidden = true
    9 => @strike = true
    21 => @underline = :double
    22 => self = Pen { ..self, bold: false, dim: false }
    23 => @italic = false
    24 => @underline = :no_line
    25 => @blink = false
    27 => @reverse = false
    28 => @hidden = false
    29 => @strike = false
    30..=37 => @foreground = :basic(u8(code - 30))
    39 => @foreground = :usual
    40..=47 => @background = :basic(u8(code - 40))
    49 => @background = :usual
    53 => @overline = true
    55 => @overline = false
    59 => @underline_color = :usual
    90..=97 => @foreground = :basic(u8(code - 90 + 8))
    100..=107 => @background = :basic(u8(code - 100 + 8))
    10 => {}  // the usual font
    else => return false
  }

  true
}

// `base` is 30 for the foreground and 40 for the background.
fn color_codes(color: Color, base: u8) -> Text {
  match color {
    :usual => ""
    :basic(index) => ";{Int(base) + if index < 8 { Int(index) } else { 60 + Int(index) - 8 }}"
    :indexed(index) => ";{Int(base) + 8};5;{index}"
    :rgb(red, green, blue) => ";{Int(base) + 8};2;{red};{green};{blue}"
  }
}

// Returns what sets this pen, whatever the pen was before.
pub fn Pen.sequence(self) -> Text {
  var codes = "0"
  flags = [
    (@bold, 1),
    (@dim, 2),
    (@italic, 3),
    (@underline is :single, 4),
    (@blink, 5),
    (@reverse, 7),
    (@hidden, 8),
    (@strike, 9),
    (@overline, 53),
  ]

  for (is_on, code) in flags {
    if is_on { codes.add(";{code}") }
  }

  // Terminals keep only so many parameters, so the colors and the rare underlines go separately.
  colors = color_codes(@foreground, 30) + color_codes(@background, 40)
  var rare = if @underline is :no_line | :single { "" } else { ";4:{Int(@underline)}" }
  match @underline_color {
    :usual => {}
    :basic(index) | :indexed(index) => rare.add(";58:5:{index}")
    :rgb(red, green, blue) => rare.add(";58:2::{red}:{green}:{blue}")
  }

  var sequence = "\u{1b}[{codes}m"
  for group in [colors, rare] {
    if group.strip_prefix(";") is some(list) { sequence.add("\u{1b}[{list}m") }
  }

  sequence
}

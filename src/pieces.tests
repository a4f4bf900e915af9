// Generates terminal output that uses every feature of the emulator. The numbers are small, so that
// on a small screen the pieces run into each other and into the edges.
import random
import ./samples { escaped }

pub type Small = Int where 0 <= it <= 6

pub table Fixed | output: Str {
  letter        | "q"
  word          | "lxk a"
  wide          | "漢"
  accent        | "\u{301}"
  new_line      | "\r\n"
  line_feed     | "\n"
  back          | "\u{8}"
  tab           | "\t"
  tab_stop      | "^H"
  up            | "^M"
  save          | "^7"
  restore       | "^8"
  lines         | "^(0"
  letters       | "^(B"
  second_lines  | "^)0\u{e}"
  first_set     | "\u{f}"
  plain         | "^[m"
  red           | "^[1;31m"
  on_blue       | "^[44m"
  fancy         | "^[7;4:3;38;2;1;2;3;58;5;9m"
  link          | "^]8;;https://a.example^\\"
  no_link       | "^]8;;^\\"
  palette       | "^]4;1;#123456\u{7}^]11;#000\u{7}"
  no_palette    | "^]104\u{7}"
  bar_cursor    | "^[5 q"
  soft_reset    | "^[!p"
  reset         | "^c"
}

pub table Switch | code: Str {
  insert         | "4"
  new_line       | "20"
  origin         | "?6"
  wrap           | "?7"
  cursor         | "?25"
  mouse          | "?1000"
  alternate      | "?1049"
  old_alternate  | "?47"
}

const commands = "@ABCDEFGIJKLMPSTXZbdg"
pub type Command = Int where 0 <= it < commands.size

pub type Piece =
  | fixed(Fixed)
  | text(Small)
  | command(Command, Small)
  | position(Small, Small)
  | region(Small, Small)
  | switch(Switch, Bool)

pub fn output_of(pieces: [Piece]) -> Text {
  escaped(
    pieces
      .map(piece => match piece {
        :fixed(fixed) => copy fixed.output
        :text(length) => copy "abcdef"[..length]
        :command(index, count) => "^[{count}{commands[index..index + 1]}"
        :position(row, column) => "^[{row};{column}H"
        :region(top, bottom) => "^[{top};{bottom}r"
        :switch(switch, is_on) => "^[{switch.code}{if is_on { "h" } else { "l" }}"
      })
      .join("")
  )
}

// Longer and more even than a generated list, which leans toward its first cases.
pub fn random_output(edit rng: random.Rng, count: Int) -> Text {
  output_of(List.filled_by(count, _ => match rng.below(10) {
    0..=3 => Piece.fixed(Fixed.all[rng.below(Fixed.all.size)])
    4 | 5 => Piece.text(rng.below(7))
    6 => Piece.command(rng.below(commands.size), rng.below(4))
    7 => Piece.position(rng.below(7), rng.below(7))
    8 => Piece.region(rng.below(4), rng.below(7))
    else => Piece.switch(Switch.all[rng.below(Switch.all.size)], rng.below(2) == 0)
  }))
}

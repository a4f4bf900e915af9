import ./pieces { Piece, output_of }
import ./samples { screen_after }

fn verdict(before: Str, after: Str) -> Text {
  jump = measure(screen_after(before), screen_after(after))
  "{if jump.is_noticeable(usual_tolerance) { "jump" } else { "fine" }}: {jump.description()}"
}

test verdict {
  "$ ", "$ ^[31m^[?25l"                 => "fine: nothing changes"
  "a b", "a^[1;31m ^[mb"                => "fine: nothing changes"
  "a", "^]8;;x^\\a"                     => "fine: nothing changes"
  "^[8msecret\r", ""                    => "fine: nothing changes"
  "$ ", "$ git"                         => "fine: 3 cells change in row 1, the cursor moves 3 cells"
  "$ ", "$ make\u{8}"                   => "jump: 4 cells change in row 1, the cursor moves 3 cells"
  "ab\r\ncd", "^[1mab\r\ncd"            => "jump: 4 cells change in rows 1-2"
  "    ", "^[44m ^[0;7m ^[0;4m ^[0;9m " => "jump: 4 cells change in row 1"
  "", "\n"                              => "jump: the cursor moves 20 cells"
  "^[?25l", "^[?25l\n"                  => "fine: nothing changes"
  "", "^]11;#fff^\\"                    => "jump: the color scheme changes"
  "", "^[?5h"                           => "jump: the color scheme changes"
  "ab", "漢"                            => "fine: 2 cells change in row 1"
  "漢漢", "字字"                        => "jump: 4 cells change in row 1"
  "漢\r", " 漢\r"                       => "fine: 3 cells change in row 1"
  "^[8;44m漢\r", "^[44m  \r"            => "fine: nothing changes"
  "vi^[?1049h", "^[?1049h  "            => "fine: nothing changes"
}

test "a change of size is a jump, however tolerant the editor is" {
  expect measure(screen_after("", "20x4"), screen_after("", "21x4")).is_noticeable(1000)
}

test "with no tolerance, any change in the text is a jump, whichever way it goes" (
  first: List<Piece>,
  second: List<Piece>,
) {
  before = screen_after(output_of(first), "5x4")
  after = screen_after(output_of(first + second), "5x4")
  expect measure(before, after) == measure(after, before) and measure(after, after) == Jump {}
  if before.text() != after.text() { expect measure(before, after).is_noticeable(0) }
}

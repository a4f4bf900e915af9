import random
import ./pieces { random_output }
import ./samples { screen_after, size, whole }

// The rows of a 6 by 3 screen, with a slash between them, and then the cursor's row and column.
fn drawn(output: Str) -> Text {
  screen = screen_after(output, "6x3")
  "{screen.text().replace("\n", "/")} @{screen.cursor.row},{screen.cursor.column}"
}

test drawn {
  "ab\r\nc"                      => "ab/c @1,1"
  "abcdef"                       => "abcdef @0,6"
  "abcdefg"                      => "abcdef/g @1,1"
  "abcdef^[Kg"                   => "abcdef/g @1,1"
  "abcdef\u{8}x"                 => "abcdxf @0,5"
  "abcde漢"                      => "abcde/漢 @1,2"
  "abcdee\u{301}"                => "abcdee\u{301} @0,6"
  "1\r\n2\r\n3\r\n4"             => "2/3/4 @2,1"
  "1^M2"                         => " 2/1 @0,2"
  "^[9;9Hx^[9A^[2Dy"             => "   y//     x @0,4"
  "ab^[3b^[3b"                   => "abbbb @0,5"
  "^[3G^H\r\ta\tb"               => "  a  b @0,6"
  "abcdef^[3G^[1K"               => "   def @0,2"
  "ab\r\ncd\r\nef^[2;2H^[J"      => "ab/c @1,1"
  "ab\r\ncd\r\nef^[2;1H^[1J"     => "/ d/ef @1,0"
  "abcdef^[2G^[2@"               => "a  bcd @0,1"
  "abcdef^[2G^[2P"               => "adef @0,1"
  "abcdef^[2G^[2X"               => "a  def @0,1"
  "1\r\n2\r\n3^[2;2H^[L"         => "1//2 @1,0"
  "1\r\n2\r\n3^[H^[2M"           => "3 @0,0"
  "1\r\n2\r\n3^[1;2r\n\nx"       => "2/x/3 @1,1"
  "1\r\n2\r\n3^[2;3r^[T"         => "1//2 @0,0"
  "^[8msecret^[m!"               => "/! @1,1"
  "^[?7labcdefg"                 => "abcdeg @0,6"
  "^[?7labcdef^[K"               => "abcde @0,6"
  "abc\r^[4h漢"                  => "漢abc @0,2"
  "^[20ha\nb"                    => "a/b @1,1"
  "^[2;3r^[?6h^[Ha^[9;2Hb"       => "/a/ b @2,2"
  "^(0lqk^(Bq^)0\u{e}x\u{f}x"    => "┌─┐q│x @0,6"
  "a^(0^7^(B^[3;3Hq^8q"          => "a─//  q @0,2"
  "ab^[?1049hc"                  => "  c @0,3"
  "ab^[?1049h^[3;1H^7c^[?1049ld" => "abd @0,3"
  "ab^[?1049h^8c"                => "c @0,1"
  "a^[s^Db^[uc^Ed"               => "ac/db @1,1"
  "a^[?1048h^[3;3H^[?1048lb"     => "ab @0,2"
  "^[?47ha^[?47l^[?47h"          => " @0,1"
  "ab^[2;3r^cx"                  => "x @0,1"
}

test "erasing and scrolling fill with the pen's background" {
  screen = screen_after("^[1;41m^[K^[42m^[S^[T", "6x3")
  expect screen.rows[0].cells == List.filled(6, Cell { pen: Pen { background: :basic(2) } })
  expect screen.rows[1] == Row.new()
}

test "a link lasts until it's closed, whatever the pen does" {
  cells = screen_after("^]8;id=1;https://a.example^\\a^[mb^]8;;^\\c").rows[0].cells
  expect cells.map(cell => copy cell.link)
    == ["id=1;https://a.example", "id=1;https://a.example", ""]
}

test "a smaller window crops both screens, and keeps the cursor's row" {
  var screen = screen_after("1\r\n2\r\nab漢^[?1049h^[Hxyzw", "6x3")
  screen.resize(size("3x2"))
  expect screen.text() == "xyz" and screen.cursor.column == 2
  screen.leave_alternate()
  expect screen.text() == "2\nab"
}

test "putting the covered rows aside changes nothing" (seed: u64) {
  var rng = random.new(seed), screen = screen_after("shell^[?1049h", "6x4")
  for _ in 0..40 {
    output = whole(random_output(edit rng, 3))
    var plain = copy screen
    plain.perform_all(output)
    screen.feed(output)
    expect screen == plain
  }
}

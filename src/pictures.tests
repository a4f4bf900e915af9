import random
import ./pieces { random_output }
import ./samples { screen_after, take_of }

// Says how much of the two screens is the same.
fn likeness(first: Str, second: Str) -> Str {
  (a, b) = (screen_after(first), screen_after(second))
  (frame, other) = (frame_of(a), frame_of(b))
  expect is_same(a, b) == (frame.picture == other.picture)
  if is_same(a, b) { return "picture" }
  if frame.surroundings is not none and frame.surroundings == other.surroundings {
    "other rows"
  } else {
    "neither"
  }
}

test likeness {
  "$ ", "$ ^[31m^]0;title\u{7}^[5 q" => "picture"
  "a b", "a^[1;31m ^[mb"             => "picture"
  "a", "^]8;;x^\\a"                  => "picture"
  "^[8msecret\r", ""                 => "picture"
  "^[?25l", "^[?25l\n"               => "picture"
  "vi^[?1049h", "^[?1049h  "         => "picture"
  "^[20Ga", "^[20Ga^[20G"            => "picture"

  "$ ", "$"                          => "other rows"
  "a\r\nb", "a\r\n^[1mb"             => "other rows"
  "e", "e\u{301}"                    => "other rows"
  "a\r", " a\r"                      => "other rows"
  "", "^[44m^[K"                     => "other rows"

  "$ ", "$ ^[?25l"                   => "neither"
  "^[?25la", "^[?25lb"               => "neither"
  "", "\n"                           => "neither"
  "a\r\nb", "^[1ma^[m\r\nb"          => "neither"
  "\na^[H", "\n\na^[H"               => "neither"
  "", "^]11;#fff^\\"                 => "neither"
  "", "^[?5h"                        => "neither"
}

test "every style and color makes a picture of its own" {
  codes = "0 1 2 3 4 4:2 4:3 4:4 4:5 5 7 8 9 53 31 32 41 38:5:1 38:2::0:0:1 38:2::0:1:0 38:2::1:0:0 58:5:1"
  found = codes.split(' ').map(code => frame_of(screen_after("^[{code}ma")).picture)
  expect Set.of(found).size == found.size
}

test "screens of different sizes never have the same picture" {
  (a, b) = (screen_after("", "20x4"), screen_after("", each("21x4", "20x5", "4x20")))
  expect not is_same(a, b) and frame_of(a).picture != frame_of(b).picture
}

test "a frame agrees with the report, and with the screen's text" (seed: u64) {
  var rng = random.new(seed)
  pieces = List.filled_by(30, _ => random_output(edit rng, 1))
  var source = Player.new(take_of(pieces.map(piece => piece[..]), "4x3"))
  found = frames(edit source, Point {}, source.cast.end())
  screens = List.filled_by(31, count => screen_after(pieces[..count].join(""), "4x3"))
  for i, a in screens {
    expect found[i].has_text == not a.text().is_empty()
    for j, b in screens[..i] {
      is_alike = jumps.measure(a, b).description() == "nothing changes"
        and a.settings.is_on(:show_cursor) == b.settings.is_on(:show_cursor)

      expect is_same(a, b) == is_alike and (found[i].picture == found[j].picture) == is_alike
    }
  }
}

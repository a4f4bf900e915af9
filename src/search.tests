import ./samples { needle_of, screen_after, whole }

fn is_found(text: Str, output: Str) -> Bool { needle_of(text).is_on(screen_after(output, "6x3")) }

test is_found {
  "git", "g^[1mi^[mt"      => true
  "git", "gti\u{8}\u{8}it" => true
  "gti", "gti\u{8}\u{8}it" => false
  "$ ", "$"                => true
  "$ ", "$x"               => false
  " 0", "10"               => false
  " 0", "0"                => true
  "efgh", "abcdefgh"       => true
  "ab", "a\r\nb"           => false
  "e漢x", "abcde漢x"       => true
  "e漢", "abcdeX漢"        => false
  " x", "漢x"              => false
  "❤", "❤\u{fe0f}"         => true
  "e\u{301}", "e"          => false
  "word", "^[8mword"       => false
  "shell", "shell^[?1049h" => false
  "xy", "^[3;6Hx"          => false
}

test "some text can't be looked for" {
  expect Needle.of(each("", "  ", "a\nb", "\u{301}a")) is none
}

test "a new prompt is told from old ones, as they scroll away or are cleared" {
  var search = Search.new(needle_of("$ "), screen_after("", "6x2"), 0)
  steps = [
    ("$ ", true),
    ("ls", false),
    ("\r\n", false),
    ("$ ", true),
    ("\r\n$ ", true),
    ("^[K", false),
    ("^[H^[2J$ ", true),
    ("^[?1049h", false),
    ("^[?1049l", false),
  ]

  for (output, is_new) in steps {
    earlier = search.drawings
    search.play_event(Event { time: 0, change: :output(whole(output)) })
    expect search.drawings == earlier + if is_new { 1 } else { 0 }
  }
}

test "wherever a line wraps, just the text that's in it is found" {
  line = "{"a".repeat(each(0..6))}{each("b", "漢")}{each("", "x", "字")}{each("c", "語")}"
  text = each("bc", "b語", "漢c", "漢語", "bx語", "b字")
  expect is_found(text, line) == line.contains(text)
}

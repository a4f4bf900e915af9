fn actions(output: Str) -> Text {
  var found = List<Text>()
  whole = Whole.of(output) else panic("the output isn't whole")
  whole.each_action(action => found.push(match action {
    :print(c) => "{c}"
    :control(code) => "^{code}"
    :escape(name) => "esc({name})"
    :csi(csi) => "csi({csi.marker}|{csi.parameters}|{csi.command})"
    :osc(body) => "osc({body})"
    :string(body) => "string({body})"
  }))

  found.join(" ")
}

test actions {
  "é\r\n"                       => "é ^13 ^10"
  "\u{1b}7\u{1b}(0"             => "esc(7) esc((0)"
  "\u{1b}[?25h\u{1b}[1;4:3m"    => "csi(?|25|h) csi(|1;4:3|m)"
  "\u{1b}[2 q"                  => "csi(|2| q)"
  "\u{1b}[1\n;2H"               => "^10 csi(|1;2|H)"
  "\u{1b}[31\u{18}x"            => "^24 x"
  "\u{1b}[31\u{1b}[m"           => "csi(||m)"
  "\u{1b}]0;tí\ntle\u{7}x"      => "osc(0;títle) x"
  "\u{1b}]0;title\u{1b}\\"      => "osc(0;title) esc(\\)"
  "\u{1b}Pq#\u{7}\u{1b}\\"      => "string(Pq#) esc(\\)"
  "\u{9b}1m\u{8d}\u{9d}8\u{9c}" => "csi(|1|m) esc(M) osc(8) esc(\\)"
}

test parameter_value {
  ""                        => 0
  "12:3"                    => 12
  "99999999999999999999999" => 0xffff
}

// Each of these is one character or one sequence.
table Unit | text: Str {
  letter   | "m"
  wide     | "漢"
  line     | "\n"
  color    | "\u{1b}[38;5;196m"
  short    | "\u{9b}2J"
  charset  | "\u{1b}(0"
  save     | "\u{1b}7"
  title    | "\u{1b}]0;é[m\u{7}"
  link     | "\u{1b}]8;;x\u{1b}\\"
  picture  | "\u{1b}Pq\u{7}~\u{1b}\\"
}

test "a sequence that's split anywhere is held until it's finished" {
  unit = each(Unit.all).text
  at = each(0..unit.size)
  if not unit.is_boundary(at) { return }
  var splitter = Splitter.new()
  expect splitter.push("a" + unit[..at]).text == "a"
  expect splitter.push(unit[at..] + "b").text == unit + "b"
  expect (Whole.of(unit[..at]) is none) == (at > 0)
}

test "output that arrives a character at a time comes out a unit at a time" (units: List<Unit>) {
  var splitter = Splitter.new(), pieces = List<Text>()
  for unit in units {
    for c in unit.text.chars { pieces.push(splitter.push("{c}").text) }
  }

  expect pieces.filter(piece => not piece.is_empty()) == units.map(unit => copy unit.text)
}

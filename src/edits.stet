// Reads an edit list. Each line carries on from the moment where the one before it left off:
//
//     take FILE [from PLACE]
//     cut from PLACE to PLACE
//     hold TIME at PLACE
//     splice at PLACE into FILE [from PLACE]
//     splice by PLACE into FILE [from PLACE]
//     trim pauses to TIME [from PLACE]
//     keep pauses [from PLACE]
//     trim typos [from PLACE]
//     keep typos [from PLACE]
import ./places { Anchor, Place }
import ./times { Micros }
import ./words { Mistake, Words }

pub data Line { number: Int, instruction: Instruction }

pub type Instruction =
  | open(Text, Place)
  | cut(Place, Place)
  | hold(Micros, Place)
  | splice(Place, Text, Place)
  | splice_by(Place, Text, Place)
  | switch(Switch, Place)

// What a `trim` or a `keep` says.
pub type Switch = trim_pauses(Micros) | keep_pauses | trim_typos | keep_typos

fn parse_instruction(edit words: Words) -> Instruction {
  if words.eat("take") {
    (file, from) = parse_source(edit words)
    :open(file, from)
  } else if words.eat("cut") {
    from = parse_place_after("from", edit words)
    :cut(from, parse_place_after("to", edit words))
  } else if words.eat("hold") {
    time = places.parse_time(edit words)
    :hold(time, parse_place_after("at", edit words))
  } else if words.eat("splice") {
    is_by = words.eat("by")
    if not is_by and not words.eat("at") { fail words.expected("`at` or `by`") }
    place = places.parse(edit words)
    if not words.eat("into") { fail words.expected("`into`") }
    (file, from) = parse_source(edit words)
    if is_by { :splice_by(place, file, from) } else { :splice(place, file, from) }
  } else if words.eat("trim") {
    switch = parse_trim(edit words)
    :switch(switch, parse_from(edit words, :here))
  } else if words.eat("keep") {
    switch = parse_keep(edit words)
    :switch(switch, parse_from(edit words, :here))
  } else {
    fail words.expected("`take`, `cut`, `hold`, `splice`, `trim` or `keep`")
  }
}

fn parse_trim(edit words: Words) -> Switch {
  if words.eat("typos") { return :trim_typos }
  if not words.eat("pauses") { fail words.expected("`pauses` or `typos`") }
  if not words.eat("to") { fail words.expected("`to`") }
  time = places.parse_time(edit words)
  if time == 0 {
    fail Mistake { message: "pauses have to be trimmed to a time above zero" }
  }

  :trim_pauses(time)
}

fn parse_keep(edit words: Words) -> Switch {
  if words.eat("typos") { return :keep_typos }
  if not words.eat("pauses") { fail words.expected("`pauses` or `typos`") }
  :keep_pauses
}

fn parse_place_after(keyword: Str, edit words: Words) -> Place {
  if not words.eat(keyword) { fail words.expected("`{keyword}`") }
  places.parse(edit words)
}

fn parse_source(edit words: Words) -> (Text, Place) {
  file = words.next_as(word => copy word.text) else fail words.expected("a take's file")
  (file, parse_from(edit words, :start))
}

// Reads the `from PLACE` that a line may end with.
fn parse_from(edit words: Words, take usual: Anchor) -> Place {
  if words.is_empty() { Place { anchor: usual } } else { parse_place_after("from", edit words) }
}

fn parse_line(written: Str, is_first: Bool) -> Instruction? {
  var words = Words.of(written)
  if words.is_empty() { return none }
  instruction = parse_instruction(edit words)
  words.expect_end()
  if (instruction is :open(_, _)) != is_first {
    fail Mistake { message: "a list starts with one `take`, and goes on to others with `splice`" }
  }

  instruction
}

pub fn on_line(number: Int, mistake: Mistake) -> Mistake {
  Mistake { message: "line {number}: {mistake.message}" }
}

// Leaves out blank lines and comments.
pub fn parse(list: Str) -> List<Line> {
  var lines = List<Line>()
  for index, written in list.lines() {
    instruction = parse_line(written, lines.is_empty()) catch mistake {
      fail on_line(index + 1, mistake)
    }

    if instruction is some(found) { lines.push(Line { number: index + 1, instruction: found }) }
  }

  lines
}

// Where a line goes on from, and in which take if it names one.
pub fn Instruction.resumes(self) -> (Text?, Place) {
  match self {
    :open(file, from) | :splice(_, file, from) | :splice_by(_, file, from) => (file, from)
    :cut(_, to) => (none, to)
    :hold(_, _) | :switch(_, _) => (none, Place { anchor: :here })
  }
}

// Whether the line goes on from a picture that its author chose, by text or by `splice by`.
pub fn Instruction.aims_at_picture(self) -> Bool {
  match self {
    :open(_, place) | :cut(_, place) | :hold(_, place) | :splice(_, _, place) =>
      place.anchor is :drawn(_, _) | :gone(_)
    :splice_by(_, _, _) => true
    :switch(_, _) => false
  }
}

// Reads an edit list, and works out which spans of which takes it keeps. Each line carries on from
// the moment where the one before it left off:
//
//     take FILE [from PLACE]
//     cut from PLACE to PLACE
//     hold TIME at PLACE
//     splice at PLACE into FILE [from PLACE]
//     splice by PLACE into FILE [from PLACE]
//     trim pauses to TIME [from PLACE]
//     keep pauses [from PLACE]
//     trim typos [from PLACE]
//     keep typos [from PLACE]
import ./cast { Cast, Point }
import ./clips { Clip, Lead, Limit, Trimming, screen_in }
import ./pictures
import ./places { Anchor, Place }
import ./player { Player, same_takes }
import ./retakes
import ./screen { Screen }
import ./times { Micros }
import ./trims
import ./words { Mistake, Words }

// The sources are in the order in which the list first names them. `spans` has one for each
// line, even if it's empty. `kept` has those that are shown, and `clips` what trimming leaves of
// them.
pub data Plan {
  names: List<Text>,
  sources: List<Player>,
  kept: List<Clip>,
  clips: List<Clip>,
  spans: ProofOnly<List<Clip>>,
}

pub data Line { number: Int, instruction: Instruction }

pub type Instruction =
  | open(Text, Place)
  | cut(Place, Place)
  | hold(Micros, Place)
  | splice(Place, Text, Place)
  | splice_by(Place, Text, Place)
  | switch(Switch, Place)

// What a `trim` or a `keep` says.
pub type Switch = trim_pauses(Micros) | keep_pauses | trim_typos | keep_typos

fn parse_instruction(edit words: Words) -> Instruction {
  if words.eat("take") {
    (file, from) = parse_source(edit words)
    :open(file, from)
  } else if words.eat("cut") {
    from = parse_place_after("from", edit words)
    :cut(from, parse_place_after("to", edit words))
  } else if words.eat("hold") {
    time = places.parse_time(edit words)
    :hold(time, parse_place_after("at", edit words))
  } else if words.eat("splice") {
    is_by = words.eat("by")
    if not is_by and not words.eat("at") { fail words.expected("`at` or `by`") }
    place = places.parse(edit words)
    if not words.eat("into") { fail words.expected("`into`") }
    (file, from) = parse_source(edit words)
    if is_by { :splice_by(place, file, from) } else { :splice(place, file, from) }
  } else if words.eat("trim") {
    switch = parse_trim(edit words)
    :switch(switch, parse_from(edit words, :here))
  } else if words.eat("keep") {
    switch = parse_keep(edit words)
    :switch(switch, parse_from(edit words, :here))
  } else {
    fail words.expected("`take`, `cut`, `hold`, `splice`, `trim` or `keep`")
  }
}

fn parse_trim(edit words: Words) -> Switch {
  if words.eat("typos") { return :trim_typos }
  if not words.eat("pauses") { fail words.expected("`pauses` or `typos`") }
  if not words.eat("to") { fail words.expected("`to`") }
  time = places.parse_time(edit words)
  if time == 0 {
    fail Mistake { message: "pauses have to be trimmed to a time above zero" }
  }

  :trim_pauses(time)
}

fn parse_keep(edit words: Words) -> Switch {
  if words.eat("typos") { return :keep_typos }
  if not words.eat("pauses") { fail words.expected("`pauses` or `typos`") }
  :keep_pauses
}

fn parse_place_after(keyword: Str, edit words: Words) -> Place {
  if not words.eat(keyword) { fail words.expected("`{keyword}`") }
  places.parse(edit words)
}

fn parse_source(edit words: Words) -> (Text, Place) {
  file = words.next_as(word => copy word.text) else fail words.expected("a take's file")
  (file, parse_from(edit words, :start))
}

// Reads the `from PLACE` that a line may end with.
fn parse_from(edit words: Words, take usual: Anchor) -> Place {
  if words.is_empty() { Place { anchor: usual } } else { parse_place_after("from", edit words) }
}

fn parse_line(written: Str, is_first: Bool) -> Instruction? {
  var words = Words.of(written)
  if words.is_empty() { return none }
  instruction = parse_instruction(edit words)
  words.expect_end()
  if (instruction is :open(_, _)) != is_first {
    fail Mistake { message: "a list starts with one `take`, and goes on to others with `splice`" }
  }

  instruction
}

fn on_line(number: Int, mistake: Mistake) -> Mistake {
  Mistake { message: "line {number}: {mistake.message}" }
}

// Leaves out blank lines and comments.
pub fn parse(list: Str) -> List<Line> {
  var lines = List<Line>()
  for index, written in list.lines() {
    instruction = parse_line(written, lines.is_empty()) catch mistake {
      fail on_line(index + 1, mistake)
    }

    if instruction is some(found) { lines.push(Line { number: index + 1, instruction: found }) }
  }

  lines
}

// Where a line goes on from, and in which take if it names one.
fn Instruction.resumes(self) -> (Text?, Place) {
  match self {
    :open(file, from) | :splice(_, file, from) | :splice_by(_, file, from) => (file, from)
    :cut(_, to) => (none, to)
    :hold(_, _) | :switch(_, _) => (none, Place { anchor: :here })
  }
}

fn Line.lead(self, earlier: Clip) -> Lead {
  match @instruction {
    :open(_, _) | :cut(_, _) | :splice(_, _, _) => Lead { line: @number, cause: :asked }
    :splice_by(_, _, _) => Lead { line: @number, cause: :asked, is_found: true }
    :hold(_, _) | :switch(_, _) => Lead { line: earlier.lead.line, cause: :no_cut }
  }
}

// The trimming that's on after this line.
fn Line.trimming(self, earlier: Trimming) -> Trimming {
  :switch(switch, _) = @instruction else return earlier
  match switch {
    :trim_pauses(time) => Trimming { ..earlier, pauses: Limit { time, line: @number } }
    :keep_pauses => Trimming { ..earlier, pauses: none }
    :trim_typos => Trimming { ..earlier, typos: @number }
    :keep_typos => Trimming { ..earlier, typos: none }
  }
}

// Whether the span starts where its line says, given the span before it and that one's last screen.
pub spec fn starts_as_asked(
  span: Clip,
  line: Line,
  earlier: Clip,
  left: Screen?,
  names: [Text],
  recording: Cast,
) -> Bool {
  match line.instruction {
    :open(file, from) | :splice(_, file, from) => names.get(span.source) == file
      and places.is_at(recording, Point {}, from, span.from)
      and span.lead.line == line.number
    :splice_by(_, file, from) => names.get(span.source) == file
      and span.lead.line == line.number
      and left is some(picture)
      and any first: Point {
        places.is_at(recording, Point {}, from, first)
          and retakes.is_arrival(recording, first, picture, span.from)
      }
    :cut(_, to) => span.source == earlier.source
      and earlier.to.is_at_or_before(span.from)
      and places.is_at(recording, earlier.to, to, span.from)
      and span.lead.line == line.number
    :hold(_, _) | :switch(_, _) => span.source == earlier.source
      and span.from == earlier.to
      and span.lead.line == earlier.lead.line
  }
}

// Whether the span ends where the next line says, or else with its take.
pub spec fn ends_as_asked(span: Clip, next: Line?, recording: Cast) -> Bool {
  match next?.instruction {
    none => span.to == recording.end() and span.hold == 0
    some(:cut(at, _)) | some(:splice(at, _, _)) | some(:switch(_, at)) =>
      places.is_at(recording, span.from, at, span.to) and span.hold == 0
    some(:splice_by(until, _, _)) => span.hold == 0 and any limit: Point {
      places.is_at(recording, span.from, until, limit) and span.to.is_at_or_before(limit)
    }
    some(:hold(time, at)) => places.is_at(recording, span.from, at, span.to) and span.hold == time
    some(:open(_, _)) => false
  }
}

// Each kind of trimming stays as it was, unless the line is about that kind.
pub spec fn switches_as_asked(now: Trimming, line: Line, earlier: Trimming) -> Bool {
  pauses: Limit? = match line.instruction {
    :switch(:trim_pauses(time), _) => Limit { time, line: line.number }
    :switch(:keep_pauses, _) => none
    else => earlier.pauses
  }

  typos: Int? = match line.instruction {
    :switch(:trim_typos, _) => line.number
    :switch(:keep_typos, _) => none
    else => earlier.typos
  }

  now.pauses == pauses and now.typos == typos
}

const no_lead = Lead { line: 0, cause: :no_cut }
const no_span = Clip { source: 0, from: Point {}, to: Point {}, lead: no_lead }

pub spec fn is_asked(
  span: Clip,
  earlier: Clip,
  lines: [Line],
  number: Int,
  names: [Text],
  sources: [Player],
) -> Bool {
  opaque

  0 <= number < lines.size
    and sources.get(span.source) is some(source)
    and span.lies_in(source.cast)
    and starts_as_asked(
      span,
      lines[number],
      earlier,
      screen_in(sources, earlier, earlier.to),
      names,
      source.cast,
    )
    and switches_as_asked(span.trimming, lines[number], earlier.trimming)
    and ends_as_asked(span, lines.get(number + 1), source.cast)
}

// Returns the span that this line starts and the next one ends.
fn span_of(
  lines: [Line],
  number: Size,
  earlier: Clip,
  names: [Text],
  edit sources: List<Player>,
) -> Clip {
  require number < lines.size
  claim same_takes(sources, old sources)
  claim if succeeds { is_asked(result, earlier, lines, number, names, old sources) }

  line = lines[number]
  (source, from) = start_of(line.instruction, earlier, names, edit sources) catch mistake {
    fail on_line(line.number, mistake)
  }

  lead = line.lead(earlier).after(earlier)
  trimming = line.trimming(earlier.trimming)
  rest = Clip { source, from, to: sources[source].cast.end(), lead, trimming }
  next = lines.get(number + 1) else return rest
  ended_by(next.instruction, rest, names, edit sources) catch mistake {
    fail on_line(next.number, mistake)
  }
}

fn source_named(name: Str, names: [Text]) -> Size {
  names.find(name) else panic("every take was loaded")
}

// Returns the take that a line goes on in, and the moment.
fn start_of(
  instruction: Instruction,
  earlier: Clip,
  names: [Text],
  edit sources: List<Player>,
) -> (Size, Point) {
  (file, place) = instruction.resumes()
  (source, here) = if file is some(name) {
    (source_named(name, names), Point {})
  } else {
    (earlier.source, earlier.to)
  }

  from = places.locate(edit sources[source], here, place)
  if instruction is not :splice_by(_, _, _) { return (source, from) }
  sources[earlier.source].seek(earlier.to.index)
  picture = copy sources[earlier.source].screen
  (source, retakes.arrival(edit sources[source], from, picture))
}

// Returns as much of the rest of a take as comes before this line.
fn ended_by(
  instruction: Instruction,
  rest: Clip,
  names: [Text],
  edit sources: List<Player>,
) -> Clip {
  (until, hold) = match instruction {
    :cut(at, _) | :splice(at, _, _) | :splice_by(at, _, _) | :switch(_, at) => (copy at, 0)
    :hold(time, at) => (copy at, time)
    :open(_, _) => panic("only the first line is a `take`")
  }

  limit = places.locate(edit sources[rest.source], rest.from, until)
  :splice_by(_, file, place) = instruction else return Clip { ..rest, to: limit, hold }
  edit retake = sources[source_named(file, names)]
  from = places.locate(edit retake, Point {}, place)
  offered = pictures.frames(edit retake, from, retake.cast.end())
  to = retakes.departure(edit sources[rest.source], rest.from, limit, offered) else {
    searched = "from {times.text(rest.from.time)} to {times.text(limit.time)}"
    fail Mistake {
      message: "{names[rest.source]} {searched} has no picture in common with {file} from {times.text(from.time)} on",
    }
  }

  Clip { ..rest, to }
}

// Each line starts one span, which the next line ends.
pub spec fn are_asked(spans: [Clip], lines: [Line], names: [Text], sources: [Player]) -> Bool {
  every number, span in spans {
    is_asked(span, spans.get(number - 1) else no_span, lines, number, names, sources)
  }
}

fn spans_of(lines: [Line], names: [Text], edit sources: List<Player>) -> List<Clip> {
  claim same_takes(sources, old sources)
  claim if succeeds {
    result.size == lines.size and are_asked(result, lines, names, old sources)
  }

  var spans = List<Clip>()
  for number in 0..lines.size {
    invariant spans.size == number and same_takes(sources, old sources)

    spans.push(span_of(lines, number, spans.last() else no_span, names, edit sources))
  }

  spans
}

// An empty span would be bridged to, which would put a picture that was cut in the file. But even
// if the rest of the take is only its last instant, someone who skipped to some text wants to see
// it, which someone who cut to the end doesn't. A `trim` or a `keep` after that makes no
// difference.
pub spec fn shown_of(spans: [Clip], lines: [Line]) -> [Clip] {
  last = spans.last() else return []
  shown = spans.filter(span => span.from != span.to or span.hold > 0)
  has_skipped = any i in 0..lines.size {
    lines[i].instruction.aims_at_picture()
      and every j in i + 1..lines.size { lines[j].instruction is :switch(_, _) }
      and every j in i..spans.size { spans[j].from == spans[j].to and spans[j].hold == 0 }
  }

  if has_skipped { shown + [last] } else { shown }
}

fn skips_to_last_instant(spans: [Clip], lines: [Line]) -> Bool {
  last = lines.find_last_where(line => line.instruction is not :switch(_, _)) else return false
  lines[last].instruction.aims_at_picture() and spans[last..].all(span => span.is_empty())
}

fn Instruction.aims_at_picture(self) -> Bool {
  match self {
    :open(_, place) | :cut(_, place) | :hold(_, place) | :splice(_, _, place) =>
      place.anchor is :drawn(_, _) | :gone(_)
    :splice_by(_, _, _) => true
    :switch(_, _) => false
  }
}

pub spec fn Plan.obeys(self, lines: [Line]) -> Bool {
  @spans.size == lines.size
    and are_asked(@spans, lines, @names, @sources)
    and @kept == shown_of(@spans, lines)
    and trims.is_trimmed(@clips, @kept, @sources)
    and (@clips == @kept or @kept.any(clip => clip.trimming != Trimming {}))
}

fn load_takes(lines: [Line], load: fn(Str) -> Cast fails Mistake) -> (List<Text>, List<Player>) {
  var names = List<Text>(), sources = List<Player>()
  for line in lines {
    name = line.instruction.resumes().0 else continue
    if names.has(name) { continue }
    sources.push(Player.new(load(name) catch mistake { fail on_line(line.number, mistake) }))
    names.push(name)
  }

  (names, sources)
}

// `lines` are from `parse`. `load` is called once for each take that they name.
pub fn plan(lines: [Line], load: fn(Str) -> Cast fails Mistake) -> Plan {
  claim if succeeds { result.obeys(lines) and not result.clips.is_empty() }

  var (names, sources) = load_takes(lines, load)
  spans = spans_of(lines, names, edit sources)
  var kept = spans.filter(span => not span.is_empty())
  if skips_to_last_instant(spans, lines) { kept.push(spans[spans.size - 1]) }
  prove kept == shown_of(spans, lines)
  clips = trims.trimmed(edit sources, kept)
  if clips.is_empty() { fail Mistake { message: "the list keeps nothing" } }
  prove are_asked(spans, lines, names, sources)
  Plan { names, sources, kept, clips, spans: proof_only(spans) }
}

pub spec fn held_by(line: Line) -> Int {
  if line.instruction is :hold(time, _) { time } else { 0 }
}

// Leaving out the empty spans loses no time, and every hold in the list counts exactly once.
pub proof fn no_time_is_lost(made: Plan, lines: [Line]) {
  require made.obeys(lines), lines.size > 0
  claim made.kept.sum(clip => clip.to.time - clip.from.time)
    == made.spans.sum(span => span.to.time - span.from.time)
  claim made.clips.sum(clip => clip.hold) == lines[1..].sum(line => held_by(line))

  prove every i in 0..lines.size - 1 { made.spans[i].hold == held_by(lines[i + 1]) }
  prove made.spans[lines.size - 1].hold == 0
  prove made.spans[..lines.size - 1].sum(span => span.hold) == lines[1..].sum(line => held_by(line))
  prove made.spans.sum(span => span.hold) == lines[1..].sum(line => held_by(line))
}

// A list with no `trim` or `keep` shows its spans whole.
pub proof fn nothing_is_trimmed_unasked(made: Plan, lines: [Line]) {
  require made.obeys(lines), every line in lines { line.instruction is not :switch(_, _) }
  claim made.clips == shown_of(made.spans, lines)

  prove every i in 0..lines.size { made.spans[i].trimming == Trimming {} }
}

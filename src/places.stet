// How a person names a moment of a take, by time or by visible text, and how it's found.
import ./cast { Cast, Point }
import ./player { Player }
import ./search { Needle, Search, Step }
import ./times { Micros }
import ./words { Mistake, Words }

pub type Count = Int where it >= 1

pub type Anchor =
  | start
  | end
  | here
  | time(Micros)
  | drawn(Needle, Count)   // just after the text is drawn for the nth time
  | before(Needle, Count)  // just before that
  | gone(Needle)           // just after it's no longer anywhere on the screen

pub type Offset = Int where -times.max_time <= it <= times.max_time
pub data Place { anchor: Anchor, offset: Offset = 0 }

pub fn parse(edit words: Words) -> Place {
  anchor = parse_anchor(edit words)
  if words.eat("+") { return Place { anchor, offset: parse_time(edit words) } }
  if words.eat("-") { return Place { anchor, offset: -parse_time(edit words) } }
  Place { anchor }
}

// Reads a place that stands by itself, as on the command line.
pub fn parse_alone(written: Str) -> Place {
  var line = Words.of(written)
  place = parse(edit line)
  line.expect_end()
  place
}

pub fn parse_time(edit words: Words) -> Micros {
  words.bare_as(times.parse) else fail words.expected("a time, such as 1.5s")
}

fn parse_anchor(edit words: Words) -> Anchor {
  if words.eat("start") { return :start }
  if words.eat("end") { return :end }
  if words.eat("here") { return :here }
  if words.bare_as(times.parse) is some(time) { return :time(time) }
  if words.eat("gone") { return :gone(parse_needle(edit words, "text in quotes")) }

  is_before = words.eat("before")
  count = words.bare_as(ordinal)
  wanted = if is_before or count is not none {
    "text in quotes"
  } else {
    "a time or text in quotes"
  }

  needle = parse_needle(edit words, wanted)
  if is_before { :before(needle, count else 1) } else { :drawn(needle, count else 1) }
}

// Reads "2nd" and the like.
fn ordinal(word: Str) -> Count? {
  digits = try ["st", "nd", "rd", "th"].filter_map(ending => word.strip_suffix(ending)).first()
  Count.of(try digits.to_int())
}

fn parse_needle(edit words: Words, wanted: Str) -> Needle {
  text = words.next_as(word => if word.is_quoted { copy word.text } else { none })
    else fail words.expected(wanted)

  Needle.of(text) else fail Mistake { message: "\"{text}\" isn't text that a screen can show" }
}

// All that happened up to this time has happened at the point, and nothing later.
pub spec fn is_at_time(recording: Cast, time: Int, point: Point) -> Bool {
  point.time == time and every i in 0..recording.events.size {
    (i < point.index) == (recording.events[i].time <= time)
  }
}

// Of text, this says only which side of an event is meant, and not which event.
pub spec fn is_at_anchor(recording: Cast, here: Point, anchor: Anchor, point: Point) -> Bool {
  events = recording.events
  match anchor {
    :start => point.index == 0 and point.time == 0
    :end => point.index == events.size and point.time == recording.length
    :here => point == here
    :time(time) => is_at_time(recording, time, point)
    :before(_, _) =>
      here.index <= point.index < events.size and point.time == events[point.index].time
    :drawn(_, _) | :gone(_) =>
      here.index < point.index <= events.size and point.time == events[point.index - 1].time
  }
}

pub spec fn is_at(recording: Cast, here: Point, place: Place, point: Point) -> Bool {
  if place.offset == 0 { return is_at_anchor(recording, here, place.anchor, point) }
  any base: Point {
    is_at_anchor(recording, here, place.anchor, base)
      and is_at_time(recording, base.time + place.offset, point)
  }
}

// Text is looked for from `here` on, and a place that's earlier than `here` is a mistake.
pub fn locate(edit source: Player, here: Point, place: Place) -> Point {
  require source.cast.has(here)
  claim identical(source.cast, old source.cast)
  claim if succeeds { source.cast.has(result) and here.is_at_or_before(result) }
  claim if succeeds { is_at(source.cast, here, place, result) }

  // A time is refused only if it's outside the take, or has been passed.
  claim if place.anchor is :time(time) and place.offset == 0 {
    succeeds == (here.time <= time <= source.cast.length)
  }

  anchor = match place.anchor {
    :start => Point {}
    :end => source.cast.end()
    :here => here
    :time(time) => at_time(source, time)
    :drawn(needle, count) => {
      index = event_that_draws(edit source, here, needle, count)
      source.cast.after(index)
    }
    :before(needle, count) => {
      index = event_that_draws(edit source, here, needle, count)
      source.cast.before(index)
    }
    :gone(needle) => {
      index = event_that_removes(edit source, here, needle)
      source.cast.after(index)
    }
  }

  point = if place.offset == 0 { anchor } else { at_time(source, anchor.time + place.offset) }
  if not here.is_at_or_before(point) {
    fail Mistake {
      message: "{times.text(point.time)} is earlier than the edits have reached, at {times.text(here.time)}",
    }
  }

  point
}

fn at_time(source: Player, time: Int) -> Point {
  length = source.cast.length
  if not (0 <= time <= length) {
    fail Mistake { message: "that's outside the take, which runs from 0s to {times.text(length)}" }
  }

  source.cast.point_at(time)
}

// Returns the index of the event that draws the needle for the nth time from `here`.
fn event_that_draws(edit source: Player, here: Point, needle: Needle, count: Count) -> Size {
  source.seek(here.index)
  var search = Search.new(needle, copy source.screen, here.time), played = here.index
  while played < source.cast.events.size {
    invariant played >= here.index

    step = Step.first_of(source.cast.events[played..])
    search.play(step)
    played += step.events.size
    if search.drawings == count { return played - 1 }
  }

  since = times.text(here.time)
  why = if search.drawings > 0 {
    "is drawn only {search.drawings.with_noun("time", "times")} after {since}"
  } else if needle.is_on(source.screen) {
    "is already on the screen at {since}, and isn't drawn again; `here` names that moment"
  } else if search.first_covered is some(time) {
    "is behind a full-screen program at {times.text(time)}, and isn't drawn again"
  } else {
    "isn't on the screen after {since}"
  }

  fail Mistake { message: "\"{needle.text}\" {why}" }
}

// Returns the index of the first event from `here` that takes the needle's last copy off the
// screen.
fn event_that_removes(edit source: Player, here: Point, needle: Needle) -> Size {
  source.seek(here.index)
  var screen = copy source.screen, played = here.index
  var was_showing = needle.is_on(screen)
  while played < source.cast.events.size {
    invariant played >= here.index

    step = Step.first_of(source.cast.events[played..])
    step.apply(edit screen)
    played += step.events.size
    is_showing = needle.is_on(screen)
    if was_showing and not is_showing { return played - 1 }
    was_showing = is_showing
  }

  why = if was_showing { "never leaves" } else { "isn't on" }
  fail Mistake { message: "\"{needle.text}\" {why} the screen after {times.text(here.time)}" }
}

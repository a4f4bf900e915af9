// Reads an edit list, and works out which spans of which takes it keeps. Each line carries on from
// the moment where the one before it left off:
//
//     take FILE [from PLACE]
//     cut from PLACE to PLACE
//     hold TIME at PLACE
//     splice at PLACE into FILE [from PLACE]
import ./cast { Cast, Point }
import ./places { Place }
import ./player { Player }
import ./times { Micros }
import ./words { Mistake, Words }

// A span of a take that's kept, and how long its last picture is then held.
pub data Clip {
  source: Size,
  from: Point,
  to: Point,
  hold: Micros,
  line: Int,  // the `take`, `cut` or `splice` that led to this part of the take
}

pub fn Clip.span(self) -> Int { @to.time - @from.time }

pub fn Clip.continues(self, previous: Clip) -> Bool {
  @source == previous.source and @from == previous.to
}

pub fn Clip.lies_in(self, source: Cast) -> Bool {
  source.has(@from) and source.has(@to) and @from.is_at_or_before(@to)
}

// The sources are in the order in which the list first names them.
pub data Plan { names: List<Text> = [], sources: List<Player> = [], clips: List<Clip> = [] }

type Edit = open(Text, Place) | cut(Place, Place) | hold(Micros, Place) | splice(Place, Text, Place)

fn parse_edit(edit words: Words) -> Edit {
  if words.eat("take") {
    (file, from) = parse_source(edit words)
    :open(file, from)
  } else if words.eat("cut") {
    from = parse_place_after("from", edit words)
    :cut(from, parse_place_after("to", edit words))
  } else if words.eat("hold") {
    time = places.parse_time(edit words)
    :hold(time, parse_place_after("at", edit words))
  } else if words.eat("splice") {
    at = parse_place_after("at", edit words)
    if not words.eat("into") { fail words.expected("`into`") }
    (file, from) = parse_source(edit words)
    :splice(at, file, from)
  } else {
    fail words.expected("`take`, `cut`, `hold` or `splice`")
  }
}

fn parse_place_after(keyword: Str, edit words: Words) -> Place {
  if not words.eat(keyword) { fail words.expected("`{keyword}`") }
  places.parse(edit words)
}

fn parse_source(edit words: Words) -> (Text, Place) {
  file = words.next_as(word => copy word.text) else fail words.expected("a take's file")
  (
    file,
    if words.is_empty() { Place { anchor: :start } } else { parse_place_after("from", edit words) },
  )
}

// `here` is where the edits have reached, and where the next clip starts.
type Editor {
  plan: Plan = Plan {},
  source: Size = 0,
  here: Point = Point {},
  line: Int = 0,
  // Whether `here` was named by what's on the screen there.
  is_at_text: Bool = false,
}

fn Editor.skip_to(edit self, place: Place) {
  @here = places.locate(edit @plan.sources[@source], @here, place)
  @is_at_text = place.anchor is :drawn(_, _) | :gone(_)
}

fn Editor.keep_until(edit self, place: Place, hold: Micros) {
  from = @here
  @skip_to(place)

  // An empty clip would be bridged to, which would put a picture that was cut in the file.
  if from != @here or hold > 0 {
    @plan.clips.push(Clip { source: @source, from, to: @here, hold, line: @line })
  }
}

fn Editor.open(edit self, file: Str, from: Place, load: fn(Str) -> Cast fails Mistake) {
  @source = @plan.names.find(file) else @plan.names.size
  if @source == @plan.names.size {
    @plan.sources.push(Player.new(load(file)))
    @plan.names.push(file)
  }

  @here = Point {}
  @skip_to(from)
}

fn Editor.follow(edit self, written: Str, line: Int, load: fn(Str) -> Cast fails Mistake) {
  var words = Words.of(written)
  if words.is_empty() { return }
  step = parse_edit(edit words)
  words.expect_end()
  if (step is :open(_, _)) != @plan.sources.is_empty() {
    fail Mistake { message: "a list starts with one `take`, and goes on to others with `splice`" }
  }

  match step {
    :open(file, from) => @open(file, from, load)
    :cut(from, to) => {
      @keep_until(from, 0)
      @skip_to(to)
    }
    :hold(time, at) => @keep_until(at, time)
    :splice(at, file, from) => {
      @keep_until(at, 0)
      @open(file, from, load)
    }
  }

  if step is not :hold(_, _) { @line = line }
}

// Keeps the rest of the take. Even if that's only its last instant, someone who skipped to some
// text wants to see it, which someone who cut to the end doesn't.
fn Editor.finish(edit self) {
  clip = Clip {
    source: @source,
    from: @here,
    to: @plan.sources[@source].cast.end(),
    hold: 0,
    line: @line,
  }

  if clip.from != clip.to or @is_at_text { @plan.clips.push(clip) }
}

// `load` is called once for each take that the list names. The plan has at least one clip.
pub fn plan(list: Str, load: fn(Str) -> Cast fails Mistake) -> Plan {
  var editor = Editor {}
  for index, written in list.lines() {
    editor.follow(written, index + 1, load) catch mistake {
      fail Mistake { message: "line {index + 1}: {mistake.message}" }
    }
  }

  if not editor.plan.sources.is_empty() { editor.finish() }
  if editor.plan.clips.is_empty() { fail Mistake { message: "the list keeps nothing" } }
  editor.plan
}

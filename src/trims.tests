// A slow model of trimming and retakes, as README.md describes them under "Letting the editor find
// the cuts". It plays a take a step at a time and compares whole screens, and knows nothing of
// fingerprints or clips.
import random
import ./cast { Change, Header }
import ./clips { Cause }
import ./film
import ./jumps
import ./plans
import ./samples { planned, size, whole }
import ./screen { Screen }
import ./times

// A step is an event, or none for a second of waiting. There's a screen before and after each.
data Take { recording: Cast, steps: List<Change?>, screens: List<Screen> }

const keys: [Str] = ["a", "a", "b", "\u{8}^[K", "\u{8}^[K", "\r^[K"]
const others: [Str] = ["^[m", "^[31m", "\r\n", "^[H^[2J", "^[?25l", "^[?25h", "^7^[Hx^8", "^[A"]

fn random_step(edit rng: random.Rng) -> Change? {
  match rng.below(20) {
    0 => :marker("here")
    1..=2 => :output(whole("^]0;title\u{7}"))
    3..=4 => :output(whole(others[rng.below(others.size)]))
    5..=12 => :output(whole(keys[rng.below(keys.size)]))
    else => none
  }
}

fn random_take(edit rng: random.Rng) -> Take {
  var recording = Cast.new(Header { size: size("4x2") }), screen = Screen.new(size("4x2"))
  var steps = List.filled_by(40, _ => random_step(edit rng)), screens: List<Screen> = [copy screen]
  steps.push(none)
  for step in steps {
    if step is some(change) {
      recording.add(change)
      player.apply(edit screen, change)
    } else {
      recording.wait_until(recording.length + times.second)
    }

    screens.push(screen)
  }

  Take { recording, steps, screens }
}

fn numbers(from: Int, to: Int) -> List<Int> { List.filled_by(to - from, i => from + i) }

fn Take.seconds_at(self, at: Int) -> Int { @steps[..at].count(step => step is none) }

fn shows_cursor(screen: Screen) -> Bool { screen.settings.is_on(:show_cursor) }

fn has_same_picture(a: Screen, b: Screen) -> Bool {
  jumps.measure(a, b).description() == "nothing changes" and shows_cursor(a) == shows_cursor(b)
}

fn Take.changes_picture(self, at: Int) -> Bool {
  not has_same_picture(@screens[at], @screens[at + 1])
}

// Returns where the output that last brings a picture back ends, if the step at `from` leaves it.
fn Take.end_of_typo(self, from: Int, limit: Int) -> Int? {
  first = @screens[from]
  if not @changes_picture(from) or not shows_cursor(first) { return none }
  var end: Int? = none
  for at in from..limit {
    screen = @screens[at + 1]
    if @steps[at] is some(:marker(_)) or not shows_cursor(screen) { break }
    if screen.cursor.row != first.cursor.row { break }
    if jumps.measure(first, screen).rows.any(row => row != first.cursor.row + 1) { break }
    if @changes_picture(at) and has_same_picture(first, screen) { end = at + 1 }
  }

  end
}

// Returns why each step from `from` to `to` is left out, or `no_cut`.
fn Take.fates(self, from: Int, to: Int, trimming: Trimming) -> List<Cause> {
  var fates = List<Cause>(), waited = 0
  while from + fates.size < to {
    at = from + fates.size
    if trimming.typos is not none and @end_of_typo(at, to) is some(end) {
      fates.grow_by(end - at, :typo)
      continue
    }

    is_visible = numbers(at, to).map(i => @changes_picture(i) or @steps[i] is some(:marker(_)))
    if is_visible[0] { waited = 0 }
    if @steps[at] is none { waited += 1 }

    // Output that shows nothing doesn't part a typo from a wait that's lost too.
    waits_on = @steps[at..at + (is_visible.find(true) else (to - at))].has(none)
    follows_cut = fates.last() is some(:typo | :pause)
    is_lost = trimming.pauses is some(limit)
      and (waited * times.second > limit.time
        or (waited * times.second == limit.time
          and @steps[at] is not none
          and follows_cut
          and waits_on))

    fates.push(if is_lost { :pause } else { :no_cut })
  }

  fates
}

// Returns where to leave a take, and where to go on in its retake.
fn Take.meets(self, here: Int, limit: Int, retake: Take, from: Int) -> (Int, Int)? {
  for at in reverse here..limit + 1 {
    if @screens[at].text().is_empty() or (at > here and not @changes_picture(at - 1)) { continue }
    found = retake.screens[from..].find_where(screen => has_same_picture(@screens[at], screen))
    if found is some(steps) { return (at, from + steps) }
  }

  none
}

// A take, by its number, and how many of its steps have been played.
type Moment = (Int, Int)

// An edit list as it's written, and what it should lead to. `story` has the moment at which each
// step and each second of a hold starts, and `cuts` has those since the last of them.
data Model {
  takes: List<Take>,
  list: List<Text> = ["take 0"],
  here: Moment = (0, 0),
  trimming: Trimming = Trimming {},
  cuts: List<Lead> = [],
  reached: Moment? = none,
  seconds: Int = 0,
  story: List<Text> = [],
}

fn Model.name(self, moment: Moment) -> Text {
  "{moment.0} at {@takes[moment.0].seconds_at(moment.1)}s"
}

// Shows what's next, and first tells of a join if that's not where the film has got to.
fn Model.show(edit self, what: Str, seconds: Int, steps: Int) {
  if @reached is some(left) and left != @here {
    named = @cuts.last_where(cut => cut.cause is :asked)
      else @cuts.last_where(cut => cut.cause is :typo)
      else @cuts.last()
      else panic("something was cut")

    route = if @cuts.any(cut => cut.is_found) {
      " from {@name(left)} to {@name(@here)}"
    } else {
      ""
    }

    @story.push("join at {@seconds}s, line {named.line}{route}")
  }

  @story.push("{what} {@name(@here)}")
  @cuts.clear()
  @seconds += seconds
  @reached = (@here.0, @here.1 + steps)
}

fn Model.keep_until(edit self, to: Int) {
  for fate in @takes[@here.0].fates(@here.1, to, @trimming) {
    if fate is :no_cut {
      step = copy @takes[@here.0].steps[@here.1]
      if step is none { @show("wait", 1, 1) } else { @show("event", 0, 1) }
    } else {
      line = if fate is :typo { @trimming.typos } else { @trimming.pauses?.line }
      @cuts.push(Lead { line: line else panic("it's on"), cause: fate, is_found: true })
    }

    @here.1 += 1
  }
}

// Returns a moment from this one on that's not the take's last, and a place that names it.
fn Take.random_place(self, from: Int, reach: Int, edit rng: random.Rng) -> (Int, Text) {
  waits = numbers(from, @steps.size).filter(at => @steps[at] is none)
  at = waits[rng.below(min(reach, waits.size))]
  (at, "{@seconds_at(at)}s")
}

// Returns false if the line has to fail.
fn Model.add_line(edit self, edit rng: random.Rng) -> Bool {
  (line, source, other) = (@list.size + 1, @here.0, rng.below(2))
  (at, place) = if rng.below(3) == 0 {
    (@here.1, copy "here")
  } else {
    @takes[source].random_place(@here.1, 8, edit rng)
  }

  (from, start) = @takes[other].random_place(0, 6, edit rng)
  kind = rng.below(12)
  if kind < 2 {
    @list.push("splice by {place} into {other} from {start}")
    (leaves, enters) = @takes[source].meets(@here.1, at, @takes[other], from) else return false
    @keep_until(leaves)
    @cuts.push(Lead { line, cause: :asked, is_found: true })
    @here = (other, enters)
    return true
  }

  @keep_until(at)
  match kind {
    2 => {
      @list.push("splice at {place} into {other} from {start}")
      @cuts.push(Lead { line, cause: :asked })
      @here = (other, from)
    }
    3 => {
      (to, end) = @takes[source].random_place(at, 3, edit rng)
      @list.push("cut from {place} to {end}")
      @cuts.push(Lead { line, cause: :asked })
      @here.1 = to
    }
    4 => {
      @list.push("hold 3s at {place}")
      @show("hold", 3, 0)
    }
    5 => {
      @list.push("keep typos from {place}")
      @trimming.typos = none
    }
    6 => {
      @list.push("keep pauses from {place}")
      @trimming.pauses = none
    }
    7..=9 => {
      @list.push("trim typos from {place}")
      @trimming.typos = line
    }
    else => {
      seconds = 1 + rng.below(2)
      @list.push("trim pauses to {seconds}s from {place}")
      @trimming.pauses = Limit { time: seconds * times.second, line }
    }
  }

  true
}

// Tells what the editor made as the model does.
fn story_of(made: plans.Plan) -> List<Text> {
  joins = film.assemble(made.sources, made.clips).joins
  var story = List<Text>()
  for number, clip in made.clips {
    name = made.names[clip.source]
    if joins.first_where(join => join.clip == number) is some(join) {
      earlier = made.clips[number - 1]
      left = "{made.names[earlier.source]} at {times.text(earlier.to.time)}"
      route = if clip.lead.is_found {
        " from {left} to {name} at {times.text(clip.from.time)}"
      } else {
        ""
      }

      story.push("join at {times.text(join.time)}, line {join.line}{route}")
      if clip.lead.cause is not :asked { expect join.jump == jumps.Jump {} }
    }

    var at = clip.from
    while at != clip.to {
      is_event = at.index < clip.to.index and made.sources[clip.source].cast.before(at.index) == at
      story.push("{if is_event { "event" } else { "wait" }} {name} at {times.text(at.time)}")
      if is_event { at.index += 1 } else { at.time += times.second }
    }

    if clip.hold > 0 { story.push("hold {name} at {times.text(at.time)}") }
  }

  story
}

test "the editor keeps the steps that the model does, and has the same joins" (seed: u64) {
  var rng = random.new(seed)
  for _ in 0..10 {
    var model = Model { takes: [random_take(edit rng), random_take(edit rng)] }
    recordings = model.takes.map(each_take => copy each_take.recording)
    for _ in 0..8 {
      before = copy model
      if model.add_line(edit rng) { continue }
      message = {
        _ = planned(model.list.join("\n"), recordings)
        copy "it succeeded"
      } catch mistake {
        copy mistake.message
      }

      expect message.starts_with("line {model.list.size}: ")
      expect message.contains("no picture in common")
      model = before
    }

    model.keep_until(model.takes[model.here.0].steps.size)
    expect story_of(planned(model.list.join("\n"), recordings)) == model.story
  }
}

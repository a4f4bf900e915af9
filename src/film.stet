// Puts clips together into the finished recording.
part proofs/film

import ./bridge
import ./cast { Cast, Header, Point }
import ./clips { Clip, screen_in }
import ./covers { same_front }
import ./jumps { Jump }
import ./player { Player, screen_at }
import ./screen { Screen }
import ./times { Micros }
import ./words { Mistake }

// Where the film goes on from another moment than the one that it had reached. `clip` is the number
// of the clip that starts there, and `line` is the edit that led to it.
pub data Join { clip: Size, time: Micros, line: Int, jump: Jump }

// `starts` has the moment at which each clip starts, just after its bridge.
pub data Film { cast: Cast, starts: List<Point>, joins: List<Join> }

pub spec fn total_length(clips: [Clip]) -> Int {
  clips.sum(clip => clip.to.time - clip.from.time + clip.hold)
}

// Whether `at` is as far into the film's copy of a clip as `moment` is into the clip. The whole of
// a hold stands for the clip's last moment.
pub spec fn stands_for(at: Point, start: Point, moment: Point, clip: Clip) -> Bool {
  delay = (at.time - start.time) - (moment.time - clip.from.time)
  clip.from.is_at_or_before(moment)
    and moment.is_at_or_before(clip.to)
    and at.index - start.index == moment.index - clip.from.index
    and (delay == 0 or (moment == clip.to and 0 <= delay <= clip.hold))
}

// Every moment of the clip is a moment of the film, at which it has the same front. That's all of
// the screen but its covered rows, which src/covers.stet explains.
pub spec fn shows_same_fronts(film: Cast, start: Point, source: Cast, clip: Clip) -> Bool {
  every moment: Point, at: Point {
    if source.has(moment) and stands_for(at, start, moment, clip) {
      film.has(at) and same_front(screen_at(film, at.index), screen_at(source, moment.index))
    }
  }
}

// Whether this clip starts anywhere but where the one before it ended.
pub spec fn is_joined(clips: [Clip], number: Int) -> Bool {
  0 < number < clips.size
    and (clips[number].source != clips[number - 1].source
      or clips[number].from != clips[number - 1].to)
}

// Compares the last screen before this clip with its first.
pub spec fn difference_at(sources: [Player], clips: [Clip], number: Int) -> jumps.Difference? {
  opaque

  (earlier, later) = (try clips.get(number - 1), try clips.get(number))
  jumps.difference(
    try screen_in(sources, earlier, earlier.to),
    try screen_in(sources, later, later.from),
  )
}

pub spec fn is_join(join: Join, sources: [Player], clips: [Clip]) -> Bool {
  is_joined(clips, join.clip)
    and join.time == total_length(clips[..join.clip])
    and join.line == clips[join.clip].lead.line
    and difference_at(sources, clips, join.clip) is some(difference)
    and jumps.states(join.jump, difference)
}

pub spec fn are_joins(joins: [Join], sources: [Player], clips: [Clip]) -> Bool {
  opaque

  every join in joins { is_join(join, sources, clips) }
}

pub fn assemble(take sources: List<Player>, clips: [Clip]) -> Film {
  require not clips.is_empty()
  require every clip in clips {
    clip.source < sources.size and clip.lies_in(sources[clip.source].cast)
  }

  // The finished length equals the kept spans plus the added holds.
  claim fails == (total_length(clips) > times.max_time)
  claim if succeeds { result.cast.length == total_length(clips) }

  // The clips follow one another, and every kept moment has the front that it had in its take.
  claim if succeeds {
    result.starts.size == clips.size and every number, clip in clips {
      result.starts[number].time == total_length(clips[..number])
        and shows_same_fronts(
          result.cast,
          result.starts[number],
          (old sources)[clip.source].cast,
          clip,
        )
    }
  }

  // Nothing is drawn after the last clip.
  claim if succeeds {
    same_front(
      screen_at(result.cast, result.cast.events.size),
      screen_in(old sources, clips[clips.size - 1], clips[clips.size - 1].to),
    )
  }

  // Every join is listed once, in order, and is measured on the screens that meet there.
  claim if succeeds {
    result.joins.map(join => join.clip)
      == range_list(0, clips.size).filter(number => is_joined(clips, number))
  }

  claim if succeeds { are_joins(result.joins, old sources, clips) }

  edit opening = sources[clips[0].source]
  opening.seek(clips[0].from.index)
  var film = Player.new(Cast.new(Header { ..opening.cast.header, size: opening.screen.size }))
  var starts = List<Point>(), joins = List<Join>()
  for number, clip in clips {
    invariant has_clips(film.cast, starts, old sources, clips, number)
    invariant are_joins(joins, old sources, clips)

    proof length_grows(clips, number + 1)
    if film.cast.length + clip.duration() + clip.hold > times.max_time {
      fail Mistake { message: "the finished recording would be over 31 years long" }
    }

    edit source = sources[clip.source]
    source.seek(clip.from.index)
    film.seek(film.cast.events.size)
    is_at_join = number > 0 and not clip.continues(clips[number - 1])
    if is_at_join {
      add_join(edit joins, film, source, clips, number, proof_only(old sources))
    }

    if is_at_join or number == 0 { add_bridge(edit film, source, kept_until(clips, number)) }
    starts.push(film.cast.end())
    add_clip(edit film, edit source, clip)
  }

  prove every i, clip in clips {
    shows_same_fronts(film.cast, starts[i], (old sources)[clip.source].cast, clip)
  } by {
    carried_is_shown(film.cast, starts[i], (old sources)[clip.source].cast, clip)
  }

  Film { cast: film.cast, starts, joins }
}

// Returns how many of its take's events have happened at the next join after this clip's start, or
// else at the film's end.
fn kept_until(clips: [Clip], number: Size) -> Size {
  var last = number
  while last + 1 < clips.size and clips[last + 1].continues(clips[last]) { last += 1 }
  clips[last].to.index
}

fn add_join(
  edit joins: List<Join>,
  film: Player,
  source: Player,
  clips: [Clip],
  number: Size,
  sources: ProofOnly<List<Player>>,
) {
  proved require is_joined(clips, number) and film.cast.length == total_length(clips[..number])
  proved require same_front(
    film.screen,
    screen_in(sources, clips[number - 1], clips[number - 1].to),
  )
  proved require screen_in(sources, clips[number], clips[number].from) == source.screen
  proved require are_joins(joins, sources, clips)
  claim are_joins(joins, sources, clips)
  claim joins.map(join => join.clip) == (old joins).map(join => join.clip) + [number]

  jump = jumps.measure(film.screen, source.screen)
  joins.push(Join { clip: number, time: film.cast.length, line: clips[number].lead.line, jump })
}

// Bridges to the source's screen, or to a stand-in for it that will do until `end` of the source's
// events have happened. A bridge takes no time.
fn add_bridge(edit film: Player, source: Player, end: Size) {
  claim extends(old film.cast, film.cast) and film.cast.length == old film.cast.length
  claim film.played == film.cast.events.size and same_front(film.screen, source.screen)

  stand_in = covers.stand_in(film.screen, source.screen, source.cast.events[source.played..end])
  bridge_to(edit film, stand_in else source.screen)
}

// A bridge is played before it's trusted, so a wrong one is never written.
fn bridge_to(edit film: Player, wanted: Screen) {
  claim extends(old film.cast, film.cast) and film.cast.length == old film.cast.length
  claim screen_at(film.cast, film.cast.events.size) == wanted and film.screen == wanted

  drawing = bridge.between(film.screen, wanted)
  if film.screen.size != wanted.size { film.add(:resize(wanted.size)) }
  if not drawing.text.is_empty() { film.add(:output(drawing)) }
  film.seek(film.cast.events.size)
  if film.screen != wanted { panic("a bridge doesn't lead to the screen that it should") }
}

// The film has been played to its end, and the source to the clip's start.
fn add_clip(edit film: Player, edit source: Player, clip: Clip) {
  proved require clip.lies_in(source.cast) and source.played == clip.from.index
  proved require film.played == film.cast.events.size and same_front(film.screen, source.screen)
  claim identical(source.cast, old source.cast) and extends(old film.cast, film.cast)
  claim film.cast.length == old film.cast.length + clip.duration() + clip.hold
  claim carries(film.cast, (old film.cast).end(), source.cast, clip)
  claim same_front(
    screen_at(film.cast, film.cast.events.size),
    screen_at(source.cast, clip.to.index),
  )

  start = film.cast.end()
  is_on_stand_in = film.screen != source.screen
  copy_clip(edit film, source.cast, clip)
  if is_on_stand_in {
    covers.confirm_fronts(edit film, start, edit source, clip.from, clip.to)
  }

  proof fronts_stay_equal(film.cast, start, source.cast, clip, clip.to.index - clip.from.index)
}

fn copy_clip(edit film: Player, source: Cast, clip: Clip) {
  proved require clip.lies_in(source)
  claim extends(old film.cast, film.cast)
  claim film.cast.length == old film.cast.length + clip.duration() + clip.hold
  claim film.cast.events.size == old film.cast.events.size + clip.to.index - clip.from.index
  claim keeps_pace(film.cast, (old film.cast).end(), source, clip)

  spec start = film.cast.end()
  shift = film.cast.length - clip.from.time
  for index in clip.from.index..clip.to.index {
    invariant film.cast.events.size == start.index + index - clip.from.index

    film.wait_until(source.events[index].time + shift)
    film.add(source.events[index].change)
  }

  film.wait_until(clip.to.time + shift + clip.hold)
}

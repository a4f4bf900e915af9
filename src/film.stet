// Puts clips together into the finished recording.
part proofs/film

import ./bridge
import ./cast { Cast, Header, Point }
import ./edits { Clip }
import ./jumps { Jump }
import ./player { Player, replay }
import ./screen { Screen }
import ./times { Micros }
import ./words { Mistake }

// Where the film goes on from another moment than the one that it had reached. `line` is the edit
// that did that.
pub data Join { time: Micros, line: Int, jump: Jump }

// `starts` has the moment at which each clip starts, just after its bridge.
pub data Film { cast: Cast, starts: List<Point>, joins: List<Join> }

pub spec fn total_length(clips: [Clip]) -> Int {
  clips.sum(clip => clip.to.time - clip.from.time + clip.hold)
}

// Whether `at` is as far into the film's copy of a clip as `moment` is into the clip. The whole of
// a hold stands for the clip's last moment.
pub spec fn stands_for(at: Point, start: Point, moment: Point, clip: Clip) -> Bool {
  delay = (at.time - start.time) - (moment.time - clip.from.time)
  clip.from.is_at_or_before(moment)
    and moment.is_at_or_before(clip.to)
    and at.index - start.index == moment.index - clip.from.index
    and (delay == 0 or (moment == clip.to and 0 <= delay <= clip.hold))
}

pub spec fn screen_at(recording: Cast, index: Int) -> Screen? {
  if 0 <= index <= recording.events.size {
    replay(recording.header.size, recording.events[..index])
  } else {
    none
  }
}

// Every moment of the clip is a moment of the film, at which it has the same screen.
pub spec fn shows_exactly(film: Cast, start: Point, source: Cast, clip: Clip) -> Bool {
  every moment: Point, at: Point {
    if source.has(moment) and stands_for(at, start, moment, clip) {
      film.has(at) and screen_at(film, at.index) == screen_at(source, moment.index)
    }
  }
}

pub fn assemble(take sources: List<Player>, clips: [Clip]) -> Film {
  require not clips.is_empty()
  require every clip in clips {
    clip.source < sources.size and clip.lies_in(sources[clip.source].cast)
  }

  // The finished length equals the kept spans plus the added holds.
  claim fails == (total_length(clips) > times.max_time)
  claim if succeeds { result.cast.length == total_length(clips) }

  // The clips follow one another, and every kept moment shows the screen that it did in its take.
  claim if succeeds {
    result.starts.size == clips.size and every number, clip in clips {
      result.starts[number].time == total_length(clips[..number])
        and shows_exactly(result.cast, result.starts[number], (old sources)[clip.source].cast, clip)
    }
  }

  edit opening = sources[clips[0].source]
  opening.seek(clips[0].from.index)
  var film = Player.new(Cast.new(Header { ..opening.cast.header, size: opening.screen.size }))
  var starts = List<Point>(), joins = List<Join>()
  for number, clip in clips {
    invariant film.cast.length == total_length(clips[..number]) and starts.size == number
    invariant every i in 0..number {
      carries(film.cast, starts[i], (old sources)[clips[i].source].cast, clips[i])
    }

    proof length_grows(clips, number + 1)
    if film.cast.length + clip.span() + clip.hold > times.max_time {
      fail Mistake { message: "the finished recording would be over 31 years long" }
    }

    edit source = sources[clip.source]
    source.seek(clip.from.index)
    film.seek(film.cast.events.size)
    if number > 0 and not clip.continues(clips[number - 1]) {
      jump = jumps.measure(film.screen, source.screen)
      joins.push(Join { time: film.cast.length, line: clip.line, jump })
    }

    bridge_to(edit film, source.screen)
    starts.push(film.cast.end())
    copy_clip(edit film, source.cast, clip)
    prove every i in 0..number {
      carries(film.cast, starts[i], (old sources)[clips[i].source].cast, clips[i])
    }
  }

  prove every i, clip in clips {
    shows_exactly(film.cast, starts[i], (old sources)[clip.source].cast, clip)
  } by {
    carried_is_shown(film.cast, starts[i], (old sources)[clip.source].cast, clip)
  }

  Film { cast: film.cast, starts, joins }
}

// A bridge takes no time. It's played before it's trusted, so a wrong one is never written.
fn bridge_to(edit film: Player, wanted: Screen) {
  claim extends(old film.cast, film.cast) and film.cast.length == old film.cast.length
  claim screen_at(film.cast, film.cast.events.size) == wanted

  drawing = bridge.between(film.screen, wanted)
  if film.screen.size != wanted.size { film.add(:resize(wanted.size)) }
  if not drawing.text.is_empty() { film.add(:output(drawing)) }
  film.seek(film.cast.events.size)
  if film.screen != wanted { panic("a bridge doesn't lead to the screen that it should") }
}

fn copy_clip(edit film: Player, source: Cast, clip: Clip) {
  proved require clip.lies_in(source)
  proved require screen_at(film.cast, film.cast.events.size) == screen_at(source, clip.from.index)
  claim extends(old film.cast, film.cast)
  claim film.cast.length == old film.cast.length + clip.span() + clip.hold
  claim carries(film.cast, (old film.cast).end(), source, clip)

  spec start = film.cast.end()
  shift = film.cast.length - clip.from.time
  for index in clip.from.index..clip.to.index {
    invariant film.cast.events.size == start.index + index - clip.from.index

    film.wait_until(source.events[index].time + shift)
    film.add(source.events[index].change)
  }

  film.wait_until(clip.to.time + shift + clip.hold)
}

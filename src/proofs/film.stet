// Why a film shows each clip exactly: its screen is the take's where the clip starts, and the same
// events follow at the same pace. If other rows are behind a full-screen program, most events can't
// reach them, and the screens were compared after those that can.
part of film

// `later` is `earlier` with more at its end.
spec fn extends(earlier: Cast, later: Cast) -> Bool {
  later.header == earlier.header
    and later.length >= earlier.length
    and later.events.size >= earlier.events.size
    and later.events[..earlier.events.size] == earlier.events
    and every i in earlier.events.size..later.events.size { later.events[i].time >= earlier.length }
}

// The film has `count` of the source's events from `from` on, moved to `start`.
spec fn copies(film: Cast, start: Point, source: Cast, from: Point, count: Int) -> Bool {
  start.index + count <= film.events.size
    and from.index + count <= source.events.size
    and every i in start.index..start.index + count {
      film.events[i].change == source.events[i - start.index + from.index].change
        and film.events[i].time - start.time
          == source.events[i - start.index + from.index].time - from.time
    }
}

spec fn keeps_pace(film: Cast, start: Point, source: Cast, clip: Clip) -> Bool {
  count = clip.to.index - clip.from.index
  end_time = start.time + clip.to.time - clip.from.time + clip.hold
  count >= 0
    and copies(film, start, source, clip.from, count)
    and end_time <= film.length
    and (start.index == 0 or film.events[start.index - 1].time <= start.time)
    and (start.index + count == film.events.size
      or end_time <= film.events[start.index + count].time)
}

// Both can be played up to `end`, and have the same front after each event that reaches behind it.
spec fn is_confirmed(film: Cast, start: Point, source: Cast, from: Point, end: Int) -> Bool {
  every i in from.index..end {
    source.events.get(i) is some(event)
      and screen_at(film, start.index + i + 1 - from.index) is some(ours)
      and screen_at(source, i + 1) is some(theirs)
      and (ours.front() == theirs.front() or not player.reaches_behind(event.change))
  }
}

spec fn carries(film: Cast, start: Point, source: Cast, clip: Clip) -> Bool {
  (ours, theirs) = (screen_at(film, start.index), screen_at(source, clip.from.index))
  keeps_pace(film, start, source, clip)
    and same_front(ours, theirs)
    and (ours == theirs or is_confirmed(film, start, source, clip.from, clip.to.index))
}

// The heart of it: equal screens that are given the same event stay equal.
proof fn screens_stay_equal(film: Cast, start: Point, source: Cast, clip: Clip, count: Int) {
  require carries(film, start, source, clip), 0 <= count <= clip.to.index - clip.from.index
  claim same_front(screen_at(film, start.index + count), screen_at(source, clip.from.index + count))
  claim if screen_at(film, start.index) == screen_at(source, clip.from.index) {
    screen_at(film, start.index + count) == screen_at(source, clip.from.index + count)
  }

  if count > 0 {
    screens_stay_equal(film, start, source, clip, count - 1)
    change = source.events[clip.from.index + count - 1].change
    if screen_at(film, start.index + count - 1) is some(ours)
        and screen_at(source, clip.from.index + count - 1) is some(theirs)
        and not player.reaches_behind(change) {
      player.fronts_stay_equal(ours, theirs, change)
    }
  }
}

proof fn carried_is_shown(film: Cast, start: Point, source: Cast, clip: Clip) {
  require carries(film, start, source, clip), clip.lies_in(source)
  claim shows_exactly(film, start, source, clip)
  prove every count in 0..=clip.to.index - clip.from.index {
    same_front(screen_at(film, start.index + count), screen_at(source, clip.from.index + count))
  } by {
    // By induction on the number of events.
    screens_stay_equal(film, start, source, clip, count)
  }
}

proof fn length_grows(clips: [Clip], count: Int) {
  require 0 <= count <= clips.size, every clip in clips { clip.from.time <= clip.to.time }
  claim total_length(clips[..count]) <= total_length(clips)
}

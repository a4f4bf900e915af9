// Why a film shows each clip exactly: its screen is the take's where the clip starts, and the same
// events follow at the same pace.
part of film

// `later` is `earlier` with more at its end.
spec fn extends(earlier: Cast, later: Cast) -> Bool {
  later.header == earlier.header
    and later.length >= earlier.length
    and later.events.size >= earlier.events.size
    and later.events[..earlier.events.size] == earlier.events
    and every i in earlier.events.size..later.events.size { later.events[i].time >= earlier.length }
}

// The film has `count` of the source's events from `from` on, moved to `start`.
spec fn copies(film: Cast, start: Point, source: Cast, from: Point, count: Int) -> Bool {
  start.index + count <= film.events.size
    and from.index + count <= source.events.size
    and every i in start.index..start.index + count {
      film.events[i].change == source.events[i - start.index + from.index].change
        and film.events[i].time - start.time
          == source.events[i - start.index + from.index].time - from.time
    }
}

spec fn carries(film: Cast, start: Point, source: Cast, clip: Clip) -> Bool {
  count = clip.to.index - clip.from.index
  end_time = start.time + clip.to.time - clip.from.time + clip.hold
  count >= 0
    and copies(film, start, source, clip.from, count)
    and screen_at(film, start.index) == screen_at(source, clip.from.index)
    and end_time <= film.length
    and (start.index == 0 or film.events[start.index - 1].time <= start.time)
    and (start.index + count == film.events.size
      or end_time <= film.events[start.index + count].time)
}

// The heart of it: equal screens that are given the same event stay equal.
proof fn screens_stay_equal(film: Cast, start: Point, source: Cast, clip: Clip, count: Int) {
  require carries(film, start, source, clip), 0 <= count <= clip.to.index - clip.from.index
  claim screen_at(film, start.index + count) == screen_at(source, clip.from.index + count)

  if count > 0 { screens_stay_equal(film, start, source, clip, count - 1) }
}

proof fn carried_is_shown(film: Cast, start: Point, source: Cast, clip: Clip) {
  require carries(film, start, source, clip), clip.lies_in(source)
  claim shows_exactly(film, start, source, clip)
  prove every count in 0..=clip.to.index - clip.from.index {
    screen_at(film, start.index + count) == screen_at(source, clip.from.index + count)
  } by {
    // By induction on the number of events.
    screens_stay_equal(film, start, source, clip, count)
  }
}

proof fn length_grows(clips: [Clip], count: Int) {
  require 0 <= count <= clips.size, every clip in clips { clip.from.time <= clip.to.time }
  claim total_length(clips[..count]) <= total_length(clips)
}

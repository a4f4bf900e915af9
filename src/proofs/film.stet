// Why a film shows what each clip did: its front is the take's where the clip starts, and the same
// events follow at the same pace. src/covers.stet says why that's enough on a stand-in.
part of film

// `later` is `earlier` with more at its end.
spec fn extends(earlier: Cast, later: Cast) -> Bool {
  later.header == earlier.header
    and later.length >= earlier.length
    and later.events.size >= earlier.events.size
    and later.events[..earlier.events.size] == earlier.events
    and every i in earlier.events.size..later.events.size { later.events[i].time >= earlier.length }
}

// The film has `count` of the source's events from `from` on, moved to `start`.
spec fn copies(film: Cast, start: Point, source: Cast, from: Point, count: Int) -> Bool {
  start.index + count <= film.events.size
    and from.index + count <= source.events.size
    and every i in start.index..start.index + count {
      film.events[i].change == source.events[i - start.index + from.index].change
        and film.events[i].time - start.time
          == source.events[i - start.index + from.index].time - from.time
    }
}

spec fn keeps_pace(film: Cast, start: Point, source: Cast, clip: Clip) -> Bool {
  count = clip.to.index - clip.from.index
  end_time = start.time + clip.to.time - clip.from.time + clip.hold
  count >= 0
    and copies(film, start, source, clip.from, count)
    and end_time <= film.length
    and (start.index == 0 or film.events[start.index - 1].time <= start.time)
    and (start.index + count == film.events.size
      or end_time <= film.events[start.index + count].time)
}

spec fn carries(film: Cast, start: Point, source: Cast, clip: Clip) -> Bool {
  (ours, theirs) = (screen_at(film, start.index), screen_at(source, clip.from.index))
  keeps_pace(film, start, source, clip)
    and same_front(ours, theirs)
    and (ours == theirs or covers.is_confirmed(film, start, source, clip.from, clip.to.index))
}

// The film has the first `count` clips one after another, and ends on the last one's front.
spec fn has_clips(
  film: Cast,
  starts: [Point],
  sources: [Player],
  clips: [Clip],
  count: Int,
) -> Bool {
  0 <= count <= clips.size
    and starts.size == count
    and film.length == total_length(clips[..count])
    and every i in 0..count {
      starts[i].time == total_length(clips[..i])
        and sources.get(clips[i].source) is some(source)
        and carries(film, starts[i], source.cast, clips[i])
    }
    and (count == 0
      or same_front(
        screen_at(film, film.events.size),
        screen_in(sources, clips[count - 1], clips[count - 1].to),
      ))
}

// The heart of it: the two fronts are still equal after each of the clip's events. If the clip
// didn't start on a stand-in, so are the whole screens.
proof fn fronts_stay_equal(film: Cast, start: Point, source: Cast, clip: Clip, count: Int) {
  require carries(film, start, source, clip), 0 <= count <= clip.to.index - clip.from.index
  claim same_front(screen_at(film, start.index + count), screen_at(source, clip.from.index + count))
  claim if screen_at(film, start.index) == screen_at(source, clip.from.index) {
    screen_at(film, start.index + count) == screen_at(source, clip.from.index + count)
  }

  if count > 0 {
    fronts_stay_equal(film, start, source, clip, count - 1)
    change = source.events[clip.from.index + count - 1].change
    if screen_at(film, start.index + count - 1) is some(ours)
        and screen_at(source, clip.from.index + count - 1) is some(theirs)
        and not covers.touches_covered(change) {
      covers.change_keeps_fronts_equal(ours, theirs, change)
    }
  }
}

proof fn carried_is_shown(film: Cast, start: Point, source: Cast, clip: Clip) {
  require carries(film, start, source, clip), clip.lies_in(source)
  claim shows_same_fronts(film, start, source, clip)
  prove every count in 0..=clip.to.index - clip.from.index {
    same_front(screen_at(film, start.index + count), screen_at(source, clip.from.index + count))
  } by {
    // By induction on the number of events.
    fronts_stay_equal(film, start, source, clip, count)
  }
}

proof fn length_grows(clips: [Clip], count: Int) {
  require 0 <= count <= clips.size, every clip in clips { clip.from.time <= clip.to.time }
  claim total_length(clips[..count]) <= total_length(clips)
}

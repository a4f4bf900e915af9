// Finds where to leave a take, and where to go on in its retake, so that the picture stays the
// same.
import ./cast { Cast, Point }
import ./pictures { Frame }
import ./player { Player }
import ./screen { Screen }

// Finds the last picture with text from `here` to `limit` that the retake has too. Returns when
// that last appeared, or `here` if it has shown ever since.
pub fn departure(edit source: Player, here: Point, limit: Point, retake: [Frame]) -> Point? {
  require source.cast.has(here) and source.cast.has(limit) and here.is_at_or_before(limit)
  claim identical(source.cast, old source.cast)
  claim if result is some(point) {
    source.cast.has(point) and here.is_at_or_before(point) and point.is_at_or_before(limit)
  }

  offered = Set.of(retake.map(frame => frame.picture))
  frames = pictures.frames(edit source, here, limit)
  last = try frames.find_last_where(frame => frame.has_text and offered.has(frame.picture))
  other =
    frames[..last].find_last_where(frame => frame.picture != frames[last].picture) else return here

  source.cast.after(here.index + other)
}

// Whether this is the first moment, from `from` on, that has the picture.
pub spec fn is_arrival(retake: Cast, from: Point, picture: Screen, point: Point) -> Bool {
  pictures.shows(retake, point.index, picture)
    and every i in from.index..point.index { not pictures.shows(retake, i, picture) }
    and (point == from
      or (from.index < point.index <= retake.events.size
        and point.time == retake.events[point.index - 1].time))
}

// The picture is that of a departure. This compares the screens themselves, and not fingerprints.
pub fn arrival(edit retake: Player, from: Point, picture: Screen) -> Point {
  require retake.cast.has(from)
  claim identical(retake.cast, old retake.cast)
  claim retake.cast.has(result) and is_arrival(retake.cast, from, picture, result)

  for index in from.index..retake.cast.events.size + 1 {
    retake.seek(index)
    if pictures.is_same(picture, retake.screen) {
      return if index == from.index { from } else { retake.cast.after(index - 1) }
    }
  }

  panic("a retake lacks the picture that it was chosen for")
}

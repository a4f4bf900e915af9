// Puts clips together into the finished recording.
import ./bridge
import ./cast { Cast, Header, Point }
import ./edits { Clip }
import ./jumps { Jump }
import ./player { Player }
import ./screen { Screen }
import ./times { Micros }
import ./words { Mistake }

// Where the film goes on from another moment than the one that it had reached. `line` is the edit
// that did that.
pub data Join { time: Micros, line: Int, jump: Jump }

pub data Film { cast: Cast, joins: List<Join> }

pub fn assemble(take sources: List<Player>, clips: [Clip]) -> Film {
  require not clips.is_empty()
  require every clip in clips {
    clip.source < sources.size and clip.lies_in(sources[clip.source].cast)
  }

  edit opening = sources[clips[0].source]
  opening.seek(clips[0].from.index)
  var film = Player.new(Cast.new(Header { ..opening.cast.header, size: opening.screen.size }))
  var joins = List<Join>()
  for number, clip in clips {
    if film.cast.length + clip.span() + clip.hold > times.max_time {
      fail Mistake { message: "the finished recording would be over 31 years long" }
    }

    edit source = sources[clip.source]
    source.seek(clip.from.index)
    film.seek(film.cast.events.size)
    if number > 0 and not clip.continues(clips[number - 1]) {
      jump = jumps.measure(film.screen, source.screen)
      joins.push(Join { time: film.cast.length, line: clip.line, jump })
    }

    bridge_to(edit film, source.screen)
    copy_clip(edit film, source.cast, clip)
  }

  Film { cast: film.cast, joins }
}

// A bridge takes no time. It's played before it's trusted, so a wrong one is never written.
fn bridge_to(edit film: Player, wanted: Screen) {
  drawing = bridge.between(film.screen, wanted)
  if film.screen.size != wanted.size { film.add(:resize(wanted.size)) }
  if not drawing.text.is_empty() { film.add(:output(drawing)) }
  film.seek(film.cast.events.size)
  if film.screen != wanted { panic("a bridge doesn't lead to the screen that it should") }
}

fn copy_clip(edit film: Player, source: Cast, clip: Clip) {
  shift = film.cast.length - clip.from.time
  for index in clip.from.index..clip.to.index {
    film.wait_until(source.events[index].time + shift)
    film.add(source.events[index].change)
  }

  film.wait_until(clip.to.time + shift + clip.hold)
}

// One of a recording's screens as plain text, which `show` prints and `edit --still` saves.
import ./cast { Cast, Point }
import ./places { Place }
import ./player { Player, screen_at }
import ./times { Micros }

// The text has no line end after its last row.
pub data Still { time: Micros, text: Text }

pub spec fn is_screen_at(still: Still, recording: Cast, place: Place) -> Bool {
  any point: Point {
    places.is_at(recording, Point {}, place, point)
      and still.time == point.time
      and screen_at(recording, point.index) is some(screen)
      and still.text == screen.text()
  }
}

pub fn find(take recording: Cast, place: Place) -> Still {
  claim if succeeds { is_screen_at(result, old recording, place) }

  var source = Player.new(recording)
  point = places.locate(edit source, Point {}, place)
  source.seek(point.index)
  Still { time: point.time, text: source.screen.text() }
}

// Reads the film back from the bytes that are saved for it, so that this sees just what `show`
// will.
pub fn find_as_saved(film: Cast, place: Place) -> Still {
  claim if succeeds {
    any cast.parse(file) returned recording {
      cast.is_file_of(file, film) and is_screen_at(result, recording, place)
    }
  }

  saved = cast.parse(film.file()) catch _ { panic("a finished recording can't be read back") }
  find(saved, place)
}

// One of a recording's screens as plain text, which `show` prints and `edit --still` saves.
import ./cast { Cast, Point }
import ./places { Place }
import ./player { Player }
import ./times { Micros }

// The text has no line end after its last row.
pub data Still { time: Micros, text: Text }

pub fn find(take recording: Cast, place: Place) -> Still {
  var source = Player.new(recording)
  point = places.locate(edit source, Point {}, place)
  source.seek(point.index)
  Still { time: point.time, text: source.screen.text() }
}

// Reads the film back from the bytes that are saved for it, so that this sees just what `show`
// will.
pub fn find_as_saved(film: Cast, place: Place) -> Still {
  saved = cast.parse(film.file()) catch _ { panic("a finished recording can't be read back") }
  find(saved, place)
}

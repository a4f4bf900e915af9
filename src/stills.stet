// One of a recording's screens as plain text, which `show` prints and `edit --still` saves.
import ./cast { Cast, Point }
import ./places { Place }
import ./player { Player }
import ./times { Micros }

// The text has no line end after its last row.
pub data Still { time: Micros, text: Text }

pub fn find(take recording: Cast, place: Place) -> Still {
  var source = Player.new(recording)
  point = places.locate(edit source, Point {}, place)
  source.seek(point.index)
  Still { time: point.time, text: source.screen.text() }
}

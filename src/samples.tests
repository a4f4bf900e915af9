// Helpers that the tests of several modules share.
import ./cast { Cast, Dimensions, Header, Point }
import ./edits
import ./places { Place }
import ./plans { Plan }
import ./player { Player }
import ./screen { Screen }
import ./search { Needle }
import ./sequences { Whole }
import ./times

// In a test's output, ^ stands for ESC.
pub fn escaped(output: Str) -> Text { output.replace("^", "\u{1b}") }

pub fn whole(output: Str) -> Whole { Whole.of(escaped(output)) else panic("it isn't whole") }

pub fn size(text: Str) -> Dimensions { Dimensions.read(text) else panic("it isn't a size") }

// A take that prints one piece each second from 1s on, and ends a second after the last.
pub fn take_of(pieces: [Str], dimensions: Str = "20x4") -> Cast {
  var made = Cast.new(Header { size: size(dimensions) })
  for piece in pieces {
    made.wait_until(made.length + 1_000_000)
    made.add(:output(whole(piece)))
  }

  made.wait_until(made.length + 1_000_000)
  made
}

// A file with these pieces at these seconds. A piece that's just # stands for a marker.
pub fn timed_file(pieces: [(F64, Str)]) -> Text {
  lines = pieces.map(((seconds, piece)) => {
    time = times.from_seconds(seconds) else panic("it isn't a time")
    cast.event_line(time, if piece == "#" { "m" } else { "o" }, escaped(piece))
  })

  Header { size: size("20x5") }.line() + lines.join("")
}

pub fn screen_after(output: Str, dimensions: Str = "20x4") -> Screen {
  var screen = Screen.new(size(dimensions))
  screen.feed(whole(output))
  screen
}

// The list names each take by its index.
pub fn planned(list: Str, takes: [Cast]) -> Plan {
  plans.plan(
    edits.parse(list),
    name => copy takes[name.to_int() else panic("takes are named by number")],
  )
}

pub fn needle_of(text: Str) -> Needle { Needle.of(text) else panic("it can be looked for") }

// Returns the index of each event from `here` on that a place counts as a drawing of the text.
pub fn drawings(recording: Cast, text: Str, here: Point = Point {}) -> List<Int> {
  var source = Player.new(recording), found = List<Int>()
  loop {
    place = Place { anchor: :before(needle_of(text), found.size + 1) }
    point = places.locate(edit source, here, place) catch _ { return found }
    found.push(point.index)
  }
}

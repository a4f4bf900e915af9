// Keeps what's behind a full-screen program out of a film, unless a viewer will come to see it. It
// may be a shell in which a secret was typed.
import ./cast { Event }
import ./player
import ./rows { Row }
import ./screen { Screen }

// Returns a screen that a bridge from `before` can lead to in place of `wanted`, and draw nothing
// behind the program. It's none if `wanted` will do for that, or if the events that are `kept` up
// to the next join would show the difference.
pub fn stand_in(before: Screen, wanted: Screen, kept: [Event]) -> Screen? {
  claim if result is some(screen) { screen.front() == wanted.front() }

  main = try wanted.covered
  left = if before.size == wanted.size {
    copy before.main_rows()
  } else {
    List.filled(wanted.size.rows, Row.new())
  }

  if left == main.rows or would_show(wanted, left, kept) { none } else { wanted.covering(left) }
}

// Whether these events would draw anything differently with those rows behind the screen. A piece
// that leaves the program shows nothing of them, if it also clears them or covers them again.
fn would_show(take screen: Screen, take behind: List<Row>, events: [Event]) -> Bool {
  var played = 0
  for index, event in events {
    if not player.reaches_behind(event.change) { continue }
    for earlier in events[played..index] { player.apply(edit screen, earlier.change) }
    var other = screen.covering(behind)
    player.apply(edit screen, event.change)
    player.apply(edit other, event.change)
    played = index + 1
    if screen.front() != other.front() { return true }
    main = other.covered else return false
    behind = main.rows
  }

  false
}

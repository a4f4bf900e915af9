// Keeps covered rows out of a film, unless a viewer will come to see them. Those are the rows that
// were showing when a full-screen program started, and may be a shell in which a secret was typed.
// All the rest of a screen is its front.
//
// So a bridge may lead to a stand-in, which has the front of the take's screen, but whatever
// covered rows the film already had. This is why a viewer still sees what the take showed:
//
// 1. A front leaves out nothing but the covered rows, as `Screen.front` claims. So screens with the
//    same front look the same.
// 2. A stand-in starts with the right front, as `stand_in` claims.
// 3. Most changes can't touch the covered rows, since `Screen.feed` puts those aside for them. So
//    such a change keeps two fronts equal, which is `change_keeps_fronts_equal`.
// 4. The other changes are tried beforehand by `would_show`, and there's no stand-in if one would
//    show the difference. That's a prediction and isn't proved, so `confirm_fronts` compares the
//    film with its take after each of them, and stops the program if they differ.
//
// `fronts_stay_equal`, in src/proofs/film.stet, applies the last two to each event of a clip.
import ./cast { Cast, Change, Event, Point }
import ./player { Player, screen_at }
import ./rows { Row }
import ./screen { Screen, uncovers }

pub spec fn same_front(one: Screen?, other: Screen?) -> Bool { one?.front() == other?.front() }

// Returns a screen that a bridge from `before` can lead to in place of `wanted`, without drawing
// any covered row. It's none if `wanted` will do for that, or if the events that are `kept` up to
// the next join would show the difference.
pub fn stand_in(before: Screen, wanted: Screen, kept: [Event]) -> Screen? {
  claim if result is some(screen) { screen.front() == wanted.front() }

  wanted_rows = try wanted.rows_in(:covered)

  // What the program will cover if the bridge draws nothing there. A resize starts with a reset.
  rows = if before.size == wanted.size {
    copy (before.rows_in(:covered) else before.rows)
  } else {
    List.filled(wanted.size.rows, Row.new())
  }

  if rows == wanted_rows or would_show(wanted, rows, kept) { none } else { wanted.covering(rows) }
}

// Whether these events would draw anything differently if the screen covered these other rows. A
// piece that leaves the program shows nothing of them, if it also clears them or covers them again.
fn would_show(take screen: Screen, take other_rows: List<Row>, events: [Event]) -> Bool {
  var played = 0
  for index, event in events {
    if not touches_covered(event.change) { continue }
    for earlier in events[played..index] { player.apply(edit screen, earlier.change) }
    var other = screen.covering(other_rows)
    player.apply(edit screen, event.change)
    player.apply(edit other, event.change)
    played = index + 1
    if screen.front() != other.front() { return true }
    covered = other.covered else return false
    other_rows = covered.rows
  }

  false
}

// Whether the change may alter the covered rows, or depend on them.
pub fn touches_covered(change: Change) -> Bool {
  match change {
    :output(whole) => uncovers(whole)
    :resize(_) => true
    :marker(_) => false
  }
}

pub proof fn change_keeps_fronts_equal(one: Screen, other: Screen, change: Change) {
  require one.front() == other.front(), not touches_covered(change)
  claim if player.applied(one, change) is some(a) and player.applied(other, change) is some(b) {
    a.front() == b.front()
  }
}

// Both can be played up to `end`, and have the same front after each event that touches the covered
// rows.
pub spec fn is_confirmed(film: Cast, start: Point, source: Cast, from: Point, end: Int) -> Bool {
  every i in from.index..end {
    source.events.get(i) is some(event)
      and screen_at(film, start.index + i + 1 - from.index) is some(ours)
      and screen_at(source, i + 1) is some(theirs)
      and (ours.front() == theirs.front() or not touches_covered(event.change))
  }
}

// From `start` on, the film has the source's events between `from` and `to`, played on a stand-in.
pub fn confirm_fronts(
  edit film: Player,
  start: Point,
  edit source: Player,
  from: Point,
  to: Point,
) {
  claim identical(film.cast, old film.cast) and identical(source.cast, old source.cast)
  claim is_confirmed(film.cast, start, source.cast, from, to.index)

  for index in from.index..to.index {
    source.seek(index + 1)
    film.seek(start.index + index + 1 - from.index)
    if touches_covered(source.cast.events[index].change)
        and film.screen.front() != source.screen.front() {
      panic("a screen that was left out of the film is uncovered")
    }
  }
}

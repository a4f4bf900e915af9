// Finds what a recording shows at any of its moments.
import ./cast { Cast, Change, Dimensions, Event }
import ./screen { Screen }
import ./times { Micros }

pub fn apply(edit screen: Screen, change: Change) {
  match change {
    :output(whole) => screen.feed(whole)
    :resize(size) => screen.resize(size)
    :marker(_) => {}
  }
}

// The result is optional only so that claims can use it: to them, none is a call that panics.
pub fn applied(screen: Screen, change: Change) -> Screen? {
  var next = copy screen
  apply(edit next, change)
  next
}

// What a terminal of this size has after these events.
pub spec fn replay(size: Dimensions, events: [Event]) -> Screen? {
  last = events.last() else return blank(size)
  applied(try replay(size, events[..events.size - 1]), last.change)
}

pub fn blank(size: Dimensions) -> Screen? { Screen.new(size) }

// A recording, and its screen after the first `played` events.
pub type Player { pub readonly cast: Cast, pub readonly screen: Screen, pub readonly played: Size }
  claim @played <= @cast.events.size
  claim replay(@cast.header.size, @cast.events[..@played]) == @screen

pub fn Player.new(take recording: Cast) -> Player {
  Player { screen: Screen.new(recording.header.size), cast: recording, played: 0 }
}

// Going forward costs only the events in between, and going back starts again.
pub fn Player.seek(edit self, index: Size) {
  require index <= @cast.events.size
  claim @played == index and identical(@cast, old @cast)

  if index < @played {
    @screen = Screen.new(@cast.header.size)
    @played = 0
  }

  while @played < index {
    apply(edit @screen, @cast.events[@played].change)
    @played += 1
  }
}

// A recording can be added to while it's being played.
pub fn Player.wait_until(edit self, time: Micros) { @cast.wait_until(time) }
pub fn Player.add(edit self, take change: Change) { @cast.add(change) }

pub spec fn screen_at(recording: Cast, index: Int) -> Screen? {
  if 0 <= index <= recording.events.size {
    replay(recording.header.size, recording.events[..index])
  } else {
    none
  }
}

pub spec fn same_takes(first: [Player], second: [Player]) -> Bool {
  first.size == second.size
    and every i in 0..first.size { identical(first[i].cast, second[i].cast) }
}

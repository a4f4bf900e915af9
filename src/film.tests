import random
import ./pieces { random_output }
import ./rows { Row }
import ./samples { drawings, planned, size, take_of, whole }
import ./sequences { Splitter }

fn edited(list: Str, takes: [Cast]) -> Film {
  plan = planned(list, takes)
  assemble(plan.sources, plan.clips)
}

test "a take with no edits comes out as it went in" {
  source = take_of(["$ ", "^[1mgit"])
  expect edited("take 0", [source]).cast == source
}

test "a cut between equal screens adds no drawing" {
  film = edited("take 0\ncut from 1s to 3s", [take_of(["$ ^[K", "gti", "\r$ ^[K", "git"])])
  expect film.cast == take_of(["$ ^[K", "git"])
}

test "a hold delays what follows, and markers are kept only in kept spans" {
  var source = take_of(["a"])
  source.add(:marker("cut"))
  source.wait_until(3_000_000)
  source.add(:marker("kept"))
  film = edited("take 0\nhold 250ms at 1s\ncut from 1.5s to 2.5s", [source])
  expect film.cast.events.map(event => event.time) == [1_000_000, 2_250_000]
  expect film.cast.events[1].change == :marker("kept")
}

test "each cut and splice is a join, but the opening, a hold and a cut at the end aren't" {
  list =
    "take 0 from 1s\nhold 1s at 1.5s\ncut from 2s to 3s\nsplice at end into 1\ncut from 1s to end"
  film = edited(list, [take_of(["a", "b", "c"]), take_of(["x"])])
  expect film.joins.map(join => (join.time, join.line, join.jump.cells))
    == [(2_000_000, 3, 1), (3_000_000, 4, 3)]
}

test "a recording that would be too long is refused" {
  expect edited("take 0\nhold 1000000000s at 0s", [take_of(["a"])]) fails Mistake { .. }
}

// The model works in ticks of a second, on files, and knows nothing of clips or bridges.
const ticks = 12

// Output that's split at any character, as a pseudo-terminal splits it, with several pieces at some
// ticks and none at others.
data RawTake { size: Text, pieces: List<(Int, Text)> }

fn random_take(edit rng: random.Rng) -> RawTake {
  var pieces = List<(Int, Text)>(), tick = 0, piece = ""
  for c in random_output(edit rng, 50).chars {
    piece.push_char(c)
    if rng.below(10) > 0 { continue }
    pieces.push((tick, replace(edit piece, "")))
    tick = min(tick + rng.below(2), ticks)
  }

  RawTake { size: if rng.below(4) == 0 { "9x3" } else { "6x4" }, pieces }
}

fn RawTake.loaded(self) -> Cast {
  lines = @pieces.map(((tick, piece)) => cast.event_line(tick * times.second, "o", piece))
  end = cast.event_line(ticks * times.second, "o", "")
  cast.parse(Header { size: size(@size) }.line() + lines.join("") + end)
}

fn RawTake.screen_at(self, tick: Int) -> Screen {
  var screen = Screen.new(size(@size)), splitter = Splitter.new()
  screen.feed(
    splitter.push(@pieces.filter(piece => piece.0 <= tick).map(piece => copy piece.1).join(""))
  )
  screen
}

test "every second of a film shows the screen that the edit list calls for" (seed: u64) {
  var rng = random.new(seed)
  takes = [random_take(edit rng), random_take(edit rng)]
  var list = "take 0\n", expected = List<Screen>(), current = 0, tick = 0
  while tick < ticks and expected.size < 40 {
    match rng.below(8) {
      0 if tick < ticks - 1 => {
        to = tick + rng.below(ticks - tick)
        list.add("cut from {tick}s to {to}s\n")
        tick = to
      }
      1 => {
        list.add("hold 2s at {tick}s\n")
        expected.grow_by(2, takes[current].screen_at(tick))
      }
      2 => {
        from = rng.below(ticks)
        current = rng.below(2)
        list.add("splice at {tick}s into {current} from {from}s\n")
        tick = from
      }
      else => {
        expected.push(takes[current].screen_at(tick))
        tick += 1
      }
    }
  }

  list.add("cut from {tick}s to end")
  file = edited(list, takes.map(raw => raw.loaded())).cast.file()
  var viewer = Player.new(cast.parse(file))
  expect viewer.cast.length == expected.size * times.second
  for second, screen in expected {
    viewer.seek(viewer.cast.point_at(second * times.second).index)
    expect viewer.screen.front() == screen.front()
  }
}

// Each either leaves the whole shell showing, or none of it.
const program_pieces: [Str] = [
  "~",
  "text\r\n",
  "^[31m",
  "^[2;2H^7",
  "^[?1049h",
  "^[?1049h",
  "^[?47h",
  "^[?1049l",
  "^[?47l",
  "^[?25;1047l",
  "\u{9b}?10\r49l",
  "^[?1049l^[?1049h",
  "^[?1049l^[2J",
  "^c",
]

// Edits takes that start with this shell and then cover it, and never keeps their first second.
fn edited_behind(shell: Str, seed: u64) -> Cast {
  var rng = random.new(seed)
  takes = ["6x4", "6x4", "9x3"].map(dimensions => {
    pieces = List.filled_by(ticks, _ => program_pieces[rng.below(program_pieces.size)])
    take_of([shell, "^[?1049h"] + pieces, dimensions)
  })

  var tick = 2 + rng.below(3), list = "take 0 from {tick}s\n"
  for _ in 0..rng.below(4) {
    tick += rng.below(2)
    match rng.below(3) {
      0 => list.add("hold 1s at {tick}s\n")
      1 => {
        list.add("cut from {tick}s to {tick + 1}s\n")
        tick += 1
      }
      else => {
        from = 2 + rng.below(3)
        list.add("splice at {tick}s into {rng.below(3)} from {from}s\n")
        tick = from
      }
    }
  }

  edited(list + "cut from {tick + 1}s to end", takes).cast
}

fn texts_shown(take recording: Cast) -> List<Text> {
  var viewer = Player.new(recording)
  List.filled_by(viewer.cast.events.size + 1, index => {
    viewer.seek(index)
    viewer.screen.text()
  })
}

test "a shell makes a difference to the file just if it makes one to a viewer" (seed: u64) {
  one = edited_behind("ABC\r\nDE", seed)
  other = edited_behind("VWX\r\nYZ", seed)
  expect (one.file() == other.file()) == (texts_shown(one) == texts_shown(other))
}

test "neither a hold nor a resize changes whether a shell is written" {
  var source = take_of(["shell", "^[?1049h", "~"])
  source.add(:resize(size("9x3")))
  source.wait_until(5_000_000)
  source.add(:output(whole("^[?1049l")))
  list = "take 0 from 2s\nhold 1s at 3s\n"
  expect not edited(list + "cut from 4.5s to end", [source]).cast.file().contains("shell")
  uncovered = edited(list, [source]).cast
  expect uncovered.events[1..].map(event => copy event.change)
    == source.events[2..].map(event => copy event.change)
  expect texts_shown(uncovered).last() == "shell"
}

// The last two leave a wrap pending and a character to repeat, for which a bridge prints again.
const prompt_pieces: [Str] = [
  "\r$ ", "\r\n$ ", "\r\n$ ", "^[3Gls", "^[31m", "^[m", "\r^[K", "\r\n", "\r^[?1049h", "^[?1049l",
  "^[6Gx", "\r$",
]

fn prompt_rows(lines: [Row]) -> List<Int> {
  List.filled_by(lines.size, number => number).filter(number => lines[number].text().has('$'))
}

test "a film draws text where its takes do, and where a join brings it" (seed: u64) {
  var rng = random.new(seed)
  takes = ["6x4", "6x4", "9x2"].map(dimensions => {
    take_of(List.filled_by(30, _ => prompt_pieces[rng.below(prompt_pieces.size)]), dimensions)
  })

  var tick = rng.below(20), list = "take 0 from {tick}s\n"
  for _ in 0..8 {
    from = rng.below(20)
    list.add("splice at {tick + 1 + rng.below(5)}s into {rng.below(3)} from {from}s\n")
    tick = from
  }

  plan = planned(list, takes)
  film = assemble(plan.sources, plan.clips)
  var viewer = Player.new(cast.parse(film.cast.file())), expected = List<Int>()
  for number, clip in plan.clips {
    before = copy viewer.screen
    start = film.starts[number].index
    viewer.seek(start)
    var known = prompt_rows(before.rows)
    if viewer.screen.covered is none {
      uncovered = before.rows_in(:covered) else before.rows
      known += prompt_rows(uncovered)
        .filter(row => viewer.screen.rows.get(row)?.text() == uncovered[row].text())
    }

    if prompt_rows(viewer.screen.rows).any(row => not known.has(row)) { expected.push(start - 1) }
    for index in drawings(plan.sources[clip.source].cast, "$ ", clip.from) {
      if index < clip.to.index { expected.push(start + index - clip.from.index) }
    }

    viewer.seek(start + clip.to.index - clip.from.index)
  }

  expect drawings(viewer.cast, "$ ") == expected
}

import random
import ./pieces { random_output }
import ./samples { drawings, needle_of, take_of }

// Returns the number of events that have happened at the place and its time, or else the mistake.
fn found(here_seconds: Int, written: Str) -> Text {
  pieces = ["$ ", "gti", "\u{8}\u{8}^[K", "it", "\r\nok\r\n$ ", "git", "\r\nok\r\n$ "]
  var source = Player.new(take_of(pieces, "20x3"))
  here = source.cast.point_at(here_seconds * times.second)
  {
    var line = Words.of(written)
    place = parse(edit line)
    line.expect_end()
    point = locate(edit source, here, place)
    "{point.index} at {times.text(point.time)}"
  } catch mistake {
    mistake.message
  }
}

test found {
  0, "start"               => "0 at 0s"
  0, "end"                 => "7 at 8s"
  0, "2s"                  => "2 at 2s"
  0, "1999ms"              => "1 at 1.999s"
  3, "here + 1.5s"         => "4 at 4.5s"
  0, "end - 1s  # comment" => "7 at 7s"
  0, `"gti"`               => "2 at 2s"
  0, "before 'gti'"        => "1 at 2s"
  0, "gone 'gti'"          => "3 at 3s"
  0, "'git' - 500ms"       => "3 at 3.5s"
  4, "'git'"               => "6 at 6s"
  0, "3rd '$ '"            => "7 at 7s"
  0, "before 2nd 'ok'"     => "6 at 7s"

  0, "9s"                  => "that's outside the take, which runs from 0s to 8s"
  0, "'$' - 2s"            => "that's outside the take, which runs from 0s to 8s"
  3, "2s"                  => "2s is earlier than the edits have reached, at 3s"
  3, "'gti'"               => `"gti" isn't on the screen after 3s`
  0, "3rd 'ok'"            => `"ok" is drawn only 2 times after 0s`
  7, "'ok'"                => "\"ok\" is already on the screen at 7s, and isn't drawn again; `here` names that moment"
  5, "gone 'ok'"           => `"ok" never leaves the screen after 5s`
  0, "gone 'no'"           => `"no" isn't on the screen after 0s`
  0, "gti"                 => "expected a time or text in quotes, but found `gti`"
  0, "0th 'ok'"            => "expected a time or text in quotes, but found `0th`"
  0, "before 2s"           => "expected text in quotes, but found `2s`"
  0, "end -"               => "expected a time, such as 1.5s, but found nothing"
  0, "end 'x'"             => "expected the end of the line, but found `x`"
  0, "' '"                 => `" " isn't text that a screen can show`
  0, "'ok"                 => "a quote isn't closed"
}

test "text is found where a viewer sees it come and go" (seed: u64) {
  var rng = random.new(seed)
  var source = Player.new(
    take_of(List.filled_by(20, _ => random_output(edit rng, 4)).map(piece => piece[..]), "6x4")
  )
  needle = needle_of(each("abc", "漢", "k a"))
  is_showing = List.filled_by(21, index => {
    source.seek(index)
    needle.is_on(source.screen)
  })

  comes = is_showing.find(true)
  goes = comes.map(first => is_showing[first..].find(false).map(later => first + later)) else none
  expect index_of(edit source, :drawn(needle, 1)) == comes
  expect index_of(edit source, :before(needle, 1)) == comes.map(index => index - 1)
  expect index_of(edit source, :gone(needle)) == goes
}

test "an old prompt isn't the next one, when a full-screen program uncovers it" {
  var source = Player.new(take_of(["$ git commit\r\n", "^[?1049h~", "^[?1049l", "done\r\n$ "]))
  expect index_of(edit source, drawn("$ ", 1), here_seconds: 2) == 4
}

test "text that's drawn again in two pieces counts once" {
  var source = Player.new(take_of(["hello", "\rhel", "lo"]))
  expect index_of(edit source, drawn("hello", 2)) == 3
  expect index_of(edit source, drawn("hello", 3)) is none
}

test "from any moment, text is counted once each time that it's printed" (seed: u64) {
  var rng = random.new(seed), pieces = List<Text>(), printed = List<Int>()
  moves = ["\r", "\r^[K", "\r\n", "\r^M", "\r^[?1049h", "^[?1049l\r"]
  for _ in 0..12 {
    pieces.push(moves[rng.below(moves.size)])
    if rng.below(3) == 0 { continue }
    split = rng.below(4)
    pieces.extend(["word"[..split], "word"[split..]].map(piece => copy piece))
    printed.push(pieces.size)
  }

  var source = Player.new(take_of(pieces.map(piece => piece[..]), "6x3"))
  here_seconds = rng.below(pieces.size)
  later = printed.filter(index => index > here_seconds)
  for count in 1..=later.size + 1 {
    expect index_of(edit source, drawn("word", count), here_seconds) == later.get(count - 1)
  }
}

// The model is a screen of 4x2 as one string, with a space beyond each end.
test "a copy is found each time that it's completed, by whatever means" (seed: u64) {
  text = each("a b", "a a", "a ", " b", "aa")
  var rng = random.new(seed), cells = " ".repeat(10), pieces = List<Text>(), expected = List<Int>()
  for _ in 0..40 {
    at = rng.below(8)
    (output, shown) = [
      ("a", "a"),
      ("a", "a"),
      ("b", "b"),
      (" ", " "),
      ("^[X", " "),
      ("^[8ma^[m", " "),
    ][rng.below(6)]
    earlier = replace(edit cells, cells[..at + 1] + shown + cells[at + 2..])
    is_drawn = List.filled_by(10, start => start).any(start => {
      ends_here = start + text.trim_end().size == at + 2
      cells[start..].starts_with(text) and (ends_here or not earlier[start..].starts_with(text))
    })

    // A full-screen program may cover the screen from a change that draws no copy until the next.
    leave = if pieces.last()?.ends_with("h") == true { "^[?1049l" } else { "" }
    enter = if not is_drawn and rng.below(4) == 0 { "^[?1049h" } else { "" }
    if is_drawn { expected.push(pieces.size) }
    pieces.push("{leave}^[{at / 4 + 1};{at % 4 + 1}H{output}{enter}")
  }

  expect drawings(take_of(pieces.map(piece => piece[..]), "4x2"), text) == expected
}

fn drawn(text: Str, count: Count) -> Anchor { :drawn(needle_of(text), count) }

fn index_of(edit source: Player, take anchor: Anchor, here_seconds: Int = 0) -> Int? {
  here = source.cast.point_at(here_seconds * times.second)
  point = locate(edit source, here, Place { anchor }) catch _ { return none }
  point.index
}

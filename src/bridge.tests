import random
import ./pieces { Piece, output_of, random_output }
import ./samples { escaped, screen_after, size }
import ./sequences { Splitter }

fn played(from: Screen, to: Screen, bridge: Whole) -> Screen {
  var screen = copy from
  screen.resize(to.size)
  screen.feed(bridge)
  screen
}

fn bridge_text(from: Str, to: Str) -> Text {
  between(screen_after(from), screen_after(to)).text.replace(escaped("^"), "^")
}

test "equal screens need no bridge" {
  expect bridge_text("$ ", "$ gti\u{8}\u{8}\u{8}^[K\r$ ") == ""
}

test "only the rows that differ are drawn" {
  output = bridge_text("same\r\nbefore\r\n", "same\r\n^[31mafter\r\n")
  expect output.contains("^[2;1H^[K^[0m^[31mafter")
  expect not output.contains("same") and not output.contains("before")
}

test "rows are painted with wrapping on, even if the take has it off" {
  (before, some(after)) =
    bridge_text("^[?7l", "^[?7le\u{301}\r").cut_text("e\u{301}") else panic("the row is painted")
  expect before.contains("^[?7h") and after.contains("^[?7l")
}

test "the cursor is saved again, even if a switch of screens saved the same one" {
  expect bridge_text("^[?1049h^[?1049la", "^7b").contains("^7")
}

test "a cut into a full-screen program paints the shell behind it too" {
  to = screen_after("$ vi\r\n^[?1049h^[H~ text")
  var screen = played(Screen.new(to.size), to, between(Screen.new(to.size), to))
  screen.feed(Whole.of(escaped("^[?1049l$ ")) else panic("it's whole"))
  expect screen.text() == "$ vi\n$"
}

test "any screen can be bridged to any other" (before: List<Piece>, after: List<Piece>) {
  from = screen_after(output_of(before), each("5x4", "1x1"))
  to = screen_after(output_of(after), each("5x4", "1x1", "12x2"))
  expect played(from, to, between(from, to)) == to
}

test "any two moments of a long take can be bridged" (seed: u64) {
  var rng = random.new(seed), moments = List<Screen>(), screen = Screen.new(size("6x4"))
  for _ in 0..12 {
    screen.feed(Whole.of(random_output(edit rng, 8)) else panic("it's whole"))
    if rng.below(12) == 0 { screen.resize(size("{1 + rng.below(9)}x{1 + rng.below(5)}")) }
    moments.push(screen)
  }

  for from in moments {
    for to in moments { expect played(from, to, between(from, to)) == to }
  }
}

test "a screen that any text drew can be bridged to" (text: Text) {
  var screen = screen_after("", "5x4"), splitter = Splitter.new()
  from = copy screen
  screen.feed(splitter.push(text))
  expect played(from, screen, between(from, screen)) == screen
}

test "releasing a terminal undoes a program's settings" {
  screen = screen_after("a^[?1049h^[?25l^[?1000h^[2;3r^[31m^(0^]8;;x^\\^]11;red^\\")
  released = played(screen, screen, Whole.of(release(screen) + "q") else panic("it's whole"))
  expect released.rows == screen_after("aq").rows and released.settings == Settings.new()
  expect released.top == 0 and released.bottom == 4
}

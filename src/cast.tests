import ./samples { size, take_of, whole }

const header = `{"version": 2, "width": 20, "height": 4}`

fn with_header(lines: [Str]) -> Cast { parse("{header}\n{lines.join("\n")}") }

test "writes a header, the events and the pause at the end" {
  expect take_of(["^[1mé\r\n"]).file() == """
    \{"version":2,"width":20,"height":4,"env":\{"TERM":"xterm-256color"}}
    [1.000000,"o","\\u001b[1mé\\r\\n"]
    [2.000000,"o",""]

    """
}

test "reads another recorder's file" {
  file = [
    `{"version": 2, "width": 20, "height": 4, "idle_time_limit": 1, "theme": {"fg": "#fff"}}`,
    `[0.1234567, "o", "a"]`,
    `[1, "i", "password"]`,
    "",
    `[2, "r", "30x5"]`,
    `[2, "m", "chapter"]`,
    `[3e0, "i", "q"]`,
  ]

  found = parse(file.join("\r\n"))
  expect found.header == Header { size: size("20x4"), theme: `{"fg":"#fff"}` }
  expect found.length == 3_000_000
  expect found.events == [
    Event { time: 123_457, change: :output(whole("a")) },
    Event { time: 2_000_000, change: :resize(size("30x5")) },
    Event { time: 2_000_000, change: :marker("chapter") },
  ]

  expect parse(found.file()) == found
}

test "a sequence moves to the event that finishes it, and one that never ends is dropped" {
  found = with_header([`[1, "o", "a\u001b["]`, `[2, "o", "3"]`, `[3, "o", "1mb\u001b]0;"]`])
  expect found.events == [
    Event { time: 1_000_000, change: :output(whole("a")) },
    Event { time: 3_000_000, change: :output(whole("^[31mb")) },
  ]
}

test "says where a file is damaged" {
  expect parse("") fails Damaged { line: 1, damage: :not_asciicast }
  expect parse(`{"version": 3}`) fails Damaged { line: 1, damage: :not_asciicast }
  expect parse(`{"version": 2, "width": 0, "height": 4}`) fails Damaged {
    line: 1,
    damage: :bad_size,
  }

  expect with_header([`[1, "o", "a`]) fails Damaged { line: 2, damage: :bad_event }
  expect with_header([`[1, "o"]`]) fails Damaged { line: 2, damage: :bad_event }
  expect with_header([`[-1, "o", ""]`]) fails Damaged { line: 2, damage: :bad_time }
  expect with_header([`[1e300, "o", ""]`]) fails Damaged { line: 2, damage: :bad_time }
  expect with_header([`[1, "r", "80"]`]) fails Damaged { line: 2, damage: :bad_size }
  expect with_header([`[2, "o", ""]`, `[1, "o", ""]`]) fails Damaged {
    line: 3,
    damage: :out_of_order,
  }
}

test "a recording reads back the same" (steps: List<(u32, Text)>, pause: u32) {
  var made = Cast.new(Header { size: size("80x24") }), splitter = Splitter.new()
  for (wait, piece) in steps {
    made.wait_until(made.length + wait)
    output = splitter.push(piece)
    if not output.text.is_empty() { made.add(:output(output)) }
  }

  made.wait_until(made.length + pause)
  expect parse(made.file()) == made
}

// A recording, and its file format, asciicast version 2: a line of JSON for the header, and then
// one for each event.
import json
import ./sequences { Splitter, Whole }
import ./times { Micros }

// Linux keeps a terminal's width and height in 16 bits.
pub type Extent = Int where 1 <= it <= 0xffff
pub data Dimensions { columns: Extent, rows: Extent }

pub Dimensions is Shown, FromText {
  fn text(self) -> Text { "{@columns}x{@rows}" }

  fn read(text: Str) -> Dimensions? {
    (columns, rows) = text.cut('x')
    Dimensions {
      columns: try Extent.of(try columns.to_int()),
      rows: try Extent.of(try (try rows).to_int()),
    }
  }
}

// The title and the theme are passed on to the player as they are, so they're kept as JSON.
pub data Header { size: Dimensions, title: Text? = none, theme: Text? = none }

pub type Change = output(Whole) | resize(Dimensions) | marker(Text)
pub data Event { time: Micros, change: Change }

// The type of `output` lets a recording be cut between any two events.
pub type Cast {
  pub readonly header: Header,
  pub readonly events: List<Event>,
  pub readonly length: Micros,
  // When the file first left a control character inside an unfinished sequence. A terminal may have
  // drawn something then that the events have later, or not at all.
  pub readonly first_withheld: Micros? = none,
}
  claim every i in 0..@events.size { @events[i].time <= @length }
  claim every j in 0..@events.size {
    every i in 0..j { @events[i].time <= @events[j].time }
  }

pub fn Cast.new(take header: Header) -> Cast { Cast { header, events: [], length: 0 } }

// Lets time pass with nothing happening.
pub fn Cast.wait_until(edit self, time: Micros) {
  require time >= @length

  @length = time
}

// Adds an event at the end.
pub fn Cast.add(edit self, take change: Change) { @events.push(Event { time: @length, change }) }

// A moment of a recording, and a place to cut it: this time, when `index` events have happened.
// The time alone can't say which side of an event is meant.
pub data Point { index: Size = 0, time: Micros = 0 }

pub fn Point.is_at_or_before(self, other: Point) -> Bool {
  @index <= other.index and @time <= other.time
}

pub fn Cast.has(self, point: Point) -> Bool {
  point.index <= @events.size
    and point.time <= @length
    and (point.index == 0 or @events[point.index - 1].time <= point.time)
    and (point.index == @events.size or point.time <= @events[point.index].time)
}

pub fn Cast.end(self) -> Point { Point { index: @events.size, time: @length } }

// The moments on either side of the event with this index.
pub fn Cast.before(self, index: Size) -> Point { Point { index, time: @events[index].time } }
pub fn Cast.after(self, index: Size) -> Point { Point { ..@before(index), index: index + 1 } }

// An event at exactly this time has happened.
pub fn Cast.point_at(self, time: Micros) -> Point {
  claim result.time == time
  claim every i in 0..@events.size { (i < result.index) == (@events[i].time <= time) }

  Point { index: @events.partition_point(event => event.time <= time), time }
}

// The terminal type that takes are recorded for, and that the emulator follows.
pub const terminal_type = "xterm-256color"

pub fn Header.line(self) -> Text {
  claim result.starts_with(
    `{"version":2,"width":`
      + signed_decimal(@size.columns)
      + `,"height":`
      + signed_decimal(@size.rows)
      + ","
  )

  var line = `{"version":2,"width":` + "{@size.columns},\"height\":{@size.rows}"
  if @title is some(title) { line.add(",\"title\":{title}") }
  if @theme is some(theme) { line.add(",\"theme\":{theme}") }
  line + ",\"env\":\{\"TERM\":\"{terminal_type}\"}}\n"
}

pub spec fn line_saying(time: Int, code: [u8], text: [u8]) -> [u8] {
  "[" + times.in_seconds(time) + ",\"" + code + "\"," + json.quoted(text) + "]\n"
}

pub spec fn line_for(event: Event) -> [u8] {
  match event.change {
    :output(whole) => line_saying(event.time, "o", whole.text)
    :resize(size) =>
      line_saying(event.time, "r", signed_decimal(size.columns) + "x" + signed_decimal(size.rows))
    :marker(label) => line_saying(event.time, "m", label)
  }
}

// A player stops at the last event, so a pause at the end needs an empty one.
pub spec fn closing_line(recording: Cast) -> [u8] {
  if recording.events.last() is some(last) and last.time == recording.length {
    []
  } else {
    line_saying(recording.length, "o", "")
  }
}

// Whether the file has a header, a line for each event, and nothing else but its closing pause.
pub spec fn is_file_of(file: [u8], recording: Cast) -> Bool {
  file
    == recording.header.line()
      + recording.events.flat_map(event => line_for(event))
      + closing_line(recording)
}

pub fn event_line(time: Micros, code: Str, text: Str) -> Text {
  claim result == line_saying(time, code, text)

  "[{times.decimal(time)},\"{code}\",{json.quote(text)}]\n"
}

fn Event.line(self) -> Text {
  claim result == line_for(self)

  match @change {
    :output(whole) => event_line(@time, "o", whole.text)
    :resize(size) => event_line(@time, "r", size.text())
    :marker(label) => event_line(@time, "m", label)
  }
}

pub fn Cast.file(self) -> Text {
  claim is_file_of(result, self)

  var file = @header.line()
  for number, event in @events {
    invariant file == @header.line() + @events[..number].flat_map(done => line_for(done))

    file.add(event.line())
  }

  if @events.last()?.time != @length { file.add(event_line(@length, "o", "")) }
  file
}

pub table Damage | message: Str {
  not_asciicast  | "expected the header of an asciicast version 2 file"
  bad_size       | "a terminal's width and height have to be from 1 to 65535"
  bad_event      | `expected an event, such as [1.5, "o", "text"]`
  bad_time       | "the time is negative, or over 31 years"
  out_of_order   | "this event is earlier than the one before it"
}

pub data Damaged { line: Int, damage: Damage }

fn parse_header(line: [u8]) -> Header {
  doc = json.parse(line) catch _ { fail Damage.not_asciicast }
  if doc.at("version").as_int() != 2 { fail Damage.not_asciicast }
  (some(width), some(height)) =
    (doc.at("width").as_int(), doc.at("height").as_int()) else fail Damage.bad_size

  columns = Extent.of(width) else fail Damage.bad_size
  rows = Extent.of(height) else fail Damage.bad_size
  Header {
    size: Dimensions { columns, rows },
    title: doc.root().get("title").map(node => node.json()),
    theme: doc.root().get("theme").map(node => node.json()),
  }
}

// ESC doesn't count, since it starts every ordinary sequence.
fn has_control(text: Str) -> Bool {
  text.chars.any(c => Int(c) != 0x1b and Int(c) is 0x00..=0x1f | 0x80..=0x9f)
}

fn Cast.read_event(edit self, line: [u8], edit splitter: Splitter) {
  doc = json.parse(line) catch _ { fail Damage.bad_event }
  seconds = doc.root().item(0).as_float() else fail Damage.bad_event
  code = doc.root().item(1).as_text() else fail Damage.bad_event
  text = doc.root().item(2).as_text() else fail Damage.bad_event
  time = times.from_seconds(seconds) else fail Damage.bad_time
  if time < @length { fail Damage.out_of_order }
  @wait_until(time)
  match code {
    "o" => {
      whole = splitter.push(text)
      if not whole.text.is_empty() { @add(:output(whole)) }
      if @first_withheld is none and has_control(splitter.held.last_bytes(text.size)) {
        @first_withheld = time
      }
    }
    "r" => @add(:resize(Dimensions.read(text) else fail Damage.bad_size))
    "m" => @add(:marker(text))
    else => {}  // Keystrokes draw nothing, and may include a password.
  }
}

// A recorder that's killed as it writes may leave part of a line, with no line ending.
pub fn without_torn_line(file: [u8]) -> [u8] {
  // Neither the header nor any line that has its ending is lost.
  claim result.is_prefix_of(file) and not file[result.size..].has('\n')
  claim result == file or result.ends_with("\n")

  newline = file.find_last('\n') else return file
  last = file[newline + 1..]
  if last.trim().is_empty() or is_json(last) { file } else { file[..newline + 1] }
}

fn is_json(line: [u8]) -> Bool {
  options = json.Options { allow_duplicates: true, keep_deeper_raw: true }
  _ = json.parse_with(line, options) catch e { return e.cause is not :not_json }
  true
}

// A control sequence that's spread over several events is moved to the one that finishes it.
pub fn parse(file: [u8]) -> Cast {
  (first, rest) = file.cut('\n')
  header = parse_header(first) catch damage { fail Damaged { line: 1, damage } }
  var cast = Cast.new(header), splitter = Splitter.new(), number = 1
  for line in (rest else []).split('\n') {
    number += 1
    if line.trim().is_empty() { continue }
    cast.read_event(line, edit splitter) catch damage { fail Damaged { line: number, damage } }
  }

  cast
}

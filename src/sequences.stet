// The syntax of terminal output: where a control sequence starts and ends. It follows the DEC
// parser that xterm and the web players use. What a sequence does is up to the emulator.

// Where a terminal is in its input. It's between sequences only in `ground`.
pub type Phase =
  | ground
  | escape        // after ESC
  | intermediate  // after ESC and punctuation, as in ESC (
  | csi           // after ESC [
  | osc           // after ESC ], up to BEL or ESC \
  | string        // after ESC P, X, ^ or _, up to ESC \

// CAN and SUB cancel a sequence, and ESC starts a new one. The codes from 0x80 to 0x9f are short
// for ESC and a letter.
pub table next_phase(phase: Phase, code: Int) -> Phase {
  _                        | 0x18 or 0x1a                 => :ground
  _                        | 0x1b                         => :escape
  _                        | 0x9b                         => :csi
  _                        | 0x9d                         => :osc
  _                        | 0x90 or 0x98 or 0x9e or 0x9f => :string
  _                        | 0x80..=0x9f                  => :ground
  :escape                  | 0x5b                         => :csi
  :escape                  | 0x5d                         => :osc
  :escape                  | 0x50 or 0x58 or 0x5e or 0x5f => :string
  :escape or :intermediate | 0x20..=0x2f                  => :intermediate
  :escape or :intermediate | 0x30..=0x7e                  => :ground
  :csi                     | 0x40..=0x7e                  => :ground
  :osc                     | 0x07                         => :ground
  _                        | _                            => phase
}

pub spec fn phase_after(codes: [Int]) -> Phase {
  last = codes.last() else return :ground
  before = phase_after(codes[..codes.size - 1])
  if 0 <= last <= 0x10_ffff { next_phase(before, last) } else { before }
}

proof fn ground_forgets(first: [Int], second: [Int]) {
  require phase_after(first) is :ground
  claim phase_after(first + second) == phase_after(second)

  if second.size > 0 { ground_forgets(first, second[..second.size - 1]) }
}

// Output that can be cut off at its end. As a Text it has only whole characters, and it doesn't end
// inside a control sequence.
pub type Whole { pub readonly text: Text }
  claim phase_after(utf8_chars(@text)) is :ground

// Returns none if the text ends inside a sequence.
pub fn Whole.of(text: Str) -> Whole? {
  var splitter = Splitter.new()
  whole = splitter.push(text)
  if splitter.held.is_empty() { whole } else { none }
}

// Turns output that arrives in arbitrary pieces into whole ones, by holding back an unfinished
// sequence until its end arrives.
pub type Splitter { pub readonly held: Text, phase: Phase }
  claim @phase == phase_after(utf8_chars(@held))
  claim if @phase is :ground { @held.is_empty() }

pub fn Splitter.new() -> Splitter { Splitter { held: "", phase: :ground } }

pub fn Splitter.push(edit self, piece: Str) -> Whole {
  // Nothing is lost, added or reordered.
  claim utf8_chars(result.text) + utf8_chars(@held) == utf8_chars(old @held) + utf8_chars(piece)

  var text = ""
  for c in piece.chars {
    invariant phase_after(utf8_chars(text)) is :ground
    invariant @phase == phase_after(utf8_chars(@held))
    invariant utf8_chars(text) + utf8_chars(@held) + utf8_chars(_rest)
      == utf8_chars(old @held) + utf8_chars(piece)

    proof utf8_push(@held, Int(c))
    @held.push_char(c)
    @phase = next_phase(@phase, Int(c))
    if @phase is :ground {
      proof ground_forgets(utf8_chars(text), utf8_chars(@held))
      text.add(@held)
      @held.clear()
    }
  }

  Whole { text }
}

// One thing that output asks a terminal to do.
pub type Action =
  | print(Char)
  | control(Int)  // such as a line feed
  | escape(Str)   // what follows ESC, such as "7" or "(B"
  | csi(Csi)
  | osc(Str)     // what's between ESC ] and the terminator
  | string(Str)  // likewise, but with the letter that says what kind it is

// ESC [ ? 25 h has the marker "?", the parameters "25" and the command "h".
pub data Csi { marker: Str, parameters: Str, command: Str }

const markers = ascii_set("<=>?")
const parameter_characters = ascii_set("0123456789;:")

fn Csi.parse(body: Str) -> Csi {
  start = body.skip(0, markers)
  end = body.skip(start, parameter_characters)
  Csi { marker: body[..start], parameters: body[start..end], command: body[end..] }
}

// Terminals keep a parameter in 16 bits, and take a larger one as the largest.
pub type Parameter = Int where 0 <= it <= 0xffff

// Reads the digits at the start of a parameter. It's 0 if there are none.
pub fn parameter_value(text: Str) -> Parameter {
  var value: Parameter = 0
  for byte in text.bytes {
    digit = byte.to_digit(10) else break
    value = min(value * 10 + Int(digit), 0xffff)
  }

  value
}

// A parameter that's left out is 0.
pub fn Csi.number(self, index: Size) -> Parameter {
  parameter_value(@parameters.split(';').get(index) else "")
}

// A count or a position, for which 0 means 1.
pub fn Csi.count(self, index: Size = 0) -> Parameter { max(@number(index), 1) }

pub fn Csi.numbers(self) -> List<Parameter> { @parameters.split(';').map(parameter_value) }

pub fn Whole.each_action(self, act: fn(Action)) {
  var phase = Phase.ground, body = ""
  for c in @text.chars {
    code = Int(c)
    next = next_phase(phase, code)
    match code {
      0x18 | 0x1a => act(:control(code))
      0x1b | 0x80..=0x9f => {
        if phase is :osc { act(:osc(body)) }
        if phase is :string { act(:string(body)) }
        body.clear()
        if code != 0x1b and next is :ground | :string { body.push_char(Char(u8(code - 0x40))) }
        if next is :ground { act(:escape(body)) }
      }
      0x07 if phase is :osc => act(:osc(body))
      // A control character takes effect even in the middle of a sequence, unless that's a string.
      0x00..=0x1f => if phase is not :osc | :string { act(:control(code)) }
      0x7f => {}
      _ if phase is :ground => act(:print(c))
      _ if phase is :escape and next is :csi | :osc => {}
      else => {
        body.push_char(c)
        if next is :ground {
          act(if phase is :csi { :csi(Csi.parse(body)) } else { :escape(body) })
        }
      }
    }

    phase = next
  }
}

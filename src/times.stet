// Times are whole microseconds, as in a recording's file, so lengths add up exactly.
import scan

// About 31 years. Up to here, a number in a JSON file can say every microsecond.
pub const max_time = 1_000_000_000_000_000
pub const second = 1_000_000

pub type Micros = Int where 0 <= it <= max_time

pub spec fn in_seconds(time: Int) -> [u8] {
  signed_decimal(time / 1_000_000) + "." + zero_padded(time % 1_000_000, 6)
}

// Returns the time in seconds, with all six decimal places.
pub fn decimal(time: Micros) -> Text {
  claim result == in_seconds(time)

  // Read as a decimal number, it's exactly the time.
  claim result.size >= 8 and result[result.size - 7] == '.'
  claim parsed_int(result.bytes[..result.size - 7]) is some(whole)
    and parsed_int(result.bytes[result.size - 6..]) is some(millionths)
    and whole * 1_000_000 + millionths == time

  "{time / second}.{(time % second).zero_pad(6)}"
}

// Returns the time as an edit list would give it, such as "1.25s".
pub fn text(time: Micros) -> Text { "{decimal(time).without_trailing_zeros()}s" }

pub fn from_seconds(seconds: F64) -> Micros? {
  Micros.of(try (seconds * F64(second)).round().to_int())
}

const number_characters = ascii_set("0123456789.")
const unit_letters = ascii_set("ms")

table unit_seconds(unit: Str) -> F64? {
  "ms" => 0.001
  "s"  => 1.0
  "m"  => 60.0
  else => none
}

// Reads a time such as "1.5s", "250ms" or "1m30s".
pub fn parse(written: Str) -> Micros? {
  var scanner = scan.new(written), total: Micros = 0
  loop {
    number = try scanner.eat_while(number_characters).to_float()
    part = try from_seconds(number * try unit_seconds(scanner.eat_while(unit_letters)))
    total = try Micros.of(total + part)
    if scanner.is_at_end() { return total }
  }
}

test parse {
  "1.5s"         => 1_500_000
  "250ms"        => 250_000
  "1m30s"        => 90_000_000
  ""             => none
  "5"            => none
  "-1s"          => none
  "1.2.3s"       => none
  "99999999999m" => none
}

test text {
  0          => "0s"
  1          => "0.000001s"
  1_250_000  => "1.25s"
  90_000_000 => "90s"
}

test "a time that's written reads back exactly" (time: Micros) {
  expect from_seconds(decimal(time).to_float() else panic("it's a number")) == time
  expect parse(text(time)) == time
}

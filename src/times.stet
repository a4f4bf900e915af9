// Times are whole microseconds, as in a recording's file, so lengths add up exactly.

// About 31 years. Up to here, a number in a JSON file can say every microsecond.
pub const max_time = 1_000_000_000_000_000
pub const second = 1_000_000

pub type Micros = Int where 0 <= it <= max_time

// Returns the time in seconds, with all six decimal places.
pub fn decimal(time: Micros) -> Text { "{time / second}.{(time % second).zero_pad(6)}" }

// Returns the time as an edit list would give it, such as "1.25s".
pub fn text(time: Micros) -> Text { "{decimal(time).without_trailing_zeros()}s" }

pub fn from_seconds(seconds: F64) -> Micros? {
  Micros.of(try (seconds * F64(second)).round().to_int())
}

test text {
  0          => "0s"
  1          => "0.000001s"
  1_250_000  => "1.25s"
  90_000_000 => "90s"
}

test "a time that's written reads back exactly" (time: Micros) {
  expect from_seconds(decimal(time).to_float() else panic("it's a number")) == time
}

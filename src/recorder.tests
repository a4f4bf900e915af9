// The tape on a fake disk. test/record.py has the rest, on real pseudo-terminals.
import system { FakeDisk }

with Fs, Disk, FileInfo, FileControl = FakeDisk.new()

// Returns the output in the take that these reads leave.
fn taped(reads: [List<u8>]) -> Text {
  header = Header { size: usual_size }.line()
  io.save("take", header)
  var tape = Tape {
    file: io.open_to_write("take"),
    started: Clock.monotonic(),
    written: header.size,
  }

  for bytes in reads { tape.add_output(bytes) }
  tape.finish()
  cast.parse(io.read("take")).events
    .filter_map(event => if event.change is :output(whole) { copy whole.text } else { none })
    .join("")
}

// These make whole characters of each length, and every kind of broken one.
const odd_bytes: [u8] = [
  'a', '"', '\n', 0x00, 0xa0, 0xa2, 0xbc, 0xbf, 0xc0, 0xc3, 0xe0, 0xe6, 0xed, 0xf0, 0xf4, 0xff,
]

type OddByte = Int where 0 <= it < odd_bytes.size

test "a take has all of the output in order, however it's split into reads" (
  picks: List<List<OddByte>>,
) {
  reads = picks.map(read_picks => read_picks.map(pick => odd_bytes[pick]))
  expect taped(reads) == reads.flat_map(bytes => copy bytes).utf8_lossy()
}

test "a character survives being split anywhere" {
  text = "aé漢😀z"
  first = each(0..=text.size)
  second = each(first..=text.size)
  expect taped([
    copy text.bytes[..first],
    copy text.bytes[first..second],
    copy text.bytes[second..],
  ]) == text
}

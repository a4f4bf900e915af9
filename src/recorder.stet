// Records a take: runs a program on a pseudo-terminal, passes keys to it and its output back, and
// writes that output to a file as it comes, so that a recorder that's killed still leaves a take.
import error
import exec
import io
import net
import sockets
import system
import tasks
import ./cast { Dimensions, Header }
import ./times { Micros }
import ./window

const usual_size = Dimensions { columns: 80, rows: 24 }
const read_size = 64 << 10

// More than the kernel ever holds for a pseudo-terminal.
const most_buffered = 1 << 20

// A program may close its terminal, run on, and open it again as /dev/tty. Nothing announces that,
// so a closed terminal is tried this often.
const reopen_check = 10ms

// A take that's being written.
type Tape {
  file: io.File,
  started: MonotonicTime,
  // How much of the file is whole lines.
  written: Size,
  // Output that isn't written yet. Between reads, that's only the start of a character.
  unwritten: List<u8> = [],
}

fn Tape.add_line(edit self, line: Str) {
  // A signal mustn't cost the output that was just read.
  tasks.uncanceled(forever, () => {
    @file.write_at(@written, line) catch e {
      @file.resize(@written)  // Other programs may refuse a take that has half a line.
      fail e
    }
  })

  @written += line.size
}

fn Tape.add_event(edit self, code: Str, text: Str) {
  time = Micros((Clock.monotonic() - @started).micros())
  @add_line(cast.event_line(time, code, text))
}

// A character that's split between two reads waits for the rest of its bytes.
fn Tape.add_output(edit self, bytes: [u8]) {
  @unwritten.extend(bytes)
  ready = @unwritten.trim_partial_char().size
  if ready == 0 { return }
  @add_event("o", @unwritten[..ready].utf8_lossy())
  @unwritten.remove_range(0, ready)
}

// The last event may be empty. It says how long the take went on.
fn Tape.finish(edit self) {
  @add_event("o", @unwritten.utf8_lossy())
  @file.sync()
}

// With no `fixed_size`, the take follows the size of the window. Fails if the file exists.
pub fn record(path: Path, command: Command, fixed_size: Dimensions?) {
  // It only writes to, or removes, a file that it has just created.
  claim before io.open_to_write(opened, _, _) { io.save_new(opened, _, _) returned _ }
  claim before io.remove(removed, _) { io.save_new(removed, _, _) returned _ }
  claim never uses files except [
    exec.start,
    io.save_new,
    io.open_to_write,
    io.remove,
    io.File.write_at,
    io.File.resize,
    io.File.sync,
  ]

  size = fixed_size else window.size() else usual_size
  header = Header { size }.line()
  io.save_new(path, header)
  file = io.open_to_write(path, create: false)
  child = start(command, size) catch e {
    io.remove(path)
    fail e
  }

  var tape = Tape { file, started: Clock.monotonic(), written: header.size }
  io.print_error("takes: recording at {size}, until the program ends")
  window.with_raw_keys(() => attend(edit tape, child, follows_window: fixed_size is none))
}

// Connects the program to this terminal and to the tape, and ends both together.
fn attend(edit tape: Tape, child: exec.Child, follows_window: Bool) {
  terminal = Exec.stream(child, :input) else panic("the child has a terminal")
  echo_error = sockets.receive_signals(if follows_window { [:winch] } else { [] }, resizes => {
    tasks.cancel_when(() => relay(edit tape, child, terminal, resizes), () => pass_keys(terminal))
  })

  tasks.uncanceled(forever, () => {
    _ = exec.stop(child, :hup, 1s)
    rest = drain(terminal)
    tape.add_output(rest)
    tape.finish()

    // The take is safe by now, and there may be nobody left to show this to.
    tasks.limit_waits(1s, () => io.write_stdout(rest)) catch _ {}
  })

  if echo_error is some(cause) and not tasks.is_canceled() {
    fail error.other("the take is saved, but ends early, as its output can't be shown: {cause}")
  }
}

fn start(command: Command, size: Dimensions) -> exec.Child {
  options = exec.Start {
    input: :terminal,
    output: :terminal,
    error: :terminal,
    rows: size.rows,
    columns: size.columns,
    // Programs choose their sequences by TERM, and believe these two over the terminal's size.
    settings: [
      exec.any_env("TERM", cast.terminal_type),
      exec.unset("COLUMNS"),
      exec.unset("LINES"),
    ],
  }

  match exec.start(command, options) {
    :started(child) => child
    :not_runnable => fail error.other("the command can't be run")
    :failed(cause) => fail error.other("the command didn't start: {cause}")
  }
}

// Returns when the program ends, when this task is canceled, or with the reason why its output
// can't be shown any more.
fn relay(
  edit tape: Tape,
  child: exec.Child,
  terminal: net.ConnId,
  resizes: sockets.SignalQueue,
) -> io.Error? {
  var is_open = true
  while not tasks.is_canceled() {
    var bytes = List<u8>()
    (outcome, ending, signal) = tasks.race(
      () => {
        if not is_open { _ = tasks.sleep(reopen_check) }
        Net.read(terminal, edit bytes, read_size)
      },
      () => exec.wait_for_end(child),
      () => resizes.next(),
    )

    is_open = outcome is not :closed | :malformed
    tape.add_output(bytes)
    io.write_stdout(bytes) catch e { return e }
    if ending is not :timed_out { break }
    if signal is not none and window.size() is some(size) {
      if Exec.resize(terminal, size.rows, size.columns) is :done {
        tape.add_event("r", size.text())
      }
    }
  }

  none
}

// Returns what the program printed just before it ended. A process that it left behind can keep the
// terminal open for good, so this doesn't wait long for that to close.
fn drain(terminal: net.ConnId) -> List<u8> {
  var bytes = List<u8>()
  tasks.limit_waits(500ms, () => {
    while bytes.size < most_buffered and Net.read(terminal, edit bytes, read_size) is :ok(_) {}
  })

  bytes
}

// This runs beside `relay`, since a program may not read more keys until its output has been read.
fn pass_keys(terminal: net.ConnId) {
  while Stdin.read(read_size) is :ok(keys) { _ = Net.write(terminal, keys) }

  // A terminal's input has no end but Ctrl-D, which counts only for one read, and is lost if the
  // program changes the terminal's mode before it reads. So it's repeated.
  while not tasks.is_canceled() {
    _ = Net.write(terminal, "\u{4}")
    _ = tasks.sleep(500ms)
  }
}

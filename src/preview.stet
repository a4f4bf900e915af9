// Plays a recording in this terminal, to check an edit before it's published.
import io
import tasks
import ./bridge
import ./cast { Cast }
import ./player { Player }
import ./window

// Stops early at q or Ctrl-C, or if this task is canceled.
pub fn play(take recording: Cast) {
  var source = Player.new(recording)
  window.with_raw_keys(() => {
    tasks.cancel_when(() => show_events(edit source), wait_for_quit)

    // A recording may end, or be stopped, in the middle of a full-screen program.
    tasks.uncanceled(1s, () => io.write_stdout(bridge.release(source.screen) + "\r\n"))
  })

  size = source.cast.header.size
  if window.size() is some(actual) and actual != size {
    io.print_error(
      "takes: this window is {actual} and the recording is {size}, so it may have looked wrong"
    )
  }
}

fn show_events(edit source: Player) {
  started = Clock.monotonic()
  write("\u{1b}[H\u{1b}[2J")  // A recording starts on a blank screen.
  for index in 0..source.cast.events.size {
    if not sleep_until(started + source.cast.events[index].time * 1us) { return }
    if source.cast.events[index].change is :output(whole) { write(whole.text) }
    source.seek(index + 1)
  }

  _ = sleep_until(started + source.cast.length * 1us)
}

// Stopping partway could leave the terminal inside a sequence.
fn write(output: Str) { tasks.uncanceled(forever, () => io.write_stdout(output)) }

// Sleeping to a fixed moment keeps delays from adding up. Returns false if it was canceled.
fn sleep_until(moment: MonotonicTime) -> Bool {
  tasks.sleep(max(moment - Clock.monotonic(), 0s)) is :woke
}

// This also swallows the terminal's replies to the recording's queries, which may have a q in them.
fn wait_for_quit() {
  while Terminal.is_terminal(:input) and Stdin.read(4096) is :ok(keys) {
    if keys == "q".bytes or keys.has(3) { return }
  }

  _ = tasks.sleep(forever)
}

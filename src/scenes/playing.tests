// `play`, on a simulated terminal.
import server/scenarios { HostProcess, start_command, write_file }
import ../samples { screen_after, take_of }
import ../screen { Screen }
import ./tool { with_tool }

fn screen_of(process: HostProcess) -> Screen { screen_after(process.terminal_output(), "80x24") }

test "plays each event at its time, and lasts as long as the recording" with scenarios {
  with_tool(() => {
    write_file("a.cast", take_of(["one", " two"], "80x24").file())
    process = start_command("play a.cast", has_terminal: true)
    expect process.wait_for_exit(1500ms) is none and screen_of(process).text() == "one"
    expect process.wait_for_exit(1400ms) is none and screen_of(process).text() == "one two"
    expect process.wait_for_exit(200ms) == 0 and screen_of(process).text() == "one two"
  })
}

test "stopping a preview puts the terminal back" with scenarios {
  with_tool(() => {
    write_file("a.cast", take_of(["$ vi^[?1049h^[?25l", "a", "b"], "80x24").file())
    process = start_command("play a.cast", has_terminal: true)
    process.type_text("\u{1b}P1$r2 q\u{1b}\\")
    expect process.wait_for_exit(1500ms) is none and screen_of(process).covered is not none
    way = each("q", "\u{3}", "signal")
    if way == "signal" { process.signal(:term) } else { process.type_text(way) }
    expect process.wait_for_exit(100ms) == if way == "signal" { 143 } else { 0 }
    expect screen_of(process).text() == "$ vi" and screen_of(process).settings.is_on(:show_cursor)
  })
}

// The command line. It exits with 1 if a command fails, and with 2 if its arguments are wrong.
import cli
import exec
import io
import sockets
import system
import ./cast { Dimensions }
import ./recorder

// Records terminal sessions, and cuts and splices them into one recording.
type Takes =
  // record a take of a command, or of your shell
  | record(file: cli.File, command: List<Text>, Record)

data Record {
  size: Dimensions?,  // the terminal's size, in place of the window's
}

Takes is cli.Cli
Record is cli.Cli { size as "--size COLUMNSxROWS" }

fn record(file: cli.File, words: [Text], options: Record) {
  command = if words.first() is some(program) {
    exec.any_program(program, words[1..])
  } else {
    exec.any_program(Env.get("SHELL") else "/bin/sh")
  }

  (_, signal) = sockets.until_signal([:term, :int, :hup, :quit], 5s, () => {
    recorder.record(file.path(), command, options.size)
  })

  io.print_error("takes: recorded {file.text()}")
  if signal is some(received) { Signals.exit_with_signal(received) }
}

fn run(command: Takes) -> u8 {
  match command {
    :record(file, words, options) => record(file, words, options)
  }

  0
}

fn main() -> u8 {
  command = cli.read<Takes>("takes") catch e { return cli.report(e) }
  run(command) catch e { io.report(1, "takes: {e}") }
}

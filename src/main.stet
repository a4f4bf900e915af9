// The command line. It exits with 1 if a command fails, with 2 if its arguments are wrong, and with
// 3 if `edit --strict` flags anything.
import cli
import exec
import io
import printf
import sockets
import system
import ./cast { Dimensions }
import ./files { StillFile, TakeFile }
import ./film
import ./jumps
import ./places
import ./preview
import ./recorder
import ./report { Report, jumps_at, recording_line, still_line }
import ./stills
import ./times

// Only these two change any file, and each has claims about which.
claim never uses files except [files.read, files.save_film, recorder.record]

// Records terminal sessions, and cuts and splices them into one recording.
type Takes =
  // record a take of a command, or of your shell
  | record(command: List<Text>, RecordOptions)
  | show(file: cli.File, place: Text?)  // print the time and the screen at a place, or at the end
  | edit(list: cli.File, EditOptions)  // apply an edit list, and write the finished recording
  | play(file: cli.File)  // play a recording in this terminal, until it ends or you press q

data EditOptions {
  out: cli.File,  // where to write the finished recording
  // flag a join that changes more cells, or moves the cursor further
  tolerance: Size = jumps.usual_tolerance,
  strict: Bool,  // exit with 3 if anything is flagged
  still: Text?,  // also write the finished recording's screen at this place, to a .txt beside it
}

data RecordOptions {
  out: cli.File,      // where to write the take, which has to be a new file
  size: Dimensions?,  // the terminal's size, in place of the window's
}

Takes is cli.Cli

EditOptions is cli.Cli {
  out as "-o --out FILE", tolerance as "--tolerance CELLS", still as "--still PLACE"
}

RecordOptions is cli.Cli { out as "-o --out FILE", size as "--size COLUMNSxROWS" }

fn record(arguments: [Text], options: RecordOptions) {
  command = if arguments.first() is some(program) {
    exec.any_program(program, arguments[1..])
  } else {
    exec.any_program(Env.get("SHELL") else "/bin/sh")
  }

  until_stopped(() => recorder.record(options.out.path(), command, options.size))
  io.print_error("takes: recorded {options.out.text()}")
}

// A signal cancels the work, and ends the program once that has put the terminal back.
fn until_stopped<E>(work: fn() fails E) {
  (_, signal) = sockets.until_signal([:term, :int, :hup, :quit], 5s, work)
  if signal is some(received) { Signals.exit_with_signal(received) }
}

fn show(file: cli.File, written: Str) {
  claim never uses files except [files.read]

  place = places.parse_alone(written)
  TakeFile { recording, ending } = files.read_take(file.path(), file.text())
  ending.warn_if_cut_short()
  length = recording.length
  still = stills.find(recording, place)
  Console.print("--- {times.text(still.time)} of {times.text(length)} ---")
  Console.print(still.text)
}

fn play(file: cli.File) {
  claim never uses files except [files.read]

  TakeFile { recording, ending } = files.read_take(file.path(), file.text())
  until_stopped(() => {
    preview.play(recording)

    // Playing clears the screen, which would wipe out an earlier warning.
    ending.warn_if_cut_short()
  })
}

fn print_report(report: Report) {
  claim Console.print.calls.size == report.lines.size
  claim before Console.print(printed) {
    printed == printf.replace_control_chars(report.lines[Console.print.calls.size])
  }

  for line in report.lines { Console.print(printf.replace_control_chars(line)) }
}

fn apply_edits(list: cli.File, options: EditOptions) -> u8 {
  // What's saved is the film of this list's plan, and it's kept away from all of that plan's takes.
  claim before files.save_film(saved, out, guarded_list, names, _) {
    out == options.out.path()
      and guarded_list == list
      and any files.load_plan(given) returned planned {
        given == list
          and names == planned.names
          and any film.assemble(sources, clips) returned assembled {
            identical(sources, planned.sources)
              and clips == planned.clips
              and saved == assembled.cast
          }
      }
  }

  // There's a still just if one is asked for. It's of the film that's saved, at the place that's
  // given.
  claim before files.save_film(saved, _, _, _, beside) {
    if beside is some(file) {
      files.StillFile.beside(options.out, file.still) returned file
        and any places.parse_alone(written) returned place {
          options.still == written and stills.find_as_saved(saved, place) returned file.still
        }
    } else {
      options.still is none
    }
  }

  // An edit that can't save has no report.
  claim before Console.print(_) { files.save_film returned _ }

  claim if succeeds { files.save_film returned _ }
  claim never uses files except [files.read, files.save_film]

  // A strict edit exits with 3 if any join jumps.
  claim if succeeds and options.strict {
    every film.assemble(_, _) returned assembled {
      if assembled.joins.any(join => jumps_at(assembled.joins, join.time, options.tolerance)) {
        result == 3
      }
    }
  }

  // It exits with 3 only if it's strict and its report has flags, and otherwise with 0.
  claim if succeeds {
    any print_report(printed) returned _ {
      result == if options.strict and printed.flags > 0 { 3 } else { 0 }
    }
  }

  // Every join's line is printed.
  claim if succeeds {
    any film.assemble(_, _) returned assembled {
      any print_report(printed) returned _ { printed.ends_with_joins(assembled, options.tolerance) }
    }
  }

  plan = files.load_plan(list)
  var report = Report {}
  report.add_warnings(plan)
  made = film.assemble(take plan.sources, plan.clips)
  still = options.still.map(written => {
    StillFile.beside(options.out, stills.find_as_saved(made.cast, places.parse_alone(written)))
  })

  files.save_film(made.cast, options.out.path(), list, plan.names, still)
  report.add_joins(made, plan.clips, plan.names, options.tolerance)
  print_report(report)
  Console.print(recording_line(options.out.text(), made, plan.clips))
  if still is some(file) { Console.print(still_line(file.name, file.still)) }
  if options.strict and report.flags > 0 { 3 } else { 0 }
}

fn run(command: Takes) -> u8 {
  match command {
    :record(arguments, options) => record(arguments, options)
    :show(file, place) => show(file, place else "end")
    :edit(list, options) => return apply_edits(list, options)
    :play(file) => play(file)
  }

  0
}

fn main() -> u8 {
  command = cli.read<Takes>("takes") catch e { return cli.report(e) }
  run(command) catch e { io.report(1, "takes: {e}") }
}

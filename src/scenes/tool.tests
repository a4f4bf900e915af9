// Runs the real main on a simulated machine, for the tests in this folder.
import file_details
import server/scenarios { CommandResult, main_host, read_file, run_command, write_file }
import ../main
import ../samples { take_of, timed_file }

const fumbled: [Str] = ["$ ", "gti", "\u{8}\u{8}^[K", "it", "\r\n^[32mclean^[m\r\n$ ", "mkae"]
const retake: [Str] = ["^[1m$ ", "make", "\r\ndone"]

const list = """
  take first.cast
  cut from before "gti" to gone "gti"
  hold 1.5s at "clean"
  splice at before "mkae" into ../retake.cast from "$ "
  """

// The machine starts with the list and the two takes above, and an old recording to replace.
pub fn with_tool(scene: fn()) {
  first = take_of(fumbled).file()
  second = take_of(retake).file()
  start_files: [(Str, [u8])] = [
    ("old.cast", "kept"),
    ("demo/list", list),
    ("demo/first.cast", first),
    ("retake.cast", second),
  ]
  scenarios.run(main.main, autostart: false, files: start_files, scene)
}

pub fn refusal(message: Str) -> CommandResult {
  CommandResult { exit_code: 1, stderr: "takes: {message}\n" }
}

// Writes a list and applies it. A slash in `lines` stands for a new line.
pub fn edit_with(lines: Str, options: Str) -> CommandResult {
  write_file("list", lines.replace("/", "\n"))
  run_command("edit list {options}")
}

// Likewise, for a list that starts with `take a.cast`, which is this file.
pub fn edit_take(file: Str, lines: Str, options: Str) -> CommandResult {
  write_file("a.cast", file)
  edit_with("take a.cast/{lines}", options)
}

// Returns the lines that an edit of these pieces prints, if it's as strict as can be.
pub fn report_on(pieces: [(F64, Str)], lines: Str, exit_code: Int = 0) -> List<Text> {
  done = edit_take(timed_file(pieces), lines, "-o out.cast --strict --tolerance 0")
  expect done.exit_code == exit_code and done.stderr == ""
  done.stdout.lines().map(line => copy line)
}

pub fn written(path: Str) -> Text { read_file(path) else panic("it was written") }

const demo = embed "../../demo/"

pub fn write_demo() {
  for (name, contents) in demo { write_file("demo/{name}", contents) }
}

pub fn make_link(target: Path, at: Path) {
  main_host().edit_disk(disk => with Fs, Disk, FileInfo, FileControl = edit disk {
    file_details.make_symlink(target, at)
  })
}

// Takes that a killed recorder left with part of a line.
import server/scenarios { CommandResult, read_file, run_command, write_file }
import ./tool { refusal, with_tool }

const whole_lines = """
  \{"version": 2, "width": 20, "height": 5}
  [0, "o", "$ make\\r\\n"]
  [1.5, "o", "compiling\\r\\n"]

  """

const cut_short = "takes: k.cast is cut short, so its last line is left out\n"

test "a take that stops inside its last line is read without it" with scenarios {
  with_tool(() => {
    write_file("k.cast", whole_lines + `[2, "o", "linki`)
    expect run_command("show k.cast end")
      == CommandResult { stdout: "--- 1.5s of 1.5s ---\n$ make\ncompiling\n", stderr: cut_short }

    write_file(
      "k.cast",
      whole_lines + each("[2, \"o\", \"linki\n", `[2, "o"]`, `{"a":1,"a":2}`, "[\n["),
    )
    expect run_command("show k.cast end")
      == refusal(`k.cast: line 4: expected an event, such as [1.5, "o", "text"]`)
  })
}

test "a take that's cut off anywhere after its header keeps all of its whole events"
    with scenarios {
  with_tool(() => {
    command = each("show k.cast", "play k.cast", "edit list -o out.cast --strict")
    write_file("list", "take k.cast\nhold 1s at end\nsplice at end into k.cast from end")
    var file = whole_lines.lines()[0] + "\n"
    for line in [`[0.5,"o","é漢😀\"]"]`, `[1e0, "m", "\u001b"]`] {
      write_file("k.cast", file)
      shorter = run_command(command)
      saved = read_file("out.cast")
      expect shorter.exit_code == 0 and shorter.stderr == ""
      for length in 1..line.size {
        write_file("k.cast", concat([file, line.bytes[..length]]))
        expect run_command(command) == CommandResult { ..shorter, stderr: cut_short }
        expect read_file("out.cast") == saved
      }

      // A line that lacks only its ending is whole.
      write_file("k.cast", file + line + "\r\n")
      longer = run_command(command)
      for ending in ["", "\r", "\r\n "] {
        write_file("k.cast", file + line + ending)
        expect run_command(command) == longer
      }

      file += line + "\r\n"
    }
  })
}

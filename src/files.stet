// Reads takes and edit lists from the disk, and saves what's made of them.
import cli
import file_changes { Writer, save_by_writer }
import file_details
import io
import system { Setting }
import ./cast { Cast }
import ./edits
import ./plans { Plan }
import ./stills { Still }
import ./words { Mistake }

// A take that's cut short has been read without its last line. This has its name, for the warning.
pub type Ending = whole | cut_short(Text)

pub fn Ending.warn_if_cut_short(self) {
  if self is :cut_short(name) {
    io.print_error("takes: {name} is cut short, so its last line is left out")
  }
}

// Each command chooses when to warn of the ending.
pub data TakeFile { recording: Cast, ending: Ending }

pub fn read_take(path: Path, name: Str) -> TakeFile {
  contents = io.read(path) catch e { fail Mistake { message: e.unquoted() } }
  whole = cast.without_torn_line(contents)
  recording = cast.parse(whole) catch e {
    fail Mistake { message: "{name}: line {e.line}: {e.damage.message}" }
  }

  TakeFile { recording, ending: if whole.size < contents.size { :cut_short(name) } else { :whole } }
}

// An edit list is its user's own, so it may name a take anywhere. A relative name starts from the
// list's folder.
fn take_path(list: cli.File, name: Str) -> Path {
  system.any_path(
    if name.starts_with("/") { name } else { "{list.setting().parent_folder()}/{name}" }
  )
}

pub fn load_plan(list: cli.File) -> Plan {
  claim if succeeds {
    any io.read_text(path, _) returned written {
      path == list.path()
        and any edits.parse(parsed) returned lines { parsed == written and result.obeys(lines) }
    }
  }

  plans.plan(edits.parse(io.read_text(list.path())), name => {
    TakeFile { recording, ending } = read_take(take_path(list, name), name)
    ending.warn_if_cut_short()
    recording
  }) catch Mistake(mistake) {
    fail Mistake { message: "{list.text()}: {mistake.message}" }
  }
}

fn is_take(path: Path, list: cli.File, name: Str) -> Bool {
  claim if succeeds { io.is_same_file(path, take_path(list, name)) returned result }

  io.is_same_file(path, take_path(list, name))
}

fn is_input(path: Path, list: cli.File, take_names: [Text]) -> Bool {
  claim if succeeds and not result {
    io.is_same_file(path, list.path()) returned false
      and every name in take_names { is_take(path, list, name) returned false }
  }

  io.is_same_file(path, list.path()) or take_names.any(name => is_take(path, list, name))
}

pub data StillFile { name: Setting, still: Still }

pub fn StillFile.beside(out: cli.File, take still: Still) -> StillFile {
  name = out.setting().with_extension("txt")
    else fail Mistake { message: "{out.text()} isn't a file's name" }

  StillFile { name, still }
}

fn StillFile.path(self) -> Path { "{@name}" }
fn StillFile.folder(self) -> Path { "{@name.parent_folder()}/" }

// Saves all of the film or none of it, and never over what it was made from. So too for its still.
pub fn save_film(film: Cast, out: Path, list: cli.File, take_names: [Text], still: StillFile?) {
  claim never uses files except [
    files.read,
    io.lock,
    io.save,
    save_by_writer,
    Writer.add,
    Writer.sync,
  ]
  claim before io.save(path, _, _) { is_input(path, list, take_names) returned false }
  claim before io.save(path, contents, _) {
    if still is some(file) {
      path == file.path() and contents == file.still.text + "\n"
    } else {
      path == out and cast.is_file_of(contents, film)
    }
  }

  claim if succeeds { io.save returned _ }

  // With a still, the recording has the same place and the same bytes as without.
  claim before save_by_writer(path, _, _) {
    still is not none and path == out and is_input(out, list, take_names) returned false
  }

  claim save_by_writer.calls.size <= 1
  claim before Writer.add(_, contents) { cast.is_file_of(contents, film) }
  claim if succeeds and still is not none {
    save_by_writer returned _ and Writer.add returned _ and Writer.add.calls.size == 1
  }

  // Only the still's folder is locked, which makes no file, and that comes before both saves.
  claim before io.lock(path, _, is_shared) {
    still is some(file) and path == file.folder() and not is_shared
  }

  claim before save_by_writer(_, _, _) { io.lock returned _ }

  // The recording never takes its still's place.
  claim if succeeds and still is not none {
    after io.save(path, _, _) returned _ { io.is_same_file(path, out) returned false }
  }

  // Nothing can fail here once the old recording has been replaced.
  claim if fails { save_by_writer never returned _ }
  claim if fails and still is none { io.save never returned _ }

  if is_input(out, list, take_names) {
    fail Mistake { message: "the output would overwrite the edit list or one of its takes" }
  }

  if still is some(file) {
    if is_input(file.path(), list, take_names) {
      fail Mistake { message: "the still would overwrite the edit list or one of its takes" }
    }

    save_with_still(film, out, file)
  } else {
    io.save(out, film.file())
  }
}

// The still is saved once the film's draft is on the disk, and before that replaces the old
// recording. So if either can't be written, both of the old files stay.
fn save_with_still(film: Cast, out: Path, file: StillFile) {
  expect_apart(file.path(), out)

  // Edits take turns. The lock is on the folder since a save replaces a file, and the system
  // releases it if this edit is killed.
  _turn = io.lock(file.folder()) catch e { fail io.error(out, e.reason) }
  save_by_writer(out, draft => {
    draft.add(film.file())
    draft.sync()
    io.save(file.path(), file.still.text + "\n")

    // If a disk ignores case, that only shows once the file exists.
    expect_apart(file.path(), out)
  })
}

// `is_within` also knows two spellings of a name that isn't taken yet, but not a link to one.
fn expect_apart(still: Path, out: Path) {
  if io.is_same_file(still, out)
      or io.is_within(file_details.resolve_link(still), file_details.resolve_link(out)) {
    fail Mistake { message: "the still and the recording would be the same file" }
  }
}

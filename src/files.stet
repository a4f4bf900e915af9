// Reads takes and edit lists from the disk, and saves what's made of them.
import cli
import file_changes { Writer, save_by_writer }
import file_details
import io
import system { Setting }
import ./cast { Cast }
import ./edits
import ./plans { Plan }
import ./stills { Still }
import ./words { Mistake }

// A take that's cut short has been read without its last line. This has its name, for the warning.
pub type Ending = whole | cut_short(Text)

pub fn Ending.warn_if_cut_short(self) {
  if self is :cut_short(name) {
    io.print_error("takes: {name} is cut short, so its last line is left out")
  }
}

// Each command chooses when to warn of the ending.
pub data TakeFile { recording: Cast, ending: Ending }

pub fn read_take(path: Path, name: Str) -> TakeFile {
  contents = io.read(path) catch e { fail Mistake { message: e.unquoted() } }
  whole = cast.without_torn_line(contents)
  recording = cast.parse(whole) catch e {
    fail Mistake { message: "{name}: line {e.line}: {e.damage.message}" }
  }

  TakeFile { recording, ending: if whole.size < contents.size { :cut_short(name) } else { :whole } }
}

// An edit list is its user's own, so it may name a take anywhere. A relative name starts from the
// list's folder.
fn take_path(list: cli.File, name: Str) -> Path {
  system.any_path(
    if name.starts_with("/") { name } else { "{list.setting().parent_folder()}/{name}" }
  )
}

pub fn load_plan(list: cli.File) -> Plan {
  claim if succeeds {
    any io.read_text(path, _) returned written {
      path == list.path()
        and any edits.parse(parsed) returned lines { parsed == written and result.obeys(lines) }
    }
  }

  plans.plan(edits.parse(io.read_text(list.path())), name => {
    TakeFile { recording, ending } = read_take(take_path(list, name), name)
    ending.warn_if_cut_short()
    recording
  }) catch Mistake(mistake) {
    fail Mistake { message: "{list.text()}: {mistake.message}" }
  }
}

fn is_take(path: Path, list: cli.File, name: Str) -> Bool {
  claim if succeeds { io.is_same_file(path, take_path(list, name)) returned result }

  io.is_same_file(path, take_path(list, name))
}

fn is_input(path: Path, list: cli.File, take_names: [Text]) -> Bool {
  claim if succeeds and not result {
    io.is_same_file(path, list.path()) returned false
      and every name in take_names { is_take(path, list, name) returned false }
  }

  io.is_same_file(path, list.path()) or take_names.any(name => is_take(path, list, name))
}

pub data StillFile { name: Setting, still: Still }

pub fn StillFile.beside(out: cli.File, take still: Still) -> StillFile {
  name = out.setting().with_extension("txt")
    else fail Mistake { message: "{out.text()} isn't a file's name" }

  StillFile { name, still }
}

fn StillFile.path(self) -> Path { "{@name}" }
fn StillFile.folder(self) -> Path { "{@name.parent_folder()}/" }

// Saves all of the film or none of it, and never over what it was made from. So too for its still.
pub fn save_film(film: Cast, out: Path, list: cli.File, take_names: [Text], still: StillFile?) {
  claim never uses files except [files.read, save_alone, save_with_still]
  claim before save_alone(saved, path) {
    still is none
      and saved == film
      and path == out
      and is_input(out, list, take_names) returned false
  }

  claim before save_with_still(saved, path, file) {
    still == file
      and saved == film
      and path == out
      and is_input(out, list, take_names) returned false
      and is_input(file.path(), list, take_names) returned false
  }

  // It saves once, and nothing can fail after that.
  claim save_with_still.calls.size <= 1
  claim succeeds == (save_alone returned _ or save_with_still returned _)

  if is_input(out, list, take_names) {
    fail Mistake { message: "the output would overwrite the edit list or one of its takes" }
  }

  file = still else return save_alone(film, out)
  if is_input(file.path(), list, take_names) {
    fail Mistake { message: "the still would overwrite the edit list or one of its takes" }
  }

  save_with_still(film, out, file)
}

// Unlike a draft, a plain save can go to a device, as with `-o /dev/null`.
fn save_alone(film: Cast, out: Path) {
  claim never uses files except [io.save]
  claim before io.save(path, contents, _) { path == out and cast.is_file_of(contents, film) }
  claim succeeds == (io.save returned _)

  io.save(out, film.file())
}

fn StillFile.save(self) {
  claim never uses files except [io.save]
  claim before io.save(path, contents, _) { path == @path() and contents == @still.text + "\n" }
  claim if succeeds { io.save returned _ }

  io.save(@path(), @still.text + "\n")
}

// The still is saved once the film's draft is on the disk, and before that replaces the old
// recording. So if either can't be written, both of the old files stay.
fn save_with_still(film: Cast, out: Path, file: StillFile) {
  claim never uses files except [
    files.read,
    io.lock,
    save_by_writer,
    Writer.add,
    Writer.sync,
    StillFile.save,
  ]

  // Only the still's folder is locked, which makes no file.
  claim before io.lock(path, _, is_shared) { path == file.folder() and not is_shared }

  // Under that lock, the recording gets the same place and the same bytes as from `save_alone`.
  // Nothing can fail once it has replaced the old one.
  claim before save_by_writer(path, _, _) { path == out and io.lock returned _ }
  claim before Writer.add(_, contents) { cast.is_file_of(contents, film) }
  claim save_by_writer.calls.size <= 1 and succeeds == (save_by_writer returned _)
  claim if succeeds { Writer.add returned _ and Writer.add.calls.size == 1 }

  // The still is saved too, and the recording never takes its place.
  claim before StillFile.save(saved) { saved == file }
  claim if succeeds {
    StillFile.save returned _
      and after StillFile.save(_) returned _ { io.is_same_file(file.path(), out) returned false }
  }

  expect_apart(file.path(), out)

  // Edits take turns. The lock is on the folder since a save replaces a file, and the system
  // releases it if this edit is killed.
  _turn = io.lock(file.folder()) catch e { fail io.error(out, e.reason) }
  save_by_writer(out, draft => {
    draft.add(film.file())
    draft.sync()
    file.save()

    // If a disk ignores case, that only shows once the file exists.
    expect_apart(file.path(), out)
  })
}

// `is_within` also knows two spellings of a name that isn't taken yet, but not a link to one.
fn expect_apart(still: Path, out: Path) {
  if io.is_same_file(still, out)
      or io.is_within(file_details.resolve_link(still), file_details.resolve_link(out)) {
    fail Mistake { message: "the still and the recording would be the same file" }
  }
}

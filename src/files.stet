// Reads takes and edit lists from the disk, and saves what's made of them.
import cli
import io
import system
import ./cast { Cast }
import ./edits { Plan }
import ./words { Mistake }

pub fn load_take(path: Path, name: Str) -> Cast {
  contents = io.read(path) catch e { fail Mistake { message: e.unquoted() } }
  cast.parse(contents) catch e {
    fail Mistake { message: "{name}: line {e.line}: {e.damage.message}" }
  }
}

// An edit list is its user's own, so it may name a take anywhere. A relative name starts from the
// list's folder.
fn take_path(list: cli.File, name: Str) -> Path {
  system.any_path(
    if name.starts_with("/") { name } else { "{list.setting().parent_folder()}/{name}" }
  )
}

pub fn load_plan(list: cli.File) -> Plan {
  claim if succeeds {
    any io.read_text(path, _) returned written {
      path == list.path()
        and any edits.parse(parsed) returned lines { parsed == written and result.obeys(lines) }
    }
  }

  edits.plan(
    edits.parse(io.read_text(list.path())),
    name => load_take(take_path(list, name), name),
  ) catch Mistake(mistake) {
    fail Mistake { message: "{list.text()}: {mistake.message}" }
  }
}

fn is_take(path: Path, list: cli.File, name: Str) -> Bool {
  claim if succeeds { io.is_same_file(path, take_path(list, name)) returned result }

  io.is_same_file(path, take_path(list, name))
}

// Saves all of the film or none of it, and never over what it was made from.
pub fn save_film(film: Cast, out: Path, list: cli.File, take_names: [Text]) {
  claim before io.save(path, contents, _) { path == out and cast.is_file_of(contents, film) }
  claim if succeeds { io.save returned _ }
  claim never uses files except [files.read, io.save]
  claim before io.save(_, _, _) {
    io.is_same_file(out, list.path()) returned false
      and every name in take_names { is_take(out, list, name) returned false }
  }

  // Nothing can fail here once the old recording has been replaced.
  claim if fails { io.save never returned _ }

  if io.is_same_file(out, list.path()) or take_names.any(name => is_take(out, list, name)) {
    fail Mistake { message: "the output would overwrite the edit list or one of its takes" }
  }

  io.save(out, film.file())
}

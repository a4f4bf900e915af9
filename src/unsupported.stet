// Finds drawing that the emulator doesn't follow. A bridge can't be trusted once a take has used
// any, so the editor says so.
import ./cast { Change, Event }
import ./sequences { Action, Csi }
import ./times { Micros }

pub table Feature | description: Str {
  picture         | "draws a picture"
  side_margins    | "sets side margins"
  block_edit      | "edits a block of cells"
  protection      | "protects cells from being erased"
  line_size       | "uses double-size lines or the test pattern"
  extra_charset   | "uses a third character set"
  reverse_wrap    | "lets the cursor wrap backward"
  resize          | "is resized, after which a player may wrap its lines differently"
}

pub data Use { feature: Feature, time: Micros }

// Returns the first use of each feature.
pub fn find(events: [Event]) -> List<Use> {
  var uses_found = List<Use>()
  for event in events {
    each_feature(event.change, feature => {
      if uses_found.all(found => found.feature != feature) {
        uses_found.push(Use { feature, time: event.time })
      }
    })
  }

  uses_found
}

fn each_feature(change: Change, note: fn(Feature)) {
  match change {
    :output(whole) =>
      whole.each_action(action => if of_action(action) is some(feature) { note(feature) })
    :resize(_) => note(:resize)
    :marker(_) => {}
  }
}

const sixel_parameters = ascii_set("0123456789;")

fn of_action(action: Action) -> Feature? {
  match action {
    :csi(csi) => of_csi(csi)
    :escape("#3" | "#4" | "#6" | "#8") => :line_size
    :escape("*0" | "+0") => :extra_charset
    :osc(body) if body.starts_with("1337;File=") => :picture
    :string(body) if body.starts_with("_G") => :picture
    :string(body) if body.starts_with("P") and body.get(body.skip(1, sixel_parameters)) == 'q' =>
      :picture
    else => none
  }
}

fn of_csi(csi: Csi) -> Feature? {
  match (csi.marker, csi.command) {
    ("?", "h") if csi.numbers().has(69) => :side_margins
    ("?", "h") if csi.numbers().has(45) => :reverse_wrap
    ("", "$r" | "$t" | "$v" | "$x" | "$z" | "$\{" | "'}" | "'~" | " @" | " A") => :block_edit
    ("", "\"q") if csi.number(0) == 1 => :protection
    else => none
  }
}

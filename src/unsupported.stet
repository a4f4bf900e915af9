// Finds drawing that the emulator doesn't follow. A bridge can't be trusted once a take has used
// any, so the editor says so.
import ./cast { Cast, Change, Dimensions, Event, Point }
import ./disputes { Dispute }
import ./screen { Screen }
import ./sequences { Action, Csi }
import ./times { Micros }

pub table Feature | description: Str {
  picture         | "draws a picture"
  side_margins    | "sets side margins"
  block_edit      | "edits a block of cells"
  protection      | "protects cells from being erased"
  line_size       | "uses double-size lines or the test pattern"
  extra_charset   | "uses a third character set"
  reverse_wrap    | "lets the cursor wrap backward"
  resize          | "is resized, after which a player may wrap its lines differently"
  column_mode     | "chooses 80 or 132 columns, which clears some terminals"
  unknown         | "sends a sequence that the editor doesn't know"
}

pub type Doubt = feature(Feature) | dispute(Dispute)

pub fn Doubt.description(self) -> Text {
  match self {
    :feature(feature) => feature.description
    :dispute(dispute) => "{dispute.description}, where terminals differ"
  }
}

pub data Use { doubt: Doubt, time: Micros }

// Returns the first use of each feature or disputed corner, up to this moment of the take.
pub fn find_until(source: Cast, last: Point) -> List<Use> {
  var uses_found = find(source.header.size, source.events[..last.index])
  if source.first_withheld is some(time) and time <= last.time {
    uses_found.push(Use { doubt: :dispute(:unfinished), time })
  }

  uses_found
}

fn find(size: Dimensions, events: [Event]) -> List<Use> {
  var screen = Screen.new(size), uses_found = List<Use>()
  for event in events {
    each_doubt(edit screen, event.change, doubt => {
      if uses_found.all(found => found.doubt != doubt) {
        uses_found.push(Use { doubt, time: event.time })
      }
    })
  }

  uses_found
}

fn each_doubt(edit screen: Screen, change: Change, note: fn(Doubt)) {
  match change {
    :output(whole) => {
      if disputes.has_short_control(whole) { note(:dispute(:rare)) }
      if disputes.has_broken_string(whole) { note(:dispute(:broken_string)) }
      whole.each_action(action => {
        if disputes.of_action(screen, action) is some(dispute) { note(:dispute(dispute)) }
        if not screen.perform(action) { note(:feature(of_action(action))) }
      })
    }
    :resize(size) => {
      note(:feature(:resize))
      screen.resize(size)
    }
    :marker(_) => {}
  }
}

const sixel_parameters = ascii_set("0123456789;")

// Names an action that the emulator doesn't follow.
fn of_action(action: Action) -> Feature {
  match action {
    :csi(csi) => of_csi(csi)
    :escape("#3" | "#4" | "#6" | "#8") => :line_size
    :escape("*0" | "+0") => :extra_charset
    :osc(body) if body.starts_with("1337;File=") => :picture
    :string(body) if body.starts_with("_G") => :picture
    :string(body) if body.starts_with("P") and body.get(body.skip(1, sixel_parameters)) == 'q' =>
      :picture
    else => :unknown
  }
}

fn of_csi(csi: Csi) -> Feature {
  match (csi.marker, csi.command) {
    ("?", "h") if csi.numbers().has(69) => :side_margins
    ("?", "h") if csi.numbers().has(45) => :reverse_wrap
    ("?", "h" | "l") if csi.numbers().has(3) => :column_mode
    ("", "$r" | "$t" | "$v" | "$x" | "$z" | "$\{" | "'}" | "'~" | " @" | " A") => :block_edit
    ("", "\"q") if csi.number(0) == 1 => :protection
    else => :unknown
  }
}

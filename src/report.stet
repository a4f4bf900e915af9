// What the editor tells its user about a film.
import ./clips { Clip }
import ./film { Film, Join }
import ./jumps { Jump }
import ./plans { Plan }
import ./stills { Still }
import ./times { Micros }
import ./unsupported

// `flags` counts the lines that need a look before the film is published.
pub data Report { lines: List<Text> = [], flags: Size = 0 }

fn Report.flag(edit self, take line: Text) {
  @lines.push(line)
  @flags += 1
}

// What a take does after the last moment that's kept of it doesn't matter. What's trimmed does,
// since drawing that the editor doesn't follow looks like a pause.
pub fn Report.add_warnings(edit self, plan: Plan) {
  theme = plan.sources[plan.clips[0].source].cast.header.theme
  for number, source in plan.sources {
    last = plan.last_kept(number) else continue
    if source.cast.header.theme != theme {
      @flag("UNSURE: {plan.names[number]} has a theme of its own, but is shown in the first take's")
    }

    for found in unsupported.find_until(source.cast, last) {
      what = "{plan.names[number]} at {times.text(found.time)} {found.doubt.description()}"
      @flag("UNSURE: {what}, so check the joins after that by eye")
    }
  }
}

// A viewer sees all the joins at one instant as a single change.
pub spec fn total_at(joins: [Join], time: Int) -> jumps.Difference {
  jumps.Difference {
    cells: joins.sum(join => if join.time == time { join.jump.cells } else { 0 }),
    cursor_distance: joins.sum(join => if join.time == time {
      join.jump.cursor_distance
    } else {
      0
    }),
    is_resized: joins.any(join => join.time == time and join.jump.is_resized),
    is_recolored: joins.any(join => join.time == time and join.jump.is_recolored),
  }
}

pub spec fn jumps_at(joins: [Join], time: Int, tolerance: Size) -> Bool {
  total = total_at(joins, time)
  max(total.cells, total.cursor_distance) > tolerance or total.is_resized or total.is_recolored
}

spec fn are_totals(totals: Map<Micros, Jump>, joins: [Join]) -> Bool {
  every time: Micros {
    jumps.states(totals.get(time) else Jump {}, total_at(joins, time))
  }
}

fn totals_by_time(joins: [Join]) -> Map<Micros, Jump> {
  claim are_totals(result, joins)

  var totals = Map<Micros, Jump>()
  for number, join in joins {
    invariant are_totals(totals, joins[..number])

    totals.get_or_insert(join.time, Jump {}).add(join.jump)
  }

  totals
}

pub spec fn Report.ends_with_joins(self, made: Film, tolerance: Size) -> Bool {
  first = @lines.size - made.joins.size
  first >= 0 and every i, join in made.joins {
    @lines[first + i].starts_with(
      if jumps_at(made.joins, join.time, tolerance) { "JUMP " } else { "join " }
    )
  }
}

// Says where a join leaves and where it goes on, unless the list says so itself.
fn route(join: Join, clips: [Clip], names: [Text]) -> Text {
  (earlier, later) = (clips[join.clip - 1], clips[join.clip])
  if not later.lead.is_found { return "" }
  left = "{names[earlier.source]} {times.text(earlier.to.time)}"
  ", from {left} to {names[later.source]} {times.text(later.from.time)}"
}

pub fn Report.add_joins(edit self, made: Film, clips: [Clip], names: [Text], tolerance: Size) {
  // Each join adds a line, which starts with JUMP just if a viewer would notice its instant.
  claim @lines.size == old @lines.size + made.joins.size and (old @lines).is_prefix_of(@lines)
  claim @ends_with_joins(made, tolerance)
  claim @flags == old @flags + made.joins.count(join => jumps_at(made.joins, join.time, tolerance))

  // If nothing is flagged, there's no instant at which the joins change more cells than allowed.
  claim if @flags == old @flags {
    every time: Micros {
      made.joins.sum(join => if join.time == time { join.jump.cells } else { 0 }) <= tolerance
    }
  }

  totals = totals_by_time(made.joins)
  for join in made.joins {
    details = "at {times.text(join.time)} (line {join.line}): {join.jump.description()}"
    ending = route(join, clips, names)
    if not totals[join.time].is_noticeable(tolerance) {
      @lines.push("join {details}{ending}")
    } else if join.jump.is_noticeable(tolerance) {
      @flag("JUMP {details}{ending}")
    } else {
      @flag("JUMP {details}, but another join is at the same instant{ending}")
    }
  }
}

// A report is followed by a line for each file that was saved.
pub fn recording_line(name: Str, made: Film, clips: [Clip]) -> Text {
  kept = times.text(clips.sum(clip => clip.duration()))
  held = times.text(clips.sum(clip => clip.hold))
  "wrote {name}: {times.text(made.cast.length)} = {kept} kept + {held} held"
}

pub fn still_line(name: Str, still: Still) -> Text {
  "wrote {name}: the screen at {times.text(still.time)}"
}

pub proof fn other_joins_never_hide_a_jump(joins: [Join], join: Join, tolerance: Size) {
  require joins.has(join), join.jump.is_noticeable(tolerance)
  claim jumps_at(joins, join.time, tolerance)
}

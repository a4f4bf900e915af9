// What the editor tells its user about a film.
import ./edits { Plan }
import ./film { Film, Join }
import ./times { Micros }
import ./unsupported

// `flags` counts the lines that need a look before the film is published.
pub data Report { lines: List<Text> = [], flags: Size = 0 }

fn Report.flag(edit self, take line: Text) {
  @lines.push(line)
  @flags += 1
}

// What a take does after the last moment that's kept of it doesn't matter.
pub fn Report.add_warnings(edit self, plan: Plan) {
  theme = plan.sources[plan.clips[0].source].cast.header.theme
  for number, source in plan.sources {
    own_clips = plan.clips.filter(clip => clip.source == number)
    last = own_clips.max_by(clip => clip.to.index) else continue
    if source.cast.header.theme != theme {
      @flag("UNSURE: {plan.names[number]} has a theme of its own, but is shown in the first take's")
    }

    for found in unsupported.find(source.cast.header.size, source.cast.events[..last.to.index]) {
      what = "{plan.names[number]} at {times.text(found.time)} {found.doubt.description()}"
      @flag("UNSURE: {what}, so check the joins after that by eye")
    }
  }
}

pub spec fn tells_of(line: Str, join: Join, tolerance: Size) -> Bool {
  line.starts_with(if join.jump.is_noticeable(tolerance) { "JUMP " } else { "join " })
}

pub spec fn Report.ends_with_joins(self, made: Film, tolerance: Size) -> Bool {
  first = @lines.size - made.joins.size
  first >= 0 and every i, join in made.joins { tells_of(@lines[first + i], join, tolerance) }
}

pub fn Report.add_joins(edit self, made: Film, tolerance: Size) {
  // Each join adds a line, which starts with JUMP just if a viewer would notice it.
  claim @lines.size == old @lines.size + made.joins.size and (old @lines).is_prefix_of(@lines)
  claim @ends_with_joins(made, tolerance)
  claim @flags == old @flags + made.joins.count(join => join.jump.is_noticeable(tolerance))

  // If nothing is flagged, there's no instant at which the joins change more cells than allowed.
  claim if @flags == old @flags {
    every time: Micros {
      made.joins.sum(join => if join.time == time { join.jump.cells } else { 0 }) <= tolerance
    }
  }

  for join in made.joins {
    details = "at {times.text(join.time)} (line {join.line}): {join.jump.description()}"
    if join.jump.is_noticeable(tolerance) {
      @flag("JUMP {details}")
    } else {
      @lines.push("join {details}")
    }
  }
}

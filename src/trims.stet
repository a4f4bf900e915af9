// Finds the pauses in the spans that a list keeps, and cuts them out.
import ./cast { Cast, Point }
import ./edits { Clip, Lead }
import ./pictures { Frame }
import ./player { Player }
import ./times { Micros }

// How much of a pause is kept, and the line that says so.
pub data Limit { time: Micros, line: Int }

// The trimming that's switched on.
pub data Trimming { pauses: Limit? = none }

data Cut { from: Point, to: Point, lead: Lead }

// Returns the clips that are left. They may have more joins, but show the same pictures.
pub fn trimmed(edit sources: List<Player>, clips: [Clip]) -> List<Clip> {
  var parts = List<Clip>()
  for clip in clips {
    for part in split(clip, cuts_in(edit sources[clip.source], clip)) {
      lead = if parts.last() is some(earlier) { part.lead.after(earlier) } else { part.lead }
      parts.push(Clip { ..part, lead })
    }
  }

  var left = parts.filter(part => not part.is_empty())
  if clips[clips.size - 1].is_empty() { left.push(parts[parts.size - 1]) }
  left
}

// Returns the parts before, between and after the cuts, even if they're empty.
fn split(clip: Clip, cuts: [Cut]) -> List<Clip> {
  var parts = List<Clip>(), rest = clip
  for cut in cuts {
    parts.push(Clip { ..rest, to: cut.from, hold: 0 })
    rest = Clip { ..rest, from: cut.to, lead: cut.lead }
  }

  parts.push(rest)
  parts
}

fn cuts_in(edit source: Player, clip: Clip) -> List<Cut> {
  limit = clip.trimming.pauses else return []
  frames = pictures.frames(edit source, clip.from, clip.to)
  cuts = pauses(source.cast, clip, frames, limit)
  for cut in cuts { confirm(edit source, cut) }
  cuts
}

fn is_marker(recording: Cast, index: Size) -> Bool { recording.events[index].change is :marker(_) }

// Returns a cut for each pause that's over the limit.
fn pauses(recording: Cast, clip: Clip, frames: [Frame], limit: Limit) -> List<Cut> {
  var cuts = List<Cut>(), start = clip.from
  for index in clip.from.index..clip.to.index {
    number = index - clip.from.index
    if frames[number].picture != frames[number + 1].picture or is_marker(recording, index) {
      if excess(recording, start, recording.before(index), limit) is some(cut) { cuts.push(cut) }
      start = recording.after(index)
    }
  }

  if excess(recording, start, clip.to, limit) is some(cut) { cuts.push(cut) }
  cuts
}

// Returns what's over the limit of a pause from `start` to `end`.
fn excess(recording: Cast, start: Point, end: Point, limit: Limit) -> Cut? {
  if end.time - start.time <= limit.time { return none }
  lead = Lead { line: limit.line, cause: :pause, is_found: true }
  Cut { from: recording.point_at(start.time + limit.time), to: end, lead }
}

// A cut was chosen by fingerprints, so it's tried on the screens before it's trusted.
fn confirm(edit source: Player, cut: Cut) {
  if cut.from.index == cut.to.index { return }
  source.seek(cut.from.index)
  first = copy source.screen
  for index in cut.from.index..cut.to.index {
    source.seek(index + 1)
    if is_marker(source.cast, index) or not pictures.is_same(first, source.screen) {
      panic("trimming would lose a marker or a picture")
    }
  }
}

// Finds the typos and the pauses in the spans that a list keeps, and cuts them out.
import ./cast { Cast, Point }
import ./edits { Clip, Lead }
import ./pictures { Frame }
import ./player { Player }
import ./times { Micros }

// How much of a pause is kept, and the line that says so.
pub data Limit { time: Micros, line: Int }

// The trimming that's switched on. `typos` is the line that says to trim those.
pub data Trimming { pauses: Limit? = none, typos: Int? = none }

data Cut { from: Point, to: Point, lead: Lead }

// Returns the clips that are left. They may have more joins, but no more jumps.
pub fn trimmed(edit sources: List<Player>, clips: [Clip]) -> List<Clip> {
  var parts = List<Clip>()
  for clip in clips {
    for part in split(clip, cuts_in(edit sources[clip.source], clip)) {
      lead = if parts.last() is some(earlier) { part.lead.after(earlier) } else { part.lead }
      parts.push(Clip { ..part, lead })
    }
  }

  // Even if all that a list skips to is a typo, it ends on the picture that the typo comes back to.
  last = parts[parts.size - 1]
  var left = parts.filter(part => not part.is_empty())
  if last.is_empty() and (last.lead.cause is :asked or clips[clips.size - 1].is_empty()) {
    left.push(last)
  }

  left
}

// Returns the parts before, between and after the cuts, even if they're empty.
fn split(clip: Clip, cuts: [Cut]) -> List<Clip> {
  var parts = List<Clip>(), rest = clip
  for cut in cuts {
    parts.push(Clip { ..rest, to: cut.from, hold: 0 })
    rest = Clip { ..rest, from: cut.to, lead: cut.lead }
  }

  parts.push(rest)
  parts
}

fn cuts_in(edit source: Player, clip: Clip) -> List<Cut> {
  if clip.trimming == Trimming {} { return [] }
  frames = pictures.frames(edit source, clip.from, clip.to)
  var cuts = List<Cut>()
  if clip.trimming.typos is some(line) { cuts = typos(source.cast, clip, frames, line) }
  if clip.trimming.pauses is some(limit) {
    cuts = with_pauses(source.cast, clip, frames, cuts, limit)
  }

  for cut in cuts { confirm(edit source, cut) }
  cuts
}

fn is_marker(recording: Cast, index: Size) -> Bool { recording.events[index].change is :marker(_) }

// Returns a cut for each typo, in order.
fn typos(recording: Cast, clip: Clip, frames: [Frame], line: Int) -> List<Cut> {
  // Going backward, `returns` has where each picture last comes back before the typing ends.
  lead = Lead { line, cause: :typo, is_found: true }
  var returns = Map<u64, Point>(), candidates = List<Cut>()
  for index in reverse clip.from.index..clip.to.index {
    (before, after) = (frames[index - clip.from.index], frames[index - clip.from.index + 1])
    is_typing = before.surroundings is not none and before.surroundings == after.surroundings
    if not is_typing or is_marker(recording, index) {
      returns = Map<u64, Point>()
    } else if before.picture != after.picture {
      if returns.get(before.picture) is some(to) {
        candidates.push(Cut { from: recording.before(index), to, lead })
      }

      _ = returns.get_or_insert(after.picture, recording.after(index))
    }
  }

  var cuts = List<Cut>()
  for _, cut in reverse candidates {
    if (cuts.last()?.to.index else 0) <= cut.from.index { cuts.push(cut) }
  }

  cuts
}

// Returns the cuts for typos, and among them one for each pause that's over the limit.
fn with_pauses(
  recording: Cast,
  clip: Clip,
  frames: [Frame],
  typo_cuts: [Cut],
  limit: Limit,
) -> List<Cut> {
  // `spent` is how long the pause had lasted at `start`, which may be the end of a typo.
  var cuts = List<Cut>(), start = clip.from, spent = 0, typos_passed = 0
  for index in clip.from.index..clip.to.index {
    number = index - clip.from.index
    is_still = frames[number].picture == frames[number + 1].picture
    if index < start.index or (is_still and not is_marker(recording, index)) { continue }
    end = recording.before(index)
    if excess(recording, start, end, spent, limit) is some(cut) { cuts.push(cut) }
    if typo_cuts.get(typos_passed) is some(typo) and typo.from == end {
      cuts.push(typo)
      typos_passed += 1
      spent += end.time - start.time
      start = typo.to
    } else {
      spent = 0
      start = recording.after(index)
    }
  }

  if excess(recording, start, clip.to, spent, limit) is some(cut) { cuts.push(cut) }
  cuts
}

// Returns what's over the limit, of the part of a pause from `start` to `end`.
fn excess(recording: Cast, start: Point, end: Point, spent: Int, limit: Limit) -> Cut? {
  left = limit.time - spent
  if end.time - start.time <= left or start == end { return none }
  from = if left > 0 { recording.point_at(start.time + left) } else { start }
  Cut { from, to: end, lead: Lead { line: limit.line, cause: :pause, is_found: true } }
}

// A cut was chosen by fingerprints, so it's tried on the screens before it's trusted.
fn confirm(edit source: Player, cut: Cut) {
  if cut.from.index == cut.to.index { return }
  source.seek(cut.from.index)
  first = copy source.screen
  for index in cut.from.index..cut.to.index {
    source.seek(index + 1)
    is_in_typo = cut.lead.cause is :typo and index + 1 < cut.to.index
    if is_marker(source.cast, index) or not (is_in_typo or pictures.is_same(first, source.screen)) {
      panic("trimming would lose a marker or a picture")
    }
  }
}

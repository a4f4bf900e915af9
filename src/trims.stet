// Finds the typos and the pauses in the spans that a list keeps, and cuts them out. A span's parts
// are the clips that this leaves of it, some of which may be empty.
import ./cast { Cast, Point }
import ./clips { Clip, Lead, Limit, Span, Trimming }
import ./pictures { Frame }
import ./player { Player, same_takes, screen_at }

data Cut { from: Point, to: Point, lead: Lead }

// A cut between these moments loses no marker, and goes on with the picture that it left. Unless it
// may be a typo, it loses no other picture either.
pub spec fn is_seamless(recording: Cast, from: Point, to: Point, may_be_typo: Bool) -> Bool {
  opaque

  from.is_at_or_before(to)
    and to.index <= recording.events.size
    and every i in from.index..to.index { recording.events[i].change is not :marker(_) }
    and screen_at(recording, from.index) is some(first)
    and every i in from.index + 1..to.index + 1 {
      pictures.shows(recording, i, first) or (may_be_typo and i < to.index)
    }
}

// The parts run from the span's start to its end and its hold, with seamless cuts between them.
pub spec fn are_parts(parts: [Clip], span: Span, recording: Cast) -> Bool {
  opaque

  parts.size > 0
    and (parts.size == 1 or span.trimming != Trimming {})
    and parts[0].from == span.clip.from
    and parts[parts.size - 1].to == span.clip.to
    and parts[parts.size - 1].hold == span.clip.hold
    and every part in parts {
      part.source == span.clip.source and part.from.is_at_or_before(part.to)
    }
    and every i in 1..parts.size {
      parts[i - 1].hold == 0
        and is_seamless(recording, parts[i - 1].to, parts[i].from, span.trimming.typos is not none)
    }
}

// A group of parts for each span.
pub spec data Split { groups: List<List<Clip>> }

pub spec fn are_split(groups: [List<Clip>], spans: [Span], sources: [Player]) -> Bool {
  groups.size == spans.size and every i, parts in groups {
    sources.get(spans[i].clip.source) is some(source) and are_parts(parts, spans[i], source.cast)
  }
}

// Whether these are the parts of each span in turn.
pub spec fn is_trimmed(parts: [Clip], spans: [Span], sources: [Player]) -> Bool {
  opaque

  any made: Split {
    are_split(made.groups, spans, sources) and parts == made.groups.flat_map(group => group)
  }
}

// Returns the parts of each span in turn, even the empty ones. They may have more joins than the
// spans, but no more jumps.
pub fn parts_of(edit sources: List<Player>, spans: [Span]) -> List<Clip> {
  require every span in spans { not span.clip.is_empty() }
  claim same_takes(sources, old sources)
  claim is_trimmed(result, spans, sources)
  claim result.sum(part => part.hold) == spans.sum(span => span.clip.hold)
  claim if spans.all(span => span.trimming == Trimming {}) {
    result == spans.map(span => span.clip)
  }

  var parts = List<Clip>()
  spec var groups = List<List<Clip>>()
  for number, span in spans {
    invariant are_split(groups, spans[..number], old sources)
    invariant parts == groups.flat_map(group => group)
    invariant if spans.all(each => each.trimming == Trimming {}) {
      parts == spans[..number].map(done => done.clip)
    }

    group = split(edit sources[span.clip.source], span, span.clip.lead.after(parts.last()))
    spec groups = groups + [group]
    parts.extend(group)
  }

  parts
}

// Returns the parts before, between and after the cuts, even if they're empty.
fn split(edit source: Player, span: Span, lead: Lead) -> List<Clip> {
  require span.clip.lies_in(source.cast)
  claim identical(source.cast, old source.cast) and are_parts(result, span, source.cast)
  claim result.sum(part => part.hold) == span.clip.hold
  claim if span.trimming == Trimming {} { result == [Clip { ..span.clip, lead }] }

  var parts = List<Clip>(), rest = Clip { ..span.clip, lead }
  for cut in cuts_in(edit source, span) {
    // Each cut divides the last part in two.
    invariant are_parts(parts + [rest], span, source.cast)

    confirm(edit source, rest, cut, span.trimming)
    part = Clip { ..rest, to: cut.from, hold: 0 }
    parts.push(part)
    rest = Clip { ..rest, from: cut.to, lead: cut.lead.after(part) }
  }

  parts.push(rest)
  parts
}

fn cuts_in(edit source: Player, span: Span) -> List<Cut> {
  Span { clip, trimming } = span
  if trimming == Trimming {} { return [] }
  frames = pictures.frames(edit source, clip.from, clip.to)
  var cuts = List<Cut>()
  if trimming.typos is some(line) { cuts = typos(source.cast, clip, frames, line) }
  if trimming.pauses is some(limit) { cuts = with_pauses(source.cast, clip, frames, cuts, limit) }
  cuts
}

fn is_marker(recording: Cast, index: Size) -> Bool { recording.events[index].change is :marker(_) }

// Returns a cut for each typo, in order.
fn typos(recording: Cast, clip: Clip, frames: [Frame], line: Int) -> List<Cut> {
  // Going backward, `returns` has where each picture last comes back before the typing ends.
  lead = Lead { line, cause: :typo, is_found: true }
  var returns = Map<u64, Point>(), candidates = List<Cut>()
  for index in reverse clip.from.index..clip.to.index {
    (before, after) = (frames[index - clip.from.index], frames[index - clip.from.index + 1])
    is_typing = before.surroundings is not none and before.surroundings == after.surroundings
    if not is_typing or is_marker(recording, index) {
      returns = Map<u64, Point>()
    } else if before.picture != after.picture {
      if returns.get(before.picture) is some(to) {
        candidates.push(Cut { from: recording.before(index), to, lead })
      }

      _ = returns.get_or_insert(after.picture, recording.after(index))
    }
  }

  var cuts = List<Cut>()
  for _, cut in reverse candidates {
    if (cuts.last()?.to.index else 0) <= cut.from.index { cuts.push(cut) }
  }

  cuts
}

// Returns the cuts for typos, and among them one for each pause that's over the limit.
fn with_pauses(
  recording: Cast,
  clip: Clip,
  frames: [Frame],
  typo_cuts: [Cut],
  limit: Limit,
) -> List<Cut> {
  // `spent` is how long the pause had lasted at `start`, which may be the end of a typo.
  var cuts = List<Cut>(), start = clip.from, spent = 0, typos_passed = 0
  for index in clip.from.index..clip.to.index {
    number = index - clip.from.index
    is_still = frames[number].picture == frames[number + 1].picture
    if index < start.index or (is_still and not is_marker(recording, index)) { continue }
    end = recording.before(index)
    if excess(recording, start, end, spent, limit) is some(cut) { cuts.push(cut) }
    if typo_cuts.get(typos_passed) is some(typo) and typo.from == end {
      cuts.push(typo)
      typos_passed += 1
      spent += end.time - start.time
      start = typo.to
    } else {
      spent = 0
      start = recording.after(index)
    }
  }

  if excess(recording, start, clip.to, spent, limit) is some(cut) { cuts.push(cut) }
  cuts
}

// Returns what's over the limit, of the part of a pause from `start` to `end`.
fn excess(recording: Cast, start: Point, end: Point, spent: Int, limit: Limit) -> Cut? {
  left = limit.time - spent
  if end.time - start.time <= left or start == end { return none }
  from = if left > 0 { recording.point_at(start.time + left) } else { start }
  Cut { from, to: end, lead: Lead { line: limit.line, cause: :pause, is_found: true } }
}

// A cut was chosen by fingerprints, so it's tried on the screens before it's trusted.
fn confirm(edit source: Player, rest: Clip, cut: Cut, trimming: Trimming) {
  require rest.from.is_at_or_before(cut.from) and cut.from.is_at_or_before(cut.to)
  require cut.to.is_at_or_before(rest.to)
  require cut.lead.cause is not :typo or trimming.typos is not none
  claim identical(source.cast, old source.cast)
  claim is_seamless(source.cast, cut.from, cut.to, trimming.typos is not none)

  source.seek(cut.from.index)
  if cut.from.index == cut.to.index { return }
  first = copy source.screen
  for index in cut.from.index..cut.to.index {
    source.seek(index + 1)
    is_in_typo = cut.lead.cause is :typo and index + 1 < cut.to.index
    if is_marker(source.cast, index) or not (is_in_typo or pictures.is_same(first, source.screen)) {
      panic("trimming would lose a marker or a picture")
    }
  }
}

// A part that has a marker isn't empty, so it's among what's left.
pub proof fn no_marker_is_lost(parts: [Clip], span: Span, recording: Cast, index: Int) {
  require are_parts(parts, span, recording), span.clip.from.index <= index < span.clip.to.index
  require recording.events.get(index)?.change is some(:marker(_))
  claim any part in parts { part.from.index <= index < part.to.index }

  if parts.size > 1 and index < parts[parts.size - 1].from.index {
    shorter = Span { ..span, clip: Clip { ..span.clip, to: parts[parts.size - 2].to, hold: 0 } }
    no_marker_is_lost(parts[..parts.size - 1], shorter, recording, index)
  }
}

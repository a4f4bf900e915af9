// What it means for a plan to obey its list, stated apart from the code that makes one.
part of plans

// Whether a span's clip starts where its line says, given the clip before it and that one's last
// screen.
pub spec fn starts_as_asked(
  clip: Clip,
  line: Line,
  earlier: Clip,
  left: Screen?,
  names: [Text],
  recording: Cast,
) -> Bool {
  match line.instruction {
    :open(file, from) | :splice(_, file, from) => names.get(clip.source) == file
      and places.is_at(recording, Point {}, from, clip.from)
      and clip.lead.line == line.number
    :splice_by(_, file, from) => names.get(clip.source) == file
      and clip.lead.line == line.number
      and left is some(picture)
      and any first: Point {
        places.is_at(recording, Point {}, from, first)
          and retakes.is_arrival(recording, first, picture, clip.from)
      }
    :cut(_, to) => clip.source == earlier.source
      and earlier.to.is_at_or_before(clip.from)
      and places.is_at(recording, earlier.to, to, clip.from)
      and clip.lead.line == line.number
    :hold(_, _) | :switch(_, _) => clip.source == earlier.source
      and clip.from == earlier.to
      and clip.lead.line == earlier.lead.line
  }
}

// Whether a span's clip ends where the next line says, or else with its take.
pub spec fn ends_as_asked(clip: Clip, next: Line?, recording: Cast) -> Bool {
  match next?.instruction {
    none => clip.to == recording.end() and clip.hold == 0
    some(:cut(at, _)) | some(:splice(at, _, _)) | some(:switch(_, at)) =>
      places.is_at(recording, clip.from, at, clip.to) and clip.hold == 0
    some(:splice_by(until, _, _)) => clip.hold == 0 and any limit: Point {
      places.is_at(recording, clip.from, until, limit) and clip.to.is_at_or_before(limit)
    }
    some(:hold(time, at)) => places.is_at(recording, clip.from, at, clip.to) and clip.hold == time
    some(:open(_, _)) => false
  }
}

// Each kind of trimming stays as it was, unless the line is about that kind.
pub spec fn switches_as_asked(now: Trimming, line: Line, earlier: Trimming) -> Bool {
  pauses: Limit? = match line.instruction {
    :switch(:trim_pauses(time), _) => Limit { time, line: line.number }
    :switch(:keep_pauses, _) => none
    else => earlier.pauses
  }

  typos: Int? = match line.instruction {
    :switch(:trim_typos, _) => line.number
    :switch(:keep_typos, _) => none
    else => earlier.typos
  }

  now.pauses == pauses and now.typos == typos
}

pub spec fn is_asked(
  span: Span,
  earlier: Span,
  lines: [Line],
  number: Int,
  names: [Text],
  sources: [Player],
) -> Bool {
  opaque

  0 <= number < lines.size
    and sources.get(span.clip.source) is some(source)
    and span.clip.lies_in(source.cast)
    and starts_as_asked(
      span.clip,
      lines[number],
      earlier.clip,
      screen_in(sources, earlier.clip, earlier.clip.to),
      names,
      source.cast,
    )
    and switches_as_asked(span.trimming, lines[number], earlier.trimming)
    and ends_as_asked(span.clip, lines.get(number + 1), source.cast)
}

// Each line starts one span, which the next line ends.
pub spec fn are_asked(spans: [Span], lines: [Line], names: [Text], sources: [Player]) -> Bool {
  every number, span in spans {
    is_asked(span, spans.get(number - 1) else no_span, lines, number, names, sources)
  }
}

pub spec fn is_instant(clip: Clip) -> Bool { clip.from == clip.to and clip.hold == 0 }

pub spec fn kept_of(spans: [Span]) -> [Span] { spans.filter(span => not is_instant(span.clip)) }

// Whether the list keeps nothing after a line that aims at a picture, and has only `trim` and
// `keep` after that line.
pub spec fn has_skipped(spans: [Span], lines: [Line]) -> Bool {
  any i in 0..lines.size {
    lines[i].instruction.aims_at_picture()
      and every j in i + 1..lines.size { lines[j].instruction is :switch(_, _) }
      and every j in i..spans.size { is_instant(spans[j].clip) }
  }
}

// The clips of a list that trims nothing.
pub spec fn untrimmed(spans: [Span], lines: [Line]) -> [Clip] {
  last = spans.last() else return []
  kept = kept_of(spans).map(span => span.clip)
  if has_skipped(spans, lines) { kept + [last.clip] } else { kept }
}

// The clips are the parts that aren't empty, and then perhaps one instant. That's the last span if
// the list has skipped to it, and otherwise can only be the last part.
pub spec fn is_left_of(clips: [Clip], parts: [Clip], spans: [Span], lines: [Line]) -> Bool {
  shown = parts.filter(part => not is_instant(part))
  if has_skipped(spans, lines) {
    spans.last() is some(span)
      and clips.last() is some(last)
      and last == Clip { ..span.clip, lead: last.lead }
      and clips == shown + [last]
  } else {
    clips == shown or (parts.last() is some(last) and is_instant(last) and clips == shown + [last])
  }
}

pub spec data Parts { parts: List<Clip> }

pub spec fn are_shown(clips: [Clip], spans: [Span], lines: [Line], sources: [Player]) -> Bool {
  opaque

  any made: Parts {
    trims.is_trimmed(made.parts, kept_of(spans), sources)
      and is_left_of(clips, made.parts, spans, lines)
  }
}

pub spec fn Plan.obeys(self, lines: [Line]) -> Bool {
  @spans.size == lines.size
    and are_asked(@spans, lines, @names, @sources)
    and are_shown(@clips, @spans, lines, @sources)
    and @clips.sum(clip => clip.hold) == @spans.sum(span => span.clip.hold)
    and (@clips == untrimmed(@spans, lines)
      or kept_of(@spans).any(span => span.trimming != Trimming {}))
}

pub spec fn held_by(line: Line) -> Int {
  if line.instruction is :hold(time, _) { time } else { 0 }
}

// Leaving out the empty spans loses no time, and every hold in the list counts exactly once.
pub proof fn no_time_is_lost(made: Plan, lines: [Line]) {
  require made.obeys(lines), lines.size > 0
  claim untrimmed(made.spans, lines).sum(clip => clip.to.time - clip.from.time)
    == made.spans.sum(span => span.clip.to.time - span.clip.from.time)
  claim made.clips.sum(clip => clip.hold) == lines[1..].sum(line => held_by(line))

  prove every i in 0..lines.size - 1 { made.spans[i].clip.hold == held_by(lines[i + 1]) }
  prove made.spans[lines.size - 1].clip.hold == 0
  prove made.spans[..lines.size - 1].sum(span => span.clip.hold)
    == lines[1..].sum(line => held_by(line))
  prove made.spans.sum(span => span.clip.hold) == lines[1..].sum(line => held_by(line))
}

// A list with no `trim` or `keep` shows its spans whole.
pub proof fn nothing_is_trimmed_unasked(made: Plan, lines: [Line]) {
  require made.obeys(lines), every line in lines { line.instruction is not :switch(_, _) }
  claim made.clips == untrimmed(made.spans, lines)

  prove every i in 0..lines.size { made.spans[i].trimming == Trimming {} }
}

// What it means for a plan to obey its list, stated apart from the code that makes one.
part of plans

// Whether a span's clip starts where its line says, given the clip before it and that one's last
// screen.
pub spec fn starts_as_asked(
  clip: Clip,
  line: Line,
  earlier: Clip,
  left: Screen?,
  names: [Text],
  recording: Cast,
) -> Bool {
  match line.instruction {
    :open(file, from) | :splice(_, file, from) => names.get(clip.source) == file
      and places.is_at(recording, Point {}, from, clip.from)
      and clip.lead.line == line.number
    :splice_by(_, file, from) => names.get(clip.source) == file
      and clip.lead.line == line.number
      and left is some(picture)
      and any first: Point {
        places.is_at(recording, Point {}, from, first)
          and retakes.is_arrival(recording, first, picture, clip.from)
      }
    :cut(_, to) => clip.source == earlier.source
      and earlier.to.is_at_or_before(clip.from)
      and places.is_at(recording, earlier.to, to, clip.from)
      and clip.lead.line == line.number
    :hold(_, _) | :switch(_, _) => clip.source == earlier.source
      and clip.from == earlier.to
      and clip.lead.line == earlier.lead.line
  }
}

// Whether a span's clip ends where the next line says, or else with its take.
pub spec fn ends_as_asked(clip: Clip, next: Line?, recording: Cast) -> Bool {
  match next?.instruction {
    none => clip.to == recording.end() and clip.hold == 0
    some(:cut(at, _)) | some(:splice(at, _, _)) | some(:switch(_, at)) =>
      places.is_at(recording, clip.from, at, clip.to) and clip.hold == 0
    some(:splice_by(until, _, _)) => clip.hold == 0 and any limit: Point {
      places.is_at(recording, clip.from, until, limit) and clip.to.is_at_or_before(limit)
    }
    some(:hold(time, at)) => places.is_at(recording, clip.from, at, clip.to) and clip.hold == time
    some(:open(_, _)) => false
  }
}

// Each kind of trimming stays as it was, unless the line is about that kind.
pub spec fn switches_as_asked(now: Trimming, line: Line, earlier: Trimming) -> Bool {
  pauses: Limit? = match line.instruction {
    :switch(:trim_pauses(time), _) => Limit { time, line: line.number }
    :switch(:keep_pauses, _) => none
    else => earlier.pauses
  }

  typos: Int? = match line.instruction {
    :switch(:trim_typos, _) => line.number
    :switch(:keep_typos, _) => none
    else => earlier.typos
  }

  now.pauses == pauses and now.typos == typos
}

pub spec fn is_asked(
  span: Span,
  earlier: Span,
  lines: [Line],
  number: Int,
  names: [Text],
  sources: [Player],
) -> Bool {
  opaque

  0 <= number < lines.size
    and sources.get(span.clip.source) is some(source)
    and span.clip.lies_in(source.cast)
    and starts_as_asked(
      span.clip,
      lines[number],
      earlier.clip,
      screen_in(sources, earlier.clip, earlier.clip.to),
      names,
      source.cast,
    )
    and switches_as_asked(span.trimming, lines[number], earlier.trimming)
    and ends_as_asked(span.clip, lines.get(number + 1), source.cast)
}

// Each line starts one span, which the next line ends.
pub spec fn are_asked(spans: [Span], lines: [Line], names: [Text], sources: [Player]) -> Bool {
  every number, span in spans {
    is_asked(span, spans.get(number - 1) else no_span, lines, number, names, sources)
  }
}

// An empty span would be bridged to, which would put a picture that was cut in the file. But even
// if the rest of the take is only its last instant, someone who skipped to some text wants to see
// it, which someone who cut to the end doesn't. A `trim` or a `keep` after that makes no
// difference.
pub spec fn shown_of(spans: [Span], lines: [Line]) -> [Span] {
  last = spans.last() else return []
  shown = spans.filter(span => span.clip.from != span.clip.to or span.clip.hold > 0)
  has_skipped = any i in 0..lines.size {
    lines[i].instruction.aims_at_picture()
      and every j in i + 1..lines.size { lines[j].instruction is :switch(_, _) }
      and every j in i..spans.size {
        spans[j].clip.from == spans[j].clip.to and spans[j].clip.hold == 0
      }
  }

  if has_skipped { shown + [last] } else { shown }
}

pub spec fn Plan.obeys(self, lines: [Line]) -> Bool {
  @spans.size == lines.size
    and are_asked(@spans, lines, @names, @sources)
    and @kept == shown_of(@spans, lines)
    and trims.is_trimmed(@clips, @kept, @sources)
    and (@clips == @kept.map(span => span.clip) or @kept.any(span => span.trimming != Trimming {}))
}

pub spec fn held_by(line: Line) -> Int {
  if line.instruction is :hold(time, _) { time } else { 0 }
}

// Leaving out the empty spans loses no time, and every hold in the list counts exactly once.
pub proof fn no_time_is_lost(made: Plan, lines: [Line]) {
  require made.obeys(lines), lines.size > 0
  claim made.kept.sum(span => span.clip.to.time - span.clip.from.time)
    == made.spans.sum(span => span.clip.to.time - span.clip.from.time)
  claim made.clips.sum(clip => clip.hold) == lines[1..].sum(line => held_by(line))

  prove every i in 0..lines.size - 1 { made.spans[i].clip.hold == held_by(lines[i + 1]) }
  prove made.spans[lines.size - 1].clip.hold == 0
  prove made.spans[..lines.size - 1].sum(span => span.clip.hold)
    == lines[1..].sum(line => held_by(line))
  prove made.spans.sum(span => span.clip.hold) == lines[1..].sum(line => held_by(line))
}

// A list with no `trim` or `keep` shows its spans whole.
pub proof fn nothing_is_trimmed_unasked(made: Plan, lines: [Line]) {
  require made.obeys(lines), every line in lines { line.instruction is not :switch(_, _) }
  claim made.clips == shown_of(made.spans, lines).map(span => span.clip)

  prove every i in 0..lines.size { made.spans[i].trimming == Trimming {} }
}

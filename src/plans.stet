// Works out which clips of which takes an edit list shows.
part proofs/plans

import ./cast { Cast, Point }
import ./clips { Clip, Lead, Limit, Span, Trimming, screen_in }
import ./edits { Instruction, Line, on_line }
import ./pictures
import ./places
import ./player { Player, same_takes }
import ./retakes
import ./screen { Screen }
import ./times
import ./trims
import ./words { Mistake }

pub data Plan {
  // The takes, in the order in which the list first names them.
  names: List<Text>,
  sources: List<Player>,
  // What the list asks for: a span for each line, even if it's empty.
  spans: List<Span>,
  // What the film shows: the spans once they're trimmed, without the parts that are empty.
  clips: List<Clip>,
}

const no_lead = Lead { line: 0, cause: :no_cut }

const no_span = Span {
  clip: Clip { source: 0, from: Point {}, to: Point {}, lead: no_lead },
  trimming: Trimming {},
}

fn lead_of(line: Line, earlier: Clip) -> Lead {
  match line.instruction {
    :open(_, _) | :cut(_, _) | :splice(_, _, _) => Lead { line: line.number, cause: :asked }
    :splice_by(_, _, _) => Lead { line: line.number, cause: :asked, is_found: true }
    :hold(_, _) | :switch(_, _) => Lead { line: earlier.lead.line, cause: :no_cut }
  }
}

// The trimming that's on after this line.
fn trimming_after(line: Line, earlier: Trimming) -> Trimming {
  :switch(switch, _) = line.instruction else return earlier
  match switch {
    :trim_pauses(time) => Trimming { ..earlier, pauses: Limit { time, line: line.number } }
    :keep_pauses => Trimming { ..earlier, pauses: none }
    :trim_typos => Trimming { ..earlier, typos: line.number }
    :keep_typos => Trimming { ..earlier, typos: none }
  }
}

// Returns the span that this line starts and the next one ends.
fn span_of(
  lines: [Line],
  number: Size,
  earlier: Span,
  names: [Text],
  edit sources: List<Player>,
) -> Span {
  require number < lines.size
  claim same_takes(sources, old sources)
  claim if succeeds { is_asked(result, earlier, lines, number, names, old sources) }

  line = lines[number]
  (source, from) = start_of(line.instruction, earlier.clip, names, edit sources) catch mistake {
    fail on_line(line.number, mistake)
  }

  lead = lead_of(line, earlier.clip).after(earlier.clip)
  var clip = Clip { source, from, to: sources[source].cast.end(), lead }
  if lines.get(number + 1) is some(next) {
    clip = ended_by(next.instruction, clip, names, edit sources) catch mistake {
      fail on_line(next.number, mistake)
    }
  }

  Span { clip, trimming: trimming_after(line, earlier.trimming) }
}

fn source_named(name: Str, names: [Text]) -> Size {
  names.find(name) else panic("every take was loaded")
}

// Returns the take that a line goes on in, and the moment.
fn start_of(
  instruction: Instruction,
  earlier: Clip,
  names: [Text],
  edit sources: List<Player>,
) -> (Size, Point) {
  (file, place) = instruction.resumes()
  (source, here) = if file is some(name) {
    (source_named(name, names), Point {})
  } else {
    (earlier.source, earlier.to)
  }

  from = places.locate(edit sources[source], here, place)
  if instruction is not :splice_by(_, _, _) { return (source, from) }
  sources[earlier.source].seek(earlier.to.index)
  picture = copy sources[earlier.source].screen
  (source, retakes.arrival(edit sources[source], from, picture))
}

// Returns as much of the rest of a take as comes before this line.
fn ended_by(
  instruction: Instruction,
  rest: Clip,
  names: [Text],
  edit sources: List<Player>,
) -> Clip {
  (until, hold) = match instruction {
    :cut(at, _) | :splice(at, _, _) | :splice_by(at, _, _) | :switch(_, at) => (copy at, 0)
    :hold(time, at) => (copy at, time)
    :open(_, _) => panic("only the first line is a `take`")
  }

  limit = places.locate(edit sources[rest.source], rest.from, until)
  :splice_by(_, file, place) = instruction else return Clip { ..rest, to: limit, hold }
  edit retake = sources[source_named(file, names)]
  from = places.locate(edit retake, Point {}, place)
  offered = pictures.frames(edit retake, from, retake.cast.end())
  to = retakes.departure(edit sources[rest.source], rest.from, limit, offered) else {
    searched = "from {times.text(rest.from.time)} to {times.text(limit.time)}"
    fail Mistake {
      message: "{names[rest.source]} {searched} has no picture in common with {file} from {times.text(from.time)} on",
    }
  }

  Clip { ..rest, to }
}

fn spans_of(lines: [Line], names: [Text], edit sources: List<Player>) -> List<Span> {
  claim same_takes(sources, old sources)
  claim if succeeds {
    result.size == lines.size and are_asked(result, lines, names, old sources)
  }

  var spans = List<Span>()
  for number in 0..lines.size {
    invariant spans.size == number and same_takes(sources, old sources)

    spans.push(span_of(lines, number, spans.last() else no_span, names, edit sources))
  }

  spans
}

// An empty clip would be bridged to, which would put a picture that was cut in the file. So the
// only one that's shown is a last instant.
fn clips_of(spans: [Span], lines: [Line], edit sources: List<Player>) -> List<Clip> {
  require spans.size == lines.size
  claim same_takes(sources, old sources) and are_shown(result, spans, lines, sources)
  claim result.sum(clip => clip.hold) == spans.sum(span => span.clip.hold)
  claim result == untrimmed(spans, lines)
    or kept_of(spans).any(span => span.trimming != Trimming {})

  kept = spans.filter(span => not span.clip.is_empty())
  prove kept == kept_of(spans)
  parts = trims.parts_of(edit sources, kept)
  var clips = parts.filter(part => not part.is_empty())
  if last_instant(parts, spans, lines) is some(instant) { clips.push(instant) }
  spec made = Parts { parts }
  prove trims.is_trimmed(made.parts, kept_of(spans), sources)
    and is_left_of(clips, made.parts, spans, lines)
  prove are_shown(clips, spans, lines, sources)
  prove if kept.all(span => span.trimming == Trimming {}) {
    parts.filter(part => not part.is_empty()) == parts
  }

  clips
}

// Returns the empty clip that the film ends on, if the list leads to a picture that it would
// otherwise not show.
fn last_instant(parts: [Clip], spans: [Span], lines: [Line]) -> Clip? {
  // Someone who skipped to some text wants to see it, even if that's the take's last instant, which
  // someone who cut to the end doesn't. A `trim` or a `keep` after that makes no difference.
  if lines.find_last_where(line => line.instruction is not :switch(_, _)) is some(number)
      and lines[number].instruction.aims_at_picture()
      and spans[number..].all(span => span.clip.is_empty()) {
    instant = spans[spans.size - 1].clip
    return Clip { ..instant, lead: instant.lead.after(parts.last()) }
  }

  // If all that follows the list's last cut is a typo, this is the picture that it comes back to.
  last = try parts.last()
  if last.is_empty() and last.lead.cause is :asked { last } else { none }
}

fn load_takes(lines: [Line], load: fn(Str) -> Cast fails Mistake) -> (List<Text>, List<Player>) {
  var names = List<Text>(), sources = List<Player>()
  for line in lines {
    name = line.instruction.resumes().0 else continue
    if names.has(name) { continue }
    sources.push(Player.new(load(name) catch mistake { fail on_line(line.number, mistake) }))
    names.push(name)
  }

  (names, sources)
}

// `lines` are from `edits.parse`. `load` is called once for each take that they name.
pub fn plan(lines: [Line], load: fn(Str) -> Cast fails Mistake) -> Plan {
  claim if succeeds { result.obeys(lines) and not result.clips.is_empty() }

  var (names, sources) = load_takes(lines, load)
  spans = spans_of(lines, names, edit sources)
  clips = clips_of(spans, lines, edit sources)
  if clips.is_empty() { fail Mistake { message: "the list keeps nothing" } }
  prove are_asked(spans, lines, names, sources)
  Plan { names, sources, spans, clips }
}

// Returns the last moment of a take that's shown, or would be but for trimming. The last clip
// counts even if its span is empty.
pub fn Plan.last_kept(self, source: Size) -> Point? {
  var ends = @spans
    .filter(span => span.clip.source == source and not span.clip.is_empty())
    .map(span => span.clip.to)

  if @clips.last() is some(last) and last.source == source { ends.push(last.to) }
  ends.max_by(end => (end.index, end.time))
}

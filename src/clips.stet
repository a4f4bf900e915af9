// The stretches of takes that a film is made of. Each line of an edit list asks for a Span, and
// trimming divides that into the Clips that are shown.
import ./cast { Cast, Point }
import ./player { Player, screen_at }
import ./screen { Screen }
import ./times { Micros }

// How much of a pause is kept, and the line that says so.
pub data Limit { time: Micros, line: Int }

// The trimming that's switched on. `typos` is the line that says to trim those.
pub data Trimming { pauses: Limit? = none, typos: Int? = none }

// What a cut is for, from the least to the most important. A `take`, `cut` or `splice` is `asked`.
pub type Cause = no_cut | pause | typo | asked

// The cuts that lead to a clip: the line that the report gives, and whether the editor found any.
pub data Lead { line: Int, cause: Cause, is_found: Bool = false }

// Cuts touch if the clip between them is empty. They then have the last line of the most important.
pub fn Lead.after(self, previous: Clip?) -> Lead {
  earlier = previous else return self
  if not earlier.is_empty() { return self }
  named = if Int(@cause) >= Int(earlier.lead.cause) { self } else { earlier.lead }
  Lead { ..named, is_found: @is_found or earlier.lead.is_found }
}

// A stretch of a take with no cut in it, and how long its last picture is then held.
pub data Clip { source: Size, from: Point, to: Point, hold: Micros = 0, lead: Lead }

pub fn Clip.duration(self) -> Int { @to.time - @from.time }

pub fn Clip.is_empty(self) -> Bool { @from == @to and @hold == 0 }

pub fn Clip.continues(self, previous: Clip) -> Bool {
  @source == previous.source and @from == previous.to
}

pub fn Clip.lies_in(self, source: Cast) -> Bool {
  source.has(@from) and source.has(@to) and @from.is_at_or_before(@to)
}

// What a list keeps from one of its lines to the next. `clip` is all of it, before any trimming.
pub data Span { clip: Clip, trimming: Trimming }

// The screen of a clip's take at one of its moments.
pub spec fn screen_in(sources: [Player], clip: Clip, moment: Point) -> Screen? {
  screen_at((try sources.get(clip.source)).cast, moment.index)
}

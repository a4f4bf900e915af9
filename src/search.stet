// Looks for text as a viewer would: on the screen, whatever sequences drew it there.
import unicode
import ./bridge
import ./cast { Event, Extent }
import ./covers
import ./player
import ./rows { Cell, Row }
import ./screen { Layer, Screen }
import ./sightings
import ./times { Micros }

// A row and a column.
type Spot = (Size, Size)

// Where a copy of the text is: the spot of each of its characters but the spaces.
type Spots = List<Spot>

// Text to look for, laid out in cells.
pub type Needle {
  pub readonly text: Text,
  cells: List<Cell>,
  // The first cell that isn't a space.
  first: Size,
}

// Returns none if the text has nothing to see, or has a control character, which no screen shows.
pub fn Needle.of(text: Str) -> Needle? {
  if text.has_controls() { return none }
  var cells = List<Cell>()
  for c in text.chars {
    width = unicode.char_width(c)
    if width > 0 {
      cells.push(Cell { glyph: c, width: u8(width) })
    } else {
      if cells.is_empty() { return none }
      cells[cells.size - 1].marks.push_char(c)
    }
  }

  first = try cells.find_where(cell => cell.glyph != ' ')
  Needle { text, cells, first }
}

// The cell may have more marks, so that ❤ is found where it's drawn as an emoji.
fn shows(cell: Cell, wanted: Cell) -> Bool {
  if cell.pen.hidden { return wanted.glyph == ' ' }
  cell.glyph == wanted.glyph and cell.width > 0 and cell.marks.starts_with(wanted.marks)
}

// A position counts cells in reading order. Beyond the screen's ends there are only spaces.
fn shows_at(lines: [Row], columns: Extent, position: Int, wanted: Cell) -> Bool {
  if not (0 <= position < lines.size * columns) { return wanted.glyph == ' ' }
  shows(lines[position / columns].cell(position % columns), wanted)
}

// Returns the copy whose first spot is here, if there's one. The rows are read as one long line, so
// that text which has wrapped is found.
fn Needle.spots_at(self, lines: [Row], columns: Extent, row: Size, column: Size) -> Spots? {
  var position = row * columns + column - @first, spots = List<Spot>()
  for wanted in @cells {
    // A wide character that doesn't fit in a row goes to the next, and leaves a blank.
    if wanted.width == 2 and position % columns == columns - 1 {
      if not shows_at(lines, columns, position, Cell {}) { return none }
      position += 1
    }

    if not shows_at(lines, columns, position, wanted) { return none }
    if wanted.glyph != ' ' { spots.push((position / columns, position % columns)) }
    position += Int(wanted.width)
  }

  spots
}

// The copies of a needle, and where those that have gone since the last look started.
data Survey { copies: List<Spots> = [], lost: List<Spot> = [] }

fn Needle.survey(self, screen: Screen, layer: Layer) -> Survey {
  glyph = @cells[@first].glyph
  lines = screen.rows_in(layer) else return Survey {}
  var found = Survey {}
  for number, row in lines {
    for column, cell in row.cells {
      if cell.glyph != glyph { continue }
      if @spots_at(lines, screen.size.columns, number, column) is some(spots) {
        found.copies.push(spots)
      } else if cell.sighting.starts_copy {
        found.lost.push((number, column))
      }
    }
  }

  found
}

fn Survey.mark_starts(self, edit screen: Screen, layer: Layer) {
  for (row, column) in @lost { screen.sighting(layer, row, column).starts_copy = false }
  for spots in @copies {
    screen.sighting(layer, spots[0].0, spots[0].1).starts_copy = true
  }
}

fn Survey.mark_seen(self, edit screen: Screen, layer: Layer) {
  @mark_starts(edit screen, layer)
  for spots in @copies {
    for (row, column) in spots { screen.sighting(layer, row, column).state = :seen }
  }
}

pub fn Needle.is_on(self, screen: Screen) -> Bool { not @survey(screen, :shown).copies.is_empty() }

fn is_new(lines: [Row], spots: [Spot]) -> Bool {
  sightings.is_new(spots.map(((row, column)) => lines[row].cell(column).sighting))
}

// What's played between two looks at the screen: an event of a take's own, or all of a bridge,
// whose resize may crop text that its drawing then puts back.
pub data Step { events: [Event], is_bridge: Bool }

pub fn Step.first_of(events: [Event]) -> Step {
  length = bridge.length_in(events)
  Step { events: events[..length else 1], is_bridge: length is not none }
}

pub fn Step.apply(self, edit screen: Screen) {
  for event in @events { player.apply(edit screen, event.change) }
}

// Counts how often a needle is drawn. Between steps, the copies on its screen are marked, as
// src/sightings.stet explains.
pub type Search {
  needle: Needle,
  screen: Screen,
  pub readonly drawings: Size = 0,
  // When a copy was first found covered, at the search's start or after a bridge.
  pub readonly first_covered: Micros? = none,
}

// The copies that the screen has at this time don't count, whether they're showing or covered.
pub fn Search.new(take needle: Needle, take screen: Screen, time: Micros) -> Search {
  var search = Search { needle, screen }
  search.survey(:shown).mark_seen(edit search.screen, :shown)
  search.survey_covered(time).mark_seen(edit search.screen, :covered)
  search
}

fn Search.survey(self, layer: Layer) -> Survey { @needle.survey(@screen, layer) }

fn Search.survey_covered(edit self, time: Micros) -> Survey {
  covered = @survey(:covered)
  if @first_covered is none and not covered.copies.is_empty() { @first_covered = time }
  covered
}

// A step counts once, however many copies it draws.
pub fn Search.play(edit self, step: Step) {
  if step.is_bridge { @play_bridge(step) } else { @play_event(step.events[0]) }
}

fn Search.play_event(edit self, event: Event) {
  may_change_covered = @screen.covered is none or covers.touches_covered(event.change)
  player.apply(edit @screen, event.change)

  // The same piece may have broken a copy and then covered it.
  if may_change_covered { @survey(:covered).mark_starts(edit @screen, :covered) }

  shown = @survey(:shown)
  if shown.copies.any(spots => is_new(@screen.rows, spots)) { @drawings += 1 }
  shown.mark_seen(edit @screen, :shown)
}

// A bridge prints much that was there already, which spoils the marks. So this goes by where the
// copies are before and after it, and then marks them afresh.
fn Search.play_bridge(edit self, step: Step) {
  before = Snapshot.of(@needle, @screen)
  step.apply(edit @screen)

  // A covered copy that the bridge draws won't count when it's uncovered.
  var covered = @survey_covered(step.events[0].time)
  covered.copies.retain(spots => not before.has_uncounted(spots))
  covered.mark_seen(edit @screen, :covered)

  shown = @survey(:shown)
  if shown.copies.any(spots => not before.accounts_for(spots, @screen)) { @drawings += 1 }
  shown.mark_seen(edit @screen, :shown)
}

// A covered copy is `uncounted` if one piece drew it and covered it, so that it has yet to be seen.
type Status = counted | uncounted

// The copies that a screen had just before a bridge, and the text of its covered rows.
type Snapshot { shown: Set<Spots>, covered: Map<Spots, Status>, covered_texts: List<Text> }

fn Snapshot.of(needle: Needle, screen: Screen) -> Snapshot {
  lines = screen.rows_in(:covered) else []
  var covered = Map<Spots, Status>()
  for spots in needle.survey(screen, :covered).copies {
    covered[spots] = if is_new(lines, spots) { :uncounted } else { :counted }
  }

  Snapshot {
    shown: Set.of(needle.survey(screen, :shown).copies),
    covered,
    covered_texts: lines.map(row => row.text()),
  }
}

fn Snapshot.has_uncounted(self, spots: Spots) -> Bool { @covered.get(spots) == :uncounted }

// Whether a copy that shows after the bridge was there before it: either it was showing, or the
// bridge has only uncovered its rows, just as they were.
fn Snapshot.accounts_for(self, spots: Spots, after: Screen) -> Bool {
  if @shown.has(spots) { return true }
  after.covered is none
    and @covered.get(spots) == :counted
    and spots.all(((row, _)) => after.rows[row].text() == @covered_texts[row])
}

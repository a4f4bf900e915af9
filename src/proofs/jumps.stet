// What a viewer is promised about a join that isn't flagged, whatever `measure` counts.
part of jumps

// The character that can be read in a column.
spec fn legible(row: Row, column: Int) -> Char {
  cell = shown(row, column)
  if cell.pen.hidden { ' ' } else { cell.glyph }
}

spec fn rewritten_in_row(before: Screen, after: Screen, number: Int) -> Int {
  (some(a), some(b)) = (before.rows.get(number), after.rows.get(number)) else return 0
  range_list(0, max(a.cells.size, b.cells.size))
    .count(column => legible(a, column) != legible(b, column))
}

pub proof fn unflagged_text_barely_changes(
  jump: Jump,
  before: Screen,
  after: Screen,
  tolerance: Size,
) {
  require states(jump, difference(before, after)), not jump.is_noticeable(tolerance)
  claim before.size == after.size
  claim range_list(0, before.rows.size).sum(at => rewritten_in_row(before, after, at)) <= tolerance

  prove every at in 0..before.rows.size {
    rewritten_in_row(before, after, at) <= unlike_in_row(before, after, at)
  }

  prove range_list(0, before.rows.size).sum(at => rewritten_in_row(before, after, at))
    <= unlike_on_screen(before, after)
}

pub proof fn a_clean_join_is_not_flagged(jump: Jump, screen: Screen) {
  require states(jump, difference(screen, screen))
  claim not jump.is_noticeable(0)

  prove every at in 0..screen.rows.size { unlike_in_row(screen, screen, at) == 0 }
}

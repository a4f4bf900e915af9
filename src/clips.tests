const instant = Clip {
  source: 0,
  from: Point {},
  to: Point {},
  lead: Lead { line: 0, cause: :no_cut },
}

// Returns the line of two cuts that touch, the first from line 1 and the second from line 2.
fn line_of_join(first: Cause, second: Cause) -> Int {
  between = Clip { ..instant, lead: Lead { line: 1, cause: first, is_found: true } }
  joined = Lead { line: 2, cause: second }.after(between)
  expect joined.is_found
  joined.line
}

test line_of_join {
  :asked, :asked  => 2
  :asked, :typo   => 1
  :asked, :no_cut => 1
  :pause, :asked  => 2
  :typo, :pause   => 1
  :pause, :typo   => 2
  :typo, :typo    => 2
}

test "cuts don't touch across a hold" {
  held = Clip { ..instant, hold: 1, lead: Lead { line: 1, cause: :asked, is_found: true } }
  expect Lead { line: 2, cause: :pause }.after(held) == Lead { line: 2, cause: :pause }
}

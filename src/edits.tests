// A slash stands for a new line.
fn mistake_in(list: Str) -> Text? {
  _ = parse(list.replace("/", "\n")) catch mistake { return mistake.message }
  none
}

test mistake_in {
  "take"                     => "line 1: expected a take's file, but found nothing"
  "take a 1s"                => "line 1: expected `from`, but found `1s`"
  "take a/splice into a"     => "line 2: expected `at` or `by`, but found `into`"
  "take a/crop"              => "line 2: expected `take`, `cut`, `hold`, `splice`, `trim` or `keep`, but found `crop`"
  "take a/trim"              => "line 2: expected `pauses` or `typos`, but found nothing"
  "take a/trim pauses 1s"    => "line 2: expected `to`, but found `1s`"
  "take a/trim pauses to 0s" => "line 2: pauses have to be trimmed to a time above zero"
  "take a/keep pauses at 1s" => "line 2: expected `from`, but found `at`"
  "take a/cut from 1s"       => "line 2: expected `to`, but found nothing"
  "take a/hold 1s at 2s 3s"  => "line 2: expected the end of the line, but found `3s`"
  "take a/splice at 1s a"    => "line 2: expected `into`, but found `a`"
  "take a/take a"            => "line 2: a list starts with one `take`, and goes on to others with `splice`"
  "hold 1s at 0s"            => "line 1: a list starts with one `take`, and goes on to others with `splice`"
}

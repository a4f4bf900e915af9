import ./samples { take_of }

fn feature_in(output: Str) -> Feature? { find(take_of([output]).events).first()?.feature }

test feature_in {
  "^P0;1q#0~^\\"           => some(:picture)
  "^_Ga=T;AAAA^\\"         => some(:picture)
  "^]1337;File=:AAAA\u{7}" => some(:picture)
  "^[?1;69h"               => some(:side_margins)
  "^[?45h"                 => some(:reverse_wrap)
  "^[1;1;2;2$z"            => some(:block_edit)
  "^[1\"q"                 => some(:protection)
  "^#6"                    => some(:line_size)
  "^*0"                    => some(:extra_charset)

  // Queries, titles and turning a feature off draw nothing.
  "^P$qm^\\^P+q544e^\\^[6n^]0;title\u{7}^[?69l^[0\"q" => none
}

test "gives only the first use of each" {
  expect find(take_of(["a", "^#6", "^#6^[?69h"]).events) == [
    Use { feature: :line_size, time: 2_000_000 },
    Use { feature: :side_margins, time: 3_000_000 },
  ]
}

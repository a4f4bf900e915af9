import ./bridge
import ./pieces { Piece, output_of }
import ./samples { screen_after, size, take_of }

fn uses_in(pieces: [Str]) -> List<Use> { find(size("20x4"), take_of(pieces).events) }

fn feature_in(output: Str) -> Feature? {
  uses_in([output])
    .filter_map(found => if found.doubt is :feature(feature) { feature } else { none })
    .first()
}

test feature_in {
  "^P0;1q#0~^\\"           => some(:picture)
  "^_Ga=T;AAAA^\\"         => some(:picture)
  "^]1337;File=:AAAA\u{7}" => some(:picture)
  "^[?1;69h"               => some(:side_margins)
  "^[?45h"                 => some(:reverse_wrap)
  "^[1;1;2;2$z"            => some(:block_edit)
  "^[1\"q"                 => some(:protection)
  "^#6"                    => some(:line_size)
  "^*0"                    => some(:extra_charset)
  "abc^[?3l"               => some(:column_mode)
  "^[?3;4h"                => some(:column_mode)

  // Queries, titles and turning a feature off draw nothing.
  "^P$qm^\\^P+q544e^\\^[6n^]0;title\u{7}^[?69l^[0\"q" => none
  "^[>c^[>4;2m^[?u^[22;0;0t^[?1034h^[?1001r^[3J^]7;file:///^\\^Pzz^\\^[0%m" => none
}

test "whatever the emulator ignores is flagged, unless it's known to be harmless" {
  output = each(
    "^l",
    "^kname^\\",
    "^(A",
    "^)<",
    "^N",
    "^[4i",
    "^[8;9;9t",
    "^[1:2H",
    "^[4J",
    "^[3K",
    "^[1;2;3;4;5T",
    "^[2g",
    "^[?7r",
    "^[?25;2027h",
    "^[12l",
    "^[>1J",
    "^[1;11;31m",
    "^[1:2m",
    "^[4:9m",
    "^[38;5;256m",
    "^[38;5;m",
    "^[4:1:2m",
    "^]50;font\u{7}",
    "^]P1ff0000\u{7}",
    "^]8;x\u{7}",
    "^]1337;SetColors=bg=fff\u{7}",
    "^Ptmux;^\\",
    "^[1é;2H",
  )
  expect feature_in(output) == :unknown
}

test "a resize is flagged" {
  expect find(size("20x4"), [Event { time: 5, change: :resize(size("9x9")) }])
    == [Use { doubt: :feature(:resize), time: 5 }]
}

test "gives only the first use of each" {
  expect uses_in(["a", "^#6", "^#6^[?69h"]) == [
    Use { doubt: :feature(:line_size), time: 2_000_000 },
    Use { doubt: :feature(:side_margins), time: 3_000_000 },
  ]
}

test "a dispute depends on what earlier events left on the screen" {
  expect uses_in(["\n", "^[20Gx", "\n", "\u{9b}m"]) == [
    Use { doubt: :dispute(:pending_wrap), time: 3_000_000 },
    Use { doubt: :dispute(:rare), time: 4_000_000 },
  ]
}

test "a bridge sends only what the emulator knows" (before: List<Piece>, after: List<Piece>) {
  drawing = bridge.between(screen_after(output_of(before)), screen_after(output_of(after)))
  expect feature_in(drawing.text) is none
}

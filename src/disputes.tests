import ./samples { screen_after, whole }

// The first dispute in output for a 6 by 3 screen.
fn dispute_in(output: Str) -> Text {
  var screen = screen_after("", "6x3"), found = List<Dispute>()
  whole(output).each_action(action => {
    if of_action(screen, action) is some(dispute) { found.push(dispute) }
    _ = screen.perform(action)
  })

  found.first()?.name else ""
}

test dispute_in {
  "abcdef\u{8}"                               => "pending_wrap"
  "abcdef\n"                                  => "pending_wrap"
  "abcdef^[D"                                 => "pending_wrap"
  "abcdef^M"                                  => "pending_wrap"
  "abcdef^[P"                                 => "pending_wrap"
  "abcdef^[?7l"                               => "pending_wrap"
  "abcdef^[?1049h"                            => "pending_wrap"
  "^[6Ge\u{301}\r^[?7l^[?1049habcdef^[?1049l" => "pending_wrap"
  "\n^[6Ge\u{301}^[H^[?7labcdef^[S"           => "pending_wrap"
  "abcdefg\r\u{8}"                            => "left_edge"
  "a^[6b"                                     => "right_edge"
  "^[4@"                                      => "right_edge"
  "^[4habcdefg"                               => "right_edge"
  "^[?7labcde漢"                              => "right_edge"
  "^[?7labcdef\u{301}"                        => "right_edge"
  "\n\n^[44mabcdefg"                          => "colored_scroll"
  "a^[L"                                      => "line_edit"
  "^[2;3r^[M"                                 => "line_edit"
  "^[?6h^[2;3r"                               => "origin"
  "^7^[?1049h^8"                              => "screens"
  "^[?1049l"                                  => "screens"
  "^[?47h"                                    => "screens"
  "^[?1049h^[?1049h"                          => "screens"
  "^[?1049h^(0^[?1049l"                       => "screens"
  "^[?1049h^c"                                => "screens"
  "漢\u{8}x"                                  => "half_character"
  "漢\u{8}^[K"                                => "half_character"
  "漢\r^[P"                                   => "half_character"
  "^[44m漢\rx"                                => "half_character"
  "abcd漢\r^[@"                               => "half_character"
  "^[?7labcd漢^[J"                            => "half_character"
  "^[I"                                       => "rare"
  "^[20h"                                     => "rare"
  "漢^[b"                                     => "rare"
  "a^[m^[b"                                   => "rare"
  "^[9999999999C"                             => "oversized"
  "^[2;0r"                                    => "rare"

  // What shells and full-screen programs do all the time.
  "abcdef\r\nabcdef^[K\r\nabcdef \u{8}"       => ""
  "abcdef^[3g"                                => ""
  "abcde\u{8}\n^[D"                           => ""
  "^[?7labcdefg\u{8}"                         => ""
  "^[0;1;38:2::255:255:255;48;2;255;255;255m" => ""
  "^[44mabcdefg"                              => ""
  "abc\r^[3@^[P^[2X^[L^[M"                    => ""
  "漢\rx"                                     => ""
  "^[1;10r^[r-^[5b"                           => ""
  "^[?1049h^7^8^[?1049l^7^8"                  => ""
}

test "the one-byte controls are found, and not other characters that start like them" {
  expect has_short_control(whole("é\u{9b}m")) and not has_short_control(whole("£^[m"))
}

test "a device string has to end with its terminator" {
  expect has_broken_string(whole(each("^Pzz^[m", "^Pzz\u{18}", "^P^Pzz^\\")))
  expect not has_broken_string(whole("P^Pzz^\\^P$qm^\\^[m"))
}

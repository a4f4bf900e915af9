import ./samples { escaped, screen_after }

fn changes(from: Str, to: Str) -> Text {
  output = screen_after(from).settings.changes_to(screen_after(to).settings)
  output.replace(escaped("^"), "^").replace("\u{7}", "!")
}

test changes {
  "^=", "^>"                                       => "^>"
  "^[?25l^[?25h", ""                               => ""
  "", "^[?25;7l^[4h^="                             => "^[?7l^[?25l^[4h^="
  "^[?1003h", "^[?1000h^[5 q"                      => "^[5 q^[?1003l^[?1000h"
  "", "^]4;1;red;2;?;300;blue\u{7}"                => "^]4;1;red!"
  "", "^]11;#000;#fff;extra^\\"                    => "^]11;#000!^]12;#fff!"
  "^]4;1;red;2;tan^\\^]10;#fff^\\", "^]4;2;tan^\\" => "^]104;1!^]110!"
  "", "^]4;1;red^\\^]10;#fff^\\^]104^\\"           => "^]10;#fff!"
  "", "^]4;1;red^\\^]10;#fff^\\^]104;1^\\^]110^\\" => ""
  "", "^[?25l^[4h^[!p"                             => ""
}

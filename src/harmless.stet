// Sequences that the emulator may ignore, since they draw nothing and don't change how later output
// is drawn. Whatever is neither here nor emulated makes the editor unsure of a take.
import ./sequences { Csi }

pub table is_escape(name: Str) -> Bool {
  "\\"                 => true  // ends a string
  "Z"                  => true  // asks what the terminal is
  "%G" or "*B" or "+B" => true  // choose the usual character sets
  else                 => false
}

pub fn is_csi(csi: Csi) -> Bool {
  match (csi.marker, csi.command) {
    // Questions.
    (_, "c" | "n" | "$p") | (">", "q") | ("?", "m" | "S") => true
    // How keys are sent.
    (">", "m") | ("?" | ">" | "<" | "=", "u") => true
    // Questions about the window, and saving or restoring its title.
    ("", "t") => csi.number(0) is 11 | 13..=16 | 18..=23
    // Saving modes, and restoring those that are harmless either way.
    ("?", "s") => true
    ("?", "r") => csi.numbers().all(number => is_mode("?", number, true))
    // Turning protection off.
    ("", "\"q") => csi.number(0) is 0 | 2
    // Vim sends this to see that the terminal ignores it.
    ("", "%m") => true
    else => false
  }
}

pub table is_mode(marker: Str, number: Int, is_on: Bool) -> Bool {
  "?" | 4 or 8                              | _     => true  // smooth scrolling and key repeat
  "?" | 1001 or 1007 or 1016                | _     => true  // the mouse
  "?" | 1034..=1036 or 1039 or 7727 or 9001 | _     => true  // how keys are sent
  "?" | 2031 or 2048                        | _     => true  // reports about the window
  "?" | 45 or 69 or 2027                    | false => true  // features that start off
  _   | _                                   | _     => false
}

pub fn is_osc(number: Int, arguments: Str) -> Bool {
  match number {
    0..=2 | 22 => true            // the title and the mouse's pointer
    9 | 52 | 99 | 777 => true     // notices and the clipboard
    7 | 133 | 633 | 3008 => true  // where a shell is, and where its prompts are
    1337 => arguments.cut('=').0 is "CurrentDir" | "RemoteHost" | "ShellIntegrationVersion"
    else => false
  }
}

// Two kinds of question, and another that Vim sends to see that it's ignored.
pub fn is_string(body: Str) -> Bool {
  body.starts_with("P$q") or body.starts_with("P+q") or body == "Pzz"
}

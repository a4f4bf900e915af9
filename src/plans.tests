import ./samples { take_of }

fn sample(name: Str) -> Cast {
  match name {
    "a" => take_of(["$ ", "gti", "\u{8}\u{8}^[K", "it", "\r\nok\r\n$ "])
    "take b" => take_of(["$ ", "make"])
    "abrupt" => cast.parse(
      `{"version":2,"width":9,"height":2}` + "\n" + `[2, "o", "done"]`
    ) catch _ {
      panic("it's valid")
    }
    else => fail Mistake { message: "no {name}" }
  }
}

// A slash stands for a new line. Each clip is given with its line, and the events that it keeps.
fn outline(list: Str) -> Text {
  made = plan(edits.parse(list.replace("/", "\n")), sample) catch mistake { return mistake.message }
  made.clips
    .map(clip => {
      hold = if clip.hold > 0 { " +{times.text(clip.hold)}" } else { "" }
      span = "{times.text(clip.from.time)}-{times.text(clip.to.time)}"
      "{clip.lead.line}: {made.names[clip.source]} {span} {clip.from.index}..{clip.to.index}{hold}"
    })
    .join(", ")
}

test outline {
  "# all of it//take a"                      => "3: a 0s-6s 0..5"
  "take a from '$ '"                         => "1: a 1s-6s 1..5"
  "take a/cut from before 'gti' to gone 'gti'" => "1: a 0s-2s 0..1, 2: a 3s-6s 3..5"
  "take a/hold 2s at 'ok'"                   => "1: a 0s-5s 0..5 +2s, 1: a 5s-6s 5..5"
  "take a/hold 2s at 'ok'/cut from here to end" => "1: a 0s-5s 0..5 +2s"
  "take a/cut from start to 4s/hold 1s at here" => "2: a 4s-4s 4..4 +1s, 2: a 4s-6s 4..5"
  "take a/cut from 1s to 2s/cut from here to 4s" => "1: a 0s-1s 0..1, 3: a 4s-6s 4..5"
  "take a/splice at end into 'take b'"       => "1: a 0s-6s 0..5, 2: take b 0s-3s 0..2"
  "take a/splice at 4s into a from '$'"      => "1: a 0s-4s 0..4, 2: a 1s-6s 1..5"
  "take abrupt/cut from 1s to 'done'"        => "1: abrupt 0s-1s 0..0, 2: abrupt 2s-2s 1..1"
  "take abrupt/cut from 1s to end"           => "1: abrupt 0s-1s 0..0"
  "take abrupt/cut from 1s to 'done'/keep pauses" => "1: abrupt 0s-1s 0..0, 2: abrupt 2s-2s 1..1"
  "take a/keep pauses from 2s"               => "1: a 0s-2s 0..2, 1: a 2s-6s 2..5"
  "take a/splice by end into 'take b'"       => "1: a 0s-1s 0..1, 2: take b 1s-3s 1..2"
  "take a/hold 1s at 1.25s/splice by end into 'take b' from 1.5s" => "1: a 0s-1.25s 0..1 +1s, 3: take b 1.5s-3s 1..2"
  "take abrupt/splice by end into abrupt"    => "1: abrupt 0s-2s 0..1, 2: abrupt 2s-2s 1..1"
  "take a from 4s/trim pauses to 0.5s"       => "1: a 4s-4.5s 4..4, 2: a 5s-5.5s 4..5"

  ""                                         => "the list keeps nothing"
  "take a/cut from start to end"             => "the list keeps nothing"
  "take c"                                   => "line 1: no c"
  "take a/splice by 0.5s into a"             => "line 2: a from 0s to 0.5s has no picture in common with a from 0s on"
  "take a/splice by end into 'take b' from 2s" => "line 2: a from 0s to 6s has no picture in common with take b from 2s on"
  "take a/splice by end into a from 7s"      => "line 2: that's outside the take, which runs from 0s to 6s"
  "take a/hold 1s at 2s/keep pauses from 1s" => "line 3: 1s is earlier than the edits have reached, at 2s"
  "take a/cut from 3s to 2s"                 => "line 2: 2s is earlier than the edits have reached, at 3s"
  "take a/cut from 1s to 3s/hold 1s at 2s"   => "line 3: 2s is earlier than the edits have reached, at 3s"
}

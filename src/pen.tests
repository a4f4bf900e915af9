import ./samples { escaped, whole }

fn after(parameters: Str) -> Pen {
  var pen = Pen {}
  _ = pen.apply(parameters)
  pen
}

test "reads styles, and colors in each of their forms" {
  expect after("1;31;104") == Pen { bold: true, foreground: :basic(1), background: :basic(12) }
  expect after("1;2;22;3") == Pen { italic: true }
  expect after("7;;9") == Pen { strike: true }
  expect after("38;5;200;1") == Pen { foreground: :indexed(200), bold: true }
  expect after("48;2;1;2;3;4") == Pen { background: :rgb(1, 2, 3), underline: :single }
  expect after("38:2::1:2:3;4:3") == Pen { foreground: :rgb(1, 2, 3), underline: :curly }
  expect after("58:2:1:2:3") == Pen { underline_color: :rgb(1, 2, 3) }
  expect after("31;38;5;256;38;2") == Pen { foreground: :basic(1) }
}

test "writes the usual codes" {
  expect Pen {}.sequence() == escaped("^[0m")
  expect after("1;91;48;5;17;4:3").sequence() == escaped("^[0;1m^[91;48;5;17m^[4:3m")
}

type Code = Int where 0 <= it <= 110
type Setting = simple(Code) | indexed(Code, u8) | rgb(Code, u8) | underline(u8)

fn pen_of(settings: [Setting]) -> Pen {
  var pen = Pen {}
  for setting in settings {
    _ = pen.apply(match setting {
      :simple(code) => "{code}"
      :indexed(code, index) => "{38 + code % 3 * 10};5;{index}"
      :rgb(code, red) => "{38 + code % 3 * 10};2;{red};0;255"
      :underline(style) => "4:{style}"
    })
  }

  pen
}

test "a pen's sequence turns any pen into it" (before: List<Setting>, wanted: List<Setting>) {
  var pen = pen_of(before)
  whole(pen_of(wanted).sequence()).each_action(action => {
    if action is :csi(csi) { expect pen.apply(csi.parameters) }
  })

  expect pen == pen_of(wanted)
}

fn row_of(text: Str) -> Row {
  var row = Row.new(), column = 0
  for glyph in text.chars {
    width: u8 = if glyph == '漢' { 2 } else { 1 }
    row.put(column, Cell { glyph, width })
    column += Int(width)
  }

  row
}

test "writing over half of a wide character erases the other half" {
  var row = row_of("漢漢x")
  row.put(1, Cell { glyph: 'a' })
  expect row == row_of(" a漢x")
  row.put(1, Cell { glyph: '漢', width: 2 })
  expect row == row_of(" 漢 x")
}

test "inserts and deletes within the row's width" {
  var row = row_of("abc漢")
  row.insert(1, 1, 5, :usual)
  expect row == row_of("a bc")
  row.delete(0, 2, 5, :basic(1))
  expect row.text() == "bc   "
  expect row.cell(2) == Cell {} and row.cell(3).pen.background == :basic(1)
}

test "a mark joins the character that covers its column" {
  var row = row_of("漢")
  row.add_mark(1, '\u{301}')
  expect row.text() == "漢\u{301}"
}

const columns = 6
type Column = Int where 0 <= it < columns - 1
type Step = put(Column, Bool) | erase(Column, Column) | insert(Column, u8) | delete(Column, u8)

test "a row always fits, with whole characters and no blanks at its end" (steps: List<Step>) {
  var row = row_of("漢漢漢")
  for step in steps {
    match step {
      :put(at, is_wide) => row.put(at, Cell { width: if is_wide { 2 } else { 1 } })
      :erase(from, to) => row.erase(from, to, :usual)
      :insert(at, count) => row.insert(at, Int(count), columns, :usual)
      :delete(at, count) => row.delete(at, Int(count), columns, :basic(1))
    }

    expect row.cells.size <= columns and row.cell(0).width != 0
    expect row.cells.is_empty() or row.cell(row.cells.size - 1) != Cell {}
    for at in 0..columns {
      expect (row.cell(at).width == 2) == (row.cell(at + 1).width == 0)
    }
  }
}

// Takes a digit for the width of each note, and returns the same picture with a space at each
// break.
fn wrapped(picture: Str, page_width: Size) -> Text {
  var columns = List<Column>()
  for char in picture.chars {
    if char.to_digit(10) is some(width) {
      columns.push(Column { width, ends_bar: false })
    } else {
      columns[columns.size - 1].ends_bar = true
    }
  }

  lines = at_bar_lines(columns, page_width).map(
    line => columns[line.start..line.end]
      .map(column => { "{column.width}{if column.ends_bar { "|" } else { "" }}" })
      .join("")
  )
  lines.join(" ")
}

test "a line has as many whole bars as fit" {
  expect wrapped("22|22|22|", 8) == "22|22| 22|"
  expect wrapped("22|22|22|", 7) == "22| 22| 22|"
}

test "a bar that's wider than the page starts a line, and is split between notes" {
  expect wrapped("1|3333333|1|", 9) == "1| 333 333 3|1|"
}

test "a note that's wider than the page has a line to itself" {
  expect wrapped("191|", 5) == "1 9 1|"
  expect wrapped("11|", 0) == "1 1|"
}

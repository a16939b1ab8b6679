// Decides where the sheet's lines break.

// The room that one note takes, with any bar line after it.
pub data Column { width: Size, ends_bar: Bool }

// The notes from `start` up to `end`.
pub data Line { start: Size, end: Size }

pub spec fn width_of(columns: [Column], start: Int, end: Int) -> Int {
  columns[start..end].sum(column => column.width)
}

pub spec fn is_well_broken(columns: [Column], line: Line, page_width: Int) -> Bool {
  line.start < line.end <= columns.size
    // It fits the page, unless it's a single note that can't.
    and (width_of(columns, line.start, line.end) <= page_width or line.end == line.start + 1)
    // It has every bar that would fit.
    and (every end in line.end + 1..=columns.size {
      not columns[end - 1].ends_bar or width_of(columns, line.start, end) > page_width
    })
    // It ends at a bar line, unless it's all one bar.
    and (columns[line.end - 1].ends_bar
      or every i in line.start..line.end { not columns[i].ends_bar })
}

fn line_from(columns: [Column], start: Size, page_width: Size) -> Line {
  require start < columns.size
  claim result.start == start and is_well_broken(columns, result, page_width)

  var end = start + 1, width = columns[start].width
  while end < columns.size and width + columns[end].width <= page_width {
    width += columns[end].width
    end += 1
  }

  last_bar_line = columns[start..end].find_last_where(column => column.ends_bar)
  Line { start, end: if last_bar_line is some(at) { start + at + 1 } else { end } }
}

// Says that every note is on exactly one line, in order.
pub spec fn has_every_note(lines: [Line], note_count: Int) -> Bool {
  (every i, line in lines {
    line.start == if i == 0 { 0 } else { lines[i - 1].end }
  }) and (lines.last()?.end else 0) == note_count
}

pub fn at_bar_lines(columns: [Column], page_width: Size) -> List<Line> {
  claim has_every_note(result, columns.size)
  claim every line in result { is_well_broken(columns, line, page_width) }

  var lines = List<Line>(), start = 0
  while start < columns.size {
    line = line_from(columns, start, page_width)
    lines.push(line)
    start = line.end
  }

  lines
}

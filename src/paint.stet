// Draws the part of the sheet that the cursor is in, with the leftovers below it.
import unicode
import extra/tui { Frame, Style }
import ./editor { Editor }
import ./row { Kind, Piece, Row }
import ./sheet { Sheet }
import ./song { Place }
import ./tray
import ./verse { Spot }

pub const pin_sign = "▸"
const pin_style = Style { color: :magenta, bold: true }
pub const marked_style = Style { color: :magenta, bold: true, underline: true }

pub table style_of(kind: Kind) -> Style {
  :guide or :length => Style { dim: true }
  :pitch            => Style { color: :cyan, bold: true }
  :breath           => Style { color: :green, bold: true }
  :lyric            => Style {}
  :unfilled         => Style { color: :yellow }
  :leftover         => Style { color: :red, bold: true }
}

// The first visible row of the sheet, and of the leftovers.
pub data Scroll { sheet: Size = 0, tray: Size = 0 }

// Returns the first visible row after the least scrolling that shows `first` through `last`.
fn scrolled(top: Size, height: Size, total: Size, first: Size, last: Size) -> Size {
  max(min(min(max(top, last + 1 - height), first), total - height), 0)
}

// The sheet shows the refrains as the first verse has them.
fn shown_cursor(editor: Editor) -> Place { editor.song.place_in(0, editor.cursor) }

// Returns the cursor's column and row, if it's in these rows. Past the end of a full phrase it has
// no piece of its own, and follows the last one.
fn find_cursor(rows: [Row], editor: Editor) -> (Size, Size)? {
  Place { verse, spot } = shown_cursor(editor)
  is_past_end = editor.is_past_end()
  offset = if is_past_end { spot.offset - 1 } else { spot.offset }
  place = Place { verse, spot: Spot { ..spot, offset } }
  for index, row in rows {
    piece = row.pieces.first_where(each => each.place == place) else continue
    typed_width = unicode.display_width(editor.typed_letters() else "")
    return (if is_past_end { piece.end() + 1 } else { piece.column + typed_width }, index)
  }

  none
}

// Returns whether a piece has words that would go into the refrain that's being marked.
fn is_marked(piece: Piece, editor: Editor) -> Bool {
  marked = editor.marked_notes() else return false
  place = piece.place else return false
  place.verse == editor.cursor.verse
    and editor.verse().note_at(place.spot) is some(note)
    and marked.has(note)
}

fn draw_piece(edit frame: Frame, piece: Piece, column: Int, row: Size, editor: Editor) {
  if piece.place is some(place) and editor.song.verses[place.verse].is_pin(place.spot) {
    frame.put(column - 1, row, pin_sign, pin_style)
  }

  text = piece.drawn()
  style = if is_marked(piece, editor) { marked_style } else { style_of(piece.kind) }
  if piece.place != shown_cursor(editor) { return frame.put(column, row, text, style) }

  // An open syllable is underlined, and may have no letters for now.
  if editor.typed_letters() is some(letters) {
    frame.put(column, row, if letters.is_empty() { " " } else { text }, Style {
      ..style,
      underline: true,
    })
  } else {
    frame.put(column, row, text, Style { ..style, reverse: true })
  }
}

// The rows move sideways only if the cursor would be off the screen, as in a very long syllable.
fn draw_rows(edit frame: Frame, top: Size, rows: [Row], editor: Editor) {
  var shift = 0
  if find_cursor(rows, editor) is some((column, index)) {
    shift = max(column + 1 - frame.columns, 0)
    frame.cursor = (column - shift, top + index)
  }

  for index, row in rows {
    for piece in row.pieces {
      draw_piece(edit frame, piece, piece.column - shift, top + index, editor)
    }
  }
}

fn visible_sheet(editor: Editor, width: Size, height: Size, edit top: Size) -> List<Row> {
  sheet = Sheet.new(editor.song, width)

  // This has the first row of each line, and then the end. There's a blank row after each line.
  var starts: List<Size> = [0]
  for at, line in sheet.lines { starts.push(starts[at] + sheet.height_of(line) + 1) }
  total = starts[sheet.lines.size] - 1

  // Show the cursor's whole line if there's room, and its own row in any case.
  current = sheet.line_of(editor.nearest_note())
  cursor_row = starts[current] + sheet.row_with(sheet.lines[current], editor.cursor)
  top = scrolled(top, height, total, starts[current], starts[current + 1] - 2)
  top = scrolled(top, height, total, cursor_row, cursor_row)

  first = starts.partition_point(start => start <= top) - 1
  count = starts[first..].partition_point(start => start <= top + height)
  lines = sheet.lines[first..].first_items(count)
  rows = lines.flat_map(line => sheet.rows_of(line) + [Row.new()])
  copy rows[top - starts[first]..].first_items(height)
}

// The leftovers that are in sight, and the rule above them, which counts the others.
type Tray { rule: Text? = none, rows: List<Row> = [] }

fn Tray.height(self) -> Size {
  @rows.size + (if @rule is none { 0 } else { 1 })
}

fn visible_tray(editor: Editor, width: Size, max_height: Size, edit top: Size) -> Tray {
  rows = tray.rows(editor.song, width)
  if rows.is_empty() { return Tray {} }

  cursor_row = find_cursor(rows, editor)?.1
  wanted = cursor_row else top
  height = min(rows.size, max(max_height - 1, 1))
  top = scrolled(top, height, rows.size, wanted, wanted)

  // A very short screen has no room for the rule, and a single row goes to the cursor.
  if max_height == 0 and cursor_row is none { return Tray {} }
  if max_height < 2 { return Tray { rows: [rows[top]] } }

  hidden = rows.size - height
  note = if hidden == 0 {
    ""
  } else {
    "── {hidden.with_noun("more row", "more rows")} of leftovers "
  }

  Tray { rule: unicode.pad_end(note, width, '─'), rows: rows[top..top + height] }
}

pub fn draw(edit frame: Frame, editor: Editor, edit scroll: Scroll) {
  leftovers = visible_tray(editor, frame.columns, frame.rows / 2, edit scroll.tray)
  height = max(frame.rows - leftovers.height(), 0)
  draw_rows(edit frame, 0, visible_sheet(editor, frame.columns, height, edit scroll.sheet), editor)
  if leftovers.rule is some(rule) { frame.put(0, height, rule, style_of(:guide)) }
  draw_rows(edit frame, max(frame.rows - leftovers.rows.size, 0), leftovers.rows, editor)
}

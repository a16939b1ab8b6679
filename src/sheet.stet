// Lays a song out on a page. Each note has a column, and each line of music has these rows:
//
//         1            2
//        │ D4 G4   A4 │ Bb4 ✓ r │
//        │ 8  4    8  │ 4     4 │
//     1. │ ya lam- ma_│____     │
import unicode
import ./melody { Note }
import ./row { Row }
import ./song { Place, Song, Under, line_up }
import ./wrap { Column, Line }

pub const unfilled_sign = "[]"
pub const breath_sign = "✓"
const bar_line = "│"

// These include the space before the sign.
const breath_width = 2
const bar_line_width = 2

const rows_above_verses = 3

// What one verse has under one note.
type Cell { under: Under, leftover_count: Size = 0 }

fn Cell.is_hold(self) -> Bool { @under is :lyric(lyric) and lyric.is_hold() }

fn Cell.has_breath(self) -> Bool { @under is :lyric(lyric) and lyric.has_breath_after }

fn Cell.words(self) -> Text {
  match @under {
    :rest => ""
    :unfilled => unfilled_sign
    :lyric(lyric) => lyric.typed()
  }
}

fn Cell.leftover_sign(self) -> Text {
  if @leftover_count == 0 { "" } else { "[+{@leftover_count}]" }
}

fn Cell.width(self) -> Size { unicode.display_width(@words()) + @leftover_sign().size }

fn cells_of(song: Song, verse: Size) -> List<Cell> {
  var cells = line_up(song.melody.notes, song.verses[verse].value).map(under => Cell { under })
  for phrase in song.verses[verse].phrases {
    cells[song.melody.sung[phrase.end - 1]].leftover_count = phrase.leftovers().size
  }

  cells
}

// A note's column is a space, its text, and then any breath and bar line.
type Room { text_width: Size, has_breath: Bool, ends_bar: Bool }

fn Room.width(self) -> Size {
  breath = if @has_breath { breath_width } else { 0 }
  1 + @text_width + breath + (if @ends_bar { bar_line_width } else { 0 })
}

// Leaves out the first space and the bar line itself.
fn Room.inner_width(self) -> Size {
  @width() - (if @ends_bar { 2 } else { 1 })
}

fn pitch_text(note: Note) -> Str { note.pitch else "r" }

fn room_for(note: Note, index: Size, cells: [List<Cell>]) -> Room {
  var text_width = max(pitch_text(note).size, note.length.size)
  for verse in cells { text_width = max(text_width, verse[index].width()) }
  has_breath = note.has_breath_after or cells.any(verse => verse[index].has_breath())
  Room { text_width, has_breath, ends_bar: note.ends_bar }
}

pub type Sheet {
  song: Song,
  cells: List<List<Cell>>,  // by verse, and then by note
  rooms: List<Room>,
  margin: Size,  // for the verses' numbers
  pub readonly lines: List<Line>,
}

pub fn Sheet.new(song: Song, page_width: Size) -> Sheet {
  cells = List.filled_by(song.verses.size, verse => cells_of(song, verse))
  notes = song.melody.notes
  rooms = List.filled_by(notes.size, index => room_for(notes[index], index, cells))
  margin = "{song.verses.size}. ".size

  // A line starts with the margin and a bar line.
  columns = rooms.map(each => Column { width: each.width(), ends_bar: each.ends_bar })
  lines = wrap.at_bar_lines(columns, max(page_width - margin - 1, 0))
  Sheet { song, cells, rooms, margin, lines }
}

pub fn Sheet.line_height(self) -> Size { rows_above_verses + @cells.size }

pub fn Sheet.row_of_verse(verse: Size) -> Size { rows_above_verses + verse }

pub fn Sheet.line_of(self, sung_note: Size) -> Size {
  @lines.partition_point(line => line.end <= @song.melody.sung[sung_note])
}

// Returns each of a line's sung notes, with how far along the line it is.
fn Sheet.sung_notes_on(self, line: Line) -> List<(Size, Size)> {
  var notes = List<(Size, Size)>(), column = 0
  for index in line.start..line.end {
    position = @song.melody.notes[index].position
    if @song.melody.sung_note_at(position) is some(note) { notes.push((note, column)) }
    column += @rooms[index].width()
  }

  notes
}

pub table Direction | step: Int {
  up                | -1
  down              | 1
}

// Returns the nearest sung note on the line above or below, passing over lines of rests.
pub fn Sheet.note_beyond(self, sung_note: Size, direction: Direction) -> Size? {
  var line: Int = @line_of(sung_note)
  (_, column) = @sung_notes_on(@lines[line]).first_where(each => each.0 == sung_note)
    else panic("a note isn't on its line")
  loop {
    line += direction.step
    notes = @sung_notes_on(try @lines.get(line))
    if notes.min_by(each => (each.1 - column).abs()) is some((note, _)) { return note }
  }
}

// Adds a row's bar lines and breaths around what `put_text` puts at each note's index and column.
// That returns whether this row has a breath after the note.
fn Sheet.fill_row(self, edit row: Row, line: Line, put_text: fn(edit Row, Size, Size) -> Bool) {
  if @song.melody.notes[line.start].position.number == 1 { row.put(@margin, bar_line, :guide) }

  var column = @margin + 1
  for index in line.start..line.end {
    room = @rooms[index]
    if put_text(edit row, index, column + 1) {
      row.put(column + room.text_width + breath_width, breath_sign, :breath)
    }

    column += room.width()
    if room.ends_bar { row.put(column - 1, bar_line, :guide) }
  }
}

fn Sheet.bar_numbers(self, line: Line) -> Row {
  var row = Row.new(), column = @margin
  for index in line.start..line.end {
    position = @song.melody.notes[index].position

    // The number of a bar may be wider than the bar, and then the next goes without.
    if (position.number == 1 or index == line.start) and column > row.width {
      row.put(column, "{position.bar}", :guide)
    }

    column += @rooms[index].width()
  }

  row
}

fn Sheet.pitches(self, line: Line) -> Row {
  var pitches = Row.new()
  @fill_row(edit pitches, line, (edit row, index, column) => {
    note = @song.melody.notes[index]
    row.put(column, pitch_text(note), if note.is_sung() { :pitch } else { :length })
    note.has_breath_after
  })

  pitches
}

fn Sheet.lengths(self, line: Line) -> Row {
  var lengths = Row.new()
  @fill_row(edit lengths, line, (edit row, index, column) => {
    row.put(column, @song.melody.notes[index].length, :length)
    false
  })

  lengths
}

// A held syllable is followed by an unbroken line, which runs under all of its notes.
fn Sheet.put_cell(self, edit row: Row, verse: Size, index: Size, column: Size) {
  cell = @cells[verse][index]
  note = @song.melody.sung_note_at(@song.melody.notes[index].position) else return
  if cell.is_hold() and row.width == column - 1 { row.put(column - 1, "_", :lyric) }

  room = @rooms[index]
  sign = cell.leftover_sign()
  goes_on = @cells[verse].get(index + 1) is some(next) and next.is_hold()
  width = if goes_on and not cell.has_breath() { room.inner_width() } else { room.text_width }
  text = if goes_on or cell.is_hold() {
    unicode.pad_end(cell.words(), width - sign.size, '_')
  } else {
    cell.words()
  }

  place = Place { verse, spot: @song.verses[verse].spot_of(note) }
  row.put(column, text, if cell.under is :unfilled { :unfilled } else { :lyric }, place)
  if not sign.is_empty() { row.put(row.width, sign, :leftover) }
}

fn Sheet.verse_row(self, line: Line, verse: Size) -> Row {
  var words = Row.new()
  words.put(0, "{verse + 1}.", :guide)
  @fill_row(edit words, line, (edit row, index, column) => {
    @put_cell(edit row, verse, index, column)
    @cells[verse][index].has_breath()
  })

  words
}

pub fn Sheet.rows_of(self, line: Line) -> List<Row> {
  claim result.size == @line_height()

  var rows: List<Row> = [@bar_numbers(line), @pitches(line), @lengths(line)]
  for verse in 0..@cells.size { rows.push(@verse_row(line, verse)) }
  rows
}

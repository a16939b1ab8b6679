// Lays a song out on a page. Each note has a column, and each line of music has these rows:
//
//         1            2
//        │ D4 G4   A4 │ Bb4 ✓ r │
//        │ 8  4    8  │ 4     4 │
//     1. │ ya lam- ma_│____     │
//
// A refrain's words have a row of their own, above the verses'.
part sheet_rules

import unicode
import ./lyric { Lyric }
import ./melody { Note }
import ./row { Kind, Piece, Row }
import ./song { Place, Song }
import ./verse { Verse }
import ./wrap { Column, Line, has_every_note, is_well_broken, width_of }

pub const unfilled_sign = "[]"
pub const breath_sign = "✓"
pub const refrain_label = "R."

// The build measures these, so the layout can't disagree with what's drawn.
type Sign { text: Text, width: Int }
  claim @width == unicode.display_width(@text)

fn Sign.new(take text: Text) -> Sign { Sign { width: unicode.display_width(text), text } }

const breath_tick = Sign.new(breath_sign)
const bar_line = Sign.new("│")
const hold_line = Sign.new("_")

const rows_above_words = 3

// What a verse has under one note or rest.
type Under = rest | unfilled | lyric(Lyric)

// Returns what goes under each note and rest.
fn line_up(notes: [Note], verse: Verse) -> List<Under> {
  proved require notes.count(note => note.pitch is not none) == verse.note_count
  claim result.size == notes.size
  claim every index, under in result { belongs_under(under, notes, index, verse) }
  claim result.count(under => under is :unfilled) == verse.unfilled_notes(with_refrains: true)

  var row = List<Under>(), sung = 0
  for note in notes {
    invariant row.count(under => under is :unfilled)
      == verse.unfilled_before(sung, with_refrains: true)

    if note.is_sung() {
      row.push(if verse.lyric_on(sung) is some(lyric) { :lyric(lyric) } else { :unfilled })
      sung += 1
    } else {
      row.push(:rest)
    }
  }

  row
}

fn words_of(under: Under) -> Text {
  match under {
    :rest => ""
    :unfilled => unfilled_sign
    :lyric(lyric) => lyric.typed()
  }
}

fn leftover_sign(count: Size) -> Text {
  if count == 0 { "" } else { "[+{count}]" }
}

fn measure(under: Under, leftover_count: Size) -> Int {
  sign = if leftover_count == 0 { 0 } else { unicode.display_width(leftover_sign(leftover_count)) }
  unicode.display_width(words_of(under)) + sign
}

// What one verse has under one note.
type Cell { under: Under, leftover_count: Size, width: Int }
  claim @width == measure(@under, @leftover_count)

fn Cell.new(take under: Under, leftover_count: Size) -> Cell {
  Cell { width: measure(under, leftover_count), under, leftover_count }
}

fn Cell.is_hold(self) -> Bool { @under is :lyric(lyric) and lyric.is_hold() }

fn Cell.has_breath(self) -> Bool { @under is :lyric(lyric) and lyric.has_breath_after }

fn cells_of(song: Song, verse: Size) -> List<Cell> {
  claim is_lined_up(result, song, verse)

  var cells = line_up(song.melody.notes, song.verses[verse].value).map(under => Cell.new(under, 0))
  for phrase in song.verses[verse].phrases {
    if phrase.leftovers().is_empty() { continue }
    last = song.melody.sung[phrase.end - 1]
    cells[last] = Cell.new(cells[last].under, phrase.leftovers().size)
  }

  cells
}

// A note's column has its text, and then any breath and bar line, each after a space.
type Room { text_width: Size, has_breath: Bool, ends_bar: Bool }

fn Room.width(self) -> Int {
  breath = if @has_breath { 1 + breath_tick.width } else { 0 }
  1 + @text_width + breath + (if @ends_bar { 1 + bar_line.width } else { 0 })
}

// Leaves out the first space and the bar line itself.
fn Room.inner_width(self) -> Int {
  @width() - 1 - (if @ends_bar { bar_line.width } else { 0 })
}

fn pitch_text(note: Note) -> Str { note.pitch else "r" }

fn room_for(note: Note, index: Size, cells: [List<Cell>]) -> Room {
  claim is_room_for(result, note, index, cells)

  var text_width = max(unicode.display_width(pitch_text(note)), unicode.display_width(note.length))
  for verse in cells { text_width = max(text_width, verse[index].width) }
  has_breath = note.has_breath_after or cells.any(verse => verse[index].has_breath())
  Room { text_width, has_breath, ends_bar: note.ends_bar }
}

// Whose row has the words for a note. A rest has none.
type Singer = nobody | refrain | verses

fn singers_of(song: Song) -> List<Singer> {
  claim are_singers(result, song)

  var singers = List<Singer>(), sung = 0
  for note in song.melody.notes {
    if note.is_sung() {
      singers.push(if song.refrains().on(sung) is none { :verses } else { :refrain })
      sung += 1
    } else {
      singers.push(:nobody)
    }
  }

  singers
}

pub type Sheet {
  song: Song,
  cells: List<List<Cell>>,  // by verse, and then by note
  singers: List<Singer>,
  rooms: List<Room>,
  columns: List<Column>,
  labels: List<Text>,  // the verses' numbers
  margin: Size,
  page_width: Size,
  pub readonly lines: List<Line>,
}
  claim @cells.size == @song.verses.size and @labels.size == @song.verses.size
  claim @rooms.size == @song.melody.notes.size
  claim every index, room in @rooms { is_room_for(room, @song.melody.notes[index], index, @cells) }
  claim every label in @labels { unicode.display_width(label) < @margin }
  claim unicode.display_width(refrain_label) < @margin and are_singers(@singers, @song)
  claim every verse, cells in @cells { is_lined_up(cells, @song, verse) }

  // The lines are broken by the room that each note is given when it's drawn.
  claim @columns.size == @rooms.size and every index, column in @columns {
    column.width == @rooms[index].width() and column.ends_bar == @song.melody.notes[index].ends_bar
  }

  claim has_every_note(@lines, @song.melody.notes.size)
  claim every line in @lines {
    is_well_broken(@columns, line, max(@page_width - @margin - bar_line.width, 0))
  }

pub fn Sheet.new(song: Song, page_width: Size) -> Sheet {
  claim result.song == song and result.page_width == page_width

  cells = List.filled_by(song.verses.size, verse => cells_of(song, verse))
  notes = song.melody.notes
  rooms = List.filled_by(notes.size, index => room_for(notes[index], index, cells))
  labels = List<Text>.filled_by(song.verses.size, verse => "{verse + 1}.")
  var margin = unicode.display_width(refrain_label) + 1
  for label in labels { margin = max(margin, unicode.display_width(label) + 1) }

  // A line starts with the margin and a bar line.
  columns = rooms.map(each => Column { width: each.width(), ends_bar: each.ends_bar })
  lines = wrap.at_bar_lines(columns, max(page_width - margin - bar_line.width, 0))
  Sheet {
    song,
    cells,
    singers: singers_of(song),
    rooms,
    columns,
    labels,
    margin,
    page_width,
    lines,
  }
}

fn Sheet.refrain_rows(self, line: Line) -> Size {
  if @singers[line.start..line.end].has(:refrain) { 1 } else { 0 }
}

// A line of rests has them too.
fn Sheet.verse_rows(self, line: Line) -> Size {
  singers = @singers[line.start..line.end]
  if singers.has(:verses) or not singers.has(:refrain) { @cells.size } else { 0 }
}

pub fn Sheet.height_of(self, line: Line) -> Size {
  rows_above_words + @refrain_rows(line) + @verse_rows(line)
}

// Returns which of a line's rows has a place that's on it.
pub fn Sheet.row_with(self, line: Line, place: Place) -> Size {
  if @song.refrain_at(place) is not none { return rows_above_words }
  rows_above_words + @refrain_rows(line) + place.verse
}

pub fn Sheet.line_of(self, sung_note: Size) -> Size {
  @lines.partition_point(line => line.end <= @song.melody.sung[sung_note])
}

// Returns each of a line's sung notes, with how far along the line it is.
fn Sheet.sung_notes_on(self, line: Line) -> List<(Size, Size)> {
  var notes = List<(Size, Size)>(), column = 0
  for index in line.start..line.end {
    position = @song.melody.notes[index].position
    if @song.melody.sung_note_at(position) is some(note) { notes.push((note, column)) }
    column += @rooms[index].width()
  }

  notes
}

pub table Direction | step: Int {
  up                | -1
  down              | 1
}

// Returns the nearest sung note on the line above or below, passing over lines of rests.
pub fn Sheet.note_beyond(self, sung_note: Size, direction: Direction) -> Size? {
  var line: Int = @line_of(sung_note)
  (_, column) = @sung_notes_on(@lines[line]).first_where(each => each.0 == sung_note)
    else panic("a note isn't on its line")
  loop {
    line += direction.step
    notes = @sung_notes_on(try @lines.get(line))
    if notes.min_by(each => (each.1 - column).abs()) is some((note, _)) { return note }
  }
}

fn guide(column: Size, take text: Text) -> Piece { Piece { column, text, kind: :guide } }

fn Sheet.bar_numbers(self, line: Line) -> Row {
  claim line.end == line.start + 1 or result.width <= @page_width

  var row = Row.new(), column = @margin
  for index in line.start..line.end {
    position = @song.melody.notes[index].position

    // A number may be wider than its bar. It's left out if it would touch the one before, or stick
    // out of a line that otherwise fits.
    if (position.number == 1 or index == line.start) and column > row.width {
      number = guide(column, "{position.bar}")
      if number.end() <= @page_width or line.end == line.start + 1 { row.put(number) }
    }

    column += @rooms[index].width()
  }

  row
}

// A row that has something for each note.
type Track = pitches | lengths | refrain | verse(Size)

// A held syllable is followed by an unbroken line, which runs under all of its notes.
fn put_cell(edit row: Row, cell: Cell, room: Room, column: Size, place: Place, goes_on: Bool) {
  proved require row.width < column and cell.width <= room.text_width
  claim row.width <= column + if cell.has_breath() { room.text_width } else { room.inner_width() }
  claim any piece in row.pieces {
    piece.column == column
      and piece.place == place
      and piece.text == words_of(cell.under)
      and only_gains(row, old row, piece)
  }

  if cell.is_hold() and row.width == column - hold_line.width {
    row.put(Piece { column: row.width, text: hold_line.text, kind: :lyric })
  }

  width = if goes_on and not cell.has_breath() { room.inner_width() } else { room.text_width }
  row.put(Piece {
    column,
    text: words_of(cell.under),
    kind: if cell.under is :unfilled { :unfilled } else { :lyric },
    place,
    line_width: if goes_on or cell.is_hold() { width - cell.width } else { 0 },
  })

  if cell.leftover_count > 0 {
    row.put(Piece { column: row.width, text: leftover_sign(cell.leftover_count), kind: :leftover })
  }
}

// Adds what a verse sings on one note. Returns whether it has a breath after that.
fn Sheet.put_words(self, edit row: Row, verse: Size, index: Size, column: Size) -> Bool {
  proved require row.width < column and index < @rooms.size

  sung_note =
    @song.melody.sung_note_at(@song.melody.notes[index].position) else panic("a rest has no words")
  place = Place { verse, spot: @song.verses[verse].spot_of(sung_note) }
  goes_on = @cells[verse].get(index + 1) is some(next) and next.is_hold()
  put_cell(edit row, @cells[verse][index], @rooms[index], column, place, goes_on)
  @cells[verse][index].has_breath()
}

// Adds what a row has for one note. Returns whether it has a breath after that.
fn Sheet.put_note(self, edit row: Row, track: Track, index: Size, column: Size) -> Bool {
  proved require row.width < column and index < @rooms.size
  spec space = @rooms[index]
  claim row.width <= column + if result { space.text_width } else { space.inner_width() }
  claim space.has_breath or not result
  claim if is_blank_under(track, @song, index) {
    row == old row
  } else {
    any piece in row.pieces {
      piece.column == column
        and @is_for_note(piece, track, index)
        and only_gains(row, old row, piece)
    }
  }

  note = @song.melody.notes[index]
  match track {
    :pitches => {
      kind: Kind = if note.is_sung() { :pitch } else { :length }
      row.put(Piece { column, text: pitch_text(note), kind })
      note.has_breath_after
    }
    :lengths => {
      row.put(Piece { column, text: note.length, kind: :length })
      false
    }
    :refrain => @singers[index] is :refrain and @put_words(edit row, 0, index, column)
    :verse(verse) => @singers[index] is :verses and @put_words(edit row, verse, index, column)
  }
}

// Adds any breath and bar line to the room that starts at `left`.
fn end_room(edit row: Row, room: Room, left: Size, has_breath: Bool) {
  proved require row.width
    <= left + 1 + if has_breath { room.text_width } else { room.inner_width() }
  proved require room.has_breath or not has_breath
  claim row.width <= left + room.width() and only_gains(row, old row, none)

  if has_breath {
    row.put(Piece { column: left + room.text_width + 2, text: breath_tick.text, kind: :breath })
  }

  if room.ends_bar {
    row.put(guide(left + room.width() - bar_line.width, bar_line.text))
  }
}

fn Sheet.row_of(self, line: Line, track: Track) -> Row {
  proved require line.start < line.end <= @rooms.size
  claim @is_drawn(result, track, line, line.end)
  claim if @lines.has(line) and line.end > line.start + 1 { result.width <= @page_width }

  var row = Row.new()
  if track is :refrain { row.put(guide(0, refrain_label)) }
  if track is :verse(verse) { row.put(guide(0, @labels[verse])) }
  if @song.melody.notes[line.start].position.number == 1 { row.put(guide(@margin, bar_line.text)) }

  var left = @margin + bar_line.width
  for index in line.start..line.end {
    invariant row.width <= left and left + 1 == @column_of(line, index)
    invariant @is_drawn(row, track, line, index)

    has_breath = @put_note(edit row, track, index, left + 1)
    end_room(edit row, @rooms[index], left, has_breath)
    left += @rooms[index].width()
  }

  row
}

pub fn Sheet.rows_of(self, line: Line) -> List<Row> {
  proved require @lines.has(line)
  spec has_refrain = any index in line.start..line.end { singer_of(@song, index) is :refrain }
  spec has_verses = not has_refrain
    or any index in line.start..line.end { singer_of(@song, index) is :verses }
  spec first_verse = rows_above_words + if has_refrain { 1 } else { 0 }
  claim result.size == @height_of(line)
  claim result.size == first_verse + if has_verses { @song.verses.size } else { 0 }

  // Each note's length, and its lyric in the refrain or in every verse, start in the same column as
  // its name.
  claim @is_drawn(result[1], :pitches, line, line.end)
  claim @is_drawn(result[2], :lengths, line, line.end)
  claim not has_refrain or @is_drawn(result[rows_above_words], :refrain, line, line.end)
  claim not has_verses or every verse in 0..@song.verses.size {
    @is_drawn(result[first_verse + verse], :verse(verse), line, line.end)
  }

  // What's drawn fits the page, unless it's a single note.
  claim line.end == line.start + 1 or every row in result { row.width <= @page_width }

  var rows: List<Row> = [@bar_numbers(line), @row_of(line, :pitches), @row_of(line, :lengths)]
  if @refrain_rows(line) > 0 { rows.push(@row_of(line, :refrain)) }
  for verse in 0..@verse_rows(line) { rows.push(@row_of(line, :verse(verse))) }

  rows
}

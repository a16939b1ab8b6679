// Draws generated songs on screens of any size, and reads them by their columns.
import ./command { Command }
import ./melody
import ./printout
import ./samples { Model, Sample, Word, between, columns_of }
import ./song { Song }

type Columns = Int where 1 <= it <= 90
type Rows = Int where 1 <= it <= 24
type SmallSample = Sample where it.later.size <= 10

type Canvas { editor: Editor, scroll: Scroll = Scroll {}, size: (Int, Int) }

fn Canvas.new(model: Model, size: (Int, Int)) -> Canvas {
  Canvas { editor: Editor.new(Song.new(melody.parse(model.tune), model.words)), size }
}

fn Canvas.drawn(edit self) -> Frame {
  var frame = Frame.new(@size)
  draw(edit frame, @editor, edit @scroll)
  frame
}

// Returns the part of a row that fits. A wide letter that's cut in half can't be shown.
fn cropped(row: Str, width: Int) -> Text {
  columns = columns_of(row)
  between(columns, 0, if columns.get(width) == "" { width - 1 } else { width }).trim_end()
}

fn unpinned(row: Str) -> Text { row.replace(pin_sign, " ").trim_end() }

// Returns the rows of the printed music, with a blank one between its lines.
fn printed_music(song: Song, width: Size) -> List<Text> {
  blocks = printout.text(song, width).split_text("\n\n").list()
  music = blocks.filter(block => not block.starts_with("Left") and not block.starts_with("✓"))
  music.join("\n\n").lines().map(row => cropped(row, width))
}

// A place that the cursor visits. `note` is its own, or the one that it's left over after.
data Visit { word: Word, note: Size, is_leftover: Bool }

fn visits_of(model: Model, verse: Size) -> List<Visit> {
  var visits = List<Visit>()
  for note in 0..model.notes.size {
    slot = model.slot(verse, note)
    if slot.word.text != "" {
      visits.push(Visit { word: slot.word, note, is_leftover: false })
    }

    for word in slot.leftovers { visits.push(Visit { word, note, is_leftover: true }) }
  }

  visits
}

fn expect_at(row: Str, column: Int, text: Str, width: Int) {
  expect between(columns_of(row), column, width).starts_with(cropped(text, width - column))
}

fn Canvas.expect_visit(edit self, model: Model, verse: Size, visit: Visit) {
  frame = @drawn()
  (width, height) = @size
  (column, row) = frame.cursor else panic("the cursor can't be seen in {frame.text()}")
  expect 0 <= column < width and 0 <= row < height
  rows = frame.text().split('\n').list()
  expect_at(rows[row], column, visit.word.text, width)

  // The leftovers have a rule above them, and at most half of the screen.
  rule = rows.find_where(each => each.starts_with("─"))
  if height >= 4 {
    has_leftovers = model.rows().any(slots => slots.any(slot => not slot.leftovers.is_empty()))
    expect (rule is not none) == has_leftovers
    expect (rule else height) >= height - height / 2
    expect (row > (rule else height)) == visit.is_leftover
  }

  if rule is some(at) and width >= 40 {
    hidden = tray.rows(@editor.song, width).size - (height - at - 1)
    expect rows[at].starts_with(if hidden == 0 { "───" } else { "── {hidden} more row" })
  }

  if visit.is_leftover { return }
  if column > 0 {
    has_pin_sign = between(columns_of(rows[row]), column - 1, column) == pin_sign
    expect has_pin_sign == model.slot(verse, visit.note).is_pinned
  }

  // If the whole line of music fits, the note is in sight, straight above its syllable.
  sheet = Sheet.new(@editor.song, width)
  line = sheet.lines.first_where(each => each.end > visit.note) else panic("it's on no line")
  notes = model.notes[line.start..line.end]
  refrain_rows = if notes.any(note => note.is_shared) { 1 } else { 0 }
  has_verses = notes.any(note => note.pitch != "r" and not note.is_shared)
  if (rule else height) >= 3 + refrain_rows + (if has_verses { model.verses.size } else { 0 }) {
    first = if model.notes[visit.note].is_shared { row } else { row - verse - refrain_rows }
    expect_at(rows[first - 2], column, model.notes[visit.note].pitch, width)
    expect_at(rows[first - 1], column, model.notes[visit.note].length, width)
  }
}

test "the right arrow shows each syllable beneath its note, and each leftover" (
  sample: SmallSample,
  columns: Columns,
  rows: Rows,
  choice: u8,
) {
  model = sample.model()
  verse = Int(choice) % model.verses.size
  var canvas = Canvas.new(model, (columns, rows))

  // Only a verse's own notes have another verse below them.
  while canvas.editor.refrain() is not none { canvas.editor.apply(:right) }
  for _ in 0..verse { canvas.editor.apply(:step(:down, columns)) }
  canvas.editor.apply(:verse_start)

  visits = visits_of(model, verse)
  for at, visit in visits {
    if at > 0 { canvas.editor.apply(:right) }
    canvas.expect_visit(model, verse, visit)
  }

  // The screen scrolls back as well.
  for visit in reverse visits {
    canvas.expect_visit(model, verse, visit)
    canvas.editor.apply(:left)
  }
}

test "a tall screen shows all that's printed, and each pin" (sample: SmallSample, extra: Columns) {
  model = sample.model()
  width = 8 + extra  // The first note is in sight, so nothing moves sideways.
  var canvas = Canvas.new(model, (width, 1))
  music = printed_music(canvas.editor.song, width)
  leftovers = tray.rows(canvas.editor.song, width).map(row => cropped(row.plain_text(), width))
  canvas.size = (width, 2 * (music.size + leftovers.size + 1))

  screen = canvas.drawn()
  rows = screen.text().split('\n').map(row => unpinned(row))
  expect rows[..music.size] == music
  expect rows.last_items(leftovers.size) == leftovers
  expect not screen.text().contains("more row")
  pin_count = model.rows().sum(slots => slots.count(slot => slot.is_pinned))
  expect screen.text().count(pin_sign) == pin_count
}

test "on a screen of one or two rows, the leftovers don't hide the cursor" {
  song = Song.new(melody.parse("C:4"), "[verse] ya leil")
  var canvas = Canvas { editor: Editor.new(song), size: (40, each(1, 2)) }
  expect canvas.drawn().text().starts_with("1. │ ya[+1] │")
  canvas.editor.apply(:right)
  expect canvas.drawn().text().contains("after 1.1: leil")
}

test "the count of hidden leftovers stays put while a long one is typed" {
  song = Song.new(melody.parse("C:4"), "[verse] ya {"lalala ".repeat(30)}")
  var canvas = Canvas { editor: Editor.new(song), size: (40, 6) }
  canvas.editor.apply(:verse_end)
  canvas.editor.apply(:paste("{"a".repeat(60)}z"))
  expect canvas.drawn().text().contains("\n── 6 more rows of leftovers")
  expect canvas.drawn().text().ends_with("aaz")
}

test "on a narrow screen, a heading doesn't push its leftovers out of sight" {
  song = Song.new(melody.parse("C:4"), "[verse] ya leil")
  var canvas = Canvas { editor: Editor.new(song), size: (12, 6) }
  expect canvas.drawn().text().ends_with("\nLeft over in\n    leil")
}

test "the words that are being marked stand out, in the cursor's verse alone" {
  song = Song.new(melody.parse("C:4 D E F"), "[verse] a b c d [verse] e f g h")
  var canvas = Canvas { editor: Editor.new(song), size: (40, 6) }
  for command in [Command.right, :right, :refrain, :step(:down, 40), :left] {
    canvas.editor.apply(command)
  }

  runs = canvas.drawn().runs().flat_map(row => row.filter(run => run.style.underline))
  expect runs.map(run => run.text) == ["f", "g"]
}

// Reads the printed sheet as a singer would, and compares it with a plain model of the spec.
import ./melody
import ./samples { Model, Sample, Slot, between, columns_of }

type Width = Int where 1 <= it <= 90

fn columns_with(row: [Text], sign: Str) -> List<Int> {
  List.filled_by(row.size, column => column).filter(column => row[column] == sign)
}

// Returns where each note's name starts.
fn note_columns(pitches: [Text]) -> List<Int> {
  columns_with(pitches, " ")
    .map(space => space + 1)
    .filter(column => pitches.get(column) is some(next) and next is not " " | "│" | "✓")
}

// Leaves out the spaces and the bar lines.
fn squeezed(text: Str) -> Text { text.replace(" ", "").replace("│", "") }

fn breath(has_breath: Bool) -> Str {
  if has_breath { "✓" } else { "" }
}

// `seen` is a verse's row from one note's column up to the next's.
fn expect_slot(seen: Str, slot: Slot, is_held_on: Bool, is_last_on_line: Bool) {
  rest = seen.strip_prefix(slot.word.text) else panic("{slot.word.text} isn't at {seen}")
  sign = if slot.leftovers.is_empty() { "" } else { "[+{slot.leftovers.size}]" }
  expect squeezed(rest).replace("_", "") == "{sign}{breath(slot.word.has_breath)}"

  // Only a held syllable has a line, and only a breath breaks it.
  if slot.word.text == "" or (slot.word.text != "_" and not is_held_on) {
    expect not rest.trim_suffix("_").contains("_")
    expect is_held_on or not rest.contains("_")
  } else if is_held_on and not slot.word.has_breath {
    expect not rest.contains(" ") and (is_last_on_line or rest.ends_with("_"))
  }
}

// Checks one line of music, whose first note is the model's `first`. Returns how many it has.
fn expect_line(block: Str, model: Model, first: Size, width: Width) -> Size {
  rows = block.lines().map(columns_of)
  starts = note_columns(rows[1])
  notes = model.notes[first..first + starts.size]
  var tracks = List<(Text, List<Slot>)>()
  if notes.any(note => note.is_shared) { tracks.push(("R.", model.refrains)) }
  if tracks.is_empty() or notes.any(note => note.pitch != "r" and not note.is_shared) {
    for verse, slots in model.verses { tracks.push(("{verse + 1}.", slots)) }
  }

  labels = rows[3..].map(row => squeezed(between(row, 0, starts[0] - 1)))
  expect labels == tracks.map(track => track.0)

  for at, note in notes {
    (start, end) = (starts[at], starts.get(at + 1) else 1000)
    expect squeezed(between(rows[1], start, end)) == "{note.pitch}{breath(note.has_breath)}"
    expect between(rows[1], start, end).contains("│") == note.ends_bar
    expect between(rows[2], start, end).starts_with(note.length)
    expect squeezed(between(rows[2], start, end)) == note.length
    if note.number == 1 or at == 0 {
      expect between(rows[0], start - 2, 1000).cut(' ').0 == "{note.bar}"
      expect (rows[1][start - 2] == "│") == (note.number == 1)
    }

    for track, (_, slots) in tracks {
      is_held_on = slots.get(first + at + 1)?.word.text == "_"
      seen = between(rows[3 + track], start, end)
      expect_slot(seen, slots[first + at], is_held_on, at + 1 == notes.size)
    }
  }

  expect rows[2..].all(row => columns_with(row, "│") == columns_with(rows[1], "│"))

  // A line is too long only if it's one note, and ends inside a bar only if that's its one bar.
  expect rows.all(row => row.size <= width) or notes.size == 1
  expect notes[notes.size - 1].ends_bar or not notes.any(note => note.ends_bar)
  notes.size
}

fn expected_leftovers(model: Model) -> List<Text> {
  var words = List<Text>()
  for row, slots in model.rows() {
    owner: Text = if row == 0 { "the refrain" } else { "verse {row}" }
    for index, slot in slots {
      if slot.leftovers.is_empty() { continue }
      note = model.notes[index]
      heading = "Left over in {owner} after {note.bar}.{note.number}:"
      for word in heading.words() { words.push(word) }
      for word in slot.leftovers {
        words.push(word.text)
        if word.has_breath { words.push("✓") }
      }
    }
  }

  words
}

fn expect_sheet(model: Model, width: Width) {
  song = Song.new(melody.parse(model.tune), model.words)
  var note_count = 0, leftovers = List<Text>()
  for block in text(song, width).split_text("\n\n") {
    if block.starts_with("Left") {
      for word in block.words() { leftovers.push(word) }

      // A row of leftovers is too long only if it's just one word of a heading, or just one lyric.
      for row in block.lines() {
        is_single = row.replace("✓", "").words().count() == 1
        expect columns_of(row).size <= width or is_single
      }
    } else if block.starts_with("✓ breathe") {
      expect block.contains("R. all verses") == model.notes.any(note => note.is_shared)
    } else {
      note_count += expect_line(block, model, note_count, width)
    }
  }

  expect note_count == model.notes.size
  expect leftovers == expected_leftovers(model)
}

test "every lyric is under its own note or listed as left over" (sample: Sample, width: Width) {
  expect_sheet(sample.model(), width)
}

test "the tenth verse widens the margin of every row" {
  song = Song.new(melody.parse("C:4 D"), "[verse] la ".repeat(10))
  expect text(song, 80).starts_with("    1\n    │ C  D  │\n    │ 4  4  │\n1.  │ la [] │\n")
  expect text(song, 80).contains("\n9.  │ la [] │\n10. │ la [] │\n")
}

test "wide letters and combining marks don't put later syllables out of line" {
  song = Song.new(melody.parse("C:4 D E"), "[verse] 夜 h\u{323}a li")
  expect text(song, 80).contains("   │ C  D  E  │\n   │ 4  4  4  │\n1. │ 夜 h\u{323}a li │\n")
}

test "a long title, a heading of leftovers and the legend are broken to fit the page" {
  tune = melody.parse("title: Lamma Bada Yatathanna, a muwashshah in Nahawand\nC:4 D")
  page = text(Song.new(tune, "[verse] a b c"), 30)
  expect page.starts_with("Lamma Bada Yatathanna, a\nmuwashshah in Nahawand\n\n")
  expect page.ends_with(
    "\n\nLeft over in verse 1 after\n1.2: c\n\n✓ breathe   __ hold   r rest\n[] unfilled\n"
  )
  expect page.lines().all(line => columns_of(line).size <= 30)
}

// Checks that the lines are `whole`, broken at its spaces, with as much on each as fits.
fn expect_broken(block: Str, whole: Str, width: Width) {
  var rest = whole
  for line in block.lines() {
    rest = rest.trim_start().strip_prefix(line) else panic("{line} isn't next in {whole}")
    expect not line.is_empty() and not line.ends_with(" ")
    expect columns_of(line).size <= width or not line.contains(" ")
    if rest.is_empty() { continue }

    gap = rest.size - rest.trim_start().size
    expect gap > 0 and columns_of(line + rest[..gap] + rest[gap..].cut(' ').0).size > width
  }

  expect rest.is_empty()
}

const title_parts: [Str] = [
  "a",
  "Bada",
  "ḥa",
  "h\u{323}a",
  "夜空の",
  "Yatathanna,",
  "\u{a0}",
  " ",
  " ",
  " ",
]

// Glues each of the legend's signs to its word, so that they're one piece.
fn glued(legend_text: Str) -> Text {
  legend_text.replace("✓ ", "✓~").replace("__ ", "__~").replace("r r", "r~r").replace("[] ", "[]~")
}

test "at any width, the title, a heading and the legend have as much on each line as fits" (
  choices: List<u8>,
) {
  title = "A{choices.map(each => "{title_parts[each % title_parts.size]}").join("")}z"
  song = Song.new(melody.parse("title: {title}\nC:4"), "[verse] a b")
  for width in 1..=50 {
    [top, _, leftovers, bottom] =
      text(song, width).split_text("\n\n").list() else panic("the page doesn't have four parts")
    expect_broken(top, title, width)
    expect_broken("{leftovers.cut(':').0}:", "Left over in verse 1 after 1.1:", width)
    expect_broken(glued(bottom), "✓~breathe   __~hold   r~rest   []~unfilled", width)
  }
}

test "a refrain's leftovers are listed first, and the legend explains its row" {
  words = "[refrain 1.2 1.2] a b / [verse] c d [verse] e"
  expect text(Song.new(melody.parse("C:4 D"), words), 80).ends_with("""
    R. │       a[+1] │
    1. │ c[+1]       │
    2. │ e           │

    Left over in the refrain after 1.2: b ✓
    Left over in verse 1 after 1.1: d

    ✓ breathe   __ hold   r rest   [] unfilled   R. all verses\n
    """)
}

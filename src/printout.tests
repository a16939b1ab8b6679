// Reads the printed sheet as a singer would, and compares it with a plain model of the spec.
import ./melody

type Letters = Int where 1 <= it <= 9
type Holds = Int where 0 <= it <= 2
type Width = Int where 1 <= it <= 90

// What a verse has at one note: whether it's pinned, and words that are added to the latest phrase.
type Entry { is_pinned: Bool, has_words: Bool, letters: Letters, holds: Holds }
type Beat { is_rest: Bool, ends_bar: Bool, entries: [Entry; 2] }

type Model { text: Text = "[verse]", under: List<Text> = [], leftovers: List<Text> = [] }

fn model_verse(beats: [Beat], verse: Size) -> Model {
  var model = Model {}, phrases: List<List<Text>> = [[]], phrase_of_beat = List<Size>()
  var bar = 1, number = 1
  for index, beat in beats {
    entry = beat.entries[verse]
    if entry.is_pinned and not beat.is_rest and index > 0 {
      model.text.add(" [{bar}.{number}]")
      phrases.push([])
    }

    if entry.has_words {
      words = ["{"ḥ".repeat(entry.letters)}{index}"] + List<Text>.filled(entry.holds, "_")
      model.text.add(" {words.join(" ")}")
      phrases[phrases.size - 1].extend(words)
    }

    phrase_of_beat.push(phrases.size - 1)
    (bar, number) = if beat.ends_bar { (bar + 1, 1) } else { (bar, number + 1) }
  }

  for index, beat in beats {
    edit waiting = phrases[phrase_of_beat[index]]
    model.under.push(
      if beat.is_rest { "" } else if waiting.is_empty() { "[]" } else { waiting.remove(0) }
    )
  }

  model.leftovers = phrases.flat_map(phrase => phrase)
  model
}

// Returns the syllable, hold or unfilled sign that starts at a column.
fn read_at(row: Str, column: Size) -> Text {
  chars = row.char_list()
  rest = chars[min(column, chars.size)..].map(char => "{char}").join("")
  for sign in ["[]", "_"] {
    if rest.starts_with(sign) { return sign }
  }

  rest.split_in(ascii_set(" _[")).first() else ""
}

test "every lyric is under its own note or listed as left over" (
  later: List<Beat>,
  first: Beat,
  width: Width,
) {
  beats = [Beat { ..first, is_rest: false }] + later
  tune = beats.map(
    beat => "{if beat.is_rest { "r" } else { "C" }}:4 {if beat.ends_bar { "|" } else { "" }}"
  )
  models = [model_verse(beats, 0), model_verse(beats, 1)]
  song = Song.new(melody.parse(tune.join(" ")), "{models[0].text} {models[1].text}")

  var under: [List<Text>; 2] = [[], []], leftovers = List<Text>(), notes = ""
  for block in text(song, width).split_text("\n\n") {
    rows = block.lines()
    if block.starts_with("Left over") {
      for row in rows {
        listed = if row.starts_with("Left over") { row.cut(':').1 else "" } else { row }
        for word in listed.words() { leftovers.push(word) }
      }
    } else if rows.size == 5 {
      for column, char in rows[1].char_list() {
        if char is not 'C' | 'r' { continue }
        notes.push_char(char)
        for verse in 0..2 { under[verse].push(read_at(rows[3 + verse], column)) }
      }

      // A line is too long only if it's one note, and ends inside a bar only if that's its one bar.
      expect rows.last_items(4).all(row => row.char_count() <= width) or rows[2].count("4") == 1
      expect rows[2].ends_with("│") or not rows[2].trim_prefix("   │").contains("│")
    }
  }

  expect notes == beats.map(beat => if beat.is_rest { "r" } else { "C" }).join("")
  expect under[0] == models[0].under and under[1] == models[1].under
  expect leftovers == models[0].leftovers + models[1].leftovers
}

test "wide letters and combining marks don't put later syllables out of line" {
  song = Song.new(melody.parse("C:4 D E"), "[verse] 夜 h\u{323}a li")
  expect text(song, 80).contains("   │ C  D  E  │\n   │ 4  4  4  │\n1. │ 夜 h\u{323}a li │\n")
}

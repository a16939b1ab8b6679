// Lists the lyrics that have no note, in a group for each phrase that has too many.
import unicode
import ./melody
import ./row { Piece, Row }
import ./sheet
import ./song { Place, Song }
import ./verse { Spot }

const indent = 4

// Adds a piece to the last row, or to a new one if it doesn't fit.
fn add(edit rows: List<Row>, text: Str, place: Place, page_width: Size) {
  var column = rows[rows.size - 1].width + 1
  if column + unicode.display_width(text) > page_width {
    rows.push(Row.new())
    column = indent
  }

  rows[rows.size - 1].put(Piece { column, text, kind: :leftover, place })
}

pub fn rows(song: Song, page_width: Size) -> List<Row> {
  var rows = List<Row>()
  for verse_index, verse in song.verses {
    for index, phrase in verse.phrases {
      leftovers = phrase.leftovers()
      if leftovers.is_empty() { continue }

      var heading = Row.new()
      last_note = song.melody.position_of(phrase.end - 1)
      text = "Left over in verse {verse_index + 1} after {last_note}:"
      heading.put(Piece { column: 0, text, kind: :guide })
      rows.push(heading)
      for at, lyric in leftovers {
        spot = Spot { phrase: index, offset: phrase.note_count() + at }
        breath = if lyric.has_breath_after { " {sheet.breath_sign}" } else { "" }
        add(edit rows, "{lyric.typed()}{breath}", Place { verse: verse_index, spot }, page_width)
      }
    }
  }

  rows
}

test "every leftover is listed, wrapped to the page" {
  song = Song.new(melody.parse("C:4 D | E"), "[verse] a b ha-bi-bi _ / [2.1] c [verse] d e f g")
  expect rows(song, 38).map(row => row.plain_text()) == [
    "Left over in verse 1 after 1.2: ha-",
    "    bi- bi _ ✓",
    "Left over in verse 2 after 2.1: g",
  ]
}

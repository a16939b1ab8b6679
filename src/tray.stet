// Lists the lyrics that have no note, in a group for each phrase that has too many.
import unicode
import ./lyric { Lyric }
import ./row { Piece, Row }
import ./sheet
import ./song { Place, Song }
import ./verse { Phrase, Spot, Verse }

const indent = 4

spec fn has_piece(rows: [Row], place: Place, lyric: Lyric) -> Bool {
  any row in rows {
    any piece in row.pieces {
      piece.place == place and piece.text.starts_with(lyric.spelled())
    }
  }
}

spec fn keeps_pieces(rows: [Row], before: [Row]) -> Bool {
  every place: Place {
    every lyric: Lyric {
      if has_piece(before, place, lyric) { has_piece(rows, place, lyric) }
    }
  }
}

// Says that the rows have each of a phrase's lyrics that comes before `end` and has no note.
spec fn lists_leftovers(rows: [Row], verse: Size, index: Size, phrase: Phrase, end: Int) -> Bool {
  every offset, lyric in phrase.lyrics {
    if phrase.end - phrase.start <= offset < end {
      has_piece(rows, Place { verse, spot: Spot { phrase: index, offset } }, lyric)
    }
  }
}

// This is about the verse's refrains if `is_shared`, and otherwise about its own words.
spec fn lists_verse(rows: [Row], index: Size, verse: Verse, is_shared: Bool, end: Int) -> Bool {
  every at, phrase in verse.phrases {
    at >= end
      or (verse.refrains.on(phrase.start) is not none) != is_shared
      or lists_leftovers(rows, index, at, phrase.value, phrase.lyrics.size)
  }
}

// Adds a lyric to the last row, or to a new one if it doesn't fit.
fn add(edit rows: List<Row>, lyric: Lyric, place: Place, page_width: Size) {
  claim has_piece(rows, place, lyric) and keeps_pieces(rows, old rows)

  text = if lyric.has_breath_after { "{lyric.typed()} {sheet.breath_sign}" } else { lyric.typed() }
  var column = rows[rows.size - 1].width + 1
  if column + unicode.display_width(text) > page_width {
    rows.push(Row.new())
    column = indent
  }

  rows[rows.size - 1].put(Piece { column, text, kind: :leftover, place })
}

fn add_group(
  edit rows: List<Row>,
  song: Song,
  verse: Size,
  index: Size,
  page_width: Size,
  wraps_heading: Bool,
) {
  require verse < song.verses.size and index < song.verses[verse].phrases.size
  spec listed = song.verses[verse].phrases[index]
  claim lists_leftovers(rows, verse, index, listed, listed.lyrics.size)
  claim keeps_pieces(rows, old rows)

  phrase = song.verses[verse].phrases[index]
  if phrase.leftovers().is_empty() { return }

  owner: Text = if song.verses[verse].refrain_of(index) is none {
    "verse {verse + 1}"
  } else {
    "the refrain"
  }

  heading = "Left over in {owner} after {song.melody.position_of(phrase.end - 1)}:"
  words: List<Str> = if wraps_heading { heading.split(' ').list() } else { [heading] }
  rows.append(row.wrapped(words, 1, page_width))
  for offset in phrase.note_count()..phrase.lyrics.size {
    place = Place { verse, spot: Spot { phrase: index, offset } }
    add(edit rows, phrase.lyrics[offset], place, page_width)
  }
}

// Adds the leftovers of a verse's refrains, or else its own.
fn add_groups(
  edit rows: List<Row>,
  song: Song,
  index: Size,
  is_shared: Bool,
  page_width: Size,
  wraps_headings: Bool,
) {
  require index < song.verses.size
  spec listed = song.verses[index].value
  claim lists_verse(rows, index, listed, is_shared, listed.phrases.size)
  claim keeps_pieces(rows, old rows)

  verse = song.verses[index]
  for phrase in 0..verse.phrases.size {
    invariant lists_verse(rows, index, listed, is_shared, phrase)

    if (verse.refrain_of(phrase) is not none) == is_shared {
      add_group(edit rows, song, index, phrase, page_width, wraps_headings)
    }
  }
}

// The editor has few rows for these, so it keeps each heading on one.
pub fn rows(song: Song, page_width: Size, wraps_headings: Bool = false) -> List<Row> {
  // Every lyric that has no note is listed, with the place where the cursor can edit it. The first
  // verse stands for all of them in the refrains.
  claim lists_verse(result, 0, song.verses[0].value, true, song.verses[0].phrases.size)
  claim every index, verse in song.verses {
    lists_verse(result, index, verse.value, false, verse.phrases.size)
  }

  var rows = List<Row>()
  add_groups(edit rows, song, 0, is_shared: true, page_width, wraps_headings)
  for index in 0..song.verses.size {
    add_groups(edit rows, song, index, is_shared: false, page_width, wraps_headings)
  }

  rows
}

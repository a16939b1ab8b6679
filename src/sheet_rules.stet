// The terms that the sheet's claims use.
part of sheet

spec fn belongs_under(under: Under, notes: [Note], index: Int, verse: Verse) -> Bool {
  sung_before = notes[..index].count(note => note.pitch is not none)
  is_sung = notes[index].pitch is not none and sung_before < verse.note_count
  match under {
    :rest => notes[index].pitch is none
    :unfilled => is_sung and verse.lyric_on(sung_before) is none
    :lyric(lyric) => is_sung and verse.lyric_on(sung_before) == lyric
  }
}

spec fn is_lined_up(cells: [Cell], song: Song, verse: Int) -> Bool {
  0 <= verse < song.verses.size
    and cells.size == song.melody.notes.size
    and every index, cell in cells {
      belongs_under(cell.under, song.melody.notes, index, song.verses[verse].value)
    }
}

spec fn singer_of(song: Song, index: Int) -> Singer {
  if song.melody.notes.get(index)?.pitch is none { return :nobody }
  sung_before = song.melody.notes[..index].count(each => each.pitch is not none)
  if song.refrains().on(sung_before) is none { :verses } else { :refrain }
}

spec fn are_singers(singers: [Singer], song: Song) -> Bool {
  singers.size == song.melody.notes.size
    and every index, singer in singers { singer == singer_of(song, index) }
}

spec fn is_blank_under(track: Track, song: Song, index: Int) -> Bool {
  match track {
    :pitches | :lengths => false
    :refrain => singer_of(song, index) is not :refrain
    :verse(_) => singer_of(song, index) is not :verses
  }
}

// Says that a room is wide enough for its note, and for what every verse has under it.
spec fn is_room_for(room: Room, note: Note, index: Int, cells: [List<Cell>]) -> Bool {
  room.ends_bar == note.ends_bar
    and room.text_width >= unicode.display_width(pitch_text(note))
    and room.text_width >= unicode.display_width(note.length)
    and (room.has_breath or not note.has_breath_after)
    and every verse in cells {
      0 <= index < verse.size
        and room.text_width >= verse[index].width
        and (room.has_breath or not verse[index].has_breath())
    }
}

// Returns the column where a note's name starts, as does all that's under it.
spec fn Sheet.column_of(self, line: Line, index: Int) -> Int {
  require line.start <= index <= @columns.size

  @margin + bar_line.width + width_of(@columns, line.start, index) + 1
}

// Says that a piece is what a row should have for a note.
spec fn Sheet.is_for_note(self, piece: Piece, track: Track, index: Int) -> Bool {
  note = @song.melody.notes.get(index) else return false
  match track {
    :pitches => piece.text == (note.pitch else "r")
    :lengths => piece.text == note.length
    :refrain => singer_of(@song, index) is :refrain and @has_words(piece, 0, index)
    :verse(number) => singer_of(@song, index) is :verses and @has_words(piece, number, index)
  }
}

// Says that a piece has what a verse sings on a note.
spec fn Sheet.has_words(self, piece: Piece, number: Int, index: Int) -> Bool {
  note = @song.melody.notes.get(index) else return false
  verse = @song.verses.get(number) else return false
  place = piece.place else return false
  sung_before = @song.melody.notes[..index].count(each => each.pitch is not none)
  if note.pitch is none or sung_before >= verse.note_count { return false }
  place.verse == number
    and place.spot == verse.spot_of(sung_before)
    and piece.text == spelled(verse.lyric_on(sung_before))
}

spec fn spelled(lyric: Lyric?) -> [u8] {
  if lyric is some(filled) { filled.spelled() } else { "[]" }
}

// Says that a row has the right piece in the column of each note before `end`, apart from those
// that it's blank under, and that it has no syllable anywhere else.
spec fn Sheet.is_drawn(self, row: Row, track: Track, line: Line, end: Int) -> Bool {
  line.start <= end <= @columns.size
    and (every index in line.start..end {
      is_blank_under(track, @song, index) or any piece in row.pieces {
        piece.column == @column_of(line, index) and @is_for_note(piece, track, index)
      }
    })
    and every piece in row.pieces {
      piece.place is none or any index in line.start..end {
        piece.column == @column_of(line, index) and @is_for_note(piece, track, index)
      }
    }
}

// Says that a row has only been added to, and with nothing that can be edited but `added`.
spec fn only_gains(row: Row, before: Row, added: Piece?) -> Bool {
  (every piece in before.pieces { row.pieces.has(piece) })
    and (added is none or (added is some(piece) and row.pieces.has(piece)))
    and every piece in row.pieces {
      piece.place is none or before.pieces.has(piece) or piece == added
    }
}

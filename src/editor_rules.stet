// The terms that the editor's claims use.
part of editor

// A cursor is on a note, on a leftover, or just after the last lyric of a phrase.
spec fn is_cursor(song: Song, cursor: Place) -> Bool {
  verse = song.verses.get(cursor.verse) else return false
  phrase = verse.phrases.get(cursor.spot.phrase) else return false
  cursor.spot.offset < phrase.end - phrase.start or cursor.spot.offset <= phrase.lyrics.size
}

// This is none for a hold.
spec fn spelling_of(lyric: Lyric) -> [u8]? {
  syllable = lyric.syllable else return none
  syllable.spelling.bytes
}

// Says that the verse has a draft's letters at the cursor, so that they're saved with it.
spec fn is_open(draft: Draft, song: Song, cursor: Place) -> Bool {
  is_cursor(song, cursor)
    and song.verses[cursor.verse].lyric_at(cursor.spot) is some(lyric)
    and lyric.syllable is some(syllable)
    and (draft.letters.is_empty() or syllable.spelling == draft.letters)
}

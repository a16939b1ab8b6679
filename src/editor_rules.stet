// The terms that the editor's claims use.
part of editor

// This is none for a hold.
spec fn spelling_of(lyric: Lyric) -> [u8]? {
  syllable = lyric.syllable else return none
  syllable.spelling.bytes
}

// Says that the verse has a draft's letters at the cursor, so that they're saved with it.
spec fn is_open(draft: Draft, song: Song, cursor: Place) -> Bool {
  is_cursor(song, cursor)
    and song.verses[cursor.verse].lyric_at(cursor.spot) is some(lyric)
    and lyric.syllable is some(syllable)
    and (draft.letters.is_empty() or syllable.spelling == draft.letters)
    and (draft.before_adding is none
      or (draft.before_adding is some(before)
        and not draft.letters.is_empty()
        and only_lacks(before.song, before.cursor, song, cursor)))
}

// Returns the note that a spot is on. For a leftover, that's past its phrase's end.
spec fn note_of(verse: Verse, spot: Spot) -> Int {
  (verse.phrases.get(spot.phrase)?.start else 0) + spot.offset
}

// Returns the note of the next pin, or else the verse's end.
spec fn end_of(verse: Verse, spot: Spot) -> Int { verse.phrases.get(spot.phrase)?.end else 0 }

spec fn spellings(lyrics: [Lyric]) -> [[u8]] {
  lyrics.flat_map(each => if spelling_of(each) is some(spelling) { [spelling] } else { [] })
}

// The other verses may differ in the refrains, where every verse of a song sings the same.
spec fn same_but_for_verse(a: Song, b: Song, verse: Int) -> Bool {
  a.melody == b.melody
    and a.refrains() == b.refrains()
    and a.verses.size == b.verses.size
    and every other in 0..a.verses.size {
      other == verse or a.verses[other].own_phrases() == b.verses[other].own_phrases()
    }
}

spec fn spelling_on(verse: Verse, note: Int) -> [u8]? {
  if note < 0 or note >= verse.note_count { return none }
  lyric = verse.lyric_on(note) else return none
  spelling_of(lyric)
}

spec fn without_stops(spelling: [u8]) -> [Int] {
  utf8_chars(spelling)
    .filter(code => code is not ',' | '.' | ';' | ':' | '!' | '?' | '…' | '،' | '؛' | '؟')
}

// Says that a syllable is spelled as it was, apart from any stops that may be added to its end.
spec fn keeps_spelling(was: [u8]?, now: [u8]?, may_add_stops: Bool) -> Bool {
  before = was else return true
  after = now else return false
  after == before
    or (may_add_stops
      and before.is_prefix_of(after)
      and without_stops(after) == without_stops(before))
}

// Says that each syllable before the note `first` is still on its note, and that nothing has
// changed from the note `end` on.
spec fn shifts_only(was: Verse, now: Verse, first: Int, end: Int, may_add_stops: Bool) -> Bool {
  now.note_count == was.note_count and every note in 0..was.note_count {
    if note >= end {
      now.lyric_on(note) == was.lyric_on(note) and now.has_pin_on(note) == was.has_pin_on(note)
    } else {
      note >= first or keeps_spelling(spelling_on(was, note), spelling_on(now, note), may_add_stops)
    }
  }
}

// Says that each phrase has the same notes and as many lyrics, unless it's in the refrain that's
// being edited, or with none, among the verse's own. So no lyric has crossed a refrain's edge.
spec fn keeps_edges(was: Verse, now: Verse, edited: Refrain?) -> Bool {
  now.note_count == was.note_count and every note in 0..was.note_count {
    was.refrains.on(note) == edited
      or (now.phrase_on(note).start == was.phrase_on(note).start
        and now.phrase_on(note).lyrics.size == was.phrase_on(note).lyrics.size)
  }
}

spec fn keeps_pins(was: Verse, now: Verse, apart_from: Int?) -> Bool {
  every note in 0..was.note_count {
    note == apart_from or not was.has_pin_on(note) or now.has_pin_on(note)
  }
}

// Says that going back to an earlier song would take away only the syllable at the cursor, and
// perhaps a pin on its note.
spec fn only_lacks(earlier: Song, place: Place, song: Song, cursor: Place) -> Bool {
  if not is_cursor(earlier, place) or not is_cursor(song, cursor) { return false }
  was = earlier.verses[place.verse].value
  now = song.verses[cursor.verse].value
  at = now.index_of(cursor.spot)
  note = note_of(now, cursor.spot)
  place.verse == cursor.verse
    and same_but_for_verse(earlier, song, cursor.verse)
    and note_of(was, place.spot) == note
    and end_of(was, place.spot) == end_of(now, cursor.spot)
    and was.index_of(place.spot) == at
    and at < now.words().size
    and was.words() == now.words()[..at] + now.words()[at + 1..]
    and shifts_only(now, was, note, end_of(now, cursor.spot), may_add_stops: false)
    and keeps_pins(now, was, apart_from: note)
    and keeps_edges(now, was, now.refrains.on(end_of(now, cursor.spot) - 1))
}

spec fn Editor.note(self) -> Int { note_of(@verse(), @cursor.spot) }

spec fn Editor.end(self) -> Int { end_of(@verse(), @cursor.spot) }

spec fn Editor.index(self) -> Int { @verse().index_of(@cursor.spot) }

// The verse's lyrics before the cursor.
spec fn Editor.behind(self) -> [Lyric] { @verse().words()[..@index()] }

// The rest of them, apart from an open syllable.
spec fn Editor.ahead(self) -> [Lyric] {
  @verse().words()[@index() + (if @draft is none { 0 } else { 1 })..]
}

spec fn Editor.letters(self) -> [u8] {
  if @draft is some(draft) { draft.letters.bytes } else { [] }
}

// Says that the cursor is on a note, and that the sung note before it is filled.
spec fn Editor.follows_filled_note(self) -> Bool {
  @verse().note_at(@cursor.spot) is some(note)
    and 0 < note < @verse().note_count
    and @verse().lyric_on(note - 1) is not none
}

// The first note whose syllable typing may move. It can't move a pinned one.
spec fn Editor.first_free(self) -> Int {
  is_held_fast = @verse().is_pin(@cursor.spot) and @verse().lyric_at(@cursor.spot) is not none
  @note() + if is_held_fast and @draft is none { 1 } else { 0 }
}

// The note that typing the open syllable has pinned, if it has.
spec fn Editor.own_pin(self) -> Int? {
  before = @draft?.before_adding else return none
  verse = before.song.verses.get(@cursor.verse) else return none
  if verse.has_pin_on(@note()) { none } else { @note() }
}

// What an edit is allowed to disturb in the cursor's verse.
spec data Leeway {
  moves_from: Int,              // Lyrics may move from this note up to the next pin.
  unpins: Int? = none,          // This note may lose its pin.
  may_add_stops: Bool = false,  // An earlier syllable may get more stops on its end.
}

// Says that only the cursor's verse has changed, and only as the leeway allows.
spec fn stays_put(was: Editor, now: Song, leeway: Leeway) -> Bool {
  if not same_but_for_verse(was.song, now, was.cursor.verse) { return false }
  edited = now.verses[was.cursor.verse].value
  shifts_only(was.verse(), edited, leeway.moves_from, was.end(), leeway.may_add_stops)
    and keeps_pins(was.verse(), edited, apart_from: leeway.unpins)
    and keeps_edges(was.verse(), edited, was.verse().refrains.on(was.end() - 1))
}

// Says that the cursor's verse has the same syllables, in order. One whose letters were all erased
// may have gone.
spec fn keeps_syllables(was: Editor, now: Song) -> Bool {
  verse = now.verses.get(was.cursor.verse) else return false
  if not was.is_erased() {
    return spellings(verse.words()) == spellings(was.verse().words())
  }

  spellings(verse.words()) == spellings(was.verse().words())
    or spellings(verse.words()) == spellings(was.behind()) + spellings(was.ahead())
}

// The letters of the verse's syllables, up to the cursor.
spec fn Editor.typed(self) -> [u8] { spellings(@behind()).flat_map(each => each) + @letters() }

spec fn letter_of(char: Char) -> [u8] {
  if char.is_space() or char is '-' | '\u{2010}' | '\u{2011}' | '\u{2013}' | '_' | '/' {
    []
  } else {
    "{char}"
  }
}

// Says that the same syllables come first, in the same order.
spec fn keeps_spellings(was: [[u8]], now: [[u8]], may_add_stops: Bool) -> Bool {
  if not may_add_stops { return was.is_prefix_of(now) }
  was.size <= now.size and every at, each in was { keeps_spelling(each, now[at], may_add_stops) }
}

// Says that these letters have been added at the cursor, and that no syllable is lost or reordered.
// The later lyrics keep their holds, hyphens and breaths. With `may_add_stops`, the first of the
// letters may be stops that went on the syllable before.
spec fn has_typed(was: Editor, now: Editor, letters: [u8], may_add_stops: Bool) -> Bool {
  now.cursor.verse == was.cursor.verse
    and stays_put(was, now.song, Leeway { moves_from: was.first_free(), may_add_stops })
    and now.first_free() >= was.first_free()
    and now.end() == was.end()
    and keeps_spellings(spellings(was.behind()), spellings(now.behind()), may_add_stops)
    and now.typed() == was.typed() + letters
    and if was.is_erased() {
      ends_with(spellings(now.ahead()), spellings(was.ahead()))
    } else {
      now.ahead() == was.ahead()
    }
}

// This is what a hyphen, a space, a hold or a breath does.
spec fn has_typed_no_letter(was: Editor, now: Editor) -> Bool {
  has_typed(was, now, letters: [], may_add_stops: false)
}

// Says that two lyrics differ at most in a syllable's spelling.
spec fn has_same_marks(a: Lyric, b: Lyric) -> Bool {
  a.syllable?.has_hyphen == b.syllable?.has_hyphen and a.has_breath_after == b.has_breath_after
}

// Says that the cursor, and every syllable, hold, hyphen, breath and pin, is where it was.
spec fn moves_nothing(was: Editor, now: Editor) -> Bool {
  now.cursor == was.cursor
    and same_but_for_verse(was.song, now.song, was.cursor.verse)
    and now.verse().phrases.size == was.verse().phrases.size
    and every index, phrase in now.verse().phrases {
      spec earlier = was.verse().phrases[index]
      phrase.start == earlier.start
        and phrase.is_pinned == earlier.is_pinned
        and phrase.lyrics.size == earlier.lyrics.size
        and every at, each in phrase.lyrics { has_same_marks(each, earlier.lyrics[at]) }
    }
}

// An erased syllable that's pinned may come back, in front of the others.
spec fn ends_with(now: [[u8]], was: [[u8]]) -> Bool {
  now == was or (now.size > 0 and now[1..] == was)
}

// Says that Backspace has shortened the open syllable or removed a new one, or else has taken no
// syllable's letters.
spec fn has_backspaced(was: Editor, now: Editor) -> Bool {
  if was.draft?.before_adding is some(before) and now.draft is none {
    return now.song == before.song and has_deleted(was, now)
  }

  stays_put(was, now.song, Leeway { moves_from: was.first_free() })
    and if was.letters().size == 0 {
      keeps_syllables(was, now.song)
    } else {
      now.behind() == was.behind()
        and now.ahead() == was.ahead()
        and now.letters().is_prefix_of(was.letters())
    }
}

spec fn ending_in_breath(lyrics: [Lyric]) -> [Lyric] {
  last = lyrics.last() else return []
  lyrics[..lyrics.size - 1] + [Lyric { ..last, has_breath_after: true }]
}

// Says that Delete has taken only the syllable at the cursor, or else only the hold there. Taking a
// hold loses no breath.
spec fn has_deleted(was: Editor, now: Editor) -> Bool {
  words = was.verse().words()
  deleted = words.get(was.index()) else return false
  later = words[was.index() + 1..]
  is_before_breath = deleted.is_hold() and deleted.has_breath_after
  now.cursor.verse == was.cursor.verse
    and stays_put(was, now.song, Leeway { moves_from: was.note(), unpins: was.own_pin() })
    and now.behind()
      == (if is_before_breath { ending_in_breath(was.behind()) } else { was.behind() })
    and now.draft is none
    and spellings(now.ahead()) == spellings(later)
    and (now.ahead() == later or not deleted.is_hold())
}

// Says that the syllable at the cursor and the next have become one, which is closed, and that no
// letter, stop, hold or breath is lost or reordered.
spec fn has_joined(was: Editor, now: Editor) -> Bool {
  now.cursor == was.cursor
    and now.draft is none
    and stays_put(was, now.song, Leeway { moves_from: was.note() })
    and verse.has_joined_at(now.verse(), was.verse(), was.cursor.spot)
    and verse.sung(now.verse().words()) == verse.sung(was.verse().words())
}

spec fn Editor.can_join(self) -> Bool {
  @marking_start is none and not @is_erased() and @verse().can_join(@cursor.spot)
}

// Says that nothing has changed in the song, except that an erased syllable may have been removed.
spec fn has_only_closed(was: Editor, now: Song) -> Bool {
  if not was.is_erased() { return now == was.song }
  keeps_syllables(was, now) and stays_put(was, now, Leeway { moves_from: was.first_free() })
}

spec fn types_stops(command: Command) -> Bool {
  match command {
    :type_char(char) => lyric.is_stop(char)
    :paste(text) => text.char_list().any(lyric.is_stop)
    else => false
  }
}

// Says that the cursor is on the first of its verse's own notes, which no other verse sings.
spec fn Editor.is_on_first_own_note(self) -> Bool {
  note = @verse().note_at(@cursor.spot) else return false
  @song.refrains().on(note) is none
    and every earlier in 0..note { @song.refrains().on(earlier) is not none }
}

// Says what a command may do to the song. A new command has to be given its own line here.
spec fn has_obeyed(was: Editor, now: Editor, command: Command) -> Bool {
  verse = was.cursor.verse
  match command {
    :type_char(char) => has_typed(was, now, letter_of(char), may_add_stops: types_stops(command))
      and (not lyric.is_stop(char) or moves_nothing(was, now))
    :paste(text) =>
      has_typed(was, now, text.char_list().flat_map(letter_of), may_add_stops: types_stops(command))
    :backspace => has_backspaced(was, now)
    :delete => has_deleted(was, now)
    :join => has_joined(was, now)
    :toggle_pin => keeps_syllables(was, now.song)
      and stays_put(was, now.song, Leeway { moves_from: was.note(), unpins: was.note() })
    :retype | :close | :left | :right | :step(_, _) | :verse_start | :verse_end =>
      has_only_closed(was, now.song)
    :next_loose_end => has_only_closed(was, now.song)
      and now.song.is_loose_end(now.cursor)
      and (was.is_erased() or now.cursor == was.song.loose_end_after(was.cursor))
    :add_verse => now.song.verses.size == was.song.verses.size + 1
      and now.cursor.verse == verse + 1
      and now.is_on_first_own_note()
      and keeps_syllables(was, now.song)
      and (was.is_erased() or now.song.verses.without(verse + 1) == was.song.verses)
      and now.song.refrains() == was.song.refrains()
      and every index, each in was.song.verses {
        index == verse
          or now.song.verses[if index < verse { index } else { index + 1 }].own_phrases()
            == each.own_phrases()
      }
    :remove_verse => now.song.verses.size == was.song.verses.size - 1
      and (was.is_erased() or now.song.verses == was.song.verses.without(verse))
      and now.song.refrains() == was.song.refrains()
      and every index, each in now.song.verses {
        each.own_phrases()
          == was.song.verses[if index < verse { index } else { index + 1 }].own_phrases()
      }
    :refrain => any closed: Song {
      has_only_closed(was, closed) and song.keeps_words(now.song, closed)
    }
    :undo =>
      was.history.past.last()?.song == now.song and now.history.undone.last()?.song == was.song
    :redo =>
      was.history.undone.last()?.song == now.song and now.history.past.last()?.song == was.song
  }
}

// The commands that are left out bring back another version, or change which verses or refrains
// there are. `has_obeyed` says what becomes of the pins then.
spec fn must_keep_pins(command: Command) -> Bool {
  command is not :undo | :redo | :add_verse | :remove_verse | :refrain
}

// Says that the syllable at the cursor is the one that's being retyped, deleted, joined or
// unpinned.
spec fn edits_at_cursor(was: Editor, command: Command) -> Bool {
  was.draft is not none or command is :delete | :join | :toggle_pin
}

// Says that every pinned syllable is still pinned to its note, apart from one that's being edited.
spec fn keeps_pinned(was: Editor, now: Song, command: Command) -> Bool {
  now.verses.size == was.song.verses.size
    and every index in 0..now.verses.size { keeps_pinned_in(was, now, index, command) }
}

// In a refrain, the syllable at the cursor is every verse's.
spec fn keeps_pinned_in(was: Editor, now: Song, index: Int, command: Command) -> Bool {
  before = was.song.verses.get(index) else return false
  after = now.verses.get(index) else return false
  every note in 0..before.note_count {
    is_spared = edits_at_cursor(was, command)
      and (index == was.cursor.verse or before.refrains.on(note) is not none)
      and was.verse().note_at(was.cursor.spot) == note
    is_spared
      or not before.has_pin_on(note)
      or (after.has_pin_on(note)
        and keeps_spelling(
          spelling_on(before.value, note),
          spelling_on(after.value, note),
          may_add_stops: types_stops(command),
        ))
  }
}

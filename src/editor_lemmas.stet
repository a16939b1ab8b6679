// The lemmas behind the editor's claims.
part of editor

proof fn pinned_syllables_stay(was: Editor, now: Editor, command: Command) {
  require has_obeyed(was, now, command)
  claim if must_keep_pins(command) { keeps_pinned(was, now.song, command) }

  if must_keep_pins(command) {
    cursor_verse_keeps_pins(was, now, command)
    prove every index in 0..was.song.verses.size {
      keeps_pinned_in(was, now.song, index, command)
    } by {
      other_verse_keeps_pins(was, now.song, index, command)
    }
  }
}

proof fn cursor_verse_keeps_pins(was: Editor, now: Editor, command: Command) {
  require has_obeyed(was, now, command) and must_keep_pins(command)
  claim same_but_for_verse(was.song, now.song, was.cursor.verse)
  claim keeps_pinned_in(was, now.song, was.cursor.verse, command)
}

// A verse's own notes haven't changed, and it has what the cursor's verse has on the others.
proof fn other_verse_keeps_pins(was: Editor, now: Song, index: Int, command: Command) {
  require 0 <= index < was.song.verses.size and same_but_for_verse(was.song, now, was.cursor.verse)
  require keeps_pinned_in(was, now, was.cursor.verse, command)
  claim keeps_pinned_in(was, now, index, command)

  if index != was.cursor.verse {
    verse.own_notes_agree(was.song.verses[index].value, now.verses[index].value)
    verse.phrases_decide_notes(was.song.verses[index].value, now.verses[index].value)
    verse.phrases_decide_notes(was.song.verses[index].value, was.verse())
    verse.phrases_decide_notes(now.verses[index].value, now.verses[was.cursor.verse].value)
  }
}

proof fn marks_change_no_spelling(was: [Lyric], now: [Lyric], at: Int, changed: Lyric, end: Int) {
  require 0 <= at < end <= was.size and now == was[..at] + [changed] + was[at + 1..]
  require spelling_of(changed) == spelling_of(was[at])
  claim spellings(now[..end]) == spellings(was[..end]) and now[end..] == was[end..]
  claim spellings(now) == spellings(was)

  prove now[..end] == was[..at] + [changed] + was[at + 1..end]
}

proof fn holds_have_no_spelling(lyrics: [Lyric], start: Int, end: Int) {
  require 0 <= start <= end <= lyrics.size and every i in start..end { lyrics[i].is_hold() }
  claim spellings(lyrics[start..]) == spellings(lyrics[end..])
  decreases end - start

  if start < end { holds_have_no_spelling(lyrics, start + 1, end) }
}

proof fn removing_holds_keeps_spellings(lyrics: [Lyric], start: Int, end: Int) {
  require 0 <= start <= end <= lyrics.size and every i in start..end { lyrics[i].is_hold() }
  claim spellings(lyrics[..start] + lyrics[end..]) == spellings(lyrics)

  holds_have_no_spelling(lyrics, start, end)
}

// Only holds come between the syllable that takes a stop and the cursor, which is at `end`.
proof fn stop_is_typed_last(was: [Lyric], now: [Lyric], at: Int, end: Int, stop: Char) {
  require 0 <= at < end <= was.size == now.size and now == was[..at] + [now[at]] + was[at + 1..]
  require every i in at + 1..end { was[i].is_hold() }
  require spelling_of(was[at]) is some(before) and spelling_of(now[at]) == before + "{stop}"
  require keeps_spelling(spelling_of(was[at]), spelling_of(now[at]), may_add_stops: true)
  claim keeps_spellings(spellings(was[..end]), spellings(now[..end]), may_add_stops: true)
  claim spellings(now[..end]).flat_map(each => each)
    == spellings(was[..end]).flat_map(each => each) + "{stop}"
  claim now[end..] == was[end..]

  holds_have_no_spelling(was[..end], at + 1, end)
  prove spellings(was[at + 1..end]) == []
  prove now[..end] == was[..at] + [now[at]] + was[at + 1..end]
  prove spellings(was[..end]) == spellings(was[..at]) + [spelling_of(was[at]) else []]
  prove spellings(now[..end]) == spellings(was[..at]) + [spelling_of(now[at]) else []]
}

proof fn stop_keeps_spelling(was: Lyric, now: Lyric, stop: Char) {
  require lyric.is_stop(stop)
  require spelling_of(was) is some(before) and spelling_of(now) == before + "{stop}"
  claim keeps_spelling(spelling_of(was), spelling_of(now), may_add_stops: true)

  prove without_stops("{stop}") == []
}

// This is one step of a paste, which has typed `letters` so far.
proof fn typing_adds_up(
  first: Editor,
  was: Editor,
  now: Editor,
  letters: [u8],
  char: Char,
  may_add_stops: Bool,
) {
  require has_typed(first, was, letters, may_add_stops) and (was == first or not was.is_erased())
  require has_typed(was, now, letter_of(char), may_add_stops: lyric.is_stop(char))
  require may_add_stops or not lyric.is_stop(char)
  claim has_typed(first, now, letters + letter_of(char), may_add_stops)
}

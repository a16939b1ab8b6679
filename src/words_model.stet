// Plain models of the reader and the writer, for proofs. The reader's returns none for a text that
// it says nothing about, which includes some that can be read but that the program never writes.
part of words

spec fn chars_of(text: Str) -> [Char] { text.chars.remaining() }

// A hold has no letters.
spec data Sound { letters: List<Char>, has_hyphen: Bool, has_breath: Bool }

// A phrase, without its end.
spec data Run { start: Int, is_pinned: Bool, sounds: List<Sound> }

spec fn sound_of(each: Lyric) -> Sound {
  has_breath = each.has_breath_after
  syllable = each.syllable else return Sound { letters: [], has_hyphen: false, has_breath }
  Sound { letters: chars_of(syllable.spelling), has_hyphen: syllable.has_hyphen, has_breath }
}

spec fn sounds_of(lyrics: [Lyric]) -> [Sound] { lyrics.map(sound_of) }

spec fn starts_with_syllable(lyrics: [Lyric]) -> Bool {
  lyrics.is_empty() or not lyrics[0].is_hold()
}

spec fn run_of(phrase: Phrase) -> Run {
  Run { start: phrase.start, is_pinned: phrase.is_pinned, sounds: sounds_of(phrase.lyrics) }
}

spec fn runs_of(phrases: [Frozen<Phrase>]) -> [Run] { phrases.map(phrase => run_of(phrase.value)) }

// The runs of a verse's refrains, or else its own.
spec fn row_of(verse: Verse, is_shared: Bool) -> [Run] {
  runs_of(
    verse.phrases.filter(phrase => (verse.refrains.on(phrase.start) is not none) == is_shared)
  )
}

spec fn rows_of(verses: [Frozen<Verse>]) -> [[Run]] {
  first = verses.first() else return []
  [row_of(first.value, true)] + verses.map(verse => row_of(verse.value, false))
}

spec fn runs_in(passages: [Passage]) -> [Run] {
  passages.map(each => Run {
    start: each.start,
    is_pinned: each.is_pinned,
    sounds: sounds_of(each.lyrics),
  })
}

// What has been read. `refrains` has an item for each sung note.
spec data State { refrains: List<Refrain?>, rows: List<List<Run>> }

spec fn Reader.state(self) -> State {
  State { refrains: @refrains.by_note, rows: @rows.map(passages => runs_in(passages)) }
}

spec fn first_state(melody: Melody) -> State {
  State { refrains: melody.sung.map(_ => none), rows: [[]] }
}

spec fn refrain_on(refrains: [Refrain?], note: Int) -> Refrain? {
  if 0 <= note < refrains.size { refrains[note] } else { none }
}

spec fn is_edge(refrains: [Refrain?], note: Int) -> Bool {
  note == 0 or refrain_on(refrains, note) != refrain_on(refrains, note - 1)
}

spec fn stretch_from(refrains: [Refrain?], first: Int) -> Int? {
  claim if result is some(note) {
    first <= note
      and 0 <= note < refrains.size
      and refrains[note] is none
      and is_edge(refrains, note)
  }

  claim every note in 0..(result else refrains.size) {
    note < first or refrains[note] is not none or not is_edge(refrains, note)
  }

  range_list(0, refrains.size).find_where(
    note => note >= first and refrain_on(refrains, note) is none and is_edge(refrains, note)
  )
}

// Says that a verse has these runs in its refrains, or else among its own notes, and that any other
// phrase there starts at an edge.
spec fn has_runs(verse: Verse, runs: [Run], is_shared: Bool) -> Bool {
  (every run in runs {
    0 <= run.start < verse.note_count
      and ((verse.refrains.on(run.start) is not none) != is_shared
        or run_of(verse.phrase_on(run.start).value) == run)
  })
    and every note in 0..verse.note_count {
      (verse.refrains.on(note) is not none) != is_shared
        or verse.phrase_on(note).start != note
        or verse.refrains.is_edge(note)
        or any run in runs { run.start == note }
    }
}

spec fn is_verse_of(verse: Verse, state: State, row: Int) -> Bool {
  0 < row < state.rows.size
    and verse.refrains.by_note == state.refrains
    and has_runs(verse, state.rows[0], true)
    and has_runs(verse, state.rows[row], false)
}

spec fn with_last<T: Exact>(items: [T], last: T) -> [T] { items[..max(items.size - 1, 0)] + [last] }

spec fn is_spelled(letters: [Char]) -> Bool {
  any spelling: Spelling { chars_of(spelling) == letters }
}

spec fn after_syllable(sounds: [Sound], letters: [Char]) -> [Sound]? {
  if letters.size == 0 { return sounds }
  if not is_spelled(letters) { return none }
  sounds + [Sound { letters, has_hyphen: false, has_breath: false }]
}

spec fn ends_letters(char: Char) -> Bool {
  char is '-' | '\u{2010}' | '\u{2011}' | '\u{2013}' | '_' | '/'
}

spec fn after_mark(sounds: [Sound], mark: Char) -> [Sound]? {
  last = sounds.last() else return none
  if sounds[0].letters.size == 0 { return none }
  if mark == '_' {
    return sounds + [Sound { letters: [], has_hyphen: false, has_breath: false }]
  }

  if mark == '/' { return with_last(sounds, Sound { ..last, has_breath: true }) }
  if not ends_letters(mark) or last.letters.size == 0 { return none }
  with_last(sounds, Sound { ..last, has_hyphen: true })
}

// `letters` have been read, and `rest` is the rest of their word.
spec fn after_lyrics(sounds: [Sound], letters: [Char], rest: [Char]) -> [Sound]? {
  decreases rest.size

  char = rest.first() else return after_syllable(sounds, letters)
  if not ends_letters(char) { return after_lyrics(sounds, letters + [char], rest[1..]) }
  closed = after_syllable(sounds, letters) else return none
  marked = after_mark(closed, char) else return none
  after_lyrics(marked, [], rest[1..])
}

spec fn position_bytes(position: Position) -> [u8] {
  signed_decimal(position.bar) + "." + signed_decimal(position.number)
}

spec fn pin_bytes(position: Position) -> [u8] { "[" + position_bytes(position) + "]" }

spec fn pin_chars(melody: Melody, note: Int) -> [Char] {
  index = melody.sung.get(note) else return []
  pin_bytes(melody.notes[index].position).map(byte => Char(byte))
}

spec fn refrain_bytes(first: Position, last: Position) -> [u8] {
  "[refrain " + position_bytes(first) + " " + position_bytes(last) + "]"
}

spec fn refrain_chars(melody: Melody, first: Int, last: Int) -> [Char] {
  start = melody.sung.get(first) else return []
  end = melody.sung.get(last) else return []
  refrain_bytes(melody.notes[start].position, melody.notes[end].position).map(byte => Char(byte))
}

spec fn State.with_row(self, runs: [Run]) -> State { State { ..self, rows: @rows + [runs] } }

spec fn State.with_last_row(self, runs: [Run]) -> State {
  State { ..self, rows: with_last(@rows, runs) }
}

spec fn new_run(start: Int) -> Run { Run { start, is_pinned: false, sounds: [] } }

spec fn after_pin(state: State, word: [Char], melody: Melody) -> State? {
  runs = state.rows.last() else return none
  last = runs.last() else return none
  start = range_list(0, melody.sung.size).find_where(note => pin_chars(melody, note) == word)
    else return none
  if refrain_on(state.refrains, start) != refrain_on(state.refrains, last.start) { return none }
  if start > last.start {
    return state.with_last_row(runs + [Run { start, is_pinned: true, sounds: [] }])
  }

  if start < last.start or last.is_pinned or last.sounds.size > 0 { return none }
  state.with_last_row(with_last(runs, Run { ..last, is_pinned: true }))
}

spec fn with_refrain(refrains: [Refrain?], refrain: Refrain) -> [Refrain?] {
  range_list(0, refrains.size).map(note => if refrain.start <= note < refrain.end {
    some(refrain)
  } else {
    refrain_on(refrains, note)
  })
}

spec fn named_refrain(word: [Char], melody: Melody) -> Refrain? {
  claim if result is some(refrain) {
    refrain.start < melody.sung.size
      and 0 < refrain.end <= melody.sung.size
      and refrain_chars(melody, refrain.start, refrain.end - 1) == word
  }

  claim every first in 0..melody.sung.size {
    every last in 0..melody.sung.size {
      refrain_chars(melody, first, last) != word or result is not none
    }
  }

  notes = range_list(0, melody.sung.size)
  first = notes.find_where(start => any end in 0..melody.sung.size {
    refrain_chars(melody, start, end) == word
  }) else return none

  last = notes.find_where(end => refrain_chars(melody, first, end) == word) else return none
  Refrain { start: first, end: last + 1 }
}

spec fn has_room(refrains: [Refrain?], refrain: Refrain) -> Bool {
  refrain.start < refrain.end
    and (every note in refrain.start..refrain.end { refrain_on(refrains, note) is none })
    and any note, each in refrains { each is none and not (refrain.start <= note < refrain.end) }
}

spec fn after_refrain(state: State, word: [Char], melody: Melody) -> State? {
  refrain = named_refrain(word, melody) else return none
  if state.rows.size != 1 or not has_room(state.refrains, refrain) { return none }
  if state.rows[0].last() is some(last) and refrain.start <= last.start { return none }
  State {
    refrains: with_refrain(state.refrains, refrain),
    rows: [state.rows[0] + [new_run(refrain.start)]],
  }
}

spec fn after_verse(state: State) -> State? {
  start = stretch_from(state.refrains, 0) else return none
  state.with_row([new_run(start)])
}

spec fn after_next(state: State) -> State? {
  if state.rows.size < 2 { return none }
  runs = state.rows[state.rows.size - 1]
  last = runs.last() else return none
  start = stretch_from(state.refrains, last.start + 1) else return none
  state.with_last_row(runs + [new_run(start)])
}

spec fn verse_chars() -> [Char] { ['[', 'v', 'e', 'r', 's', 'e', ']'] }

spec fn next_chars() -> [Char] { ['[', 'n', 'e', 'x', 't', ']'] }

spec fn opening_chars() -> [Char] { ['[', 'r', 'e', 'f', 'r', 'a', 'i', 'n'] }

spec fn after_word(state: State, word: [Char], melody: Melody) -> State? {
  if word.size == 0 { return state }
  if word == verse_chars() { return after_verse(state) }
  if word == next_chars() { return after_next(state) }
  if opening_chars().is_prefix_of(word) { return after_refrain(state, word, melody) }
  if word[0] == '[' { return after_pin(state, word, melody) }

  runs = state.rows.last() else return none
  last = runs.last() else return none
  sounds = after_lyrics(last.sounds, [], word) else return none
  state.with_last_row(with_last(runs, Run { ..last, sounds }))
}

spec fn is_open_heading(word: [Char]) -> Bool {
  opening_chars().is_prefix_of(word) and word.last() != ']'
}

// `word` has been read, and `rest` is the rest of the text.
spec fn after_text(state: State, word: [Char], rest: [Char], melody: Melody) -> State? {
  decreases rest.size

  char = rest.first() else return after_word(state, word, melody)
  if not char.is_space() { return after_text(state, word + [char], rest[1..], melody) }
  if char != '\n' and is_open_heading(word) {
    return after_text(state, word + [' '], rest[1..], melody)
  }

  next = after_word(state, word, melody) else return none
  after_text(next, [], rest[1..], melody)
}

spec fn typed_chars(sound: Sound) -> [Char] {
  if sound.letters.size == 0 { return ['_'] }
  if sound.has_hyphen { sound.letters + ['-'] } else { sound.letters }
}

spec fn breath_chars(sound: Sound) -> [Char] {
  if sound.has_breath { [' ', '/'] } else { [] }
}

spec fn gap_chars(sounds: [Sound], at: Int) -> [Char] {
  require 0 <= at < sounds.size

  next = sounds.get(at + 1) else return ['\n']
  if sounds[at].has_hyphen and not sounds[at].has_breath and next.letters.size > 0 {
    []
  } else {
    [' ']
  }
}

// Returns a line of lyrics, from `at` on.
spec fn lyrics_chars(sounds: [Sound], at: Int) -> [Char] {
  decreases sounds.size - at

  sound = sounds.get(at) else return []
  typed_chars(sound) + breath_chars(sound) + gap_chars(sounds, at) + lyrics_chars(sounds, at + 1)
}

spec fn run_chars(run: Run, melody: Melody) -> [Char] {
  if not run.is_pinned { return lyrics_chars(run.sounds, 0) }
  gap: Char = if run.sounds.size == 0 { '\n' } else { ' ' }
  pin_chars(melody, run.start) + [gap] + lyrics_chars(run.sounds, 0)
}

spec fn heading_chars(refrains: [Refrain?], note: Int, melody: Melody) -> [Char] {
  if not is_edge(refrains, note) { return [] }
  if refrain_on(refrains, note) is some(refrain) {
    return refrain_chars(melody, refrain.start, refrain.end - 1) + ['\n']
  }

  (if stretch_from(refrains, 0) == note { verse_chars() } else { next_chars() }) + ['\n']
}

spec fn row_chars(runs: [Run], refrains: [Refrain?], melody: Melody) -> [Char] {
  runs.flat_map(run => heading_chars(refrains, run.start, melody) + run_chars(run, melody))
}

// Returns the file from the row `at` on.
spec fn file_chars(song: State, at: Int, melody: Melody) -> [Char] {
  decreases song.rows.size - at

  runs = song.rows.get(at) else return []
  has_gap = at > 1 or (at == 1 and any each in song.refrains { each is not none })
  gap: [Char] = if has_gap { ['\n'] } else { [] }
  gap + row_chars(runs, song.refrains, melody) + file_chars(song, at + 1, melody)
}

spec fn is_plain(char: Char) -> Bool {
  not char.is_space() and not ends_letters(char) and char != '['
}

spec fn are_writable(sounds: [Sound]) -> Bool {
  (sounds.size == 0 or sounds[0].letters.size > 0) and every sound in sounds {
    if sound.letters.size == 0 {
      not sound.has_hyphen
    } else {
      is_spelled(sound.letters) and every char in sound.letters { is_plain(char) }
    }
  }
}

// Says that the runs are in order, in the refrains or else outside them, with one at each edge.
spec fn is_writable(runs: [Run], refrains: [Refrain?], is_shared: Bool) -> Bool {
  (every run in runs {
    0 <= run.start < refrains.size
      and are_writable(run.sounds)
      and (refrains[run.start] is not none) == is_shared
      and (run.is_pinned or is_edge(refrains, run.start))
  })
    and (every j in 0..runs.size {
      every i in 0..j { runs[i].start < runs[j].start }
    })
    and every note, each in refrains {
      (each is not none) != is_shared
        or not is_edge(refrains, note)
        or any run in runs { run.start == note }
    }
}

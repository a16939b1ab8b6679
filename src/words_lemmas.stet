// The steps that tie the reader and the writer to their models, and the models to each other.
part of words

proof fn chars_have_codes(text: Str) {
  claim chars_of(text).map(char => Int(u32(char))) == utf8_chars(text)
}

proof fn same_chars(a: Str, b: Str) { claim (chars_of(a) == chars_of(b)) == (a == b) }

proof fn word_is_told_apart(word: Str) {
  claim (chars_of(word) == verse_chars()) == (word == verse_heading)
  claim (chars_of(word) == next_chars()) == (word == stretch_heading)
  claim opening_chars().is_prefix_of(chars_of(word)) == word.starts_with(refrain_opening)
  claim (chars_of(word).last() == ']') == word.ends_with("]")
  claim (chars_of(word).size == 0) == word.is_empty()
  claim (chars_of(word).first() == '[') == word.starts_with("[")

  same_chars(word, verse_heading)
  same_chars(word, stretch_heading)
}

proof fn ascii_codes(bytes: [u8]) {
  require every byte in bytes { byte < 128 }
  claim is_utf8(bytes) and utf8_chars(bytes) == bytes.map(byte => Int(byte))
}

proof fn ascii_chars(text: Str, bytes: [u8]) {
  require every byte in bytes { byte < 128 }
  claim (chars_of(text) == bytes.map(byte => Char(byte))) == (text.bytes == bytes)

  ascii_codes(bytes)
  chars_have_codes(text)
  unicode.utf8_round_trips_text(text)
  unicode.utf8_round_trips_text(bytes)
}

proof fn pin_is_ascii(position: Position) {
  claim every byte in pin_bytes(position) { byte is '0'..='9' | '[' | ']' | '.' }
}

proof fn pin_is_read(word: Str, melody: Melody) {
  claim every note, index in melody.sung {
    (pin_chars(melody, note) == chars_of(word))
      == (word.bytes == pin_bytes(melody.notes[index].position))
  } by {
    ascii_chars(word, pin_bytes(melody.notes[index].position))
  }
}

proof fn refrain_is_read(word: Str, melody: Melody) {
  claim if named_refrain(chars_of(word), melody) is some(refrain) {
    word.bytes
      == refrain_bytes(melody.position_of(refrain.start), melody.position_of(refrain.end - 1))
  }

  if named_refrain(chars_of(word), melody) is some(refrain) {
    spec first = melody.position_of(refrain.start)
    spec last = melody.position_of(refrain.end - 1)
    ascii_chars(word, refrain_bytes(first, last))
  }
}

proof fn spelling_is_plain(spelling: Spelling) {
  claim chars_of(spelling).size > 0 and every char in chars_of(spelling) { is_plain(char) }
}

proof fn spelled_text_is_a_spelling(text: Str) {
  claim if is_spelled(chars_of(text)) { Spelling.of(text) is not none }

  prove every spelling: Spelling {
    if chars_of(spelling) == chars_of(text) { spelling == text }
  } by {
    same_chars(spelling, text)
  }
}

proof fn lyrics_are_writable(lyrics: [Lyric]) {
  require starts_with_syllable(lyrics)
  claim are_writable(sounds_of(lyrics))

  prove every each in lyrics {
    if not each.is_hold() {
      is_spelled(sound_of(each).letters)
        and sound_of(each).letters.size > 0
        and every char in sound_of(each).letters { is_plain(char) }
    }
  } by {
    if each.syllable is some(named) { spelling_is_plain(named.spelling) }
  }
}

proof fn row_is_writable(verse: Verse, is_shared: Bool) {
  claim is_writable(row_of(verse, is_shared), verse.refrains.by_note, is_shared)

  prove every phrase in verse.phrases { are_writable(sounds_of(phrase.lyrics)) } by {
    lyrics_are_writable(phrase.lyrics)
  }

  row_has_phrases(verse, is_shared)
  spec phrases =
    verse.phrases.filter(phrase => (verse.refrains.on(phrase.start) is not none) == is_shared)
  prove every j in 0..phrases.size {
    every i in 0..j { phrases[i].start < phrases[j].start }
  }

  prove every note in 0..verse.note_count {
    not is_edge(verse.refrains.by_note, note) or verse.phrase_on(note).start == note
  }
}

proof fn row_has_phrases(verse: Verse, is_shared: Bool) {
  claim every run in row_of(verse, is_shared) {
    0 <= run.start < verse.note_count
      and run_of(verse.phrase_on(run.start).value) == run
      and (verse.refrains.on(run.start) is not none) == is_shared
  }

  claim every note in 0..verse.note_count {
    (verse.refrains.on(note) is not none) != is_shared
      or row_of(verse, is_shared).has(run_of(verse.phrase_on(note).value))
  }
}

proof fn same_sound(a: Lyric, b: Lyric) {
  require sound_of(a) == sound_of(b)
  claim a == b

  if a.syllable is some(first) and b.syllable is some(second) {
    same_chars(first.spelling, second.spelling)
  }
}

proof fn same_sounds(a: [Lyric], b: [Lyric]) {
  require sounds_of(a) == sounds_of(b)
  claim a == b

  prove every i in 0..a.size { a[i] == b[i] } by { same_sound(a[i], b[i]) }
}

// The model leaves out nothing that could tell two verses apart.
proof fn same_runs(a: Verse, b: Verse) {
  require a.refrains == b.refrains and runs_of(a.phrases) == runs_of(b.phrases)
  claim a == b

  prove every i in 0..a.phrases.size { a.phrases[i] == b.phrases[i] } by {
    same_sounds(a.phrases[i].lyrics, b.phrases[i].lyrics)
    prove i + 1 == a.phrases.size or a.phrases[i + 1].start == b.phrases[i + 1].start
  }
}

proof fn same_starts(a: Verse, b: Verse) {
  require a.refrains == b.refrains
  require every phrase in b.phrases {
    run_of(a.phrase_on(phrase.start).value) == run_of(phrase.value)
  }

  require every phrase in a.phrases { b.phrase_on(phrase.start).start == phrase.start }
  claim a == b

  prove every note in 0..a.note_count { a.spot_of(note) == b.spot_of(note) }
  prove a.spot_of(a.note_count - 1) == b.spot_of(a.note_count - 1)
  prove a.phrases.size == b.phrases.size
  prove every i, phrase in b.phrases { a.spot_of(phrase.start).phrase == i }

  same_runs(a, b)
}

// A verse that has the rows that were written for `b` is `b`. The refrains' row came from `first`.
proof fn same_rows(a: Verse, b: Verse, first: Verse) {
  require share_refrains(b, first)
  claim if a.refrains.by_note == b.refrains.by_note
      and has_runs(a, row_of(first, true), true)
      and has_runs(a, row_of(b, false), false) {
    a == b
  }

  if a.refrains.by_note == b.refrains.by_note
      and has_runs(a, row_of(first, true), true)
      and has_runs(a, row_of(b, false), false) {
    row_has_phrases(first, true)
    row_has_phrases(b, false)
    prove every note in 0..b.note_count {
      not b.refrains.is_edge(note) or b.phrase_on(note).start == note
    }

    prove every phrase in b.phrases {
      run_of(a.phrase_on(phrase.start).value) == run_of(phrase.value)
    } by {
      if b.refrains.on(phrase.start) is not none { prove first.phrase_on(phrase.start) == phrase }
    }

    same_starts(a, b)
  }
}

proof fn word_goes_on(state: State, word: [Char], more: [Char], rest: [Char], melody: Melody) {
  require every char in more { not char.is_space() }
  claim after_text(state, word, more + rest, melody) == after_text(state, word + more, rest, melody)
  decreases more.size

  if more.size > 0 {
    word_goes_on(state, word + [more[0]], more[1..], rest, melody)
  }
}

// A space ends a word that has gone on with `more`.
proof fn word_ends(
  state: State,
  word: [Char],
  more: [Char],
  space: Char,
  rest: [Char],
  next: State,
  melody: Melody,
) {
  require space.is_space() and every char in more { not char.is_space() }
  require after_word(state, word + more, melody) == next and not is_open_heading(word + more)
  claim after_text(state, word, more + [space] + rest, melody) == after_text(next, [], rest, melody)
}

proof fn letters_go_on(sounds: [Sound], letters: [Char], more: [Char], rest: [Char]) {
  require every char in more { is_plain(char) }
  claim after_lyrics(sounds, letters, more + rest) == after_lyrics(sounds, letters + more, rest)
  decreases more.size

  if more.size > 0 { letters_go_on(sounds, letters + [more[0]], more[1..], rest) }
}

// What follows a hyphen is read as if it were a word of its own.
proof fn hyphen_parts_a_word(
  sounds: [Sound],
  letters: [Char],
  word: [Char],
  rest: [Char],
  middle: [Sound],
) {
  require word.last() == '-' and after_lyrics(sounds, letters, word) == middle
  claim after_lyrics(sounds, letters, word + rest) == after_lyrics(middle, [], rest)
  decreases word.size

  prove (word + rest)[1..] == word[1..] + rest

  if word.size > 1 {
    if not ends_letters(word[0]) {
      hyphen_parts_a_word(sounds, letters + [word[0]], word[1..], rest, middle)
    } else if after_syllable(sounds, letters) is some(closed)
        and after_mark(closed, word[0]) is some(marked) {
      hyphen_parts_a_word(marked, [], word[1..], rest, middle)
    }
  }
}

proof fn sound_is_read(sounds: [Sound], at: Int) {
  require 0 <= at < sounds.size and are_writable(sounds)

  spec unbreathed = sounds[..at] + [Sound { ..sounds[at], has_breath: false }]
  claim after_lyrics(sounds[..at], [], typed_chars(sounds[at])) == unbreathed
  claim if sounds[at].has_breath {
    after_lyrics(unbreathed, [], ['/']) == sounds[..at + 1]
  } else {
    unbreathed == sounds[..at + 1]
  }

  claim typed_chars(sounds[at]).size > 0 and typed_chars(sounds[at])[0] != '['
  claim every char in typed_chars(sounds[at]) { not char.is_space() }
  claim if sounds[at].has_hyphen { typed_chars(sounds[at]).last() == '-' }

  letters_go_on(sounds[..at], [], sounds[at].letters, [])
  letters_go_on(sounds[..at], [], sounds[at].letters, ['-'])
}

// The reader's state, when the run that it's in has these sounds.
spec fn reading(done: State, runs: [Run], run: Run, sounds: [Sound]) -> State {
  done.with_row(runs + [Run { ..run, sounds }])
}

// The reader has the sounds `before`, and `word` has the others that come before `at`.
proof fn lyrics_are_read(
  done: State,
  runs: [Run],
  run: Run,
  before: [Sound],
  word: [Char],
  at: Int,
  rest: [Char],
  melody: Melody,
) {
  spec sounds = run.sounds

  require 0 <= at <= sounds.size and are_writable(sounds)
  require if word.size == 0 {
    before == sounds[..at]
  } else {
    at < sounds.size
      and word[0] != '['
      and word.last() == '-'
      and after_lyrics(before, [], word) == sounds[..at]
  }

  claim after_text(reading(done, runs, run, before), word, lyrics_chars(sounds, at) + rest, melody)
    == after_text(reading(done, runs, run, sounds), [], rest, melody)

  decreases sounds.size - at

  if at < sounds.size {
    spec state = reading(done, runs, run, before)
    spec typed = typed_chars(sounds[at])
    spec gap = gap_chars(sounds, at)
    spec later = lyrics_chars(sounds, at + 1) + rest
    spec unbreathed = sounds[..at] + [Sound { ..sounds[at], has_breath: false }]
    spec spoken = reading(done, runs, run, unbreathed)
    sound_is_read(sounds, at)
    if word.size > 0 { hyphen_parts_a_word(before, [], word, typed, sounds[..at]) }
    prove after_lyrics(before, [], word + typed) == unbreathed
    if gap.size == 0 {
      prove lyrics_chars(sounds, at) + rest == typed + later
      word_goes_on(state, word, typed, later, melody)
      lyrics_are_read(done, runs, run, before, word + typed, at + 1, rest, melody)
    } else {
      if sounds[at].has_breath {
        prove lyrics_chars(sounds, at) + rest == typed + [' '] + (['/'] + [gap[0]] + later)
        word_ends(state, word, typed, ' ', ['/'] + [gap[0]] + later, spoken, melody)
        word_ends(
          spoken,
          [],
          ['/'],
          gap[0],
          later,
          reading(done, runs, run, sounds[..at + 1]),
          melody,
        )
      } else {
        prove lyrics_chars(sounds, at) + rest == typed + [gap[0]] + later
        word_ends(state, word, typed, gap[0], later, spoken, melody)
      }

      lyrics_are_read(done, runs, run, sounds[..at + 1], [], at + 1, rest, melody)
    }
  }
}

proof fn same_pin(a: Position, b: Position) {
  require pin_bytes(a).map(byte => Char(byte)) == pin_bytes(b).map(byte => Char(byte))
  claim a == b
}

proof fn pin_names_its_note(melody: Melody, note: Int) {
  require 0 <= note < melody.sung.size

  spec word = pin_chars(melody, note)
  claim range_list(0, melody.sung.size).find_where(other => pin_chars(melody, other) == word)
    == note
  claim word.size > 1 and word[0] == '[' and word[1] is not 'v' | 'n' | 'r'
  claim every char in word { not char.is_space() }

  spec position = melody.notes[melody.sung[note]].position
  pin_is_ascii(position)
  prove every other in 0..melody.sung.size {
    if pin_chars(melody, other) == word { other == note }
  } by {
    same_pin(melody.notes[melody.sung[other]].position, position)
  }
}

proof fn same_heading(a: Position, b: Position, c: Position, d: Position) {
  require refrain_bytes(a, b).map(byte => Char(byte)) == refrain_bytes(c, d).map(byte => Char(byte))
  claim a == c and b == d

  prove refrain_bytes(a, b) == refrain_bytes(c, d)

  prove position_bytes(a).size == position_bytes(c).size

  same_pin(a, c)
}

proof fn heading_names_its_refrain(melody: Melody, refrain: Refrain) {
  require refrain.start < refrain.end <= melody.sung.size
  claim named_refrain(refrain_chars(melody, refrain.start, refrain.end - 1), melody) == refrain

  if named_refrain(refrain_chars(melody, refrain.start, refrain.end - 1), melody) is some(named) {
    same_heading(
      melody.position_of(named.start),
      melody.position_of(named.end - 1),
      melody.position_of(refrain.start),
      melody.position_of(refrain.end - 1),
    )
  }
}

// A refrain's heading is one word, though it has spaces.
proof fn heading_is_one_word(
  state: State,
  first: Position,
  last: Position,
  rest: [Char],
  melody: Melody,
) {
  spec word = refrain_bytes(first, last).map(byte => Char(byte))
  claim after_text(state, [], word + rest, melody) == after_text(state, word, rest, melody)
  claim opening_chars().is_prefix_of(word)

  spec start = position_bytes(first).map(byte => Char(byte))
  spec end = position_bytes(last).map(byte => Char(byte)) + [']']
  word_goes_on(state, [], opening_chars(), [' '] + (start + ([' '] + (end + rest))), melody)
  heading_goes_on(state, opening_chars(), start, [' '] + (end + rest), melody)
  heading_goes_on(state, opening_chars() + [' '] + start, end, rest, melody)
}

proof fn heading_goes_on(state: State, word: [Char], more: [Char], rest: [Char], melody: Melody) {
  require is_open_heading(word) and every char in more { not char.is_space() }
  claim after_text(state, word, [' '] + (more + rest), melody)
    == after_text(state, word + [' '] + more, rest, melody)

  word_goes_on(state, word + [' '], more, rest, melody)
}

// The refrains that the reader knows before it reads the run `at` of the refrains' row.
spec fn known_before(refrains: [Refrain?], runs: [Run], at: Int) -> [Refrain?] {
  next = runs.get(at)?.start else refrains.size
  refrains.map(each => if each is some(refrain) and refrain.start < next { each } else { none })
}

// The reader's state before it reads the run `at` of the row that follows `rows`.
spec fn state_before(rows: [[Run]], runs: [Run], at: Int, refrains: [Refrain?]) -> State {
  done = runs[..at.clamp(0, runs.size)]
  if rows.size == 0 {
    return State { refrains: known_before(refrains, runs, at), rows: [done] }
  }

  State { refrains, rows: if at > 0 { rows + [done] } else { rows } }
}

// A run's pin and lyrics, when the reader has `before` in its row.
proof fn run_is_read(
  done: State,
  before: [Run],
  runs: [Run],
  run: Run,
  rest: [Char],
  melody: Melody,
) {
  require 0 <= run.start < melody.sung.size and are_writable(run.sounds)
  require before == runs + [new_run(run.start)]
    or (before == runs
      and run.is_pinned
      and runs.last() is some(last)
      and last.start < run.start
      and refrain_on(done.refrains, last.start) == refrain_on(done.refrains, run.start))
  claim after_text(done.with_row(before), [], run_chars(run, melody) + rest, melody)
    == after_text(done.with_row(runs + [run]), [], rest, melody)

  spec started = reading(done, runs, run, [])
  spec lyrics = lyrics_chars(run.sounds, 0) + rest
  lyrics_are_read(done, runs, run, [], [], 0, rest, melody)
  if run.is_pinned {
    spec pin = pin_chars(melody, run.start)
    spec gap: Char = if run.sounds.size == 0 { '\n' } else { ' ' }
    pin_names_its_note(melody, run.start)
    prove after_pin(done.with_row(before), pin, melody) == started
    word_ends(done.with_row(before), [], pin, gap, lyrics, started, melody)
  }
}

proof fn refrains_start_runs(runs: [Run], refrains: Refrains) {
  require is_writable(runs, refrains.by_note, true)
  claim every each in refrains.by_note {
    if each is some(refrain) {
      any run in runs { run.start == refrain.start }
    }
  }
}

// No refrain starts between two runs.
proof fn refrain_is_next(runs: [Run], at: Int, refrains: Refrains, refrain: Refrain) {
  require 0 <= at < runs.size and is_writable(runs, refrains.by_note, true)
  require refrains.by_note[runs[at].start] == refrain

  spec known = known_before(refrains.by_note, runs, at)
  spec next = known_before(refrains.by_note, runs, at + 1)
  claim if is_edge(refrains.by_note, runs[at].start) {
    refrain.start == runs[at].start
      and has_room(known, refrain)
      and with_refrain(known, refrain) == next
  } else {
    at > 0
      and known == next
      and refrain_on(next, runs[at - 1].start) == refrain_on(next, runs[at].start)
  }

  refrains_start_runs(runs, refrains)
}

proof fn shared_run_is_read(
  runs: [Run],
  at: Int,
  refrains: Refrains,
  rest: [Char],
  melody: Melody,
) {
  spec by_note = refrains.by_note

  require 0 <= at < runs.size
    and is_writable(runs, by_note, true)
    and by_note.size == melody.sung.size

  spec text = heading_chars(by_note, runs[at].start, melody) + (run_chars(runs[at], melody) + rest)
  claim after_text(state_before([], runs, at, by_note), [], text, melody)
    == after_text(state_before([], runs, at + 1, by_note), [], rest, melody)

  spec run = runs[at]
  spec state = state_before([], runs, at, by_note)
  spec done = State { refrains: known_before(by_note, runs, at + 1), rows: [] }
  spec later = run_chars(run, melody) + rest
  prove state_before([], runs, at + 1, by_note) == done.with_row(runs[..at] + [run])
  if by_note[run.start] is some(refrain) {
    refrain_is_next(runs, at, refrains, refrain)
    if is_edge(by_note, run.start) {
      spec word = refrain_chars(melody, refrain.start, refrain.end - 1)
      spec started = runs[..at] + [new_run(run.start)]
      heading_names_its_refrain(melody, refrain)
      prove after_refrain(state, word, melody) == done.with_row(started)
      prove text == word + (['\n'] + later)
      heading_is_one_word(
        state,
        melody.position_of(refrain.start),
        melody.position_of(refrain.end - 1),
        ['\n'] + later,
        melody,
      )
      prove after_word(state, word, melody) == done.with_row(started)
      prove after_text(state, word, ['\n'] + later, melody)
        == after_text(done.with_row(started), [], later, melody)
      run_is_read(done, started, runs[..at], run, rest, melody)
    } else {
      run_is_read(done, runs[..at], runs[..at], run, rest, melody)
    }
  }
}

proof fn own_notes_have_a_stretch(refrains: [Refrain?], note: Int) {
  require 0 <= note < refrains.size and refrains[note] is none
  claim stretch_from(refrains, 0) is some(first) and first <= note
  decreases note

  if not is_edge(refrains, note) { own_notes_have_a_stretch(refrains, note - 1) }
}

proof fn own_run_is_read(
  rows: [[Run]],
  runs: [Run],
  at: Int,
  by_note: [Refrain?],
  rest: [Char],
  melody: Melody,
) {
  require rows.size > 0
    and 0 <= at < runs.size
    and is_writable(runs, by_note, false)
    and by_note.size == melody.sung.size

  spec text = heading_chars(by_note, runs[at].start, melody) + (run_chars(runs[at], melody) + rest)
  claim after_text(state_before(rows, runs, at, by_note), [], text, melody)
    == after_text(state_before(rows, runs, at + 1, by_note), [], rest, melody)

  spec run = runs[at]
  spec state = state_before(rows, runs, at, by_note)
  spec done = State { refrains: by_note, rows }
  spec later = run_chars(run, melody) + rest
  prove state_before(rows, runs, at + 1, by_note) == done.with_row(runs[..at] + [run])
  own_notes_have_a_stretch(by_note, runs[0].start)
  prove stretch_from(by_note, 0) == runs[0].start
  if is_edge(by_note, run.start) {
    spec word = if at == 0 { verse_chars() } else { next_chars() }
    spec started = runs[..at] + [new_run(run.start)]
    prove at == 0 or stretch_from(by_note, runs[at - 1].start + 1) == run.start
    prove text == word + ['\n'] + later
    prove after_word(state, word, melody) == done.with_row(started)
    word_ends(state, [], word, '\n', later, done.with_row(started), melody)
    run_is_read(done, started, runs[..at], run, rest, melody)
  } else {
    prove state == done.with_row(runs[..at]) and text == later
    run_is_read(done, runs[..at], runs[..at], run, rest, melody)
  }
}

proof fn runs_are_read(
  rows: [[Run]],
  runs: [Run],
  count: Int,
  refrains: Refrains,
  rest: [Char],
  melody: Melody,
) {
  spec by_note = refrains.by_note

  require 0 <= count <= runs.size
    and is_writable(runs, by_note, rows.size == 0)
    and by_note.size == melody.sung.size

  claim after_text(
    state_before(rows, runs, 0, by_note),
    [],
    row_chars(runs[..count], by_note, melody) + rest,
    melody,
  ) == after_text(state_before(rows, runs, count, by_note), [], rest, melody)

  decreases count

  if count > 0 {
    spec run = runs[count - 1]
    spec last = heading_chars(by_note, run.start, melody) + (run_chars(run, melody) + rest)
    runs_are_read(rows, runs, count - 1, refrains, last, melody)
    if rows.size == 0 {
      shared_run_is_read(runs, count - 1, refrains, rest, melody)
    } else {
      own_run_is_read(rows, runs, count - 1, by_note, rest, melody)
    }

    prove row_chars(runs[..count], by_note, melody) + rest
      == row_chars(runs[..count - 1], by_note, melody) + last
  }
}

proof fn row_is_read(rows: [[Run]], runs: [Run], refrains: Refrains, rest: [Char], melody: Melody) {
  spec by_note = refrains.by_note

  require is_writable(runs, by_note, rows.size == 0) and by_note.size == melody.sung.size

  spec state = if rows.size == 0 { first_state(melody) } else { State { refrains: by_note, rows } }
  claim after_text(state, [], row_chars(runs, by_note, melody) + rest, melody)
    == after_text(State { refrains: by_note, rows: rows + [runs] }, [], rest, melody)

  runs_are_read(rows, runs, runs.size, refrains, rest, melody)
  if rows.size == 0 {
    refrains_start_runs(runs, refrains)
    prove known_before(by_note, runs, 0) == first_state(melody).refrains
    prove known_before(by_note, runs, runs.size) == by_note
  }
}

proof fn file_is_read(rows: [[Run]], refrains: Refrains, at: Int, melody: Melody) {
  spec song = State { refrains: refrains.by_note, rows }

  require 0 <= at <= rows.size and rows.size > 0 and song.refrains.size == melody.sung.size
  require every row, runs in rows { is_writable(runs, song.refrains, row == 0) }

  spec state = if at == 0 { first_state(melody) } else { State { ..song, rows: rows[..at] } }
  claim after_text(state, [], file_chars(song, at, melody), melody) == song

  decreases rows.size - at

  if at < rows.size {
    spec later = file_chars(song, at + 1, melody)
    file_is_read(rows, refrains, at + 1, melody)
    row_is_read(rows[..at], rows[at], refrains, later, melody)
  }
}

// So it can't be taken to start with a byte order mark.
proof fn file_starts_plainly(song: State, at: Int, melody: Melody) {
  require 0 <= at <= song.rows.size and song.refrains.size == melody.sung.size
  require every row, runs in song.rows { is_writable(runs, song.refrains, row == 0) }
  require every each in song.refrains {
    if each is some(refrain) { refrain.start < refrain.end <= song.refrains.size }
  }

  claim file_chars(song, at, melody).first() is none | some('[') | some('\n')
  decreases song.rows.size - at

  if at < song.rows.size {
    file_starts_plainly(song, at + 1, melody)
    if song.rows[at].first() is some(run) {
      spec start = heading_chars(song.refrains, run.start, melody) + run_chars(run, melody)
      prove start.first() == '['
      prove row_chars(song.rows[at], song.refrains, melody)
        == start + row_chars(song.rows[at][1..], song.refrains, melody)
    }
  }
}

// The steps that tie the reader and the writer to their models, and the models to each other.
part of words

proof fn chars_have_codes(text: Str) {
  claim chars_of(text).map(char => Int(u32(char))) == utf8_chars(text)
}

proof fn same_chars(a: Str, b: Str) { claim (chars_of(a) == chars_of(b)) == (a == b) }

proof fn word_is_told_apart(word: Str) {
  claim (chars_of(word) == heading_chars()) == (word == verse_heading)
  claim (chars_of(word).size == 0) == word.is_empty()
  claim (chars_of(word).first() == '[') == word.starts_with("[")

  same_chars(word, verse_heading)
}

proof fn ascii_codes(bytes: [u8]) {
  require every byte in bytes { byte < 128 }
  claim is_utf8(bytes) and utf8_chars(bytes) == bytes.map(byte => Int(byte))
}

proof fn ascii_chars(text: Str, bytes: [u8]) {
  require every byte in bytes { byte < 128 }
  claim (chars_of(text) == bytes.map(byte => Char(byte))) == (text.bytes == bytes)

  ascii_codes(bytes)
  chars_have_codes(text)
  unicode.utf8_round_trips_text(text)
  unicode.utf8_round_trips_text(bytes)
}

proof fn pin_is_ascii(position: Position) {
  claim every byte in pin_bytes(position) { byte is '0'..='9' | '[' | ']' | '.' }
}

proof fn pin_is_read(word: Str, melody: Melody) {
  claim every note, index in melody.sung {
    (pin_chars(melody, note) == chars_of(word))
      == (word.bytes == pin_bytes(melody.notes[index].position))
  } by {
    ascii_chars(word, pin_bytes(melody.notes[index].position))
  }
}

proof fn spelling_is_plain(spelling: Spelling) {
  claim chars_of(spelling).size > 0 and every char in chars_of(spelling) { is_plain(char) }
}

proof fn spelled_text_is_a_spelling(text: Str) {
  claim if is_spelled(chars_of(text)) { Spelling.of(text) is not none }

  prove every spelling: Spelling {
    if chars_of(spelling) == chars_of(text) { spelling == text }
  } by {
    same_chars(spelling, text)
  }
}

proof fn lyrics_are_writable(lyrics: [Lyric]) {
  require starts_with_syllable(lyrics)
  claim are_writable(sounds_of(lyrics))

  prove every each in lyrics {
    if not each.is_hold() {
      is_spelled(sound_of(each).letters)
        and sound_of(each).letters.size > 0
        and every char in sound_of(each).letters { is_plain(char) }
    }
  } by {
    if each.syllable is some(named) { spelling_is_plain(named.spelling) }
  }
}

proof fn verse_is_writable(verse: Verse, melody: Melody) {
  require verse.note_count == melody.sung.size
  claim is_writable(runs_of(verse.phrases), melody)

  prove every phrase in verse.phrases { are_writable(sounds_of(phrase.lyrics)) } by {
    lyrics_are_writable(phrase.lyrics)
  }
}

proof fn same_sound(a: Lyric, b: Lyric) {
  require sound_of(a) == sound_of(b)
  claim a == b

  if a.syllable is some(first) and b.syllable is some(second) {
    same_chars(first.spelling, second.spelling)
  }
}

proof fn same_sounds(a: [Lyric], b: [Lyric]) {
  require sounds_of(a) == sounds_of(b)
  claim a == b

  prove every i in 0..a.size { a[i] == b[i] } by { same_sound(a[i], b[i]) }
}

// The model leaves out nothing that could tell two verses apart.
proof fn same_runs(a: Verse, b: Verse) {
  require a.note_count == b.note_count and runs_of(a.phrases) == runs_of(b.phrases)
  claim a == b

  prove every i in 0..a.phrases.size { a.phrases[i] == b.phrases[i] } by {
    same_sounds(a.phrases[i].lyrics, b.phrases[i].lyrics)
    prove i + 1 == a.phrases.size or a.phrases[i + 1].start == b.phrases[i + 1].start
  }
}

proof fn word_goes_on(verses: [[Run]], word: [Char], more: [Char], rest: [Char], melody: Melody) {
  require every char in more { not char.is_space() }
  claim after_text(verses, word, more + rest, melody)
    == after_text(verses, word + more, rest, melody)
  decreases more.size

  if more.size > 0 {
    word_goes_on(verses, word + [more[0]], more[1..], rest, melody)
  }
}

// A space ends a word that has gone on with `more`.
proof fn word_ends(
  verses: [[Run]],
  word: [Char],
  more: [Char],
  space: Char,
  rest: [Char],
  next: [[Run]],
  melody: Melody,
) {
  require space.is_space() and every char in more { not char.is_space() }
  require after_word(verses, word + more, melody) == next
  claim after_text(verses, word, more + [space] + rest, melody)
    == after_text(next, [], rest, melody)
}

proof fn letters_go_on(sounds: [Sound], letters: [Char], more: [Char], rest: [Char]) {
  require every char in more { is_plain(char) }
  claim after_lyrics(sounds, letters, more + rest) == after_lyrics(sounds, letters + more, rest)
  decreases more.size

  if more.size > 0 { letters_go_on(sounds, letters + [more[0]], more[1..], rest) }
}

// What follows a hyphen is read as if it were a word of its own.
proof fn hyphen_parts_a_word(
  sounds: [Sound],
  letters: [Char],
  word: [Char],
  rest: [Char],
  middle: [Sound],
) {
  require word.last() == '-' and after_lyrics(sounds, letters, word) == middle
  claim after_lyrics(sounds, letters, word + rest) == after_lyrics(middle, [], rest)
  decreases word.size

  prove (word + rest)[1..] == word[1..] + rest

  if word.size > 1 {
    if not ends_letters(word[0]) {
      hyphen_parts_a_word(sounds, letters + [word[0]], word[1..], rest, middle)
    } else if after_syllable(sounds, letters) is some(closed)
        and after_mark(closed, word[0]) is some(marked) {
      hyphen_parts_a_word(marked, [], word[1..], rest, middle)
    }
  }
}

proof fn sound_is_read(sounds: [Sound], at: Int) {
  require 0 <= at < sounds.size and are_writable(sounds)

  spec unbreathed = sounds[..at] + [Sound { ..sounds[at], has_breath: false }]
  claim after_lyrics(sounds[..at], [], typed_chars(sounds[at])) == unbreathed
  claim if sounds[at].has_breath {
    after_lyrics(unbreathed, [], ['/']) == sounds[..at + 1]
  } else {
    unbreathed == sounds[..at + 1]
  }

  claim typed_chars(sounds[at]).size > 0 and typed_chars(sounds[at])[0] != '['
  claim every char in typed_chars(sounds[at]) { not char.is_space() }
  claim if sounds[at].has_hyphen { typed_chars(sounds[at]).last() == '-' }

  letters_go_on(sounds[..at], [], sounds[at].letters, [])
  letters_go_on(sounds[..at], [], sounds[at].letters, ['-'])
}

// The reader's state, when the run that it's in has these sounds.
spec fn reading(verses: [[Run]], runs: [Run], run: Run, sounds: [Sound]) -> [[Run]] {
  verses + [runs + [Run { ..run, sounds }]]
}

// The reader has the sounds `before`, and `word` has the others that come before `at`.
proof fn lyrics_are_read(
  verses: [[Run]],
  runs: [Run],
  run: Run,
  before: [Sound],
  word: [Char],
  at: Int,
  rest: [Char],
  melody: Melody,
) {
  spec sounds = run.sounds

  require 0 <= at <= sounds.size and are_writable(sounds)
  require if word.size == 0 {
    before == sounds[..at]
  } else {
    at < sounds.size
      and word[0] != '['
      and word.last() == '-'
      and after_lyrics(before, [], word) == sounds[..at]
  }

  claim after_text(
    reading(verses, runs, run, before),
    word,
    lyrics_chars(sounds, at) + rest,
    melody,
  ) == after_text(reading(verses, runs, run, sounds), [], rest, melody)

  decreases sounds.size - at

  if at < sounds.size {
    spec state = reading(verses, runs, run, before)
    spec typed = typed_chars(sounds[at])
    spec gap = gap_chars(sounds, at)
    spec later = lyrics_chars(sounds, at + 1) + rest
    spec unbreathed = sounds[..at] + [Sound { ..sounds[at], has_breath: false }]
    spec spoken = reading(verses, runs, run, unbreathed)
    sound_is_read(sounds, at)
    if word.size > 0 { hyphen_parts_a_word(before, [], word, typed, sounds[..at]) }
    prove after_lyrics(before, [], word + typed) == unbreathed
    if gap.size == 0 {
      prove lyrics_chars(sounds, at) + rest == typed + later
      word_goes_on(state, word, typed, later, melody)
      lyrics_are_read(verses, runs, run, before, word + typed, at + 1, rest, melody)
    } else {
      if sounds[at].has_breath {
        prove lyrics_chars(sounds, at) + rest == typed + [' '] + (['/'] + [gap[0]] + later)
        word_ends(state, word, typed, ' ', ['/'] + [gap[0]] + later, spoken, melody)
        word_ends(
          spoken,
          [],
          ['/'],
          gap[0],
          later,
          reading(verses, runs, run, sounds[..at + 1]),
          melody,
        )
      } else {
        prove lyrics_chars(sounds, at) + rest == typed + [gap[0]] + later
        word_ends(state, word, typed, gap[0], later, spoken, melody)
      }

      lyrics_are_read(verses, runs, run, sounds[..at + 1], [], at + 1, rest, melody)
    }
  }
}

proof fn same_pin(a: Position, b: Position) {
  require pin_bytes(a).map(byte => Char(byte)) == pin_bytes(b).map(byte => Char(byte))
  claim a == b
}

proof fn pin_names_its_note(melody: Melody, note: Int) {
  require 0 <= note < melody.sung.size

  spec word = pin_chars(melody, note)
  claim range_list(0, melody.sung.size).find_where(other => pin_chars(melody, other) == word)
    == note
  claim word.size > 0 and word[0] == '[' and word != heading_chars()
  claim every char in word { not char.is_space() }

  spec position = melody.notes[melody.sung[note]].position
  pin_is_ascii(position)
  prove word.size > 1 and word[1] != 'v'
  prove every other in 0..melody.sung.size {
    if pin_chars(melody, other) == word { other == note }
  } by {
    same_pin(melody.notes[melody.sung[other]].position, position)
  }
}

// The runs that the reader has before it reads the run `at`.
spec fn runs_before(runs: [Run], at: Int) -> [Run] {
  if 0 < at <= runs.size { runs[..at] } else { [Run { start: 0, is_pinned: false, sounds: [] }] }
}

proof fn run_is_read(verses: [[Run]], runs: [Run], at: Int, rest: [Char], melody: Melody) {
  require 0 <= at < runs.size and is_writable(runs, melody)
  claim after_text(verses + [runs_before(runs, at)], [], run_chars(runs[at], melody) + rest, melody)
    == after_text(verses + [runs[..at + 1]], [], rest, melody)

  spec run = runs[at]
  spec state = verses + [runs_before(runs, at)]
  spec started = reading(verses, runs[..at], run, [])
  spec lyrics = lyrics_chars(run.sounds, 0) + rest
  lyrics_are_read(verses, runs[..at], run, [], [], 0, rest, melody)
  if run.is_pinned {
    spec pin = pin_chars(melody, run.start)
    spec gap: Char = if run.sounds.size == 0 { '\n' } else { ' ' }
    pin_names_its_note(melody, run.start)
    word_ends(state, [], pin, gap, lyrics, started, melody)
  }
}

proof fn runs_are_read(verses: [[Run]], runs: [Run], count: Int, rest: [Char], melody: Melody) {
  require 0 <= count <= runs.size and is_writable(runs, melody)
  claim after_text(verses, [], verse_chars(runs[..count], melody) + rest, melody)
    == after_text(verses + [runs_before(runs, count)], [], rest, melody)
  decreases count

  if count == 0 {
    word_ends(verses, [], heading_chars(), '\n', rest, verses + [runs_before(runs, 0)], melody)
  } else {
    spec last = run_chars(runs[count - 1], melody)
    runs_are_read(verses, runs, count - 1, last + rest, melody)
    run_is_read(verses, runs, count - 1, rest, melody)
    prove verse_chars(runs[..count], melody) + rest
      == verse_chars(runs[..count - 1], melody) + (last + rest)
  }
}

proof fn file_is_read(verses: [[Run]], at: Int, melody: Melody) {
  require 0 <= at <= verses.size and every runs in verses { is_writable(runs, melody) }
  claim after_text(verses[..at], [], file_chars(verses, at, melody), melody) == verses
  decreases verses.size - at

  if at < verses.size {
    spec later = file_chars(verses, at + 1, melody)
    file_is_read(verses, at + 1, melody)
    runs_are_read(verses[..at], verses[at], verses[at].size, later, melody)
  }
}

// Plain models of the reader and the writer, for proofs. The reader's returns none for a text that
// it says nothing about, which includes some that can be read but that the program never writes.
part of words

spec fn chars_of(text: Str) -> [Char] { text.chars.remaining() }

// A hold has no letters.
spec data Sound { letters: List<Char>, has_hyphen: Bool, has_breath: Bool }

// A phrase, without its end.
spec data Run { start: Int, is_pinned: Bool, sounds: List<Sound> }

spec fn sound_of(each: Lyric) -> Sound {
  has_breath = each.has_breath_after
  syllable = each.syllable else return Sound { letters: [], has_hyphen: false, has_breath }
  Sound { letters: chars_of(syllable.spelling), has_hyphen: syllable.has_hyphen, has_breath }
}

spec fn sounds_of(lyrics: [Lyric]) -> [Sound] { lyrics.map(sound_of) }

spec fn run_of(phrase: Phrase) -> Run {
  Run { start: phrase.start, is_pinned: phrase.is_pinned, sounds: sounds_of(phrase.lyrics) }
}

spec fn runs_of(phrases: [Phrase]) -> [Run] { phrases.map(run_of) }

spec fn runs_in(passages: [Passage]) -> [Run] {
  passages.map(each => Run {
    start: each.start,
    is_pinned: each.is_pinned,
    sounds: sounds_of(each.lyrics),
  })
}

spec fn model_of(verses: [List<Passage>]) -> [[Run]] { verses.map(passages => runs_in(passages)) }

spec fn with_last<T: Exact>(items: [T], last: T) -> [T] { items[..max(items.size - 1, 0)] + [last] }

spec fn is_spelled(letters: [Char]) -> Bool {
  any spelling: Spelling { chars_of(spelling) == letters }
}

spec fn after_syllable(sounds: [Sound], letters: [Char]) -> [Sound]? {
  if letters.size == 0 { return sounds }
  if not is_spelled(letters) { return none }
  sounds + [Sound { letters, has_hyphen: false, has_breath: false }]
}

spec fn ends_letters(char: Char) -> Bool {
  char is '-' | '\u{2010}' | '\u{2011}' | '\u{2013}' | '_' | '/'
}

spec fn after_mark(sounds: [Sound], mark: Char) -> [Sound]? {
  last = sounds.last() else return none
  if sounds[0].letters.size == 0 { return none }
  if mark == '_' {
    return sounds + [Sound { letters: [], has_hyphen: false, has_breath: false }]
  }

  if mark == '/' { return with_last(sounds, Sound { ..last, has_breath: true }) }
  if not ends_letters(mark) or last.letters.size == 0 { return none }
  with_last(sounds, Sound { ..last, has_hyphen: true })
}

// `letters` have been read, and `rest` is the rest of their word.
spec fn after_lyrics(sounds: [Sound], letters: [Char], rest: [Char]) -> [Sound]? {
  decreases rest.size

  char = rest.first() else return after_syllable(sounds, letters)
  if not ends_letters(char) { return after_lyrics(sounds, letters + [char], rest[1..]) }
  closed = after_syllable(sounds, letters) else return none
  marked = after_mark(closed, char) else return none
  after_lyrics(marked, [], rest[1..])
}

spec fn pin_bytes(position: Position) -> [u8] {
  "[" + signed_decimal(position.bar) + "." + signed_decimal(position.number) + "]"
}

spec fn pin_chars(melody: Melody, note: Int) -> [Char] {
  index = melody.sung.get(note) else return []
  pin_bytes(melody.notes[index].position).map(byte => Char(byte))
}

spec fn after_pin(runs: [Run], word: [Char], melody: Melody) -> [Run]? {
  last = runs.last() else return none
  start = range_list(0, melody.sung.size).find_where(note => pin_chars(melody, note) == word)
    else return none
  if start > last.start { return runs + [Run { start, is_pinned: true, sounds: [] }] }
  if last.is_pinned or last.sounds.size > 0 { return none }
  with_last(runs, Run { ..last, is_pinned: true })
}

spec fn heading_chars() -> [Char] { ['[', 'v', 'e', 'r', 's', 'e', ']'] }

spec fn after_word(verses: [[Run]], word: [Char], melody: Melody) -> [[Run]]? {
  if word.size == 0 { return verses }
  if word == heading_chars() {
    return verses + [[Run { start: 0, is_pinned: false, sounds: [] }]]
  }

  runs = verses.last() else return none
  if word[0] == '[' {
    pinned = after_pin(runs, word, melody) else return none
    return with_last(verses, pinned)
  }

  last = runs.last() else return none
  sounds = after_lyrics(last.sounds, [], word) else return none
  with_last(verses, with_last(runs, Run { ..last, sounds }))
}

// `word` has been read, and `rest` is the rest of the text.
spec fn after_text(verses: [[Run]], word: [Char], rest: [Char], melody: Melody) -> [[Run]]? {
  decreases rest.size

  char = rest.first() else return after_word(verses, word, melody)
  if not char.is_space() { return after_text(verses, word + [char], rest[1..], melody) }
  next = after_word(verses, word, melody) else return none
  after_text(next, [], rest[1..], melody)
}

spec fn typed_chars(sound: Sound) -> [Char] {
  if sound.letters.size == 0 { return ['_'] }
  if sound.has_hyphen { sound.letters + ['-'] } else { sound.letters }
}

spec fn breath_chars(sound: Sound) -> [Char] {
  if sound.has_breath { [' ', '/'] } else { [] }
}

spec fn gap_chars(sounds: [Sound], at: Int) -> [Char] {
  require 0 <= at < sounds.size

  next = sounds.get(at + 1) else return ['\n']
  if sounds[at].has_hyphen and not sounds[at].has_breath and next.letters.size > 0 {
    []
  } else {
    [' ']
  }
}

// Returns a line of lyrics, from `at` on.
spec fn lyrics_chars(sounds: [Sound], at: Int) -> [Char] {
  decreases sounds.size - at

  sound = sounds.get(at) else return []
  typed_chars(sound) + breath_chars(sound) + gap_chars(sounds, at) + lyrics_chars(sounds, at + 1)
}

spec fn run_chars(run: Run, melody: Melody) -> [Char] {
  if not run.is_pinned { return lyrics_chars(run.sounds, 0) }
  gap: Char = if run.sounds.size == 0 { '\n' } else { ' ' }
  pin_chars(melody, run.start) + [gap] + lyrics_chars(run.sounds, 0)
}

spec fn verse_chars(runs: [Run], melody: Melody) -> [Char] {
  heading_chars() + ['\n'] + runs.flat_map(run => run_chars(run, melody))
}

// Returns the file from the verse `at` on.
spec fn file_chars(verses: [[Run]], at: Int, melody: Melody) -> [Char] {
  decreases verses.size - at

  runs = verses.get(at) else return []
  gap: [Char] = if at > 0 { ['\n'] } else { [] }
  gap + verse_chars(runs, melody) + file_chars(verses, at + 1, melody)
}

spec fn is_plain(char: Char) -> Bool {
  not char.is_space() and not ends_letters(char) and char != '['
}

spec fn are_writable(sounds: [Sound]) -> Bool {
  (sounds.size == 0 or sounds[0].letters.size > 0) and every sound in sounds {
    if sound.letters.size == 0 {
      not sound.has_hyphen
    } else {
      is_spelled(sound.letters) and every char in sound.letters { is_plain(char) }
    }
  }
}

spec fn is_writable(runs: [Run], melody: Melody) -> Bool {
  runs.first()?.start == 0
    and (every run in runs {
      0 <= run.start < melody.sung.size and are_writable(run.sounds)
    })
    and every i in 1..runs.size { runs[i].is_pinned and runs[i - 1].start < runs[i].start }
}

// The words file, which holds a song's verses as they were typed:
//
//     [verse]
//     lam-ma ba-da _ _ /
//     [3.1] ya-ta-than-na
//
// A pin is saved as its bar and note, so that it stays put if an earlier bar gains a note.
part words_model, words_lemmas

import unicode
import ./lyric { Lyric, Spelling }
import ./melody { Melody, Position }
import ./refrain { Refrains }
import ./verse { Passage, Phrase, Verse, make_a_verse }

const verse_heading = "[verse]"
const byte_order_mark = "\u{feff}"

// Returns what follows a lyric. That's a space, unless it ends the line or its word goes straight
// on.
fn gap_after(lyrics: [Lyric], at: Size) -> Str {
  require at < lyrics.size
  claim chars_of(result) == gap_chars(sounds_of(lyrics), at)

  next = lyrics.get(at + 1) else return "\n"
  has_hyphen = lyrics[at].syllable?.has_hyphen == true
  if has_hyphen and not lyrics[at].has_breath_after and not next.is_hold() { "" } else { " " }
}

fn write_lyric(edit text: Text, each: Lyric) {
  claim chars_of(text)
    == chars_of(old text) + typed_chars(sound_of(each)) + breath_chars(sound_of(each))

  text.add(each.typed())
  if each.has_breath_after { text.add(" {lyric.breath_mark}") }
}

fn write_pin(edit text: Text, melody: Melody, note: Size) {
  claim chars_of(text) == chars_of(old text) + pin_chars(melody, note)

  pin = "[{melody.position_of(note)}]"
  text.add(pin)
}

fn write_phrase(edit text: Text, phrase: Phrase, melody: Melody) {
  claim chars_of(text) == chars_of(old text) + run_chars(run_of(phrase), melody)

  if phrase.is_pinned {
    write_pin(edit text, melody, phrase.start)
    text.add(if phrase.lyrics.is_empty() { "\n" } else { " " })
  }

  for at, each in phrase.lyrics {
    invariant chars_of(text) + lyrics_chars(sounds_of(phrase.lyrics), at)
      == chars_of(old text) + run_chars(run_of(phrase), melody)

    write_lyric(edit text, each)
    text.add(gap_after(phrase.lyrics, at))
  }
}

fn write_verse(edit text: Text, verse: Verse, melody: Melody) {
  claim chars_of(text) == chars_of(old text) + verse_chars(runs_of(verse.phrases), melody)

  text.add("{verse_heading}\n")
  for at, phrase in verse.phrases {
    invariant chars_of(text)
      == chars_of(old text) + verse_chars(runs_of(verse.phrases)[..at], melody)

    write_phrase(edit text, phrase, melody)
  }
}

pub fn format(verses: [Frozen<Verse>], melody: Melody) -> Text {
  spec model = verses.map(verse => runs_of(verse.phrases))
  claim chars_of(result) == file_chars(model, 0, melody)

  var text = ""
  for at, verse in verses {
    invariant chars_of(text) + file_chars(model, at, melody) == file_chars(model, 0, melody)

    if at > 0 { text.add("\n") }
    write_verse(edit text, verse.value, melody)
  }

  text
}

pub table Problem  | message: LogLine {
  no_heading       | "comes before the first [verse]"
  bad_pin          | "isn't [verse], or a pin such as [3.1]"
  no_such_note     | "isn't a sung note of this melody, so change or remove that pin"
  pin_out_of_order | "pins a note that isn't after the words and pins before it"
  bad_spelling     | "has a character that can't be in a syllable"
  no_syllable      | "has a mark with no syllable before it"
}

pub data Error { line_number: Int, word: Text, problem: Problem }

pub Error is Shown {
  fn text(self) -> LogLine { "line {@line_number}: {@word} {@problem.message}" }
}

// Returns where the syllable is that a hyphen or a stop would go to.
fn last_syllable(lyrics: [Lyric]) -> Size {
  lyrics.find_last_where(each => not each.is_hold()) else fail Problem.no_syllable
}

// Puts the stops that the text begins with on the syllable before, and returns the rest.
fn add_stops(edit lyrics: List<Lyric>, text: Str) -> Str {
  claim if starts_with_syllable(old lyrics) { starts_with_syllable(lyrics) }

  (stops, rest) = unicode.split_prefix_where(text, lyric.is_stop)
  edit previous = lyrics[last_syllable(lyrics)]
  previous = previous.with_stops(stops) else fail Problem.bad_spelling
  rest
}

fn add_syllable(edit lyrics: List<Lyric>, text: Str) {
  claim if after_syllable(sounds_of(old lyrics), chars_of(text)) is some(sounds) {
    succeeds and sounds_of(lyrics) == sounds
  }

  claim if starts_with_syllable(old lyrics) { starts_with_syllable(lyrics) }

  proof spelled_text_is_a_spelling(text)
  letters = if lyric.starts_with_stop(text) { add_stops(edit lyrics, text) } else { text }
  if letters.is_empty() { return }
  lyrics.push(Lyric.of(Spelling.of(letters) else fail Problem.bad_spelling))
}

fn add_mark(edit lyrics: List<Lyric>, mark: Char) {
  claim if after_mark(sounds_of(old lyrics), mark) is some(sounds) {
    succeeds and sounds_of(lyrics) == sounds
  }

  claim if starts_with_syllable(old lyrics) { starts_with_syllable(lyrics) }

  syllable = last_syllable(lyrics)
  if lyric.is_hyphen(mark) {
    lyrics[syllable].set_hyphen(true)
  } else if mark == lyric.hold_mark {
    lyrics.push(Lyric.hold())
  } else {
    lyrics[lyrics.size - 1].has_breath_after = true
  }
}

spec fn starts_with_syllable(lyrics: [Lyric]) -> Bool {
  lyrics.is_empty() or not lyrics[0].is_hold()
}

fn add_word(edit lyrics: List<Lyric>, word: Str) {
  claim if starts_with_syllable(old lyrics) { starts_with_syllable(lyrics) }
  spec whole = after_lyrics(sounds_of(old lyrics), [], chars_of(word))
  claim if whole is some(sounds) { succeeds and sounds_of(lyrics) == sounds }

  var letters = ""
  for char in word.chars {
    invariant whole is none
      or whole == after_lyrics(sounds_of(lyrics), chars_of(letters), chars_of(_rest))

    if lyric.is_mark(char) {
      add_syllable(edit lyrics, replace(edit letters, ""))
      add_mark(edit lyrics, char)
    } else {
      letters.push_char(char)
    }
  }

  add_syllable(edit lyrics, letters)
}

fn parse_pin(word: Str) -> Position? {
  claim every position: Position {
    if word.bytes == pin_bytes(position) { result == position }
  }

  (bar, number) = (try (try word.strip_prefix("[")).strip_suffix("]")).cut('.')
  Position { bar: try Size.of(try bar.to_int()), number: try Size.of(try (try number).to_int()) }
}

// Any lyrics that the passage before a pin has no room for stay in it, as leftovers.
fn add_pin(edit passages: List<Passage>, word: Str, melody: Melody) {
  proved require is_read_so_far(passages, melody)
  claim is_read_so_far(passages, melody)
  claim if after_pin(runs_in(old passages), chars_of(word), melody) is some(runs) {
    succeeds and runs_in(passages) == runs
  }

  proof pin_is_read(word, melody)
  position = parse_pin(word) else fail Problem.bad_pin
  start = melody.sung_note_at(position) else fail Problem.no_such_note
  edit last = passages[passages.size - 1]
  if start > last.start { return passages.push(Passage { start, is_pinned: true }) }

  // What's left is a pin on the very first note, which has to be the first thing in its verse.
  if last.is_pinned or not last.lyrics.is_empty() { fail Problem.pin_out_of_order }
  last.is_pinned = true
}

spec fn is_read_so_far(passages: [Passage], melody: Melody) -> Bool {
  passages.first()?.start == 0 and make_a_verse(passages, Refrains.new(melody.sung.size))
}

spec fn make_verses(verses: [List<Passage>], melody: Melody) -> Bool {
  every passages in verses { is_read_so_far(passages, melody) }
}

fn read_word(edit verses: List<List<Passage>>, word: Str, melody: Melody) {
  proved require make_verses(verses, melody)
  claim make_verses(verses, melody)
  claim if after_word(model_of(old verses), chars_of(word), melody) is some(model) {
    succeeds and model_of(verses) == model
  }

  proof word_is_told_apart(word)
  if word.is_empty() { return }
  if word == verse_heading { return verses.push([Passage { start: 0 }]) }

  edit passages = verses.last() else fail Problem.no_heading
  if word.starts_with("[") {
    add_pin(edit passages, word, melody)
  } else {
    add_word(edit passages[passages.size - 1].lyrics, word)
  }
}

// Any kind of space ends a word.
fn read_verses(text: Str, melody: Melody) -> List<List<Passage>> {
  claim if succeeds { make_verses(result, melody) }
  spec whole = after_text([], [], chars_of(text), melody)
  claim if whole is some(model) { succeeds and model_of(result) == model }

  var verses = List<List<Passage>>(), word = "", line_number = 1
  {
    for char in text.chars {
      invariant whole is none
        or whole == after_text(model_of(verses), chars_of(word), chars_of(_rest), melody)

      if char.is_space() {
        read_word(edit verses, word, melody)
        word.clear()
        if char == '\n' { line_number += 1 }
      } else {
        word.push_char(char)
      }
    }

    read_word(edit verses, word, melody)
  } catch problem {
    fail Error { line_number, word, problem }
  }

  verses
}

// Returns at least one verse, even from an empty text.
pub fn parse(text: Str, melody: Melody) -> List<Frozen<Verse>> {
  claim if succeeds {
    result.size > 0 and every verse in result { verse.note_count == melody.sung.size }
  }

  claim if not text.starts_with(byte_order_mark)
      and after_text([], [], chars_of(text), melody) is some(model)
      and model.size > 0 {
    succeeds and result.map(verse => runs_of(verse.phrases)) == model
  }

  found = read_verses(text.trim_prefix(byte_order_mark), melody)
  refrains = Frozen.of(Refrains.new(melody.sung.size))
  if found.is_empty() { return [Frozen.of(Verse.of([], refrains))] }

  var verses = List<Frozen<Verse>>()
  for passages in take found { verses.push(Frozen.of(Verse.of(passages, refrains))) }
  verses
}

// What's written is read back as it was, with every syllable, hold, hyphen, breath, pin and
// leftover.
pub proof fn reads_back(verses: [Frozen<Verse>], melody: Melody) {
  require verses.size > 0 and every verse in verses { verse.note_count == melody.sung.size }
  claim if format(verses, melody) returns text { parse(text, melody) == verses }

  spec model = verses.map(verse => runs_of(verse.phrases))
  prove every verse in verses { is_writable(runs_of(verse.phrases), melody) } by {
    verse_is_writable(verse.value, melody)
  }

  file_is_read(model, 0, melody)
  prove every a: Verse {
    every b in verses {
      if a.note_count == b.note_count and runs_of(a.phrases) == runs_of(b.phrases) { a == b.value }
    }
  } by {
    same_runs(a, b.value)
  }
}

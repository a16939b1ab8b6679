// The words file, which holds a song's verses as they were typed:
//
//     [verse]
//     lam-ma ba-da _ _ /
//     [3.1] ya-ta-than-na
//
// A pin is saved as its bar and note, so that it stays put if an earlier bar gains a note.
import unicode
import ./lyric { Lyric, Spelling }
import ./melody { Melody, Position }
import ./verse { Spot, Verse }

const verse_heading = "[verse]"

// Returns the lyrics as words, with a space after each but a syllable whose word goes straight on.
fn join_lyrics(lyrics: [Lyric]) -> Text {
  var text = ""
  for each in lyrics {
    if not text.is_empty() and (each.is_hold() or not text.ends_with("-")) { text.add(" ") }
    text.add(each.typed())
    if each.has_breath_after { text.add(" {lyric.breath_mark}") }
  }

  text
}

fn format_verse(verse: Verse, melody: Melody) -> Text {
  var text = "{verse_heading}\n"
  for phrase in verse.phrases {
    pin = if phrase.is_pinned { "[{melody.position_of(phrase.start)}] " } else { "" }
    line = "{pin}{join_lyrics(phrase.lyrics)}"
    if not line.is_empty() { text.add("{line.trim_end()}\n") }
  }

  text
}

pub fn format(verses: [Frozen<Verse>], melody: Melody) -> Text {
  verses.map(verse => format_verse(verse.value, melody)).join("\n")
}

pub table Problem  | message: LogLine {
  no_heading       | "comes before the first [verse]"
  bad_pin          | "isn't [verse], or a pin such as [3.1]"
  no_such_note     | "isn't a sung note of this melody, so change or remove that pin"
  pin_out_of_order | "pins a note that isn't after the words and pins before it"
  bad_spelling     | "has a character that can't be in a syllable"
  no_syllable      | "has a mark with no syllable before it"
}

pub data Error { line_number: Int, word: Text, problem: Problem }

pub Error is Shown {
  fn text(self) -> LogLine { "line {@line_number}: {@word} {@problem.message}" }
}

// A phrase that's being read. Its end isn't known until the next pin.
type Passage { start: Size = 0, is_pinned: Bool = false, lyrics: List<Lyric> = [] }

fn Passage.add_syllable(edit self, letters: Str) {
  if letters.is_empty() { return }
  @lyrics.push(Lyric.of(Spelling.of(letters) else fail Problem.bad_spelling))
}

fn Passage.add_mark(edit self, mark: Char) {
  last_syllable = @lyrics.find_last_where(each => not each.is_hold()) else fail Problem.no_syllable
  if mark == lyric.hyphen {
    @lyrics[last_syllable].set_hyphen(true)
  } else if mark == lyric.hold_mark {
    @lyrics.push(Lyric.hold())
  } else {
    @lyrics[@lyrics.size - 1].has_breath_after = true
  }
}

fn Passage.add_word(edit self, word: Str) {
  var letters = ""
  for char in word.chars {
    if lyric.is_mark(char) {
      @add_syllable(replace(edit letters, ""))
      @add_mark(char)
    } else {
      letters.push_char(char)
    }
  }

  @add_syllable(letters)
}

fn parse_pin(word: Str) -> Position? {
  (bar, number) = (try (try word.strip_prefix("[")).strip_suffix("]")).cut('.')
  Position { bar: try Size.of(try bar.to_int()), number: try Size.of(try (try number).to_int()) }
}

fn add_pin(edit passages: List<Passage>, word: Str, melody: Melody) {
  position = parse_pin(word) else fail Problem.bad_pin
  start = melody.sung_note_at(position) else fail Problem.no_such_note
  edit last = passages[passages.size - 1]
  if start > last.start { return passages.push(Passage { start, is_pinned: true }) }

  // What's left is a pin on the very first note, which has to be the first thing in its verse.
  if last.is_pinned or not last.lyrics.is_empty() { fail Problem.pin_out_of_order }
  last.is_pinned = true
}

fn read_word(edit verses: List<List<Passage>>, word: Str, melody: Melody) {
  if word == verse_heading { return verses.push([Passage {}]) }

  edit passages = verses.last() else fail Problem.no_heading
  if word.starts_with("[") {
    add_pin(edit passages, word, melody)
  } else {
    passages[passages.size - 1].add_word(word)
  }
}

// The pins go in before the words, so that leftovers stay in their own phrase.
fn build_verse(passages: [Passage], note_count: Size) -> Verse {
  claim result.note_count == note_count

  var verse = Verse.new(note_count)
  {
    for passage in passages {
      if passage.is_pinned { verse.pin(passage.start) }
    }

    for phrase, passage in passages {
      for offset, each in passage.lyrics { verse.insert(Spot { phrase, offset }, each) }
    }
  } catch refusal {
    panic("a passage never starts with a hold, but: {refusal.message}")
  }

  verse
}

// Returns at least one verse, even from an empty text.
pub fn parse(text: Str, melody: Melody) -> List<Frozen<Verse>> {
  claim if succeeds {
    result.size > 0 and every verse in result { verse.note_count == melody.sung.size }
  }

  var verses = List<List<Passage>>()
  for index, line in text.lines() {
    for word in unicode.words(line) {
      read_word(edit verses, word, melody) catch problem {
        fail Error { line_number: index + 1, word, problem }
      }
    }
  }

  if verses.is_empty() { verses.push([Passage {}]) }
  verses.map(passages => Frozen.of(build_verse(passages, melody.sung.size)))
}

// The words file, which holds a song's refrains and verses as they were typed:
//
//     [refrain 5.1 5.3]
//     a-mān _
//
//     [verse]
//     lam-ma ba-da _ _ /
//     [3.1] ya-ta-than-na
//     [next]
//     ḥub-bī
//
// A pin is saved as its bar and note, so that it stays put if an earlier bar gains a note.
part words_model, words_lemmas

import unicode
import ./lyric { Lyric, Spelling }
import ./melody { Melody, Position }
import ./refrain { Refrain, Refrains }
import ./verse { Passage, Phrase, Verse, make_a_verse, share_refrains }

const refrain_opening = "[refrain"
const verse_heading = "[verse]"
const stretch_heading = "[next]"
const byte_order_mark = "\u{feff}"

// Returns what follows a lyric. That's a space, unless it ends the line or its word goes straight
// on.
fn gap_after(lyrics: [Lyric], at: Size) -> Str {
  require at < lyrics.size
  claim chars_of(result) == gap_chars(sounds_of(lyrics), at)

  next = lyrics.get(at + 1) else return "\n"
  has_hyphen = lyrics[at].syllable?.has_hyphen == true
  if has_hyphen and not lyrics[at].has_breath_after and not next.is_hold() { "" } else { " " }
}

fn write_lyric(edit text: Text, each: Lyric) {
  claim chars_of(text)
    == chars_of(old text) + typed_chars(sound_of(each)) + breath_chars(sound_of(each))

  text.add(each.typed())
  if each.has_breath_after { text.add(" {lyric.breath_mark}") }
}

fn write_pin(edit text: Text, melody: Melody, note: Size) {
  claim chars_of(text) == chars_of(old text) + pin_chars(melody, note)

  pin = "[{melody.position_of(note)}]"
  text.add(pin)
}

fn write_phrase(edit text: Text, phrase: Phrase, melody: Melody) {
  claim chars_of(text) == chars_of(old text) + run_chars(run_of(phrase), melody)

  if phrase.is_pinned {
    write_pin(edit text, melody, phrase.start)
    text.add(if phrase.lyrics.is_empty() { "\n" } else { " " })
  }

  for at, each in phrase.lyrics {
    invariant chars_of(text) + lyrics_chars(sounds_of(phrase.lyrics), at)
      == chars_of(old text) + run_chars(run_of(phrase), melody)

    write_lyric(edit text, each)
    text.add(gap_after(phrase.lyrics, at))
  }
}

fn write_refrain(edit text: Text, refrain: Refrain, melody: Melody) {
  claim chars_of(text) == chars_of(old text) + refrain_chars(melody, refrain.start, refrain.end - 1)

  (first, last) = (melody.position_of(refrain.start), melody.position_of(refrain.end - 1))
  heading = "{refrain_opening} {first} {last}]"
  proof ascii_chars(heading, refrain_bytes(first, last))
  text.add(heading)
}

// Writes the heading of any refrain or stretch that starts on a note.
fn write_heading(edit text: Text, refrains: Refrains, note: Size, melody: Melody) {
  claim chars_of(text) == chars_of(old text) + heading_chars(refrains.by_note, note, melody)

  if not refrains.is_edge(note) { return }
  if refrains.on(note) is some(refrain) {
    write_refrain(edit text, refrain, melody)
  } else {
    text.add(if note == refrains.first_own_note() { verse_heading } else { stretch_heading })
  }

  text.add("\n")
}

// Writes a verse's refrains, or else its own words.
fn write_row(edit text: Text, verse: Verse, is_shared: Bool, melody: Melody) {
  claim chars_of(text)
    == chars_of(old text) + row_chars(row_of(verse, is_shared), verse.refrains.by_note, melody)

  phrases =
    verse.phrases.filter(phrase => (verse.refrains.on(phrase.start) is not none) == is_shared)
  for at, phrase in phrases {
    invariant chars_of(text)
      == chars_of(old text) + row_chars(runs_of(phrases)[..at], verse.refrains.by_note, melody)

    write_heading(edit text, verse.refrains.value, phrase.start, melody)
    write_phrase(edit text, phrase.value, melody)
  }
}

pub fn format(verses: [Frozen<Verse>], melody: Melody) -> Text {
  require verses.size > 0
  spec song = State { refrains: verses[0].refrains.by_note, rows: rows_of(verses) }
  claim if (every verse in verses { verse.refrains == verses[0].refrains }) {
    chars_of(result) == file_chars(song, 0, melody)
  }

  var text = ""
  write_row(edit text, verses[0].value, is_shared: true, melody)
  for at, verse in verses {
    invariant if (every each in verses { each.refrains == verses[0].refrains }) {
      chars_of(text) + file_chars(song, at + 1, melody) == file_chars(song, 0, melody)
    }

    if at > 0 or not verse.refrains.is_empty() { text.add("\n") }
    write_row(edit text, verse.value, is_shared: false, melody)
  }

  text
}

pub table Problem   | message: LogLine {
  no_heading        | "comes before the first [verse]"
  bad_pin           | "isn't [verse], [next], or a pin such as [3.1]"
  no_such_note      | "isn't a sung note of this melody, so change or remove that pin"
  pin_out_of_order  | "pins a note that isn't after the words and pins before it"
  bad_spelling      | "has a character that can't be in a syllable"
  no_syllable       | "has a mark with no syllable before it"
  bad_refrain       | "isn't a heading such as [refrain 2.1 2.3], on one line"
  end_not_sung      | "doesn't start and end on sung notes of this melody"
  backwards         | "ends before it starts"
  refrain_too_early | "doesn't start after the refrain before it"
  refrain_too_late  | "comes after the first [verse]"
  no_own_notes      | "leaves the verses no notes of their own"
  no_next_stretch   | "has no stretch of a verse to go on to"
  pin_outside       | "pins a note that's outside its refrain"
  pin_in_refrain    | "pins a refrain's note, so it belongs with that refrain's words"
}

pub data Error { line_number: Int, word: Text, problem: Problem }

pub Error is Shown {
  fn text(self) -> LogLine { "line {@line_number}: {@word} {@problem.message}" }
}

// Returns where the syllable is that a hyphen or a stop would go to.
fn last_syllable(lyrics: [Lyric]) -> Size {
  lyrics.find_last_where(each => not each.is_hold()) else fail Problem.no_syllable
}

// Puts the stops that the text begins with on the syllable before, and returns the rest.
fn add_stops(edit lyrics: List<Lyric>, text: Str) -> Str {
  claim if starts_with_syllable(old lyrics) { starts_with_syllable(lyrics) }

  (stops, rest) = unicode.split_prefix_where(text, lyric.is_stop)
  edit previous = lyrics[last_syllable(lyrics)]
  previous = previous.with_stops(stops) else fail Problem.bad_spelling
  rest
}

fn add_syllable(edit lyrics: List<Lyric>, text: Str) {
  claim if after_syllable(sounds_of(old lyrics), chars_of(text)) is some(sounds) {
    succeeds and sounds_of(lyrics) == sounds
  }

  claim if starts_with_syllable(old lyrics) { starts_with_syllable(lyrics) }

  proof spelled_text_is_a_spelling(text)
  letters = if lyric.starts_with_stop(text) { add_stops(edit lyrics, text) } else { text }
  if letters.is_empty() { return }
  lyrics.push(Lyric.of(Spelling.of(letters) else fail Problem.bad_spelling))
}

fn add_mark(edit lyrics: List<Lyric>, mark: Char) {
  claim if after_mark(sounds_of(old lyrics), mark) is some(sounds) {
    succeeds and sounds_of(lyrics) == sounds
  }

  claim if starts_with_syllable(old lyrics) { starts_with_syllable(lyrics) }

  syllable = last_syllable(lyrics)
  if lyric.is_hyphen(mark) {
    lyrics[syllable].set_hyphen(true)
  } else if mark == lyric.hold_mark {
    lyrics.push(Lyric.hold())
  } else {
    lyrics[lyrics.size - 1].has_breath_after = true
  }
}

fn add_word(edit lyrics: List<Lyric>, word: Str) {
  claim if starts_with_syllable(old lyrics) { starts_with_syllable(lyrics) }
  spec whole = after_lyrics(sounds_of(old lyrics), [], chars_of(word))
  claim if whole is some(sounds) { succeeds and sounds_of(lyrics) == sounds }

  var letters = ""
  for char in word.chars {
    invariant whole is none
      or whole == after_lyrics(sounds_of(lyrics), chars_of(letters), chars_of(_rest))

    if lyric.is_mark(char) {
      add_syllable(edit lyrics, replace(edit letters, ""))
      add_mark(edit lyrics, char)
    } else {
      letters.push_char(char)
    }
  }

  add_syllable(edit lyrics, letters)
}

fn parse_position(text: Str) -> Position? {
  claim every position: Position {
    if text.bytes == position_bytes(position) { result == position }
  }

  (bar, number) = text.cut('.')
  Position { bar: try Size.of(try bar.to_int()), number: try Size.of(try (try number).to_int()) }
}

fn parse_pin(word: Str) -> Position? {
  claim every position: Position {
    if word.bytes == pin_bytes(position) { result == position }
  }

  parse_position(try (try word.strip_prefix("[")).strip_suffix("]"))
}

// Returns a refrain's first and last note.
fn parse_refrain(word: Str) -> (Position, Position)? {
  claim every start: Position {
    every end: Position {
      if word.bytes == refrain_bytes(start, end) { result == (start, end) }
    }
  }

  ends = try (try word.strip_prefix("{refrain_opening} ")).strip_suffix("]")
  (first, last) = ends.trim().cut(' ')
  (try parse_position(first), try parse_position((try last).trim()))
}

// As on the sheet, the first row has the words of all the refrains, and each verse's own follow.
type Reader { refrains: Refrains, rows: List<List<Passage>> = [[]] }
  claim @rows.size > 0 and every row in @rows { make_a_verse(row, @refrains) }

fn Reader.is_in_verse(self) -> Bool { @rows.size > 1 }

fn Reader.row(self) -> edit List<Passage> { @rows[@rows.size - 1] }

// Returns the passage that words are added to.
fn Reader.passage(self) -> edit Passage fails Problem { @row().last() else fail Problem.no_heading }

fn Reader.add_refrain(edit self, word: Str, melody: Melody) {
  proved require @refrains.by_note.size == melody.sung.size
  claim @refrains.by_note.size == melody.sung.size
  claim if after_refrain((old self).state(), chars_of(word), melody) is some(state) {
    succeeds and @state() == state
  }

  proof refrain_is_read(word, melody)
  (first, last) = parse_refrain(word) else fail Problem.bad_refrain
  if @is_in_verse() { fail Problem.refrain_too_late }
  start = melody.sung_note_at(first) else fail Problem.end_not_sung
  end = (melody.sung_note_at(last) else fail Problem.end_not_sung) + 1
  if end <= start { fail Problem.backwards }
  if @row().last() is some(before) and start <= before.start { fail Problem.refrain_too_early }

  refrain = Refrain { start, end }
  match @refrains.refusal(refrain) {
    some(:overlaps) => fail Problem.refrain_too_early
    some(:no_own_notes) => fail Problem.no_own_notes
    none => @refrains.add(refrain)
  }

  prove @refrains.by_note == with_refrain((old @refrains).by_note, refrain)
  @row().push(Passage { start })
}

fn Reader.add_verse(edit self) {
  claim if after_verse((old self).state()) is some(state) { @state() == state }

  @rows.push([Passage { start: @refrains.first_own_note() }])
}

fn Reader.add_stretch(edit self) {
  claim if after_next((old self).state()) is some(state) { succeeds and @state() == state }

  next = @refrains.stretch_from(@passage().start + 1)
  if not @is_in_verse() { fail Problem.no_next_stretch }
  @row().push(Passage { start: next else fail Problem.no_next_stretch })
}

// Any lyrics that the passage before a pin has no room for stay in it, as leftovers.
fn Reader.add_pin(edit self, word: Str, melody: Melody) {
  proved require @refrains.by_note.size == melody.sung.size
  claim if after_pin((old self).state(), chars_of(word), melody) is some(state) {
    succeeds and @state() == state
  }

  proof pin_is_read(word, melody)
  latest = @passage().start
  position = parse_pin(word) else fail Problem.bad_pin
  start = melody.sung_note_at(position) else fail Problem.no_such_note
  if @refrains.on(start) != @refrains.on(latest) {
    fail if @is_in_verse() { Problem.pin_in_refrain } else { Problem.pin_outside }
  }

  if start > latest { return @row().push(Passage { start, is_pinned: true }) }

  // What's left is a pin on the first note under a heading, which has to come straight after that.
  edit last = @passage()
  if start < latest or last.is_pinned or not last.lyrics.is_empty() {
    fail Problem.pin_out_of_order
  }

  last.is_pinned = true
}

fn Reader.read_word(edit self, word: Str, melody: Melody) {
  proved require @refrains.by_note.size == melody.sung.size
  claim @refrains.by_note.size == melody.sung.size
  claim if after_word((old self).state(), chars_of(word), melody) is some(state) {
    succeeds and @state() == state
  }

  proof word_is_told_apart(word)
  if word.is_empty() { return }
  if not word.starts_with("[") {
    add_word(edit @passage().lyrics, word)
  } else if word == verse_heading {
    @add_verse()
  } else if word == stretch_heading {
    @add_stretch()
  } else if word.starts_with(refrain_opening) {
    @add_refrain(word, melody)
  } else {
    @add_pin(word, melody)
  }
}

// This states `Verse.of`'s claims in the model's terms.
fn verse_of(take passages: List<Passage>, refrains: Frozen<Refrains>) -> Verse {
  proved require make_a_verse(passages, refrains.value)
  claim result.refrains == refrains
  claim has_runs(result, runs_in(old passages), true)
    and has_runs(result, runs_in(old passages), false)

  Verse.of(passages, refrains)
}

fn Reader.into_verses(take self) -> List<Frozen<Verse>> {
  spec state = (old self).state()
  claim result.size == state.rows.size - 1 and every at, verse in result {
    is_verse_of(verse.value, state, at + 1) and share_refrains(verse.value, result[0].value)
  }

  refrains = Frozen.of(@refrains)
  var rows = take @rows, verses = List<Frozen<Verse>>()
  shared = verse_of(rows.remove(0), refrains)
  for done, row in take rows {
    invariant verses.size == done and every at, verse in verses {
      is_verse_of(verse.value, state, at + 1) and share_refrains(verse.value, shared)
    }

    verses.push(Frozen.of(verse_of(row, refrains).with_refrains_of(shared)))
  }

  verses
}

// Any kind of space ends a word, except that a refrain's heading runs on to its bracket.
fn read_rows(text: Str, melody: Melody) -> Reader {
  claim if succeeds { result.refrains.by_note.size == melody.sung.size }
  spec whole = after_text(first_state(melody), [], chars_of(text), melody)
  claim if whole is some(state) { succeeds and result.state() == state }

  var reader = Reader { refrains: Refrains.new(melody.sung.size) }, word = "", line_number = 1
  {
    for char in text.chars {
      invariant whole is none
        or whole == after_text(reader.state(), chars_of(word), chars_of(_rest), melody)

      proof word_is_told_apart(word)
      if not char.is_space() {
        word.push_char(char)
      } else if char != '\n' and word.starts_with(refrain_opening) and not word.ends_with("]") {
        word.push(' ')
      } else {
        reader.read_word(word, melody)
        word.clear()
        if char == '\n' { line_number += 1 }
      }
    }

    reader.read_word(word, melody)
  } catch problem {
    fail Error { line_number, word, problem }
  }

  reader
}

// Returns at least one verse, even from an empty text.
pub fn parse(text: Str, melody: Melody) -> List<Frozen<Verse>> {
  claim if succeeds {
    result.size > 0 and every verse in result {
      verse.note_count == melody.sung.size and share_refrains(verse.value, result[0].value)
    }
  }

  claim if not text.starts_with(byte_order_mark)
      and after_text(first_state(melody), [], chars_of(text), melody) is some(state)
      and state.rows.size > 1 {
    succeeds
      and result.size == state.rows.size - 1
      and every at, verse in result { is_verse_of(verse.value, state, at + 1) }
  }

  var reader = read_rows(text.trim_prefix(byte_order_mark), melody)
  if not reader.is_in_verse() { reader.add_verse() }

  reader.into_verses()
}

// What's written is read back as it was, with every refrain, syllable, hold, hyphen, breath, pin
// and leftover.
pub proof fn reads_back(verses: [Frozen<Verse>], melody: Melody) {
  require verses.size > 0 and every verse in verses {
    verse.note_count == melody.sung.size and share_refrains(verse.value, verses[0].value)
  }

  claim if format(verses, melody) returns text { parse(text, melody) == verses }

  spec refrains = verses[0].refrains.value
  spec song = State { refrains: refrains.by_note, rows: rows_of(verses) }
  prove every at, row in song.rows { is_writable(row, song.refrains, at == 0) } by {
    row_is_writable(verses[max(at - 1, 0)].value, at == 0)
  }

  file_is_read(song.rows, refrains, 0, melody)
  file_starts_plainly(song, 0, melody)
  prove every text: Text {
    if chars_of(text) == file_chars(song, 0, melody) { not text.starts_with(byte_order_mark) }
  }

  prove every a: Verse {
    every at, b in verses {
      if is_verse_of(a, song, at + 1) { a == b.value }
    }
  } by {
    same_rows(a, b.value, verses[0].value)
  }
}

// A plain model of what each key does to the words, written from README.md and NOTES.md. It shares
// no code with the editor. Its melody has six sung notes.

const positions: [Str] = ["1.1", "1.2", "1.3", "2.1", "2.3", "2.4"]
const note_count = 6

// A hold's text is _.
data Item { text: Text, has_hyphen: Bool = false, has_breath: Bool = false }

// `runs[n]` has the words that start at note n. Only a pin, or the first note, starts any.
data Words {
  pins: List<Bool> = List.filled(note_count, false),
  runs: List<List<Item>> = List.filled(note_count, List<Item>()),
}

// The cursor is `offset` places after the note `start`, where a run starts.
pub data Cursor { verse: Int = 0, start: Int = 0, offset: Int = 0 }

pub type Model {
  verses: List<Words> = [Words {}],
  pub cursor: Cursor = Cursor {},
  pub readonly letters: Text? = none,  // of the open syllable
  original: Text = "",
  before_adding: (List<Words>, Cursor)? = none,
}

pub type Refused {}

pub fn Model.new() -> Model { Model {} }

pub fn Model.text(self) -> Text {
  var text = ""
  for verse in @verses {
    text.add(" [verse]")
    for note, run in verse.runs {
      if verse.pins[note] { text.add(" [{positions[note]}]") }
      for at, item in run {
        is_joined = at > 0 and text.ends_with("-") and item.text != "_"
        text.add("{if is_joined { "" } else { " " }}{item.text}")
        text.add(
          "{if item.has_hyphen { "-" } else { "" }}{if item.has_breath { " /" } else { "" }}"
        )
      }
    }
  }

  text.trim_prefix(" [verse]").trim()
}

fn Words.start_of(self, note: Int) -> Int { @pins[..=note].find_last_where(pin => pin) else 0 }

fn Words.room(self, start: Int) -> Int {
  (@pins[start + 1..].find_where(pin => pin) else (note_count - start - 1)) + 1
}

fn Model.words(self) -> edit Words { @verses[@cursor.verse] }
fn Model.run(self) -> edit List<Item> { @verses[@cursor.verse].runs[@cursor.start] }
fn Model.is_on_pin(self) -> Bool { @cursor.offset == 0 and @words().pins[@cursor.start] }

fn Model.go_to(edit self, verse: Int, note: Int) {
  start = @verses[verse].start_of(note)
  @cursor = Cursor { verse, start, offset: note - start }
}

// Returns each note and leftover of a verse, in reading order.
fn Model.stops(self, verse: Int) -> List<Cursor> {
  var stops = List<Cursor>()
  for start, run in @verses[verse].runs {
    if @verses[verse].start_of(start) != start { continue }
    for offset in 0..max(run.size, @verses[verse].room(start)) {
      stops.push(Cursor { verse, start, offset })
    }
  }

  stops
}

fn Cursor.is_before(self, other: Cursor) -> Bool {
  (@verse, @start, @offset) < (other.verse, other.start, other.offset)
}

fn Model.previous(self) -> Cursor? {
  @stops(@cursor.verse).last_where(at => at.is_before(@cursor))
}

pub fn Model.toggle_pin(edit self) {
  (start, offset) = (@cursor.start, @cursor.offset)
  if offset >= @words().room(start) { fail Refused {} }
  note = start + offset
  if @is_on_pin() {
    @words().pins[note] = false
    moved = replace(edit @run(), [])
    into = @words().start_of(note)
    @words().runs[into].extend(moved)
  } else {
    if @run().get(offset)?.text == "_" { fail Refused {} }
    moved = @run().split_off(min(offset, @run().size))
    @words().pins[note] = true
    @words().runs[note] = moved
  }

  @go_to(@cursor.verse, note)
}

fn Model.add(edit self, text: Str) {
  if text == "_" and not (0 < @cursor.offset <= @run().size) { fail Refused {} }
  if @cursor.offset > @run().size { @toggle_pin() }
  if @is_on_pin() and not @run().is_empty() { fail Refused {} }
  offset = @cursor.offset
  @run().insert(offset, Item { text })
}

pub fn Model.delete(edit self) {
  @letters = none
  if @before_adding.take() is some((verses, cursor)) {
    (@verses, @cursor) = (verses, cursor)
    return
  }

  offset = @cursor.offset
  if offset >= @run().size { fail Refused {} }
  var run = copy @run()
  removed = run.remove(offset)
  if removed.text != "_" {
    while run.get(offset)?.text == "_" { _ = run.remove(offset) }
  } else if removed.has_breath {
    run[offset - 1].has_breath = true
  }

  if @is_on_pin() and not run.is_empty() { fail Refused {} }
  @run() = run
}

// Returns whether there was an open syllable that still had letters.
pub fn Model.close(edit self) -> Bool {
  letters = @letters.take() else return false
  if letters.is_empty() {
    @delete() catch _ {}
  }

  @before_adding = none
  not letters.is_empty()
}

fn Model.open(edit self) {
  item = @run().get(@cursor.offset) else fail Refused {}
  if item.text == "_" { fail Refused {} }
  (@letters, @original) = (item.text, item.text)
}

fn Model.spell(edit self, letters: Str) {
  offset = @cursor.offset
  text: Text = if letters.is_empty() { @original } else { letters }
  @run()[offset].text = text
  @letters = letters
}

fn Model.toggle_breath(edit self) {
  at = @previous() else fail Refused {}
  edit item = @words().runs[at.start].get(at.offset) else fail Refused {}
  item.has_breath = not item.has_breath
}

// Returns the syllable that a hyphen or a stop goes to, when none is open.
fn Model.syllable_before(self) -> edit Item fails Refused {
  before = @previous() else fail Refused {}
  run = @words().runs[before.start]
  if before.offset >= run.size { fail Refused {} }
  at = run[..=before.offset].find_last_where(item => item.text != "_") else fail Refused {}
  @words().runs[before.start][at]
}

pub const stop_chars = ",.;:!?…،؛؟"

pub const other_hyphens = "\u{2010}\u{2011}\u{2013}"

pub fn Model.type_char(edit self, char: Char) {
  if other_hyphens.char_list().has(char) { return @type_char('-') }

  offset = @cursor.offset
  if char is '[' | ']' | '✓' { fail Refused {} }
  is_stop = stop_chars.char_list().has(char)
  if is_stop and @letters == "" { fail Refused {} }
  if is_stop and @letters is none {
    @syllable_before().text.push_char(char)
  } else if char is not ' ' | '-' | '_' | '/' {
    if @letters is some(letters) { return @spell("{letters}{char}") }
    before = (@verses, @cursor)
    @add("{char}")
    (@letters, @original) = ("{char}", "{char}")
    @before_adding = before
  } else if char == '-' and @letters is none {
    @syllable_before().has_hyphen = true
  } else {
    if @close() {
      if char is ' ' | '-' { @run()[offset].has_hyphen = char == '-' }
      @cursor.offset += 1
    }

    if char == '/' { @toggle_breath() }
    if char == '_' {
      @add("_")
      @cursor.offset += 1
    }
  }
}

pub fn Model.enter(edit self) {
  if @letters is none { @open() } else if @close() { @cursor.offset += 1 }
}

// Each of the tests' letters is one character.
pub fn Model.backspace(edit self) {
  if @letters?.char_count() == 1 and @before_adding is not none { return @delete() }
  if @letters is some(letters) and letters != "" {
    var kept = copy letters
    _ = kept.pop()
    return @spell(kept)
  }

  _ = @close()
  at = @previous() else return
  item = if at.start == @cursor.start { @run().get(at.offset) } else { none }
  if item?.has_breath == true { return @toggle_breath() }

  @cursor = at
  if (item else return).text == "_" { return @delete() }
  @run()[at.offset].has_hyphen = false
  @open()
}

pub fn Model.left(edit self) { @cursor = @previous() else @cursor }

pub fn Model.right(edit self) {
  past_end = Cursor { ..@cursor, offset: max(@cursor.offset, @run().size) }
  @cursor = @stops(@cursor.verse).first_where(at => @cursor.is_before(at)) else past_end
}

pub fn Model.home(edit self) { @go_to(@cursor.verse, 0) }

pub fn Model.end(edit self) {
  @go_to(@cursor.verse, note_count - 1)
  @cursor.offset = @run().size
}

// Tab stops at the first of some unfilled notes, and at the first of some leftovers.
pub fn Model.tab(edit self) {
  var ends = List<Cursor>()
  for verse, words in @verses {
    for at in @stops(verse) {
      if at.offset == min(words.runs[at.start].size, words.room(at.start)) { ends.push(at) }
    }
  }

  @cursor = (ends.first_where(at => @cursor.is_before(at)) else ends.first()) else fail Refused {}
}

pub fn Model.add_verse(edit self) {
  @verses.insert(@cursor.verse + 1, Words {})
  @go_to(@cursor.verse + 1, 0)
}

pub fn Model.remove_verse(edit self) {
  if @verses.size == 1 { fail Refused {} }
  note = @cursor.start + min(@cursor.offset, @words().room(@cursor.start) - 1)
  _ = @verses.remove(@cursor.verse)
  @go_to(min(@cursor.verse, @verses.size - 1), note)
}

// Returns the same words with no syllable open, as undo leaves them.
pub fn Model.as_undone(self) -> Model { Model { verses: @verses } }

// A plain model of what each key does to the words, written from README.md and NOTES.md. It shares
// no code with the editor. Its melody has six sung notes.

const positions: [Str] = ["1.1", "1.2", "1.3", "2.1", "2.3", "2.4"]
const note_count = 6

// A hold's text is _.
data Item { text: Text, has_hyphen: Bool = false, has_breath: Bool = false }

// `runs[n]` has the words that start at note n. Only a pin, or the first note of a refrain or a
// stretch, starts any.
data Words {
  pins: List<Bool> = List.filled(note_count, false),
  runs: List<List<Item>> = List.filled(note_count, List<Item>()),
}

// The cursor is `offset` places after the note `start`, where a run starts.
pub data Cursor { verse: Int = 0, start: Int = 0, offset: Int = 0 }

pub type Model {
  verses: List<Words> = [Words {}],  // These have nothing on a refrain's notes.
  refrains: Words = Words {},
  refrain_starts: List<Int?> = List<Int?>.filled(note_count, none),  // by note
  pub marking_start: Int? = none,
  pub cursor: Cursor = Cursor {},
  pub readonly letters: Text? = none,  // of the open syllable
  original: Text = "",
  before_adding: (List<Words>, Words, Cursor)? = none,
}

pub data Refused {}

pub fn Model.new() -> Model { Model {} }

fn Model.is_shared(self, note: Int) -> Bool { @refrain_starts[note] is not none }

fn Model.is_first(self, note: Int) -> Bool {
  note == 0 or @refrain_starts[note] != @refrain_starts[note - 1]
}

fn Model.last_of(self, first: Int) -> Int {
  @refrain_starts.find_last_where(each => each == first) else panic("it isn't a refrain")
}

fn Model.write(self, edit text: Text, words: Words, note: Int) {
  if words.pins[note] { text.add(" [{positions[note]}]") }
  for at, item in words.runs[note] {
    is_same_word = at > 0 and text.ends_with("-") and item.text != "_"
    text.add("{if is_same_word { "" } else { " " }}{item.text}")
    text.add("{if item.has_hyphen { "-" } else { "" }}{if item.has_breath { " /" } else { "" }}")
  }
}

pub fn Model.text(self) -> Text {
  var text = ""
  for note in 0..note_count {
    if @refrain_starts[note] == note {
      text.add(" [refrain {positions[note]} {positions[@last_of(note)]}]")
    }

    @write(edit text, @refrains, note)
  }

  for verse in @verses {
    var heading = "verse"
    for note in 0..note_count {
      if @is_first(note) and not @is_shared(note) { text.add(" [{replace(edit heading, "next")}]") }
      @write(edit text, verse, note)
    }
  }

  text.trim_prefix(" [verse]").trim()
}

fn Model.words_at(self, verse: Int, note: Int) -> edit Words {
  if @is_shared(note) { @refrains } else { @verses[verse] }
}

fn Model.starts_run(self, verse: Int, note: Int) -> Bool {
  note == note_count or @is_first(note) or @words_at(verse, note).pins[note]
}

fn Model.start_of(self, verse: Int, note: Int) -> Int {
  if @starts_run(verse, note) { note } else { @start_of(verse, note - 1) }
}

fn Model.room(self, verse: Int, start: Int) -> Int {
  if @starts_run(verse, start + 1) { 1 } else { 1 + @room(verse, start + 1) }
}

fn Model.words(self) -> edit Words { @words_at(@cursor.verse, @cursor.start) }

fn Model.run_at(self, at: Cursor) -> edit List<Item> {
  @words_at(at.verse, at.start).runs[at.start]
}

fn Model.run(self) -> edit List<Item> { @words().runs[@cursor.start] }
fn Model.is_on_pin(self) -> Bool { @cursor.offset == 0 and @words().pins[@cursor.start] }

fn Model.place(self, verse: Int, note: Int) -> Cursor {
  start = @start_of(verse, note)
  Cursor { verse, start, offset: note - start }
}

fn Model.go_to(edit self, verse: Int, note: Int) { @cursor = @place(verse, note) }

// Returns each note and leftover of a verse, in reading order.
fn Model.places(self, verse: Int) -> List<Cursor> {
  var places = List<Cursor>()
  for start in 0..note_count {
    if not @starts_run(verse, start) { continue }
    for offset in 0..max(@run_at(Cursor { verse, start }).size, @room(verse, start)) {
      places.push(Cursor { verse, start, offset })
    }
  }

  places
}

fn Cursor.is_before(self, other: Cursor) -> Bool {
  (@verse, @start, @offset) < (other.verse, other.start, other.offset)
}

fn Model.previous(self) -> Cursor? {
  @places(@cursor.verse).last_where(at => at.is_before(@cursor))
}

pub fn Model.toggle_pin(edit self) {
  (start, offset) = (@cursor.start, @cursor.offset)
  if offset >= @room(@cursor.verse, start) { fail Refused {} }
  note = start + offset
  if @is_on_pin() {
    @words().pins[note] = false
    moved = replace(edit @run(), [])
    into = @start_of(@cursor.verse, note)
    @words().runs[into].extend(moved)
  } else {
    if @run().get(offset)?.text == "_" { fail Refused {} }
    moved = @run().split_off(min(offset, @run().size))
    @words().pins[note] = true
    @words().runs[note] = moved
  }

  @go_to(@cursor.verse, note)
}

fn Model.add(edit self, text: Str) {
  if text == "_" and not (0 < @cursor.offset <= @run().size) { fail Refused {} }
  if @cursor.offset > @run().size { @toggle_pin() }
  if @is_on_pin() and not @run().is_empty() { fail Refused {} }
  offset = @cursor.offset
  @run().insert(offset, Item { text })
}

pub fn Model.delete(edit self) {
  @letters = none
  if @before_adding.take() is some((verses, refrains, cursor)) {
    (@verses, @refrains, @cursor) = (verses, refrains, cursor)
    return
  }

  offset = @cursor.offset
  if offset >= @run().size { fail Refused {} }
  var run = copy @run()
  removed = run.remove(offset)
  if removed.text != "_" {
    while run.get(offset)?.text == "_" { _ = run.remove(offset) }
  } else if removed.has_breath {
    run[offset - 1].has_breath = true
  }

  if @is_on_pin() and not run.is_empty() { fail Refused {} }
  @run() = run
}

// Only a pin or the edge of a refrain ends a run, so the two have to be in the same one.
pub fn Model.join(edit self) {
  offset = @cursor.offset
  if @letters == "" or offset + 1 >= @run().size { fail Refused {} }
  (first, second) = (@run()[offset], @run()[offset + 1])
  if first.text == "_" or second.text == "_" or first.has_breath { fail Refused {} }
  text = [first.text, second.text].join(if first.has_hyphen { "" } else { "\u{203f}" })
  @run() = @run()[..offset] + [Item { ..second, text }] + @run()[offset + 2..]
  (@letters, @before_adding) = (none, none)
}

// Returns whether there was an open syllable that still had letters.
pub fn Model.close(edit self) -> Bool {
  letters = @letters.take() else return false
  if letters.is_empty() {
    @delete() catch _ {}
  }

  @before_adding = none
  not letters.is_empty()
}

fn Model.open(edit self) {
  item = @run().get(@cursor.offset) else fail Refused {}
  if item.text == "_" { fail Refused {} }
  (@letters, @original) = (item.text, item.text)
}

fn Model.spell(edit self, letters: Str) {
  offset = @cursor.offset
  text: Text = if letters.is_empty() { @original } else { letters }
  @run()[offset].text = text
  @letters = letters
}

fn Model.toggle_breath(edit self) {
  at = @previous() else fail Refused {}
  edit item = @run_at(at).get(at.offset) else fail Refused {}
  item.has_breath = not item.has_breath
}

// Returns the syllable that a hyphen or a stop goes to, when none is open.
fn Model.syllable_before(self) -> edit Item fails Refused {
  before = @previous() else fail Refused {}
  run = @run_at(before)
  if before.offset >= run.size { fail Refused {} }
  at = run[..=before.offset].find_last_where(item => item.text != "_") else fail Refused {}
  @run_at(before)[at]
}

pub const stop_chars = ",.;:!?…،؛؟"

pub const other_hyphens = "\u{2010}\u{2011}\u{2013}"

pub fn Model.type_char(edit self, char: Char) {
  if other_hyphens.char_list().has(char) { return @type_char('-') }

  offset = @cursor.offset
  if char is '[' | ']' | '✓' { fail Refused {} }
  is_stop = stop_chars.char_list().has(char)
  if is_stop and @letters == "" { fail Refused {} }
  if is_stop and @letters is none {
    @syllable_before().text.push_char(char)
  } else if char is not ' ' | '-' | '_' | '/' {
    if @letters is some(letters) { return @spell("{letters}{char}") }
    before = (@verses, @refrains, @cursor)
    @add("{char}")
    (@letters, @original) = ("{char}", "{char}")
    @before_adding = before
  } else if char == '-' and @letters is none {
    @syllable_before().has_hyphen = true
  } else {
    if @close() {
      if char is ' ' | '-' { @run()[offset].has_hyphen = char == '-' }
      @cursor.offset += 1
    }

    if char == '/' { @toggle_breath() }
    if char == '_' {
      @add("_")
      @cursor.offset += 1
    }
  }
}

pub fn Model.enter(edit self) {
  if @letters is none { @open() } else if @close() { @cursor.offset += 1 }
}

// Each of the tests' letters is one character.
pub fn Model.backspace(edit self) {
  if @letters?.char_count() == 1 and @before_adding is not none { return @delete() }
  if @letters is some(letters) and letters != "" {
    var kept = copy letters
    _ = kept.pop()
    return @spell(kept)
  }

  _ = @close()
  at = @previous() else return
  item = if at.start == @cursor.start { @run().get(at.offset) } else { none }
  if item?.has_breath == true { return @toggle_breath() }

  @cursor = at
  if (item else return).text == "_" { return @delete() }
  @run()[at.offset].has_hyphen = false
  @open()
}

pub fn Model.left(edit self) { @cursor = @previous() else @cursor }

pub fn Model.right(edit self) {
  past_end = Cursor { ..@cursor, offset: max(@cursor.offset, @run().size) }
  @cursor = @places(@cursor.verse).first_where(at => @cursor.is_before(at)) else past_end
}

pub fn Model.home(edit self) { @go_to(@cursor.verse, 0) }

pub fn Model.end(edit self) {
  @go_to(@cursor.verse, note_count - 1)
  @cursor.offset = @run().size
}

fn Model.is_loose(self, at: Cursor) -> Bool {
  at.offset == min(@run_at(at).size, @room(at.verse, at.start))
}

// Tab goes to the first of some unfilled notes, and to the first of some leftovers. It takes the
// refrains, and then each verse.
pub fn Model.tab(edit self) {
  shared = @places(@cursor.verse).filter(at => @is_shared(at.start) and @is_loose(at))
  var own = List<Cursor>()
  for verse in 0..@verses.size {
    own.append(@places(verse).filter(at => not @is_shared(at.start) and @is_loose(at)))
  }

  later = if @is_shared(@cursor.start) {
    shared.filter(at => @cursor.is_before(at)) + own
  } else {
    own.filter(at => @cursor.is_before(at))
  }

  @cursor = (later + shared + own).first() else fail Refused {}
}

pub fn Model.add_verse(edit self) {
  @verses.insert(@cursor.verse + 1, Words {})
  @go_to(@cursor.verse + 1, @refrain_starts.find(none) else panic("every note is in a refrain"))
}

pub fn Model.remove_verse(edit self) {
  if @verses.size == 1 { fail Refused {} }
  note = @cursor.start + min(@cursor.offset, @room(@cursor.verse, @cursor.start) - 1)
  _ = @verses.remove(@cursor.verse)
  @go_to(min(@cursor.verse, @verses.size - 1), note)
}

// What a verse has on one note, and left over after it.
data Slot { item: Item?, is_pinned: Bool, leftovers: List<Item> }

fn Model.slots(self, verse: Int) -> List<Slot> {
  List.filled_by(note_count, note => {
    at = @place(verse, note)
    run = @run_at(at)
    Slot {
      item: run.get(at.offset),
      is_pinned: @words_at(verse, note).pins[note],
      leftovers: if @starts_run(verse, note + 1) {
        run[min(at.offset + 1, run.size)..]
      } else {
        []
      },
    }
  })
}

// Writes every verse's words out again, after the refrains have changed.
fn Model.refill(edit self, verses: [List<Slot>]) {
  for verse, slots in verses {
    (@verses[verse], @refrains) = (Words {}, Words {})
    for note, slot in slots {
      @words_at(verse, note).pins[note] = slot.is_pinned
      at = @place(verse, note)
      if slot.item is some(item) { @run_at(at).push(item) }
      @run_at(at).extend(slot.leftovers)
    }
  }
}

fn Model.make_refrain(edit self, first: Int, last: Int) {
  var verses = List.filled_by(@verses.size, verse => @slots(verse))
  if @refrain_starts.count(each => each is none) == last + 1 - first { fail Refused {} }
  if verses.any(slots => slots[first].item?.text == "_" or slots.get(last + 1)?.item?.text == "_") {
    fail Refused {}
  }

  for note in first..=last {
    item = verses[@cursor.verse][note].item
    if @is_shared(note) or verses.any(slots => not slots[note].leftovers.is_empty()) {
      fail Refused {}
    }

    if verses.any(slots => slots[note].item is not none and slots[note].item != item) {
      fail Refused {}
    }

    is_pinned = item?.text != "_" and verses.any(slots => slots[note].is_pinned)
    for edit slots in verses { slots[note] = Slot { item, is_pinned, leftovers: [] } }
  }

  for note in first..=last { @refrain_starts[note] = first }
  @refill(verses)
}

fn Model.dissolve(edit self, first: Int) {
  last = @last_of(first)
  var verses = List.filled_by(@verses.size, verse => @slots(verse))
  for edit slots in verses {
    slots[first].is_pinned = true
    if last + 1 < note_count and not @is_shared(last + 1) { slots[last + 1].is_pinned = true }
  }

  for note in first..=last { @refrain_starts[note] = none }
  @refill(verses)
}

// A refrain that's refused ends the marking, so that doesn't count as a refused key.
pub fn Model.refrain_key(edit self) {
  note = @cursor.start + @cursor.offset
  is_on_note = @cursor.offset < @room(@cursor.verse, @cursor.start)
  if @marking_start.take() is some(other) {
    if not is_on_note { return }
    @make_refrain(min(other, note), max(other, note)) catch Refused { return }
    @go_to(@cursor.verse, note)
  } else if @refrain_starts[@cursor.start] is some(first) {
    @dissolve(first)
  } else if is_on_note {
    @marking_start = note
  } else {
    fail Refused {}
  }
}

// Returns the header's counts of unfilled notes and of leftovers.
pub fn Model.counts(self) -> (Int, Int) {
  var unfilled = 0, leftover = 0
  for verse in 0..@verses.size {
    for note, slot in @slots(verse) {
      if verse > 0 and @is_shared(note) { continue }
      if slot.item is none { unfilled += 1 }
      leftover += slot.leftovers.size
    }
  }

  (unfilled, leftover)
}

// Returns the same words with no syllable open, as undo leaves them.
pub fn Model.as_undone(self) -> Model {
  Model { verses: @verses, refrains: @refrains, refrain_starts: @refrain_starts }
}

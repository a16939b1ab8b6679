// Generated songs, with a plain model of what a singer should see, and a way to read a page by its
// columns. Nothing here calls the program's own layout.

type Pitch = Int where 0 <= it < 6
type Length = Int where 0 <= it < 4
type Letters = Int where 0 <= it < 9
type Holds = Int where 0 <= it <= 2
type VerseCount = Int where 1 <= it <= 12

const pitches: [Str] = ["C", "r", "Ed4", "Sol#4", "r", "F+"]
const lengths: [Str] = ["4", "16.", "8t", "1"]

const spellings: [Str] = [
  "a",
  "r",
  "ḥa",
  "h\u{323}a",
  "夜",
  "夜空の",
  "3ein",
  "ma'",
  "muwashshaḥāt",
]

// What a verse has at one note: whether it's pinned, and words that are added to the latest phrase.
data Entry {
  is_pinned: Bool,
  has_words: Bool,
  letters: Letters,
  is_numbered: Bool,
  has_hyphen: Bool,
  holds: Holds,
  breath_after: Holds?,
}

// A sung note is the verses' own, starts a refrain, or goes with the sung note before it.
type Role = own | new_refrain | as_before

data Beat {
  pitch: Pitch,
  length: Length,
  ends_bar: Bool,
  has_breath: Bool,
  role: Role,
  entries: [Entry; 3],
}

// The first beat is sung, but may have rests before it.
pub data Sample {
  rests: Holds,
  first: Beat,
  later: List<Beat>,
  verse_count: VerseCount,
  has_refrains: Bool,
}

pub data ModelNote {
  pitch: Text,
  length: Text,
  bar: Int,
  number: Int,
  ends_bar: Bool,
  has_breath: Bool,
  is_shared: Bool = false,  // It's sung, in a refrain.
  is_first: Bool = false,   // It's the first sung note of a refrain or a stretch.
}

// `text` is a syllable with any hyphen, _ for a hold, [] for an unfilled note, or empty for a rest.
pub data Word { text: Text, has_breath: Bool = false }

// What one verse shows at one note. The leftovers are those that would come straight after it.
pub data Slot { word: Word, is_pinned: Bool = false, leftovers: List<Word> = [] }

pub data Model {
  tune: Text = "",
  words: Text = "",
  notes: List<ModelNote> = [],
  refrains: List<Slot> = [],      // These are empty under the verses' own notes.
  verses: List<List<Slot>> = [],  // These are empty under the refrains.
}

// Returns what a verse sings at a note, whichever row shows it.
pub fn Model.slot(self, verse: Size, note: Size) -> Slot {
  if @notes[note].is_shared { @refrains[note] } else { @verses[verse][note] }
}

// Returns each row of words. The refrains' is first.
pub fn Model.rows(self) -> List<List<Slot>> { [@refrains] + @verses }

pub fn ModelNote.position(self) -> Text { "{@bar}.{@number}" }

fn Entry.words(self, index: Size) -> List<Word> {
  if not @has_words { return [] }
  number = if @is_numbered { "{index}" } else { "" }
  syllable = "{spellings[@letters]}{number}{if @has_hyphen { "-" } else { "" }}"
  List.filled_by(@holds + 1, at => Word {
    text: if at == 0 { syllable } else { "_" },
    has_breath: @breath_after == at,
  })
}

fn Model.add_notes(edit self, beats: [Beat]) {
  var bar = 1, number = 1
  for index, beat in beats {
    (pitch, length) = (pitches[beat.pitch], lengths[beat.length])
    @tune.add("{pitch}:{length} {if beat.has_breath { "/ " } else { "" }}")
    if beat.ends_bar { @tune.add("| ") }

    next = beats.get(index + 1)
    has_breath = beat.has_breath or (next is some(later) and pitches[later.pitch] == "r")
    ends_bar = beat.ends_bar or next is none
    @notes.push(ModelNote { pitch, length, bar, number, ends_bar, has_breath })
    (bar, number) = if beat.ends_bar { (bar + 1, 1) } else { (bar, number + 1) }
  }
}

// The last sung note is the verses' own, if no other is.
fn Model.add_roles(edit self, roles: [Role]) {
  sung = List.filled_by(@notes.size, index => index).filter(index => @notes[index].pitch != "r")
  var is_shared = false, has_own = false
  for at, index in sung {
    role: Role = if at + 1 == sung.size and not has_own { :own } else { roles[index] }
    @notes[index].is_first = at == 0 or role is :new_refrain or (role is :own and is_shared)
    if role is not :as_before { is_shared = role is :new_refrain }
    @notes[index].is_shared = is_shared
    has_own = has_own or not is_shared
  }
}

fn Model.refrain_heading(self, first: Size) -> Text {
  var last = first
  for index in first + 1..@notes.size {
    if @notes[index].is_first { break }
    if @notes[index].is_shared { last = index }
  }

  "[refrain {@notes[first].position()} {@notes[last].position()}]"
}

// Writes the refrains' words or a verse's, and returns its row.
fn Model.add_row(edit self, entries: [Entry], is_shared: Bool) -> List<Slot> {
  is_in_row = @notes.map(note => note.pitch != "r" and note.is_shared == is_shared)
  var phrases: List<List<Word>> = [[]], phrase_of_note = List<Size>(), slots = List<Slot>()
  for index, note in @notes {
    if is_in_row[index] and note.is_first {
      heading: Text = if phrases.size == 1 { "[verse]" } else { "[next]" }
      @words.add(" {if is_shared { @refrain_heading(index) } else { heading }}")
      phrases.push([])
    }

    is_pinned = entries[index].is_pinned and is_in_row[index]
    if is_pinned {
      @words.add(" [{note.bar}.{note.number}]")
      phrases.push([])
    }

    if is_in_row[index] {
      for word in entries[index].words(index) {
        @words.add(" {word.text}{if word.has_breath { " /" } else { "" }}")
        phrases[phrases.size - 1].push(word)
      }
    }

    phrase_of_note.push(phrases.size - 1)
    slots.push(Slot { word: Word { text: "" }, is_pinned })
  }

  for index in 0..@notes.size {
    if not is_in_row[index] { continue }
    edit waiting = phrases[phrase_of_note[index]]
    slots[index].word = if waiting.is_empty() { Word { text: "[]" } } else { waiting.remove(0) }
  }

  for index in reverse 0..@notes.size {
    if not is_in_row[index] { continue }
    slots[index].leftovers = replace(edit phrases[phrase_of_note[index]], [])
  }

  @words.add("\n")
  slots
}

pub fn Sample.model(self) -> Model {
  first = if pitches[@first.pitch] == "r" { Beat { ..@first, pitch: 0 } } else { @first }
  beats = List.filled(@rests, Beat { ..first, pitch: 1 }) + [first] + @later
  var model = Model {}
  model.add_notes(beats)
  model.add_roles(beats.map(beat => if @has_refrains { beat.role } else { :own }))
  model.refrains = model.add_row(beats.map(beat => beat.entries[2]), is_shared: true)
  for verse in 0..@verse_count {
    entries =
      List.filled_by(beats.size, at => beats[(at + verse / 3) % beats.size].entries[verse % 3])
    row = model.add_row(entries, is_shared: false)
    model.verses.push(row)
  }

  model
}

// Returns what's in each of a row's columns. The second half of a wide letter is empty.
pub fn columns_of(row: Str) -> List<Text> {
  var columns = List<Text>()
  for char in row.chars {
    if char == '\u{323}' {
      columns[columns.size - 1].push_char(char)
    } else {
      columns.push("{char}")
      if char is '夜' | '空' | 'の' { columns.push("") }
    }
  }

  columns
}

pub fn between(columns: [Text], start: Size, end: Size) -> Text {
  columns[min(start, columns.size)..min(end, columns.size)].join("")
}

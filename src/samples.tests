// Generated songs, with a plain model of what a singer should see, and a way to read a page by its
// columns. Nothing here calls the program's own layout.

type Pitch = Int where 0 <= it < 6
type Length = Int where 0 <= it < 4
type Letters = Int where 0 <= it < 9
type Holds = Int where 0 <= it <= 2
type VerseCount = Int where 1 <= it <= 12

const pitches: [Str] = ["C", "r", "Ed4", "Sol#4", "r", "F+"]
const lengths: [Str] = ["4", "16.", "8t", "1"]

const spellings: [Str] = [
  "a",
  "r",
  "ḥa",
  "h\u{323}a",
  "夜",
  "夜空の",
  "3ein",
  "ma'",
  "muwashshaḥāt",
]

// What a verse has at one note: whether it's pinned, and words that are added to the latest phrase.
data Entry {
  is_pinned: Bool,
  has_words: Bool,
  letters: Letters,
  is_numbered: Bool,
  has_hyphen: Bool,
  holds: Holds,
  breath_after: Holds?,
}

data Beat { pitch: Pitch, length: Length, ends_bar: Bool, has_breath: Bool, entries: [Entry; 3] }

// The first beat is sung, but may have rests before it.
pub data Sample { rests: Holds, first: Beat, later: List<Beat>, verse_count: VerseCount }

pub data ModelNote {
  pitch: Text,
  length: Text,
  bar: Int,
  number: Int,
  ends_bar: Bool,
  has_breath: Bool,
}

// `text` is a syllable with any hyphen, _ for a hold, [] for an unfilled note, or empty for a rest.
pub data Word { text: Text, has_breath: Bool = false }

// What one verse shows at one note. The leftovers are those that would come straight after it.
pub data Slot { word: Word, is_pinned: Bool = false, leftovers: List<Word> = [] }

pub data Model {
  tune: Text = "",
  words: Text = "",
  notes: List<ModelNote> = [],
  verses: List<List<Slot>> = [],
}

fn Entry.words(self, index: Size) -> List<Word> {
  if not @has_words { return [] }
  number = if @is_numbered { "{index}" } else { "" }
  syllable = "{spellings[@letters]}{number}{if @has_hyphen { "-" } else { "" }}"
  List.filled_by(@holds + 1, at => Word {
    text: if at == 0 { syllable } else { "_" },
    has_breath: @breath_after == at,
  })
}

fn Model.add_notes(edit self, beats: [Beat]) {
  var bar = 1, number = 1
  for index, beat in beats {
    (pitch, length) = (pitches[beat.pitch], lengths[beat.length])
    @tune.add("{pitch}:{length} {if beat.has_breath { "/ " } else { "" }}")
    if beat.ends_bar { @tune.add("| ") }

    next = beats.get(index + 1)
    has_breath = beat.has_breath or (next is some(later) and pitches[later.pitch] == "r")
    ends_bar = beat.ends_bar or next is none
    @notes.push(ModelNote { pitch, length, bar, number, ends_bar, has_breath })
    (bar, number) = if beat.ends_bar { (bar + 1, 1) } else { (bar, number + 1) }
  }
}

fn Model.add_verse(edit self, entries: [Entry]) {
  @words.add("[verse]")
  var phrases: List<List<Word>> = [[]], phrase_of_note = List<Size>(), slots = List<Slot>()
  for index, note in @notes {
    is_pinned = entries[index].is_pinned and note.pitch != "r"
    if is_pinned {
      @words.add(" [{note.bar}.{note.number}]")
      phrases.push([])
    }

    if note.pitch != "r" {
      for word in entries[index].words(index) {
        @words.add(" {word.text}{if word.has_breath { " /" } else { "" }}")
        phrases[phrases.size - 1].push(word)
      }
    }

    phrase_of_note.push(phrases.size - 1)
    slots.push(Slot { word: Word { text: "" }, is_pinned })
  }

  for index, note in @notes {
    if note.pitch == "r" { continue }
    edit waiting = phrases[phrase_of_note[index]]
    slots[index].word = if waiting.is_empty() { Word { text: "[]" } } else { waiting.remove(0) }
  }

  for index, note in reverse @notes {
    if note.pitch == "r" { continue }
    slots[index].leftovers = replace(edit phrases[phrase_of_note[index]], [])
  }

  @words.add("\n")
  @verses.push(slots)
}

pub fn Sample.model(self) -> Model {
  first = if pitches[@first.pitch] == "r" { Beat { ..@first, pitch: 0 } } else { @first }
  beats = List.filled(@rests, Beat { ..first, pitch: 1 }) + [first] + @later
  var model = Model {}
  model.add_notes(beats)
  for verse in 0..@verse_count {
    model.add_verse(
      List.filled_by(beats.size, at => beats[(at + verse / 3) % beats.size].entries[verse % 3])
    )
  }

  model
}

// Returns what's in each of a row's columns. The second half of a wide letter is empty.
pub fn columns_of(row: Str) -> List<Text> {
  var columns = List<Text>()
  for char in row.chars {
    if char == '\u{323}' {
      columns[columns.size - 1].push_char(char)
    } else {
      columns.push("{char}")
      if char is '夜' | '空' | 'の' { columns.push("") }
    }
  }

  columns
}

pub fn between(columns: [Text], start: Size, end: Size) -> Text {
  columns[min(start, columns.size)..min(end, columns.size)].join("")
}

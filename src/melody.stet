// A melody, and the text that it's loaded from. README.md describes that text.
import unicode

// Where a note or a rest is. Both numbers start at 1, and rests are counted too.
pub data Position { bar: Size, number: Size }

pub Position is Shown {
  fn text(self) -> Text { "{@bar}.{@number}" }
}

pub spec fn Position.is_before(self, other: Position) -> Bool {
  @bar < other.bar or (@bar == other.bar and @number < other.number)
}

pub data Note {
  pitch: Text?,  // This is none for a rest.
  length: Text,
  position: Position,
  ends_bar: Bool = false,
  has_breath_after: Bool = false,
}

pub fn Note.is_sung(self) -> Bool { @pitch is not none }

spec fn is_in_order(notes: [Note]) -> Bool {
  every j in 0..notes.size {
    every i in 0..j { notes[i].position.is_before(notes[j].position) }
  }
}

// Says that `sung` has the index of each note that isn't a rest, in order.
spec fn lists_sung_notes(sung: [Size], notes: [Note]) -> Bool {
  sung.size == notes.count(note => note.pitch is not none)
    and (every number, index in sung {
      index < notes.size
        and notes[index].pitch is not none
        and notes[..index].count(note => note.pitch is not none) == number
    })
    and (every j in 0..sung.size {
      every i in 0..j { sung[i] < sung[j] }
    })
    and every index, note in notes {
      note.pitch is none or sung.get(notes[..index].count(each => each.pitch is not none)) == index
    }
}

pub type Melody {
  pub readonly title: Text,
  pub readonly notes: List<Note>,
  // The index in `notes` of each note that isn't a rest. A verse numbers its notes by this list.
  pub readonly sung: List<Size>,
}
  claim @sung.size > 0 and lists_sung_notes(@sung, @notes)

  // No two notes have the same position, so a saved pin can only mean one of them.
  claim is_in_order(@notes)

pub fn Melody.position_of(self, sung_note: Size) -> Position { @notes[@sung[sung_note]].position }

// Returns none if the position is a rest, or isn't in the melody.
pub fn Melody.sung_note_at(self, position: Position) -> Size? {
  claim if result is some(note) { note < @sung.size and @position_of(note) == position }
  claim every note in 0..@sung.size {
    if @position_of(note) == position { result == note }
  }

  sung_note = @sung.partition_point(index => {
    other = @notes[index].position
    (other.bar, other.number) < (position.bar, position.number)
  })

  if sung_note < @sung.size and @position_of(sung_note) == position { sung_note } else { none }
}

pub table Problem  | message: LogLine {
  bad_pitch        | "isn't a note such as G4, Bb3, F#4 or Ed4, or r for a rest"
  bad_length       | "doesn't have a length such as 4, 8. or 16t"
  no_length        | "is the first note, so it needs a length, as in G4:8"
  bad_time         | "isn't a time such as 4/4, 10/8 or free"
  crosses_bar_line | "runs past the end of its bar, so write it as two notes"
  early_breath     | "is a breath before the first note"
}

pub type Error =
  | bad_word(line_number: Int, word: Text, problem: Problem)
  | short_bar(line_number: Int, bar: Size)
  | nothing_to_sing

pub Error is Shown {
  fn text(self) -> LogLine {
    match self {
      :bad_word(line_number, word, problem) => "line {line_number}: {word} {problem.message}"
      :short_bar(line_number, bar) => "line {line_number}: bar {bar} is short. Count the bar before it, or write | on both sides if it's meant to be short."
      :nothing_to_sing => "it has no notes to sing"
    }
  }
}

const note_names: [Str] = [
  "A", "B", "C", "D", "E", "F", "G", "Do", "Re", "Mi", "Fa", "Sol", "La", "Si",
]

// The maqam's quarter tones are d for half flat and + for half sharp.
const accidentals: [Str] = ["", "b", "#", "d", "+"]

fn is_pitch(word: Str) -> Bool {
  has_octave = word.bytes.last() is some(last) and last.is_digit()
  name = if has_octave { word[..word.size - 1] } else { word }
  note_names.any(start => name.strip_prefix(start) is some(rest) and accidentals.has(rest))
}

// Time is counted in ticks, of which even a dotted or a triplet 64th has a whole number.
table plain_ticks(length: Str) -> Int? {
  "1"  => 384
  "2"  => 192
  "4"  => 96
  "8"  => 48
  "16" => 24
  "32" => 12
  "64" => 6
  else => none
}

fn ticks(length: Str) -> Int? {
  if length.strip_suffix(".") is some(dotted) { return (try plain_ticks(dotted)) * 3 / 2 }
  if length.strip_suffix("t") is some(triplet) { return (try plain_ticks(triplet)) * 2 / 3 }
  plain_ticks(length)
}

fn ticks_in_bar(time: Str) -> Int? {
  (top, bottom) = time.cut('/')
  beats = try top.to_int()
  if beats < 1 { return none }
  beats.checked_mul(try plain_ticks(try bottom))
}

type Reader {
  title: Text = "",
  notes: List<Note> = [],
  bar_ticks: Int? = none,  // This is none in free time.
  ticks_used: Int = 0,
  began_by_itself: Bool = false,  // This bar follows a full one, with no bar line or time between.
}
  claim is_in_order(@notes)

fn Reader.end_bar(edit self) {
  if edit @notes.last() is some(last) { last.ends_bar = true }
  @ticks_used = 0
  @began_by_itself = false
}

// A short bar that began by itself probably has beats that spilled over from the one before.
fn Reader.add_bar_line(edit self, line_number: Int) {
  if @began_by_itself and @ticks_used > 0 {
    fail Error.short_bar(line_number, @next_position().bar)
  }

  @end_bar()
}

fn Reader.set_time(edit self, time: Str) {
  @bar_ticks = if time == "free" { none } else { ticks_in_bar(time) else fail Problem.bad_time }
}

fn Reader.add_breath(edit self) {
  edit last = @notes.last() else fail Problem.early_breath
  last.has_breath_after = true
}

fn Reader.next_position(self) -> Position {
  last = @notes.last() else return Position { bar: 1, number: 1 }
  if last.ends_bar { return Position { bar: last.position.bar + 1, number: 1 } }
  Position { ..last.position, number: last.position.number + 1 }
}

fn Reader.add_note(edit self, word: Str) {
  (name, given_length) = word.cut(':')
  is_rest = name == "r"
  if not (is_rest or is_pitch(name)) { fail Problem.bad_pitch }
  length: Text = given_length else (@notes.last() else fail Problem.no_length).length

  @ticks_used += ticks(length) else fail Problem.bad_length
  if @bar_ticks is some(limit) and @ticks_used > limit { fail Problem.crosses_bar_line }

  if is_rest and not @notes.is_empty() { @add_breath() }
  position = @next_position()
  @notes.push(Note { pitch: if is_rest { none } else { name }, length, position })

  if @bar_ticks == @ticks_used {
    @end_bar()
    @began_by_itself = true
  }
}

fn Reader.read_line(edit self, line: Str, line_number: Int) {
  if line.starts_with("#") { return }
  if line.strip_prefix("title:") is some(title) {
    @title = unicode.trim(title)
  } else if line.strip_prefix("time:") is some(time) {
    @set_time(time.trim()) catch problem { fail Error.bad_word(line_number, time.trim(), problem) }
    @add_bar_line(line_number)
  } else {
    for word in unicode.words(line.replace("|", " | ")) {
      @read_word(word, line_number) catch Problem(problem) {
        fail Error.bad_word(line_number, word, problem)
      }
    }
  }
}

fn Reader.read_word(edit self, word: Str, line_number: Int) {
  match word {
    "|" => @add_bar_line(line_number)
    "/" => @add_breath()
    else => @add_note(word)
  }
}

fn sung_indexes(notes: [Note]) -> List<Size> {
  claim lists_sung_notes(result, notes)

  var sung = List<Size>()
  for index, note in notes {
    if note.is_sung() { sung.push(index) }
  }

  sung
}

pub fn parse(text: Str) -> Melody {
  var reader = Reader {}
  for index, line in text.lines() { reader.read_line(unicode.trim(line), index + 1) }
  reader.end_bar()

  sung = sung_indexes(reader.notes)
  if sung.is_empty() { fail Error.nothing_to_sing }
  Melody { title: reader.title, notes: reader.notes, sung }
}

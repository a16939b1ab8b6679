// What a verse can put under one note: a syllable, or a hold of the syllable before it.
import unicode

pub const hyphen = '-'
pub const hold_mark = '_'
pub const breath_mark = '/'

// This goes between two words that are sung on one note. It's a letter like any other.
const tie = "‿"

// A word processor may write U+2010, a non-breaking hyphen or an en dash.
pub fn is_hyphen(char: Char) -> Bool {
  char == hyphen or char is '\u{2010}' | '\u{2011}' | '\u{2013}'
}

// A mark is a hyphen, or what's typed for a hold or a breath.
pub fn is_mark(char: Char) -> Bool { is_hyphen(char) or char == hold_mark or char == breath_mark }

// A stop is punctuation that goes on the end of a syllable.
pub fn is_stop(char: Char) -> Bool {
  char is ',' | '.' | ';' | ':' | '!' | '?' | '…' | '،' | '؛' | '؟'
}

pub fn starts_with_stop(text: Str) -> Bool { text.chars.first() is some(first) and is_stop(first) }

// Transliterations use apostrophes, digits and dotted letters, so everything is a letter apart from
// spaces, the marks, and the signs that the sheet and the words file keep for themselves.
pub fn is_letter(char: Char) -> Bool {
  unicode.is_printable(char) and not is_mark(char) and char is not ' ' | '[' | ']' | '✓'
}

// A spelling that took up no room would make its note look as if nothing were under it. One that
// began with a stop would give that stop a note.
fn is_spelling(text: Str) -> Bool {
  not text.is_empty()
    and not starts_with_stop(text)
    and text.chars.all(is_letter)
    and unicode.display_width(text) > 0
}

pub type Spelling = Text where is_spelling(it)

// A syllable has a hyphen if its word goes on.
pub data Syllable { spelling: Spelling, has_hyphen: Bool = false }

// Returns the two as one syllable, which ends as the second does.
pub fn Syllable.joined_to(self, next: Syllable) -> Syllable {
  letters = "{@spelling}{if @has_hyphen { "" } else { tie }}{next.spelling}"
  Syllable { ..next, spelling: Spelling.of(letters) else panic("two spellings don't make one") }
}

pub data Lyric {
  syllable: Syllable?,  // This is none for a hold.
  has_breath_after: Bool = false,
}

pub fn Lyric.of(take spelling: Spelling, has_hyphen: Bool = false) -> Lyric {
  Lyric { syllable: Syllable { spelling, has_hyphen } }
}

pub fn Lyric.hold() -> Lyric { Lyric { syllable: none } }

pub fn Lyric.is_hold(self) -> Bool { @syllable is none }

pub fn Lyric.set_hyphen(edit self, has_hyphen: Bool) {
  if edit @syllable is some(syllable) { syllable.has_hyphen = has_hyphen }
}

pub fn Lyric.respell(edit self, take spelling: Spelling) {
  if edit @syllable is some(syllable) { syllable.spelling = spelling }
}

// Returns the lyric with the stops on the end of its syllable, and so ahead of any hyphen.
pub fn Lyric.with_stops(self, stops: Str) -> Lyric? {
  syllable = try @syllable
  spelling = try Spelling.of("{syllable.spelling}{stops}")
  Lyric { ..self, syllable: Syllable { ..syllable, spelling } }
}

pub spec fn Lyric.spelled(self) -> [u8] {
  syllable = @syllable else return "_"
  if syllable.has_hyphen { syllable.spelling.bytes + "-" } else { syllable.spelling.bytes }
}

// Returns the lyric as it's typed, without its breath.
pub fn Lyric.typed(self) -> Text {
  claim result == @spelled()

  syllable = @syllable else return "{hold_mark}"
  if syllable.has_hyphen { "{syllable.spelling}{hyphen}" } else { syllable.spelling }
}

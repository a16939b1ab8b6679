// The melodies and words that several modules' tests use.

// The sung notes are 1.1 to 2.3.
pub const seven_notes = "time: 4/4\nC:4 D E F | G A B r"

pub const eight_notes = "time: 4/4\nC:4 D E F | G A B C"

// The sung notes are 1.1 to 2.3, and 3.1 to 3.4.
pub const three_bars = "time: 4/4\nC:4 D E F | G A B r | C D E F"

// Under `three_bars`, the first verse fills every note, and the second only the first bar.
pub const full_verse = "[verse] ya lei-li ya a-mān _ ḥa-bī-bi _"
pub const two_verses = "{full_verse} [verse] fil lei-li _"

// This is `two_verses` once its second bar has been made a refrain.
pub const with_refrain =
  "[refrain 2.1 2.3] a-mān _ [verse] ya lei-li ya [next] ḥa-bī-bi _ [verse] fil lei-li _ [next]"

// Turns a generated number into one of the characters.
pub fn chosen(chars: Str, choice: u8) -> Char {
  chars.char_list()[Int(choice) % chars.char_count()]
}

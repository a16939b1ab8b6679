// The steps that tie the reader and the writer to their models, and the models to each other.
part of words

proof fn chars_have_codes(text: Str) {
  claim chars_of(text).map(char => Int(u32(char))) == utf8_chars(text)
}

proof fn same_chars(a: Str, b: Str) { claim (chars_of(a) == chars_of(b)) == (a == b) }

proof fn word_is_told_apart(word: Str) {
  claim (chars_of(word) == heading_chars()) == (word == verse_heading)
  claim (chars_of(word).size == 0) == word.is_empty()
  claim (chars_of(word).first() == '[') == word.starts_with("[")

  same_chars(word, verse_heading)
}

proof fn ascii_codes(bytes: [u8]) {
  require every byte in bytes { byte < 128 }
  claim is_utf8(bytes) and utf8_chars(bytes) == bytes.map(byte => Int(byte))
}

proof fn ascii_chars(text: Str, bytes: [u8]) {
  require every byte in bytes { byte < 128 }
  claim (chars_of(text) == bytes.map(byte => Char(byte))) == (text.bytes == bytes)

  ascii_codes(bytes)
  chars_have_codes(text)
  unicode.utf8_round_trips_text(text)
  unicode.utf8_round_trips_text(bytes)
  prove bytes.map(byte => Char(byte)).map(char => Int(u32(char))) == bytes.map(byte => Int(byte))
}

proof fn pin_is_ascii(position: Position) {
  claim every byte in pin_bytes(position) { byte is '0'..='9' | '[' | ']' | '.' }

  number_reads_back(position.bar, 0)
  number_reads_back(position.number, 0)
}

proof fn pin_is_read(word: Str, melody: Melody) {
  claim every note, index in melody.sung {
    (pin_chars(melody, note) == chars_of(word))
      == (word.bytes == pin_bytes(melody.notes[index].position))
  } by {
    pin_is_ascii(melody.notes[index].position)
    ascii_chars(word, pin_bytes(melody.notes[index].position))
  }
}

import ./lyric { Spelling }

fn lyric_of(word: Str) -> Lyric {
  if word == "_" { Lyric.hold() } else { Lyric.of(Spelling.of(word) else panic("bad spelling")) }
}

fn verse_of(note_count: Size, words: Str) -> Verse {
  var verse = Verse.of([], Frozen.of(Refrains.new(note_count)))
  for offset, word in words.words().list() {
    verse.insert(Spot { phrase: 0, offset }, lyric_of(word))
  }

  verse
}

// Shows a pin as >, an unfilled note as a dot, and leftovers in parentheses.
pub fn picture(verse: Verse) -> Text {
  var parts = List<Text>()
  for note in 0..verse.note_count {
    spot = verse.spot_of(note)
    text: Text = if verse.lyric_on(note) is some(lyric) { lyric.typed() } else { "." }
    parts.push(if verse.is_pin(spot) { ">{text}" } else { text })

    phrase = verse.phrases[spot.phrase]
    if note + 1 == phrase.end {
      for lyric in phrase.leftovers() { parts.push("({lyric.typed()})") }
    }
  }

  parts.join(" ")
}

fn Verse.add(edit self, note: Size, word: Str) { @insert(@spot_of(note), lyric_of(word)) }

test "lyrics fill the notes in order, and the rest are unfilled or left over" {
  expect picture(verse_of(4, "a _ b")) == "a _ b ."
  expect picture(verse_of(2, "a b _ c")) == "a b (_) (c)"
}

test "adding shifts the later syllables as far as the pin, and removing brings them back" {
  var verse = verse_of(6, "a b c d e")
  verse.pin(3)
  verse.add(1, "x")
  expect picture(verse) == "a x b (c) >d e ."
  verse.remove(verse.spot_of(0))
  expect picture(verse) == "x b c >d e ."
}

test "unpinning places the leftovers" {
  var verse = verse_of(5, "a b c")
  verse.pin(2)
  verse.add(0, "x")
  verse.unpin(1)
  expect picture(verse) == "x a b c ."
}

test "a pinned note can be filled, but its syllable can't be pushed off or replaced by the next" {
  var verse = verse_of(4, "a")
  verse.pin(2)
  verse.add(2, "b")
  verse.add(3, "c")
  expect verse.add(2, "x") fails :pinned
  expect verse.remove(verse.spot_of(2)) fails :pinned
  expect picture(verse) == "a . >b c"
}

test "a syllable is removed with its holds, and a hold by itself" {
  var verse = verse_of(6, "a _ _ b _ _")
  verse.remove(verse.spot_of(4))
  expect picture(verse) == "a _ _ b _ ."
  verse.remove(verse.spot_of(0))
  expect picture(verse) == "b _ . . . ."
}

test "a hold can't come first, or be pinned" {
  var verse = verse_of(3, "a _")
  expect verse.add(0, "_") fails :nothing_to_hold
  expect verse.pin(1) fails :held_note
}

test "words stay on their own side of a refrain's edge, which needs no pin" {
  var refrains = Refrains.new(5)
  refrains.add(Refrain { start: 2, end: 4 })
  var verse = Verse.of([], Frozen.of(refrains))
  for word in "c b a".words() { verse.add(0, word) }
  for word in "y x".words() { verse.add(2, word) }
  expect picture(verse) == "a b (c) x y ."
  expect verse.add(4, "_") fails :nothing_to_hold

  verse.pin(2)
  expect picture(verse) == "a b (c) >x y ."
  verse.unpin(1)
  verse.remove(verse.spot_of(2))
  expect picture(verse) == "a b (c) y . ."
}

test "a join brings the later lyrics back as far as the pin, and its first syllable may be pinned" {
  var verse = verse_of(6, "a b _ c d e")
  verse.pin(4)
  verse.add(0, "x")
  verse.join(verse.spot_of(1))
  expect picture(verse) == "x a‿b _ c >d e"
  verse.join(verse.spot_of(4))
  expect picture(verse) == "x a‿b _ c >d‿e ."
}

test "a join can't pass a hold, a breath, a pin or the edge of a refrain" {
  var verse = verse_of(8, "a _ b c d e f")
  verse.replace(verse.spot_of(2), Lyric { ..lyric_of("b"), has_breath_after: true })
  verse.pin(4)
  verse.pin(7)
  verse.add_refrain(Refrain { start: 5, end: 6 })
  was = verse
  expect verse.join(verse.spot_of(0)) fails :join_held
  expect verse.join(verse.spot_of(2)) fails :join_breath
  expect verse.join(verse.spot_of(3)) fails :join_over_pin
  expect verse.join(verse.spot_of(each(4, 5))) fails :join_over_edge
  expect verse.join(verse.spot_of(6)) fails :join_last
  expect verse == was
}

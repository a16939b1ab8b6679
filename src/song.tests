// Making, sharing and dissolving refrains. The sung notes are 1.1 to 2.3, and 3.1 to 3.4.
const tune = "time: 4/4\nC:4 D E F | G A B r | C D E F"
const verse_one = "[verse] ya lei-li ya a-mān _ ḥa-bī-bi _"
const bar_two = Refrain { start: 4, end: 7 }

fn song_with(words: Str) -> Song { Song.new(melody.parse(tune), words) }

// Shows a pin as >, an unfilled note as a dot, and leftovers in parentheses.
fn Song.picture(self, index: Size) -> Text {
  var parts = List<Text>()
  for phrase in @verses[index].phrases {
    for at in 0..max(phrase.note_count(), phrase.lyrics.size) {
      text: Text = phrase.lyrics.get(at)?.typed() else "."
      pin = if at == 0 and phrase.is_pinned { ">" } else { "" }
      parts.push(if at < phrase.note_count() { "{pin}{text}" } else { "({text})" })
    }
  }

  parts.join(" ")
}

test "a refrain gives one verse's words to all of them, and moves no others" {
  var song = song_with("{verse_one} [verse] fil lei-li _ [verse] a b c d a-mān _ nūr")
  song.make_refrain(0, bar_two)
  expect song.picture(0) == "ya lei- li ya a- mān _ ḥa- bī- bi _"
  expect song.picture(1) == "fil lei- li _ a- mān _ . . . ."
  expect song.picture(2) == "a b c d a- mān _ nūr . . ."
}

test "a refrain keeps every verse's pins, except on its held notes" {
  var song = song_with("{verse_one} [verse] a b c d e [2.1] [2.3] [3.1] x [verse] [2.2] mān")
  song.make_refrain(0, bar_two)
  expect song.picture(0) == "ya lei- li ya >a- >mān _ ḥa- bī- bi _"
  expect song.picture(1) == "a b c d (e) >a- >mān _ >x . . ."
}

test "a refrain that would change a verse's words is refused, with the verse and the note" {
  (words, reason) = each(
    ("[1.4] a _", "verse 2 has a hold on 2.1"),
    ("[2.1] a-mān _ _", "verse 2 has a hold on 3.1"),
    ("[2.1] a-mān [2.2]", "verse 2 has leftovers after 2.1"),
    ("[2.1] a-mān _ x [3.1]", "verse 2 has leftovers after 2.3"),
    ("[2.1] a-mīn", "verse 2 has other words on 2.2"),
    ("[2.1] a mān", "verse 2 has other words on 2.1"),
    ("[2.1] a-mān _ /", "verse 2 has other words on 2.3"),
    ("[2.1] x [verse] [2.3] a _", "verse 3 has a hold on 3.1"),
  )
  was = song_with("{verse_one} [verse] {words}")
  var song = copy was
  expect song.make_refrain(0, bar_two) fails Clash(clash) and "{clash}" == reason
  expect song == was
}

test "an unfilled verse can't take the place of one that's filled" {
  var song = song_with("{verse_one} [verse]")
  expect song.make_refrain(1, bar_two) fails Clash { verse: 0, obstacle: :other_words, .. }
}

test "an edit in a refrain is made in every verse, even one that's added later" {
  var song = song_with("{verse_one} [verse]")
  song.make_refrain(0, bar_two)
  song.add_verse(2)
  song.insert(song.place_of(1, 5), Lyric.of("ya"))
  song.pin(2, 5)
  song.remove_verse(1)
  expect song.picture(0) == "ya lei- li ya a- >ya mān (_) ḥa- bī- bi _"
  expect song.picture(1) == ". . . . a- >ya mān (_) . . . ."
}

test "dissolving pins a refrain's first note, and the next unless that's in a refrain" {
  var song = song_with("{verse_one} [verse]")
  first_two = Refrain { start: 2, end: 4 }
  song.make_refrain(0, bar_two)
  song.make_refrain(0, first_two)
  song.insert(song.place_of(0, 2), Lyric.of("x"))
  song.dissolve(first_two)
  expect song.picture(1) == ". . >x li (ya) a- mān _ . . . ."

  song.dissolve(bar_two)
  song.remove(song.place_of(0, 3))
  expect song.picture(0) == "ya lei- >x ya >a- mān _ >ḥa- bī- bi _"
  expect song.picture(1) == ". . >x li (ya) >a- mān _ >. . . ."
}

const two_refrains = """
  [refrain 1.1 1.2] ya lēl
  [refrain 2.2 2.3] a-mān
  [verse] a b c d [next] e
  [verse] f [3.2] g
  """

test "a verse's words begin in its first stretch, and [next] or a pin goes on to another" {
  song = song_with(two_refrains)
  expect song.picture(0) == "ya lēl a b c (d) a- mān e . . ."
  expect song.picture(1) == "ya lēl f . . a- mān . >g . ."
}

test "a refrain's unfilled notes and leftovers are counted once" {
  song = song_with(two_refrains)
  expect song.unfilled_count() == 8 and song.leftover_count() == 1

  loose = song_with("[refrain 1.1 1.2] a [refrain 2.2 2.3] b c d e [verse] [verse] [verse]")
  expect loose.unfilled_count() == 1 + 3 * 7 and loose.leftover_count() == 2
}

test "a refrain's loose ends are visited once, ahead of the verses', and in the same verse" {
  song = song_with("[refrain 1.3 1.4] a [refrain 2.1 2.3] b c d e [verse] f [verse] g h [next] i")
  var place = song.place_of(0, 0), visited = List<Text>()
  for _ in 0..6 {
    place = song.loose_end_after(place) else panic("it has none")
    phrase = song.verses[place.verse].phrases[place.spot.phrase]
    visited.push("{place.verse}:{phrase.start}+{place.spot.offset}")
  }

  expect visited == ["0:0+1", "0:7+0", "1:7+1", "1:2+1", "1:4+3", "0:0+1"]
}

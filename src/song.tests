import ./fixtures { full_verse, three_bars }
import ./verse { picture }

const bar_two = Refrain { start: 4, end: 7 }

const two_refrains = """
  [refrain 1.1 1.2] ya lēl
  [refrain 2.2 2.3] a-mān
  [verse] a b c d [next] e
  [verse] f [3.2] g
  """

fn song_with(words: Str) -> Song { Song.new(melody.parse(three_bars), words) }

// ## Opening and editing

test "a verse's words begin in its first stretch, and [next] or a pin goes on to another" {
  song = song_with(two_refrains)
  expect picture(song.verses[0].value) == "ya lēl a b c (d) a- mān e . . ."
  expect picture(song.verses[1].value) == "ya lēl f . . a- mān . >g . ."
}

test "an edit in a refrain is made in every verse, even one that's added later" {
  var song = song_with("{full_verse} [verse]")
  song.make_refrain(0, bar_two)
  song.add_verse(2)
  song.insert(song.place_of(1, 5), Lyric.of("ya"))
  song.pin(2, 5)
  song.remove_verse(1)
  expect picture(song.verses[0].value) == "ya lei- li ya a- >ya mān (_) ḥa- bī- bi _"
  expect picture(song.verses[1].value) == ". . . . a- >ya mān (_) . . . ."
}

// ## Making and dissolving refrains

test "a refrain gives one verse's words to all of them, and moves no others" {
  var song = song_with("{full_verse} [verse] fil lei-li _ [verse] a b c d a-mān _ nūr")
  song.make_refrain(0, bar_two)
  expect picture(song.verses[0].value) == "ya lei- li ya a- mān _ ḥa- bī- bi _"
  expect picture(song.verses[1].value) == "fil lei- li _ a- mān _ . . . ."
  expect picture(song.verses[2].value) == "a b c d a- mān _ nūr . . ."
}

test "a refrain keeps every verse's pins, except on its held notes" {
  var song = song_with("{full_verse} [verse] a b c d e [2.1] [2.3] [3.1] x [verse] [2.2] mān")
  song.make_refrain(0, bar_two)
  expect picture(song.verses[0].value) == "ya lei- li ya >a- >mān _ ḥa- bī- bi _"
  expect picture(song.verses[1].value) == "a b c d (e) >a- >mān _ >x . . ."
}

test "a refrain that would change a verse's words is refused, with the verse and the note" {
  (words, reason) = each(
    ("[1.4] a _", "verse 2 has a hold on 2.1"),
    ("[2.1] a-mān _ _", "verse 2 has a hold on 3.1"),
    ("[2.1] a-mān [2.2]", "verse 2 has leftovers after 2.1"),
    ("[2.1] a-mān _ x [3.1]", "verse 2 has leftovers after 2.3"),
    ("[2.1] a-mīn", "verse 2 has other words on 2.2"),
    ("[2.1] a mān", "verse 2 has other words on 2.1"),
    ("[2.1] a-mān _ /", "verse 2 has other words on 2.3"),
    ("[2.1] x [verse] [2.3] a _", "verse 3 has a hold on 3.1"),
  )
  was = song_with("{full_verse} [verse] {words}")
  var song = copy was
  expect song.make_refrain(0, bar_two) fails Clash(clash) and "{clash}" == reason
  expect song == was
}

test "an unfilled verse can't take the place of one that's filled" {
  var song = song_with("{full_verse} [verse]")
  expect song.make_refrain(1, bar_two) fails Clash { verse: 0, obstacle: :other_words, .. }
}

test "dissolving pins a refrain's first note, and the next unless that's in a refrain" {
  var song = song_with("{full_verse} [verse]")
  first_two = Refrain { start: 2, end: 4 }
  song.make_refrain(0, bar_two)
  song.make_refrain(0, first_two)
  song.insert(song.place_of(0, 2), Lyric.of("x"))
  song.dissolve(first_two)
  expect picture(song.verses[1].value) == ". . >x li (ya) a- mān _ . . . ."

  song.dissolve(bar_two)
  song.remove(song.place_of(0, 3))
  expect picture(song.verses[0].value) == "ya lei- >x ya >a- mān _ >ḥa- bī- bi _"
  expect picture(song.verses[1].value) == ". . >x li (ya) >a- mān _ >. . . ."
}

// ## Counts and loose ends

test "a refrain's unfilled notes and leftovers are counted once" {
  song = song_with(two_refrains)
  expect song.unfilled_count() == 8 and song.leftover_count() == 1

  loose = song_with("[refrain 1.1 1.2] a [refrain 2.2 2.3] b c d e [verse] [verse] [verse]")
  expect loose.unfilled_count() == 1 + 3 * 7 and loose.leftover_count() == 2
}

test "a refrain's loose ends are visited once, ahead of the verses', and in the same verse" {
  song = song_with("[refrain 1.3 1.4] a [refrain 2.1 2.3] b c d e [verse] f [verse] g h [next] i")
  var place = song.place_of(0, 0), visited = List<Text>()
  for _ in 0..6 {
    place = song.loose_end_after(place) else panic("it has none")
    phrase = song.verses[place.verse].phrases[place.spot.phrase]
    visited.push("{place.verse}:{phrase.start}+{place.spot.offset}")
  }

  expect visited == ["0:0+1", "0:7+0", "1:7+1", "1:2+1", "1:4+3", "0:0+1"]
}

// The lemmas behind a verse's claims.
part of verse

pub proof fn complete_phrases(verse: Verse) {
  claim verse.is_complete()
    == (verse.unfilled_notes(true) == 0 and verse.lyrics_without_notes(true) == 0)
  claim verse.is_complete()
    == every phrase in verse.phrases { phrase.lyrics.size == phrase.end - phrase.start }

  counts_add_up(verse, verse.phrases.size, true)
}

proof fn counts_add_up(verse: Verse, count: Int, with_refrains: Bool) {
  require 0 <= count <= verse.phrases.size

  spec done = verse.phrases[..count]
  spec end = done.last()?.end else 0
  claim verse.unfilled_before(end, with_refrains) == done.sum(phrase => {
    if verse.is_counted(phrase.start, with_refrains) { phrase.unfilled_count() } else { 0 }
  })

  claim done.sum(phrase => if verse.is_counted(phrase.start, with_refrains) {
    phrase.lyrics.size
  } else {
    0
  }) - verse.filled_before(end, with_refrains)
    == done.sum(phrase => {
      if verse.is_counted(phrase.start, with_refrains) { phrase.leftover_count() } else { 0 }
    })

  if count > 0 {
    counts_add_up(verse, count - 1, with_refrains)
    spec phrase = verse.phrases[count - 1]
    spec is_counted = verse.is_counted(phrase.start, with_refrains)
    every_lyric_is_placed_or_left_over(verse, count - 1)
    prove every n in phrase.start..=phrase.end {
      verse.unfilled_before(n, with_refrains) - verse.unfilled_before(phrase.start, with_refrains)
        == if is_counted { max(n - phrase.start - phrase.lyrics.size, 0) } else { 0 }
    }

    prove every n in phrase.start..=phrase.end {
      verse.filled_before(n, with_refrains) - verse.filled_before(phrase.start, with_refrains)
        == if is_counted { min(n - phrase.start, phrase.lyrics.size) } else { 0 }
    }
  }
}

proof fn words_around(phrases: [Frozen<Phrase>], index: Int) {
  require 0 <= index < phrases.size
  claim phrases.flat_map(each => each.lyrics)
    == phrases[..index].flat_map(each => each.lyrics)
      + phrases[index].lyrics
      + phrases[index + 1..].flat_map(each => each.lyrics)
}

proof fn splice(now: Verse, was: Verse, spot: Spot, removed: Int, added: [Lyric]) {
  require spot.phrase < was.phrases.size and differ_only_in(now, was, spot.phrase)

  spec lyrics = was.phrases[spot.phrase].lyrics

  require 0 <= removed <= lyrics.size - spot.offset
  require now.phrases[spot.phrase].lyrics
    == lyrics[..spot.offset] + added + lyrics[spot.offset + removed..]

  claim is_spliced(now, was, spot, removed, added)
  claim was.words()[was.index_of(spot)..was.index_of(spot) + removed]
    == lyrics[spot.offset..spot.offset + removed]

  words_around(was.phrases, spot.phrase)
  words_around(now.phrases, spot.phrase)
  prove now.phrases[..spot.phrase] == was.phrases[..spot.phrase]
  prove now.phrases[spot.phrase + 1..] == was.phrases[spot.phrase + 1..]
}

proof fn joining_keeps_words(apart: [Frozen<Phrase>], joined: [Frozen<Phrase>], second: Int) {
  require 1 <= second < apart.size and joined.size == apart.size - 1
  require joined[..second - 1] == apart[..second - 1] and joined[second..] == apart[second + 1..]
  require joined[second - 1].lyrics == apart[second - 1].lyrics + apart[second].lyrics
  claim joined.flat_map(phrase => phrase.lyrics) == apart.flat_map(phrase => phrase.lyrics)
}

// A lyric that's at an earlier spot comes earlier in the words, and changing it moves no later one.
pub proof fn earlier_in_words(was: Verse, now: Verse, earlier: Spot, later: Spot) {
  require earlier < later and later.phrase < was.phrases.size and was.lyric_at(earlier) is not none
  require now.phrases.size == was.phrases.size
  require every i, phrase in now.phrases { phrase.lyrics.size == was.phrases[i].lyrics.size }
  claim was.index_of(earlier) < was.index_of(later) and now.index_of(later) == was.index_of(later)

  prove every i in 0..=was.phrases.size {
    now.phrases[..i].flat_map(each => each.lyrics).size
      == was.phrases[..i].flat_map(each => each.lyrics).size
  }
}

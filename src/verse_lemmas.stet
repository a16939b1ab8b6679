// The lemmas behind a verse's claims.
part of verse

pub proof fn complete_phrases(verse: Verse) {
  claim verse.is_complete()
    == (verse.unfilled_notes(true) == 0 and verse.lyrics_without_notes(true) == 0)
  claim verse.is_complete()
    == every phrase in verse.phrases { phrase.lyrics.size == phrase.end - phrase.start }

  counts_add_up(verse, verse.phrases.size, true)
  words_are_counted(verse.phrases)
  prove verse.words().size == verse.phrases.sum(phrase => if verse.is_counted(phrase.start, true) {
    phrase.lyrics.size
  } else {
    0
  })

  prove every n in 0..=verse.note_count {
    verse.filled_before(n, true) + verse.unfilled_before(n, true) == n
  }
}

proof fn counts_add_up(verse: Verse, count: Int, with_refrains: Bool) {
  require 0 <= count <= verse.phrases.size

  spec done = verse.phrases[..count]
  spec end = done.last()?.end else 0
  claim verse.unfilled_before(end, with_refrains) == done.sum(phrase => {
    if verse.is_counted(phrase.start, with_refrains) { phrase.unfilled_count() } else { 0 }
  })

  claim done.sum(phrase => if verse.is_counted(phrase.start, with_refrains) {
    phrase.lyrics.size
  } else {
    0
  }) - verse.filled_before(end, with_refrains)
    == done.sum(phrase => {
      if verse.is_counted(phrase.start, with_refrains) { phrase.leftover_count() } else { 0 }
    })

  if count > 0 {
    counts_add_up(verse, count - 1, with_refrains)
    spec phrase = verse.phrases[count - 1]
    spec is_counted = verse.is_counted(phrase.start, with_refrains)
    every_lyric_is_placed_or_left_over(verse, count - 1)
    prove every n in phrase.start..=phrase.end {
      verse.unfilled_before(n, with_refrains) - verse.unfilled_before(phrase.start, with_refrains)
        == if is_counted { max(n - phrase.start - phrase.lyrics.size, 0) } else { 0 }
    }

    prove every n in phrase.start..=phrase.end {
      verse.filled_before(n, with_refrains) - verse.filled_before(phrase.start, with_refrains)
        == if is_counted { min(n - phrase.start, phrase.lyrics.size) } else { 0 }
    }
  }
}

proof fn words_around(phrases: [Frozen<Phrase>], index: Int) {
  require 0 <= index < phrases.size
  claim phrases.flat_map(each => each.lyrics)
    == phrases[..index].flat_map(each => each.lyrics)
      + phrases[index].lyrics
      + phrases[index + 1..].flat_map(each => each.lyrics)
}

proof fn splice(now: Verse, was: Verse, spot: Spot, removed: Int, added: [Lyric]) {
  require spot.phrase < was.phrases.size and differ_only_in(now, was, spot.phrase)

  spec lyrics = was.phrases[spot.phrase].lyrics

  require 0 <= removed <= lyrics.size - spot.offset
  require now.phrases[spot.phrase].lyrics
    == lyrics[..spot.offset] + added + lyrics[spot.offset + removed..]

  claim is_spliced(now, was, spot, removed, added)
  claim was.words()[was.index_of(spot)..was.index_of(spot) + removed]
    == lyrics[spot.offset..spot.offset + removed]

  words_around(was.phrases, spot.phrase)
  words_around(now.phrases, spot.phrase)
  prove now.phrases[..spot.phrase] == was.phrases[..spot.phrase]
  prove now.phrases[spot.phrase + 1..] == was.phrases[spot.phrase + 1..]
}

// Unpinning merges two phrases, and pinning does the reverse.
proof fn merging_keeps_words(apart: [Frozen<Phrase>], merged: [Frozen<Phrase>], second: Int) {
  require 1 <= second < apart.size and merged.size == apart.size - 1
  require merged[..second - 1] == apart[..second - 1] and merged[second..] == apart[second + 1..]
  require merged[second - 1].lyrics == apart[second - 1].lyrics + apart[second].lyrics
  claim merged.flat_map(phrase => phrase.lyrics) == apart.flat_map(phrase => phrase.lyrics)
}

// A lyric that's at an earlier spot comes earlier in the words, and changing it moves no later one.
pub proof fn earlier_in_words(was: Verse, now: Verse, earlier: Spot, later: Spot) {
  require earlier < later and later.phrase < was.phrases.size and was.lyric_at(earlier) is not none
  require now.phrases.size == was.phrases.size
  require every i, phrase in now.phrases { phrase.lyrics.size == was.phrases[i].lyrics.size }
  claim was.index_of(earlier) < was.index_of(later) and now.index_of(later) == was.index_of(later)

  prove every i in 0..=was.phrases.size {
    now.phrases[..i].flat_map(each => each.lyrics).size
      == was.phrases[..i].flat_map(each => each.lyrics).size
  }
}

proof fn none_is_own(verse: Verse, first: Int, end: Int, refrain: Refrain) {
  require 0 <= first <= end <= verse.phrases.size
  require every at in first..end { verse.refrains.on(verse.phrases[at].start) == refrain }
  claim verse.phrases[first..end].filter(phrase => verse.refrains.on(phrase.start) is none) == []
}

proof fn cutting_moves_nothing(now: Verse, was: Verse, note: Size) {
  require note < was.note_count and now.refrains == was.refrains

  spec at = was.spot_of(note).phrase

  require now.phrases.size == was.phrases.size + 1
  require every i in 0..at { now.phrases[i] == was.phrases[i] }
  require every i in at + 1..was.phrases.size { now.phrases[i + 1] == was.phrases[i] }

  spec whole = was.phrases[at]
  spec kept = min(note - whole.start, whole.lyrics.size)

  require now.phrases[at].start == whole.start
    and now.phrases[at].end == note
    and now.phrases[at + 1].end == whole.end
  require now.phrases[at].lyrics == whole.lyrics[..kept]
    and now.phrases[at + 1].lyrics == whole.lyrics[kept..]

  claim sings_the_same(now, was) and differ_only_within(now, was, was.refrains.on(note))
}

proof fn words_are_counted(phrases: [Frozen<Phrase>]) {
  claim phrases.flat_map(phrase => phrase.lyrics).size == phrases.sum(phrase => phrase.lyrics.size)
}

pub proof fn own_notes_agree(a: Verse, b: Verse) {
  require a.refrains == b.refrains and a.own_phrases() == b.own_phrases()
  claim differ_only_in_refrains(a, b)

  prove every note in 0..a.note_count {
    a.refrains.on(note) is not none or b.own_phrases().has(a.phrase_on(note))
  }
}

proof fn phrases_fit_new_refrain(verse: Verse, refrains: Refrains, refrain: Refrain) {
  require verse.has_phrase_from(refrain.start) and verse.has_phrase_from(refrain.end)
  require every note in 0..verse.note_count {
    refrains.on(note) == if refrain.has(note) { some(refrain) } else { verse.refrains.on(note) }
  }

  claim every phrase in verse.phrases {
    every note in phrase.start..phrase.end { refrains.on(note) == refrains.on(phrase.start) }
  }
}

pub proof fn phrases_decide_notes(a: Verse, b: Verse) {
  require a.note_count == b.note_count
  claim every note in 0..a.note_count {
    a.phrase_on(note) != b.phrase_on(note)
      or (a.lyric_on(note) == b.lyric_on(note) and a.has_pin_on(note) == b.has_pin_on(note))
  }
}

proof fn join_keeps_what_is_sung(now: Verse, was: Verse, spot: Spot) {
  require has_joined_at(now, was, spot)
  claim sung(now.words()) == sung(was.words())

  spec at = was.index_of(spot)
  spec words = was.words()
  joined_is_sung_alike(now.words()[at], words[at], words[at + 1])
  prove words == words[..at] + [words[at]] + [words[at + 1]] + words[at + 2..]
}

proof fn joined_is_sung_alike(joined: Lyric, first: Lyric, second: Lyric) {
  require is_join_of(joined, first, second)
  claim sung_in(joined) == sung_in(first) + sung_in(second)
}

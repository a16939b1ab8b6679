// The terms that a verse's claims use.
part of verse

// ## What a verse has

// All that has been typed, whether it's placed or left over.
pub spec fn Verse.words(self) -> [Lyric] { @phrases.flat_map(phrase => phrase.lyrics) }

// Returns how many of the verse's lyrics come before a spot.
pub spec fn Verse.index_of(self, spot: Spot) -> Int {
  claim 0 <= result <= @words().size
  claim if spot.phrase < @phrases.size and @lyric_at(spot) is some(lyric) {
    result < @words().size and @words()[result] == lyric
  }

  phrase = @phrases.get(spot.phrase) else return 0
  proof words_around(@phrases, spot.phrase)
  @phrases[..spot.phrase].flat_map(each => each.lyrics).size + min(spot.offset, phrase.lyrics.size)
}

pub spec fn Verse.has_pin_on(self, note: Int) -> Bool {
  any phrase in @phrases { phrase.is_pinned and phrase.start == note }
}

spec fn Verse.has_phrase_from(self, note: Int) -> Bool {
  note == @note_count or (0 <= note < @note_count and @phrase_on(note).start == note)
}

pub spec fn Verse.own_phrases(self) -> [Frozen<Phrase>] {
  @phrases.filter(phrase => @refrains.on(phrase.start) is none)
}

// Returns the lyrics that are left over straight after a note.
pub spec fn Verse.leftovers_after(self, note: Int) -> [Lyric] {
  if note < 0 or note >= @note_count { return [] }
  phrase = @phrase_on(note)
  if phrase.end == note + 1 and phrase.lyrics.size > phrase.end - phrase.start {
    phrase.lyrics[phrase.end - phrase.start..]
  } else {
    []
  }
}

// ## Making a verse

// Says that the passages are in order, that each starts where a phrase may, and that none starts
// with a hold.
pub spec fn make_a_verse(passages: [Passage], refrains: Refrains) -> Bool {
  (every passage in passages {
    passage.start < refrains.by_note.size
      and (passage.is_pinned or refrains.is_edge(passage.start))
      and (passage.lyrics.is_empty() or not passage.lyrics[0].is_hold())
  })
    and every j in 0..passages.size {
      every i in 0..j { passages[i].start < passages[j].start }
    }
}

pub spec fn is_written_as(phrase: Phrase, passage: Passage) -> Bool {
  phrase.start == passage.start
    and phrase.is_pinned == passage.is_pinned
    and phrase.lyrics == passage.lyrics
}

// Says that a phrase could be one of a verse's.
spec fn fits(phrase: Phrase, refrains: Refrains) -> Bool {
  phrase.start < phrase.end <= refrains.by_note.size
    and (phrase.is_pinned or refrains.is_edge(phrase.start))
    and (phrase.lyrics.is_empty() or not phrase.lyrics[0].is_hold())
    and every note in phrase.start..phrase.end { refrains.on(note) == refrains.on(phrase.start) }
}

// ## Counting unfilled notes and leftovers

// Returns how many of the notes before `end` have no lyric.
pub spec fn Verse.unfilled_before(self, end: Int, with_refrains: Bool) -> Int {
  range_list(0, end).count(note => {
    0 <= note < @note_count and @is_counted(note, with_refrains) and @lyric_on(note) is none
  })
}

pub spec fn Verse.unfilled_notes(self, with_refrains: Bool) -> Int {
  @unfilled_before(@note_count, with_refrains)
}

// Returns how many of the notes before `end` have a lyric.
spec fn Verse.filled_before(self, end: Int, with_refrains: Bool) -> Int {
  range_list(0, end).count(note => {
    0 <= note < @note_count and @is_counted(note, with_refrains) and @lyric_on(note) is not none
  })
}

// Returns how many more lyrics have been typed than there are on the notes.
pub spec fn Verse.lyrics_without_notes(self, with_refrains: Bool) -> Int {
  @phrases.sum(phrase => if @is_counted(phrase.start, with_refrains) {
    phrase.lyrics.size
  } else {
    0
  }) - @filled_before(@note_count, with_refrains)
}

// Says that each note has a lyric, and that no other lyric has been typed.
pub spec fn Verse.is_complete(self) -> Bool {
  @words().size == @note_count and every note in 0..@note_count { @lyric_on(note) is not none }
}

// ## What an edit leaves alone

// Says that `removed` lyrics at a spot have given way to `added`, and that no other has changed.
pub spec fn is_spliced(now: Verse, was: Verse, spot: Spot, removed: Int, added: [Lyric]) -> Bool {
  at = was.index_of(spot)
  0 <= removed <= was.words().size - at
    and now.index_of(spot) == at
    and now.words() == was.words()[..at] + added + was.words()[at + removed..]
    and every note in 0..now.note_count { now.has_pin_on(note) == was.has_pin_on(note) }
}

// Says that every lyric is on the same note, or left over after the same one.
pub spec fn sings_the_same(a: Verse, b: Verse) -> Bool {
  a.note_count == b.note_count and every note in 0..a.note_count {
    a.lyric_on(note) == b.lyric_on(note) and a.leftovers_after(note) == b.leftovers_after(note)
  }
}

// Says that the pins are the same, and so are the words of every phrase but one.
spec fn differ_only_in(a: Verse, b: Verse, phrase: Int) -> Bool {
  a.note_count == b.note_count
    and a.refrains == b.refrains
    and a.phrases.size == b.phrases.size
    and every i in 0..a.phrases.size {
      a.phrases[i].start == b.phrases[i].start
        and a.phrases[i].end == b.phrases[i].end
        and a.phrases[i].is_pinned == b.phrases[i].is_pinned
        and (i == phrase or a.phrases[i].lyrics == b.phrases[i].lyrics)
    }
}

pub spec fn differ_only_in_pins(a: Verse, b: Verse) -> Bool {
  a.phrases.size == b.phrases.size and every at, phrase in a.phrases {
    phrase.start == b.phrases[at].start
      and phrase.end == b.phrases[at].end
      and phrase.lyrics == b.phrases[at].lyrics
  }
}

// Says that two verses differ only in one refrain, or with none, only in their own words and pins.
pub spec fn differ_only_within(a: Verse, b: Verse, refrain: Refrain?) -> Bool {
  a.refrains == b.refrains and every note in 0..a.note_count {
    a.refrains.on(note) == refrain or a.phrase_on(note) == b.phrase_on(note)
  }
}

pub spec fn differ_only_in_refrains(a: Verse, b: Verse) -> Bool {
  a.refrains == b.refrains and every note in 0..a.note_count {
    a.refrains.on(note) is not none or a.phrase_on(note) == b.phrase_on(note)
  }
}

// ## Joining

// Says that a syllable with no breath is followed straight by another, in the same phrase.
pub spec fn Verse.can_join(self, spot: Spot) -> Bool {
  phrase = @phrases.get(spot.phrase) else return false
  first = phrase.lyrics.get(spot.offset) else return false
  second = phrase.lyrics.get(spot.offset + 1) else return false
  not first.is_hold() and not first.has_breath_after and not second.is_hold()
}

pub spec fn is_join_of(joined: Lyric, first: Lyric, second: Lyric) -> Bool {
  both = joined.syllable else return false
  start = first.syllable else return false
  end = second.syllable else return false
  between: [u8] = if start.has_hyphen { [] } else { "\u{203f}" }
  both.spelling.bytes == start.spelling.bytes + between + end.spelling.bytes
    and both.has_hyphen == end.has_hyphen
    and joined.has_breath_after == second.has_breath_after
    and not first.has_breath_after
}

// Says that the syllable at a spot and the next have become one, and that no other lyric has
// changed.
pub spec fn has_joined_at(now: Verse, was: Verse, spot: Spot) -> Bool {
  at = was.index_of(spot)
  spot.phrase < now.phrases.size
    and now.lyric_at(spot) is some(joined)
    and is_spliced(now, was, spot, 2, [joined])
    and is_join_of(joined, was.words()[at], was.words()[at + 1])
}

// Returns the letters, stops, holds and breaths in order, with no sign of where a syllable ends.
pub spec fn sung(lyrics: [Lyric]) -> [Int] { lyrics.flat_map(each => sung_in(each)) }

spec fn sung_in(lyric: Lyric) -> [Int] {
  breath: [Int] = if lyric.has_breath_after { ['/'] } else { [] }
  syllable = lyric.syllable else return ['_'] + breath
  utf8_chars(syllable.spelling.bytes).filter(code => code != '\u{203f}') + breath
}

// ## Refrains

// Says that two verses have the same refrains, with the same words, pins and leftovers in them.
pub spec fn share_refrains(a: Verse, b: Verse) -> Bool {
  a.refrains == b.refrains and every note in 0..a.note_count {
    a.refrains.on(note) is none or a.phrase_on(note) == b.phrase_on(note)
  }
}

// Says that `now` has all that `was` has on each note that's in a refrain in both.
pub spec fn keeps_other_refrains(now: Verse, was: Verse) -> Bool {
  now.note_count == was.note_count and every note in 0..now.note_count {
    now.refrains.on(note) is none
      or was.refrains.on(note) is none
      or now.phrase_on(note) == was.phrase_on(note)
  }
}

pub spec fn has_added(now: Verse, was: Verse, refrain: Refrain) -> Bool {
  sings_the_same(now, was) and keeps_other_refrains(now, was) and every note in 0..now.note_count {
    now.refrains.on(note) == (if refrain.has(note) { some(refrain) } else { was.refrains.on(note) })
      and now.has_pin_on(note) == was.has_pin_on(note)
  }
}

pub spec fn has_dissolved(now: Verse, was: Verse, refrain: Refrain) -> Bool {
  sings_the_same(now, was)
    and keeps_other_refrains(now, was)
    and differ_only_in_pins(now, was)
    and every note in 0..now.note_count {
      is_new_pin = note == refrain.start or (note == refrain.end and now.refrains.on(note) is none)
      now.refrains.on(note) == (if refrain.has(note) { none } else { was.refrains.on(note) })
        and now.has_pin_on(note) == (is_new_pin or was.has_pin_on(note))
    }
}

// The terms that a verse's claims about refrains and joins use.
part of verse

// Says that two verses have the same refrains, with the same words, pins and leftovers in them.
pub spec fn share_refrains(a: Verse, b: Verse) -> Bool {
  a.refrains == b.refrains and every note in 0..a.note_count {
    a.refrains.on(note) is none or a.phrase_on(note) == b.phrase_on(note)
  }
}

pub spec fn Verse.own_phrases(self) -> [Frozen<Phrase>] {
  @phrases.filter(phrase => @refrains.on(phrase.start) is none)
}

// Returns the lyrics that are left over straight after a note.
pub spec fn Verse.leftovers_after(self, note: Int) -> [Lyric] {
  if note < 0 or note >= @note_count { return [] }
  phrase = @phrase_on(note)
  if phrase.end == note + 1 and phrase.lyrics.size > phrase.end - phrase.start {
    phrase.lyrics[phrase.end - phrase.start..]
  } else {
    []
  }
}

// Says that every lyric is on the same note, or left over after the same one.
pub spec fn sings_the_same(a: Verse, b: Verse) -> Bool {
  a.note_count == b.note_count and every note in 0..a.note_count {
    a.lyric_on(note) == b.lyric_on(note) and a.leftovers_after(note) == b.leftovers_after(note)
  }
}

pub spec fn differ_only_in_pins(a: Verse, b: Verse) -> Bool {
  a.phrases.size == b.phrases.size and every at, phrase in a.phrases {
    phrase.start == b.phrases[at].start
      and phrase.end == b.phrases[at].end
      and phrase.lyrics == b.phrases[at].lyrics
  }
}

// Says that two verses differ only in one refrain, or with none, only in their own words and pins.
pub spec fn differ_only_within(a: Verse, b: Verse, refrain: Refrain?) -> Bool {
  a.refrains == b.refrains and every note in 0..a.note_count {
    a.refrains.on(note) == refrain or a.phrase_on(note) == b.phrase_on(note)
  }
}

pub spec fn differ_only_in_refrains(a: Verse, b: Verse) -> Bool {
  a.refrains == b.refrains and every note in 0..a.note_count {
    a.refrains.on(note) is not none or a.phrase_on(note) == b.phrase_on(note)
  }
}

// Says that `now` has all that `was` has on each note that's in a refrain in both.
pub spec fn keeps_other_refrains(now: Verse, was: Verse) -> Bool {
  now.note_count == was.note_count and every note in 0..now.note_count {
    now.refrains.on(note) is none
      or was.refrains.on(note) is none
      or now.phrase_on(note) == was.phrase_on(note)
  }
}

pub spec fn has_added(now: Verse, was: Verse, refrain: Refrain) -> Bool {
  sings_the_same(now, was) and keeps_other_refrains(now, was) and every note in 0..now.note_count {
    now.refrains.on(note) == (if refrain.has(note) { some(refrain) } else { was.refrains.on(note) })
      and now.has_pin_on(note) == was.has_pin_on(note)
  }
}

pub spec fn has_dissolved(now: Verse, was: Verse, refrain: Refrain) -> Bool {
  sings_the_same(now, was)
    and keeps_other_refrains(now, was)
    and differ_only_in_pins(now, was)
    and every note in 0..now.note_count {
      is_new_pin = note == refrain.start or (note == refrain.end and now.refrains.on(note) is none)
      now.refrains.on(note) == (if refrain.has(note) { none } else { was.refrains.on(note) })
        and now.has_pin_on(note) == (is_new_pin or was.has_pin_on(note))
    }
}

// Says that a syllable with no breath is followed straight by another, in the same phrase.
pub spec fn Verse.can_join(self, spot: Spot) -> Bool {
  phrase = @phrases.get(spot.phrase) else return false
  first = phrase.lyrics.get(spot.offset) else return false
  second = phrase.lyrics.get(spot.offset + 1) else return false
  not first.is_hold() and not first.has_breath_after and not second.is_hold()
}

pub spec fn is_join_of(joined: Lyric, first: Lyric, second: Lyric) -> Bool {
  both = joined.syllable else return false
  start = first.syllable else return false
  end = second.syllable else return false
  between: [u8] = if start.has_hyphen { [] } else { "\u{203f}" }
  both.spelling.bytes == start.spelling.bytes + between + end.spelling.bytes
    and both.has_hyphen == end.has_hyphen
    and joined.has_breath_after == second.has_breath_after
    and not first.has_breath_after
}

// Says that the syllable at a spot and the next have become one, and that no other lyric has
// changed.
pub spec fn has_joined_at(now: Verse, was: Verse, spot: Spot) -> Bool {
  at = was.index_of(spot)
  spot.phrase < now.phrases.size
    and now.lyric_at(spot) is some(joined)
    and is_spliced(now, was, spot, 2, [joined])
    and is_join_of(joined, was.words()[at], was.words()[at + 1])
}

// Returns the letters, stops, holds and breaths in order, with no sign of where a syllable ends.
pub spec fn sung(lyrics: [Lyric]) -> [Int] { lyrics.flat_map(each => sung_in(each)) }

spec fn sung_in(lyric: Lyric) -> [Int] {
  breath: [Int] = if lyric.has_breath_after { ['/'] } else { [] }
  syllable = lyric.syllable else return ['_'] + breath
  utf8_chars(syllable.spelling.bytes).filter(code => code != '\u{203f}') + breath
}

// The terms that a song's claims use.
part of song

// ## Places

// A cursor is on a note, on a leftover, or just after the last lyric of a phrase.
pub spec fn is_cursor(song: Song, cursor: Place) -> Bool {
  verse = song.verses.get(cursor.verse) else return false
  phrase = verse.phrases.get(cursor.spot.phrase) else return false
  cursor.spot.offset < phrase.end - phrase.start or cursor.spot.offset <= phrase.lyrics.size
}

// Says that a place has a note or a lyric but not both, while the one before it in its phrase, if
// any, has both. So it's the first of some unfilled notes, or of some leftovers.
pub spec fn Song.is_loose_end(self, place: Place) -> Bool {
  if place.verse >= @verses.size { return false }
  verse = @verses[place.verse].value
  spot = place.spot
  if spot.phrase >= verse.phrases.size { return false }
  if (verse.note_at(spot) is none) == (verse.lyric_at(spot) is none) { return false }
  if spot.offset == 0 { return true }
  before = Spot { ..spot, offset: spot.offset - 1 }
  verse.note_at(before) is not none and verse.lyric_at(before) is not none
}

// Says that Tab goes to a place from a verse, which stands for all of them in the refrains.
pub spec fn Song.is_visited(self, place: Place, verse: Int) -> Bool {
  @is_loose_end(place) and (place.verse == verse or @refrain_at(place) is none)
}

// ## Sharing an edit in a refrain

spec fn agree_apart_from(a: Verse, b: Verse, refrain: Refrain?) -> Bool {
  a.refrains == b.refrains and every note in 0..a.note_count {
    a.refrains.on(note) is none
      or a.refrains.on(note) == refrain
      or a.phrase_on(note) == b.phrase_on(note)
  }
}

spec fn has_copied(now: Verse, was: Verse, source: Verse, refrain: Refrain) -> Bool {
  share_refrains(now, source)
    and differ_only_within(now, was, refrain)
    and now.own_phrases() == was.own_phrases()
}

// ## Making and dissolving refrains

// Says that no verse has lost a syllable, a hold or a breath, that each is on the same note or left
// over after the same one, and that a pinned syllable is still pinned.
pub spec fn keeps_words(now: Song, was: Song) -> Bool {
  now.melody == was.melody
    and now.verses.size == was.verses.size
    and every at, verse in was.verses {
      every note in 0..verse.note_count {
        now.verses[at].leftovers_after(note) == verse.leftovers_after(note)
          and (verse.lyric_on(note) is none
            or (now.verses[at].lyric_on(note) == verse.lyric_on(note)
              and (now.verses[at].has_pin_on(note) or not verse.has_pin_on(note))))
      }
    }
}

// Says that a refrain with `source`'s words would split a verse's hold from its syllable, give its
// leftovers to the other verses, or take the place of its words.
pub spec fn has_obstacle(
  obstacle: Obstacle,
  verse: Verse,
  source: Verse,
  refrain: Refrain,
  note: Int,
) -> Bool {
  0 <= note < verse.note_count and verse.note_count == source.note_count and match obstacle {
    :hold => (note == refrain.start or note == refrain.end)
      and verse.lyric_on(note) is some(lyric)
      and lyric.syllable is none
    :leftovers => refrain.has(note) and verse.leftovers_after(note).size > 0
    :other_words => refrain.has(note)
      and verse.lyric_on(note) is not none
      and verse.lyric_on(note) != source.lyric_on(note)
  }
}

pub spec fn is_clear(verse: Verse, source: Verse, refrain: Refrain) -> Bool {
  every note in 0..verse.note_count {
    not has_obstacle(:hold, verse, source, refrain, note)
      and not has_obstacle(:leftovers, verse, source, refrain, note)
      and not has_obstacle(:other_words, verse, source, refrain, note)
  }
}

// Says that a verse has `source`'s words in a new refrain, with the pins of all the `verses` apart
// from those on its held notes, and that it's as it was on every other note.
spec fn has_gained(
  now: Verse,
  was: Verse,
  source: Verse,
  verses: [Frozen<Verse>],
  refrain: Refrain,
) -> Bool {
  now.note_count == was.note_count
    and was.note_count == source.note_count
    and every note in 0..was.note_count {
      now.leftovers_after(note) == was.leftovers_after(note)
        and if refrain.has(note) {
          now.refrains.on(note) == refrain
            and now.lyric_on(note) == source.lyric_on(note)
            and now.has_pin_on(note)
              == (not source.is_held(note) and any verse in verses { verse.has_pin_on(note) })
        } else {
          now.refrains.on(note) == was.refrains.on(note)
            and now.lyric_on(note) == was.lyric_on(note)
            and now.has_pin_on(note) == was.has_pin_on(note)
        }
    }
}

spec fn has_gathered(
  now: Verse,
  was: Verse,
  verses: [Frozen<Verse>],
  start: Int,
  end: Int,
) -> Bool {
  every note in 0..was.note_count {
    now.has_pin_on(note)
      == (was.has_pin_on(note)
        or (start <= note < end
          and not was.is_held(note)
          and any verse in verses { verse.has_pin_on(note) }))
  }
}

// Making and dissolving refrains.
part of song

pub table Obstacle | message: Str {
  hold             | "has a hold on"
  leftovers        | "has leftovers after"
  other_words      | "has other words on"
}

// What one verse has that keeps some notes from becoming a refrain.
pub data Clash { verse: Size, obstacle: Obstacle, position: Position }

pub Clash is Shown {
  fn text(self) -> Text { "verse {@verse + 1} {@obstacle.message} {@position}" }
}

// Returns the first note where a verse has the obstacle to a refrain with `source`'s words.
fn find_obstacle(obstacle: Obstacle, verse: Verse, source: Verse, refrain: Refrain) -> Size? {
  require refrain.start < refrain.end <= verse.note_count and source.note_count == verse.note_count
  claim if result is some(note) {
    has_obstacle(obstacle, verse, source, refrain, note)
  } else {
    every note in 0..verse.note_count { not has_obstacle(obstacle, verse, source, refrain, note) }
  }

  match obstacle {
    :hold => [refrain.start, refrain.end].filter(note => verse.is_held(note)).first()
    :leftovers => {
      phrase = try verse.phrases.first_where(each => {
        refrain.has(each.end - 1) and not each.leftovers().is_empty()
      })

      phrase.end - 1
    }
    :other_words => {
      for note in refrain.start..refrain.end {
        if verse.lyric_on(note) is some(lyric) and source.lyric_on(note) != lyric { return note }
      }

      none
    }
  }
}

fn Song.clash(self, source: Size, refrain: Refrain) -> Clash? {
  require source < @verses.size and refrain.start < refrain.end <= @melody.sung.size
  claim (result is none)
    == every verse in @verses { is_clear(verse.value, @verses[source].value, refrain) }

  for tried, obstacle in Obstacle.all {
    invariant every each in Obstacle.all[..tried] {
      every verse in @verses {
        every note in 0..verse.note_count {
          not has_obstacle(each, verse.value, @verses[source].value, refrain, note)
        }
      }
    }

    for index, verse in @verses {
      note = find_obstacle(obstacle, verse.value, @verses[source].value, refrain) else continue
      return Clash { verse: index, obstacle, position: @melody.position_of(note) }
    }
  }

  none
}

// Pins each of a refrain's notes that some verse has pinned, unless it's held.
fn gather_pins(edit source: Verse, verses: [Frozen<Verse>], refrain: Refrain) {
  require refrain.start < refrain.end <= source.note_count
  proved require every verse in verses { verse.note_count == source.note_count }
  proved require every note in refrain.start..refrain.end { source.refrains.on(note) is none }
  claim succeeds
    and sings_the_same(source, old source)
    and differ_only_within(source, old source, none)
  claim has_gathered(source, old source, verses, refrain.start, refrain.end)

  for note in reverse refrain.start..refrain.end {
    invariant sings_the_same(source, old source) and differ_only_within(source, old source, none)
    invariant has_gathered(source, old source, verses, note, refrain.end)

    if verses.any(verse => verse.is_pin(verse.spot_of(note))) and not source.is_held(note) {
      source.pin(note)
    }
  }
}

// The refrain gets the words of the verse `source`.
pub fn Song.make_refrain(edit self, source: Size, refrain: Refrain) {
  require source < @verses.size and refrain.start < refrain.end <= @melody.sung.size
  spec was = old @verses
  claim succeeds
    == ((old self).refrains().refusal(refrain) is none
      and every verse in was { is_clear(verse.value, was[source].value, refrain) })
  claim if fails { self == old self } else { keeps_words(self, old self) }
  claim if succeeds {
    every at, verse in was {
      has_gained(@verses[at].value, verse.value, was[source].value, was, refrain)
    }
  }

  if @refrains().refusal(refrain) is some(refusal) { fail refusal }
  if @clash(source, refrain) is some(clash) { fail clash }

  var verses = @verses
  verses[source].edit_value((edit verse) => gather_pins(edit verse, @verses, refrain))
  spec pinned = verses
  for done, edit each in verses {
    invariant every at, verse in verses {
      if at < done {
        has_added(verse.value, pinned[at].value, refrain)
      } else {
        verse == pinned[at]
      }
    }

    each.edit_value((edit verse) => verse.add_refrain(refrain))
  }

  prove every verse in verses { verse.refrains == verses[source].refrains }
  prove every at, verse in verses { keeps_other_refrains(verse.value, was[at].value) }
  share(edit verses, source, refrain.start)
  @verses = verses
}

pub fn Song.dissolve(edit self, refrain: Refrain) {
  proved require @refrains().on(refrain.start) == refrain
  claim succeeds and keeps_words(self, old self)
  claim every at, verse in @verses { has_dissolved(verse.value, (old @verses)[at].value, refrain) }

  var verses = @verses
  for edit each in verses { each.edit_value((edit verse) => verse.dissolve(refrain)) }
  @verses = verses
}

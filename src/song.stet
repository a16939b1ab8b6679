// A melody with its verses.
part song_rules

import ./lyric { Lyric }
import ./melody { Melody, Position }
import ./refrain { Refrain, Refrains }
import ./verse {
  Spot, Verse, complete_phrases, differ_only_within, has_added, has_dissolved, keeps_other_refrains,
  share_refrains, sings_the_same,
}
import ./words

// The parts are Frozen, so that a copy of a song shares them.
pub type Song { pub readonly melody: Frozen<Melody>, pub readonly verses: List<Frozen<Verse>> }
  claim @verses.size > 0

  // Every verse has as many notes as the melody has sung ones.
  claim every verse in @verses { verse.note_count == @melody.sung.size }

  // Every verse sings the same words on a refrain's notes.
  claim every verse in @verses { share_refrains(verse.value, @verses[0].value) }

// A spot in one of a song's verses.
pub data Place { verse: Size, spot: Spot }

pub Place is Ordered

pub fn Song.new(take melody: Melody, words_text: Str) -> Song {
  Song { verses: words.parse(words_text, melody), melody: Frozen.of(melody) }
}

pub fn Song.place_of(self, verse: Size, note: Size) -> Place {
  Place { verse, spot: @verses[verse].spot_of(note) }
}

pub fn Song.refrains(self) -> read Refrains { @verses[0].refrains.value }

// Returns none if the place is among its verse's own notes and leftovers.
pub fn Song.refrain_at(self, place: Place) -> Refrain? {
  @verses[place.verse].refrain_of(place.spot.phrase)
}

// Returns a place in a refrain as another verse has it. Any other place has only one verse.
pub fn Song.place_in(self, verse: Size, place: Place) -> Place {
  if @refrain_at(place) is none { return place }
  phrase = @verses[verse].spot_of(@start_of(place)).phrase
  Place { verse, spot: Spot { ..place.spot, phrase } }
}

pub fn Song.words_text(self) -> Text { words.format(@verses, @melody.value) }

// A song that's saved opens again just as it was, under the same melody.
pub proof fn opens_as_it_was_saved(song: Song) {
  claim if song.words_text() returns text { Song.new(song.melody.value, text) == song }

  words.reads_back(song.verses, song.melody.value)
}

// Gives every verse the words and pins that one of them has in a note's refrain, if it's in one.
fn share(edit verses: List<Frozen<Verse>>, index: Size, note: Size) {
  proved require index < verses.size
  spec edited = (old verses)[index].refrains.on(note)
  proved require every verse in verses {
    agree_apart_from(verse.value, verses[index].value, edited)
  }

  claim verses.size == (old verses).size and verses[index] == (old verses)[index]
  claim if edited is none { verses == old verses }
  claim every at, verse in verses {
    share_refrains(verse.value, verses[index].value)
      and differ_only_within(verse.value, (old verses)[at].value, edited)
      and verse.own_phrases() == (old verses)[at].own_phrases()
  }

  refrain = verses[index].refrains.on(note) else return
  source = verses[index]
  for other, edit each in verses {
    invariant every at, verse in verses {
      if at < other and at != index {
        has_copied(verse.value, (old verses)[at].value, source.value, refrain)
      } else {
        verse == (old verses)[at]
      }
    }

    if other != index {
      each.edit_value((edit verse) => verse.copy_refrain(source.value, refrain))
    }
  }
}

fn Song.start_of(self, place: Place) -> Size {
  @verses[place.verse].phrases[place.spot.phrase].start
}

// A song's verses change only by the methods below, so none can come to have other notes, or other
// words in a refrain.
pub fn Song.insert(edit self, place: Place, take lyric: Lyric) {
  start = @start_of(place)
  @verses[place.verse].edit_value((edit verse) => verse.insert(place.spot, lyric))
  share(edit @verses, place.verse, start)
}

pub fn Song.remove(edit self, place: Place) {
  start = @start_of(place)
  @verses[place.verse].edit_value((edit verse) => verse.remove(place.spot))
  share(edit @verses, place.verse, start)
}

pub fn Song.replace(edit self, place: Place, take lyric: Lyric) {
  start = @start_of(place)
  @verses[place.verse].edit_value((edit verse) => verse.replace(place.spot, lyric))
  share(edit @verses, place.verse, start)
}

pub fn Song.join(edit self, place: Place) {
  start = @start_of(place)
  @verses[place.verse].edit_value((edit verse) => verse.join(place.spot))
  share(edit @verses, place.verse, start)
}

pub fn Song.pin(edit self, index: Size, note: Size) {
  @verses[index].edit_value((edit verse) => verse.pin(note))
  share(edit @verses, index, note)
}

pub fn Song.unpin(edit self, index: Size, phrase: Size) {
  start = @verses[index].phrases[phrase].start
  @verses[index].edit_value((edit verse) => verse.unpin(phrase))
  share(edit @verses, index, start)
}

pub table Obstacle | message: Str {
  hold             | "has a hold on"
  leftovers        | "has leftovers after"
  other_words      | "has other words on"
}

// What one verse has that keeps some notes from becoming a refrain.
pub data Clash { verse: Size, obstacle: Obstacle, position: Position }

pub Clash is Shown {
  fn text(self) -> Text { "verse {@verse + 1} {@obstacle.message} {@position}" }
}

// Returns the first note where a verse has the obstacle to a refrain with `source`'s words.
fn find_obstacle(obstacle: Obstacle, verse: Verse, source: Verse, refrain: Refrain) -> Size? {
  require refrain.start < refrain.end <= verse.note_count and source.note_count == verse.note_count
  claim if result is some(note) {
    has_obstacle(obstacle, verse, source, refrain, note)
  } else {
    every note in 0..verse.note_count { not has_obstacle(obstacle, verse, source, refrain, note) }
  }

  match obstacle {
    :hold => [refrain.start, refrain.end].filter(note => verse.is_held(note)).first()
    :leftovers => {
      phrase = try verse.phrases.first_where(each => {
        refrain.has(each.end - 1) and not each.leftovers().is_empty()
      })

      phrase.end - 1
    }
    :other_words => {
      for note in refrain.start..refrain.end {
        if verse.lyric_on(note) is some(lyric) and source.lyric_on(note) != lyric { return note }
      }

      none
    }
  }
}

fn Song.clash(self, source: Size, refrain: Refrain) -> Clash? {
  require source < @verses.size and refrain.start < refrain.end <= @melody.sung.size
  claim (result is none)
    == every verse in @verses { is_clear(verse.value, @verses[source].value, refrain) }

  for tried, obstacle in Obstacle.all {
    invariant every each in Obstacle.all[..tried] {
      every verse in @verses {
        every note in 0..verse.note_count {
          not has_obstacle(each, verse.value, @verses[source].value, refrain, note)
        }
      }
    }

    for index, verse in @verses {
      note = find_obstacle(obstacle, verse.value, @verses[source].value, refrain) else continue
      return Clash { verse: index, obstacle, position: @melody.position_of(note) }
    }
  }

  none
}

// Pins each of a refrain's notes that some verse has pinned, unless it's held.
fn gather_pins(edit source: Verse, verses: [Frozen<Verse>], refrain: Refrain) {
  require refrain.start < refrain.end <= source.note_count
  proved require every verse in verses { verse.note_count == source.note_count }
  proved require every note in refrain.start..refrain.end { source.refrains.on(note) is none }
  claim succeeds
    and sings_the_same(source, old source)
    and differ_only_within(source, old source, none)
  claim has_gathered(source, old source, verses, refrain.start, refrain.end)

  for note in reverse refrain.start..refrain.end {
    invariant sings_the_same(source, old source) and differ_only_within(source, old source, none)
    invariant has_gathered(source, old source, verses, note, refrain.end)

    if verses.any(verse => verse.is_pin(verse.spot_of(note))) and not source.is_held(note) {
      source.pin(note)
    }
  }
}

// The refrain gets the words of the verse `source`.
pub fn Song.make_refrain(edit self, source: Size, refrain: Refrain) {
  require source < @verses.size and refrain.start < refrain.end <= @melody.sung.size
  spec was = old @verses
  claim succeeds
    == ((old self).refrains().refusal(refrain) is none
      and every verse in was { is_clear(verse.value, was[source].value, refrain) })
  claim if fails { self == old self } else { keeps_words(self, old self) }
  claim if succeeds {
    every at, verse in was {
      has_gained(@verses[at].value, verse.value, was[source].value, was, refrain)
    }
  }

  if @refrains().refusal(refrain) is some(refusal) { fail refusal }
  if @clash(source, refrain) is some(clash) { fail clash }

  var verses = @verses
  verses[source].edit_value((edit verse) => gather_pins(edit verse, @verses, refrain))
  spec pinned = verses
  for done, edit each in verses {
    invariant every at, verse in verses {
      if at < done {
        has_added(verse.value, pinned[at].value, refrain)
      } else {
        verse == pinned[at]
      }
    }

    each.edit_value((edit verse) => verse.add_refrain(refrain))
  }

  prove every verse in verses { verse.refrains == verses[source].refrains }
  prove every at, verse in verses { keeps_other_refrains(verse.value, was[at].value) }
  share(edit verses, source, refrain.start)
  @verses = verses
}

pub fn Song.dissolve(edit self, refrain: Refrain) {
  proved require @refrains().on(refrain.start) == refrain
  claim succeeds and keeps_words(self, old self)
  claim every at, verse in @verses { has_dissolved(verse.value, (old @verses)[at].value, refrain) }

  var verses = @verses
  for edit each in verses { each.edit_value((edit verse) => verse.dissolve(refrain)) }
  @verses = verses
}

pub fn Song.add_verse(edit self, index: Size) {
  verse = Verse.of([], @verses[0].refrains).with_refrains_of(@verses[0].value)
  @verses.insert(index, Frozen.of(verse))
}

pub fn Song.remove_verse(edit self, index: Size) {
  proved require @verses.size > 1

  _ = @verses.remove(index)
}

pub fn Song.unfilled_count(self) -> Size {
  claim result
    == @verses[0].unfilled_notes(with_refrains: true)
      + @verses[1..].sum(verse => verse.unfilled_notes(with_refrains: false))

  var count = @verses[0].unfilled_count(with_refrains: true)
  for verse in @verses[1..] { count += verse.unfilled_count(with_refrains: false) }
  count
}

pub fn Song.leftover_count(self) -> Size {
  claim result
    == @verses[0].lyrics_without_notes(with_refrains: true)
      + @verses[1..].sum(verse => verse.lyrics_without_notes(with_refrains: false))

  var count = @verses[0].leftover_count(with_refrains: true)
  for verse in @verses[1..] { count += verse.leftover_count(with_refrains: false) }
  count
}

pub fn Song.is_all_placed(self) -> Bool {
  claim result == every verse in @verses { verse.is_complete() }

  prove every verse in @verses {
    verse.is_complete()
      == (verse.unfilled_notes(true) == 0 and verse.lyrics_without_notes(true) == 0)
  } by {
    complete_phrases(verse.value)
  }

  @verses.all(
    verse => verse.unfilled_count(with_refrains: true) == 0
      and verse.leftover_count(with_refrains: true) == 0
  )
}

// Says that a place has a note or a lyric but not both, while the one before it in its phrase, if
// any, has both. So it's the first of some unfilled notes, or of some leftovers.
pub spec fn Song.is_loose_end(self, place: Place) -> Bool {
  if place.verse >= @verses.size { return false }
  verse = @verses[place.verse].value
  spot = place.spot
  if spot.phrase >= verse.phrases.size { return false }
  if (verse.note_at(spot) is none) == (verse.lyric_at(spot) is none) { return false }
  if spot.offset == 0 { return true }
  before = Spot { ..spot, offset: spot.offset - 1 }
  verse.note_at(before) is not none and verse.lyric_at(before) is not none
}

// Returns the first unfilled note or leftover of each phrase that has any, in order.
fn Song.loose_ends(self) -> List<Place> {
  claim every place: Place { result.has(place) == @is_loose_end(place) }
  claim every j in 0..result.size {
    every i in 0..j { result[i] < result[j] }
  }

  var places = List<Place>()
  for verse, each in @verses {
    for index, phrase in each.phrases {
      invariant every place: Place {
        places.has(place)
          == (@is_loose_end(place)
            and (place.verse < verse or (place.verse == verse and place.spot.phrase < index)))
      }

      if phrase.lyrics.size == phrase.note_count() { continue }
      offset = min(phrase.lyrics.size, phrase.note_count())
      places.push(Place { verse, spot: Spot { phrase: index, offset } })
    }
  }

  places
}

// Returns whether one place comes before another. The refrains come ahead of the verses' own words.
pub fn Song.is_ahead(self, place: Place, other: Place) -> Bool {
  (is_shared, is_other_shared) = (@refrain_at(place) is not none, @refrain_at(other) is not none)
  if is_shared == is_other_shared { place < other } else { is_shared }
}

// Says that Tab goes to a place from a verse, which stands for all of them in the refrains.
pub spec fn Song.is_visited(self, place: Place, verse: Int) -> Bool {
  @is_loose_end(place) and (place.verse == verse or @refrain_at(place) is none)
}

// Puts the refrains' places first, and keeps only one verse's copy of them.
fn Song.in_visiting_order(self, places: [Place], verse: Size) -> List<Place> {
  proved require every each in places { @is_loose_end(each) }
  proved require every j in 0..places.size {
    every i in 0..j { places[i] < places[j] }
  }

  claim every place: Place {
    result.has(place) == (places.has(place) and @is_visited(place, verse))
  }

  claim every j in 0..result.size {
    every i in 0..j { @is_ahead(result[i], result[j]) }
  }

  shared = places.filter(each => each.verse == verse and @refrain_at(each) is not none)
  own = places.filter(each => @refrain_at(each) is none)
  prove every j in 0..shared.size {
    every i in 0..j { shared[i] < shared[j] }
  }

  prove every j in 0..own.size {
    every i in 0..j { own[i] < own[j] }
  }

  shared + own
}

// Returns the first loose end after `place`, or else starts again from the top of the song.
pub fn Song.loose_end_after(self, place: Place) -> Place? {
  require place.verse < @verses.size and place.spot.phrase < @verses[place.verse].phrases.size
  claim (result is none) == every verse in @verses { verse.is_complete() }
  claim if result is some(next) {
    @is_visited(next, place.verse) and every other: Place {
      if @is_visited(other, place.verse) {
        if @is_ahead(place, other) {
          @is_ahead(place, next) and not @is_ahead(other, next)
        } else {
          @is_ahead(place, next) or not @is_ahead(other, next)
        }
      }
    }
  }

  places = @loose_ends()
  prove every index, each in @verses {
    each.is_complete() == not places.any(end => end.verse == index)
  } by {
    complete_phrases(each.value)
    prove every at, phrase in each.phrases {
      spec offset = min(phrase.lyrics.size, phrase.end - phrase.start)
      places.has(Place { verse: index, spot: Spot { phrase: at, offset } })
        == (phrase.lyrics.size != phrase.end - phrase.start)
    }
  }

  visited = @in_visiting_order(places, place.verse)
  prove every end in places { visited.has(@place_in(place.verse, end)) } by {
    loose_end_is_shared(self, end, place.verse)
  }

  visited.first_where(each => @is_ahead(place, each)) else visited.first()
}

// A melody with its verses, and the edits that can be made to them.
part song_refrains, song_counts, song_loose_ends, song_rules, song_lemmas

import ./lyric { Lyric }
import ./melody { Melody, Position }
import ./refrain { Refrain, Refrains }
import ./verse {
  Spot, Verse, complete_phrases, differ_only_within, has_added, has_dissolved, keeps_other_refrains,
  share_refrains, sings_the_same,
}
import ./words

// The parts are Frozen, so that a copy of a song shares them.
pub type Song { pub readonly melody: Frozen<Melody>, pub readonly verses: List<Frozen<Verse>> }
  claim @verses.size > 0

  // Every verse has as many notes as the melody has sung ones.
  claim every verse in @verses { verse.note_count == @melody.sung.size }

  // Every verse sings the same words on a refrain's notes.
  claim every verse in @verses { share_refrains(verse.value, @verses[0].value) }

// A spot in one of a song's verses.
pub data Place { verse: Size, spot: Spot }

pub Place is Ordered

pub fn Song.new(take melody: Melody, words_text: Str) -> Song {
  Song { verses: words.parse(words_text, melody), melody: Frozen.of(melody) }
}

pub fn Song.place_of(self, verse: Size, note: Size) -> Place {
  Place { verse, spot: @verses[verse].spot_of(note) }
}

pub fn Song.refrains(self) -> read Refrains { @verses[0].refrains.value }

// Returns none if the place is among its verse's own notes and leftovers.
pub fn Song.refrain_at(self, place: Place) -> Refrain? {
  @verses[place.verse].refrain_of(place.spot.phrase)
}

// Returns a place in a refrain as another verse has it. Any other place has only one verse.
pub fn Song.place_in(self, verse: Size, place: Place) -> Place {
  if @refrain_at(place) is none { return place }
  phrase = @verses[verse].spot_of(@start_of(place)).phrase
  Place { verse, spot: Spot { ..place.spot, phrase } }
}

pub fn Song.words_text(self) -> Text { words.format(@verses, @melody.value) }

// Gives every verse the words and pins that one of them has in a note's refrain, if it's in one.
fn share(edit verses: List<Frozen<Verse>>, index: Size, note: Size) {
  proved require index < verses.size
  spec edited = (old verses)[index].refrains.on(note)
  proved require every verse in verses {
    agree_apart_from(verse.value, verses[index].value, edited)
  }

  claim verses.size == (old verses).size and verses[index] == (old verses)[index]
  claim if edited is none { verses == old verses }
  claim every at, verse in verses {
    share_refrains(verse.value, verses[index].value)
      and differ_only_within(verse.value, (old verses)[at].value, edited)
      and verse.own_phrases() == (old verses)[at].own_phrases()
  }

  refrain = verses[index].refrains.on(note) else return
  source = verses[index]
  for other, edit each in verses {
    invariant every at, verse in verses {
      if at < other and at != index {
        has_copied(verse.value, (old verses)[at].value, source.value, refrain)
      } else {
        verse == (old verses)[at]
      }
    }

    if other != index {
      each.edit_value((edit verse) => verse.copy_refrain(source.value, refrain))
    }
  }
}

fn Song.start_of(self, place: Place) -> Size {
  @verses[place.verse].phrases[place.spot.phrase].start
}

// A song's verses change only by the methods below, so none can come to have other notes, or other
// words in a refrain.
pub fn Song.insert(edit self, place: Place, take lyric: Lyric) {
  start = @start_of(place)
  @verses[place.verse].edit_value((edit verse) => verse.insert(place.spot, lyric))
  share(edit @verses, place.verse, start)
}

pub fn Song.remove(edit self, place: Place) {
  start = @start_of(place)
  @verses[place.verse].edit_value((edit verse) => verse.remove(place.spot))
  share(edit @verses, place.verse, start)
}

pub fn Song.replace(edit self, place: Place, take lyric: Lyric) {
  start = @start_of(place)
  @verses[place.verse].edit_value((edit verse) => verse.replace(place.spot, lyric))
  share(edit @verses, place.verse, start)
}

pub fn Song.join(edit self, place: Place) {
  start = @start_of(place)
  @verses[place.verse].edit_value((edit verse) => verse.join(place.spot))
  share(edit @verses, place.verse, start)
}

pub fn Song.pin(edit self, index: Size, note: Size) {
  @verses[index].edit_value((edit verse) => verse.pin(note))
  share(edit @verses, index, note)
}

pub fn Song.unpin(edit self, index: Size, phrase: Size) {
  start = @verses[index].phrases[phrase].start
  @verses[index].edit_value((edit verse) => verse.unpin(phrase))
  share(edit @verses, index, start)
}

pub fn Song.add_verse(edit self, index: Size) {
  verse = Verse.of([], @verses[0].refrains).with_refrains_of(@verses[0].value)
  @verses.insert(index, Frozen.of(verse))
}

pub fn Song.remove_verse(edit self, index: Size) {
  proved require @verses.size > 1

  _ = @verses.remove(index)
}

// A song that's saved opens again just as it was, under the same melody.
pub proof fn opens_as_it_was_saved(song: Song) {
  claim if song.words_text() returns text { Song.new(song.melody.value, text) == song }

  words.reads_back(song.verses, song.melody.value)
}

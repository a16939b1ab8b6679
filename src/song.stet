// A melody with its verses, and what each verse puts under each of its notes.
import ./lyric { Lyric }
import ./melody { Melody, Note }
import ./verse { Spot, Verse, complete_phrases }
import ./words

// The parts are Frozen, so that a copy of a song shares them.
pub type Song { pub readonly melody: Frozen<Melody>, pub readonly verses: List<Frozen<Verse>> }
  claim @verses.size > 0

  // Every verse has as many notes as the melody has sung ones.
  claim every verse in @verses { verse.note_count == @melody.sung.size }

// A spot in one of a song's verses.
pub data Place { verse: Size, spot: Spot }

pub Place is Ordered

pub fn Song.new(take melody: Melody, words_text: Str) -> Song {
  Song { verses: words.parse(words_text, melody), melody: Frozen.of(melody) }
}

pub fn Song.place_of(self, verse: Size, note: Size) -> Place {
  Place { verse, spot: @verses[verse].spot_of(note) }
}

pub fn Song.words_text(self) -> Text { words.format(@verses, @melody.value) }

// A song that's saved opens again just as it was, under the same melody.
pub proof fn opens_as_it_was_saved(song: Song) {
  claim if song.words_text() returns text { Song.new(song.melody.value, text) == song }

  words.reads_back(song.verses, song.melody.value)
}

// A song's verses change only by the methods below, so none can come to have other notes.
pub fn Song.insert(edit self, place: Place, take lyric: Lyric) {
  @verses[place.verse].edit_value((edit verse) => verse.insert(place.spot, lyric))
}

pub fn Song.remove(edit self, place: Place) {
  @verses[place.verse].edit_value((edit verse) => verse.remove(place.spot))
}

pub fn Song.replace(edit self, place: Place, take lyric: Lyric) {
  @verses[place.verse].edit_value((edit verse) => verse.replace(place.spot, lyric))
}

pub fn Song.pin(edit self, index: Size, note: Size) {
  @verses[index].edit_value((edit verse) => verse.pin(note))
}

pub fn Song.unpin(edit self, index: Size, phrase: Size) {
  @verses[index].edit_value((edit verse) => verse.unpin(phrase))
}

pub fn Song.add_verse(edit self, index: Size) {
  @verses.insert(index, Frozen.of(Verse.of([], @verses[0].refrains)))
}

pub fn Song.remove_verse(edit self, index: Size) {
  proved require @verses.size > 1

  _ = @verses.remove(index)
}

pub fn Song.unfilled_count(self) -> Size {
  claim result == @verses.sum(verse => verse.unfilled_notes())

  var count = 0
  for verse in @verses { count += verse.unfilled_count() }
  count
}

pub fn Song.leftover_count(self) -> Size {
  claim result == @verses.sum(verse => verse.lyrics_without_notes())

  var count = 0
  for verse in @verses { count += verse.leftover_count() }
  count
}

pub fn Song.is_all_placed(self) -> Bool {
  claim result == every verse in @verses { verse.is_complete() }

  @verses.all(verse => verse.unfilled_count() == 0 and verse.leftover_count() == 0)
}

// Says that a place has a note or a lyric but not both, while the one before it in its phrase, if
// any, has both. So it's the first of some unfilled notes, or of some leftovers.
pub spec fn Song.is_loose_end(self, place: Place) -> Bool {
  if place.verse >= @verses.size { return false }
  verse = @verses[place.verse].value
  spot = place.spot
  if spot.phrase >= verse.phrases.size { return false }
  if (verse.note_at(spot) is none) == (verse.lyric_at(spot) is none) { return false }
  if spot.offset == 0 { return true }
  before = Spot { ..spot, offset: spot.offset - 1 }
  verse.note_at(before) is not none and verse.lyric_at(before) is not none
}

// Returns the first unfilled note or leftover of each phrase that has any, in order.
fn Song.loose_ends(self) -> List<Place> {
  claim every place: Place { result.has(place) == @is_loose_end(place) }
  claim every j in 0..result.size {
    every i in 0..j { result[i] < result[j] }
  }

  var places = List<Place>()
  for verse, each in @verses {
    for index, phrase in each.phrases {
      invariant every place: Place {
        places.has(place)
          == (@is_loose_end(place)
            and (place.verse < verse or (place.verse == verse and place.spot.phrase < index)))
      }

      if phrase.lyrics.size == phrase.note_count() { continue }
      offset = min(phrase.lyrics.size, phrase.note_count())
      places.push(Place { verse, spot: Spot { phrase: index, offset } })
    }
  }

  places
}

// Returns the first loose end after `place`, or else starts again from the top of the song.
pub fn Song.loose_end_after(self, place: Place) -> Place? {
  claim (result is none) == every verse in @verses { verse.is_complete() }
  claim if result is some(next) {
    @is_loose_end(next) and every other: Place {
      if @is_loose_end(other) {
        if other > place { place < next <= other } else { next > place or next <= other }
      }
    }
  }

  places = @loose_ends()
  prove every index, each in @verses {
    each.is_complete() == not places.any(end => end.verse == index)
  } by {
    complete_phrases(each.value)
    prove every at, phrase in each.phrases {
      spec offset = min(phrase.lyrics.size, phrase.end - phrase.start)
      places.has(Place { verse: index, spot: Spot { phrase: at, offset } })
        == (phrase.lyrics.size != phrase.end - phrase.start)
    }
  }

  places.first_where(each => each > place) else places.first()
}

pub type Under = rest | unfilled | lyric(Lyric)

pub spec fn belongs_under(under: Under, notes: [Note], index: Int, verse: Verse) -> Bool {
  sung_before = notes[..index].count(note => note.pitch is not none)
  is_sung = notes[index].pitch is not none and sung_before < verse.note_count
  match under {
    :rest => notes[index].pitch is none
    :unfilled => is_sung and verse.lyric_on(sung_before) is none
    :lyric(lyric) => is_sung and verse.lyric_on(sung_before) == lyric
  }
}

// Returns what goes under each note and rest.
pub fn line_up(notes: [Note], verse: Verse) -> List<Under> {
  proved require notes.count(note => note.pitch is not none) == verse.note_count
  claim result.size == notes.size
  claim every index, under in result { belongs_under(under, notes, index, verse) }
  claim result.count(under => under is :unfilled) == verse.unfilled_notes()

  var row = List<Under>(), sung = 0
  for note in notes {
    invariant row.count(under => under is :unfilled) == verse.unfilled_before(sung)

    if note.is_sung() {
      row.push(if verse.lyric_on(sung) is some(lyric) { :lyric(lyric) } else { :unfilled })
      sung += 1
    } else {
      row.push(:rest)
    }
  }

  row
}

test "a rest takes no syllable, and a hold carries on after one" {
  song = Song.new(melody.parse("r:4 C r D E"), "[verse] la _")
  [:rest, :lyric(first), :rest, :lyric(second), :unfilled] =
    line_up(song.melody.notes, song.verses[0].value) else panic("they're lined up wrongly")
  expect first.typed() == "la" and second.is_hold()
}

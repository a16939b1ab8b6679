// A melody with its verses, and what each verse puts under each of its notes.
import ./lyric { Lyric }
import ./melody { Melody, Note }
import ./verse { Spot, Verse }
import ./words

// The parts are Frozen, so that a copy of a song shares them.
pub type Song { pub readonly melody: Frozen<Melody>, pub readonly verses: List<Frozen<Verse>> }
  claim @verses.size > 0

  // Every verse has as many notes as the melody has sung ones.
  claim every verse in @verses { verse.note_count == @melody.sung.size }

// A spot in one of a song's verses.
pub data Place { verse: Size, spot: Spot }

pub Place is Ordered

pub fn Song.new(take melody: Melody, words_text: Str) -> Song {
  Song { verses: words.parse(words_text, melody), melody: Frozen.of(melody) }
}

pub fn Song.words_text(self) -> Text { words.format(@verses, @melody.value) }

// A song's verses change only by the methods below, so none can come to have other notes.
pub fn Song.insert(edit self, place: Place, take lyric: Lyric) {
  @verses[place.verse].edit_value((edit verse) => verse.insert(place.spot, lyric))
}

pub fn Song.remove(edit self, place: Place) {
  @verses[place.verse].edit_value((edit verse) => verse.remove(place.spot))
}

pub fn Song.replace(edit self, place: Place, take lyric: Lyric) {
  @verses[place.verse].edit_value((edit verse) => verse.replace(place.spot, lyric))
}

pub fn Song.pin(edit self, index: Size, note: Size) {
  @verses[index].edit_value((edit verse) => verse.pin(note))
}

pub fn Song.unpin(edit self, index: Size, phrase: Size) {
  @verses[index].edit_value((edit verse) => verse.unpin(phrase))
}

pub fn Song.add_verse(edit self, index: Size) {
  @verses.insert(index, Frozen.of(Verse.new(@melody.sung.size)))
}

pub fn Song.remove_verse(edit self, index: Size) {
  proved require @verses.size > 1

  _ = @verses.remove(index)
}

// Returns the first unfilled note or leftover of each phrase that has any, in order.
pub fn Song.loose_ends(self) -> List<Place> {
  var places = List<Place>()
  for verse, each in @verses {
    for index, phrase in each.phrases {
      if phrase.lyrics.size == phrase.note_count() { continue }
      offset = min(phrase.lyrics.size, phrase.note_count())
      places.push(Place { verse, spot: Spot { phrase: index, offset } })
    }
  }

  places
}

pub type Under = rest | unfilled | lyric(Lyric)

spec fn belongs_under(under: Under, notes: [Note], index: Int, verse: Verse) -> Bool {
  sung_before = notes[..index].count(note => note.pitch is not none)
  is_sung = notes[index].pitch is not none and sung_before < verse.note_count
  match under {
    :rest => notes[index].pitch is none
    :unfilled => is_sung and verse.lyric_on(sung_before) is none
    :lyric(lyric) => is_sung and verse.lyric_on(sung_before) == lyric
  }
}

// Returns what goes under each note and rest.
pub fn line_up(notes: [Note], verse: Verse) -> List<Under> {
  proved require notes.count(note => note.pitch is not none) == verse.note_count
  claim result.size == notes.size
  claim every index, under in result { belongs_under(under, notes, index, verse) }

  var row = List<Under>(), sung = 0
  for note in notes {
    if note.is_sung() {
      row.push(if verse.lyric_on(sung) is some(lyric) { :lyric(lyric) } else { :unfilled })
      sung += 1
    } else {
      row.push(:rest)
    }
  }

  row
}

test "a rest takes no syllable, and a hold carries on after one" {
  song = Song.new(melody.parse("r:4 C r D E"), "[verse] la _")
  [:rest, :lyric(first), :rest, :lyric(second), :unfilled] =
    line_up(song.melody.notes, song.verses[0].value) else panic("they're lined up wrongly")
  expect first.typed() == "la" and second.is_hold()
}

// A melody with its verses, and what each verse puts under each of its notes.
import ./lyric { Lyric }
import ./melody { Melody, Note }
import ./verse { Spot, Verse }
import ./words

// The parts are Frozen, so that a copy of a song shares them.
pub data Song { melody: Frozen<Melody>, verses: List<Frozen<Verse>> }

// A spot in one of a song's verses.
pub data Place { verse: Size, spot: Spot }

pub Place is Ordered

pub fn Song.new(take melody: Melody, words_text: Str) -> Song {
  Song { verses: words.parse(words_text, melody), melody: Frozen.of(melody) }
}

pub fn Song.words_text(self) -> Text { words.format(@verses, @melody.value) }

// Returns the first unfilled note or leftover of each phrase that has any, in order.
pub fn Song.loose_ends(self) -> List<Place> {
  var places = List<Place>()
  for verse, each in @verses {
    for index, phrase in each.phrases {
      if phrase.lyrics.size == phrase.note_count() { continue }
      offset = min(phrase.lyrics.size, phrase.note_count())
      places.push(Place { verse, spot: Spot { phrase: index, offset } })
    }
  }

  places
}

pub type Under = rest | unfilled | lyric(Lyric)

spec fn belongs_under(under: Under, notes: [Note], index: Int, verse: Verse) -> Bool {
  sung_before = notes[..index].count(note => note.pitch is not none)
  is_sung = notes[index].pitch is not none and sung_before < verse.note_count
  match under {
    :rest => notes[index].pitch is none
    :unfilled => is_sung and verse.lyric_on(sung_before) is none
    :lyric(lyric) => is_sung and verse.lyric_on(sung_before) == lyric
  }
}

// Returns what goes under each note and rest.
pub fn line_up(notes: [Note], verse: Verse) -> List<Under> {
  require notes.count(note => note.is_sung()) == verse.note_count
  claim result.size == notes.size
  claim every index, under in result { belongs_under(under, notes, index, verse) }

  var row = List<Under>(), sung = 0
  for note in notes {
    if note.is_sung() {
      row.push(if verse.lyric_on(sung) is some(lyric) { :lyric(lyric) } else { :unfilled })
      sung += 1
    } else {
      row.push(:rest)
    }
  }

  row
}

test "a rest takes no syllable, and a hold carries on after one" {
  song = Song.new(melody.parse("r:4 C r D E"), "[verse] la _")
  [:rest, :lyric(first), :rest, :lyric(second), :unfilled] =
    line_up(song.melody.notes, song.verses[0].value) else panic("they're lined up wrongly")
  expect first.typed() == "la" and second.is_hold()
}

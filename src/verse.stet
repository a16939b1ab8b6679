// One verse's words, and which notes they fall on. A "note" here is always a sung note, numbered
// from 0, so a verse has no way to put anything on a rest.
import ./lyric { Lyric }

// The notes from one pin up to the next, and the words that belong to them. The lyrics fill the
// notes in order, and any beyond `end` are left over. So no edit of one phrase can move another's.
pub data Phrase { start: Size, end: Size, is_pinned: Bool, lyrics: List<Lyric> }

pub fn Phrase.note_count(self) -> Int { @end - @start }

pub fn Phrase.leftovers(self) -> [Lyric] {
  require @start <= @end

  @lyrics[min(@note_count(), @lyrics.size)..]
}

// A place in a phrase. It may be an unfilled note, a lyric on a note, or a leftover.
pub data Spot { phrase: Size, offset: Size }

pub table Refusal | message: Str {
  pinned          | "That syllable is pinned. Enter retypes it, and Ctrl-P unpins it."
  nothing_to_hold | "There's no syllable here to hold."
  held_note       | "This note is held. Pin the one where its syllable starts."
}

pub type Verse { pub readonly note_count: Size, pub readonly phrases: List<Phrase> }
  // Every note is in exactly one phrase.
  claim @phrases.size > 0
    and @phrases[0].start == 0
    and @phrases[@phrases.size - 1].end == @note_count
  claim every phrase in @phrases { phrase.start < phrase.end <= @note_count }
  claim every i in 1..@phrases.size { @phrases[i].start == @phrases[i - 1].end }
  claim every i in 0..@phrases.size {
    every j in 0..i { @phrases[j].end <= @phrases[i].start }
  }

  // Only a pin ends a phrase.
  claim every i in 1..@phrases.size { @phrases[i].is_pinned }

  // A hold always has a syllable to hold, with no unfilled note between them.
  claim every phrase in @phrases { phrase.lyrics.is_empty() or not phrase.lyrics[0].is_hold() }

pub fn Verse.new(note_count: Size) -> Verse {
  require note_count > 0

  Verse {
    note_count,
    phrases: [Phrase { start: 0, end: note_count, is_pinned: false, lyrics: [] }],
  }
}

pub fn Verse.spot_of(self, note: Size) -> Spot {
  require note < @note_count
  claim result.phrase < @phrases.size
  claim @phrases[result.phrase].start + result.offset == note < @phrases[result.phrase].end

  phrase = @phrases.partition_point(each => each.end <= note)
  Spot { phrase, offset: note - @phrases[phrase].start }
}

// Returns none if the spot is past its phrase's last note.
pub fn Verse.note_at(self, spot: Spot) -> Size? {
  phrase = @phrases[spot.phrase]
  if spot.offset < phrase.note_count() { phrase.start + spot.offset } else { none }
}

pub fn Verse.lyric_at(self, spot: Spot) -> Lyric? { @phrases[spot.phrase].lyrics.get(spot.offset) }

// Returns none if the note is unfilled.
pub fn Verse.lyric_on(self, note: Size) -> Lyric? {
  require note < @note_count

  @lyric_at(@spot_of(note))
}

pub fn Verse.is_pin(self, spot: Spot) -> Bool {
  spot.offset == 0 and @phrases[spot.phrase].is_pinned
}

// Adds a lyric at the spot, and shifts the later ones in its phrase along by a note.
pub fn Verse.insert(edit self, spot: Spot, take lyric: Lyric) {
  require spot.phrase < @phrases.size and spot.offset <= @phrases[spot.phrase].lyrics.size

  if @is_pin(spot) and @lyric_at(spot) is not none { fail Refusal.pinned }
  if spot.offset == 0 and lyric.is_hold() { fail Refusal.nothing_to_hold }
  @phrases[spot.phrase].lyrics.insert(spot.offset, lyric)
}

// Returns where the lyric at `offset` ends. A syllable takes its holds with it.
fn end_of_lyric(lyrics: [Lyric], offset: Size) -> Size {
  require offset < lyrics.size

  var end = offset + 1
  if lyrics[offset].is_hold() { return end }
  while end < lyrics.size and lyrics[end].is_hold() { end += 1 }
  end
}

// Removes a hold, or a syllable with its holds, and shifts the later lyrics in its phrase back.
pub fn Verse.remove(edit self, spot: Spot) {
  require spot.phrase < @phrases.size and spot.offset < @phrases[spot.phrase].lyrics.size

  end = end_of_lyric(@phrases[spot.phrase].lyrics, spot.offset)

  // Otherwise the next syllable would slide onto the pin, and be stuck there.
  if @is_pin(spot) and end < @phrases[spot.phrase].lyrics.size { fail Refusal.pinned }
  @phrases[spot.phrase].lyrics.remove_range(spot.offset, end)
}

// Changes a lyric's spelling, hyphen or breath. Nothing moves.
pub fn Verse.replace(edit self, spot: Spot, take lyric: Lyric) {
  require spot.phrase < @phrases.size and spot.offset < @phrases[spot.phrase].lyrics.size
  require lyric.is_hold() == @phrases[spot.phrase].lyrics[spot.offset].is_hold()

  @phrases[spot.phrase].lyrics[spot.offset] = lyric
}

// Pins a note, whether it's unfilled or starts a syllable. Nothing moves.
pub fn Verse.pin(edit self, note: Size) {
  require note < @note_count

  spot = @spot_of(note)
  if @lyric_at(spot) is some(lyric) and lyric.is_hold() { fail Refusal.held_note }
  if spot.offset == 0 {
    @phrases[spot.phrase].is_pinned = true
    return
  }

  edit before = @phrases[spot.phrase]
  lyrics = before.lyrics.split_off(min(spot.offset, before.lyrics.size))
  after = Phrase { start: note, end: before.end, is_pinned: true, lyrics }
  before.end = note
  @phrases.insert(spot.phrase + 1, after)
}

// Removes the pin that starts a phrase. Its words then follow straight on from the earlier ones,
// including any that were left over.
pub fn Verse.unpin(edit self, phrase: Size) {
  require phrase < @phrases.size

  if phrase == 0 {
    @phrases[0].is_pinned = false
    return
  }

  after = @phrases.remove(phrase)
  edit before = @phrases[phrase - 1]
  before.end = after.end
  before.lyrics.extend(after.lyrics)
}

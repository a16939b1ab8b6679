// One verse's words, and which notes they fall on. A "note" here is always a sung note, numbered
// from 0, so a verse has no way to put anything on a rest.
part verse_rules, verse_lemmas

import ./lyric { Lyric }
import ./refrain { Refrain, Refrains }

// The notes from one pin, or the edge of a refrain, up to the next, and the words that belong to
// them. The lyrics fill the notes in order, and any beyond `end` are left over. So no edit of one
// phrase can move another's.
pub data Phrase { start: Size, end: Size, is_pinned: Bool, lyrics: List<Lyric> }

pub fn Phrase.note_count(self) -> Int { @end - @start }

fn Phrase.unfilled_count(self) -> Int { max(@note_count() - @lyrics.size, 0) }

fn Phrase.leftover_count(self) -> Int { max(@lyrics.size - @note_count(), 0) }

pub fn Phrase.leftovers(self) -> [Lyric] {
  require @start <= @end

  @lyrics[min(@note_count(), @lyrics.size)..]
}

// A place in a phrase. It may be an unfilled note, a lyric on a note, or a leftover.
pub data Spot { phrase: Size, offset: Size }

pub Spot is Ordered

pub table Refusal | message: Str {
  pinned          | "That syllable is pinned. Enter retypes it, and Ctrl-P unpins it."
  nothing_to_hold | "There's no syllable here to hold."
  held_note       | "This note is held. Pin the one where its syllable starts."
  join_held       | "This syllable has a hold after it, so it can't be joined to the next."
  join_breath     | "This syllable has a breath after it, so it can't be joined to the next."
  join_last       | "There's no next syllable to join."
  join_over_pin   | "A join can't cross a pin. Unpin it first."
  join_over_edge  | "A join can't cross the edge of a refrain."
}

pub Refusal is Shown {
  fn text(self) -> Text { @message }
}

// A verse has all that it sings, including the refrains. Its parts are Frozen, so that its copies
// and the other verses can share them.
pub type Verse {
  pub readonly note_count: Size,
  pub readonly refrains: Frozen<Refrains>,
  pub readonly phrases: List<Frozen<Phrase>>,
}
  claim @refrains.by_note.size == @note_count

  // Every note is in exactly one phrase.
  claim @phrases.size > 0
    and @phrases[0].start == 0
    and @phrases[@phrases.size - 1].end == @note_count
  claim every phrase in @phrases { phrase.start < phrase.end <= @note_count }
  claim every i in 1..@phrases.size { @phrases[i].start == @phrases[i - 1].end }
  claim every i in 0..@phrases.size {
    every j in 0..i { @phrases[j].end <= @phrases[i].start }
  }

  // Only a pin or the edge of a refrain ends a phrase, and no phrase crosses such an edge.
  claim every phrase in @phrases { phrase.is_pinned or @refrains.is_edge(phrase.start) }
  claim every phrase in @phrases {
    every note in phrase.start..phrase.end { @refrains.on(note) == @refrains.on(phrase.start) }
  }

  // A hold always has a syllable to hold, with no unfilled note between them.
  claim every phrase in @phrases { phrase.lyrics.is_empty() or not phrase.lyrics[0].is_hold() }

// A phrase as it's written down, before it's known where it ends.
pub data Passage { start: Size, is_pinned: Bool = false, lyrics: List<Lyric> = [] }

// A refrain or a stretch that no passage starts begins with an empty phrase.
pub fn Verse.of(take passages: List<Passage>, take refrains: Frozen<Refrains>) -> Verse {
  proved require make_a_verse(passages, refrains.value)
  claim result.refrains == old refrains
  claim every passage in old passages {
    is_written_as(result.phrase_on(passage.start).value, passage)
  }

  claim every phrase in result.phrases {
    (not phrase.is_pinned and phrase.lyrics.is_empty())
      or any passage in old passages { passage.start == phrase.start }
  }

  note_count = refrains.by_note.size
  var phrases = List<Frozen<Phrase>>(), end = note_count
  for start in reverse 0..note_count {
    invariant passages.is_prefix_of(old passages)
      and every at, passage in old passages { (passage.start < start) == (at < passages.size) }
    invariant start <= end <= note_count and (start > 0 or end == 0)
    invariant end == (phrases.last()?.start else note_count)
      and (phrases.first()?.end else note_count) == note_count

    invariant every passage in old passages {
      passage.start < start or any phrase in phrases { is_written_as(phrase.value, passage) }
    }

    written = if passages.last()?.start == start { passages.pop() } else { none }
    if written is none and not refrains.is_edge(start) { continue }

    Passage { is_pinned, lyrics, .. } = take (written else Passage { start })
    phrases.push(Frozen.of(Phrase { start, end, is_pinned, lyrics }))
    end = start
  }

  phrases.reverse()
  Verse { note_count, refrains, phrases }
}

pub fn Verse.spot_of(self, note: Size) -> Spot {
  require note < @note_count
  claim result.phrase < @phrases.size
  claim @phrases[result.phrase].start + result.offset == note < @phrases[result.phrase].end

  phrase = @phrases.partition_point(each => each.end <= note)
  Spot { phrase, offset: note - @phrases[phrase].start }
}

pub fn Verse.phrase_on(self, note: Size) -> read Frozen<Phrase> {
  require note < @note_count
  claim result.start <= note < result.end
  claim every phrase in @phrases {
    if phrase.start <= note < phrase.end { result == phrase }
  }

  @phrases[@spot_of(note).phrase]
}

// Returns none if the phrase is the verse's own.
pub fn Verse.refrain_of(self, phrase: Size) -> Refrain? { @refrains.on(@phrases[phrase].start) }

// Returns none if the spot is past its phrase's last note.
pub fn Verse.note_at(self, spot: Spot) -> Size? {
  phrase = @phrases[spot.phrase]
  if spot.offset < phrase.note_count() { phrase.start + spot.offset } else { none }
}

pub fn Verse.lyric_at(self, spot: Spot) -> Lyric? { @phrases[spot.phrase].lyrics.get(spot.offset) }

// Returns none if the note is unfilled.
pub fn Verse.lyric_on(self, note: Size) -> Lyric? {
  require note < @note_count

  @lyric_at(@spot_of(note))
}

// A note that's past the last one isn't held.
pub fn Verse.is_held(self, note: Size) -> Bool {
  note < @note_count and @lyric_on(note) is some(lyric) and lyric.is_hold()
}

pub fn Verse.is_pin(self, spot: Spot) -> Bool {
  spot.offset == 0 and @phrases[spot.phrase].is_pinned
}

// A song counts its refrains with only one of its verses.
pub fn Verse.is_counted(self, note: Int, with_refrains: Bool) -> Bool {
  with_refrains or @refrains.on(note) is none
}

pub fn Verse.unfilled_count(self, with_refrains: Bool) -> Size {
  claim result == @unfilled_notes(with_refrains)

  proof counts_add_up(self, @phrases.size, with_refrains)
  @phrases.sum(phrase => {
    if @is_counted(phrase.start, with_refrains) { phrase.unfilled_count() } else { 0 }
  })
}

pub fn Verse.leftover_count(self, with_refrains: Bool) -> Size {
  claim result == @lyrics_without_notes(with_refrains)

  proof counts_add_up(self, @phrases.size, with_refrains)
  @phrases.sum(phrase => {
    if @is_counted(phrase.start, with_refrains) { phrase.leftover_count() } else { 0 }
  })
}

// The spots in reading order are each phrase's notes and then its leftovers.
fn Phrase.spot_count(self) -> Size { max(@note_count(), @lyrics.size) }

pub fn Verse.spot_before(self, spot: Spot) -> Spot? {
  if spot.offset > 0 { return Spot { ..spot, offset: spot.offset - 1 } }
  if spot.phrase == 0 { return none }
  Spot { phrase: spot.phrase - 1, offset: @phrases[spot.phrase - 1].spot_count() - 1 }
}

// A verse whose last note is filled has one more spot, where the next syllable would be left over.
pub fn Verse.spot_after(self, spot: Spot) -> Spot? {
  phrase = @phrases[spot.phrase]
  next = Spot { ..spot, offset: spot.offset + 1 }
  if next.offset < phrase.spot_count() { return next }
  if spot.phrase + 1 < @phrases.size { return Spot { phrase: spot.phrase + 1, offset: 0 } }
  if next.offset == phrase.lyrics.size { next } else { none }
}

// Adds a lyric at the spot, and shifts the later ones in its phrase along by a note.
pub fn Verse.insert(edit self, spot: Spot, take lyric: Lyric) {
  require spot.phrase < @phrases.size and spot.offset <= @phrases[spot.phrase].lyrics.size
  spec was = (old @phrases)[spot.phrase]
  claim fails == (spot.offset == 0 and (lyric.is_hold() or (was.is_pinned and was.lyrics.size > 0)))
  claim if fails { self == old self }
  claim differ_only_in(self, old self, spot.phrase)
  claim differ_only_within(self, old self, @refrains.on(was.start))
  claim if succeeds {
    @phrases[spot.phrase].lyrics == was.lyrics[..spot.offset] + [lyric] + was.lyrics[spot.offset..]
      and is_spliced(self, old self, spot, 0, [lyric])
  }

  // Nothing changes on an earlier note, or from the next pin on.
  claim every note in 0..@note_count {
    if note < was.start + spot.offset or note >= was.end {
      @lyric_on(note) == (old self).lyric_on(note)
    }
  }

  // No pinned syllable is disturbed.
  claim every note in 0..@note_count {
    if (old self).has_pin_on(note) and (old self).lyric_on(note) is some(pinned) {
      @lyric_on(note) == pinned
    }
  }

  if @is_pin(spot) and @lyric_at(spot) is not none { fail Refusal.pinned }
  if spot.offset == 0 and lyric.is_hold() { fail Refusal.nothing_to_hold }
  @phrases[spot.phrase].edit_value((edit phrase) => phrase.lyrics.insert(spot.offset, lyric))
  proof splice(self, old self, spot, 0, [old lyric])
}

// Returns where the lyric at `offset` ends. A syllable takes its holds with it.
fn end_of_lyric(lyrics: [Lyric], offset: Size) -> Size {
  require offset < lyrics.size
  claim offset < result <= lyrics.size
  claim every i in offset + 1..result { lyrics[i].is_hold() }
  claim if lyrics[offset].is_hold() {
    result == offset + 1
  } else {
    result == lyrics.size or not lyrics[result].is_hold()
  }

  var end = offset + 1
  if lyrics[offset].is_hold() { return end }
  while end < lyrics.size and lyrics[end].is_hold() { end += 1 }
  end
}

// Removes a hold, or a syllable with its holds, and shifts the later lyrics in its phrase back.
pub fn Verse.remove(edit self, spot: Spot) {
  require spot.phrase < @phrases.size and spot.offset < @phrases[spot.phrase].lyrics.size
  spec was = (old @phrases)[spot.phrase]
  spec kept_from = end_of_lyric(was.lyrics, spot.offset)
  claim fails == (spot.offset == 0 and was.is_pinned and kept_from < was.lyrics.size)
  claim if fails { self == old self }
  claim differ_only_in(self, old self, spot.phrase)
  claim differ_only_within(self, old self, @refrains.on(was.start))
  claim if succeeds {
    @phrases[spot.phrase].lyrics == was.lyrics[..spot.offset] + was.lyrics[kept_from..]
  }

  // Of all the verse's words, it takes only this lyric and some holds straight after it.
  spec removed = kept_from - spot.offset
  claim if succeeds {
    is_spliced(self, old self, spot, removed, [])
      and every i in 1..removed { (old self).words()[@index_of(spot) + i].is_hold() }
  }

  // Nothing changes on an earlier note, or from the next pin on.
  claim every note in 0..@note_count {
    if note < was.start + spot.offset or note >= was.end {
      @lyric_on(note) == (old self).lyric_on(note)
    }
  }

  end = end_of_lyric(@phrases[spot.phrase].lyrics, spot.offset)

  // Otherwise the next syllable would slide onto the pin, and be stuck there.
  if @is_pin(spot) and end < @phrases[spot.phrase].lyrics.size { fail Refusal.pinned }
  @phrases[spot.phrase].edit_value((edit phrase) => phrase.lyrics.remove_range(spot.offset, end))
  proof splice(self, old self, spot, removed, [])
}

// Changes a lyric's spelling, hyphen or breath. Nothing moves.
pub fn Verse.replace(edit self, spot: Spot, take lyric: Lyric) {
  require spot.phrase < @phrases.size and spot.offset < @phrases[spot.phrase].lyrics.size
  require lyric.is_hold() == @phrases[spot.phrase].lyrics[spot.offset].is_hold()
  spec was = (old @phrases)[spot.phrase]
  claim differ_only_in(self, old self, spot.phrase)
  claim differ_only_within(self, old self, @refrains.on(was.start))
  claim @phrases[spot.phrase].lyrics
    == was.lyrics[..spot.offset] + [lyric] + was.lyrics[spot.offset + 1..]
  claim is_spliced(self, old self, spot, 1, [lyric])
  claim every note in 0..@note_count {
    @lyric_on(note) == if @note_at(spot) == note { some(lyric) } else { (old self).lyric_on(note) }
  }

  @phrases[spot.phrase].edit_value((edit phrase) => { phrase.lyrics[spot.offset] = lyric })
  proof splice(self, old self, spot, 1, [old lyric])
}

// Returns why a phrase's last syllable can't be joined to another.
fn Verse.join_refusal(self, phrase: Size) -> Refusal {
  if @phrases[phrase + 1..].all(later => later.lyrics.is_empty()) { return :join_last }
  if @refrains.is_edge(@phrases[phrase].end) { :join_over_edge } else { :join_over_pin }
}

// Makes one syllable of the one at the spot and the next, and shifts the later lyrics in its phrase
// back by a note.
pub fn Verse.join(edit self, spot: Spot) {
  require spot.phrase < @phrases.size and @lyric_at(spot)?.syllable is not none
  spec was = (old @phrases)[spot.phrase]
  claim succeeds == (old self).can_join(spot)
  claim if fails { self == old self }
  claim differ_only_in(self, old self, spot.phrase)
  claim differ_only_within(self, old self, @refrains.on(was.start))
  claim if succeeds {
    @lyric_at(spot) is some(joined)
      and is_join_of(joined, was.lyrics[spot.offset], was.lyrics[spot.offset + 1])
      and @phrases[spot.phrase].lyrics
        == was.lyrics[..spot.offset] + [joined] + was.lyrics[spot.offset + 2..]
  }

  claim if succeeds { has_joined_at(self, old self, spot) }

  // No letter, stop, hold or breath is lost or reordered.
  claim sung(@words()) == sung((old self).words())

  // Nothing changes on an earlier note, or from the next pin on.
  claim every note in 0..@note_count {
    if note < was.start + spot.offset or note >= was.end {
      @lyric_on(note) == (old self).lyric_on(note)
    }
  }

  lyrics = @phrases[spot.phrase].lyrics
  first = lyrics[spot.offset].syllable else panic("there's no syllable to join")
  if lyrics[spot.offset].has_breath_after { fail Refusal.join_breath }
  next = lyrics.get(spot.offset + 1) else fail @join_refusal(spot.phrase)
  second = next.syllable else fail Refusal.join_held
  joined = Lyric { ..next, syllable: first.joined_to(second) }
  @phrases[spot.phrase].edit_value((edit phrase) => {
    phrase.lyrics[spot.offset] = joined
    _ = phrase.lyrics.remove(spot.offset + 1)
  })

  proof splice(self, old self, spot, 2, [joined])
  proof join_keeps_what_is_sung(self, old self, spot)
}

// Pins a note, whether it's unfilled or starts a syllable. Nothing moves.
pub fn Verse.pin(edit self, note: Size) {
  require note < @note_count
  claim fails == ((old self).lyric_on(note) is some(lyric) and lyric.is_hold())
  claim if fails { self == old self } else { @has_pin_on(note) }
  claim @note_count == old @note_count and @words() == (old self).words()
  claim sings_the_same(self, old self) and differ_only_within(self, old self, @refrains.on(note))
  claim every other in 0..@note_count {
    other == note or @has_pin_on(other) == (old self).has_pin_on(other)
  }

  claim if (old self).spot_of(note).offset == 0 { differ_only_in_pins(self, old self) }

  // The note has the same words before it, and the same pin after it.
  claim @index_of(@spot_of(note)) == (old self).index_of((old self).spot_of(note))
  claim @phrases[@spot_of(note).phrase].end == (old @phrases)[(old self).spot_of(note).phrase].end

  spot = @spot_of(note)
  if @is_held(note) { fail Refusal.held_note }
  if spot.offset == 0 {
    @phrases[spot.phrase].edit_value((edit phrase) => { phrase.is_pinned = true })
    return
  }

  after = @phrases[spot.phrase].edit_value((edit before) => {
    lyrics = before.lyrics.split_off(min(spot.offset, before.lyrics.size))
    Phrase { start: note, end: replace(edit before.end, note), is_pinned: true, lyrics }
  })

  @phrases.insert(spot.phrase + 1, Frozen.of(after))
  proof merging_keeps_words(@phrases, old @phrases, spot.phrase + 1)
  proof cutting_moves_nothing(self, old self, note)
}

// Removes the pin that starts a phrase. Its words then follow straight on from the earlier ones,
// including any that were left over, unless it's the first of a refrain or a stretch.
pub fn Verse.unpin(edit self, phrase: Size) {
  require phrase < @phrases.size
  spec was = (old @phrases)[phrase]
  claim @note_count == old @note_count and @words() == (old self).words()
  claim every note in 0..@note_count {
    @has_pin_on(note) == (note != was.start and (old self).has_pin_on(note))
  }

  // No earlier syllable moves.
  claim every note in 0..was.start {
    if (old self).lyric_on(note) is some(earlier) { @lyric_on(note) == earlier }
  }

  // Nothing changes from the next pin on.
  claim every note in was.end..@note_count { @lyric_on(note) == (old self).lyric_on(note) }

  claim if @refrains.is_edge(was.start) {
    differ_only_in_pins(self, old self) and sings_the_same(self, old self)
  }

  // No word goes into or out of a refrain.
  claim differ_only_within(self, old self, @refrains.on(was.start))

  if @refrains.is_edge(@phrases[phrase].start) {
    @phrases[phrase].edit_value((edit first) => { first.is_pinned = false })
    return
  }

  after = @phrases.remove(phrase)
  @phrases[phrase - 1].edit_value((edit before) => {
    before.end = after.end
    before.lyrics.extend(after.lyrics)
  })

  proof merging_keeps_words(old @phrases, @phrases, phrase)
}

// Makes a refrain of the words that the verse has on its notes. Nothing moves.
pub fn Verse.add_refrain(edit self, refrain: Refrain) {
  proved require refrain.start < refrain.end <= @note_count and @refrains.refusal(refrain) is none
  proved require not @is_held(refrain.start) and not @is_held(refrain.end)
  claim succeeds and has_added(self, old self, refrain)

  // Pins cut the phrases, until the refrain's edges can take over from them.
  cuts_start = @spot_of(refrain.start).offset > 0
  cuts_end = refrain.end < @note_count and @spot_of(refrain.end).offset > 0
  prove @refrains.on(refrain.start) is none and (not cuts_end or @refrains.on(refrain.end) is none)
  if cuts_start { @pin(refrain.start) }
  if cuts_end { @pin(refrain.end) }
  prove @has_phrase_from(refrain.start) and @has_phrase_from(refrain.end)

  prove not (cuts_start and (old self).has_pin_on(refrain.start))
    and not (cuts_end and (old self).has_pin_on(refrain.end))
  spec cut = self
  @refrains.edit_value((edit refrains) => refrains.add(refrain))
  proof phrases_fit_new_refrain(cut, @refrains.value, refrain)
  prove keeps_other_refrains(self, old self) and sings_the_same(self, cut)
  spec pinned = self
  if cuts_start { @unpin(@spot_of(refrain.start).phrase) }
  prove @has_phrase_from(refrain.end) and @refrains == pinned.refrains

  if cuts_end { @unpin(@spot_of(refrain.end).phrase) }
}

// Makes a refrain's words the verse's own. Pins take over from its edges, so nothing moves.
pub fn Verse.dissolve(edit self, refrain: Refrain) {
  proved require @refrains.on(refrain.start) == refrain
  claim succeeds and has_dissolved(self, old self, refrain)

  @pin(refrain.start)
  if refrain.end < @note_count and @refrains.on(refrain.end) is none { @pin(refrain.end) }
  @refrains.edit_value((edit refrains) => refrains.remove(refrain))
}

// Returns a refrain's first phrase, and the one after its last.
fn Verse.phrases_in(self, refrain: Refrain) -> (Size, Size) {
  proved require @refrains.on(refrain.start) == refrain
  claim result.0 < result.1 <= @phrases.size
  claim @phrases[result.0].start == refrain.start and @phrases[result.1 - 1].end == refrain.end
  claim every at in result.0..result.1 { @refrains.on(@phrases[at].start) == refrain }

  (@spot_of(refrain.start).phrase, @spot_of(refrain.end - 1).phrase + 1)
}

// Returns the verse with another's words and pins in all the refrains, for a verse that's new or
// has just been read. This takes one pass, where `copy_refrain` would move the later phrases again
// for each refrain.
pub fn Verse.with_refrains_of(self, source: Verse) -> Verse {
  proved require source.refrains == @refrains
  claim share_refrains(result, source) and differ_only_in_refrains(result, self)

  var phrases = List<Frozen<Phrase>>(), note = 0
  while note < @note_count {
    invariant 0 <= note <= @note_count
      and note == (phrases.last()?.end else 0)
      and (phrases.first()?.start else 0) == 0
    invariant note == @note_count
      or (if @refrains.on(note) is none {
        @phrase_on(note).start
      } else {
        source.phrase_on(note).start
      }) == note

    invariant every phrase in phrases { phrase.end <= note and fits(phrase.value, @refrains.value) }
    invariant every each in phrases {
      every at in each.start..each.end {
        each == if @refrains.on(at) is none { @phrase_on(at) } else { source.phrase_on(at) }
      }
    }

    phrase = if @refrains.on(note) is none { @phrase_on(note) } else { source.phrase_on(note) }
    phrases.push(phrase)
    note = phrase.end
  }

  Verse { note_count: @note_count, refrains: source.refrains, phrases }
}

// Takes another verse's words and pins in one refrain. This runs for every verse at each key that
// edits a refrain, so it only splices the list. `with_refrains_of` would give the same verse, but
// it looks up every phrase, which is hundreds of times slower in a long song.
pub fn Verse.copy_refrain(edit self, source: Verse, refrain: Refrain) {
  proved require source.refrains == @refrains and @refrains.on(refrain.start) == refrain
  claim differ_only_within(self, old self, refrain) and @own_phrases() == (old self).own_phrases()
  claim every note in refrain.start..refrain.end { @phrase_on(note) == source.phrase_on(note) }

  (first, end) = @phrases_in(refrain)
  (source_first, source_end) = source.phrases_in(refrain)
  later = @phrases.split_off(end)
  @phrases.truncate(first)
  @phrases.extend(source.phrases[source_first..source_end])
  @phrases.append(later)
  proof none_is_own(old self, first, end, refrain)
  proof none_is_own(source, source_first, source_end, refrain)
  prove @phrases
    == (old @phrases)[..first] + source.phrases[source_first..source_end] + (old @phrases)[end..]
  prove old @phrases == (old @phrases)[..first] + (old @phrases)[first..end] + (old @phrases)[end..]
}

// A phrase's lyrics are on its notes in order, and those that aren't are its leftovers. None is
// left over while one of its notes is unfilled.
pub proof fn every_lyric_is_placed_or_left_over(verse: Verse, index: Size) {
  require index < verse.phrases.size

  spec phrase = verse.phrases[index]
  claim every note in phrase.start..phrase.end {
    verse.lyric_on(note) == phrase.lyrics.get(note - phrase.start)
  }

  claim phrase.lyrics == phrase.lyrics.first_items(phrase.end - phrase.start) + phrase.leftovers()
}

// Which of a song's sung notes are in refrains. They cut the others, which are each verse's own,
// into stretches.

// The sung notes from `start` up to `end`.
pub data Refrain { start: Size, end: Size }

pub fn Refrain.has(self, note: Int) -> Bool { @start <= note < @end }

pub table Refusal | message: Str {
  overlaps        | "it would overlap another"
  no_own_notes    | "it would leave the verses no notes of their own"
}

pub Refusal is Shown {
  fn text(self) -> Text { @message }
}

pub type Refrains { pub readonly by_note: List<Refrain?> }
  // A refrain has all of its notes and no others, so no two overlap.
  claim every note, each in @by_note {
    if each is some(refrain) {
      refrain.start <= note < refrain.end <= @by_note.size
        and every other in refrain.start..refrain.end { @by_note[other] == refrain }
    }
  }

  // The verses have a note of their own.
  claim any each in @by_note { each is none }

pub fn Refrains.new(note_count: Size) -> Refrains {
  require note_count > 0

  Refrains { by_note: List<Refrain?>.filled(note_count, none) }
}

pub fn Refrains.is_empty(self) -> Bool { @by_note.all(each => each is none) }

// Returns none for a verse's own note.
pub fn Refrains.on(self, note: Int) -> Refrain? { try @by_note.get(note) }

// Returns whether a refrain or a stretch starts on the note.
pub fn Refrains.is_edge(self, note: Int) -> Bool { note == 0 or @on(note) != @on(note - 1) }

// Returns the first note of the first stretch that starts at or after a note.
pub fn Refrains.stretch_from(self, first: Size) -> Size? {
  claim first > 0 or result is not none
  claim if result is some(note) {
    first <= note < @by_note.size and @on(note) is none and @is_edge(note)
  }

  claim every note in first..(result else @by_note.size) {
    @on(note) is not none or not @is_edge(note)
  }

  for note in first..@by_note.size {
    invariant first > 0 or every earlier in 0..note { @by_note[earlier] is not none }

    if @on(note) is none and @is_edge(note) { return note }
  }

  none
}

// Returns the first note that isn't in a refrain, where a verse's own words begin.
pub fn Refrains.first_own_note(self) -> Size {
  claim result < @by_note.size and @on(result) is none
  claim every earlier in 0..result { @on(earlier) is not none }

  @stretch_from(0) else panic("the verses have no notes of their own")
}

// Returns why a refrain can't be added, if there's a reason.
pub fn Refrains.refusal(self, refrain: Refrain) -> Refusal? {
  require refrain.start < refrain.end <= @by_note.size
  claim (result is none)
    == ((every note in refrain.start..refrain.end { @by_note[note] is none })
      and any note, each in @by_note {
        each is none and (note < refrain.start or note >= refrain.end)
      })

  if @by_note[refrain.start..refrain.end].any(each => each is not none) { return :overlaps }
  has_own_note = @by_note[refrain.end..].has(none) or @by_note[..refrain.start].has(none)
  if has_own_note { none } else { :no_own_notes }
}

pub fn Refrains.add(edit self, refrain: Refrain) {
  proved require refrain.start < refrain.end <= @by_note.size and @refusal(refrain) is none
  claim @by_note.size == (old @by_note).size and every note in 0..@by_note.size {
    @by_note[note] == if refrain.has(note) { some(refrain) } else { (old @by_note)[note] }
  }

  claim every note in 0..@by_note.size {
    @is_edge(note) == ((old self).is_edge(note) or note == refrain.start or note == refrain.end)
  }

  for note in refrain.start..refrain.end { @by_note[note] = refrain }
}

pub fn Refrains.remove(edit self, refrain: Refrain) {
  proved require @on(refrain.start) == refrain
  claim @by_note.size == (old @by_note).size and every note in 0..@by_note.size {
    @by_note[note] == if refrain.has(note) { none } else { (old @by_note)[note] }
  }

  claim every note in 0..@by_note.size {
    note == refrain.start
      or (note == refrain.end and @on(note) is none)
      or @is_edge(note) == (old self).is_edge(note)
  }

  for note in refrain.start..refrain.end { @by_note[note] = none }
}

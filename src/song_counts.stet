// The header's counts of unfilled notes and of leftovers. A refrain's are counted once.
part of song

pub fn Song.unfilled_count(self) -> Size {
  claim result
    == @verses[0].unfilled_notes(with_refrains: true)
      + @verses[1..].sum(verse => verse.unfilled_notes(with_refrains: false))

  var count = @verses[0].unfilled_count(with_refrains: true)
  for verse in @verses[1..] { count += verse.unfilled_count(with_refrains: false) }
  count
}

pub fn Song.leftover_count(self) -> Size {
  claim result
    == @verses[0].lyrics_without_notes(with_refrains: true)
      + @verses[1..].sum(verse => verse.lyrics_without_notes(with_refrains: false))

  var count = @verses[0].leftover_count(with_refrains: true)
  for verse in @verses[1..] { count += verse.leftover_count(with_refrains: false) }
  count
}

pub fn Song.is_all_placed(self) -> Bool {
  claim result == every verse in @verses { verse.is_complete() }

  prove every verse in @verses {
    verse.is_complete()
      == (verse.unfilled_notes(true) == 0 and verse.lyrics_without_notes(true) == 0)
  } by {
    complete_phrases(verse.value)
  }

  @verses.all(
    verse => verse.unfilled_count(with_refrains: true) == 0
      and verse.leftover_count(with_refrains: true) == 0
  )
}

// Keeps the words file up to date, without overwriting what another program has put there.
import io
import ./song { Song }

// How long to wait for another copy of this program that's saving the same file.
const max_wait = 2s

pub type ChangedElsewhere {}

pub ChangedElsewhere is Shown {
  fn text(self) -> LogLine { "another program has changed the words file" }
}

pub type WordsFile {
  path: Path,
  // What the file may hold if nobody else has changed it. After a save that failed, that's either
  // the old contents or the new.
  contents: List<List<u8>>,
  // This is none after a save that failed, or if the file is no longer as it was left.
  saved: Song?,
}

// `song` is what was read from `text`.
pub fn WordsFile.new(take path: Path, text: Str, take song: Song) -> WordsFile {
  WordsFile { path, contents: [copy text.bytes], saved: song }
}

pub fn WordsFile.is_up_to_date(self, song: Song) -> Bool { @saved?.verses == song.verses }

// Reads the file again. Unless it's as it was left, the next save isn't skipped, and so either
// makes the file again or says what's wrong with it.
pub fn WordsFile.recheck(edit self) {
  is_intact = @contents.has(io.read(@path)) catch io.Error(_) { false }
  if not is_intact { @saved = none }
}

pub fn WordsFile.save(edit self, song: Song) {
  // The write is skipped only if every verse is as it was last saved or loaded.
  claim if succeeds { (old @saved)?.verses == song.verses or io.update returned _ }

  if @is_up_to_date(song) { return }

  @saved = none
  wanted = song.words_text().into_bytes()
  io.update(@path, wait: max_wait, found => {
    if found is some(bytes) and not @contents.any(known => known == bytes) {
      fail ChangedElsewhere {}
    }

    @contents = [copy (found else []), wanted]
    wanted
  })

  @contents = [wanted]
  @saved = song
}

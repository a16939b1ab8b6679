// Keeps the words file up to date, without overwriting what another program has put there.
import io
import ./song { Song }

// How long to wait for another copy of this program that's saving the same file.
const max_wait = 2s

pub type ChangedElsewhere {}

pub ChangedElsewhere is Shown {
  fn text(self) -> LogLine { "another program has changed the words file" }
}

pub type WordsFile {
  path: Path,
  // What the file may hold if nobody else has changed it. After a save that failed, that's either
  // the old contents or the new.
  contents: List<List<u8>>,
  // This is none after a save that failed.
  saved: Song?,
}

// `song` is what was read from `text`.
pub fn WordsFile.new(take path: Path, text: Str, take song: Song) -> WordsFile {
  WordsFile { path, contents: [copy text.bytes], saved: song }
}

pub fn WordsFile.is_up_to_date(self, song: Song) -> Bool { @saved?.verses == song.verses }

// Reads the file again. One that can't be read isn't known to be as it was left.
fn WordsFile.is_as_left(self) -> Bool {
  @contents.has(io.read(@path)) catch io.Error(_) { false }
}

// Makes the file if it's missing, and fails if another program has changed it.
fn WordsFile.write(edit self, song: Song) {
  @saved = none
  wanted = song.words_text().into_bytes()
  io.update(@path, wait: max_wait, found => {
    if found is some(bytes) and not @contents.any(known => known == bytes) {
      fail ChangedElsewhere {}
    }

    @contents = [copy (found else []), wanted]
    wanted
  })

  @contents = [wanted]
  @saved = song
}

pub fn WordsFile.save(edit self, song: Song) {
  // The write is skipped only if every verse is as it was last saved or loaded.
  claim if succeeds { (old @saved)?.verses == song.verses or io.update returned _ }

  if not @is_up_to_date(song) { @write(song) }
}

// The file may have been changed or removed since the words were saved, and this is the last chance
// to notice. Someone who has only looked has no words to lose, so then it isn't checked.
pub fn WordsFile.save_at_end(edit self, song: Song, has_edited: Bool) {
  // As in any other save, the write is skipped only if every verse is as it was.
  claim if succeeds { (old @saved)?.verses == song.verses or io.update returned _ }

  if has_edited and not @is_as_left() { @write(song) } else { @save(song) }
}

import system { FakeDisk }
import ./melody

with Fs, Disk, FileInfo, FileControl = FakeDisk.new()

fn song_with(words: Str) -> Song { Song.new(melody.parse("C:4 D"), "[verse] {words}") }

test "whatever the disk does, the file is whole, and the next save isn't taken for a conflict" {
  io.save("words", "[verse]\na\n")
  var file = WordsFile.new("words", "[verse]\na\n", song_with("a"))
  simulate(() => {
    for words in ["b", "c"] {
      file.save(song_with(words)) catch io.Error(_) {}
    }
  })

  expect ["a", "b", "c"].any(words => Fs.files["words"] == "[verse]\n{words}\n")

  // Going back to the first words has to be saved too.
  file.save(song_with("a"))
  expect Fs.files["words"] == "[verse]\na\n"
}

test "a file that has been removed is made again" {
  var file = WordsFile.new("words", "[verse]\na\n", song_with("a"))
  file.save(song_with("b"))
  expect Fs.files["words"] == "[verse]\nb\n"
}

test "whatever the disk does, the last save never passes over another program's words" {
  io.save("words", "[verse] other")
  var file = WordsFile.new("words", "[verse]\na\n", song_with("a"))
  simulate(() => {
    expect file.save_at_end(song_with("a"), has_edited: true) fails _
  })

  expect file.save(song_with("a")) fails ChangedElsewhere {}
  expect Fs.files["words"] == "[verse] other"
}

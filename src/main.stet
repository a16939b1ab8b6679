// syllables MELODY WORDS
//
// Lines the syllables of a song's verses up with its notes.
import cli
import io
import ./melody { Melody }
import ./printout
import ./song { Song }
import ./words

type PageWidth = Int where it >= 1

// Prints the verses in WORDS under the notes in MELODY.
data Options {
  melody_file: cli.File,
  words_file: cli.File,
  width: PageWidth = 80,  // wrap the printed sheet at N columns
}

Options is cli.Cli {
  melody_file as "MELODY", words_file as "WORDS", width as "-w --width N"
}

type Failure { message: LogLine }

fn load_melody(path: Path) -> Melody {
  melody.parse(io.read_text(path)) catch e {
    fail Failure { message: "can't load the melody: {e}" }
  }
}

fn print_sheet(options: Options) {
  tune = load_melody(options.melody_file.path())
  song = Song.new(tune, io.read_text(options.words_file.path())) catch e {
    fail Failure { message: "can't load the words: {e}" }
  }

  io.write_stdout(printout.text(song, options.width)) catch e {
    fail Failure { message: "can't print the sheet: {e}" }
  }
}

fn main() -> u8 {
  options = cli.read<Options>("syllables") catch e { return cli.report(e) }
  print_sheet(options) catch failure { return io.report(1, "syllables: {failure.message}") }
  0
}

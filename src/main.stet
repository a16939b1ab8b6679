// syllables MELODY WORDS
//
// Lines the syllables of a song's verses up with its notes, in an editor or on a printed sheet.
import cli
import io
import screen_io { ScreenIo }
import sockets
import terminal
import extra/term_ui as ui
import ./editor { Editor }
import ./melody { Melody }
import ./printout
import ./song { Song }
import ./view { App }
import ./words_file { WordsFile }

type PageWidth = Size where it >= 1

// Edits the verses in WORDS under the notes in MELODY, and saves them as you type.
data Options {
  melody_file: cli.File,
  words_file: cli.File,
  print: Bool,            // print the finished sheet, and don't open the editor
  width: PageWidth = 80,  // wrap the printed sheet at N columns
}

Options is cli.Cli {
  melody_file as "MELODY", words_file as "WORDS", print as "-p --print", width as "-w --width N"
}

const save_interval = 500ms

// How long the program has to finish after a signal such as SIGTERM.
const time_to_stop = 5s

type Failure { message: LogLine }

fn load_melody(path: Path) -> Melody {
  melody.parse(io.read_text(path)) catch e {
    fail Failure { message: "can't load the melody: {e}" }
  }
}

fn print_sheet(tune: Melody, words_path: Path, width: PageWidth) {
  song = Song.new(tune, io.read_text(words_path)) catch e {
    fail Failure { message: "can't load the words: {e}" }
  }

  io.write_stdout(printout.text(song, width)) catch e {
    fail Failure { message: "can't print the sheet: {e}" }
  }
}

type State { app: App, file: WordsFile }

// A words file that's missing is made by the first save.
fn open(tune: Melody, words_path: Path) -> State {
  text = io.read_text(words_path) catch io.Error { reason: :missing, .. } { "" }
  song = Song.new(tune, text)
  State { app: App { editor: Editor.new(song) }, file: WordsFile.new(words_path, text, song) }
}

// Editing goes on after a failure, and the save is tried again.
fn autosave(edit state: State) {
  song = state.app.editor.song
  if not state.file.is_up_to_date(song) and ui.every("save", save_interval) {
    state.app.save_problem = none
    state.file.save(song) catch e { state.app.save_problem = "{e}" }
  }
}

// Takes over the terminal, runs the view until it ends, and then puts the terminal back.
fn run_on_screen(edit state: State) -> ui.Ending {
  // The mouse is left to the terminal, so that words can be selected and pasted. A paste has to
  // arrive in one piece, or the end of a huge one could be short enough to be taken.
  options = ui.Options { uses_mouse: false, max_paste_bytes: 1 << 56 }
  (ending, _) = terminal.full_screen(time_to_stop, screen => with ScreenIo = screen.io() {
    ui.run(edit state, options, (edit draft, edit provider) => with ui.View = edit provider {
      view.show(edit draft.app)
      autosave(edit draft)
    })
  })

  ending
}

fn save_or_print(edit file: WordsFile, editor: Editor) {
  file.save_at_end(editor.song, editor.has_edited()) catch e {
    Console.print(editor.song.words_text())
    fail Failure { message: "can't save the words, so they're printed above: {e}" }
  }
}

fn edit_words(tune: Melody, words_path: Path) -> ui.Ending {
  var state = open(tune, words_path) catch e {
    fail Failure { message: "can't load the words: {e}" }
  }

  // The screen catches signals only while it's up, and one may come during the last save.
  (ending, received) = sockets.until_signal([:term, :int, :hup, :quit], time_to_stop, () => {
    ended = run_on_screen(edit state) catch e {
      fail Failure { message: "can't use the terminal: {e}" }
    }

    // A signal cancels this task, and a canceled task can read or save a file only as cleanup.
    as_cleanup(() => save_or_print(edit state.file, state.app.editor))
    ended
  })

  // If a signal stopped the program, it exits by that signal once main has returned.
  if received is some(signal) { Signals.exit_with_signal(signal) }
  ending
}

fn run(options: Options) -> u8 {
  tune = load_melody(options.melody_file.path())
  if options.print {
    print_sheet(tune, options.words_file.path(), options.width)
    return 0
  }

  match edit_words(tune, options.words_file.path()) {
    :quit => 0
    :interrupted => 130  // as a shell reports Ctrl-C
  }
}

fn main() -> u8 {
  options = cli.read<Options>("syllables") catch e { return cli.report(e) }
  run(options) catch failure { io.report(1, "syllables: {failure.message}") }
}

// These tests run the real main on a simulated machine. The helpers come first, and then the tests
// by subject.
import extra/tui
import ./command { Command }
import ./fixtures { eight_notes, seven_notes, three_bars, two_verses }
import /test/keys {
  backspace, ctrl_c, ctrl_k, ctrl_n, ctrl_p, ctrl_q, ctrl_r, ctrl_t, ctrl_y, ctrl_z, down, end,
  enter, home, right, up,
}
import server/scenarios {
  CommandResult, HostProcess, becomes_true, read_file, remove_file, run_command, set_disk_fault,
  start_command, wait, write_file,
}

// ## Running the program

const four_notes = "C:4 D r | E F"

// `start_editor` waits for this title.
fn titled(tune: Str) -> Text { "title: Layali\n{tune}" }

// Runs the story with the files `tune` and `words`. With no words, that file is missing.
fn with_song(tune: Str, words: Str?, story: fn()) {
  scenarios.run(main, autostart: false, files: [("tune", tune)], () => {
    if words is some(text) { write_file("words", text) }
    story()
  })
}

fn expect_failure(command: Str, message: Str) {
  result = run_command(command)
  expect result.exit_code == 1 and result.stdout == ""
  expect result.stderr.starts_with("syllables: {message}")
}

fn screen(app: HostProcess) -> Text {
  var pane = tui.Pane.new(80, 24, 0)
  _ = pane.push(app.terminal_output().bytes)
  pane.frame(0).text()
}

// Types the keys, and waits for the screen to show the text.
fn press(app: HostProcess, keys: Str, expected: Str) {
  app.type_text(keys)
  expect becomes_true(2s, () => screen(app).contains(expected))
}

fn start_editor() -> HostProcess {
  app = start_command("tune words", has_terminal: true)
  press(app, "", "Layali")
  app
}

// Adds to a words file that has `[verse] ya`, and waits for that to be saved.
fn start_and_save_lei_li() -> HostProcess {
  app = start_editor()
  app.type_text("{end}lei-li ")
  expect becomes_true(2s, () => read_file("words") == "[verse]\nya lei-li\n")
  app
}

// A way to end the editor, with its exit status if the words are saved, and if they're printed.
table Exit     | status: Int | failed_status: Int {
  ctrl_q       | 0           | 1
  ctrl_c       | 130         | 1
  sigterm      | 143         | 143
  sighup       | 129         | 129
  end_of_input | 130         | 1
}

// Ends the editor, and returns its exit status.
fn end_by(app: HostProcess, exit: Exit) -> Int? {
  match exit {
    :ctrl_q => app.type_text(ctrl_q)
    :ctrl_c => app.type_text(ctrl_c)
    :sigterm => app.signal(:term)
    :sighup => app.signal(:hup)
    :end_of_input => app.close_input()
  }

  app.wait_for_exit(1s)
}

// The last three are what another program does to the words file.
type Happening = move | add_letter | blank | undo | pause | overwrite | write_again | remove

table keys_of(happening: Happening) -> List<(Text, Command)> {
  :move       => [(right, :right)]
  :add_letter => [("x", :type_char('x'))]
  :blank      => [(enter, :retype), (backspace, :backspace), (backspace, :backspace)]
  :undo       => [(ctrl_z, :undo)]
  else        => []
}

// ## Printing

test "README.md's first song is typed and printed as it shows" with scenarios {
  with_song("title: Ya Leili\n{seven_notes}\n", none, () => {
    app = start_command("tune words", has_terminal: true)
    press(app, "", "Ya Leili")
    press(app, "ya lei-li_ a-man_{ctrl_n}ya ha-bi-bi/ ya", "2 unfilled")
    expect end_by(app, :ctrl_q) == 0
    sheet = """
      Ya Leili

         1                  2
         │ C  D    E   F    │ G  A   B  ✓ r │
         │ 4  4    4   4    │ 4  4   4    4 │
      1. │ ya lei- li____   │ a- man___     │
      2. │ ya ha-  bi- bi ✓ │ ya []  []     │

      ✓ breathe   __ hold   r rest   [] unfilled
      """
    expect run_command("tune words --print") == CommandResult { stdout: "{sheet}\n" }
  })
}

test "the printed sheet has the title, the music, the leftovers and a legend" with scenarios {
  with_song(titled(four_notes), "[verse] ya lei-li [2.1] ya", () => {
    sheet = """
      Layali

         1
         │ C  D        ✓ r │
         │ 4  4          4 │
      1. │ ya lei-[+1]     │

         2
         │ E  F  │
         │ 4  4  │
      1. │ ya [] │

      Left over in verse 1 after
      1.2: li

      ✓ breathe   __ hold   r rest
      [] unfilled
      """
    expect run_command("tune words --print --width 28") == CommandResult { stdout: "{sheet}\n" }
  })
}

test "a stop in the words file goes on the syllable before, but not across a pin" with scenarios {
  with_song(eight_notes, "[verse]\nya lei- _ _ ... ya ؟", () => {
    expect run_command("tune words --print").stdout.contains("1. │ ya lei...-____ │ ya؟ [] [] [] │")

    refused = "[verse]\nya lei [2.1] , ya"
    write_file("words", refused)
    expect_failure("tune words {each("", "--print")}", "can't load the words: line 2: ")
    expect read_file("words") == refused
  })
}

test "a width that's out of range is refused" with scenarios {
  with_song(titled(four_notes), none, () => {
    expect run_command("tune words --print --width {each("0", "92337203685477580")}").exit_code == 2
  })
}

// ## Files and terminals that can't be used

test "a missing file can't be printed, and only looking doesn't make the words file"
    with scenarios {
  with_song(titled(seven_notes), none, () => {
    expect_failure("tune words --print", "can't load the words")

    app = start_editor()
    press(app, right, "note 1.2")
    expect end_by(app, :ctrl_q) == 0 and read_file("words") is none

    remove_file("tune")
    expect_failure("tune words --print", "can't load the melody")
  })
}

test "a mistake in either file is reported with its line" with scenarios {
  (tune, message) = each(
    (titled(four_notes), "can't load the words: line 2: \"[1.3]\" isn't a sung note"),
    ("C:4\nH4", "can't load the melody: line 2: H4 isn't a note"),
  )
  with_song(tune, "[verse]\n[1.3] ya", () => {
    expect_failure("tune words {each("", "--print")}", message)
  })
}

test "a bar with too many beats is refused, with what to do about it" with scenarios {
  tune = "time: 3/4\nC:4 D E F | G A B |"
  with_song(tune, "[verse] ya", () => {
    expect_failure(
      "tune words {each("--print", "")}",
      "can't load the melody: line 2: bar 2 is short. Count the bar before it, or write | on both sides if it's meant to be short.\n",
    )
    expect read_file("tune") == tune and read_file("words") == "[verse] ya"
  })
}

test "a bar with too many beats is refused before a change of time" with scenarios {
  with_song("time: 4/4\n| C:4 D E F G\ntime: 3/4\nA B C |", "[verse] ya", () => {
    expect_failure(
      "tune words {each("--print", "")}",
      "can't load the melody: line 3: bar 2 is short.",
    )
  })
}

test "a file that isn't words is left alone, even if it's the melody" with scenarios {
  with_song(
    titled(four_notes),
    none,
    () => expect_failure("tune tune", "can't load the words: line 1"),
  )
}

test "a words file that breaks a rule of refrains is refused, and left as it is" with scenarios {
  words = each(
    "[refrain 2.1 2.4]",
    "[refrain 2.3 2.1]",
    "[refrain 1.1 3.4]",
    "[refrain 1.1 2.1] [refrain 2.1 2.3]",
    "[refrain 2.1 2.3] a [3.1] b",
    "[refrain 2.1 2.3] [verse] a [2.2] b",
    "[refrain 2.1 2.3] [verse] a [next] b [next] c",
    "[verse] a [refrain 2.1 2.3]",
  )
  with_song(titled(three_bars), "{words}\n", () => {
    expect_failure("tune words {each("", "--print")}", "can't load the words: line 1: ")
    expect read_file("words") == "{words}\n"
  })
}

test "it says so if there's no terminal" with scenarios {
  with_song(titled(four_notes), none, () => expect_failure("tune words", "can't use the terminal"))
}

// ## Keys

test "Ctrl-Z takes back a Ctrl-K that was pressed by mistake" with scenarios {
  with_song(titled(four_notes), none, () => {
    app = start_editor()
    press(app, "ya {ctrl_k}", "Remove verse 1")
    app.type_text(ctrl_z)
    wait(1s)
    expect screen(app).contains("1. │ ya") and not screen(app).contains("Remove verse")
  })
}

test "after any other key, Ctrl-Z stays in the editor and Ctrl-Q quits" with scenarios {
  with_song(titled(four_notes), none, () => {
    app = start_editor()
    key = "{Char(u8(each(0..128)))}"
    if key == ctrl_c or key == ctrl_q { return }  // These end the editor.
    app.type_text("ya{key}")
    wait(100ms)
    if each(false, true) { app.type_text(ctrl_z) }
    wait(100ms)
    expect screen(app).contains("Layali")
    app.type_text(ctrl_q)
    expect app.wait_for_exit(1s) == 0
  })
}

// ## Saving while the editor runs

test "a change to any verse is saved, even if it moves no syllable" with scenarios {
  with_song(titled(four_notes), "[verse]\nya lei\n\n[verse]\nya li\n", () => {
    (keys, saved) = each(
      (ctrl_p, "[verse]\nya\n[1.2] li\n"),
      ("/", "[verse]\nya / li\n"),
      ("-", "[verse]\nya-li\n"),
      ("{enter}n", "[verse]\nya lin\n"),
    )
    start_editor().type_text("{down}{right}{keys}")
    wait(1s)
    expect read_file("words") == "[verse]\nya lei\n\n{saved}"
  })
}

test "a stray letter that's erased is no longer counted or saved" with scenarios {
  with_song(titled(four_notes), "[verse]\nya lei-li ya\n", () => {
    app = start_editor()
    press(app, "{right}x", "1 left over")
    wait(1s)
    app.type_text(backspace)
    wait(1s)
    expect read_file("words") == "[verse]\nya lei-li ya\n"
    expect screen(app).contains("All placed")
  })
}

test "a retyped syllable that's left blank stays in the file until the editor quits"
    with scenarios {
  with_song(titled(four_notes), "[verse] ya lei", () => {
    app = start_editor()
    app.type_text("{enter}{backspace}{backspace}")
    wait(1s)
    expect read_file("words") == "[verse] ya lei"
    app.type_text(ctrl_q)
    expect app.wait_for_exit(1s) == 0 and read_file("words") == "[verse]\nlei\n"
  })
}

test "after a kill, the editor opens with what was typed a second before" with scenarios {
  with_song(titled(four_notes), none, () => {
    app = start_editor()
    press(app, "ya lei", "ya lei")
    wait(1s)
    app.signal(:kill)
    press(start_editor(), "", "ya lei")
  })
}

test "the warning goes once the words can be saved again" with scenarios {
  with_song(titled(four_notes), "[verse]", () => {
    app = start_editor()
    write_file("words", "[verse] other")
    press(app, "ya", "Not saved")
    write_file("words", "[verse]")
    wait(1s)
    expect read_file("words") == "[verse]\nya\n" and not screen(app).contains("Not saved")
  })
}

test "of two editors on one file, the second to save says so and prints its words" with scenarios {
  with_song(titled(four_notes), none, () => {
    (first, second) = (start_editor(), start_editor())
    press(first, "ya", "ya")
    wait(1s)
    press(second, "lei", "Not saved: another program has changed the words file")
    second.type_text(ctrl_q)
    expect second.wait_for_exit(1s) == 1 and screen(second).contains("[verse]")
    expect read_file("words") == "[verse]\nya\n"
  })
}

// ## Saving when the editor ends

test "the words are saved however the editor ends, even in the middle of a syllable"
    with scenarios {
  with_song(titled(four_notes), none, () => {
    (app, exit) = (start_editor(), each(Exit.all))
    press(app, "ya lei", "ya lei")
    expect end_by(app, exit) == exit.status
    expect read_file("words") == "[verse]\nya lei\n" and read_file("tune") == titled(four_notes)
  })
}

test "only Ctrl-Q removes a blank syllable, and any other end keeps its holds and its breath"
    with scenarios {
  with_song(titled(seven_notes), "[verse] ya lēl _ _ / a-mān", () => {
    (app, exit, retyped) = (start_editor(), each(Exit.all), each("", "la"))
    app.type_text("{right}{enter}")
    for key in "{backspace.repeat(3)}{retyped}".chars {
      app.type_text("{key}")
      wait(1s)
    }

    expect end_by(app, exit) == exit.status
    kept = if retyped == "la" { " la _ _ /" } else if exit is :ctrl_q { "" } else { " lēl _ _ /" }
    expect read_file("words") == "[verse]\nya{kept} a-mān\n"
  })
}

test "a file that's only looked at, or whose edit is undone at once, isn't rewritten"
    with scenarios {
  with_song(titled(four_notes), "[verse]   ya__", () => {
    app = start_editor()
    app.type_text("{each("", "x{ctrl_z}")}{ctrl_q}")
    expect app.wait_for_exit(1s) == 0 and read_file("words") == "[verse]   ya__"
  })
}

test "after only looking, quitting is quiet and writes nothing, whatever became of the file"
    with scenarios {
  with_song(titled(four_notes), "[verse] ya", () => {
    app = start_editor()
    press(app, right, "note 1.2")
    other: Text? = each("[verse] fil", none)
    if other is some(text) { write_file("words", text) } else { remove_file("words") }
    app.type_text(ctrl_q)
    expect app.wait_for_exit(1s) == 0 and screen(app).is_blank() and read_file("words") == other
  })
}

test "words that were overwritten after the last save are printed on quitting" with scenarios {
  with_song(titled(seven_notes), "[verse] ya", () => {
    app = start_and_save_lei_li()
    write_file("words", "[verse] ya")
    app.type_text(ctrl_q)
    expect app.wait_for_exit(1s) == 1 and read_file("words") == "[verse] ya"
    expect screen(app).contains("ya lei-li")
    expect app.terminal_output().contains("another program has changed the words file")
  })
}

test "quitting is quiet if the saved file was removed, or written again with the same text"
    with scenarios {
  with_song(titled(seven_notes), "[verse] ya", () => {
    app = start_and_save_lei_li()
    if each(true, false) {
      remove_file("words")
    } else {
      write_file("words", "[verse]\nya lei-li\n")
    }

    app.type_text(ctrl_q)
    expect app.wait_for_exit(1s) == 0 and screen(app).is_blank()
    expect read_file("words") == "[verse]\nya lei-li\n"
  })
}

test "a signal at any point of the last save loses no words" with scenarios {
  with_song(titled(seven_notes), "[verse] ya", () => {
    (app, is_overwritten) = (start_and_save_lei_li(), each(false, true))
    if is_overwritten { write_file("words", "[verse] fil") }
    set_disk_fault(:slow(20ms), optional: true)
    press(app, "ya", "ya lei- li ya")
    app.type_text(ctrl_q)
    wait(10ms * each(0..10))
    app.signal(each(:hup, :term, :int, :quit))
    status = app.wait_for_exit(2s) else panic("it didn't end")
    if is_overwritten {
      expect status != 0 and screen(app).contains("ya lei-li ya")
    } else {
      expect read_file("words") == "[verse]\nya lei-li ya\n"
    }
  })
}

test "after any three things happen, and any exit, edited words are in the file or printed"
    with scenarios {
  set_time_limit(120s)
  (tune, words, foreign) = (melody.parse(four_notes), "[verse] ya _ / lēl", "[verse] fil")
  with_song(titled(four_notes), words, () => {
    (app, first) = (start_editor(), Song.new(tune, words))
    var editor = Editor.new(first), is_edited = false, left_by_others: Text? = words
    for _ in 0..3 {
      happening = each(Happening.all)
      for (bytes, command) in keys_of(happening) {
        app.type_text(bytes)
        editor.apply(command)
        is_edited = is_edited or editor.song != first
      }

      wait(if happening is :pause { 1s } else { 10ms })
      if happening is :write_again and read_file("words") is some(text) {
        write_file("words", text)
      } else if happening is :overwrite {
        write_file("words", foreign)
        left_by_others = foreign
      } else if happening is :remove {
        remove_file("words")
        left_by_others = none
      }
    }

    exit = each(Exit.all)
    status = end_by(app, exit)
    if exit is :ctrl_q { editor.apply(:close) }
    if is_edited and left_by_others == foreign {
      expect status == exit.failed_status and read_file("words") == foreign
      expect app.terminal_output().replace("\r", "").contains(editor.song.words_text())
      return
    }

    expect status == exit.status and screen(app).is_blank()
    if is_edited {
      expect read_file("words") is some(text) and Song.new(tune, text) == editor.song
    } else {
      expect read_file("words") == left_by_others
    }
  })
}

// ## Opening and printing what was saved

test "verses, pins, holds, breaths and leftovers open again as they were left" with scenarios {
  with_song(titled(four_notes), none, () => {
    first = start_editor()
    press(first, "{right}{right}ḥa-/_{home}ya_/lei {ctrl_n}ma'", "2. │ ma'")
    press(first, "{up}{home}", "Verse 1, note 1.1")
    last_seen = screen(first)
    expect last_seen.contains("▸ḥa-") and last_seen.contains("Left over in verse 1 after 1.2: lei")
    first.type_text(ctrl_q)
    expect first.wait_for_exit(1s) == 0

    expect read_file("words") == "[verse]\nya _ / lei\n[2.1] ḥa- / _\n\n[verse]\nma'\n"
    expect screen(start_editor()) == last_seen
  })
}

test "a comma takes no note, before or after the song is opened again" with scenarios {
  with_song(titled(eight_notes), none, () => {
    row = "1. │ ya lei- li,___│__ ya ʿein [] │"
    first = start_editor()
    press(first, "ya lei-li__, ya ʿein", row)
    first.type_text(ctrl_q)
    expect first.wait_for_exit(1s) == 0
    expect read_file("words") == "[verse]\nya lei-li, _ _ ya ʿein\n"
    press(start_editor(), "", row)
  })
}

test "Ctrl-T joins two syllables, which are saved and printed on one note" with scenarios {
  with_song(titled(seven_notes), "[verse] ya ḥa-bī-bi ya a-mān _", () => {
    app = start_editor()
    press(app, "", "1 left over")
    press(app, "{right.repeat(4)}{ctrl_t}", "All placed")
    expect screen(app).contains("│ ya‿a- mān__") and screen(app).contains("Verse 1, note 2.1")
    press(app, ctrl_z, "1 left over")
    press(app, ctrl_y, "All placed")
    app.type_text(ctrl_q)
    expect app.wait_for_exit(1s) == 0
    expect read_file("words") == "[verse]\nya ḥa-bī-bi ya‿a-mān _\n"
    expect run_command("tune words --print").stdout.contains("""
         │ C  D   E   F  │ G     A   B ✓ r │
         │ 4  4   4   4  │ 4     4   4   4 │
      1. │ ya ḥa- bī- bi │ ya‿a- mān__     │
      """)
  })
}

test "a refrain is saved, printed and opened again, and dissolving it leaves no trace of its row"
    with scenarios {
  with_song(titled(three_bars), two_verses, () => {
    first = start_editor()
    press(first, "", "7 unfilled")
    press(first, "{right.repeat(4)}{ctrl_r}{right.repeat(2)}{ctrl_r}", "4 unfilled")
    press(first, home, "Verse 1, note 1.1")
    last_seen = screen(first)
    first.type_text(ctrl_q)
    expect first.wait_for_exit(1s) == 0
    expect run_command("tune words --print").stdout.ends_with("""
      R. │                │ a- mān__     │               │
      1. │ ya  lei- li ya │              │ ḥa- bī- bi___ │
      2. │ fil lei- li___ │              │ []  []  [] [] │

      ✓ breathe   __ hold   r rest   [] unfilled   R. all verses\n
      """)

    second = start_editor()
    expect screen(second) == last_seen
    press(second, "{right.repeat(5)}{ctrl_r}", "2. │ fil lei- li___ │▸a- mān__     │▸[]")
    expect screen(second).contains("4 unfilled") and not screen(second).contains("R.")

    // Quitting works in the middle of marking.
    press(second, ctrl_r, "Marking")
    second.type_text(ctrl_q)
    expect second.wait_for_exit(1s) == 0
    expect not run_command("tune words --print").stdout.contains("R.")
  })
}

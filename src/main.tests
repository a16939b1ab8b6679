// These tests run the real main on a simulated machine.
import server/scenarios { CommandResult, run_command, write_file }

fn with_tune(story: fn()) {
  scenarios.run(main, autostart: false, files: [("tune", "title: Layali\nC:4 D r | E F")], story)
}

fn expect_failure(command: Str, message: Str) {
  result = run_command(command)
  expect result.exit_code == 1 and result.stdout == ""
  expect result.stderr.starts_with("syllables: {message}")
}

test "the printed sheet has the title, the music, the leftovers and a legend" with scenarios {
  with_tune(() => {
    write_file("words", "[verse] ya lei-li [2.1] ya")
    sheet = """
      Layali

         1
         │ C  D        ✓ r │
         │ 4  4          4 │
      1. │ ya lei-[+1]     │

         2
         │ E  F  │
         │ 4  4  │
      1. │ ya [] │

      Left over in verse 1 after 1.2:
          li

      ✓ breathe   __ hold   r rest   [] unfilled
      """
    expect run_command("tune words --width 28") == CommandResult { stdout: "{sheet}\n" }
  })
}

test "a mistake in either file is reported with its line" with scenarios {
  with_tune(() => {
    write_file("words", "[verse]\n[1.3] ya")
    expect_failure("tune words", "can't load the words: line 2: \"[1.3]\" isn't a sung note")
    write_file("tune", "C:4\nH4")
    expect_failure("tune words", "can't load the melody: line 2: H4 isn't a note")
  })
}

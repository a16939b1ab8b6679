// Types verses into the built program, PROGRAM, on a terminal of its own, and checks what it draws
// and saves. The song is far longer than a real one.
import exec
import io
import net
import settings
import tasks
import extra/tui
import ./keys { backspace, ctrl_n, ctrl_q, ctrl_t, ctrl_z, enter, home, left, pasted }

const note_count = 10_000
const max_paste_size = 10_000

// Plays the program's output on `screen`, which is a terminal emulator, until that shows `text`.
fn wait_for(terminal: net.Conn, edit screen: tui.Pane, text: Str) {
  while not screen.frame(0).text().contains(text) {
    output = tasks.limit_waits(30s, () => terminal.next()) catch _ { none }
    _ = screen.push(output else panic("it didn't show {text}, but {screen.frame(0).text()}"))
  }
}

fn start_editor() -> exec.Child {
  program = settings.program("PROGRAM") else panic("PROGRAM isn't set")
  options = exec.Start {
    input: :terminal,
    output: :terminal,
    rows: 24,
    columns: 80,
    input_permit: exec.any_input(),
  }

  :started(child) = exec.start("{program} tune words", options) else panic("it didn't start")
  child
}

fn type_a_verse() {
  child = start_editor()
  terminal = Exec.stream(child, :input) else panic("it has no terminal")
  var screen = tui.Pane.new(80, 24, 0)
  wait_for(terminal, edit screen, "{note_count} unfilled")

  // This is a little more than the terminal library would pass on in one piece. Its end would show
  // in the saved words if it were taken for a paste of its own.
  terminal.add(pasted("x ".repeat((8 << 20) + 4500)).bytes)
  wait_for(terminal, edit screen, "10,000")

  // Paste a syllable for each note, and then add one more at the start.
  verse = "la ".repeat(note_count - 1) + "end"
  for start in 0..verse.size by max_paste_size {
    terminal.add(pasted(verse[start..].first_bytes(max_paste_size)).bytes)
  }

  wait_for(terminal, edit screen, "All placed")
  terminal.add("{home}ya-".bytes)
  wait_for(terminal, edit screen, "1. │ ya- la")
  wait_for(terminal, edit screen, "Left over in verse 1 after 1250.8: end")

  // Joining it to the next brings every later syllable back.
  terminal.add("{home}{ctrl_t}".bytes)
  wait_for(terminal, edit screen, "1. │ yala la")
  wait_for(terminal, edit screen, "All placed")
  terminal.add(ctrl_z.bytes)
  wait_for(terminal, edit screen, "1 left over")
  terminal.add(ctrl_q.bytes)

  // Read to the end, since it can't end while the terminal's buffer is full.
  while tasks.limit_waits(30s, () => terminal.next()) is not none {}
  if not exec.wait_for_end(child) is :exited(0) { panic("it didn't end cleanly") }
  if io.read_text("words") != "[verse]\nya-{verse}\n" { panic("the words weren't saved") }
}

// All but the last note of this song are a refrain.
fn add_verse_and_close_terminal() {
  io.save("words", "[refrain 1.1 1250.7] {"la ".repeat(note_count - 2)}end [verse] ya")
  child = start_editor()
  terminal = Exec.stream(child, :input) else panic("it has no terminal")
  var screen = tui.Pane.new(80, 24, 0)
  wait_for(terminal, edit screen, "All placed")
  terminal.add(ctrl_n.bytes)
  wait_for(terminal, edit screen, "Verse 2, note 1250.8")

  // Undo keeps the paste, and its first syllable is then left blank.
  terminal.add(pasted("fil _ / lēl").bytes)
  terminal.add("{backspace}{ctrl_z}{left}{left}{enter}{backspace.repeat(3)}[".bytes)
  wait_for(terminal, edit screen, "can't have that character")
  _ = Net.close(terminal)
  _ = exec.wait_for_end(child)
  if not io.read_text("words").ends_with("end\n\n[verse]\nya\n\n[verse]\nfil _ / lēl\n") {
    panic("closing the terminal changed the words")
  }
}

fn main() {
  io.save("tune", "time: 4/4\n{"C4:8 ".repeat(note_count)}")
  type_a_verse()
  add_verse_and_close_terminal()
}

// Types verses into the built program, PROGRAM, on a terminal of its own, and checks what it draws
// and saves. The song is far longer than a real one.
import exec
import io
import net
import settings
import tasks
import extra/tui
import ./keys { backspace, ctrl_n, ctrl_q, ctrl_t, ctrl_z, enter, home, left, pasted }

const rows = 24
const columns = 80
const note_count = 10_000
const max_paste_size = 10_000

// The program, its terminal, and an emulator that shows what it has drawn there.
type Session { child: exec.Child, terminal: net.ConnId, screen: tui.Pane }

fn Session.start() -> Session {
  program = settings.program("PROGRAM") else panic("PROGRAM isn't set")
  options = exec.Start {
    input: :terminal,
    output: :terminal,
    rows,
    columns,
    input_permit: exec.any_input(),
  }

  :started(child) = exec.start("{program} tune words", options) else panic("it didn't start")
  terminal = Exec.stream(child, :input) else panic("it has no terminal")
  Session { child, terminal, screen: tui.Pane.new(columns, rows, 0) }
}

fn Session.send(self, keys: Str) { @terminal.add(keys.bytes) }

// Plays the program's output on the screen, until that shows `text`.
fn Session.wait_for(edit self, text: Str) {
  while not @screen.frame(0).text().contains(text) {
    output = tasks.limit_waits(30s, () => @terminal.next()) catch _ { none }
    _ = @screen.push(output else panic("it didn't show {text}, but {@screen.frame(0).text()}"))
  }
}

fn type_a_verse() {
  var session = Session.start()
  session.wait_for("{note_count} unfilled")

  // This is a little more than the terminal library would pass on in one piece. Its end would show
  // in the saved words if it were taken for a paste of its own.
  session.send(pasted("x ".repeat((8 << 20) + 4500)))
  session.wait_for("10,000")

  // Paste a syllable for each note, and then add one more at the start.
  verse = "la ".repeat(note_count - 1) + "end"
  for start in 0..verse.size by max_paste_size {
    session.send(pasted(verse[start..].first_bytes(max_paste_size)))
  }

  session.wait_for("All placed")
  session.send("{home}ya-")
  session.wait_for("1. │ ya- la")
  session.wait_for("Left over in verse 1 after 1250.8: end")

  // Joining it to the next brings every later syllable back.
  session.send("{home}{ctrl_t}")
  session.wait_for("1. │ yala la")
  session.wait_for("All placed")
  session.send(ctrl_z)
  session.wait_for("1 left over")
  session.send(ctrl_q)

  // Read to the end, since it can't end while the terminal's buffer is full.
  while tasks.limit_waits(30s, () => session.terminal.next()) is not none {}
  if not exec.wait_for_end(session.child) is :exited(0) { panic("it didn't end cleanly") }
  if io.read_text("words") != "[verse]\nya-{verse}\n" { panic("the words weren't saved") }
}

// All but the last note of this song are a refrain.
fn add_verse_and_close_terminal() {
  io.save("words", "[refrain 1.1 1250.7] {"la ".repeat(note_count - 2)}end [verse] ya")
  var session = Session.start()
  session.wait_for("All placed")
  session.send(ctrl_n)
  session.wait_for("Verse 2, note 1250.8")

  // Undo keeps the paste, and its first syllable is then left blank.
  session.send(pasted("fil _ / lēl"))
  session.send("{backspace}{ctrl_z}{left}{left}{enter}{backspace.repeat(3)}[")
  session.wait_for("can't have that character")
  _ = Net.close(session.terminal)
  _ = exec.wait_for_end(session.child)
  if not io.read_text("words").ends_with("end\n\n[verse]\nya\n\n[verse]\nfil _ / lēl\n") {
    panic("closing the terminal changed the words")
  }
}

fn main() {
  io.save("tune", "time: 4/4\n{"C4:8 ".repeat(note_count)}")
  type_a_verse()
  add_verse_and_close_terminal()
}

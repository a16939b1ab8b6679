// A Session runs the view with no terminal.
import ./fixtures { seven_notes, three_bars }
import ./melody
import ./samples { Sample }
import ./song { Song }
import /test/keys {
  backspace, ctrl_h, ctrl_k, ctrl_p, ctrl_r, ctrl_z, delete, down, enter, escape, left, pasted,
  right, tab,
}

type Window { app: App, session: ui.Session }

fn Window.new(tune: Str, words: Str = "", size: (Int, Int) = (80, 14)) -> Window {
  editor = Editor.new(Song.new(melody.parse(tune), words))
  Window { app: App { editor }, session: ui.Session.new(size) }
}

fn Window.press(edit self, keys: Str) -> Frame {
  @session.send_keys(keys)
  @session.render((edit provider) => with ui.View = edit provider { show(edit @app) })
}

fn top_rows(frame: Frame, count: Size) -> Text {
  frame.text().lines().first_items(count).map(line => line.trim_end()).join("\n")
}

// README.md's keys, in each of the ways that terminals send them. These are raw bytes, since the
// bytes are what's being tested.
fn sent_keys() -> List<(Text, Command)> {
  [
    ("\r", :retype),
    ("\x7f", :backspace),
    ("\x08", :backspace),
    ("\x1b[3~", :delete),
    ("\x14", :join),
    ("\x10", :toggle_pin),
    ("\x1b[A", :step(:up, 80)),
    ("\x1bOA", :step(:up, 80)),
    ("\x1b[B", :step(:down, 80)),
    ("\x1bOB", :step(:down, 80)),
    ("\x1b[C", :right),
    ("\x1bOC", :right),
    ("\x1b[D", :left),
    ("\x1bOD", :left),
    ("\x1b[H", :verse_start),
    ("\x1bOH", :verse_start),
    ("\x1b[1~", :verse_start),
    ("\x1b[7~", :verse_start),
    ("\x1b[F", :verse_end),
    ("\x1bOF", :verse_end),
    ("\x1b[4~", :verse_end),
    ("\x1b[8~", :verse_end),
    ("\t", :next_loose_end),
    ("\x0e", :add_verse),
    ("\x12", :refrain),
    ("\x1a", :undo),
    ("\x19", :redo),
    ("\x1b", :close),
  ]
}

// ## What the screen shows

test "a syllable is under its note from its first letter, with the cursor after it" {
  var window = Window.new("title: Layali\nC:4 D r E F")
  frame = window.press("ya_le")
  expect top_rows(frame, 5) == """
    Layali                                                                1 unfilled
       1
       │ C  D ✓ r E  F  │
       │ 4  4   4 4  4  │
    1. │ ya__     le [] │
    """
  expect frame.cursor == (16, 4) and frame.text().contains("Verse 1, note 1.4")
}

test "the cursor shows where the next syllable would be left over" {
  var window = Window.new("C:4 D")
  frame = window.press("ya lei ")
  expect frame.cursor == (12, 4) and frame.text().contains("after note 1.2. Any more will be left")
  expect window.press("li ").cursor == (35, 10)
}

test "a retyped syllable whose letters are all erased leaves its note blank until it's closed" {
  var window = Window.new("C:4 D", "[verse] a b")
  expect window.press("{enter}{backspace}").text().contains("1. │   b │")
  expect window.press(right).text().contains("1. │ b [] │")
}

test "a pin is marked, and what it leaves over is listed until it's placed" {
  var window = Window.new("C:4 D E", "[verse] a b c")
  pinned = window.press("{right}{right}{ctrl_p}{left}{left}x ").text()
  expect pinned.contains("1. │ x a[+1]▸c │") and pinned.contains("1 left over")
  expect pinned.contains("Left over in verse 1 after 1.2: b")

  placed = window.press(delete).text()
  expect placed.contains("1. │ x b▸c │") and placed.contains("All placed")
  expect not placed.contains("Left over")
}

test "in a refrain, the cursor is in its row, whichever verse it came from" {
  words = "[refrain 2.1 2.3] a-mān _ [verse] ya lei-li ya [verse] fil [1.2] lei-li _"
  var window = Window.new(three_bars, words, (80, 16))
  frame = window.press("{down}{right.repeat(5)}ya")
  expect frame.text().contains("\nR. │                │ a- ya mān[+1]     │")
  expect frame.cursor == (27, 4) and frame.text().contains("Refrain, note 2.2")

  leftover = window.press(right.repeat(2))
  expect leftover.text().contains("Left over in the refrain after 2.3: _")
  expect leftover.cursor == (36, 12)
    and leftover.text().contains("Refrain, left over after note 2.3")
  expect window.press(right).text().contains("Verse 2, note 3.1")
}

test "the screen shows the marking until it ends" {
  var window = Window.new(three_bars, "[verse] a b c d [verse]")
  marking = window.press("{right}{ctrl_r}{right}{right}")
  expect marking.text().contains("Verse 1, note 1.4\nMarking a refrain from 1.2")

  refused = window.press(each("x", ctrl_z, ctrl_k)).text()
  expect refused.contains("you can only move") and refused.contains("Marking a refrain from 1.2")
  expect not refused.contains("Remove verse")
  expect not window.press(each(escape, ctrl_r)).text().contains("Marking")
}

test "a refusal is explained until the next key" {
  var window = Window.new("C:4")
  expect window.press("_").text().contains("no syllable here to hold")
  expect window.press("a").text().contains("Verse 1, note 1.1")
}

test "the help shows every key at 80 columns" {
  var window = Window.new(three_bars)
  expect window.press("").text().trim_end().ends_with("""
    - hyphen  _ hold  / breath  ^T join  Enter retype  Del remove  ^Z undo  ^Y redo
    Arrows move  Tab next gap  ^P pin  ^R refrain  ^N/^K add/remove verse  ^Q quit
    """)
}

test "the header counts what's unfilled and left over, and Tab goes to each" (sample: Sample) {
  model = sample.model()
  var unfilled = 0, leftover = 0, loose_ends = List<Text>()
  for row, slots in model.rows() {
    name: Text = if row == 0 { "Refrain" } else { "Verse {row}" }
    var is_in_gap = false
    for index, slot in slots {
      if slot.word.text == "" { continue }
      note = "note {model.notes[index].position()}"
      is_unfilled = slot.word.text == "[]"
      if is_unfilled and (slot.is_pinned or model.notes[index].is_first or not is_in_gap) {
        loose_ends.push("{name}, {note}{if slot.is_pinned { ", ▸ pinned" } else { "" }}")
      }

      if not slot.leftovers.is_empty() { loose_ends.push("{name}, left over after {note}") }
      is_in_gap = is_unfilled
      if is_unfilled { unfilled += 1 }
      leftover += slot.leftovers.size
    }
  }

  var window = Window.new(model.tune, model.words, (50, 8)), counts = List<Text>()
  if unfilled > 0 { counts.push("{unfilled} unfilled") }
  if leftover > 0 { counts.push("{leftover} left over") }
  if counts.is_empty() { counts.push("All placed") }
  expect top_rows(window.press(""), 1).trim() == counts.join("  ")

  // Tab leaves until last the one that the cursor starts on, and any in rows above it.
  start = whereabouts(window.app.editor)
  above = if start.starts_with("Verse") {
    loose_ends.count(each => each.starts_with("Refrain"))
  } else {
    0
  }

  skipped = above + if loose_ends.get(above) == start { 1 } else { 0 }
  for at in 0..min(loose_ends.size, 20) {
    expect window.press(tab).text().lines().has(loose_ends[(at + skipped) % loose_ends.size])
  }
}

// ## Scrolling, and the size of the screen

test "the sheet scrolls to the cursor, and the leftovers stay in sight" {
  var window = Window.new("time: 4/4\n{"C:4 ".repeat(400)}", "[verse] a b [1.2] c")
  screen = window.press("{right.repeat(500)}end").text()
  expect screen.contains("▸end │") and screen.contains("Left over in verse 1 after 1.1: b")
}

test "leftovers that don't all fit are counted, and scroll to the cursor" {
  var window = Window.new("C:4", "[verse] {"lalala ".repeat(100)} last")
  expect window.press("").text().contains("more rows of leftovers")
  expect window.press(right.repeat(100)).text().contains("last")
}

test "the cursor's verse is in sight, even if the verses don't all fit" {
  var window = Window.new("C:4", "[verse] a ".repeat(30))
  expect window.press(down.repeat(29)).text().contains("30. │ a │")
}

test "the end of a syllable that's wider than the screen can be seen as it's typed" {
  var window = Window.new("C:4", size: (20, 14))
  frame = window.press("{"a".repeat(30)}z")
  expect frame.text().contains("aaz") and frame.cursor == (19, 4)
}

test "a resize wraps the sheet again" {
  var window = Window.new("C:4 D | E F", "[verse] a b c d")
  expect window.press("").text().contains("1. │ a b │ c d │")
  window.session.resize((14, 14))
  expect window.press("").text().contains("1. │ c d │")
}

test "any size of screen can be drawn" {
  var window = Window.new("C:4 | D", "[verse] a b c", (each(0, 1, 9), each(0..8)))
  _ = window.press("x y{right}{right}")
  expect window.app.editor.song.words_text() == "[verse]\nx y a b c\n"
}

// ## Keys

test "each key gives its command, however the terminal sends it" {
  (bytes, command) = each(sent_keys())
  var window = Window.new("C:4 D E F G", "[verse] a [verse] b c [verse] d")
  _ = window.press("{down}{right}xy")
  var expected = copy window.app.editor
  expected.apply(command)
  expect expected != window.app.editor

  _ = window.press(bytes)
  expect window.app.editor == expected
}

test "Backspace erases on a terminal that sends it as Ctrl-H" {
  var window = Window.new("C:4")
  expect window.press("yaa{ctrl_h}").text().contains("1. │ ya │")
}

test "a paste is typed, and Ctrl-Z undoes it" {
  var window = Window.new("C:4 D")
  expect window.press(pasted("ya\rlei")).text().contains("1. │ ya lei │")
  expect window.press(ctrl_z).text().contains("2 unfilled")
}

test "down passes over a line of rests" {
  var window = Window.new("C:4 D E | r r r | F G A", size: (18, 14))
  _ = window.press("{right}{down}")
  expect window.app.editor.nearest_note() == 4
}

test "a verse is removed only after y" {
  var window = Window.new("C:4", "[verse] one [verse] two")
  expect window.press("{ctrl_k}x").text().contains("Remove verse 1")
  expect window.press(escape).text().contains("1. │ one │")
  expect window.press("{ctrl_k}y").text().contains("1. │ two │")
}

test "the only verse stays, even after y" {
  var window = Window.new(seven_notes, "[verse] ya")
  screen = window.press("{ctrl_k}y").text()
  expect screen.contains("A song needs at least one verse.") and screen.contains("1. │ ya []")
}

// What the screen shows, and what each key does.
import extra/term_ui as ui
import extra/tui { Event, Frame, Style }
import ./command { Command }
import ./editor { Editor }
import ./paint { Scroll }

pub data App {
  editor: Editor,
  scroll: Scroll = Scroll {},
  save_problem: Text? = none,
  is_confirming_removal: Bool = false,
}

const help: [Str] = [
  "- hyphen  _ hold  / breath  ^T join  Enter retype  Del remove  ^Z undo  ^Y redo",
  "Arrows move  Tab next gap  ^P pin  ^R refrain  ^N/^K add/remove verse  ^Q quit",
]

const marking_help = "Arrows move   ^R make the refrain   Esc cancel   ^Q quit"

type Action = apply(Command) | quit

// Every key is here, apart from the answers in `removal_dialog`.
fn action_for(event: Event, page_width: Size) -> Action? {
  match event {
    :key(:char(char), :plain) => :apply(:type_char(char))
    :key(:enter, :plain) => :apply(:retype)
    :key(:escape, :plain) => :apply(:close)
    :key(:backspace, :plain) => :apply(:backspace)
    :key(:char('h'), :ctrl) => :apply(:backspace)  // as some terminals send it
    :key(:delete, :plain) => :apply(:delete)
    :key(:char('t'), :ctrl) => :apply(:join)
    :key(:char('p'), :ctrl) => :apply(:toggle_pin)
    :key(:left, :plain) => :apply(:left)
    :key(:right, :plain) => :apply(:right)
    :key(:up, :plain) => :apply(:step(:up, page_width))
    :key(:down, :plain) => :apply(:step(:down, page_width))
    :key(:home, :plain) => :apply(:verse_start)
    :key(:end, :plain) => :apply(:verse_end)
    :key(:tab, :plain) => :apply(:next_loose_end)
    :key(:char('n'), :ctrl) => :apply(:add_verse)
    :key(:char('k'), :ctrl) => :apply(:remove_verse)
    :key(:char('r'), :ctrl) => :apply(:refrain)
    :key(:char('z'), :ctrl) => :apply(:undo)
    :key(:char('y'), :ctrl) => :apply(:redo)
    :key(:char('q'), :ctrl) => :quit
    :paste(text) => :apply(:paste(text))
    else => none
  }
}

// Returns false to pass the event on to the dialog or to term_ui.
fn handle_key(edit app: App, event: Event, page_width: Size) -> Bool {
  action = action_for(event, page_width) else return false
  match action {
    :quit => {
      app.editor.apply(:close)
      ui.quit()
    }

    // If Ctrl-Z were passed on, it would suspend the program.
    :apply(:undo) if app.is_confirming_removal => app.is_confirming_removal = false
    :apply(_) if app.is_confirming_removal => return false

    // While marking, the editor refuses this, so there's nothing to ask.
    :apply(:remove_verse) if not app.editor.is_marking() => app.is_confirming_removal = true
    :apply(command) => app.editor.apply(command)
  }

  true
}

fn header(editor: Editor) {
  (unfilled, leftover) = (editor.song.unfilled_count(), editor.song.leftover_count())
  ui.row(gap: 2, () => {
    ui.label(editor.song.melody.title, style: Style { bold: true }, width: :fill)
    if unfilled > 0 {
      ui.label("{unfilled} unfilled", style: paint.style_of(:unfilled))
    }

    if leftover > 0 {
      ui.label("{leftover} left over", style: paint.style_of(:leftover))
    }

    if editor.song.is_all_placed() { ui.label("All placed", style: Style { color: :green }) }
  })
}

fn whereabouts(editor: Editor) -> Text {
  owner: Text = if editor.refrain() is none { "Verse {editor.cursor.verse + 1}" } else { "Refrain" }
  position = editor.song.melody.position_of(editor.nearest_note())
  if editor.is_past_end() {
    return "{owner}, after note {position}. Any more will be left over."
  }

  if editor.verse().note_at(editor.cursor.spot) is none {
    return "{owner}, left over after note {position}"
  }

  pin = if editor.verse().is_pin(editor.cursor.spot) { ", {paint.pin_sign} pinned" } else { "" }
  "{owner}, note {position}{pin}"
}

fn footer(editor: Editor) {
  if editor.notice.is_empty() {
    ui.label(whereabouts(editor))
  } else {
    ui.label(editor.notice, style: Style { color: :yellow, bold: true })
  }

  if editor.marking_start is some(note) {
    position = editor.song.melody.position_of(note)
    ui.label("Marking a refrain from {position}", style: paint.marked_style)
    ui.label(marking_help, style: Style { dim: true })
  } else {
    for line in help { ui.label(line, style: Style { dim: true }) }
  }
}

fn removal_dialog(edit app: App) {
  ui.dialog("remove", "Remove verse {app.editor.cursor.verse + 1} and all its words?", () => {
    if ui.is_pressed(:char('y'), help: "remove") {
      app.editor.apply(:remove_verse)
      app.is_confirming_removal = false
    }

    if ui.is_pressed(:escape, help: "keep") { app.is_confirming_removal = false }
    ui.key_help()
  })
}

pub fn show(edit app: App) {
  header(app.editor)
  ui.with_size((columns, _) => {
    // Keys are intercepted, since otherwise none would get here while the dialog is open.
    ui.intercept_keys(event => handle_key(edit app, event, columns))
    ui.canvas((edit frame) => paint.draw(edit frame, app.editor, edit app.scroll))
  })

  if app.save_problem is some(problem) {
    ui.text("Not saved: {problem}. Quitting will print your words.", style: Style {
      color: :red,
      bold: true,
    })
  }

  footer(app.editor)
  if app.is_confirming_removal { removal_dialog(edit app) }
}

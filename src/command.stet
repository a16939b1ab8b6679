// What the arranger can tell the editor to do, and what kind of command each one is.
import ./sheet { Direction }

pub type Command =
  | type_char(Char)
  | paste(Text)
  | retype  // opens the syllable at the cursor, or closes it if it's open
  | close   // closes the syllable at the cursor, or cancels marking
  | backspace
  | delete
  | join  // makes one syllable of the one at the cursor and the next
  | toggle_pin
  | left
  | right
  | step(Direction, page_width: Size)  // goes to the next row of words on the sheet
  | verse_start
  | verse_end
  | next_loose_end
  | add_verse
  | remove_verse
  | refrain  // starts marking a refrain, makes the marked one, or dissolves the one at the cursor
  | undo
  | redo

// Which undo step a command's change belongs to.
pub type UndoStep =
  | with_syllable  // the open syllable's, so that its letters are undone together
  | by_itself
  | no_step

// With `closes_first`, any open syllable is closed before the command runs. That removes a blank
// one, so even a move may change the words. The other kinds deal with it in their own ways.
pub table Kind | works_while_marking: Bool | closes_first: Bool | undo_step: UndoStep {
  typing       | false                     | false              | :with_syllable
  closing      | true                      | true               | :with_syllable
  word_edit    | false                     | false              | :by_itself
  verse_edit   | false                     | true               | :by_itself
  moving       | true                      | true               | :by_itself
  marking      | true                      | true               | :by_itself
  history      | false                     | false              | :no_step
}

// This has no `else`, so that a new command has to be given a kind.
pub table kind_of(command: Command) -> Kind {
  :type_char(_) or :backspace or :retype        => :typing
  :close                                        => :closing
  :paste(_) or :delete or :join                 => :word_edit
  :toggle_pin or :add_verse or :remove_verse    => :verse_edit
  :left or :right or :step(_, _)                => :moving
  :verse_start or :verse_end or :next_loose_end => :moving
  :refrain                                      => :marking
  :undo or :redo                                => :history
}

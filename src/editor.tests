// The helpers come first, and then the tests by subject. Each subject has its examples, and then
// its tests with generated keys.
import ./fixtures { chosen, eight_notes, seven_notes, three_bars, two_verses, with_refrain }
import ./history { max_undo_steps }
import ./key_model { Cursor, Model, Refused }
import ./melody

// ## Pressing keys, and reading the result

table command_for(char: Char) -> Command {
  '←'  => :left
  '→'  => :right
  '⏎'  => :retype
  '⎋'  => :close
  '⌫'  => :backspace
  '⌦'  => :delete
  '⁀'  => :join
  '^'  => :toggle_pin
  '↑'  => :step(:up, 20)
  '↓'  => :step(:down, 20)
  '⇤'  => :verse_start
  '⇥'  => :verse_end
  '↹'  => :next_loose_end
  '⊕'  => :add_verse
  '⊖'  => :remove_verse
  '®'  => :refrain
  '↶'  => :undo
  '↷'  => :redo
  else => :type_char(char)
}

// The sung notes are 1.1, 1.2, 1.3, 2.1, 2.3 and 2.4. Each bar fills a line of 20 columns.
const six_notes = "C:4 D E | F r G A"

const one_too_many = "ya ḥa-bī-bi ya a-mān _"

// Each character is a key, except that text between « and » is one paste.
fn commands_for(keys: Str) -> List<Command> {
  (typed, rest) = keys.cut_text("«")
  commands = typed.char_list().map(command_for)
  (pasted, later) = (rest else return commands).cut_text("»")
  commands + [Command.paste(pasted)] + commands_for(later else panic("a paste has no end"))
}

fn Editor.press(edit self, keys: Str) {
  for command in commands_for(keys) { @apply(command) }
}

// Returns the editor after these keys. `words` is a words file, which needn't start with a heading.
fn after(keys: Str, words: Str = "", tune: Str = six_notes) -> Editor {
  has_heading = words.starts_with("[verse]") or words.starts_with("[refrain")
  file: Text = if has_heading { words } else { "[verse] {words}" }
  var editor = Editor.new(Song.new(melody.parse(tune), file))
  editor.press(keys)
  editor
}

// Returns the words file on one line, without a heading for the first verse if that comes first.
fn Editor.words(self) -> Text {
  @song.words_text().trim_prefix("[verse]").words().list().join(" ")
}

// Returns what's on each of the verse's notes.
fn Editor.notes(self) -> Text {
  List<Text>
    .filled_by(@verse().note_count, note => @verse().lyric_on(note)?.typed() else "[]")
    .join(" ")
}

// Returns the words file, without the signs that only say where a syllable ends.
fn Editor.sung(self) -> Text { @words().replace(" ", "").replace("-", "").replace("‿", "") }

// Returns the words, and whether the syllable at the cursor is blank for now.
fn Editor.seen(self) -> (Text, Bool) { (@words(), @typed_letters() == "") }

fn spellings(verse: Verse) -> List<Text> {
  verse.phrases.flat_map(phrase => phrase.lyrics.filter_map(each => each.syllable?.spelling))
}

// ## Generating keys

const all_keys = "ab -_/←→⏎⌫⌦⁀^↑↓⇤⇥↹⊕⊖↶↷"

// Letters and erasing come up more often than the other keys.
const model_keys = "abab c-_/_←→→⏎⌫⌫⌫⌦⁀⁀^^↑↓⇤⇥↹⊕⊖↶↷⎋[,؟✓{key_model.other_hyphens}"
const pasted_keys = "abc  -_/_[.…✓{key_model.other_hyphens}"

fn all_chosen(chars: Str, choices: [u8]) -> Text {
  choices.map(each => "{chosen(chars, each)}").join("")
}

type LetterCount = Int where 1 <= it <= 3

type Press = key(u8) | another_key(u8) | paste([u8; 5], size: u8)

fn Press.command(self) -> Command {
  match self {
    :key(choice) | :another_key(choice) => command_for(chosen(model_keys, choice))
    :paste(choices, size) => :paste(all_chosen(pasted_keys, choices.first_items(size % 6)))
  }
}

type Moves = List<u8> where it.size <= 4
type Gesture = press(Press) | refrain_key | marking(Moves)

fn Gesture.commands(self) -> List<Command> {
  match self {
    :press(press) => [press.command()]
    :refrain_key => [:refrain]
    :marking(moves) => commands_for("®{all_chosen("←←→→→↑↓⇤⇥↹", moves)}®")
  }
}

table Opening | keys: Str {
  empty       | ""
  pinned      | "a-bc_/d e f←←^⊕g↑"
  left_over   | "→→b__/c-d e f/⇤g h_/i j←←"
  long_hold   | "ab-___/_c←←←"
  in_refrain  | "a b c-d_e⇤⊕↑→→®→→®←←"
  touching    | "a b c d⇤®®→®→®⊕⇥"
}

// Returns the editor after these keys and pastes.
fn Opening.followed_by(self, presses: [Press]) -> Editor {
  var editor = after(@keys)
  for press in presses { editor.apply(press.command()) }
  editor
}

// Returns the same editor, but with no syllable open.
fn closed_after(opening: Opening, presses: [Press]) -> Editor {
  var editor = opening.followed_by(presses)
  editor.apply(:close)
  editor
}

// ## Running the plain model beside the editor

fn run_model(edit model: Model, command: Command) {
  is_move = command is :left | :right | :step(_, _) | :verse_start | :verse_end | :next_loose_end
  if model.marking_start is not none and not is_move and command is not :refrain | :close {
    fail Refused {}
  }

  match command {
    :type_char(char) => return model.type_char(char)
    :paste(text) => {
      for char in text.chars { model.type_char(char) }
      return
    }
    :retype => return model.enter()
    :backspace => return model.backspace()
    :delete => return model.delete()
    :join => return model.join()
    else => _ = model.close()
  }

  match command {
    :toggle_pin => model.toggle_pin()
    :left => model.left()
    :right => model.right()
    :verse_start => model.home()
    :verse_end => model.end()
    :next_loose_end => model.tab()
    :add_verse => model.add_verse()
    :remove_verse => model.remove_verse()
    :refrain => model.refrain_key()
    :close => model.marking_start = none
    else => {}
  }
}

fn Editor.model_cursor(self) -> Cursor {
  Cursor { verse: @cursor.verse, start: @phrase().start, offset: @cursor.spot.offset }
}

// The model doesn't say where up, down, undo and redo leave the cursor, or which of the earlier
// versions undo and redo bring back. Other tests do.
fn expect_as_modeled(commands: [Command]) {
  var editor = after(""), model = Model.new(), history: List<Model> = [Model.new()]
  for command in commands {
    was = editor
    editor.apply(command)
    if command is :undo | :redo {
      if not editor.notice.is_empty() { continue }
      model = history.first_where(each => each.text() == editor.words())?.as_undone()
        else panic("{editor.words()} was never typed")
    } else {
      var next = copy model
      run_model(edit next, command) catch Refused {
        expect not editor.notice.is_empty()
        expect editor == Editor { ..was, notice: editor.notice }
        continue
      }

      model = next
    }

    if command is :step(_, _) | :undo | :redo { model.cursor = editor.model_cursor() }
    expect editor.words() == model.text()
    expect editor.model_cursor() == model.cursor and editor.typed_letters() == model.letters
    expect Song.new(editor.song.melody.value, editor.song.words_text()).verses == editor.song.verses
    expect editor.marking_start == model.marking_start
    expect (editor.song.unfilled_count(), editor.song.leftover_count()) == model.counts()
    history.push(model)
  }
}

// ## Typing

test "hyphens, spaces, holds and breaths end a syllable" {
  expect after("ha-bi-bi  ya__/ lei").words() == "ha-bi-bi ya _ _ / lei"
  expect after(each("la-__ma", "la__-ma", "la - _ _ ma")).words() == "la- _ _ ma"
  expect after("ḥa' 3ein").words() == "ḥa' 3ein"
}

test "typing on a filled note shifts the later syllables, up to the pin" {
  expect after("→x ", "a b c [2.1] d e").words() == "a x b c [2.1] d e"
}

test "retyping keeps a syllable's holds, and Enter keeps its hyphen" {
  expect after("⏎⌫u⏎", "la-_ ma").words() == "lu- _ ma"
  expect after("⏎ ", "la-ma").words() == "la ma"
  expect after("⏎⌫⌫⏎", "la _ ma").words() == "ma"
}

test "a closing parenthesis is a letter, so after the holds it takes a note" {
  early = after("(a-mān)__", tune: seven_notes)
  expect early.notes() == "(a- mān) _ _ [] [] []" and early.song.unfilled_count() == 3

  late = after("(a-mān__)", tune: seven_notes)
  expect late.notes() == "(a- mān _ _ ) [] []" and late.song.unfilled_count() == 2
}

test "what can't be typed is refused with a notice" {
  editor = after(each("[", "\u{323}", "_", "-", "/", "⏎", "⌦"))
  expect editor.words() == "" and not editor.notice.is_empty()
}

test "wherever another hyphen is typed or pasted, it does just what the plain one does" (
  opening: Opening,
  presses: List<Press>,
) {
  var plain = opening.followed_by(presses)
  var other = copy plain
  (hyphen, is_pasted) = (each(key_model.other_hyphens.char_list()), each(false, true))
  plain.apply(if is_pasted { :paste("-a-b") } else { :type_char('-') })
  other.apply(if is_pasted { :paste("{hyphen}a{hyphen}b") } else { :type_char(hyphen) })
  expect other == plain
}

// ## Stops

test "a comma after a syllable's holds takes no note" {
  expect after("ya lei-li__, ya ʿein", tune: eight_notes).notes() == "ya lei- li, _ _ ya ʿein []"
}

test "a stop that's typed on a pinned note goes before the pin, and undo takes it back" {
  words = "ya lei _ _ [2.1] ya"
  expect after("→→→→!", words, eight_notes).words() == "ya lei! _ _ [2.1] ya"
  expect after("→→→→!↶", words, eight_notes).words() == words
  expect after("ya lei ?!↶").words() == "ya lei?"
}

test "a stop is refused in an empty verse, and after an unfilled note" {
  expect after(",").notice == Refusal.nothing_before.message and after(",").words() == ""
  expect after("→→,", "ya").notice == Refusal.nothing_before.message
}

test "a stop is refused while a retyped syllable is blank, and is a letter after that" {
  refused = after("→⏎⌫⌫,", "ya li", eight_notes)
  expect refused.notice == Refusal.not_a_letter.message and refused.words() == "ya li"
  expect after("→⏎⌫⌫,la,⏎", "ya li", eight_notes).notes() == "ya la, [] [] [] [] [] []"
  expect after("a.b").words() == "a.b"
}

test "wherever any stop is typed, every note keeps what it had, apart from that stop" (
  opening: Opening,
  presses: List<Press>,
) {
  var editor = opening.followed_by(presses)
  (was, stop) = (editor, each(key_model.stop_chars.char_list()))
  editor.apply(:type_char(stop))
  expect editor.notes().replace("{stop}", "") == was.notes().replace("{stop}", "")
  expect editor.song.leftover_count() == was.song.leftover_count() and editor.cursor == was.cursor
}

// ## Erasing

test "Backspace takes back one thing at a time" {
  typed = "ab-c_/"
  (count, expected) = each((1, "ab-c _"), (2, "ab-c"), (5, "ab"), (6, "a"), (8, ""), (9, ""))
  expect after("{typed}{"⌫".repeat(count)}").words() == expected
  expect after("ah\u{323}⌫").words() == "a"
}

test "a stray syllable that's erased at once leaves no trace, even inside a hold" {
  erase = each("⌫→", "⌦")
  expect after("→→x{erase}", "a _ _ _ b").words() == "a _ _ _ b"
  expect after("→→x{erase}", "a").words() == "a"
}

test "Backspace erases nothing across a pin" {
  editor = after("→→→⌫", "a b c [2.1] d")
  expect editor.words() == "a b c [2.1] d" and editor.nearest_note() == 2
}

test "removing either of a syllable's holds keeps the breath after them" {
  expect after("{each("→", "→→")}⌦", "a _ _ / b").words() == "a _ / b"
}

test "wherever a new syllable is erased, the song is at once as it was" (
  opening: Opening,
  presses: List<Press>,
  count: LetterCount,
) {
  before = closed_after(opening, presses)
  var editor = copy before
  for _ in 0..count { editor.apply(:type_char('x')) }
  if editor.notice == verse.Refusal.pinned.message { return }

  editor.press(each("⌫".repeat(count), "⌦"))
  expect editor.song == before.song and editor.cursor == before.cursor
}

// ## Pins

test "the pin key pins and unpins" {
  expect after("→^", "a b").words() == "a [1.2] b"
  expect after("→^", "[1.1] [1.2] a").words() == "[1.1] a"
  expect after("^^", "a b").words() == "a b"
  expect after("→→→→^", "a b c d [2.1] e").words() == "a b c d e"
  expect after("→→→^", "a b c d [2.1] e").notice == Refusal.leftover_unpinned.message
}

test "typing on into a pin makes leftovers" {
  editor = after("a b c d e", "[2.1] z")
  expect editor.words() == "a b c d e [2.1] z" and editor.nearest_note() == 2
}

test "typing after an unfilled note pins the syllable where it's typed" {
  editor = after("→→→x y", "a")
  expect editor.words() == "a [2.1] x y"
  expect after("→→_", "a").words() == "a"
}

test "typing after an unfilled note says that it has pinned this one" {
  editor = after("→→l", "ya", seven_notes)
  expect editor.notice == "This note is now pinned, since the one before it is unfilled."
  expect editor.words() == "ya [1.3] l"
}

test "a pinned syllable can be retyped, but isn't pushed along or erased" {
  expect after("→→→x", "a [2.1] d e").notice == verse.Refusal.pinned.message
  expect after("→→→x_ ⌦", "a [2.1] d e").words() == "a [2.1] d e"
  expect after("→→→⏎⌫x y ", "a [2.1] d e").words() == "a [2.1] x y e"
  expect after("→→→⏎⌫⌫→", "a [2.1] do e").words() == "a [2.1] do e"
}

test "a blank pinned syllable that can't be removed comes back, and the key still acts" {
  editor = after("→⏎⌫⌫⌫^", "ya [1.2] lēl a-mān", seven_notes)
  expect editor.notice.starts_with("That syllable is pinned.") and editor.words() == "ya lēl a-mān"
}

test "a breath can be put before a pinned note, and taken out again" {
  expect after("→→→/", "a b c [2.1] d").words() == "a b c / [2.1] d"
  expect after("→→→//", "a b c [2.1] d").words() == "a b c [2.1] d"
}

test "a hyphen can be put before a pinned note" {
  expect after("→→→-", "ya ḥa _ [2.1] bī").words() == "ya ḥa- _ [2.1] bī"
}

// ## Pasting

test "a paste is typed in one step, or not at all" {
  var editor = after("ya ")
  editor.apply(:paste("lei-li__\r\nya\u{a0}ʿein"))
  expect editor.words() == "ya lei-li _ _ ya ʿein"
  editor.apply(:undo)
  editor.apply(:paste("lei [2.1] li"))
  expect editor.words() == "ya" and editor.notice == Refusal.not_a_letter.message
}

test "a word processor's hyphens end a syllable" {
  editor = after("«ya lei\u{2010}li ya ʿei \u{2013} ni»", tune: eight_notes)
  expect editor.notes() == "ya lei- li ya ʿei- ni [] []"
}

test "a pasted // gives no breath, though it does in the words file" {
  expect after("«ya lēl // a-mān»", tune: seven_notes).words() == "ya lēl a-mān"
  expect after("", "ya lēl // a-mān", seven_notes).words() == "ya lēl / a-mān"
}

test "a paste that has the breath's sign is refused" {
  was = after("ya lei-li ya ʿei-ni", tune: eight_notes)
  var editor = copy was
  editor.apply(:paste("ya ✓ li"))
  expect editor == Editor { ..was, notice: Refusal.not_a_letter.message }
}

test "a paste that has an invisible character is refused whole" {
  editor = after("«ya \u{200f}lēl»", tune: seven_notes)
  expect editor.notice == "A syllable can't have that character there." and editor.words() == ""
}

test "a paste of 10,000 characters is taken, and one more is refused" {
  var editor = after("", tune: eight_notes)
  editor.apply(:paste("{"a ".repeat(5000)}a"))
  expect editor.notice.contains("10,000") and editor.words() == ""
  editor.apply(:paste("a ".repeat(5000)))
  expect editor.notice == "" and editor.song.leftover_count() == 4992
}

test "a paste is measured in code points, whatever they are" {
  (was, filler) = (after("ya lei"), each(" ", "\r\n", "\u{a0}", "\u{3000}"))
  longest = " h\u{323}𝄞{filler.repeat(9996 / filler.char_count())}"
  var editor = copy was
  editor.apply(:paste("{longest}{each("a", " ", "\u{323}", "[")}"))
  expect editor.notice.contains("10,000") and editor == Editor { ..was, notice: editor.notice }
  editor.apply(:paste(longest))
  expect editor.words() == "ya lei h\u{323}𝄞"
}

test "a stray syllable that's pasted inside a hold and erased leaves the hold whole" {
  expect after("→→«x»⌫⎋", "a _ _ _ b").words() == "a _ _ _ b"
}

test "after a paste, every key does what it would if the same text had been typed" (
  opening: Opening,
  presses: List<Press>,
  choices: List<u8>,
) {
  var pasted = closed_after(opening, presses)
  var typed = copy pasted
  text = all_chosen(pasted_keys, choices.first_items(5)) + "x"
  pasted.apply(:paste(text))
  if pasted.typed_letters() is none { return }  // It was refused.
  for char in text.chars { typed.apply(:type_char(char)) }

  // Undo takes back a whole paste, so it's meant to differ.
  key = each(model_keys.replace("↶", "").char_list())
  pasted.apply(command_for(key))
  typed.apply(command_for(key))
  expect pasted.song == typed.song and pasted.cursor == typed.cursor
  expect pasted.typed_letters() == typed.typed_letters()
}

// ## Joining

test "two words are joined with a tie, in one undo step" {
  was = after("→→→→", one_too_many, seven_notes)
  joined = after("→→→→⁀", one_too_many, seven_notes)
  expect was.song.leftover_count() == 1 and joined.song.is_all_placed()
  expect joined.notes() == "ya ḥa- bī- bi ya‿a- mān _" and joined.cursor == was.cursor
  expect after("→→→→⁀↶", one_too_many, seven_notes).song == was.song
  expect after("→→→→⁀↶↷", one_too_many, seven_notes).song == joined.song
}

test "a word's syllables are joined with nothing between them, and a third can follow" {
  once = after("→⁀", one_too_many, seven_notes)
  expect once.notes() == "ya ḥabī- bi ya a- mān _"

  twice = after("→⁀⁀", one_too_many, seven_notes)
  expect twice.notes() == "ya ḥabībi ya a- mān _ []" and twice.song.unfilled_count() == 1
  expect after("→⁀⁀↶", one_too_many, seven_notes).song == once.song
}

test "a joined syllable has the second one's holds and breaths, and other verses are unchanged" {
  editor = after("⁀", "ya lēl _ _ / ya [verse] fil lei-li", seven_notes)
  expect editor.words() == "ya‿lēl _ _ / ya [verse] fil lei-li"
  expect after("⁀", "ya lēl / _ ya").words() == "ya‿lēl / _ ya"
}

test "leftovers can be joined, to each other and to the last note's syllable" {
  (words, to_h) = ("a b c d e f g h i", "→".repeat(7))
  expect after("{to_h}⁀", words, seven_notes).words() == "a b c d e f g h‿i"

  placed = after("{to_h}⁀←⁀", words, seven_notes)
  expect placed.notes() == "a b c d e f g‿h‿i" and placed.song.is_all_placed()
}

test "a join leaves stops where they are, and its tie is an ordinary letter" {
  expect after("⁀", "li, ya", seven_notes).words() == "li,‿ya"
  expect after("⁀⏎⌫⌫⌫⏎", "li, ya", seven_notes).words() == "li,"
  expect after("⁀", "li,-ya!").words() == "li,ya!"
}

test "a join that's refused says why, and changes nothing" {
  held_and_breathed = "ya _ lēl / a-mān"
  (words, keys, reason) = each(
    (held_and_breathed, "", "a hold after it"),
    (held_and_breathed, "→", "no syllable"),
    (held_and_breathed, "→→", "a breath after it"),
    (held_and_breathed, "→→→→", "no next syllable"),
    (held_and_breathed, "→→→→→", "no syllable"),
    (held_and_breathed, "→x", "a hold after it"),
    ("a b c", "⏎⌫", "no letters"),
    ("a b c d e f g", "⇥", "no syllable"),
    ("a [1.2] b", "", "cross a pin"),
    ("a [1.4] b", "", "cross a pin"),
    ("a b [1.2] c", "→", "cross a pin"),
    ("a [1.2]", "", "no next syllable"),
    ("a b c", "→®®←", "edge of a refrain"),
    ("a b c", "→®®", "edge of a refrain"),
  )
  was = after(keys, words, seven_notes)
  editor = after("{keys}⁀", words, seven_notes)
  expect editor.notice.contains(reason) and editor == Editor { ..was, notice: editor.notice }
}

test "a syllable that's being typed is the first of the two, and is undone apart from the join" {
  joined = after("ya⁀", "a-mān", seven_notes)
  expect joined.words() == "ya‿a-mān" and joined.typed_letters() is none
  expect after("ya⁀↶", "a-mān", seven_notes).words() == "ya a-mān"
  expect after("ya⁀x↶", "a-mān", seven_notes).words() == "ya‿a-mān"
  expect after("⏎⌫u⁀", "a-mān").words() == "umān" and after("⏎⌫u⁀↶", "a-mān").words() == "u-mān"
}

test "a rest or the melody's breath doesn't prevent a join" {
  tune = "C:4 r D / E F"
  expect after("⁀", "a b c d", tune).notes() == "a‿b c d []"

  editor = after("⁀→⁀", "a b c d", tune)
  expect editor.notes() == "a‿b c‿d [] []" and editor.song.melody.value == melody.parse(tune)
}

test "a join keeps its pin, and moves nothing from the next one on" {
  expect after("⁀", "[1.1] a b c [2.1] d").notes() == "a‿b c [] d [] []"
  expect after("⁀", "[1.1] a b c [2.1] d").words() == "[1.1] a‿b c [2.1] d"
}

test "a join in a refrain is every verse's" {
  expect after("↓→→→→⁀", with_refrain, three_bars).words() == with_refrain.replace("a-mān", "amān")
  expect after("↓→→→→⁀⇤↑", with_refrain, three_bars).notes()
    == "ya lei- li ya amān _ [] ḥa- bī- bi _"
}

test "wherever a join is tried, it loses nothing, and one undo takes it back" (
  opening: Opening,
  presses: List<Press>,
) {
  var editor = after(opening.keys)
  for command in presses.map(each => each.command()) {
    editor.apply(command)
    var joined = copy editor
    joined.apply(:join)
    expect joined.sung() == editor.sung() and joined.cursor == editor.cursor
    expect (joined.song == editor.song) == not joined.notice.is_empty()
    if joined.song == editor.song { continue }

    joined.apply(:undo)
    expect joined.song == editor.song and joined.cursor == editor.cursor
  }
}

// ## Moving

test "the cursor can't go past either end of the verse" {
  expect after("←x").words() == "x"
  expect after("{"→".repeat(9)}x").words() == "[2.4] x"
  expect after("{"→".repeat(9)}x", "a b c d e f").words() == "a b c d e f x"
}

test "up and down go through the verses, and then to the next line" {
  (keys, verse, note) = each(("↑", 0, 0), ("→↓", 1, 1), ("↓↓", 0, 3), ("↓↓↑", 1, 0), ("↓↓↓↓", 1, 3))
  editor = after(keys, "[verse] [verse]")
  expect editor.cursor.verse == verse and editor.nearest_note() == note
}

test "up and down go from a refrain to another line, in the same verse" {
  words = "[refrain 2.1 2.3] a [verse] [verse]"
  (keys, verse, note) = each(
    ("↓→→→→↓", 1, 7),
    ("↓→→→→↑", 1, 0),
    ("→→→→↓", 0, 7),
    ("→→→→↑", 0, 0),
    ("↓→→→→→→→", 1, 7),
    ("↓↓↓", 0, 7),
    ("⇥↑↑", 1, 0),
  )
  editor = after(keys, words, three_bars)
  expect editor.cursor.verse == verse and editor.nearest_note() == note
}

test "Home and End go to each end of the verse's words" {
  expect after("⇥z⇤x", "a [2.1] b").words() == "x a [2.1] b z"
}

test "Tab visits each gap and each group of leftovers, and starts again" {
  words = "a [1.3] b c [2.1] d e f [verse] g h i j k"
  expect after("↹x", words).words() == "a x [1.3] b c [2.1] d e f [verse] g h i j k"
  expect after("↹↹⌦↹x↹x", words).words() == "a x [1.3] b [2.1] d e f [verse] g h i j k x"
  expect after("↹", "a b c d e f").notice == Refusal.no_loose_ends.message
}

// ## Verses

test "a new verse goes below this one, and has its own pins" {
  expect after("⊕x y", "a [1.2] b [verse] c").words() == "a [1.2] b [verse] x y [verse] c"
}

test "a new verse starts on its first note that isn't in a refrain" {
  (words, note) = each(
    ("[refrain 1.1 1.4] ya lei-li ya [verse] a-mān _", 4),
    ("[refrain 1.1 1.2] ya ya [refrain 1.3 1.4] lei-li [verse] a-mān _", 4),
    ("[refrain 2.1 2.3] a-mān _ [verse] ya lei-li ya", 0),
  )
  editor = after("⊕", words, seven_notes)
  expect editor.cursor == editor.song.place_of(1, note)
}

test "a new verse's words don't go into the refrain that opens the song" {
  words = "[refrain 1.1 1.4] ya lei-li ya [verse] a-mān _"
  var editor = after("⊕fil lēl_", words, seven_notes)
  expect editor.words() == "{words} [verse] fil lēl _" and editor.song.is_all_placed()
  editor.apply(:verse_start)
  expect editor.cursor.verse == 1 and editor.nearest_note() == 0
}

test "any verse but the only one can be removed" {
  expect after("↓⊖x ", "a [verse] b").words() == "x a"
  expect after("⊖", "a [verse] b").words() == "b"
  expect after("⊖", "a").words() == "a"
}

test "a refrain outlasts any verse, and a new verse has it" {
  removed = after("⊖", with_refrain, three_bars)
  expect removed.words() == "[refrain 2.1 2.3] a-mān _ [verse] fil lei-li _ [next]"
  expect removed.song.unfilled_count() == 4

  added = after("⊖⊕", with_refrain, three_bars)
  expect added.notes() == "[] [] [] [] a- mān _ [] [] [] []" and added.song.unfilled_count() == 12
}

// ## Making and dissolving refrains

test "a refrain is marked in either direction, and has the words of the cursor's verse" {
  editor = after(each("→→→→®→→®", "→→→→→→®←←®", "↓→→→→®↑→→®"), two_verses, three_bars)
  expect editor.words() == with_refrain and editor.song.unfilled_count() == 4
  expect editor.marking_start is none and editor.notice == "" and editor.refrain() is not none
}

test "refrains may be one note long, and may touch" {
  expect after("®®→®→®", "a b c d").words() == "[refrain 1.1 1.1] a [refrain 1.2 1.3] b c [verse] d"
}

test "while marking, only moving works, and Esc cancels" {
  marking = after("x y ↶→→→®→", two_verses, three_bars)
  var editor = copy marking
  editor.apply(each(:paste("a"), command_for(each("a -_/,⏎⌫⌦⁀^⊕⊖↶↷".char_list()))))
  expect editor == Editor { ..marking, notice: Refusal.marking.message }

  editor.apply(command_for(each("←→↓⇤⇥↹".char_list())))
  expect editor.marking_start == 4 and editor.cursor != marking.cursor
  editor.apply(:close)
  expect editor.marking_start is none and editor.song == marking.song
}

test "a refrain that's refused says why, ends the marking and changes no words" {
  (words, keys, reason) = each(
    (two_verses, "→→→→®→®", "verse 1 has a hold on 2.3"),
    (two_verses, "®⇥←®", "no notes of their own"),
    (two_verses, "®⇥®", "start and end on a note"),
    (two_verses, "⇥®", "start and end on a note"),
    ("[verse] a b [1.2] c", "®→®", "start and end on a note"),
    ("[verse] a b [1.2] c", "®→→®", "verse 1 has leftovers after 1.1"),
    (with_refrain, "®→→→→®", "overlap"),
    (with_refrain, "®⇥←®", "overlap"),
  )
  editor = after(keys, words, three_bars)
  expect editor.notice.contains(reason) and editor.marking_start is none
  expect editor.song == after("", words, three_bars).song and editor.history.past.is_empty()
}

test "another verse's words have to match the refrain's, and its later ones stay put" {
  refused = after("→→→→®→→®", "{two_verses} a-mīn", three_bars)
  expect refused.notice == "That can't be a refrain: verse 2 has other words on 2.2."
  expect refused.song == after("", "{two_verses} a-mīn", three_bars).song
  expect after("→→→→®→→®", "{two_verses} a-mān _ nūr", three_bars).words() == "{with_refrain} nūr"
}

test "a refrain is refused over letters that look alike but are encoded differently" {
  words = "m\u{101}n [verse] ma\u{304}n"
  editor = after("®®", words, seven_notes)
  expect editor.notice.contains("verse 2 has other words on 1.1") and editor.words() == words
}

test "dissolving gives every verse a pinned copy, and is one undo step, as making is" {
  (made, dissolved) = ("→→→→®→→®", "→→→→®→→®←®")
  expect after(dissolved, two_verses, three_bars).words()
    == "ya lei-li ya [2.1] a-mān _ [3.1] ḥa-bī-bi _ [verse] fil lei-li _ [2.1] a-mān _ [3.1]"
  expect after(dissolved, two_verses, three_bars).song.unfilled_count() == 4
  expect after("{dissolved}↶", two_verses, three_bars).song
    == after(made, two_verses, three_bars).song
  expect after("{dissolved}↶↶", two_verses, three_bars).song
    == after("", two_verses, three_bars).song
  expect after("{dissolved}↶↶↷↷", two_verses, three_bars).song
    == after(dissolved, two_verses, three_bars).song
}

test "a refrain can be dissolved from one of its leftovers" {
  editor = after("→®", "[refrain 1.1 1.1] a b [verse] c", three_bars)
  expect editor.words() == "[1.1] a b [1.2] c"
    and editor.verse().note_at(editor.cursor.spot) is none
}

// ## Editing in and around a refrain

test "words that are added to a refrain or a stretch shift only within it" {
  added = after("↓→→→→→ya ", with_refrain, three_bars)
  expect added.words() == with_refrain.replace("a-mān", "a-ya mān")
    and added.song.leftover_count() == 1
  expect added.notes() == "fil lei- li _ a- ya mān [] [] [] []"

  shifted = after("↓→→→→→ya ↶↑↑⇤ah ", with_refrain, three_bars)
  expect shifted.words() == with_refrain.replace("ya lei", "ah ya lei")
  expect shifted.notes() == "ah ya lei- li a- mān _ ḥa- bī- bi _"
}

test "a stretch's first note needs no pin, but marks and stops act there as on one" {
  to_bar_three = "→".repeat(7)
  expect after("{to_bar_three}_", with_refrain, three_bars).notice
    == verse.Refusal.nothing_to_hold.message
  expect after("{to_bar_three}_,⌦", with_refrain, three_bars).notes()
    == "ya lei- li ya a- mān, _ bī- bi _ []"
  expect after("{to_bar_three}-/", with_refrain, three_bars).words()
    == with_refrain.replace("mān _", "mān- _ /")
  expect after("{to_bar_three}⌫", with_refrain, three_bars).words() == with_refrain
  expect after("↓{to_bar_three}nūr", with_refrain, three_bars).words() == "{with_refrain} nūr"
}

test "a stop or a breath on a refrain's first note goes to the cursor's verse alone" {
  expect after("↓→→→→!/", with_refrain, three_bars).words()
    == with_refrain.replace("li _ [next]", "li! _ / [next]")
  expect after("↓→→→→⌫", with_refrain, three_bars).words() == with_refrain
}

test "unpinning a refrain's first note, or the one after it, moves no words" {
  words = "[refrain 2.1 2.3] [2.1] a [verse] b c d e f [next] [3.1] g"
  expect after("→→→→→^→→→^", words, three_bars).words()
    == "[refrain 2.1 2.3] a [verse] b c d e f [next] g"
}

// ## Undo and redo

test "undo takes back a syllable at a time, and redo brings it back" {
  expect after("ha-bi-bi↶").words() == "ha-bi-"
  expect after("ha-bi-bi↶↶↷x").words() == "ha-bi-x"
  expect after("ha-↶↶").notice == Refusal.nothing_to_undo.message
  expect after("ha-↶x↷").notice == Refusal.nothing_to_redo.message
}

test "two syllables that are retyped in a row are an undo step each" {
  (keys, words) =
    each(("", "yu la-li"), ("↶", "yu lei-li"), ("↶↶", "ya lei-li"), ("↶↶↷", "yu lei-li"))
  expect after("⏎⌫u⏎⏎⌫⌫a⏎{keys}", "ya lei-li", seven_notes).words() == words
}

test "undo brings back what was unpinned, retyped or removed" {
  words = "a b c d [2.1] e _ [verse] f"
  expect after("{each("→→→→^", "⏎⌫xyz ", "⏎⌫→", "⏎⌫", "⌦", "⊖", "→/")}↶", words).words() == words
}

test "undo brings back a syllable of one letter that's erased, and leaves earlier work alone" {
  expect after("↓⇥lei ↑⇤⏎⌫↶", "w b [verse] d").words() == "w b [verse] d lei"
  expect after("⏎⌫↶→", "w _ b").words() == "w _ b"
}

test "a wrong first letter that's erased makes no undo step of its own" {
  expect after("ya x⌫lei ↶↶").words() == ""
}

test "only the latest steps can be undone" {
  editor = after("{"a ".repeat(max_undo_steps + 2)}{"↶".repeat(max_undo_steps + 1)}")
  expect editor.words() == "a a" and editor.notice == Refusal.nothing_to_undo.message
}

test "a Backspace after a paste is undone and redone apart from it" {
  (pasted, erased) = ("ya ḥa-bī-bi ya a-mān", "ya ḥa-bī-bi ya a-mā")
  (keys, words) = each(("", erased), ("↶", pasted), ("↶↶", ""), ("↶↶↷", pasted), ("↶↶↷↷", erased))
  expect after("«{pasted}»⌫{keys}", tune: seven_notes).words() == words
}

test "a paste's last syllable stays open, and the letters that are added to it are one step" {
  pasted = "ya ḥa-bī-bi ya a-m"
  expect after("«{pasted}»ān", tune: seven_notes).notes() == "ya ḥa- bī- bi ya a- mān"
  expect after("«{pasted}»ān↶", tune: seven_notes).notes() == "ya ḥa- bī- bi ya a- m"
  expect after("«{pasted}»ān↶↶", tune: seven_notes).words() == ""
}

test "undoing everything gives the first words, and redoing it gives the last" (choices: List<u8>) {
  first = "a-b _ c [2.1] d e [verse] f"
  keys = all_chosen(all_keys, choices.first_items(max_undo_steps)).replace("↶", "")
  undos = "↶".repeat(max_undo_steps)
  expect after("{keys}{undos}", first).words() == first
  expect after("{keys}{undos}{"↷".repeat(max_undo_steps)}", first).words()
    == after(keys, first).words()
}

test "undo takes back any change that can be seen, and none from before its syllable was opened" (
  opening: Opening,
  presses: List<Press>,
) {
  var editor = after(opening.keys)
  editor.apply(:close)
  var since_closed = List<Text>()
  for command in presses.map(each => each.command()) + [:retype, :backspace] {
    was = editor
    if was.typed_letters() is none { since_closed.clear() }
    since_closed.push(was.words())
    editor.apply(command)
    if command is :undo | :redo or editor.seen() == was.seen() { continue }

    var undone = copy editor
    undone.apply(:undo)
    expect undone.notice.is_empty() and undone.typed_letters() is none
    expect since_closed.has(undone.words())
  }
}

// The first may only take back something that was typed and then erased.
test "every undo after the first changes the words" (opening: Opening, presses: List<Press>) {
  var editor = closed_after(opening, presses)
  editor.apply(:undo)
  while not editor.history.past.is_empty() {
    was = editor.words()
    editor.apply(:undo)
    expect editor.words() != was
  }
}

test "whatever comes before and after a paste, undo takes it back by itself" (
  opening: Opening,
  earlier: List<Press>,
  choices: List<u8>,
  later: List<Press>,
) {
  var editor = opening.followed_by(earlier)
  before = editor.song
  text = all_chosen(pasted_keys, choices.first_items(5))
  editor.apply(:paste("{text}{each("", "x", "xy")}"))
  pasted = editor.song
  if pasted == before { return }

  for command in later.first_items(max_undo_steps - 1).map(each => each.command()) {
    if command is not :undo | :redo { editor.apply(command) }
  }

  loop {
    was = editor.song
    editor.apply(:undo)
    expect editor.notice.is_empty()
    if was == pasted and editor.song == before { break }
  }
}

// ## All the keys together

test "whatever is pressed, no syllable goes astray, and the song can be saved" (choices: List<u8>) {
  var editor = after("", "a-b _ c [2.1] d e [verse] f")
  for choice in choices {
    (key, before) = (chosen(all_keys, choice), editor)
    editor.apply(command_for(key))

    expect Song.new(editor.song.melody.value, editor.song.words_text()).verses == editor.song.verses
    expect editor.verse().note_at(editor.cursor.spot) is not none
      or editor.cursor.spot.offset <= editor.phrase().lyrics.size
    if key is '⊕' | '⊖' | '↶' | '↷' { continue }

    for index, was in before.song.verses {
      now = editor.song.verses[index]
      if index != before.cursor.verse { expect now == was }

      // Only typing, joining and erasing change the syllables, and only the pin key takes a pin
      // away.
      is_erased = before.typed_letters() == ""
      if key is not 'a' | 'b' | '⌫' | '⌦' | '⁀' and not is_erased {
        expect spellings(now.value) == spellings(was.value)
      }

      for phrase in was.phrases {
        if not phrase.is_pinned or before.nearest_note() == phrase.start { continue }
        expect now.is_pin(now.spot_of(phrase.start))

        // Unpinning lets words flow back, which may fill an earlier pinned note that had none.
        if key == '^' and phrase.lyrics.is_empty() { continue }
        expect now.lyric_on(phrase.start)?.syllable?.spelling
          == was.lyric_on(phrase.start)?.syllable?.spelling
      }
    }
  }
}

test "every key and paste does to the words just what a plain model says" (
  opening: Opening,
  presses: List<Press>,
) {
  expect_as_modeled(commands_for(opening.keys) + presses.map(each => each.command()))
}

test "marking, making and dissolving refrains do just what the model says" (
  opening: Opening,
  gestures: List<Gesture>,
) {
  expect_as_modeled(commands_for(opening.keys) + gestures.flat_map(each => each.commands()))
}

test "marking any two notes in any verse, and then dissolving, does just what the model says" {
  opening = each(Opening.all).keys + each("", "⊕", "⊕a b_c-d_/", "⊕→→^→→^↑", "⊕→→b")
  for first in 0..8 {
    for count in 0..8 {
      keys = "{opening}⇤{"→".repeat(first)}®{"→".repeat(count)}®®"
      expect_as_modeled(commands_for(keys))
    }
  }
}

test "any three editing keys in a row do just what the model says" {
  keys = "a -_/,←→⏎⌫⌦⁀^".char_list()
  opening = each(Opening.all).keys
  for first in keys {
    for second in keys {
      for third in keys {
        expect_as_modeled(commands_for("{opening}{first}{second}{third}"))
      }
    }
  }
}

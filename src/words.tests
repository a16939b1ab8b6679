import ./fixtures { chosen, three_bars }
import ./key_model { Model, Refused }
import ./samples { Sample }

fn tune() -> Melody { melody.parse("r:4 C D | E r F | G A") }

fn long_tune() -> Melody { melody.parse(three_bars) }

fn saved_again(text: Str) -> Text { format(parse(text, tune()), tune()) }

test "verses, pins, holds, breaths and leftovers are saved as they were read" {
  text = "[verse]\nlam-ma _ ba- _ / da-\n[2.3] ya /\n[3.2]\n\n[verse]\n\n[verse]\n[1.2] 3a-la'\n"
  expect saved_again(text) == text
}

test "words that overflow a pin are left over before it" {
  verse = parse("[verse] a-b-c [2.1] d", tune())[0]
  expect verse.phrases[0].leftovers().map(each => each.typed()) == ["c"]
  expect verse.lyric_on(2)?.typed() == "d"
}

test "a hyphen may come before or after a syllable's holds" {
  expect saved_again("[verse] {each("la-__ma", "la__-ma", "la _ _ - ma", "la--__ma")}")
    == "[verse]\nla- _ _ ma\n"
}

test "an empty file has one empty verse" { expect saved_again("") == "[verse]\n" }

test "a mistake is reported with its line" {
  expect parse("C:4 D", tune()) fails Error { line_number: 1, word: "C:4", problem: :no_heading }

  (word, problem) = each(
    ("[chorus]", Problem.bad_pin),
    ("[-1.1]", :bad_pin),
    ("[2.2]", :no_such_note),
    ("[9.1]", :no_such_note),
    ("[2.1]", :pin_out_of_order),
    ("[1.3]", :pin_out_of_order),
    ("a]", :bad_spelling),
    ("_", :no_syllable),
    ("-a", :no_syllable),
    ("/", :no_syllable),
  )
  expect parse("[verse] a\n[2.1] {word}", tune()) fails Error(error)
    and error == Error { line_number: 2, word, problem }
  expect parse("[verse] a [1.2] b", tune()) fails Error { problem: :pin_out_of_order, .. }
}

type Note = Int where 0 <= it < 6
type Step = add(phrase: u8, letters: Text, has_hyphen: Bool, has_breath: Bool) | pin(Note)

// A step whose letters aren't a spelling adds a hold.
fn verse_after(steps: [Step]) -> Verse {
  var verse = Verse.of([], Frozen.of(Refrains.new(6)))
  for step in steps {
    match step {
      :pin(note) => verse.pin(note) catch :held_note {}
      :add(choice, letters, has_hyphen, has_breath_after) => {
        phrase = Int(choice) % verse.phrases.size
        sound = if Spelling.of(letters) is some(spelling) {
          Lyric.of(spelling, has_hyphen)
        } else {
          Lyric.hold()
        }

        spot = verse.Spot { phrase, offset: verse.phrases[phrase].lyrics.size }
        verse.insert(spot, Lyric { ..sound, has_breath_after }) catch :nothing_to_hold {}
      }
    }
  }

  verse
}

test "any verses read back as they were saved" (first: List<Step>, second: List<Step>) {
  verses: List<Frozen<Verse>> = [Frozen.of(verse_after(first)), Frozen.of(verse_after(second))]
  expect parse(format(verses, tune()), tune()) == verses
}

test "any text is either refused or can be saved" (text: Text) {
  verses = parse("[verse] {text}", tune()) catch _ { return }
  expect parse(format(verses, tune()), tune()) == verses
}

test "a byte order mark, CR LF and any kind of space may be in a file that's written by hand" {
  expect saved_again("\u{feff}[verse]\r\nya\u{a0}lei-\tli\u{3000}_\r\n") == "[verse]\nya lei-li _\n"
  expect parse("[verse]\r\n\r\nya\u{2028}]\r\n", tune()) fails Error {
    line_number: 3,
    word: "]",
    ..,
  }
}

const written_chars = "aaabbb    --__//✓{key_model.stop_chars}{key_model.other_hyphens}"

test "a phrase that's written by hand is read as if it were typed" (choices: List<u8>) {
  pin = each("", "x [2.1] ")
  var text = "[verse] {pin}", model = Model.new()
  for choice in choices {
    char = chosen(written_chars, choice)
    if char == '/' and model.text().ends_with("/") { continue }  // The key would take it out again.
    model.type_char(char) catch Refused {
      expect parse("{text}{char}", tune()) fails Error { line_number: 1, .. }
      continue
    }

    text.push_char(char)
    expect saved_again(text).words().list().join(" ") == "[verse] {pin}{model.text()}".trim()
  }
}

test "refrains are saved ahead of the verses, with their pins and leftovers" {
  text = """
    [refrain 1.1 1.1]
    [refrain 1.2 1.3]
    [1.2] ya- / _ lēl
    [refrain 2.3 3.1]
    a-
    [3.1] mān

    [verse]
    a b c d
    [next]
    [3.2] e

    [verse]
    [2.1]
    [next]
    """
  expect format(parse(text, long_tune()), long_tune()) == "{text}\n"
}

test "a pin goes to its own stretch, and [next] goes on from there" {
  text = "[refrain\t 1.2\u{a0} 1.2 ] [refrain 2.1 2.1] [refrain 3.1 3.1] [verse] [2.3] a [next] b"
  expect format(parse(text, long_tune()), long_tune())
    .ends_with("\n[verse]\n[next]\n[next]\n[2.3] a\n[next]\nb\n")
}

test "a file with only refrains has one verse" {
  expect format(parse("[refrain 1.1 2.3] a", long_tune()), long_tune())
    == "[refrain 1.1 2.3]\na\n\n[verse]\n"
}

test "a mistake about a refrain is reported with its line" {
  (before, word, problem) = each(
    ("", "[refrain 2.1 2.4]", Problem.end_not_sung),
    ("", "[refrain 2.4 3.1]", :end_not_sung),
    ("", "[refrain 2.1 4.1]", :end_not_sung),
    ("", "[refrain 2.3 2.1]", :backwards),
    ("", "[refrain 2.2 2.1]", :backwards),
    ("", "[refrain 1.1 3.4]", :no_own_notes),
    ("", "[refrain]", :bad_refrain),
    ("", "[refrain 2.1]", :bad_refrain),
    ("", "[refrain 2.1 2.3", :bad_refrain),
    ("", "[refrain 2.1 2.2 2.3]", :bad_refrain),
    ("", "[next]", :no_heading),
    ("[refrain 1.1 2.3]", "[refrain 3.1 3.4]", :no_own_notes),
    ("[refrain 1.1 2.1]", "[refrain 2.1 2.3]", :refrain_too_early),
    ("[refrain 2.1 2.3]", "[refrain 1.1 1.2]", :refrain_too_early),
    ("[refrain 2.1 2.3] a", "[3.1]", :pin_outside),
    ("[refrain 1.1 1.2] [refrain 2.1 2.3]", "[1.2]", :pin_outside),
    ("[refrain 2.1 2.3] a", "[2.1]", :pin_out_of_order),
    ("[refrain 2.1 2.3] a", "[next]", :no_next_stretch),
    ("[refrain 1.1 1.2] a [refrain 2.1 2.3]", "_", :no_syllable),
    ("[refrain 2.1 2.3] [verse] a", "[2.2]", :pin_in_refrain),
    ("[refrain 2.1 2.3] [verse] a [next] b", "[next]", :no_next_stretch),
    ("[refrain 2.1 2.3] [verse] [3.2]", "[next]", :no_next_stretch),
    ("[refrain 2.1 2.3] [verse] [next]", "[1.2]", :pin_out_of_order),
    ("[refrain 2.1 2.3] [verse] [next] a", "[3.1]", :pin_out_of_order),
    ("[refrain 2.1 2.3] a [verse] b [next]", ",", :no_syllable),
    ("[verse] a", "[next]", :no_next_stretch),
    ("[verse] a", "[refrain 2.1 2.3]", :refrain_too_late),
  )
  expect parse("{before}\n{word}\n[verse]", long_tune()) fails Error(error)
    and error == Error { line_number: 2, word, problem }
}

test "any song with refrains reads back as it was saved" (sample: Sample) {
  model = Sample { ..sample, has_refrains: true }.model()
  music = melody.parse(model.tune)
  verses = parse(model.words, music)
  expect parse(format(verses, music), music) == verses
}

const file_words: [Str] = [
  "[refrain 1.1 1.2]", "[refrain 1.3 2.1]", "[refrain 2.3 3.4]", "[refrain 2.2 2.2]", "[refrain",
  "[verse]", "[next]", "[1.1]", "[1.2]", "[1.3]", "[2.1]", "[2.2]", "[2.3]", "[3.4]", "a", "b-",
  "_", "/", "\n",
]

test "any mix of headings, pins and words is either refused or can be saved" (choices: List<u8>) {
  var text = ""
  for choice in choices {
    longer = "{text} {file_words[choice % file_words.size]}"
    verses = parse(longer, long_tune()) catch _ { continue }
    expect parse(format(verses, long_tune()), long_tune()) == verses
    text = longer
  }
}

// Writes a melody back with every length, breath and bar line spelled out.
fn spelled_out(text: Str) -> Text {
  parse(text).notes
    .map(note => {
      breath = if note.has_breath_after { " /" } else { "" }
      bar_line = if note.ends_bar { " |" } else { "" }
      "{note.pitch else "r"}:{note.length}{breath}{bar_line}"
    })
    .join(" ")
}

test "a note with no length is as long as the one before" {
  expect spelled_out("G4:8 A4 Bb4:16. C5\nD5:8t") == "G4:8 A4:8 Bb4:16. C5:16. D5:8t |"
}

test "notes have letters or solfege names, and may be quarter tones" {
  pitch = each("Ed4", "F+4", "F#", "Bb3", "Sol4", "Sid3", "Do", "Dd4")
  expect spelled_out("{pitch}:4") == "{pitch}:4 |"
}

test "the title is read, and comments, blank lines and a byte order mark are skipped" {
  melody = parse("\u{feff}# Nahawand\r\n\r\ntitle:  Lamma Bada \r\nG4:4\r\n")
  expect melody.title == "Lamma Bada" and melody.notes.size == 1
}

test "in free time, bar lines are where they're written" {
  expect spelled_out("| C:1 D E|F || G |") == "C:1 D:1 E:1 | F:1 | G:1 |"
}

test "a time ends each bar when it's full, and a written bar line ends one early" {
  expect spelled_out("time: 2/4\nC:8 | D:4. E:8 | F:8t G A B:4 C:2")
    == "C:8 | D:4. E:8 | F:8t G:8t A:8t B:4 | C:2 |"
}

test "a short bar may begin at a bar line, a time or the start, and the last needs no bar line" {
  expect spelled_out("time: 3/4\nC:4 D E | F | G A B |") == "C:4 D:4 E:4 | F:4 | G:4 A:4 B:4 |"
  expect spelled_out("time: 3/4\nC:4 | D E F G A B |") == "C:4 | D:4 E:4 F:4 | G:4 A:4 B:4 |"
  expect spelled_out("time: 3/4\nC:4 D E F") == "C:4 D:4 E:4 | F:4 |"
  expect spelled_out("time: 1/4\nC:4\ntime: 3/4\nD | E") == "C:4 | D:4 | E:4 |"
}

test "a miscount is refused at the bar line or the time that closes it" {
  expect parse("time: 3/4\nC:4 D E F | G A B |") fails :short_bar(2, 2)
  expect parse("time: 3/4\n| C:4 D E F\ntime: 2/4\n| G A |") fails :short_bar(3, 2)
  expect parse("time: 3/4\n| C:4 D E F\ntime: 2/4\nG A |") fails :short_bar(3, 2)
}

test "a time may close a short bar only where a bar line may" {
  (bar_line, time) = (each("|", ""), each("3/4", "free"))
  miscounted = "time: 4/4\n{bar_line} C:4 D E F G\ntime: {time}"
  expect parse("{miscounted}{each("\nA B C {bar_line}", "")}") fails :short_bar(3, 2)
  expect spelled_out("time: 4/4\n| C:4 D E F | G\ntime: {time}\nA B C |")
    == "C:4 D:4 E:4 F:4 | G:4 | A:4 B:4 C:4 |"
  expect spelled_out("time: 4/4\nC:4 D E F G") == "C:4 D:4 E:4 F:4 | G:4 |"
}

test "the time can change" {
  expect spelled_out("time: 1/4\nC:4 D\ntime: 3/8\nE:8 F G | A\ntime: free\nB:1 C")
    == "C:4 | D:4 | E:8 F:8 G:8 | A:8 | B:1 C:1 |"
}

test "there's a breath at each mark, and before each rest" {
  expect spelled_out("r:4 C D | / E r F") == "r:4 C:4 D:4 / | E:4 / r:4 F:4 |"
}

test "positions count rests, and only a sung note can be found by one" {
  melody = parse("r:4 C | D r E")
  expect melody.sung == [1, 2, 4]
  expect [0, 1, 2].map(note => "{melody.position_of(note)}") == ["1.2", "2.1", "2.3"]
  expect melody.sung_note_at(Position { bar: 2, number: 3 }) == 2

  (bar, number) = each((1, 1), (1, 3), (2, 2), (3, 1), (0, 0))
  expect melody.sung_note_at(Position { bar, number }) is none
}

test "a mistake is reported with its line" {
  expect parse("C:4\nH4") fails :bad_word(2, "H4", :bad_pitch)
  expect parse("C44:4") fails :bad_word(1, "C44:4", :bad_pitch)
  expect parse("C:3") fails :bad_word(1, "C:3", :bad_length)
  expect parse("C:") fails :bad_word(1, "C:", :bad_length)
  expect parse("C") fails :bad_word(1, "C", :no_length)
  expect parse("/ C:4") fails :bad_word(1, "/", :early_breath)
  expect parse("time: 3/4\nC:2 D") fails :bad_word(2, "D", :crosses_bar_line)
  expect parse("time: {each("0/4", "4", "4/5", "9223372036854775807/4")}") fails :bad_word(
    1,
    _,
    :bad_time,
  )
  expect parse(each("", "r:4 r")) fails :nothing_to_sing
}

test "any text is either refused or has a last bar line" (text: Text) {
  melody = parse("C:4 {text}") catch _ { return }
  expect melody.notes.last()?.ends_bar == true
}

test "each length is half of the one before" {
  expect spelled_out("time: 2/2\nC:2 C:4 C:8 C:16 C:32 C:64 C D:1")
    == "C:2 C:4 C:8 C:16 C:32 C:64 C:64 | D:1 |"
}

test "a dot adds half of a length, and three of a triplet make two" {
  (length, half) = each(("1", "2"), ("2", "4"), ("4", "8"), ("8", "16"), ("16", "32"), ("32", "64"))
  expect spelled_out("time: 2/{length}\nC:{length}. D:{half} E:{length}t F G A:{length}")
    == "C:{length}. D:{half} | E:{length}t F:{length}t G:{length}t | A:{length} |"
}

const one_beat: [Str] = ["C:4", "r:4", "D:8 E", "F:8t G A /", "B:8.\nC:16"]

type BeatsInBar = Int where 0 <= it <= 4  // This is 0 for free time.
type BeatCount = Int where 0 <= it <= 9

// What's written from one bar line or time up to the next.
data Span { beats: BeatCount, first_choice: u8, next_time: BeatsInBar? }

fn time_line(beats: BeatsInBar) -> Text {
  if beats == 0 { "\ntime: free\n" } else { "\ntime: {beats}/4\n" }
}

test "a bar line or a time is refused just where the beats before it make full bars and a short one" (
  first_time: BeatsInBar,
  spans: List<Span>,
) {
  var text = "C:4{time_line(first_time)}", time = first_time, bars = 1
  for span in spans {
    for at in 0..span.beats {
      text.add(" {one_beat[(span.first_choice + at) % one_beat.size]}")
    }

    if span.beats > 0 {
      bars += if time == 0 { 1 } else { span.beats.ceil_div(time) }
    }

    closer: Text = if span.next_time is some(next) { time_line(next) } else { " |" }
    if time > 0 and span.beats > time and span.beats % time > 0 {
      refusal = "{parse("{text}{closer}\nC").notes.size} notes" catch error { "{error}" }
      expect refusal.starts_with("line {"{text}{closer}".lines().size}: bar {bars} is short")
      break
    }

    text.add(closer)
    time = span.next_time else time
  }

  expect parse(text).notes.last()?.position.bar == bars
}

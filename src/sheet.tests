import ./fixtures { three_bars, with_refrain }

fn laid_out(tune: Str, words: Str, page_width: Size = 80) -> Text {
  sheet = Sheet.new(Song.new(melody.parse(tune), words), page_width)
  sheet.lines.flat_map(line => sheet.rows_of(line)).map(row => row.plain_text()).join("\n")
}

test "a rest takes no syllable, and a hold carries on after one" {
  song = Song.new(melody.parse("r:4 C r D E"), "[verse] la _")
  [:rest, :lyric(first), :rest, :lyric(second), :unfilled] =
    line_up(song.melody.notes, song.verses[0].value) else panic("they're lined up wrongly")
  expect first.typed() == "la" and second.is_hold()
}

test "verses are stacked under the notes, with holds, breaths and unfilled notes" {
  words = "[verse] ya lam-ma_ [verse] ḥa-bī / bi"
  expect laid_out("D4:8 G4:4 A4:8 | Bb4:4 r C5:2", words) == """
       1               2
       │ D4  G4     A4 │ Bb4 ✓ r C5 │
       │ 8   4      8  │ 4     4 2  │
    1. │ ya  lam-   ma_│____     [] │
    2. │ ḥa- bī   ✓ bi │ []      [] │
    """
}

test "one syllable stretches over a dozen notes, and across lines" {
  tune = "time: 3/8\nC:16 D E F G A B A G F E D C:4."
  expect laid_out(tune, "[verse] ya___________ leil", 31) == """
       1
       │ C  D  E  F  G  A  │
       │ 16 16 16 16 16 16 │
    1. │ ya________________│
       2                   3
       │ B  A  G  F  E  D  │ C    │
       │ 16 16 16 16 16 16 │ 4.   │
    1. │__________________ │ leil │
    """
}

test "a bar that's too wide goes on to the next line without a bar line" {
  expect laid_out("C:4 D E F", "[verse] one two three four", 17) == """
       1
       │ C   D
       │ 4   4
    1. │ one two
       1
         E     F    │
         4     4    │
    1.   three four │
    """
}

test "the last note before a pin says how many lyrics are left over" {
  expect laid_out("C:4 D E", "[verse] a_ b c [1.3] d e") == """
       1
       │ C D     E     │
       │ 4 4     4     │
    1. │ a__[+2] d[+1] │
    """
}

test "a bar's number doesn't stick out of the page" {
  bar_count = 100_000
  song = Song.new(melody.parse("C:4 | ".repeat(bar_count)), "[verse] {"a ".repeat(bar_count)}")
  sheet = Sheet.new(song, 24)
  expect sheet.rows_of(sheet.lines[sheet.lines.size - 1])[0].plain_text() == "   99996   99998"
}

test "a refrain's words go once, in a row above the verses'" {
  expect laid_out(three_bars, with_refrain) == """
       1                2              3
       │ C   D    E  F  │ G  A   B ✓ r │ C   D   E  F  │
       │ 4   4    4  4  │ 4  4   4   4 │ 4   4   4  4  │
    R. │                │ a- mān__     │               │
    1. │ ya  lei- li ya │              │ ḥa- bī- bi___ │
    2. │ fil lei- li___ │              │ []  []  [] [] │
    """
}

test "a line has the refrain's row or the verses' only if they have a note on it" {
  expect laid_out(three_bars, with_refrain, 26) == """
       1
       │ C   D    E  F  │
       │ 4   4    4  4  │
    1. │ ya  lei- li ya │
    2. │ fil lei- li___ │
       2
       │ G  A   B ✓ r │
       │ 4  4   4   4 │
    R. │ a- mān__     │
       3
       │ C   D   E  F  │
       │ 4   4   4  4  │
    1. │ ḥa- bī- bi___ │
    2. │ []  []  [] [] │
    """
}

import ./melody

test "every leftover is listed, wrapped to the page" {
  song = Song.new(melody.parse("C:4 D | E"), "[verse] a b ha-bi-bi _ / [2.1] c [verse] d e f g")
  expect rows(song, 38).map(row => row.plain_text()) == [
    "Left over in verse 1 after 1.2: ha-",
    "    bi- bi _ ✓",
    "Left over in verse 2 after 2.1: g",
  ]
}

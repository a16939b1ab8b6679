test "a spelling may have any letters that can be seen" {
  expect Spelling.of(each("ḥa", "h\u{323}a", "3ein", "ma'", "ʿī,")) is not none
  expect Spelling.of(each("", "a b", "a-", "_", "a/", "[]", "\u{323}", "a\x1b", "a\u{a0}")) is none
  expect Spelling.of(each(",", "...", "؟a", "a✓", "a\u{2010}b")) is none
}

test "any two spellings can be joined, with a tie unless they're in one word" {
  spellings = ["ya", "li,", "\u{323}a", "夜", "❤", "\u{fe0f}1", "🇪", "\u{1100}", "‿"]
  first = Spelling.of(each(spellings)) else panic("bad spelling")
  second = Spelling.of(each(spellings)) else panic("bad spelling")
  (has_hyphen, between) = each((true, ""), (false, "\u{203f}"))
  next = Syllable { spelling: second, has_hyphen: each(false, true) }
  joined = Syllable { spelling: first, has_hyphen }.joined_to(next)
  expect joined.spelling == "{first}{between}{second}" and joined.has_hyphen == next.has_hyphen
}

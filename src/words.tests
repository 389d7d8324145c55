fn keys(card: Str) -> Text { find(card.char_list()).map(word => word.key).join("|") }

expect keys("Either/or : [O'Brien],©1987?") == "either|or|o'brien|1987"
expect keys("(“E\u{301}d.”)") == "éd|"
expect keys(" .— ") == ""

expect find("“Emma” by 2nd 源氏".char_list()).map(word => word.shape)
  == [:capitalized, :lowercase, :number, :other]

expect find("J. Co. ed. Austen. 5.".char_list()).map(word => word.is_abbreviation())
  == [true, true, true, false, false]

test "the words hold every character that isn't punctuation" (card: Text) {
  chars = card.char_list()
  expect find(chars).flat_map(word => copy chars[word.start..word.end])
    == chars.filter(char => not is_punctuation(char))
}

import ./samples { Joint, Phrase, card_text }

// The fields are parted by "|".
fn difference(card: Str, typed: Str) -> Difference? {
  typed_fields = typed.split('|').map(text => Field { slot: :note, chars: text.char_list() })
  first_difference(card.char_list(), typed_fields)
}

test "punctuation can be dropped, added or changed" {
  typed = each("Either|or|New York", "Either/or.|; New-York,|--", "[Either or|New York]")
  expect difference("Either/or. -- New York", typed) is none
  expect difference("-----", ".") is none
}

test "the first word that's wrong or missing is named" {
  card = "Emma. -- New York : Dent"
  expect difference(card, "Emma|York|Dent") == :changed("New", "York")
  expect difference(card, "Emma|Dent|New York") == :changed("New", "Dent")
  expect difference(card, "emma|New York") == :changed("Emma", "emma")
  expect difference(card, "Emma|New") == :missing("York")
  expect difference(card, "Emma|New York|Dent|1906 ed.") == :extra("1906")
}

test "a word can't be cut in two, or joined to the next" {
  expect difference("Emma", "Em|ma") == :changed("Emma", "Em")
  expect difference("New York", "NewYork") == :changed("New", "NewYork")
  expect difference("Emma：a novel", "Emma|a novel") == :changed("Emma：a", "Emma")
  expect difference("(Classics)", "Classics") == :changed("(Classics)", "Classics")
}

test "each field needs its own brackets, as many as the card has" {
  card = "Emma. -- [London : Dent], 1906"
  expect difference(card, "Emma|[London]|[Dent]|1906") is none
  expect difference(card, "Emma|[London|Dent]|1906") == :moved("London")
  expect difference(card, "Emma|[London]|[[Dent]]|1906") == :moved("Dent")
  expect difference(card, "[Emma]|[Paris]|[Dent]|1906") == :moved("Emma")
  expect difference("[a [b] c]", "[a]|[b]|[c]") == :moved("b")
  expect difference("[a [b] c]", "[a]|[[b]]|[c]") is none
}

test "a drawn card's own text passes, and fails with any one word retyped" (
  first: Phrase,
  rest: List<(Joint, Phrase)>,
) {
  card = card_text(first, rest)
  expect difference(card, card) is none
  chars = card.char_list()
  for word in words.find(chars) {
    (before, after) = (text_of(chars[..word.start]), text_of(chars[word.end..]))
    spelling = text_of(chars[word.start..word.end])
    expect difference(card, "{before}{spelling}s{after}") == :changed(spelling, "{spelling}s")
    expect difference(card, "{before}[{spelling}]{after}") == :moved(spelling)
    expect difference(card, "{before}{after}") is not none
  }
}

import ./samples { Joint, Phrase, card_text, words_and_guesses }

// Cuts at the marks that are picked. Those past the end of `picks` are all cut.
fn pieces(text: Str, picks: [Bool] = []) -> List<Text> {
  card = Card(text)
  choices = List.filled_by(card.marks.size, at => {
    if picks.get(at) == false { Choice.keep } else { Choice.cut(:note) }
  })

  cut(card, :title, choices).map(field => field.text())
}

expect pieces("Either/or / Kierkegaard.", [false]) == ["Either/or", "Kierkegaard"]
expect pieces("[London] : Penguin, [1987?]") == ["[London]", "Penguin", "[1987?]"]
expect pieces("[S.l. : s.n.], 1923", [false, true, false]) == ["[S.l.]", "[s.n.]", "1923"]
expect pieces("[London : Penguin, 1987]") == ["[London]", "[Penguin]", "[1987]"]
expect pieces("[London :] Penguin [, 1987]") == ["[London]", "Penguin", "[1987]"]
expect pieces("[London : Penguin") == ["[London", "Penguin"]

fn expect_words_and_guesses_kept(text: Str, picks: [Bool]) {
  expect pieces(text, picks).flat_map(piece => words_and_guesses(piece)) == words_and_guesses(text)
}

test "wherever a card is cut, its words stay whole, and guesses stay guesses" (
  first: Phrase,
  rest: List<(Joint, Phrase)>,
  picks: List<Bool>,
) {
  expect_words_and_guesses_kept(card_text(first, rest), picks)
}

test "the same holds for every short jumble of brackets and marks" {
  alphabet = ["a", " ", ":", ".", "-", "[", "]"]
  for number in 0..alphabet.size.pow(5) {
    jumble = [1, 7, 49, 343, 2401].map(unit => alphabet[number / unit % 7]).join("")
    for text in [jumble, "[b{jumble}c]", "b{jumble}c"] { expect_words_and_guesses_kept(text, []) }
  }
}

import ./samples { Joint, Phrase, card_text, jumbles, words_and_guesses }

// Cuts at the marks that are picked. Those past the end of `picks` are all cut.
fn pieces(text: Str, picks: [Bool] = []) -> List<Text> {
  card = Card(text)
  choices = List.filled_by(card.marks.size, at => {
    if picks.get(at) == false { Choice.keep } else { Choice.cut(:note) }
  })

  cut(card, :title, choices).map(field => field.text())
}

expect pieces("Either/or / Kierkegaard.", [false]) == ["Either/or", "Kierkegaard"]
expect pieces("[London] : Penguin, [1987?]") == ["[London]", "Penguin", "[1987?]"]
expect pieces("[S.l. : s.n.], 1923", [false, true, false]) == ["[S.l.]", "[s.n.]", "1923"]
expect pieces("[London : Penguin, 1987]") == ["[London]", "[Penguin]", "[1987]"]
expect pieces("[London :] Penguin [, 1987]") == ["[London]", "Penguin", "[1987]"]
expect pieces("[London : Penguin") == ["[London", "Penguin"]

// The brackets that have no partner.
fn strays(text: Str) -> List<Char> {
  var found = List<Char>()
  for char in text.chars {
    if char == ']' and found.last() == '[' {
      _ = found.pop()
    } else if char is '[' | ']' {
      found.push(char)
    }
  }

  found
}

fn expect_words_and_guesses_kept(text: Str, picks: [Bool]) {
  found = pieces(text, picks)
  expect found.flat_map(piece => words_and_guesses(piece)) == words_and_guesses(text)
  expect found.flat_map(piece => strays(piece)) == strays(text)

  // The marks inside a field stay as they were typed, and brackets are added only at its ends.
  for piece in found {
    expect text.contains(piece.trim_start_chars("[").trim_end_chars("]"))
  }
}

test "wherever a card is cut, its words stay whole, and guesses stay guesses" (
  first: Phrase,
  rest: List<(Joint, Phrase)>,
  picks: List<Bool>,
) {
  expect_words_and_guesses_kept(card_text(first, rest), picks)
}

test "words and guesses are kept when any short jumble of brackets and marks is cut" {
  for jumble in jumbles(["a", " ", ":", ".", "-", "[", "]"], 5) {
    for text in [jumble, "[b{jumble}c]", "b{jumble}c"] { expect_words_and_guesses_kept(text, []) }
  }
}

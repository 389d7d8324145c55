// Two cards that have no blank line between them.
import ./outcomes { doubts }
import ./reading { tidy_cards }

test "two cards with no blank line between them are doubtful" {
  first = tidy_cards[each(0..tidy_cards.size)].0
  second = tidy_cards[each(0..tidy_cards.size)].0
  expect not doubts("{first} {second}").is_empty()
}

test "two joined cards are doubtful even if the second would pass for a series and notes" {
  first = "Things fall apart / Chinua Achebe. -- London : Heinemann, 1962. -- (African writers)."
  second = "The Americans / Robert Frank. -- Millerton : Aperture, 1978."
  expect not doubts("{first} {second}").is_empty()
}

test "a note about an earlier printing isn't taken for a second card" {
  note = each(
    "Originally published: London : Murray, 1815",
    "Reprint. Previously published: Bath : Acme, 1900",
  )
  expect doubts("Emma : letters, 1815 / Jane Austen. -- London : Dent, 1906. -- {note}") == []
}

// Cuts a card into labeled fields, at the marks that were chosen.
import ./cards { Card }
import ./meaning { bracketing, brackets_pair_up, open_brackets, words_in }
import ./order { Slot }
import ./scoring { Choice }
import ./words

pub data Field { slot: Slot, chars: List<Char> }

pub fn Field.text(self) -> Text { words.text_of(@chars) }

// The characters from start to end. If a guess runs past either end, it's closed or opened again
// there, so that the guessed words keep their brackets.
fn excerpt(card: Card, start: Size, end: Size) -> List<Char> {
  require start <= end <= card.chars.size
  claim words_in(result) == words_in(card.chars[start..end])
  claim bracketing(result, 0) == bracketing(card.chars[start..end], card.guess_depths[start])
  claim if brackets_pair_up(card.chars) { open_brackets(result) == 0 }

  opening = List<Char>.filled(card.guess_depths[start], '[')
  closing = List<Char>.filled(card.guess_depths[end], ']')
  proof meaning.words_of_punctuation(closing)
  proof meaning.words_of_join(opening, card.chars[start..end])
  proof meaning.words_of_join(opening + card.chars[start..end], closing)
  prove open_brackets(opening) == opening.size and open_brackets(closing) == -closing.size
  proof meaning.bracketing_of_punctuation(opening, 0)
  proof meaning.bracketing_of_join(opening + card.chars[start..end], closing, 0)
  opening + card.chars[start..end] + closing
}

pub spec fn words_in_all(fields: [Field]) -> [List<Char>] {
  fields.flat_map(field => words_in(field.chars))
}

// Whether each field closes its own brackets, and has each word inside as many as the card had.
pub spec fn keep_guesses(fields: [Field], chars: [Char]) -> Bool {
  fields.flat_map(field => bracketing(field.chars, 0)) == bracketing(chars, 0)
    and every field in fields { open_brackets(field.chars) == 0 }
}

pub fn cut(card: Card, first: Slot, choices: [Choice]) -> List<Field> {
  require choices.size == card.marks.size

  // Whatever is chosen, every word of the card is in exactly one field, whole and in order.
  claim words_in_all(result) == words_in(card.chars)
  claim if brackets_pair_up(card.chars) { keep_guesses(result, card.chars) }

  var fields = List<Field>(), slot = first, start = 0
  for at, mark in card.marks {
    invariant 0 <= start <= (card.marks.get(at)?.start else card.end) and start <= card.end
    invariant words_in_all(fields) == words_in(card.chars[..start])
    invariant if brackets_pair_up(card.chars) { keep_guesses(fields, card.chars[..start]) }

    :cut(next) = choices[at] else continue
    proof meaning.words_up_to_next(card.chars, start, mark.start, mark.end)
    proof meaning.bracketing_up_to_next(card.chars, start, mark.start, mark.end)
    fields.push(Field { slot, chars: excerpt(card, start, mark.start) })
    slot = next
    start = mark.end
  }

  proof meaning.bracketing_up_to_next(card.chars, start, card.end, card.chars.size)
  fields.push(Field { slot, chars: excerpt(card, start, card.end) })
  fields
}

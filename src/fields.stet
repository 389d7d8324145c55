// Cuts a card into labeled fields, at the marks that were chosen.
import ./cards { Card }
import ./meaning { is_mid_word, words_in }
import ./order { Slot }
import ./scoring { Choice }
import ./words

pub data Field { slot: Slot, chars: List<Char> }

pub fn Field.text(self) -> Text { words.text_of(@chars) }

// The characters from start to end. If a guess runs past either end, it's closed or opened again
// there, so that the guessed words keep their brackets.
fn excerpt(card: Card, start: Size, end: Size) -> List<Char> {
  require start <= end <= card.chars.size
  claim words_in(result) == words_in(card.chars[start..end])

  opening = List<Char>.filled(card.guess_depths[start], '[')
  closing = List<Char>.filled(card.guess_depths[end], ']')
  proof meaning.words_of_punctuation(opening)
  proof meaning.words_of_punctuation(closing)
  proof meaning.words_of_join(opening, card.chars[start..end])
  proof meaning.words_of_join(opening + card.chars[start..end], closing)
  opening + card.chars[start..end] + closing
}

pub spec fn words_in_all(fields: [Field]) -> [List<Char>] {
  fields.flat_map(field => words_in(field.chars))
}

pub fn cut(card: Card, first: Slot, choices: [Choice]) -> List<Field> {
  require choices.size == card.marks.size

  // Whatever is chosen, every word of the card is in exactly one field, whole and in order.
  claim words_in_all(result) == words_in(card.chars)

  var fields = List<Field>(), slot = first, start = 0
  for at, mark in card.marks {
    invariant 0 <= start <= (card.marks.get(at)?.start else card.end) and start <= card.end
    invariant not is_mid_word(card.chars, start)
    invariant words_in_all(fields) == words_in(card.chars[..start])

    :cut(next) = choices[at] else continue
    proof meaning.words_up_to_next(card.chars, start, mark.start, mark.end)
    fields.push(Field { slot, chars: excerpt(card, start, mark.start) })
    slot = next
    start = mark.end
  }

  proof meaning.words_up_to_next(card.chars, start, card.end, card.chars.size)
  fields.push(Field { slot, chars: excerpt(card, start, card.end) })
  fields
}

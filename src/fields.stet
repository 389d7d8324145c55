// Cuts a card into labeled fields, at the marks that were chosen.
import ./cards { Card }
import ./order { Slot }
import ./scoring { Choice }
import ./words

pub data Field { slot: Slot, chars: List<Char> }

pub fn Field.text(self) -> Text { words.text_of(@chars) }

// The characters from start to end. If a guess runs past either end, it's closed or opened again
// there, so that the guessed words keep their brackets.
fn excerpt(card: Card, start: Size, end: Size) -> List<Char> {
  var chars = List<Char>.filled(card.guess_depths[start], '[')
  chars.extend(card.chars[start..end])
  chars.grow_by(card.guess_depths[end], ']')
  chars
}

pub fn cut(card: Card, first: Slot, choices: [Choice]) -> List<Field> {
  require choices.size == card.marks.size

  var fields = List<Field>(), slot = first, start = 0
  for at, mark in card.marks {
    :cut(next) = choices[at] else continue
    fields.push(Field { slot, chars: excerpt(card, start, mark.start) })
    slot = next
    start = mark.end
  }

  fields.push(Field { slot, chars: excerpt(card, start, card.end) })
  fields
}

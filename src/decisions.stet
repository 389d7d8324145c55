// What a reviewer has decided that a card's fields are.
import ./fields { Field }
import ./wording

// A mistake in a decisions file. Its source is the file and the line, as in "d.txt:2".
pub data Refusal { source: Text, reason: Text }

// The card and the fields are as the list would show them, with control characters spelled out.
pub type Decision {
  pub readonly source: Text,  // This is where its `chosen` is.
  pub readonly card: Text,
  pub readonly fields: List<Field>,
}
  claim @fields.size > 0 and wording.is_kept(@card.char_list(), @fields)

pub fn Decision.new(source: Str, card: Str, take chosen: List<Field>) -> Decision {
  claim succeeds == ((old chosen).size > 0 and wording.is_kept(card.char_list(), old chosen))
  claim if succeeds { result.card == card and result.fields == old chosen }

  if chosen.is_empty() {
    fail Refusal { source, reason: "`chosen` has no fields below it" }
  }

  if wording.first_difference(card.char_list(), chosen) is some(difference) {
    fail Refusal { source, reason: difference.message() }
  }

  Decision { source, card, fields: chosen }
}

// Cuts a card into labeled fields, at the marks that were chosen.
import ./cards { Card }
import ./guesses { bracketing, bracketing_on_card, brackets_pair_up, open_brackets }
import ./meaning { words_before, words_in }
import ./order { Slot }
import ./scoring { Choice }
import ./totals { slots_of }
import ./words

pub data Field { slot: Slot, chars: List<Char> }

pub fn Field.text(self) -> Text { words.text_of(@chars) }

// The characters from start to end. If a guess runs past either end, it's closed or opened again
// there, so that the guessed words keep their brackets.
fn excerpt(card: Card, start: Size, end: Size) -> List<Char> {
  require start <= end <= card.chars.size
  claim words_in(result) == words_in(card.chars[start..end])
  claim bracketing(result, 0, 0) == bracketing_on_card(card.chars, start, end)
  claim if brackets_pair_up(card.chars) { open_brackets(result) == 0 }

  opening = List<Char>.filled(card.guess_depths[start], '[')
  closing = List<Char>.filled(card.guess_depths[end], ']')
  proof meaning.words_of_punctuation(closing)
  proof meaning.words_of_join(opening, card.chars[start..end])
  proof meaning.words_of_join(opening + card.chars[start..end], closing)
  prove open_brackets(opening) == opening.size and open_brackets(closing) == -closing.size
  proof guesses.bracketing_of_excerpt(card.chars, start, end, opening, closing)
  prove if brackets_pair_up(card.chars) {
    opening.size == open_brackets(card.chars[..start])
      and closing.size == open_brackets(card.chars[..end])
  } by {
    guesses.depth_with_no_strays(card.chars, start)
    guesses.depth_with_no_strays(card.chars, end)  // The same goes for the other end.
  }

  opening + card.chars[start..end] + closing
}

pub spec fn slots_in(fields: [Field]) -> [Slot] { fields.map(field => field.slot) }

pub spec fn words_in_all(fields: [Field]) -> [List<Char>] {
  fields.flat_map(field => words_in(field.chars))
}

// For each word character, how many pairs of brackets it's inside, with each field read by itself.
pub spec fn bracketing_in_all(fields: [Field]) -> [Int] {
  fields.flat_map(field => bracketing(field.chars, 0, 0))
}

pub spec fn close_their_brackets(fields: [Field]) -> Bool {
  every field in fields { open_brackets(field.chars) == 0 }
}

// The field that starts after this many words, where `next` is the one that follows all of
// `fields`.
pub spec fn slot_starting(fields: [Field], next: Slot, word_count: Int) -> Slot? {
  last = fields.last() else return none
  if words_in_all(fields).size == word_count { return next }
  slot_starting(fields[..fields.size - 1], last.slot, word_count)
}

// Whether these are the fields of a division: one starts at each mark that's cut, with the label
// that was chosen there, and none starts at a mark that's kept.
pub spec fn are_cut_as(fields: [Field], card: Card, choices: [Choice]) -> Bool {
  last = fields.last() else return false
  choices.size == card.marks.size
    and are_cut_so_far(fields[..fields.size - 1], last.slot, card, choices)
}

pub spec fn are_cut_so_far(fields: [Field], next: Slot, card: Card, choices: [Choice]) -> Bool {
  choices.size <= card.marks.size
    and fields.size == choices.count(choice => choice is :cut(_))
    and every at, choice in choices {
      slot_starting(fields, next, words_before(card.chars, card.marks[at].start))
        == if choice is :cut(to) { some(to) } else { none }
    }
}

// Whether a reader would see the same labels and characters.
pub spec fn look_alike(one: [Field], other: [Field]) -> Bool {
  one.size == other.size and every at, field in one {
    field.slot.label == other[at].slot.label and field.chars == other[at].chars
  }
}

pub proof fn alike_fields_start_alike(
  one: [Field],
  one_next: Slot,
  other: [Field],
  other_next: Slot,
  word_count: Int,
) {
  require look_alike(one, other), one_next.label == other_next.label
  claim words_in_all(one) == words_in_all(other)
  claim slot_starting(one, one_next, word_count)?.label
    == slot_starting(other, other_next, word_count)?.label

  if one.size > 0 {
    last = one.size - 1
    alike_fields_start_alike(
      one[..last],
      one[last].slot,
      other[..last],
      other[last].slot,
      word_count,
    )
  }
}

proof fn none_starts_later(fields: [Field], next: Slot, word_count: Int) {
  require word_count > words_in_all(fields).size
  claim slot_starting(fields, next, word_count) is none

  if fields.last() is some(last) {
    none_starts_later(fields[..fields.size - 1], last.slot, word_count)
  }
}

proof fn marks_have_own_counts(card: Card, at: Int) {
  require 0 <= at < card.marks.size
  claim words_before(card.chars, card.marks[at].end)
    == words_before(card.chars, card.marks[at].start)
  claim every earlier in card.marks[..at] {
    words_before(card.chars, earlier.start) < words_before(card.chars, card.marks[at].start)
  }

  meaning.words_before_grows(card.chars, card.marks[at].start, card.marks[at].end)
  if at > 0 {
    marks_have_own_counts(card, at - 1)
    meaning.words_before_grows(card.chars, card.marks[at - 1].end, card.marks[at].start)
  }
}

pub fn cut(card: Card, first: Slot, choices: [Choice]) -> List<Field> {
  require choices.size == card.marks.size

  // Whatever is chosen, every word of the card is in exactly one field, whole and in order.
  claim words_in_all(result) == words_in(card.chars)
  claim bracketing_in_all(result) == bracketing(card.chars, 0, 0)
  claim if brackets_pair_up(card.chars) { close_their_brackets(result) }
  claim are_cut_as(result, card, choices)
  claim slots_in(result) == slots_of(first, choices)

  var fields = List<Field>(), slot = first, start = 0
  for at, mark in card.marks {
    invariant 0 <= start <= (card.marks.get(at)?.start else card.end) and start <= card.end
    invariant words_in_all(fields) == words_in(card.chars[..start])
    invariant bracketing_in_all(fields) == bracketing_on_card(card.chars, 0, start)
    invariant if brackets_pair_up(card.chars) { close_their_brackets(fields) }
    invariant slots_in(fields) + [slot] == slots_of(first, choices[..at])
    invariant are_cut_so_far(fields, slot, card, choices[..at])
    invariant fields.is_empty() or any done in 0..at {
      words_in_all(fields).size == words_before(card.chars, card.marks[done].start)
    }

    proof marks_have_own_counts(card, at)
    prove slot_starting(fields, slot, words_before(card.chars, mark.start)) is none by {
      if not fields.is_empty() {
        none_starts_later(fields, slot, words_before(card.chars, mark.start))
      }
    }

    :cut(next) = choices[at] else continue
    proof meaning.words_up_to_next(card.chars, start, mark.start, mark.end)
    proof guesses.bracketing_up_to_next(card.chars, start, mark.start, mark.end)
    fields.push(Field { slot, chars: excerpt(card, start, mark.start) })
    slot = next
    start = mark.end
  }

  proof guesses.bracketing_up_to_next(card.chars, start, card.end, card.chars.size)
  fields.push(Field { slot, chars: excerpt(card, start, card.end) })
  fields
}

// Finds the marks that are inside a number, a short code or a run of initials, and so are seldom
// separators.
import ./cards { Card, Mark }
import ./dates
import ./vocabulary
import ./words { Word }

fn is_short_code(word: Word) -> Bool { word.shape is :capitalized | :number and word.key.size <= 3 }

// Whether the word with this index is the "A" of "A life", or the "I" of "I was there".
fn starts_phrase(card: Card, at: Size) -> Bool {
  word = card.words[at]
  word.is_in(vocabulary.phrase_openers)
    and card.words.get(at + 1) is some(next)
    and card.chars[word.end..next.start].all(char => char is ' ' | '[')
}

// Whether the mark is inside something like "3:10", "1984/85" or "TCP/IP".
pub fn is_in_code(card: Card, mark: Mark) -> Bool {
  if mark.spacing is not :neither or mark.kind is not :colon | :slash | :equals { return false }

  // "JFK:A life" and "Europe since 1945:50 years of change" only look like codes.
  if mark.kind is :colon
      and (starts_phrase(card, mark.next_word) or dates.ends_year(card, mark.next_word - 1)) {
    return false
  }

  previous = card.words[mark.next_word - 1]
  next = card.words[mark.next_word]
  is_initial = next.is_single_letter() and card.chars.get(next.end) == '.'
  is_capitals = not card.chars[previous.start..next.end].any(char => char is 'a'..='z')
  (previous.shape is :number and next.shape is :number)
    or (is_short_code(previous) and is_short_code(next) and is_capitals and not is_initial)
}

// Whether the mark is the first period of "J.R. Smith".
pub fn is_between_initials(card: Card, mark: Mark) -> Bool {
  mark.kind is :abbreviation
    and card.words[mark.next_word - 1].is_single_letter()
    and card.words[mark.next_word].is_single_letter()
}

// Finds the first few words after a mark, which are where a field shows what it is.
import ./cards { Card, Kind, Mark }
import ./words { Word }

// Looking no further keeps the time for a card in proportion to its length.
const lookahead = 8

// The first words after a mark, up to the next mark that isn't inside the phrase.
pub fn phrase_where(card: Card, mark: Size, is_inside: fn(Mark) -> Bool) -> [Word] {
  start = card.marks[mark].next_word
  end = min(start + lookahead, card.words.size)
  for later in card.marks[mark + 1..] {
    if later.next_word >= end { break }
    if not is_inside(later) { return card.words[start..later.next_word] }
  }

  card.words[start..end]
}

pub fn phrase(card: Card, mark: Size, across: [Kind]) -> [Word] {
  phrase_where(card, mark, later => across.has(later.kind))
}

pub fn starts_with_entry(phrase: [Word], entries: Set<Text>) -> Bool {
  var key = ""
  for word in phrase.first_items(3) {
    key.add(word.key)
    if entries.has(key) { return true }
    key.push('_')
  }

  false
}

// Finds the size that ends a book's physical details, as in "300 p. : ill. (1 col.) ; 24 cm."
import ./cards { Card, Mark }
import ./clues { Clue }
import ./order
import ./vocabulary

const number_chars = ascii_set("0123456789x")

// Whether the card's word with this index is the unit of "24 cm", "24cm" or "9 in."
fn ends_size(card: Card, at: Size) -> Bool {
  word = card.words[at]
  if word.shape is not :number and card.words.get(at - 1)?.shape != :number { return false }

  unit = word.key.trim_start_chars(number_chars)
  vocabulary.size_units.has(unit)
    or (card.chars.get(word.end) == '.' and vocabulary.size_units_with_period.has(unit))
}

// Whether a size stands by itself between this mark and the next: straight after the mark, or after
// a parenthesis, as in "illus. (12 col.) 24 cm."
fn has_size_after(card: Card, mark: Size) -> Bool {
  end = card.marks.get(mark + 1)?.next_word else card.words.size
  var stands_alone = not card.marks[mark].is_in_aside
  for at in card.marks[mark].next_word..end {
    if stands_alone and ends_size(card, at) { return true }

    word = card.words[at]
    is_figure = word.shape is :number or word.key is "x" | ""
    stands_alone = (stands_alone and is_figure) or card.chars[word.end - 1] == ')'
  }

  false
}

// A hyphen with a space beside it is a dash that lost the other.
fn ends_details(card: Card, mark: Mark) -> Bool {
  not mark.is_in_aside
    and (order.is_dash_mark(mark.kind)
      or (mark.kind is :hyphen and mark.spacing is not :neither)
      or ends_size(card, mark.next_word - 1))
}

// For each mark, whether a size follows before physical details would have ended.
fn sizes_ahead(card: Card) -> List<Bool> {
  var ahead = List.filled(card.marks.size, false), is_ahead = false
  for at, mark in reverse card.marks {
    is_ahead = not ends_details(card, mark) and (is_ahead or has_size_after(card, at))
    ahead[at] = is_ahead
  }

  ahead
}

// For each mark, whether it's between an extent and its size. `found` has the clues after each
// mark.
fn marks_inside(card: Card, found: [List<Clue>]) -> List<Bool> {
  ahead = sizes_ahead(card)
  var inside = List<Bool>(), is_after_extent = false
  for at, mark in card.marks {
    inside.push(is_after_extent and ahead[at])

    // The details go on after a size with what comes with the book: "24 cm. + 1 atlas".
    if ends_details(card, mark) and card.chars.get(mark.end) != '+' { is_after_extent = false }
    if found[at].has(:extent) and order.can_start_area(mark.kind) { is_after_extent = true }
  }

  inside
}

// Physical details are one field from their extent to their size, so what looks like the start of
// another field there isn't one. Returns the clues after each mark, without those false ones.
pub fn without_false_clues(card: Card, take found: List<List<Clue>>) -> List<List<Clue>> {
  for at, is_inside in marks_inside(card, found) {
    // A hyphen keeps its clues, since it may be a dash that lost its spaces.
    if is_inside and card.marks[at].kind is not :hyphen {
      found[at].retain(clue => clue is not :lowercase | :article | :parenthesis | :note | :isbn)
    }
  }

  found
}

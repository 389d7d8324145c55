// Finds the marks inside a contents note, whose parts are typed with dashes: "Contents: Preface --
// Emma -- Index". This ignores how the card is divided, or a division could gain by never starting
// the note, and taking each of its parts for a field.
import ./cards { Card, Kind, Mark }
import ./clues { Clue }
import ./order
import ./vocabulary
import ./words

type Stretch =
  | start    // What comes before the date.
  | details  // The date, the physical details, a series or an ISBN.
  | note     // Any other note.
  | contents

fn is_before_contents(card: Card, mark: Mark, ahead: [Clue]) -> Bool {
  first = card.words[mark.next_word]
  is_quoted = words.is_symbol(card.chars[first.start])
  ahead.has(:note) and first.is_in(vocabulary.contents_openers) and not is_quoted
}

fn ends_contents(kind: Kind, ahead: [Clue]) -> Bool {
  kind is :period_dash or (order.can_start_area(kind) and ahead.has(:isbn))
}

// The stretch after a mark that isn't inside a contents note.
fn Stretch.next(self, card: Card, mark: Mark, ahead: [Clue]) -> Stretch {
  if self is :start and ahead.has(:year) { return :details }
  if not order.can_start_area(mark.kind) { return self }
  if ahead.has(:isbn) { return :details }

  // Without a dash, "Contents" is just the next sentence of a title or a note.
  is_after_dash = order.is_dash_mark(mark.kind)
  if not is_after_dash and self is :start | :note { return self }
  if is_before_contents(card, mark, ahead) { return :contents }
  if ahead.has(:extent) or ahead.has(:parenthesis) { return :details }
  if self is not :start and (is_after_dash or ahead.has(:note)) { :note } else { self }
}

// For each mark, whether it's inside one. `found` has the clues after each mark.
pub fn marks_inside(card: Card, found: [List<Clue>]) -> List<Bool> {
  var inside = List<Bool>(), stretch = Stretch.start
  for at, mark in card.marks {
    is_inside =
      stretch is :contents and (mark.is_in_aside or not ends_contents(mark.kind, found[at]))
    inside.push(is_inside)
    if not is_inside and not mark.is_in_aside { stretch = stretch.next(card, mark, found[at]) }
  }

  inside
}

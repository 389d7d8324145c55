// Counts a card's imprints, which are publication details such as "London : Dent, 1906". A second
// one is the sign of two cards with no blank line between them. This ignores how the card was
// divided, since a division has to pass one of the two off as something else.
import ./cards { Card }
import ./dates
import ./order
import ./scoring { Junction }

type Stretch =
  | wording    // The title, or a note such as "Originally published: London : Dent, 1906".
  | place      // Any other words, since an imprint could start with them.
  | publisher  // What follows those after a colon.

pub fn count(card: Card, junctions: [Junction]) -> Int {
  var found = 0, stretch = Stretch.wording
  for at, mark in card.marks {
    if mark.is_in_aside { continue }
    ahead = junctions[at].clues
    is_before_author =
      mark.kind is :slash and ahead.any(clue => clue is :role | :credit | :full_name | :single_name)

    // The clue leaves out a year that runs on into a capital, as it does into the next card's
    // title.
    is_before_date = mark.kind is :comma
      and (ahead.has(:year) or dates.is_year(card.chars, card.words[mark.next_word]))

    if ahead.has(:note) {
      stretch = :wording
    } else if order.is_dash_mark(mark.kind) {
      stretch = :place
    } else if stretch is :wording and (mark.kind is :period or is_before_author) {
      stretch = :place
    } else if stretch is :place and mark.kind is :colon {
      stretch = :publisher
    } else if stretch is :publisher and is_before_date {
      found += 1
      stretch = :place
    }
  }

  found
}

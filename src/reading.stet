// Reads one card: finds its best division, and any that come close.
import ./cards { Card }
import ./fields { Field }
import ./order { Slot }
import ./scoring
import ./search

pub data Division { score: Int, fields: List<Field> }

// A division that's within this many points of the best is worth a person's look.
const close_margin = 2

// There's always room for both sides of a tie.
pub type Limit = u32 where it >= 2

pub data Reading {
  divisions: List<Division>,  // These are best first, and the first is the card's record.
  has_more: Bool,             // Whether the limit left out others that are close.
}

fn first_slot(card: Card) -> Slot {
  if card.words.is_empty() { :after_title } else { :title }
}

pub fn read(text: Str, limit: Limit) -> Reading {
  card = Card(text)
  first = first_slot(card)
  paths = search.best_paths(scoring.junctions(card), first, close_margin, Int(limit) + 1)
  divisions = paths.first_items(limit).map(path => {
    Division { score: path.score, fields: fields.cut(card, first, path.choices) }
  })

  Reading { divisions, has_more: paths.size > limit }
}

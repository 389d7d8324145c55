// How the tests see a card's reading.
import ./order { Slot }
import ./reading { Division, Doubt, read }

pub data Outcome {
  divisions: List<Text>,  // These are best first, and each is like "title: Emma | date: 1906".
  doubts: List<Doubt>,
}

pub fn Outcome.record(self) -> Text { @divisions[0] }

pub fn shown(division: Division) -> Text {
  division.fields.map(field => "{field.slot.label}: {field.text()}").join(" | ")
}

pub fn outcome(card: Str) -> Outcome {
  found = read(card, 16)
  Outcome { divisions: found.divisions.map(shown), doubts: found.doubts }
}

// The outcome of a card that has just this division, and isn't listed.
pub fn clear(record: Str) -> Outcome { Outcome { divisions: [record], doubts: [] } }

// The card's doubts, at the lowest limit on its divisions.
pub fn doubts(card: Str) -> List<Doubt> { read(card, 2).doubts }

// Whether the record has this field exactly, or else a person is asked.
pub fn is_right_or_listed(card: Str, slot: Slot, text: Str) -> Bool {
  found = read(card, 2)
  found.is_doubtful()
    or found.divisions[0].fields.any(field => field.slot == slot and field.text() == text)
}

// A card as far as its date, for the tests of later areas to add to, and the fields that it has.
pub const emma = "Emma / Jane Austen. -- London : Dent, 1950."

pub const emma_fields =
  "title: Emma | contributor: Jane Austen | place: London | publisher: Dent | date: 1950"

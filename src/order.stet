// The fields of a description, the order that they come in, and the marks that introduce them.
import ./cards { Kind }

// A description's areas, in their conventional order.
pub type Area = title | edition | publication | physical | series | notes

// What a stretch of a card can be. A remainder has a slot for each area that it can follow, so
// that the fields after it still have to be in order.
pub table Slot        | label: Str            | area: Area {
  title               | "title"               | :title
  parallel_title      | "parallel title"      | :title
  subtitle            | "subtitle"            | :title
  contributor         | "contributor"         | :title
  edition             | "edition"             | :edition
  edition_contributor | "edition contributor" | :edition
  place               | "place"               | :publication
  publisher           | "publisher"           | :publication
  date                | "date"                | :publication
  physical            | "physical"            | :physical
  series              | "series"              | :series
  note                | "note"                | :notes
  isbn                | "isbn"                | :notes
  after_title         | "remainder"           | :title
  after_edition       | "remainder"           | :edition
  after_publication   | "remainder"           | :publication
  after_physical      | "remainder"           | :physical
  after_series        | "remainder"           | :series
  after_notes         | "remainder"           | :notes
}

pub fn Slot.is_remainder(self) -> Bool { @label == "remainder" }

pub fn is_dash(kind: Kind) -> Bool { kind is :period_dash | :dash }

// A hyphen may be a dash that lost its spaces, and a period may have lost its dash.
fn can_start_area(kind: Kind) -> Bool { is_dash(kind) or kind is :hyphen | :period | :abbreviation }

table follows_in_area(from: Slot, kind: Kind, to: Slot) -> Bool {
  :title or :parallel_title or :subtitle | :colon                             | :subtitle            => true
  :title or :parallel_title or :subtitle | :semicolon                         | :title               => true
  :title or :parallel_title or :subtitle | :slash                             | :contributor         => true
  :title or :parallel_title or :subtitle or :contributor | :equals            | :parallel_title      => true
  :contributor                           | :semicolon                         | :contributor         => true
  :edition                               | :slash                             | :edition_contributor => true
  :edition_contributor                   | :semicolon                         | :edition_contributor => true
  :place or :publisher                   | :semicolon                         | :place               => true
  :place or :publisher                   | :colon                             | :publisher           => true
  :place                                 | :comma                             | :publisher           => true
  :place or :publisher                   | :comma or :period or :abbreviation | :date                => true
  _                                      | _                                  | _                    => false
}

// Whether a mark of this kind can end the field `from` and start the field `to`.
pub fn can_follow(from: Slot, kind: Kind, to: Slot) -> Bool {
  // A description never goes back to an earlier area.
  claim if result { Int(from.area) <= Int(to.area) }

  if follows_in_area(from, kind, to) { return true }
  if kind is :comma and to is :edition { return from.area is :title }
  if not can_start_area(kind) { return false }
  if to.is_remainder() { return to.area == from.area }
  if from is :note and to is :note { return is_dash(kind) }  // A note can have several sentences.
  to is not :edition_contributor and (Int(from.area) < Int(to.area) or to.area is :notes)
}

expect can_follow(:title, :slash, :contributor) and not can_follow(:contributor, :colon, :subtitle)
expect can_follow(:title, :dash, :place) and not can_follow(:title, :colon, :publisher)

expect can_follow(:edition, :dash, :after_edition)
  and not can_follow(:after_edition, :dash, :edition)

expect can_follow(:isbn, :period, :note) and not can_follow(:note, :period, :note)

// The fields of a description, the order that they come in, and the marks that introduce them.
import ./cards { Kind }

// A description's areas, in their conventional order.
pub type Area = title | edition | publication | physical | series | notes

// What a stretch of a card can be. A remainder has a slot for each area that it can follow, so
// that the fields after it still have to be in order.
pub table Slot        | label: Str            | area: Area {
  title               | "title"               | :title
  parallel_title      | "parallel title"      | :title
  subtitle            | "subtitle"            | :title
  contributor         | "contributor"         | :title
  edition             | "edition"             | :edition
  edition_contributor | "edition contributor" | :edition
  place               | "place"               | :publication
  publisher           | "publisher"           | :publication
  date                | "date"                | :publication
  physical            | "physical"            | :physical
  series              | "series"              | :series
  note                | "note"                | :notes
  isbn                | "isbn"                | :notes
  after_title         | "remainder"           | :title
  after_edition       | "remainder"           | :edition
  after_publication   | "remainder"           | :publication
  after_physical      | "remainder"           | :physical
  after_series        | "remainder"           | :series
  after_notes         | "remainder"           | :notes
}

// The search asks this for every choice at every mark, so it doesn't compare the label.
pub fn Slot.is_remainder(self) -> Bool {
  claim result == (@label == "remainder")

  Int(self) >= Int(Slot.after_title)
}

pub fn is_dash_mark(kind: Kind) -> Bool { kind is :period_dash | :dash }

// A hyphen may be a dash that lost its spaces, and a period may have lost its dash.
pub fn can_start_area(kind: Kind) -> Bool {
  is_dash_mark(kind) or kind is :hyphen | :period | :abbreviation
}

table follows_in_area(from: Slot, kind: Kind, to: Slot) -> Bool {
  :title or :parallel_title or :subtitle | :colon                             | :subtitle            => true
  :title or :parallel_title or :subtitle | :semicolon                         | :title               => true
  :title or :parallel_title or :subtitle | :slash                             | :contributor         => true
  :title or :parallel_title or :subtitle or :contributor | :equals            | :parallel_title      => true
  :contributor                           | :semicolon                         | :contributor         => true
  :edition                               | :slash                             | :edition_contributor => true
  :edition_contributor                   | :semicolon                         | :edition_contributor => true
  :place or :publisher                   | :semicolon                         | :place               => true
  :place or :publisher                   | :colon                             | :publisher           => true
  :place                                 | :comma                             | :publisher           => true
  :place or :publisher                   | :comma or :period or :abbreviation | :date                => true
  _                                      | _                                  | _                    => false
}

// Where a field stands in the conventional order. This is for claims, and is written apart from the
// areas and the table above. Fields of one rank can take turns, as in "London : Dent ; Paris :
// Plon".
spec fn rank(slot: Slot) -> Int {
  match slot {
    :title | :parallel_title | :subtitle | :contributor => 1
    :after_title => 2
    :edition => 3
    :edition_contributor => 4
    :after_edition => 5
    :place | :publisher => 6
    :date => 7
    :after_publication => 8
    :physical => 9
    :after_physical => 10
    :series => 11
    :after_series => 12
    :note | :isbn | :after_notes => 13
  }
}

spec fn can_come_later(earlier: Slot, later: Slot) -> Bool {
  rank(earlier) <= rank(later)
    and not (earlier == later and later is :edition | :date | :physical | :series)
}

pub spec fn can_come_next(from: Slot, to: Slot) -> Bool {
  can_come_later(from, to) and match to {
    :title | :subtitle => from is :title | :parallel_title | :subtitle
    :edition_contributor => from is :edition | :edition_contributor
    else => true
  }
}

pub spec fn is_conventional(slots: [Slot]) -> Bool {
  (every at in 1..slots.size { can_come_next(slots[at - 1], slots[at]) })
    and every at, later in slots {
      every earlier in slots[..at] { can_come_later(earlier, later) }
    }
}

pub proof fn stays_conventional(slots: [Slot], next: Slot) {
  require is_conventional(slots), slots.last() is some(last) and can_come_next(last, next)
  claim is_conventional(slots + [next])
}

// Whether a mark of this kind can end the field `from` and start the field `to`.
pub fn can_follow(from: Slot, kind: Kind, to: Slot) -> Bool {
  // A description never goes back to an earlier area.
  claim if result { Int(from.area) <= Int(to.area) and can_come_next(from, to) }

  // Only a colon introduces a subtitle, and only a slash the first contributor.
  claim if result and to is :subtitle { kind is :colon }
  claim if result and to is :contributor and from is not :contributor { kind is :slash }

  if follows_in_area(from, kind, to) { return true }
  if kind is :comma and to is :edition { return from.area is :title }
  if not can_start_area(kind) { return false }
  if to.is_remainder() { return to.area == from.area }

  // A note can have several sentences.
  if from is :note and to is :note { return is_dash_mark(kind) }
  to is not :edition_contributor and (Int(from.area) < Int(to.area) or to.area is :notes)
}

expect can_follow(:title, :slash, :contributor) and not can_follow(:contributor, :colon, :subtitle)
expect can_follow(:title, :dash, :place) and not can_follow(:title, :colon, :publisher)

expect can_follow(:edition, :dash, :after_edition)
  and not can_follow(:after_edition, :dash, :edition)

expect can_follow(:isbn, :period, :note) and not can_follow(:note, :period, :note)

// What a mark, and above all a dash, does to a note. Where one of these three rules applies, it
// takes the place of the ordinary points in scoring.stet.
part of scoring

// What the rules need to know about one mark.
type NoteMark {
  kind: Kind,
  spacing: Spacing,
  is_in_contents: Bool,
  is_in_single_quotes: Bool,
  is_before_known_field: Bool,
}

// `found` has the clues after each mark.
fn note_marks(card: Card, found: [List<Clue>]) -> List<NoteMark> {
  in_contents = contents_notes.marks_inside(card, found)
  quote_depths = nesting.single_quote_depths(card.chars)
  List.filled_by(card.marks.size, at => {
    mark = card.marks[at]
    NoteMark {
      kind: mark.kind,
      spacing: mark.spacing,
      is_in_contents: in_contents[at],
      is_in_single_quotes: quote_depths[mark.start] != 0,
      is_before_known_field: found[at].any(clue => {
        clue is :edition | :place | :publisher | :extent | :note | :isbn
      }),
    }
  })
}

// A spaced dash ends a note as surely as a period and a dash do, unless it's in quotes or in a
// contents note. Any other dash is the note's own. Returns the points for keeping the mark in this
// field, or none if it isn't a dash in a note.
fn NoteMark.kept_dash_points(self, slot: Slot) -> Int? {
  if slot is not :note or @kind is not :dash { return none }
  ends_note = @spacing is :both and not @is_in_single_quotes and not @is_in_contents
  if ends_note { -Int(typed_costs(:period_dash, :both).keep) } else { 0 }
}

// Once the book has been described, anything after a dash is a note, unless it looks like an area
// that's out of order. Returns the points for such a note, or none if this cut doesn't start one.
fn NoteMark.free_note_points(self, from: Slot, to: Slot) -> Int? {
  is_free_note = to is :note
    and from.area is :physical | :series | :notes
    and order.is_dash_mark(@kind)
    and not @is_before_known_field
  if is_free_note { -3 } else { none }
}

// A contents note stays whole, so no mark inside it starts a field after the date. The earlier
// areas are left open, in case "Contents" was a word of the title.
fn NoteMark.would_cut_contents(self, to: Slot) -> Bool {
  @is_in_contents and to.area is :physical | :series | :notes
}

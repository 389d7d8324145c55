// Gives points for each thing that can be done at a mark: keeping it among the words, or cutting
// there to start a field. A division's score is the sum over its marks, plus the `closing` of its
// last field.
part note_rules

import ./cards { Card, Kind, Mark, Spacing }
import ./clues { Clue }
import ./codes
import ./contents_notes
import ./dates
import ./nesting
import ./order { Slot }
import ./sizes

pub type Choice = keep | cut(Slot)

// The field that the words after a mark are in, if those before it are in `from`.
pub fn Choice.slot_after(self, from: Slot) -> Slot {
  match self {
    :keep => from
    :cut(to) => to
  }
}

// What it costs to go against the way that a mark was typed.
data Costs { cut: u8 = 0, keep: u8 = 0 }

table typed_costs(kind: Kind, spacing: Spacing) -> Costs {
  :period_dash      | _        => Costs { keep: 12 }
  :dash             | :both    => Costs { keep: 6 }
  :dash             | _        => Costs { cut: 2 }
  :hyphen           | :neither => Costs { cut: 8 }
  :hyphen           | _        => Costs { cut: 4 }
  :period           | _        => Costs { cut: 5 }
  :abbreviation     | _        => Costs { cut: 6 }
  :comma            | _        => Costs {}
  _                 | :both    => Costs { keep: 8 }
  _                 | :before  => Costs { keep: 4 }
  :colon            | :after   => Costs {}
  :colon            | :neither => Costs { keep: 3 }
  :slash or :equals | :after   => Costs { keep: 3 }
  _                 | _        => Costs { cut: 2 }
}

// The points for starting a field, before any clues are counted.
fn base(slot: Slot) -> Int {
  if slot.is_remainder() { return -7 }
  match slot {
    :title => -2
    :place | :publisher => -3
    else => 0
  }
}

table evidence(slot: Slot, clue: Clue) -> i8 {
  :subtitle                            | :lowercase or :article => 3
  :contributor or :edition_contributor | :role                  => 8
  :contributor or :edition_contributor | :credit or :full_name  => 5
  :contributor or :edition_contributor | :single_name           => 2
  :contributor or :edition_contributor | :lowercase             => -2
  :edition                             | :edition               => 9
  :edition                             | :possible_edition      => 3
  :place                               | :place                 => 8
  :publisher                           | :publisher             => 5
  :place or :publisher                 | :lowercase             => -3
  :date                                | :year                  => 6
  :physical                            | :extent                => 9
  :series                              | :parenthesis           => 9
  :series                              | :lowercase             => -6
  :note                                | :note                  => 9
  :isbn                                | :isbn                  => 10
  _                                    | _                      => 0
}

// Whether a field has such marks of its own, as in "300 p. : ill. ; 24 cm."
table is_usual_in(slot: Slot, kind: Kind) -> Bool {
  :physical or :series or :note or :isbn | :colon or :semicolon or :equals => true
  :series                                | :slash                          => true
  _                                      | _                               => false
}

// The further cost of keeping a mark in a field that seldom has one, however it's spaced. Outside a
// title, a dash has probably ended the area. It costs less than the other marks, since a name can
// have one too: "St.-Exupéry".
table odd_mark_cost(slot: Slot, kind: Kind, is_before_year: Bool) -> u8 {
  :place or :publisher                   | :colon or :semicolon | _    => 5
  :place or :publisher                   | :comma               | true => 5
  :place                                 | :slash               | _    => 5
  :date                                  | :period              | _    => 5
  :contributor or :edition_contributor   | :semicolon           | _    => 5
  :title or :parallel_title or :subtitle | :dash                | _    => 0
  _                                      | :dash                | _    => 2
  _                                      | _                    | _    => 0
}

// The points for ending an area with this field. Publication details should end with a date.
pub fn closing(slot: Slot) -> Int {
  if slot is :place | :publisher { -5 } else { 0 }
}

// All that scoring needs to know about one mark.
pub type Junction {
  kind: Kind,
  costs: Costs,
  pub readonly clues: List<Clue>,
  is_in_aside: Bool,
  fits_date_lead_in: Bool,
  note_mark: NoteMark,
}

fn costs_of(card: Card, mark: Mark, has_spaced_colon: Bool) -> Costs {
  if mark.is_in_aside or codes.is_in_code(card, mark) or codes.is_between_initials(card, mark) {
    return Costs { cut: 10 }
  }

  // A typist who spaced one colon would probably have spaced these, if they were separators.
  if has_spaced_colon and mark.kind is :colon and mark.spacing is :after { return Costs { cut: 2 } }
  if has_spaced_colon and mark.kind is :slash and mark.spacing is :neither {
    return Costs { cut: 3 }
  }

  typed_costs(mark.kind, mark.spacing)
}

// The clues after each mark. The false ones inside physical details are dropped before any other
// rule sees them, or the "Contents" of "300 p. Contents list ; 24 cm." would start a contents note.
fn clues_on(card: Card) -> List<List<Clue>> {
  sizes.without_false_clues(card, List.filled_by(card.marks.size, at => clues.after(card, at)))
}

pub fn junctions(card: Card) -> List<Junction> {
  has_spaced_colon = card.marks.any(mark => mark.kind is :colon and mark.spacing is :both)
  var found = clues_on(card)
  for_notes = note_marks(card, found)
  List.filled_by(card.marks.size, at => {
    mark = card.marks[at]
    Junction {
      kind: mark.kind,
      costs: costs_of(card, mark, has_spaced_colon),
      clues: replace(edit found[at], []),
      is_in_aside: mark.is_in_aside,
      fits_date_lead_in: dates.fits_lead_in(card, mark),
      note_mark: for_notes[at],
    }
  })
}

// These are never above 0, and are below it if the mark looks like a separator.
pub fn Junction.keep_points(self, slot: Slot) -> Int {
  if @is_in_aside or is_usual_in(slot, @kind) { return 0 }
  if slot is :date and @fits_date_lead_in { return 0 }
  if @note_mark.kept_dash_points(slot) is some(points) { return points }
  -Int(@costs.keep) - Int(odd_mark_cost(slot, @kind, @clues.has(:year)))
}

// The points that a field gets for what comes before it.
fn sequence_points(from: Slot, kind: Kind, to: Slot) -> Int {
  if to is :edition and kind is :comma { return -4 }
  if to.area != from.area or to.is_remainder() { return closing(from) }
  match to {
    :publisher if kind is :colon => if from is :place { 7 } else { 3 }
    :place => 3
    else => 0
  }
}

// Any words can be a title or a name, but these fields have a look of their own.
fn needs_clue(slot: Slot) -> Bool {
  slot is :edition | :date | :physical | :series | :note | :isbn
}

// The points for how much the words after the mark look like this field, or none if they can't be.
fn Junction.field_points(self, from: Slot, to: Slot) -> Int? {
  if @note_mark.free_note_points(from, to) is some(points) { return points }
  clue_points = @clues.sum(clue => Int(evidence(to, clue)))
  if needs_clue(to) and clue_points <= 0 { none } else { base(to) + clue_points }
}

// Returns none if the choice isn't allowed. Keeping a mark always is.
pub fn Junction.points(self, from: Slot, choice: Choice) -> Int? {
  claim never panics

  :cut(to) = choice else return @keep_points(from)
  if not order.can_follow(from, @kind, to) or @note_mark.would_cut_contents(to) { return none }
  (try @field_points(from, to)) + sequence_points(from, @kind, to) - @costs.cut
}

// Reads one card: finds its best division, any that come close, and any reasons to doubt it.
import ./cards { Card }
import ./dates { DateField }
import ./fields { Field }
import ./guesses { bracketing, brackets_pair_up }
import ./imprints
import ./meaning { has_no_words, words_in }
import ./order { Slot }
import ./scoring { Choice, Junction }
import ./search
import ./totals { score_of }

pub data Division { score: Int, fields: List<Field> }

fn Division.has(self, slot: Slot) -> Bool { @fields.any(field => field.slot == slot) }

// A division that's within this many points of the best is worth a person's look.
const close_margin = 2

// There's always room for both sides of a tie.
pub type Limit = u32 where it >= 2

// The reasons for a person to look at a card.
pub table Doubt  | message: Str {
  tie            | "the best divisions score equally"
  close_call     | "another division scores nearly as well"
  remainder      | "some words fit no field"
  kept_separator | "a mark that looks like a separator was left in a field"
  unused_slash   | "the title has a slash, and no contributor was found"
  stray_bracket  | "a square bracket has no partner"
  no_publisher   | "no publisher was found"
  no_date        | "no date was found"
  odd_date       | "the date has other words in it, or may be cut short"
  second_card    | "there are two sets of publication details, so this may be two cards"
  wide_mark      | "the card has full-width punctuation, which isn't read as marks"
}

pub data Reading {
  divisions: List<Division>,  // These are best first, and the first is the card's record.
  has_more: Bool,             // Whether the limit left out others that are close.
  doubts: List<Doubt>,
}

pub fn Reading.is_doubtful(self) -> Bool { not @doubts.is_empty() }

fn first_slot(card: Card) -> Slot {
  if card.words.is_empty() { :after_title } else { :title }
}

fn keeps_a_separator(junctions: [Junction], first: Slot, choices: [Choice]) -> Bool {
  var slot = first
  for at, junction in junctions {
    if choices[at] is :keep and junction.keep_points(slot) < 0 { return true }
    slot = choices[at].slot_after(slot)
  }

  false
}

fn cuts_before_a_dash(card: Card, choices: [Choice]) -> Bool {
  for at, mark in card.marks {
    if choices[at] is :cut(_) and card.leaves_dash(mark) { return true }
  }

  false
}

// `found` are the fields that these choices make. A date is never the first, and there's only one.
fn date_field(card: Card, choices: [Choice], found: [Field]) -> DateField? {
  at = try found.find_where(field => field.slot is :date)
  opening = choices.find(:cut(:date)) else panic("a date starts at a cut")
  marks_inside = choices[opening + 1..].find_where(choice => choice is :cut(_))
  DateField {
    publisher: if found[at - 1].slot is :publisher { found[at - 1].chars[..] } else { none },
    opening: card.marks[opening],
    chars: found[at].chars,
    closing: marks_inside.map(count => card.marks[opening + 1 + count]),
  }
}

fn has_stray_bracket(card: Card) -> Bool {
  for at, char in card.chars {
    if char is '[' | ']' and card.guess_depths[at] == card.guess_depths[at + 1] { return true }
  }

  false
}

fn has_wide_mark(card: Card) -> Bool {
  card.chars.any(char => char is '：' | '\u{ff0f}' | '；' | '＝' | '［' | '］')
}

// `choices` are those of the first division.
fn doubts_about(
  card: Card,
  junctions: [Junction],
  choices: [Choice],
  divisions: [Division],
) -> List<Doubt> {
  best = divisions[0]
  rival = divisions.get(1)
  Doubt.all.filter(doubt => match doubt {
    :tie => rival is some(other) and other.score == best.score
    :close_call => rival is some(other) and other.score < best.score
    :remainder => best.fields.any(field => field.slot.is_remainder())
    :kept_separator => keeps_a_separator(junctions, first_slot(card), choices)
      or card.has_spare_separator()
      or cuts_before_a_dash(card, choices)
      or best.fields.any(field => cards.has_dash_after_colon(field.chars))
    :unused_slash => not best.has(:contributor)
      and best.fields.any(field => field.slot.area is :title and field.chars.has('/'))
    :stray_bracket => has_stray_bracket(card)
    :no_publisher => not best.has(:publisher)
    :no_date => not best.has(:date)
    :odd_date => date_field(card, choices, best.fields) is some(date) and date.is_odd(card)
    :second_card => imprints.count(card, junctions) > 1
    :wide_mark => has_wide_mark(card)
  })
}

// The score of any way to divide the card, or none if that way isn't allowed.
spec fn score(card: Card, junctions: [Junction], choices: [Choice]) -> Int? {
  score_of(junctions, first_slot(card), choices)
}

pub fn read(text: Str, limit: Limit) -> Reading {
  spec typed = Card(text)
  spec marks = scoring.junctions(typed)
  claim 0 < result.divisions.size <= limit

  // Each division that's shown is one that's allowed, and has its true score.
  claim every division in result.divisions {
    any choices: List<Choice> {
      fields.are_cut_as(division.fields, typed, choices)
        and score(typed, marks, choices) == division.score
    }
  }

  // No way to divide the card scores more than the record.
  claim every rival: List<Choice> {
    if score(typed, marks, rival) is some(points) { points <= result.divisions[0].score }
  }

  // If any two ways share the best score, the card is listed as a tie, and two such are shown.
  claim every one: List<Choice> {
    every other: List<Choice> {
      if one != other
          and score(typed, marks, one) == result.divisions[0].score
          and score(typed, marks, other) == result.divisions[0].score {
        result.doubts.has(:tie) and result.divisions.get(1)?.score == result.divisions[0].score
      }
    }
  }

  // A way that's within 2 points is shown, unless the limit is used up by others as good.
  claim every rival: List<Choice> {
    if score(typed, marks, rival) is some(points) and points >= result.divisions[0].score - 2 {
      (any division in result.divisions { fields.are_cut_as(division.fields, typed, rival) })
        or (result.has_more
          and result.divisions.size == limit
          and points <= result.divisions[limit - 1].score)
    }
  }

  // A card with a second division is on the list, where it can be seen.
  claim if result.divisions.size > 1 { result.doubts.has(:tie) or result.doubts.has(:close_call) }

  // No two of the divisions that are shown have the same labels and words.
  claim every later, division in result.divisions {
    every other in result.divisions[..later] {
      not fields.look_alike(other.fields, division.fields)
    }
  }

  // Fields are in the conventional order, and start with the title if the card has any words.
  claim every division in result.divisions {
    order.is_conventional(fields.slots_in(division.fields))
  }

  claim if not has_no_words(text.char_list(), 0, text.char_list().size) {
    every division in result.divisions { division.fields[0].slot is :title }
  }

  // In every division that's shown, each word is in exactly one field or remainder.
  claim every division in result.divisions {
    fields.words_in_all(division.fields) == words_in(text.char_list())
  }

  // Guessed words stay in brackets, and no others get any, even on a card with a stray bracket.
  claim every division in result.divisions {
    fields.bracketing_in_all(division.fields) == bracketing(text.char_list(), 0, 0)
  }

  claim if brackets_pair_up(text.char_list()) {
    every division in result.divisions { fields.close_their_brackets(division.fields) }
  }

  // A card with a tie or a remainder is always doubtful.
  claim if result.divisions is [best, rival, ..] and best.score == rival.score {
    result.doubts.has(:tie)
  }

  claim if result.divisions[0].fields.any(field => field.slot.is_remainder()) {
    result.doubts.has(:remainder)
  }

  // So is a card with a full-width separator or bracket, and no other card has that doubt.
  claim result.doubts.has(:wide_mark) == text.char_list().any(char => meaning.is_wide_mark(char))

  card = Card(text)
  first = first_slot(card)
  junctions = scoring.junctions(card)
  paths = search.best_paths(junctions, first, close_margin, Int(limit) + 1)
  divisions = paths.first_items(limit).map(path => {
    Division { score: path.score, fields: fields.cut(card, first, path.choices) }
  })

  prove every later in 0..divisions.size {
    every at in 0..later {
      not fields.look_alike(divisions[at].fields, divisions[later].fields)
    }
  } by {
    different_cuts_look_different(
      card,
      junctions,
      first,
      paths[at].choices,
      paths[later].choices,
      divisions[at].fields,
      divisions[later].fields,
    )
  }

  prove if divisions.get(1)?.score != divisions[0].score {
    every rival: List<Choice> {
      if score(card, junctions, rival) == paths[0].score { rival == paths[0].choices }
    }
  } by {
    prove every path in paths[1..] { path.score < paths[0].score }
  }

  prove every at, division in divisions {
    order.is_conventional(fields.slots_in(division.fields))
  } by {
    totals.allowed_is_conventional(junctions, first, paths[at].choices)
  }

  doubts = doubts_about(card, junctions, paths[0].choices, divisions)
  Reading { divisions, has_more: paths.size > limit, doubts }
}

// At the first mark where they differ, only one has a field, or their fields have different labels.
proof fn different_cuts_look_different(
  card: Card,
  junctions: [Junction],
  first: Slot,
  one: [Choice],
  other: [Choice],
  one_fields: [Field],
  other_fields: [Field],
) {
  require one != other,
    score_of(junctions, first, one) is not none,
    score_of(junctions, first, other) is not none
  require fields.are_cut_as(one_fields, card, one), fields.are_cut_as(other_fields, card, other)
  claim not fields.look_alike(one_fields, other_fields)

  totals.some_label_differs(junctions, first, one, other)
  if not fields.look_alike(one_fields, other_fields) { return }
  last = one_fields.size - 1
  prove every at in 0..one.size { totals.label_of(one[at]) == totals.label_of(other[at]) } by {
    fields.alike_fields_start_alike(
      one_fields[..last],
      one_fields[last].slot,
      other_fields[..last],
      other_fields[last].slot,
      meaning.words_before(card.chars, card.marks[at].start),
    )
  }
}

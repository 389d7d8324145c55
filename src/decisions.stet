// What a reviewer has decided that a card's fields are.
import ./fields { Field }
import ./guesses { bracketing }
import ./likeness { Likeness, likeness }
import ./meaning { are_alike, squeezed, words_in }
import ./report { printable }
import ./wording { Wording, is_wording_of }
import ./words

// A mistake in a decisions file. Its source is the file and the line, as in "d.txt:2".
pub data Refusal { source: Text, reason: Text }

// The card and the fields are as the list would show them, with control characters spelled out.
pub type Decision {
  pub readonly source: Text,  // This is where its `chosen` is.
  pub readonly card: Text,
  pub readonly fields: List<Field>,
}
  claim @fields.size > 0 and wording.is_kept(@card.char_list(), @fields)

pub fn Decision.new(source: Str, card: Str, take chosen: List<Field>) -> Decision {
  claim succeeds == ((old chosen).size > 0 and wording.is_kept(card.char_list(), old chosen))
  claim if succeeds { result.card == card and result.fields == old chosen }

  if chosen.is_empty() {
    fail Refusal { source, reason: "`chosen` has no fields below it" }
  }

  if wording.first_difference(card.char_list(), chosen) is some(difference) {
    fail Refusal { source, reason: difference.message() }
  }

  Decision { source, card, fields: chosen }
}

// Puts the card's own words in place of the fields' words, one for one.
fn respelled(chosen: [Field], card: [Char]) -> List<Field> {
  spellings = wording.spellings(card)
  var found = List<Field>(), words_done = 0
  for field in chosen {
    var chars = List<Char>(), from = 0
    for word in words.find(field.chars) {
      chars.extend(field.chars[from..word.start])
      chars.extend(spellings[words_done])
      words_done += 1
      from = word.end
    }

    chars.extend(field.chars[from..])
    found.push(Field { slot: field.slot, chars })
  }

  found
}

// The record of a card that the list would show with this decision's words. A card can have
// "<U+001B>" typed on it too, so only the card can say which of those stand for control characters.
pub fn Decision.fields_for(self, card: Str) -> List<Field> {
  claim wording.is_kept(card.char_list(), result)
  claim if card == @card or wording.is_kept(card.char_list(), @fields) { result == @fields }

  if card == @card or wording.first_difference(card.char_list(), @fields) is none { return @fields }
  restored = respelled(@fields, card.char_list())
  if wording.first_difference(card.char_list(), restored) is not none {
    panic("spelling out a control character neither parts nor joins words")
  }

  restored
}

// Two decisions agree if they have the same outline: the same labels in order, with alike texts.
type Outline = List<(Text, Likeness)>

spec fn agree(one: Decision, other: Decision) -> Bool { outline_of(one) == outline_of(other) }

spec fn outline_of(decision: Decision) -> [(Text, List<Char>)] {
  decision.fields.map(field => ("{field.slot.label}", squeezed(field.chars)))
}

fn Decision.outline(self) -> Outline {
  claim result == outline_of(self)

  @fields.map(field => ("{field.slot.label}", likeness(field.chars)))
}

// The decisions for texts that are alike, each named by its card.
data Family {
  first: Text,
  dissenter: Text? = none,  // This is one that disagrees with the first.
  // "New York" is like "NewYork", but a decision mustn't join or part a card's words. So this has
  // the first with each wording.
  first_by_wording: Map<Wording, Text> = Map(),
}

data Mention { source: Text, card: Text }

// The first of these cards that has this likeness, and these words inside these many brackets.
spec fn first_typing(cards: [Text], key: [Char], spelled: [List<Char>], depths: [Int]) -> Text? {
  cards.first_where(card => {
    chars = card.char_list()
    squeezed(chars) == key and words_in(chars) == spelled and bracketing(chars, 0, 0) == depths
  })
}

spec fn all_agree(by_card: Map<Text, Decision>, key: [Char]) -> Bool {
  every card, one in by_card {
    every text, other in by_card {
      if squeezed(card.char_list()) == key == squeezed(text.char_list()) { agree(one, other) }
    }
  }
}

pub type Decisions {
  pub readonly by_card: Map<Text, Decision> = Map(),
  families: Map<Likeness, Family> = Map(),
  mentions: List<Mention> = [],  // There's one for each `chosen`, even where two are equal.
}
  claim every card, decision in @by_card { decision.card == card }

  // Each decision is in its family, and agrees with the first unless there's a dissenter.
  claim every card, decision in @by_card {
    @families.get(squeezed(card.char_list())) is some(family)
      and (any worded, _ in family.first_by_wording { is_wording_of(card.char_list(), worded) })
      and (family.dissenter is not none
        or (@by_card.get(family.first) is some(first) and agree(first, decision)))
  }

  // A family's index is true.
  claim every key, family in @families {
    every worded, card in family.first_by_wording {
      @by_card.has(card)
        and squeezed(card.char_list()) == key
        and is_wording_of(card.char_list(), worded)
        and first_typing(@by_card.keys(), key, worded.words, worded.depths) == card
    }
  }

  // Its first and its dissenter belong to it, and do disagree.
  claim every key, family in @families {
    @by_card.get(family.first) is some(first)
      and squeezed(family.first.char_list()) == key
      and if family.dissenter is some(card) {
        squeezed(card.char_list()) == key
          and @by_card.get(card) is some(other)
          and not agree(first, other)
      }
  }

pub fn Decisions.new() -> Decisions { Decisions {} }

pub fn Decisions.add(edit self, decision: Decision) {
  // A decision is refused only if an earlier one for its card differs. Otherwise it's in force.
  claim fails
    == ((old @by_card).get(decision.card) is some(earlier) and earlier.fields != decision.fields)
  claim if succeeds {
    @by_card.get(decision.card) is some(kept) and kept.fields == decision.fields
  }

  // It overrules no earlier one, and is no other card's own.
  claim every card: Text {
    if card != decision.card or (old @by_card).has(card) {
      @by_card.get(card) == (old @by_card).get(card)
    }
  }

  if @by_card.get(decision.card) is some(earlier) {
    if earlier.fields != decision.fields {
      reason = "this differs from the decision for the same card at {earlier.source}"
      fail Refusal { source: decision.source, reason }
    }
  } else {
    chars = decision.card.char_list()
    (key, worded) = (likeness(chars), Wording.of(chars))
    spec cards = @by_card.keys()
    prove if not (@families.get(key) is some(kin) and kin.first_by_wording.has(worded)) {
      first_typing(cards, key, worded.words, worded.depths) is none
    }

    @by_card[decision.card] = decision
    prove @by_card.keys() == cards + [decision.card]
    prove every other_key, kin in @families {
      every other, card in kin.first_by_wording {
        first_typing(cards + [decision.card], other_key, other.words, other.depths) == card
      }
    }

    prove if first_typing(cards, key, worded.words, worded.depths) is none {
      first_typing(cards + [decision.card], key, worded.words, worded.depths) == decision.card
    }

    edit family = @families.get_or_insert(key, Family { first: decision.card })
    if @by_card[family.first].outline() != decision.outline() { family.dissenter = decision.card }
    _ = family.first_by_wording.get_or_insert(worded, decision.card)
  }

  @mentions.push(Mention { source: decision.source, card: decision.card })
}

// A card's own decision comes first. Otherwise, if those for texts like it all agree, it takes the
// first that has its words.
pub fn Decisions.for_card(self, card: Str) -> read Decision? {
  spec listed = printable(card).char_list()
  claim if @by_card.get(printable(card)) is some(own) { result == own }

  // Whichever it takes is for a text that's like it, and keeps its words and guesses.
  claim if result is some(taken) {
    @by_card.get(taken.card) == taken
      and are_alike(taken.card.char_list(), listed)
      and wording.is_kept(listed, taken.fields)
  }

  // It takes another card's only if all those that it's like agree.
  claim if result is some(taken) and not @by_card.has(printable(card)) {
    every text, other in @by_card {
      if are_alike(text.char_list(), listed) { agree(taken, other) }
    }
  }

  // And if they do, it takes the first that has its words.
  claim if not @by_card.has(printable(card)) and all_agree(@by_card, squeezed(listed)) {
    result?.card
      == first_typing(@by_card.keys(), squeezed(listed), words_in(listed), bracketing(listed, 0, 0))
  }

  if @by_card.is_empty() { return none }  // This keeps a run without decisions fast.

  shown = printable(card)
  if @by_card.get(shown) is some(own) { return own }

  chars = shown.char_list()
  family = try @families.get(likeness(chars))
  if family.dissenter is not none { return none }
  @by_card.get(try family.first_by_wording.get(Wording.of(chars)))
}

// The card's likeness, if any decision is for a text like it.
pub fn Decisions.likeness_matched(self, card: Str) -> Likeness? {
  if @by_card.is_empty() { return none }

  found = likeness(printable(card).char_list())
  if @families.has(found) { found } else { none }
}

// Where the decisions are whose cards have none of these likenesses.
pub fn Decisions.sources_except(self, matched: Set<Likeness>) -> List<Text> {
  @mentions
    .filter(mention => not matched.has(likeness(mention.card.char_list())))
    .map(mention => mention.source)
}

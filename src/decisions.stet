// What a reviewer has decided that a card's fields are.
import ./fields { Field }
import ./likeness { Likeness, likeness }
import ./report { printable }
import ./wording
import ./words

// A mistake in a decisions file. Its source is the file and the line, as in "d.txt:2".
pub data Refusal { source: Text, reason: Text }

// The card and the fields are as the list would show them, with control characters spelled out.
pub type Decision {
  pub readonly source: Text,  // This is where its `chosen` is.
  pub readonly card: Text,
  pub readonly fields: List<Field>,
}
  claim @fields.size > 0 and wording.is_kept(@card.char_list(), @fields)

pub fn Decision.new(source: Str, card: Str, take chosen: List<Field>) -> Decision {
  claim succeeds == ((old chosen).size > 0 and wording.is_kept(card.char_list(), old chosen))
  claim if succeeds { result.card == card and result.fields == old chosen }

  if chosen.is_empty() {
    fail Refusal { source, reason: "`chosen` has no fields below it" }
  }

  if wording.first_difference(card.char_list(), chosen) is some(difference) {
    fail Refusal { source, reason: difference.message() }
  }

  Decision { source, card, fields: chosen }
}

// Puts the card's own words in place of the fields' words, one for one.
fn respelled(chosen: [Field], card: [Char]) -> List<Field> {
  spellings = wording.spellings(card)
  var found = List<Field>(), words_done = 0
  for field in chosen {
    var chars = List<Char>(), from = 0
    for word in words.find(field.chars) {
      chars.extend(field.chars[from..word.start])
      chars.extend(spellings[words_done])
      words_done += 1
      from = word.end
    }

    chars.extend(field.chars[from..])
    found.push(Field { slot: field.slot, chars })
  }

  found
}

// The record of a card that the list would show with this decision's words. A card can have
// "<U+001B>" typed on it too, so only the card can say which of those stand for control characters.
pub fn Decision.fields_for(self, card: Str) -> List<Field> {
  claim wording.is_kept(card.char_list(), result)
  claim if card == @card { result == @fields }

  if card == @card { return @fields }
  restored = respelled(@fields, card.char_list())
  if wording.first_difference(card.char_list(), restored) is not none {
    panic("spelling out a control character neither parts nor joins words")
  }

  restored
}

// Two decisions agree if they have the same outline: the same labels in order, with alike texts.
type Outline = List<(Text, Likeness)>

fn Decision.outline(self) -> Outline {
  @fields.map(field => ("{field.slot.label}", likeness(field.chars)))
}

// The decisions for texts that are alike.
data Family {
  outline: Outline?,  // This is none once any two of them disagree.
  // "New York" is like "NewYork", but a decision mustn't join or part a card's words. So this has
  // the card of the first decision with each list of words.
  first_by_words: Map<Words, Text> = Map(),
}

type Words = List<List<Char>>

data Mention { source: Text, card: Text }

pub type Decisions {
  pub readonly by_card: Map<Text, Decision> = Map(),
  families: Map<Likeness, Family> = Map(),
  mentions: List<Mention> = [],  // There's one for each `chosen`, even where two are equal.
}
  claim every card, decision in @by_card { decision.card == card }

pub fn Decisions.new() -> Decisions { Decisions {} }

pub fn Decisions.add(edit self, decision: Decision) {
  // A decision is refused only if an earlier one for its card differs. Otherwise it's in force.
  claim fails
    == ((old @by_card).get(decision.card) is some(earlier) and earlier.fields != decision.fields)
  claim if succeeds {
    @by_card.get(decision.card) is some(kept) and kept.fields == decision.fields
  }

  // It overrules no earlier one, and is no other card's own.
  claim every card: Text {
    if card != decision.card or (old @by_card).has(card) {
      @by_card.get(card) == (old @by_card).get(card)
    }
  }

  if @by_card.get(decision.card) is some(earlier) {
    if earlier.fields != decision.fields {
      reason = "this differs from the decision for the same card at {earlier.source}"
      fail Refusal { source: decision.source, reason }
    }
  } else {
    @by_card[decision.card] = decision
    chars = decision.card.char_list()
    outline = decision.outline()
    edit family = @families.get_or_insert(likeness(chars), Family { outline })
    if family.outline != outline { family.outline = none }
    _ = family.first_by_words.get_or_insert(wording.spellings(chars), decision.card)
  }

  @mentions.push(Mention { source: decision.source, card: decision.card })
}

// A card's own decision comes first. Otherwise, if those for texts like it all agree, it takes the
// first that has its words.
pub fn Decisions.for_card(self, card: Str) -> read Decision? {
  if @by_card.is_empty() { return none }  // This keeps a run without decisions fast.

  shown = printable(card)
  if @by_card.get(shown) is some(own) { return own }

  chars = shown.char_list()
  family = try @families.get(likeness(chars))
  if family.outline is none { return none }
  @by_card.get(try family.first_by_words.get(wording.spellings(chars)))
}

// The card's likeness, if any decision is for a text like it.
pub fn Decisions.likeness_matched(self, card: Str) -> Likeness? {
  if @by_card.is_empty() { return none }

  found = likeness(printable(card).char_list())
  if @families.has(found) { found } else { none }
}

// Where the decisions are whose cards have none of these likenesses.
pub fn Decisions.sources_except(self, matched: Set<Likeness>) -> List<Text> {
  @mentions
    .filter(mention => not matched.has(likeness(mention.card.char_list())))
    .map(mention => mention.source)
}

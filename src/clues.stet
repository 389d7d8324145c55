// Looks at the words after a mark for signs of which field would start there.
import ./cards { Card, Kind }
import ./dates
import ./phrases { phrase, starts_with_entry }
import ./vocabulary
import ./words { Word }

pub type Clue =
  | lowercase
  | article
  | role              // edited by
  | credit            // wood engravings by
  | full_name         // Jane Austen
  | single_name       // Shakespeare
  | edition           // 2nd rev. ed.
  | possible_edition  // Penguin classics ed.
  | place
  | publisher
  | year
  | extent  // xii, 300 p.
  | parenthesis
  | note
  | isbn

fn name_clue(phrase: [Word]) -> Clue? {
  if phrase[0].is_in(vocabulary.roles) { return :role }
  if phrase[0].shape is :lowercase and phrase.any(word => word.is_in(vocabulary.credit_words)) {
    return :credit
  }

  is_name = phrase[0].shape is :capitalized and phrase.all(word => {
    word.shape is :capitalized | :other or word.is_in(vocabulary.name_particles)
  })

  if not is_name { none } else if phrase.size > 1 { :full_name } else { :single_name }
}

fn edition_clue(phrase: [Word]) -> Clue? {
  at = try phrase.find_where(word => word.is_in(vocabulary.edition_words))
  if at == 0 { return none }  // "Ed. by Smith" and "Ed McBain" are people.
  is_certain = phrase[..at].all(word => {
    word.shape is :number
      or word.is_in(vocabulary.edition_adjectives)
      or word.is_in(vocabulary.edition_conjunctions)
  })

  starts_midway = phrase[0].is_in(vocabulary.edition_conjunctions)
  if is_certain and not starts_midway { :edition } else { :possible_edition }
}

fn is_extent(phrase: [Word]) -> Bool {
  // The "v" of "3 v." is a unit, but that of "v, 30 p." is a number.
  for at, word in phrase {
    if (at > 0 and word.is_in(vocabulary.extent_units)) or is_number_with_unit(word) { return true }
    if word.shape is not :number and not word.is_roman() { break }
  }

  false
}

// Accepts the "300p" of a typist who dropped the space.
fn is_number_with_unit(word: Word) -> Bool {
  word.number_suffix() is some(unit) and vocabulary.extent_units.has(unit)
}

// Whether words in parentheses count pages, as "(xii, [4], 300 p.)" and "(p. 301-600)" do.
fn is_page_count(phrase: [Word]) -> Bool {
  at = phrase.find_where(word => word.is_in(vocabulary.extent_units) or is_number_with_unit(word))
    else return false
  count = phrase[..at]
  are_numbers = count.all(word => {
    word.shape is :number
      or word.is_roman()
      or word.key.is_empty()
      or word.is_in(vocabulary.approximations)
  })

  // "(Vivid pages)" and "(Pages from history)" are names.
  is_name = phrase[0].shape is :capitalized and not count.any(word => word.shape is :number)
  are_numbers and not is_name
}

// Returns the clues in the words after the card's mark with this index.
pub fn after(card: Card, mark: Size) -> List<Clue> {
  short = phrase(card, mark, [:abbreviation])
  hyphenated = phrase(card, mark, [:abbreviation, :hyphen])
  first = short[0]

  var clues = List<Clue>()
  if first.shape is :lowercase { clues.push(:lowercase) }
  if first.shape is :capitalized and first.is_in(vocabulary.articles) { clues.push(:article) }
  if name_clue(hyphenated) is some(clue) { clues.push(clue) }

  // The periods and commas are for "2. Aufl." and "2nd, rev. ed."
  across: List<Kind> = if first.shape is :number {
    [:abbreviation, :period, :comma]
  } else {
    [:abbreviation]
  }

  if edition_clue(phrase(card, mark, across)) is some(clue) { clues.push(clue) }

  // "Oxford University Press" is a publisher, though it starts with a place.
  if short.any(word => word.is_in(vocabulary.publisher_words))
      or starts_with_entry(short, vocabulary.unknown_publisher) {
    clues.push(:publisher)
  } else if starts_with_entry(short, vocabulary.places) {
    clues.push(:place)
  }

  if dates.can_start_after(card, mark) { clues.push(:year) }

  opens_parenthesis = card.chars[first.start] == '('
  counts_pages =
    opens_parenthesis and is_page_count(phrase(card, mark, [:abbreviation, :comma, :hyphen]))
  if counts_pages or is_extent(phrase(card, mark, [:comma])) { clues.push(:extent) }
  if opens_parenthesis and not counts_pages { clues.push(:parenthesis) }

  if starts_with_entry(short, vocabulary.note_openers) { clues.push(:note) }
  if first.key.starts_with("isbn") { clues.push(:isbn) }
  clues
}

// Looks at the words after a mark for signs of which field would start there.
import ./cards { Card, Kind, Mark }
import ./vocabulary
import ./words { Word, is_dash }

pub type Clue =
  | lowercase
  | article
  | role              // edited by
  | credit            // wood engravings by
  | full_name         // Jane Austen
  | single_name       // Shakespeare
  | edition           // 2nd rev. ed.
  | possible_edition  // Penguin classics ed.
  | place
  | publisher
  | year
  | extent  // xii, 300 p.
  | parenthesis
  | note
  | isbn

// A field shows what it is in its first few words. Looking no further keeps the time for a card
// in proportion to its length.
const lookahead = 8

// The first words after a mark, up to the next mark that isn't inside the phrase.
fn phrase_where(card: Card, mark: Size, is_inside: fn(Mark) -> Bool) -> [Word] {
  start = card.marks[mark].next_word
  end = min(start + lookahead, card.words.size)
  for later in card.marks[mark + 1..] {
    if later.next_word >= end { break }
    if not is_inside(later) { return card.words[start..later.next_word] }
  }

  card.words[start..end]
}

fn phrase(card: Card, mark: Size, across: [Kind]) -> [Word] {
  phrase_where(card, mark, later => across.has(later.kind))
}

fn starts_with_entry(phrase: [Word], entries: Set<Text>) -> Bool {
  var key = ""
  for word in phrase.first_items(3) {
    key.add(word.key)
    if entries.has(key) { return true }
    key.push('_')
  }

  false
}

fn name_clue(phrase: [Word]) -> Clue? {
  if phrase[0].is_in(vocabulary.roles) { return :role }
  if phrase[0].shape is :lowercase and phrase.any(word => word.key == "by") { return :credit }
  is_name = phrase[0].shape is :capitalized and phrase.all(word => {
    word.shape is :capitalized | :other or word.is_in(vocabulary.name_particles)
  })

  if not is_name { none } else if phrase.size > 1 { :full_name } else { :single_name }
}

fn edition_clue(phrase: [Word]) -> Clue? {
  at = try phrase.find_where(word => word.is_in(vocabulary.edition_words))
  if at == 0 { return none }  // "Ed. by Smith" and "Ed McBain" are people.
  is_certain = phrase[..at].all(word => {
    word.shape is :number or word.is_in(vocabulary.edition_adjectives) or word.key == "and"
  })

  if is_certain and phrase[0].key != "and" { :edition } else { :possible_edition }
}

const roman_digits = ascii_set("ivxlcdm")

fn is_roman(word: Word) -> Bool {
  not word.key.is_empty() and word.key.bytes.all(byte => roman_digits.has(byte))
}

fn is_roman_year(word: Word) -> Bool {
  is_roman(word) and word.key.size > 2 and word.key.first_bytes(2) is "md" | "mc" | "mm"
}

// A year can have a letter before it, for its copyright.
fn number_in_date(word: Word) -> Int? {
  word.key.trim_prefix("c").trim_prefix("p").parse_digits(10)
}

// Accepts 1987, c1987, 198-, 19-- and MDCCLX.
pub fn is_year(chars: [Char], word: Word) -> Bool {
  if is_roman_year(word) { return true }
  number = number_in_date(word) else return false
  is_unfinished = chars.get(word.end) is some(next) and is_dash(next)
  1400 <= number < 2200 or (is_unfinished and (14 <= number < 22 or 140 <= number < 220))
}

const digits = ascii_set("0123456789")

// What follows the digits of a number, as in "5th" and "300p".
fn number_suffix(word: Word) -> Str? {
  if word.shape is :number { word.key.trim_start_chars(digits) } else { none }
}

fn is_day(word: Word) -> Bool {
  suffix = number_suffix(word) else return false
  suffix is "" | "st" | "nd" | "rd" | "th" and word.key.size - suffix.size <= 2
}

// Whether these words can be all of a date that comes before its year, like "Sept. 5" or "cop."
fn can_lead_to_year(lead: [Word]) -> Bool {
  rest = match lead {
    [.., d, l] if d.key == "d" and l.key == "l" => lead[..lead.size - 2]
    [.., misprint, i, e]
      if number_in_date(misprint) is not none and i.key == "i" and e.key == "e" =>
        lead[..lead.size - 3]
    else => lead
  }

  has_month = rest.any(word => word.is_in(words.months))
  rest.all(word => {
    word.key.is_empty()
      or word.is_in(vocabulary.before_year)
      or word.is_in(vocabulary.year_prefixes)
      or (has_month and is_day(word))
  })
}

// Whether a date can have this mark before its year, as in "cop. 1984" and "Sept. 5-6, 1906".
pub fn can_be_before_year(card: Card, mark: Mark) -> Bool {
  previous = card.words[mark.next_word - 1]
  match mark.kind {
    :abbreviation => true
    :period => previous.is_in(vocabulary.year_prefixes)
    :hyphen => is_day(previous)
    :comma => is_day(previous) or previous.is_in(words.months) or previous.key == "e"
    else => false
  }
}

fn is_date(card: Card, mark: Size) -> Bool {
  phrase = phrase_where(card, mark, later => can_be_before_year(card, later))
  if starts_with_entry(phrase, vocabulary.no_date) { return true }
  at = phrase.find_where(word => is_year(card.chars, word)) else return false

  // "1540 Broadway" is an address, and "1540 p." is a long book.
  if phrase.get(at + 1) is some(next)
      and (next.shape is :capitalized or next.is_in(vocabulary.units)) {
    return false
  }

  can_lead_to_year(phrase[..at])
}

fn can_be_in_date(word: Word) -> Bool {
  word.key.is_empty()
    or number_in_date(word) is not none
    or is_roman_year(word)
    or word.is_in(vocabulary.before_year)
    or word.is_in(vocabulary.in_date)
}

// Whether this is a date and nothing else, and doesn't stop short of a year, as "[ca.]" does.
pub fn is_whole_date(chars: [Char]) -> Bool {
  date = words.find(chars)
  var from = 0
  for at, word in date {
    if not is_year(chars, word) { continue }
    lead = date[from..at]
    if not (lead.all(can_be_in_date) or can_lead_to_year(lead)) { return false }
    from = at + 1
  }

  stops_short =
    date.last() is some(last) and (last.is_in(vocabulary.before_year) or last.key == "e")
  date[from..].all(can_be_in_date) and not stops_short
}

fn is_extent(phrase: [Word]) -> Bool {
  // The "v" of "3 v." is a unit, but that of "v, 30 p." is a number.
  for at, word in phrase {
    if (at > 0 and word.is_in(vocabulary.units)) or is_number_with_unit(word) { return true }
    if word.shape is not :number and not is_roman(word) { break }
  }

  false
}

// Accepts the "300p" of a typist who dropped the space.
fn is_number_with_unit(word: Word) -> Bool {
  number_suffix(word) is some(unit) and vocabulary.units.has(unit)
}

// Whether words in parentheses count pages, as "(xii, [4], 300 p.)" and "(p. 301-600)" do.
fn is_page_count(phrase: [Word]) -> Bool {
  at = phrase.find_where(word => word.is_in(vocabulary.units) or is_number_with_unit(word))
    else return false
  count = phrase[..at]
  are_numbers = count.all(word => word.shape is :number or is_roman(word) or word.key is "" | "ca")

  // "(Vivid pages)" and "(Pages from history)" are names.
  is_name = phrase[0].shape is :capitalized and not count.any(word => word.shape is :number)
  are_numbers and not is_name
}

// Returns the clues in the words after the card's mark with this index.
pub fn after(card: Card, mark: Size) -> List<Clue> {
  short = phrase(card, mark, [:abbreviation])
  hyphenated = phrase(card, mark, [:abbreviation, :hyphen])
  first = short[0]

  var clues = List<Clue>()
  if first.shape is :lowercase { clues.push(:lowercase) }
  if first.shape is :capitalized and first.is_in(vocabulary.articles) { clues.push(:article) }
  if name_clue(hyphenated) is some(clue) { clues.push(clue) }

  // The periods and commas are for "2. Aufl." and "2nd, rev. ed."
  across: List<Kind> = if first.shape is :number {
    [:abbreviation, :period, :comma]
  } else {
    [:abbreviation]
  }

  if edition_clue(phrase(card, mark, across)) is some(clue) { clues.push(clue) }

  // "Oxford University Press" is a publisher, though it starts with a place.
  if short.any(word => word.is_in(vocabulary.publisher_words))
      or starts_with_entry(short, vocabulary.unknown_publisher) {
    clues.push(:publisher)
  } else if starts_with_entry(short, vocabulary.places) {
    clues.push(:place)
  }

  if is_date(card, mark) { clues.push(:year) }

  opens_parenthesis = card.chars[first.start] == '('
  counts_pages =
    opens_parenthesis and is_page_count(phrase(card, mark, [:abbreviation, :comma, :hyphen]))
  if counts_pages or is_extent(phrase(card, mark, [:comma])) { clues.push(:extent) }
  if opens_parenthesis and not counts_pages { clues.push(:parenthesis) }

  if starts_with_entry(short, vocabulary.note_openers) { clues.push(:note) }
  if first.key.starts_with("isbn") { clues.push(:isbn) }
  clues
}

// Recognizes years and dates. A date has a year, and may have a lead-in before it, such as the
// "Sept. 5," of "Sept. 5, 1906" or the "cop." of "cop. 1984".
//
// Before a card is divided, `can_start_after` and `fits_lead_in` help to score its marks.
// Afterwards, `DateField.is_odd` looks for faults in the field that became the date.
import ./cards { Card, Mark }
import ./phrases
import ./vocabulary
import ./words { Word, is_dash }

fn is_roman_year(word: Word) -> Bool {
  word.is_roman() and word.key.size > 2 and word.key.first_bytes(2) is "md" | "mc" | "mm"
}

// A year can have a letter before it, for its copyright.
fn number_in_date(word: Word) -> Int? {
  word.key.trim_prefix("c").trim_prefix("p").parse_digits(10)
}

// Accepts 1987, c1987, 198-, 19-- and MDCCLX.
pub fn is_year(chars: [Char], word: Word) -> Bool {
  if is_roman_year(word) { return true }
  number = number_in_date(word) else return false
  is_unfinished = chars.get(word.end) is some(next) and is_dash(next)
  1400 <= number < 2200 or (is_unfinished and (14 <= number < 22 or 140 <= number < 220))
}

// Whether the word with this index is a year, or the "45" of "1939-45".
pub fn ends_year(card: Card, at: Size) -> Bool {
  word = card.words[at]
  is_year(card.chars, word)
    or (card.words.get(at - 1) is some(first)
      and is_year(card.chars, first)
      and first.key.size >= 4  // The "16-" of "John 3:16-4:2" looks like an unfinished year.
      and card.chars[first.end..word.start].all(words.is_short_dash))
}

fn is_day(word: Word) -> Bool {
  suffix = word.number_suffix() else return false
  word.key.size - suffix.size <= 2 and (suffix.is_empty() or vocabulary.ordinal_endings.has(suffix))
}

// Whether the word can be the end of "i.e.", so that a corrected year should follow it.
fn ends_correction(word: Word) -> Bool { word.is_in(vocabulary.correction_ends) }

// Leaves out a "D.L." at the end of these words, or a misprint and its "i.e.": "1096 [i.e."
fn without_last_initials(lead: [Word]) -> [Word] {
  [.., first, second] = lead else return lead
  initials = "{first.key}_{second.key}"
  before = lead[..lead.size - 2]
  if vocabulary.legal_deposit.has(initials) { return before }

  is_after_number = before.last() is some(misprint) and number_in_date(misprint) is not none
  if is_after_number and vocabulary.corrections.has(initials) { return before[..before.size - 1] }

  lead
}

// Whether these words can be all of a date that comes before its year.
fn is_lead_in(lead: [Word]) -> Bool {
  rest = without_last_initials(lead)
  has_month = rest.any(word => word.is_in(vocabulary.months))
  rest.all(word => {
    word.key.is_empty()
      or word.is_in(vocabulary.before_year)
      or word.is_in(vocabulary.year_prefixes)
      or (has_month and is_day(word))
  })
}

// Whether a lead-in can have this mark in it or at its end, as in "cop. 1984", "Sept. 5-6, 1906"
// and "1096 [i.e., 1906]". This goes by the mark and the word before it, and doesn't look for the
// year.
pub fn fits_lead_in(card: Card, mark: Mark) -> Bool {
  previous = card.words[mark.next_word - 1]
  match mark.kind {
    :abbreviation => true
    :period => previous.is_in(vocabulary.year_prefixes)
    :hyphen => is_day(previous)
    :comma => is_day(previous) or previous.is_in(vocabulary.months) or ends_correction(previous)
    else => false
  }
}

// Whether the words after the mark with this index start as a date does: with a year and any
// lead-in, or with something like "n.d."
pub fn can_start_after(card: Card, mark: Size) -> Bool {
  phrase = phrases.phrase_where(card, mark, later => fits_lead_in(card, later))
  if phrases.starts_with_entry(phrase, vocabulary.no_date) { return true }
  at = phrase.find_where(word => is_year(card.chars, word)) else return false

  // "1540 Broadway" is an address, and "1540 p." is a long book.
  if phrase.get(at + 1) is some(next)
      and (next.shape is :capitalized or next.is_in(vocabulary.extent_units)) {
    return false
  }

  is_lead_in(phrase[..at])
}

// Whether a date can have this word anywhere. The "cop" and the "5th" of a lead-in aren't such
// words, since they need a year after them.
fn fits_anywhere(word: Word) -> Bool {
  word.key.is_empty()
    or number_in_date(word) is not none
    or is_roman_year(word)
    or word.is_in(vocabulary.before_year)
    or word.is_in(vocabulary.in_date)
}

// Whether a date has words that are no part of one, as in "1908. Lacks a map".
fn has_other_words(chars: [Char], date: [Word]) -> Bool {
  var from = 0
  for at, word in date {
    if not is_year(chars, word) { continue }
    lead = date[from..at]
    if not (lead.all(fits_anywhere) or is_lead_in(lead)) { return true }
    from = at + 1
  }

  not date[from..].all(fits_anywhere)
}

// Whether a date ends where a year should follow, as "[ca.]" and "1096 [i.e.]" do.
fn stops_short(date: [Word]) -> Bool {
  date.last() is some(last) and (last.is_in(vocabulary.before_year) or ends_correction(last))
}

// The field that a division labels as the date, and what's on each side of it.
pub data DateField {
  publisher: [Char]?,  // This is the field before, if that's a publisher.
  opening: Mark,
  chars: [Char],
  closing: Mark?,  // There's none if the date ends the card.
}

// The mark after the date may have taken the dashes of an unfinished year: "198- 3 v."
fn DateField.may_have_lost_dashes(self, card: Card) -> Bool {
  @closing is some(mark) and card.may_shorten_year(mark)
}

// The publisher's comma may be where the date really starts: "Minuit, dép. lég. 1984".
fn DateField.may_start_in_publisher(self) -> Bool {
  @publisher is some(name) and name.has(',') and @opening.kind is not :comma
}

// Whether the field has more than the date in it, or may have less.
pub fn DateField.is_odd(self, card: Card) -> Bool {
  date = words.find(@chars)
  has_other_words(@chars, date)
    or stops_short(date)
    or @may_have_lost_dashes(card)
    or @may_start_in_publisher()
}

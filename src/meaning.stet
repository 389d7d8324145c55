// What the claims mean by a card's words, and by texts that are alike. This is written apart from
// the code, and is never built.
import unicode

pub spec fn is_word_char(char: Char) -> Bool {
  char is not ' ' | ':' | '/' | ';' | '=' | ',' | '.' | '[' | ']'
    and char is not '-' | '\u{2010}'..='\u{2015}' | '\u{2212}'  // These are the dashes.
}

// Unicode has the full-width form of each ASCII character at a fixed distance from it.
pub spec fn is_wide_mark(char: Char) -> Bool {
  any mark in [':', '/', ';', '=', '[', ']'] { Int(char) == Int(mark) + 0xfee0 }
}

pub spec fn has_no_words(chars: [Char], start: Int, end: Int) -> Bool {
  0 <= start <= end <= chars.size and every at in start..end { not is_word_char(chars[at]) }
}

pub spec fn is_mid_word(chars: [Char], at: Int) -> Bool {
  0 < at < chars.size and is_word_char(chars[at - 1]) and is_word_char(chars[at])
}

// The longest runs of word characters, in order.
pub spec fn words_in(chars: [Char]) -> [List<Char>] {
  claim if chars.size > 0 and is_word_char(chars[chars.size - 1]) { result.size > 0 }

  last = chars.last() else return []
  before = words_in(chars[..chars.size - 1])
  if not is_word_char(last) { return before }
  if not is_mid_word(chars, chars.size - 1) { return before + [[last]] }
  before[..before.size - 1] + [before[before.size - 1] + [last]]
}

pub proof fn words_of_join(left: [Char], right: [Char]) {
  require not is_mid_word(left + right, left.size)
  claim words_in(left + right) == words_in(left) + words_in(right)

  if right.size > 0 { words_of_join(left, right[..right.size - 1]) }
}

pub proof fn words_of_punctuation(chars: [Char]) {
  require has_no_words(chars, 0, chars.size)
  claim words_in(chars).size == 0

  if chars.size > 0 { words_of_punctuation(chars[..chars.size - 1]) }
}

// Leaving out punctuation from `end` to `next` loses no word, and breaks none.
pub proof fn words_up_to_next(chars: [Char], start: Int, end: Int, next: Int) {
  require 0 <= start <= end, has_no_words(chars, end, next)
  require not is_mid_word(chars, start), not is_mid_word(chars, end)
  claim words_in(chars[..next]) == words_in(chars[..start]) + words_in(chars[start..end])
}

// How many words have started before this place.
pub spec fn words_before(chars: [Char], at: Int) -> Int {
  if 0 <= at <= chars.size { words_in(chars[..at]).size } else { 0 }
}

pub proof fn words_before_grows(chars: [Char], start: Int, end: Int) {
  require 0 <= start <= end <= chars.size, not is_mid_word(chars, start)
  claim words_before(chars, start) <= words_before(chars, end)
  claim (words_before(chars, start) == words_before(chars, end)) == has_no_words(chars, start, end)

  if start < end { words_before_grows(chars, start, end - 1) }
}

spec fn is_dash_of_any_kind(char: Char) -> Bool {
  char is '-' | '\u{2010}'..='\u{2015}' | '\u{2212}' or unicode.category(char) is :dash_punctuation
}

// The text without its spaces, and then with one hyphen for each run of dashes.
pub spec fn squeezed(chars: [Char]) -> [Char] {
  last = chars.last() else return []
  before = squeezed(chars[..chars.size - 1])
  if last == ' ' { return before }
  if not is_dash_of_any_kind(last) { return before + [last] }
  if before.last() == '-' { before } else { before + ['-'] }
}

pub spec fn are_alike(one: [Char], other: [Char]) -> Bool { squeezed(one) == squeezed(other) }

pub spec fn without_spaces_or_dashes(chars: [Char]) -> [Char] {
  chars.filter(char => char != ' ' and not is_dash_of_any_kind(char))
}

// A check on the definition above: no letter, digit or other mark can differ between alike texts.
pub proof fn only_spaces_and_dashes_differ(one: [Char], other: [Char]) {
  require are_alike(one, other)
  claim without_spaces_or_dashes(one) == without_spaces_or_dashes(other)
}

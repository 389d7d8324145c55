// What the claims mean by a card's words and guesses. This is written apart from the code, and is
// never built.

pub spec fn is_word_char(char: Char) -> Bool {
  char is not ' ' | ':' | '/' | ';' | '=' | ',' | '.' | '[' | ']' | '-' | '‐' | '–' | '—' | '―'
}

pub spec fn has_no_words(chars: [Char], start: Int, end: Int) -> Bool {
  0 <= start <= end <= chars.size and every at in start..end { not is_word_char(chars[at]) }
}

pub spec fn is_mid_word(chars: [Char], at: Int) -> Bool {
  0 < at < chars.size and is_word_char(chars[at - 1]) and is_word_char(chars[at])
}

// The longest runs of word characters, in order.
pub spec fn words_in(chars: [Char]) -> [List<Char>] {
  claim if chars.size > 0 and is_word_char(chars[chars.size - 1]) { result.size > 0 }

  last = chars.last() else return []
  before = words_in(chars[..chars.size - 1])
  if not is_word_char(last) { return before }
  if not is_mid_word(chars, chars.size - 1) { return before + [[last]] }
  before[..before.size - 1] + [before[before.size - 1] + [last]]
}

pub proof fn words_of_join(left: [Char], right: [Char]) {
  require not is_mid_word(left + right, left.size)
  claim words_in(left + right) == words_in(left) + words_in(right)

  if right.size > 0 { words_of_join(left, right[..right.size - 1]) }
}

pub proof fn words_of_punctuation(chars: [Char]) {
  require has_no_words(chars, 0, chars.size)
  claim words_in(chars).size == 0

  if chars.size > 0 { words_of_punctuation(chars[..chars.size - 1]) }
}

// Leaving out punctuation from `end` to `next` loses no word, and breaks none.
pub proof fn words_up_to_next(chars: [Char], start: Int, end: Int, next: Int) {
  require 0 <= start <= end, has_no_words(chars, end, next)
  require not is_mid_word(chars, start), not is_mid_word(chars, end)
  claim words_in(chars[..next]) == words_in(chars[..start]) + words_in(chars[start..end])
}

// How many more square brackets are opened than closed.
pub spec fn open_brackets(chars: [Char]) -> Int {
  chars.sum(char => if char == '[' { 1 } else if char == ']' { -1 } else { 0 })
}

pub spec fn brackets_pair_up(chars: [Char]) -> Bool {
  open_brackets(chars) == 0 and every at in 0..=chars.size { open_brackets(chars[..at]) >= 0 }
}

// For each word character, how many brackets it's inside, if the text itself is inside `outer`.
pub spec fn bracketing(chars: [Char], outer: Int) -> [Int] {
  last = chars.last() else return []
  before = chars[..chars.size - 1]
  bracketing(before, outer) + if is_word_char(last) { [outer + open_brackets(before)] } else { [] }
}

pub proof fn bracketing_of_join(left: [Char], right: [Char], outer: Int) {
  claim bracketing(left + right, outer)
    == bracketing(left, outer) + bracketing(right, outer + open_brackets(left))

  if right.size > 0 { bracketing_of_join(left, right[..right.size - 1], outer) }
}

pub proof fn bracketing_of_punctuation(chars: [Char], outer: Int) {
  require has_no_words(chars, 0, chars.size)
  claim bracketing(chars, outer).size == 0

  if chars.size > 0 { bracketing_of_punctuation(chars[..chars.size - 1], outer) }
}

pub proof fn bracketing_up_to_next(chars: [Char], start: Int, end: Int, next: Int) {
  require 0 <= start <= end, has_no_words(chars, end, next)
  claim bracketing(chars[..next], 0)
    == bracketing(chars[..start], 0) + bracketing(chars[start..end], open_brackets(chars[..start]))

  bracketing_of_join(chars[..start], chars[start..end], 0)
  bracketing_of_punctuation(chars[end..next], open_brackets(chars[..end]))
  bracketing_of_join(chars[..end], chars[end..next], 0)
}

// Whether these are the true depths, at least on a card whose brackets pair up.
pub spec fn are_depths_of(chars: [Char], depths: [Int]) -> Bool {
  depths.size == chars.size + 1
    and if brackets_pair_up(chars) {
      every at in 0..=chars.size { depths[at] == open_brackets(chars[..at]) }
    }
}

// What the claims mean by a guessed word. This is written apart from the code, and is never built.
//
// A `]` pairs with the nearest `[` before it that has no partner yet, and a word is a guess if it's
// inside such a pair. To describe a part of a card, these functions take `before`, the number of
// `[` that are waiting to its left, and `after`, the number of `]` that are waiting to its right.
import ./meaning { has_no_words, is_word_char }

pub spec fn opens(char: Char) -> Int {
  if char == '[' { 1 } else if char == ']' { -1 } else { 0 }
}

// How many `[` have no partner yet at the end of these characters.
pub spec fn unclosed(chars: [Char], before: Int) -> Int {
  claim if before >= 0 { result >= 0 }

  last = chars.last() else return before
  max(unclosed(chars[..chars.size - 1], before) + opens(last), 0)
}

// How many `]` need a partner from before these characters.
pub spec fn unopened(chars: [Char], after: Int) -> Int {
  claim if after >= 0 { result >= 0 }

  last = chars.last() else return after
  unopened(chars[..chars.size - 1], max(after - opens(last), 0))
}

// How many pairs of brackets are around the place before this character.
pub spec fn depth_at(chars: [Char], at: Int) -> Int {
  require 0 <= at <= chars.size

  min(unclosed(chars[..at], 0), unopened(chars[at..], 0))
}

pub spec fn are_depths_of(chars: [Char], depths: [Int]) -> Bool {
  depths.size == chars.size + 1 and every at in 0..=chars.size { depths[at] == depth_at(chars, at) }
}

// For each word character, how many pairs of brackets it's inside.
pub spec fn bracketing(chars: [Char], before: Int, after: Int) -> [Int] {
  last = chars.last() else return []
  rest = chars[..chars.size - 1]
  bracketing(rest, before, max(after - opens(last), 0))
    + if is_word_char(last) { [min(unclosed(rest, before), after)] } else { [] }
}

// The same, for a part of a card as it stands on the card.
pub spec fn bracketing_on_card(chars: [Char], start: Int, end: Int) -> [Int] {
  require 0 <= start <= end <= chars.size

  bracketing(chars[start..end], unclosed(chars[..start], 0), unopened(chars[end..], 0))
}

// How many more square brackets are opened than closed.
pub spec fn open_brackets(chars: [Char]) -> Int { chars.sum(char => opens(char)) }

pub spec fn brackets_pair_up(chars: [Char]) -> Bool {
  open_brackets(chars) == 0 and every at in 0..=chars.size { open_brackets(chars[..at]) >= 0 }
}

// A check on the definitions above: what's typed between `[` and `]` is a guess, whatever stray
// brackets are elsewhere on the card.
pub proof fn a_pair_marks_a_guess(left: [Char], guess: [Char], right: [Char]) {
  require not guess.has('['), not guess.has(']')
  claim every depth in bracketing(guess, unclosed(left + ['['], 0), unopened([']'] + right, 0)) {
    depth > 0
  }

  waiting_of_join([']'], right, 0, 0)
  bracketing_without_brackets(guess, unclosed(left + ['['], 0), unopened([']'] + right, 0))
}

// And a text with no `[`, or with no `]`, has no guesses.
pub proof fn a_stray_marks_no_guess(chars: [Char], after: Int) {
  require after >= 0, not chars.has('[') or (after == 0 and not chars.has(']'))
  claim every depth in bracketing(chars, 0, after) { depth == 0 }
  claim if not chars.has('[') { unclosed(chars, 0) == 0 }

  if chars.last() is some(last) {
    a_stray_marks_no_guess(chars[..chars.size - 1], max(after - opens(last), 0))
  }
}

proof fn bracketing_without_brackets(chars: [Char], before: Int, after: Int) {
  require not chars.has('['), not chars.has(']'), before >= 0, after >= 0
  claim unclosed(chars, before) == before
  claim every depth in bracketing(chars, before, after) { depth == min(before, after) }

  if chars.size > 0 {
    bracketing_without_brackets(chars[..chars.size - 1], before, after)
  }
}

pub proof fn waiting_of_join(left: [Char], right: [Char], before: Int, after: Int) {
  claim unclosed(left + right, before) == unclosed(right, unclosed(left, before))
  claim unopened(left + right, after) == unopened(left, unopened(right, after))

  if right.last() is some(last) {
    waiting_of_join(left, right[..right.size - 1], before, max(after - opens(last), 0))
  }
}

proof fn bracketing_of_join(left: [Char], right: [Char], before: Int, after: Int) {
  claim bracketing(left + right, before, after)
    == bracketing(left, before, unopened(right, after))
      + bracketing(right, unclosed(left, before), after)

  if right.last() is some(last) {
    waiting_of_join(left, right[..right.size - 1], before, after)
    bracketing_of_join(left, right[..right.size - 1], before, max(after - opens(last), 0))
  }
}

proof fn bracketing_of_punctuation(chars: [Char], before: Int, after: Int) {
  require has_no_words(chars, 0, chars.size)
  claim bracketing(chars, before, after).size == 0

  if chars.last() is some(last) {
    bracketing_of_punctuation(chars[..chars.size - 1], before, max(after - opens(last), 0))
  }
}

proof fn bracketing_in_two(chars: [Char], middle: Int, end: Int) {
  require 0 <= middle <= end <= chars.size
  claim bracketing_on_card(chars, 0, end)
    == bracketing_on_card(chars, 0, middle) + bracketing_on_card(chars, middle, end)

  waiting_of_join(chars[middle..end], chars[end..], 0, 0)
  bracketing_of_join(chars[..middle], chars[middle..end], 0, unopened(chars[end..], 0))
}

// Leaving out punctuation from `end` to `next` leaves out no guessed word.
pub proof fn bracketing_up_to_next(chars: [Char], start: Int, end: Int, next: Int) {
  require 0 <= start <= end, has_no_words(chars, end, next)
  claim bracketing_on_card(chars, 0, next)
    == bracketing_on_card(chars, 0, start) + bracketing_on_card(chars, start, end)

  bracketing_in_two(chars, start, end)  // The card splits at both `start` and `end`.
  bracketing_in_two(chars, end, next)
  bracketing_of_punctuation(chars[end..next], unclosed(chars[..end], 0), unopened(chars[next..], 0))
}

// A `[` to the left makes no difference if no `]` needs it.
proof fn spare_openers(chars: [Char], before: Int, after: Int) {
  require after >= 0, before >= unopened(chars, after)
  claim bracketing(chars, before, after) == bracketing(chars, unopened(chars, after), after)
  claim unclosed(chars, before) >= unclosed(chars, unopened(chars, after)) >= after

  if chars.last() is some(last) {
    spare_openers(chars[..chars.size - 1], before, max(after - opens(last), 0))
  }
}

// Nor does a `]` to the right, if no `[` needs it.
proof fn spare_closers(chars: [Char], before: Int, after: Int, other: Int) {
  require before >= 0, after >= unclosed(chars, before), other >= unclosed(chars, before)
  claim bracketing(chars, before, after) == bracketing(chars, before, other)

  if chars.last() is some(last) {
    rest = chars[..chars.size - 1]
    spare_closers(rest, before, max(after - opens(last), 0), max(other - opens(last), 0))
  }
}

proof fn bracketing_in_brackets(opening: [Char], chars: [Char], closing: [Char]) {
  require every char in opening { char == '[' }, every char in closing { char == ']' }
  claim bracketing(opening + chars + closing, 0, 0) == bracketing(chars, opening.size, closing.size)

  run_of_openers(opening)
  run_of_closers(closing, 0)
  bracketing_of_join(opening + chars, closing, 0, 0)
  bracketing_of_join(opening, chars, 0, closing.size)
  bracketing_of_punctuation(opening, 0, unopened(chars, closing.size))
  bracketing_of_punctuation(closing, unclosed(opening + chars, 0), 0)
}

proof fn run_of_openers(chars: [Char]) {
  require every char in chars { char == '[' }
  claim unclosed(chars, 0) == chars.size
}

proof fn run_of_closers(chars: [Char], after: Int) {
  require after >= 0, every char in chars { char == ']' }
  claim unopened(chars, after) == after + chars.size

  if chars.size > 0 { run_of_closers(chars[..chars.size - 1], after + 1) }
}

// A part of a card keeps its guesses by itself, if it's given the pairs that cross its two ends.
pub proof fn bracketing_of_excerpt(
  chars: [Char],
  start: Int,
  end: Int,
  opening: [Char],
  closing: [Char],
) {
  require 0 <= start <= end <= chars.size
  require opening.size == depth_at(chars, start), every char in opening { char == '[' }
  require closing.size == depth_at(chars, end), every char in closing { char == ']' }
  claim bracketing(opening + chars[start..end] + closing, 0, 0)
    == bracketing_on_card(chars, start, end)

  excerpt = chars[start..end]
  before = unclosed(chars[..start], 0)
  after = unopened(chars[end..], 0)
  waiting_of_join(chars[..start], excerpt, 0, 0)  // This is for the depth at `end`.
  waiting_of_join(excerpt, chars[end..], 0, 0)
  if opening.size < before { spare_openers(excerpt, before, after) }
  if closing.size < after { spare_closers(excerpt, opening.size, after, closing.size) }
  bracketing_in_brackets(opening, excerpt, closing)
}

// With no stray brackets, finding a depth is just counting.
pub proof fn depth_with_no_strays(chars: [Char], at: Int) {
  require 0 <= at <= chars.size, brackets_pair_up(chars)
  claim depth_at(chars, at) == open_brackets(chars[..at])

  unopened_with_no_strays(chars, at, chars.size)
}

proof fn unopened_with_no_strays(chars: [Char], at: Int, end: Int) {
  require 0 <= at <= end <= chars.size, brackets_pair_up(chars)
  claim unopened(chars[at..end], open_brackets(chars[..end])) == open_brackets(chars[..at])

  if at < end { unopened_with_no_strays(chars, at, end - 1) }
}

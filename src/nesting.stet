// Finds how deep each place in a card is inside brackets, parentheses or quotation marks.
//
// A list of depths has an item for the place before each character, and one for the end. Only
// pairs count, so a typist's unclosed bracket doesn't swallow the rest of the card.
import unicode
import ./meaning { are_depths_of, open_brackets }

type Step = Int where -1 <= it <= 1  // A character opens a pair, closes one or does neither.

spec fn pair_up(steps: [Step]) -> Bool {
  steps.sum() == 0 and every at in 0..=steps.size { steps[..at].sum() >= 0 }
}

// From the left, we can tell that a closer has no opener. From the right, we can tell that an
// opener has no closer. The lesser of the two depths leaves out both kinds.
fn paired_depths(steps: [Step]) -> List<Int> {
  claim result.size == steps.size + 1
  claim if pair_up(steps) {
    every at in 0..=steps.size { result[at] == steps[..at].sum() }
  }

  var depths: List<Int> = [0]
  for at, step in steps {
    invariant if pair_up(steps) {
      every done in 0..=at { depths[done] == steps[..done].sum() }
    }

    depths.push(max(depths[at] + step, 0))
  }

  var from_right = 0
  depths[steps.size] = 0
  for at, step in reverse steps {
    invariant if pair_up(steps) { from_right == steps[..at].sum() }

    from_right = max(from_right - step, 0)
    depths[at] = min(depths[at], from_right)
  }

  depths
}

table bracket_step(char: Char) -> Step {
  '['  => 1
  ']'  => -1
  else => 0
}

// Square brackets mark the cataloger's guesses.
pub fn guess_depths(chars: [Char]) -> List<Int> {
  claim are_depths_of(chars, result)

  steps = chars.map(bracket_step)
  paired_depths(steps)
}

fn aside_step(chars: [Char], at: Size) -> Step {
  match chars[at] {
    '(' | '“' | '«' => 1
    ')' | '”' | '»' => -1
    '"' => if is_wordlike(chars, at + 1) and not is_wordlike(chars, at - 1) { 1 } else { -1 }
    else => 0
  }
}

fn is_wordlike(chars: [Char], at: Int) -> Bool {
  chars.get(at) is some(char) and (unicode.is_letter(char) or unicode.is_digit(char))
}

// An aside is text in parentheses or quotation marks, whose punctuation is usually its own.
pub fn aside_depths(chars: [Char]) -> List<Int> {
  paired_depths(List.filled_by(chars.size, at => aside_step(chars, at)))
}

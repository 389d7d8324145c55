// Finds how deep each place in a card is inside brackets, parentheses or quotation marks.
//
// A list of depths has an item for the place before each character, and one for the end. Only
// pairs count, so a typist's unclosed bracket doesn't swallow the rest of the card.
import unicode
import ./guesses { are_depths_of, opens, unclosed, unopened }

type Step = Int where -1 <= it <= 1  // A character opens a pair, closes one or does neither.

spec fn are_bracket_steps(chars: [Char], steps: [Step]) -> Bool {
  chars.size == steps.size and every at, char in chars { steps[at] == opens(char) }
}

// From the left, we can tell that a closer has no opener. From the right, we can tell that an
// opener has no closer. The lesser of the two depths leaves out both kinds. `chars` is only for the
// claim, which applies when the steps are those of its square brackets.
fn paired_depths(steps: [Step], chars: ProofOnly<[Char]>) -> List<Int> {
  claim result.size == steps.size + 1
  claim if are_bracket_steps(chars, steps) { are_depths_of(chars, result) }

  var depths: List<Int> = [0]
  for at, step in steps {
    // This pass counts the openers that are waiting, and the next counts the closers.
    invariant if are_bracket_steps(chars, steps) {
      every done in 0..=at { depths[done] == unclosed(chars[..done], 0) }
    }

    depths.push(max(depths[at] + step, 0))
  }

  var from_right = 0
  depths[steps.size] = 0
  for at, step in reverse steps {
    invariant if are_bracket_steps(chars, steps) {
      from_right == unopened(chars[at..], 0)
        and (every left in 0..at { depths[left] == unclosed(chars[..left], 0) })
        and every done in at..=steps.size { depths[done] == guesses.depth_at(chars, done) }
    }

    prove if chars.size == steps.size {
      unopened(chars[at..], 0) == max(unopened(chars[at + 1..], 0) - opens(chars[at]), 0)
    } by {
      guesses.waiting_of_join([chars[at]], chars[at + 1..], 0, 0)
    }

    from_right = max(from_right - step, 0)
    depths[at] = min(depths[at], from_right)
  }

  depths
}

table bracket_step(char: Char) -> Step {
  '['  => 1
  ']'  => -1
  else => 0
}

// Square brackets mark the cataloger's guesses.
pub fn guess_depths(chars: [Char]) -> List<Int> {
  claim are_depths_of(chars, result)

  steps = chars.map(bracket_step)
  paired_depths(steps, proof_only(chars))
}

table parenthesis_step(char: Char) -> Step {
  '('  => 1
  ')'  => -1
  else => 0
}

// A mark that opens a quotation in one language closes it in another: “a”, „a“, «a» and »a«.
table can_close(opener: Char, closer: Char) -> Bool {
  '"' or '“' or '”' or '„' | '"' or '”' => true
  '„'                      | '“'        => true
  '«' or '»'               | '»'        => true
  '»'                      | '«'        => true
  _                        | _          => false
}

fn is_wordlike(chars: [Char], at: Int) -> Bool {
  chars.get(at) is some(char) and (unicode.is_letter(char) or unicode.is_digit(char))
}

fn can_open_quotation(chars: [Char], at: Size) -> Bool {
  match chars[at] {
    '“' | '„' | '«' => true
    '"' | '”' | '»' => not is_wordlike(chars, at - 1) and chars.get(at + 1) != ' '  // Not 7".
    else => false
  }
}

fn quotation_steps(chars: [Char]) -> List<Step> {
  var steps = List<Step>.filled(chars.size, 0), open = List<Char>()
  for at, char in chars {
    // A straight mark at the start of a word begins a quotation inside the other.
    is_inner = char == '"' and is_wordlike(chars, at + 1) and not is_wordlike(chars, at - 1)
    if open.last() is some(opener) and can_close(opener, char) and not is_inner {
      _ = open.pop()
      steps[at] = -1
    } else if can_open_quotation(chars, at) {
      open.push(char)
      steps[at] = 1
    }
  }

  steps
}

// An aside is text in parentheses or quotation marks, whose punctuation is usually its own.
pub fn aside_depths(chars: [Char]) -> List<Int> {
  in_parentheses = paired_depths(chars.map(parenthesis_step), proof_only(chars))
  in_quotations = paired_depths(quotation_steps(chars), proof_only(chars))
  List.filled_by(chars.size + 1, at => in_parentheses[at] + in_quotations[at])
}

fn single_quote_step(chars: [Char], at: Size) -> Step {
  if chars[at] is not '\'' | '‘' | '’' { return 0 }
  if not is_wordlike(chars, at + 1) { return -1 }
  if is_wordlike(chars, at - 1) or chars[at] == '’' { 0 } else { 1 }
}

// Single quotation marks make no aside, since they can't always be told from apostrophes.
pub fn single_quote_depths(chars: [Char]) -> List<Int> {
  steps = List.filled_by(chars.size, at => single_quote_step(chars, at))
  paired_depths(steps, proof_only(chars))
}

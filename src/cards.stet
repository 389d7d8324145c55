// Finds the marks on a card that might separate fields. Whether they do is decided elsewhere.
import ./guesses
import ./meaning { has_no_words, is_mid_word }
import ./nesting
import ./words { Word, is_dash }

// Only one mark between the same two words is used, and `strength` picks it with these ranks.
pub table Kind | rank: Int {
  period_dash  | 6  // ". —", however it's spaced
  slash        | 5
  colon        | 4
  equals       | 4
  semicolon    | 3
  dash         | 2  // Before one of those, it's usually the title's own: "If elected--:a history".
  comma        | 1
  hyphen       | 0
  period       | 0
  abbreviation | 0  // The period that ends an abbreviation, and usually stays with it.
}

// Which sides of a mark have a space.
pub type Spacing = both | before | after | neither

pub data Mark {
  kind: Kind,
  spacing: Spacing,
  // If the mark separates two fields, the characters from start to end are in neither.
  start: Size,
  end: Size,
  next_word: Size,  // This is an index into the card's words.
  is_in_aside: Bool,
}

pub type Card {
  pub readonly chars: List<Char>,
  pub readonly guess_depths: List<Int>,
  pub readonly words: List<Word>,
  pub readonly marks: List<Mark>,  // There's at most one between a word and the next.
  pub readonly end: Size,          // This leaves out the period that closes the description.
}
  claim guesses.are_depths_of(@chars, @guess_depths)
  claim are_between_words(@chars, @marks, @end)
  claim @words.is_empty() == has_no_words(@chars, 0, @chars.size)
  claim have_words_between(@chars, @marks)
  claim has_no_words(@chars, @end, @chars.size) and not is_mid_word(@chars, @end)

// Whether the marks are in order, are over by `end`, and neither hold nor break any word.
spec fn are_between_words(chars: [Char], marks: [Mark], end: Int) -> Bool {
  (every at in 1..marks.size { marks[at - 1].end <= marks[at].start }) and every mark in marks {
    mark.end <= end
      and has_no_words(chars, mark.start, mark.end)
      and not is_mid_word(chars, mark.start)
      and not is_mid_word(chars, mark.end)
  }
}

// So cutting at one mark never gives the same words as cutting at another.
spec fn have_words_between(chars: [Char], marks: [Mark]) -> Bool {
  every at in 1..marks.size {
    marks[at - 1].end < marks[at].start <= chars.size
      and not has_no_words(chars, marks[at - 1].end, marks[at].start)
  }
}

// A mark by itself, without the spaces around it.
data Sign { kind: Kind, start: Size, end: Size }

table plain_kind(char: Char) -> Kind? {
  '/'  => :slash
  ':'  => :colon
  '='  => :equals
  ';'  => :semicolon
  ','  => :comma
  else => none
}

// The functions that take a `gap` get the punctuation and spaces that follow the word `previous`.
// Their positions count from the start of the gap.

fn start_of_run(gap: [Char], end: Size, is_in_run: fn(Char) -> Bool) -> Size {
  var start = end
  while start > 0 and is_in_run(gap[start - 1]) { start -= 1 }
  start
}

fn end_of_run(gap: [Char], start: Size, is_in_run: fn(Char) -> Bool) -> Size {
  var end = start
  while end < gap.size and is_in_run(gap[end]) { end += 1 }
  end
}

fn is_space(char: Char) -> Bool { char == ' ' }

// Whether the period at this position ends an abbreviation or an ellipsis.
fn is_period_of_words(previous: Word, gap: [Char], at: Size) -> Bool {
  (at == 0 and previous.is_abbreviation()) or (at >= 2 and gap[at - 2] == '.' == gap[at - 1])
}

// Whether it stays with those words even if their field ends there. That of "12 Oct." does, but
// that of "Li Jun." is taken to be the card's own.
fn stays_at_end(previous: Word, gap: [Char], at: Size) -> Bool {
  is_period_of_words(previous, gap, at) and not (at == 0 and previous.is_lone_month)
}

// How many of the dashes straight after a number are its own, because a whole dash follows them, as
// in "19----3 v." and "1987-—3 v." Three hyphens are one dash, unless the number is a decade.
fn dashes_of_year(number: Word, dashes: [Char]) -> Size {
  if dashes.size < 2 or dashes[0] != '-' { return 0 }
  if dashes.last() != '-' { return dashes.size - 1 }
  if dashes.size > 3 or number.key.size == 3 { dashes.size - 2 } else { 0 }
}

fn dash_sign(previous: Word, gap: [Char], start: Size) -> Sign? {
  end = end_of_run(gap, start, is_dash)
  follows_number = start == 0 and previous.shape is :number
  if follows_number and gap.get(end) == ']' { return none }  // These are unknown digits: [19--].

  own_dashes = if follows_number { dashes_of_year(previous, gap[..end]) } else { 0 }
  if own_dashes > 0 { return Sign { kind: :dash, start: own_dashes, end } }

  is_short = end == start + 1 and words.is_short_dash(gap[start])
  spaces_start = start_of_run(gap, start, is_space)
  if spaces_start > 0 and gap[spaces_start - 1] == '.' {
    period = spaces_start - 1
    if not is_period_of_words(previous, gap, period) {
      return Sign { kind: :period_dash, start: period, end }
    }

    // "Well ... — no", "St.-Exupéry" and "J.-P. Sartre" are ordinary writing.
    is_ellipsis = period > 0
    may_be_name = is_short and gap.size == 2 and previous.shape is :capitalized
    if may_be_name and previous.is_single_letter() { return Sign { kind: :hyphen, start, end } }
    return Sign {
      kind: if is_ellipsis or may_be_name { :dash } else { :period_dash },
      start: if stays_at_end(previous, gap, period) { start } else { period },
      end,
    }
  }

  is_spaced = spaces_start < start and gap.get(end) == ' '
  Sign { kind: if is_short and not is_spaced { :hyphen } else { :dash }, start, end }
}

fn sign_at(previous: Word, gap: [Char], at: Size) -> Sign? {
  if is_dash(gap[at]) {
    return if at > 0 and is_dash(gap[at - 1]) { none } else { dash_sign(previous, gap, at) }
  }

  if gap[at] == '.' {
    if is_period_of_words(previous, gap, at) {
      start = if stays_at_end(previous, gap, at) { at + 1 } else { at }
      return Sign { kind: :abbreviation, start, end: at + 1 }
    }

    return Sign { kind: :period, start: at, end: at + 1 }
  }

  Sign { kind: try plain_kind(gap[at]), start: at, end: at + 1 }
}

// A single hyphen or en dash isn't a whole dash.
fn starts_whole_dash(chars: [Char], at: Size) -> Bool {
  end = end_of_run(chars, at, is_dash)
  end > at + 1 or (end > at and not words.is_short_dash(chars[at]))
}

// Whether a whole dash starts here, straight after a colon or a semicolon: "Austen;--London". It
// counts as having a space on each side.
fn is_dash_after_colon(chars: [Char], at: Size) -> Bool {
  chars.get(at - 1) is some(':' | ';') and starts_whole_dash(chars, at)
}

pub fn has_dash_after_colon(chars: [Char]) -> Bool {
  for at in 0..chars.size {
    if is_dash_after_colon(chars, at) { return true }
  }

  false
}

// A separator with a space on each side is stronger than punctuation that touches a word, unless
// that ends an area.
fn strength(sign: Sign, gap: [Char]) -> (Bool, Bool, Int) {
  is_spaced = (gap.get(sign.start - 1) == ' ' and gap.get(sign.end) == ' ')
    or is_dash_after_colon(gap, sign.start)
  (sign.kind is :period_dash, is_spaced and sign.kind.rank >= Kind.dash.rank, sign.kind.rank)
}

fn strongest_sign(previous: Word, gap: [Char]) -> Sign? {
  claim if result is some(sign) { sign.start <= sign.end <= gap.size }

  var strongest: Sign? = none
  for at in 0..gap.size {
    sign = sign_at(previous, gap, at) else continue
    if strongest is some(other) and strength(other, gap) > strength(sign, gap) { continue }
    strongest = sign
  }

  strongest
}

table spacing_of(has_space_before: Bool, has_space_after: Bool) -> Spacing {
  true  | true  => :both
  true  | false => :before
  false | true  => :after
  false | false => :neither
}

// Widens a sign over the spaces around it. It also takes in the bracket of "[London :] Penguin",
// which would otherwise be left with no guessed word beside it. `depths` are the gap's own.
fn widen(sign: Sign, gap: [Char], depths: [Int]) -> (Size, Size) {
  claim if sign.start <= sign.end <= gap.size { result.0 <= result.1 <= gap.size }

  var start = start_of_run(gap, sign.start, is_space), end = end_of_run(gap, sign.end, is_space)
  if start > 0 and depths[start - 1] < depths[start] {
    start = start_of_run(gap, start - 1, is_space)
  }

  if end < gap.size and depths[end + 1] < depths[end] { end = end_of_run(gap, end + 1, is_space) }
  (start, end)
}

fn find_marks(chars: [Char], card_words: [Word], guess_depths: [Int]) -> List<Mark> {
  proved require words.are_apart(chars, card_words)
  claim are_between_words(chars, result, card_words.last()?.end else 0)
  claim have_words_between(chars, result)

  aside_depths = nesting.aside_depths(chars)
  var marks = List<Mark>()
  for next_word in 1..card_words.size {
    invariant are_between_words(chars, marks, card_words.get(next_word - 1)?.end else 0)
    invariant if marks.last() is some(last) {
      last.end <= (card_words.get(next_word - 1)?.start else 0)
    }

    previous = card_words[next_word - 1]
    gap = chars[previous.end..card_words[next_word].start]
    if gap.all(is_dash) and chars[card_words[next_word].start] == '?' { continue }  // [19--?]

    depths = guess_depths[previous.end..card_words[next_word].start + 1]
    sign = strongest_sign(previous, gap) else continue
    (start, end) = widen(sign, gap, depths)
    if depths[start] > 1 or depths[end] > 1 { continue }  // A guess inside a guess stays whole.

    spacing = spacing_of(gap[start..sign.start].has(' '), gap[sign.end..end].has(' '))
    marks.push(Mark {
      kind: sign.kind,
      spacing: if is_dash_after_colon(gap, sign.start) { :both } else { spacing },
      start: previous.end + start,
      end: previous.end + end,
      next_word,
      is_in_aside: aside_depths[previous.end] > 0,
    })
  }

  marks
}

fn end_of_description(chars: [Char], card_words: [Word]) -> Size {
  last = card_words.last() else return chars.size
  gap = chars[last.end..]
  if gap.last() != '.' or stays_at_end(last, gap, gap.size - 1) { return chars.size }
  last.end + start_of_run(gap, gap.size - 1, is_space)
}

pub fn Card.new(text: Str) -> Card {
  claim result.chars == text.char_list()

  chars = text.char_list()
  card_words = words.find(chars)
  guess_depths = nesting.guess_depths(chars)
  marks = find_marks(chars, card_words, guess_depths)
  end = end_of_description(chars, card_words)
  Card { chars, guess_depths, words: card_words, marks, end }
}

// Whether a separator stands by itself and isn't one of the marks, like the colon of "Emma : / Jane
// Austen". No division can cut there.
pub fn Card.has_spare_separator(self) -> Bool {
  var from = 0
  for mark in @marks {
    if has_lone_separator(@chars, from, mark.start) { return true }
    from = mark.end
  }

  has_lone_separator(@chars, from, @end)
}

fn has_lone_separator(chars: [Char], from: Size, to: Size) -> Bool {
  for start in from..to {
    if start > 0 and chars[start - 1] != ' ' { continue }
    end = end_of_run(chars[..to], start, char => is_dash(char) or char is ':' | '/' | ';' | '=')
    if start < end and (end == to or chars[end] == ' ') { return true }
  }

  false
}

// Whether this is a colon or a semicolon, and cutting there would start a field with a whole dash,
// as in "Austen; --2nd ed."
pub fn Card.leaves_dash(self, mark: Mark) -> Bool {
  mark.kind is :colon | :semicolon and starts_whole_dash(@chars, mark.end)
}

// Whether cutting at this mark might take the dashes of an unfinished year, as in "198- 3 v."
// That's ruled out by a mark or a space before them, or by one ordinary dash after four digits.
pub fn Card.may_shorten_year(self, mark: Mark) -> Bool {
  if is_dash_after_colon(@chars, mark.start) { return false }
  taken = @chars[mark.start..mark.end]
  if not (taken.first() is some(first) and is_dash(first)) { return false }
  dashes = words.text_of(taken[..end_of_run(taken, 0, is_dash)])
  not (dashes is "--" | "—" and @words[mark.next_word - 1].key.size >= 4)
}

// Checks that fields which a person typed still say what their card says. Only the words and the
// brackets around them count, so any other punctuation can differ.
import ./fields { Field, bracketing_in_all, words_in_all }
import ./guesses { bracketing }
import ./meaning { words_in }
import ./nesting
import ./words { is_punctuation, text_of }

// Whether the fields have the card's words, whole and in order, each inside as many pairs of
// brackets as on the card.
pub spec fn is_kept(card: [Char], typed: [Field]) -> Bool {
  words_in_all(typed) == words_in(card) and bracketing_in_all(typed) == bracketing(card, 0, 0)
}

pub type Difference =
  | missing(Text)
  | extra(Text)
  | changed(on_card: Text, typed: Text)
  | moved(Text)  // It went into or out of brackets.

pub fn Difference.message(self) -> Text {
  match self {
    :missing(word) => "the card's word \"{word}\" is missing"
    :extra(word) => "the word \"{word}\" comes after the card's last word"
    :changed(on_card, typed) => "the card has \"{on_card}\" where the fields have \"{typed}\""
    :moved(word) => "\"{word}\" isn't inside as many pairs of brackets as on the card"
  }
}

pub data Wording {
  words: List<List<Char>> = [],
  depths: List<Int> = [],  // There's one for each character of each word.
}

pub fn spellings(chars: [Char]) -> List<List<Char>> {
  claim result == words_in(chars)

  var found = List<List<Char>>()
  for at, char in chars {
    if is_punctuation(char) { continue }
    if at > 0 and not is_punctuation(chars[at - 1]) {
      found[found.size - 1].push(char)
    } else {
      found.push([char])
    }
  }

  found
}

fn word_depths(chars: [Char]) -> List<Int> {
  claim result == bracketing(chars, 0, 0)

  guess_depths = nesting.guess_depths(chars)
  var depths = List<Int>()
  for at, char in chars {
    invariant depths == bracketing(chars[..at], 0, guesses.unopened(chars[at..], 0))

    proof guesses.waiting_of_join([char], chars[at + 1..], 0, 0)
    if not is_punctuation(char) { depths.push(guess_depths[at]) }
  }

  depths
}

pub spec fn is_wording_of(chars: [Char], found: Wording) -> Bool {
  found.words == words_in(chars) and found.depths == bracketing(chars, 0, 0)
}

pub fn Wording.of(chars: [Char]) -> Wording {
  claim is_wording_of(chars, result)

  Wording { words: spellings(chars), depths: word_depths(chars) }
}

// The two wordings have to differ.
fn Wording.difference_from(self, card: Wording) -> Difference {
  var chars_before = 0
  for at, word in card.words {
    typed = @words.get(at) else return :missing(text_of(word))
    if typed != word { return :changed(text_of(word), text_of(typed)) }
    if @depths[chars_before] != card.depths[chars_before] { return :moved(text_of(word)) }
    chars_before += word.size
  }

  :extra(text_of(@words[card.words.size]))
}

pub fn first_difference(card: [Char], typed: [Field]) -> Difference? {
  claim (result is none) == is_kept(card, typed)

  on_card = Wording.of(card)
  var in_fields = Wording {}
  for field in typed {
    in_fields.words.append(spellings(field.chars))
    in_fields.depths.append(word_depths(field.chars))
  }

  if in_fields == on_card { none } else { in_fields.difference_from(on_card) }
}

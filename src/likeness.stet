// Tells whether two texts differ only in how they were spaced, and in the dashes that were typed.
import unicode
import ./meaning
import ./words

// This takes in the rare dashes that are read as part of a word.
fn is_any_dash(char: Char) -> Bool {
  words.is_dash(char) or unicode.category(char) is :dash_punctuation
}

// Two texts are alike exactly if they have the same likeness.
pub type Likeness = List<Char>

// Leaves out the spaces, and then makes one hyphen of each run of dashes.
pub fn likeness(chars: [Char]) -> Likeness {
  claim result == meaning.squeezed(chars)

  var kept = List<Char>()
  for char in chars {
    if char == ' ' { continue }
    if not is_any_dash(char) { kept.push(char) } else if kept.last() != '-' { kept.push('-') }
  }

  kept
}

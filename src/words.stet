// Finds a card's words: the runs of characters between spaces, brackets and the marks that might
// separate fields.
import unicode
import ./meaning { has_no_words, is_word_char }
import ./vocabulary

// These are the hyphens, the figure dash, the en dash and the minus sign.
pub fn is_short_dash(char: Char) -> Bool { char is '-' | '\u{2010}'..='\u{2013}' | '\u{2212}' }

pub fn is_dash(char: Char) -> Bool { is_short_dash(char) or char is '—' | '―' }

// Only these characters can ever be left out from between two fields.
pub fn is_punctuation(char: Char) -> Bool {
  is_dash(char) or char is ' ' | ':' | '/' | ';' | '=' | ',' | '.' | '[' | ']'
}

// What a word starts with. A script without capitals counts as `other`.
pub type Shape = capitalized | lowercase | number | other

pub data Word {
  start: Size,
  end: Size,
  key: Text,  // This is for looking it up: in lower case, with no symbols at its ends.
  shape: Shape,
  // It's spelled like a month's abbreviation, but has no number or month before it: "Li Jun".
  is_lone_month: Bool,
}

pub fn is_symbol(char: Char) -> Bool { unicode.is_punctuation_or_symbol(char) }

pub fn text_of(chars: [Char]) -> Text {
  var text = ""
  for char in chars { text.push_char(char) }
  text
}

fn shape_of(bare: Str) -> Shape {
  for first in bare.chars {
    if unicode.is_upper(first) { return :capitalized }
    if unicode.is_lower(first) { return :lowercase }
    return if first.is_digit() { :number } else { :other }
  }

  :other
}

fn Word.new(chars: [Char], start: Size, end: Size, earlier: [Word]) -> Word {
  claim result.start == start and result.end == end

  typed = text_of(chars[start..end])
  bare = unicode.trim_where(typed, is_symbol)

  // Catalogs often store an accent apart from its letter.
  key = unicode.nfc(unicode.lower(bare))
  is_lone_month = vocabulary.short_months.has(key)
    and not (earlier.last() is some(word)
      and (word.shape is :number or word.is_in(vocabulary.months)))
  Word { start, end, key, shape: shape_of(bare), is_lone_month }
}

// Whether these words are in order, with only punctuation between them.
pub spec fn are_apart(chars: [Char], words: [Word]) -> Bool {
  (every word in words {
    word.start < word.end <= chars.size and is_word_char(chars[word.start])
  })
    and every at in 1..words.size {
      words[at - 1].end < words[at].start
        and has_no_words(chars, words[at - 1].end, words[at].start)
    }
}

pub fn find(chars: [Char]) -> List<Word> {
  claim are_apart(chars, result)
  claim result.is_empty() == has_no_words(chars, 0, chars.size)
  claim if result.last() is some(last) { has_no_words(chars, last.end, chars.size) }

  var words = List<Word>(), start = 0
  for at, char in chars {
    invariant start <= at and are_apart(chars, words)
    invariant if start < at { is_word_char(chars[start]) }
    invariant if words.last() is some(last) {
      last.end < start and has_no_words(chars, last.end, start)
    }

    if not is_punctuation(char) { continue }
    if start < at { words.push(Word(chars, start, at, words)) }
    start = at + 1
  }

  if start < chars.size { words.push(Word(chars, start, chars.size, words)) }
  words
}

// Whether the word is in one of the vocabulary's lists.
pub fn Word.is_in(self, entries: Set<Text>) -> Bool { entries.has(@key) }

pub fn Word.is_single_letter(self) -> Bool {
  @shape is :capitalized | :lowercase and @key.char_count() == 1
}

const roman_digits = ascii_set("ivxlcdm")

pub fn Word.is_roman(self) -> Bool {
  not @key.is_empty() and @key.bytes.all(byte => roman_digits.has(byte))
}

const digits = ascii_set("0123456789")

// What follows the digits of a number, as in "5th" and "300p".
pub fn Word.number_suffix(self) -> Str? {
  if @shape is :number { @key.trim_start_chars(digits) } else { none }
}

// Whether a period after this word belongs to it.
pub fn Word.is_abbreviation(self) -> Bool {
  @is_single_letter() or @is_in(vocabulary.abbreviations)
}

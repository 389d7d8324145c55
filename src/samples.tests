// The pieces that generated cards are made of, and a plain way to find a card's words.

pub table Phrase | text: Str {
  title          | "Emma"
  lowercase      | "a novel"
  name           | "Jane Austen"
  role           | "by Émile"
  edition        | "2nd ed."
  place          | "London"
  publisher      | "Acme Press"
  year           | "1990"
  extent         | "30 p."
  series         | "(Classics)"
  note           | "Includes index"
  opening        | "[Paris"
  closing        | "1987?]"
  guess          | "[s.n.]"
}

pub table Joint | text: Str {
  space         | " "
  spaced_colon  | " : "
  colon         | ":"
  english_colon | ": "
  spaced_slash  | " / "
  slash         | "/"
  semicolon     | " ; "
  equals        | "="
  comma         | ", "
  period        | ". "
  area          | ". — "
  tight_area    | ".-"
  dash          | " -- "
  hyphen        | "-"
  opening_comma | " [, "
  closing_colon | " :] "
}

pub type DrawnCards = List<(Phrase, List<(Joint, Phrase)>)> where it.size <= 4

pub fn card_text(first: Phrase, rest: [(Joint, Phrase)]) -> Text {
  first.text + rest.map(((joint, phrase)) => joint.text + phrase.text).join("")
}

// Every text that has this many pieces, each of them from the alphabet.
pub fn jumbles(alphabet: [Str], length: Size) -> List<Text> {
  var found: List<Text> = [""]
  for _ in 0..length {
    found = found.flat_map(start => alphabet.map(piece => "{start}{piece}"))
  }

  found
}

expect jumbles(["a", "-"], 2) == ["aa", "a-", "-a", "--"]

// Each word, and whether a pair of brackets is around it.
pub fn words_and_guesses(text: Str) -> List<(Text, Bool)> {
  var found = List<(Text, Bool)>(), open = List<Int>(), word = ""
  for char in "{text} ".chars {
    if not " :/;=,.[]-‐‑‒–—―−".char_list().has(char) {
      word.push_char(char)
      continue
    }

    if not word.is_empty() { found.push((replace(edit word, ""), false)) }
    if char == '[' { open.push(found.size) }
    if char == ']' and open.pop() is some(first) {
      for at in first..found.size { found[at].1 = true }
    }
  }

  found
}

// Whether two texts are the same, apart from their spaces and the dashes in these samples.
pub fn are_alike(one: Str, other: Str) -> Bool { squeezed(one) == squeezed(other) }

// Whether two texts are alike, and have the same words and guesses.
pub fn is_same_book(one: Str, other: Str) -> Bool {
  are_alike(one, other) and words_and_guesses(one) == words_and_guesses(other)
}

fn squeezed(text: Str) -> Text {
  var short = text.replace(" ", "").replace("—", "-")
  while short.contains("--") { short = short.replace("--", "-") }
  short
}

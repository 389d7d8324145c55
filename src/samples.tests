// The pieces that generated cards are made of.

pub table Phrase | text: Str {
  title          | "Emma"
  lowercase      | "a novel"
  name           | "Jane Austen"
  role           | "by Émile"
  edition        | "2nd ed."
  place          | "London"
  publisher      | "Acme Press"
  year           | "1990"
  extent         | "30 p."
  series         | "(Classics)"
  note           | "Includes index"
  opening        | "[Paris"
  closing        | "1987?]"
  guess          | "[s.n.]"
}

pub table Joint | text: Str {
  space         | " "
  spaced_colon  | " : "
  colon         | ":"
  english_colon | ": "
  spaced_slash  | " / "
  slash         | "/"
  semicolon     | " ; "
  equals        | "="
  comma         | ", "
  period        | ". "
  area          | ". — "
  tight_area    | ".-"
  dash          | " -- "
  hyphen        | "-"
  opening_comma | " [, "
  closing_colon | " :] "
}

pub fn card_text(first: Phrase, rest: [(Joint, Phrase)]) -> Text {
  first.text + rest.map(((joint, phrase)) => joint.text + phrase.text).join("")
}

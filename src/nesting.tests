fn digits(depths: [Int]) -> Text { depths.map(depth => "{depth}").join("") }

expect digits(guess_depths("a[b[c]]".char_list())) == "00112210"
expect digits(guess_depths("[a[b]".char_list())) == "000110"
expect digits(guess_depths("]a[".char_list())) == "0000"
expect digits(aside_depths(`a "b" (c)`.char_list())) == "0001100110"
expect digits(aside_depths(`7" a 9"`.char_list())) == "00000000"

test "the depths agree with pairing by a stack" (steps: List<Step>) {
  var expected = List.filled(steps.size + 1, 0), open = List<Int>()
  for at, step in steps {
    if step == 1 { open.push(at) }
    if step == -1 and open.pop() is some(opener) {
      for inside in opener + 1..=at { expected[inside] += 1 }
    }
  }

  expect paired_depths(steps, proof_only([])) == expected
}

table Aside | opener: Str | closer: Str {
  unmarked  | ""          | ""
  round     | "("         | ")"
  straight  | `"`         | `"`
  english   | "“"         | "”"
  mixed     | "“"         | `"`
  french    | "« "        | " »"
  swiss     | "«"         | "»"
  german    | "„"         | "“"
  polish    | "„"         | "”"
  reversed  | "»"         | "«"
  swedish   | "”"         | "”"
}

table Start | text: Str {
  word      | "a"
  ellipsis  | "...a"
  guess     | "[a]"
  question  | "¿a?"
}

table Between | text: Str {
  spaced      | " / "
  tight       | "/"
  inches      | ` 7" / `
}

test "a mark is in an aside exactly if it was typed inside one" (
  parts: List<(Aside, Start, Between)>,
) {
  text = parts
    .map(((aside, start, between)) => "{aside.opener}{start.text} : b{aside.closer}{between.text}")
    .join("")

  chars = text.char_list()
  depths = aside_depths(chars)
  places = List.filled_by(chars.size, at => at)
  expect places.filter(at => chars[at] == ':').map(at => depths[at] > 0)
    == parts.map(part => part.0 is not :unmarked)
  expect places.all(at => chars[at] != '/' or depths[at] == 0)
}

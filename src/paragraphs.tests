test "blank lines part the cards, and a card's lines are joined" {
  newline = each("\n", "\r\n", "\r")
  file = "\u{feff}Emma /\n\tJane \u{a0}Austen \n \n\nUlysses".replace("\n", newline)
  expect split(file.bytes)
    == [Paragraph { line: 1, text: "Emma / Jane Austen" }, Paragraph { line: 5, text: "Ulysses" }]
}

test "a file of nothing but spaces has no cards" {
  expect split(each("", "\n", " \n\t\n").bytes).is_empty()
}

test "another encoding is refused, with its line" {
  expect split(concat(["Emma\n\nBront", [u8(0xeb)]])) fails NotUtf8 { line: 3 }
}

table Typed | text: Str {
  word      | "é"
  space     | " "
  newline   | "\n"
  windows   | "\r\n"
}

test "no word is lost, or joined to another" (typed: List<Typed>) {
  file = typed.map(piece => piece.text).join("")
  cards = split(file.bytes).map(paragraph => paragraph.text).join(" ")
  expect cards == file.words().list().join(" ")
}

table TypedLine | text: Str   | words: Str {
  empty         | ""          | ""
  blank         | " \t\u{a0}" | ""
  mark          | "\u{feff}"  | ""
  word          | "Emma"      | "Emma"
  spaced        | " a  b- "   | "a b-"
}

test "each run of lines with words is one card, which knows its first line" (
  lines: List<TypedLine>,
) {
  var expected = List<Paragraph>()
  for at, line in lines {
    if line.words.is_empty() { continue }
    if at == 0 or lines[at - 1].words.is_empty() {
      expected.push(Paragraph { line: at + 1, text: line.words })
    } else {
      expected[expected.size - 1].text.add(" {line.words}")
    }
  }

  for newline in ["\n", "\r\n", "\r"] {
    expect split(lines.map(line => line.text).join(newline).bytes) == expected
  }
}

test "blank lines part the cards, and a card's lines are joined" {
  newline = each("\n", "\r\n", "\r")
  file = "\u{feff}Emma /\n\tJane \u{a0}Austen \n \n\nUlysses".replace("\n", newline)
  expect split(file.bytes)
    == [Paragraph { line: 1, text: "Emma / Jane Austen" }, Paragraph { line: 5, text: "Ulysses" }]
}

test "a file of nothing but spaces has no cards" {
  expect split(each("", "\n", " \n\t\n").bytes).is_empty()
}

test "another encoding is refused, with its line" {
  expect split(concat(["Emma\n\nBront", [u8(0xeb)]])) fails NotUtf8 { line: 3 }
}

table Typed | text: Str {
  word      | "é"
  space     | " "
  newline   | "\n"
  windows   | "\r\n"
}

test "no word is lost, or joined to another" (typed: List<Typed>) {
  file = typed.map(piece => piece.text).join("")
  cards = split(file.bytes).map(paragraph => paragraph.text).join(" ")
  expect cards == file.words().list().join(" ")
}

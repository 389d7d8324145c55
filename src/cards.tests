// Shows the card with each mark replaced by its kind.
fn marked(text: Str) -> Text {
  card = Card(text)
  var shown = "", from = 0
  for mark in card.marks {
    shown.add("{words.text_of(card.chars[from..mark.start])}<{mark.kind.name}>")
    from = mark.end
  }

  shown + words.text_of(card.chars[from..card.end])
}

expect marked("Emma : a novel/Austen ; Ed = Id, 1990.")
  == "Emma<colon>a novel<slash>Austen<semicolon>Ed<equals>Id<comma>1990"

expect Card("a : b :c: d:e").marks.map(mark => mark.spacing) == [:both, :before, :after, :neither]
expect Card("Emma (a ; b) ; c").marks.map(mark => mark.is_in_aside) == [true, false]

test "a dash can be typed in many ways" {
  dash = each("—", "–", "--", "-")
  expect marked("Emma.{each("", " ")}{dash}{each("", " ")}London") == "Emma<period_dash>London"
  expect marked("Emma {dash} London") == "Emma<dash>London"
}

// Unicode's run of hyphens and dashes, from U+2010 to U+2015, and its minus sign.
test "no dash is taken for a word" {
  dash = Char.of(each(each(u32(0x2010)..=0x2015), 0x2212)) else panic("it's a character")
  expect marked("Emma. {dash} London") == "Emma<period_dash>London"
  expect marked("Emma {dash} London") == "Emma<dash>London"
}

test "a short dash that touches a word is a hyphen" {
  expect marked("Slaughterhouse-five 1914–1918") == "Slaughterhouse<hyphen>five 1914<hyphen>1918"
  expect marked("J.-P") == "J.<hyphen>P"
  expect marked("St.-Exupéry 30 p.-Index") == "St.<dash>Exupéry 30 p.<period_dash>Index"
}

test "a period stays with an abbreviation or an ellipsis" {
  expect marked("2nd ed. — 30 p. : ill.") == "2nd ed.<period_dash>30 p.<colon>ill."
  expect marked("2nd ed.. — Smith & Co., 1900.") == "2nd ed.<period_dash>Smith & Co.<comma>1900"
  expect marked("J. Austen. Rev.ed.") == "J.<abbreviation>Austen<period>Rev.<abbreviation>ed."
  expect marked("And then ... — Or else ...") == "And then ...<dash>Or else ..."
}

test "the dashes of an unfinished year stay with it" {
  expect marked("[19--] printing") == "[19--] printing"
  expect marked("1987- . — 3 v.") == "1987-<period_dash>3 v."
}

test "a mark takes in a paired bracket that faces it, and never a stray one" {
  expect marked("[London :] Penguin [, 1990]") == "[London<colon>Penguin<comma>1990]"
  expect marked("London :] Penguin") == "London<colon>] Penguin"
  expect marked("[London] : [Penguin]") == "[London]<colon>[Penguin]"
}

expect marked("[a [b : c] : d]") == "[a [b : c]<colon>d]"
expect marked(": Emma :") == ": Emma :"

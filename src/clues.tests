fn has(text: Str, clue: Clue) -> Bool { after(Card("Emma : {text}"), 0).has(clue) }

test "the clue for a year" {
  expect has(
    each("1987", "c1987", "©1987", "© 1987", "[1987?]", "[ca. 1900]", "[19--]", "[198-?]"),
    :year,
  )
  expect has(
    each("1987-1990", "1987, c1985", "1987 [i.e. 1988]", "[n.d.]", "MDCCLX", "May 1968"),
    :year,
  )
  expect not has(each("300", "19", "9999", "1540 Broadway", "1540 p.", "Mix", "May", "M.D."), :year)
}

test "the clues for an edition" {
  expect has(
    each("2nd ed.", "Rev. and enl. ed.", "2nd, rev. ed.", "2. Aufl.", "[New ed.]"),
    :edition,
  )
  expect has("Penguin classics ed.", :possible_edition)
  expect not has(
    each("ed. by Smith", "Ed McBain", "Austen. — 2nd ed."),
    each(:edition, :possible_edition),
  )
}

test "the clues for people" {
  expect has(each("by Jane Austen", "[edited by] A. Smith"), :role)
  expect has(
    each("Jane Austen", "J.R.R. Tolkien", "Simone de Beauvoir", "Jean-Paul Sartre"),
    :full_name,
  )
  expect has(each("drawings by Lois Darling", "illus. by C. Schwartz"), :credit)
  expect not has(each("Death by water", "or, by Kierkegaard"), :credit)
  expect has("Shakespeare. London", :single_name)
  expect not has(each("or", "IP illustrated"), each(:role, :full_name, :single_name))
}

test "the clues for a place and a publisher" {
  expect has(each("London", "New York, N.Y.", "[S.l.]", "St. Louis", "Mu\u{308}nchen"), :place)
  expect has(each("Oxford University Press", "Smith & Co.", "[s.n.]"), :publisher)
  expect not has(each("Oxford University Press", "New Grub Street"), :place)
  expect not has("London : Penguin", :publisher)
}

test "the clues for the areas after the date" {
  expect has(each("300 p.", "xii, 300 p.", "v, 30p.", "[32] leaves", "3 v."), :extent)
  expect not has(each("1987. 300 p.", "Pages from a life", "3 men"), :extent)
  expect has("(Penguin classics)", :parenthesis)
  expect has(each("Includes index", "First published 1815"), :note)
  expect has("ISBN 0-14-043010-5", :isbn)
}

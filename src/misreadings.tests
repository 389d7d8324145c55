// The cards that README.md says are misread and not listed. These answers aren't wanted, so if a
// change mends one, take it out of here and out of README.md.
import ./outcomes { emma, outcome }

fn expect_unlisted_with(card: Str, fields: Str) {
  found = outcome(card)
  expect found.doubts == []
  expect " | {found.record()} | ".contains(" | {fields} | ")
}

test "a misread date takes the publisher's end, or what follows it, and isn't listed" {
  (publisher, date) = each(
    ("Destino", "S.A., 1975"),
    ("John Smith", "Jun., 1850"),
    ("Springer", "1987, 300 S."),
    ("Dent", "1950, 0-460-00024-1"),
    ("Dent", "1950, $5"),
  )

  card = "Poems. -- London : {publisher}, {date}"
  expect_unlisted_with(card, "publisher: {publisher} | date: {date}")
}

test "false publication details aren't listed" {
  expect_unlisted_with("Emma. -- 2nd ed., London : Dent, 1906.", "place: 2nd ed., London")
  expect_unlisted_with(
    "Washington, D.C.--a history: the early years, 1800-1850.",
    "place: a history | publisher: the early years | date: 1800-1850",
  )
}

test "a misread colon or slash with no spaces isn't listed" {
  (title, fields) = each(
    ("BS 1629:1989", "title: BS 1629 | subtitle: 1989"),
    ("JFK:50 years on", "title: JFK:50 years on"),
    ("Client/Server Computing", "title: Client | contributor: Server Computing"),
  )

  expect_unlisted_with("{title}.--London:Dent,1995.", fields)
}

test "physical details or a note that are wrongly cut in two aren't listed" {
  (areas, fields) = each(
    ("300 p. : ill. (1 col.)", "physical: 300 p. : ill. | series: (1 col.)"),
    ("300 p. -- Partial contents: A -- B", "note: Partial contents: A | note: B"),
    (
      "300 p. -- Thesis (Ph.D.) -- University of London",
      "note: Thesis (Ph.D.) | note: University of London",
    ),
    ("300 p. -- Bibliography: p. 290 - 300", "note: Bibliography: p. 290 | note: 300"),
  )

  expect_unlisted_with("{emma} -- {areas}", fields)
}

test "a closing period that's wrongly kept or dropped isn't listed" {
  (card, field) = each(
    ("{emma} -- ISBN 0-8044-2957-X.", "isbn: ISBN 0-8044-2957-X."),
    ("Programming in C++. -- London : Dent, 1996.", "title: Programming in C++."),
    ("Critical mass. -- London : Dent, 1996.", "title: Critical mass."),
    ("{emma} -- 300 p. ; 24cm.", "physical: 300 p. ; 24cm"),
    ("{emma} -- 300 p. ; 9 in.", "physical: 300 p. ; 9 in"),
    ("And then . . . -- London : Dent, 1906.", "title: And then . ."),
  )

  expect_unlisted_with(card, field)
}

test "two cards with no blank line can pass for one" {
  (publisher, details) =
    each(("Reprint Society", "Ware : Wordsworth, 1992"), ("Dent", "Ware, Wordsworth, 1906"))
  expect_unlisted_with(
    "Poems. -- London : {publisher}, 1950. -- 30 p. Emma. -- {details}.",
    "physical: 30 p. Emma | note: {details}",
  )
}

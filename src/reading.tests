// Whole cards, their separators and their doubts. Each other subject has its own file: dates,
// periods, dashes, codes, sizes, notes, contents_notes and imprints.
import ./outcomes { doubts, outcome, shown }

// Cards with every mark spaced, and the one division that each should get.
pub const tidy_cards: List<(Text, Text)> = [
  (
    "Moby Dick : or, The whale / Herman Melville. — 2nd ed. — New York : Harper, 1851.",
    "title: Moby Dick | subtitle: or, The whale | contributor: Herman Melville | edition: 2nd ed."
      + " | place: New York | publisher: Harper | date: 1851",
  ),
  (
    "Either/or : a fragment of life / Søren Kierkegaard ; translated by Alastair Hannay. — London"
      + " ; New York : Penguin Books, 1992. — xii, 633 p. : ill. ; 20 cm. — (Penguin classics ; 12)."
      + " — Includes index. — ISBN 0-14-044577-3.",
    "title: Either/or | subtitle: a fragment of life | contributor: Søren Kierkegaard"
      + " | contributor: translated by Alastair Hannay | place: London | place: New York"
      + " | publisher: Penguin Books | date: 1992 | physical: xii, 633 p. : ill. ; 20 cm."
      + " | series: (Penguin classics ; 12) | note: Includes index | isbn: ISBN 0-14-044577-3",
  ),
  (
    "TCP/IP illustrated / W. Richard Stevens. — Reading, Mass. : Addison-Wesley, c1994.",
    "title: TCP/IP illustrated | contributor: W. Richard Stevens | place: Reading, Mass."
      + " | publisher: Addison-Wesley | date: c1994",
  ),
  (
    "3:10 to Yuma / Elmore Leonard. — Smallville : Little, Brown, 1987, c1953.",
    "title: 3:10 to Yuma | contributor: Elmore Leonard | place: Smallville"
      + " | publisher: Little, Brown | date: 1987, c1953",
  ),
  (
    "Paris, 1919-1939 : a history / J.-P. Martin, Jr. — Winston-Salem, N.C. : Blair, 1970.",
    "title: Paris, 1919-1939 | subtitle: a history | contributor: J.-P. Martin, Jr."
      + " | place: Winston-Salem, N.C. | publisher: Blair | date: 1970",
  ),
  (
    "The elements of style / by William Strunk. — 3rd ed. / revised by E.B. White. — New York :"
      + " Macmillan ; London : Collier, 1979.",
    "title: The elements of style | contributor: by William Strunk | edition: 3rd ed."
      + " | edition contributor: revised by E.B. White | place: New York | publisher: Macmillan"
      + " | place: London | publisher: Collier | date: 1979",
  ),
  (
    "[Sermons] / [by] John Smith ... [et al.]. — [S.l. : s.n.], [19--?]. — 3 v. — Spine damaged.",
    "title: [Sermons] | contributor: [by] John Smith ... [et al.] | place: [S.l.]"
      + " | publisher: [s.n.] | date: [19--?] | physical: 3 v. | note: Spine damaged",
  ),
  (
    "Dr. Jekyll and Mr. Hyde / R.L. Stevenson. — Oxford University Press, 1987.",
    "title: Dr. Jekyll and Mr. Hyde | contributor: R.L. Stevenson"
      + " | publisher: Oxford University Press | date: 1987",
  ),
  (
    "Война и мир / Лев Толстой. — Москва : Наука, 1983.",
    "title: Война и мир | contributor: Лев Толстой | place: Москва | publisher: Наука | date: 1983",
  ),
]

test "a tidy card has one clear division" {
  (card, expected) = tidy_cards[each(0..tidy_cards.size)]
  expect outcome(card).divisions == [expected]
  expect doubts(card).is_empty()
}

test "a tidy card gets the same record with its spaces dropped" {
  (card, expected) = tidy_cards[each(0..tidy_cards.size)]
  sloppy = card
    .replace(" : ", each(":", " :"))
    .replace(" / ", each("/", "/ ", " /"))
    .replace(" ; ", ";")
    .replace(" — ", each("—", "--", "-", " -"))

  // The marks inside a field stay as they were typed.
  expect outcome(sloppy).record().replace(" ", "") == expected.replace(" ", "")
}

test "clues can make up for a missing dash, and for commas in place of a colon" {
  expected = "title: Emma | contributor: Jane Austen | edition: Rev. ed. | place: London"
    + " | publisher: Penguin | date: 1996 | physical: 474 p."
  expect outcome("Emma / Jane Austen. Rev. ed. London : Penguin, 1996. 474 p.").divisions
    == [expected]
  expect outcome("Emma/Jane Austen.-Rev. ed.-London,Penguin,1996.-474 p.").record() == expected
}

expect outcome("Emma / Jane Austen, 2nd ed.").divisions
  == ["title: Emma | contributor: Jane Austen | edition: 2nd ed."]

expect outcome("Hamlet ; Macbeth = Two plays").divisions
  == ["title: Hamlet | title: Macbeth | parallel title: Two plays"]

test "a semicolon parts two contributors, whatever the second one did" {
  card = "Silent spring / by Rachel Carson{each("; ", ";")}drawings by Lois Darling."
    + " -- Boston : Houghton Mifflin, 1962."
  expect outcome(card).divisions == [
    "title: Silent spring | contributor: by Rachel Carson | contributor: drawings by Lois Darling"
      + " | place: Boston | publisher: Houghton Mifflin | date: 1962",
  ]

  // With no clue, it's still cut, but a person is asked.
  unknown = "Don Quijote / Cervantes; edición de F. Rico. -- Barcelona : Crítica, 1998."
  expect outcome(unknown).record().contains("contributor: edición de F. Rico")
  expect doubts(unknown) == [:close_call]
}

test "a separator beside a title's own dash or slash still divides" {
  expect outcome("If elected-- : a history / by Mrs. B---- ; illustrated by Ann Lee").divisions == [
    "title: If elected-- | subtitle: a history | contributor: by Mrs. B----"
      + " | contributor: illustrated by Ann Lee",
  ]
  expect outcome("And then--/Ann Lee").record() == "title: And then-- | contributor: Ann Lee"
  expect outcome("Unix : /etc explained").divisions == ["title: Unix | subtitle: /etc explained"]
}

test "whatever punctuation is around a spaced separator, it divides or the card is listed" {
  (separator, label) = each((":", "subtitle"), ("/", "contributor"), ("=", "parallel title"))
  pieces: List<Text> = ["", "-", "--", "—", "/", "//", ":", ";", "=", ",", ".", "...", ".-"]
  var misread = List<Text>()
  for left in pieces + [" :", " /", " --"] {
    for right in pieces + [": ", "/ ", "-- "] {
      start = "Emma{left} {separator} {right}Two"
      reading = read("{start}. -- London : Dent, 1906.", 2)
      expected = "title: Emma{left} | {label}: {right}Two"

      // Punctuation that touches a word is that word's own, unless it's what ends an area.
      is_unclear = "{left}{right}".contains(" ") or left == ".-" or right == ".-"
      if not shown(reading.divisions[0]).starts_with(expected)
          and not (is_unclear and reading.is_doubtful()) {
        misread.push(start)
      }
    }
  }

  expect misread == []
}

test "quotation marks shield just the marks between them" {
  expect outcome("»Faust« : Studien zu »Werther«").divisions
    == ["title: »Faust« | subtitle: Studien zu »Werther«"]
  title = each(
    "„Liebe : eine Geschichte“ und andere",
    `"...and ladies : a club"`,
    `Singles (7" : a guide)`,
  )
  expect outcome(title).record() == "title: {title}"
}

test "a stray bracket stays where it is, and the pairs beside it are still guesses" {
  expect outcome("Emma [a novel / Jane Austen. -- [London : Dent], 1906.").divisions == [
    "title: Emma [a novel | contributor: Jane Austen | place: [London] | publisher: [Dent]"
      + " | date: 1906",
  ]
}

test "what fits no field goes to the remainder" {
  expect outcome("Emma. — Gift of Mrs. Elton. — London : Dent, 1906.").divisions == [
    "title: Emma | remainder: Gift of Mrs. Elton | place: London | publisher: Dent | date: 1906",
  ]
  expect outcome("Emma. — London : Dent, 1906. — 30 p. — 2nd ed.")
    .record()
    .ends_with("remainder: 2nd ed.")
  expect outcome("-----").divisions == ["remainder: -----"]
}

test "both sides of a tie are kept, even at the lowest limit" {
  reading = read("Victor/Victoria", 2)
  expect reading.divisions.map(shown)
    == ["title: Victor/Victoria", "title: Victor | contributor: Victoria"]
  expect not reading.has_more
  expect read("Dune: Messiah: Part Two", 3).has_more
  expect not read("Dune: Messiah: Part Two", 4).has_more
}

test "a card gets exactly the doubts that it has reason for" {
  published = ". — London : Dent, 1906."
  expect doubts("Victor/Victoria.--London:Dent,1906.") == [:tie, :unused_slash]
  expect doubts("Client/Server Computing{published}") == [:close_call]
  expect doubts("Emma: {each("Roman", "a novel")}{published}") == [:close_call]
  expect doubts("Ain't I a woman/bell hooks{published}") == [:unused_slash]
  expect doubts("Emma{published} — Gift of Mrs. Elton") == [:remainder]
  expect doubts("Emma / Jane Austen : a novel{published}") == [:close_call, :kept_separator]
  expect doubts(each("[Emma", "Emma]", "]Emma[") + published) == [:stray_bracket]
  expect doubts("Emma. — London, 1906.") == [:no_publisher]
  expect doubts("Emma. — London : Dent.") == [:no_date]
}

test "a spare separator that's left in a field is a doubt" {
  published = "Emma. -- London : Dent, 1906."
  expect doubts(each("Emma : / Jane Austen", "Emma. --") + published[4..]) == [:kept_separator]
  expect doubts("{published} -- 300 p. --") == [:kept_separator]
}

test "full-width punctuation is part of the words, and the card is listed" {
  (card, expected) = each(
    (
      "Emma / by Jane Austen. -- ［London : Dent］, 1906.",
      "title: Emma | contributor: by Jane Austen | place: ［London | publisher: Dent］ | date: 1906",
    ),
    (
      "Emma：a novel\u{ff0f}by Jane Austen. -- London : Dent, 1906.",
      "title: Emma：a novel\u{ff0f}by Jane Austen | place: London | publisher: Dent | date: 1906",
    ),
  )

  expect outcome(card).divisions == [expected]
  expect doubts(card).map(doubt => "{doubt.name}: {doubt.message}")
    == ["wide_mark: the card has full-width punctuation, which isn't read as marks"]
}

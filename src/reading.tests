import ./outcomes { doubts, is_right_or_listed, outcome, shown }
import ./samples { Joint, Phrase, card_text }

// Cards with every mark spaced, and the one division that each should get.
const tidy_cards: List<(Text, Text)> = [
  (
    "Moby Dick : or, The whale / Herman Melville. — 2nd ed. — New York : Harper, 1851.",
    "title: Moby Dick | subtitle: or, The whale | contributor: Herman Melville | edition: 2nd ed."
      + " | place: New York | publisher: Harper | date: 1851",
  ),
  (
    "Either/or : a fragment of life / Søren Kierkegaard ; translated by Alastair Hannay. — London"
      + " ; New York : Penguin Books, 1992. — xii, 633 p. : ill. ; 20 cm. — (Penguin classics ; 12)."
      + " — Includes index. — ISBN 0-14-044577-3.",
    "title: Either/or | subtitle: a fragment of life | contributor: Søren Kierkegaard"
      + " | contributor: translated by Alastair Hannay | place: London | place: New York"
      + " | publisher: Penguin Books | date: 1992 | physical: xii, 633 p. : ill. ; 20 cm."
      + " | series: (Penguin classics ; 12) | note: Includes index | isbn: ISBN 0-14-044577-3",
  ),
  (
    "TCP/IP illustrated / W. Richard Stevens. — Reading, Mass. : Addison-Wesley, c1994.",
    "title: TCP/IP illustrated | contributor: W. Richard Stevens | place: Reading, Mass."
      + " | publisher: Addison-Wesley | date: c1994",
  ),
  (
    "3:10 to Yuma / Elmore Leonard. — Smallville : Little, Brown, 1987, c1953.",
    "title: 3:10 to Yuma | contributor: Elmore Leonard | place: Smallville"
      + " | publisher: Little, Brown | date: 1987, c1953",
  ),
  (
    "Paris, 1919-1939 : a history / J.-P. Martin, Jr. — Winston-Salem, N.C. : Blair, 1970.",
    "title: Paris, 1919-1939 | subtitle: a history | contributor: J.-P. Martin, Jr."
      + " | place: Winston-Salem, N.C. | publisher: Blair | date: 1970",
  ),
  (
    "The elements of style / by William Strunk. — 3rd ed. / revised by E.B. White. — New York :"
      + " Macmillan ; London : Collier, 1979.",
    "title: The elements of style | contributor: by William Strunk | edition: 3rd ed."
      + " | edition contributor: revised by E.B. White | place: New York | publisher: Macmillan"
      + " | place: London | publisher: Collier | date: 1979",
  ),
  (
    "[Sermons] / [by] John Smith ... [et al.]. — [S.l. : s.n.], [19--?]. — 3 v. — Spine damaged.",
    "title: [Sermons] | contributor: [by] John Smith ... [et al.] | place: [S.l.]"
      + " | publisher: [s.n.] | date: [19--?] | physical: 3 v. | note: Spine damaged",
  ),
  (
    "Dr. Jekyll and Mr. Hyde / R.L. Stevenson. — Oxford University Press, 1987.",
    "title: Dr. Jekyll and Mr. Hyde | contributor: R.L. Stevenson"
      + " | publisher: Oxford University Press | date: 1987",
  ),
  (
    "Война и мир / Лев Толстой. — Москва : Наука, 1983.",
    "title: Война и мир | contributor: Лев Толстой | place: Москва | publisher: Наука | date: 1983",
  ),
]

test "a tidy card has one clear division" {
  (card, expected) = tidy_cards[each(0..tidy_cards.size)]
  expect outcome(card).divisions == [expected]
  expect doubts(card).is_empty()
}

test "a tidy card gets the same record with its spaces dropped" {
  (card, expected) = tidy_cards[each(0..tidy_cards.size)]
  sloppy = card
    .replace(" : ", each(":", " :"))
    .replace(" / ", each("/", "/ ", " /"))
    .replace(" ; ", ";")
    .replace(" — ", each("—", "--", "-", " -"))

  // The marks inside a field stay as they were typed.
  expect outcome(sloppy).record().replace(" ", "") == expected.replace(" ", "")
}

test "clues can make up for a missing dash, and for commas in place of a colon" {
  expected = "title: Emma | contributor: Jane Austen | edition: Rev. ed. | place: London"
    + " | publisher: Penguin | date: 1996 | physical: 474 p."
  expect outcome("Emma / Jane Austen. Rev. ed. London : Penguin, 1996. 474 p.").divisions
    == [expected]
  expect outcome("Emma/Jane Austen.-Rev. ed.-London,Penguin,1996.-474 p.").record() == expected
}

expect outcome("Emma / Jane Austen, 2nd ed.").divisions
  == ["title: Emma | contributor: Jane Austen | edition: 2nd ed."]

test "a dash in a title stays there if the title's area isn't over" {
  expect outcome("Love — and after/Kurt Vonnegut, Jr.-Smallville:Acme,1900")
    .record()
    .starts_with("title: Love — and after |")
  expect outcome("Berlin — 1945 / A. Beevor. — London : Viking, 2002.").record()
    == "title: Berlin — 1945 | contributor: A. Beevor | place: London | publisher: Viking | date: 2002"
}

expect outcome("Hamlet ; Macbeth = Two plays").divisions
  == ["title: Hamlet | title: Macbeth | parallel title: Two plays"]

test "a semicolon parts two contributors, whatever the second one did" {
  card = "Silent spring / by Rachel Carson{each("; ", ";")}drawings by Lois Darling."
    + " -- Boston : Houghton Mifflin, 1962."
  expect outcome(card).divisions == [
    "title: Silent spring | contributor: by Rachel Carson | contributor: drawings by Lois Darling"
      + " | place: Boston | publisher: Houghton Mifflin | date: 1962",
  ]

  // With no clue, it's still cut, but a person is asked.
  unknown = "Don Quijote / Cervantes; edición de F. Rico. -- Barcelona : Crítica, 1998."
  expect outcome(unknown).record().contains("contributor: edición de F. Rico")
  expect doubts(unknown) == [:close_call]
}

test "a stray bracket stays where it is, and the pairs beside it are still guesses" {
  expect outcome("Emma [a novel / Jane Austen. -- [London : Dent], 1906.").divisions == [
    "title: Emma [a novel | contributor: Jane Austen | place: [London] | publisher: [Dent]"
      + " | date: 1906",
  ]
}

test "what fits no field goes to the remainder" {
  expect outcome("Emma. — Gift of Mrs. Elton. — London : Dent, 1906.").divisions == [
    "title: Emma | remainder: Gift of Mrs. Elton | place: London | publisher: Dent | date: 1906",
  ]
  expect outcome("Emma. — London : Dent, 1906. — 30 p. — 2nd ed.")
    .record()
    .ends_with("remainder: 2nd ed.")
  expect outcome("-----").divisions == ["remainder: -----"]
}

test "both sides of a tie are kept, even at the lowest limit" {
  reading = read("Victor/Victoria", 2)
  expect reading.divisions.map(shown)
    == ["title: Victor/Victoria", "title: Victor | contributor: Victoria"]
  expect not reading.has_more
  expect read("Dune: Messiah: Part Two", 3).has_more
  expect not read("Dune: Messiah: Part Two", 4).has_more
}

test "a card gets exactly the doubts that it has reason for" {
  published = ". — London : Dent, 1906."
  expect doubts("Victor/Victoria.--London:Dent,1906.") == [:tie, :unused_slash]
  expect doubts("Client/Server Computing{published}") == [:close_call]
  expect doubts("Emma: {each("Roman", "a novel")}{published}") == [:close_call]
  expect doubts("Ain't I a woman/bell hooks{published}") == [:unused_slash]
  expect doubts("Emma{published} — Gift of Mrs. Elton") == [:remainder]
  expect doubts("Emma / Jane Austen : a novel{published}") == [:close_call, :kept_separator]
  expect doubts(each("[Emma", "Emma]", "]Emma[") + published) == [:stray_bracket]
  expect doubts("Emma. — London, 1906.") == [:no_publisher]
  expect doubts("Emma. — London : Dent.") == [:no_date]
}

test "two cards with no blank line between them are doubtful" {
  first = tidy_cards[each(0..tidy_cards.size)].0
  second = tidy_cards[each(0..tidy_cards.size)].0
  expect not doubts("{first} {second}").is_empty()
}

test "two joined cards are doubtful even if the second would pass for a series and notes" {
  first = "Things fall apart / Chinua Achebe. -- London : Heinemann, 1962. -- (African writers)."
  second = "The Americans / Robert Frank. -- Millerton : Aperture, 1978."
  expect not doubts("{first} {second}").is_empty()
}

test "a note about an earlier printing isn't taken for a second card" {
  note = each(
    "Originally published: London : Murray, 1815",
    "Reprint. Previously published: Bath : Acme, 1900",
  )
  expect doubts("Emma : letters, 1815 / Jane Austen. -- London : Dent, 1906. -- {note}") == []
}

test "a separator beside a title's own dash or slash still divides" {
  expect outcome("If elected-- : a history / by Mrs. B---- ; illustrated by Ann Lee").divisions == [
    "title: If elected-- | subtitle: a history | contributor: by Mrs. B----"
      + " | contributor: illustrated by Ann Lee",
  ]
  expect outcome("And then--/Ann Lee").record() == "title: And then-- | contributor: Ann Lee"
  expect outcome("Unix : /etc explained").divisions == ["title: Unix | subtitle: /etc explained"]
}

test "a spare separator that's left in a field is a doubt" {
  published = "Emma. -- London : Dent, 1906."
  expect doubts(each("Emma : / Jane Austen", "Emma. --") + published[4..]) == [:kept_separator]
  expect doubts("{published} -- 300 p. --") == [:kept_separator]
}

test "whatever punctuation is around a spaced separator, it divides or the card is listed" {
  (separator, label) = each((":", "subtitle"), ("/", "contributor"), ("=", "parallel title"))
  pieces: List<Text> = ["", "-", "--", "—", "/", "//", ":", ";", "=", ",", ".", "...", ".-"]
  var misread = List<Text>()
  for left in pieces + [" :", " /", " --"] {
    for right in pieces + [": ", "/ ", "-- "] {
      start = "Emma{left} {separator} {right}Two"
      reading = read("{start}. -- London : Dent, 1906.", 2)
      expected = "title: Emma{left} | {label}: {right}Two"

      // Punctuation that touches a word is that word's own, unless it's what ends an area.
      is_unclear = "{left}{right}".contains(" ") or left == ".-" or right == ".-"
      if not shown(reading.divisions[0]).starts_with(expected)
          and not (is_unclear and reading.is_doubtful()) {
        misread.push(start)
      }
    }
  }

  expect misread == []
}

test "a dash in a name doesn't cost the card its author" {
  name = each("Antoine de St.-Exupéry", "Jane Austen--Large print")
  expect outcome("Vol de nuit/{name}.--Paris:Gallimard,1931.")
    .record()
    .contains("contributor: {name} |")
}

test "outside a title or a note, what follows a dash isn't quietly made part of the field" {
  (slot, before, field, after) = each(
    (Slot.contributor, "Emma/", "Jane Austen", ".--London:Dent,1906"),
    (Slot.edition, "Emma.--", "Second edition", ".--London:Dent,1906"),
    (Slot.edition_contributor, "Emma.--2nd ed./", "by Ann Lee", ".--London:Dent,1906"),
    (Slot.place, "Emma.--", "London", ":Dent,1906"),
    (Slot.publisher, "Emma.--London:", "Dent", ",1906"),
    (Slot.physical, "Emma.--London:Dent,1906.--", "300 pages", ""),
    (Slot.series, "Emma.--London:Dent,1906.--", "(Classics)", ""),
    (Slot.isbn, "Emma.--London:Dent,1906.--", "ISBN 0140445773", ""),
  )

  dash = each("--", "—", " --", "-- ", " — ")
  expect is_right_or_listed("{before}{field}{dash}Large print{after}", slot, field)
}

test "quotation marks shield just the marks between them" {
  expect outcome("»Faust« : Studien zu »Werther«").divisions
    == ["title: »Faust« | subtitle: Studien zu »Werther«"]
  title = each(
    "„Liebe : eine Geschichte“ und andere",
    `"...and ladies : a club"`,
    `Singles (7" : a guide)`,
  )
  expect outcome(title).record() == "title: {title}"
}

test "a figure dash starts an area" {
  expect outcome("Emma. \u{2012} London : Dent, 1906.").divisions
    == ["title: Emma | place: London | publisher: Dent | date: 1906"]
}

test "a dash straight after a semicolon or a colon starts an area" {
  published = "place: London | publisher: Dent | date: 1906"
  expect outcome("Emma / by Jane Austen;--London : Dent, 1906.").divisions
    == ["title: Emma | contributor: by Jane Austen; | {published}"]
  expect outcome("Emma:{each("--", "—")}London : Dent, 1906.").divisions
    == ["title: Emma: | {published}"]
}

expect doubts("Emma:--a novel. -- London : Dent, 1906.") == [:close_call, :kept_separator]

test "a dash straight before a colon is still the title's own" {
  card = "If elected--:a history / by A. Smith. -- London : Dent, 1906."
  expect outcome(card)
    .record()
    .starts_with("title: If elected-- | subtitle: a history | contributor")
  expect doubts(card) == []
}

// Expects the same divisions with the same scores, whatever spaces are inside their fields.
fn expect_divided_alike(one: Str, other: Str) {
  (left, right) = (read(one, 16).divisions, read(other, 16).divisions)
  expect left.map(division => division.score) == right.map(division => division.score)
  expect left.map(division => shown(division).replace(" ", ""))
    == right.map(division => shown(division).replace(" ", ""))
}

test "anywhere on a drawn card, a dash after a colon or a semicolon divides as if it were spaced" (
  first: Phrase,
  before: List<(Joint, Phrase)>,
  next: Phrase,
  after: List<(Joint, Phrase)>,
) {
  (left, right) = (card_text(first, before), card_text(next, after))
  for mark in [":", ";"] {
    for dash in ["--", "—"] {
      expect_divided_alike("{left}{mark}{dash}{right}", "{left}{mark} {dash} {right}")
    }
  }
}

test "before any area, `;--` and `:--` give the same record and doubts as a spaced dash" {
  areas: List<Text> = [
    "Emma / by Jane Austen",
    "2nd ed.",
    "London : Dent, {each("1906", "1914-18", "19--", "n.d.")}",
    "300 p.",
    "(Classics)",
    "Spine damaged",
    "Includes index",
    "ISBN 0140445773",
  ]

  at = each(1..areas.size)
  left = areas[..at].join(". -- ") + each(":", ";")
  right = areas[at..].join(". -- ")
  tight = "{left}{each("--", "—")}{each("", " ")}{right}"
  expect outcome(tight).record() == outcome("{left} -- {right}").record()
  expect doubts(tight) == doubts("{left} -- {right}")
}

test "wherever `;--` or `:--` starts no area, the card is listed" {
  card = each(
    "Emma#a novel. -- London : Dent, 1906.",
    "Emma (Volume one#the start). -- London : Dent, 1906.",
    "[Emma [one#two]]. -- London : Dent, 1906.",
    "#Emma. -- London : Dent, 1906.",
    "Emma# / Jane Austen. -- London : Dent, 1906.",
    "Emma / Jane Austen#Ann Lee. -- London : Dent, 1906.",
    "Emma. -- London#Dent, 1906.",
    "Emma. -- London : Dent, 1906#",
    "Emma. -- London : Dent, 1906. -- Contents#the early years",
    "Emma. -- London : Dent, 1906. -- Contents: Emma#Index",
  )

  expect not doubts(card.replace("#", each(":--", ";--", ":—", ";—"))).is_empty()
}

test "a dash that starts the field after a semicolon stays there, and the card is listed" {
  card = "Emma / by Jane Austen; --2nd ed. -- London : Dent, 1906."
  expect outcome(card).divisions == [
    "title: Emma | contributor: by Jane Austen | contributor: --2nd ed. | place: London"
      + " | publisher: Dent | date: 1906",
  ]
  expect doubts(card) == [:kept_separator]
}

test "a card is listed exactly if a whole dash follows a colon or a semicolon that divides" {
  (card, is_after_cut) = each(
    ("Git: #force explained. -- London : Dent, 1906.", true),
    ("Git : #force explained. -- London : Dent, 1906.", true),
    ("Emma / by Jane Austen ; #Ann Lee. -- London : Dent, 1906.", true),
    ("Emma / [by Jane Austen; #Ann Lee]. -- London : Dent, 1906.", true),
    ("Emma / [by Jane Austen ;] #Ann Lee. -- London : Dent, 1906.", true),
    ("Emma. -- London : #Dent, 1906.", true),
    ("Emma / by Jane Austen ; [#Ann Lee]. -- London : Dent, 1906.", false),
    ("Emma / #Jane Austen. -- London : Dent, 1906.", false),
    ("Git = #force explained. -- London : Dent, 1906.", false),
    ("Git (or: #force explained). -- London : Dent, 1906.", false),
    ("Git. -- London : Dent, 1906. -- Contents: #force explained", false),
  )

  (dash, is_whole) = each(("--", true), ("---", true), ("—", true), ("-", false), ("–", false))
  expect doubts(card.replace("#", dash)).has(:kept_separator) == (is_after_cut and is_whole)
}

test "full-width punctuation is part of the words, and the card is listed" {
  (card, expected) = each(
    (
      "Emma / by Jane Austen. -- ［London : Dent］, 1906.",
      "title: Emma | contributor: by Jane Austen | place: ［London | publisher: Dent］ | date: 1906",
    ),
    (
      "Emma：a novel\u{ff0f}by Jane Austen. -- London : Dent, 1906.",
      "title: Emma：a novel\u{ff0f}by Jane Austen | place: London | publisher: Dent | date: 1906",
    ),
  )

  expect outcome(card).divisions == [expected]
  expect doubts(card).map(doubt => "{doubt.name}: {doubt.message}")
    == ["wide_mark: the card has full-width punctuation, which isn't read as marks"]
}

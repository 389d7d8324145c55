// What a dash does outside a note, by itself or beside a colon or a semicolon.
import ./order { Slot }
import ./outcomes { doubts, is_right_or_listed, outcome, shown }
import ./reading { read }
import ./samples { Joint, Phrase, card_text }

test "a figure dash starts an area" {
  expect outcome("Emma. \u{2012} London : Dent, 1906.").divisions
    == ["title: Emma | place: London | publisher: Dent | date: 1906"]
}

test "a dash in a title stays there if the title's area isn't over" {
  expect outcome("Love — and after/Kurt Vonnegut, Jr.-Smallville:Acme,1900")
    .record()
    .starts_with("title: Love — and after |")
  expect outcome("Berlin — 1945 / A. Beevor. — London : Viking, 2002.").record()
    == "title: Berlin — 1945 | contributor: A. Beevor | place: London | publisher: Viking | date: 2002"
}

test "a dash in a name doesn't cost the card its author" {
  name = each("Antoine de St.-Exupéry", "Jane Austen--Large print")
  expect outcome("Vol de nuit/{name}.--Paris:Gallimard,1931.")
    .record()
    .contains("contributor: {name} |")
}

test "outside a title or a note, what follows a dash isn't quietly made part of the field" {
  (slot, before, field, after) = each(
    (Slot.contributor, "Emma/", "Jane Austen", ".--London:Dent,1906"),
    (Slot.edition, "Emma.--", "Second edition", ".--London:Dent,1906"),
    (Slot.edition_contributor, "Emma.--2nd ed./", "by Ann Lee", ".--London:Dent,1906"),
    (Slot.place, "Emma.--", "London", ":Dent,1906"),
    (Slot.publisher, "Emma.--London:", "Dent", ",1906"),
    (Slot.physical, "Emma.--London:Dent,1906.--", "300 pages", ""),
    (Slot.series, "Emma.--London:Dent,1906.--", "(Classics)", ""),
    (Slot.isbn, "Emma.--London:Dent,1906.--", "ISBN 0140445773", ""),
  )

  dash = each("--", "—", " --", "-- ", " — ")
  expect is_right_or_listed("{before}{field}{dash}Large print{after}", slot, field)
}

test "a dash straight before a colon is still the title's own" {
  card = "If elected--:a history / by A. Smith. -- London : Dent, 1906."
  expect outcome(card)
    .record()
    .starts_with("title: If elected-- | subtitle: a history | contributor")
  expect doubts(card) == []
}

test "a dash straight after a semicolon or a colon starts an area" {
  published = "place: London | publisher: Dent | date: 1906"
  expect outcome("Emma / by Jane Austen;--London : Dent, 1906.").divisions
    == ["title: Emma | contributor: by Jane Austen; | {published}"]
  expect outcome("Emma:{each("--", "—")}London : Dent, 1906.").divisions
    == ["title: Emma: | {published}"]
}

expect doubts("Emma:--a novel. -- London : Dent, 1906.") == [:close_call, :kept_separator]

// Expects the same divisions with the same scores, whatever spaces are inside their fields.
fn expect_divided_alike(one: Str, other: Str) {
  (left, right) = (read(one, 16).divisions, read(other, 16).divisions)
  expect left.map(division => division.score) == right.map(division => division.score)
  expect left.map(division => shown(division).replace(" ", ""))
    == right.map(division => shown(division).replace(" ", ""))
}

test "anywhere on a drawn card, a dash after a colon or a semicolon divides as if it were spaced" (
  first: Phrase,
  before: List<(Joint, Phrase)>,
  next: Phrase,
  after: List<(Joint, Phrase)>,
) {
  (left, right) = (card_text(first, before), card_text(next, after))
  for mark in [":", ";"] {
    for dash in ["--", "—"] {
      expect_divided_alike("{left}{mark}{dash}{right}", "{left}{mark} {dash} {right}")
    }
  }
}

test "before any area, `;--` and `:--` give the same record and doubts as a spaced dash" {
  areas: List<Text> = [
    "Emma / by Jane Austen",
    "2nd ed.",
    "London : Dent, {each("1906", "1914-18", "19--", "n.d.")}",
    "300 p.",
    "(Classics)",
    "Spine damaged",
    "Includes index",
    "ISBN 0140445773",
  ]

  at = each(1..areas.size)
  left = areas[..at].join(". -- ") + each(":", ";")
  right = areas[at..].join(". -- ")
  tight = "{left}{each("--", "—")}{each("", " ")}{right}"
  expect outcome(tight).record() == outcome("{left} -- {right}").record()
  expect doubts(tight) == doubts("{left} -- {right}")
}

test "wherever `;--` or `:--` starts no area, the card is listed" {
  card = each(
    "Emma#a novel. -- London : Dent, 1906.",
    "Emma (Volume one#the start). -- London : Dent, 1906.",
    "[Emma [one#two]]. -- London : Dent, 1906.",
    "#Emma. -- London : Dent, 1906.",
    "Emma# / Jane Austen. -- London : Dent, 1906.",
    "Emma / Jane Austen#Ann Lee. -- London : Dent, 1906.",
    "Emma. -- London#Dent, 1906.",
    "Emma. -- London : Dent, 1906#",
    "Emma. -- London : Dent, 1906. -- Contents#the early years",
    "Emma. -- London : Dent, 1906. -- Contents: Emma#Index",
  )

  expect not doubts(card.replace("#", each(":--", ";--", ":—", ";—"))).is_empty()
}

test "a dash that starts the field after a semicolon stays there, and the card is listed" {
  card = "Emma / by Jane Austen; --2nd ed. -- London : Dent, 1906."
  expect outcome(card).divisions == [
    "title: Emma | contributor: by Jane Austen | contributor: --2nd ed. | place: London"
      + " | publisher: Dent | date: 1906",
  ]
  expect doubts(card) == [:kept_separator]
}

test "a card is listed exactly if a whole dash follows a colon or a semicolon that divides" {
  (card, is_after_cut) = each(
    ("Git: #force explained. -- London : Dent, 1906.", true),
    ("Git : #force explained. -- London : Dent, 1906.", true),
    ("Emma / by Jane Austen ; #Ann Lee. -- London : Dent, 1906.", true),
    ("Emma / [by Jane Austen; #Ann Lee]. -- London : Dent, 1906.", true),
    ("Emma / [by Jane Austen ;] #Ann Lee. -- London : Dent, 1906.", true),
    ("Emma. -- London : #Dent, 1906.", true),
    ("Emma / by Jane Austen ; [#Ann Lee]. -- London : Dent, 1906.", false),
    ("Emma / #Jane Austen. -- London : Dent, 1906.", false),
    ("Git = #force explained. -- London : Dent, 1906.", false),
    ("Git (or: #force explained). -- London : Dent, 1906.", false),
    ("Git. -- London : Dent, 1906. -- Contents: #force explained", false),
  )

  (dash, is_whole) = each(("--", true), ("---", true), ("—", true), ("-", false), ("–", false))
  expect doubts(card.replace("#", dash)).has(:kept_separator) == (is_after_cut and is_whole)
}

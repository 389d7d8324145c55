// When a month's abbreviation keeps its period.
import ./order { Slot }
import ./outcomes { doubts, outcome }
import ./reading { read }

test "a title or a name that's spelled like a month doesn't keep the card's period" {
  expect outcome("El viejo y el mar. -- Barcelona : Planeta, 1975.").divisions
    == ["title: El viejo y el mar | place: Barcelona | publisher: Planeta | date: 1975"]
  expect outcome("Poems / by Li Jun. -- London : Dent, 1906.").divisions
    == ["title: Poems | contributor: by Li Jun | place: London | publisher: Dent | date: 1906"]
}

test "a run of months keeps its periods" {
  card = "Rainfall tables, Jan.-Dec. -- London : Dent, Sept. 1950."
  expect outcome(card).divisions
    == ["title: Rainfall tables, Jan.-Dec. | place: London | publisher: Dent | date: Sept. 1950"]
  expect doubts(card) == []
}

test "however its area ends, a month's abbreviation keeps the period only after a number or a month" {
  (lead, period) = each(
    ("Li ", ""),
    ("12 by ", ""),
    ("Mayor ", ""),
    ("12 ", "."),
    ("12th ", "."),
    ("1906, ", "."),
    ("Jan.-", "."),
    ("May-", "."),
    ("August ", "."),
  )

  // Each has a field, the start of its text, and the card before and after that field.
  (slot, start, before, after) = each(
    (Slot.title, "Tables of ", "", "London : Dent, 1906."),
    (Slot.contributor, "by ", "Poems / ", "2nd ed. -- London : Dent, 1906."),
    (Slot.publisher, "Acme Press ", "Poems. -- London : ", "300 p."),
    (Slot.note, "Includes ", "Poems. -- London : Dent, 1906. -- ", "ISBN 0140445773"),
  )

  var misread = List<Text>()
  for month in "Jan Feb Mar Apr Jun Jul Aug Sep Sept Oct Nov Dec mar OCT".words() {
    text = "{start}{lead}{month}"
    for ending in ["."] + [". -- ", ".--", ". — ", ".-", ". -", ". "].map(end => "{end}{after}") {
      card = "{before}{text}{ending}"
      found = read(card, 2).divisions[0].fields
      if not found.any(field => field.slot == slot and field.text() == text + period) {
        misread.push(card)
      }
    }
  }

  expect misread == []
}

test "a month's abbreviation always keeps its period inside a field" {
  title = each("Report of Sept. last", "Jan.-Dec. tables", "El mar., y otros", "And then Jun...")
  expect outcome("{title} -- London : Dent, 1906.").record().starts_with("title: {title} | place")
}

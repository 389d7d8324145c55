// Where physical details end, and what can be a series after them.
import ./outcomes { clear, emma, emma_fields, outcome }

expect outcome("Emma. — 1 v. (unpaged)").divisions == ["title: Emma | physical: 1 v. (unpaged)"]

test "physical details aren't cut in two" {
  details = each(
    "2 v. (1444 p.) : ill. ; 24 cm.",
    "1 v. ([32] p.)",
    "300 p. : ill. (1 col.) ; 24 cm.",
    "300 p. including index ; 24 cm.",
  )

  expect outcome("{emma} -- {details}") == clear("{emma_fields} | physical: {details}")
}

test "a series can follow the physical details without a dash" {
  details = each("300 p.", "2 v. (1444 p.) ; 24 cm.")
  series = "(Everyman's library ; no. 525)"
  expect outcome("{emma} -- {details} {series}")
    == clear("{emma_fields} | physical: {details} | series: {series}")
}

// Each but the first two looks like the start of some other field.
table Detail  | text: Str {
  illustrated | " : ill."
  maps        | ", maps."
  pages       | " (1444 p.)"
  colored     | " (1 col.)"
  series      | " (Some folded)"
  tight       | "(2 fold.)"
  note        | " including index"
  sentence    | ". Includes plates"
  ranged      | " (p. 3--9)"
}

table Measure | text: Str {
  usual       | " ; 24 cm."
  tight       | ";24 cm."
  joined      | " ; 24cm"
  oblong      | " ; 24 x 30 cm."
  ranged      | " ; 24-28 cm."
  decimal     | " ; 22.5 cm."
  small       | " ; 75 mm."
  inches      | " ; 9 in."
  after_comma | ", 24 cm."
}

test "whatever is between the extent and the size, they're one field, and it ends there" (
  between: List<Detail>,
) {
  for size in Measure.all {
    details = "2 v." + between.map(detail => detail.text).join("") + size.text

    // "in" is no known abbreviation, so the period that ends its area is dropped.
    physical = "physical: {if size is :inches { details.trim_suffix(".") } else { details[..] }}"
    expect outcome("{emma} -- {details}") == clear("{emma_fields} | {physical}")

    ended = if details.ends_with(".") { details } else { "{details}." }
    expect outcome("{emma} -- {ended} (Classics ; 5)")
      == clear("{emma_fields} | {physical} | series: (Classics ; 5)")
    expect outcome("{emma} -- {ended} Includes map ; 30 cm.")
      == clear("{emma_fields} | {physical} | note: Includes map ; 30 cm.")
  }
}

test "no division gains by leaving the physical details in another field" {
  long = "2 v.{" : ill.".repeat(20)} ; 24 cm."
  expect outcome("{emma} -- {long}") == clear("{emma_fields} | physical: {long}")
  expect outcome("Emma. London : Dent, n.d. 300 p. including index ; 24 cm.") == clear(
    "title: Emma | place: London | publisher: Dent | date: n.d."
      + " | physical: 300 p. including index ; 24 cm."
  )
}

test "older details have no mark before the size, and an atlas can have a size of its own" {
  details =
    each("300 p. illus. (12 col.) 24 cm.", "3 v. ; 24 cm. + 1 atlas : ill. (1 col.) ; 30 cm.")
  expect outcome("{emma} -- {details}") == clear("{emma_fields} | physical: {details}")
}

test "a size after a dash, or in the series, joins nothing" {
  expect outcome("{emma} -- 300 p. (Classics){each(". -- ", " -- ", ".--")}Includes map ; 30 cm.")
    == clear("{emma_fields} | physical: 300 p. | series: (Classics) | note: Includes map ; 30 cm.")
  expect outcome("{emma} -- 300 p. (Maps ; 30 cm.)")
    == clear("{emma_fields} | physical: 300 p. | series: (Maps ; 30 cm.)")
  expect outcome("{emma} -- 300 p. Includes maps ; 2 in color")
    == clear("{emma_fields} | physical: 300 p. | note: Includes maps ; 2 in color")
}

test "wherever a count of pages stands in parentheses, no division has it as a series" {
  count = each(
    "(1444 p.)",
    "(1444p.)",
    "([32] p.)",
    "(XII, 300 pages)",
    "(xii, [4], 300 p. : ill.)",
    "(ca. 300 p.)",
    "(300-450 p.)",
    "(p. 301-600)",
    "(8 leaves of plates)",
  )

  before = each("", "2 v. ", "2 v.", "2 v. -- ", "2 v. ; 24 cm. ", "2 volumes. ")
  expect not outcome("{emma} -- {before}{count}").divisions.any(found => found.contains("series"))
}

test "a series can start with a number, or with a word for pages" {
  series = each("(100 great books ; 3)", "(Pages from history)", "(Vivid pages ; 2)", "(33 1/3)")
  expect outcome("{emma} -- 300 p. -- {series}")
    == clear("{emma_fields} | physical: 300 p. | series: {series}")
}

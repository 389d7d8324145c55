// Where a contents note starts, and that it stays whole.
import ./outcomes { clear, emma, emma_fields, outcome }

test "a contents note stays whole up to a period and a dash, or an ISBN" {
  contents = "Contents: Preface -- Emma -- Bibliography -- Index"
  expect outcome("{emma} -- {contents}. -- Gift of the author.")
    == clear("{emma_fields} | note: {contents} | note: Gift of the author")
  expect outcome("{emma} -- Contents: Emma -- Persuasion -- ISBN 0-460-00024-1.")
    == clear("{emma_fields} | note: Contents: Emma -- Persuasion | isbn: ISBN 0-460-00024-1")
}

// Most of these look like the start of some other field.
table Part | text: Str {
  plain    | "Emma"
  opener   | "Bibliography"
  again    | "Contents of a life"
  extent   | "300 pages"
  series   | "(Classics)"
  edition  | "First edition"
  place    | "London"
  volume   | "v. 2. Index"
  aside    | "Poems (Early. -- Index)"
  ellipsis | "And then ... and so on"
}

test "a drawn contents note is whole, wherever it starts and ends" (parts: List<(Bool, Part)>) {
  contents = "Contents: Preface"
    + parts.map(((is_spaced, part)) => (if is_spaced { " -- " } else { "--" }) + part.text).join("")
  starts = [
    ("", ""),
    ("300 p. -- ", "physical: 300 p. | "),
    ("300 p. ", "physical: 300 p. | "),
    ("Includes index -- ", "note: Includes index | "),
    ("Includes index--", "note: Includes index | "),
  ]

  ends = [
    (".", ""),
    (
      ". -- Gift -- Signed -- Worn -- Torn",
      " | note: Gift | note: Signed | note: Worn | note: Torn",
    ),
    (" -- ISBN 0140445773 -- Gift", " | isbn: ISBN 0140445773 | note: Gift"),
    (". ISBN 0140445773", " | isbn: ISBN 0140445773"),
  ]

  for (before, fields_before) in starts {
    for (after, fields_after) in ends {
      expect outcome("{emma} -- {before}{contents}{after}")
        == clear("{emma_fields} | {fields_before}note: {contents}{fields_after}")
    }
  }
}

test "the word Contents inside physical details starts no contents note" {
  details = "300 p. Contents list ; 24 cm"
  expect outcome("{emma} -- {details} -- Gift -- Signed")
    == clear("{emma_fields} | physical: {details} | note: Gift | note: Signed")
}

test "a title that has the word Contents is no contents note" {
  title = "Poems{each(". ", " : ", " -- ")}Contents of a life"
  expect outcome("{title} / Ann Lee. -- London : Dent, 1906 -- 300 p. -- Gift -- Signed")
    .record()
    .ends_with("date: 1906 | physical: 300 p. | note: Gift | note: Signed")
}

expect outcome("Poems. Contents of a life / Ann Lee. London : Dent, 1906. 300 p.") == clear(
  "title: Poems. Contents of a life | contributor: Ann Lee | place: London"
    + " | publisher: Dent | date: 1906 | physical: 300 p."
)

expect outcome("Emma. London : Dent. 1906. Contents: Emma -- Index") == clear(
  "title: Emma | place: London | publisher: Dent | date: 1906 | note: Contents: Emma -- Index"
)

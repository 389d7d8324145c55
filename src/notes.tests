// What a dash does in a note. The rules are in note_rules.stet.
import ./outcomes { Outcome, clear, emma, emma_fields, outcome }

test "a spaced dash ends a note" {
  note = each(`"A Borzoi book."`, "Translation of: Que faire?")
  expect outcome("{emma} -- 300 p. -- {note} -- Gift of the author.")
    == clear("{emma_fields} | physical: 300 p. | note: {note} | note: Gift of the author")
}

expect outcome("{emma} -- Includes index -- 300 p. ; 24 cm.") == Outcome {
  divisions: ["{emma_fields} | remainder: Includes index | physical: 300 p. ; 24 cm."],
  doubts: [:remainder],
}

table Remark  | text: Str {
  plain       | "Gift of the author"
  quoted      | `"A Borzoi book."`
  question    | "Translation of: Que faire?"
  known       | "Includes index"
  opener      | "Bibliography"
  guessed     | "[Spine damaged]"
  tight_dash  | `"Published for the Society"--Cover`
  in_quotes   | `"Read it -- then read it again."`
  in_singles  | "'Don't read it -- yet.'"
  in_curly    | "‘Read it -- twice’"
  apostrophes | "The authors' copy, in Ann's hand"
  in_aside    | "Signed (twice -- Index and cover)"
  mention     | "Lacks a map. Contents damaged"
  quoted_word | `"Contents may vary"`
}

table Dash | text: Str {
  double   | " -- "
  em       | " — "
  single   | " - "
}

test "drawn notes with spaced dashes between them are each a note" (drawn: List<(Dash, Remark)>) {
  areas = "300 p." + drawn.map(((dash, remark)) => dash.text + remark.text).join("")
  expect outcome("{emma} -- {areas}").record()
    == "{emma_fields} | physical: 300 p."
      + drawn.map(((_, remark)) => " | note: {remark.text}").join("")
}

test "whatever follows a note and a spaced dash, it's read as it is after a period and a dash" {
  note = each(Remark.all).text
  next = each("300 p. ; 24 cm.", "(Classics)", "2nd ed.", "London copy", "ISBN 0140445773", "Index")

  after_dash = outcome("{emma} -- 300 p. -- {note} -- {next}")
  after_period = outcome("{emma} -- 300 p. -- {note}. -- {next}")
  expect after_dash.doubts == after_period.doubts

  // A division that keeps the dash in a field keeps the period too.
  expect after_dash.divisions.map(found => found.replace(". --", " --"))
    == after_period.divisions.map(found => found.replace(". --", " --"))
}

expect outcome("{emma} -- Includes index;--Spine damaged")
  == clear("{emma_fields} | note: Includes index; | note: Spine damaged")

test "a dash without a space on each side stays in its note" {
  note = "Gift{each("--", " --", "-- ", "-", "—")}of the author"
  expect outcome("{emma} -- 300 p. -- {note}")
    == clear("{emma_fields} | physical: 300 p. | note: {note}")
}

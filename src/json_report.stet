// Writes the records and the doubtful cards for other programs, as one JSON object on each line.
import json { Json }
import ./fields
import ./reading { Doubt }
import ./report { Entry }

data Field { label: Text, text: Text }
data Division { score: Int, fields: List<Field> }
data Record { file: Text, line: Int, doubtful: Bool, decided: Bool?, fields: List<Field> }

data Review {
  file: Text,
  line: Int,
  card: Text,
  doubts: List<Doubt>,
  divisions: List<Division>,
  more_divisions: Bool,
}

type Line = record(Record) | review(Review)

Line is Json { tag = :member("type") }

fn labeled(found: [fields.Field]) -> List<Field> {
  found.map(field => Field { label: field.slot.label, text: field.text() })
}

pub fn record(card: report.Record) -> Text {
  line = Line.record(Record {
    file: card.file,
    line: card.line,
    doubtful: card.status is :doubtful,
    decided: if card.status is :decided { true } else { none },  // A none isn't written.
    fields: labeled(card.fields),
  })

  json.encode(line) + "\n"
}

pub fn review(entry: Entry) -> Text {
  line = Line.review(Review {
    file: entry.file,
    line: entry.card.line,
    card: entry.card.text,
    doubts: entry.reading.doubts,
    divisions: entry.reading.divisions.map(division => {
      Division { score: division.score, fields: labeled(division.fields) }
    }),
    more_divisions: entry.reading.has_more,
  })

  json.encode(line) + "\n"
}

pub fn is_review(line: Str) -> Bool {
  parsed = json.parse(line) catch _ { return false }
  parsed.at("type").as_text() == "review"
}

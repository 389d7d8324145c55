// Reads the command's records, list and JSON back, and compares them with the cards.
import json { Json }
import unicode
import server/scenarios { read_file, run_command }
import ./main { with_tool, write_cards }
import ./printout { Line, Record, Review, spelled_out }
import ./reading
import ./samples { DrawnCards, card_text, words_and_guesses }

fn words_printed(lines: [Line]) -> List<(Text, Bool)> {
  lines.flat_map(line => words_and_guesses(line.text))
}

fn lines_of(division: reading.Division) -> List<Line> {
  division.fields.map(field => Line { label: field.slot.label, text: spelled_out(field.text()) })
}

// Each line, with the number of words that come before it.
fn placed(lines: [Line]) -> List<(Int, Line)> {
  List.filled_by(lines.size, at => (words_printed(lines[..at]).size, lines[at]))
}

// Checks a card's record and its entry in the list against the card, and against its reading.
fn expect_card_printed(card: Str, limit: reading.Limit, record: Record, entry: Review?) {
  found = reading.read(card, limit)
  typed_words = words_and_guesses(spelled_out(card))
  expect words_printed(record.lines) == typed_words
  expect record.lines == lines_of(found.divisions[0])
  expect record.is_doubtful == (entry is not none)
  expect record.is_doubtful == (not found.doubts.is_empty())
  if found.divisions.size > 1 or record.lines.any(line => line.label == "remainder") {
    expect record.is_doubtful
  }

  review = entry else return
  expect review.card == spelled_out(card) and review.has_more == found.has_more
  expect review.doubts == found.doubts.map(doubt => "{doubt.message}")
  expect review.divisions.map(division => (division.score, division.lines))
    == found.divisions.map(division => (division.score, lines_of(division)))

  places = review.divisions.map(division => placed(division.lines))
  for division in review.divisions {
    expect words_printed(division.lines) == typed_words
    expect review.divisions.count(other => other.lines == division.lines) == 1
    expect division.stars
      == placed(division.lines).map(line => not places.all(other => other.has(line)))
    expect division.stars.has(true) == (review.divisions.size > 1)
  }

  expect review.doubts.has("the best divisions score equally")
    == (review.divisions.get(1)?.score == review.divisions[0].score)
}

pub data JsonField { label: Text, text: Text }
pub data JsonDivision { score: Int, fields: List<JsonField> }

pub data JsonRecord {
  file: Text,
  line: Int,
  doubtful: Bool,
  decided: Bool?,
  fields: List<JsonField>,
}

pub data JsonReview {
  file: Text,
  line: Int,
  card: Text,
  doubts: List<reading.Doubt>,
  divisions: List<JsonDivision>,
  more_divisions: Bool,
}

pub type JsonLine = record(JsonRecord) | review(JsonReview)

pub JsonLine is Json { tag = :member("type") }

fn as_lines(found: [JsonField]) -> List<Line> {
  found.map(field => Line { label: field.label, text: spelled_out(field.text) })
}

fn expect_same_in_json(output: Str, printed: printout.Printout) {
  lines = output.lines()
  expect lines.size == printed.records.size + printed.reviews.size
  for at, line in lines {
    match json.try_decode<JsonLine>(line) else panic("can't read {line}") {
      :record(record) => {
        expect record.decided is none
        expect printed.records[at] == Record {
          source: "{record.file}:{record.line}",
          is_doubtful: record.doubtful,
          lines: as_lines(record.fields),
        }
      }
      :review(review) => {
        text = printed.reviews[at - printed.records.size]
        expect text.source == "{review.file}:{review.line}"
          and text.card == spelled_out(review.card)
        expect text.doubts == review.doubts.map(doubt => "{doubt.message}")
        expect text.has_more == review.more_divisions
        expect text.divisions.map(division => (division.score, division.lines))
          == review.divisions.map(division => (division.score, as_lines(division.fields)))
      }
    }
  }
}

fn expect_cards_printed(cards: [Text], limit: reading.Limit) {
  sources = write_cards(cards)
  output = run_command("a b --divisions {limit}")
  expect output.exit_code == 0
  printed = printout.parse(output.stdout)
  expect printed.records.map(record => record.source) == sources
  expect printed.reviews.map(review => review.source)
    == printed.records.filter(record => record.is_doubtful).map(record => record.source)
  expect printed.heading == "Doubtful cards: {printed.reviews.size} of {cards.size}"
  for at, record in printed.records {
    expect_card_printed(
      cards[at],
      limit,
      record,
      printed.reviews.first_where(review => review.source == record.source),
    )
  }

  records_alone = run_command("a b --divisions {limit} --review list").stdout
  expect records_alone + (read_file("list") else "") == output.stdout
  expect_same_in_json(run_command("a b --divisions {limit} --json").stdout, printed)
}

type SmallLimit = u32 where 2 <= it <= 20

test "drawn cards read back from the records and the list" (drawn: DrawnCards, limit: SmallLimit)
    with scenarios {
  with_tool(() => expect_cards_printed(drawn.map(((first, rest)) => card_text(first, rest)), limit))
}

test "any text on a tied card reads back from the records and the list" (text: Text)
    with scenarios {
  card = unicode.words("Dune: Messiah. -- {text}").join(" ")
  with_tool(() => expect_cards_printed([card], 2))
}

test "ties, remainders, strays and cards that look like output read back" with scenarios {
  cards: List<Text> = [
    "Emma / Jane Austen. -- London : Dent, 1906.",
    "Dune: Messiah: Part Two/Herbert. -- [London : Dent], 1906. -- Gift of Mrs. Elton",
    "Emma [a novel / Jane Austen. -- [London : Dent], 1906.",
    "Em\u{1b}ma: Em\u{9b}ma",
    "Doubtful cards: 0 of 0",
    "-----",
    "30 p. / a novel.-30 p. / by Émile ; a novel. — 2nd ed.",
    "Songs: Two ; Songs : Two ; Songs: Two",
    "Dune" + ": Dune".repeat(5),
  ]

  with_tool(() => expect_cards_printed(cards, each(2, 3, 16, 100)))
}

test "any one doubt is enough to put a card on the list" with scenarios {
  cards: List<Text> = [
    "Star trek: Voyager. -- London: Dent, 1906.",
    "Emma: Roman. -- London : Dent, 1906.",
    "Emma. -- London : Dent, 1906. -- Gift of Mrs. Elton",
    "Emma / Jane Austen--Large print. -- London : Dent, 1906.",
    "Ain't I a woman/bell hooks. -- London : Dent, 1906.",
    "[Emma. -- London : Dent, 1906.",
    "Emma. -- London, 1906.",
    "Emma. -- London : Dent.",
    "Emma. -- London : Dent, n.d. Lacks a map",
    "Emma. -- London : Dent, 1906. -- 300 p. Persuasion. -- Bath : Acme, 1907.",
    "Emma：a novel. -- London : Dent, 1906.",
  ]

  with_tool(() => {
    expect_cards_printed(cards, 2)
    expect printout.parse(run_command("a b").stdout).reviews.map(review => review.doubts)
      == reading.Doubt.all.map(doubt => List.filled(1, "{doubt.message}"))
  })
}

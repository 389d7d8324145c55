// These tests run the real main on a simulated machine.
import server/scenarios {
  CommandResult, check_all_or_nothing, read_file, run_command, start_command, write_file,
}
import json { Json }
import unicode
import ./printout { Line, Record, Review, spelled_out }
import ./samples { Joint, Phrase, card_text, words_and_guesses }

pub const emma = "Emma/Jane Austen.--\n[London:Dent],1906.\n"
pub const victor = "\n\nVictor/Victoria. — London:Dent, 1982.\n"

pub fn with_tool(scene: fn()) {
  scenarios.run(main, autostart: false, files: [("a", emma), ("b", victor)], scene)
}

pub const records = """
  a:1
    title: Emma
    contributor: Jane Austen
    place: [London]
    publisher: [Dent]
    date: 1906

  b:3 (doubtful)
    title: Victor/Victoria
    place: London
    publisher: Dent
    date: 1982


  """

pub const review_list = """
  Doubtful cards: 1 of 2

  b:3
    card: Victor/Victoria. — London:Dent, 1982.
    doubt: the best divisions score equally
    doubt: the title has a slash, and no contributor was found
    division 1, score 15
    * title: Victor/Victoria
      place: London
      publisher: Dent
      date: 1982
    division 2, score 15
    * title: Victor
    * contributor: Victoria
      place: London
      publisher: Dent
      date: 1982

  """

test "prints the records, and then the doubtful cards" with scenarios {
  with_tool(() => {
    expect run_command("a b") == CommandResult { stdout: records + review_list }
    expect run_command("", input: emma).stdout.starts_with("stdin:1\n  title: Emma\n")
    expect run_command("", input: "") == CommandResult { stdout: "Doubtful cards: 0 of 0\n" }
  })
}

test "--json writes a line for each record, and one for each doubtful card" with scenarios {
  with_tool(() => {
    whole = `[{"label":"title","text":"Face/Off"}]`
    parted = `[{"label":"title","text":"Face"},{"label":"contributor","text":"Off"}]`
    record = `{"type":"record","file":"stdin","line":1,"doubtful":true,"fields":` + whole + "}\n"
    review = `{"type":"review","file":"stdin","line":1,"card":"Face/Off",`
      + `"doubts":["tie","unused_slash","no_publisher","no_date"],"divisions":[{"score":0,"fields":`
      + whole
      + `},{"score":0,"fields":`
      + parted
      + `}],"more_divisions":false}`
      + "\n"

    expect run_command("--json", input: "Face/Off") == CommandResult { stdout: record + review }
    expect run_command("--json --review list", input: "Face/Off")
      == CommandResult { stdout: record }
    expect read_file("list") == review
  })
}

test "--review saves the doubtful cards" with scenarios {
  with_tool(() => {
    expect run_command("a b --review list") == CommandResult { stdout: records }
    expect read_file("list") == review_list
    expect run_command("a x --review list").exit_code == 2
    expect read_file("list") == review_list
    expect run_command("a --review nowhere/list").exit_code == 3
  })
}

test "whatever fails, the saved list is the old one or the new one" with scenarios {
  with_tool(() => {
    write_file("list", "Doubtful cards: 0 of 0\n")
    check_all_or_nothing("a b --review list")
  })
}

test "says when there are more divisions than it shows" with scenarios {
  with_tool(() => {
    card = "Dune: Messiah: Part Two"
    all = run_command("", input: card).stdout
    expect all.count("  division ") == 4 and not all.contains("More divisions")
    two = run_command("--divisions 2", input: card).stdout
    expect two.count("  division ") == 2 and two.contains("More divisions")
    expect run_command("--divisions 1", input: card).exit_code == 2
  })
}

test "control characters are spelled out" with scenarios {
  with_tool(() => {
    output = run_command("", input: "Em\u{1b}[2Jma").stdout
    expect output.contains("title: Em<U+001B>[2Jma") and not output.contains("\u{1b}")
  })
}

test "a bad file stops the run before anything is written" with scenarios {
  with_tool(() => {
    expect run_command("a x")
      == CommandResult { exit_code: 2, stderr: "cardreader: \"x\": no such file or folder\n" }
    write_file("latin", concat(["Emma\n\nBront", [u8(0xeb)]]))
    expect run_command("a latin")
      == CommandResult { exit_code: 2, stderr: "cardreader: latin:3: the text isn't UTF-8\n" }
  })
}

test "any text gives a record for each card" (text: Text) {
  var cards = Batch(:text, 2, Decisions())
  cards.add_file("f", text.bytes)
  expect cards.records.lines().count(line => line.starts_with("f:"))
    == paragraphs.split(text.bytes).size
}

test "a reader that goes away ends the tool with 141" with scenarios {
  with_tool(() => {
    process = start_command("a")
    process.close_output()
    expect process.wait_for_exit(1m) == 141
  })
}

fn words_printed(lines: [Line]) -> List<(Text, Bool)> {
  lines.flat_map(line => words_and_guesses(line.text))
}

fn lines_of(division: reading.Division) -> List<Line> {
  division.fields.map(field => Line { label: field.slot.label, text: spelled_out(field.text()) })
}

// Each line, with the number of words that come before it.
fn placed(lines: [Line]) -> List<(Int, Line)> {
  List.filled_by(lines.size, at => (words_printed(lines[..at]).size, lines[at]))
}

// Checks a card's record and its entry in the list against the card, and against its reading.
fn expect_card_printed(card: Str, limit: reading.Limit, record: Record, entry: Review?) {
  found = reading.read(card, limit)
  typed_words = words_and_guesses(spelled_out(card))
  expect words_printed(record.lines) == typed_words
  expect record.lines == lines_of(found.divisions[0])
  expect record.is_doubtful == (entry is not none)
  expect record.is_doubtful == (not found.doubts.is_empty())
  if found.divisions.size > 1 or record.lines.any(line => line.label == "remainder") {
    expect record.is_doubtful
  }

  review = entry else return
  expect review.card == spelled_out(card) and review.has_more == found.has_more
  expect review.doubts == found.doubts.map(doubt => "{doubt.message}")
  expect review.divisions.map(division => (division.score, division.lines))
    == found.divisions.map(division => (division.score, lines_of(division)))

  places = review.divisions.map(division => placed(division.lines))
  for division in review.divisions {
    expect words_printed(division.lines) == typed_words
    expect review.divisions.count(other => other.lines == division.lines) == 1
    expect division.stars
      == placed(division.lines).map(line => not places.all(other => other.has(line)))
    expect division.stars.has(true) == (review.divisions.size > 1)
  }

  expect review.doubts.has("the best divisions score equally")
    == (review.divisions.get(1)?.score == review.divisions[0].score)
}

// Deals the cards into the files a and b, and returns where each one starts.
pub fn write_cards(cards: [Text]) -> List<Text> {
  half = cards.size / 2
  write_file("a", cards[..half].join("\n\n"))
  write_file("b", cards[half..].join("\n\n"))
  List.filled_by(cards.size, at => if at < half {
    "a:{2 * at + 1}"
  } else {
    "b:{2 * (at - half) + 1}"
  })
}

pub data JsonField { label: Text, text: Text }
pub data JsonDivision { score: Int, fields: List<JsonField> }

pub data JsonRecord {
  file: Text,
  line: Int,
  doubtful: Bool,
  decided: Bool?,
  fields: List<JsonField>,
}

pub data JsonReview {
  file: Text,
  line: Int,
  card: Text,
  doubts: List<reading.Doubt>,
  divisions: List<JsonDivision>,
  more_divisions: Bool,
}

pub type JsonLine = record(JsonRecord) | review(JsonReview)

pub JsonLine is Json { tag = :member("type") }

fn as_lines(found: [JsonField]) -> List<Line> {
  found.map(field => Line { label: field.label, text: spelled_out(field.text) })
}

fn expect_same_in_json(output: Str, printed: printout.Printout) {
  lines = output.lines()
  expect lines.size == printed.records.size + printed.reviews.size
  for at, line in lines {
    match json.try_decode<JsonLine>(line) else panic("can't read {line}") {
      :record(record) => {
        expect record.decided is none
        expect printed.records[at] == Record {
          source: "{record.file}:{record.line}",
          is_doubtful: record.doubtful,
          lines: as_lines(record.fields),
        }
      }
      :review(review) => {
        text = printed.reviews[at - printed.records.size]
        expect text.source == "{review.file}:{review.line}"
          and text.card == spelled_out(review.card)
        expect text.doubts == review.doubts.map(doubt => "{doubt.message}")
        expect text.has_more == review.more_divisions
        expect text.divisions.map(division => (division.score, division.lines))
          == review.divisions.map(division => (division.score, as_lines(division.fields)))
      }
    }
  }
}

fn expect_cards_printed(cards: [Text], limit: reading.Limit) {
  sources = write_cards(cards)
  output = run_command("a b --divisions {limit}")
  expect output.exit_code == 0
  printed = printout.parse(output.stdout)
  expect printed.records.map(record => record.source) == sources
  expect printed.reviews.map(review => review.source)
    == printed.records.filter(record => record.is_doubtful).map(record => record.source)
  expect printed.heading == "Doubtful cards: {printed.reviews.size} of {cards.size}"
  for at, record in printed.records {
    expect_card_printed(
      cards[at],
      limit,
      record,
      printed.reviews.first_where(review => review.source == record.source),
    )
  }

  records_alone = run_command("a b --divisions {limit} --review list").stdout
  expect records_alone + (read_file("list") else "") == output.stdout
  expect_same_in_json(run_command("a b --divisions {limit} --json").stdout, printed)
}

pub type DrawnCards = List<(Phrase, List<(Joint, Phrase)>)> where it.size <= 4
type SmallLimit = u32 where 2 <= it <= 20

test "drawn cards read back from the records and the list" (drawn: DrawnCards, limit: SmallLimit)
    with scenarios {
  with_tool(() => expect_cards_printed(drawn.map(((first, rest)) => card_text(first, rest)), limit))
}

test "so does any text, on a card that has a tie" (text: Text) with scenarios {
  card = unicode.words("Dune: Messiah. -- {text}").join(" ")
  with_tool(() => expect_cards_printed([card], 2))
}

test "so do ties, remainders, strays and cards that look like output" with scenarios {
  cards: List<Text> = [
    "Emma / Jane Austen. -- London : Dent, 1906.",
    "Dune: Messiah: Part Two/Herbert. -- [London : Dent], 1906. -- Gift of Mrs. Elton",
    "Emma [a novel / Jane Austen. -- [London : Dent], 1906.",
    "Em\u{1b}ma: Em\u{9b}ma",
    "Doubtful cards: 0 of 0",
    "-----",
    "30 p. / a novel.-30 p. / by Émile ; a novel. — 2nd ed.",
    "Songs: Two ; Songs : Two ; Songs: Two",
    "Dune" + ": Dune".repeat(5),
  ]

  with_tool(() => expect_cards_printed(cards, each(2, 3, 16, 100)))
}

test "any one doubt is enough to put a card on the list" with scenarios {
  cards: List<Text> = [
    "Star trek: Voyager. -- London: Dent, 1906.",
    "Emma: Roman. -- London : Dent, 1906.",
    "Emma. -- London : Dent, 1906. -- Gift of Mrs. Elton",
    "Emma / Jane Austen--Large print. -- London : Dent, 1906.",
    "Ain't I a woman/bell hooks. -- London : Dent, 1906.",
    "[Emma. -- London : Dent, 1906.",
    "Emma. -- London, 1906.",
    "Emma. -- London : Dent.",
    "Emma. -- London : Dent, n.d. Lacks a map",
    "Emma. -- London : Dent, 1906. -- 300 p. Persuasion. -- Bath : Acme, 1907.",
    "Emma：a novel. -- London : Dent, 1906.",
  ]

  with_tool(() => {
    expect_cards_printed(cards, 2)
    expect printout.parse(run_command("a b").stdout).reviews.map(review => review.doubts)
      == reading.Doubt.all.map(doubt => List.filled(1, "{doubt.message}"))
  })
}

pub const client_decision = """
  card: Client/Server Computing.--New York:Wiley,1995.
  chosen
  title: Client/Server Computing
  place: New York
  publisher: Wiley
  date: 1995

  """

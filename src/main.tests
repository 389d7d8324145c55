// These tests run the real main on a simulated machine.
import server/scenarios {
  CommandResult, check_all_or_nothing, read_file, run_command, start_command, write_file,
}
import json { Json }
import unicode
import ./printout { Line, Record, Review, spelled_out }
import ./samples { Joint, Phrase, card_text, is_same_book, words_and_guesses }

pub const emma = "Emma/Jane Austen.--\n[London:Dent],1906.\n"
pub const victor = "\n\nVictor/Victoria. — London:Dent, 1982.\n"

pub fn with_tool(scene: fn()) {
  scenarios.run(main, autostart: false, files: [("a", emma), ("b", victor)], scene)
}

pub const records = """
  a:1
    title: Emma
    contributor: Jane Austen
    place: [London]
    publisher: [Dent]
    date: 1906

  b:3 (doubtful)
    title: Victor/Victoria
    place: London
    publisher: Dent
    date: 1982


  """

pub const review_list = """
  Doubtful cards: 1 of 2

  b:3
    card: Victor/Victoria. — London:Dent, 1982.
    doubt: the best divisions score equally
    doubt: the title has a slash, and no contributor was found
    division 1, score 15
    * title: Victor/Victoria
      place: London
      publisher: Dent
      date: 1982
    division 2, score 15
    * title: Victor
    * contributor: Victoria
      place: London
      publisher: Dent
      date: 1982

  """

test "prints the records, and then the doubtful cards" with scenarios {
  with_tool(() => {
    expect run_command("a b") == CommandResult { stdout: records + review_list }
    expect run_command("", input: emma).stdout.starts_with("stdin:1\n  title: Emma\n")
    expect run_command("", input: "") == CommandResult { stdout: "Doubtful cards: 0 of 0\n" }
  })
}

test "--json writes a line for each record, and one for each doubtful card" with scenarios {
  with_tool(() => {
    whole = `[{"label":"title","text":"Face/Off"}]`
    parted = `[{"label":"title","text":"Face"},{"label":"contributor","text":"Off"}]`
    record = `{"type":"record","file":"stdin","line":1,"doubtful":true,"fields":` + whole + "}\n"
    review = `{"type":"review","file":"stdin","line":1,"card":"Face/Off",`
      + `"doubts":["tie","unused_slash","no_publisher","no_date"],"divisions":[{"score":0,"fields":`
      + whole
      + `},{"score":0,"fields":`
      + parted
      + `}],"more_divisions":false}`
      + "\n"

    expect run_command("--json", input: "Face/Off") == CommandResult { stdout: record + review }
    expect run_command("--json --review list", input: "Face/Off")
      == CommandResult { stdout: record }
    expect read_file("list") == review
  })
}

test "--review saves the doubtful cards" with scenarios {
  with_tool(() => {
    expect run_command("a b --review list") == CommandResult { stdout: records }
    expect read_file("list") == review_list
    expect run_command("a x --review list").exit_code == 2
    expect read_file("list") == review_list
    expect run_command("a --review nowhere/list").exit_code == 3
  })
}

test "whatever fails, the saved list is the old one or the new one" with scenarios {
  with_tool(() => {
    write_file("list", "Doubtful cards: 0 of 0\n")
    check_all_or_nothing("a b --review list")
  })
}

test "says when there are more divisions than it shows" with scenarios {
  with_tool(() => {
    card = "Dune: Messiah: Part Two"
    all = run_command("", input: card).stdout
    expect all.count("  division ") == 4 and not all.contains("More divisions")
    two = run_command("--divisions 2", input: card).stdout
    expect two.count("  division ") == 2 and two.contains("More divisions")
    expect run_command("--divisions 1", input: card).exit_code == 2
  })
}

test "control characters are spelled out" with scenarios {
  with_tool(() => {
    output = run_command("", input: "Em\u{1b}[2Jma").stdout
    expect output.contains("title: Em<U+001B>[2Jma") and not output.contains("\u{1b}")
  })
}

test "a bad file stops the run before anything is written" with scenarios {
  with_tool(() => {
    expect run_command("a x")
      == CommandResult { exit_code: 2, stderr: "cardreader: \"x\": no such file or folder\n" }
    write_file("latin", concat(["Emma\n\nBront", [u8(0xeb)]]))
    expect run_command("a latin")
      == CommandResult { exit_code: 2, stderr: "cardreader: latin:3: the text isn't UTF-8\n" }
  })
}

test "any text gives a record for each card" (text: Text) {
  var cards = Batch(:text, 2, Decisions())
  cards.add_file("f", text.bytes)
  expect cards.records.lines().count(line => line.starts_with("f:"))
    == paragraphs.split(text.bytes).size
}

test "a reader that goes away ends the tool with 141" with scenarios {
  with_tool(() => {
    process = start_command("a")
    process.close_output()
    expect process.wait_for_exit(1m) == 141
  })
}

fn words_printed(lines: [Line]) -> List<(Text, Bool)> {
  lines.flat_map(line => words_and_guesses(line.text))
}

fn lines_of(division: reading.Division) -> List<Line> {
  division.fields.map(field => Line { label: field.slot.label, text: spelled_out(field.text()) })
}

// Each line, with the number of words that come before it.
fn placed(lines: [Line]) -> List<(Int, Line)> {
  List.filled_by(lines.size, at => (words_printed(lines[..at]).size, lines[at]))
}

// Checks a card's record and its entry in the list against the card, and against its reading.
fn expect_card_printed(card: Str, limit: reading.Limit, record: Record, entry: Review?) {
  found = reading.read(card, limit)
  typed_words = words_and_guesses(spelled_out(card))
  expect words_printed(record.lines) == typed_words
  expect record.lines == lines_of(found.divisions[0])
  expect record.is_doubtful == (entry is not none)
  expect record.is_doubtful == (not found.doubts.is_empty())
  if found.divisions.size > 1 or record.lines.any(line => line.label == "remainder") {
    expect record.is_doubtful
  }

  review = entry else return
  expect review.card == spelled_out(card) and review.has_more == found.has_more
  expect review.doubts == found.doubts.map(doubt => "{doubt.message}")
  expect review.divisions.map(division => (division.score, division.lines))
    == found.divisions.map(division => (division.score, lines_of(division)))

  places = review.divisions.map(division => placed(division.lines))
  for division in review.divisions {
    expect words_printed(division.lines) == typed_words
    expect review.divisions.count(other => other.lines == division.lines) == 1
    expect division.stars
      == placed(division.lines).map(line => not places.all(other => other.has(line)))
    expect division.stars.has(true) == (review.divisions.size > 1)
  }

  expect review.doubts.has("the best divisions score equally")
    == (review.divisions.get(1)?.score == review.divisions[0].score)
}

// Deals the cards into the files a and b, and returns where each one starts.
fn write_cards(cards: [Text]) -> List<Text> {
  half = cards.size / 2
  write_file("a", cards[..half].join("\n\n"))
  write_file("b", cards[half..].join("\n\n"))
  List.filled_by(cards.size, at => if at < half {
    "a:{2 * at + 1}"
  } else {
    "b:{2 * (at - half) + 1}"
  })
}

data JsonField { label: Text, text: Text }
data JsonDivision { score: Int, fields: List<JsonField> }
data JsonRecord { file: Text, line: Int, doubtful: Bool, decided: Bool?, fields: List<JsonField> }

data JsonReview {
  file: Text,
  line: Int,
  card: Text,
  doubts: List<reading.Doubt>,
  divisions: List<JsonDivision>,
  more_divisions: Bool,
}

type JsonLine = record(JsonRecord) | review(JsonReview)

JsonLine is Json { tag = :member("type") }

fn as_lines(found: [JsonField]) -> List<Line> {
  found.map(field => Line { label: field.label, text: spelled_out(field.text) })
}

fn expect_same_in_json(output: Str, printed: printout.Printout) {
  lines = output.lines()
  expect lines.size == printed.records.size + printed.reviews.size
  for at, line in lines {
    match json.try_decode<JsonLine>(line) else panic("can't read {line}") {
      :record(record) => {
        expect record.decided is none
        expect printed.records[at] == Record {
          source: "{record.file}:{record.line}",
          is_doubtful: record.doubtful,
          lines: as_lines(record.fields),
        }
      }
      :review(review) => {
        text = printed.reviews[at - printed.records.size]
        expect text.source == "{review.file}:{review.line}"
          and text.card == spelled_out(review.card)
        expect text.doubts == review.doubts.map(doubt => "{doubt.message}")
        expect text.has_more == review.more_divisions
        expect text.divisions.map(division => (division.score, division.lines))
          == review.divisions.map(division => (division.score, as_lines(division.fields)))
      }
    }
  }
}

fn expect_cards_printed(cards: [Text], limit: reading.Limit) {
  sources = write_cards(cards)
  output = run_command("a b --divisions {limit}")
  expect output.exit_code == 0
  printed = printout.parse(output.stdout)
  expect printed.records.map(record => record.source) == sources
  expect printed.reviews.map(review => review.source)
    == printed.records.filter(record => record.is_doubtful).map(record => record.source)
  expect printed.heading == "Doubtful cards: {printed.reviews.size} of {cards.size}"
  for at, record in printed.records {
    expect_card_printed(
      cards[at],
      limit,
      record,
      printed.reviews.first_where(review => review.source == record.source),
    )
  }

  records_alone = run_command("a b --divisions {limit} --review list").stdout
  expect records_alone + (read_file("list") else "") == output.stdout
  expect_same_in_json(run_command("a b --divisions {limit} --json").stdout, printed)
}

type DrawnCards = List<(Phrase, List<(Joint, Phrase)>)> where it.size <= 4
type SmallLimit = u32 where 2 <= it <= 20

test "drawn cards read back from the records and the list" (drawn: DrawnCards, limit: SmallLimit)
    with scenarios {
  with_tool(() => expect_cards_printed(drawn.map(((first, rest)) => card_text(first, rest)), limit))
}

test "so does any text, on a card that has a tie" (text: Text) with scenarios {
  card = unicode.words("Dune: Messiah. -- {text}").join(" ")
  with_tool(() => expect_cards_printed([card], 2))
}

test "so do ties, remainders, strays and cards that look like output" with scenarios {
  cards: List<Text> = [
    "Emma / Jane Austen. -- London : Dent, 1906.",
    "Dune: Messiah: Part Two/Herbert. -- [London : Dent], 1906. -- Gift of Mrs. Elton",
    "Emma [a novel / Jane Austen. -- [London : Dent], 1906.",
    "Em\u{1b}ma: Em\u{9b}ma",
    "Doubtful cards: 0 of 0",
    "-----",
    "30 p. / a novel.-30 p. / by Émile ; a novel. — 2nd ed.",
    "Songs: Two ; Songs : Two ; Songs: Two",
    "Dune" + ": Dune".repeat(5),
  ]

  with_tool(() => expect_cards_printed(cards, each(2, 3, 16, 100)))
}

test "any one doubt is enough to put a card on the list" with scenarios {
  cards: List<Text> = [
    "Star trek: Voyager. -- London: Dent, 1906.",
    "Emma: Roman. -- London : Dent, 1906.",
    "Emma. -- London : Dent, 1906. -- Gift of Mrs. Elton",
    "Emma / Jane Austen--Large print. -- London : Dent, 1906.",
    "Ain't I a woman/bell hooks. -- London : Dent, 1906.",
    "[Emma. -- London : Dent, 1906.",
    "Emma. -- London, 1906.",
    "Emma. -- London : Dent.",
    "Emma. -- London : Dent, n.d. Lacks a map",
    "Emma. -- London : Dent, 1906. -- 300 p. Persuasion. -- Bath : Acme, 1907.",
    "Emma：a novel. -- London : Dent, 1906.",
  ]

  with_tool(() => {
    expect_cards_printed(cards, 2)
    expect printout.parse(run_command("a b").stdout).reviews.map(review => review.doubts)
      == reading.Doubt.all.map(doubt => List.filled(1, "{doubt.message}"))
  })
}

const client = "Client/Server Computing.--New York:Wiley,1995.\n"

pub const client_decision = """
  card: Client/Server Computing.--New York:Wiley,1995.
  chosen
  title: Client/Server Computing
  place: New York
  publisher: Wiley
  date: 1995

  """

const client_record = """
  stdin:1 (decided)
    title: Client/Server Computing
    place: New York
    publisher: Wiley
    date: 1995


  """

test "a chosen division is the record of that card wherever it is, and leaves the list"
    with scenarios {
  trek = "Star trek: Voyager/by Paul Ruditis.--New York:Pocket Books,2003."
  tidy = "Emma / by Jane Austen. -- London : Dent, 1906."
  dashed = "Emma / by Jane Austen; --2nd ed. -- London : Dent, 1906."
  decided = "  title: Star trek\n  subtitle: Voyager\n  contributor: by Paul Ruditis\n"
    + "  place: New York\n  publisher: Pocket Books\n  date: 2003\n\n"
  published = "  place: London\n  publisher: Dent\n  date: 1906\n\n"
  with_tool(() => {
    write_file("a", "{trek}\n\n{tidy}\n\nParish notes. -- Gift of the vicar\n")
    write_file("b", "{dashed}\n\n{trek.replace(": ", ":  ").replace("Paul ", "Paul\n  ")}\n")
    expect run_command("a --review list1").exit_code == 0
    edited = (read_file("list1") else "").replace("division 2, score 24", "chosen")
    write_file("list1", edited)

    expect run_command("--decisions list1 --review list2 a b") == CommandResult {
      stdout: "a:1 (decided)\n{decided}"
        + "a:3\n  title: Emma\n  contributor: by Jane Austen\n{published}"
        + "a:5 (doubtful)\n  title: Parish notes\n  remainder: Gift of the vicar\n\n"
        + "b:1 (doubtful)\n  title: Emma\n  contributor: by Jane Austen\n"
        + "  contributor: --2nd ed.\n{published}"
        + "b:3 (decided)\n{decided}",
    }

    expect (read_file("list2") else "").starts_with("Doubtful cards: 2 of 5\n\na:5\n")
    expect run_command("--review list1 a").exit_code == 2
    expect read_file("list1") == edited
  })
}

test "any card can be decided, from several files, with its labels in any order" with scenarios {
  late_edition = "Emma. -- [London : Dent], 1906. -- 2nd ed."
  late_fields =
    "  title: Emma\n  place: [London]\n  publisher: [Dent]\n  date: 1906\n" + "  edition: 2nd ed.\n"
  parish = "Parish：notes. -- Gift of the vicar"
  parish_fields = "  title: Parish：notes\n  remainder: Gift of the vicar\n"
  with_tool(() => {
    first = "card: {late_edition}\nCHOSEN\n{late_fields}\n{client_decision}"
    write_file("d", first.replace("\n", "\r\n"))
    write_file("e", "{client_decision}\ncard: {parish}\nchosen\n{parish_fields}")
    write_file("empty", "")
    expect run_command(
      "--decisions d --decisions empty --decisions e",
      input: "{client}\n{late_edition}\n\n{parish}\n",
    )
      == CommandResult {
        stdout: "{client_record}stdin:3 (decided)\n{late_fields}\n"
          + "stdin:5 (decided)\n{parish_fields}\nDoubtful cards: 0 of 3\n",
      }
  })
}

test "in JSON, only a decided record says so" with scenarios {
  with_tool(() => {
    write_file("d", "card: Face/Off\nchosen\ntitle: Face/Off")
    decided = `{"type":"record","file":"stdin","line":1,"doubtful":false,"decided":true,`
      + `"fields":[{"label":"title","text":"Face/Off"}]}`
    other = run_command("--json", input: "\n\n{emma}").stdout
    expect not other.contains("decided")
    expect run_command("--json --decisions d", input: "Face/Off\n\n{emma}")
      == CommandResult { stdout: "{decided}\n{other}" }
  })
}

// No card that's read here matches a decision.
fn expect_decisions_refused(contents: [u8], message: Str) {
  write_file("d", client_decision)
  write_file("e", contents)
  write_file("list", review_list)
  expect run_command("a --review list --decisions d --decisions e")
    == CommandResult { exit_code: 2, stderr: "cardreader: {message}\n" }
  expect read_file("list") == review_list
}

test "a bad decision stops the run before anything is written" with scenarios {
  (contents, message) = each(
    (
      client_decision.replace("place: New York", "place: York"),
      `e:2: the card has "New" where the fields have "York"`,
    ),
    (
      "card: Emma. -- [London : Dent]\nchosen\ntitle: Emma\nplace: [London\npublisher: Dent]\n",
      `e:2: "London" isn't inside as many pairs of brackets as on the card`,
    ),
    (
      client_decision.replace("publisher", "pubilsher"),
      `e:5: "pubilsher" isn't the label of a field`,
    ),
    (
      "\n" + client_decision.replace("title: Client/", "title: Client\nsubtitle: "),
      "e:3: this differs from the decision for the same card at d:2",
    ),
  )

  with_tool(() => expect_decisions_refused(contents.bytes, message))
}

test "so does a decisions file that can't be read" with scenarios {
  with_tool(() => {
    expect_decisions_refused(concat(["\ncard: Bront", [u8(0xeb)]]), "e:2: the text isn't UTF-8")
    expect run_command("a --decisions x")
      == CommandResult { exit_code: 2, stderr: "cardreader: \"x\": no such file or folder\n" }
  })
}

test "each decision that matches no card is reported, and is no failure" with scenarios {
  unmatched = "card: Persuasion\nchosen\ntitle: Persuasion\n"
  options = each("", "--json")
  with_tool(() => {
    write_file("matched", client_decision)
    write_file("d", "{client_decision}\n{unmatched}")
    write_file("e", "{unmatched}\n{client_decision}")
    expect run_command("--decisions d --decisions e {options}", input: "{client}\n{emma}")
      == CommandResult {
        stdout: run_command("--decisions matched {options}", input: "{client}\n{emma}").stdout,
        stderr: "d:9: no card matches this decision\ne:2: no card matches this decision\n",
      }
  })
}

test "a card in any file is a match" with scenarios {
  with_tool(() => {
    write_file("c", client)
    write_file("d", client_decision)
    expect run_command("--decisions d {each("c a b", "a b c")}").stderr == ""
  })
}

fn json_lines(arguments: Str) -> List<JsonLine> {
  output = run_command("--json {arguments}")
  expect output.exit_code == 0 and output.stderr == ""
  output.stdout.lines().map(line => json.try_decode<JsonLine>(line) else panic("can't read {line}"))
}

// Chooses a division of one listed card, by changing one line of the list. Every typing of that
// card should get that division, exactly as JSON has it, and nothing else should change.
fn expect_choice_taken(cards: [Text], entry_pick: Int, division_pick: Int) {
  _ = write_cards(cards)
  before = json_lines("a b")
  reviews = before.filter_map(line => if line is :review(review) { some(review) } else { none })
  if reviews.is_empty() { return }

  entry = entry_pick % reviews.size
  division = division_pick % reviews[entry].divisions.size
  (card, chosen) = (reviews[entry].card, reviews[entry].divisions[division])
  expect run_command("a b --review list").exit_code == 0
  var blocks = (read_file("list") else "").split_text("\n\n").map(block => "{block}")
  blocks[entry + 1] =
    blocks[entry + 1].replace("\n  division {division + 1}, score {chosen.score}\n", "\nchosen\n")
  write_file("d", blocks.join("\n\n"))

  var expected = List<JsonLine>()
  for at, line in before {
    match line {
      :record(record) if is_same_book(cards[at], card) => {
        expected.push(:record(JsonRecord {
          ..record,
          doubtful: false,
          decided: true,
          fields: chosen.fields,
        }))
      }
      :review(review) if is_same_book(review.card, card) => {}
      else => expected.push(line)
    }
  }

  expect json_lines("a b --decisions d") == expected
}

test "any division of a drawn card can be chosen, and changes no other card" (
  drawn: DrawnCards,
  entry: u8,
  division: u8,
) with scenarios {
  cards = drawn.map(((first, rest)) => card_text(first, rest))
  with_tool(() => expect_choice_taken(cards + cards, entry, division))
}

test "so can one with any text in it" (text: Text, division: u8) with scenarios {
  card = unicode.words("Dune: Messiah. -- {text}").join(" ")
  with_tool(() => expect_choice_taken([card, "Dune: Messiah"], 0, division))
}

test "and those with strays, control characters, no words, or the look of a list" with scenarios {
  cards: List<Text> = [
    "Emma [a novel: Two / Jane Austen. -- [London : Dent], 1906.",
    "Em\u{1b}ma: [Em\u{9b}ma/<U+0007> \u{7}]",
    "-----",
    "chosen",
    "card: Psalm 23:1",
    "* title: Emma",
    "Doubtful cards: 0 of 0",
    "Emma：a novel",
    "Dune" + ": Dune".repeat(5),
  ]

  with_tool(() => expect_choice_taken(cards, each(0..cards.size), each(0, 1, 15)))
}

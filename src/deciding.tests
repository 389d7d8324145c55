// Runs the command with --decisions. other_typings.tests has the cards that are only like a
// decision's.
import json
import unicode
import server/scenarios { CommandResult, read_file, run_command, write_file }
import ./main { client_decision, emma, review_list, with_tool, write_cards }
import ./printing { JsonLine, JsonRecord }
import ./samples { DrawnCards, card_text, is_same_book }

const client = "Client/Server Computing.--New York:Wiley,1995.\n"

const client_record = """
  stdin:1 (decided)
    title: Client/Server Computing
    place: New York
    publisher: Wiley
    date: 1995


  """

test "a chosen division is the record of that card wherever it is, and leaves the list"
    with scenarios {
  trek = "Star trek: Voyager/by Paul Ruditis.--New York:Pocket Books,2003."
  tidy = "Emma / by Jane Austen. -- London : Dent, 1906."
  dashed = "Emma / by Jane Austen; --2nd ed. -- London : Dent, 1906."
  decided = "  title: Star trek\n  subtitle: Voyager\n  contributor: by Paul Ruditis\n"
    + "  place: New York\n  publisher: Pocket Books\n  date: 2003\n\n"
  published = "  place: London\n  publisher: Dent\n  date: 1906\n\n"
  with_tool(() => {
    write_file("a", "{trek}\n\n{tidy}\n\nParish notes. -- Gift of the vicar\n")
    write_file("b", "{dashed}\n\n{trek.replace(": ", ":  ").replace("Paul ", "Paul\n  ")}\n")
    expect run_command("a --review list1").exit_code == 0
    edited = (read_file("list1") else "").replace("division 2, score 24", "chosen")
    write_file("list1", edited)

    expect run_command("--decisions list1 --review list2 a b") == CommandResult {
      stdout: "a:1 (decided)\n{decided}"
        + "a:3\n  title: Emma\n  contributor: by Jane Austen\n{published}"
        + "a:5 (doubtful)\n  title: Parish notes\n  remainder: Gift of the vicar\n\n"
        + "b:1 (doubtful)\n  title: Emma\n  contributor: by Jane Austen\n"
        + "  contributor: --2nd ed.\n{published}"
        + "b:3 (decided)\n{decided}",
    }

    expect (read_file("list2") else "").starts_with("Doubtful cards: 2 of 5\n\na:5\n")
    expect run_command("--review list1 a").exit_code == 2
    expect read_file("list1") == edited
  })
}

test "any card can be decided, from several files, with its labels in any order" with scenarios {
  late_edition = "Emma. -- [London : Dent], 1906. -- 2nd ed."
  late_fields =
    "  title: Emma\n  place: [London]\n  publisher: [Dent]\n  date: 1906\n" + "  edition: 2nd ed.\n"
  parish = "Parish：notes. -- Gift of the vicar"
  parish_fields = "  title: Parish：notes\n  remainder: Gift of the vicar\n"
  with_tool(() => {
    first = "card: {late_edition}\nCHOSEN\n{late_fields}\n{client_decision}"
    write_file("d", first.replace("\n", "\r\n"))
    write_file("e", "{client_decision}\ncard: {parish}\nchosen\n{parish_fields}")
    write_file("empty", "")
    expect run_command(
      "--decisions d --decisions empty --decisions e",
      input: "{client}\n{late_edition}\n\n{parish}\n",
    )
      == CommandResult {
        stdout: "{client_record}stdin:3 (decided)\n{late_fields}\n"
          + "stdin:5 (decided)\n{parish_fields}\nDoubtful cards: 0 of 3\n",
      }
  })
}

test "in JSON, only a decided record says so" with scenarios {
  with_tool(() => {
    write_file("d", "card: Face/Off\nchosen\ntitle: Face/Off")
    decided = `{"type":"record","file":"stdin","line":1,"doubtful":false,"decided":true,`
      + `"fields":[{"label":"title","text":"Face/Off"}]}`
    other = run_command("--json", input: "\n\n{emma}").stdout
    expect not other.contains("decided")
    expect run_command("--json --decisions d", input: "Face/Off\n\n{emma}")
      == CommandResult { stdout: "{decided}\n{other}" }
  })
}

// No card that's read here matches a decision.
fn expect_decisions_refused(contents: [u8], message: Str) {
  write_file("d", client_decision)
  write_file("e", contents)
  write_file("list", review_list)
  expect run_command("a --review list --decisions d --decisions e")
    == CommandResult { exit_code: 2, stderr: "cardreader: {message}\n" }
  expect read_file("list") == review_list
}

test "a bad decision stops the run before anything is written" with scenarios {
  (contents, message) = each(
    (
      client_decision.replace("place: New York", "place: York"),
      `e:2: the card has "New" where the fields have "York"`,
    ),
    (
      "card: Emma. -- [London : Dent]\nchosen\ntitle: Emma\nplace: [London\npublisher: Dent]\n",
      `e:2: "London" isn't inside as many pairs of brackets as on the card`,
    ),
    (
      client_decision.replace("publisher", "pubilsher"),
      `e:5: "pubilsher" isn't the label of a field`,
    ),
    (
      "\n" + client_decision.replace("title: Client/", "title: Client\nsubtitle: "),
      "e:3: this differs from the decision for the same card at d:2",
    ),
  )

  with_tool(() => expect_decisions_refused(contents.bytes, message))
}

test "a decisions file that can't be read stops the run before anything is written" with scenarios {
  with_tool(() => {
    expect_decisions_refused(concat(["\ncard: Bront", [u8(0xeb)]]), "e:2: the text isn't UTF-8")
    expect run_command("a --decisions x")
      == CommandResult { exit_code: 2, stderr: "cardreader: \"x\": no such file or folder\n" }
  })
}

test "each decision that matches no card is reported, and is no failure" with scenarios {
  unmatched = "card: Persuasion\nchosen\ntitle: Persuasion\n"
  options = each("", "--json")
  with_tool(() => {
    write_file("matched", client_decision)
    write_file("d", "{client_decision}\n{unmatched}")
    write_file("e", "{unmatched}\n{client_decision}")
    expect run_command("--decisions d --decisions e {options}", input: "{client}\n{emma}")
      == CommandResult {
        stdout: run_command("--decisions matched {options}", input: "{client}\n{emma}").stdout,
        stderr: "d:9: no card matches this decision\ne:2: no card matches this decision\n",
      }
  })
}

test "a decision isn't reported if its card is in any of the files" with scenarios {
  with_tool(() => {
    write_file("c", client)
    write_file("d", client_decision)
    expect run_command("--decisions d {each("c a b", "a b c")}").stderr == ""
  })
}

fn json_lines(arguments: Str) -> List<JsonLine> {
  output = run_command("--json {arguments}")
  expect output.exit_code == 0 and output.stderr == ""
  output.stdout.lines().map(line => json.try_decode<JsonLine>(line) else panic("can't read {line}"))
}

// Chooses a division of one listed card, by changing one line of the list. Every typing of that
// card should get that division, exactly as JSON has it, and nothing else should change.
fn expect_choice_taken(cards: [Text], entry_pick: Int, division_pick: Int) {
  _ = write_cards(cards)
  before = json_lines("a b")
  reviews = before.filter_map(line => if line is :review(review) { some(review) } else { none })
  if reviews.is_empty() { return }

  entry = entry_pick % reviews.size
  division = division_pick % reviews[entry].divisions.size
  (card, chosen) = (reviews[entry].card, reviews[entry].divisions[division])
  expect run_command("a b --review list").exit_code == 0
  var blocks = (read_file("list") else "").split_text("\n\n").map(block => "{block}")
  blocks[entry + 1] =
    blocks[entry + 1].replace("\n  division {division + 1}, score {chosen.score}\n", "\nchosen\n")
  write_file("d", blocks.join("\n\n"))

  var expected = List<JsonLine>()
  for at, line in before {
    match line {
      :record(record) if is_same_book(cards[at], card) => {
        expected.push(:record(JsonRecord {
          ..record,
          doubtful: false,
          decided: true,
          fields: chosen.fields,
        }))
      }
      :review(review) if is_same_book(review.card, card) => {}
      else => expected.push(line)
    }
  }

  expect json_lines("a b --decisions d") == expected
}

test "any division of a drawn card can be chosen, and changes no other card" (
  drawn: DrawnCards,
  entry: u8,
  division: u8,
) with scenarios {
  cards = drawn.map(((first, rest)) => card_text(first, rest))
  with_tool(() => expect_choice_taken(cards + cards, entry, division))
}

test "any division of a card with any text in it can be chosen" (text: Text, division: u8)
    with scenarios {
  card = unicode.words("Dune: Messiah. -- {text}").join(" ")
  with_tool(() => expect_choice_taken([card, "Dune: Messiah"], 0, division))
}

test "a card with strays, control characters, no words or the look of a list can be decided"
    with scenarios {
  cards: List<Text> = [
    "Emma [a novel: Two / Jane Austen. -- [London : Dent], 1906.",
    "Em\u{1b}ma: [Em\u{9b}ma/<U+0007> \u{7}]",
    "-----",
    "chosen",
    "card: Psalm 23:1",
    "* title: Emma",
    "Doubtful cards: 0 of 0",
    "Emma：a novel",
    "Dune" + ": Dune".repeat(5),
  ]

  with_tool(() => expect_choice_taken(cards, each(0..cards.size), each(0, 1, 15)))
}

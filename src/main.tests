// These tests run the real main on a simulated machine. So do those in printing.tests,
// replacing.tests, deciding.tests, other_typings.tests and sample_runs.tests, which share the files
// and helpers here.
import server/scenarios {
  CommandResult, check_all_or_nothing, read_file, run_command, start_command, write_file,
}

pub const emma = "Emma/Jane Austen.--\n[London:Dent],1906.\n"
pub const victor = "\n\nVictor/Victoria. — London:Dent, 1982.\n"

pub fn with_tool(scene: fn()) {
  scenarios.run(main, autostart: false, files: [("a", emma), ("b", victor)], scene)
}

pub const records = """
  a:1
    title: Emma
    contributor: Jane Austen
    place: [London]
    publisher: [Dent]
    date: 1906

  b:3 (doubtful)
    title: Victor/Victoria
    place: London
    publisher: Dent
    date: 1982


  """

pub const review_list = """
  Doubtful cards: 1 of 2

  b:3
    card: Victor/Victoria. — London:Dent, 1982.
    doubt: the best divisions score equally
    doubt: the title has a slash, and no contributor was found
    division 1, score 15
    * title: Victor/Victoria
      place: London
      publisher: Dent
      date: 1982
    division 2, score 15
    * title: Victor
    * contributor: Victoria
      place: London
      publisher: Dent
      date: 1982

  """

pub const client_decision = """
  card: Client/Server Computing.--New York:Wiley,1995.
  chosen
  title: Client/Server Computing
  place: New York
  publisher: Wiley
  date: 1995

  """

// Deals the cards into the files a and b, and returns where each one starts.
pub fn write_cards(cards: [Text]) -> List<Text> {
  half = cards.size / 2
  write_file("a", cards[..half].join("\n\n"))
  write_file("b", cards[half..].join("\n\n"))
  List.filled_by(cards.size, at => if at < half {
    "a:{2 * at + 1}"
  } else {
    "b:{2 * (at - half) + 1}"
  })
}

test "the command prints the records, and then the doubtful cards" with scenarios {
  with_tool(() => {
    expect run_command("a b") == CommandResult { stdout: records + review_list }
    expect run_command("", input: emma).stdout.starts_with("stdin:1\n  title: Emma\n")
    expect run_command("", input: "") == CommandResult { stdout: "Doubtful cards: 0 of 0\n" }
  })
}

test "--json writes a line for each record, and one for each doubtful card" with scenarios {
  with_tool(() => {
    whole = `[{"label":"title","text":"Face/Off"}]`
    parted = `[{"label":"title","text":"Face"},{"label":"contributor","text":"Off"}]`
    record = `{"type":"record","file":"stdin","line":1,"doubtful":true,"fields":` + whole + "}\n"
    review = `{"type":"review","file":"stdin","line":1,"card":"Face/Off",`
      + `"doubts":["tie","unused_slash","no_publisher","no_date"],"divisions":[{"score":0,"fields":`
      + whole
      + `},{"score":0,"fields":`
      + parted
      + `}],"more_divisions":false}`
      + "\n"

    expect run_command("--json", input: "Face/Off") == CommandResult { stdout: record + review }
    expect run_command("--json --review list", input: "Face/Off")
      == CommandResult { stdout: record }
    expect read_file("list") == review
  })
}

test "--review saves the doubtful cards" with scenarios {
  with_tool(() => {
    expect run_command("a b --review list") == CommandResult { stdout: records }
    expect read_file("list") == review_list
    expect run_command("a x --review list").exit_code == 2
    expect read_file("list") == review_list
    expect run_command("a --review nowhere/list").exit_code == 3
  })
}

test "whatever fails, the saved list is the old one or the new one" with scenarios {
  with_tool(() => {
    write_file("list", "Doubtful cards: 0 of 0\n")
    check_all_or_nothing("a b --review list")
  })
}

test "the list says when there are more divisions than it shows" with scenarios {
  with_tool(() => {
    card = "Dune: Messiah: Part Two"
    all = run_command("", input: card).stdout
    expect all.count("  division ") == 4 and not all.contains("More divisions")
    two = run_command("--divisions 2", input: card).stdout
    expect two.count("  division ") == 2 and two.contains("More divisions")
    expect run_command("--divisions 1", input: card).exit_code == 2
  })
}

test "control characters are spelled out" with scenarios {
  with_tool(() => {
    output = run_command("", input: "Em\u{1b}[2Jma").stdout
    expect output.contains("title: Em<U+001B>[2Jma") and not output.contains("\u{1b}")
  })
}

test "a bad file stops the run before anything is written" with scenarios {
  with_tool(() => {
    expect run_command("a x")
      == CommandResult { exit_code: 2, stderr: "cardreader: \"x\": no such file or folder\n" }
    write_file("latin", concat(["Emma\n\nBront", [u8(0xeb)]]))
    expect run_command("a latin")
      == CommandResult { exit_code: 2, stderr: "cardreader: latin:3: the text isn't UTF-8\n" }
  })
}

test "any text gives a record for each card" (text: Text) {
  var cards = Batch(:text, 2, Decisions())
  cards.add_file("f", text.bytes)
  expect cards.records.lines().count(line => line.starts_with("f:"))
    == paragraphs.split(text.bytes).size
}

test "a reader that goes away ends the tool with 141" with scenarios {
  with_tool(() => {
    process = start_command("a")
    process.close_output()
    expect process.wait_for_exit(1m) == 141
  })
}

// Runs the command to see which files --review replaces, and which it keeps.
import server/scenarios {
  CommandResult, main_host, read_file, read_file_bytes, run_command, start_command, write_file,
}
import ./main { client_decision, emma, records, review_list, victor, with_tool }
import ./samples { Joint, Phrase, card_text }

fn refusal(name: Str) -> CommandResult {
  message = "--review won't replace {name}, which isn't an earlier list of doubtful cards"
  CommandResult { exit_code: 2, stderr: "cardreader: {message}\n" }
}

// Tries to save each form of the list over these contents, with and without piping them in.
fn expect_not_replaced(contents: [u8]) {
  write_file("kept", contents)
  for options in ["--review kept", "--json --review kept"] {
    expect run_command("{options} a") == refusal("kept")
    expect run_command(options, input: contents.utf8_lossy()) == refusal("kept")
  }

  expect read_file_bytes("kept") == copy contents
}

// Saves each form of the list over these contents, which should be like saving it to a new file.
fn expect_replaced(contents: [u8]) {
  for at, options in ["a b", "a b --json"] {
    write_file("list", contents)
    expect run_command("{options} --review list") == run_command("{options} --review new{at}")
    expect read_file("list") == read_file("new{at}")
  }
}

test "--review never replaces an input" with scenarios {
  with_tool(() => {
    expect run_command("a b --review ./b")
      == CommandResult { exit_code: 2, stderr: "cardreader: --review names one of the inputs\n" }
    expect read_file("b") == victor

    write_file("list", each("", review_list))
    expect run_command("a list --review list").stderr.contains("one of the inputs")
  })
}

test "--review never replaces a decisions file, even one that decides nothing" with scenarios {
  contents = each("", review_list, client_decision)
  with_tool(() => {
    write_file("d", "")
    write_file("e", contents)
    expect run_command("{each("", "a")} --decisions d --decisions e --review ./e")
      == CommandResult { exit_code: 2, stderr: "cardreader: --review names one of the inputs\n" }
    expect read_file("e") == contents
  })
}

test "--review never replaces cards that are piped in, or that it takes for its list"
    with scenarios {
  with_tool(() => {
    expect run_command("--review a b") == refusal("a")
    expect run_command("--review a", input: emma) == refusal("a")
    expect read_file("a") == emma
  })
}

test "--review replaces no drawn card or record, and any list of them" (
  first: Phrase,
  rest: List<(Joint, Phrase)>,
) with scenarios {
  card = card_text(first, rest)
  with_tool(() => {
    expect_not_replaced(card.bytes)
    for options in ["--review earlier", "--json --review earlier"] {
      expect_not_replaced(run_command(options, input: card).stdout.bytes)
      expect_replaced(read_file_bytes("earlier") else panic("it was just saved"))
    }
  })
}

test "a list can be replaced whatever text its cards have" (text: Text) with scenarios {
  with_tool(() => {
    for options in ["--review earlier", "--json --review earlier"] {
      expect run_command(options, input: "Dune: Messiah {text}").exit_code == 0
      expect_replaced(read_file_bytes("earlier") else panic("it was just saved"))
    }
  })
}

test "--review replaces an empty file, or one whose first line is a list's" with scenarios {
  contents = each(
    "",
    "Doubtful cards: 0 of 0",
    "Doubtful cards: 12 of 345\r\n\r\nnote: Checked by Ann\r\n",
    "\u{feff}Doubtful cards: 1 of 2\n",
    "Doubtful cards: 1 of 99999999999999999999999\n",
    `{"type":"review"}`,
    ` { "line": 1, "type": "review" }` + "\r\nChecked by Ann\r\n",
  )

  with_tool(() => expect_replaced(contents.bytes))
}

test "--review replaces nothing that only resembles a list" with scenarios {
  contents = each(
    "\n",
    "\u{feff}",
    "\n{emma}",
    "\n{review_list}",
    records + review_list,
    "Doubtful cards: a history / by Ann Lee",
    "Doubtful cards: 1 of 2 / by Ann Lee",
    "Doubtful cards: 1 of 2 of 3",
    "Doubtful cards: one of 2",
    "Doubtful cards: 1 of ",
    "Doubtful cards:  of 2",
    "Doubtful cards: 12",
    `{"type":"review"} / by Ann Lee`,
    `{"type":"review"`,
    `{"type":"reviews"}`,
    `{"type":["review"]}`,
    `{"card":{"type":"review"}}`,
    `[{"type":"review"}]`,
    `"review"`,
  )

  with_tool(() => expect_not_replaced(contents.bytes))
}

test "--review doesn't replace cards that aren't UTF-8" with scenarios {
  with_tool(() => expect_not_replaced(concat(["Bront", [u8(0xeb)]])))
}

test "--review doesn't replace a file that it can't read" with scenarios {
  with_tool(() => {
    main_host().edit_disk(disk => { disk.fixed_mode = 0o200 })  // New files can only be written.
    write_file("list", review_list)
    expect run_command("--review list", input: emma)
      == CommandResult { exit_code: 2, stderr: "cardreader: \"list\": access is denied\n" }
    expect read_file("list") == review_list
  })
}

test "--review doesn't replace cards that reach its file during the run, as through tee"
    with scenarios {
  with_tool(() => {
    process = start_command("--review copy")
    process.type_text(emma)
    expect process.wait_for_exit(1s) is none
    write_file("copy", emma)
    process.close_input()
    expect process.wait_for_exit(1m) == 2 and process.stdout() == ""
    expect read_file("copy") == emma
  })
}

test "--review refuses a file without waiting for cards to be typed" with scenarios {
  with_tool(() => expect start_command("--review a").wait_for_exit(1m) == 2)
}

const keeps_decisions = CommandResult {
  exit_code: 2,
  stderr: "cardreader: --review won't replace list, which has a reviewer's decisions in it\n",
}

fn expect_decisions_kept(contents: [u8]) {
  write_file("list", contents)
  for options in ["", "--json"] {
    expect run_command("a b --review list {options}") == keeps_decisions
  }

  expect read_file_bytes("list") == copy contents
}

test "--review never replaces a list with a `chosen` line, however that was typed" with scenarios {
  list = review_list.replace("  division 2, score 15", each("chosen", "  CHOSEN", "\u{a0}Chosen\t"))
  (heading, some(entries)) = list.cut('\n') else panic("it has a heading")
  with_tool(() => {
    for newline in ["\n", "\r\n", "\r"] {
      expect_decisions_kept("{heading}\n{entries.replace("\n", newline)}".bytes)
    }
  })
}

test "--review keeps a list whose decision is unfinished, or that has other faults too"
    with scenarios {
  with_tool(() => {
    expect_decisions_kept("{review_list}chosen".bytes)
    expect_decisions_kept(concat([review_list, "Bront", [u8(0xeb)], "\nchosen\n"]))
    expect_decisions_kept("\{\"type\":\"review\"}\nchosen\n".bytes)
  })
}

test "--review keeps a list in which `chosen` was mistyped" with scenarios {
  slip = each("* chosen", "chosen 2", "division 2, score 15 chosen", "choosen")
  edited = review_list.replace("division 2, score 15", slip)
  with_tool(() => {
    write_file("list", edited)
    output = run_command("a b --review list")
    expect output.exit_code == 2 and output.stdout == "" and output.stderr.contains("list:12")
    expect read_file("list") == edited
  })
}

test "--review keeps a text list with a remark in it, and gives the remark's line" with scenarios {
  edited = "{each("", "\u{feff}")}Doubtful cards: 12 of 345\r\n\r\nChecked by Ann\r\n"
  with_tool(() => {
    write_file("list", edited)
    expect run_command("a b --review list") == CommandResult {
      exit_code: 2,
      stderr: "cardreader: --review won't replace list, which has an edit that --decisions would"
        + " refuse: list:3: this line doesn't belong in a list of doubtful cards\n",
    }

    expect read_file("list") == edited
  })
}

type Typed = chosen | field | other(Text) | latin1

fn Typed.bytes(self) -> List<u8> {
  match self {
    :chosen => concat(["chosen"])
    :field => concat(["title: Victor"])
    :other(text) => concat([text])
    :latin1 => concat([[u8(0xeb)]])
  }
}

type LineEdit = prefix(Typed) | suffix(Typed) | overtype(Typed) | add_line(Typed)

// The list with these edits, each on some line below its heading.
fn edited_list_with(edits: [(u8, LineEdit)]) -> List<u8> {
  var lines = review_list.lines().map(line => concat([line]))
  for (pick, change) in edits {
    at = 1 + Int(pick) % (lines.size - 1)
    match change {
      :prefix(typed) => lines[at] = typed.bytes() + lines[at]
      :suffix(typed) => lines[at] = lines[at] + typed.bytes()
      :overtype(typed) => lines[at] = typed.bytes()
      :add_line(typed) => lines.insert(at, typed.bytes())
    }
  }

  lines.join("\n")
}

// With no cards, --decisions is silent only if it accepts the file and finds no decision in it.
test "however a list was edited, it's replaced only if --decisions finds nothing in it" (
  edits: List<(u8, LineEdit)>,
) with scenarios {
  edited = edited_list_with(edits)
  with_tool(() => {
    write_file("list", edited)
    if run_command("--decisions list", input: "").stderr == "" {
      expect_replaced(edited)
      return
    }

    for options in ["", "--json"] {
      output = run_command("a b --review list {options}")
      expect output.exit_code == 2 and output.stdout == ""
      expect output.stderr.starts_with("cardreader: --review won't replace list, ")
      expect read_file_bytes("list") == edited
    }
  })
}

test "--review keeps a list that the reviewer saves while the cards are being read" with scenarios {
  with_tool(() => {
    write_file("list", review_list)
    process = start_command("--review list")
    expect process.wait_for_exit(1s) is none
    edited = review_list.replace("division 2, score 15", "chosen")
    write_file("list", edited)
    process.close_input()
    expect process.wait_for_exit(1m) == 2 and process.stdout() == ""
    expect read_file("list") == edited
  })
}

test "--review replaces a list whose card or file name only looks like an edit" with scenarios {
  card =
    each("chosen", "* chosen", "chosen 2", "The chosen: Voyager", "card: a", "\u{feff}\u{feff}")
  name = each("c", "chosen", "card:", "title:", "*")
  with_tool(() => {
    write_file("{name}", card)
    expect run_command("{name} --review earlier").exit_code == 0
    expect_replaced(read_file_bytes("earlier") else panic("it was just saved"))
  })
}

// Whole runs of the command, each with exactly what it prints.
import server/scenarios { CommandResult, read_file, run_command, write_file }
import ./main { with_tool }

test "a file with a byte order mark, CR LF and wrapped lines gives a clear record for each card"
    with scenarios {
  input =
    "\u{feff}Poems = Poèmes : a selection / by Ann Lee ; translated by M. Roy. -- 3rd ed. /\r\n"
      + "  revised by E.B. White. -- [London : Dent] ; Paris : Plon, [19--?]. --\r\n"
      + "xii, 300 p. : ill. ; 24 cm. -- (Classics ; 12). -- Includes index. -- ISBN 0-14-044577-3.\r\n"
      + " \r\n\r\nAnnals / by Ann Lee. -- London : Dent, 1987- . -- 3 v.\r\n"
  stdout = """
    stdin:1
      title: Poems
      parallel title: Poèmes
      subtitle: a selection
      contributor: by Ann Lee
      contributor: translated by M. Roy
      edition: 3rd ed.
      edition contributor: revised by E.B. White
      place: [London]
      publisher: [Dent]
      place: Paris
      publisher: Plon
      date: [19--?]
      physical: xii, 300 p. : ill. ; 24 cm.
      series: (Classics ; 12)
      note: Includes index
      isbn: ISBN 0-14-044577-3

    stdin:6
      title: Annals
      contributor: by Ann Lee
      place: London
      publisher: Dent
      date: 1987-
      physical: 3 v.

    Doubtful cards: 0 of 2

    """

  with_tool(() => expect run_command("", input) == CommandResult { stdout })
}

test "--divisions 2 shows two sides of a tie, and says that there are more" with scenarios {
  input = "Dune: Messiah: Part Two / Frank Herbert. -- London: Dent, 1906.\n"
  stdout = """
    stdin:1 (doubtful)
      title: Dune: Messiah: Part Two
      contributor: Frank Herbert
      place: London
      publisher: Dent
      date: 1906

    Doubtful cards: 1 of 1

    stdin:1
      card: Dune: Messiah: Part Two / Frank Herbert. -- London: Dent, 1906.
      doubt: the best divisions score equally
      division 1, score 20
      * title: Dune: Messiah: Part Two
        contributor: Frank Herbert
        place: London
        publisher: Dent
        date: 1906
      division 2, score 20
      * title: Dune: Messiah
      * subtitle: Part Two
        contributor: Frank Herbert
        place: London
        publisher: Dent
        date: 1906
      More divisions are tied or close. Raise --divisions to see them.

    """

  with_tool(() => expect run_command("--divisions 2", input) == CommandResult { stdout })
}

test "--json gives every record, and then the doubts of an odd date and of a remainder"
    with scenarios {
  amant = "L'amant. -- Paris : Minuit, dép. lég. 1984."
  amant_fields = `[{"label":"title","text":"L'amant"},{"label":"place","text":"Paris"},`
    + `{"label":"publisher","text":"Minuit, dép. lég"},{"label":"date","text":"1984"}]`
  emma = "Emma. -- London : Dent, 1906. -- Includes index -- 300 p. ; 24 cm."
  emma_fields = `[{"label":"title","text":"Emma"},{"label":"place","text":"London"},`
    + `{"label":"publisher","text":"Dent"},{"label":"date","text":"1906"},`
    + `{"label":"remainder","text":"Includes index"},{"label":"physical","text":"300 p. ; 24 cm."}]`
  lines = [
    `{"type":"record","file":"stdin","line":1,"doubtful":true,"fields":` + amant_fields + "}",
    `{"type":"record","file":"stdin","line":3,"doubtful":true,"fields":` + emma_fields + "}",
    `{"type":"review","file":"stdin","line":1,"card":"`
      + amant
      + `","doubts":["odd_date"],`
      + `"divisions":[{"score":10,"fields":`
      + amant_fields
      + `}],"more_divisions":false}`,
    `{"type":"review","file":"stdin","line":3,"card":"`
      + emma
      + `","doubts":["remainder"],`
      + `"divisions":[{"score":17,"fields":`
      + emma_fields
      + `}],"more_divisions":false}`,
  ]

  with_tool(() => {
    expect run_command("--json", input: "{amant}\n\n{emma}\n")
      == CommandResult { stdout: lines.join("\n") + "\n" }
  })
}

test "a card with a stray bracket, and one with no words, are listed with their doubts"
    with scenarios {
  input = "Em\u{1b}ma [a novel. -- [London : Dent], 1906.\n\n-----\n"
  stdout = """
    stdin:1 (doubtful)
      title: Em<U+001B>ma [a novel
      place: [London]
      publisher: [Dent]
      date: 1906

    stdin:3 (doubtful)
      remainder: -----

    Doubtful cards: 2 of 2

    stdin:1
      card: Em<U+001B>ma [a novel. -- [London : Dent], 1906.
      doubt: a square bracket has no partner
      division 1, score 15
        title: Em<U+001B>ma [a novel
        place: [London]
        publisher: [Dent]
        date: 1906

    stdin:3
      card: -----
      doubt: some words fit no field
      doubt: a mark that looks like a separator was left in a field
      doubt: no publisher was found
      doubt: no date was found
      division 1, score 0
        remainder: -----

    """

  with_tool(() => expect run_command("", input) == CommandResult { stdout })
}

test "two cards with no blank line are doubtful, but a note of an earlier printing isn't"
    with scenarios {
  input = "Emma. -- London : Dent, 1906. -- 300 p.\nPersuasion. -- Bath : Acme, 1907.\n\n"
    + "Emma. -- London : Dent, 1906. -- 300 p. -- Originally published: London : Murray, 1815.\n"
  stdout = """
    stdin:1 (doubtful)
      title: Emma
      place: London
      publisher: Dent
      date: 1906
      physical: 300 p. Persuasion
      note: Bath : Acme, 1907

    stdin:4
      title: Emma
      place: London
      publisher: Dent
      date: 1906
      physical: 300 p.
      note: Originally published: London : Murray, 1815


    """

  with_tool(() => expect run_command("--review list.txt", input) == CommandResult { stdout })
}

test "dates, physical details and notes keep their own marks" with scenarios {
  input = "Atlas. -- London : Dent, Sept. 5-6, 1906."
    + " -- 3 v. ; 24 cm. + 1 atlas : ill. (1 col.) ; 30 cm.\n\n"
    + "Emma. -- London : Dent, c1096 [i.e., 1906]. -- 300 p. illus. (12 col.) 24 cm."
    + " -- 'Read it -- twice' -- Signed (twice -- on the cover)\n\n"
    + "Europe, 1939-45:50 years on/by Ann Lee.--London:Dent,1995.\n"
  stdout = """
    stdin:1
      title: Atlas
      place: London
      publisher: Dent
      date: Sept. 5-6, 1906
      physical: 3 v. ; 24 cm. + 1 atlas : ill. (1 col.) ; 30 cm.

    stdin:3
      title: Emma
      place: London
      publisher: Dent
      date: c1096 [i.e., 1906]
      physical: 300 p. illus. (12 col.) 24 cm.
      note: 'Read it -- twice'
      note: Signed (twice -- on the cover)

    stdin:5
      title: Europe, 1939-45
      subtitle: 50 years on
      contributor: by Ann Lee
      place: London
      publisher: Dent
      date: 1995

    Doubtful cards: 0 of 3

    """

  with_tool(() => expect run_command("", input) == CommandResult { stdout })
}

const tidy_card = "Emma / Jane Austen. -- London : Dent, 1906.\n"

test "--review leaves a list with a remark in it exactly as it was" with scenarios {
  list = "\u{feff}Doubtful cards: 0 of 1\r\n\r\nChecked by Ann\r\n"
  with_tool(() => {
    write_file("list.txt", list)
    output = run_command("--review list.txt", input: tidy_card)
    expect output.exit_code == 2 and output.stdout == "" and output.stderr.contains("list.txt:3")
    expect read_file("list.txt") == list
  })
}

test "no record is printed if a later file is missing" with scenarios {
  with_tool(() => {
    write_file("a.txt", tidy_card)
    output = run_command("a.txt missing.txt")
    expect output.exit_code == 2 and output.stdout == "" and output.stderr.contains("missing.txt")
  })
}

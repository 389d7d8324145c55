// Runs the command to see which decision a card takes, if it was typed differently from the
// decision's own.
import server/scenarios { CommandResult, read_file, run_command, write_file }
import ./main { client_decision, with_tool }
import ./samples { are_alike, is_same_book }

const tight_trek = "Star trek: Voyager/by Paul Ruditis.--New York:Pocket Books,2003."
const spaced_trek = "Star trek : Voyager / by Paul Ruditis. — New York : Pocket Books, 2003."
const hyphen_trek = "Star trek: Voyager / by Paul Ruditis. - New York: Pocket Books, 2003."
const whole_title = "  title: Star trek: Voyager\n"
const spaced_title = "  title: Star trek : Voyager\n"
const parted_title = "  title: Star trek\n  subtitle: Voyager\n"

const after_title = "  contributor: by Paul Ruditis\n"
  + "  place: New York\n  publisher: Pocket Books\n  date: 2003\n\n"

const emma_fields =
  "  contributor: by Jane Austen\n  place: London\n  publisher: Dent\n  date: 1906\n\n"

fn trek_decision(card: Str, title: Str) -> Text { "card: {card}\nchosen\n{title}{after_title}" }

test "a decision is for every typing of its card, listed or not" with scenarios {
  decided = " (decided)\n{whole_title}{after_title}"
  with_tool(() => {
    write_file("d", trek_decision(tight_trek, whole_title))
    write_file("a", "{tight_trek}\n\nEmma / by Jane Austen. -- London : Dent, 1906.\n")
    write_file("b", "{spaced_trek}\n\n{hyphen_trek.replace("- ", "-\n  ")}\n")
    expect run_command("--decisions d a b") == CommandResult {
      stdout: "a:1{decided}a:3\n  title: Emma\n{emma_fields}b:1{decided}b:3{decided}"
        + "Doubtful cards: 0 of 4\n",
    }
  })
}

test "another typing gets the reviewer's spacing, and is marked in JSON" with scenarios {
  decision = """
    card: Guns, germs, and steel / Jared Diamond. -- [New York : W.W. Norton], c1997. -- 480 p. : ill. ; 25 cm.
    chosen
    title: Guns, germs, and steel
    contributor: Jared Diamond
    place: [New York]
    publisher: [W.W. Norton]
    date: c1997
    physical: 480 p. : ill. ; 25 cm.
    """

  guns = "Guns,germs,and steel/Jared Diamond.—[New York:W. W. Norton],c1997.–480 p.:ill.;25 cm."
  others = "\n\nEmma / by Jane Austen. -- London : Dent, 1906.\n"
  decided = `{"type":"record","file":"stdin","line":1,"doubtful":false,"decided":true,"fields":[`
    + `{"label":"title","text":"Guns, germs, and steel"},`
    + `{"label":"contributor","text":"Jared Diamond"},{"label":"place","text":"[New York]"},`
    + `{"label":"publisher","text":"[W.W. Norton]"},{"label":"date","text":"c1997"},`
    + `{"label":"physical","text":"480 p. : ill. ; 25 cm."}]}`
  with_tool(() => {
    write_file("d", decision)
    expect run_command("--json --decisions d", input: guns + others)
      == CommandResult { stdout: "{decided}\n{run_command("--json", input: others).stdout}" }
  })
}

test "a card that differs in case, a word or a mark takes no decision" with scenarios {
  card = "Emma : a novel / by Jane Austen. -- London : Dent, 1906."
  input = [
    card.replace("a novel", "A novel"),
    card.replace("1906", "1907"),
    card.replace("1906.", "1906"),
    card.replace("Emma :", "Emma ="),
  ].join("\n\n")

  with_tool(() => {
    write_file(
      "d",
      "card: Emma:a novel/by Jane Austen.--London:Dent,1906.\nchosen\n"
        + "title: Emma: a novel\n{emma_fields}",
    )
    expect run_command("--decisions d --review list", input) == CommandResult {
      stdout: run_command("--review plain", input).stdout,
      stderr: "d:2: no card matches this decision\n",
    }

    expect read_file("list") == read_file("plain")
  })
}

test "decisions that disagree each decide their own card, and no other typing" with scenarios {
  with_tool(() => {
    write_file(
      "d",
      trek_decision(spaced_trek, whole_title) + trek_decision(hyphen_trek, parted_title),
    )
    input = "{hyphen_trek}\n\n{spaced_trek}\n\n{tight_trek}\n"
    expect run_command("--decisions d --review list", input) == CommandResult {
      stdout: "stdin:1 (decided)\n{parted_title}{after_title}"
        + "stdin:3 (decided)\n{whole_title}{after_title}"
        + "stdin:5 (doubtful)\n{whole_title}{after_title}",
    }

    expect (read_file("list") else "").starts_with("Doubtful cards: 1 of 3\n\nstdin:5\n")
  })
}

test "of decisions that agree, a card takes its own, or else that of the first file"
    with scenarios {
  (options, own_card, first_title, own_title) = each(
    ("--decisions d --decisions e", spaced_trek, whole_title, spaced_title),
    ("--decisions e --decisions d", tight_trek, spaced_title, whole_title),
  )

  with_tool(() => {
    write_file("d", trek_decision(tight_trek, whole_title))
    write_file("e", trek_decision(spaced_trek, spaced_title))
    expect run_command(options, input: "{hyphen_trek}\n\n{own_card}\n") == CommandResult {
      stdout: "stdin:1 (decided)\n{first_title}{after_title}"
        + "stdin:3 (decided)\n{own_title}{after_title}Doubtful cards: 0 of 2\n",
    }
  })
}

test "a decision isn't reported if a card is like it, though it takes another or none"
    with scenarios {
  title = each(spaced_title, parted_title)
  input = each(tight_trek, hyphen_trek, tight_trek.replace("New York", "NewYork"))
  with_tool(() => {
    write_file("d", trek_decision(tight_trek, whole_title) + trek_decision(spaced_trek, title))
    write_file("e", client_decision)
    expect run_command("--decisions d --decisions e", input).stderr
      == "e:2: no card matches this decision\n"
  })
}

test "an alike card with other words is read as if there were no decisions" with scenarios {
  (typed, retyped) = each(("New York", "NewYork"), ("Ruditis", "Rud itis"), ("--", "－"))
  input = tight_trek.replace(typed, retyped)
  with_tool(() => {
    write_file("d", trek_decision(tight_trek, parted_title))
    expect run_command("--decisions d", input) == run_command("", input)
  })
}

// These are few, so that drawn typings are often the same or alike.
data Typing { is_spaced: Bool, has_em_dash: Bool, has_joined_words: Bool, is_other_book: Bool }

fn Typing.title(self, colon: Str) -> Text {
  "{if @is_other_book { "Dune" } else { "Emma" }}{colon}a novel"
}

fn Typing.place(self) -> Text {
  if @has_joined_words { "NewYork" } else { "New York" }
}

fn Typing.card(self) -> Text {
  "{@title(if @is_spaced { " : " } else { ":" })}.{if @has_em_dash { "—" } else { "--" }}{@place()}"
}

table Cut | colon: Str {
  tight   | ":"
  spaced  | " : "
  parted  | "\n  subtitle: "
}

fn Typing.fields(self, cut: Cut) -> Text { "  title: {@title(cut.colon)}\n  place: {@place()}\n" }

// The fields that README.md gives a card, or none if it stays undecided.
fn fields_by_model(card: Str, chosen: [(Text, Text)]) -> Text? {
  if chosen.first_where(((text, _)) => text == card) is some((_, own)) { return own }
  alike = chosen.filter(((text, _)) => are_alike(text, card))
  if not alike.all(((_, fields)) => are_alike(fields, alike[0].1)) { return none }
  (try alike.first_where(((text, _)) => is_same_book(text, card))).1
}

test "drawn typings are decided, and drawn decisions reported, as a plain model says" (
  drawn: List<(Typing, Cut)>,
  typings: List<Typing>,
) with scenarios {
  var chosen = List<(Text, Text)>()
  for (typing, cut) in drawn {
    if chosen.any(((text, _)) => text == typing.card()) { continue }  // That could be refused.
    chosen.push((typing.card(), typing.fields(cut)))
  }

  cards = typings.map(typing => typing.card())
  with_tool(() => {
    var options = "", warnings = ""
    for at, (text, fields) in chosen {
      write_file("d{at}", "card: {text}\nchosen\n{fields}")
      options.add(" --decisions d{at}")
      if not cards.any(card => are_alike(card, text)) {
        warnings.add("d{at}:2: no card matches this decision\n")
      }
    }

    // A decided card is blanked out of the plain run, so that the others keep their lines.
    undecided = cards.map(card => if fields_by_model(card, chosen) is none { card } else { "" })
    plain = run_command("--review plain", input: undecided.join("\n\n")).stdout
    var others = plain.split_text("\n\n").list().reversed(), expected = ""
    for at, card in cards {
      if fields_by_model(card, chosen) is some(fields) {
        expected.add("stdin:{2 * at + 1} (decided)\n{fields}\n")
      } else {
        expected.add("{others.pop() else panic("it has a record")}\n\n")
      }
    }

    expect run_command("--review list{options}", input: cards.join("\n\n"))
      == CommandResult { stdout: expected, stderr: warnings }
    expect (read_file("list") else "").cut('\n').1 == (read_file("plain") else "").cut('\n').1
  })
}

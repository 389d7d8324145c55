import ./reading
import ./report { Entry }
import ./samples { jumbles }

fn shown(decision: Decision) -> Text {
  lines = decision.fields.map(field => "{field.slot.label}: {field.text()}")
  "{decision.source} {decision.card} => {lines.join(" | ")}"
}

fn decided(list: Str) -> List<Text> { decisions_in("d", list.bytes).map(shown) }

fn refusal(list: Str) -> Text {
  _ = decided(list) catch Refusal(e) { return "{e.source}: {e.reason}" }
  "none"
}

const listed = """
  Doubtful cards: 1 of 3

  a:5
    card: Victor/Victoria
    doubt: the best divisions score equally
    division 1, score 0
    * title: Victor/Victoria
    division 2, score -2
    * title: Victor
    * contributor: Victoria
    More divisions are tied or close. Raise --divisions to see them.

  """

const first = "division 1, score 0"
const second = "division 2, score -2"

test "a list without `chosen` decides nothing" {
  expect decided(each("", "\n \n", listed, "card: Emma\ntitle: Persuasion")) == []
}

test "`chosen` takes the fields down to the next division, `chosen`, `More divisions` or blank" {
  whole = "d:6 Victor/Victoria => title: Victor/Victoria"
  parted = "d:8 Victor/Victoria => title: Victor | contributor: Victoria"
  expect decided(listed.replace(first, "chosen")) == [whole]
  expect decided(listed.replace(second, "chosen") + "title: Other") == [parted]
  expect decided(listed.replace(first, "chosen").replace(second, "chosen")) == [whole, parted]
  expect decided("card: Emma\nchosen\ntitle: Emma\n\nnote: Other") == ["d:2 Emma => title: Emma"]
}

test "letter case, indentation, stars, spaces and line ends don't matter" {
  list = "\u{feff}card:\t A  b : *c \n {each("chosen", "CHOSEN", "\u{a0}Chosen\t")}\n"
    + "{each("", "* ", "\t*", " *  ")}parallel  title:{each("", "  ")}A \u{a0}b \nnote: *c"
  expect decided(list.replace("\n", each("\n", "\r\n", "\r")))
    == ["d:2 A b : *c => parallel title: A b | note: *c"]
}

test "any label can follow any other" {
  (one, other) = (each(Slot.all).label, each(Slot.all).label)
  expect decided("card: a b\nchosen\n{one}: a\n{other}: b") == ["d:2 a b => {one}: a | {other}: b"]
}

test "a card's file can have any name, even that of another kind of line" {
  name =
    each("note", "card", "card: a", "chosen", "doubt: a", "title: a", "* a", " ", "C:/a b", first)
  list = listed.replace(first, "chosen").replace("a:5", "{name}:5")
  expect decided(list) == ["d:6 Victor/Victoria => title: Victor/Victoria"]
}

expect decided("card: Psalm 23:1\nchosen\ntitle: Psalm 23:1")
  == ["d:2 Psalm 23:1 => title: Psalm 23:1"]

test "lists can be joined, and an undecided entry needs no blank line after it" {
  emma = "card: Emma\nchosen\ntitle: Emma\n"
  expect decided(emma + listed) == ["d:2 Emma => title: Emma"]
  expect decided("{listed}a:7\n{emma}") == ["d:14 Emma => title: Emma"]
}

test "`chosen` needs a card in its own entry, fields, and the card's words" {
  no_card = "`chosen` has no `card:` above it"
  expect refusal("chosen\ntitle: Emma") == "d:1: {no_card}"
  expect refusal("a:1\nchosen\ntitle: Emma") == "d:2: {no_card}"
  expect refusal("card: Emma\n\nchosen\ntitle: Emma") == "d:3: {no_card}"
  expect refusal("card: --\nchosen{each("", "\n", "\n\ntitle: -", "\nchosen", "\n{first}")}")
    == "d:2: `chosen` has no fields below it"
  expect refusal("card: New York\nchosen\ntitle: New\n\ntitle: York")
    == `d:2: the card's word "York" is missing`
}

test "a bad line is refused, whether or not its division was chosen" {
  no_kind = "this line doesn't belong in a list of doubtful cards"
  (line, reason) = each(
    ("pubilsher: Dent", `"pubilsher" isn't the label of a field`),
    ("Title: Emma", `"Title" isn't the label of a field`),
    ("titel: Psalm 23:1", `"titel" isn't the label of a field`),
    ("chosen:", `"chosen" isn't the label of a field`),
    ("* title: \t", "the title is empty"),
    ("choosen", no_kind),
    ("chosen 2", no_kind),
    ("* chosen", no_kind),
    ("{second} chosen", no_kind),
    ("Emma", no_kind),
  )

  expect refusal("card: Emma\n{each("chosen", first)}\n{line}\ntitle: Emma") == "d:3: {reason}"
}

expect refusal("card: Emma\nchosen\ntitle: Emma\ncard: Dune")
  == `d:4: "card" isn't the label of a field`

test "any text is read or refused" (text: Text) {
  expect refusal(text) == "none" or refusal(text).starts_with("d:")
  expect refusal("card: {text}\nchosen\ntitle: Emma {text}").starts_with("d:")
}

test "every division of every short jumble of brackets and marks reads back from the list" {
  for jumble in jumbles(["a", " ", ":", ".", "-", "[", "]"], 4) {
    for card in paragraphs.split("{jumble}\n\n[b{jumble}c]\n\nb{jumble}c".bytes) {
      entry = Entry { file: "a", card, reading: reading.read(card.text, 16) }
      for at, division in entry.reading.divisions {
        list = report.review(entry).replace("division {at + 1}, score {division.score}", "chosen")
        [decision] = decisions_in("d", list.bytes) else panic("one was chosen")
        expect decision.fields_for(card.text).map(field => (field.slot.label, field.text()))
          == division.fields.map(field => (field.slot.label, field.text()))
      }
    }
  }
}

test "a field that's only a zero-width character isn't empty" {
  word = each("\u{feff}", "\u{200b}", "\u{2060}")
  expect decided("card: Emma. -- {word}\nchosen\ntitle: Emma\nremainder: {word}")
    == ["d:2 Emma. -- {word} => title: Emma | remainder: {word}"]
}

// Writes the records and the list of doubtful cards, for people to read.
import ./fields { Field }
import ./paragraphs { Paragraph }
import ./reading { Division, Reading }

// A card, where it came from, and what was made of it.
pub data Entry { file: Str, card: read Paragraph, reading: Reading }

// Spells out control characters, so that a card can't give commands to a terminal.
fn printable(text: Str) -> Text {
  var shown = ""
  for char in text.chars {
    is_control = char is '\u{0}'..='\u{1f}' | '\u{7f}'..='\u{9f}'
    if is_control {
      shown.add("<U+{Int(char).hex(4).upper_ascii()}>")
    } else {
      shown.push_char(char)
    }
  }

  shown
}

fn Entry.source(self) -> Text { "{printable(@file)}:{@card.line}" }

fn field_line(field: Field) -> Text { "{field.slot.label}: {printable(field.text())}\n" }

pub fn record(entry: Entry) -> Text {
  flag = if entry.reading.is_doubtful() { " (doubtful)" } else { "" }
  var text = "{entry.source()}{flag}\n"
  for field in entry.reading.divisions[0].fields { text.add("  {field_line(field)}") }
  text + "\n"
}

fn lines_in_all(divisions: [Division]) -> Set<Text> {
  var common = Set.of(divisions[0].fields.map(field_line))
  for division in divisions[1..] {
    common = common.intersection(Set.of(division.fields.map(field_line)))
  }

  common
}

pub fn review_heading(doubtful_count: Int, card_count: Int) -> Text {
  "Doubtful cards: {doubtful_count} of {card_count}\n"
}

// Shows every division in full, with a star beside the fields that they don't agree on.
pub fn review(entry: Entry) -> Text {
  var text = "\n{entry.source()}\n  card: {printable(entry.card.text)}\n"
  for doubt in entry.reading.doubts { text.add("  doubt: {doubt.message}\n") }

  agreed = lines_in_all(entry.reading.divisions)
  for at, division in entry.reading.divisions {
    text.add("  division {at + 1}, score {division.score}\n")
    for line in division.fields.map(field_line) {
      text.add(if agreed.has(line) { "    {line}" } else { "  * {line}" })
    }
  }

  if entry.reading.has_more {
    text.add("  More divisions are tied or close. Raise --divisions to see them.\n")
  }

  text
}

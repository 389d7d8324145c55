// Writes the records and the list of doubtful cards, for people to read.
import ./fields { Field }
import ./paragraphs { Paragraph }
import ./reading { Division, Reading }
import ./words

// A card, where it came from, and what was made of it.
pub data Entry { file: Str, card: read Paragraph, reading: Reading }

pub table Status | flag: Str {
  clear          | ""
  doubtful       | " (doubtful)"
  decided        | " (decided)"
}

pub data Record { file: Str, line: Int, status: Status, fields: [Field] }

pub fn Entry.record(self) -> Record {
  status: Status = if @reading.is_doubtful() { :doubtful } else { :clear }
  Record { file: @file, line: @card.line, status, fields: @reading.divisions[0].fields }
}

// Spells out control characters, so that a card can't give commands to a terminal.
pub fn printable(text: Str) -> Text {
  var shown = ""
  for char in text.chars {
    is_control = char is '\u{0}'..='\u{1f}' | '\u{7f}'..='\u{9f}'
    if is_control {
      shown.add("<U+{Int(char).hex(4).upper_ascii()}>")
    } else {
      shown.push_char(char)
    }
  }

  shown
}

pub fn source(file: Str, line: Int) -> Text { "{printable(file)}:{line}" }

fn field_line(field: Field) -> Text { "{field.slot.label}: {printable(field.text())}\n" }

pub fn record(card: Record) -> Text {
  var text = "{source(card.file, card.line)}{card.status.flag}\n"
  for field in card.fields { text.add("  {field_line(field)}") }
  text + "\n"
}

// A card can say the same thing twice, so divisions agree on a field only if it's in the same
// place.
data PlacedLine { word_chars_before: Int, text: Text }

fn placed_lines(division: Division) -> List<PlacedLine> {
  var lines = List<PlacedLine>(), word_chars_before = 0
  for field in division.fields {
    lines.push(PlacedLine { word_chars_before, text: field_line(field) })
    word_chars_before += field.chars.count(char => not words.is_punctuation(char))
  }

  lines
}

fn lines_in_all(divisions: [Division]) -> Set<PlacedLine> {
  var common = Set.of(placed_lines(divisions[0]))
  for division in divisions[1..] { common = common.intersection(Set.of(placed_lines(division))) }
  common
}

pub fn review_heading(doubtful_count: Int, card_count: Int) -> Text {
  "Doubtful cards: {doubtful_count} of {card_count}\n"
}

pub fn is_number(text: Str) -> Bool {
  not text.is_empty() and text.bytes.all(byte => byte.is_digit())
}

pub fn is_review_heading(line: Str) -> Bool {
  counts = line.strip_prefix("Doubtful cards: ") else return false
  (doubtful_count, some(card_count)) = counts.cut_text(" of ") else return false
  is_number(doubtful_count) and is_number(card_count)
}

// Shows every division in full, with a star beside the fields that they don't agree on.
pub fn review(entry: Entry) -> Text {
  var text = "\n{source(entry.file, entry.card.line)}\n  card: {printable(entry.card.text)}\n"
  for doubt in entry.reading.doubts { text.add("  doubt: {doubt.message}\n") }

  agreed = lines_in_all(entry.reading.divisions)
  for at, division in entry.reading.divisions {
    text.add("  division {at + 1}, score {division.score}\n")
    for line in placed_lines(division) {
      text.add(if agreed.has(line) { "    {line.text}" } else { "  * {line.text}" })
    }
  }

  if entry.reading.has_more {
    text.add("  More divisions are tied or close. Raise --divisions to see them.\n")
  }

  text
}

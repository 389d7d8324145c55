// Reads the decisions out of a doubtful list that a reviewer has edited. Every line has to make
// sense, since one that was skipped might have been meant as a decision.
import ./decisions { Decision, Decisions, Refusal }
import ./fields { Field }
import ./order { Slot }
import ./paragraphs { NotUtf8 }
import ./report { is_number, printable }

pub fn is_chosen(line: Str) -> Bool { line.equals_no_case_ascii("chosen") }

fn is_division_heading(line: Str) -> Bool {
  rest = line.strip_prefix("division ") else return false
  (number, some(score)) = rest.cut_text(", score ") else return false
  is_number(number) and is_number(score.trim_prefix("-"))
}

// The list's heading counts, so that lists can be joined end to end.
fn ends_entry(line: Str) -> Bool { line.is_empty() or report.is_review_heading(line) }

fn ends_fields(line: Str) -> Bool {
  ends_entry(line)
    or is_chosen(line)
    or is_division_heading(line)
    or line.starts_with("More divisions")
}

fn card_in(line: Str) -> Str? { (try line.strip_prefix("card:")).trim() }

fn ends_with_line_number(line: Str) -> Bool { line.cut_last(':').1 is some(end) and is_number(end) }

fn read_field(source: Str, line: Str) -> Field {
  (label, some(text)) = line.trim_prefix("*").trim().cut(':')
    else fail Refusal { source, reason: "this line doesn't belong in a list of doubtful cards" }

  // A remainder has several slots, and they all look the same in a record.
  slot = Slot.all.first_where(known => known.label == label)
    else fail Refusal { source, reason: "\"{label}\" isn't the label of a field" }

  // `is_blank` would be wrong here, since a zero-width character is a word on a card.
  if text.is_empty() { fail Refusal { source, reason: "the {label} is empty" } }
  Field { slot, chars: text.trim().char_list() }
}

// A decision whose fields are still being read.
data Draft { source: Text, card: Text, fields: List<Field> = [] }

fn decisions_in(name: Str, contents: [u8]) -> List<Decision> {
  var lines = paragraphs.lines(contents).map(line => printable(line))
  lines.push("")  // This ends the last entry.

  var found = List<Decision>(), card: Text? = none, draft: Draft? = none
  for at, line in lines {
    source = report.source(name, at + 1)
    if ends_fields(line) {
      if draft.take() is some(done) { found.push(Decision(done.source, done.card, done.fields)) }
      if ends_entry(line) { card = none }
      if is_chosen(line) {
        text = card else fail Refusal { source, reason: "`chosen` has no `card:` above it" }
        draft = Draft { source, card: text }
      }
    } else if edit draft is some(open) {
      open.fields.push(read_field(source, line))
    } else if card_in(line) is some(text) {
      card = text
    } else {
      // A file can have any name, so "note:12" is known for a card's source by where it stands.
      is_above_card = card is none or card_in(lines[at + 1]) is not none
      is_source = is_above_card and ends_with_line_number(line)
      if not is_source and not line.starts_with("doubt:") { _ = read_field(source, line) }
    }
  }

  found
}

// Why a list can't be used. The message starts with its file and line.
pub data Mistake { message: Text }

pub fn add_decisions(edit decided: Decisions, name: Str, contents: [u8]) {
  {
    for decision in decisions_in(name, contents) { decided.add(decision) }
  } catch e {
    message = match e {
      NotUtf8(bad) => bad.message(name)
      Refusal(bad) => "{bad.source}: {bad.reason}"
    }

    fail Mistake { message }
  }
}

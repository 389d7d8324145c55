// Reads the cards of one file after another, and gathers what there is to write about them.
import ./decisions { Decision, Decisions }
import ./json_report
import ./likeness { Likeness }
import ./paragraphs { Paragraph }
import ./reading { Limit }
import ./report { Entry, Record }

pub type Format = text | json

pub type Batch {
  format: Format,
  limit: Limit,
  decisions: Decisions,
  matched: Set<Likeness> = Set(),
  pub readonly records: Text = "",
  reviews: Text = "",
  card_count: Int = 0,
  doubtful_count: Int = 0,
}

pub fn Batch.new(format: Format, limit: Limit, take decided: Decisions) -> Batch {
  Batch { format, limit, decisions: decided }
}

fn Format.record(self, record: Record) -> Text {
  match self {
    :text => report.record(record)
    :json => json_report.record(record)
  }
}

fn Format.review(self, entry: Entry) -> Text {
  match self {
    :text => report.review(entry)
    :json => json_report.review(entry)
  }
}

fn Format.decided(self, file: Str, card: Paragraph, decision: Decision) -> Text {
  @record(Record {
    file,
    line: card.line,
    status: :decided,
    fields: decision.fields_for(card.text),
  })
}

fn Batch.add_card(edit self, file: Str, card: Paragraph) {
  // A decided card gets one record, from its decision, and is never on the list.
  claim if @decisions.for_card(card.text) is some(decision) {
    @records == old @records + @format.decided(file, card, decision)
      and @reviews == old @reviews
      and @doubtful_count == old @doubtful_count
  }

  // Any other gets one record, and an entry in the list if there's any doubt about it. Both come
  // from that card alone, whatever was decided about others.
  spec undecided = Entry { file, card, reading: reading.read(card.text, old @limit) }
  claim if @decisions.for_card(card.text) is none {
    @records == old @records + @format.record(undecided.record())
      and if undecided.reading.doubts.size > 0 {
        @reviews == old @reviews + @format.review(undecided)
      } else {
        @reviews == old @reviews
      }
  }

  claim identical(@decisions, old @decisions)

  @card_count += 1
  if @decisions.likeness_matched(card.text) is some(found) { @matched.add(found) }
  if @decisions.for_card(card.text) is some(decision) {
    @records.add(@format.decided(file, card, decision))
    return
  }

  entry = Entry { file, card, reading: reading.read(card.text, @limit) }
  @records.add(@format.record(entry.record()))
  if entry.reading.is_doubtful() {
    @doubtful_count += 1
    @reviews.add(@format.review(entry))
  }
}

pub fn Batch.add_file(edit self, name: Str, contents: [u8]) {
  for card in paragraphs.split(contents) { @add_card(name, card) }
}

// The file and line of each decision that no card so far has been like.
pub fn Batch.unmatched(self) -> List<Text> { @decisions.sources_except(@matched) }

pub fn Batch.review_list(self) -> Text {
  match @format {
    :text => report.review_heading(@doubtful_count, @card_count) + @reviews
    :json => @reviews
  }
}

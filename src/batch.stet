// Reads the cards of one file after another, and gathers what there is to write about them.
import ./json_report
import ./paragraphs
import ./reading { Limit }
import ./report { Entry }

pub type Format = text | json

pub type Batch {
  format: Format,
  limit: Limit,
  pub readonly records: Text = "",
  reviews: Text = "",
  card_count: Int = 0,
  doubtful_count: Int = 0,
}

pub fn Batch.new(format: Format, limit: Limit) -> Batch { Batch { format, limit } }

fn Format.record(self, entry: Entry) -> Text {
  match self {
    :text => report.record(entry)
    :json => json_report.record(entry)
  }
}

fn Format.review(self, entry: Entry) -> Text {
  match self {
    :text => report.review(entry)
    :json => json_report.review(entry)
  }
}

fn Batch.add_card(edit self, entry: Entry) {
  // A card gets one record, and an entry in the list if there's any doubt about it.
  claim @records == old @records + @format.record(entry)
  claim if entry.reading.doubts.size > 0 {
    @reviews == old @reviews + @format.review(entry)
  } else {
    @reviews == old @reviews
  }

  @card_count += 1
  @records.add(@format.record(entry))
  if entry.reading.is_doubtful() {
    @doubtful_count += 1
    @reviews.add(@format.review(entry))
  }
}

pub fn Batch.add_file(edit self, name: Str, contents: [u8]) {
  for card in paragraphs.split(contents) {
    @add_card(Entry { file: name, card, reading: reading.read(card.text, @limit) })
  }
}

pub fn Batch.review_list(self) -> Text {
  match @format {
    :text => report.review_heading(@doubtful_count, @card_count) + @reviews
    :json => @reviews
  }
}

// Whether this is the first line of a doubtful list, in either format.
pub fn starts_review_list(line: [u8]) -> Bool {
  line.utf8() is some(text) and (report.is_review_heading(text) or json_report.is_review(text))
}

// Reads the cards of one file after another, and gathers what there is to write about them.
import ./paragraphs
import ./reading { Limit }
import ./report { Entry }

pub type Batch {
  limit: Limit,
  pub readonly records: Text = "",
  reviews: Text = "",
  card_count: Int = 0,
  doubtful_count: Int = 0,
}

pub fn Batch.new(limit: Limit) -> Batch { Batch { limit } }

pub fn Batch.add_file(edit self, name: Str, contents: [u8]) {
  for card in paragraphs.split(contents) {
    entry = Entry { file: name, card, reading: reading.read(card.text, @limit) }
    @card_count += 1
    @records.add(report.record(entry))
    if not entry.reading.doubts.is_empty() {
      @doubtful_count += 1
      @reviews.add(report.review(entry))
    }
  }
}

pub fn Batch.review_list(self) -> Text {
  report.review_heading(@doubtful_count, @card_count) + @reviews
}

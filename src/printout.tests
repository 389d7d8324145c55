// Reads the command's text output back, as a person would. It shares no code with the program, and
// panics at a line that it doesn't expect.

pub data Line { label: Text, text: Text }
pub data Record { source: Text, is_doubtful: Bool, lines: List<Line> }
pub data Division { score: Int, lines: List<Line> = [], stars: List<Bool> = [] }

pub data Review {
  source: Text,
  card: Text,
  doubts: List<Text> = [],
  divisions: List<Division> = [],
  has_more: Bool = false,
}

pub data Printout { records: List<Record>, heading: Text, reviews: List<Review> }

fn after(line: Str, prefix: Str) -> Str {
  line.strip_prefix(prefix) else panic("expected \"{prefix}\" to start \"{line}\"")
}

fn parse_line(line: Str) -> Line {
  (label, some(text)) = line.cut_text(": ") else panic("no label in \"{line}\"")
  Line { label, text }
}

fn parse_record(lines: [Str]) -> Record {
  Record {
    source: lines[0].trim_suffix(" (doubtful)"),
    is_doubtful: lines[0].ends_with(" (doubtful)"),
    lines: lines[1..].map(line => parse_line(after(line, "  "))),
  }
}

fn parse_review(lines: [Str]) -> Review {
  var review = Review { source: lines[0], card: after(lines[1], "  card: ") }
  for line in lines[2..] {
    if line.strip_prefix("  doubt: ") is some(doubt) {
      review.doubts.push(doubt)
    } else if line.strip_prefix("  division {review.divisions.size + 1}, score ") is some(score) {
      review.divisions.push(Division { score: score.to_int() else panic("no score in \"{line}\"") })
    } else if line.starts_with("  More divisions") {
      review.has_more = true
    } else {
      edit division = review.divisions[review.divisions.size - 1]
      is_starred = line.starts_with("  * ")
      division.stars.push(is_starred)
      division.lines.push(parse_line(after(line, if is_starred { "  * " } else { "    " })))
    }
  }

  review
}

pub fn parse(output: Str) -> Printout {
  blocks = output.split_text("\n\n").map(block => block.lines())
  heading = blocks.find_where(block => block[0].starts_with("Doubtful cards: "))
    else panic("there's no doubtful list")

  Printout {
    records: blocks[..heading].map(block => parse_record(block)),
    heading: blocks[heading].join("\n"),
    reviews: blocks[heading + 1..].map(block => parse_review(block)),
  }
}

// How README.md says that a text is printed.
pub fn spelled_out(text: Str) -> Text {
  text.char_list()
    .map(char => {
      code = Int(char)
      if code < 32 or 127 <= code < 160 { "<U+{code.hex(4).upper_ascii()}>" } else { "{char}" }
    })
    .join("")
}

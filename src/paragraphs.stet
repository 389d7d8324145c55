// Splits a file into its cards, which are paragraphs with blank lines between them.
import unicode

pub data Paragraph {
  line: Int,   // This is the line that it starts on, counting from 1.
  text: Text,  // Its words have one space between them, however they were typed.
}

pub data NotUtf8 { line: Int }

pub fn NotUtf8.message(self, file: Str) -> Text { "{file}:{@line}: the text isn't UTF-8" }

const byte_order_mark = "\u{feff}"

// Returns each line with one space between its words, and none at its ends.
pub fn lines(file: [u8]) -> List<Text> {
  var found = List<Text>()
  with_line_feeds = file.replace("\r\n", "\n").replace("\r", "\n")
  for bytes in with_line_feeds.split('\n') {
    // Guessing at another encoding would misspell words without anyone's noticing.
    typed = bytes.utf8() else fail NotUtf8 { line: found.size + 1 }

    // Files that were joined together can have a byte order mark on any line.
    found.push(unicode.words(typed.trim_prefix(byte_order_mark)).join(" "))
  }

  found
}

pub fn split(file: [u8]) -> List<Paragraph> {
  var paragraphs = List<Paragraph>(), current: Paragraph? = none
  for at, text in take lines(file) {
    if text.is_empty() {
      if current.take() is some(finished) { paragraphs.push(finished) }
    } else if edit current is some(paragraph) {
      paragraph.text.add(" {text}")
    } else {
      current = Paragraph { line: at + 1, text }
    }
  }

  if current is some(finished) { paragraphs.push(finished) }
  paragraphs
}

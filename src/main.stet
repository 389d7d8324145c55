// cardreader [FILE...]
//
// Nothing is written until every file has been read, so a bad file can't leave half a catalog.
import cli
import io
import system
import ./batch { Batch }
import ./paragraphs { NotUtf8 }
import ./reading

// Divides typed catalog cards into labeled fields, and lists the doubtful ones.
data Options {
  files: List<cli.File>,          // cards, with blank lines between them (default: standard input)
  divisions: reading.Limit = 16,  // show up to N divisions of a doubtful card
}

Options is cli.Cli { files as "FILE", divisions as "--divisions N" }

data Failure { exit_code: u8, message: Text }

const bad_input = 2
const lost_output = 3

fn add_input(edit cards: Batch, name: Str, path: Path?) {
  contents = io.reader_or_stdin(path).read_all() catch e {
    fail Failure { exit_code: bad_input, message: "{e}" }
  }

  cards.add_file(name, contents) catch NotUtf8(e) {
    fail Failure { exit_code: bad_input, message: "{name}:{e.line}: the text isn't UTF-8" }
  }
}

fn write(cards: Batch) {
  io.with_stdout(add => {
    add(cards.records)
    add(cards.review_list())
  })
}

fn run(options: Options) {
  var cards = Batch(options.divisions)
  if options.files.is_empty() { add_input(edit cards, "stdin", none) }
  for file in options.files { add_input(edit cards, file.text(), file.path()) }

  write(cards) catch e {
    fail Failure { exit_code: lost_output, message: "the output is incomplete: {e}" }
  }
}

fn main() -> u8 {
  options = cli.read<Options>("cardreader") catch e { return cli.report(e) }
  run(options) catch failure {
    return io.report(failure.exit_code, "cardreader: {system.unquoted_line(failure.message)}")
  }

  0
}

// cardreader [FILE...] [--review FILE] [--decisions FILE]... [--json] [--divisions N]
//
// Nothing is written until every file has been read, so a bad file can't leave half a catalog.
import cli
import io
import system
import ./batch { Batch }
import ./decisions { Decisions }
import ./edited_list { Mistake }
import ./paragraphs { NotUtf8 }
import ./reading
import ./replacing

// Divides typed catalog cards into labeled fields, and lists the doubtful ones.
data Options {
  files: List<cli.File>,          // cards, with blank lines between them (default: standard input)
  review: cli.File?,              // save the doubtful cards here, instead of printing them
  decisions: List<cli.File>,      // take the divisions that were chosen in this edited list
  json: Bool,                     // write a JSON object on each line
  divisions: reading.Limit = 16,  // show up to N divisions of a doubtful card
}

Options is cli.Cli {
  files as "FILE",
  review as "--review FILE",
  decisions as "--decisions FILE",
  divisions as "--divisions N"
}

// Why a run stops. An `io.Error` that gets as far as `main` counts as bad input too.
type Failure = bad_input(Text) | lost_output(Text)

// The doubtful list is the only file that's ever written.
claim never uses files except [files.read, io.save_or_print]
claim never uses io.save_or_print except [run]

fn read_input(path: Path?) -> List<u8> { io.reader_or_stdin(path).read_all() }

fn add_input(edit cards: Batch, name: Str, path: Path?) {
  cards.add_file(name, read_input(path)) catch NotUtf8(e) {
    fail Failure.bad_input(e.message(name))
  }
}

fn read_decisions(files: [cli.File]) -> Decisions {
  var decided = Decisions()
  for file in files {
    edited_list.add_decisions(edit decided, file.text(), read_input(file.path())) catch Mistake(e) {
      fail Failure.bad_input(e.message)
    }
  }

  decided
}

// The list is saved first, so that it's whole even if the records go to a reader that stops early.
fn write(cards: Batch, review: Path?) {
  if review is not none { io.save_or_print(review, add => add(cards.review_list())) }
  io.with_stdout(add => {
    add(cards.records)
    if review is none { add(cards.review_list()) }
  })
}

fn standard_input() -> Path { "/dev/stdin" }

fn standard_output() -> Path { "/dev/stdout" }

// A terminal can be both the input and the output, but a file mustn't be.
fn prints_to_file() -> Bool { io.stat(standard_output())?.kind == :file }

fn is_one_of(output: Path, files: [cli.File]) -> Bool {
  claim if succeeds and not result {
    every file in files { io.is_same_file(output, file.path()) returned false }
  }

  for file in files {
    if io.is_same_file(output, file.path()) { return true }
  }

  false
}

fn is_an_input(output: Path, options: Options) -> Bool {
  is_one_of(output, options.files)
    or is_one_of(output, options.decisions)
    or (options.files.is_empty() and io.is_same_file(output, standard_input()))
}

fn check_replaceable(review: Path?) {
  path = review else return
  if replacing.reason_to_keep(path) is some(reason) {
    fail Failure.bad_input("--review won't replace {path}, which {reason}")
  }
}

// Refuses an output that would change an input. Returns where to save the doubtful list, or none if
// it's to be printed.
fn check_outputs(options: Options) -> Path? {
  if prints_to_file() and is_an_input(standard_output(), options) {
    fail Failure.bad_input("standard output goes to one of the inputs")
  }

  review = try options.review?.path()
  if is_an_input(review, options) { fail Failure.bad_input("--review names one of the inputs") }

  // Saving the list there would replace the file that the records are about to go to.
  if io.is_same_file(review, standard_output()) { none } else { review }
}

fn run(options: Options) {
  // The list is never saved over one of the files that the libraries sent.
  claim before io.save_or_print(out, _) {
    out is some(path)
      and if options.files.is_empty() {
        io.is_same_file(path, standard_input()) returned false
      } else {
        every file in options.files { io.is_same_file(path, file.path()) returned false }
      }
  }

  // Nor is it saved over the file that the records go to.
  claim before io.save_or_print(out, _) {
    out is some(path) and io.is_same_file(path, standard_output()) returned false
  }

  // Nor over a file that, when it was last looked at, held anything but a list that nobody had
  // worked on. The claim of `reason_to_keep` says what it looks at.
  claim before io.save_or_print(out, _) {
    out is some(path) and last replacing.reason_to_keep(path) returned none
  }

  // And the records are never printed into a file that the libraries sent.
  claim before io.with_stdout(_) {
    prints_to_file returned false
      or if options.files.is_empty() {
        io.is_same_file(standard_output(), standard_input()) returned false
      } else {
        every file in options.files {
          io.is_same_file(standard_output(), file.path()) returned false
        }
      }
  }

  // Neither output ever goes to a decisions file.
  claim before io.save_or_print(out, _) {
    out is some(path)
      and every file in options.decisions { io.is_same_file(path, file.path()) returned false }
  }

  claim before io.with_stdout(_) {
    prints_to_file returned false or every file in options.decisions {
      io.is_same_file(standard_output(), file.path()) returned false
    }
  }

  review = check_outputs(options)
  check_replaceable(review)

  decided = read_decisions(options.decisions)
  var cards = Batch(if options.json { :json } else { :text }, options.divisions, decided)
  if options.files.is_empty() { add_input(edit cards, "stdin", none) }
  for file in options.files { add_input(edit cards, file.text(), file.path()) }

  check_replaceable(review)  // Cards may have reached that file meanwhile, as they do through tee.
  for source in cards.unmatched() {
    Log.line("{system.unquoted_line(source)}: no card matches this decision")
  }

  write(cards, review) catch e { fail Failure.lost_output("the output is incomplete: {e}") }
}

fn stop(exit_code: u8, message: Str) -> u8 {
  io.report(exit_code, "cardreader: {system.unquoted_line(message)}")
}

fn main() -> u8 {
  options = cli.read<Options>("cardreader") catch e { return cli.report(e) }
  run(options) catch e {
    return match e {
      io.Error(reason) => stop(2, "{reason}")
      Failure(:bad_input(message)) => stop(2, message)
      Failure(:lost_output(message)) => stop(3, message)
    }
  }

  0
}

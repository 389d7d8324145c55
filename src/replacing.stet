// Decides whether --review may replace a file, by what the file holds. It may if that would lose
// nothing but an earlier list that nobody has worked on.
import io
import ./decisions { Decisions }
import ./edited_list { Mistake }
import ./json_report
import ./paragraphs
import ./report

type Contents = nothing | text_list | json_list | other

// This goes by the first line alone, so that a large file of cards isn't read.
fn contents_of(path: Path) -> Contents {
  if io.stat(path)?.kind != :file { return :nothing }  // Reading a pipe or a terminal would block.

  var file = io.reader(path)
  if file.fill(1) == 0 { return :nothing }
  bytes = file.read_line() else return :other
  line = bytes.utf8() else return :other
  if report.is_review_heading(line) { return :text_list }
  if json_report.is_review(line) { :json_list } else { :other }
}

// A list that was saved in another encoding still has the reviewer's work in it.
fn has_chosen_line(list: [u8]) -> Bool {
  lines = paragraphs.lines(list.utf8_lossy().bytes) catch _ { panic("it was made UTF-8") }
  lines.any(line => edited_list.is_chosen(line))
}

// Says what shows that a reviewer has worked on this list, or returns none if nothing does.
fn sign_of_work(path: Path, contents: Contents) -> Text? {
  list = io.read(path)
  if has_chosen_line(list) { return "has a reviewer's decisions in it" }
  if contents is :json_list { return none }  // --decisions only reads the text form.

  // A line that makes no sense may have been meant as a decision.
  var decided = Decisions()
  edited_list.add_decisions(edit decided, "{path}", list) catch Mistake(mistake) {
    return "has an edit that --decisions would refuse: {mistake.message}"
  }

  none
}

// Says why the file mustn't be replaced, in words that can follow "which", or returns none if it
// may.
pub fn reason_to_keep(path: Path) -> Text? {
  // A file is given up only if it has nothing to lose, or is a list with no sign of work in it.
  claim if succeeds and result is none {
    last contents_of(path) returned :nothing
      or (last contents_of(path) returned :text_list
        and last sign_of_work(path, :text_list) returned none)
      or (last contents_of(path) returned :json_list
        and last sign_of_work(path, :json_list) returned none)
  }

  contents = contents_of(path)
  match contents {
    :nothing => none
    :text_list | :json_list => sign_of_work(path, contents)
    :other => "isn't an earlier list of doubtful cards"
  }
}

// Where a date starts and ends, and when it's odd.
import ./outcomes { clear, doubts, is_right_or_listed, outcome }

const whole_dates: List<Text> = [
  "1906",
  "c1906",
  "© 1906",
  "[1906?]",
  "[ca. 1900]",
  "[19--]",
  "[198-?]",
  "1914-18",
  "n.d.",
  "[s.d.]",
  "MDCCLX",
  "May 1968",
  "1987, c1953",
  "1987 [i.e. 1988]",
  "[1971 or 1972]",
  "[between 1906 and 1912]",
  "1979 printing",
  "[date of publication not identified]",
]

test "a date by itself is no doubt" {
  date = whole_dates[each(0..whole_dates.size)]
  expect doubts("Emma. -- London : Dent, {date}") == []
}

expect outcome("Emma. -- London : Dent, Oct. 1906").divisions
  == ["title: Emma | place: London | publisher: Dent | date: Oct. 1906"]

test "every month, in full or abbreviated, stays with its year" {
  months = "January February March April May June July August September October November December"
  month = months.words().list()[each(0..12)]
  short = if month == "May" { "May" } else { "{month.first_bytes(3)}." }
  date = "{each("{month}", short, "Sept.")} 1906"
  expect outcome("Emma. -- London : Dent, {date}").divisions
    == ["title: Emma | place: London | publisher: Dent | date: {date}"]
  expect doubts("Emma. -- London : Dent, {date}") == []
}

test "the start of a date isn't put in the publisher" {
  date = each(
    "cop. 1984",
    "impr. 1984",
    "D.L. 1975",
    "[pref. 1906]",
    "Sept. 5, 1906",
    "5 Sept. 1906",
    "12 May 1950",
    "September, 1906",
    "1096 [i.e. 1906]",
  )

  expect outcome("Emma / Jane Austen. -- London : Dent, {date}.") == clear(
    "title: Emma | contributor: Jane Austen | place: London | publisher: Dent | date: {date}"
  )
}

expect outcome("L'amant/Marguerite Duras.--Paris:Minuit,impr.1984.") == clear(
  "title: L'amant | contributor: Marguerite Duras | place: Paris | publisher: Minuit"
    + " | date: impr.1984"
)

// Each has a # for its year.
const date_forms: List<Text> = [
  "#",
  "cop. #",
  "Impr. #",
  "[pref. #]",
  "D.L. #",
  "D. L. #",
  "Sept. 5, #",
  "Sept. 5th, #",
  "Sept. 5-6, #",
  "Sept., #",
  "5 Sept. #",
  "[31 December, #]",
  "12 May #",
  "May 12 #",
  "printed March 3, #",
  "1096 [i.e. #]",
  "c1096 [i.e., #]",
  "1901, cop. #",
  "1901, D.L. #",
]

test "every form of date is whole, after any publisher, and with or without its spaces" {
  publisher = each("Dent", "Little, Brown", "Smith & Co.", "[s.n.]", "Smith, D.L.", "Studio 5")
  (after, fields_after) = each(("", ""), (". -- 300 p.", " | physical: 300 p."))
  var misread = List<Text>()
  for form in date_forms {
    for year in ["1906", "c1984", "MDCCLX"] {
      spaced = form.replace("#", year)
      tight = spaced.replace(". ", ".").replace(", ", ",").replace(" [", "[")
      for (comma, date) in [(", ", spaced), (",", tight)] {
        card = "Emma. -- London : {publisher}{comma}{date}{after}"
        expected = "place: London | publisher: {publisher} | date: {date}{fields_after}"
        if outcome(card) != clear("title: Emma | {expected}") { misread.push(card) }
      }
    }
  }

  expect misread == []
}

test "the words that can start a date are ordinary words anywhere else" {
  word = each("cop", "impr", "pref")
  expect outcome("The good {word}. -- London : Dent, 1906.")
    .record()
    .starts_with("title: The good {word} |")
  expect doubts("Emma. -- London : Dent, 1906, {each("{word}. 2", "300 l.")}").has(:odd_date)
}

expect doubts("L'amant. -- Paris : Minuit, dép. lég. 1984.") == [:odd_date]

table DateWord | text: Str {
  unknown      | "dép"
  abbreviation | "rev"
  initial      | "L"
  copyright    | "cop"
  month        | "Sept"
  day          | "5"
  guess        | "[lég]"
}

table DateJoint | text: Str {
  space         | " "
  period        | ". "
  tight_period  | "."
  dash          | " -- "
  hyphen        | "-"
}

test "whatever words lead from the publisher's comma to a year, they're the date's or it's listed" (
  lead: List<(DateWord, DateJoint)>,
) {
  date = lead.map(((word, joint)) => word.text + joint.text).join("") + "1984"
  expect is_right_or_listed("L'amant. -- Paris : Minuit, {date}.", :date, date)
}

test "a publisher with a comma is listed exactly if no comma parts it from the date" {
  publisher = each("Little, Brown", "Smith, Elder & Co", "[Little, Brown]", "Dent")
  joint = each(", ", ",", ". ", ".", ". -- ", " -- ")
  found = doubts("Emma. -- Boston : {publisher}{joint}1906.")
  if joint.has('-') {
    expect found.has(:no_date)  // A dash ends the area, so the year is no date at all.
  } else {
    expect found.has(:odd_date) == (publisher.has(',') and not joint.has(','))
  }
}

expect doubts("Emma. London : Dent, 1906. Library's copy lacks a map")
  == [:kept_separator, :odd_date]

test "a note that runs into the date or the author is a doubt" {
  expect not doubts(
    each(
      "Emma. -- London : Dent, n.d. Lacks a map.",
      "Emma/Jane Austen--London:Dent,1906--Lacks a map.",
      "Emma. -- London : Dent, 1906, 300 p.",
      "Emma/Jane Austen--Large print--London:Dent,1906.",
    )
  ).is_empty()
}

test "whatever follows a date, and however it's joined, it isn't quietly made part of it" {
  var misread = List<Text>()
  for date in whole_dates {
    for joint in [" ", ", ", ",", ": ", ":", ";", "/", "-", "--", "—", " -- ", " ... "] {
      for rest in ["Lacks a map", "lacks a map", "300 p.", "3 v.", "(Classics)", "2nd ed."] {
        card = "Emma. -- London : Dent, {date}{joint}{rest}"

        // An ellipsis is never dropped.
        expected = if joint == " ... " { "{date} ..." } else { date }
        if not is_right_or_listed(card, :date, expected) { misread.push(card) }
      }
    }
  }

  expect misread == []
}

test "an unfinished year keeps its dashes when another dash follows" {
  (date, dash) = each(("19--", "--"), ("19--", "—"), ("198-", "--"), ("1987-", "—"))
  expect outcome("Emma/Jane Austen--London:Dent,{date}{dash}3 v.")
    .record()
    .ends_with("date: {date} | physical: 3 v.")
}

test "however the next area starts, a year never quietly loses or gains a dash" {
  var misread = List<Text>()
  for date in ["19--", "198-", "1987-", "[1987]-", "[1987- ]", "1987-19--", "1987", "1914-18"] {
    for joint in [" ", "-", "--", "—", "-- ", " -", " --", " -- ", ".", ". ", ".-", ".--", ". — "] {
      // An open year with a one-hyphen dash is typed just like a closed one with two.
      if joint == "-" and date is "1987-" | "[1987]-" { continue }
      card = "Emma. -- London : Dent, {date}{joint}3 v."
      if not is_right_or_listed(card, :date, date) { misread.push(card) }
    }
  }

  expect misread == []
}

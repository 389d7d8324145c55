// When a colon or a slash with no spaces divides, and when it's inside a number or a code.
import ./outcomes { clear, outcome }

// The rest of a card after its title, with all the spaces around its marks dropped.
const lyons = "/Michael Lyons.--London:Dent,1989."
const lyons_fields = "contributor: Michael Lyons | place: London | publisher: Dent | date: 1989"

test "a subtitle isn't missed after a short word in capitals, or a year" {
  (title, subtitle) = each(
    ("JFK", "A life"),
    ("World War II", "A short history"),
    ("Apollo 13", "A memoir"),
    ("Europe since 1945", "50 years of change"),
  )

  expect outcome("{title}:{subtitle}{lyons}")
    == clear("title: {title} | subtitle: {subtitle} | {lyons_fields}")
}

type Digit = u8 where it <= 9
type Letter = u8 where it < 26
type ShortWord = List<Letter> where 1 <= it.size <= 4
type Figure = List<Digit> where 1 <= it.size <= 5
type Year = Int where 1400 <= it < 2200
type TitleEnd = capitals(ShortWord) | number(Figure)

fn TitleEnd.text(self) -> Text {
  match self {
    :capitals(letters) => letters.map(letter => "{Char('A' + letter)}").join("")
    :number(digits) => digits.map(digit => "{digit}").join("")
  }
}

fn expect_divided_as_after_a_name(title: Str, subtitle: Str) {
  expect outcome("Kennedy:{subtitle}{lyons}")
    == clear("title: Kennedy | subtitle: {subtitle} | {lyons_fields}")
  expect outcome("{title}:{subtitle}{lyons}")
    == clear("title: {title} | subtitle: {subtitle} | {lyons_fields}")
}

test "a subtitle that starts with a word divides, whatever the title ends in" (end: TitleEnd) {
  for subtitle in ["A life", "a life", "An essay", "THE LIFE", "A 1960s life", "I was there"] {
    expect_divided_as_after_a_name("Project {end.text()}", subtitle)
  }
}

test "a subtitle that starts with any number divides after any year" (year: Year, number: Figure) {
  subtitle = "{TitleEnd.number(number).text()} years of change"
  for title in ["Europe since {year}", "Europe, 1400-{year}", "Europe, {year}-45"] {
    expect_divided_as_after_a_name(title, subtitle)
  }
}

test "a time, a verse or a code stays whole" {
  title = each(
    "3:10 to Yuma",
    "John 3:16",
    "John 3:16-4:2 explained",
    "Europe 1945, 3:10 to Yuma",
    "TCP/IP illustrated",
    "Report 1984/85",
    "ISO 9001:2000 explained",
    "CSI:NY casebook",
    "Q:A",
  )

  expect outcome("{title}{lyons}") == clear("title: {title} | {lyons_fields}")
}

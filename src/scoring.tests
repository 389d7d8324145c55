// How many more points there are for cutting at the card's first mark than for keeping it.
fn lead(text: Str, from: Slot, to: Slot) -> Int {
  junction = junctions(Card(text))[0]
  cut = junction.points(from, :cut(to)) else panic("the order doesn't allow it")
  cut - junction.keep_points(from)
}

test "a spaced mark is a separator, whatever follows it" {
  words = each("or", "Jane Austen", "1990")
  expect lead("Emma : {words}", :title, :subtitle) > 0
  expect lead("Emma / {words}", :title, :contributor) > 0
}

test "a mark without spaces needs a clue to be a separator" {
  expect lead(
    each("Emma/Jane Austen", "Emma/by Austen", "Henry V/W. Shakespeare"),
    :title,
    :contributor,
  ) > 0
  expect lead(each("Either/or", "TCP/IP", "9/11", "AC/DC Live"), :title, :contributor) < 0
  expect lead("Hamlet/Shakespeare", :title, :contributor) == 0
  expect lead("3:10 to Yuma", :title, :subtitle) < 0
  expect lead("Penguin,1990", :publisher, :date) > 0
  expect junctions(Card("Little, Brown"))[0].points(:publisher, :cut(:date)) is none
}

test "an ordinary colon counts for less if the typist spaced another" {
  expect lead("Star trek: Voyager", :title, :subtitle) == 0
  expect lead("Star trek: Voyager. — London : Titan", :title, :subtitle) < 0
}

expect lead(`"Love : a history" and other essays`, :title, :subtitle) < 0
expect junctions(Card("1990. — 2nd ed."))[0].points(:date, :cut(:edition)) is none

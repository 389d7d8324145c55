# cardreader

cardreader is a command for people who run a shared library catalog. Member libraries send them
descriptions of books, each typed as one paragraph, which is called a card here. cardreader divides
each card into labeled fields, such as its title, contributors, edition and publisher.

By convention, a spaced colon starts a subtitle, a slash starts the authors, and a dash starts a new
area, such as the publication details. But typists drop the spaces, and real titles have the same
marks in them. So cardreader scores the possible divisions of a card, and writes the best one as its
record. It also writes a list of the doubtful cards, for a person to decide.

## Dividing a file of cards
Cards are UTF-8 paragraphs with blank lines between them. The file examples/cards.txt has these two:

    Either/or:a fragment of life/Søren Kierkegaard.--2nd ed.--
    [London:Penguin],c1992.

    Star trek: Voyager/by Paul Ruditis.--New York:Pocket Books,2003.

From the top of this project, build the command and run it on that file:

    stet build -o tmp/cardreader
    tmp/cardreader examples/cards.txt

It prints a record for each card, and then the doubtful list:

    examples/cards.txt:1
      title: Either/or
      subtitle: a fragment of life
      contributor: Søren Kierkegaard
      edition: 2nd ed.
      place: [London]
      publisher: [Penguin]
      date: c1992

    examples/cards.txt:4 (doubtful)
      title: Star trek: Voyager
      contributor: by Paul Ruditis
      place: New York
      publisher: Pocket Books
      date: 2003

    Doubtful cards: 1 of 2

    examples/cards.txt:4
      card: Star trek: Voyager/by Paul Ruditis.--New York:Pocket Books,2003.
      doubt: the best divisions score equally
      division 1, score 24
      * title: Star trek: Voyager
        contributor: by Paul Ruditis
        place: New York
        publisher: Pocket Books
        date: 2003
      division 2, score 24
      * title: Star trek
      * subtitle: Voyager
        contributor: by Paul Ruditis
        place: New York
        publisher: Pocket Books
        date: 2003

Each record starts with its card's file and line. The first card is clear, and the brackets of the
cataloger's guess stay on both `[London]` and `[Penguin]`. The second is doubtful, since "Voyager" may
or may not be a subtitle. The list shows both divisions, with a star beside the fields that they
disagree on. You can [choose one](#deciding-the-doubtful-cards), and later runs will use it.

## What's proved, and what's only tested
The compiler proves these things, for every card that the program finishes reading:

- Every word lands in exactly one field or in a visible remainder, whole and in order.
- Words in square brackets stay in brackets, and no other words get any.
- Unless you've decided the card, its record is an allowed division with the best score. If another
  scores as well, the card is listed with both.
- If you've decided the card, it gets your fields, and they can't change its words. For a card with
  control characters, the words are checked on every run instead, and the rest is only tested.

It also proves that the list is saved only after checks have found that its file is none of the
inputs, and has no cards or reviewer's work in it. The checks of what a file holds are only tested.

**Nothing proves that a card is read correctly.** Finding the marks and giving them points are only
tested, and so are splitting a file into cards, reading your decisions and printing the results. Of
200 test cards that weren't used to tune the program, 14 are misread, and 2 of those aren't listed.
See the [known misreadings](#cards-that-are-misread-and-not-listed), and
[exactly what's proved and tested](#the-proofs-and-tests-in-detail).

## Options and files
Name any number of files, or none to read standard input.

| Option | What it does |
|-|-|
| `--review FILE` | Saves the doubtful list there, so that only the records are printed |
| `--decisions FILE` | Takes the divisions that were chosen in that edited list. It can be given several times |
| `--json` | Writes a JSON object on each line, whose `type` is `record` or `review` |
| `--divisions N` | Shows up to N divisions of a doubtful card, and says if there are more. It's 16 by default, and at least 2 |

This saves the records and the list as JSON, in two files:

    tmp/cardreader --json --review tmp/doubtful.jsonl examples/cards.txt > tmp/records.jsonl

The command exits with 0 even if some cards are doubtful, with 2 for a wrong option, a file that can't be
read, or a decision or an output that's refused, and with 3 if output couldn't be written.
100,000 cards take five to seven seconds.

`--review` replaces a regular file only if it's empty or an earlier list, in either form. That's a
file whose first line is `Doubtful cards: N of M`, or is a JSON object whose `type` is `review`. Any
other is refused and left as it was. So is a list that has a `chosen` line, and a text list that
`--decisions` would refuse, as for a slip like `* chosen`. So is an input, whatever it holds. A
decisions file is an input too, and a run whose standard output goes to any input is refused.

## Deciding the doubtful cards
**Run** it, and save the list in its text form:

    tmp/cardreader --review tmp/list1.txt examples/cards.txt > tmp/records.txt

**Decide** by editing tmp/list1.txt. To pick a division, replace its line `division K, score S` with
`chosen`, in any letter case. An entry without `chosen` decides nothing.

    examples/cards.txt:4
      card: Star trek: Voyager/by Paul Ruditis.--New York:Pocket Books,2003.
      doubt: the best divisions score equally
      division 1, score 24
      * title: Star trek: Voyager
        contributor: by Paul Ruditis
        place: New York
        publisher: Pocket Books
        date: 2003
      chosen
      * title: Star trek
      * subtitle: Voyager
        contributor: by Paul Ruditis
        place: New York
        publisher: Pocket Books
        date: 2003

**Run again** with that file, and a new name for the list of what's still doubtful:

    tmp/cardreader --decisions tmp/list1.txt --review tmp/list2.txt examples/cards.txt

The card gets exactly the chosen fields, and is off the list. In JSON, its record has
`"decided":true` after `"doubtful":false`.

    examples/cards.txt:4 (decided)
      title: Star trek
      subtitle: Voyager
      contributor: by Paul Ruditis
      place: New York
      publisher: Pocket Books
      date: 2003

Keep tmp/list1.txt, and name it in every later run, along with tmp/list2.txt once that's edited too.
A decision applies to every card with that text, as the list would show it, whatever its file or
line, and to [other typings of it](#other-typings-of-a-card). One that no card is like is reported
on standard error, and the run goes on.

The decision is the `label: text` lines below `chosen`, up to the next division, `chosen`,
`More divisions` line or blank line. You can retype them, with the labels in any order, and add or
drop dashes and `: / ; = , .` between the words. Other marks, such as parentheses, quotes and `?`,
count as part of a word and have to stay. Indentation, stars and extra spaces don't matter. A card
needn't have been listed:

    card: Client/Server Computing.--New York:Wiley,1995.
    chosen
    title: Client/Server Computing
    place: New York
    publisher: Wiley
    date: 1995

Every decision is checked, even if no card matches it. The run is refused, with the file and the
line, and writes nothing if:
- The fields don't have the card's words, whole and in order, each inside as many pairs of square
  brackets as on the card. So `[London : Dent]` divides as `[London]` and `[Dent]`.
- `chosen` has no fields, or no `card:` above it in its entry.
- A label is unknown, a field is empty, or a line is of no kind that belongs in a list.
- Two decisions for exactly the same text differ.

A full-width mark stays part of its word, so a decision can't divide a card there. "Emma：a novel"
can be a title, but can't become the title "Emma" and the subtitle "a novel".

### Other typings of a card
A decision also applies to every card that's like its `card:` line, listed or not. Two texts are
alike if they're the same once spaces are ignored and each run of hyphens or dashes, of any kind,
counts as one dash. These are alike:

    Star trek: Voyager/by Paul Ruditis.--New York:Pocket Books,2003.
    Star trek : Voyager / by Paul Ruditis. — New York : Pocket Books, 2003.

Any other difference counts, such as letter case, another mark or a missing dash. Such a card gets
the chosen fields, spaced as you have them. It's marked as decided, and is off the list.

- A decision for a card's exact text comes first.
- Decisions for texts that are only alike may differ, and aren't refused.
- If a card has none of its own and is like several, they have to agree: the same labels in the same
  order, with alike texts. It then takes the first, by the order of the `--decisions` files and then
  by line. If any disagree, it's read as if there were no decisions.
- **A decision never changes a card's words.** A card that has "NewYork" or "480p." doesn't take one
  that has "New York" or "480 p.", or the other way round. It takes the first that has its own
  words, and with none it's read as if there were no decisions. The same goes for a dash other than
  `-`, U+2010 to U+2015 and the minus sign, such as `－` or `⸺`, which is read as part of a word.
- A decision isn't reported if a card is like it, even one that ends up with another or with none.

## How it decides
The labels, in their conventional order, are title, parallel title, subtitle, contributor, edition,
edition contributor, place, publisher, date, physical, series, note and isbn. Words that fit none
are labeled remainder.

Each mark can be kept among the words or can start a field that the order allows. Its points come
from how it was spaced, and from clues after it, such as a year, a name, "2nd ed." or a known place.
The words that it knows are mostly English. To add a language, add to the lists in
src/vocabulary.stet, which has them all. NOTES.md has the finer rules that aren't given here.

A period that ends an area or the card stays after a month's abbreviation only if the word before
that abbreviation is a number or another month. So "12 Oct." and "Jan.-Dec." keep it, and "El viejo
y el mar" and "Li Jun" don't. Inside a field, as in "Sept. 1950", it always stays.

A date takes in what leads to its year, as in "cop. 1984", "impr. 1984", "D.L. 1975", "[pref. 1906]",
"Sept. 5, 1906", "5 Sept. 1906", "September, 1906" and "1096 [i.e. 1906]". No list of such words is
complete. So if the publisher has a comma in it, and no comma parts it from the date, the card has
the doubt `odd_date`, as for "Minuit, dép. lég. 1984".

Where physical details go on to a size with no dash between, they're one field up to it, as in
"300 p. : ill. (1 col.) ; 24 cm." and "300 p. including index ; 24 cm." A count of pages in
parentheses, as in "2 v. (1444 p.)", is never a series. "300 p. (Everyman's library ; no. 525)" has
one.

A mark with no spaces stays inside a number or a short code, as in "3:10 to Yuma", "John 3:16" and
"TCP/IP illustrated". But a colon still starts a subtitle before "A", "An", "The" or "I" and another
word, as in "JFK:A life", and after a year, as in "Europe since 1945:50 years of change".

A dash with a space on each side ends a note, as a period and a dash do, unless it's in quotes or
parentheses. The exception is a note that starts with "Contents", whose parts are typed with dashes.
It stays whole up to a period and a dash, or an ISBN.

An undecided card is doubtful for any of these reasons, given here by their names in JSON:

| Doubt | Meaning |
|-|-|
| `tie` | The best divisions score equally |
| `close_call` | Another division is within 2 points of the best |
| `remainder` | Some words fit no field |
| `kept_separator` | A mark that looks like a separator was left in a field, like the dash of "Austen; --2nd ed." |
| `unused_slash` | The title has a slash, and no contributor was found |
| `stray_bracket` | A square bracket has no partner |
| `no_publisher`, `no_date` | That field wasn't found |
| `odd_date` | The date has other words in it, or may be cut short, as when its start is left in the publisher |
| `second_card` | There are two sets of publication details, as when a blank line is missing |
| `wide_mark` | The card has full-width punctuation, which isn't read as marks |

The full-width `：` `／` `；` `＝` `［` `］` count as part of the words. They divide nothing, and a guess
in those brackets can be cut in two, so a card with any of them is doubtful until it's decided.

## How often it's right
The scripts in test/ count the cards that are misread, and those that are listed as doubtful:

| Cards | Used to set the weights | Listed | Misread | Misread and not listed |
|-|-|-:|-:|-:|
| 200, of 50 real books | No | 21 | 14 | 2 |
| 160, of 40 other books | Yes | 20 | 16 | 0 |
| 20,000 made-up ones | Yes | 3,753 | 754 | 0 |

Only the first row says anything about new cards, and it's a small sample. The books were described
from memory, mostly in English, and each is typed in four regular ways. No library's own cards have
been tried, so expect those to do worse.

### Cards that are misread and not listed
These mistakes are known, and the card isn't put on the doubtful list for any of them:

- `Destino, S.A., 1975` and `John Smith, Jun., 1850` lose the publisher's end to the date. A date can
  also take in what follows it, such as `300 S.`, an ISBN's bare number or a price.
- `2nd ed., London` is read as a place. `Washington, D.C.--a history: the early years, 1800-1850.`
  gets false publication details.
- `BS 1629:1989` is divided, and `JFK:50 years on` isn't.
- On a card with no spaced colon, `Client/Server Computing` is read as a title and an author.
- With no size after it, `300 p. : ill. (1 col.)` gets the series `(1 col.)`.
- A spaced dash cuts `Partial contents: A -- B`, `Thesis (Ph.D.) -- University of London` and
  `p. 290 - 300` into two notes.
- The closing period stays after an ISBN's X, `C++` and `Critical mass`. It goes from `24cm.`,
  `9 in.` and `. . .`
- Two cards with no blank line can pass for one, if the first's publisher is `Reprint Society` or the
  second has `Ware, Wordsworth, 1906`.

## The proofs and tests in detail
The proofs start from a card's text, once its lines are joined, and cover every card on which the
program doesn't panic or run out of memory. They say nothing about whether a reading is correct.
They stop at the fields and the doubts: that the printed records and list show those is only tested.

A word is a run of anything but spaces, ordinary dashes, square brackets and `: / ; = , .` So
parentheses, quotes, `?` and `&` count as part of a word.

**These are proved** of every division that's kept for an undecided card, including its record:
- Each word is in exactly one field or remainder, whole and in order.
- Each word is inside as many pairs of square brackets in its field as it was on the card, even if
  the card has stray brackets too. If it has no strays, each field closes as many as it opens.
- If the card has any words, the first field is the title. The rest are in the conventional order,
  with at most one edition, date, physical description and series. Some can take turns: titles of
  any kind with contributors, places with publishers, and notes with ISBNs. A subtitle only follows
  a title, a parallel title or another subtitle.
- The division's score is the sum of the points for its own cuts and labels, and for its last field.
- No two divisions of a card have the same labels and texts.

**These are proved** against every allowed way to divide the card at the marks that were found:
- None scores more than the record.
- If two share the best score, the card has the doubt `tie`, and its first two divisions both have
  that score.
- Each one within 2 points of the best is kept, unless `--divisions` is used up by others that are
  as good. In that case the card is marked as having more.

Those take the marks, the points and which cuts are allowed as given. A separator that isn't found,
or a bad weight, would leave them true.

**These are proved** of decisions, once they've been read from their files:
- A decision passes its check exactly if it has fields, and they have the words of its `card:` line,
  whole and in order, each inside as many pairs of square brackets.
- A second decision for exactly the same text is refused if it differs from the first, and only then.
- A card with a decision for its exact text takes that one, and no later decision changes that.
- Any other card takes a decision exactly if all those that it's like agree, and one of them has its
  words and guesses. It takes the first of those. So a later decision that disagrees leaves such a
  card undecided again.
- No card takes a decision that it isn't like, and alike texts differ only in spaces and dashes.
- A decided card gets exactly the chosen fields, and they have its own words and guesses. If it has
  control characters, its words and guesses are instead checked on every run, and its labels and
  punctuation are only tested.
- A decided card gets one record, and is never on the list. Any other card's record and entry are
  made without the decisions.

**These are proved** of an undecided card:
- It has a doubt if it has a second division, or a remainder in its record.
- It has the doubt `wide_mark` exactly if it has one of `：` `／` `；` `＝` `［` `］`.
- It gets one record, and one entry in the list exactly if it has a doubt.

**These are proved** of your files:
- The list is saved only once the system has said that its file is none of the inputs, including the
  decisions files, and isn't where the records go. (That it's the file that `--review` names is
  checked at run time, by the limits in package.stet.)
- The list is saved only if its file passed the latest checks of what it holds. Either it's missing,
  empty or no regular file, or it's a list that has no `chosen` line and, in the text form, that
  `--decisions` would accept. The checks themselves, and that they're made again once the cards have
  been read, are only tested.
- If standard output is found to be a file, records are printed only once the system has said that
  it's none of the inputs, including the decisions files.

Those don't cover a file that's changed or swapped after it's checked, or one that standard error
goes to. Nor can the program see through a pipe. So `cat a | cardreader >> a` adds records to the
cards, and `cardreader a --review b | cat > b` can lose the records.

**These are only tested:**
- The marks, the clues, the weights and the other doubts are checked by examples, and by the counts
  under "How often it's right".
- A stray bracket, the dashes of an unfinished year, and the punctuation inside a field stay as they
  were typed.
- A month's abbreviation keeps its period by the rule above. `;--` and `:--` divide as a spaced dash
  does, or else get the card listed.
- A card is listed if its date runs on, or if it's two cards with no blank line between them, apart
  from the known misreadings.
- Generated cards check where a date starts, where physical details and notes end, and when a colon
  with no spaces divides.
- On generated edits, `--review` replaces a text list exactly if `--decisions` accepts it and finds
  no decision.
- A card is listed if a whole dash starts the field after a colon or a semicolon.
- The decisions files are read in order, and a card's control characters are spelled out to match
  them. Divisions of generated cards are chosen in their lists, to see that they become the records.
- The right decisions are reported as matching no card, and refusals and warnings have the right
  words. Generated typings and decisions go through the command, and are compared with a plain model.
- A file is split into cards as a plain model splits it, and every card reaches the output.
- Generated cards go through the command, and its records, list and JSON are read back, to see that
  every word, guess, doubt, division and star is there.
- The program can tell whether standard output is a file.
- `--review` saves the whole list or none of it, under simulated crashes and disk failures.
- The program doesn't panic on generated and damaged input, or on some enormous cards.

## Finding your way in the code
The code and most tests are in src/, and the scripts in test/ try the built command. To check a
change, run `stet prove --thorough` and then `stet test --thorough --scripts`.

| Job | Files in src/ |
|-|-|
| Running the command, and splitting files into cards | main.stet, batch.stet, paragraphs.stet |
| Deciding whether `--review` may replace a file | replacing.stet |
| Listing the words that the program knows | vocabulary.stet |
| Finding a card's words, marks and brackets | words.stet, cards.stet, nesting.stet |
| Recognizing what's beside a mark | clues.stet, phrases.stet, dates.stet, codes.stet, sizes.stet, contents_notes.stet |
| Ordering the fields, and giving points | order.stet, scoring.stet, note_rules.stet |
| Finding the best divisions, and the doubts | search.stet, fields.stet, reading.stet, imprints.stet |
| Reading and applying decisions | edited_list.stet, decisions.stet, wording.stet, likeness.stet |
| Printing | report.stet, json_report.stet |

The claims about a card are at the top of `read`, in src/reading.stet. The terms that they use are
in src/meaning.stet, guesses.stet, totals.stet, order.stet and fields.stet. Those about decisions are
in src/decisions.stet, wording.stet and batch.stet, and those about files are in src/main.stet and
replacing.stet.

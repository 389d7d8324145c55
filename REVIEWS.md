# Reviews

## 2027-01-08, of commit 1b74d4c

### What was tried
All of this was on the built program.
- About 240 cards typed by hand, with and without their spaces.
- 6,000 random cards with odd characters. A listed division of each doubtful one was chosen, and
  became its record. Another 3,200 retyped cards matched a separate model of the rules for alike
  cards.
- Links, pipes and devices as inputs and outputs, the same file twice, the output fed back in, a
  decisions file cut at every byte, and a list that gained a `chosen` line during a run.
- 100,000 cards with 50,000 decisions, 30,000 alike decisions, 20,000 cards with no blank lines, and
  cards with very long runs of one mark. None took over 4 seconds.

There was no panic, and no fault in how decisions are applied.

### Bugs, worst first
Each of these cards gets a wrong record, and **isn't listed as doubtful.**

**1. Ordinary physical details are cut in two, and the second half is called a series.**

    War and peace / Leo Tolstoy. -- London : Dent, 1950. -- 2 v. (1444 p.) : ill. ; 24 cm.

- Right: `physical: 2 v. (1444 p.) : ill. ; 24 cm.`, and no series. This is the standard way to
  describe a work in several volumes, with every space in place. NOTES.md says that physical details
  are one field, with their own marks.
- Got: `physical: 2 v.` and `series: (1444 p.) : ill. ; 24 cm.`
- The same happens to `1 v. ([32] p.) : ill. ; 24 cm.` and `300 p. : ill. (1 col.) ; 24 cm.` And
  `300 p. including index ; 24 cm.` gets `note: including index ; 24 cm.`

**2. A date takes in a page count, an ISBN or a price.**

    Gedichte / Hans Schmidt. -- Berlin : Springer, 1987, 300 S.
    Poems / by John Smith. -- London : Dent, 1950, 0-460-00024-1.
    Poems / by John Smith. -- London : Dent, 1950, $5.
    Poems / by John Smith. -- London : Dent, 1950 (2 s. 6 d.)

- Right: each is listed, with `odd_date`. NOTES.md says that a card is doubtful if its date runs on
  into other words, and one that ends in `1987, 300 p.` is.
- Got: the dates `1987, 300 S.`, `1950, 0-460-00024-1`, `1950, $5` and `1950 (2 s. 6 d.)`, with no
  doubt.

**3. A spaced ellipsis loses its last period.**

    And then . . . -- London : Dent, 1906.

- Right: `title: And then . . .` NOTES.md says that a period stays if it ends an ellipsis, and
  `And then ...` does keep it.
- Got: `title: And then . .` The same happens in `Emma / by Jane Austen . . . -- London : Dent, 1906.`

**4. An abbreviation loses its period if the typist dropped the space before it.**

    Emma / Jane Austen. -- London : Dent, 1906. -- 480p. ; 24cm.

- Right: `physical: 480p. ; 24cm.` NOTES.md says that a period stays after a known abbreviation, as
  it does in `480 p. ; 24 cm.`
- Got: `physical: 480p. ; 24cm`. A card that ends in `480p.` gets `480p`.

### For the owner to decide
These follow README.md or NOTES.md, or come from a misuse, but each was seen and could hurt a user.

1. **Some alike cards don't take their decision, and nothing says so.** TICKET.md says that they
   should, and it's the open question in NOTES.md. It goes further than the examples there, since
   `?`, `&`, quotes and parentheses count as part of a word. A decision for
   `Qu'est-ce que la littérature ? : essai / …` misses the card with `littérature?`, and one with
   `Simon & Schuster` or `480 p.` misses `Simon&Schuster` or `480p.` Those cards kept records that
   disagree with the decision, weren't listed, and didn't get the decision reported as unmatched.
2. **A second decision can silently undo the first for an alike card.** Decide
   `Emma: a novel/Jane Austen.--London:Dent,1906.` with the title `Emma: a novel`, and the fully
   spaced card takes it. Then decide the typing with `Emma:a novel` in the same way, but with
   `date: 1906.` for `date: 1906`. The spaced card goes back to a title and a subtitle, unlisted.
   The ticket asks for that, but a warning would show the reviewer the stray period.
3. **A slip in `chosen` can cost the reviewer's work.** If the edited lines say `* chosen` or
   `chosen, score 24`, running the same `--review` command again replaces the list, and exits with 0.
4. **A reviewer can't drop parentheses, or divide at one that has no space or mark before it.**
   `series: Everyman's library` is refused for `(Everyman's library)`, and so is dividing
   `1906(Everyman)` into a date and a series. README.md had promised "any punctuation".
5. **An open date can be closed by another card's decision.** One for `Dent, 1987 -- 3 v.` gives
   `date: 1987` to the card with `Dent, 1987- -- 3 v.`
6. **Pipes and standard error get around the checks on files.** `cat a | cardreader >> a` adds
   records to the cards, and `cardreader a --decisions d 2>> a` adds any warnings.
   `cardreader a --review o | cat > o` loses the records, and exits with 0.
7. **Two cards with no blank line can become one unlisted record,** if the second has a comma after
   its place: `Poems / by John Smith. -- London : Dent, 1950. -- 30 p.` and then
   `Emma. -- Ware, Wordsworth, 1906.` gives `physical: 30 p. Emma` and a note.

The misreading of `Client/Server Computing` and of an author's heading is as README.md and NOTES.md
say. The owner has already accepted a few unlisted misreadings, and has put off headings.

## 2027-01-08, second review, of commit a409368

The code is the same as in the review above, so its bugs are still open, and aren't repeated here.

### What was tried
All of this was on the built program.
- About 300 cards typed by hand, mostly for their publication details, notes and ISBNs: dates with a
  day or a prefix, open and guessed dates, company names, older comma styles and unpaired quotes.
- 4,480 pairs of cards with no blank line between them.
- Closed and full outputs, folders and odd names as files, UTF-16, and DOS and Unicode line ends.
- Cards with 50,000 ties, notes, brackets or combining accents, which took under a second each, and
  100,000 cards that are all doubtful, which took up to 11 seconds and 1 GB.

There was no panic, no lost word and no damaged file.

### Bugs, worst first
Each of these cards gets a wrong record, and **isn't listed as doubtful.**

**1. The start of a date is put in the publisher.**

    L'amant / Marguerite Duras. -- Paris : Minuit, cop. 1984.
    Emma / Jane Austen. -- London : Dent, Sept. 5, 1906.
    Emma / Jane Austen. -- London : Dent, 1096 [i.e. 1906]
    Emma / Jane Austen. -- London : Dent, [pref. 1906]

- Right: the publishers `Minuit` and `Dent`, with all that follows the comma as the date, or else a
  doubt. Every mark is where the convention puts it, and `cop.` is ISBD's own form for a copyright
  date. `Dent, September 1906` and `Dent, [ca. 1986]` are read correctly.
- Got: the publishers `Minuit, cop`, `Dent, Sept. 5`, `Dent, 1096 [i.e.]` and `Dent, [pref]`, with
  the dates `1984`, `1906`, `[1906]` and `[1906]`.
- The same happens to `impr. 1984`, `D.L. 1975`, `5 Sept. 1906` and `September, 1906`.

**2. A spaced dash after a note divides nothing, unless there's a period straight before it.**

    Emma / Jane Austen. -- London : Dent, 1906. -- 300 p. -- "A Borzoi book." -- Gift of the author.
    Emma / Jane Austen. -- London : Dent, 1906. -- Includes index -- 300 p. ; 24 cm.

- Right: two notes for the first. NOTES.md says that unrecognized text after a note and a dash is a
  note, and lets only a dash "without a space on each side" stay in its field. The second should be
  listed with a remainder, as it is with `Includes index. --`.
- Got: `note: "A Borzoi book." -- Gift of the author` and `note: Includes index -- 300 p. ; 24 cm.`
- The same happens after `Translation of: Que faire?` See also the first question below.

**3. A subtitle is missed after a short word in capitals, if the spaces were dropped.**

    JFK:A life/Michael Lyons.--London:Dent,1989.
    World War II:A short history/Michael Lyons.--London:Dent,1989.

- Right: `title: JFK` and `subtitle: A life`, or else a doubt. This is the spec's main case, and both
  `JFK:a life` and `Kennedy:A life` are divided.
- Got: `title: JFK:A life` and `title: World War II:A short history`.
- The same happens to `Henry V:A play`, `Apollo 13:A memoir` and
  `Europe since 1945:50 years of change`.

**4. The "S.A." of a company's name is read as a date.**

    Nada / Carmen Laforet. -- Barcelona : Destino, S.A., 1975.
    Nada / Carmen Laforet. -- Barcelona : Destino, S.A.

- Right: `publisher: Destino, S.A.`, as for `Walker, Inc., 2000`, or else a doubt. The first has
  `date: 1975`, and the second has no date, so it should be listed.
- Got: `publisher: Destino`, with the dates `S.A., 1975` and `S.A.`

**5. An edition with a comma after it becomes part of the place.**

    Emma / Jane Austen. -- 2nd ed., London : Dent, 1906.

- Right: `edition: 2nd ed.` and `place: London`, or else a doubt. Both are known clues, and the card
  is divided correctly without the comma.
- Got: `place: 2nd ed., London`, and no edition.

**6. Two cards with no blank line aren't listed if a publisher's name starts as a note might.**

    Poems / by John Smith. -- London : Reprint Society, 1950. -- 30 p.
    Emma. -- Ware : Wordsworth, 1992.

- Right: listed, with `second_card`. NOTES.md promises that when both have details like
  "London : Dent, 1906", and neither set is in a note here.
- Got: one record, with `physical: 30 p. Emma` and `note: Ware : Wordsworth, 1992`.
- The same happens if the first card has `Paris : Minuit, cop. 1984`.

**7. An ISBN that ends in X keeps the card's closing period, and so does "C++".**

    Emma / Jane Austen. -- London : Dent, 1906. -- 300 p. -- ISBN 0-8044-2957-X.
    Programming in C++. -- London : Dent, 1996.

- Right: `isbn: ISBN 0-8044-2957-X` and `title: Programming in C++`. NOTES.md keeps that period only
  after an initial, a known abbreviation or an ellipsis. One ten-digit ISBN in eleven ends in X.
- Got: `isbn: ISBN 0-8044-2957-X.` and `title: Programming in C++.`
- The same happens to `Learning C#.` and `(Studies ; series B).`

### For the owner to decide
1. **Should a contents note stay whole?** Its parts are usually typed with spaced dashes, so mending
   bug 2 as NOTES.md has it would make each part a note. Today it's cut only at certain words, with
   no doubt: `Contents: Preface -- Emma -- Bibliography -- Index.` gives three notes, of which the
   first is `Contents: Preface -- Emma`.
2. **Ordinary words that are spelled like abbreviations keep the area's period,** as in
   `title: Critical mass.` and `title: Just say no.` That follows NOTES.md, but it's the fault that
   was mended for months in "El viejo y el mar".
3. **A card with no publication details can get false ones, and isn't listed.**
   `Washington, D.C.--a history: the early years, 1800-1850.` gives `place: a history`,
   `publisher: the early years` and `date: 1800-1850`.

# Reviews

## 2027-01-08, of commit 1b74d4c

### What was tried
All of this was on the built program.
- About 240 cards typed by hand, with and without their spaces.
- 6,000 random cards with odd characters. A listed division of each doubtful one was chosen, and
  became its record. Another 3,200 retyped cards matched a separate model of the rules for alike
  cards.
- Links, pipes and devices as inputs and outputs, the same file twice, the output fed back in, a
  decisions file cut at every byte, and a list that gained a `chosen` line during a run.
- 100,000 cards with 50,000 decisions, 30,000 alike decisions, 20,000 cards with no blank lines, and
  cards with very long runs of one mark. None took over 4 seconds.

There was no panic, and no fault in how decisions are applied.

### Bugs, worst first
Each of these cards gets a wrong record, and **isn't listed as doubtful.**

**1. Ordinary physical details are cut in two, and the second half is called a series.**

    War and peace / Leo Tolstoy. -- London : Dent, 1950. -- 2 v. (1444 p.) : ill. ; 24 cm.

- Right: `physical: 2 v. (1444 p.) : ill. ; 24 cm.`, and no series. This is the standard way to
  describe a work in several volumes, with every space in place. NOTES.md says that physical details
  are one field, with their own marks.
- Got: `physical: 2 v.` and `series: (1444 p.) : ill. ; 24 cm.`
- The same happens to `1 v. ([32] p.) : ill. ; 24 cm.` and `300 p. : ill. (1 col.) ; 24 cm.` And
  `300 p. including index ; 24 cm.` gets `note: including index ; 24 cm.`

**2. A date takes in a page count, an ISBN or a price.**

    Gedichte / Hans Schmidt. -- Berlin : Springer, 1987, 300 S.
    Poems / by John Smith. -- London : Dent, 1950, 0-460-00024-1.
    Poems / by John Smith. -- London : Dent, 1950, $5.
    Poems / by John Smith. -- London : Dent, 1950 (2 s. 6 d.)

- Right: each is listed, with `odd_date`. NOTES.md says that a card is doubtful if its date runs on
  into other words, and one that ends in `1987, 300 p.` is.
- Got: the dates `1987, 300 S.`, `1950, 0-460-00024-1`, `1950, $5` and `1950 (2 s. 6 d.)`, with no
  doubt.

**3. A spaced ellipsis loses its last period.**

    And then . . . -- London : Dent, 1906.

- Right: `title: And then . . .` NOTES.md says that a period stays if it ends an ellipsis, and
  `And then ...` does keep it.
- Got: `title: And then . .` The same happens in `Emma / by Jane Austen . . . -- London : Dent, 1906.`

**4. An abbreviation loses its period if the typist dropped the space before it.**

    Emma / Jane Austen. -- London : Dent, 1906. -- 480p. ; 24cm.

- Right: `physical: 480p. ; 24cm.` NOTES.md says that a period stays after a known abbreviation, as
  it does in `480 p. ; 24 cm.`
- Got: `physical: 480p. ; 24cm`. A card that ends in `480p.` gets `480p`.

### For the owner to decide
These follow README.md or NOTES.md, or come from a misuse, but each was seen and could hurt a user.

1. **Some alike cards don't take their decision, and nothing says so.** TICKET.md says that they
   should, and it's the open question in NOTES.md. It goes further than the examples there, since
   `?`, `&`, quotes and parentheses count as part of a word. A decision for
   `Qu'est-ce que la littérature ? : essai / …` misses the card with `littérature?`, and one with
   `Simon & Schuster` or `480 p.` misses `Simon&Schuster` or `480p.` Those cards kept records that
   disagree with the decision, weren't listed, and didn't get the decision reported as unmatched.
2. **A second decision can silently undo the first for an alike card.** Decide
   `Emma: a novel/Jane Austen.--London:Dent,1906.` with the title `Emma: a novel`, and the fully
   spaced card takes it. Then decide the typing with `Emma:a novel` in the same way, but with
   `date: 1906.` for `date: 1906`. The spaced card goes back to a title and a subtitle, unlisted.
   The ticket asks for that, but a warning would show the reviewer the stray period.
3. **A slip in `chosen` can cost the reviewer's work.** If the edited lines say `* chosen` or
   `chosen, score 24`, running the same `--review` command again replaces the list, and exits with 0.
4. **A reviewer can't drop parentheses, or divide at one that has no space or mark before it.**
   `series: Everyman's library` is refused for `(Everyman's library)`, and so is dividing
   `1906(Everyman)` into a date and a series. README.md had promised "any punctuation".
5. **An open date can be closed by another card's decision.** One for `Dent, 1987 -- 3 v.` gives
   `date: 1987` to the card with `Dent, 1987- -- 3 v.`
6. **Pipes and standard error get around the checks on files.** `cat a | cardreader >> a` adds
   records to the cards, and `cardreader a --decisions d 2>> a` adds any warnings.
   `cardreader a --review o | cat > o` loses the records, and exits with 0.
7. **Two cards with no blank line can become one unlisted record,** if the second has a comma after
   its place: `Poems / by John Smith. -- London : Dent, 1950. -- 30 p.` and then
   `Emma. -- Ware, Wordsworth, 1906.` gives `physical: 30 p. Emma` and a note.

The misreading of `Client/Server Computing` and of an author's heading is as README.md and NOTES.md
say. The owner has already accepted a few unlisted misreadings, and has put off headings.

# Notes

## Rules that must always hold
1. Every word of my card is in exactly one field or in the remainder, whole and in the order that I typed it. No decision can lose, add, change or reorder a word.
2. A word that the cataloger put in square brackets is still in square brackets, and no other word is, whether or not my card was decided.
3. Every card gets one record. Unless my card was decided, that's a division with the best score, and its fields are in the conventional order.
4. My undecided card is on the doubtful list if it has a remainder, if it has full-width separators or brackets, or if another division scores as well. In a tie, I'm shown both.
5. A decision is never lost or overruled: a card with exactly its text gets exactly those fields. It changes no record or entry in the list, except for that card and cards like it.
6. The files that the libraries sent, and the decisions files, are never changed. `--review` never replaces a file of cards, a list that has a decision, or a text list that `--decisions` would refuse, whether or not the run reads that file.
7. Of the 200 held-out cards, at most 14 are misread, and at most 2 of those aren't listed.

## Other rules

### Cards and their marks
- A card's lines are joined with a space, and any run of white space becomes one space. A word that was hyphenated across lines isn't rejoined. A card with no words at all is one remainder.
- Areas that the spec doesn't name follow ISBD. An author's heading above the description is read as part of the title.
- A separator is in no field. Nor is the period that ends an area or the card, unless it's the last of three with no spaces, or the word before it is a single letter or is spelled like a known abbreviation. Symbols at the ends of that word are ignored, but digits aren't.
- In README.md's rule for a month's abbreviation, any word that starts with a digit is a number. The rule also covers a period that's all there is between a publisher and the date, as in "Ediciones del Mar. 1975".
- Two words have at most one separator between them. A period with a dash comes first, then a mark with a space on each side, so the dash of "If elected-- : a history" stays in the title. If a second one stands by itself, it stays in a field, and the card is doubtful.
- A whole dash straight after a colon or a semicolon, as in "Austen;--London" and "index;--Gift", counts as having a space on each side, and the colon or semicolon stays in the field before. If it divides nothing, the card is doubtful, even where it's in a note or in parentheses. A single hyphen or en dash isn't a whole dash.
- Where a colon or a semicolon divides and a whole dash starts the next field, as in "Git: --force explained", the dash stays in that field, and the card is doubtful. That goes inside a guess too, but not if a bracket was typed before the dash, as in "Austen ; [----]".
- Marks inside parentheses or double quotation marks, including „…“, «…» and »…«, count strongly as part of the words.
- Before a colon with no spaces, a year is any number from 1400 to 2199, or the end of a range like "1939-45". So "ISO 9001:2000" isn't divided.
- Contributors are divided at semicolons only, so "A, B and C" is one field. A semicolon there nearly always divides, however it's spaced. Physical details and a series keep their own colons and semicolons.

### Guesses
- A guess that covers several fields, as in `[London : Penguin], 1987`, gets brackets in each. Outside a decision, this is the only case in which a field has a character that wasn't typed there.
- A bracket with no partner stays where it was typed, and marks no words as guessed. A guess inside another guess is never divided.

### Dates
- A date that runs on, as in "1908. Lacks a map" or "1908, 300 p.", stays one field. The card is doubtful if that field has a word that no date has. Any number passes for part of a date, and so does any letter of "n.d.", "s.a." or "i.e."
- A month between the publisher's comma and the year is always the date's. The "D.L." of "Smith, D.L., 1975" stays in the publisher, since a comma follows it. Of several publishers, only a comma in the one just before the date gives `odd_date`.
- An unfinished year keeps its dashes, as in "19--" and "1987-". If they can't be told from the dash of the next area, as in "1987- 3 v.", the card is doubtful. "1987--3 v." is simply 1987.

### Physical details and notes
- A size is a number with "cm", "mm" or "in.", straight after a mark or a closing parenthesis, and not in parentheses or quotes itself. A series or a note can start straight after one, even if another size follows. A count of pages is any parenthesis that starts with numbers and a word for pages, leaves or volumes.
- After the physical details, a series or a note, unrecognized text that follows a dash is a note. Before them, it's a remainder. But a dash with no period, and without a space on each side, may stay in its field. The card is then doubtful, unless that field is a title or a note.
- A single hyphen with a space on each side ends a note, as a spaced dash does. Single quotes shield a dash in a note, but no other mark.
- A contents note starts with that word in any letter case, but not in quotes, nor as a later sentence of another note. Before the date, it needs a dash before it. An abbreviation's period and a dash end it too, as in "Contents: Poems, 2nd ser. -- Plays".

### The doubtful list
- The record of a tied card is the first division in the list. At the first mark where tied divisions differ, it's the one that keeps the mark among the words, if either does.
- Divisions agree on a field, and it gets no star, only if they all have it at the same place on the card.
- Two cards with no blank line between them get one record. For `second_card`, publication details need a colon after the place and a comma before the year. They don't count after words that can start a note, such as "Originally published", unless a dash, a period or an author has come since.

### Files
- If `--review` names the file that standard output goes to, the list is printed after the records. `--review /dev/stderr 2>> log` is refused if the log has other text in it.
- A run with `>` one of its inputs is refused, but by then the shell has emptied that file.
- An earlier list's first line may have a byte order mark or end in CR LF. A file of only blank lines isn't empty. Edits that `--decisions` accepts and that decide nothing, such as fields retyped with no `chosen`, are replaced with the list. So is whatever was added to a JSON list, unless a line says `chosen`.
- A file that isn't UTF-8 is refused with its line, and nothing is written for any file.
- In text output, a control character is spelled out, as in `<U+001B>`. JSON has it exactly. In a decision the two forms are the same, and a decided record has whichever its own card has.

### Decisions
- In a decisions file, blank lines part the entries, and `chosen` goes with the nearest `card:` above it. A decision needs a blank line before the next entry, or that entry's first line is refused. Lists that were joined end to end need none.
- Labels are in lower case, and the space after a label's colon can be left out. An unknown label or an empty field is refused even in a division that wasn't chosen. So are the records, if they were saved along with the list.
- A decision's brackets are paired in each field by itself. A bracket with no partner is punctuation, so a reviewer can add or drop one, and a field can be all punctuation.
- Two decisions for the same text are equal if they have the same labels and texts, punctuation included.
- Between alike texts, spaces are ignored before dashes are counted, so "1987- -- 3 v." is like "1987 -- 3 v.", and takes its date as the reviewer typed it. A dash there is the minus sign or anything that Unicode classes as dash punctuation.
- Only one mistake in the decisions is reported in a run. Each `chosen` that no card is like gets its own line on standard error, before the records are written.

# Notes

## Open questions about the spec
- **Should "Partial contents: A -- B" stay whole too?** Today each part is a note, and the card isn't listed, since only a note that starts with "Contents" is excepted.

## Rules that must always hold
1. Every word of my card is in exactly one field or in the remainder, whole and in the order that I typed it.
2. Unless my card was decided, I get a division with the best score, and its fields are in the conventional order.
3. If another division scores as well, my undecided card is on the doubtful list, and I'm shown both.
4. A word that the cataloger put in square brackets is still in square brackets, and no other word is.
5. Every card gets one record, and an undecided card with a remainder is always on the doubtful list.
6. The files that the libraries sent are never changed. `--review` never replaces a file of cards, however those cards reach the command, and even if they don't.
7. An undecided card with full-width separators or brackets is always on the doubtful list.
8. Of the 200 held-out cards, at most 14 are misread, and at most 2 of those aren't listed.
9. A decision is never lost or overruled: a card with exactly its text gets exactly those fields, and its file is never replaced.
10. No decision can lose, add, change or reorder a word, or move one into or out of brackets.
11. A decision changes no record or entry in the list, except for its own card and cards like it.
12. `--review` never replaces a text list that has a decision, or that `--decisions` would refuse.

## Other rules
- Areas that the spec doesn't name follow ISBD. An author's heading above the description isn't recognized, and is read as part of the title.
- A guess that covers several fields, as in `[London : Penguin], 1987`, gets brackets in each: `[London]` and `[Penguin]`. Outside a decision, this is the only case in which a field has a character that wasn't typed there.
- If more divisions are tied or close than `--divisions` shows, the list says so.
- The record of a tied card is the first division in the list. At the first mark where tied divisions differ, it's the one that keeps the mark among the words, if either does.
- A card's lines are joined with a space, and any run of white space becomes one space. A word that was hyphenated across lines isn't rejoined.
- A separator is in no field. Nor is the period that ends an area or the card, unless it follows an initial or a known abbreviation, or ends an ellipsis. README.md has the rule for a month's abbreviation. In that rule, any word that starts with a digit is a number, and a period that's all there is between a publisher and the date counts too, as in "Ediciones del Mar. 1975".
- Two words have at most one separator between them. A period with a dash comes first, then a mark with a space on each side, so the dash of "If elected-- : a history" stays in the title. If a second one stands by itself, it stays in a field, and the card is doubtful.
- A whole dash straight after a colon or a semicolon, as in "Austen;--London", counts as having a space on each side, and the colon or semicolon stays in the field before. If it starts no area, the card is doubtful, even where it's in a note or in parentheses. A single hyphen or en dash isn't a whole dash.
- Where a colon or a semicolon divides and a whole dash starts the next field, as in "Austen; --2nd ed." and "Git: --force explained", the dash stays in that field, and the card is doubtful. That goes inside a guess too, but not if a bracket was typed before the dash, as in "Austen ; [----]".
- A bracket with no partner stays where it was typed, and marks no words as guessed. A guess inside another guess is never divided.
- Marks inside parentheses or double quotation marks, including „…“, «…» and »…«, count strongly as part of the words.
- Before a colon with no spaces, a year is any number from 1400 to 2199, or the end of a range like "1939-45". So "BS 1629:1989" is divided, and "ISO 9001:2000" isn't. Other short codes stay whole, as in "CSI:NY" and "JFK:50 years on".
- Contributors are divided at semicolons only, so "A, B and C" is one field. A semicolon there nearly always divides, however it's spaced. Physical details and a series are each one field, with their own marks.
- A size is a number with "cm", "mm" or "in.", straight after a mark or a closing parenthesis, and not in parentheses or quotes itself. A series or a note can start straight after one, even if another size follows. A count of pages is any parenthesis that starts with numbers and a word for pages, leaves or volumes.
- A date that runs on into other words, as in "1908. Lacks a map" or "1908, 300 p.", stays one field, and the card is doubtful.
- A month between the publisher's comma and the year is always the date's, even in "John Smith, Jun., 1850". Initials with a comma after them stay in the publisher, as in "Smith, D.L., 1975". Of several publishers, only a comma in the one just before the date gives `odd_date`.
- An unfinished year keeps its dashes, as in "19--" and "1987-". If they can't be told from the dash of the next area, as in "1987- 3 v.", the card is doubtful. "1987--3 v." is simply 1987.
- Divisions agree on a field, and it gets no star, only if they all have it at the same place on the card.
- After the physical details, a series or a note, unrecognized text that follows a dash is a note. Before them, it's a remainder. But a dash with no period, and without a space on each side, may stay in its field. The card is then doubtful, unless that field is a title or a note and the dash doesn't touch a colon or a semicolon before it.
- A single hyphen with a space on each side ends a note too, even in "1914 - 1918". So does the dash of "index;--Gift", which counts as spaced. A dash in a pair of single quotes doesn't, though they shield no other mark.
- A contents note starts with that word in any letter case, but not in quotes, nor as a later sentence of another note. Before the date, it needs a dash before it. An abbreviation's period before a dash ends it like any other, as in "Contents: Poems, 2nd ser. -- Plays".
- Two cards with no blank line between them get one record. It's doubtful if both have details like "London : Dent, 1906", unless those are in a note that starts in a known way, such as "Originally published". A later part of a contents note doesn't count as that.
- A card with no words at all is one remainder.
- If `--review` names the file that standard output goes to, the list is printed after the records. Standard error gets no such exception, so `--review /dev/stderr 2>> log` is refused if the log has other text in it.
- A run whose standard output or `--review` is one of its inputs, which include the decisions files, is refused. With `>`, the shell has already emptied that file.
- Only its first line says whether a file is an earlier list. Edits that `--decisions` accepts and that decide nothing, such as fields retyped with no `chosen`, are replaced with it. So is whatever was added to a JSON list, unless a line says `chosen`. The first line may have a byte order mark or end in CR LF. A file of only blank lines isn't empty.
- A file that isn't UTF-8 is refused with its line, and nothing is written for any file.
- In text output, a control character is spelled out, as in `<U+001B>`. JSON has it exactly.
- In a decisions file, blank lines part the entries, and `chosen` goes with the nearest `card:` above it. A decision needs a blank line before the next entry, or that entry's first line is refused. Lists that were joined end to end need none.
- Labels are in lower case, and the space after a label's colon can be left out. An unknown label or an empty field is refused even in a division that wasn't chosen. So are the records, if they were saved along with the list.
- A decision's brackets are paired in each field by itself. A bracket with no partner is punctuation, so a reviewer can add or drop one, and a field can be all punctuation.
- In a decision, a control character and its spelled-out form are the same. A decided record has whichever its own card has.
- Two decisions are equal if they have the same labels and texts, punctuation included.
- Spaces are ignored before dashes are counted, so "1987- -- 3 v." is like "1987 -- 3 v.", and takes its date as the reviewer typed it. A dash is the minus sign or anything that Unicode classes as dash punctuation.
- All the decisions that a card is like have to agree, even those whose words are joined or parted differently. It then takes the first that has its own words.
- Only one mistake in the decisions is reported in a run. Each `chosen` that no card is like gets its own line on standard error, before the records are written.

# Notes

## Open questions about the spec
- **How many tied divisions should be shown?** The spec speaks of two. But each further toss-up on a card doubles the number, so they can't always all be printed. The list shows up to 16, and says so if there are more. `--divisions` raises that, and it's never under 2.
- **What about a guess that covers several fields,** as in `[London : Penguin], 1987`? Each field gets brackets of its own: `[London]` and `[Penguin]`. This is the only case in which a field has a character that wasn't typed there.
- **What about the areas that the spec doesn't name?** Its conventions are ISBD's, so the rest follow ISBD too: parallel titles, physical details, series, notes and ISBNs have labels. An author's heading above the description isn't recognized, and is read as part of the title.

## Rules that must always hold
1. Every word of my card is in exactly one field or in the remainder, whole and in the order that I typed it.
2. I get a division with the best score, and its fields are in the conventional order.
3. If another division scores as well, my card is on the doubtful list, and I'm shown both.
4. A word that the cataloger put in square brackets is still in square brackets, and no other word is.
5. Every card gets one record, and a card with a remainder is always on the doubtful list.
6. The files that the libraries sent are never changed.

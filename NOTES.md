# Notes

## Open questions about the spec
None.

## Rules that must always hold
1. A match's invoices, less its fees, come to its statement line's amount, to the cent. So in a report
   that has them, `matched_invoices` less `matched_fees` is `matched`.
2. No line, invoice or fee is in two live matches, even if two people claim it at once. Nor does any
   month's report show it in two, and it never names a match that doesn't hold it.
3. A month is closed only by a lock, which saves its report as it read then. That report reads the
   same forever, in every later version too. Nothing is booked in a closed month, corrected in it or
   taken out of it.
4. A locked match is cancelled only by a reversal, once, in a later open month. That frees its line
   and its items.
5. Only an owner locks a month, and nobody sees or changes the books without a token.
6. Nothing that the desk has acknowledged is lost, and a retry doesn't record it twice.
7. A match, a reversal, a split or a lock says who made it, and when.
8. A split never makes or loses money. The parts add up to the whole, to the cent. An invoice and a
   part of it, at any depth, are never both in a report's unmatched total or both in live matches,
   even when one bookkeeper splits it as another matches it.
9. A correction changes only the fields that were given, of the one entry that was named. It never
   gives a new amount to an entry that's in a live match, is split or is a part.
10. An accepted statement has every row in the books, and adds up to its total if one was given. A
    refused one adds nothing.
11. A change to a statement line's amount, or its deletion, is logged only if it was saved, and never
    twice. The log never has a description.

## Other rules

### People
- Owners can do all that bookkeepers can, and anyone signed in may correct, delete, undo or reverse
  anyone's work. A token that's in both lists is a bookkeeper's.
- The books don't show what was undone, deleted or corrected in an open month. Only the server's log
  says who did it, and that gives the old amount only for a statement line.

### Entries
- Lines, invoices and fees each have their own ids, which are case-sensitive. An id is 1 to 100 ASCII
  letters, digits, inner spaces or `-_.:#/+`, with no `.` or `..` between slashes.
- A description or a reason is at most 500 bytes, and a JSON body at most 256 KiB.
- An amount may be zero, and a line of zero may be matched with no items.
- A wrong id or date takes deleting the entry and recording it again. In a closed month, a wrong entry
  keeps its id, and can only be offset with an invoice or a fee that's matched with it. Every match
  needs a line, so for a wrong invoice or fee that takes a line of zero.
- A correction's bad body, such as one with a null, gets 400 before the entry is looked up. Then a
  closed month gets `locked`, even if nothing would change, and a new amount gets the first of `part`,
  `split` and `matched` that applies. The amount that the entry already has is accepted.
- A deletion gets the first of `part`, `split`, `locked` and `matched` that applies.
- A `from` that isn't the same list's `next` gets the first page.

### Statements
- An import skips a line that's already there with the same details, as they are after any
  correction. It's refused if an id is in the file twice or has other details, so a bank's corrected
  statement is refused until the line is corrected, or the row is taken out or given a new id.
- A statement has at most 100 columns. Those that aren't read are ignored, and may share a name.
- An import drops the spaces around each cell, and ignores those around a recorded description.
- A point is always the decimal mark, and an amount with a comma is refused.
- A lone CR in a quoted cell counts as a line break. A line whose saved description has a line break
  inside it matches no row, so correct the description, or leave that row out of later statements.
- A statement with no rows under its header is refused, since it may have lost its line breaks.
- A total past about 92 quadrillion is a bad one. No total can show a cut that loses no money, such as
  one in the last row's description.

### Matches and splits
- A match's items may be from any month. A report counts an entry as unmatched if its match is booked
  in a later month, but an invoice's `part_of`, `parts` and `outstanding` describe the books as they
  are now. Lines and fees don't have those three.
- A reversed match still shows the ids and amounts that it was made with. It doesn't stop its entries
  from being corrected or deleted, or a split of which one is a part from being undone.

### Months
- A month ends at midnight UTC, and one with nothing in it still has to be locked in its turn.
- A month may be locked while something in it is unmatched. That's carried into the next report.
- The first lock closes all earlier months too. They have no reports, and their unmatched invoices
  and fees are in the first one. A split that's booked in one of them is in no report's `splits`.

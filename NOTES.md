# Notes

## Open questions about the spec
None.

## Rules that must always hold
1. A match's invoices, less its fees, come to its statement line's amount, to the cent.
2. No line, invoice or fee is in two live matches, even if two people claim it at once. Nor
   does any month's report show it in two, and it never names a match that doesn't hold it.
3. A locked month's report reads the same forever, and nothing is booked in that month or taken out.
   A month is closed only by a lock, which saves its report as it read then. That includes a report
   that an earlier version saved, which gains no new fields.
4. A locked match is cancelled only by a reversal, once, in a later open month. That frees its line
   and its items.
5. Only an owner locks a month, and nobody sees or changes the books without a token.
6. Nothing that the desk has acknowledged is lost, and a retry doesn't record it twice.
7. A match, a reversal, a split or a lock says who made it, and when.
8. A split never makes or loses money. The parts add up to the whole, to the cent, and no report's
   unmatched total counts both an invoice and a part of it.
9. An invoice and a part of it, at any depth, are never both in live matches, even when one
   bookkeeper splits it as another matches it.
10. A correction changes only the fields that were given, of the one entry that was named. It never
    gives a new amount to an entry that's in a live match, is split or is a part.
11. An entry that's booked in a closed month is never corrected.
12. An accepted statement has every row in the books, and adds up to its total if one was given. A
    refused one adds nothing.
13. A change to a statement line's amount, or its deletion, is logged only if it was saved, and never
    twice. The log never has a description.
14. In a report that has them, `matched_invoices` less `matched_fees` is `matched`, to the cent.

## Other rules
- Owners can do all that bookkeepers can, and anyone signed in may undo or reverse anyone's match,
  and undo anyone's split.
- A token that's in both lists is a bookkeeper's.
- Lines, invoices and fees each have their own ids, which are case-sensitive. An id is 1 to 100 ASCII
  letters, digits, inner spaces or `-_.:#/+`, with no `.` or `..` between slashes.
- A description or a reason is at most 500 bytes, and a JSON body at most 256 KiB.
- Anyone signed in may correct an entry's amount or description while its month is open. A wrong id
  or date takes deleting the entry and recording it again.
- A correction in a closed month gets `locked`, even if it would change nothing. In an open month, a
  new amount gets `part` for a part, or else `split` or `matched`. The amount that it already has is
  accepted. A null is a bad value, and a bad body gets 400 before the entry is looked up.
- A reversed match still shows the amounts that it was made with, after its entries are corrected.
- An import compares its rows with the corrected lines, so a statement with the old values is refused.
- An entry that turns up after its month is locked keeps its date, and is booked in the earliest open
  month.
- A wrong entry in a locked month can't be voided, and keeps its id. Offset it with an invoice or a
  fee, and match them. Every match needs a line, so for a wrong invoice or fee that takes a line of
  zero. A bank's corrected statement is refused until the changed row is taken out or given a new id.
- The books don't show what was undone, deleted or corrected in an open month, and any bookkeeper may
  do it. Only the server's log says who did. It gives the old amount only for a statement line,
  whether that was imported or typed in.
- An amount may be zero, and a line of zero may be matched with no items.
- An import is all or nothing. It skips a line that's already there with the same details, and is
  refused if an id has other details or is in the file twice.
- A statement has at most 100 columns. Those that aren't read are ignored, and may share a name.
- An import drops the spaces around each cell, and ignores those around a recorded description.
- In a statement, a point is always the decimal mark, and an amount with a comma is refused.
- A lone CR in a quoted cell counts as a line break. A line whose saved description has a line break
  inside it matches no row, so correct the description, or leave that row out of later statements.
- A statement with no rows under its header is refused, since it may have lost its line breaks.
- A bad file is refused before its query is read. A total past about 92 quadrillion is a bad one.
- A total can't show a cut that loses no money, such as one in the last row's description.
- A `from` that isn't the same list's `next` gets the first page.
- A match is booked in its line's month, or in the earliest open one if that's locked. Its items may
  be from any month.
- A report counts an entry as unmatched if its match is booked in a later month.
- A match in an open month can't be reversed, and leaves no entry in the books when it's undone.
- A reversal is booked in the earliest open month. Whatever it frees is then matched again in that
  month or after it.
- A reversal can't be undone. Match the items again instead.
- A split is booked in its invoice's month, or in the earliest open one if that's closed. Its parts
  are booked with it, and have the whole's date. They start with its description, and after that
  each is corrected by itself.
- No part is zero or has the other sign, so an invoice of zero can't be split.
- Deleting a part gets `part`, even if it's also split, matched or locked. Deleting any other split
  invoice gets `split`, even in a locked month.
- A split can be undone only while its month is open and no part is split or in a live match. A
  reversed match doesn't stop that, and still shows the part's id and amount.
- Only invoices show `part_of`, `parts` and `outstanding`. They describe the books as they are now,
  whichever month a match is booked in.
- A month may be locked while something in it is unmatched. That's carried into the next report.
- A month whose report passes about 60 MB can't be locked, nor can any after it, until enough is
  deleted from it.
- A month ends at midnight UTC, and a month with nothing in it still has to be locked in its turn.
- The first lock closes all earlier months too. They have no reports, and their unmatched invoices
  and fees are in the first one. A split that's booked in one of them is in no report's `splits`.

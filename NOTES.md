# Notes

## Open questions about the spec
- **May a month be locked while something in it is unmatched?** The spec says "when satisfied", so
  it may. What's unmatched is carried into the next month's report.
- **Which "later open month" gets a reversal?** Always the earliest open one. Whatever it frees is
  then matched again in that month or after it, so no report shows an item in two live matches.
- **What about a line, invoice or fee that turns up after its month is locked?** It keeps its date,
  and is booked in the earliest open month.
- **What about a wrong line, invoice or fee in a locked month?** The spec only reverses matches, so
  the entry stays, and keeps its id. Offset it with an invoice or a fee, and match them. Every match
  needs a line, so for a wrong invoice or fee that means making up a line of zero. And a bank's
  corrected statement is refused until the changed row is taken out or given a new id. Should there
  be a way to void a locked entry?
- **Should the books show what was undone or deleted in an open month?** They don't, and any
  bookkeeper may do it. Only the server's log says who did.
- **Will a month's report ever pass 60 MB?** We assume not, for a small business. Such a month can't
  be locked, nor can any after it, until enough is deleted from it. The alternative is to save
  reports in pieces.

## Rules that must always hold
1. A match's invoices, less its fees, come to its statement line's amount, to the cent.
2. No line, invoice or fee is in two live matches, even if two people claim it at once. Nor
   does any month's report show it in two, and it never names a match that doesn't hold it.
3. A locked month's report reads the same forever, and nothing is booked in that month or taken out.
   A month is closed only by a lock, which saves its report as it read then.
4. A locked match is cancelled only by a reversal, once, in a later open month. That frees its line
   and its items.
5. Only an owner locks a month, and nobody sees or changes the books without a token.
6. Nothing that the desk has acknowledged is lost, and a retry doesn't record it twice.
7. A match, a reversal or a lock says who made it, and when.

## Other rules
- Owners can do all that bookkeepers can, and anyone signed in may undo or reverse anyone's match.
- A token that's in both lists is a bookkeeper's.
- Lines, invoices and fees each have their own ids, which are case-sensitive. An id is 1 to 100 ASCII
  letters, digits, inner spaces or `-_.:#/+`, with no `.` or `..` between slashes.
- A description or a reason is at most 500 bytes, and a JSON body at most 256 KiB.
- An entry can't be edited. Delete it and record it again, while its month is open.
- An amount may be zero, and a line of zero may be matched with no items.
- An import is all or nothing. It skips a line that's already there with the same details, and is
  refused if an id has other details or is in the file twice.
- A statement has at most 100 columns. Those that aren't read are ignored, and may share a name.
- An import drops the spaces around each cell, and ignores those around a recorded description.
- In a statement, a point is always the decimal mark, so 1.000 is read as 1.00.
- A statement with no rows under its header is refused, since it may have lost its line breaks.
- A `from` that isn't the same list's `next` gets the first page.
- A match is booked in its line's month, or in the earliest open one if that's locked. Its items may
  be from any month.
- A report counts an entry as unmatched if its match is booked in a later month.
- A match in an open month can't be reversed, and leaves no entry in the books when it's undone.
- A reversal can't be undone. Match the items again instead.
- A month ends at midnight UTC, and a month with nothing in it still has to be locked in its turn.
- The first lock closes all earlier months too. They have no reports, and their unmatched invoices
  and fees are in the first one.

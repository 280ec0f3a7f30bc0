# Notes

## Open questions about the spec
- **May a month be locked while something in it is unmatched?** The spec says "when satisfied", so
  it may. What's unmatched is carried into the next month's report.
- **Which "later open month" gets a reversal?** Always the earliest open one. Whatever it frees is
  then matched again in that month or after it, so no report shows an item in two live matches.
- **What about a line, invoice or fee that turns up after its month is locked?** It keeps its date,
  and is booked in the earliest open month.
- **What about a wrong line, invoice or fee in a locked month?** The spec only reverses matches, so
  the entry stays. Offset it with an invoice or a fee, and match them.

## Rules that must always hold
1. A match's invoices, less its fees, come to its statement line's amount, to the cent.
2. No line, invoice or fee is in two live matches, even if two people claim it at once.
3. A locked month's report reads the same forever, and nothing is booked in that month or taken out.
4. A locked match is cancelled only by a reversal, once, in a later open month. That frees its line
   and its items.
5. Only an owner locks a month, and nobody sees or changes the books without a token.
6. Nothing that the desk has acknowledged is lost, and a retry doesn't record it twice.

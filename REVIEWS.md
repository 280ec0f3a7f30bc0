# Reviews

## 2027-01-06, at f875ad8: no bug found

### What I tried, on the built server
- Corrections with odd and extreme amounts, bad bodies and 21 awkward ids, such as `A/split` and
  `//`. Dates in the years 0 and 9999, and 25 odd CSV files.
- 60 random histories, of 23,000 writes in all, half of them with eight callers at once. Totals,
  unmatched lists and `outstanding` agreed with a separate check, and no locked report changed.
- A stranger, a retried correction after someone else's and a restart, bad `If-Match` headers, and
  ten kills while busy. The log named the caller of each of 8,000 quick corrections.
- A journal that's cut short, damaged, missing, replaced in use or reached by a link, and a second
  server on the same books. Only gaps 5 and 6 below lost anything.
- A match of 43,000 invoices, the largest imports, splits 30,000 deep, and locks of 190,000 lines.
  The slowest request that I timed took about a second.

### Gaps for the owner to decide
I saw each of these. NOTES.md or README.md names all but the sixth, which is how the store starts.
1. **A bookkeeper can hide a bank line.** Import a deposit of 500, and `PATCH` it with
   `{"amount": 0}`. The month locks with it at 0.00, and no sign of the change. The log says who
   corrected it, but not which field, or from what. Any later statement that has the true row gets
   409. Should the old value be kept, at least in the log?
2. **A statement's `1.200` is imported as 1.20,** with no warning, though some banks mean 1,200.
   Should three decimal places be refused?
3. **A matched, split or part entry can't take a new amount** (409), though the ticket says that
   corrections work on any entry in an open month. Refusing seems right, since the money would no
   longer add up. It's the open question in NOTES.md.
4. **A wrong invoice in a closed month can't be corrected or deleted,** only offset. That includes
   one typed as 2025-10-02 when the first lock is of 2026-10, though its own month has no report.
5. **A server that can't find its data starts with empty books,** and warns only in the log, unless
   `DATA_THERE=1` is set.
6. **A journal that's cut short after a crash can reopen a locked month.** Record 20 lines, lock,
   kill the server, and cut data/state.1 halfway through its records, as a bad copy might. It starts
   without the lock, and only the log mentions the cut. After a clean stop, it refuses to start.
   README.md says nothing about backups.
7. **A very large month can't be locked.** One with a report of 68 MB got 413, and the next month
   got `out_of_order`. A small business is unlikely to get there.

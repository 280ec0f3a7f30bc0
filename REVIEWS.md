# Reviews

## 2027-01-06, at f875ad8: no bug found

### What I tried, on the built server
- Corrections with odd and extreme amounts, bad bodies and 21 awkward ids, such as `A/split` and
  `//`. Dates in the years 0 and 9999, and 25 odd CSV files.
- 60 random histories, of 23,000 writes in all, half of them with eight callers at once. Totals,
  unmatched lists and `outstanding` agreed with a separate check, and no locked report changed.
- A stranger, a retried correction after someone else's and a restart, bad `If-Match` headers, and
  ten kills while busy. The log named the caller of each of 8,000 quick corrections.
- A journal that's cut short, damaged, missing, replaced in use or reached by a link, and a second
  server on the same books. Only gaps 5 and 6 below lost anything.
- A match of 43,000 invoices, the largest imports, splits 30,000 deep, and locks of 190,000 lines.
  The slowest request that I timed took about a second.

### Gaps for the owner to decide
I saw each of these. NOTES.md or README.md names all but the sixth, which is how the store starts.
1. **A bookkeeper can hide a bank line.** Import a deposit of 500, and `PATCH` it with
   `{"amount": 0}`. The month locks with it at 0.00, and no sign of the change. The log says who
   corrected it, but not which field, or from what. Any later statement that has the true row gets
   409. Should the old value be kept, at least in the log?
2. **A statement's `1.200` is imported as 1.20,** with no warning, though some banks mean 1,200.
   Should three decimal places be refused?
3. **A matched, split or part entry can't take a new amount** (409), though the ticket says that
   corrections work on any entry in an open month. Refusing seems right, since the money would no
   longer add up. It's the open question in NOTES.md.
4. **A wrong invoice in a closed month can't be corrected or deleted,** only offset. That includes
   one typed as 2025-10-02 when the first lock is of 2026-10, though its own month has no report.
5. **A server that can't find its data starts with empty books,** and warns only in the log, unless
   `DATA_THERE=1` is set.
6. **A journal that's cut short after a crash can reopen a locked month.** Record 20 lines, lock,
   kill the server, and cut data/state.1 halfway through its records, as a bad copy might. It starts
   without the lock, and only the log mentions the cut. After a clean stop, it refuses to start.
   README.md says nothing about backups.
7. **A very large month can't be locked.** One with a report of 68 MB got 413, and the next month
   got `out_of_order`. A small business is unlikely to get there.

## 2027-01-06, at 6f8d89e: a second look, and no bug found

### What I tried that the first review didn't, on the built server
- Paging through 600 odd ids, with deletions, matches or a kill between pages, and each list's
  `next` on the other lists. No row was skipped or repeated.
- One `Idempotency-Key` across people, routes and bodies, after a refusal and after an undo. Eleven
  odd token lists, such as a bookkeeper with an owner's name. No bookkeeper could lock.
- Statements with mixed line endings or stray quotes, and uploads that break off. JSON with a
  repeated field or half a character.
- One set of books passed back and forth between today's version and builds from before splits and
  before corrections. Its locked report never changed, and a retry across the upgrade wasn't doubled.
- An invoice from an open month in a locked match: corrected, freed, deleted and recorded again.
- A journal that can't grow, and memory that runs out. Imports were refused, and the books reopened.
- Ten years of locks with a kill each year, kills during a large lock, a month of 100,000 matches
  read by 24 callers at once, and an invoice with 110,000 parts under it.

### More gaps for the owner to decide
I saw each of these. The seven above are still open.

8. **A bookkeeper can make an unpaid invoice look paid, with no total to show it.** Record a line of
   0 and a fee of 500, and match them with an invoice of 500. Its `outstanding` is 0.00, and so is
   every total in the report, so the lines still agree with the bank. Only the report's rows show
   it. NOTES.md allows this, for offsetting a wrong entry. Should a report total its matched fees?
9. **Two stray quotes in a statement swallow a row.** This gets 200 with `"added":1`, and L2 ends up
   in L1's description. It's valid CSV, and one stray quote at the end of a cell is refused. Should
   an import refuse a description with a line break?

       id,date,amount,description
       L1,2026-10-01,10,"Acme
       L2,2026-10-02,20,Pipe 12"

10. **A statement file that's cut short in its last amount is imported.** With the amount as the last
    column, `L2,2026-10-02,1200.00` cut to `L2,2026-10-02,12` is saved as 12.00, and the whole file
    then gets 409. Should an import take a total to check against? That would catch 2 and 9 too.
11. **A line that's typed in looks just like one from the bank,** and a payment under two ids counts
    twice. Import `000123`, and then the same row as `123`, as a spreadsheet would save it. The
    month's `lines` doubles, with no warning.
12. **A lock can be refused below README.md's 60 MB,** with 422 `over_cpu`, when it takes over about
    a second. That happened in 3 of 12 tries on a report of 58 MB, and in 4 of 5 on a month of one
    line that had 300,000 matches in later open months. Nothing was saved, and other tries worked.
    A slower machine would get there sooner, though a small business is unlikely to.

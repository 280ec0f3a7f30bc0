# Statement Reconciliation Desk

The desk is an HTTP service that helps a small business check its bank statement against its own
records. Bookkeepers say which invoices and fees explain each payment, and the owner signs off each
finished month, whose report then never changes. One server keeps one business's books, in one
currency.

The desk uses these words:

- A **line** is one deposit or withdrawal on a bank statement. Lines, invoices and fees are all
  called **entries**.
- A **match** ties one line to the invoices and fees that explain it. The invoices, less the fees,
  have to equal the line to the cent. A match is **live** until it's cancelled, and an entry can be
  in only one live match.
- A **report** shows what happened in one month, and what was still unmatched at its end.
- A **lock** is the owner's sign-off on a month. A month is **closed** once it or a later one is
  locked, and until then it's **open**.
- Everything is **booked** in one month, which for an entry is the month of its date. An entry that
  turns up after that month is closed keeps its date, and is booked in the earliest open month.
- A **reversal** cancels a match in a locked month. It's booked in the earliest open month, and frees
  the match's entries to be matched again. A match in an open month is simply undone.
- A **split** divides an invoice into **parts**, so that it can be paid in several payments.

## Running it

Build the server, and start it with one owner, Olga, and one bookkeeper, Ann:

    stet build
    OWNER_TOKENS=olga:[REDACTED] BOOKKEEPER_TOKENS=ann:[REDACTED] tmp/main

Each list has `name:token` pairs, separated by commas. Use long random tokens, and restart to change
them. `HOST` (127.0.0.1), `PORT` (8080) and `DATA` (data/) say where it listens and saves. Behind a
proxy, list its public names in `HOSTS`. Before you keep real books in it, read "Looking after the
books" below.

## Reconciling a month

Run these commands in a second terminal, with curl 7.82 or later. The first two let you call the
server as Ann or as Olga:

    ann()  { curl -s -w '\n' -H 'Authorization: Bearer [REDACTED]' "127.0.0.1:8080$@"; }
    olga() { curl -s -w '\n' -H 'Authorization: Bearer [REDACTED]' "127.0.0.1:8080$@"; }

Ann imports November's statement, which has one deposit, and records two invoices and a card fee:

    printf 'id,date,amount,description\nB-1,2026-11-15,291.30,Card payout\n' |
      ann /statements -H 'Content-Type: text/csv' --data-binary @-
    # {"added":1,"already_there":0}
    ann /invoices --json '{"id": "INV-1", "date": "2026-11-02", "amount": 100}'
    ann /invoices --json '{"id": "INV-2", "date": "2026-11-03", "amount": 200}'
    ann /fees --json '{"id": "F-1", "date": "2026-11-15", "amount": 8.70}'

The invoices less the fee come to 291.30, so she matches them to the deposit, and keeps the match's id:

    id=$(ann /matches --json '{"line": "B-1", "invoices": ["INV-1", "INV-2"], "fees": ["F-1"]}' |
      cut -d '"' -f 4)

Olga reads the report, sees that nothing is unmatched, and locks the month:

    olga /months/2026-11/report  # "unmatched":{"lines":[],"invoices":[],"fees":[]}
    olga /months/2026-11/lock -X POST

If the match turns out to be wrong, Ann reverses it. November's report stays as it was, and December's
shows the reversal, with the four entries unmatched again:

    ann /matches/$id/reversal --json '{"reason": "Wrong customer"}'
    olga /months/2026-12/report  # "reversed":291.30,"unmatched_lines":291.30

## The API

Send your token in an `Authorization: Bearer` header. Bodies and replies are JSON, except that a
statement is CSV.

| Request | What it does |
|-|-|
| `POST /lines` | Records `{id, date, amount, description}`. The description is optional |
| `GET /lines` | Lists them by id. It takes `unmatched=true`, `limit`, and `from`, which is the last page's `next` |
| `GET /lines/ID`, `DELETE /lines/ID` | Shows one, or deletes one that's unmatched and in an open month |
| `PATCH /lines/ID` | Corrects `{amount, description}`, either or both, of one that's in an open month. An empty description clears it |
| `/invoices`, `/fees` | The same five, for invoices and for fees |
| `POST /invoices/ID/split` | Splits an unmatched invoice into `{parts}`, 2 to 100 of `{id, amount}` that have its sign and add up to it. `GET` shows the split |
| `DELETE /invoices/ID/split` | Undoes a split that's in an open month, if no part is matched or split |
| `POST /statements` | Imports up to 10,000 lines, or 8 MiB, from CSV with those four columns. It takes `total` |
| `POST /matches` | Matches `{line, invoices, fees}`, given by their ids |
| `GET /matches/ID`, `DELETE /matches/ID` | Shows a match, or undoes one in an open month |
| `POST /matches/ID/reversal` | Reverses a locked match, with `{reason}`. `GET` shows the reversal |
| `GET /months` | Who locked each month and when, and which is next to lock |
| `GET /months/2026-11/report` | Its totals, lines, matches, reversals and splits, and what was unmatched at its end |
| `POST /months/2026-11/lock` | Locks it, for an owner. Send the report's `ETag` in `If-Match` to lock only what you reviewed |

**Entries.**

- An amount is a whole number of cents, and is less than ten billion. Send it as a JSON number, such
  as 291.30, or in quotes, such as `"5"`. A reply always has a number.
- A deposit is positive and a withdrawal negative. Fees are positive, and are subtracted from
  invoices. A credit note or a supplier's bill is a negative invoice, and a refunded fee is a negative
  fee.
- A `/` in an id is sent as `%2F` in a path.
- A list's `limit` is from 1 to 1,000, and is 100 if it's left out. A page of large entries may end
  sooner, so go on until `next` is null.
- A correction keeps the entry's id, date, month, match and parts, and changes no other entry. A new
  amount gets 409 if the entry is `matched`, `split` or a `part`, since that would no longer add up.
  Undo the match or the split first, or reverse a locked match.

**Statements.**

- A statement gets 400, with the line at fault, if a quoted cell holds a line break, which two stray
  quotes can cause. So does one with more than two digits after an amount's point, such as 1.200.
  Neither limit applies to JSON.
- A `total` is written like a row's amount, but may be larger. All the file's rows count toward it,
  even those that are already there. A bad, empty or repeated total gets 400, as does any other query
  name on an import. A bad file's refusal comes first, then a bad query's, then 422 `unbalanced`, and
  then any 409.

**Splits.**

- Each part of a split is an invoice, which can be matched or split again, but not deleted. The
  invoice that was split, which is called the whole, can't be matched or deleted, and its parts take
  its place in the unmatched lists.
- An invoice shows the one that it's `part_of`, its own `parts`, and what's `outstanding`. That's zero
  if it's matched, the sum of what's outstanding on its parts if it's split, and otherwise its amount.

**Months.**

- Months lock in order once they've ended, starting with that of the earliest statement line.
- A report's `matched_invoices` and `matched_fees` sum the invoices and the fees in the matches that
  it lists, so an invoice that's written off against a fee shows in both. As with `matched`,
  reversals aren't subtracted. A report that an earlier version locked doesn't have them.

**Refusals and retries.**

- A refusal is `{error, message}`. It's 409 for a conflict, such as `matched` or `locked`, and 422
  for a match, a split or a total that can't be right, such as `unbalanced`.
- Send an `Idempotency-Key` header to make a write safe to retry for a day. Each person has their own
  keys, and gets 409 `key_reused` for using one again on another request.

## More examples

These carry on from "Reconciling a month", in the same terminal.

### A part payment

This splits an invoice of 1,200 to take a deposit of 500, and then takes the other 700 a month later:

    ann /invoices --json '{"id": "ACME/7", "date": "2026-12-02", "amount": 1200}'
    ann /lines --json '{"id": "B-2", "date": "2026-12-15", "amount": 500}'
    ann /invoices/ACME%2F7/split --json '{"parts": [{"id": "P1", "amount": 500}, {"id": "P2", "amount": 700}]}'
    ann /matches --json '{"line": "B-2", "invoices": ["P1"]}'
    ann /invoices/ACME%2F7       # "parts":["P1","P2"],"outstanding":700.00
    olga /months/2026-12/report  # It has the split, and lists P2 as unmatched, and not ACME/7.

    ann /lines --json '{"id": "B-3", "date": "2027-01-05", "amount": 700}'
    ann /matches --json '{"line": "B-3", "invoices": ["P2"]}'
    ann /invoices/ACME%2F7       # "outstanding":0.00

If the second payment were short too, you'd split P2 in the same way.

### A typing slip

This corrects a fee's amount, and then the name on an invoice that's already split and paid:

    ann /fees --json '{"id": "F-2", "date": "2026-12-20", "amount": 87, "description": "Card"}'
    ann /fees/F-2 -X PATCH --json '{"amount": 8.70}'  # "amount":8.70,"description":"Card"
    ann /invoices/ACME%2F7 -X PATCH --json '{"description": "Acme Ltd"}'

### A statement's total

Give the bank's closing balance less its opening one, and the file has to add up to it. **Without a
total, a file that's cut short can go unnoticed.** Here the last amount has lost its end:

    printf 'id,date,amount\nB-4,2027-01-05,5.00\nB-5,2027-01-06,12' |
      ann '/statements?total=1205.00' -H 'Content-Type: text/csv' --data-binary @-
    # {"error":"unbalanced","message":"The rows come to 17.00, but the total is 1205.00."}

    printf 'id,date,amount\nB-4,2027-01-05,5.00\nB-5,2027-01-06,1200.00' |
      ann '/statements?total=1205.00' -H 'Content-Type: text/csv' --data-binary @-
    # {"added":2,"already_there":0}

### What a line was

The books keep nothing of a statement line's old amount, but the log, on standard error, does:

    ann /lines/B-4 -X PATCH --json '{"amount": 0}'
    ann /lines/B-5 -X DELETE

    2027-01-07T09:30:00.000Z line B-4 corrected by ann from 5.00 to 0.00
    2027-01-07T09:30:05.000Z line B-5 dated 2027-01-06 for 1200.00 deleted by ann

Each is written once, just after its change is saved, and never has a description. So a crash or a
disk fault at that moment can lose one, as can a log that's full or isn't being read.

## Looking after the books

The books are kept in memory, and each change is written to a journal in the data folder before it's
acknowledged. After the first start, set `DATA_THERE=1`, or a server that can't find its data starts
with empty books. Books from earlier versions open as they are, but the version from before splits
won't start on books that have one.

### Backing up

**A journal that's cut short after a crash, as by a bad copy, can reopen a locked month.** The server
starts without the changes that were cut off, and only its log mentions that. After a clean stop, it
refuses to start on such a journal. So copy the books only after a clean stop:

1. Stop the server with Ctrl-C or SIGTERM, and wait for it to exit. If it crashed or was killed, first
   start it again, so that you can stop it cleanly.
2. Copy the whole data folder, as with `cp -a data books-2027-01-07`, and compare the two with
   `diff -r data books-2027-01-07`.
3. Start the server again, and keep the copy on another machine.

To restore a backup, stop the server, and put a copy of the backup in place of the whole data folder.
That loses whatever came after the backup, including any lock, so check `GET /months` once it starts.

### Other limits

- **One payment under two ids counts twice,** with no warning. The desk knows a line only by its id,
  so `000123` and `123` are two lines. A spreadsheet can drop those zeros, so import the bank's own
  file.
- **A very large month can't be locked.** Its report has to be under about 60 MB, which is some 200,000
  ordinary unmatched lines. Past that, the lock gets 413 and changes nothing, and later months have to
  wait until enough is deleted from it. By about 400,000 lines, reading the report gets 507 too.
- **A very large lock can get 422 `over_cpu` below 60 MB,** if it takes more than about a second. It
  saves nothing, and can be tried again.

## What's proved

A proof covers every input, where a test covers only those that it tries. `stet prove` checks the
proofs, and `stet test --scripts` runs the tests.

The proofs trust the store, the HTTP and JSON libraries, the clock, and the name and role that
sign-in gives. They say nothing about a request that panics or runs out of time or memory. They start
from empty books and follow every change, but nothing checks that the books loaded at startup still
keep the rules.

That a route passes on just what was sent, and replies with the right answer, is only tested, except
where "Reports" below says more.

**These hold for every route, and are also checked before each change is saved.**

- A saved match has one line, counts nothing twice, and its invoices less its fees equal that line
  to the cent, at the amounts that they had when it was made.
- No line, invoice or fee is in two live matches, and it only ever names a live match that lists it.
- A split's parts are new invoices, made with the whole's date, description and sign, and add up to it
  to the cent. They're added and removed only with the split. A split invoice is never in a live
  match, and is never removed.
- A correction changes one entry's amount or description, and nothing else in any entry. It's never
  made in a closed month, and never changes the amount of an entry that's matched, split or a part.
- The report that's saved with a lock is never changed or removed, and a locked month never reopens.
  No entry, match or split is added to it, altered or removed, though its entries can still be
  matched, freed or split in a later month.
- Only a lock closes a month, and only an owner's request makes one. Months lock one at a time, in
  order from that of the earliest statement line, and only after they end.
- A reversal cancels a locked match, once, in the earliest open month, and is never changed or
  removed. The match then holds none of its entries.
- An entry is booked in its date's month, a match in its line's and a split in its invoice's, or in
  the earliest open month if that one is closed. A part is booked with its split.
- A match, a reversal, a split or a lock is saved with the name of whoever made it, and the time.

**These hold for every route too, with no second check before saving.**

- A lock saves that month's own report, as it read just before. Only the report's heading is checked
  at run time, since making it twice would slow down a lock.
- At the end of any month, past or future, no entry is in two live matches.
- No live match lists an invoice that has a part, so an invoice and a part of it, at any depth, are
  never both in live matches.
- A split moves no money between open months. By the end of each, either the invoice and all its
  parts are booked, or none of them is.
- No month is skipped after the first lock, and every statement line in a closed month is in a month
  that has a saved report.

**Every route needs a token,** except `GET /healthz`. Which tokens are accepted, and which are owners',
is only tested.

**Reports.**

- An open month's report lists all the lines, matches, reversals and splits that are booked in it,
  and no others. Its unmatched lists have all the entries that were booked by its end and were then
  neither split nor in a live match, and no others. No entry is in two of its matches.
- Each row shows its saved amounts, dates, month, description or reason, `part_of`, and who made it
  and when.
- `unmatched_invoices` is the sum of the unmatched invoices that it lists. That list never has both
  an invoice and a part of it.
- `matched_invoices` and `matched_fees` are the sums of the invoices and the fees in the matches that
  it lists, and the first less the second is `matched`, to the cent.
- The other totals, the order, `reversed_in`, and that no row is listed or counted twice are only
  tested.
- When the report route sends a report, it's that one for an open month, and the saved one for a
  locked month, unchanged. That it does send one, and looks in the latest books, is only tested.

**What's outstanding** is worked out as the API above says, at any depth. That the working always
finishes is only tested.

**A correction** gives the entry that was named just the values that were given, and changes nothing
else in the books. A new entry, match, reversal or split is saved with just what was given.

**Good requests are accepted.** Once a request has been read, the books refuse it only for these
reasons:

| To | It's refused only if |
|-|-|
| Record an entry | Its id is taken |
| Correct an entry | It's unknown or in a closed month, or the amount is new and it's matched, split or a part |
| Delete an entry | It's unknown, in a closed month, matched, split or a part |
| Make a match | An entry is unknown, matched, split or listed twice, or they don't add up |
| Undo a match | It's unknown or in a closed month |
| Reverse a match | It's unknown, in an open month or already reversed |
| Split an invoice | It's unknown, matched or split, a part's id is taken or repeated, a part is zero or has the wrong sign, or the parts don't add up |
| Undo a split | There's none, it's in a closed month, or a part is matched or split |
| Lock a month | The caller isn't an owner, or the month is closed, hasn't ended or isn't the next to lock |

That leaves out imports, If-Match, the check of a locked report's heading, and the store's limits,
such as a full disk. Those can refuse a request too, and are only tested.

## What's only tested

- The tests check how the routes read requests, and every reply but a report's lists. On random
  histories with power cuts, they compare the server's replies and whole reports with a plain model,
  byte for byte. Of a refusal, the model only knows that there is one.
- They check sign-in, and that no reply to a stranger depends on what's in the books.
- They compare what the log says of a corrected or deleted line with the model too.
- They check CSV import and its total, paging, the limits on sizes, and that If-Match locks only what
  was reviewed.
- They check that books from before splits, from before corrections and from before
  `matched_invoices` still open, with their locked reports unchanged.
- They check that nothing acknowledged is lost or doubled, under simulated races, crashes, power cuts
  and full disks, and with a race and a kill on the built server.

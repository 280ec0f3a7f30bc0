# Statement Reconciliation Desk

An HTTP service where bookkeepers match bank statement lines to invoices and fees, owners lock
finished months, and a locked match can be corrected only by a later reversal.

One server keeps one business's books, in one currency.

## Running it

    stet build
    OWNER_TOKENS=olga:[REDACTED] BOOKKEEPER_TOKENS=ann:[REDACTED] tmp/main

Each list has `name:token` pairs, separated by commas. Use long random tokens, and restart to change
them. `HOST` (127.0.0.1), `PORT` (8080) and `DATA` (data/) say where it listens and saves. Behind a
proxy, list its public names in `HOSTS`.

This matches a deposit to two invoices less a fee, locks the month, and then reverses the match:

    ann()  { curl -s -w '\n' -H 'Authorization: Bearer [REDACTED]' "127.0.0.1:8080$@"; }
    olga() { curl -s -w '\n' -H 'Authorization: Bearer [REDACTED]' "127.0.0.1:8080$@"; }

    printf 'id,date,amount,description\nB-1,2026-11-15,291.30,Card payout\n' |
      ann /statements -H 'Content-Type: text/csv' --data-binary @-
    ann /invoices --json '{"id": "INV-1", "date": "2026-11-02", "amount": 100}'
    ann /invoices --json '{"id": "INV-2", "date": "2026-11-03", "amount": 200}'
    ann /fees --json '{"id": "F-1", "date": "2026-11-15", "amount": 8.70}'
    id=$(ann /matches --json '{"line": "B-1", "invoices": ["INV-1", "INV-2"], "fees": ["F-1"]}' |
      cut -d '"' -f 4)

    olga /months/2026-11/report
    olga /months/2026-11/lock -X POST
    ann /matches/$id/reversal --json '{"reason": "Wrong customer"}'
    olga /months/2026-12/report

## The API

| Request | What it does |
|-|-|
| `POST /lines` | Records `{id, date, amount, description}`. The description is optional |
| `GET /lines` | Lists them by id. It takes `unmatched=true`, `limit`, and `from`, which is the last page's `next` |
| `GET /lines/ID`, `DELETE /lines/ID` | Shows one, or deletes one that's unmatched and in an open month |
| `/invoices`, `/fees` | The same four, for invoices and for fees |
| `POST /statements` | Imports up to 10,000 lines, or 8 MiB, from CSV with those four columns |
| `POST /matches` | Matches `{line, invoices, fees}`, given by their ids |
| `GET /matches/ID`, `DELETE /matches/ID` | Shows a match, or undoes one in an open month |
| `POST /matches/ID/reversal` | Reverses a locked match, with `{reason}`. `GET` shows the reversal |
| `GET /months` | Who locked each month and when, and which is next to lock |
| `GET /months/2026-11/report` | Its totals, lines, matches and reversals, and what was unmatched at its end |
| `POST /months/2026-11/lock` | Locks it, for an owner. Send the report's `ETag` in `If-Match` to lock only what you reviewed |

- An amount is a JSON number of whole cents, such as 291.30, of less than ten billion. A deposit is
  positive and a withdrawal negative. Fees are positive, and are subtracted from invoices. A credit
  note or a supplier's bill is a negative invoice, and a refunded fee is a negative fee.
- There are no partial payments. Record each installment as an invoice of its own.
- Months lock in order once they've ended, starting with that of the earliest statement line.
- A refusal is `{error, message}`. It's 409 for a conflict, such as `matched` or `locked`, and 422
  for a match that can't be right, such as `unbalanced`.
- Send an `Idempotency-Key` header to make a write safe to retry for a day.

## What's proved

These are proved for every route, and are also checked before each change is saved. The proofs trust
the store, and the role that sign-in gives.

- A saved match has one line, counts nothing twice, and its invoices less its fees equal that line
  to the cent, at the amounts that were recorded.
- No line, invoice or fee is in two live matches.
- The report that's saved with a lock is never changed or removed, and a locked month never reopens.
  No entry or match is added to it, altered or removed, though its entries can still be matched and
  freed.
- A reversal cancels a locked match, once, in a later open month, and is never changed or removed.
  The match then holds none of its entries.
- Only an owner's request locks a month.

## What's only tested

- That a good request is accepted, that a match has the entries that were asked for, and that
  reports have the right contents. These are compared with a plain model, on random histories.
- That the report route sends a locked month's saved report, and that it's the one that was reviewed.
- Sign-in, CSV import, and that months lock in order and only after they end.
- That nothing acknowledged is lost or doubled, under simulated races, crashes, power cuts and full
  disks, and with a race and a kill on the built server.

The books are kept in memory and journaled to disk. A report has to be under about 60 MB to be locked,
which is some 200,000 ordinary unmatched lines. Past that, the lock gets 413 and changes nothing.

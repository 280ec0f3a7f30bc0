// Statement lines, invoices and fees, which are all called entries.
import csv
import json { Json }
import time
import ./splitting { Split }

pub type Money = Decimal(2)

// The limit leaves room to add up millions of amounts.
pub type Amount = Money where -9_999_999_999.99 <= it <= 9_999_999_999.99

// The bank's reference or the invoice's number. The client supplies it, so that the same entry
// can't be recorded twice.
pub type EntryId = Text
  where is_id(it), "must be 1 to 100 letters, digits, inner spaces or any of -_.:#/+"

const id_marks = ascii_set(" -_.:#/+")

// An id goes in a path, where the server refuses a segment that's only dots.
fn is_id(text: Str) -> Bool {
  1 <= text.size <= 100
    and text.trim() == text
    and text.bytes.all(byte => byte.is_letter() or byte.is_digit() or id_marks.has(byte))
    and text.split('/').all(segment => segment.trim() != "." and segment.trim() != "..")
}

pub type Description = Text where it.size <= 500, "must be at most 500 bytes"

pub type Kind = line | invoice | fee

// Each kind has its own ids, so an entry's key is the name of its kind and its id.
pub type EntryKey = (Text, Text)

pub fn Kind.key(self, id: Str) -> EntryKey { (@name, id) }

// What a bookkeeper says about an entry. A line is positive for a deposit, an invoice for money
// that's owed to the business, and a fee for money that it's charged.
pub data Details { date: time.Date, amount: Amount, description: Description }

// `month` is the month that it's booked in, and `match_id` is the live match that it's in. Only an
// invoice has a `split`, or is `part_of` the invoice that it was directly split from.
pub data Entry {
  details: Details,
  month: time.YearMonth,
  match_id: Text? = none,
  split: Split? = none,
  part_of: Text? = none,
}

// An entry as a client sends it.
pub data NewEntry { id: EntryId, date: time.Date, amount: Amount, description: Description = "" }
pub NewEntry is Json, csv.Csv

pub fn NewEntry.details(self) -> Details {
  Details { date: @date, amount: @amount, description: @description }
}

// What a client wants to change in an entry. A field that's left out stays as it is.
pub data Correction { amount: Amount? = none, description: Description? = none }
pub Correction is Json { null_is_none = false }

test "an id has one spelling, and can go in a path" {
  expect is_id(each("7", "INV-001", "#1001", "2027/04 b"))
  expect not is_id(
    each("", "..", "a/../b", "a%2Fb", "a\\b", " a", "a ", "a\tb", "é1", "a".repeat(101))
  )
}

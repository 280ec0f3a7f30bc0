// A match: one statement line, and the invoices and fees that explain it.
import time { YearMonth }
import ./entry { Amount, Description, EntryKey, Kind, Money }

// A part keeps its entry's amount, so that a reversed match still reads right if that entry is
// deleted.
pub data Part { kind: Kind, id: Text, amount: Amount }

pub fn Part.key(self) -> EntryKey { @kind.key(@id) }

pub data Match { parts: List<Part>, month: YearMonth, by: Text, at: Moment }

// Cancels a locked match, which itself stays as it was.
pub data Reversal { month: YearMonth, reason: Description, by: Text, at: Moment }

pub fn total(parts: [Part], kind: Kind) -> Money {
  parts.sum(part => if part.kind == kind { Money(part.amount) } else { Money(0) })
}

// What the invoices come to, less the fees.
pub fn net(parts: [Part]) -> Money { total(parts, :invoice) - total(parts, :fee) }

pub spec fn cents(parts: [Part], kind: Kind) -> Int {
  parts.filter(part => part.kind == kind).sum(part => part.amount.units)
}

pub spec fn adds_up(parts: [Part]) -> Bool {
  cents(parts, :invoice) == cents(parts, :line) + cents(parts, :fee)
}

pub fn is_balanced(parts: [Part]) -> Bool {
  claim result == adds_up(parts)

  net(parts) == total(parts, :line)
}

pub spec fn lists(parts: [Part], key: EntryKey) -> Bool {
  any part in parts { part.key() == key }
}

pub fn keys(parts: [Part]) -> Set<EntryKey> {
  claim every key: EntryKey { result.has(key) == lists(parts, key) }

  Set.of(parts.map(part => part.key()))
}

pub spec fn has_no_repeats(parts: [Part]) -> Bool {
  every i in 0..parts.size {
    every j in 0..i { parts[i].key() != parts[j].key() }
  }
}

// Whether there's one line, and no entry is counted twice.
pub fn is_well_formed(parts: [Part]) -> Bool {
  claim result == (has_no_repeats(parts) and parts.count(part => part.kind is :line) == 1)

  var seen = Set<EntryKey>()
  for at, part in parts {
    invariant has_no_repeats(parts[..at])
    invariant every key: EntryKey {
      seen.has(key) == any i in 0..at { parts[i].key() == key }
    }

    if seen.has(part.key()) { return false }
    seen.add(part.key())
  }

  parts.count(part => part.kind is :line) == 1
}

test "fees count against invoices, to the cent" {
  line = Part { kind: :line, id: "L", amount: 0.2 }
  invoice = Part { kind: :invoice, id: "I", amount: 0.3 }
  expect is_balanced([line, invoice, Part { kind: :fee, id: "F", amount: 0.1 }])
  expect not is_balanced([
    line,
    invoice,
    Part { kind: :fee, id: "F", amount: each(0.09, 0.11, -0.1) },
  ])
}

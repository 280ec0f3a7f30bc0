// A match: one statement line, and the invoices and fees that explain it.
import time { YearMonth }
import server/store
import ./entry { Amount, Description, EntryKey, Kind, Money }

// One of a match's entries: its line, an invoice or a fee. It keeps the entry's amount, so that a
// reversed match still reads as it was made, even if that entry is then corrected or deleted.
pub data Member { kind: Kind, id: Text, amount: Amount }

pub fn Member.key(self) -> EntryKey { @kind.key(@id) }

pub data Match { members: List<Member>, month: YearMonth, by: Text, at: Moment }
pub Match is store.Row { members as "parts" }  // That's its name in the saved books.

// Cancels a locked match, which itself stays as it was.
pub data Reversal { month: YearMonth, reason: Description, by: Text, at: Moment }

pub fn total(members: [Member], kind: Kind) -> Money {
  members.sum(member => if member.kind == kind { Money(member.amount) } else { Money(0) })
}

// What the invoices come to, less the fees.
pub fn net(members: [Member]) -> Money { total(members, :invoice) - total(members, :fee) }

pub spec fn cents(members: [Member], kind: Kind) -> Int {
  members.filter(member => member.kind == kind).sum(member => member.amount.units)
}

pub spec fn adds_up(members: [Member]) -> Bool {
  cents(members, :invoice) == cents(members, :line) + cents(members, :fee)
}

pub fn is_balanced(members: [Member]) -> Bool {
  claim result == adds_up(members)

  net(members) == total(members, :line)
}

pub spec fn lists(members: [Member], key: EntryKey) -> Bool {
  any member in members { member.key() == key }
}

pub fn keys(members: [Member]) -> Set<EntryKey> {
  claim every key: EntryKey { result.has(key) == lists(members, key) }

  Set.of(members.map(member => member.key()))
}

pub spec fn has_no_repeats(members: [Member]) -> Bool {
  every i in 0..members.size {
    every j in 0..i { members[i].key() != members[j].key() }
  }
}

// Whether there's one line, and no entry is counted twice.
pub fn is_well_formed(members: [Member]) -> Bool {
  claim result == (has_no_repeats(members) and members.count(member => member.kind is :line) == 1)

  var seen = Set<EntryKey>()
  for at, member in members {
    invariant has_no_repeats(members[..at])
    invariant every key: EntryKey {
      seen.has(key) == any i in 0..at { members[i].key() == key }
    }

    if seen.has(member.key()) { return false }
    seen.add(member.key())
  }

  members.count(member => member.kind is :line) == 1
}

test "fees count against invoices, to the cent" {
  line = Member { kind: :line, id: "L", amount: 0.2 }
  invoice = Member { kind: :invoice, id: "I", amount: 0.3 }
  expect is_balanced([line, invoice, Member { kind: :fee, id: "F", amount: 0.1 }])
  expect not is_balanced([
    line,
    invoice,
    Member { kind: :fee, id: "F", amount: each(0.09, 0.11, -0.1) },
  ])
}

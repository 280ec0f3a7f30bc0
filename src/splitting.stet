// A split: an invoice that's divided into parts, each of which is an invoice of its own.
import time { YearMonth }
import ./entry { Amount, EntryKey, Kind, Money }

pub data SplitPart { id: Text, amount: Amount }

pub fn SplitPart.key(self) -> EntryKey { Kind.invoice.key(@id) }

pub data Split { parts: List<SplitPart>, month: YearMonth, by: Text, at: Moment }

pub fn Split.lists(self, key: EntryKey) -> Bool { @parts.any(part => part.key() == key) }

pub fn total(parts: [SplitPart]) -> Money {
  claim result.units == parts.sum(part => part.amount.units)

  parts.sum(part => Money(part.amount))
}

// Zero has no sign, so it's never a part, and never has any.
pub fn SplitPart.has_sign_of(self, whole: Amount) -> Bool {
  (@amount > 0 and whole > 0) or (@amount < 0 and whole < 0)
}

// The parts have different ids and the whole's sign, and add up to it.
pub spec fn is_division(parts: [SplitPart], whole: Amount) -> Bool {
  parts.sum(part => part.amount.units) == whole.units and every i in 0..parts.size {
    parts[i].amount != 0
      and parts[i].amount.units.sign() == whole.units.sign()
      and every j in 0..i { parts[j].id != parts[i].id }
  }
}

pub fn divides(parts: [SplitPart], whole: Amount) -> Bool {
  claim result == is_division(parts, whole)

  for at, part in parts {
    if not part.has_sign_of(whole) or parts[..at].any(other => other.id == part.id) { return false }
  }

  total(parts) == whole
}

test "parts divide a whole to the cent, and with its sign" {
  first = SplitPart { id: "a", amount: 0.1 }
  expect divides([first, SplitPart { id: "b", amount: 0.2 }], 0.3)
  expect not divides([first, SplitPart { id: "b", amount: 0.2 }], each(0.29, 0.31, -0.3))
  expect not divides([first, SplitPart { id: "b", amount: 0 }], 0.1)
  expect not divides([first, SplitPart { id: "b", amount: -0.1 }], 0)
  expect not divides([first, first], 0.2)
}

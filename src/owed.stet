// What's still owed on an invoice, whose parts may be split to any depth.
import ./entry { Entry, Kind, Money }
import ./state { State }

// What's owed on the parts that have been worked out so far, by id. A page of invoices shares one,
// so that a long chain of splits is walked once, and not once for each of its invoices.
pub type Known = Map<Text, Money>

// Whether that's what is owed on the invoice, given what's owed on its parts.
spec fn is_owed(amount: Money, invoice: Entry, known: Known) -> Bool {
  if invoice.match_id is not none { return amount == 0 }
  split = invoice.split else return amount == invoice.details.amount
  (every part in split.parts { known.has(part.id) })
    and amount.units == split.parts.sum(part => known.get(part.id)?.units else 0)
}

// If every amount follows from its parts' amounts, then they're all right, to any depth.
spec fn is_right(known: Known, state: State) -> Bool {
  every id: Text {
    if known.get(id) is some(amount) {
      state.entries.row(Kind.invoice.key(id)) is some(part) and is_owed(amount, part, known)
    }
  }
}

// Returns none if that takes a part that isn't known yet.
fn from_known(invoice: Entry, known: Known) -> Money? {
  claim if result is some(amount) { is_owed(amount, invoice, known) }

  if invoice.match_id is not none { return Money(0) }
  split = invoice.split else return Money(invoice.details.amount)
  if not split.parts.all(part => known.has(part.id)) { return none }
  split.parts.sum(part => known.get(part.id) else panic("they're all known"))
}

pub fn part_ids(invoice: Entry) -> List<Text> {
  split = invoice.split else return []
  split.parts.map(part => part.id)
}

// This keeps its own stack, since a chain of splits can be deeper than recursion may go.
pub fn outstanding(state: State, invoice: Entry, edit known: Known) -> Money {
  claim if is_right(old known, state) { is_right(known, state) and is_owed(result, invoice, known) }

  var waiting = part_ids(invoice)
  while waiting.pop() is some(id) {
    invariant if is_right(old known, state) { is_right(known, state) }

    if known.has(id) { continue }
    part = state.entries.get(Kind.invoice.key(id)) else panic("a part can't be deleted")
    if from_known(part, known) is some(amount) {
      known[id] = amount
    } else {
      waiting.push(id)
      waiting.append(part_ids(part))
    }
  }

  from_known(invoice, known) else panic("no part is still waiting")
}

// Compares the books with the model in model.tests, on long random histories.
import random
import server/saved_state
import ./entry { Money }
import ./model { Model, Stamp, Step, last_ended }

fn month_of(number: Int) -> YearMonth {
  YearMonth.parse(model.month_text(number)) else panic("the model's months are real")
}

fn take_step(edit state: State, tx: Tx, step: Step, new_id: Str) fails error.Error {
  match step {
    :add(sent) => {
      details = Details {
        date: sent.date(),
        amount: Money(sent.dollars),
        description: sent.description,
      }

      _ = add_entry(edit state, sent.kind.key(sent.id), details)
    }
    :correct(kind, id, fix) => {
      var correction = Correction { description: fix.description }
      if fix.amount is some(dollars) { correction.amount = Money(dollars) }
      _ = correct_entry(edit state, kind.key(id), correction)
    }
    :delete(kind, id) => delete_entry(edit state, kind.key(id))
    :add_match(wanted) => {
      items = wanted.invoices.map(id => Pick { kind: :invoice, id, field: "" })
        + wanted.fees.map(id => Pick { kind: :fee, id, field: "" })
      _ = add_match(edit state, tx, new_id, wanted.line, items)
    }
    :undo(id) => undo_match(edit state, id)
    :reverse(id, reason) => { _ = reverse_match(edit state, tx, id, reason) }
    :lock(month) => { _ = lock_month(edit state, tx, month_of(month)) }
    :split(id, shares) => {
      parts = shares.map(share => SplitPart { id: share.id, amount: Money(share.amount) })
      _ = split_invoice(edit state, tx, id, parts)
    }
    :undo_split(id) => undo_split(edit state, id)
  }
}

// Makes the change as the store would, so that a failure undoes it, and says whether it worked.
fn attempt(edit state: State, step: Step, stamp: Stamp, new_id: Str) -> Bool {
  role = if stamp.by == "olga" { access.owner_role } else { access.bookkeeper_role }
  var after = copy state, tx = saved_state.fake_tx(stamp.by, stamp.at, role)
  take_step(edit after, tx, step, new_id) catch e {
    expect e.status < 500
    return false
  }

  saved_state.run_rules(state, after, edit tx)
  expect tx.broken_rule is none
  state = after
  true
}

test "the books allow what the model does, and report what it does" (seed: u16) {
  var state = State {}, expected = Model(), rng = random.new(seed)
  start = month_of(last_ended + 1).first_day().start_of_day()
  for n in 0..360 {
    step = expected.draw_step(edit rng)
    stamp = Stamp { by: model.draw_person(edit rng), at: start + 1m * n }
    new_id = "m{n.zero_pad(3)}"  // The store's ids rise too.
    expect attempt(edit state, step, stamp, new_id) == expected.apply(step, stamp, new_id)
    if n % 20 == 19 {
      for month in 1..=last_ended + 1 {
        expect reports.text(state, month_of(month)) == expected.report(month)
      }
    }
  }
}

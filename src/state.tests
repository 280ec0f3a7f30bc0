// These tests break each rule in `State.rules` on purpose. The routes never do, so nothing else
// would notice if a rule were weakened or removed. They're grouped by subject, in the rules' order.
import ./books { Pick }
import ./entry { Amount }

const january = YearMonth { year: 2027, month: 1 }
const february = YearMonth { year: 2027, month: 2 }
const march = YearMonth { year: 2027, month: 3 }

fn now() -> Moment { march.first_day().start_of_day() }

fn tx_with(role: Int) -> Tx { saved_state.fake_tx("someone", now(), role) }

fn details(month: YearMonth, amount: Amount) -> Details {
  Details { date: month.first_day(), amount, description: "" }
}

// January is locked, with the match "jan". February is open, with the match "feb", and a line and
// an invoice that are free. A match's line and invoice have its id, and every amount is 10.
fn sample() -> State {
  var state = before_first_lock()
  _ = books.lock_month(edit state, tx_with(access.owner_role), january)
  state
}

fn before_first_lock() -> State {
  var state = State {}
  for (id, month) in [("jan", january), ("feb", february), ("free", february)] {
    for kind in [Kind.line, Kind.invoice] {
      _ = books.add_entry(edit state, kind.key(id), details(month, 10))
    }
  }

  _ = books.add_entry(edit state, Kind.fee.key("jan"), details(january, 10))
  for id in ["jan", "feb"] {
    _ = books.add_match(edit state, tx_with(0), id, id, [Pick { kind: :invoice, id, field: "" }])
  }

  state
}

// Returns the name of the first rule that the edit breaks, or "" if it breaks none.
fn broken_by(
  make_edit: fn(edit State),
  role: Int = access.owner_role,
  from: State? = none,
) -> Text {
  before = from else sample()
  var after = copy before, tx = tx_with(role)
  make_edit(edit after)
  saved_state.run_rules(before, after, edit tx)
  if tx.broken_rule is some(rule) { "{rule.text()}" } else { "" }
}

fn State.set_holder(edit self, kind: Kind, id: Str, holder: Text?) {
  expect @entries.update(kind.key(id), entry => { entry.match_id = holder })
}

// Saves a match of the free line to these invoices, with no checks.
fn State.force_match(edit self, invoices: [Str], amount: Amount = 10, month: YearMonth = february) {
  var members: List<Member> = [Member { kind: :line, id: "free", amount }]
  for id in invoices { members.push(Member { kind: :invoice, id, amount: 10 }) }
  for member in members { @set_holder(member.kind, member.id, "new") }
  @matches.insert("new", Match { members, month, by: "someone", at: now() })
}

fn State.force_reversal(edit self, id: Str, month: YearMonth) {
  for kind in [Kind.line, Kind.invoice] { @set_holder(kind, id, none) }
  @reversals.insert(id, Reversal { month, reason: "", by: "someone", at: now() })
}

fn State.force_lock(edit self, month: YearMonth) {
  report = reports.text(self, month) else ""
  @locks.put(month, Lock { by: "someone", at: now(), report })
  @open_from = month.plus_months(1) else panic("it's 2027")
}

// Saves a split into the parts "a" and "b", with no checks.
fn State.force_split(
  edit self,
  key: EntryKey,
  amounts: [Amount; 2] = [4, 6],
  month: YearMonth = february,
) {
  whole = @entries.get(key) else panic("the sample has it")
  parts: List<SplitPart> = [
    SplitPart { id: "a", amount: amounts[0] },
    SplitPart { id: "b", amount: amounts[1] },
  ]
  for part in parts {
    part_details = Details { ..whole.details, amount: part.amount }
    @entries.put(part.key(), Entry { details: part_details, month, part_of: key.1 })
  }

  @entries.put(key, Entry { ..whole, split: Split { parts, month, by: "someone", at: now() } })
}

fn State.force_undo(edit self) {
  for id in ["a", "b"] { @entries.remove(Kind.invoice.key(id)) }
  @change_invoice("free", whole => { whole.split = none })
}

fn State.force_description(edit self, id: Str) {
  @change_invoice(id, entry => { entry.details.description = "edited" })
}

fn State.force_amount(edit self, id: Str) {
  @change_invoice(id, entry => { entry.details.amount = 11 })
}

fn State.change_invoice(edit self, id: Str, change: fn(edit Entry)) {
  expect @entries.update(Kind.invoice.key(id), entry => change(edit entry))
}

fn free_invoice() -> EntryKey { Kind.invoice.key("free") }

fn with_split() -> State {
  var state = sample()
  state.force_split(free_invoice())
  state
}

fn with_reversal() -> State {
  var state = sample()
  state.force_reversal("jan", february)
  state
}

// Corrections

test "a correction changes one entry, and only its amount or description" {
  expect broken_by(state => state.force_amount("free")) == ""
  for change in 0..5 {
    expect broken_by(state => {
      state.force_description("feb")
      match change {
        0 => state.change_invoice("feb", entry => { entry.details.date = february.last_day() })
        1 => state.change_invoice("feb", entry => { entry.month = march })
        2 => state.set_holder(:invoice, "feb", none)
        3 => state.force_description("free")
        else => state.entries.remove(free_invoice())
      }
    }).contains("only one entry's amount or description")
  }
}

test "a locked entry keeps its details" {
  locked = details(january, 10)
  for (edited, rule) in [
    (Details { ..locked, date: january.last_day() }, "amount or description"),
    (Details { ..locked, description: "edited" }, "never corrected"),
    (Details { ..locked, amount: 11 }, "never corrected"),
  ] {
    expect broken_by(state => {
      _ = state.entries.update(Kind.fee.key("jan"), entry => { entry.details = edited })
    }).contains(rule)
  }
}

test "a lock can't correct an entry on the way" {
  expect broken_by(state => {
    state.force_lock(february)
    state.force_amount("free")
  }).contains("never corrected")
}

test "an entry that's matched, split or a part may get a new description, but not a new amount" {
  id = each("feb", "free", "a")
  expect broken_by(state => state.force_description(id), from: with_split()) == ""
  expect broken_by(state => state.force_amount(id), from: with_split()).contains("keeps its amount")
  expect broken_by(state => state.force_amount("feb")).contains("keeps its amount")
}

// Entries

test "no entry is added to a locked month, or taken from it" {
  expect broken_by(state => state.entries.remove(Kind.fee.key("jan"))).contains("no entry")
  late = Entry { details: details(january, 1), month: january }
  expect broken_by(state => state.entries.insert(Kind.fee.key("late"), late)).contains("no entry")
  expect broken_by(state => {
    _ = state.entries.update(Kind.fee.key("jan"), entry => { entry.month = february })
  }).contains("no entry")
}

test "an entry isn't booked in some other open month" {
  for (dated, booked, is_right) in [
    (january, february, true),
    (january, march, false),
    (march, march, true),
    (march, february, false),
  ] {
    entry = Entry { details: details(dated, 1), month: booked }
    broken = broken_by(state => state.entries.insert(Kind.fee.key("new"), entry))
    expect if is_right { broken == "" } else { broken.contains("an entry is booked") }
  }
}

// Reversals

test "a reversal is of a locked match that exists, and is in the earliest open month" {
  expect broken_by(state => state.force_reversal("jan", february)) == ""
  expect broken_by(state => state.force_reversal("jan", january)).contains("a reversal is final")
  expect broken_by(state => state.force_reversal("feb", march)).contains("a reversal is final")
  expect broken_by(state => state.force_reversal("free", february)).contains("a reversal is final")
  expect broken_by(state => state.force_reversal("jan", march)).contains("a reversal is booked")
}

test "a reversal can't be edited or removed" {
  expect broken_by(state => {
    _ = state.reversals.update("jan", reversal => { reversal.reason = "edited" })
  }, from: with_reversal()).contains("a reversal is final")

  expect broken_by(state => state.reversals.remove("jan"), from: with_reversal())
    .contains("a reversal is final")
}

// Matches

test "a match has to net to its line, at its entries' own amounts" {
  expect broken_by(state => state.force_match(["free"])) == ""
  expect broken_by(state => state.force_match([])).contains("nets to its line")
  expect broken_by(state => state.force_match(["free", "free"], amount: 20))
    .contains("nothing twice")
  expect broken_by(state => state.force_match([], amount: 0)).contains("holds each of its members")
}

test "a match has exactly one line" {
  line = Member { kind: :line, id: "free", amount: 0 }
  members: List<Member> = each([], [line, Member { ..line, id: "feb" }])
  made = Match { members, month: february, by: "someone", at: now() }
  expect broken_by(state => state.matches.insert("new", made)).contains("has one line")
}

test "nothing is in two live matches" {
  expect broken_by(state => state.force_match(["feb"])).contains("taken from a live match")
  expect broken_by(state => state.entries.remove(Kind.invoice.key("feb")))
    .contains("taken from a live match")
  expect broken_by(state => {
    state.force_match(["feb"])
    state.set_holder(:invoice, "feb", "feb")
  }).contains("holds each of its members")
}

test "an entry stays in its live match" {
  expect broken_by(
    state => state.set_holder(each(Kind.line, Kind.invoice), each("jan", "feb"), none)
  ).contains("taken from a live match")
}

test "an entry can't name a match that's missing, reversed or not its own" {
  expect broken_by(state => state.set_holder(:invoice, "free", each("missing", "jan", "feb")))
    .contains("only joins")
  stray = Entry { details: details(february, 1), month: february, match_id: "missing" }
  expect broken_by(state => state.entries.insert(Kind.fee.key("new"), stray)).contains("only joins")
  expect broken_by(state => {
    state.force_match(["free"])
    state.set_holder(:fee, "jan", "new")
  }).contains("only joins")

  expect broken_by(state => state.set_holder(:invoice, "jan", "jan"), from: with_reversal())
    .contains("only joins")
}

test "a locked month's matches don't change" {
  expect broken_by(state => state.force_match(["free"], month: january)).contains("never change")
  expect broken_by(state => state.matches.remove("jan")).contains("never change")
}

test "a match isn't booked in some other open month" {
  expect broken_by(state => state.force_match(["free"], month: march)).contains("a match is booked")

  // This line is in March, so its match can't be in February.
  var later = sample()
  later.entries.put(Kind.line.key("free"), Entry { details: details(march, 10), month: march })
  expect broken_by(state => state.force_match(["free"]), from: later).contains("a match is booked")
}

test "a match that's undone or reversed frees its members" {
  expect broken_by(state => state.matches.remove("feb")).contains("frees its members")
  expect broken_by(state => {
    state.force_reversal("jan", february)
    state.set_holder(:invoice, "jan", "jan")
  }).contains("frees its members")
}

// Splits

test "a split is of an invoice, and makes and loses no money" {
  expect broken_by(state => state.force_split(free_invoice())) == ""
  amounts: [Amount; 2] = each([4, 6.01], [4, 5.99], [0, 10], [-1, 11])
  expect broken_by(state => state.force_split(free_invoice(), amounts)).contains("add up")
  expect broken_by(state => state.force_split(Kind.fee.key("jan"))).contains("of an invoice")
}

test "an invoice isn't both split and matched, whichever came first" {
  expect broken_by(state => state.force_split(Kind.invoice.key("feb"))).contains("in no live match")
  expect broken_by(state => state.force_match(["free"]), from: with_split())
    .contains("in no live match")
}

test "a split's parts are new, and are just as it says" {
  for change in 0..5 {
    expect broken_by(state => {
      state.force_split(free_invoice())
      state.change_invoice("a", part => match change {
        0 => part.details.amount = 5
        1 => part.details.date = february.last_day()
        2 => part.details.description = "edited"
        3 => part.month = march
        else => part.part_of = none
      })
    }).contains("makes each of its parts")
  }

  var taken = sample()
  taken.entries.insert(Kind.invoice.key("a"), Entry {
    details: details(february, 4),
    month: february,
  })

  expect broken_by(state => state.force_split(free_invoice()), from: taken)
    .contains("makes each of its parts")
}

test "a split is undone whole, and only in an open month" {
  expect broken_by(state => state.force_undo(), from: with_split()) == ""
  expect broken_by(
    state => state.change_invoice("free", whole => { whole.split = none }),
    from: with_split(),
  ).contains("a split ends only")
  expect broken_by(state => {
    state.force_undo()
    state.entries.remove(free_invoice())
  }, from: with_split()).contains("a split ends only")

  var locked = with_split()
  locked.force_lock(february)
  expect broken_by(state => state.force_undo(), from: copy locked).contains("no entry")

  // With its parts out of the locked month, it's still refused for the split's own month.
  for id in ["a", "b"] {
    locked.change_invoice(id, part => { part.month = march })
  }

  expect broken_by(state => state.force_undo(), from: locked).contains("a split ends only")
}

test "a part isn't added, removed or moved by itself" {
  stray = Entry { details: details(february, 1), month: february, part_of: each("free", "missing") }
  for from in [sample(), with_split()] {
    expect broken_by(state => state.entries.insert(Kind.invoice.key("c"), stray), from: copy from)
      .contains("only with its split")
  }

  expect broken_by(state => {
    state.force_split(free_invoice())
    state.entries.insert(Kind.invoice.key("c"), stray)
  }).contains("only with its split")

  expect broken_by(state => state.entries.remove(Kind.invoice.key("a")), from: with_split())
    .contains("only with its split")
  expect broken_by(
    state => state.change_invoice("a", part => { part.part_of = none }),
    from: with_split(),
  ).contains("only with its split")
}

test "a split is booked in just one month" {
  expect broken_by(state => state.force_split(free_invoice(), month: march))
    .contains("a split is booked")
  expect broken_by(state => state.force_split(free_invoice(), month: january)).contains("no entry")
}

// Locks

test "a lock is never changed or removed, and its month never reopens" {
  expect broken_by(state => {
    _ = state.locks.update(january, lock => { lock.report += " " })
  }).contains("forever")

  expect broken_by(state => state.locks.remove(january)).contains("forever")
  expect broken_by(state => { state.open_from = january }).contains("forever")
}

test "only an owner locks, and only a month that has ended" {
  expect broken_by(state => state.force_lock(february)) == ""
  expect broken_by(state => state.force_lock(february), access.bookkeeper_role).contains("an owner")
  expect broken_by(state => { state.open_from = march }, access.bookkeeper_role)
    .contains("an owner")
  expect broken_by(state => state.force_lock(march)).contains("has ended")
}

test "a month is closed only by its own lock, in its turn" {
  expect broken_by(state => { state.open_from = march }).contains("only a lock closes")
  expect broken_by(state => {
    state.force_lock(february)
    state.open_from = YearMonth { year: 2027, month: 4 }
  }).contains("no later one")

  december = YearMonth { year: 2026, month: 12 }
  expect broken_by(state => state.force_lock(january), from: before_first_lock()) == ""
  expect broken_by(state => state.force_lock(each(december, february)), from: before_first_lock())
    .contains("in turn")
  expect broken_by(state => state.force_lock(december)).contains("forever")
  expect broken_by(state => state.force_lock(january), from: State {}).contains("in turn")
}

test "a lock can't change its own month on the way, or leave it open" {
  expect broken_by(state => {
    state.force_lock(february)
    state.entries.remove(Kind.invoice.key("free"))
  }).contains("no entry")

  expect broken_by(state => {
    books.undo_match(edit state, "feb") catch _ { panic("February is open") }
    state.force_lock(february)
  }).contains("never change")

  for (role, rule) in [(access.owner_role, "has ended"), (access.bookkeeper_role, "an owner")] {
    expect broken_by(state => {
      state.force_lock(february)
      state.open_from = february
    }, role).contains(rule)
  }
}

test "a lock can't be saved with no report, or with another month's" {
  report =
    each("", "\{}", reports.text(sample(), january) else "", reports.text(sample(), march) else "")
  expect broken_by(state => {
    state.force_lock(february)
    _ = state.locks.update(february, lock => { lock.report = report })
  }).contains("headed by its month")
}

// Signing

test "nobody signs for someone else, or for another time" {
  (by, at) = each(("someone else", now()), ("someone", now() - 1ms))
  expect broken_by(state => {
    state.force_match(["free"])
    _ = state.matches.update("new", made => { made = Match { ..made, by, at } })
  }).contains("who made it")

  expect broken_by(state => {
    state.force_reversal("jan", february)
    _ = state.reversals.update("jan", reversal => { reversal = Reversal { ..reversal, by, at } })
  }).contains("who made it")

  expect broken_by(state => {
    state.force_split(free_invoice())
    state.change_invoice("free", whole => {
      whole.split = whole.split.map(split => Split { ..split, by, at })
    })
  }).contains("who made it")

  expect broken_by(state => {
    state.force_lock(february)
    _ = state.locks.update(february, lock => { lock = Lock { ..lock, by, at } })
  }).contains("who made it")
}

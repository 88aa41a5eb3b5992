// The tests in rules/ break each rule on purpose. The mutations never do, so nothing else would
// notice if a rule were weakened or removed. This file has the salon and the changes that they use.
import server/saved_state
import ./helpers { on }
import ./ledger { Adjustment, Cause }
import ./roles { Role }
import ./work { Fee, Reason, TicketNumber }

// The sample's work is all in one month.
fn march(day: Int) -> time.Date { on("2027-03-01").with_day(day) }

fn aois_set(status: Status) -> NailSet {
  NailSet {
    artist_id: "aoi",
    ticket: if status is :accepted { "1" } else { "2" },
    customer: "Yui",
    design: "",
    done_on: march(1),
    guarantee_days: 7,
    fee: Private("aoi", Fee { price: 10_000, rate: 40 }),
    handed_in_at: Moment.epoch(),
    status,
  }
}

fn mios_repair(set_id: Str, day: Int) -> Repair {
  Repair {
    set_id,
    artist_id: "mio",
    done_on: march(day),
    fingers: [:left_ring],
    note: "",
    handed_in_at: Moment.epoch(),
  }
}

fn line(artist_id: Str, cause: Cause, yen: Int) -> Private<Line> {
  Private(artist_id, Line { cause, yen, fingers: [] })
}

fn posting(artist_id: Str, set_id: Str, yen: Int) -> Posting {
  Posting {
    kind: :set,
    set_id,
    done_on: march(1),
    counts_on: march(1),
    lines: [line(artist_id, :own_set, yen)],
  }
}

fn bonus() -> Private<Adjustment> { Private("aoi", Adjustment { yen: 500, reason: "Thanks" }) }

// Aoi has been paid for one set, and has another that's waiting. Mio's repairs are all waiting.
fn sample() -> State {
  var db = State { open_from: march(1) }
  for id in ["aoi", "mio"] { db.names.insert(id, "Someone") }
  db.sets.insert("paid", aois_set(:accepted))
  db.ledger.insert("paid", posting("aoi", "paid", 4_000))
  db.sets.insert("new", aois_set(:waiting))
  db.repairs.insert("in time", mios_repair("paid", 8))
  db.repairs.insert("too late", mios_repair("paid", 9))
  db.repairs.insert("too soon", mios_repair("new", 2))
  db.adjustments.insert(("aoi", march(1), "old"), bonus())
  db
}

// The sample's waiting set has a repair, so a correction of it has to keep its number.
fn ticket_for(set_id: Str) -> TicketNumber {
  if set_id == "new" { "2" } else { "3" }
}

// Returns the name of the rule that stops this edit, or "" if none does.
fn broken_by(user_id: Str, make_edit: fn(edit State)) -> Text {
  broken_from(sample(), user_id, make_edit)
}

fn broken_from(before: State, user_id: Str, make_edit: fn(edit State)) -> Text {
  broken_in(change_by(user_id), before, make_edit)
}

fn change_by(user_id: Str) -> saved_state.Tx {
  role = if user_id == "owner" { Role.owner } else { Role.artist }
  saved_state.fake_tx(user_id, march(20).start_of_day(), role.rank)
}

fn broken_in(take tx: saved_state.Tx, before: State, make_edit: fn(edit State)) -> Text {
  var after = copy before
  make_edit(edit after)
  saved_state.run_rules(before, after, edit tx)
  if tx.broken_rule is some(rule) { "{rule.text()}" } else { "" }
}

// ## Accepting

fn accept_new_set(edit db: State, yen: Int) {
  db.sets.put("new", NailSet { ..aois_set(:waiting), status: :accepted })
  db.ledger.insert("new", posting("aoi", "new", yen))
}

fn accept(edit db: State, repair_id: Str) {
  _ = db.repairs.update(repair_id, repair => { repair.status = :accepted })
}

fn pay(edit db: State, repair_id: Str, to_id: Str = "mio", lost: Int = 400, gained: Int = 400) {
  var moved = posting("aoi", "paid", 0)
  (moved.kind, moved.done_on, moved.counts_on) = (:repair, march(8), march(8))
  moved.lines = [line("aoi", :lost_to(to_id), -lost), line(to_id, :gained_from("aoi"), gained)]
  db.ledger.insert(repair_id, moved)
}

// Accepts the set or the repair that has this id, and spoils its posting.
fn accept_with(edit db: State, id: Str, spoil: fn(edit Posting)) {
  if db.sets.has(id) {
    accept_new_set(edit db, 4_000)
  } else {
    accept(edit db, id)
    pay(edit db, id)
  }

  _ = db.ledger.update(id, spoil)
}

// ## Taking back

fn paid_repair() -> State {
  var db = sample()
  accept(edit db, "in time")
  pay(edit db, "in time")
  db
}

fn reason_for(artist_id: Str, words: Reason = "No.") -> Private<Reason> {
  Private(artist_id, words)
}

// Takes back the repair of `paid_repair`, as settling would.
fn undo_repair(edit db: State) {
  repair = db.repairs.get("in time") else panic("it's in the sample")
  paid = db.ledger.get("in time") else panic("it has been paid")
  db.former_repairs.insert(("in time", 0), repair)
  db.repairs.put("in time", Repair { ..repair, status: :returned("No.") })
  db.ledger.insert("back", Posting {
    ..paid,
    repair_turn: ("in time", 0),
    is_reversed: true,
    reason: reason_for(repair.artist_id),
  })
}

fn broken_by_undoing_repair(spoil: fn(edit State)) -> Text {
  broken_from(paid_repair(), "owner", db => {
    undo_repair(edit db)
    spoil(edit db)
  })
}

// Takes back the set of `paid_repair`, as settling would.
fn undo_set(edit db: State) {
  for (id, paid) in db.ledger.all().to_list() {
    db.ledger.insert("{id}-cancelled", Posting {
      ..paid,
      is_reversed: true,
      cancels: id,
      reason: reason_for("aoi"),
    })
  }

  repair = db.repairs.get("in time") else panic("it's in the sample")
  db.former_repairs.insert(("in time", 0), repair)
  db.repairs.put("in time", Repair { ..repair, status: :waiting })
  db.former_sets.insert(("paid", 0), aois_set(:accepted))
  db.sets.put("paid", NailSet { ..aois_set(:accepted), status: :returned("No.") })
}

fn broken_by_undoing_set(spoil: fn(edit State)) -> Text {
  broken_from(paid_repair(), "owner", db => {
    undo_set(edit db)
    spoil(edit db)
  })
}

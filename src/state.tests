// These tests break each rule on purpose. The mutations never do, so nothing else would notice if a
// rule were weakened or removed.
import server/private_rows { Private }
import ./helpers { on }
import ./ledger { Cause, Line }
import ./months
import ./work { Fee, Reason, Status, TicketNumber }

// The sample's work is all in one month.
fn march(day: Int) -> time.Date { on("2027-03-01").with_day(day) }

fn aois_set(status: Status) -> NailSet {
  NailSet {
    artist_id: "aoi",
    ticket: if status is :accepted { "1" } else { "2" },
    customer: "Yui",
    design: "",
    done_on: march(1),
    guarantee_days: 7,
    fee: Private("aoi", Fee { price: 10_000, rate: 40 }),
    handed_in_at: Moment.epoch(),
    status,
  }
}

fn mios_repair(set_id: Str, day: Int) -> Repair {
  Repair {
    set_id,
    artist_id: "mio",
    done_on: march(day),
    fingers: [:left_ring],
    note: "",
    handed_in_at: Moment.epoch(),
  }
}

fn line(artist_id: Str, cause: Cause, yen: Int) -> Private<Line> {
  Private(artist_id, Line { cause, yen, fingers: [] })
}

fn posting(artist_id: Str, set_id: Str, yen: Int) -> Posting {
  Posting {
    kind: :set,
    set_id,
    done_on: march(1),
    counts_on: march(1),
    lines: [line(artist_id, :own_set, yen)],
  }
}

fn bonus() -> Private<Adjustment> { Private("aoi", Adjustment { yen: 500, reason: "Thanks" }) }

// Aoi has been paid for one set, and has another that's waiting. Mio's repairs are all waiting.
fn sample() -> State {
  var db = State { open_from: march(1) }
  for id in ["aoi", "mio"] { db.names.insert(id, "Someone") }
  db.sets.insert("paid", aois_set(:accepted))
  db.ledger.insert("paid", posting("aoi", "paid", 4_000))
  db.sets.insert("new", aois_set(:waiting))
  db.repairs.insert("in time", mios_repair("paid", 8))
  db.repairs.insert("too late", mios_repair("paid", 9))
  db.repairs.insert("too soon", mios_repair("new", 2))
  db.adjustments.insert(("aoi", march(1), "old"), bonus())
  db
}

// The sample's waiting set has a repair, so a correction of it has to keep its number.
fn ticket_for(set_id: Str) -> TicketNumber {
  if set_id == "new" { "2" } else { "3" }
}

// Returns the name of the rule that stops this edit, or "" if none does.
fn broken_by(user_id: Str, make_edit: fn(edit State)) -> Text {
  broken_from(sample(), user_id, make_edit)
}

fn broken_from(before: State, user_id: Str, make_edit: fn(edit State)) -> Text {
  broken_in(change_by(user_id), before, make_edit)
}

fn change_by(user_id: Str) -> saved_state.Tx {
  role = if user_id == "owner" { Role.owner } else { Role.artist }
  saved_state.fake_tx(user_id, march(20).start_of_day(), role.rank)
}

fn broken_in(take tx: saved_state.Tx, before: State, make_edit: fn(edit State)) -> Text {
  var after = copy before
  make_edit(edit after)
  saved_state.run_rules(before, after, edit tx)
  if tx.broken_rule is some(rule) { "{rule.text()}" } else { "" }
}

test "only an owner can set someone else's name" {
  expect broken_by(each("aoi", "owner"), db => db.names.put("aoi", "Aoi")) == ""
  expect broken_by("mio", db => db.names.put("aoi", "Aoi")).contains("someone else's name")
}

test "nobody is added or renamed so that they can't be told from a colleague" {
  var before = sample()
  before.names.put("aoi", "田中 アオイ")
  id = each("mio", "newcomer")
  expect broken_from(before, "owner", db => db.names.put(id, "田中 アオ")) == ""

  name: UserName = each(
    "田中 アオイ",
    "田中アオイ",
    "田中\u{3000}ｱｵｲ",
    "田中 アオイ\u{ad}",
    "\u{200e}",
    "田中\u{2800}アオイ",
    "\u{202e}イオア 中田",
  )
  expect broken_from(before, "owner", db => db.names.put(id, name)).contains("name of their own")
}

test "only its artist can hand in, correct or withdraw a set" {
  (other, id) = (each("mio", "owner"), each("new", "another"))
  corrected = NailSet { ..aois_set(:waiting), ticket: ticket_for(id), design: "French" }
  expect broken_by("aoi", db => db.sets.put(id, corrected)) == ""
  expect broken_by(other, db => db.sets.put(id, corrected)).contains("only its artist")
  expect broken_by(other, db => db.sets.remove("new")).contains("only its artist")

  stolen = NailSet { ..aois_set(:waiting), artist_id: other }
  expect broken_by(other, db => db.sets.put("new", stolen)).contains("only its artist")
}

fn accept_new_set(edit db: State, yen: Int) {
  db.sets.put("new", NailSet { ..aois_set(:waiting), status: :accepted })
  db.ledger.insert("new", posting("aoi", "new", yen))
}

test "only an owner can accept or return a set" {
  expect broken_by("owner", db => accept_new_set(edit db, 4_000)) == ""
  expect broken_by("aoi", db => accept_new_set(edit db, 4_000)).contains("only an owner")
  expect broken_by("mio", db => db.sets.put("new", aois_set(:returned("No."))))
    .contains("only an owner")
}

test "no ticket is handed in twice, and an older duplicate can be put right but not paid" {
  duplicate = NailSet { ..aois_set(:waiting), ticket: "01" }
  expect broken_by("aoi", db => db.sets.put("another", duplicate)).contains("same ticket")

  var before = sample()
  before.sets.put("new", duplicate)
  before.repairs.remove("too soon")
  expect broken_from(before, "owner", db => {
    db.sets.put("new", NailSet { ..duplicate, status: :accepted })
    db.ledger.insert("new", posting("aoi", "new", 4_000))
  }).contains("same ticket")

  returned = NailSet { ..duplicate, status: :returned("No.") }
  expect broken_from(before, "owner", db => db.sets.put("new", returned)) == ""
  expect broken_from(before, "aoi", db => db.sets.put("new", aois_set(:waiting))) == ""
}

test "accepted work and its earnings never change" {
  extended = NailSet { ..aois_set(:accepted), guarantee_days: 14 }
  expect broken_by("aoi", db => db.sets.put("paid", extended)).contains("never change")
  expect broken_by("owner", db => db.ledger.put("paid", posting("mio", "paid", 4_000)))
    .contains("never change")
}

test "a set pays exactly its commission, and nothing while it waits" {
  wrong = each(3_999, 4_001)
  expect broken_by("owner", db => accept_new_set(edit db, wrong)).contains("add up")
  expect broken_by("owner", db => db.ledger.put("new", posting("aoi", "new", 4_000)))
    .contains("money only moves")
}

test "the posting that accepts a set isn't reversed" {
  rule = broken_by("owner", db => accept_with(edit db, "new", it => { it.is_reversed = true }))
  expect rule.contains("add up")
}

fn accept(edit db: State, repair_id: Str) {
  _ = db.repairs.update(repair_id, repair => { repair.status = :accepted })
}

fn pay(edit db: State, repair_id: Str, to_id: Str = "mio", lost: Int = 400, gained: Int = 400) {
  var moved = posting("aoi", "paid", 0)
  (moved.kind, moved.done_on, moved.counts_on) = (:repair, march(8), march(8))
  moved.lines = [line("aoi", :lost_to(to_id), -lost), line(to_id, :gained_from("aoi"), gained)]
  db.ledger.insert(repair_id, moved)
}

test "money moves for a repair when an owner accepts it, and at no other time" {
  expect broken_by("owner", db => {
    accept(edit db, "in time")
    pay(edit db, "in time")
  }) == ""

  expect broken_by("mio", db => accept(edit db, "in time")).contains("only an owner")
  expect broken_by("owner", db => pay(edit db, "in time")).contains("money only moves")
  expect broken_by("owner", db => accept(edit db, "in time")).contains("last worked")
}

test "a repair moves exactly its fingers' shares, to its own artist" {
  (to_id, lost, gained, rule) = each(
    ("mio", 400, 401, "add up"),
    ("mio", 800, 800, "last worked"),
    ("rin", 400, 400, "last worked"),
  )
  expect broken_by("owner", db => {
    accept(edit db, "in time")
    pay(edit db, "in time", to_id, lost, gained)
  }).contains(rule)
}

test "a repair isn't accepted after the guarantee, or before its set" {
  id = each("too late", "too soon")
  expect broken_by("owner", db => accept(edit db, id)).contains("guarantee")
}

test "only its artist can hand in or withdraw a repair" {
  other = each("aoi", "owner")
  expect broken_by("mio", db => db.repairs.remove("in time")) == ""
  expect broken_by(other, db => db.repairs.remove("in time")).contains("only its artist")
  expect broken_by(other, db => db.repairs.put("more", mios_repair("paid", 2)))
    .contains("only its artist")
}

test "a repair has a set, and a day that has come" {
  expect broken_by("aoi", db => db.sets.remove("new")).contains("set exists")
  expect broken_by("mio", db => db.repairs.put("more", mios_repair("gone", 2)))
    .contains("set exists")
  expect broken_by("mio", db => db.repairs.put("more", mios_repair("paid", 21))).contains("future")
}

test "a set isn't given a day more than 90 days ago, but may keep one" {
  id = each("new", "another")
  oldest = NailSet { ..aois_set(:waiting), ticket: ticket_for(id), done_on: on("2026-12-20") }
  too_old = NailSet { ..oldest, done_on: on("2026-12-19") }
  expect broken_by("aoi", db => db.sets.put(id, oldest)) == ""
  expect broken_by("aoi", db => db.sets.put(id, too_old)).contains("90 days ago")

  var before = sample()
  before.sets.put(id, too_old)
  expect broken_from(before, "aoi", db => db.sets.put(id, NailSet { ..too_old, design: "Gel" }))
    == ""
}

test "a repair stays on the ticket that it was entered on" {
  renumbered = NailSet { ..aois_set(:waiting), ticket: "3" }
  expect broken_by("aoi", db => db.sets.put("new", renumbered)).contains("stays on the ticket")
  expect broken_by("mio", db => db.repairs.put("too soon", mios_repair("paid", 2)))
    .contains("stays on the ticket")

  var unrepaired = sample()
  unrepaired.repairs.remove("too soon")
  expect broken_from(unrepaired, "aoi", db => db.sets.put("new", renumbered)) == ""
}

test "only an owner can set the terms" {
  expect broken_by("owner", db => { db.terms.rate = 50 }) == ""
  expect broken_by("aoi", db => { db.terms.guarantee_days = 0 }).contains("set the terms")
  expect broken_by("aoi", db => db.rates.put("aoi", Private("aoi", 90))).contains("set the terms")
}

test "only an owner closes a month, and nobody reopens it or adds to it" {
  february = time.Date { year: 2027, month: 2, day: 28 }
  all_open = State { ..sample(), open_from: february.with_day(1) }
  expect broken_from(all_open, "owner", db => { db.open_from = march(1) }) == ""
  expect broken_from(all_open, "aoi", db => { db.open_from = march(1) }).contains("closes a month")
  expect broken_by("owner", db => { db.open_from = february }).contains("closes a month")

  expect broken_by("owner", db => db.adjustments.put(("aoi", february, "new"), bonus()))
    .contains("closes a month")
  late = Posting { ..posting("aoi", "new", 4_000), counts_on: february }
  expect broken_by("owner", db => db.ledger.put("new", late)).contains("closes a month")
}

test "only an owner adds an adjustment, and nobody removes one" {
  expect broken_by("owner", db => db.adjustments.put(("aoi", march(2), "new"), bonus())) == ""
  expect broken_by("aoi", db => db.adjustments.put(("aoi", march(2), "new"), bonus()))
    .contains("move money")
  expect broken_by("owner", db => db.adjustments.remove(("aoi", march(1), "old")))
    .contains("never change")
}

test "nobody who has earnings or an adjustment is removed" {
  var db = sample()
  if each(true, false) { db.ledger.clear() } else { db.adjustments.clear() }
  expect broken_from(db, "owner", after => after.names.remove("aoi")).contains("on the payroll")
  expect broken_by("owner", after => after.names.remove("mio")) == ""
}

test "a month isn't closed in part, or before it has ended" {
  day = each(march(2), on("2027-04-01"))
  expect broken_by("owner", db => { db.open_from = day }).contains("closed whole")
}

test "no month that has pay is closed along with a later one" {
  (day, is_unseen) = each(
    (on("2026-11-30"), false),
    (on("2026-12-01"), true),
    (on("2027-01-31"), true),
    (on("2027-02-01"), false),
  )
  var before = State { ..sample(), open_from: on("2026-12-01") }
  if each(true, false) {
    before.adjustments.insert(("aoi", day, "early"), bonus())
  } else {
    _ = before.ledger.update("paid", it => { it.counts_on = day })
  }

  rule = broken_from(before, "owner", db => { db.open_from = march(1) })
  expect if is_unseen { rule.contains("along with a later one") } else { rule == "" }
}

test "an adjustment that's on no payroll doesn't stop a close" {
  var before = State { ..sample(), open_from: on("2026-12-01") }
  left_over = Private("withdrawn", Adjustment { yen: 500, reason: "Welcome" })
  before.adjustments.insert(("withdrawn", on("2026-12-15"), "early"), left_over)
  expect months.to_close_before(before, on("2027-02-01").year_month()) is none
  expect broken_from(before, "owner", db => { db.open_from = march(1) }) == ""
}

// Accepts the set or the repair that has this id, and spoils its posting.
fn accept_with(edit db: State, id: Str, spoil: fn(edit Posting)) {
  if db.sets.has(id) {
    accept_new_set(edit db, 4_000)
  } else {
    accept(edit db, id)
    pay(edit db, id)
  }

  _ = db.ledger.update(id, spoil)
}

test "money counts on the day of its work, unless that month has been closed" {
  (id, done_on) = each(("new", march(1)), ("in time", march(8)))
  (open_from, right_day) = each((march(1), done_on), (on("2027-04-01"), on("2027-04-01")))
  before = State { ..sample(), open_from }
  for day in [right_day, right_day.with_day(9), on("2027-04-30")] {
    rule =
      broken_from(before, "owner", db => accept_with(edit db, id, it => { it.counts_on = day }))
    expect if day == right_day { rule == "" } else { rule.contains("counts on the day") }
  }
}

test "a posting has the day of its own entry" {
  id = each("new", "in time")
  expect broken_by("owner", db => {
    accept_with(edit db, id, it => {
      (it.done_on, it.counts_on) = (on("2027-04-02"), on("2027-04-02"))
    })
  }).contains("its own set and day")
}

test "even a repair that moves no money is booked, against its own set" {
  var before = sample()
  before.repairs.put("own", Repair { ..mios_repair("paid", 1), artist_id: "aoi" })
  expect broken_from(before, "owner", db => accept(edit db, "own")).contains("its own set")

  set_id = each("paid", "new")
  rule = broken_from(before, "owner", db => {
    accept(edit db, "own")
    db.ledger.insert("own", Posting { ..posting("aoi", set_id, 0), kind: :repair, lines: [] })
  })

  expect if set_id == "paid" { rule == "" } else { rule.contains("its own set") }
}

test "nobody else can hand returned work in again" {
  var before = sample()
  before.sets.put("new", aois_set(:returned("No.")))
  before.repairs.put("in time", Repair { ..mios_repair("paid", 8), status: :returned("No.") })
  for user_id in ["aoi", "mio", "owner"] {
    for_set = broken_from(before, user_id, db => db.sets.put("new", aois_set(:waiting)))
    expect if user_id == "aoi" { for_set == "" } else { for_set.contains("only its artist") }
    for_repair =
      broken_from(before, user_id, db => db.repairs.put("in time", mios_repair("paid", 8)))
    expect if user_id == "mio" { for_repair == "" } else { for_repair.contains("only its artist") }
  }
}

// Returns the id of a new account.
fn add_account(edit tx: saved_state.Tx, is_disabled: Bool) -> Text {
  id = copy members.add_account(edit tx, "rin", members.no_password(), database).id
  if is_disabled {
    members.disable(edit tx, id, members.allowed_by_app(), database)
  }

  id
}

type Act = withdraw | accept | correct

test "another's entry is only withdrawn by an owner, if it's returned and its artist is disabled" {
  (user_id, is_disabled, is_set) = (each("owner", "mio"), each(true, false), each(true, false))
  (status, act) =
    (each(Status.waiting, Status.returned("No.")), each(Act.withdraw, Act.accept, Act.correct))
  var before = sample(), tx = change_by(user_id)
  artist_id = add_account(edit tx, is_disabled)
  fee = Private(artist_id, Fee { price: 10_000, rate: 40 })
  set = NailSet { ..aois_set(status), artist_id, ticket: "3", fee }
  repair = Repair { ..mios_repair("paid", 8), artist_id, status }
  before.sets.insert("left", set)
  before.repairs.insert("redone", repair)

  rule = broken_in(tx, before, db => match (act, is_set) {
    (:withdraw, true) => db.sets.remove("left")
    (:withdraw, false) => db.repairs.remove("redone")
    (:correct, true) => db.sets.put("left", NailSet { ..set, design: "Gel", status: :waiting })
    (:correct, false) =>
      db.repairs.put("redone", Repair { ..repair, note: "Gel", status: :waiting })
    (:accept, true) => {
      db.sets.put("left", NailSet { ..set, status: :accepted })
      db.ledger.insert("left", posting(artist_id, "left", 4_000))
    }
    (:accept, false) => {
      accept(edit db, "redone")
      pay(edit db, "redone", to_id: artist_id)
    }
  })

  if act is :accept and status is :waiting {
    expect if user_id == "owner" { rule == "" } else { rule.contains("only an owner") }
  } else {
    is_allowed =
      user_id == "owner" and is_disabled and status is :returned(_) and act is not :correct
    expect if is_allowed { rule == "" } else { rule.contains("only its artist") }
  }
}

test "an artist can't choose a set's rate or guarantee" {
  id = each("new", "another")
  usual = NailSet { ..aois_set(:waiting), ticket: ticket_for(id), design: "French" }
  longer = NailSet { ..usual, guarantee_days: 8 }
  dearer = NailSet { ..usual, fee: Private("aoi", Fee { price: 10_000, rate: 50 }) }
  expect broken_by("aoi", db => db.sets.put(id, longer)).contains("keeps the guarantee")
  expect broken_by("aoi", db => db.sets.put(id, dearer)).contains("its artist's rate")

  var raised = sample()
  raised.rates.put("aoi", Private("aoi", 50))
  expect broken_from(raised, "aoi", db => db.sets.put(id, dearer)) == ""
  expect broken_from(raised, "aoi", db => db.sets.put(id, usual)).contains("its artist's rate")
}

test "an owner's own set can't be given another rate as it's accepted" {
  own = NailSet {
    ..aois_set(:waiting),
    artist_id: "owner",
    fee: Private("owner", Fee { price: 10_000, rate: 40 }),
  }

  var before = State { ..sample(), terms: Terms { rate: 100 } }
  before.sets.put("new", own)
  for rate in [40, 100] {
    rule = broken_from(before, "owner", db => {
      fee = Private("owner", Fee { price: 10_000, rate })
      db.sets.put("new", NailSet { ..own, fee, status: :accepted })
      db.ledger.insert("new", posting("owner", "new", 100 * rate))
    })

    expect if rate == 40 { rule == "" } else { rule.contains("changes nothing that was handed in") }
  }
}

test "no part of an entry changes as it's accepted or returned, whoever's it is" {
  (artist_id, status) = (each("aoi", "owner"), each(Status.accepted, Status.returned("No.")))
  set = NailSet {
    ..aois_set(:waiting),
    artist_id,
    fee: Private(artist_id, Fee { price: 10_000, rate: 40 }),
  }

  repair = Repair { ..mios_repair("paid", 8), artist_id }
  var before = sample()
  before.sets.put("new", set)
  before.repairs.put("in time", repair)
  rule: Text = if artist_id == "owner" {
    "changes nothing that was handed in"
  } else {
    "only its artist"
  }

  for altered in [
    NailSet { ..set, ticket: "02" },
    NailSet { ..set, customer: "Emi" },
    NailSet { ..set, design: "French" },
    NailSet { ..set, done_on: march(2) },
    NailSet { ..set, guarantee_days: 8 },
    NailSet { ..set, fee: Private(artist_id, Fee { price: 20_000, rate: 40 }) },
    NailSet { ..set, fee: Private(artist_id, Fee { price: 10_000, rate: 100 }) },
    NailSet { ..set, handed_in_at: march(1).start_of_day() },
  ] {
    expect broken_from(before, "owner", db => db.sets.put("new", NailSet { ..altered, status }))
      .contains(rule)
  }

  for altered in [
    Repair { ..repair, set_id: "new" },
    Repair { ..repair, done_on: march(7) },
    Repair { ..repair, fingers: [:left_ring, :left_thumb] },
    Repair { ..repair, note: "Lifting" },
    Repair { ..repair, handed_in_at: march(1).start_of_day() },
  ] {
    expect broken_from(before, "owner", db => db.repairs.put("in time", Repair {
      ..altered,
      status,
    })).contains(rule)
  }

  // Nor does an entry skip being handed in.
  expect broken_from(before, "owner", db => db.repairs.put("more", Repair { ..repair, status }))
    .contains(rule)
}

test "a price, a rate or an adjustment isn't saved for a colleague to read" {
  open_to_mio = NailSet {
    ..aois_set(:returned("No.")),
    fee: Private("mio", Fee { price: 1, rate: 40 }),
  }

  before = sample()
  var after = copy before
  after.sets.put("new", open_to_mio)
  expect not rules.secrets_are_their_artists(before, after)

  expect broken_by("owner", db => db.rates.put("aoi", Private("mio", 50))).contains("is private")
  expect broken_by("owner", db => db.adjustments.put(("mio", march(2), "new"), bonus()))
    .contains("is private")
}

test "a share goes by the day of the work, and within a day by the order of handing in" {
  (id, day, is_last) = each(("z", 7, false), ("a", 8, false), ("z", 8, true))
  var before = sample()
  accept(edit before, "in time")
  pay(edit before, "in time")
  before.repairs.insert(id, Repair { ..mios_repair("paid", day), artist_id: "rin" })

  for (from_id, yen) in [("mio", 0), ("mio", 400), ("aoi", 400), ("mio", 800)] {
    rule = broken_from(before, "owner", db => {
      accept_with(edit db, id, it => {
        (it.done_on, it.counts_on) = (march(day), march(day))
        it.lines = [line(from_id, :lost_to("rin"), -yen), line("rin", :gained_from(from_id), yen)]
      })
    })

    is_right = from_id == "mio" and yen == if is_last { 400 } else { 0 }
    expect if is_right { rule == "" } else { rule.contains("last worked") }
  }
}

fn paid_repair() -> State {
  var db = sample()
  accept(edit db, "in time")
  pay(edit db, "in time")
  db
}

fn reason_for(artist_id: Str, words: Reason = "No.") -> Private<Reason> {
  Private(artist_id, words)
}

// Takes back the repair of `paid_repair`, as settling would.
fn undo_repair(edit db: State) {
  repair = db.repairs.get("in time") else panic("it's in the sample")
  paid = db.ledger.get("in time") else panic("it has been paid")
  db.former_repairs.insert(("in time", 0), repair)
  db.repairs.put("in time", Repair { ..repair, status: :returned("No.") })
  db.ledger.insert("back", Posting {
    ..paid,
    repair_turn: ("in time", 0),
    is_reversed: true,
    reason: reason_for(repair.artist_id),
  })
}

test "only an owner takes back a repair" {
  expect broken_from(paid_repair(), "owner", db => undo_repair(edit db)) == ""
  expect broken_from(paid_repair(), "mio", db => undo_repair(edit db)).contains("only an owner")
  expect broken_from(paid_repair(), "aoi", db => undo_repair(edit db)).contains("only its artist")
}

fn broken_by_undoing_repair(spoil: fn(edit State)) -> Text {
  broken_from(paid_repair(), "owner", db => {
    undo_repair(edit db)
    spoil(edit db)
  })
}

test "a repair that's taken back is returned, is kept as it was, and gives up its shares" {
  expect broken_by_undoing_repair(db => db.ledger.remove("back")).contains("last worked")
  expect broken_by_undoing_repair(db => db.ledger.remove("in time")).contains("never change")
  expect broken_by_undoing_repair(db => db.former_repairs.remove(("in time", 0)))
    .contains("only be taken back")
  expect broken_by_undoing_repair(db => db.repairs.put("in time", mios_repair("paid", 8)))
    .contains("only be taken back")
  expect broken_by_undoing_repair(db => {
    _ = db.former_repairs.update(("in time", 0), it => { it.note = "Lifting" })
  }).contains("only be taken back")

  expect broken_by_undoing_repair(db => {
    _ = db.ledger.update("back", it => { (it.done_on, it.counts_on) = (march(9), march(9)) })
  }).contains("its own set and day")
}

test "nothing is given back without a repair being taken back" {
  expect broken_from(paid_repair(), "owner", db => {
    undo_repair(edit db)
    db.former_repairs.remove(("in time", 0))
    accept(edit db, "in time")
  }).contains("money only moves")
}

// Takes back the set of `paid_repair`, as settling would.
fn undo_set(edit db: State) {
  for (id, paid) in db.ledger.all().to_list() {
    db.ledger.insert("{id}-cancelled", Posting {
      ..paid,
      is_reversed: true,
      cancels: id,
      reason: reason_for("aoi"),
    })
  }

  repair = db.repairs.get("in time") else panic("it's in the sample")
  db.former_repairs.insert(("in time", 0), repair)
  db.repairs.put("in time", Repair { ..repair, status: :waiting })
  db.former_sets.insert(("paid", 0), aois_set(:accepted))
  db.sets.put("paid", NailSet { ..aois_set(:accepted), status: :returned("No.") })
}

fn broken_by_undoing_set(spoil: fn(edit State)) -> Text {
  broken_from(paid_repair(), "owner", db => {
    undo_set(edit db)
    spoil(edit db)
  })
}

test "only an owner takes back a set" {
  expect broken_by_undoing_set(_ => {}) == ""
  expect broken_from(paid_repair(), each("aoi", "mio"), db => undo_set(edit db))
    .contains("only its artist")
}

test "a set that an older release paid on another's ticket can be taken back" {
  var before = paid_repair()
  before.sets.insert("twice", NailSet { ..aois_set(:accepted), ticket: "01" })
  before.ledger.insert("twice", posting("aoi", "twice", 4_000))
  expect broken_from(before, "owner", db => {
    undo_set(edit db)
    db.ledger.remove("twice-cancelled")
  }) == ""
}

test "taking back a set cancels each of its postings exactly, and its repairs wait again" {
  id = each("paid-cancelled", "in time-cancelled")
  expect broken_by_undoing_set(db => db.ledger.remove(id)).contains("last worked")
  expect broken_by_undoing_set(db => {
    _ = db.ledger.update(id, it => { (it.done_on, it.counts_on) = (march(9), march(9)) })
  }).contains("its own set and day")

  expect broken_by_undoing_set(db => {
    _ = db.ledger.update(id, it => { it.set_turn = 1 })
  }).contains("money only moves")

  expect broken_by_undoing_set(db => {
    db.former_repairs.remove(("in time", 0))
    accept(edit db, "in time")
  }).contains("last worked")
}

test "what taking back adds has that entry's reason, which is private to its artist" {
  wrong: Private<Reason>? = each(none, reason_for("mio", "Yes."), reason_for("aoi"))
  expect broken_by_undoing_repair(db => {
    _ = db.ledger.update("back", it => { it.reason = wrong })
  }).contains("keeps its reason")
}

test "all that's cancelled with a set has the set's reason, which a repairer can't read" {
  id = each("paid-cancelled", "in time-cancelled")
  wrong: Private<Reason>? = each(none, reason_for("aoi", "Yes."), reason_for("mio"))
  expect broken_by_undoing_set(db => {
    _ = db.ledger.update(id, it => { it.reason = wrong })
  }).contains("keeps its reason")
}

test "an acceptance has no reason, and a saved reason never changes" {
  id = each("new", "in time")
  expect broken_by("owner", db => accept_with(edit db, id, it => { it.reason = reason_for("aoi") }))
    .contains("keeps its reason")

  var before = paid_repair()
  undo_repair(edit before)
  expect broken_from(before, "owner", db => {
    _ = db.ledger.update("back", it => { it.reason = reason_for("mio", "Yes.") })
  }).contains("never change")
}

test "a set that's taken back is kept as it was, for good" {
  expect broken_by_undoing_set(db => db.former_sets.remove(("paid", 0)))
    .contains("only be taken back")
  expect broken_by_undoing_set(db => {
    _ = db.former_sets.update(("paid", 0), it => { it.customer = "Kato" })
  }).contains("only be taken back")

  var before = paid_repair()
  undo_set(edit before)
  expect broken_from(before, "owner", db => db.former_sets.remove(("paid", 0)))
    .contains("never change")
}

test "an owner's own entries don't change as they're taken back" {
  var before = paid_repair()
  _ = before.sets.update("paid", it => { it.artist_id = "owner" })
  _ = before.repairs.update("in time", it => { it.artist_id = "owner" })
  expect broken_from(before, "owner", db => {
    set = before.sets.get("paid") else panic("it's in the sample")
    undo_set(edit db)
    db.former_sets.put(("paid", 0), set)
    db.sets.put("paid", NailSet { ..set, status: :returned("No.") })
    if each(true, false) {
      _ = db.sets.update("paid", it => { it.design = "Gel" })
    } else {
      _ = db.repairs.update("in time", it => { it.note = "Lifting" })
    }
  }).contains("changes nothing that was handed in")
}

test "a set that has been taken back is handed in at the rate that it was accepted at" {
  var before = State { ..paid_repair(), terms: Terms { rate: 50 } }
  undo_set(edit before)
  for rate in [40, 50] {
    fee = Private("aoi", Fee { price: 9_000, rate })
    again = NailSet { ..aois_set(:accepted), fee, status: :waiting }
    rule = broken_from(before, "aoi", db => db.sets.put("paid", again))
    expect if rate == 40 { rule == "" } else { rule.contains("it was accepted at") }
  }
}

test "a set, a gain and a loss can't be passed off as one another" {
  (id, at, wrong) = each(
    ("new", 0, line("aoi", :gained_from("mio"), 4_000)),
    ("in time", 0, line("aoi", :gained_from("mio"), -400)),
    ("in time", 0, line("aoi", :lost_to("rin"), -400)),
    ("in time", 1, line("mio", :lost_to("mio"), 400)),
    ("in time", 1, line("mio", :own_set, 400)),
  )
  expect broken_by("owner", db => accept_with(edit db, id, it => { it.lines[at] = wrong }))
    .contains("a repair's gains")
}

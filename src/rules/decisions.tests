import server/saved_state
import ../state { Terms, database }
import ../work { Fee }

// ## Whose entry it is

test "only its artist can hand in, correct or withdraw a set" {
  (other, id) = (each("mio", "owner"), each("new", "another"))
  corrected = NailSet { ..aois_set(:waiting), ticket: ticket_for(id), design: "French" }
  expect broken_by("aoi", db => db.sets.put(id, corrected)) == ""
  expect broken_by(other, db => db.sets.put(id, corrected)).contains("only its artist")
  expect broken_by(other, db => db.sets.remove("new")).contains("only its artist")

  stolen = NailSet { ..aois_set(:waiting), artist_id: other }
  expect broken_by(other, db => db.sets.put("new", stolen)).contains("only its artist")
}

test "only its artist can hand in or withdraw a repair" {
  other = each("aoi", "owner")
  expect broken_by("mio", db => db.repairs.remove("in time")) == ""
  expect broken_by(other, db => db.repairs.remove("in time")).contains("only its artist")
  expect broken_by(other, db => db.repairs.put("more", mios_repair("paid", 2)))
    .contains("only its artist")
}

test "nobody else can hand returned work in again" {
  var before = sample()
  before.sets.put("new", aois_set(:returned("No.")))
  before.repairs.put("in time", Repair { ..mios_repair("paid", 8), status: :returned("No.") })
  for user_id in ["aoi", "mio", "owner"] {
    for_set = broken_from(before, user_id, db => db.sets.put("new", aois_set(:waiting)))
    expect if user_id == "aoi" { for_set == "" } else { for_set.contains("only its artist") }
    for_repair =
      broken_from(before, user_id, db => db.repairs.put("in time", mios_repair("paid", 8)))
    expect if user_id == "mio" { for_repair == "" } else { for_repair.contains("only its artist") }
  }
}

// Returns the id of a new account.
fn add_account(edit tx: saved_state.Tx, is_disabled: Bool) -> Text {
  id = copy members.add_account(edit tx, "rin", members.no_password(), database).id
  if is_disabled {
    members.disable(edit tx, id, members.allowed_by_app(), database)
  }

  id
}

type Act = withdraw | accept | correct

test "another's entry is only withdrawn by an owner, if it's returned and its artist is disabled" {
  (user_id, is_disabled, is_set) = (each("owner", "mio"), each(true, false), each(true, false))
  (status, act) =
    (each(Status.waiting, Status.returned("No.")), each(Act.withdraw, Act.accept, Act.correct))
  var before = sample(), tx = change_by(user_id)
  artist_id = add_account(edit tx, is_disabled)
  fee = Private(artist_id, Fee { price: 10_000, rate: 40 })
  set = NailSet { ..aois_set(status), artist_id, ticket: "3", fee }
  repair = Repair { ..mios_repair("paid", 8), artist_id, status }
  before.sets.insert("left", set)
  before.repairs.insert("redone", repair)

  rule = broken_in(tx, before, db => match (act, is_set) {
    (:withdraw, true) => db.sets.remove("left")
    (:withdraw, false) => db.repairs.remove("redone")
    (:correct, true) => db.sets.put("left", NailSet { ..set, design: "Gel", status: :waiting })
    (:correct, false) =>
      db.repairs.put("redone", Repair { ..repair, note: "Gel", status: :waiting })
    (:accept, true) => {
      db.sets.put("left", NailSet { ..set, status: :accepted })
      db.ledger.insert("left", posting(artist_id, "left", 4_000))
    }
    (:accept, false) => {
      accept(edit db, "redone")
      pay(edit db, "redone", to_id: artist_id)
    }
  })

  if act is :accept and status is :waiting {
    expect if user_id == "owner" { rule == "" } else { rule.contains("only an owner") }
  } else {
    is_allowed =
      user_id == "owner" and is_disabled and status is :returned(_) and act is not :correct
    expect if is_allowed { rule == "" } else { rule.contains("only its artist") }
  }
}

// ## What only an owner does

test "only an owner can accept or return a set" {
  expect broken_by("owner", db => accept_new_set(edit db, 4_000)) == ""
  expect broken_by("aoi", db => accept_new_set(edit db, 4_000)).contains("only an owner")
  expect broken_by("mio", db => db.sets.put("new", aois_set(:returned("No."))))
    .contains("only an owner")
}

test "only an owner adds an adjustment, and nobody removes one" {
  expect broken_by("owner", db => db.adjustments.put(("aoi", march(2), "new"), bonus())) == ""
  expect broken_by("aoi", db => db.adjustments.put(("aoi", march(2), "new"), bonus()))
    .contains("move money")
  expect broken_by("owner", db => db.adjustments.remove(("aoi", march(1), "old")))
    .contains("never change")
}

test "only an owner takes back a repair" {
  expect broken_from(paid_repair(), "owner", db => undo_repair(edit db)) == ""
  expect broken_from(paid_repair(), "mio", db => undo_repair(edit db)).contains("only an owner")
  expect broken_from(paid_repair(), "aoi", db => undo_repair(edit db)).contains("only its artist")
}

test "only an owner takes back a set" {
  expect broken_by_undoing_set(_ => {}) == ""
  expect broken_from(paid_repair(), each("aoi", "mio"), db => undo_set(edit db))
    .contains("only its artist")
}

// ## What's kept

test "accepted work and its earnings never change" {
  extended = NailSet { ..aois_set(:accepted), guarantee_days: 14 }
  expect broken_by("aoi", db => db.sets.put("paid", extended)).contains("never change")
  expect broken_by("owner", db => db.ledger.put("paid", posting("mio", "paid", 4_000)))
    .contains("never change")
}

test "a repair that's taken back is returned, is kept as it was, and gives up its shares" {
  expect broken_by_undoing_repair(db => db.ledger.remove("back")).contains("last worked")
  expect broken_by_undoing_repair(db => db.ledger.remove("in time")).contains("never change")
  expect broken_by_undoing_repair(db => db.former_repairs.remove(("in time", 0)))
    .contains("only be taken back")
  expect broken_by_undoing_repair(db => db.repairs.put("in time", mios_repair("paid", 8)))
    .contains("only be taken back")
  expect broken_by_undoing_repair(db => {
    _ = db.former_repairs.update(("in time", 0), it => { it.note = "Lifting" })
  }).contains("only be taken back")

  expect broken_by_undoing_repair(db => {
    _ = db.ledger.update("back", it => { (it.done_on, it.counts_on) = (march(9), march(9)) })
  }).contains("its own set and day")
}

test "a set that's taken back is kept as it was, for good" {
  expect broken_by_undoing_set(db => db.former_sets.remove(("paid", 0)))
    .contains("only be taken back")
  expect broken_by_undoing_set(db => {
    _ = db.former_sets.update(("paid", 0), it => { it.customer = "Kato" })
  }).contains("only be taken back")

  var before = paid_repair()
  undo_set(edit before)
  expect broken_from(before, "owner", db => db.former_sets.remove(("paid", 0)))
    .contains("never change")
}

test "no part of an entry changes as it's accepted or returned, whoever's it is" {
  (artist_id, status) = (each("aoi", "owner"), each(Status.accepted, Status.returned("No.")))
  set = NailSet {
    ..aois_set(:waiting),
    artist_id,
    fee: Private(artist_id, Fee { price: 10_000, rate: 40 }),
  }

  repair = Repair { ..mios_repair("paid", 8), artist_id }
  var before = sample()
  before.sets.put("new", set)
  before.repairs.put("in time", repair)
  rule: Text = if artist_id == "owner" {
    "changes nothing that was handed in"
  } else {
    "only its artist"
  }

  for altered in [
    NailSet { ..set, ticket: "02" },
    NailSet { ..set, customer: "Emi" },
    NailSet { ..set, design: "French" },
    NailSet { ..set, done_on: march(2) },
    NailSet { ..set, guarantee_days: 8 },
    NailSet { ..set, fee: Private(artist_id, Fee { price: 20_000, rate: 40 }) },
    NailSet { ..set, fee: Private(artist_id, Fee { price: 10_000, rate: 100 }) },
    NailSet { ..set, handed_in_at: march(1).start_of_day() },
  ] {
    expect broken_from(before, "owner", db => db.sets.put("new", NailSet { ..altered, status }))
      .contains(rule)
  }

  for altered in [
    Repair { ..repair, set_id: "new" },
    Repair { ..repair, done_on: march(7) },
    Repair { ..repair, fingers: [:left_ring, :left_thumb] },
    Repair { ..repair, note: "Lifting" },
    Repair { ..repair, handed_in_at: march(1).start_of_day() },
  ] {
    expect broken_from(before, "owner", db => db.repairs.put("in time", Repair {
      ..altered,
      status,
    })).contains(rule)
  }

  // Nor does an entry skip being handed in.
  expect broken_from(before, "owner", db => db.repairs.put("more", Repair { ..repair, status }))
    .contains(rule)
}

test "an owner's own set can't be given another rate as it's accepted" {
  own = NailSet {
    ..aois_set(:waiting),
    artist_id: "owner",
    fee: Private("owner", Fee { price: 10_000, rate: 40 }),
  }

  var before = State { ..sample(), terms: Terms { rate: 100 } }
  before.sets.put("new", own)
  for rate in [40, 100] {
    rule = broken_from(before, "owner", db => {
      fee = Private("owner", Fee { price: 10_000, rate })
      db.sets.put("new", NailSet { ..own, fee, status: :accepted })
      db.ledger.insert("new", posting("owner", "new", 100 * rate))
    })

    expect if rate == 40 { rule == "" } else { rule.contains("changes nothing that was handed in") }
  }
}

test "an owner's own entries don't change as they're taken back" {
  var before = paid_repair()
  _ = before.sets.update("paid", it => { it.artist_id = "owner" })
  _ = before.repairs.update("in time", it => { it.artist_id = "owner" })
  expect broken_from(before, "owner", db => {
    set = before.sets.get("paid") else panic("it's in the sample")
    undo_set(edit db)
    db.former_sets.put(("paid", 0), set)
    db.sets.put("paid", NailSet { ..set, status: :returned("No.") })
    if each(true, false) {
      _ = db.sets.update("paid", it => { it.design = "Gel" })
    } else {
      _ = db.repairs.update("in time", it => { it.note = "Lifting" })
    }
  }).contains("changes nothing that was handed in")
}

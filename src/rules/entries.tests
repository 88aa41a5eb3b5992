import ../helpers { on }
import ../state { Terms }
import ../work { Fee }

test "no ticket is handed in twice, and an older duplicate can be put right but not paid" {
  duplicate = NailSet { ..aois_set(:waiting), ticket: "01" }
  expect broken_by("aoi", db => db.sets.put("another", duplicate)).contains("same ticket")

  var before = sample()
  before.sets.put("new", duplicate)
  before.repairs.remove("too soon")
  expect broken_from(before, "owner", db => {
    db.sets.put("new", NailSet { ..duplicate, status: :accepted })
    db.ledger.insert("new", posting("aoi", "new", 4_000))
  }).contains("same ticket")

  returned = NailSet { ..duplicate, status: :returned("No.") }
  expect broken_from(before, "owner", db => db.sets.put("new", returned)) == ""
  expect broken_from(before, "aoi", db => db.sets.put("new", aois_set(:waiting))) == ""
}

test "a set that an older release paid on another's ticket can be taken back" {
  var before = paid_repair()
  before.sets.insert("twice", NailSet { ..aois_set(:accepted), ticket: "01" })
  before.ledger.insert("twice", posting("aoi", "twice", 4_000))
  expect broken_from(before, "owner", db => {
    undo_set(edit db)
    db.ledger.remove("twice-cancelled")
  }) == ""
}

test "a repair stays on the ticket that it was entered on" {
  renumbered = NailSet { ..aois_set(:waiting), ticket: "3" }
  expect broken_by("aoi", db => db.sets.put("new", renumbered)).contains("stays on the ticket")
  expect broken_by("mio", db => db.repairs.put("too soon", mios_repair("paid", 2)))
    .contains("stays on the ticket")

  var unrepaired = sample()
  unrepaired.repairs.remove("too soon")
  expect broken_from(unrepaired, "aoi", db => db.sets.put("new", renumbered)) == ""
}

test "an artist can't choose a set's rate or guarantee" {
  id = each("new", "another")
  usual = NailSet { ..aois_set(:waiting), ticket: ticket_for(id), design: "French" }
  longer = NailSet { ..usual, guarantee_days: 8 }
  dearer = NailSet { ..usual, fee: Private("aoi", Fee { price: 10_000, rate: 50 }) }
  expect broken_by("aoi", db => db.sets.put(id, longer)).contains("keeps the guarantee")
  expect broken_by("aoi", db => db.sets.put(id, dearer)).contains("its artist's rate")

  var raised = sample()
  raised.rates.put("aoi", Private("aoi", 50))
  expect broken_from(raised, "aoi", db => db.sets.put(id, dearer)) == ""
  expect broken_from(raised, "aoi", db => db.sets.put(id, usual)).contains("its artist's rate")
}

test "a set that has been taken back is handed in at the rate that it was accepted at" {
  var before = State { ..paid_repair(), terms: Terms { rate: 50 } }
  undo_set(edit before)
  for rate in [40, 50] {
    fee = Private("aoi", Fee { price: 9_000, rate })
    again = NailSet { ..aois_set(:accepted), fee, status: :waiting }
    rule = broken_from(before, "aoi", db => db.sets.put("paid", again))
    expect if rate == 40 { rule == "" } else { rule.contains("it was accepted at") }
  }
}

test "a repair isn't accepted after the guarantee, or before its set" {
  id = each("too late", "too soon")
  expect broken_by("owner", db => accept(edit db, id)).contains("guarantee")
}

test "a repair has a set, and a day that has come" {
  expect broken_by("aoi", db => db.sets.remove("new")).contains("set exists")
  expect broken_by("mio", db => db.repairs.put("more", mios_repair("gone", 2)))
    .contains("set exists")
  expect broken_by("mio", db => db.repairs.put("more", mios_repair("paid", 21))).contains("future")
}

test "a set isn't given a day more than 90 days ago, but may keep one" {
  id = each("new", "another")
  oldest = NailSet { ..aois_set(:waiting), ticket: ticket_for(id), done_on: on("2026-12-20") }
  too_old = NailSet { ..oldest, done_on: on("2026-12-19") }
  expect broken_by("aoi", db => db.sets.put(id, oldest)) == ""
  expect broken_by("aoi", db => db.sets.put(id, too_old)).contains("90 days ago")

  var before = sample()
  before.sets.put(id, too_old)
  expect broken_from(before, "aoi", db => db.sets.put(id, NailSet { ..too_old, design: "Gel" }))
    == ""
}

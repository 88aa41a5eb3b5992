import ../helpers { on }
import ../work { Reason }

// ## When money moves

test "money moves for a repair when an owner accepts it, and at no other time" {
  expect broken_by("owner", db => {
    accept(edit db, "in time")
    pay(edit db, "in time")
  }) == ""

  expect broken_by("mio", db => accept(edit db, "in time")).contains("only an owner")
  expect broken_by("owner", db => pay(edit db, "in time")).contains("money only moves")
  expect broken_by("owner", db => accept(edit db, "in time")).contains("last worked")
}

test "nothing is given back without a repair being taken back" {
  expect broken_from(paid_repair(), "owner", db => {
    undo_repair(edit db)
    db.former_repairs.remove(("in time", 0))
    accept(edit db, "in time")
  }).contains("money only moves")
}

test "money counts on the day of its work, unless that month has been closed" {
  (id, done_on) = each(("new", march(1)), ("in time", march(8)))
  (open_from, right_day) = each((march(1), done_on), (on("2027-04-01"), on("2027-04-01")))
  before = State { ..sample(), open_from }
  for day in [right_day, right_day.with_day(9), on("2027-04-30")] {
    rule =
      broken_from(before, "owner", db => accept_with(edit db, id, it => { it.counts_on = day }))
    expect if day == right_day { rule == "" } else { rule.contains("counts on the day") }
  }
}

test "a posting has the day of its own entry" {
  id = each("new", "in time")
  expect broken_by("owner", db => {
    accept_with(edit db, id, it => {
      (it.done_on, it.counts_on) = (on("2027-04-02"), on("2027-04-02"))
    })
  }).contains("its own set and day")
}

test "even a repair that moves no money is booked, against its own set" {
  var before = sample()
  before.repairs.put("own", Repair { ..mios_repair("paid", 1), artist_id: "aoi" })
  expect broken_from(before, "owner", db => accept(edit db, "own")).contains("its own set")

  set_id = each("paid", "new")
  rule = broken_from(before, "owner", db => {
    accept(edit db, "own")
    db.ledger.insert("own", Posting { ..posting("aoi", set_id, 0), kind: :repair, lines: [] })
  })

  expect if set_id == "paid" { rule == "" } else { rule.contains("its own set") }
}

// ## Reasons

test "what taking back adds has that entry's reason, which is private to its artist" {
  wrong: Private<Reason>? = each(none, reason_for("mio", "Yes."), reason_for("aoi"))
  expect broken_by_undoing_repair(db => {
    _ = db.ledger.update("back", it => { it.reason = wrong })
  }).contains("keeps its reason")
}

test "all that's cancelled with a set has the set's reason, which a repairer can't read" {
  id = each("paid-cancelled", "in time-cancelled")
  wrong: Private<Reason>? = each(none, reason_for("aoi", "Yes."), reason_for("mio"))
  expect broken_by_undoing_set(db => {
    _ = db.ledger.update(id, it => { it.reason = wrong })
  }).contains("keeps its reason")
}

test "an acceptance has no reason, and a saved reason never changes" {
  id = each("new", "in time")
  expect broken_by("owner", db => accept_with(edit db, id, it => { it.reason = reason_for("aoi") }))
    .contains("keeps its reason")

  var before = paid_repair()
  undo_repair(edit before)
  expect broken_from(before, "owner", db => {
    _ = db.ledger.update("back", it => { it.reason = reason_for("mio", "Yes.") })
  }).contains("never change")
}

// ## Amounts

test "a set pays exactly its commission, and nothing while it waits" {
  wrong = each(3_999, 4_001)
  expect broken_by("owner", db => accept_new_set(edit db, wrong)).contains("add up")
  expect broken_by("owner", db => db.ledger.put("new", posting("aoi", "new", 4_000)))
    .contains("money only moves")
}

test "the posting that accepts a set isn't reversed" {
  rule = broken_by("owner", db => accept_with(edit db, "new", it => { it.is_reversed = true }))
  expect rule.contains("add up")
}

test "a repair moves exactly its fingers' shares, to its own artist" {
  (to_id, lost, gained, rule) = each(
    ("mio", 400, 401, "add up"),
    ("mio", 800, 800, "last worked"),
    ("rin", 400, 400, "last worked"),
  )
  expect broken_by("owner", db => {
    accept(edit db, "in time")
    pay(edit db, "in time", to_id, lost, gained)
  }).contains(rule)
}

test "a share goes by the day of the work, and within a day by the order of handing in" {
  (id, day, is_last) = each(("z", 7, false), ("a", 8, false), ("z", 8, true))
  var before = sample()
  accept(edit before, "in time")
  pay(edit before, "in time")
  before.repairs.insert(id, Repair { ..mios_repair("paid", day), artist_id: "rin" })

  for (from_id, yen) in [("mio", 0), ("mio", 400), ("aoi", 400), ("mio", 800)] {
    rule = broken_from(before, "owner", db => {
      accept_with(edit db, id, it => {
        (it.done_on, it.counts_on) = (march(day), march(day))
        it.lines = [line(from_id, :lost_to("rin"), -yen), line("rin", :gained_from(from_id), yen)]
      })
    })

    is_right = from_id == "mio" and yen == if is_last { 400 } else { 0 }
    expect if is_right { rule == "" } else { rule.contains("last worked") }
  }
}

test "taking back a set cancels each of its postings exactly, and its repairs wait again" {
  id = each("paid-cancelled", "in time-cancelled")
  expect broken_by_undoing_set(db => db.ledger.remove(id)).contains("last worked")
  expect broken_by_undoing_set(db => {
    _ = db.ledger.update(id, it => { (it.done_on, it.counts_on) = (march(9), march(9)) })
  }).contains("its own set and day")

  expect broken_by_undoing_set(db => {
    _ = db.ledger.update(id, it => { it.set_turn = 1 })
  }).contains("money only moves")

  expect broken_by_undoing_set(db => {
    db.former_repairs.remove(("in time", 0))
    accept(edit db, "in time")
  }).contains("last worked")
}

test "a set, a gain and a loss can't be passed off as one another" {
  (id, at, wrong) = each(
    ("new", 0, line("aoi", :gained_from("mio"), 4_000)),
    ("in time", 0, line("aoi", :gained_from("mio"), -400)),
    ("in time", 0, line("aoi", :lost_to("rin"), -400)),
    ("in time", 1, line("mio", :lost_to("mio"), 400)),
    ("in time", 1, line("mio", :own_set, 400)),
  )
  expect broken_by("owner", db => accept_with(edit db, id, it => { it.lines[at] = wrong }))
    .contains("a repair's gains")
}

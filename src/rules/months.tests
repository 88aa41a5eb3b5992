import ../helpers { on }
import ../ledger { Adjustment }
import ../months

test "only an owner closes a month, and nobody reopens it or adds to it" {
  february = time.Date { year: 2027, month: 2, day: 28 }
  all_open = State { ..sample(), open_from: february.with_day(1) }
  expect broken_from(all_open, "owner", db => { db.open_from = march(1) }) == ""
  expect broken_from(all_open, "aoi", db => { db.open_from = march(1) }).contains("closes a month")
  expect broken_by("owner", db => { db.open_from = february }).contains("closes a month")

  expect broken_by("owner", db => db.adjustments.put(("aoi", february, "new"), bonus()))
    .contains("closes a month")
  late = Posting { ..posting("aoi", "new", 4_000), counts_on: february }
  expect broken_by("owner", db => db.ledger.put("new", late)).contains("closes a month")
}

test "a month isn't closed in part, or before it has ended" {
  day = each(march(2), on("2027-04-01"))
  expect broken_by("owner", db => { db.open_from = day }).contains("closed whole")
}

test "no month that has pay is closed along with a later one" {
  (day, is_unseen) = each(
    (on("2026-11-30"), false),
    (on("2026-12-01"), true),
    (on("2027-01-31"), true),
    (on("2027-02-01"), false),
  )
  var before = State { ..sample(), open_from: on("2026-12-01") }
  if each(true, false) {
    before.adjustments.insert(("aoi", day, "early"), bonus())
  } else {
    _ = before.ledger.update("paid", it => { it.counts_on = day })
  }

  rule = broken_from(before, "owner", db => { db.open_from = march(1) })
  expect if is_unseen { rule.contains("along with a later one") } else { rule == "" }
}

test "an adjustment that's on no payroll doesn't stop a close" {
  var before = State { ..sample(), open_from: on("2026-12-01") }
  left_over = Private("withdrawn", Adjustment { yen: 500, reason: "Welcome" })
  before.adjustments.insert(("withdrawn", on("2026-12-15"), "early"), left_over)
  expect months.to_close_before(before, on("2027-02-01").year_month()) is none
  expect broken_from(before, "owner", db => { db.open_from = march(1) }) == ""
}

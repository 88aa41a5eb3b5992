// These tests break each rule on purpose. The mutations never do, so nothing else would notice if a
// rule were weakened or removed.
import ./helpers { march }
import ./work { Fee, Status }

fn aois_set(status: Status) -> NailSet {
  NailSet {
    artist_id: "aoi",
    ticket: if status is :accepted { "1" } else { "2" },
    customer: "Yui",
    design: "",
    done_on: march(1),
    guarantee_days: 7,
    fee: Private("aoi", Fee { price: 10_000, rate: 40 }),
    handed_in_at: Moment.epoch(),
    status,
  }
}

fn line(artist_id: Str, set_id: Str, yen: Int) -> Private<Line> {
  Private(artist_id, Line { set_id, yen, counts_on: march(1) })
}

// Aoi has been paid for one set, and has another that's waiting.
fn sample() -> State {
  var db = State {}
  db.sets.insert("paid", aois_set(:accepted))
  db.ledger.insert("first", line("aoi", "paid", 4_000))
  db.sets.insert("new", aois_set(:waiting))
  db
}

// Returns the name of the rule that stops this edit, or "" if none does.
fn broken_by(user_id: Str, make_edit: fn(edit State)) -> Text {
  before = sample()
  role = if user_id == "owner" { Role.owner } else { Role.artist }
  var after = copy before, tx = saved_state.fake_tx(user_id, march(20).start_of_day(), role.rank)
  make_edit(edit after)
  saved_state.run_rules(before, after, edit tx)
  if tx.broken_rule is some(rule) { "{rule.text()}" } else { "" }
}

test "only an owner can set someone else's name" {
  expect broken_by(each("aoi", "owner"), db => db.names.put("aoi", "Aoi")) == ""
  expect broken_by("mio", db => db.names.put("aoi", "Aoi")).contains("someone else's name")
}

test "only its artist can hand in, correct or withdraw a set" {
  (other, id) = (each("mio", "owner"), each("new", "another"))
  corrected = NailSet { ..aois_set(:waiting), ticket: "3" }
  expect broken_by("aoi", db => db.sets.put(id, corrected)) == ""
  expect broken_by(other, db => db.sets.put(id, corrected)).contains("only its artist")
  expect broken_by(other, db => db.sets.remove("new")).contains("only its artist")

  stolen = NailSet { ..aois_set(:waiting), artist_id: other }
  expect broken_by(other, db => db.sets.put("new", stolen)).contains("only its artist")
}

fn accept_new_set(edit db: State, yen: Int) {
  db.sets.put("new", NailSet { ..aois_set(:waiting), status: :accepted })
  db.ledger.insert("second", line("aoi", "new", yen))
}

test "only an owner can accept or return a set" {
  expect broken_by("owner", db => accept_new_set(edit db, 4_000)) == ""
  expect broken_by("aoi", db => accept_new_set(edit db, 4_000)).contains("only an owner")
  expect broken_by("mio", db => db.sets.put("new", aois_set(:returned("No."))))
    .contains("only an owner")
}

test "accepted work and its earnings never change" {
  extended = NailSet { ..aois_set(:accepted), guarantee_days: 14 }
  expect broken_by("aoi", db => db.sets.put("paid", extended)).contains("never change")
  expect broken_by("owner", db => db.ledger.put("first", line("mio", "paid", 4_000)))
    .contains("never change")
}

test "a set pays exactly its commission, and nothing while it waits" {
  wrong = each(3_999, 4_001)
  expect broken_by("owner", db => accept_new_set(edit db, wrong)).contains("add up")
  expect broken_by("owner", db => db.ledger.put("early", line("aoi", "new", 4_000)))
    .contains("add up")
}

import ../state { UserName }
import ../work { Fee }

test "only an owner can set someone else's name" {
  expect broken_by(each("aoi", "owner"), db => db.names.put("aoi", "Aoi")) == ""
  expect broken_by("mio", db => db.names.put("aoi", "Aoi")).contains("someone else's name")
}

test "nobody is added or renamed so that they can't be told from a colleague" {
  var before = sample()
  before.names.put("aoi", "田中 アオイ")
  id = each("mio", "newcomer")
  expect broken_from(before, "owner", db => db.names.put(id, "田中 アオ")) == ""

  name: UserName = each(
    "田中 アオイ",
    "田中アオイ",
    "田中\u{3000}ｱｵｲ",
    "田中 アオイ\u{ad}",
    "\u{200e}",
    "田中\u{2800}アオイ",
    "\u{202e}イオア 中田",
  )
  expect broken_from(before, "owner", db => db.names.put(id, name)).contains("name of their own")
}

test "nobody who has earnings or an adjustment is removed" {
  var db = sample()
  if each(true, false) { db.ledger.clear() } else { db.adjustments.clear() }
  expect broken_from(db, "owner", after => after.names.remove("aoi")).contains("on the payroll")
  expect broken_by("owner", after => after.names.remove("mio")) == ""
}

test "only an owner can set the terms" {
  expect broken_by("owner", db => { db.terms.rate = 50 }) == ""
  expect broken_by("aoi", db => { db.terms.guarantee_days = 0 }).contains("set the terms")
  expect broken_by("aoi", db => db.rates.put("aoi", Private("aoi", 90))).contains("set the terms")
}

test "a price, a rate or an adjustment isn't saved for a colleague to read" {
  open_to_mio = NailSet {
    ..aois_set(:returned("No.")),
    fee: Private("mio", Fee { price: 1, rate: 40 }),
  }

  before = sample()
  var after = copy before
  after.sets.put("new", open_to_mio)
  expect not secrets_are_their_artists(before, after)

  expect broken_by("owner", db => db.rates.put("aoi", Private("mio", 50))).contains("is private")
  expect broken_by("owner", db => db.adjustments.put(("mio", march(2), "new"), bonus()))
    .contains("is private")
}

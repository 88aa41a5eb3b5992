// Each test plays a scene twice, changing only a secret, and fails if any route then sends an
// outsider something different.
import calls { Edit, Seen }
import server/scenarios { TestClient, anonymous }
import server/two_worlds
import ./adjustments
import ./days
import ./earnings
import ./entries { Move, SetEntry }
import ./helpers {
  accept, accept_all, artist, asked, hand_in, invited, month_of, redo, set_details, signed_in,
  take_back,
}
import ./main { play }
import ./payroll
import ./people
import ./repairs
import ./review
import ./sets
import ./take_backs { TakeBack }
import ./terms { OwnRate }
import ./tickets

with scenarios

// A right guess at what's in a set has to get the same refusal as a wrong one.
fn try_changing(outsider: TestClient, guess: SetEntry) {
  _ = outsider.post_call(Server.sets.correct(guess.id, Edit.of(guess.details, guess.details)))
  _ = outsider.post_call(Server.sets.withdraw(Seen.of(guess)))
}

// The test can't make up a withdrawal that works by itself.
fn hand_in_and_withdraw(outsider: TestClient) {
  _ = hand_in(outsider, "999")
  newest = outsider.send(Server.days.sheet(none)).sets.last() else panic("it was just handed in")
  outsider.send(Server.sets.withdraw(Seen.of(newest)))
}

fn redo_and_withdraw(outsider: TestClient, set_id: Str) {
  _ = redo(outsider, set_id, [:left_little])
  newest = outsider.send(Server.days.sheet(none)).repairs.last() else panic("it was just handed in")
  outsider.send(Server.repairs.withdraw(Seen.of(newest)))
}

test "only an owner can tell what someone's email address is" {
  set_time_limit(5m)
  two_worlds.run(play, worlds => {
    (owner, (bo, _)) = (signed_in("owner"), invited("bo"))
    _ = worlds.secretly_either(
      owner: owner,
      outsiders: [copy bo, anonymous()],
      () => owner.post_call(Server.people.invite("Ann", "ann@example.com", :artist)),
      () => owner.post_call(Server.people.invite("Ann", "amy@example.com", :artist)),
    )

    _ = bo.post_call(Server.payroll.close(Seen.of(owner.send(Server.payroll.for_month(none)))))
    _ = bo.post_call(
      Server.take_backs.confirm(Seen.of(TakeBack { turn: ("1", 0), changes: [] }), "No.")
    )
  })
}

test "a colleague can't tell what a set cost, even by entering a repair on it" {
  set_time_limit(5m)
  two_worlds.run(play, worlds => {
    (owner, aoi, mio) = (signed_in("owner"), artist("aoi"), artist("mio"))
    _ = worlds.secretly_either(
      owner: aoi,
      outsiders: [copy mio, anonymous()],
      () => aoi.post_call(Server.sets.hand_in(set_details("101", price: 8_000))),
      () => aoi.post_call(Server.sets.hand_in(set_details("101", price: 9_000))),
    )

    var guess = copy aoi.send(Server.days.sheet(none)).sets[0]
    accept(owner, guess.id)
    _ = redo(mio, guess.id, [:left_ring])

    (guess.details.price, guess.commission) = (8_000, 3_200)
    try_changing(mio, guess)
  })
}

test "a colleague can't tell that an artist has a rate of their own" {
  set_time_limit(5m)
  two_worlds.run(play, worlds => {
    (owner, (aoi, aoi_id), mio) = (signed_in("owner"), invited("aoi"), artist("mio"))
    raising =
      Server.terms.set_own_rate(aoi_id, Edit.of(OwnRate { rate: none }, OwnRate { rate: 55 }))
    _ = worlds.secretly(
      owner: aoi,
      outsiders: [copy mio, anonymous()],
      () => owner.post_call(raising),
    )

    (paid_id, _) = (hand_in(aoi, "101"), hand_in(mio, "102"))
    accept_all(owner)
    _ = (redo(mio, paid_id, [:left_ring]), redo(mio, hand_in(aoi, "103"), [:left_ring]))

    // Each of these is up to date in only one of the worlds.
    _ = mio.post_call(raising)
    try_changing(mio, SetEntry {
      ..aoi.send(Server.days.sheet(none)).sets[1],
      rate: 55,
      commission: 5_500,
    })
  })
}

test "a colleague can't tell that an artist's pay was adjusted" {
  set_time_limit(5m)
  two_worlds.run(play, worlds => {
    (owner, (aoi, aoi_id), (mio, mio_id)) = (signed_in("owner"), invited("aoi"), invited("mio"))
    month = month_of("2027-03")
    _ = redo(mio, hand_in(aoi, "101"), [:left_ring])
    accept_all(owner)
    owner.send(Server.adjustments.add(mio_id, month, 300, "Thanks"))
    _ = worlds.secretly(
      owner: aoi,
      outsiders: [copy mio, anonymous()],
      () => owner.post_call(Server.adjustments.add(aoi_id, month, -700, "Late twice")),
    )

    _ = mio.post_call(Server.earnings.statement(aoi_id, month))
    redo_and_withdraw(mio, hand_in(mio, "102"))
    hand_in_and_withdraw(mio)
  })
}

test "a colleague can't tell why a set was returned" {
  set_time_limit(5m)
  two_worlds.run(play, worlds => {
    (owner, aoi, mio) = (signed_in("owner"), artist("aoi"), artist("mio"))
    _ = redo(mio, hand_in(aoi, "101"), [:left_ring])
    entry = copy owner.send(Server.review.queue()).sets[0]
    _ = worlds.secretly_either(
      owner: aoi,
      outsiders: [copy mio, anonymous()],
      () => owner.post_call(Server.review.return_set(Seen.of(entry), "Overcharged")),
      () => owner.post_call(Server.review.return_set(Seen.of(entry), "Not in the till")),
    )

    try_changing(mio, SetEntry { ..entry, stage: :returned, reason: "Overcharged" })
  })
}

test "not even the set's artist can tell why a repair was returned" {
  set_time_limit(5m)
  two_worlds.run(play, worlds => {
    (owner, aoi, mio) = (signed_in("owner"), artist("aoi"), artist("mio"))
    set_id = hand_in(aoi, "101")
    accept(owner, set_id)
    _ = redo(mio, set_id, [:left_ring])
    seen = Seen.of(owner.send(Server.review.queue()).repairs[0])
    _ = worlds.secretly_either(
      owner: mio,
      outsiders: [copy aoi, anonymous()],
      () => owner.post_call(Server.review.return_repair(seen, "Smudged")),
      () => owner.post_call(Server.review.return_repair(seen, "The other hand")),
    )

    var guess = copy aoi.send(Server.tickets.one(set_id)).repairs[0]
    guess.reason = "Smudged"
    _ = aoi.post_call(Server.repairs.withdraw(Seen.of(guess)))
    _ = hand_in(aoi, "102")
    try_changing(aoi, aoi.send(Server.days.sheet(none)).sets[1])
    hand_in_and_withdraw(aoi)
  })
}

test "someone whose pay changes can't tell why a colleague's entry was taken back" {
  set_time_limit(5m)
  is_set = each(true, false)
  two_worlds.run(play, worlds => {
    (owner, aoi, mio) = (signed_in("owner"), artist("aoi"), artist("mio"))
    set_id = hand_in(aoi, "101")
    repair_id = redo(mio, set_id, [:left_ring])
    accept_all(owner)
    (id, its_artist, other) = if is_set { (set_id, aoi, mio) } else { (repair_id, mio, aoi) }
    seen = Seen.of(asked(owner, id))
    _ = worlds.secretly_either(
      owner: its_artist,
      outsiders: [copy other, anonymous()],
      () => owner.post_call(Server.take_backs.confirm(seen, "Overcharged")),
      () => owner.post_call(Server.take_backs.confirm(seen, "Not in the till")),
    )

    _ = other.post_call(Server.take_backs.confirm(seen, "Overcharged"))
    _ = hand_in(other, "102")
    try_changing(
      other,
      other.send(Server.days.sheet(none)).sets.last() else panic("it was just handed in"),
    )
    hand_in_and_withdraw(other)
    redo_and_withdraw(other, set_id)
  })
}

// Mio's finger is worth ¥400 at either price.
test "a repairer can't tell what a set cost before it was taken back and corrected" {
  set_time_limit(5m)
  two_worlds.run(play, worlds => {
    (owner, aoi, mio) = (signed_in("owner"), artist("aoi"), artist("mio"))
    _ = worlds.secretly_either(
      owner: aoi,
      outsiders: [copy mio, anonymous()],
      () => aoi.post_call(Server.sets.hand_in(set_details("101", price: 10_000))),
      () => aoi.post_call(Server.sets.hand_in(set_details("101", price: 10_003))),
    )

    set = copy aoi.send(Server.days.sheet(none)).sets[0]
    _ = redo(mio, set.id, [:right_ring])
    accept_all(owner)
    _ = mio.post_call(Server.take_backs.confirm(Seen.of(asked(owner, set.id)), "No."))
    take_back(owner, set.id)
    _ = aoi.send(
      Server.sets.correct(set.id, Edit.of(set.details, set_details("101", price: 9_000)))
    )
    try_changing(mio, SetEntry {
      ..aoi.send(Server.days.sheet(none)).sets[0],
      accepted_as: set_details("101"),
    })

    hand_in_and_withdraw(mio)
  })
}

// The commission is ¥4,000 or ¥4,001, so only the left little finger's share differs. That goes
// from Aoi to Rin to Emi. Mio loses another finger in the same repair, and Yui has no part in any
// of it.
test "an artist can't tell what moved between two others, even in a repair that cost them too" {
  set_time_limit(5m)
  two_worlds.run(play, worlds => {
    (owner, aoi, mio) = (signed_in("owner"), artist("aoi"), artist("mio"))
    (rin, emi, yui) = (artist("rin"), artist("emi"), artist("yui"))
    _ = worlds.secretly_either(
      owner: rin,
      outsiders: [copy mio, copy yui],
      () => aoi.post_call(Server.sets.hand_in(set_details("101", price: 10_000))),
      () => aoi.post_call(Server.sets.hand_in(set_details("101", price: 10_003))),
    )

    set_id = copy aoi.send(Server.days.sheet(none)).sets[0].id
    _ = redo(mio, set_id, [:right_ring])
    _ = redo(rin, set_id, [:left_little, :right_ring])
    _ = redo(emi, set_id, [:left_little])
    accept_all(owner)

    // Nor does it help to hand in a repair of that finger, and guess what it would move.
    _ = redo(mio, set_id, [:left_little])
    var guess = copy mio.send(Server.days.sheet(none)).repairs[1]
    guess.moves = [Move { from: "emi", finger_count: 1, yen: 400 }]
    _ = mio.post_call(Server.repairs.withdraw(Seen.of(guess)))
    for outsider in [mio, yui] { redo_and_withdraw(outsider, set_id) }
  })
}

// Taking back an accepted set or repair. reasons.tests has the reasons that its lines then give.
import calls { Edit }
import test_tabs { BrowserTab, css }
import server/scenarios { TestClient, move_clock, stored_rows, wait }
import ../share/fingers { Finger }
import ./days
import ./earnings
import ./entries { RepairDetails, SetDetails }
import ./helpers {
  accept, accept_all, artist, asked, close_month, correct, earned, hand_in, invited, lines,
  month_of, new_salon, on, redo, send_back, set_details, set_on, set_usual_rate, signed_in, stats,
  table_rows, take_back,
}
import ./main { play }
import ./payroll
import ./repairs
import ./people
import ./review
import ./sets
import ./terms { UsualTerms }
import ./tickets

with scenarios

const december = "2026-12"
const january = "2027-01"

// Each has Sets, From sets, Gained, Lost and To pay.
fn payroll_rows(owner: TestClient, month: Str) -> List<Text> {
  owner.send(Server.payroll.for_month(month_of(month))).rows
    .map(row => {
      earnings.Totals { set_count, sets, gained, lost, total, .. } = row.totals
      "{row.artist} {set_count} {sets} {gained} {lost} {total}"
    })
    .sorted()
}

fn described(user: TestClient, month: Str) -> List<Text> {
  lines(user, month)
    .map(it => "{it.day} | {it.ticket} | {it.customer} | {it.description} | {it.yen}")
}

fn changes(owner: TestClient, id: Str) -> List<Text> {
  asked(owner, id).changes.map(it => "{it.month} {it.artist} {it.yen}")
}

// ## Repairs

test "a taken-back repair's fingers go to whoever last worked on them" {
  play(() => {
    ((owner, aoi, mio), rin) = (new_salon(), artist("rin"))
    set_id = hand_in(aoi, "1", "2027-01-02", price: 8_809)
    mios = redo(mio, set_id, [:left_little, :right_thumb], "2027-01-03")
    rins = redo(rin, set_id, [:left_little], "2027-01-04")
    accept_all(owner)
    expect earned([aoi, mio, rin], january) == [2_818, 352, 353]

    if each(true, false) {
      expect changes(owner, mios) == ["2027-01 aoi 352", "2027-01 mio -352"]
      take_back(owner, mios)
      expect earned([aoi, mio, rin], january) == [3_170, 0, 353]
      take_back(owner, rins)
      expect earned([aoi, mio, rin], january) == [3_523, 0, 0]
    } else {
      take_back(owner, rins)
      expect earned([aoi, mio, rin], january) == [2_818, 705, 0]
    }
  })
}

test "a repair from a closed month is taken back on the first open day" {
  play(() => {
    (owner, aoi, mio) = new_salon()
    repair_id = redo(mio, hand_in(aoi, "1", "2026-12-10"), [:left_ring], "2026-12-12")
    accept_all(owner)
    close_month(owner, december)
    take_back(owner, repair_id)
    mio.send(
      Server.repairs.withdraw(Seen.of(mio.send(Server.days.sheet(on("2026-12-12"))).repairs[0]))
    )

    expect earned([aoi, mio], december) == [3_600, 400]
    expect payroll_rows(owner, january) == ["aoi 0 0 0 400 400", "mio 0 0 -400 0 -400"]
    expect described(aoi, january) + described(mio, january) == [
      "2027-01-01 | 1 | Sato Yui | Taken back: 1 finger returned by mio (done on December 12) | 400",
      "2027-01-01 | 1 | Sato Yui | Taken back: 1 finger returned to aoi (done on December 12) | -400",
    ]
  })
}

test "a repair can be corrected, accepted and taken back again and again" {
  play(() => {
    (owner, aoi, mio) = new_salon()
    set_id = hand_in(aoi, "1", "2027-01-02")
    id = redo(mio, set_id, [:left_ring], "2027-01-03")
    accept_all(owner)
    first = Server.take_backs.confirm(Seen.of(asked(owner, id)), "Which hand?")

    corrections: List<List<Finger>> = [[:left_ring], [:right_ring, :right_thumb], [:left_ring]]
    for fingers in corrections {
      take_back(owner, id)
      expect earned([aoi, mio], january) == [4_000, 0]
      was = copy mio.send(Server.tickets.one(set_id)).repairs[0].details
      _ = mio.send(Server.repairs.correct(id, Edit.of(was, RepairDetails { ..was, fingers })))
      accept(owner, id)
      expect earned([mio], january) == [400 * fingers.size]
      expect mio.send(Server.tickets.one(set_id)).repairs[0].moves[0].yen == 400 * fingers.size

      // A confirmation that arrives late doesn't undo a newer acceptance, even of the same work.
      expect owner.send(first) fails e and e.message.contains("changed since")
    }
  })
}

// ## Sets

test "a set that was accepted at the wrong price is paid again at its own rate" {
  play(() => {
    (owner, aoi, mio) = new_salon()
    set_id = hand_in(aoi, "1", "2027-01-05", price: 88_000)
    repair_id = redo(mio, set_id, [:left_ring, :left_thumb], "2027-01-07")
    handed_in = copy mio.send(Server.tickets.one(set_id)).repairs[0]
    accept_all(owner)
    expect changes(owner, set_id) == ["2027-01 aoi -28160", "2027-01 mio -7040"]

    take_back(owner, set_id)
    expect payroll_rows(owner, january) == ["aoi 0 0 0 0 0", "mio 0 0 0 0 0"]
    [waiting] = owner.send(Server.review.queue()).repairs else panic("the repair is waiting")
    expect (waiting.details, waiting.handed_in_at) == (handed_in.details, handed_in.handed_in_at)
    expect accept(owner, repair_id) fails e and e.message.contains("Accept the set")

    set_usual_rate(owner, 50)
    correct(aoi, "2027-01-05", set_details("1", "2027-01-05", price: 8_800))
    accept_all(owner)
    expect payroll_rows(owner, january) == ["aoi 1 3520 0 -704 2816", "mio 0 0 704 0 704"]
  })
}

test "a set from a closed month is cancelled in the open one, as often as need be" {
  play(() => {
    (owner, aoi, mio) = new_salon()
    set_id = hand_in(aoi, "1", "2026-12-30")
    _ = redo(mio, set_id, [:left_ring, :left_thumb, :right_ring], "2027-01-02")
    accept_all(owner)
    close_month(owner, december)
    closed = decembers(owner, aoi)

    take_back(owner, set_id)
    expect described(aoi, january) + described(mio, january) == [
      "2027-01-01 | 1 | Sato Yui | Taken back: Full set (done on December 30) | -4000",
      "2027-01-02 | 1 | Sato Yui | 3 fingers redone by mio | -1200",
      "2027-01-02 | 1 | Sato Yui | Taken back with the set: 3 fingers redone by mio | 1200",
      "2027-01-02 | 1 | Sato Yui | Redid 3 fingers for aoi | 1200",
      "2027-01-02 | 1 | Sato Yui | Taken back with the set: Redid 3 fingers for aoi | -1200",
    ]
    cancelled = payroll_rows(owner, january)
    expect cancelled == ["aoi -1 -4000 0 0 -4000", "mio 0 0 0 0 0"]
    expect decembers(owner, aoi) == closed

    correct(aoi, "2026-12-30", set_details("1", "2026-12-30", price: 12_000))
    accept_all(owner)
    expect payroll_rows(owner, january) == ["aoi 0 800 0 -1440 -640", "mio 0 0 1440 0 1440"]
    expect decembers(owner, aoi) == closed

    take_back(owner, set_id)
    expect payroll_rows(owner, january) == cancelled and decembers(owner, aoi) == closed
  })
}

// An artist's statement, and the payroll's download.
fn decembers(owner: TestClient, user: TestClient) -> (earnings.Statement, Text) {
  statement = user.send(Server.earnings.statement(none, month_of(december)))
  (statement, owner.get("/downloads/payroll/{december}").body)
}

test "lines keep their ticket and customer once the set is corrected or withdrawn" {
  play(() => {
    (owner, aoi, mio) = new_salon()
    id = hand_in(aoi, "5", "2026-12-20")
    accept(owner, id)
    close_month(owner, december)
    take_back(owner, id)
    expected: List<Text> = [
      "2026-12-20 | 5 | Sato Yui | Full set | 4000",
      "2027-01-01 | 5 | Sato Yui | Taken back: Full set (done on December 20) | -4000",
    ]
    expect hand_in(mio, "5", "2027-01-08") fails e and e.message.contains("already been handed")
    expect described(aoi, december) + described(aoi, january) == expected

    correct(aoi, "2026-12-20", SetDetails { ..set_details("55", "2026-12-20"), customer: "Kato" })
    expect described(aoi, december) + described(aoi, january) == expected
    aoi.send(Server.sets.withdraw(Seen.of(set_on(aoi, "2026-12-20"))))
    expect described(aoi, december) + described(aoi, january) == expected
    accept(owner, hand_in(mio, "5", "2027-01-08"))
    expect described(aoi, december) + described(aoi, january) == expected
  })
}

test "a set that's corrected to another day takes its pay and its guarantee with it" {
  play(() => {
    (owner, aoi, mio) = new_salon()
    set_id = hand_in(aoi, "1", "2027-01-02")
    repair_id = redo(mio, set_id, [:left_ring], "2027-01-07")
    accept_all(owner)
    take_back(owner, set_id)
    correct(aoi, "2027-01-02", set_details("1", "2026-12-28"))
    accept(owner, set_id)
    expect earned([aoi, mio], december) == [4_000, 0] and earned([aoi, mio], january) == [0, 0]
    expect accept(owner, repair_id) fails e and e.message.contains("ended on January 4")
  })
}

test "a leaver's set is taken back, and accepted again as it stands" {
  play(() => {
    ((owner, _, _), (rin, rin_id)) = (new_salon(), invited("rin"))
    id = hand_in(rin, "1", "2027-01-05")
    accept(owner, id)
    owner.send(Server.people.set_disabled(rin_id, true))
    confirming = Server.take_backs.confirm(Seen.of(asked(owner, id)), "Not in the till.")
    owner.send(confirming)
    [left] = owner.send(Server.review.left_behind()).sets else panic("it's listed")
    owner.send(Server.review.accept_set(Seen.of(left)))

    expect owner.send(confirming) fails e and e.message.contains("changed since")
    expect payroll_rows(owner, january) == ["rin 1 4000 0 0 4000"]
    statement = owner.send(Server.earnings.statement(rin_id, none))
    expect statement.lines.map(line => line.yen) == [4_000, -4_000, 4_000]
  })
}

test "a set keeps its rate and its guarantee however often it's handed in again" {
  play(() => {
    (owner, aoi, _) = new_salon()
    id = hand_in(aoi, "1", "2027-01-05")
    accept(owner, id)
    take_back(owner, id)
    terms = owner.send(Server.terms.current())
    _ = owner.send(Server.terms.change(Edit.of(terms, UsualTerms { rate: 50, guarantee_days: 1 })))
    for _ in 0..2 {
      correct(aoi, "2027-01-05", set_details("1", "2027-01-05"))
      expect set_on(aoi, "2027-01-05").rate == 40
      expect aoi.send(Server.tickets.one(id)).guaranteed_through == on("2027-01-12")
      send_back(owner, id)
    }
  })
}

test "taking back a set also cancels what taking back its repairs moved" {
  play(() => {
    ((owner, aoi, mio), rin) = (new_salon(), artist("rin"))
    set_id = hand_in(aoi, "1", "2026-12-30")
    mios = redo(mio, set_id, [:left_little, :right_thumb], "2026-12-31")
    _ = redo(rin, set_id, [:left_little], "2027-01-04")
    accept_all(owner)
    take_back(owner, mios)
    expect changes(owner, set_id)
      == ["2026-12 aoi -3600", "2026-12 mio -400", "2027-01 mio 400", "2027-01 rin -400"]

    take_back(owner, set_id)
    expect payroll_rows(owner, december) + payroll_rows(owner, january)
      == ["aoi 0 0 0 0 0", "mio 0 0 0 0 0", "mio 0 0 0 0 0", "rin 0 0 0 0 0"]
    expect owner.send(Server.tickets.one(set_id)).repairs.map(it => it.stage)
      == [:returned, :waiting]
  })
}

test "each line says what was accepted, taken back, or taken back with the set" {
  play(() => {
    (owner, aoi, mio) = new_salon()
    set_id = hand_in(aoi, "1", "2027-01-02")
    id = redo(mio, set_id, [:left_ring, :left_thumb], "2027-01-03")
    accept_all(owner)
    take_back(owner, id, "Not the thumb")
    was = copy mio.send(Server.tickets.one(set_id)).repairs[0].details
    ring_alone = RepairDetails { ..was, fingers: [:left_ring] }
    _ = mio.send(Server.repairs.correct(id, Edit.of(was, ring_alone)))
    accept(owner, id)
    take_back(owner, set_id, "Wrong price")

    expect earned([aoi, mio]) == [0, 0]
    mios = lines(mio, january)
    expect mios.all(line => line.day == on("2027-01-03"))
    expect mios.map(it => "{it.description} | {it.yen} | {it.reason else "-"}").sorted() == [
      "Redid 1 finger for aoi | 400 | -",
      "Redid 2 fingers for aoi | 800 | -",
      "Taken back with the set: 2 fingers returned to aoi | 800 | -",
      "Taken back with the set: Redid 1 finger for aoi | -400 | -",
      "Taken back with the set: Redid 2 fingers for aoi | -800 | -",
      "Taken back: 2 fingers returned to aoi | -800 | Not the thumb",
    ]
  })
}

// ## Through the page

fn changes_on(tab: BrowserTab) -> List<Text> {
  tab.texts(css(".pay-changes :is(span, small):not(strong *), .pay-changes strong"))
    .chunks(3)
    .map(it => it.join(", "))
}

test "only an owner takes back, with a reason, what they've seen the figures for" with test_tabs {
  set_time_limit(2m)
  play(() => {
    ((owner, aoi, mio), (other_owner, _)) = (new_salon(), invited("ann", :owner))
    set_id = hand_in(aoi, "5", "2027-01-05")
    accept(owner, set_id)
    repair_id = redo(mio, set_id, [:left_ring], "2027-01-07")
    stale = Server.take_backs.confirm(Seen.of(asked(owner, set_id)), "Overcharged.")
    for user in [aoi, mio] {
      expect not user.open_tab("/tickets/{set_id}").screen().contains("Take back")
      expect user.send(stale) fails e and e.kind is :forbidden
      expect user.send(Server.take_backs.preview(set_id)) fails e and e.kind is :forbidden
    }

    waiting = Seen.of(TakeBack { turn: (repair_id, 0), changes: [] })
    expect owner.send(Server.take_backs.confirm(waiting, "No.")) fails e
      and e.message.contains("isn't accepted")

    tab = owner.open_tab("/tickets/{set_id}")
    expect tab.count(css("button", text: "Take back")) == 1
    tab.click("Take back set 5")
    expect changes_on(tab) == ["aoi, January 2027, −¥4,000"]
    tab.type("What should be put right?", "  ")
    tab.click("Take it back")
    expect tab.is_visible("Say why, in up to 200 characters.")

    accept(other_owner, repair_id)
    if each(true, false) { wait(2s) }
    tab.type("What should be put right?", "Overcharged.")
    tab.click("Take it back")
    expect tab.has_text(css("dialog"), "changed")
    expect owner.send(stale) fails e and e.message.contains("changed since")
    expect stored_rows("ledger").size == 2 and earned([aoi, mio], january) == [3_600, 400]

    tab.click("Cancel")
    tab.click("Take back set 5")
    expect changes_on(tab) == ["aoi, January 2027, −¥3,600", "mio, January 2027, −¥400"]
    expect tab.has_text(
      css("dialog"),
      "returned to aoi. 1 accepted repair will go back to waiting.",
    )
    again = Server.take_backs.confirm(Seen.of(asked(owner, set_id)), "Overcharged.")
    tab.type("What should be put right?", "Overcharged.")
    tab.click("Take it back")
    expect tab.texts(css(".reason")) == ["“Overcharged.”"]
      and not tab.screen().contains("Take back")
    expect owner.send(again) fails e and e.message.contains("isn't accepted")
    expect stored_rows("ledger").size == 4 and earned([aoi, mio], january) == [0, 0]

    aois = aoi.open_tab("/")
    aois.click("Work from Jan 5 has been returned to you")
    expect aois.is_visible("“Overcharged.”") and aois.is_visible("Returned")
    expect aois.is_visible("Correct set 5") and aois.is_visible("Withdraw set 5")

    mios = mio.open_tab("/tickets/{set_id}")
    mios.visit("/earnings")
    expect mios.is_visible("Taken back with the set: Redid 1 finger for aoi")
    expect not mios.received_text().contains("Overcharged")
    expect mio.send(Server.tickets.one(set_id)).price is none
  })
}

test "the owner takes back one repair and then another, on their ticket's page" with test_tabs {
  play(() => {
    (owner, aoi, mio) = new_salon()
    set_id = hand_in(aoi, "5", "2026-12-30")
    _ = redo(mio, set_id, [:left_ring], "2026-12-31")
    _ = redo(mio, set_id, [:left_ring], "2027-01-02")
    accept_all(owner)
    tab = owner.open_tab("/tickets/{set_id}")
    tab.click("Take back mio's repair of Dec 31")
    expect tab.has_text(css("dialog"), "It will be returned to mio. Nobody's pay will change.")
    tab.type("What should be put right?", "A repeat.")
    tab.click("Take it back")

    tab.click("Take back mio's repair of Jan 2")
    expect changes_on(tab) == ["aoi, January 2027, +¥400", "mio, January 2027, −¥400"]
    tab.type("What should be put right?", "Wrong ticket.")
    tab.click("Take it back")
    expect tab.texts(css(".reason")) == ["“A repeat.”", "“Wrong ticket.”"]
    expect tab.texts(css(".shares div span")) == ["aoi, 10 of 10"]
  })
}

test "figures that taking back has given the opposite sign" with test_tabs {
  set_time_limit(2m)
  play(() => {
    (aoi, mio) = (artist("aoi"), artist("mio"))
    (aois, mios) = (hand_in(aoi, "101"), hand_in(mio, "102", price: 5_000))
    _ = redo(mio, aois, [:left_ring, :left_thumb, :right_ring])
    aois_repair = redo(aoi, mios, [:left_ring, :left_thumb])
    accept_all(signed_in("owner"))
    move_clock(24h * 31)
    owner = signed_in("owner")
    close_month(owner, "2027-03")
    take_back(owner, aois)
    take_back(owner, aois_repair)

    tab = signed_in("aoi").open_tab("/earnings")
    expect stats(tab) == [
      "Total: −¥3,200",
      "From 0 sets, less 1 taken back: −¥4,000",
      "Gained by repairs: −¥400",
      "Lost to repairs: +¥1,200",
    ]
    expect table_rows(tab)[1..] == [
      "Taken back: Full set (done on March 1) “My mistake.” | Apr 1 | 101 | Sato Yui | −¥4,000",
      "Taken back with the set: 3 fingers redone by mio (done on March 1) “My mistake.” | Apr 1 | 101 | Sato Yui | +¥1,200",
      "Taken back: 2 fingers returned to mio (done on March 1) “My mistake.” | Apr 1 | 102 | Sato Yui | −¥400",
    ]
    expect tab.count(css(".reversal-note")) == 1

    // The chart's 140 pixels span ¥5,600, of which ¥1,200 is above the line.
    expect tab.attribute(css(".day:first-child"), "data-tip")
      == "Apr 1: −¥4,000 from sets, −¥400 gained, ¥1,200 of losses given back"
    expect tab.count(css(".day i")) == 3
    for (part, pixels) in [
      (".above .lost", 30),
      (".above + div .sets", 100),
      (".above + div .gained", 10),
    ] {
      expect tab.attribute(css("{part}.reversed"), "style") == "height: {pixels}px;"
    }

    expect tab.texts(css("figcaption span"))[3..]
      == ["Sets taken back", "Gains taken back", "Losses given back"]
    tab.click("Previous month")
    expect tab.count(css(".reversed, .reversal-note")) == 0

    owners = owner.open_tab("/payroll")
    expect stats(owners)[..4] == [
      "Total to pay: ¥0",
      "Owed to the salon: ¥4,000",
      "Sets accepted: −1",
      "Moved by repairs: −¥1,600",
    ]
    expect table_rows(owners) == [
      "Artist | Sets | From sets | Gained | Lost | Adjusted | To pay",
      "a aoi | −1 | −¥4,000 | −¥400 | +¥1,200 | ¥0 | −¥3,200",
      "m mio | 0 | ¥0 | −¥1,200 | +¥400 | ¥0 | −¥800",
    ]
    expect owners.count(css(".reversal-note")) == 1
  })
}

import calls { Edit }
import test_tabs { css }
import server/scenarios { TestClient, move_clock }
import ./account { UserName }
import ./adjustments
import ./helpers {
  accept, accept_all, artist, close_month, correct, earned, go_back_to_january_8, hand_in, invited,
  month_of, new_salon, on, redo, set_details, signed_in, stats, take_back,
}
import ./ledger { AdjustmentAmount }
import ./main { play }

test "the owner reads the payroll, closes it, and opens an artist's statement"
    with scenarios, test_tabs {
  play(() => {
    (aoi, mio) = (artist("aoi"), artist("mio"))
    _ = redo(mio, hand_in(aoi, "101"), [:left_ring, :left_thumb])
    _ = (hand_in(aoi, "102", price: 7_000), hand_in(mio, "103", price: 5_500))
    accept_all(signed_in("owner"))
    _ = hand_in(mio, "104")
    move_clock(24h * 31)

    tab = signed_in("owner").open_tab("/payroll")
    expect tab.is_visible("Nothing has been accepted for this month.")
      and not tab.is_visible("Close April")
    tab.click("Previous month")
    expect tab.texts(css(".stats dd")) == ["¥9,000", "3", "¥800", "1"]
    expect tab.texts(css("tbody td:not(:first-child)")).join(" ")
      == "2 ¥6,800 ¥0 −¥800 ¥0 ¥6,000 1 ¥2,200 +¥800 ¥0 ¥0 ¥3,000"

    tab.click("Close March")
    tab.click("Close it")
    expect tab.is_visible("Closed") and not tab.is_visible("Close March")
    tab.click("mio")
    expect tab.is_visible("mio's earnings") and tab.texts(css(".stats dd"))[0] == "¥3,000"
  })
}

test "work that's accepted after its month was closed counts in the next" with scenarios {
  play(() => {
    (aoi, mio) = (artist("aoi"), artist("mio"))
    id = hand_in(aoi, "101")
    accept_all(signed_in("owner"))
    _ = (redo(mio, id, [:left_ring]), hand_in(aoi, "102", price: 5_000))
    move_clock(24h * 31)

    owner = signed_in("owner")
    close_month(owner, "2027-03")
    expect owner.send(Server.payroll.for_month(none)).waiting_count == 2
    accept_all(owner)
    expect earned([signed_in("aoi"), signed_in("mio")], "2027-03") == [4_000, 0]
    expect owner.send(Server.payroll.for_month(none)).rows.map(row => row.totals.total)
      == [1_600, 400]
    expect signed_in("mio").send(Server.earnings.statement(none, none)).lines[0].description
      == "Redid 1 finger for aoi (done on March 1)"
  })
}

test "a month is only closed by an owner, once, when it has ended, and as they saw it"
    with scenarios {
  play(() => {
    _ = hand_in(artist("aoi"), "101")
    move_clock(24h * 30)
    (owner, reading) = (signed_in("owner"), Server.payroll.for_month(month_of("2027-03")))
    expect owner.send(Server.payroll.close(Seen.of(owner.send(reading)))) fails e
      and e.message.contains("until it has ended")

    move_clock(6h)
    stale = Server.payroll.close(Seen.of(owner.send(reading)))
    accept_all(owner)
    expect owner.send(stale) fails e and e.message.contains("changed since you saw it")

    closing = Server.payroll.close(Seen.of(owner.send(reading)))
    expect signed_in("aoi").send(closing) fails e and e.kind is :forbidden
    owner.send(closing)
    expect owner.send(closing) fails e and e.message.contains("already been closed")
  })
}

fn are_closed(owner: TestClient, months: [Str]) -> List<Bool> {
  months.map(month => owner.send(Server.payroll.for_month(month_of(month))).is_closed)
}

test "a month isn't closed while an earlier open one has a row, even of ¥0"
    with scenarios, test_tabs {
  play(() => {
    go_back_to_january_8()
    (owner, (aoi, aoi_id), mio) = (signed_in("owner"), invited("aoi"), artist("mio"))
    owner.send(Server.adjustments.add(aoi_id, month_of("2026-10"), 500, "Thanks"))
    owner.send(Server.adjustments.add(aoi_id, month_of("2026-10"), -500, "A mistake"))
    waiting_id = hand_in(aoi, "1", "2026-11-15")
    accept(owner, hand_in(mio, "2", "2026-12-15"))

    expect close_month(owner, "2026-12") fails e and e.message.contains("October 2026")
    expect are_closed(owner, ["2026-09", "2026-10", "2026-11", "2026-12"]) == [false; 4]

    tab = owner.open_tab("/payroll?month=2026-12")
    expect tab.texts(css(".alert"))
      == ["October 2026 has pay in it, and has to be closed before this month."]
    expect not tab.is_visible("Close December")
    tab.click("October 2026")
    expect tab.address() == "/payroll?month=2026-10"
    tab.click("Close October")
    tab.click("Close it")
    expect are_closed(owner, ["2026-09", "2026-10", "2026-11"]) == [true, true, false]

    tab.visit("/payroll?month=2026-12")
    expect tab.count(css(".alert")) == 0
    tab.click("Close December")
    tab.click("Close it")
    expect are_closed(owner, ["2026-11", "2026-12"]) == [true, true]

    accept(owner, waiting_id)
    expect aoi.send(Server.earnings.statement(none, none)).lines.map(it => (it.day, it.yen))
      == [(on("2027-01-01"), 4_000)]
  })
}

test "a set that earns ¥0 has a row, and a repair that moves no money has none" with scenarios {
  play(() => {
    (owner, aoi) = (signed_in("owner"), artist("aoi"))
    set_id = hand_in(aoi, "1", "2026-12-31")
    _ = redo(aoi, set_id, [:left_ring], "2027-01-01")
    accept_all(owner)
    close_month(owner, "2026-12")
    expect owner.send(Server.payroll.for_month(none)).to_close_first is none

    accept(owner, hand_in(aoi, "2", "2027-01-31", price: 1))
    expect close_month(owner, "2027-02") fails e and e.message.contains("January 2027")
  })
}

test "only an owner can download the payroll" with scenarios, test_tabs {
  play(() => {
    (owner, aoi) = (signed_in("owner"), artist("aoi"))
    _ = redo(artist("mio"), hand_in(aoi, "101"), [:left_ring])
    accept_all(owner)
    link = owner.open_tab("/payroll").attribute("Download CSV", "href") else panic("it's a link")

    // The writer quotes any row that has a minus sign.
    expect owner.get(link).body.lines()[1..]
      == [`"aoi","1","4000","0","-400","0","3600"`, "mio,0,0,400,0,0,400"]
    expect aoi.get(link).status() == 403
  })
}

test "a name in the download isn't taken for a formula, or for two cells" with scenarios {
  play(() => {
    (owner, aoi, mio) = new_salon()
    _ = aoi.send(Server.account.rename(Edit<UserName>.of("aoi", "=1+1")))
    _ = mio.send(Server.account.rename(Edit<UserName>.of("mio", `Mio, "M"`)))
    _ = (hand_in(aoi, "1", "2027-01-05"), hand_in(mio, "2", "2027-01-05"))
    accept_all(owner)
    expect owner.get("/downloads/payroll/2027-01").body.lines()[1..]
      == [`"'=1+1","1","4000","0","0","0","4000"`, `"Mio, ""M""",1,4000,0,0,0,4000`]
  })
}

// ## Pay that is below ¥0

test "what one artist owes doesn't come off the total to pay" with scenarios, test_tabs {
  play(() => {
    (owner, aoi, mio) = new_salon()
    id = hand_in(aoi, "1", "2026-12-10", price: 88_000)
    accept(owner, id)
    close_month(owner, "2026-12")
    take_back(owner, id)
    correct(aoi, "2026-12-10", set_details("1", "2026-12-10", price: 8_800))
    _ = hand_in(aoi, "2", "2027-01-05")
    _ = hand_in(mio, "3", "2027-01-05", price: 100_000)
    accept_all(owner)

    tab = owner.open_tab("/payroll")
    expect stats(tab)[..2] == ["Total to pay: ¥40,000", "Owed to the salon: ¥27,680"]
    expect tab.texts(css("tbody .card-top")) == ["−¥27,680", "¥40,000"]
    expect owner.get("/downloads/payroll/2027-01").body.lines()[1..]
      == [`"aoi","1","-27680","0","0","0","-27680"`, "mio,1,40000,0,0,0,40000"]
    tab.click("Previous month")
    expect stats(tab)[0] == "Total to pay: ¥35,200" and not tab.is_visible("Owed to the salon")
  })
}

test "the payroll gives what's paid out and what's owed, whoever is above, at or below ¥0"
    with scenarios, test_tabs {
  set_time_limit(3m)
  is_closed = each(false, true)
  play(() => {
    (owner, ids) = (signed_in("owner"), ["aoi", "mio", "rin"].map(name => invited(name).1))

    // Each of 27 past months has its own mix, and no two groups of artists have the same sum.
    var expected = List<List<Text>>()
    for mix in 0..27 {
      month = month_of("2027-03").plus_months(mix - 27) else panic("it's near 2027")
      var paid_out = 0, owed = 0
      for at, id in ids {
        yen = AdjustmentAmount.of(1_000 << at) else panic("it's small")
        off = AdjustmentAmount.of(-yen) else panic("it's small")
        side = mix / 3.pow(at) % 3
        if side != 0 { owner.send(Server.adjustments.add(id, month, yen, "Bonus")) }
        if side != 2 {
          owner.send(Server.adjustments.add(id, month, off, "Advance"))
        }

        if side == 0 { owed += yen } else if side == 2 { paid_out += yen }
      }

      if is_closed { close_month(owner, "{month}") }
      var figures: List<Text> = ["Total to pay: ¥{paid_out.with_commas()}"]
      if owed > 0 { figures.push("Owed to the salon: ¥{owed.with_commas()}") }
      expected.push(figures)
    }

    tab = owner.open_tab("/payroll")
    for figures in expected.reversed() {
      tab.click("Previous month")
      expect stats(tab)
        == figures + ["Sets accepted: 0", "Moved by repairs: ¥0", "Still to review: 0"]
    }
  })
}

import test_tabs { css }
import server/scenarios { move_clock }
import ./account { artist, signed_in }
import ./helpers { accept_all, earned, hand_in, march, redo }
import ./main { play }

test "the owner reads the payroll, closes it, and opens an artist's statement"
    with scenarios, test_tabs {
  play(() => {
    (aoi, mio) = (artist("aoi"), artist("mio"))
    _ = redo(mio, hand_in(aoi, "101"), [:left_ring, :left_thumb])
    _ = (hand_in(aoi, "102", price: 7_000), hand_in(mio, "103", price: 5_500))
    accept_all(signed_in("owner"))
    _ = hand_in(mio, "104")
    move_clock(24h * 31)

    tab = signed_in("owner").open_tab("/payroll")
    expect tab.is_visible("Nothing has been accepted for this month.")
      and not tab.is_visible("Close April")
    tab.click("Previous month")
    expect tab.texts(css(".stats dd")) == ["¥9,000", "3", "¥800", "1"]
    expect tab.texts(css("tbody td:not(:first-child)")).join(" ")
      == "2 ¥6,800 ¥0 −¥800 ¥0 ¥6,000 1 ¥2,200 +¥800 ¥0 ¥0 ¥3,000"

    tab.click("Close March")
    tab.click("Close it")
    expect tab.is_visible("Closed") and not tab.is_visible("Close March")
    tab.click("mio")
    expect tab.is_visible("mio's earnings") and tab.texts(css(".stats dd"))[0] == "¥3,000"
  })
}

test "work that's accepted after its month was closed counts in the next" with scenarios {
  play(() => {
    (aoi, mio) = (artist("aoi"), artist("mio"))
    id = hand_in(aoi, "101")
    accept_all(signed_in("owner"))
    _ = (redo(mio, id, [:left_ring]), hand_in(aoi, "102", price: 5_000))
    move_clock(24h * 31)

    owner = signed_in("owner")
    owner.send(
      Server.payroll.close(Seen.of(owner.send(Server.payroll.for_month(march(1).year_month()))))
    )
    expect owner.send(Server.payroll.for_month(none)).waiting_count == 2
    accept_all(owner)
    expect earned([signed_in("aoi"), signed_in("mio")]) == [4_000, 0]
    expect owner.send(Server.payroll.for_month(none)).rows.map(row => row.totals.total)
      == [1_600, 400]
    expect signed_in("mio").send(Server.earnings.statement(none, none)).lines[0].description
      == "Redid 1 finger for aoi (done on March 1)"
  })
}

test "a month is only closed by an owner, once, when it has ended, and as they saw it"
    with scenarios {
  play(() => {
    _ = hand_in(artist("aoi"), "101")
    move_clock(24h * 30)
    (owner, reading) = (signed_in("owner"), Server.payroll.for_month(march(1).year_month()))
    expect owner.send(Server.payroll.close(Seen.of(owner.send(reading)))) fails e
      and e.message.contains("until it has ended")

    move_clock(6h)
    stale = Server.payroll.close(Seen.of(owner.send(reading)))
    accept_all(owner)
    expect owner.send(stale) fails e and e.message.contains("changed since you saw it")

    closing = Server.payroll.close(Seen.of(owner.send(reading)))
    expect signed_in("aoi").send(closing) fails e and e.kind is :forbidden
    owner.send(closing)
    expect owner.send(closing) fails e and e.message.contains("already been closed")
  })
}

test "only an owner can download the payroll" with scenarios, test_tabs {
  play(() => {
    (owner, aoi) = (signed_in("owner"), artist("aoi"))
    _ = redo(artist("mio"), hand_in(aoi, "101"), [:left_ring])
    accept_all(owner)
    link = owner.open_tab("/payroll").attribute("Download CSV", "href") else panic("it's a link")

    // The writer quotes any row that has a minus sign.
    expect owner.get(link).body.lines()[1..]
      == [`"aoi","1","4000","0","-400","0","3600"`, "mio,0,0,400,0,0,400"]
    expect aoi.get(link).status() == 403
  })
}

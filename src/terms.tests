import test_tabs
import server/scenarios
import ./helpers { accept_all, artist, earned, hand_in, on, send_back, set_details, signed_in }
import ./main { play }
import ./sets
import ./tickets

test "new terms and an artist's own rate apply only to later sets" with scenarios, test_tabs {
  play(() => {
    (owner, aoi, mio) = (signed_in("owner"), artist("aoi"), artist("mio"))
    earlier = hand_in(aoi, "101")
    tab = owner.open_tab("/salon")
    tab.type("Usual commission (%)", "45")
    tab.type("Guarantee (days)", "14")
    tab.click("Save terms")
    tab.click("Manage mio")
    tab.click("Set their rate")
    tab.type("Own rate (%)", "52")
    tab.click("Save rate")
    expect tab.is_visible("52%") and tab.is_visible("45% (usual)")

    (later, _) = (hand_in(aoi, "102"), hand_in(mio, "103"))
    accept_all(owner)
    expect earned([aoi, mio]) == [4_000 + 4_500, 5_200]
    expect aoi.send(Server.tickets.one(earlier)).guaranteed_through == on("2027-03-08")
    expect aoi.send(Server.tickets.one(later)).guaranteed_through == on("2027-03-15")

    tab.click("Manage mio")
    tab.click("Set their rate")
    tab.type("Own rate (%)", "")
    tab.click("Save rate")
    expect mio.open_tab("/").is_visible("45% commission · 14-day guarantee")
  })
}

test "a set that's handed in again takes the new rate, but keeps its guarantee" with scenarios {
  play(() => {
    (owner, aoi) = (signed_in("owner"), artist("aoi"))
    id = hand_in(aoi, "101")
    changing = Server.terms.change(
      Edit.of(
        UsualTerms { rate: 40, guarantee_days: 7 },
        UsualTerms { rate: 50, guarantee_days: 3 },
      )
    )
    expect aoi.send(changing) fails e and e.kind is :forbidden
    _ = owner.send(changing)
    send_back(owner, id)
    _ = aoi.send(Server.sets.correct(id, Edit.of(set_details("101"), set_details("101"))))
    ticket = aoi.send(Server.tickets.one(id))
    expect ticket.commission == 5_000 and ticket.guaranteed_through == on("2027-03-08")
  })
}

test "a change that leaves out one of the terms is refused" with scenarios {
  play(() => {
    owner = signed_in("owner")
    change = `{"terms": {"was": {"rate": 40, "guarantee_days": 7}, "now": {"rate": 45}}}`
    reply = owner.post("/_calls/terms/change", change)
    expect reply.status() == 400 and reply.contains("guarantee_days: is needed")
  })
}

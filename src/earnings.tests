import test_tabs { css }
import server/scenarios { move_clock }
import ./helpers {
  accept, accept_all, artist, earned, hand_in, invited, redo, send_back, signed_in,
}
import ./main { play }

test "a finger's share follows it from artist to artist, and back" with scenarios {
  play(() => {
    (owner, aoi, mio, rin) = (signed_in("owner"), artist("aoi"), artist("mio"), artist("rin"))
    id = hand_in(aoi, "101", price: 8_809)
    expect earned([aoi, mio, rin]) == [0, 0, 0]
    accept_all(owner)

    send_back(owner, redo(rin, id, [:left_thumb]))
    _ = redo(mio, id, [:left_little, :right_ring])
    expect earned([aoi, mio, rin]) == [3_523, 0, 0]
    accept_all(owner)
    expect earned([aoi, mio, rin]) == [2_818, 705, 0]

    accept(owner, redo(rin, id, [:left_little]))
    expect earned([aoi, mio, rin]) == [2_818, 352, 353]
    accept(owner, redo(aoi, id, [:left_little, :left_ring]))
    expect earned([aoi, mio, rin]) == [3_171, 352, 0]
  })
}

test "accepting an older repair doesn't take a finger from a newer one" with scenarios {
  play(() => {
    (owner, aoi, mio, rin) = (signed_in("owner"), artist("aoi"), artist("mio"), artist("rin"))
    id = hand_in(aoi, "101")
    accept(owner, id)
    move_clock(24h * 4)
    accept(owner, redo(rin, id, [:left_ring], "2027-03-05"))
    accept(owner, redo(mio, id, [:left_ring, :left_thumb, :right_thumb], "2027-03-03"))
    expect earned([aoi, mio, rin]) == [2_800, 800, 400]
  })
}

test "only an owner can read someone else's statement" with scenarios {
  play(() => {
    (_, aoi_id) = invited("aoi")
    reading = Server.earnings.statement(aoi_id, none)
    expect signed_in("owner").send(reading).artist == "aoi"
    expect artist("mio").send(reading) fails e and e.kind is :forbidden
  })
}

test "an artist sees what they gained and lost, and what's still waiting"
    with scenarios, test_tabs {
  play(() => {
    (owner, aoi, mio) = (signed_in("owner"), artist("aoi"), artist("mio"))
    (aois, mios) = (hand_in(aoi, "101", price: 10_000), hand_in(mio, "102", price: 5_000))
    move_clock(48h)
    _ = redo(mio, aois, [:left_ring, :left_index, :left_thumb, :right_thumb], "2027-03-02")
    _ = redo(aoi, mios, [:left_ring], "2027-03-03")
    accept_all(owner)
    _ = (hand_in(aoi, "103", "2027-03-01", price: 7_000), hand_in(mio, "104", "2027-03-01"))
    _ = redo(mio, aois, [:right_ring], "2027-03-01")

    tab = aoi.open_tab("/earnings")
    expect tab.texts(css(".stats dd")) == ["¥2,600", "¥4,000", "+¥200", "−¥1,600"]
    expect tab.texts(css("tbody td:first-child"))
      == ["Redid 1 finger for mio", "4 fingers redone by mio", "Full set"]
    expect tab.texts(css("tbody .card-top")) == ["+¥200", "−¥1,600", "¥4,000"]
    expect tab.has_text(
      css(".alert"),
      "1 set worth ¥2,800 and 1 repair that would take shares away.",
    )

    // The chart's 140 pixels span ¥5,600.
    expect tab.attribute(css(".day:nth-child(1) .sets"), "style") == "height: 100px;"
    expect tab.attribute(css(".day:nth-child(2) .lost"), "style") == "height: 40px;"
    expect tab.attribute(css(".day:nth-child(3) .gained"), "style") == "height: 5px;"

    tab.click("Previous month")
    expect tab.is_visible("February 2027")
      and tab.is_visible("Nothing has been accepted for this month.")
    expect tab.count(css(".alert")) == 0
  })
}

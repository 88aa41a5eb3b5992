import test_tabs { css }
import server/scenarios { move_clock }
import ./helpers { accept_all, artist, hand_in, new_salon, redo, send_back, signed_in, take_back }
import ./main { play }

with scenarios, test_tabs

test "a ticket shows who holds each finger, and amounts only to those they concern" {
  play(() => {
    (owner, aoi, mio, rin) = (signed_in("owner"), artist("aoi"), artist("mio"), artist("rin"))
    id = hand_in(aoi, "101", price: 8_809)
    _ = redo(mio, id, [:left_little, :left_ring, :right_thumb])
    _ = redo(rin, id, [:left_ring, :right_little])
    accept_all(owner)
    _ = redo(rin, id, [:left_thumb])

    tab = owner.open_tab("/tickets/{id}")
    expect tab.texts(css(".nail")).join("").lower_ascii() == "mraaamaaar"
    expect tab.count(css(".nail.polish-0")) == 6
      and tab.count(css(".right .right_thumb .polish-1")) == 1
    expect tab.texts(css(".shares div span")) == ["aoi, 6 of 10", "mio, 2 of 10", "rin, 2 of 10"]
    expect tab.texts(css(".shares strong")) == ["¥2,113", "¥705", "¥705", "¥3,523"]
    expect tab.texts(css(".move"))
      == ["¥1,058 from aoi", "¥353 from mio", "¥352 from aoi", "¥352 from aoi"]

    mios = mio.open_tab("/tickets/{id}")
    expect mios.count(css(".shares strong")) == 0
    expect mios.texts(css(".move"))
      == ["¥1,058 from aoi", "¥353 from mio", "1 finger from aoi", "1 finger from aoi"]
  })
}

test "whoever can't see what a repair moves is told how many fingers" {
  play(() => {
    ((owner, aoi, mio), rin) = (new_salon(), artist("rin"))
    id = hand_in(aoi, "1", "2027-01-02")
    mios = redo(mio, id, [:left_ring, :right_thumb], "2027-01-03")
    accept_all(owner)
    _ = redo(rin, id, [:left_little, :left_ring, :left_middle], "2027-01-04")
    expect owner.open_tab("/review").texts(css(".move")) == ["¥800 from aoi", "¥400 from mio"]
    tab = rin.open_tab("/tickets/{id}")
    expect tab.texts(css(".move"))
      == ["2 fingers from aoi", "2 fingers from aoi", "1 finger from mio"]

    // A repair that stays accepted goes on showing what it took at the time.
    accept_all(owner)
    take_back(owner, mios)
    expect artist("yui").open_tab("/tickets/{id}").texts(css(".move"))
      == ["1 finger from aoi", "2 fingers from aoi", "1 finger from mio"]
  })
}

test "the guarantee counts down by Tokyo's days" {
  play(() => {
    aoi = artist("aoi")
    tab = aoi.open_tab("/tickets/{hand_in(aoi, "101")}")
    expect tab.is_visible("7 days left")
    expect tab.is_visible("Its last day is Mar 8, 2027. A repair doesn't extend it.")
    move_clock(24h * 7 + 5h)
    tab.reload()
    expect tab.is_visible("Last day")
    move_clock(1h)
    tab.reload()
    expect tab.is_visible("Ended")
  })
}

test "the guarantee is above the hands on a phone, and beside them on a wide screen" {
  play(() => {
    aoi = artist("aoi")
    tab = aoi.open_tab("/tickets/{hand_in(aoi, "101")}")
    cards = [css(".card:has(.badge.success)"), css(".card:has(.hands)"), css(".card:has(.shares)")]
    tab.resize(390, 800)
    tops = cards.map(card => tab.bounding_box(card).y)
    expect tops[0] < tops[1] < tops[2]

    tab.resize(1280, 800)
    [guarantee, hands, shares] = cards.map(card => tab.bounding_box(card)) else panic("there are 3")
    expect guarantee.y == hands.y and guarantee.x > hands.x + hands.width
    expect shares.x == guarantee.x and shares.y > guarantee.y
  })
}

test "colleagues can't read why a repair was returned" {
  play(() => {
    (owner, aoi, mio) = (signed_in("owner"), artist("aoi"), artist("mio"))
    id = hand_in(aoi, "101")
    send_back(owner, redo(mio, id, [:left_ring]), "Wrong hand.")
    expect mio.send(Server.tickets.one(id)).repairs[0].reason == "Wrong hand."
    expect not aoi.post_call(Server.tickets.one(id)).contains("Wrong hand.")
  })
}

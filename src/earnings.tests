import server/scenarios { TestClient, move_clock }
import ./account { artist, signed_in }
import ./helpers { accept, accept_all, earned, hand_in, redo, send_back }
import ./main { play }
import ./people { invited }

test "a finger's share follows it from artist to artist, and back" with scenarios {
  play(() => {
    (owner, aoi, mio, rin) = (signed_in("owner"), artist("aoi"), artist("mio"), artist("rin"))
    id = hand_in(aoi, "101", price: 8_809)
    expect earned([aoi, mio, rin]) == [0, 0, 0]
    accept_all(owner)

    send_back(owner, redo(rin, id, [:left_thumb]))
    _ = redo(mio, id, [:left_little, :right_ring])
    expect earned([aoi, mio, rin]) == [3_523, 0, 0]
    accept_all(owner)
    expect earned([aoi, mio, rin]) == [2_818, 705, 0]

    accept(owner, redo(rin, id, [:left_little]))
    expect earned([aoi, mio, rin]) == [2_818, 352, 353]
    accept(owner, redo(aoi, id, [:left_little, :left_ring]))
    expect earned([aoi, mio, rin]) == [3_171, 352, 0]
  })
}

test "accepting an older repair doesn't take a finger from a newer one" with scenarios {
  play(() => {
    (owner, aoi, mio, rin) = (signed_in("owner"), artist("aoi"), artist("mio"), artist("rin"))
    id = hand_in(aoi, "101")
    accept(owner, id)
    move_clock(24h * 4)
    accept(owner, redo(rin, id, [:left_ring], day: 5))
    accept(owner, redo(mio, id, [:left_ring, :left_thumb, :right_thumb], day: 3))
    expect earned([aoi, mio, rin]) == [2_800, 800, 400]
  })
}

test "only an owner can read someone else's statement" with scenarios {
  play(() => {
    (_, aoi_id) = invited("aoi")
    reading = Server.earnings.statement(aoi_id, none)
    expect signed_in("owner").send(reading).artist == "aoi"
    expect artist("mio").send(reading) fails e and e.kind is :forbidden
  })
}

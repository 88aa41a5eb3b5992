import test_tabs { css }
import server/scenarios { move_clock, stored_rows }
import ./entries { Move }
import ./helpers { accept, accept_all, artist, hand_in, on, redo, send_back, signed_in }
import ./main { play }
import ./review
import ./tickets

test "a repair moves nothing until an owner accepts it, after its set" with scenarios {
  play(() => {
    (owner, mio) = (signed_in("owner"), artist("mio"))
    set_id = hand_in(artist("aoi"), "101", price: 8_809)
    _ = redo(mio, set_id, [:right_ring, :left_little, :right_ring])
    waiting = owner.send(Server.review.queue()).repairs
    expect waiting[0].moves == [Move { from: "aoi", finger_count: 2, yen: 353 + 352 }]

    accepting = Server.review.accept_repair(Seen.of(waiting[0]))
    expect owner.send(accepting) fails e
      and e.message == "Accept the set on ticket 101 before its repair."
    owner.send(Server.review.accept_set(Seen.of(owner.send(Server.review.queue()).sets[0])))
    expect mio.send(accepting) fails e and e.kind is :forbidden
    expect stored_rows("ledger").size == 1

    owner.send(accepting)
    expect owner.send(accepting) fails e and e.message == "That has already been accepted."
    expect stored_rows("ledger").size == 2
  })
}

test "a repair on the guarantee's last day counts, and doesn't extend it" with scenarios {
  play(() => {
    (owner, mio) = (signed_in("owner"), artist("mio"))
    set_id = hand_in(artist("aoi"), "101")
    move_clock(24h * 8)
    _ = redo(mio, set_id, [:left_ring], "2027-03-08")
    accept_all(owner)
    expect stored_rows("ledger").size == 2
    expect redo(mio, set_id, [:left_ring], "2027-03-09") fails e
      and e.message == "The guarantee on ticket 101 ended on March 8."
  })
}

test "a repair needs a ticket, a finger and a possible day" with scenarios {
  play(() => {
    mio = artist("mio")
    move_clock(24h)
    set_id = hand_in(mio, "101", "2027-03-02")
    expect redo(mio, "unknown", [:left_ring], "2027-03-01") fails e and e.kind is :not_found
    expect redo(mio, set_id, [], "2027-03-02") fails e
      and e.message == "Tick the fingers that you redid."
    expect redo(mio, set_id, [:left_ring], "2027-03-03") fails e
      and e.message == "That day hasn't come yet."
    expect redo(mio, set_id, [:left_ring], "2027-03-01") fails e
      and e.message == "A repair can't come before its set, which was done on March 2."
  })
}

test "a repair can only be changed by its artist, within the guarantee, until it's accepted"
    with scenarios {
  play(() => {
    (owner, aoi, mio) = (signed_in("owner"), artist("aoi"), artist("mio"))
    id = redo(mio, hand_in(aoi, "101"), [:left_ring])
    entry = copy owner.send(Server.review.queue()).repairs[0]
    move_clock(24h * 8)
    later = RepairDetails { ..entry.details, done_on: on("2027-03-09") }
    correcting = Server.repairs.correct(id, Edit.of(entry.details, later))
    withdrawing = Server.repairs.withdraw(Seen.of(entry))
    expect aoi.send(correcting) fails e and e.kind is :forbidden
    expect aoi.send(withdrawing) fails e and e.kind is :forbidden
    expect mio.send(correcting) fails e and e.message.contains("ended on March 8")

    accept_all(owner)
    expect mio.send(correcting) fails e and e.message.contains("has been accepted")
    expect mio.send(withdrawing) fails e and e.message.contains("has been accepted")
  })
}

test "nobody decides on a repair that has changed since they saw it" with scenarios {
  is_corrected = each(true, false)
  play(() => {
    (owner, mio, rin) = (signed_in("owner"), artist("mio"), artist("rin"))
    set_id = hand_in(artist("aoi"), "101")
    accept_all(owner)
    (earlier_id, id) = (redo(rin, set_id, [:left_ring]), redo(mio, set_id, [:left_ring]))
    entry = copy mio.send(Server.tickets.one(set_id)).repairs[1]
    seen = Seen.of(owner.send(Server.review.queue()).repairs[1])

    // It would now take either more, or from someone else.
    if is_corrected {
      more = RepairDetails { ..entry.details, fingers: Finger.all }
      _ = mio.send(Server.repairs.correct(id, Edit.of(entry.details, more)))
    } else {
      accept(owner, earlier_id)
    }

    replies = [
      owner.post_call(Server.review.accept_repair(seen)),
      owner.post_call(Server.review.return_repair(seen, "No.")),
      mio.post_call(Server.repairs.withdraw(Seen.of(entry))),
    ]
    expect replies.all(reply => reply.contains("changed since you saw it"))
    expect mio.send(Server.tickets.one(set_id)).repairs[1].stage is :waiting
  })
}

// ## Through the page

test "an artist ticks fingers, corrects them after a return, and withdraws"
    with scenarios, test_tabs {
  play(() => {
    owner = signed_in("owner")
    tab = artist("mio").open_tab("/tickets/{hand_in(artist("aoi"), "101")}")
    tab.click("Hand in repair")
    expect tab.is_visible("Tick the fingers that you redid.")
    tab.click("Right ring")
    tab.click("Left thumb")
    tab.click("Hand in repair")
    expect tab.has_text(css(".entries"), "Left thumb · Right ring")
      and not tab.is_checked("Left thumb")

    send_back(owner, owner.send(Server.review.queue()).repairs[0].id)
    tab.click("Day sheet")
    expect tab.is_visible("“Please check.”") and tab.texts(css(".stats dd"))[1] == "0"
    tab.click("Correct repair on 101")
    tab.click("Left thumb")
    tab.click("Hand in again")
    expect tab.is_visible("mio redid 1 finger") and tab.texts(css(".stats dd"))[1] == "1"

    tab.click("Withdraw repair on 101")
    tab.click("Withdraw it")
    expect owner.send(Server.review.queue()).repairs.is_empty()
  })
}

test "after the guarantee, only a repair that was done in time is taken" with scenarios, test_tabs {
  play(() => {
    (id, mio) = (hand_in(artist("aoi"), "101"), artist("mio"))
    move_clock(24h * 8)
    tab = mio.open_tab("/tickets/{id}")
    tab.click("Enter a repair that was done in time")
    tab.click("Left ring")
    tab.click("Hand in repair")
    expect tab.is_visible("The guarantee on ticket 101 ended on March 8.")
    tab.type("Done on", "2027-03-08")
    tab.click("Hand in repair")
    expect tab.is_visible("mio redid 1 finger")
  })
}

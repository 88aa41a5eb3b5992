import server/scenarios { stored_rows }
import ./account { artist, signed_in }
import ./helpers { hand_in }
import ./main { play }

test "a set is paid once, and only when an owner accepts it" with scenarios {
  play(() => {
    (owner, aoi) = (signed_in("owner"), artist("aoi"))
    _ = hand_in(aoi, "101", price: 8_809)
    waiting = owner.send(Server.review.queue()).sets
    expect waiting.map(it => it.commission) == [3_523]

    accepting = Server.review.accept_set(Seen.of(waiting[0]))
    expect aoi.send(accepting) fails e and e.kind is :forbidden
    expect stored_rows("ledger").size == 0

    owner.send(accepting)
    expect owner.send(accepting) fails e and e.message == "That has already been accepted."
    expect stored_rows("ledger").size == 1
  })
}

test "a returned set leaves the queue, and can't be accepted" with scenarios {
  play(() => {
    owner = signed_in("owner")
    _ = hand_in(artist("aoi"), "101")
    waiting = owner.send(Server.review.queue()).sets
    owner.send(Server.review.return_set(Seen.of(waiting[0]), "The till says 9,000."))
    expect owner.send(Server.review.queue()).sets.is_empty()
    expect owner.send(Server.review.accept_set(Seen.of(waiting[0]))) fails e
      and e.message == "That has been returned, and is with its artist now."
  })
}

import server/scenarios { kill, move_clock, start }
import ./days
import ./helpers {
  accept, accept_all, artist, earned, go_back_to_january_8, hand_in, new_salon, redo, send_back,
  set_details, set_on, signed_in,
}
import ./main { play }
import ./repairs
import ./review

test "a set is handed in once, even if it's sent again after a restart" with scenarios {
  play(() => {
    aoi = artist("aoi")
    same_call = aoi.with_header("idempotency-key", "k1")
    id = same_call.send(Server.sets.hand_in(set_details("101")))
    kill()
    start([])
    expect same_call.send(Server.sets.hand_in(set_details("101"))) == id
    expect aoi.send(Server.days.sheet(none)).sets.map(it => it.id) == [id]
  })
}

test "a ticket can't be handed in twice, however it's typed" with scenarios {
  play(() => {
    (aoi, mio) = (artist("aoi"), artist("mio"))
    _ = hand_in(aoi, "0101")
    spellings: List<TicketNumber> = ["0101", "101", "#１０１ "]
    for typed in spellings {
      expect hand_in(mio, typed) fails e and e.message == "Ticket 0101 has already been handed in."
    }
  })
}

test "a ticket that has a prefix can't be handed in again with fewer zeros or another dash"
    with scenarios {
  typed: TicketNumber = each("B-142", "B―0142", "B—0142")
  play(() => {
    _ = hand_in(artist("aoi"), "B-0142")
    expect hand_in(artist("mio"), typed) fails e
      and e.message == "Ticket B-0142 has already been handed in."
  })
}

test "a character that's drawn as a blank makes no new ticket" with scenarios {
  play(() => {
    aoi = artist("aoi")
    _ = hand_in(aoi, "142")
    expect hand_in(aoi, "142\u{2800}") fails e
      and e.message == "Ticket 142 has already been handed in."
    expect hand_in(aoi, "\u{2800}") fails e
      and e.message == "Enter the number that's on the ticket."
  })
}

test "a dash only tells tickets apart when it's between digits" with scenarios {
  play(() => {
    go_back_to_january_8()
    aoi = artist("aoi")
    taken: List<TicketNumber> = ["B-0142", "7-A", "1-42", "C0142", "142"]
    for number in taken { _ = hand_in(aoi, number, "2027-01-08") }

    repeats: List<(TicketNumber, Text)> = [
      ("B0142", "B-0142"), ("b 142", "B-0142"), ("Ｂー１４２", "B-0142"), ("7A", "7-A"),
    ]
    for (typed, first) in repeats {
      expect hand_in(aoi, typed, "2027-01-08") fails e
        and e.message == "Ticket {first} has already been handed in."
    }

    expect aoi.send(Server.days.sheet(none)).sets.map(it => it.details.ticket) == taken
  })
}

test "a wave between digits is saved as a dash, and circled digits are digits" with scenarios {
  play(() => {
    (_, aoi, mio) = new_salon()
    _ = hand_in(aoi, "1〜42")
    expect set_on(aoi, "2027-01-08").details.ticket == "1-42"
    expect hand_in(mio, "1-42") fails e and e.message == "Ticket 1-42 has already been handed in."
    _ = hand_in(mio, "142")
    expect hand_in(mio, "①④②") fails e and e.message == "Ticket 142 has already been handed in."
  })
}

test "a set can't be handed in before its day" with scenarios {
  play(() => {
    expect hand_in(artist("aoi"), "101", "2027-03-02") fails e
      and e.message == "That day hasn't come yet."
  })
}

test "a set can be dated 90 days back, and no further" with scenarios {
  play(() => {
    go_back_to_january_8()
    mio = artist("mio")
    _ = hand_in(mio, "1", "2026-10-10")
    for day in ["2026-10-09", "2026-01-08", "0001-01-01"] {
      expect hand_in(mio, "2", day) fails e
        and e.message == "A set can't be dated before October 10, 2026."
    }

    // It's then January 9 in Tokyo, and still the 8th in UTC.
    move_clock(6h)
    expect hand_in(mio, "2", "2026-10-10") fails e and e.message.contains("October 11, 2026")
  })
}

test "an old set can keep its day, and is still accepted and repaired" with scenarios {
  play(() => {
    go_back_to_january_8()
    _ = artist("aoi")
    id = hand_in(artist("mio"), "1", "2026-10-10")
    send_back(signed_in("owner"), id)
    move_clock(24h * 12)

    (owner, aoi, mio) = (signed_in("owner"), signed_in("aoi"), signed_in("mio"))
    saved = set_details("1", "2026-10-10")
    expect mio.send(Server.sets.correct(id, Edit.of(saved, set_details("1", "2026-10-21")))) fails e
      and e.message == "A set can't be dated before October 22, 2026."
    _ = mio.send(
      Server.sets.correct(id, Edit.of(saved, set_details("1", "2026-10-10", price: 9_000)))
    )
    accept(owner, id)
    expect earned([mio, aoi], "2026-10") == [3_600, 0]

    accept(owner, redo(aoi, id, [:left_ring], "2026-10-12"))
    expect earned([mio, aoi], "2026-10") == [3_240, 360]
  })
}

test "an owner can't accept a price that they haven't seen" with scenarios {
  play(() => {
    (owner, aoi) = (signed_in("owner"), artist("aoi"))
    id = hand_in(aoi, "101")
    waiting = owner.send(Server.review.queue()).sets
    _ = aoi.send(
      Server.sets.correct(id, Edit.of(set_details("101"), set_details("101", price: 99_000)))
    )
    expect owner.send(Server.review.accept_set(Seen.of(waiting[0]))) fails e
      and e.message.contains("changed since you saw it")

    // Nor is it returned or withdrawn from a screen that's out of date.
    expect owner.send(Server.review.return_set(Seen.of(waiting[0]), "No.")) fails e
      and e.message.contains("changed since you saw it")
    expect aoi.send(Server.sets.withdraw(Seen.of(waiting[0]))) fails e
      and e.message.contains("changed since you saw it")
  })
}

test "a set can only be changed by its artist, and until it's accepted" with scenarios {
  play(() => {
    (owner, aoi) = (signed_in("owner"), artist("aoi"))
    id = hand_in(aoi, "101")
    correcting = Server.sets.correct(id, Edit.of(set_details("101"), set_details("102")))
    withdrawing = Server.sets.withdraw(Seen.of(owner.send(Server.review.queue()).sets[0]))
    for other in [artist("mio"), copy owner] {
      expect other.send(correcting) fails e and e.kind is :forbidden
      expect other.send(withdrawing) fails e and e.kind is :forbidden
    }

    accept(owner, id)
    expect aoi.send(correcting) fails e and e.message.contains("has been accepted")
    expect aoi.send(withdrawing) fails e and e.message.contains("has been accepted")
  })
}

test "a set can be withdrawn once it has no repairs, which frees its ticket" with scenarios {
  play(() => {
    (owner, aoi, mio) = (signed_in("owner"), artist("aoi"), artist("mio"))
    _ = redo(mio, hand_in(aoi, "101"), [:left_ring])
    queue = owner.send(Server.review.queue())
    withdrawing = Server.sets.withdraw(Seen.of(queue.sets[0]))
    expect aoi.send(withdrawing) fails e and e.message.contains("A repair has been entered")

    mio.send(Server.repairs.withdraw(Seen.of(mio.send(Server.days.sheet(none)).repairs[0])))
    aoi.send(withdrawing)
    _ = hand_in(mio, "101")
  })
}

test "a correction can't move a colleague's repair to another ticket" with scenarios {
  play(() => {
    (aoi, mio) = (artist("aoi"), artist("mio"))
    id = hand_in(aoi, "101", price: 20_000)
    _ = redo(mio, id, [:left_ring, :left_thumb])
    (dear, cheap) = (set_details("101", price: 20_000), set_details("102", price: 2_000))
    expect aoi.send(Server.sets.correct(id, Edit.of(dear, cheap))) fails e
      and e.message.contains("A repair has been entered")

    // The rest can still be corrected, and so can the way that the number is written.
    _ = aoi.send(Server.sets.correct(id, Edit.of(dear, set_details("0101", price: 18_000))))
    accept_all(signed_in("owner"))
    expect earned([aoi, mio]) == [5_760, 1_440]
  })
}

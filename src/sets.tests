import server/scenarios { kill, start }
import ./account { artist }
import ./helpers { set_details }
import ./main { play }

test "a set is handed in once, even if it's sent again after a restart" with scenarios {
  play(() => {
    aoi = artist("aoi")
    same_call = aoi.with_header("idempotency-key", "k1")
    id = same_call.send(Server.sets.hand_in(set_details("101")))
    kill()
    start([])
    expect same_call.send(Server.sets.hand_in(set_details("101"))) == id
    expect aoi.send(Server.sets.todays_tickets()) == ["101"]
  })
}

test "a ticket can't be handed in twice, however it's typed" with scenarios {
  play(() => {
    (aoi, mio) = (artist("aoi"), artist("mio"))
    _ = aoi.send(Server.sets.hand_in(set_details("0101")))
    spellings: List<TicketNumber> = ["0101", "101", "#１０１ "]
    for typed in spellings {
      expect mio.send(Server.sets.hand_in(set_details(typed))) fails e
        and e.message == "Ticket 0101 has already been handed in."
    }
  })
}

test "a set can't be handed in before its day" with scenarios {
  play(() => {
    expect artist("aoi").send(Server.sets.hand_in(set_details("101", day: 2))) fails e
      and e.message == "That day hasn't come yet."
  })
}

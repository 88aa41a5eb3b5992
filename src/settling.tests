// Whether the money comes out right when people act in any order, at once, or through a crash.
import calls { Edit, Seen }
import tasks
import server/scenarios { move_clock }
import ./days
import ./helpers {
  accept, accept_all, artist, asked, earned, hand_in, month_of, redo, send_back, set_details,
  signed_in, take_back,
}
import ./main { play }
import ./payroll
import ./repairs
import ./review
import ./sets
import ./take_backs
import ./work { Price }

with scenarios

type Who = Int where 0 <= it <= 2
type Day = Int where 1 <= it <= 9

type Step =
  | redo(Who, Day, Finger, List<Finger>)
  | accept(u8)
  | send_back(u8)
  | take_back(u8)
  | take_back_set

data Job { id: Text, who: Who, day: Int, step: Int, fingers: List<Finger> }

// This deals the commission out a yen at a time, and shares no code with the server.
fn expected(commission: Int, accepted: [Job]) -> List<Int> {
  var holders = List.filled(10, 0), totals = List.filled(3, 0)
  for job in accepted.sorted_by(it => (it.day, it.step)) {
    for finger in job.fingers { holders[Int(finger)] = job.who }
  }

  for coin in 0..commission { totals[holders[coin % 10]] += 1 }
  totals
}

test "earnings match a plain model, whatever order repairs are decided in" (
  price: Price,
  steps: [Step; 24],
) {
  set_time_limit(5m)
  play(() => {
    move_clock(24h * 8)
    (owner, team) = (signed_in("owner"), [artist("aoi"), artist("mio"), artist("rin")])
    set_id = hand_in(team[0], "101", "2027-03-01", price)
    accept(owner, set_id)

    var waiting = List<Job>(), accepted = List<Job>()
    for number, step in steps {
      match step {
        :redo(who, 9, finger, _) => {
          expect redo(team[who], set_id, [finger], "2027-03-09") fails e and e.kind is :invalid
        }
        :redo(who, day, finger, more) => {
          fingers = more + [finger]
          waiting.push(Job {
            id: redo(team[who], set_id, fingers, "2027-03-0{day}"),
            who,
            day,
            step: number,
            fingers,
          })
        }
        :accept(_) | :send_back(_) if waiting.is_empty() => continue
        :accept(pick) => {
          job = waiting.remove(Int(pick) % waiting.size)
          accept(owner, job.id)
          accepted.push(job)
        }
        :send_back(pick) => send_back(owner, waiting.remove(Int(pick) % waiting.size).id)
        :take_back(_) if accepted.is_empty() => continue
        :take_back(pick) => take_back(owner, accepted.remove(Int(pick) % accepted.size).id)
        :take_back_set => {
          take_back(owner, set_id)
          expect earned(team) == [0, 0, 0]
          details = set_details("101", "2027-03-01", price)
          _ = team[0].send(Server.sets.correct(set_id, Edit.of(details, details)))
          accept(owner, set_id)
          waiting.append(replace(edit accepted, []))
        }
      }

      expect earned(team) == expected(price * 2 / 5, accepted)
    }
  })
}

test "of two artists who hand in one ticket at once, one succeeds" {
  play(() => {
    team = [artist("aoi"), artist("mio")]
    simulate(only: [], () => {
      replies = tasks.map_index(2, i => team[i].post_call(Server.sets.hand_in(set_details("101"))))
      expect replies.map(reply => reply.status()).sorted() == [200, 400]
    })
  })
}

test "a repair that's accepted twice and withdrawn, all at once, is either paid once or gone" {
  play(() => {
    (owner, aoi, mio) = (signed_in("owner"), artist("aoi"), artist("mio"))
    set_id = hand_in(aoi, "101")
    accept(owner, set_id)
    _ = redo(mio, set_id, [:left_ring])
    accepting = Server.review.accept_repair(Seen.of(owner.send(Server.review.queue()).repairs[0]))
    withdrawing = Server.repairs.withdraw(Seen.of(mio.send(Server.days.sheet(none)).repairs[0]))
    simulate(only: [], () => {
      statuses = tasks.map_index(3, i => {
        reply = if i == 0 { mio.post_call(withdrawing) } else { owner.post_call(accepting) }
        reply.status()
      })

      (refusal, moved) = if statuses[0] == 200 { (404, 0) } else { (400, 400) }
      expect statuses.sorted() == [200, refusal, refusal]
      expect earned([aoi, mio]) == [4_000 - moved, moved]
    })
  })
}

test "whatever fails while a repair is accepted, its share moves whole and once" {
  set_time_limit(5m)
  play(() => {
    (owner, aoi, mio) = (signed_in("owner"), artist("aoi"), artist("mio"))
    set_id = hand_in(aoi, "101")
    accept(owner, set_id)
    _ = redo(mio, set_id, [:left_ring])
    accepting = Server.review.accept_repair(Seen.of(owner.send(Server.review.queue()).repairs[0]))
    simulate(() => { _ = owner.post_call(accepting) })

    is_accepted = owner.send(Server.review.queue()).repairs.is_empty()
    expect earned([aoi, mio]) == if is_accepted { [3_600, 400] } else { [4_000, 0] }
    accept_all(owner)
    expect earned([aoi, mio]) == [3_600, 400]
  })
}

test "of two repairs of one finger that are accepted at once, only what the owner saw is paid" {
  play(() => {
    (owner, team) = (signed_in("owner"), [artist("aoi"), artist("mio"), artist("rin")])
    set_id = hand_in(team[0], "101")
    accept(owner, set_id)
    _ = (redo(team[1], set_id, [:left_ring]), redo(team[2], set_id, [:left_ring]))
    requests =
      owner.send(Server.review.queue()).repairs.map(it => Server.review.accept_repair(Seen.of(it)))
    simulate(only: [], () => {
      statuses = tasks.map_index(2, i => owner.post_call(requests[i]).status())
      expect statuses.sorted() == [200, 400]
      expect earned(team) == if statuses[0] == 200 { [3_600, 400, 0] } else { [3_600, 0, 400] }
    })

    accept_all(owner)
    expect earned(team) == [3_600, 0, 400]
  })
}

test "a set that's accepted while its month is being closed never changes a closed month" {
  play(() => {
    _ = hand_in(artist("aoi"), "101")
    move_clock(24h * 31)
    (owner, reading) = (signed_in("owner"), Server.payroll.for_month(month_of("2027-03")))
    requests = [
      Server.payroll.close(Seen.of(owner.send(reading))),
      Server.review.accept_set(Seen.of(owner.send(Server.review.queue()).sets[0])),
    ]
    simulate(only: [], () => {
      statuses = tasks.map_index(2, i => owner.post_call(requests[i]).status())
      (in_march, in_april) = (owner.send(reading), owner.send(Server.payroll.for_month(none)))
      expect statuses == [if in_march.is_closed { 200 } else { 400 }, 200]
      expect (in_march.rows.size, in_april.rows.size)
        == if in_march.is_closed { (0, 1) } else { (1, 0) }
    })
  })
}

test "a set that's accepted while a later month is being closed is never closed unseen" {
  play(() => {
    _ = hand_in(artist("aoi"), "101", "2027-01-15")
    (owner, reading) = (signed_in("owner"), Server.payroll.for_month(month_of("2027-02")))
    requests = [
      Server.payroll.close(Seen.of(owner.send(reading))),
      Server.review.accept_set(Seen.of(owner.send(Server.review.queue()).sets[0])),
    ]
    simulate(only: [], () => {
      statuses = tasks.map_index(2, i => owner.post_call(requests[i]).status())
      january = owner.send(Server.payroll.for_month(month_of("2027-01")))
      expect (statuses, january.rows.size)
        == if january.is_closed { ([200, 200], 0) } else { ([400, 200], 1) }
    })
  })
}

test "a set that's taken back twice while its repair is accepted moves only what the owner saw" {
  play(() => {
    (owner, aoi, mio) = (signed_in("owner"), artist("aoi"), artist("mio"))
    set_id = hand_in(aoi, "101")
    accept(owner, set_id)
    _ = redo(mio, set_id, [:left_ring])
    confirming = Server.take_backs.confirm(Seen.of(asked(owner, set_id)), "No.")
    accepting = Server.review.accept_repair(Seen.of(owner.send(Server.review.queue()).repairs[0]))
    requests = [accepting, confirming, confirming]
    simulate(only: [], () => {
      statuses = tasks.map_index(3, i => owner.post_call(requests[i]).status())
      expect statuses.sorted() == [200, 400, 400]
      expect earned([aoi, mio]) == if statuses[0] == 200 { [3_600, 400] } else { [0, 0] }
    })
  })
}

test "a set that's taken back while its month is being closed never changes a closed month" {
  play(() => {
    set_id = hand_in(artist("aoi"), "101", "2027-02-15")
    (owner, aoi) = (signed_in("owner"), signed_in("aoi"))
    accept(owner, set_id)
    requests = [
      Server.payroll.close(Seen.of(owner.send(Server.payroll.for_month(month_of("2027-02"))))),
      Server.take_backs.confirm(Seen.of(asked(owner, set_id)), "No."),
    ]
    simulate(only: [], () => {
      statuses = tasks.map_index(2, i => owner.post_call(requests[i]).status())
      expect statuses.sorted() == [200, 400]
      expect earned([aoi], "2027-02") + earned([aoi])
        == [if statuses[0] == 200 { 4_000 } else { 0 }, 0]
    })
  })
}

test "whatever fails while a set is taken back, its ticket is cancelled whole and once" {
  set_time_limit(5m)
  play(() => {
    (owner, aoi, mio) = (signed_in("owner"), artist("aoi"), artist("mio"))
    set_id = hand_in(aoi, "101")
    _ = redo(mio, set_id, [:left_ring])
    accept_all(owner)
    confirming = Server.take_backs.confirm(Seen.of(asked(owner, set_id)), "No.")
    simulate(() => { _ = owner.post_call(confirming) })

    is_accepted = owner.send(Server.review.queue()).repairs.is_empty()
    expect earned([aoi, mio]) == if is_accepted { [3_600, 400] } else { [0, 0] }
    expect owner.post_call(confirming).status() == if is_accepted { 200 } else { 400 }
    expect earned([aoi, mio]) == [0, 0]
  })
}

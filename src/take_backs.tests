// Each scene starts from a new salon on January 8, 2027. The numbered cases are the owner's own.
import calls { Edit }
import server/scenarios { TestClient }
import ../share/fingers { Finger }
import ./account { artist, signed_in }
import ./days
import ./earnings
import ./entries { RepairDetails }
import ./helpers {
  accept, accept_all, asked, close_month, dated_set, earned, go_back_to_january_8, hand_in_on,
  month_of, on, redo_on, take_back,
}
import ./main { play }
import ./payroll
import ./repairs
import ./sets
import ./tickets

with scenarios

const december = "2026-12"
const january = "2027-01"

// Returns the owner, Aoi and Mio.
fn new_salon() -> (TestClient, TestClient, TestClient) {
  go_back_to_january_8()
  (signed_in("owner"), artist("aoi"), artist("mio"))
}

// Each has Sets, From sets, Gained, Lost and To pay.
fn payroll_rows(owner: TestClient, month: Str) -> List<Text> {
  owner.send(Server.payroll.for_month(month_of(month))).rows
    .map(row => {
      earnings.Totals { set_count, sets, gained, lost, total, .. } = row.totals
      "{row.artist} {set_count} {sets} {gained} {lost} {total}"
    })
    .sorted()
}

fn lines(user: TestClient, month: Str) -> List<Text> {
  user.send(Server.earnings.statement(none, month_of(month))).lines
    .sorted_by(it => it.day)
    .map(it => "{it.day} | {it.ticket} | {it.customer} | {it.description} | {it.yen}")
}

fn changes(owner: TestClient, id: Str) -> List<Text> {
  asked(owner, id).changes.map(it => "{it.month} {it.artist} {it.yen}")
}

// ## Repairs

test "case 2: a taken-back repair's fingers go to whoever last worked on them" {
  play(() => {
    ((owner, aoi, mio), rin) = (new_salon(), artist("rin"))
    set_id = aoi.send(Server.sets.hand_in(dated_set("1", "2027-01-02", 8_809)))
    mios = redo_on(mio, set_id, [:left_little, :right_thumb], "2027-01-03")
    rins = redo_on(rin, set_id, [:left_little], "2027-01-04")
    accept_all(owner)
    expect earned([aoi, mio, rin], january) == [2_818, 352, 353]

    if each(true, false) {
      expect changes(owner, mios) == ["2027-01 aoi 352", "2027-01 mio -352"]
      take_back(owner, mios)
      expect earned([aoi, mio, rin], january) == [3_170, 0, 353]
      take_back(owner, rins)
      expect earned([aoi, mio, rin], january) == [3_523, 0, 0]
    } else {
      take_back(owner, rins)
      expect earned([aoi, mio, rin], january) == [2_818, 705, 0]
    }
  })
}

test "case 4: a repair from a closed month is taken back on the first open day" {
  play(() => {
    (owner, aoi, mio) = new_salon()
    repair_id = redo_on(mio, hand_in_on(aoi, "1", "2026-12-10"), [:left_ring], "2026-12-12")
    accept_all(owner)
    close_month(owner, december)
    take_back(owner, repair_id)
    mio.send(
      Server.repairs.withdraw(Seen.of(mio.send(Server.days.sheet(on("2026-12-12"))).repairs[0]))
    )

    expect earned([aoi, mio], december) == [3_600, 400]
    expect payroll_rows(owner, january) == ["aoi 0 0 0 400 400", "mio 0 0 -400 0 -400"]
    expect lines(aoi, january) + lines(mio, january) == [
      "2027-01-01 | 1 | Sato Yui | Taken back: 1 finger returned by mio (done on December 12) | 400",
      "2027-01-01 | 1 | Sato Yui | Taken back: 1 finger returned to aoi (done on December 12) | -400",
    ]
  })
}

test "a repair can be corrected, accepted and taken back again and again" {
  play(() => {
    (owner, aoi, mio) = new_salon()
    set_id = hand_in_on(aoi, "1", "2027-01-02")
    id = redo_on(mio, set_id, [:left_ring], "2027-01-03")
    accept_all(owner)
    first = Server.take_backs.confirm(Seen.of(asked(owner, id)), "Which hand?")

    corrections: List<List<Finger>> = [[:left_ring], [:right_ring, :right_thumb], [:left_ring]]
    for fingers in corrections {
      take_back(owner, id)
      expect earned([aoi, mio], january) == [4_000, 0]
      was = copy mio.send(Server.tickets.one(set_id)).repairs[0].details
      _ = mio.send(Server.repairs.correct(id, Edit.of(was, RepairDetails { ..was, fingers })))
      accept(owner, id)
      expect earned([mio], january) == [400 * fingers.size]
      expect mio.send(Server.tickets.one(set_id)).repairs[0].moves[0].yen == 400 * fingers.size

      // A confirmation that arrives late doesn't undo a newer acceptance, even of the same work.
      expect owner.send(first) fails e and e.message.contains("changed since")
    }
  })
}

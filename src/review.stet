// The owner accepts or returns what has been handed in. Only accepting writes to the ledger.
import calls { Seen }
import server/backend { Staff, Tx, User }
import server/private_rows { Private }
import ./access
import ./entries { SetEntry, set_entry }
import ./ledger { Line }
import ./state { State }
import ./work { NailSet, Reason, Status }

pub data Queue { sets: List<SetEntry> }

export query queue(staff: Staff, db: State) -> Queue {
  owner = User.of_staff(staff)
  sets = access.waiting_sets(db, staff).map(((id, set)) => set_entry(db, owner, id, set))
  Queue { sets }
}

export mutation accept_set(staff: Staff, edit db: State, edit tx: Tx, seen: Seen<SetEntry>) {
  (id, set) = (seen.value.id, set_to_decide(db, staff, seen))
  commission = access.fee(User.of_staff(staff), set).commission()
  line = Line { set_id: id, yen: commission, counts_on: set.done_on }
  db.ledger.insert(tx.new_id(), Private(set.artist_id, line))
  db.sets.put(id, NailSet { ..set, status: :accepted })
}

export mutation return_set(staff: Staff, edit db: State, seen: Seen<SetEntry>, reason: Reason) {
  set = set_to_decide(db, staff, seen)
  db.sets.put(seen.value.id, NailSet { ..set, status: :returned(reason) })
}

fn set_to_decide(db: State, staff: Staff, seen: Seen<SetEntry>) -> NailSet {
  owner = User.of_staff(staff)
  set = access.set(db, owner, seen.value.id)
  check_waiting(set.status)
  seen.check_unchanged(set_entry(db, owner, seen.value.id, set))
  set
}

fn check_waiting(status: Status) {
  match status {
    :waiting => {}
    :accepted => fail calls.invalid("That has already been accepted.")
    :returned(_) => fail calls.invalid("That has been returned, and is with its artist now.")
  }
}

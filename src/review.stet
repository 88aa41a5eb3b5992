// The owner accepts or returns what has been handed in. Only accepting writes to the ledger.
import calls { Seen }
import server/backend { Staff, User }
import ./access
import ./entries { RepairEntry, SetEntry, repair_entry, set_entry }
import ./guarantee
import ./settling
import ./state { State }
import ./work { NailSet, Reason, Repair, Status }

pub data Queue { sets: List<SetEntry>, repairs: List<RepairEntry> }

export query queue(staff: Staff, db: State) -> Queue {
  owner = User.of_staff(staff)
  sets = access.waiting_sets(db, staff).map(((id, set)) => set_entry(db, owner, id, set))
  repairs = access.waiting_repairs(db, staff).map(((id, it)) => repair_entry(db, owner, id, it))
  Queue { sets, repairs }
}

export mutation accept_set(staff: Staff, edit db: State, seen: Seen<SetEntry>) {
  (id, set) = (seen.value.id, set_to_decide(db, staff, seen))
  commission = access.fee(User.of_staff(staff), set).commission()
  settling.accept_set(edit db, id, set, commission)
}

export mutation return_set(staff: Staff, edit db: State, seen: Seen<SetEntry>, reason: Reason) {
  set = set_to_decide(db, staff, seen)
  db.sets.put(seen.value.id, NailSet { ..set, status: :returned(reason) })
}

fn set_to_decide(db: State, staff: Staff, seen: Seen<SetEntry>) -> NailSet {
  owner = User.of_staff(staff)
  set = access.set(db, owner, seen.value.id)
  check_waiting(set.status)
  seen.check_unchanged(set_entry(db, owner, seen.value.id, set))
  set
}

export mutation accept_repair(staff: Staff, edit db: State, seen: Seen<RepairEntry>) {
  owner = User.of_staff(staff)
  repair = repair_to_decide(db, staff, seen)
  set = access.set(db, owner, repair.set_id)
  if set.status is not :accepted {
    fail calls.invalid("Accept the set on ticket {set.ticket} before its repair.")
  }

  // The set's day may have been corrected since the repair was handed in.
  guarantee.check_covers(set, repair.done_on)
  settling.accept_repair(edit db, seen.value.id, repair, set, access.fee(owner, set).commission())
}

export mutation return_repair(
  staff: Staff,
  edit db: State,
  seen: Seen<RepairEntry>,
  reason: Reason,
) {
  repair = repair_to_decide(db, staff, seen)
  db.repairs.put(seen.value.id, Repair { ..repair, status: :returned(reason) })
}

fn repair_to_decide(db: State, staff: Staff, seen: Seen<RepairEntry>) -> Repair {
  owner = User.of_staff(staff)
  repair = access.repair(db, owner, seen.value.id)
  check_waiting(repair.status)
  seen.check_unchanged(repair_entry(db, owner, seen.value.id, repair))
  repair
}

fn check_waiting(status: Status) {
  match status {
    :waiting => {}
    :accepted => fail calls.invalid("That has already been accepted.")
    :returned(_) => fail calls.invalid("That has been returned, and is with its artist now.")
  }
}

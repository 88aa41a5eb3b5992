// The owner accepts or returns what has been handed in. Returning moves no money.
import calls { Seen }
import time
import server/backend { Now, Staff, Tx, User }
import server/members { Members }
import ./access
import ./entries { RepairEntry, SetEntry, repair_entry, set_entry }
import ./guarantee
import ./settling
import ./state { State, database }
import ./tokyo
import ./work { NailSet, Reason, Repair, Status }

// Why a repair can't be accepted. If both are so, it's outside the guarantee.
pub type Obstacle = outside_guarantee | set_not_accepted

pub data Queue {
  sets: List<SetEntry>,
  repairs: List<RepairEntry>,

  // By the repair's id. This is no part of an entry, so that accepting a set doesn't make a return
  // or a withdrawal of its repair out of date.
  obstacles: Map<Text, Obstacle>,
  today: time.Date,
}

export query queue(staff: Staff, db: State, now: Now) -> Queue {
  queue_of(db, staff, now, access.waiting_sets(db, staff), access.waiting_repairs(db, staff))
}

// What was returned to people whose accounts are disabled. None of it counts as waiting.
export query left_behind(staff: Staff, now: Now) -> Queue {
  (db, accounts) = (database.state(), database.members())
  sets = access.sets_left_behind(db, accounts, staff)
  queue_of(db, staff, now, sets, access.repairs_left_behind(db, accounts, staff))
}

fn queue_of(
  db: State,
  staff: Staff,
  now: Moment,
  saved_sets: [(Text, NailSet)],
  saved_repairs: [(Text, Repair)],
) -> Queue {
  owner = User.of_staff(staff)
  sets = saved_sets.map(((id, set)) => set_entry(db, owner, id, set))
  repairs = saved_repairs.map(((id, repair)) => repair_entry(db, owner, id, repair))
  Queue { sets, obstacles: obstacles(db, owner, repairs), repairs, today: tokyo.date(now) }
}

export mutation accept_set(staff: Staff, edit db: State, edit tx: Tx, seen: Seen<SetEntry>) {
  (owner, id) = (User.of_staff(staff), seen.value.id)
  set = access.set(db, owner, id)
  check_may_accept(tx.members, set.artist_id, set.status)
  seen.check_unchanged(set_entry(db, owner, id, set))
  settling.accept_set(edit db, id, set, access.fee(owner, set).commission())
}

export mutation return_set(staff: Staff, edit db: State, seen: Seen<SetEntry>, reason: Reason) {
  (owner, id) = (User.of_staff(staff), seen.value.id)
  set = access.set(db, owner, id)
  check_waiting(set.status)
  seen.check_unchanged(set_entry(db, owner, id, set))
  db.sets.put(id, NailSet { ..set, status: :returned(reason) })
}

export mutation accept_repair(staff: Staff, edit db: State, edit tx: Tx, seen: Seen<RepairEntry>) {
  (owner, id) = (User.of_staff(staff), seen.value.id)
  repair = access.repair(db, owner, id)
  check_may_accept(tx.members, repair.artist_id, repair.status)
  seen.check_unchanged(repair_entry(db, owner, id, repair))
  set = access.set(db, owner, repair.set_id)
  if set.status is not :accepted {
    fail calls.invalid("Accept the set on ticket {set.ticket} before its repair.")
  }

  // The set's day may have been corrected since the repair was handed in.
  guarantee.check_covers(set, repair.done_on)
  settling.accept_repair(edit db, id, repair, set, access.fee(owner, set).commission())
}

export mutation return_repair(
  staff: Staff,
  edit db: State,
  seen: Seen<RepairEntry>,
  reason: Reason,
) {
  (owner, id) = (User.of_staff(staff), seen.value.id)
  repair = access.repair(db, owner, id)
  check_waiting(repair.status)
  seen.check_unchanged(repair_entry(db, owner, id, repair))
  db.repairs.put(id, Repair { ..repair, status: :returned(reason) })
}

fn obstacles(db: State, owner: User, repairs: [RepairEntry]) -> Map<Text, Obstacle> {
  // Review offers Accept on just the rest.
  claim if succeeds {
    every repair in repairs {
      result.has(repair.id) or is_covered_by_accepted_set(db, repair)
    }
  }

  claim if succeeds {
    every id, _ in result {
      any repair in repairs {
        repair.id == id and not is_covered_by_accepted_set(db, repair)
      }
    }
  }

  var found = Map<Text, Obstacle>()
  for repair in repairs {
    set = access.set(db, owner, repair.set_id)
    if not guarantee.covers(set, repair.details.done_on) {
      found[repair.id] = :outside_guarantee
    } else if set.status is not :accepted {
      found[repair.id] = :set_not_accepted
    }
  }

  found
}

spec fn is_covered_by_accepted_set(db: State, repair: RepairEntry) -> Bool {
  set = db.sets.row(repair.set_id) else return false
  first = set.done_on.day_number()
  set.status is :accepted
    and first <= repair.details.done_on.day_number() <= first + set.guarantee_days
}

fn check_may_accept(accounts: Members, artist_id: Str, status: Status) {
  if not access.is_left_behind(accounts, artist_id, status) { check_waiting(status) }
}

fn check_waiting(status: Status) {
  match status {
    :waiting => {}
    :accepted => fail calls.invalid("That has already been accepted.")
    :returned(_) => fail calls.invalid("That has been returned, and is with its artist now.")
  }
}

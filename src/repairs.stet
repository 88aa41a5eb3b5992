// Handing in, correcting and withdrawing repairs. No money moves until review.stet accepts one.
import calls { Edit, Seen }
import server/backend { Now, Tx, User }
import ../share/fingers { Finger }
import ./access
import ./entries { RepairDetails, RepairEntry, repair_entry }
import ./guarantee
import ./state { State }
import ./tokyo
import ./work { Repair }

export mutation hand_in(
  user: User,
  edit db: State,
  edit tx: Tx,
  set_id: Text,
  details: RepairDetails,
) -> Text {
  id = tx.new_id()
  db.repairs.insert(id, checked_repair(db, user, tx.now, set_id, details))
  id
}

// This also hands a returned repair in again.
export mutation correct(
  user: User,
  edit db: State,
  now: Now,
  id: Text,
  change: Edit<RepairDetails>,
) -> RepairDetails {
  saved = access.repair_to_change(db, user, id)
  details = change.over(repair_entry(db, user, id, saved).details)
  repair = checked_repair(db, user, now, saved.set_id, details)
  db.repairs.put(id, repair)
  repair_entry(db, user, id, repair).details
}

export mutation withdraw(user: User, edit db: State, edit tx: Tx, seen: Seen<RepairEntry>) {
  id = seen.value.id
  saved = access.repair_to_withdraw(db, tx.members, user, id)
  seen.check_unchanged(repair_entry(db, user, id, saved))
  db.repairs.remove(id)
}

fn checked_repair(
  db: State,
  user: User,
  now: Moment,
  set_id: Str,
  details: RepairDetails,
) -> Repair {
  set = access.set(db, user, set_id)
  tokyo.check_has_come(details.done_on, now)
  guarantee.check_covers(set, details.done_on)

  // This puts them in order, and counts a finger once however often it was sent.
  fingers = Finger.all.filter(finger => details.fingers.has(finger))
  if fingers.is_empty() { fail calls.invalid("Tick the fingers that you redid.") }

  Repair {
    set_id,
    artist_id: user.id,
    done_on: details.done_on,
    fingers,
    note: details.note,
    handed_in_at: now,
  }
}

// Finds the work that counts toward a set's shares, for shares.stet to divide them by.
import ./dues
import ./shares { History, Loss, Rework }
import ./state { State }
import ./work { NailSet, Repair }

// The accepted work on a set.
pub fn current(db: State, set_id: Str, set: NailSet) -> History {
  claim dues.agrees(result, db.repairs, set_id, set)

  found = db.accepted_repairs_of(set_id)
  history = history_of(set, found)
  proof dues.history_agrees(history, found, db.repairs, set_id, set)
  history
}

// What a set's history would be if this repair were taken back.
pub fn without(db: State, repair_id: Str, set_id: Str, set: NailSet) -> History {
  claim every rest: dues.Repairs {
    if dues.lacks_only(rest, db.repairs, repair_id) { dues.agrees(result, rest, set_id, set) }
  }

  found = db.accepted_repairs_of(set_id)
  others = found.filter(row => row.0 != repair_id)
  history = history_of(set, others)
  prove every rest: dues.Repairs {
    if dues.lacks_only(rest, db.repairs, repair_id) { dues.agrees(history, rest, set_id, set) }
  } by {
    dues.others_are_still_accepted(rest, db.repairs, repair_id, set_id, found)
    dues.history_agrees(history, others, rest, set_id, set)
  }

  history
}

// What other artists would give up if this repair were accepted now.
pub fn losses_from(db: State, repair_id: Str, repair: Repair) -> List<Loss> {
  set = db.sets.get(repair.set_id) else panic("a repair's set exists")
  accepted = db.accepted_repairs_of(repair.set_id)
  with_this_one = (accepted + [(Text(repair_id), repair)]).sorted_by(((id, _)) => id)
  shares.losses(history_of(set, accepted), history_of(set, with_this_one))
}

fn history_of(set: NailSet, repairs: [(Text, Repair)]) -> History {
  claim result.first_artist_id == set.artist_id and dues.are_reworks(result.reworks, repairs)

  reworks = repairs.map(((_, it)) => Rework {
    artist_id: it.artist_id,
    done_on: it.done_on,
    fingers: it.fingers,
  })

  History { first_artist_id: set.artist_id, reworks }
}

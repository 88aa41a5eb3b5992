// The brief's main rule, stated on the saved rows: each finger's share is with whoever last worked
// on it. None of this runs. It doesn't use an index or set_history.stet, so that a slip in finding
// a set's repairs fails the proof.
part dues_proofs

import server/private_rows { read_as }
import server/store
import ../share/fingers { Finger }
import ./ledger { Ledger, Posting, paid_to }
import ./shares { History, Rework }
import ./state { State }
import ./work { NailSet, Repair, RepairIndexes }

pub type Repairs = store.Table<Text, Repair, store.InMemory, RepairIndexes>

// `State.rules` proves that every change keeps this true.
pub spec fn are_paid(db: State) -> Bool {
  opaque

  (every set_id: Text { is_paid(db, set_id) and is_all_in_this_turn(db, set_id) })
    and every id: Text {
      if accepted_repair(db.repairs, id) is some(repair) {
        accepted_set(db, repair.set_id) is not none
      }
    }
}

spec fn is_paid(db: State, set_id: Text) -> Bool {
  opaque

  every artist_id: Text {
    balance(db.ledger, set_id, artist_id) == due(db, set_id, artist_id)
  }
}

// All that an artist has gained and lost on one set.
pub spec fn balance(ledger: Ledger, set_id: Text, artist_id: Text) -> Int {
  ledger.entries().sum(row => if row.1.set_id == set_id { row.1.pays(artist_id) } else { 0 })
}

// Taking back a set only cancels its latest turn, so that has to be where all of its money is.
spec fn is_all_in_this_turn(db: State, set_id: Text) -> Bool {
  opaque

  turn = turn_of(db, set_id)
  every id: Text {
    balance_in(db.ledger, set_id, turn, id) == balance(db.ledger, set_id, id) and every later: Int {
      if later > turn { balance_in(db.ledger, set_id, later, id) == 0 }
    }
  }
}

pub spec fn turn_of(db: State, set_id: Text) -> Int { db.former_sets.count_in(:under(set_id)) }

pub spec fn balance_in(ledger: Ledger, set_id: Text, turn: Int, artist_id: Text) -> Int {
  ledger.entries().sum(row => if row.1.set_id == set_id and row.1.set_turn == turn {
    row.1.pays(artist_id)
  } else {
    0
  })
}

spec fn due(db: State, set_id: Text, artist_id: Text) -> Int {
  opaque

  set = accepted_set(db, set_id) else return 0
  Finger.all.sum(finger => due_for(db.repairs, set_id, set, artist_id, finger))
}

spec fn due_for(repairs: Repairs, set_id: Text, set: NailSet, id: Text, finger: Finger) -> Int {
  if worked_last(repairs, set_id, set, id, finger) {
    shares.share(commission(set), finger)
  } else {
    0
  }
}

spec fn worked_last(
  repairs: Repairs,
  set_id: Text,
  set: NailSet,
  artist_id: Text,
  finger: Finger,
) -> Bool {
  opaque

  (artist_id == set.artist_id and every id: Text { not redid(repairs, id, set_id, finger) })
    or any id: Text {
      is_last_repair(repairs, id, set_id, finger) and repairs.row(id)?.artist_id == artist_id
    }
}

// Ids are in the order that repairs were first handed in.
spec fn is_last_repair(repairs: Repairs, id: Text, set_id: Text, finger: Finger) -> Bool {
  redid(repairs, id, set_id, finger) and every other_id: Text {
    if redid(repairs, other_id, set_id, finger)
        and repairs.row(id) is some(last)
        and repairs.row(other_id) is some(other) {
      other.done_on < last.done_on or (other.done_on == last.done_on and other_id <= id)
    }
  }
}

spec fn redid(repairs: Repairs, id: Text, set_id: Text, finger: Finger) -> Bool {
  accepted_repair(repairs, id) is some(repair)
    and repair.set_id == set_id
    and repair.fingers.has(finger)
}

spec fn accepted_repair(repairs: Repairs, id: Text) -> Repair? {
  if repairs.row(id)?.status == :accepted { repairs.row(id) } else { none }
}

spec fn accepted_set(db: State, id: Text) -> NailSet? {
  if db.sets.row(id)?.status == :accepted { db.sets.row(id) } else { none }
}

pub spec fn commission(set: NailSet) -> Size {
  fee = set.fee.read(read_as(set.fee.owner)) else return 0
  fee.price * fee.rate / 100
}

pub proof fn a_new_salon_owes_nothing() { claim are_paid(State {}) }

// Nobody loses more than they were paid on a set, or ends up with more than its commission.
pub proof fn balances_are_within_the_commission(db: State, set_id: Text, artist_id: Text) {
  require are_paid(db)

  spec most = if accepted_set(db, set_id) is some(set) { commission(set) } else { 0 }
  claim 0 <= balance(db.ledger, set_id, artist_id) <= most

  prove balance(db.ledger, set_id, artist_id) == due(db, set_id, artist_id)
  if accepted_set(db, set_id) is some(set) { shares.no_yen_is_lost_to_rounding(commission(set)) }
}

// An artist keeps all of a set's commission until a repair of it is accepted.
pub proof fn nothing_moves_without_a_repair(db: State, set_id: Text, set: NailSet) {
  require are_paid(db) and identical(accepted_set(db, set_id), some(set))
  require every id: Text { accepted_repair(db.repairs, id)?.set_id != set_id }
  claim every id: Text {
    balance(db.ledger, set_id, id) == if id == set.artist_id { commission(set) } else { 0 }
  }

  prove every id: Text {
    due(db, set_id, id) == if id == set.artist_id { commission(set) } else { 0 }
  } by {
    all_is_due_to_its_artist(db, set_id, set, id)
  }
}

// However often a set has been taken back, nobody is left up or down on it until it's accepted.
pub proof fn an_unaccepted_set_pays_nothing(db: State, set_id: Text, artist_id: Text) {
  require are_paid(db) and db.sets.row(set_id)?.status != :accepted
  claim balance(db.ledger, set_id, artist_id) == 0

  balances_are_within_the_commission(db, set_id, artist_id)
}

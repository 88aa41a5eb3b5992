// Why each kind of change keeps `are_paid` true.
part of dues

// ## Finding a set's repairs

// The history gives each finger the holder that the rows do.
pub spec fn agrees(history: History, repairs: Repairs, set_id: Text, set: NailSet) -> Bool {
  opaque

  every finger: Finger {
    every id: Text {
      worked_last(repairs, set_id, set, id, finger) == (history.last_artist(finger) == id)
    }
  }
}

// These are all of the set's accepted repairs, in the order of their ids.
pub spec fn are_accepted_repairs(found: [(Text, Repair)], repairs: Repairs, set_id: Text) -> Bool {
  (every (id, repair) in found {
    identical(accepted_repair(repairs, id), some(repair)) and repair.set_id == set_id
  })
    and (every j in 0..found.size {
      every i in 0..j { found[i].0 < found[j].0 }
    })
    and every id: Text {
      if accepted_repair(repairs, id)?.set_id == set_id {
        any row in found { row.0 == id }
      }
    }
}

pub proof fn history_agrees(
  history: History,
  found: [(Text, Repair)],
  repairs: Repairs,
  set_id: Text,
  set: NailSet,
) {
  require are_accepted_repairs(found, repairs, set_id)
  require history.first_artist_id == set.artist_id and are_reworks(history.reworks, found)
  claim agrees(history, repairs, set_id, set)

  prove every finger: Finger {
    every id: Text {
      worked_last(repairs, set_id, set, id, finger) == (history.last_artist(finger) == id)
    }
  } by {
    finger_agrees(history, found, repairs, set_id, set, finger)
  }
}

pub spec fn are_reworks(reworks: [Rework], found: [(Text, Repair)]) -> Bool {
  reworks.size == found.size and every at in 0..found.size {
    reworks[at].artist_id == found[at].1.artist_id
      and reworks[at].done_on == found[at].1.done_on
      and reworks[at].fingers == found[at].1.fingers
  }
}

proof fn finger_agrees(
  history: History,
  found: [(Text, Repair)],
  repairs: Repairs,
  set_id: Text,
  set: NailSet,
  finger: Finger,
) {
  require are_accepted_repairs(found, repairs, set_id)
  require history.first_artist_id == set.artist_id and are_reworks(history.reworks, found)
  claim every id: Text {
    worked_last(repairs, set_id, set, id, finger) == (history.last_artist(finger) == id)
  }

  if shares.last_rework(history.reworks, finger) is some(at) {
    prove is_last_repair(repairs, found[at].0, set_id, finger)
  }
}

proof fn due_by_history(db: State, history: History, set_id: Text, set: NailSet, id: Text) {
  require identical(accepted_set(db, set_id), some(set))
    and agrees(history, db.repairs, set_id, set)
  claim due(db, set_id, id) == history.due(commission(set), id)

  sum_same(
    Finger.all,
    finger => due_for(db.repairs, set_id, set, id, finger),
    finger => history.due_for(commission(set), id, finger),
  )
}

// ## Changes that neither accept nor take back anything

spec fn has_same_work(before: State, after: State, set_id: Text) -> Bool {
  identical(accepted_set(before, set_id), accepted_set(after, set_id)) and every id: Text {
    identical(accepted_repair(before.repairs, id), accepted_repair(after.repairs, id))
      or (accepted_repair(before.repairs, id)?.set_id != set_id
        and accepted_repair(after.repairs, id)?.set_id != set_id)
  }
}

proof fn due_is_kept(before: State, after: State, set_id: Text, id: Text) {
  require has_same_work(before, after, set_id)
  claim due(before, set_id, id) == due(after, set_id, id)

  if accepted_set(before, set_id) is some(set) {
    sum_same(
      Finger.all,
      finger => due_for(before.repairs, set_id, set, id, finger),
      finger => due_for(after.repairs, set_id, set, id, finger),
    )
  }
}

pub spec fn leaves_accepted_work_alone(before: State, after: State) -> Bool {
  identical(before.ledger, after.ledger)
    and identical(before.former_sets, after.former_sets)
    and (every id: Text { identical(accepted_set(before, id), accepted_set(after, id)) })
    and every id: Text {
      identical(accepted_repair(before.repairs, id), accepted_repair(after.repairs, id))
    }
}

pub proof fn kept_by_other_changes(before: State, after: State) {
  claim if are_paid(before) and leaves_accepted_work_alone(before, after) { are_paid(after) }

  if are_paid(before) and leaves_accepted_work_alone(before, after) {
    prove every set_id: Text { is_paid(after, set_id) } by {
      other_set_is_paid(before, after, set_id)
    }

    prove every set_id: Text { is_all_in_this_turn(after, set_id) } by {
      prove is_all_in_this_turn(before, set_id)
    }
  }
}

proof fn other_set_is_paid(before: State, after: State, set_id: Text) {
  require is_paid(before, set_id) and has_same_work(before, after, set_id)
  require every id: Text {
    balance(after.ledger, set_id, id) == balance(before.ledger, set_id, id)
  }

  claim is_paid(after, set_id)

  prove every id: Text { balance(after.ledger, set_id, id) == due(after, set_id, id) } by {
    due_is_kept(before, after, set_id, id)
  }
}

// ## Adding postings

pub spec fn total(rows: [(Text, Posting)], artist_id: Text) -> Int {
  rows.sum(row => row.1.pays(artist_id))
}

// The rows have been added to this turn of this set, and nothing else has changed.
pub spec fn adds(
  was: Ledger,
  now: Ledger,
  set_id: Text,
  turn: Int,
  rows: [(Text, Posting)],
) -> Bool {
  (every other_id: Text {
    every id: Text {
      balance(now, other_id, id)
        == balance(was, other_id, id) + (if other_id == set_id { total(rows, id) } else { 0 })
    }
  })
    and every other_id: Text {
      every other_turn: Int {
        every id: Text {
          balance_in(now, other_id, other_turn, id)
            == balance_in(was, other_id, other_turn, id)
              + (if other_id == set_id and other_turn == turn { total(rows, id) } else { 0 })
        }
      }
    }
}

pub spec fn books(before: State, after: State, id: Text, posting: Posting) -> Bool {
  adds(before.ledger, after.ledger, posting.set_id, posting.set_turn, [(id, posting)])
    and posting.set_turn == turn_of(before, posting.set_id)
    and identical(before.former_sets, after.former_sets)
}

proof fn booking_keeps_turns(before: State, after: State, id: Text, posting: Posting) {
  require books(before, after, id, posting)
  require every set_id: Text { is_all_in_this_turn(before, set_id) }
  claim every set_id: Text { is_all_in_this_turn(after, set_id) }

  prove every set_id: Text { is_all_in_this_turn(after, set_id) } by {
    prove is_all_in_this_turn(before, set_id)
  }
}

// ## Accepting a set

proof fn all_is_due_to_its_artist(db: State, set_id: Text, set: NailSet, artist_id: Text) {
  require identical(accepted_set(db, set_id), some(set))
  require every id: Text { accepted_repair(db.repairs, id)?.set_id != set_id }
  claim due(db, set_id, artist_id) == if artist_id == set.artist_id { commission(set) } else { 0 }

  prove every finger: Finger {
    worked_last(db.repairs, set_id, set, artist_id, finger) == (artist_id == set.artist_id)
  }

  shares.no_yen_is_lost_to_rounding(commission(set))
}

pub proof fn kept_by_accepting_a_set(
  before: State,
  after: State,
  set_id: Text,
  set: NailSet,
  posting_id: Text,
  posting: Posting,
) {
  require identical(before.repairs, after.repairs)
  require after.sets.differs_only_at(before.sets, set_id)
  require accepted_set(before, set_id) is none and identical(accepted_set(after, set_id), some(set))
  require books(before, after, posting_id, posting) and posting.set_id == set_id
  require every id: Text {
    posting.pays(id) == if id == set.artist_id { commission(set) } else { 0 }
  }

  claim if are_paid(before) { are_paid(after) }

  if not are_paid(before) { return }
  booking_keeps_turns(before, after, posting_id, posting)
  prove is_paid(before, set_id)
  prove every id: Text { balance(after.ledger, set_id, id) == due(after, set_id, id) } by {
    all_is_due_to_its_artist(after, set_id, set, id)
  }

  prove every other_id: Text {
    if other_id != set_id { is_paid(after, other_id) }
  } by {
    other_set_is_paid(before, after, other_id)
  }
}

// ## Accepting a repair

pub spec fn accepts_repair(before: State, after: State, id: Text, repair: Repair) -> Bool {
  identical(before.sets, after.sets)
    and after.repairs.differs_only_at(before.repairs, id)
    and accepted_repair(before.repairs, id) is none
    and identical(accepted_repair(after.repairs, id), some(repair))
}

proof fn holder_was_there_before(
  before: State,
  after: State,
  repair_id: Text,
  repair: Repair,
  set: NailSet,
  artist_id: Text,
  finger: Finger,
) {
  require accepts_repair(before, after, repair_id, repair)
  require worked_last(after.repairs, repair.set_id, set, artist_id, finger)
  claim artist_id == repair.artist_id
    or worked_last(before.repairs, repair.set_id, set, artist_id, finger)

  prove every id: Text {
    if id != repair_id { identical(before.repairs.row(id), after.repairs.row(id)) }
  }
}

pub proof fn kept_by_accepting_a_repair(
  before: State,
  after: State,
  repair_id: Text,
  repair: Repair,
  set: NailSet,
  was: History,
  now: History,
  posting_id: Text,
  posting: Posting,
) {
  require accepts_repair(before, after, repair_id, repair)
  require identical(accepted_set(before, repair.set_id), some(set))
  require agrees(was, before.repairs, repair.set_id, set)
    and agrees(now, after.repairs, repair.set_id, set)
  require books(before, after, posting_id, posting) and posting.set_id == repair.set_id
  require if shares.only_gains(repair.artist_id, was, now) {
    every id: Text {
      posting.pays(id) == now.due(commission(set), id) - was.due(commission(set), id)
    }
  }

  claim if are_paid(before) { are_paid(after) }

  if not are_paid(before) { return }
  set_id = repair.set_id
  booking_keeps_turns(before, after, posting_id, posting)
  prove every finger: Finger {
    now.last_artist(finger) == was.last_artist(finger)
      or now.last_artist(finger) == repair.artist_id
  } by {
    holder_was_there_before(before, after, repair_id, repair, set, now.last_artist(finger), finger)
  }

  // Each had what the old history gave them, and is paid the difference that the new one makes.
  prove is_paid(before, set_id)
  prove every id: Text { balance(after.ledger, set_id, id) == due(after, set_id, id) } by {
    due_by_history(before, was, set_id, set, id)
    due_by_history(after, now, set_id, set, id)
  }

  prove every other_id: Text {
    if other_id != set_id { is_paid(after, other_id) }
  } by {
    other_set_is_paid(before, after, other_id)
  }
}

// ## Taking back a repair, which is accepting it in reverse

pub spec fn lacks_only(rest: Repairs, all: Repairs, repair_id: Text) -> Bool {
  accepted_repair(rest, repair_id) is none and every id: Text {
    if id != repair_id { identical(rest.row(id), all.row(id)) }
  }
}

pub proof fn others_are_still_accepted(
  rest: Repairs,
  all: Repairs,
  repair_id: Text,
  set_id: Text,
  found: [(Text, Repair)],
) {
  require lacks_only(rest, all, repair_id) and are_accepted_repairs(found, all, set_id)
  claim are_accepted_repairs(found.filter(row => row.0 != repair_id), rest, set_id)
}

pub proof fn kept_by_taking_back_a_repair(
  before: State,
  after: State,
  repair_id: Text,
  repair: Repair,
  set: NailSet,
  was: History,
  now: History,
  posting_id: Text,
  posting: Posting,
) {
  require accepts_repair(after, before, repair_id, repair)
  require identical(before.sets.row(repair.set_id), some(set))
  require agrees(was, before.repairs, repair.set_id, set)
    and agrees(now, after.repairs, repair.set_id, set)
  require books(before, after, posting_id, posting) and posting.set_id == repair.set_id
  require if shares.only_gains(repair.artist_id, now, was) {
    every id: Text {
      posting.pays(id) == now.due(commission(set), id) - was.due(commission(set), id)
    }
  }

  claim if are_paid(before) { are_paid(after) }

  if not are_paid(before) { return }
  set_id = repair.set_id
  booking_keeps_turns(before, after, posting_id, posting)
  prove every finger: Finger {
    was.last_artist(finger) == now.last_artist(finger)
      or was.last_artist(finger) == repair.artist_id
  } by {
    holder_was_there_before(after, before, repair_id, repair, set, was.last_artist(finger), finger)
  }

  prove is_paid(before, set_id)
  prove every id: Text { balance(after.ledger, set_id, id) == due(after, set_id, id) } by {
    due_by_history(before, was, set_id, set, id)
    due_by_history(after, now, set_id, set, id)
  }

  prove every other_id: Text {
    if other_id != set_id { is_paid(after, other_id) }
  } by {
    other_set_is_paid(before, after, other_id)
  }
}

// ## Taking back a set

// The set's accepted repairs are waiting again, and no others have changed.
pub spec fn reopens(was: Repairs, now: Repairs, set_id: Text) -> Bool {
  every id: Text {
    if accepted_repair(was, id) is some(repair) and repair.set_id == set_id {
      identical(now.row(id), some(Repair { ..repair, status: :waiting }))
    } else {
      identical(now.row(id), was.row(id))
    }
  }
}

pub proof fn kept_by_taking_back_a_set(
  before: State,
  after: State,
  set_id: Text,
  turn: Int,
  rows: [(Text, Posting)],
) {
  require after.sets.differs_only_at(before.sets, set_id) and accepted_set(after, set_id) is none
  require reopens(before.repairs, after.repairs, set_id)
  require turn == turn_of(before, set_id)
  require every id: Text {
    turn_of(after, id) == turn_of(before, id) + (if id == set_id { 1 } else { 0 })
  }

  require adds(before.ledger, after.ledger, set_id, turn, rows)
  require every id: Text {
    total(rows, id) == -balance_in(before.ledger, set_id, turn, id)
  }

  claim if are_paid(before) { are_paid(after) }

  if not are_paid(before) { return }
  prove is_all_in_this_turn(before, set_id)
  prove every id: Text { balance(after.ledger, set_id, id) == 0 }
  prove is_paid(after, set_id)
  prove every other_id: Text { is_all_in_this_turn(after, other_id) } by {
    prove is_all_in_this_turn(before, other_id)
  }

  prove every other_id: Text {
    if other_id != set_id { is_paid(after, other_id) }
  } by {
    other_set_is_paid(before, after, other_id)
  }
}

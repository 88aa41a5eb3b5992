// Rules about the ledger's postings.
part of rules

// Each new posting is for a set or a repair that this very change accepts or takes back.
pub fn moves_are_decided(before: State, after: State, accounts: Members) -> Bool {
  after.ledger.all_changes(before.ledger, (id, _, saved) => {
    posting = saved else return false
    set_id = posting.set_id
    if posting.turn_of_set() != before.set_turn(set_id) { return false }
    match posting.purpose() {
      :records(:set_accepted) =>
        is_newly_accepted(accounts, before.sets.get(set_id), after.sets.get(set_id))
      :records(:repair_accepted) => {
        turn = posting.turn_of_repair(id)
        turn == before.repair_turn(turn.0)
          and is_newly_accepted(accounts, before.repairs.get(turn.0), after.repairs.get(turn.0))
      }
      :records(:repair_taken_back) => {
        turn = posting.turn_of_repair(id)
        turn == before.repair_turn(turn.0)
          and is_taken_back(before.repairs.get(turn.0), after.repairs.get(turn.0))
      }
      :cancels(_) => is_taken_back(before.sets.get(set_id), after.sets.get(set_id))
    }
  })
}

// Only an entry that's waiting, or that a leaver has left behind, is an owner's to accept.
fn is_newly_accepted<T: Entry>(accounts: Members, was: T?, now: T?) -> Bool {
  entry = was else return false
  (entry.status() is :waiting or is_returned_to_a_leaver(accounts, entry))
    and now?.status() == :accepted
}

// Whatever taking back adds has the reason that its entry is returned with, and nothing else has
// one. Older postings may lack theirs, so this can't be an invariant.
pub fn reasons_are_recorded(before: State, after: State) -> Bool {
  after.ledger.all_changes(before.ledger, (id, _, saved) => {
    posting = saved else return false
    match posting.purpose() {
      :records(:set_accepted | :repair_accepted) => posting.reason is none
      :records(:repair_taken_back) =>
        has_reason_of(posting, after.repairs.get(posting.turn_of_repair(id).0))
      :cancels(_) => has_reason_of(posting, after.sets.get(posting.set_id))
    }
  })
}

fn has_reason_of<T: Entry>(posting: Posting, saved: T?) -> Bool {
  entry = saved else return false
  :returned(reason) = entry.status() else return false
  stored = posting.reason else return false
  stored.read(read_as(entry.artist_id())) == reason
}

// `work_is_booked` ties a posting's `done_on` to its entry's. Months never reopen, so a
// cancellation thus counts on the same day as what it cancels, unless that has been closed.
pub fn money_counts_when_done(before: State, after: State) -> Bool {
  after.ledger.all_changes(before.ledger, (_, _, saved) => {
    posting = saved else return false
    is_open = posting.done_on >= before.open_from
    posting.counts_on == if is_open { posting.done_on } else { before.open_from }
  })
}

// ## Invariants

// An accepted set's own posting comes to its commission, and each of its others comes to nothing.
pub fn shares_add_up(before: State, after: State) -> Bool {
  sets_are_posted = after.sets.all_changes(before.sets, (id, _, set) => {
    set?.status != :accepted or after.ledger.get(acceptance_id(after.set_turn(id)))?.kind == :set
  })

  sets_are_posted and after.ledger.all_changes(before.ledger, (_, _, saved) => {
    posting = saved else return false
    match posting.purpose() {
      :records(:set_accepted) => {
        set = after.set_in(posting.turn_of_set()) else return false
        fee = set.fee.read(read_as(set.fee.owner)) else return false
        not posting.is_reversed and total_of(posting) == fee.commission()
      }
      :records(:repair_accepted | :repair_taken_back) => total_of(posting) == 0
      :cancels(_) => true
    }
  })
}

fn total_of(posting: Posting) -> Int {
  posting.lines.sum(line => line.read(read_as(line.owner))?.yen else 0)
}

// This works out who should have what from the start, and not a repair at a time as settling does.
// It mustn't use set_history.stet or shares.stet, or one slip there would fool both.
pub fn shares_follow_fingers(before: State, after: State) -> Bool {
  // Taking back a set may change many of its rows, so each set is noted and then checked once.
  var set_ids = Set<Text>()
  _ = after.sets.all_changes(before.sets, (id, was, _) => {
    if was?.status == :accepted { set_ids.add(id) }
    true
  })

  _ = after.repairs.all_changes(before.repairs, (_, was, now) => {
    if was is some(repair) and repair.status is :accepted { set_ids.add(repair.set_id) }
    if now is some(repair) and repair.status is :accepted { set_ids.add(repair.set_id) }
    true
  })

  _ = after.ledger.all_changes(before.ledger, (_, _, saved) => {
    if saved is some(posting) { set_ids.add(posting.set_id) }
    true
  })

  set_ids.into_list().all(id => is_settled(after, id))
}

fn is_settled(db: State, set_id: Str) -> Bool {
  repairs = db.repairs.all_with_key(it => it.set, set_id).to_list()
  var owed = Map<Text, Int>()
  if db.sets.get(set_id) is some(set) and set.status is :accepted {
    fee = set.fee.read(read_as(set.fee.owner)) else return false
    var holders = List.filled(Finger.all.size, set.artist_id)
    for (_, repair) in repairs.sorted_by(((id, it)) => (it.done_on, id)) {
      if repair.status is not :accepted { continue }
      for finger in repair.fingers { holders[Int(finger)] = repair.artist_id }
    }

    for position, holder in holders {
      owed.get_or_insert(holder, 0) += (fee.commission() + 9 - position) / 10
    }
  } else if repairs.any(((_, repair)) => repair.status is :accepted) {
    return false
  }

  postings = db.ledger.all_with_key(it => it.set, set_id).values()
  for posting in postings {
    for line in posting.lines {
      yen = line.read(read_as(line.owner))?.yen else 0
      owed.get_or_insert(line.owner, 0) += if posting.is_reversed { yen } else { -yen }
    }
  }

  owed.all((_, yen) => yen == 0)
}

// Each accepted repair has a posting, and each posting has its entry's kind, set and day. A
// cancellation has all of that from its original, so the other invariants skip it.
pub fn work_is_booked(before: State, after: State) -> Bool {
  repairs_are_posted = after.repairs.all_changes(before.repairs, (id, _, repair) => {
    repair?.status != :accepted
      or after.ledger.get(acceptance_id(after.repair_turn(id)))?.kind == :repair
  })

  repairs_are_posted and after.ledger.all_changes(before.ledger, (id, _, saved) => {
    posting = saved else return false
    match posting.purpose() {
      :records(:set_accepted) => id == acceptance_id(posting.turn_of_set())
        and after.set_in(posting.turn_of_set())?.done_on == posting.done_on
      :records(:repair_accepted) =>
        id == acceptance_id(posting.turn_of_repair(id)) and matches_its_repair(after, id, posting)
      :records(:repair_taken_back) => matches_its_repair(after, id, posting)
      :cancels(_) => is_a_cancellation(after, id, posting)
    }
  })
}

fn matches_its_repair(db: State, id: Str, posting: Posting) -> Bool {
  repair = db.repair_in(posting.turn_of_repair(id)) else return false
  posting.set_id == repair.set_id and posting.done_on == repair.done_on
}

// Its id is made from its original's, so nothing is cancelled twice. Its reason is the set's.
pub fn is_a_cancellation(db: State, id: Str, posting: Posting) -> Bool {
  original_id = posting.cancels else return false
  original = db.ledger.get(original_id) else return false
  id == cancellation_id(original_id)
    and posting == Posting {
      ..original,
      counts_on: posting.counts_on,
      is_reversed: not original.is_reversed,
      cancels: original_id,
      reason: posting.reason,
    }
}

// A statement sorts its lines into sets, gains and losses by their causes.
pub fn lines_say_what_happened(before: State, after: State) -> Bool {
  after.ledger.all_changes(before.ledger, (id, _, saved) => {
    posting = saved else return false
    match posting.purpose() {
      :records(:set_accepted) =>
        posting.lines.all(line => line.read(read_as(line.owner))?.cause == :own_set)
      :records(:repair_accepted | :repair_taken_back) => {
        repair = after.repair_in(posting.turn_of_repair(id)) else return false
        posting.lines.all(line => is_gain_or_loss(line, repair.artist_id))
      }
      :cancels(_) => true
    }
  })
}

// Only the repairer gains, and everyone else loses to them.
pub fn is_gain_or_loss(stored: Private<Line>, repairer_id: Text) -> Bool {
  line = stored.read(read_as(stored.owner)) else return false
  match line.cause {
    :own_set => false
    :gained_from(_) => line.yen >= 0 and stored.owner == repairer_id
    :lost_to(other_id) => line.yen <= 0 and other_id == repairer_id
  }
}

// What accepting work, or taking it back, does to the ledger.
import server/private_rows { Private, read_as }
import ../share/fingers { Finger }
import ./dues
import ./ledger {
  Ledger, Line, Posting, Turn, acceptance_id, cancellation_id, paid_to, take_back_id,
  turn_unless_first,
}
import ./months
import ./rules
import ./set_history
import ./shares { Handover, History, Loss }
import ./state { State }
import ./work { NailSet, Reason, Repair }

pub fn accept_set(edit db: State, id: Str, set: NailSet, commission: Size) {
  proved require identical(db.sets.row(id), some(set)) and set.status is not :accepted
  proved require commission == dues.commission(set)
  claim if dues.are_paid(old db) { dues.are_paid(db) }
  claim db.sets.row(id)?.status == :accepted

  turn = db.set_turn(id)
  line = Private(set.artist_id, Line { cause: :own_set, yen: commission, fingers: Finger.all })
  posting = Posting {
    kind: :set,
    set_id: id,
    done_on: set.done_on,
    counts_on: months.day_to_count(db, set.done_on),
    lines: [line],
    set_turn: turn.1,
  }

  spec posted = posting
  db.ledger.insert(acceptance_id(turn), posting)
  db.sets.put(id, NailSet { ..set, status: :accepted })
  proof dues.kept_by_accepting_a_set(
    old db,
    db,
    id,
    NailSet { ..set, status: :accepted },
    acceptance_id(turn),
    posted,
  )
}

pub fn accept_repair(edit db: State, id: Str, repair: Repair, set: NailSet, commission: Size) {
  proved require db.repairs.row(id) is some(saved) and saved.status is not :accepted
  proved require identical(db.sets.row(repair.set_id), some(set)) and set.status is :accepted
  proved require commission == dues.commission(set)
  claim if dues.are_paid(old db) { dues.are_paid(db) }
  claim db.repairs.row(id)?.status == :accepted

  turn = db.repair_turn(id)
  before = set_history.current(db, repair.set_id, set)
  db.repairs.put(id, Repair { ..repair, status: :accepted })
  after = set_history.current(db, repair.set_id, set)
  posting = Posting {
    kind: :repair,
    set_id: repair.set_id,
    done_on: repair.done_on,
    counts_on: months.day_to_count(db, repair.done_on),
    lines: repair_lines(repair.artist_id, before, after, commission),
    set_turn: db.set_turn(repair.set_id).1,
    repair_turn: turn_unless_first(turn),
  }

  spec posted = posting
  spec accepted = Repair { ..repair, status: :accepted }
  db.ledger.insert(acceptance_id(turn), posting)
  proof dues.kept_by_accepting_a_repair(
    old db,
    db,
    id,
    accepted,
    set,
    before,
    after,
    acceptance_id(turn),
    posted,
  )
}

pub fn take_back_set(edit db: State, id: Str, set: NailSet, reason: Reason) {
  proved require identical(db.sets.row(id), some(set)) and set.status is :accepted
  claim if dues.are_paid(old db) { dues.are_paid(db) }

  turn = db.set_turn(id)
  rows = cancellations(db, id, Private(set.artist_id, reason))
  add_all(edit db.ledger, id, turn.1, rows)
  reopen_repairs(edit db, id)
  db.former_sets.insert(turn, set)
  db.sets.put(id, NailSet { ..set, status: :returned(reason) })
  proof dues.kept_by_taking_back_a_set(old db, db, id, turn.1, rows)
}

// The postings of a set's earlier turns have been cancelled already. A preview has no reason yet.
pub fn cancellations(db: State, set_id: Str, reason: Private<Reason>?) -> List<(Text, Posting)> {
  spec this_turn = dues.turn_of(db, set_id)
  claim every id: Text {
    dues.total(result, id) == -dues.balance_in(db.ledger, set_id, this_turn, id)
  }

  claim every (id, posting) in result {
    posting.set_id == set_id
      and posting.set_turn == this_turn
      and posting.counts_on == months.day_to_count(db, posting.done_on)
      and identical(posting.reason, reason)
      and rules.is_a_cancellation(db, id, posting)
  }

  (_, turn) = db.set_turn(set_id)
  on_set = db.ledger.all_with_key(it => it.set, set_id).to_list()
  var rows = List<(Text, Posting)>()
  for done, (id, posting) in on_set {
    invariant every artist_id: Text {
      dues.total(rows, artist_id) == -on_set[..done].sum(row => if row.1.set_turn == turn {
        row.1.pays(artist_id)
      } else {
        0
      })
    }

    if posting.set_turn != turn { continue }
    cancellation = Posting {
      ..posting,
      counts_on: months.day_to_count(db, posting.done_on),
      is_reversed: not posting.is_reversed,
      cancels: id,
      reason,
    }

    rows.push((cancellation_id(id), cancellation))
  }

  proof same_members_sorted(
    on_set,
    db.ledger.entries().filter(row => row.1.set_id == set_id),
    (a, b) => a.0 < b.0,
  )
  prove every id: Text {
    dues.total(rows, id) == -dues.balance_in(db.ledger, set_id, turn, id)
  } by {
    filter_sum(
      db.ledger.entries(),
      row => row.1.set_id == set_id,
      row => if row.1.set_turn == turn { row.1.pays(id) } else { 0 },
    )
  }

  rows
}

fn add_all(edit ledger: Ledger, set_id: Str, turn: Int, rows: [(Text, Posting)]) {
  proved require every row in rows { row.1.set_id == set_id and row.1.set_turn == turn }
  claim dues.adds(old ledger, ledger, set_id, turn, rows)
  claim has_only_gained(old ledger, ledger, rows)

  for done, (id, posting) in rows {
    invariant dues.adds(old ledger, ledger, set_id, turn, rows[..done])
    invariant has_only_gained(old ledger, ledger, rows)

    ledger.insert(id, posting)
  }
}

spec fn has_only_gained(was: Ledger, now: Ledger, rows: [(Text, Posting)]) -> Bool {
  every id: Text {
    identical(now.row(id), was.row(id))
      or (was.row(id) is none
        and any row in rows { row.0 == id and identical(now.row(id), some(row.1)) })
  }
}

fn reopen_repairs(edit db: State, set_id: Str) {
  claim identical(db, State { ..old db, repairs: db.repairs, former_repairs: db.former_repairs })
  claim dues.reopens((old db).repairs, db.repairs, set_id)
  claim keeps_reopened(old db, db)

  found = db.accepted_repairs_of(set_id)
  turns = found.map(((id, _)) => db.repair_turn(id))
  for done, (id, repair) in found {
    invariant identical(db, State {
      ..old db,
      repairs: db.repairs,
      former_repairs: db.former_repairs,
    })

    invariant every at in 0..done {
      identical(db.repairs.row(found[at].0), some(Repair { ..found[at].1, status: :waiting }))
    }

    invariant every other: Text {
      identical(db.repairs.row(other), (old db).repairs.row(other))
        or any at in 0..done { found[at].0 == other }
    }

    invariant keeps_reopened(old db, db)

    db.former_repairs.insert(turns[done], repair)
    db.repairs.put(id, Repair { ..repair, status: :waiting })
  }
}

// Just the repairs that have changed are newly among the former ones.
spec fn keeps_reopened(was: State, now: State) -> Bool {
  every turn: Turn {
    if turn.1 == was.former_repairs.count_in(:under(turn.0))
        and now.repairs.row(turn.0)?.status != was.repairs.row(turn.0)?.status {
      was.former_repairs.row(turn) is none
        and identical(now.former_repairs.row(turn), was.repairs.row(turn.0))
    } else {
      identical(now.former_repairs.row(turn), was.former_repairs.row(turn))
    }
  }
}

pub fn take_back_repair(
  edit db: State,
  id: Str,
  repair: Repair,
  set: NailSet,
  commission: Size,
  reason: Reason,
) {
  proved require identical(db.repairs.row(id), some(repair)) and repair.status is :accepted
  proved require identical(db.sets.row(repair.set_id), some(set))
  proved require commission == dues.commission(set)
  claim if dues.are_paid(old db) { dues.are_paid(db) }

  spec was = set_history.current(db, repair.set_id, set)
  spec now = set_history.without(db, id, repair.set_id, set)
  turn = db.repair_turn(id)
  posting_id = take_back_id(turn)
  posting = Posting {
    ..reversal(db, id, repair, set, commission),
    reason: Private(repair.artist_id, reason),
  }

  spec posted = posting
  db.ledger.insert(posting_id, posting)
  db.former_repairs.insert(turn, repair)
  db.repairs.put(id, Repair { ..repair, status: :returned(reason) })
  proof dues.kept_by_taking_back_a_repair(old db, db, id, repair, set, was, now, posting_id, posted)
}

// A repair gives up just what it would gain if it were the last of the set's to be accepted. That
// may not be what it did gain, since others may have been accepted or taken back since.
pub fn reversal(db: State, id: Str, repair: Repair, set: NailSet, commission: Size) -> Posting {
  without_it = set_history.without(db, id, repair.set_id, set)
  with_it = set_history.current(db, repair.set_id, set)
  Posting {
    kind: :repair,
    set_id: repair.set_id,
    done_on: repair.done_on,
    counts_on: months.day_to_count(db, repair.done_on),
    lines: repair_lines(repair.artist_id, without_it, with_it, commission),
    set_turn: db.set_turn(repair.set_id).1,
    repair_turn: db.repair_turn(id),
    is_reversed: true,
  }
}

fn repair_lines(
  repairer_id: Text,
  before: History,
  after: History,
  commission: Size,
) -> List<Private<Line>> {
  // The repairer gains just what the others lose.
  claim result.sum(line => line.read(read_as(line.owner))?.yen else 0) == 0
  claim every line in result { rules.is_gain_or_loss(line, repairer_id) }

  // Each artist's pay changes by just as much as the shares that they hold.
  claim if shares.only_gains(repairer_id, before, after) {
    every id: Text {
      paid_to(id, result) == after.due(commission, id) - before.due(commission, id)
    }
  }

  spec handover = Handover { before, after, repairer_id, commission }
  losses = shares.losses(before, after)
  var lines = List<Private<Line>>()
  for at, loss in losses {
    invariant every id: Text {
      paid_to(id, lines) == losses[..at].sum(it => handover.pays(id, it))
    }

    Loss { artist_id, fingers } = loss
    yen = shares.worth(commission, fingers)
    lines.push(Private(artist_id, Line { cause: :lost_to(repairer_id), yen: -yen, fingers }))
    lines.push(Private(repairer_id, Line { cause: :gained_from(artist_id), yen, fingers }))
  }

  prove every id: Text {
    if shares.only_gains(repairer_id, before, after) {
      paid_to(id, lines) == after.due(commission, id) - before.due(commission, id)
    }
  } by {
    shares.paying_losses_settles(handover, losses, id)
  }

  lines
}

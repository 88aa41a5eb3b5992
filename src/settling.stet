// What accepting work, or taking it back, does to the ledger.
import server/private_rows { Private, read_as }
import ../share/fingers { Finger }
import ./dues
import ./ledger { Line, Posting, acceptance_id, paid_to }
import ./rules
import ./shares { Handover, History, Loss }
import ./state { State }
import ./work { NailSet, Reason, Repair }

pub fn accept_set(edit db: State, id: Str, set: NailSet, commission: Size) {
  proved require identical(db.sets.row(id), some(set)) and set.status is not :accepted
  proved require commission == dues.commission(set)
  claim if dues.are_paid(old db) { dues.are_paid(db) }
  claim db.sets.row(id)?.status == :accepted

  turn = db.set_turn(id)
  line = Private(set.artist_id, Line { cause: :own_set, yen: commission, fingers: Finger.all })
  posting = Posting {
    kind: :set,
    set_id: id,
    done_on: set.done_on,
    counts_on: db.day_to_count(set.done_on),
    lines: [line],
    set_turn: turn.1,
  }

  spec posted = posting
  db.ledger.insert(acceptance_id(turn), posting)
  db.sets.put(id, NailSet { ..set, status: :accepted })
  proof dues.kept_by_accepting_a_set(old db, db, id, NailSet { ..set, status: :accepted }, posted)
}

pub fn accept_repair(edit db: State, id: Str, repair: Repair, set: NailSet, commission: Size) {
  proved require db.repairs.row(id) is some(saved) and saved.status is not :accepted
  proved require identical(db.sets.row(repair.set_id), some(set)) and set.status is :accepted
  proved require commission == dues.commission(set)
  claim if dues.are_paid(old db) { dues.are_paid(db) }
  claim db.repairs.row(id)?.status == :accepted

  turn = db.repair_turn(id)
  before = db.history(repair.set_id, set)
  db.repairs.put(id, Repair { ..repair, status: :accepted })
  after = db.history(repair.set_id, set)
  posting = Posting {
    kind: :repair,
    set_id: repair.set_id,
    done_on: repair.done_on,
    counts_on: db.day_to_count(repair.done_on),
    lines: repair_lines(repair.artist_id, before, after, commission),
    set_turn: db.set_turn(repair.set_id).1,
    repair_turn: if turn.1 > 0 { turn } else { none },
  }

  spec posted = posting
  spec accepted = Repair { ..repair, status: :accepted }
  db.ledger.insert(acceptance_id(turn), posting)
  proof dues.kept_by_accepting_a_repair(old db, db, id, accepted, set, before, after, posted)
}

pub fn take_back_set(edit db: State, id: Str, set: NailSet, reason: Reason) {
  for (posting_id, posting) in cancellations(db, id) { db.ledger.insert(posting_id, posting) }
  for (repair_id, repair) in db.accepted_repairs_of(id) {
    db.former_repairs.insert(db.repair_turn(repair_id), repair)
    db.repairs.put(repair_id, Repair { ..repair, status: :waiting })
  }

  db.former_sets.insert(db.set_turn(id), set)
  db.sets.put(id, NailSet { ..set, status: :returned(reason) })
}

// The postings of a set's earlier turns have been cancelled already.
pub fn cancellations(db: State, set_id: Str) -> List<(Text, Posting)> {
  (_, turn) = db.set_turn(set_id)
  db.ledger
    .all_with_key(it => it.set, set_id)
    .to_list()
    .filter(((_, posting)) => posting.set_turn == turn)
    .map(
      ((id, posting)) => (
        "{id}-cancelled",
        Posting {
          ..posting,
          counts_on: db.day_to_count(posting.done_on),
          is_reversed: not posting.is_reversed,
          cancels: id,
        },
      )
    )
}

pub fn take_back_repair(
  edit db: State,
  id: Str,
  repair: Repair,
  set: NailSet,
  commission: Size,
  reason: Reason,
) {
  turn = db.repair_turn(id)
  db.ledger.insert("{acceptance_id(turn)}-back", reversal(db, id, repair, set, commission))
  db.former_repairs.insert(turn, repair)
  db.repairs.put(id, Repair { ..repair, status: :returned(reason) })
}

// A repair gives up just what it would gain if it were the last of the set's to be accepted. That
// may not be what it did gain, since others may have been accepted or taken back since.
pub fn reversal(db: State, id: Str, repair: Repair, set: NailSet, commission: Size) -> Posting {
  without = db.history_without(id, repair.set_id, set)
  Posting {
    kind: :repair,
    set_id: repair.set_id,
    done_on: repair.done_on,
    counts_on: db.day_to_count(repair.done_on),
    lines: repair_lines(repair.artist_id, without, db.history(repair.set_id, set), commission),
    set_turn: db.set_turn(repair.set_id).1,
    repair_turn: db.repair_turn(id),
    is_reversed: true,
  }
}

fn repair_lines(
  repairer_id: Text,
  before: History,
  after: History,
  commission: Size,
) -> List<Private<Line>> {
  // The repairer gains just what the others lose.
  claim result.sum(line => line.read(read_as(line.owner))?.yen else 0) == 0
  claim every line in result { rules.is_gain_or_loss(line, repairer_id) }

  // Each artist's pay changes by just as much as the shares that they hold.
  claim if shares.only_gains(repairer_id, before, after) {
    every id: Text {
      paid_to(id, result) == after.due(commission, id) - before.due(commission, id)
    }
  }

  spec handover = Handover { before, after, repairer_id, commission }
  losses = shares.losses(before, after)
  var lines = List<Private<Line>>()
  for at, loss in losses {
    invariant every id: Text {
      paid_to(id, lines) == losses[..at].sum(it => handover.pays(id, it))
    }

    Loss { artist_id, fingers } = loss
    yen = shares.worth(commission, fingers)
    lines.push(Private(artist_id, Line { cause: :lost_to(repairer_id), yen: -yen, fingers }))
    lines.push(Private(repairer_id, Line { cause: :gained_from(artist_id), yen, fingers }))
  }

  prove every id: Text {
    if shares.only_gains(repairer_id, before, after) {
      paid_to(id, lines) == after.due(commission, id) - before.due(commission, id)
    }
  } by {
    shares.paying_losses_settles(handover, losses, id)
  }

  lines
}

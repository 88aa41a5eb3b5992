// An owner undoes an acceptance, having seen what that does to everyone's pay.
import calls { Seen }
import time
import server/backend { Staff, User }
import server/private_rows { read_as }
import ./access
import ./ledger { Posting, Turn }
import ./settling
import ./state { State }
import ./work { Reason }

pub data PayChange { artist: Text, month: time.YearMonth, yen: Int }

// An accepted entry can't change within a turn, so that stands for all that's in it.
pub data TakeBack { turn: Turn, changes: List<PayChange>, repairs_to_wait: Int = 0 }

// Returns none unless this is the id of a set or a repair that's accepted.
export query preview(staff: Staff, db: State, id: Text) -> TakeBack? {
  take_back_of(db, User.of_staff(staff), id)
}

export mutation confirm(staff: Staff, edit db: State, seen: Seen<TakeBack>, reason: Reason) {
  // Whatever this adds to the ledger has just the reason that was typed.
  claim if succeeds {
    every key: Text {
      if (old db).ledger.row(key) is none and db.ledger.row(key) is some(added) {
        added.reason is some(stored) and stored.read(read_as(stored.owner)) == reason
      }
    }
  }

  (owner, id) = (User.of_staff(staff), seen.value.turn.0)
  current = take_back_of(db, owner, id)
    else fail calls.invalid("That isn't accepted, so there's nothing to take back.")
  seen.check_unchanged(current)

  if db.sets.get(id) is some(set) { return settling.take_back_set(edit db, id, set, reason) }
  repair = access.repair(db, owner, id)
  set = access.set(db, owner, repair.set_id)
  settling.take_back_repair(edit db, id, repair, set, access.fee(owner, set).commission(), reason)
}

fn take_back_of(db: State, owner: User, id: Str) -> TakeBack? {
  if db.sets.get(id) is some(set) {
    if set.status is not :accepted { return none }
    return TakeBack {
      turn: db.set_turn(id),
      changes: changes_from(db, owner, settling.cancellations(db, id, none).map(((_, it)) => it)),
      repairs_to_wait: db.accepted_repairs_of(id).size,
    }
  }

  repair = try db.repairs.get(id)
  if repair.status is not :accepted { return none }
  set = access.set(db, owner, repair.set_id)
  reversal = settling.reversal(db, id, repair, set, access.fee(owner, set).commission())
  TakeBack { turn: db.repair_turn(id), changes: changes_from(db, owner, [reversal]) }
}

// These are in order of month and then of name.
fn changes_from(db: State, owner: User, postings: [Posting]) -> List<PayChange> {
  var sums = Map<(Text, time.Date), Int>()
  for posting in postings {
    for stored in posting.lines {
      line = access.visible(owner, stored) else panic("an owner can read every line")
      sums.get_or_insert((stored.owner, posting.counts_on.with_day(1)), 0) += posting.signed(
        line.yen
      )
    }
  }

  sums
    .map(((id, day), yen) => PayChange { artist: db.name_of(id), month: day.year_month(), yen })
    .filter(change => change.yen != 0)
    .sorted_by(change => (change.month.first_day(), change.artist))
}

// The tests behind `State.rules` and `State.invariants`. Each compares the State before a change
// with the State after it. They may read everyone's private rows, so each returns only a Bool.
import server/private_rows { read_as }
import ./state { State }
import ./work { NailSet }

// All that anyone else may change is its status.
pub fn only_own_work_is_written(before: State, after: State, user_id: Str) -> Bool {
  after.sets.all_changes(before.sets, (_, was, now) => {
    (was is some(a) and now is some(b) and NailSet { ..a, status: b.status } == b)
      or ((was is none or was?.artist_id == user_id) and (now is none or now?.artist_id == user_id))
  })
}

pub fn nothing_is_decided(before: State, after: State) -> Bool {
  after.sets.all_new_values(before.sets, set => set.status, status => status is :waiting)
    and after.ledger.all_changes(before.ledger, (_, _, _) => false)
}

pub fn accepted_work_is_kept(before: State, after: State) -> Bool {
  after.sets.all_old_rows(before.sets, set => set.status is not :accepted)
    and after.ledger.all_old_rows(before.ledger, _ => false)
}

// A set's lines come to its commission once it's accepted, and to nothing until then.
pub fn shares_add_up(before: State, after: State) -> Bool {
  after.ledger.totals_match(
    before.ledger,
    key: line => line.read(read_as(line.owner))?.set_id else "",
    amount: line => line.read(read_as(line.owner))?.yen else 0,
    totals: after.sets,
    totals_before: before.sets,
    total: set => if set.status is :accepted and set.fee.read(read_as(set.fee.owner)) is some(fee) {
      fee.commission()
    } else {
      0
    },
  )
}

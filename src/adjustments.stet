// The owner adds to someone's pay, or takes from it, by an amount that's no part of any ticket.
import calls
import time
import server/backend { Staff, Tx, User }
import server/private_rows { Private }
import ./access
import ./ledger { Adjustment, AdjustmentAmount }
import ./state { State }
import ./tokyo
import ./work { Reason }

export mutation add(
  staff: Staff,
  edit db: State,
  edit tx: Tx,
  artist_id: Text,
  month: time.YearMonth,
  yen: AdjustmentAmount,
  reason: Reason,
) {
  id = access.payee(db, User.of_staff(staff), artist_id)
  today = tokyo.date(tx.now)
  if today < month.first_day() { fail calls.invalid("That month hasn't come yet.") }

  counts_on = if today < month.last_day() { today } else { month.last_day() }
  if counts_on < db.open_from {
    fail calls.invalid("That month has been closed. Adjust a later one.")
  }

  db.adjustments.insert((id, counts_on, tx.new_id()), Private(id, Adjustment { yen, reason }))
}

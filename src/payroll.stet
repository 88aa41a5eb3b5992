// Everyone's totals for a month, which the owner closes when it's time to pay.
import calls { Seen }
import fields
import time
import server/backend { Now, Staff, User }
import ./earnings { Totals }
import ./months
import ./roles
import ./state { State }
import ./tokyo

pub data PayRow { id: Text, artist: Text, totals: Totals }

pub PayRow is fields.Fields

pub data Payroll {
  month: time.YearMonth,
  has_ended: Bool,
  is_closed: Bool,
  to_close_first: time.YearMonth?,
  waiting_count: Int,
  rows: List<PayRow>,
}

export query for_month(staff: Staff, db: State, now: Now, chosen: time.YearMonth?) -> Payroll {
  payroll(db, staff, now, chosen else tokyo.date(now).year_month())
}

// This closes any earlier months too, so long as their payrolls are empty.
export mutation close(staff: Staff, edit db: State, now: Now, seen: Seen<Payroll>) {
  current = payroll(db, staff, now, seen.value.month)
  if not current.has_ended {
    fail calls.invalid("A month can't be closed until it has ended.")
  }

  next_month = current.month.plus_months(1) else panic("a month that has ended isn't the last")
  next_day = next_month.first_day()
  if next_day <= db.open_from { fail calls.invalid("That month has already been closed.") }
  if current.to_close_first is some(earlier) {
    name = "{time.month_names[earlier.month - 1]} {earlier.year}"
    fail calls.invalid("{name} has pay in it, so close that month first.")
  }

  seen.check_unchanged(current)
  db.open_from = next_day
}

fn payroll(db: State, staff: Staff, now: Moment, month: time.YearMonth) -> Payroll {
  Payroll {
    month,
    has_ended: month.last_day() < tokyo.date(now),
    is_closed: months.is_closed(db, month),
    to_close_first: months.to_close_before(db, month),
    waiting_count: months.sets_waiting_for(db, month).size
      + months.repairs_waiting_for(db, month).size,
    rows: rows_for(db, staff, month),
  }
}

pub fn rows_for(db: State, staff: Staff, month: time.YearMonth) -> List<PayRow> {
  // Everyone who has pay has just one row, which shows all of it.
  spec owner = User.of_staff(staff)
  spec is_owner = roles.is_owner(owner.role)
  claim if is_owner {
    (every row in result { row.totals.total == earnings.pay(db, owner, row.id, month) })
      and every id: Text {
        if db.names.row(id) is not none and earnings.pay(db, owner, id, month) != 0 {
          any row in result { row.id == id }
        }
      }
  }

  claim every j in 0..result.size {
    every i in 0..j { result[i].id != result[j].id }
  }

  var rows = List<PayRow>()
  ids = db.names.all().keys()
  for done, id in ids {
    invariant every row in rows { ids[..done].has(row.id) }
    invariant every earlier in ids[..done] {
      if is_owner and earnings.pay(db, owner, earlier, month) != 0 {
        any row in rows { row.id == earlier }
      }
    }

    lines = earnings.lines_of(db, User.of_staff(staff), id, month)
    prove if is_owner {
      lines.sum(it => it.yen) == earnings.pay(db, owner, id, month)
    }

    if lines.is_empty() { continue }
    rows.push(PayRow { id, artist: db.name_of(id), totals: earnings.add_up(lines) })
  }

  rows
}

// Rules about closing months.
part of rules

// `accepted_work_is_kept` covers the rows that are already there.
pub fn closed_months_are_kept(before: State, after: State) -> Bool {
  after.open_from >= before.open_from
    and after.adjustments.all_changes(before.adjustments, (key, _, _) => key.1 >= before.open_from)
    and after.ledger.all_new_values(
      before.ledger,
      it => it.counts_on,
      day => day >= before.open_from,
    )
}

pub fn only_past_months_are_closed(before: State, after: State, today: time.Date) -> Bool {
  after.open_from == before.open_from or (after.open_from.day == 1 and after.open_from <= today)
}

// Of the months that a change closes, only the last may have anything on its payroll.
pub fn no_pay_is_closed_unseen(before: State, after: State) -> Bool {
  if after.open_from == before.open_from { return true }
  after.ledger.all().values().all(posting => {
    posting.lines.is_empty() or not is_closed_in_passing(before, after, posting.counts_on)
  })
    and after.adjustments.all().keys().all(((id, day, _)) => {
      not after.names.has(id) or not is_closed_in_passing(before, after, day)
    })
}

fn is_closed_in_passing(before: State, after: State, day: time.Date) -> Bool {
  day >= before.open_from and day.year_month().months_until(after.open_from.year_month()) > 1
}

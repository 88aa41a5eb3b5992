// A guarantee is worked out from its set alone, so no repair can extend it.
import calls
import time
import ./tokyo
import ./work { NailSet }

pub fn last_day(set: NailSet) -> time.Date {
  set.done_on.plus_days(set.guarantee_days) else panic("no set is dated in the future")
}

pub fn covers(set: NailSet, day: time.Date) -> Bool {
  0 <= time.days_between(set.done_on, day) <= set.guarantee_days
}

pub fn check_covers(set: NailSet, day: time.Date) {
  spec first = set.done_on.day_number()
  claim succeeds == (first <= day.day_number() <= first + set.guarantee_days)

  if covers(set, day) { return }
  reason = if day < set.done_on {
    "A repair can't come before its set, which was done on {tokyo.in_words(set.done_on)}."
  } else {
    "The guarantee on ticket {set.ticket} ended on {tokyo.in_words(last_day(set))}."
  }

  fail calls.invalid(reason, field: "done_on")
}

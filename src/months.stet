// Which months are closed, and which month work counts in. payroll.stet closes them.
import time
import ./state { State }
import ./work { NailSet, Repair }

pub fn is_closed(db: State, month: time.YearMonth) -> Bool { month.last_day() < db.open_from }

// The earliest open month before this one that has a row on its payroll.
pub fn to_close_before(db: State, month: time.YearMonth) -> time.YearMonth? {
  days = [
    first_posted(db, db.open_from, month.first_day()),
    first_adjusted(db, db.open_from, month.first_day()),
  ]
  days.filter_map(day => day).min().map(day => day.year_month())
}

fn first_posted(db: State, start: time.Date, end: time.Date) -> time.Date? {
  claim if result is none {
    every id: Text {
      if db.ledger.row(id) is some(posting) and start <= posting.counts_on < end {
        posting.lines.is_empty()
      }
    }
  }

  postings = db.ledger.all_by(it => it.paid_on).from(start.day_number()).before(end.day_number())
  postings.limit(1).values().first()?.counts_on
}

// The payroll only has rows for people who have a name.
fn first_adjusted(db: State, start: time.Date, end: time.Date) -> time.Date? {
  claim if result is none {
    every key: (Text, time.Date, Text) {
      if db.adjustments.row(key) is not none and start <= key.1 < end {
        db.names.row(key.0) is none
      }
    }
  }

  keys =
    db.adjustments.all().keys().filter(((id, day, _)) => start <= day < end and db.names.has(id))
  keys.map(((_, day, _)) => day).min()
}

// Work counts on the day that it was done, unless that month has been closed.
pub fn day_to_count(db: State, done_on: time.Date) -> time.Date {
  if done_on < db.open_from { db.open_from } else { done_on }
}

// The sets that would count in this month if they were accepted now.
pub fn sets_waiting_for(db: State, month: time.YearMonth) -> List<NailSet> {
  db.sets
    .all_by(it => it.waiting)
    .values()
    .filter(set => day_to_count(db, set.done_on).year_month() == month)
}

pub fn repairs_waiting_for(db: State, month: time.YearMonth) -> List<(Text, Repair)> {
  db.repairs
    .all_by(it => it.waiting)
    .to_list()
    .filter(((_, repair)) => day_to_count(db, repair.done_on).year_month() == month)
}

// An artist's own work on one day.
import time
import server/backend { Now, User }
import ./access
import ./entries { RepairEntry, SetEntry, repair_entry, set_entry }
import ./state { State }
import ./tokyo

pub data DaySheet {
  day: time.Date,
  today: time.Date,
  sets: List<SetEntry>,
  repairs: List<RepairEntry>,
  days_with_returns: List<time.Date>,
  rate: Int,
  guarantee_days: Int,
}

export query sheet(user: User, db: State, now: Now, chosen: time.Date?) -> DaySheet {
  today = tokyo.date(now)
  day = chosen else today
  DaySheet {
    day,
    today,
    sets: access.own_sets_on(db, user, day).map(((id, set)) => set_entry(db, user, id, set)),
    repairs: access.own_repairs_on(db, user, day).map(((id, it)) => repair_entry(db, user, id, it)),
    days_with_returns: access.own_days_with_returns(db, user),
    rate: access.rate(db, user),
    guarantee_days: db.terms.guarantee_days,
  }
}

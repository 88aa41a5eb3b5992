// Looking up a ticket when its customer comes back.
import time
import server/backend { Now, User }
import ../share/fingers { Finger }
import ./access
import ./entries { RepairEntry, Stage, repair_entry, stage_of }
import ./guarantee
import ./set_history
import ./shares
import ./state { State }
import ./tokyo
import ./work { NailSet }

// An artist, and the fingers that they were the last to work on.
pub data Holder { key id: Text, name: Text, fingers: List<Finger>, yen: Int? }

// The amounts are none on a colleague's set.
pub data Ticket {
  number: Text,
  customer: Text,
  design: Text,
  artist: Text,
  done_on: time.Date,
  guaranteed_through: time.Date,
  today: time.Date,
  stage: Stage,
  reason: Text?,
  may_take_back: Bool,
  price: Int?,
  commission: Int?,
  holders: List<Holder>,
  repairs: List<RepairEntry>,
}

export query one(user: User, db: State, now: Now, id: Text) -> Ticket {
  set = access.set(db, user, id)
  fee = access.visible(user, set.fee)
  Ticket {
    number: set.ticket,
    customer: set.customer,
    design: set.design,
    artist: db.name_of(set.artist_id),
    done_on: set.done_on,
    guaranteed_through: guarantee.last_day(set),
    today: tokyo.date(now),
    stage: stage_of(set.status),
    reason: access.owners_reason(user, set.artist_id, set.status),
    may_take_back: access.may_take_back(user),
    price: fee.map(it => Int(it.price)),
    commission: fee.map(it => Int(it.commission())),
    holders: holders_of(db, user, id, set),
    repairs: db.repairs_of(id)
      .map(((repair_id, repair)) => repair_entry(db, user, repair_id, repair))
      .sorted_by(entry => entry.details.done_on),
  }
}

// The set's own artist comes first, even once they hold nothing.
fn holders_of(db: State, user: User, set_id: Str, set: NailSet) -> List<Holder> {
  history = set_history.current(db, set_id, set)
  var ids = history.holders().filter(id => id != set.artist_id)
  ids.insert(0, set.artist_id)
  ids.map(id => {
    fingers = history.fingers_of(id)
    yen = access.visible(user, set.fee).map(fee => shares.worth(fee.commission(), fingers))
    Holder { id, name: db.name_of(id), fingers, yen }
  })
}

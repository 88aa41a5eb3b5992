// Work as the page shows it. A screen may be out of date, so the page passes an entry back when
// someone decides on it, and the server refuses if any of it has changed since.
import time
import server/backend { User }
import ../share/fingers { Finger }
import ./access
import ./guarantee
import ./shares
import ./state { State }
import ./work { CustomerName, NailSet, Note, Price, Repair, Status, TicketNumber }

// What an artist types about a set.
pub data SetDetails {
  ticket: TicketNumber,
  customer: CustomerName,
  design: Note,
  price: Price,
  done_on: time.Date,
}

pub data SetEntry {
  key id: Text,
  artist: Text,
  details: SetDetails,
  rate: Int,
  commission: Int,
  status: Status,
  handed_in_at: Moment,
}

pub fn set_entry(db: State, user: User, id: Str, set: NailSet) -> SetEntry {
  NailSet { ticket, customer, design, done_on, status, handed_in_at, .. } = set
  fee = access.fee(user, set)
  SetEntry {
    id,
    artist: db.name_of(set.artist_id),
    details: SetDetails { ticket, customer, design, price: fee.price, done_on },
    rate: fee.rate,
    commission: fee.commission(),
    status,
    handed_in_at,
  }
}

// What an artist enters about a repair.
pub data RepairDetails { fingers: List<Finger>, done_on: time.Date, note: Note }

// What accepting a repair would take from one artist. `yen` is none if it would give away the
// commission on a colleague's set.
pub data Move { from: Text, fingers: List<Finger>, yen: Int? }

pub data RepairEntry {
  key id: Text,
  set_id: Text,
  ticket: Text,
  customer: Text,
  guaranteed_through: time.Date,
  artist: Text,
  details: RepairDetails,
  moves: List<Move>,
  status: Status,
  handed_in_at: Moment,
}

pub fn repair_entry(db: State, user: User, id: Str, repair: Repair) -> RepairEntry {
  Repair { set_id, fingers, done_on, note, status, handed_in_at, .. } = repair
  set = access.set(db, user, set_id)
  moves = db.losses_from(id, repair).map(loss => Move {
    from: db.name_of(loss.artist_id),
    fingers: loss.fingers,
    yen: access.visible(user, set.fee).map(fee => shares.worth(fee.commission(), loss.fingers)),
  })

  RepairEntry {
    id,
    set_id,
    ticket: set.ticket,
    customer: set.customer,
    guaranteed_through: guarantee.last_day(set),
    artist: db.name_of(repair.artist_id),
    details: RepairDetails { fingers, done_on, note },
    moves,
    status,
    handed_in_at,
  }
}

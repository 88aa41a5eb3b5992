// Work as the page shows it. A screen may be out of date, so the page passes an entry back when
// someone decides on it, and the server refuses if any of it has changed since.
import time
import server/backend { User }
import ./access
import ./state { State }
import ./work { CustomerName, NailSet, Note, Price, Status, TicketNumber }

// What an artist types about a set.
pub data SetDetails {
  ticket: TicketNumber,
  customer: CustomerName,
  design: Note,
  price: Price,
  done_on: time.Date,
}

pub data SetEntry {
  key id: Text,
  artist: Text,
  details: SetDetails,
  rate: Int,
  commission: Int,
  status: Status,
  handed_in_at: Moment,
}

pub fn set_entry(db: State, user: User, id: Str, set: NailSet) -> SetEntry {
  NailSet { ticket, customer, design, done_on, status, handed_in_at, .. } = set
  fee = access.fee(user, set)
  SetEntry {
    id,
    artist: db.name_of(set.artist_id),
    details: SetDetails { ticket, customer, design, price: fee.price, done_on },
    rate: fee.rate,
    commission: fee.commission(),
    status,
    handed_in_at,
  }
}

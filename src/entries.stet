// Work as the page shows it. A screen may be out of date, so the page passes an entry back when
// someone decides on it, and the server refuses if any of it has changed since.
import time
import server/backend { User }
import ../share/fingers { Finger }
import ./access
import ./guarantee
import ./ledger { acceptance_id }
import ./set_history
import ./shares
import ./state { State }
import ./work { CustomerName, NailSet, Note, Price, Repair, Status, TicketNumber }

// A status without the owner's reason, which not everyone may read.
pub type Stage = waiting | returned | accepted

pub table stage_of(status: Status) -> Stage {
  :waiting     => :waiting
  :returned(_) => :returned
  :accepted    => :accepted
}

// What an artist types about a set.
pub data SetDetails {
  ticket: TicketNumber,
  customer: CustomerName,
  design: Note,
  price: Price,
  done_on: time.Date,
}

pub data SetEntry {
  key id: Text,
  artist: Text,
  details: SetDetails,
  accepted_as: SetDetails?,  // what it was when it was last taken back
  rate: Int,
  commission: Int,
  stage: Stage,
  reason: Text?,
  handed_in_at: Moment,
}

pub fn set_entry(db: State, user: User, id: Str, set: NailSet) -> SetEntry {
  NailSet { status, handed_in_at, .. } = set
  fee = access.fee(user, set)
  SetEntry {
    id,
    artist: db.name_of(set.artist_id),
    details: set_details(user, set),
    accepted_as: db.former_set(id).map(former => set_details(user, former)),
    rate: fee.rate,
    commission: fee.commission(),
    stage: stage_of(status),
    reason: access.owners_reason(user, set.artist_id, status),
    handed_in_at,
  }
}

fn set_details(user: User, set: NailSet) -> SetDetails {
  NailSet { ticket, customer, design, done_on, .. } = set
  SetDetails { ticket, customer, design, price: access.fee(user, set).price, done_on }
}

// What an artist enters about a repair.
pub data RepairDetails { fingers: List<Finger>, done_on: time.Date, note: Note }

// What a repair takes from one artist. `yen` is none if it would give away a colleague's earnings.
pub data Move { from: Text, finger_count: Int, yen: Int? }

pub data RepairEntry {
  key id: Text,
  set_id: Text,
  ticket: Text,
  customer: Text,
  guaranteed_through: time.Date,
  artist: Text,
  details: RepairDetails,
  accepted_as: RepairDetails?,  // what it was when it, or its set, was last taken back
  moves: List<Move>,
  may_change: Bool,
  stage: Stage,
  reason: Text?,
  handed_in_at: Moment,
}

pub fn repair_entry(db: State, user: User, id: Str, repair: Repair) -> RepairEntry {
  Repair { set_id, status, handed_in_at, .. } = repair
  set = access.set(db, user, set_id)
  RepairEntry {
    id,
    set_id,
    ticket: set.ticket,
    customer: set.customer,
    guaranteed_through: guarantee.last_day(set),
    artist: db.name_of(repair.artist_id),
    details: repair_details(repair),
    accepted_as: db.former_repair(id).map(former => repair_details(former)),
    moves: if status is :accepted {
      past_moves(db, user, id, repair)
    } else {
      coming_moves(db, user, id, repair)
    },
    may_change: access.may_change(user, repair.artist_id, status),
    stage: stage_of(status),
    reason: access.owners_reason(user, repair.artist_id, status),
    handed_in_at,
  }
}

fn repair_details(repair: Repair) -> RepairDetails {
  RepairDetails { fingers: repair.fingers, done_on: repair.done_on, note: repair.note }
}

fn coming_moves(db: State, user: User, id: Str, repair: Repair) -> List<Move> {
  set = access.set(db, user, repair.set_id)
  set_history.losses_from(db, id, repair).map(loss => Move {
    from: db.name_of(loss.artist_id),
    finger_count: loss.fingers.size,
    yen: access.visible(user, set.fee).map(fee => shares.worth(fee.commission(), loss.fingers)),
  })
}

// The artists on both sides of a move can see its amount, each in their own line.
fn past_moves(db: State, user: User, id: Str, repair: Repair) -> List<Move> {
  posting =
    db.ledger.get(acceptance_id(db.repair_turn(id))) else panic("an accepted repair has a posting")
  readable = posting.lines.filter_map(line => copy access.visible(user, line))
  posting.lines.filter(line => line.owner != repair.artist_id).map(loss => {
    gain = readable.first_where(line => line.cause == :gained_from(loss.owner))
    yen = if gain is some(line) {
      some(line.yen)
    } else {
      access.visible(user, loss).map(line => -line.yen)
    }

    Move { from: db.name_of(loss.owner), finger_count: access.finger_count(loss), yen }
  })
}

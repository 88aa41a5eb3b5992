// The work that artists hand in, as it's saved. A form shows the message that follows each `where`.
import time
import server/private_rows { Private }
import server/store
import ../share/fingers { Finger }
import ./ticket_numbers

pub type TicketNumber = Text
  where not it.is_blank() and it.char_count() <= 20,
    "Enter the ticket's number, in up to 20 characters."

pub type CustomerName = Text
  where not it.is_blank() and it.char_count() <= 60,
    "Enter the customer's name, in up to 60 characters."

pub type Note = Text where it.char_count() <= 200, "Keep this to 200 characters."

pub type Reason = Text
  where not it.is_blank() and it.char_count() <= 200, "Say why, in up to 200 characters."

pub type Price = Int where 1 <= it <= 1_000_000, "Enter a price from ¥1 to ¥1,000,000."
pub type Percent = Int where 0 <= it <= 100, "Enter a rate from 0 to 100."
pub type GuaranteeDays = Int where 0 <= it <= 365, "Enter from 0 to 365 days."

pub type Status = waiting | returned(Reason) | accepted

pub data Fee { price: Price, rate: Percent }

pub fn Fee.commission(self) -> Size {
  // It's the rate's part of the price, rounded down, and so never more than the customer paid.
  claim result * 100 <= @price * @rate < (result + 1) * 100
  claim result <= @price

  @price * @rate / 100
}

// A full manicure. Any artist may have to repair it, so only its fee is private.
pub data NailSet {
  artist_id: Text,
  ticket: TicketNumber,
  customer: CustomerName,
  design: Note,
  done_on: time.Date,
  guarantee_days: GuaranteeDays,
  fee: Private<Fee>,
  handed_in_at: Moment,
  status: Status = :waiting,
}

// Some of a set's fingers, redone free of charge.
pub data Repair {
  set_id: Text,
  artist_id: Text,
  done_on: time.Date,
  fingers: List<Finger>,
  note: Note,
  handed_in_at: Moment,
  status: Status = :waiting,
}

pub data SetIndexes {
  ticket: store.Index<Text>,
  artist_day: store.Index<(Text, time.Date)>,
  waiting: store.Index<time.Date>,
  returned_to: store.Index<Text>,
}

pub SetIndexes is store.Indexes<Text, NailSet> {
  fn add_keys(edit self, _id: Text, set: NailSet) {
    // `rules.tickets_are_used_once` keeps these distinct. Older rows may share one, and a unique
    // index would then stop the server from starting.
    @ticket.add(ticket_numbers.key(set.ticket))
    @artist_day.add((set.artist_id, set.done_on))
    if set.status is :waiting { @waiting.add(set.done_on) }
    if set.status is :returned(_) { @returned_to.add(set.artist_id) }
  }
}

pub data RepairIndexes {
  set: store.Index<Text>,
  accepted_on_set: store.Index<Text>,
  artist_day: store.Index<(Text, time.Date)>,
  waiting: store.Index<time.Date>,
  returned_to: store.Index<Text>,
}

pub RepairIndexes is store.Indexes<Text, Repair> {
  fn add_keys(edit self, _id: Text, repair: Repair) {
    @set.add(repair.set_id)
    if repair.status is :accepted { @accepted_on_set.add(repair.set_id) }
    @artist_day.add((repair.artist_id, repair.done_on))
    if repair.status is :waiting { @waiting.add(repair.done_on) }
    if repair.status is :returned(_) { @returned_to.add(repair.artist_id) }
  }
}

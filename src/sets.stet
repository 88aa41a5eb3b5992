// Handing in sets, and correcting or withdrawing them while they aren't accepted.
import calls { Edit, Seen }
import time
import unicode
import server/backend { Now, Tx, User }
import server/private_rows { Private }
import ./access
import ./entries { SetDetails, SetEntry, set_entry }
import ./spelling
import ./state { State }
import ./ticket_numbers
import ./tokyo
import ./work { CustomerName, Fee, NailSet, TicketNumber }

const most_days_back = 90

export mutation hand_in(user: User, edit db: State, edit tx: Tx, details: SetDetails) -> Text {
  check_recent(details.done_on, tx.now)
  id = tx.new_id()
  db.sets.insert(id, checked_set(db, user, tx.now, id, details))
  id
}

// This also hands a returned set in again. Unless it has been accepted before, it takes the
// artist's present rate, so that a wrong one can be put right. It keeps the length of guarantee
// that the customer was promised.
export mutation correct(
  user: User,
  edit db: State,
  now: Now,
  id: Text,
  change: Edit<SetDetails>,
) -> SetDetails {
  saved = access.set_to_change(db, user, id)
  details = change.over(set_entry(db, user, id, saved).details)
  if details.done_on != saved.done_on { check_recent(details.done_on, now) }
  set = NailSet { ..checked_set(db, user, now, id, details), guarantee_days: saved.guarantee_days }
  if ticket_numbers.key(set.ticket) != ticket_numbers.key(saved.ticket) { check_unrepaired(db, id) }
  db.sets.put(id, set)
  set_entry(db, user, id, set).details
}

export mutation withdraw(user: User, edit db: State, edit tx: Tx, seen: Seen<SetEntry>) {
  id = seen.value.id
  seen.check_unchanged(set_entry(db, user, id, access.set_to_withdraw(db, tx.members, user, id)))
  check_unrepaired(db, id)
  db.sets.remove(id)
}

// A slip in the year would put the set's pay in a month that nobody opens.
fn check_recent(done_on: time.Date, now: Moment) {
  today = tokyo.date(now)
  if time.days_between(done_on, today) <= most_days_back { return }

  earliest = today.plus_days(-most_days_back) else panic("`done_on` is earlier still")
  fail calls.invalid(
    "A set can't be dated before {tokyo.in_words(earliest)}, {earliest.year}.",
    field: "done_on",
  )
}

// A set can't give up its ticket while someone's repair is on it.
fn check_unrepaired(db: State, id: Str) {
  if not db.repairs_of(id).is_empty() {
    fail calls.invalid(
      "A repair has been entered on this ticket, so that has to be withdrawn first."
    )
  }
}

// Returns the set to save under `id`, on today's terms unless it has been accepted at a rate.
fn checked_set(db: State, user: User, now: Moment, id: Str, details: SetDetails) -> NailSet {
  tokyo.check_has_come(details.done_on, now)
  rate = if db.former_set(id) is some(former) {
    access.fee(user, former).rate
  } else {
    access.rate(db, user)
  }

  NailSet {
    artist_id: user.id,
    ticket: free_ticket(db, id, details.ticket),
    customer: readable_name(details.customer)
      else fail calls.invalid("Enter the customer's name.", field: "customer"),
    design: details.design,
    done_on: details.done_on,
    guarantee_days: db.terms.guarantee_days,
    fee: Private(user.id, Fee { price: details.price, rate }),
    handed_in_at: now,
  }
}

fn readable_name(typed: Str) -> CustomerName? {
  if spelling.plain(typed).is_empty() { return none }
  CustomerName.of(Text(unicode.trim(typed)))
}

fn free_ticket(db: State, set_id: Str, typed: Str) -> TicketNumber {
  number = TicketNumber.of(ticket_numbers.tidy(typed))
    else fail calls.invalid("Enter the number that's on the ticket.", field: "ticket")
  if db.sets_on_ticket(number).first_where(((id, _)) => id != set_id) is some((_, set)) {
    fail calls.invalid("Ticket {set.ticket} has already been handed in.", field: "ticket")
  }

  number
}

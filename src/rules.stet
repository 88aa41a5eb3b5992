// The tests behind `State.rules` and `State.invariants`. Each compares the State before a change
// with the State after it. They may read everyone's private rows, so each returns only a Bool.
import time
import server/members { Members }
import server/private_rows { Private, read_as }
import server/store
import ../share/fingers { Finger }
import ./guarantee
import ./ledger { Line, Posting, Turn, acceptance_id, cancellation_id }
import ./spelling
import ./state { State }
import ./ticket_numbers
import ./work { NailSet, Repair, Status }

// A set or a repair, for the rules that are the same for both.
trait Entry {
  artist_id(self) -> Text
  status(self) -> Status
  with_status(self, status: Status) -> Self
}

NailSet is Entry {
  fn artist_id(self) -> Text { @artist_id }
  fn status(self) -> Status { @status }
  fn with_status(self, status: Status) -> NailSet { NailSet { ..self, status } }
}

Repair is Entry {
  fn artist_id(self) -> Text { @artist_id }
  fn status(self) -> Status { @status }
  fn with_status(self, status: Status) -> Repair { Repair { ..self, status } }
}

// The owner reviews and pays people by name.
pub fn names_tell_people_apart(before: State, after: State) -> Bool {
  after.names.all_changes(before.names, (_, _, saved) => {
    name = saved else return true
    if spelling.changes_direction(name) { return false }
    key = spelling.name_key(name)
    not key.is_empty() and after.names.all().values().count(it => spelling.name_key(it) == key) == 1
  })
}

pub fn only_own_work_is_written(
  before: State,
  after: State,
  user_id: Str,
  is_owner: Bool,
  accounts: Members,
) -> Bool {
  after.sets.all_changes(before.sets, (_, was, now) => {
    may_write(user_id, is_owner, accounts, was, now)
  })
    and after.repairs.all_changes(before.repairs, (_, was, now) => {
      may_write(user_id, is_owner, accounts, was, now)
    })
}

// All that anyone else may change is the status of work that's waiting. An owner may also take back
// what's accepted, and accept or withdraw what has been returned to a leaver.
fn may_write<T: Entry + Equal + Copy>(
  user_id: Str,
  is_owner: Bool,
  accounts: Members,
  was: T?,
  now: T?,
) -> Bool {
  (now is some(decided) and was == decided.with_status(:waiting))
    or (is_none_or_by(user_id, was) and is_none_or_by(user_id, now))
    or (is_owner and now is some(undone) and was == undone.with_status(:accepted))
    or (is_owner
      and was is some(entry)
      and is_returned_to_a_leaver(accounts, entry)
      and (now is none or now == entry.with_status(:accepted)))
}

fn is_none_or_by<T: Entry>(user_id: Str, entry: T?) -> Bool {
  entry is none or entry?.artist_id() == user_id
}

fn is_returned_to_a_leaver<T: Entry>(accounts: Members, entry: T) -> Bool {
  entry.status() is :returned(_)
    and accounts.get(entry.artist_id()) is some(artist)
    and artist.disabled
}

pub fn decisions_only_change_status(before: State, after: State) -> Bool {
  after.sets.all_changes(before.sets, (_, was, now) => is_handed_in_or_unedited(was, now))
    and after.repairs.all_changes(before.repairs, (_, was, now) => {
      is_handed_in_or_unedited(was, now)
    })
}

// An entry that changes has just been handed in if it's then waiting, unless it had been accepted.
fn is_handed_in_or_unedited<T: Entry + Equal + Copy>(was: T?, now: T?) -> Bool {
  entry = now else return true
  (entry.status() is :waiting and was?.status() != :accepted)
    or (was is some(earlier) and entry == earlier.with_status(entry.status()))
}

// A set that shares its number can only be returned, withdrawn or given another.
pub fn tickets_are_used_once(before: State, after: State) -> Bool {
  after.sets.all_changes(before.sets, (_, _, saved) => {
    set = saved else return true
    set.status is :returned(_) or after.sets_on_ticket(set.ticket).size == 1
  })
}

pub fn guarantees_are_kept(before: State, after: State) -> Bool {
  after.sets.all_changes(before.sets, (_, was, saved) => {
    set = saved else return true
    set.guarantee_days == (was?.guarantee_days else before.terms.guarantee_days)
  })
}

// A set that changes and is then waiting has just been handed in. `decisions_only_change_status`
// keeps that rate from then on.
pub fn sets_take_their_rates(before: State, after: State) -> Bool {
  after.sets.all_changes(before.sets, (id, _, saved) => {
    set = saved else return true
    if set.status is not :waiting { return true }
    former = before.former_set(id) else return has_its_artists_rate(before, set)
    rate_of(set) == rate_of(former)
  })
}

fn rate_of(set: NailSet) -> Int? {
  set.fee.read(read_as(set.fee.owner)).map(fee => Int(fee.rate))
}

fn has_its_artists_rate(db: State, set: NailSet) -> Bool {
  fee = set.fee.read(read_as(set.artist_id)) else return false
  stored = db.rates.get(set.artist_id) else return fee.rate == db.terms.rate

  // `secrets_are_their_artists` sees to it that this can be read.
  own_rate = stored.read(read_as(set.artist_id)) else return true
  fee.rate == own_rate
}

// A private row can be read by whoever it's marked for, so that has to be the right person.
pub fn secrets_are_their_artists(before: State, after: State) -> Bool {
  after.sets.all_new_values(before.sets, set => set.fee.owner == set.artist_id, is_own => is_own)
    and after.rates.all_changes(before.rates, (id, _, rate) => rate is none or rate?.owner == id)
    and after.adjustments.all_changes(before.adjustments, (key, _, row) => row?.owner == key.0)
}

pub fn nothing_is_decided(before: State, after: State) -> Bool {
  after.sets.all_new_values(before.sets, set => set.status, status => status is :waiting)
    and after.repairs.all_new_values(before.repairs, it => it.status, status => status is :waiting)
    and after.ledger.all_changes(before.ledger, (_, _, _) => false)
    and after.adjustments.all_changes(before.adjustments, (_, _, _) => false)
    and after.former_sets.all_changes(before.former_sets, (_, _, _) => false)
    and after.former_repairs.all_changes(before.former_repairs, (_, _, _) => false)
}

pub fn accepted_work_is_kept(before: State, after: State) -> Bool {
  sets_are_kept = accepted_entries_are_kept(
    before.sets,
    after.sets,
    before.former_sets,
    after.former_sets,
    id => is_taken_back(before.sets.get(id), after.sets.get(id)),
  )

  repairs_are_kept = accepted_entries_are_kept(
    before.repairs,
    after.repairs,
    before.former_repairs,
    after.former_repairs,
    id => is_taken_back(before.repairs.get(id), after.repairs.get(id))
      or reopens_repair(before, after, id),
  )

  sets_are_kept
    and repairs_are_kept
    and after.ledger.all_old_rows(before.ledger, _ => false)
    and after.adjustments.all_old_rows(before.adjustments, _ => false)
}

// An accepted entry that changes joins the former ones, which it may only do as it's undone. It
// stays there for good, since its lines have their ticket and customer from there.
fn accepted_entries_are_kept<T: Entry + Equal + Copy + Owned, I: store.Indexes<Text, T>>(
  before: store.Table<Text, T, store.InMemory, I>,
  after: store.Table<Text, T, store.InMemory, I>,
  former_before: store.Table<Turn, T>,
  former_after: store.Table<Turn, T>,
  is_undone: fn(Str) -> Bool,
) -> Bool {
  are_recorded = after.all_changes(before, (id, was, _) => {
    was?.status() != :accepted or former_after.get((id, former_before.count_under(id))) == was
  })

  are_recorded and former_after.all_changes(former_before, ((id, earlier_turns), was, kept) => {
    was is none
      and earlier_turns == former_before.count_under(id)
      and kept == before.get(id)
      and is_undone(id)
  })
}

fn is_taken_back<T: Entry>(was: T?, now: T?) -> Bool {
  was?.status() == :accepted and now?.status() is some(:returned(_))
}

// Only an entry that's waiting, or that a leaver has left behind, is an owner's to accept.
fn is_newly_accepted<T: Entry>(accounts: Members, was: T?, now: T?) -> Bool {
  entry = was else return false
  (entry.status() is :waiting or is_returned_to_a_leaver(accounts, entry))
    and now?.status() == :accepted
}

// An accepted repair waits again when its set is taken back.
fn reopens_repair(before: State, after: State, id: Str) -> Bool {
  repair = before.repairs.get(id) else return false
  repair.status is :accepted
    and after.repairs.get(id)?.status == :waiting
    and is_taken_back(before.sets.get(repair.set_id), after.sets.get(repair.set_id))
}

// `accepted_work_is_kept` covers the rows that are already there.
pub fn closed_months_are_kept(before: State, after: State) -> Bool {
  after.open_from >= before.open_from
    and after.adjustments.all_changes(before.adjustments, (key, _, _) => key.1 >= before.open_from)
    and after.ledger.all_new_values(
      before.ledger,
      it => it.counts_on,
      day => day >= before.open_from,
    )
}

pub fn only_past_months_are_closed(before: State, after: State, today: time.Date) -> Bool {
  after.open_from == before.open_from or (after.open_from.day == 1 and after.open_from <= today)
}

// Of the months that a change closes, only the last may have anything on its payroll.
pub fn no_pay_is_closed_unseen(before: State, after: State) -> Bool {
  if after.open_from == before.open_from { return true }
  after.ledger.all().values().all(posting => {
    posting.lines.is_empty() or not is_closed_in_passing(before, after, posting.counts_on)
  })
    and after.adjustments.all().keys().all(((id, day, _)) => {
      not after.names.has(id) or not is_closed_in_passing(before, after, day)
    })
}

fn is_closed_in_passing(before: State, after: State, day: time.Date) -> Bool {
  day >= before.open_from and day.year_month().months_until(after.open_from.year_month()) > 1
}

// `work_is_booked` ties a posting's `done_on` to its entry's. Months never reopen, so a
// cancellation thus counts on the same day as what it cancels, unless that has been closed.
pub fn money_counts_when_done(before: State, after: State) -> Bool {
  after.ledger.all_changes(before.ledger, (_, _, saved) => {
    posting = saved else return false
    is_open = posting.done_on >= before.open_from
    posting.counts_on == if is_open { posting.done_on } else { before.open_from }
  })
}

// The payroll has a row for each name, so removing one would change months that have been closed.
pub fn paid_people_are_kept(before: State, after: State) -> Bool {
  after.names.all_changes(before.names, (id, _, name) => name is not none or not has_pay(after, id))
}

fn has_pay(db: State, id: Str) -> Bool {
  db.adjustments.count_under(id) > 0
    or db.ledger.all().values().any(posting => posting.lines.any(line => line.owner == id))
}

pub fn work_is_done_by(before: State, after: State, today: time.Date) -> Bool {
  after.sets.all_new_values(before.sets, set => set.done_on, day => day <= today)
    and after.repairs.all_new_values(before.repairs, repair => repair.done_on, day => day <= today)
}

// A set that keeps its day may be any age.
pub fn sets_are_dated_lately(before: State, after: State, today: time.Date) -> Bool {
  after.sets.all_new_values(
    before.sets,
    set => set.done_on,
    day => time.days_between(day, today) <= 90,
  )
}

pub fn repairs_have_sets(before: State, after: State) -> Bool {
  after.repairs.all_new_values(before.repairs, repair => repair.set_id, id => after.sets.has(id))
    and after.sets.all_changes(before.sets, (id, _, set) => {
      set is not none or after.repairs.count_by(it => it.set, id) == 0
    })
}

// A repair can't be given another set, nor its set another ticket.
pub fn repairs_keep_their_tickets(before: State, after: State) -> Bool {
  same_sets = after.repairs.all_changes(before.repairs, (_, was, now) => {
    was is none or now is none or was?.set_id == now?.set_id
  })

  same_sets and after.sets.all_changes(before.sets, (id, was, now) => {
    (some(earlier), some(set)) = (was, now) else return true
    ticket_numbers.key(set.ticket) == ticket_numbers.key(earlier.ticket)
      or after.repairs.count_by(it => it.set, id) == 0
  })
}

pub fn repairs_are_covered(before: State, after: State) -> Bool {
  after.repairs.all_changes(before.repairs, (_, _, saved) => {
    repair = saved else return true
    if repair.status is not :accepted { return true }
    set = after.sets.get(repair.set_id) else return false
    set.status is :accepted and guarantee.covers(set, repair.done_on)
  })
}

// Each new posting is for a set or a repair that this very change accepts or takes back.
pub fn moves_are_decided(before: State, after: State, accounts: Members) -> Bool {
  after.ledger.all_changes(before.ledger, (id, _, saved) => {
    posting = saved else return false
    set_id = posting.set_id
    if posting.turn_of_set() != before.set_turn(set_id) { return false }
    match posting.purpose() {
      :records(:set_accepted) =>
        is_newly_accepted(accounts, before.sets.get(set_id), after.sets.get(set_id))
      :records(:repair_accepted) => {
        turn = posting.turn_of_repair(id)
        turn == before.repair_turn(turn.0)
          and is_newly_accepted(accounts, before.repairs.get(turn.0), after.repairs.get(turn.0))
      }
      :records(:repair_taken_back) => {
        turn = posting.turn_of_repair(id)
        turn == before.repair_turn(turn.0)
          and is_taken_back(before.repairs.get(turn.0), after.repairs.get(turn.0))
      }
      :cancels(_) => is_taken_back(before.sets.get(set_id), after.sets.get(set_id))
    }
  })
}

// Each accepted repair has a posting, and each posting has its entry's kind, set and day. A
// cancellation has all of that from its original, so the rules that follow skip it.
pub fn work_is_booked(before: State, after: State) -> Bool {
  repairs_are_posted = after.repairs.all_changes(before.repairs, (id, _, repair) => {
    repair?.status != :accepted
      or after.ledger.get(acceptance_id(after.repair_turn(id)))?.kind == :repair
  })

  repairs_are_posted and after.ledger.all_changes(before.ledger, (id, _, saved) => {
    posting = saved else return false
    match posting.purpose() {
      :records(:set_accepted) => id == acceptance_id(posting.turn_of_set())
        and after.set_in(posting.turn_of_set())?.done_on == posting.done_on
      :records(:repair_accepted) =>
        id == acceptance_id(posting.turn_of_repair(id)) and matches_its_repair(after, id, posting)
      :records(:repair_taken_back) => matches_its_repair(after, id, posting)
      :cancels(_) => is_a_cancellation(after, id, posting)
    }
  })
}

fn matches_its_repair(db: State, id: Str, posting: Posting) -> Bool {
  repair = db.repair_in(posting.turn_of_repair(id)) else return false
  posting.set_id == repair.set_id and posting.done_on == repair.done_on
}

// Its id is made from its original's, so nothing is cancelled twice. Its reason is the set's.
pub fn is_a_cancellation(db: State, id: Str, posting: Posting) -> Bool {
  original_id = posting.cancels else return false
  original = db.ledger.get(original_id) else return false
  id == cancellation_id(original_id)
    and posting == Posting {
      ..original,
      counts_on: posting.counts_on,
      is_reversed: not original.is_reversed,
      cancels: original_id,
      reason: posting.reason,
    }
}

// Whatever taking back adds has the reason that its entry is returned with, and nothing else has
// one. Older postings may lack theirs, so this can't be an invariant.
pub fn reasons_are_recorded(before: State, after: State) -> Bool {
  after.ledger.all_changes(before.ledger, (id, _, saved) => {
    posting = saved else return false
    match posting.purpose() {
      :records(:set_accepted | :repair_accepted) => posting.reason is none
      :records(:repair_taken_back) =>
        has_reason_of(posting, after.repairs.get(posting.turn_of_repair(id).0))
      :cancels(_) => has_reason_of(posting, after.sets.get(posting.set_id))
    }
  })
}

fn has_reason_of<T: Entry>(posting: Posting, saved: T?) -> Bool {
  entry = saved else return false
  :returned(reason) = entry.status() else return false
  stored = posting.reason else return false
  stored.read(read_as(entry.artist_id())) == reason
}

// An accepted set's own posting comes to its commission, and each of its others comes to nothing.
pub fn shares_add_up(before: State, after: State) -> Bool {
  sets_are_posted = after.sets.all_changes(before.sets, (id, _, set) => {
    set?.status != :accepted or after.ledger.get(acceptance_id(after.set_turn(id)))?.kind == :set
  })

  sets_are_posted and after.ledger.all_changes(before.ledger, (_, _, saved) => {
    posting = saved else return false
    match posting.purpose() {
      :records(:set_accepted) => {
        set = after.set_in(posting.turn_of_set()) else return false
        fee = set.fee.read(read_as(set.fee.owner)) else return false
        not posting.is_reversed and total_of(posting) == fee.commission()
      }
      :records(:repair_accepted | :repair_taken_back) => total_of(posting) == 0
      :cancels(_) => true
    }
  })
}

fn total_of(posting: Posting) -> Int {
  posting.lines.sum(line => line.read(read_as(line.owner))?.yen else 0)
}

// This works out who should have what from the start, and not a repair at a time as settling does.
// It mustn't use set_history.stet or shares.stet, or one slip there would fool both.
pub fn shares_follow_fingers(before: State, after: State) -> Bool {
  // Taking back a set may change many of its rows, so each set is noted and then checked once.
  var set_ids = Set<Text>()
  _ = after.sets.all_changes(before.sets, (id, was, _) => {
    if was?.status == :accepted { set_ids.add(id) }
    true
  })

  _ = after.repairs.all_changes(before.repairs, (_, was, now) => {
    if was is some(repair) and repair.status is :accepted { set_ids.add(repair.set_id) }
    if now is some(repair) and repair.status is :accepted { set_ids.add(repair.set_id) }
    true
  })

  _ = after.ledger.all_changes(before.ledger, (_, _, saved) => {
    if saved is some(posting) { set_ids.add(posting.set_id) }
    true
  })

  set_ids.into_list().all(id => is_settled(after, id))
}

fn is_settled(db: State, set_id: Str) -> Bool {
  repairs = db.repairs.all_with_key(it => it.set, set_id).to_list()
  var owed = Map<Text, Int>()
  if db.sets.get(set_id) is some(set) and set.status is :accepted {
    fee = set.fee.read(read_as(set.fee.owner)) else return false
    var holders = List.filled(Finger.all.size, set.artist_id)
    for (_, repair) in repairs.sorted_by(((id, it)) => (it.done_on, id)) {
      if repair.status is not :accepted { continue }
      for finger in repair.fingers { holders[Int(finger)] = repair.artist_id }
    }

    for position, holder in holders {
      owed.get_or_insert(holder, 0) += (fee.commission() + 9 - position) / 10
    }
  } else if repairs.any(((_, repair)) => repair.status is :accepted) {
    return false
  }

  postings = db.ledger.all_with_key(it => it.set, set_id).values()
  for posting in postings {
    for line in posting.lines {
      yen = line.read(read_as(line.owner))?.yen else 0
      owed.get_or_insert(line.owner, 0) += if posting.is_reversed { yen } else { -yen }
    }
  }

  owed.all((_, yen) => yen == 0)
}

// A statement sorts its lines into sets, gains and losses by their causes.
pub fn lines_say_what_happened(before: State, after: State) -> Bool {
  after.ledger.all_changes(before.ledger, (id, _, saved) => {
    posting = saved else return false
    match posting.purpose() {
      :records(:set_accepted) =>
        posting.lines.all(line => line.read(read_as(line.owner))?.cause == :own_set)
      :records(:repair_accepted | :repair_taken_back) => after.repair_in(posting.turn_of_repair(id))
          is some(repair)
        and posting.lines.all(line => is_gain_or_loss(line, repair.artist_id))
      :cancels(_) => true
    }
  })
}

// Only the repairer gains, and everyone else loses to them.
pub fn is_gain_or_loss(stored: Private<Line>, repairer_id: Text) -> Bool {
  line = stored.read(read_as(stored.owner)) else return false
  match line.cause {
    :own_set => false
    :gained_from(_) => line.yen >= 0 and stored.owner == repairer_id
    :lost_to(other_id) => line.yen <= 0 and other_id == repairer_id
  }
}

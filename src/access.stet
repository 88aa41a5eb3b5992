// Who may see and do what. Queries and mutations get their rows from these functions, and don't
// test the user themselves.
import calls
import time
import server/backend { Staff, User }
import server/members { Members }
import server/private_rows { Private }
import ./ledger { Line }
import ./roles
import ./state { State }
import ./work { Fee, NailSet, Percent, Repair, Status }

// Returns what's in a private row, or none if it's hidden from this user.
pub fn visible<T>(user: User, stored: Private<T>) -> read T? {
  from stored
  claim (result is not none) == (stored.owner == user.id or user.role >= roles.Role.owner.rank)

  stored.read(private_rows.read_as(if roles.is_owner(user.role) { stored.owner } else { user.id }))
}

// Anyone may know who worked on each finger, so this much of a line isn't private.
pub fn finger_count(stored: Private<Line>) -> Int {
  claim stored.read(private_rows.read_as(stored.owner)) is some(line)
    and result == line.fingers.size

  line = stored.read(private_rows.read_as(stored.owner)) else panic("its owner can read it")
  line.fingers.size
}

// Why work was returned or taken back is between its artist and the owners.
pub fn owners_reason(user: User, artist_id: Str, status: Status) -> Text? {
  :returned(reason) = status else return none
  if artist_id == user.id or roles.is_owner(user.role) { reason } else { none }
}

pub fn may_change(user: User, artist_id: Str, status: Status) -> Bool {
  artist_id == user.id and status is not :accepted
}

fn check_may_change(user: User, artist_id: Str, status: Status) {
  // The page offers just what the server allows.
  claim succeeds == may_change(user, artist_id, status)

  if artist_id != user.id {
    fail calls.forbidden("Only its own artist can change that entry.")
  }

  if status is :accepted {
    fail calls.invalid("That has been accepted, so it can't be changed.")
  }
}

// The mutation that does so takes `Staff`.
pub fn may_take_back(user: User) -> Bool { roles.is_owner(user.role) }

// A leaver can't sign in to deal with what has been returned to them, so an owner may.
pub fn is_left_behind(accounts: Members, artist_id: Str, status: Status) -> Bool {
  status is :returned(_) and accounts.get(artist_id)?.disabled == true
}

fn leaver_ids(accounts: Members) -> List<Text> {
  accounts.list().items.filter(member => member.disabled).map(member => member.id)
}

fn check_may_withdraw(accounts: Members, user: User, artist_id: Str, status: Status) {
  if roles.is_owner(user.role) and is_left_behind(accounts, artist_id, status) { return }
  check_may_change(user, artist_id, status)
}

pub fn count_to_review(db: State, user: User) -> Int {
  if not roles.is_owner(user.role) { return 0 }
  db.sets.all_by(it => it.waiting).count() + db.repairs.all_by(it => it.waiting).count()
}

// Someone whose pay the user is asking about: themselves, or anyone for an owner. The mutations
// that adjust pay or set a rate also take `Staff`.
pub fn payee(db: State, user: User, id: Str) -> Text {
  claim if succeeds { result == user.id or user.role >= roles.Role.owner.rank }

  if id != user.id and not roles.is_owner(user.role) {
    fail calls.forbidden("You can only see your own earnings.")
  }

  if not db.names.has(id) { fail calls.not_found("There's no such artist.") }
  id
}

// Returns none if they're on the usual rate, or if their own is hidden from this user.
pub fn own_rate(db: State, user: User, artist_id: Str) -> Percent? {
  stored = try db.rates.get(artist_id)
  visible(user, stored)
}

pub fn rate(db: State, user: User) -> Percent { own_rate(db, user, user.id) else db.terms.rate }

// ## Sets

// Anyone at the salon may look up any set.
pub fn set(db: State, _user: User, id: Str) -> NailSet {
  db.sets.get(id) else fail calls.not_found("That ticket isn't here. It may have been withdrawn.")
}

pub fn all_sets(db: State, _user: User) -> List<(Text, NailSet)> { db.sets.all().to_list() }

pub fn set_to_change(db: State, user: User, id: Str) -> NailSet {
  saved = set(db, user, id)
  check_may_change(user, saved.artist_id, saved.status)
  saved
}

pub fn set_to_withdraw(db: State, accounts: Members, user: User, id: Str) -> NailSet {
  saved = set(db, user, id)
  check_may_withdraw(accounts, user, saved.artist_id, saved.status)
  saved
}

pub fn fee(user: User, saved: NailSet) -> Fee {
  visible(user, saved.fee) else fail calls.forbidden("That's another artist's set.")
}

// The oldest work comes first.
pub fn waiting_sets(db: State, _owner: Staff) -> List<(Text, NailSet)> {
  db.sets.all_by(it => it.waiting).to_list()
}

pub fn sets_left_behind(db: State, accounts: Members, _owner: Staff) -> List<(Text, NailSet)> {
  leaver_ids(accounts)
    .flat_map(id => db.sets.all_with_key(it => it.returned_to, id).to_list())
    .sorted_by(((id, set)) => (set.done_on, id))
}

pub fn own_sets_on(db: State, user: User, day: time.Date) -> List<(Text, NailSet)> {
  db.sets.all_with_key(it => it.artist_day, (user.id, day)).to_list()
}

// ## Repairs

// A repair has no amounts in it, so anyone at the salon may see one.
pub fn repair(db: State, _user: User, id: Str) -> Repair {
  db.repairs.get(id)
    else fail calls.not_found("That repair isn't here. It may have been withdrawn.")
}

pub fn repair_to_change(db: State, user: User, id: Str) -> Repair {
  saved = repair(db, user, id)
  check_may_change(user, saved.artist_id, saved.status)
  saved
}

pub fn repair_to_withdraw(db: State, accounts: Members, user: User, id: Str) -> Repair {
  saved = repair(db, user, id)
  check_may_withdraw(accounts, user, saved.artist_id, saved.status)
  saved
}

// The oldest work comes first.
pub fn waiting_repairs(db: State, _owner: Staff) -> List<(Text, Repair)> {
  db.repairs.all_by(it => it.waiting).to_list()
}

pub fn repairs_left_behind(db: State, accounts: Members, _owner: Staff) -> List<(Text, Repair)> {
  leaver_ids(accounts)
    .flat_map(id => db.repairs.all_with_key(it => it.returned_to, id).to_list())
    .sorted_by(((id, repair)) => (repair.done_on, id))
}

pub fn own_repairs_on(db: State, user: User, day: time.Date) -> List<(Text, Repair)> {
  db.repairs.all_with_key(it => it.artist_day, (user.id, day)).to_list()
}

pub fn own_days_with_returns(db: State, user: User) -> List<time.Date> {
  days = db.sets.all_with_key(it => it.returned_to, user.id).map(row => row.value().done_on)
    + db.repairs.all_with_key(it => it.returned_to, user.id).map(row => row.value().done_on)
  Set.of(days).into_list().sorted()
}

// Proves that nothing an artist can read depends on a colleague's own rate or adjustments. Nothing
// calls this code. It has a function for each query that reads the store and isn't only for owners.
import time
import extra/data_table { Query }
import server/backend { Now, User }
import server/private_rows { Private }
import ./account
import ./days
import ./earnings
import ./ledger { Adjustment }
import ./roles { Role }
import ./search
import ./state { State }
import ./tickets
import ./work { Percent }

pub type Secret = own_rate(Text, Percent?) | adjustment(Text, time.Date, Text, Adjustment)

type Outcome<T, E> = replied(T) | refused(E)

fn outcome<T, E>(ask: fn() -> T fails E) -> Outcome<T, E> {
  :replied(ask() catch refusal { return :refused(refusal) })
}

// Saves the secret, unless the user is entitled to know it.
fn hide(edit db: State, user: User, secret: Secret) {
  if user.role >= Role.owner.rank { return }
  match secret {
    :own_rate(id, _) | :adjustment(id, _, _, _) if id == user.id => {}
    :own_rate(id, some(rate)) => db.rates.put(id, Private(id, rate))
    :own_rate(id, none) => db.rates.remove(id)
    :adjustment(id, day, key, row) => db.adjustments.put((id, day, key), Private(id, row))
  }
}

pub fn account_keeps_secret(edit db: State, user: User, secret: Secret) -> ProofOnly<Bool>
    fails nothing {
  claim result

  before = outcome(() => account.me(user, db))
  hide(edit db, user, secret)
  after = outcome(() => account.me(user, db))
  proof_only(identical(before, after))
}

pub fn sheet_keeps_secret(
  edit db: State,
  user: User,
  secret: Secret,
  now: Now,
  day: time.Date?,
) -> ProofOnly<Bool> fails nothing {
  claim result

  before = outcome(() => days.sheet(user, db, now, day))
  hide(edit db, user, secret)
  after = outcome(() => days.sheet(user, db, now, day))
  proof_only(identical(before, after))
}

pub fn statement_keeps_secret(
  edit db: State,
  user: User,
  secret: Secret,
  now: Now,
  id: Text?,
  month: time.YearMonth?,
) -> ProofOnly<Bool> fails nothing {
  claim result

  before = outcome(() => earnings.statement(user, db, now, id, month))
  spec own_rows = earnings.made_for(db, user.id)
  hide(edit db, user, secret)
  prove identical(earnings.made_for(db, user.id), own_rows)
  after = outcome(() => earnings.statement(user, db, now, id, month))
  proof_only(identical(before, after))
}

pub fn ticket_keeps_secret(
  edit db: State,
  user: User,
  secret: Secret,
  now: Now,
  id: Text,
) -> ProofOnly<Bool> fails nothing {
  claim result

  before = outcome(() => tickets.one(user, db, now, id))
  hide(edit db, user, secret)
  after = outcome(() => tickets.one(user, db, now, id))
  proof_only(identical(before, after))
}

pub fn search_keeps_secret(
  edit db: State,
  user: User,
  secret: Secret,
  now: Now,
  query: Query,
) -> ProofOnly<Bool> fails nothing {
  claim result

  before = outcome(() => search.tickets(user, db, now, query))
  hide(edit db, user, secret)
  after = outcome(() => search.tickets(user, db, now, query))
  proof_only(identical(before, after))
}

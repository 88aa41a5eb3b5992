// What one artist gained and lost in a month.
import fields
import time
import server/backend { Now, User }
import ./access
import ./ledger { Adjustment, Line, Posting }
import ./state { State }
import ./tokyo

pub type Source = set | gained | lost | adjusted

// An adjustment has no set, ticket or customer.
pub data StatementLine {
  id: Text,
  day: time.Date,
  source: Source,
  set_id: Text? = none,
  ticket: Text = "",
  customer: Text = "",
  description: Text,
  yen: Int,
}

pub StatementLine is fields.Fields

// `lost` is negative.
pub data Totals { set_count: Int, sets: Int, gained: Int, lost: Int, adjusted: Int, total: Int }

pub Totals is fields.Fields

// What isn't in the totals, since the owner has yet to decide on it.
pub data Waiting { sets: Int, commission: Int, repairs_by_them: Int, repairs_to_their_work: Int }

pub data Statement {
  artist: Text,
  month: time.YearMonth,
  has_ended: Bool,
  is_closed: Bool,
  lines: List<StatementLine>,
  totals: Totals,
  waiting: Waiting,
}

// It's the user's own, for this month, unless they choose another.
export query statement(
  user: User,
  db: State,
  now: Now,
  artist_id: Text?,
  chosen: time.YearMonth?,
) -> Statement {
  id = access.artist_to_report_on(db, user, artist_id else user.id)
  this_month = tokyo.date(now).year_month()
  month = chosen else this_month
  lines = lines_of(db, user, id, month)
  Statement {
    artist: db.name_of(id),
    month,
    has_ended: month < this_month,
    is_closed: db.is_closed(month),
    totals: add_up(lines),
    lines,
    waiting: waiting_for(db, user, id, month),
  }
}

pub fn add_up(lines: [StatementLine]) -> Totals {
  // The parts that are shown come to the total.
  claim result.total == result.sets + result.gained + result.lost + result.adjusted

  Totals {
    set_count: lines.count(line => line.source is :set),
    sets: lines.sum(line => if line.source is :set { line.yen } else { 0 }),
    gained: lines.sum(line => if line.source is :gained { line.yen } else { 0 }),
    lost: lines.sum(line => if line.source is :lost { line.yen } else { 0 }),
    adjusted: lines.sum(line => if line.source is :adjusted { line.yen } else { 0 }),
    total: lines.sum(line => line.yen),
  }
}

pub fn lines_of(
  db: State,
  user: User,
  artist_id: Str,
  month: time.YearMonth,
) -> List<StatementLine> {
  var lines = List<StatementLine>()
  for row in db.ledger.all_with_key(it => it.month, month.first_day()) {
    posting = row.value()
    for position, stored in posting.lines {
      if stored.owner != artist_id { continue }
      line = access.visible(user, stored) else continue
      lines.push(describe(db, "{row.key()}-{position}", posting, line))
    }
  }

  lines + adjustments_of(db, user, artist_id, month)
}

fn adjustments_of(
  db: State,
  user: User,
  artist_id: Str,
  month: time.YearMonth,
) -> List<StatementLine> {
  db.adjustments.all().under(artist_id).to_list().filter_map((((_, day, id), stored)) => {
    if day.year_month() != month { return none }
    Adjustment { yen, reason } = try access.visible(user, stored)
    some(StatementLine { id, day, source: :adjusted, description: "Adjustment: {reason}", yen })
  })
}

fn describe(db: State, id: Str, posting: Posting, line: Line) -> StatementLine {
  set = db.sets.get(posting.set_id) else panic("an accepted set is never removed")
  fingers = line.fingers.size.with_noun("finger", "fingers")
  (source, description) = match line.cause {
    :own_set => (Source.set, Text("Full set"))
    :gained_from(other) => (Source.gained, "Redid {fingers} for {db.name_of(other)}")
    :lost_to(other) => (Source.lost, "{fingers} redone by {db.name_of(other)}")
  }

  is_carried_over = posting.counts_on != posting.done_on
  StatementLine {
    id,
    day: posting.counts_on,
    source,
    set_id: posting.set_id,
    ticket: set.ticket,
    customer: set.customer,
    description: if is_carried_over {
      "{description} (done on {tokyo.in_words(posting.done_on)})"
    } else {
      description
    },
    yen: line.yen,
  }
}

fn waiting_for(db: State, user: User, artist_id: Str, month: time.YearMonth) -> Waiting {
  sets = db.sets_waiting_for(month).filter(set => set.artist_id == artist_id)
  repairs = db.repairs_waiting_for(month)
  Waiting {
    sets: sets.size,
    commission: sets.sum(set => access.fee(user, set).commission()),
    repairs_by_them: repairs.count(((_, repair)) => repair.artist_id == artist_id),
    repairs_to_their_work: repairs.count(((id, repair)) => {
      db.losses_from(id, repair).any(loss => loss.artist_id == artist_id)
    }),
  }
}

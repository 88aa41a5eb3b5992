// What one artist gained and lost in a month.
import fields
import time
import server/backend { Now, User }
import server/private_rows { Private, read_as }
import ./access
import ./ledger { Adjustment, Cause, Line, Posting, Purpose, paid_to }
import ./months
import ./roles
import ./set_history
import ./state { State }
import ./tokyo

pub type Source = set | gained | lost | adjusted

// An adjustment has no set, ticket or customer.
pub data StatementLine {
  id: Text,
  day: time.Date,
  source: Source,
  set_id: Text? = none,
  ticket: Text = "",
  customer: Text = "",
  description: Text,
  yen: Int,
  is_taken_back: Bool = false,
  reason: Text? = none,  // why it was taken back, if the user may know that
}

pub StatementLine is fields.Fields

// `lost` is usually negative. What's taken back comes off its own column, so any may change sign.
pub data Totals { set_count: Int, sets: Int, gained: Int, lost: Int, adjusted: Int, total: Int }

pub Totals is fields.Fields

// What isn't in the totals, since the owner has yet to decide on it.
pub data Waiting { sets: Int, commission: Int, repairs_by_them: Int, repairs_to_their_work: Int }

pub data Statement {
  artist: Text,
  month: time.YearMonth,
  has_ended: Bool,
  is_closed: Bool,
  lines: List<StatementLine>,
  totals: Totals,
  waiting: Waiting,
}

// It's the user's own, for this month, unless they choose another.
export query statement(
  user: User,
  db: State,
  now: Now,
  artist_id: Text?,
  chosen: time.YearMonth?,
) -> Statement {
  claim if succeeds {
    result.totals.total == pay(db, user, artist_id else user.id, result.month)
  }

  claim if succeeds { result.lines.sum(line => line.yen) == result.totals.total }

  id = access.payee(db, user, artist_id else user.id)
  this_month = tokyo.date(now).year_month()
  month = chosen else this_month
  lines = lines_of(db, user, id, month)
  Statement {
    artist: db.name_of(id),
    month,
    has_ended: month < this_month,
    is_closed: months.is_closed(db, month),
    totals: add_up(lines),
    lines,
    waiting: waiting_for(db, user, id, month),
  }
}

pub fn add_up(lines: [StatementLine]) -> Totals {
  // The parts that are shown come to the total.
  claim result.total == result.sets + result.gained + result.lost + result.adjusted
  claim result.total == lines.sum(line => line.yen)

  Totals {
    set_count: lines
      .filter(line => line.source is :set)
      .sum(it => if it.is_taken_back { -1 } else { 1 }),
    sets: lines.sum(line => if line.source is :set { line.yen } else { 0 }),
    gained: lines.sum(line => if line.source is :gained { line.yen } else { 0 }),
    lost: lines.sum(line => if line.source is :lost { line.yen } else { 0 }),
    adjusted: lines.sum(line => if line.source is :adjusted { line.yen } else { 0 }),
    total: lines.sum(line => line.yen),
  }
}

pub fn lines_of(
  db: State,
  user: User,
  artist_id: Str,
  month: time.YearMonth,
) -> List<StatementLine> {
  posted_lines(db, user, artist_id, month)
    + adjustment_lines(adjustments_of(db, artist_id), user, month)
}

fn posted_lines(
  db: State,
  user: User,
  artist_id: Str,
  month: time.YearMonth,
) -> List<StatementLine> {
  spec may_see = artist_id == user.id or roles.is_owner(user.role)
  claim if may_see { result.sum(line => line.yen) == posted(db, artist_id, month) }

  var lines = List<StatementLine>()
  postings = postings_in(db, month)
  for done, (id, posting) in postings {
    invariant if may_see {
      lines.sum(it => it.yen) == postings[..done].sum(row => row.1.pays(artist_id))
    }

    spec earlier = lines.sum(it => it.yen)
    for position, stored in posting.lines {
      invariant if may_see {
        so_far = paid_to(artist_id, posting.lines[..position])
        lines.sum(it => it.yen)
          == if posting.is_reversed { earlier - so_far } else { earlier + so_far }
      }

      if stored.owner != artist_id { continue }
      line = access.visible(user, stored) else continue
      lines.push(describe(db, user, "{id}-{position}", posting, line))
    }
  }

  lines
}

fn postings_in(db: State, month: time.YearMonth) -> List<(Text, Posting)> {
  claim identical(result, counted_in(db, month))

  rows = db.ledger.all_with_key(it => it.month, month.first_day()).to_list()
  proof same_members_sorted(rows, counted_in(db, month), (a, b) => a.0 < b.0)
  rows
}

pub type AdjustmentRow = ((Text, time.Date, Text), Private<Adjustment>)

fn adjustments_of(db: State, artist_id: Str) -> List<AdjustmentRow> {
  claim identical(result, made_for(db, artist_id))

  rows = db.adjustments.all().under(artist_id).to_list()
  proof same_members_sorted(rows, made_for(db, artist_id), (a, b) => a.0 < b.0)
  rows
}

fn adjustment_lines(
  rows: [AdjustmentRow],
  user: User,
  month: time.YearMonth,
) -> List<StatementLine> {
  claim result.sum(line => line.yen) == adjusted(rows, user, month)

  rows.filter_map((((_, day, id), stored)) => {
    if day.year_month() != month { return none }
    Adjustment { yen, reason } = try access.visible(user, stored)
    some(StatementLine { id, day, source: :adjusted, description: "Adjustment: {reason}", yen })
  })
}

fn describe(db: State, user: User, id: Str, posting: Posting, line: Line) -> StatementLine {
  // The saved reason is given as it is, to just its entry's artist and the owners.
  claim if posting.reason is some(saved) and (saved.owner == user.id or roles.is_owner(user.role)) {
    result.reason is some(words)
      and saved.read(read_as(saved.owner)) is some(typed)
      and words == typed
  } else {
    result.reason is none
  }

  set = db.set_in(posting.turn_of_set()) else panic("a set is kept as it was accepted")
  purpose = posting.purpose()
  description = "{prefix_for(purpose)}{work_in_words(db, purpose, line)}"
  is_carried_over = posting.counts_on != posting.done_on
  StatementLine {
    id,
    day: posting.counts_on,
    source: source_of(line.cause),
    set_id: posting.set_id,
    ticket: set.ticket,
    customer: set.customer,
    description: if is_carried_over {
      "{description} (done on {tokyo.in_words(posting.done_on)})"
    } else {
      description
    },
    yen: posting.signed(line.yen),
    is_taken_back: purpose is not :records(:set_accepted | :repair_accepted),
    reason: if posting.reason is some(stored) {
      access.visible(user, stored).map(it => Text(it))
    } else {
      none
    },
  }
}

table source_of(cause: Cause) -> Source {
  :own_set        => :set
  :gained_from(_) => :gained
  :lost_to(_)     => :lost
}

table prefix_for(purpose: Purpose) -> Str {
  :records(:set_accepted | :repair_accepted)      => ""
  :records(:repair_taken_back)                    => "Taken back: "
  :cancels(:set_accepted)                         => "Taken back: "
  :cancels(:repair_accepted | :repair_taken_back) => "Taken back with the set: "
}

// A cancellation repeats the words of the line that it cancels.
fn work_in_words(db: State, purpose: Purpose, line: Line) -> Text {
  fingers = line.fingers.size.with_noun("finger", "fingers")
  are_returned = purpose is :records(:repair_taken_back) | :cancels(:repair_taken_back)
  match line.cause {
    :own_set => "Full set"
    :gained_from(other) if are_returned => "{fingers} returned to {db.name_of(other)}"
    :gained_from(other) => "Redid {fingers} for {db.name_of(other)}"
    :lost_to(other) if are_returned => "{fingers} returned by {db.name_of(other)}"
    :lost_to(other) => "{fingers} redone by {db.name_of(other)}"
  }
}

fn waiting_for(db: State, user: User, artist_id: Str, month: time.YearMonth) -> Waiting {
  sets = months.sets_waiting_for(db, month).filter(set => set.artist_id == artist_id)
  repairs = months.repairs_waiting_for(db, month)
  Waiting {
    sets: sets.size,
    commission: sets.sum(set => access.fee(user, set).commission()),
    repairs_by_them: repairs.count(((_, repair)) => repair.artist_id == artist_id),
    repairs_to_their_work: repairs.count(((id, repair)) => {
      set_history.losses_from(db, id, repair).any(loss => loss.artist_id == artist_id)
    }),
  }
}

// ## What a month's pay is, for claims. These read every saved row, and use no index.

pub spec fn pay(db: State, user: User, artist_id: Str, month: time.YearMonth) -> Int {
  opaque

  posted(db, artist_id, month) + adjusted(made_for(db, artist_id), user, month)
}

spec fn posted(db: State, artist_id: Str, month: time.YearMonth) -> Int {
  opaque

  counted_in(db, month).sum(row => row.1.pays(artist_id))
}

spec fn counted_in(db: State, month: time.YearMonth) -> [(Text, Posting)] {
  db.ledger.entries().filter(row => row.1.counts_on.year_month() == month)
}

// An invariant says that an artist's adjustments are visible to them.
spec fn adjusted(rows: [AdjustmentRow], user: User, month: time.YearMonth) -> Int {
  opaque

  rows.sum(row => if row.0.1.year_month() == month {
    access.visible(user, row.1)?.yen else 0
  } else {
    0
  })
}

pub spec fn made_for(db: State, artist_id: Str) -> [AdjustmentRow] {
  opaque

  db.adjustments.entries().filter(row => row.0.0 == artist_id)
}

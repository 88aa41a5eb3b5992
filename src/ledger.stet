// The ledger gains postings each time that a set or a repair is accepted or taken back. Earnings
// are sums of the postings' lines, and of any adjustments.
import time
import server/private_rows { Private, read_as }
import server/store
import ../share/fingers { Finger }
import ./work { Reason }

// After a repair, the artist whose id is here has the opposite line.
pub type Cause = own_set | gained_from(Text) | lost_to(Text)

// What one artist gained or lost.
pub data Line { cause: Cause, yen: Int, fingers: List<Finger> }

pub type WorkKind = set | repair

// One of the times that an entry is accepted: its id, and how often it had been taken back before.
pub type Turn = (Text, Int)

// What an owner did that moved money. Taking back a set isn't among these, since that only cancels
// the postings of the others.
pub type Decision = set_accepted | repair_accepted | repair_taken_back

// What a posting is for.
pub type Purpose = records(Decision) | cancels(Decision)

// This is the form that's saved, so ask its methods what it's for and whose turn it's in. Each line
// is private to its artist.
pub data Posting {
  kind: WorkKind,
  set_id: Text,
  done_on: time.Date,
  counts_on: time.Date,
  lines: List<Private<Line>>,
  set_turn: Int = 0,
  repair_turn: Turn? = none,
  is_reversed: Bool = false,  // Each line then comes off the column that it would have gone into.
  cancels: Text? = none,  // Taking back a set adds a reversed copy of each of its turn's postings.

  // Why the entry was taken back. It's private to that entry's artist, who may not be a line's.
  // Postings from before reasons were kept have none.
  reason: Private<Reason>? = none,
}

pub fn Posting.purpose(self) -> Purpose { purpose_of(@kind, @is_reversed, @cancels is not none) }

// Taking back a repair is reversed already, so the copy that cancels it is the right way round.
table purpose_of(kind: WorkKind, is_reversed: Bool, is_copy: Bool) -> Purpose {
  :set    | _     | false => :records(:set_accepted)
  :repair | false | false => :records(:repair_accepted)
  :repair | true  | false => :records(:repair_taken_back)
  :set    | _     | true  => :cancels(:set_accepted)
  :repair | true  | true  => :cancels(:repair_accepted)
  :repair | false | true  => :cancels(:repair_taken_back)
}

pub fn Posting.turn_of_set(self) -> Turn { (@set_id, @set_turn) }

// For a repair's posting that's saved under `id`.
pub fn Posting.turn_of_repair(self, id: Str) -> Turn {
  @repair_turn else (Text(@cancels else id), 0)
}

// The first posting that accepts a repair has the repair's id, so it's saved without a turn.
pub fn turn_unless_first(turn: Turn) -> Turn? {
  if turn.1 > 0 { turn } else { none }
}

// What one of its lines adds to an artist's pay.
pub fn Posting.signed(self, yen: Int) -> Int {
  if @is_reversed { -yen } else { yen }
}

pub spec fn Posting.pays(self, artist_id: Str) -> Int {
  if @is_reversed { -paid_to(artist_id, @lines) } else { paid_to(artist_id, @lines) }
}

// What these lines come to for one artist.
pub spec fn paid_to(artist_id: Str, lines: [Private<Line>]) -> Int {
  lines.sum(line => line.read(read_as(artist_id))?.yen else 0)
}

// ## Postings' ids, which are saved, so their spelling can't change

pub fn acceptance_id(turn: Turn) -> Text {
  if turn.1 == 0 { turn.0 } else { "{turn.0}/{turn.1.zero_pad(6)}" }
}

pub fn take_back_id(repair_turn: Turn) -> Text { "{acceptance_id(repair_turn)}-back" }
pub fn cancellation_id(original_id: Str) -> Text { "{original_id}-cancelled" }

expect [acceptance_id(("a", 0)), acceptance_id(("a", 12))] == ["a", "a/000012"]
expect cancellation_id(take_back_id(("a", 1))) == "a/000001-back-cancelled"

// ## Tables

pub type Ledger = store.Table<Text, Posting, store.InMemory, PostingIndexes>

pub data PostingIndexes {
  set: store.Index<Text>,
  month: store.Index<time.Date>,
  paid_on: store.Index<Int>,
}

pub PostingIndexes is store.Indexes<Text, Posting> {
  fn add_keys(edit self, _id: Text, posting: Posting) {
    @set.add(posting.set_id)
    @month.add(posting.counts_on.with_day(1))

    // A repair that moves no money has no lines, and so puts nobody on the payroll. The key is a
    // number, since a proof can't follow a range of dates.
    if not posting.lines.is_empty() { @paid_on.add(posting.counts_on.day_number()) }
  }
}

pub type AdjustmentAmount = Int
  where -1_000_000 <= it <= 1_000_000 and it != 0, "Enter an amount of up to ¥1,000,000 either way."

// An amount that an owner adds to someone's pay or takes from it. It's no part of any set.
pub data Adjustment { yen: AdjustmentAmount, reason: Reason }

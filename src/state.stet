// What the server saves, and the rules that it follows. Rows are held in memory, and each change is
// synced to a log on disk before the reply is sent.
import time
import server/members
import server/private_rows { Private }
import server/saved_state
import server/store
import ./dues
import ./ledger { Adjustment, Posting, PostingIndexes, Turn }
import ./roles { Role }
import ./rules
import ./ticket_numbers
import ./tokyo
import ./work { GuaranteeDays, NailSet, Percent, Repair, RepairIndexes, SetIndexes }

// A form shows the message that follows each `where`.
pub type UserName = Text
  where not it.is_blank() and it.char_count() <= 100, "Enter a name of up to 100 characters."

pub data Terms { rate: Percent = 40, guarantee_days: GuaranteeDays = 7 }

pub type State {
  // By user id. Show these to others, and not email addresses.
  pub names: store.Table<Text, UserName> = store.Table(),
  pub terms: Terms = Terms {},
  pub rates: store.Table<Text, Private<Percent>> = store.Table(),      // for those with their own
  pub open_from: time.Date = time.Date { year: 0, month: 1, day: 1 },  // Earlier days are closed.
  pub sets: store.Table<Text, NailSet, store.InMemory, SetIndexes> = store.Table(),
  pub repairs: store.Table<Text, Repair, store.InMemory, RepairIndexes> = store.Table(),
  pub ledger: store.Table<Text, Posting, store.InMemory, PostingIndexes> = store.Table(),

  // By artist, the day that it counts on, and id.
  pub adjustments: store.Table<(Text, time.Date, Text), Private<Adjustment>> = store.Table(),

  // Entries as they were when they were taken back. They may since have been corrected or
  // withdrawn.
  pub former_sets: store.Table<Turn, NailSet> = store.Table(),
  pub former_repairs: store.Table<Turn, Repair> = store.Table(),
}

pub State is store.Tables

pub fn State.name_of(self, user_id: Str) -> Text { @names.get(user_id) else "" }

// The turn that it's accepted in now, or will be next.
pub fn State.set_turn(self, id: Str) -> Turn { (Text(id), @former_sets.count_under(id)) }
pub fn State.repair_turn(self, id: Str) -> Turn { (Text(id), @former_repairs.count_under(id)) }

pub fn State.set_in(self, turn: Turn) -> NailSet? {
  if turn.1 < @set_turn(turn.0).1 { @former_sets.get(turn) } else { @sets.get(turn.0) }
}

pub fn State.repair_in(self, turn: Turn) -> Repair? {
  if turn.1 < @repair_turn(turn.0).1 { @former_repairs.get(turn) } else { @repairs.get(turn.0) }
}

// Each returns none if the entry has never been taken back.
pub fn State.former_set(self, id: Str) -> NailSet? {
  @former_sets.get((Text(id), @set_turn(id).1 - 1))
}

pub fn State.former_repair(self, id: Str) -> Repair? {
  @former_repairs.get((Text(id), @repair_turn(id).1 - 1))
}

// There's at most one, unless they were saved by a release that told these numbers apart.
pub fn State.sets_on_ticket(self, number: Str) -> List<(Text, NailSet)> {
  @sets.all_with_key(it => it.ticket, ticket_numbers.key(number)).to_list()
}

// These are in the order of their ids, which is the order that they were first handed in.
pub fn State.repairs_of(self, set_id: Str) -> List<(Text, Repair)> {
  claim every (id, repair) in result {
    identical(@repairs.row(id), some(repair)) and repair.set_id == set_id
  }

  claim every id: Text {
    if @repairs.row(id)?.set_id == set_id {
      any found in result { found.0 == id }
    }
  }

  claim every j in 0..result.size {
    every i in 0..j { result[i].0 < result[j].0 }
  }

  @repairs.all_with_key(it => it.set, set_id).to_list()
}

// This has its own index, since any artist can add any number of repairs that aren't accepted.
pub fn State.accepted_repairs_of(self, set_id: Str) -> List<(Text, Repair)> {
  claim dues.are_accepted_repairs(result, @repairs, set_id)

  @repairs.all_with_key(it => it.accepted_on_set, set_id).to_list()
}

pub const database = saved_state.Database<State>.new()

// Users sign in with an email address that they've shown is theirs. Their session is in a cookie.
pub const store_options: saved_state.Options = saved_state.Options {
  members: members.Options {
    token_transport: :cookie,
    names: :confirmed_emails,
    top_role: Role.owner.rank,  // so that an owner who leaves can be removed by another
  },
}

pub State is saved_state.Stored {
  keeps_members = true
  keeps_jobs = true
  staff_role = Role.owner.rank  // The lowest rank for an export that takes `Staff`.

  // This runs after every change, and if a rule is broken, nothing is saved. Each `proved require`
  // shows that no mutation can break its rule.
  fn rules(before: State, after: State, edit tx: saved_state.Tx) {
    // A new table won't compile until it's listed here. Give it a rule in src/rules.
    State {
      names,
      terms,
      rates,
      open_from,
      sets: _,
      repairs: _,
      ledger: _,
      adjustments: _,
      former_sets: _,
      former_repairs: _,
    } = after

    is_owner = roles.is_owner(tx.role)
    today = tokyo.date(tx.now)

    // ## People and terms

    only_own_name = names.all_changes(before.names, (id, _, _) => id == tx.user_id)
    tx.guard_rule("only an owner can set someone else's name", only_own_name or is_owner)

    tx.guard_rule("everyone has a name of their own", rules.names_tell_people_apart(before, after))

    tx.guard_rule("whoever has pay stays on the payroll", rules.paid_people_are_kept(before, after))

    same_terms = terms == before.terms and rates.all_changes(before.rates, (_, _, _) => false)
    owners_terms = tx.keeps_rule("only an owner can set the terms", same_terms or is_owner)
    proved require owners_terms

    // ## Months

    stays_closed = tx.keeps_rule(
      "only an owner closes a month, and its figures then never change",
      (is_owner or open_from == before.open_from) and rules.closed_months_are_kept(before, after),
    )
    proved require stays_closed

    has_ended = tx.keeps_rule(
      "a month is closed whole, once it has ended",
      rules.only_past_months_are_closed(before, after, today),
    )
    proved require has_ended

    was_seen = tx.keeps_rule(
      "no month that has pay is closed along with a later one",
      rules.no_pay_is_closed_unseen(before, after),
    )
    proved require was_seen

    // ## Decisions

    own_work = tx.keeps_rule(
      "only its artist can hand in, correct or withdraw work, unless it's returned and they've left",
      rules.only_own_work_is_written(before, after, tx.user_id, is_owner, tx.members),
    )
    proved require own_work

    owner_decides = tx.keeps_rule(
      "only an owner can accept, return or take back work, or move money",
      is_owner or rules.nothing_is_decided(before, after),
    )
    proved require owner_decides

    is_final = tx.keeps_rule(
      "accepted work can only be taken back, and its earnings never change",
      rules.accepted_work_is_kept(before, after),
    )
    proved require is_final

    as_handed_in = tx.keeps_rule(
      "accepting, returning or taking back an entry changes nothing that was handed in",
      rules.decisions_only_change_status(before, after),
    )
    proved require as_handed_in

    // ## Entries

    tx.guard_rule(
      "no ticket is paid twice",
      rules.tickets_are_used_once(before, after),
      message: "Another set has the same ticket number, so one of them has to be corrected first.",
    )

    same_ticket = tx.keeps_rule(
      "a repair stays on the ticket that it was entered on",
      rules.repairs_keep_their_tickets(before, after),
    )
    proved require same_ticket

    same_guarantee = tx.keeps_rule(
      "a set keeps the guarantee that the salon gave when it was first handed in",
      rules.guarantees_are_kept(before, after),
    )
    proved require same_guarantee

    right_rate = tx.keeps_rule(
      "a set is handed in at its artist's rate, or else the one that it was accepted at",
      rules.sets_take_their_rates(before, after),
    )
    proved require right_rate

    in_time = tx.keeps_rule(
      "a repair is only accepted within an accepted set's guarantee",
      rules.repairs_are_covered(before, after),
    )
    proved require in_time

    has_come =
      tx.keeps_rule("no work is dated in the future", rules.work_is_done_by(before, after, today))
    proved require has_come

    is_recent = tx.keeps_rule(
      "no set is given a day more than 90 days ago",
      rules.sets_are_dated_lately(before, after, today),
    )
    proved require is_recent

    // ## The ledger

    only_decided = tx.keeps_rule(
      "money only moves as work is accepted or taken back",
      rules.moves_are_decided(before, after, tx.members),
    )
    proved require only_decided

    has_reason = tx.keeps_rule(
      "what taking back adds keeps its reason, for the entry's artist",
      rules.reasons_are_recorded(before, after),
    )
    proved require has_reason

    right_day = tx.keeps_rule(
      "money counts on the day of its work, or else on the first open day",
      rules.money_counts_when_done(before, after),
    )
    proved require right_day

    // Each share stays with whoever last worked on its finger. `invariants` also checks that.
    if not tx.skips_proof {
      proof dues.kept_by_other_changes(before, after)
      proved require if dues.are_paid(before) { dues.are_paid(after) }
    }
  }

  // A release also tests these on all the rows that it starts with.
  fn invariants(before: State, after: State, edit checks: saved_state.Checks) {
    is_theirs = checks.keeps_rule(
      "a price, a rate or an adjustment is private to its own artist",
      rules.secrets_are_their_artists(before, after),
    )
    proved require is_theirs

    has_set = checks.keeps_rule("a repair's set exists", rules.repairs_have_sets(before, after))
    proved require has_set

    adds_up = checks.keeps_rule(
      "a set's shares add up to its commission",
      rules.shares_add_up(before, after),
    )
    proved require adds_up

    checks.guard_rule(
      "each share is with whoever last worked on its finger",
      rules.shares_follow_fingers(before, after),
    )

    is_booked = checks.keeps_rule(
      "accepted work is booked against its own set and day",
      rules.work_is_booked(before, after),
    )
    proved require is_booked

    says_why = checks.keeps_rule(
      "a repair's gains are its own artist's, and its losses are to them",
      rules.lines_say_what_happened(before, after),
    )
    proved require says_why
  }
}

// What the server saves, and the rules that it follows. Rows are held in memory, and each change is
// synced to a log on disk before the reply is sent.
import time
import server/members
import server/private_rows { Private }
import server/saved_state
import server/store
import ./ledger { Line, LineIndexes }
import ./roles { Role }
import ./rules
import ./ticket_numbers
import ./work { GuaranteeDays, NailSet, Percent }

// A form shows the message that follows each `where`.
pub type UserName = Text
  where not it.is_blank() and it.char_count() <= 100, "Enter a name of up to 100 characters."

pub data Terms { rate: Percent = 40, guarantee_days: GuaranteeDays = 7 }

pub data SetIndexes {
  ticket: store.Index<Text>,
  artist_day: store.Index<(Text, time.Date)>,
  waiting: store.Index<time.Date>,
}

pub SetIndexes is store.Indexes<Text, NailSet> {
  fn add_keys(edit self, _id: Text, set: NailSet) {
    @ticket.add_unique(ticket_numbers.key(set.ticket))
    @artist_day.add((set.artist_id, set.done_on))
    if set.status is :waiting { @waiting.add(set.done_on) }
  }
}

pub type State {
  // By user id. Show these to others, and not email addresses.
  pub names: store.Table<Text, UserName> = store.Table(),
  pub terms: Terms = Terms {},
  pub sets: store.Table<Text, NailSet, store.InMemory, SetIndexes> = store.Table(),
  pub ledger: store.Table<Text, Private<Line>, store.InMemory, LineIndexes> = store.Table(),
}

pub State is store.Tables

pub fn State.name_of(self, user_id: Str) -> Text { @names.get(user_id) else "" }

pub const database = saved_state.Database<State>.new()

// Users sign in with an email address that they've shown is theirs. Their session is in a cookie.
pub const store_options: saved_state.Options = saved_state.Options {
  members: members.Options {
    token_transport: :cookie,
    names: :confirmed_emails,
    top_role: Role.owner.rank,  // so that an owner who leaves can be removed by another
  },
}

pub State is saved_state.Stored {
  keeps_members = true
  keeps_jobs = true
  staff_role = Role.owner.rank  // The lowest rank for an export that takes `Staff`.

  // This runs after every change, and if a rule is broken, nothing is saved. Each `proved require`
  // shows that no mutation can break its rule.
  fn rules(before: State, after: State, edit tx: saved_state.Tx) {
    // A new table won't compile until it's listed here. Give it a rule in rules.stet.
    State { names, terms: _, sets: _, ledger: _ } = after
    is_owner = roles.is_owner(tx.role)

    only_own_name = names.all_changes(before.names, (id, _, _) => id == tx.user_id)
    tx.guard_rule("only an owner can set someone else's name", only_own_name or is_owner)

    own_work = tx.keeps_rule(
      "only its artist can hand in, correct or withdraw work",
      rules.only_own_work_is_written(before, after, tx.user_id),
    )
    proved require own_work

    owner_decides = tx.keeps_rule(
      "only an owner can accept or return work, or move money",
      is_owner or rules.nothing_is_decided(before, after),
    )
    proved require owner_decides

    is_final = tx.keeps_rule(
      "accepted work and its earnings never change",
      rules.accepted_work_is_kept(before, after),
    )
    proved require is_final
  }

  // A release also tests these on all the rows that it starts with.
  fn invariants(before: State, after: State, edit checks: saved_state.Checks) {
    adds_up = checks.keeps_rule(
      "a set's shares add up to its commission",
      rules.shares_add_up(before, after),
    )
    proved require adds_up
  }
}

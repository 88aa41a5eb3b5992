// What the server saves, and the rules that it follows. Rows are held in memory, and each change is
// synced to a log on disk before the reply is sent.
import time
import server/members
import server/saved_state
import server/store
import ./roles { Role }
import ./ticket_numbers
import ./work { GuaranteeDays, NailSet, Percent }

// A form shows the message that follows each `where`.
pub type UserName = Text
  where not it.is_blank() and it.char_count() <= 100, "Enter a name of up to 100 characters."

pub data Terms { rate: Percent = 40, guarantee_days: GuaranteeDays = 7 }

pub data SetIndexes { ticket: store.Index<Text>, artist_day: store.Index<(Text, time.Date)> }

pub SetIndexes is store.Indexes<Text, NailSet> {
  fn add_keys(edit self, _id: Text, set: NailSet) {
    @ticket.add_unique(ticket_numbers.key(set.ticket))
    @artist_day.add((set.artist_id, set.done_on))
  }
}

pub type State {
  // By user id. Show these to others, and not email addresses.
  pub names: store.Table<Text, UserName> = store.Table(),
  pub terms: Terms = Terms {},
  pub sets: store.Table<Text, NailSet, store.InMemory, SetIndexes> = store.Table(),
}

pub State is store.Tables

pub const database = saved_state.Database<State>.new()

// Users sign in with an email address that they've shown is theirs. Their session is in a cookie.
pub const store_options: saved_state.Options = saved_state.Options {
  members: members.Options {
    token_transport: :cookie,
    names: :confirmed_emails,
    top_role: Role.owner.rank,  // so that an owner who leaves can be removed by another
  },
}

pub State is saved_state.Stored {
  keeps_members = true
  keeps_jobs = true
  staff_role = Role.owner.rank  // The lowest rank for an export that takes `Staff`.

  // This runs after every change, whichever mutation, job or sign-up made it. If a rule is broken,
  // nothing is saved. To add a rule, copy one of these, and test it in state.tests.
  fn rules(before: State, after: State, edit tx: saved_state.Tx) {
    // A new table won't compile until it's listed here. Give it a rule, or write `name: _`.
    State { names, terms: _, sets } = after

    only_own_name = names.all_changes(before.names, (member_id, _, _) => member_id == tx.user_id)
    tx.guard_rule(
      "only an owner can set someone else's name",
      only_own_name or roles.is_owner(tx.role),
    )

    own_sets = sets.all_new_values(before.sets, set => set.artist_id, id => id == tx.user_id)
    tx.guard_rule("work is handed in under its artist's own name", own_sets)
  }
}

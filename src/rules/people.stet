// Rules about people's names, and what's private to them.
part of rules

// The owner reviews and pays people by name.
pub fn names_tell_people_apart(before: State, after: State) -> Bool {
  after.names.all_changes(before.names, (_, _, saved) => {
    name = saved else return true
    if spelling.changes_direction(name) { return false }
    key = spelling.name_key(name)
    not key.is_empty() and after.names.all().values().count(it => spelling.name_key(it) == key) == 1
  })
}

// The payroll has a row for each name, so removing one would change months that have been closed.
pub fn paid_people_are_kept(before: State, after: State) -> Bool {
  after.names.all_changes(before.names, (id, _, name) => name is not none or not has_pay(after, id))
}

fn has_pay(db: State, id: Str) -> Bool {
  db.adjustments.count_under(id) > 0
    or db.ledger.all().values().any(posting => posting.lines.any(line => line.owner == id))
}

// ## Invariants

// A private row can be read by whoever it's marked for, so that has to be the right person.
pub fn secrets_are_their_artists(before: State, after: State) -> Bool {
  after.sets.all_new_values(before.sets, set => set.fee.owner == set.artist_id, is_own => is_own)
    and after.rates.all_changes(before.rates, (id, _, rate) => rate is none or rate?.owner == id)
    and after.adjustments.all_changes(before.adjustments, (key, _, row) => row?.owner == key.0)
}

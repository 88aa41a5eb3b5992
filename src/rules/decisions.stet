// Rules about who may change an entry, and what accepting, returning or taking it back may change.
part of rules

pub fn only_own_work_is_written(
  before: State,
  after: State,
  user_id: Str,
  is_owner: Bool,
  accounts: Members,
) -> Bool {
  after.sets.all_changes(before.sets, (_, was, now) => {
    may_write(user_id, is_owner, accounts, was, now)
  })
    and after.repairs.all_changes(before.repairs, (_, was, now) => {
      may_write(user_id, is_owner, accounts, was, now)
    })
}

// All that anyone else may change is the status of work that's waiting. An owner may also take back
// what's accepted, and accept or withdraw what has been returned to a leaver.
fn may_write<T: Entry + Equal + Copy>(
  user_id: Str,
  is_owner: Bool,
  accounts: Members,
  was: T?,
  now: T?,
) -> Bool {
  (now is some(decided) and was == decided.with_status(:waiting))
    or (is_none_or_by(user_id, was) and is_none_or_by(user_id, now))
    or (is_owner and now is some(undone) and was == undone.with_status(:accepted))
    or (is_owner
      and was is some(entry)
      and is_returned_to_a_leaver(accounts, entry)
      and (now is none or now == entry.with_status(:accepted)))
}

fn is_none_or_by<T: Entry>(user_id: Str, entry: T?) -> Bool {
  entry is none or entry?.artist_id() == user_id
}

pub fn nothing_is_decided(before: State, after: State) -> Bool {
  after.sets.all_new_values(before.sets, set => set.status, status => status is :waiting)
    and after.repairs.all_new_values(before.repairs, it => it.status, status => status is :waiting)
    and after.ledger.all_changes(before.ledger, (_, _, _) => false)
    and after.adjustments.all_changes(before.adjustments, (_, _, _) => false)
    and after.former_sets.all_changes(before.former_sets, (_, _, _) => false)
    and after.former_repairs.all_changes(before.former_repairs, (_, _, _) => false)
}

pub fn accepted_work_is_kept(before: State, after: State) -> Bool {
  sets_are_kept = accepted_entries_are_kept(
    before.sets,
    after.sets,
    before.former_sets,
    after.former_sets,
    id => is_taken_back(before.sets.get(id), after.sets.get(id)),
  )

  repairs_are_kept = accepted_entries_are_kept(
    before.repairs,
    after.repairs,
    before.former_repairs,
    after.former_repairs,
    id => is_taken_back(before.repairs.get(id), after.repairs.get(id))
      or reopens_repair(before, after, id),
  )

  sets_are_kept
    and repairs_are_kept
    and after.ledger.all_old_rows(before.ledger, _ => false)
    and after.adjustments.all_old_rows(before.adjustments, _ => false)
}

// An accepted entry that changes joins the former ones, which it may only do as it's undone. It
// stays there for good, since its lines have their ticket and customer from there.
fn accepted_entries_are_kept<T: Entry + Equal + Copy + Owned, I: store.Indexes<Text, T>>(
  before: store.Table<Text, T, store.InMemory, I>,
  after: store.Table<Text, T, store.InMemory, I>,
  former_before: store.Table<Turn, T>,
  former_after: store.Table<Turn, T>,
  is_undone: fn(Str) -> Bool,
) -> Bool {
  are_recorded = after.all_changes(before, (id, was, _) => {
    was?.status() != :accepted or former_after.get((id, former_before.count_under(id))) == was
  })

  are_recorded and former_after.all_changes(former_before, ((id, earlier_turns), was, kept) => {
    was is none
      and earlier_turns == former_before.count_under(id)
      and kept == before.get(id)
      and is_undone(id)
  })
}

// An accepted repair waits again when its set is taken back.
fn reopens_repair(before: State, after: State, id: Str) -> Bool {
  repair = before.repairs.get(id) else return false
  repair.status is :accepted
    and after.repairs.get(id)?.status == :waiting
    and is_taken_back(before.sets.get(repair.set_id), after.sets.get(repair.set_id))
}

pub fn decisions_only_change_status(before: State, after: State) -> Bool {
  after.sets.all_changes(before.sets, (_, was, now) => is_handed_in_or_unedited(was, now))
    and after.repairs.all_changes(before.repairs, (_, was, now) => {
      is_handed_in_or_unedited(was, now)
    })
}

// An entry that changes has just been handed in if it's then waiting, unless it had been accepted.
fn is_handed_in_or_unedited<T: Entry + Equal + Copy>(was: T?, now: T?) -> Bool {
  entry = now else return true
  (entry.status() is :waiting and was?.status() != :accepted)
    or (was is some(earlier) and entry == earlier.with_status(entry.status()))
}

// Rules about what's in an entry: its ticket, its terms and its day.
part of rules

// A set that shares its number can only be returned, withdrawn or given another.
pub fn tickets_are_used_once(before: State, after: State) -> Bool {
  after.sets.all_changes(before.sets, (_, _, saved) => {
    set = saved else return true
    set.status is :returned(_) or after.sets_on_ticket(set.ticket).size == 1
  })
}

// A repair can't be given another set, nor its set another ticket.
pub fn repairs_keep_their_tickets(before: State, after: State) -> Bool {
  same_sets = after.repairs.all_changes(before.repairs, (_, was, now) => {
    was is none or now is none or was?.set_id == now?.set_id
  })

  same_sets and after.sets.all_changes(before.sets, (id, was, now) => {
    (some(earlier), some(set)) = (was, now) else return true
    ticket_numbers.key(set.ticket) == ticket_numbers.key(earlier.ticket)
      or after.repairs.count_by(it => it.set, id) == 0
  })
}

pub fn guarantees_are_kept(before: State, after: State) -> Bool {
  after.sets.all_changes(before.sets, (_, was, saved) => {
    set = saved else return true
    set.guarantee_days == (was?.guarantee_days else before.terms.guarantee_days)
  })
}

// A set that changes and is then waiting has just been handed in. `decisions_only_change_status`
// keeps that rate from then on.
pub fn sets_take_their_rates(before: State, after: State) -> Bool {
  after.sets.all_changes(before.sets, (id, _, saved) => {
    set = saved else return true
    if set.status is not :waiting { return true }
    former = before.former_set(id) else return has_its_artists_rate(before, set)
    rate_of(set) == rate_of(former)
  })
}

fn rate_of(set: NailSet) -> Int? {
  set.fee.read(read_as(set.fee.owner)).map(fee => Int(fee.rate))
}

fn has_its_artists_rate(db: State, set: NailSet) -> Bool {
  fee = set.fee.read(read_as(set.artist_id)) else return false
  stored = db.rates.get(set.artist_id) else return fee.rate == db.terms.rate

  // `secrets_are_their_artists` sees to it that this can be read.
  own_rate = stored.read(read_as(set.artist_id)) else return true
  fee.rate == own_rate
}

pub fn repairs_are_covered(before: State, after: State) -> Bool {
  after.repairs.all_changes(before.repairs, (_, _, saved) => {
    repair = saved else return true
    if repair.status is not :accepted { return true }
    set = after.sets.get(repair.set_id) else return false
    set.status is :accepted and guarantee.covers(set, repair.done_on)
  })
}

pub fn work_is_done_by(before: State, after: State, today: time.Date) -> Bool {
  after.sets.all_new_values(before.sets, set => set.done_on, day => day <= today)
    and after.repairs.all_new_values(before.repairs, repair => repair.done_on, day => day <= today)
}

// A set that keeps its day may be any age.
pub fn sets_are_dated_lately(before: State, after: State, today: time.Date) -> Bool {
  after.sets.all_new_values(
    before.sets,
    set => set.done_on,
    day => time.days_between(day, today) <= 90,
  )
}

// ## Invariants

pub fn repairs_have_sets(before: State, after: State) -> Bool {
  after.repairs.all_new_values(before.repairs, repair => repair.set_id, id => after.sets.has(id))
    and after.sets.all_changes(before.sets, (id, _, set) => {
      set is not none or after.repairs.count_by(it => it.set, id) == 0
    })
}

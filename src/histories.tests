// Random histories of a whole salon, played on the server and on a plain model. Both have to take
// or refuse each step, and then give the same figures.
import calls { Edit, Seen }
import json
import random { Rng }
import time { Date, YearMonth }
import server/scenarios { Call, Reply, TestClient, kill, move_clock, start }
import ../share/fingers { Finger }
import ./account
import ./adjustments
import ./days
import ./entries { RepairDetails, RepairEntry, SetDetails, SetEntry }
import ./figures { Twins }
import ./helpers { id_of, invited, on, one_of, set_details, signed_in }
import ./main { play }
import ./payroll
import ./people
import ./plain_salon { Entry, Pay, PlainRepair, PlainSet, Salon, later, names, owner }
import ./repairs
import ./review
import ./sets
import ./take_backs { PayChange, TakeBack }
import ./terms { OwnRate, UsualTerms }
import ./tickets
import ./work { Reason, TicketNumber }

with scenarios

table Step         | weight: F64 | may_be_refused: Bool {
  hand_in_set      | 2.5         | true
  hand_in_repair   | 10.0        | true
  correct          | 4.0         | true
  withdraw         | 2.5         | true
  accept           | 12.0        | true
  send_back        | 4.0         | true
  hand_in_again    | 3.0         | true
  take_back_set    | 1.5         | true
  take_back_repair | 2.5         | true
  accept_leavers   | 2.0         | true
  withdraw_leavers | 2.0         | true
  change_terms     | 1.0         | false
  set_own_rate     | 1.0         | false
  adjust           | 2.0         | true
  close            | 1.5         | true
  wait             | 1.5         | false
  restart          | 1.0         | false
}

test "the whole salon matches a plain model" (seed: u32) {
  set_time_limit(5m)
  play(() => { _ = play_history(seed, 40) })
}

test "a long history matches the model, with each kind of step both taken and refused" {
  set_time_limit(10m)
  play(() => {
    (model, outcomes) = play_history(seed: 1, length: 400)
    expect Step.all.filter(step => not outcomes.has((step, true))) == []
    expect Step.all.filter(step => outcomes.has((step, false)) != step.may_be_refused) == []

    // A share has passed on from one repairer to the next, and one has been lost in a later month.
    losses = model.pay
      .filter(it => it.source is :lost and not it.is_taken_back)
      .filter_map(it => some((it, model.entries[try it.entry])))
    expect losses.any(((loss, repair)) => loss.artist != model.original(repair).artist)
    expect losses.any(((loss, repair)) => loss.day != repair.day)

    // A repair has given up a share, that has been cancelled with a set, and a set has been taken
    // back twice.
    undone = model.pay.filter(it => it.is_taken_back)
    expect undone.any(it => it.source is :lost and it.yen > 0 and not it.is_spent)
    expect undone.any(it => it.source is :lost and it.yen < 0)
    sets = undone.filter(it => it.source is :set).map(it => it.entry)
    expect sets.any(set => sets.count(it => it == set) > 1)
  })
}

// Returns the model as it ends up, and which kinds of step were taken or refused.
fn play_history(seed: u32, length: Int) -> (Salon, Set<(Step, Bool)>) {
  for name in names[..owner] { _ = invited(name) }

  // It's then 01:00 in Tokyo, and still the day before in UTC.
  move_clock(24h * 30 + 7h)
  var rng = random.new(seed), outcomes = Set<(Step, Bool)>()
  var twins = Twins {
    model: Salon { today: on("2027-04-01") },
    users: sign_in_all(),
    user_ids: names.map(name => id_of(signed_in("owner"), name.lower_ascii())),
  }

  for _ in 0..length {
    step = Step.all[rng.weighted(Step.all.map(it => it.weight)) else panic("there are steps")]
    earlier = copy twins.model.entries
    (reply, is_allowed) = take_step(edit twins, edit rng, step) else continue
    expect if is_allowed { reply.status() == 200 } else { reply.status() is 400 | 403 }
    outcomes.add((step, is_allowed))
    twins.compare()
    for entry in twins.model.entries.filter(it => not earlier.has(it)) {
      twins.compare_around(entry)
    }
  }

  for entry in twins.model.entries { twins.compare_around(entry) }

  (twins.model, outcomes)
}

fn sign_in_all() -> List<TestClient> { names.map(name => signed_in(name.lower_ascii())) }

// The server's reply, and whether the model took the step.
type Outcome = (Reply, Bool)

// Returns none if there's no entry for the step to be about.
fn take_step(edit twins: Twins, edit rng: Rng, step: Step) -> Outcome? {
  (office, anyone) = (copy twins.users[owner], rng.below(names.size))
  number = twins.model.entries.size
  match step {
    :hand_in_set => hand_in(edit twins, some_set(twins.model, edit rng, number, anyone))
    :hand_in_repair => {
      all = twins.model.live().filter(it => it.work is :set(_))
      accepted = all.filter(it => it.stage is :accepted)
      set = try recent(
        edit rng,
        if accepted.is_empty() or rng.chance(0.3) { all } else { accepted },
      )
      hand_in(edit twins, some_repair(twins.model, edit rng, number, anyone, set))
    }
    :correct | :withdraw | :accept | :send_back => {
      is_decision = step is :accept | :send_back
      ready = if is_decision {
        twins.model.waiting()
      } else {
        twins.model.live().filter(it => it.stage is not :accepted)
      }

      entry = try recent(edit rng, if rng.chance(0.25) { twins.model.live() } else { ready })
      artist = if rng.chance(0.15) { anyone } else { entry.artist }
      if is_decision { return decide(edit twins, entry, step is :accept) }
      if step is :withdraw { return withdraw(edit twins, artist, entry) }
      correct(edit twins, entry, match entry.work {
        :set(_) => some_set(twins.model, edit rng, entry.number, artist)
        :repair(_) =>
          some_repair(twins.model, edit rng, entry.number, artist, twins.model.original(entry))
      })
    }
    :hand_in_again => {
      entry = try recent(edit rng, twins.model.live().filter(it => it.stage is :returned))
      correct(edit twins, entry, Entry { ..entry, stage: :waiting })
    }
    :take_back_set | :take_back_repair => {
      of_kind = twins.model.live().filter(it => (it.work is :set(_)) == (step is :take_back_set))
      accepted = of_kind.filter(it => it.stage is :accepted)
      take_back(edit twins, try recent(edit rng, if rng.chance(0.3) { of_kind } else { accepted }))
    }
    :accept_leavers | :withdraw_leavers => {
      returned = twins.model.live().filter(it => it.stage is :returned)
      entry = try recent(edit rng, if rng.chance(0.25) { twins.model.live() } else { returned })
      leaver = if entry.artist == owner or rng.chance(0.15) {
        rng.below(owner)
      } else {
        entry.artist
      }

      act_while_disabled(edit twins, leaver, entry, step is :accept_leavers)
    }
    :change_terms => {
      chosen = UsualTerms {
        rate: some_rate(edit rng),
        guarantee_days: one_of(edit rng, [0, 3, 7, 40, 365]),
      }

      (twins.model.usual_rate, twins.model.guarantee_days) = (chosen.rate, chosen.guarantee_days)
      change = Edit.of(office.send(Server.terms.current()), chosen)
      (office.post_call(Server.terms.change(change)), true)
    }
    :set_own_rate => {
      was = OwnRate { rate: twins.model.own_rates[anyone] }
      twins.model.own_rates[anyone] = if was.rate is none or rng.chance(0.5) {
        some_rate(edit rng)
      } else {
        none
      }

      change = Edit.of(was, OwnRate { rate: twins.model.own_rates[anyone] })
      (office.post_call(Server.terms.set_own_rate(twins.user_ids[anyone], change)), true)
    }
    :adjust => {
      (month, yen) =
        (some_month(twins.model, edit rng), one_of(edit rng, [-1_000_000, -70, 1, 500]))
      reply = office.post_call(Server.adjustments.add(twins.user_ids[anyone], month, yen, "Agreed"))
      (reply, twins.model.adjust(anyone, month, yen))
    }
    :close => {
      chosen = some_month(twins.model, edit rng)
      month = if rng.chance(0.6) { twins.model.to_close_before(chosen) else chosen } else { chosen }
      seen = Seen.of(office.send(Server.payroll.for_month(month)))
      (office.post_call(Server.payroll.close(seen)), twins.model.close(month))
    }
    :wait | :restart => {
      if step is :wait {
        pass_days(edit twins, one_of(edit rng, [1, 2, 5, 27]))
      } else {
        kill()
        start([])
      }

      (twins.users[anyone].post_call(Server.account.me()), true)
    }
  }
}

fn pass_days(edit twins: Twins, days: Int) {
  move_clock(24h * days)
  twins.model.today = later(twins.model.today, days)
  twins.users = sign_in_all()
}

// ## Steps that are about an entry

fn hand_in(edit twins: Twins, entry: Entry) -> Outcome {
  user = copy twins.users[entry.artist]
  reply = match entry.work {
    :set(set) => user.post_call(Server.sets.hand_in(typed_set(set, entry.day)))
    :repair(repair) => user.post_call(
      Server.repairs.hand_in(twins.entry_ids[repair.set], typed_repair(repair, entry.day))
    )
  }

  if reply.status() == 200 { twins.entry_ids.push(json.decode<Text>(reply.body)) }
  (reply, twins.model.hand_in(entry))
}

fn correct(edit twins: Twins, was: Entry, entry: Entry) -> Outcome {
  (user, id) = (copy twins.users[entry.artist], copy twins.entry_ids[entry.number])
  reply = match entry.work {
    :set(set) => {
      change = Edit.of(shown_set(twins, was).details, typed_set(set, entry.day))
      user.post_call(Server.sets.correct(id, change))
    }
    :repair(repair) => {
      change = Edit.of(shown_repair(twins, user, was).details, typed_repair(repair, entry.day))
      user.post_call(Server.repairs.correct(id, change))
    }
  }

  (reply, twins.model.hand_in(entry))
}

fn withdraw(edit twins: Twins, artist: Int, entry: Entry) -> Outcome {
  (withdrawal(twins, artist, entry).send(), twins.model.withdraw(artist, entry.number))
}

fn withdrawal(twins: Twins, artist: Int, entry: Entry) -> Call {
  user = twins.users[artist]
  user.new_call(match entry.work {
    :set(_) => Server.sets.withdraw(Seen.of(shown_set(twins, entry)))
    :repair(_) => Server.repairs.withdraw(Seen.of(shown_repair(twins, user, entry)))
  })
}

fn decide(edit twins: Twins, entry: Entry, accepts: Bool) -> Outcome {
  is_allowed = if accepts {
    twins.model.accept(entry.number)
  } else {
    twins.model.send_back(entry.number)
  }

  (decision(twins, entry, accepts).send(), is_allowed)
}

fn decision(twins: Twins, entry: Entry, accepts: Bool) -> Call {
  office = twins.users[owner]
  office.new_call(
    if entry.work is :set(_) {
      seen = Seen.of(shown_set(twins, entry))
      if accepts { Server.review.accept_set(seen) } else { Server.review.return_set(seen, "No.") }
    } else {
      seen = Seen.of(shown_repair(twins, office, entry))
      if accepts {
        Server.review.accept_repair(seen)
      } else {
        Server.review.return_repair(seen, "No.")
      }
    }
  )
}

// What the owner is shown has to be just what then happens.
fn take_back(edit twins: Twins, entry: Entry) -> Outcome {
  (office, id) = (copy twins.users[owner], copy twins.entry_ids[entry.number])
  shown = office.send(Server.take_backs.preview(id))
  (pay_count, waiting_count) = (twins.model.pay.size, twins.model.waiting().size)
  reason = Reason.of("Mistake {pay_count}") else panic("it's short")
  is_allowed = twins.model.take_back(entry.number, reason)
  expect shown?.changes
    == if is_allowed { some(changes_in(twins.model.pay[pay_count..])) } else { none }
  expect (shown?.repairs_to_wait else 0) == twins.model.waiting().size - waiting_count

  seen = Seen.of(shown else TakeBack { turn: (id, 0), changes: [] })
  (office.post_call(Server.take_backs.confirm(seen, reason)), is_allowed)
}

fn changes_in(pay: [Pay]) -> List<PayChange> {
  var changes = List<PayChange>()
  for month in Set.of(pay.map(it => it.day).sorted().map(day => day.year_month())) {
    for artist in names.sorted() {
      lines = pay.filter(it => names[it.artist] == artist and it.day.year_month() == month)
      changes.push(PayChange { artist, month, yen: lines.sum(it => it.yen) })
    }
  }

  changes.filter(change => change.yen != 0)
}

// The account is enabled again afterward, so that its artist's screens can still be compared.
fn act_while_disabled(edit twins: Twins, leaver: Int, entry: Entry, accepts: Bool) -> Outcome {
  office = copy twins.users[owner]
  call = if accepts { decision(twins, entry, accepts) } else { withdrawal(twins, owner, entry) }
  office.send(Server.people.set_disabled(twins.user_ids[leaver], true))
  twins.model.disabled = leaver
  twins.compare_queue()

  is_allowed = if accepts {
    twins.model.accept(entry.number)
  } else {
    twins.model.withdraw(owner, entry.number)
  }

  reply = call.send()

  office.send(Server.people.set_disabled(twins.user_ids[leaver], false))
  twins.model.disabled = none
  twins.users[leaver] = signed_in(names[leaver])
  (reply, is_allowed)
}

fn shown_set(twins: Twins, entry: Entry) -> SetEntry {
  sheet = twins.users[entry.artist].send(Server.days.sheet(entry.day))
  sheet.sets.first_where(it => it.id == twins.entry_ids[entry.number]) else panic("it isn't listed")
}

fn shown_repair(twins: Twins, user: TestClient, entry: Entry) -> RepairEntry {
  ticket = user.send(Server.tickets.one(twins.entry_ids[twins.model.original(entry).number]))
  ticket.repairs.first_where(it => it.id == twins.entry_ids[entry.number])
    else panic("it isn't listed")
}

fn typed_set(set: PlainSet, done_on: Date) -> SetDetails {
  ticket = TicketNumber.of("{set.ticket}") else panic("the numbers are short")
  set_details(ticket, "{done_on}", set.price)
}

fn typed_repair(repair: PlainRepair, done_on: Date) -> RepairDetails {
  RepairDetails { fingers: repair.fingers.map(it => Finger.all[it]), done_on, note: "" }
}

// ## Choices. These lean toward steps that succeed, and toward the edges of each rule.

fn some_set(model: Salon, edit rng: Rng, number: Int, artist: Int) -> Entry {
  price = if rng.chance(0.2) {
    one_of(edit rng, [1, 13, 1_000_000])
  } else {
    rng.between(3_000, 20_000)
  }

  day = if model.entries.get(number) is some(was) and rng.chance(0.3) {
    was.day
  } else {
    later(model.today, one_of(edit rng, [-91, -90, -35, -model.today.day, -8, -7, -2, -1, 0, 0, 1]))
  }

  ticket = if model.entries.get(number) is some(was) and rng.chance(0.5) {
    model.set_of(was).ticket
  } else {
    rng.between(1, 6 + number)
  }

  Entry { number, artist, day, work: :set(PlainSet { ticket, price }) }
}

fn some_repair(model: Salon, edit rng: Rng, number: Int, artist: Int, set: Entry) -> Entry {
  last_day = model.guaranteed_through(set)
  edges = [later(set.day, -1), last_day, later(last_day, 1), later(model.today, 1)]
  in_time = set.day.through(last_day).filter(it => it <= model.today)
  day = if rng.chance(0.2) { one_of(edit rng, edges) } else { one_of(edit rng, in_time) }
  count = rng.below(12)
  fingers = List.filled_by(count, _ => rng.below(10))
  Entry { number, artist, day, work: :repair(PlainRepair { set: set.number, fingers }) }
}

fn some_rate(edit rng: Rng) -> Int { one_of(edit rng, [0, 33, 45, 52, 67, 100]) }

fn some_month(model: Salon, edit rng: Rng) -> YearMonth {
  model.today.year_month().plus_months(one_of(edit rng, [-2, -1, -1, -1, 0, 0, 1]))
    else panic("it's near 2027")
}

fn recent(edit rng: Rng, entries: [Entry]) -> Entry? {
  rng.choice(entries[max(0, entries.size - 5)..])
}

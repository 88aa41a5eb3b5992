// Reads back the server's figures, and compares them with the plain model's.
import time { YearMonth }
import server/scenarios { TestClient }
import ./account
import ./days
import ./earnings { Statement, StatementLine, Totals, Waiting }
import ./entries { RepairEntry, SetEntry }
import ./payroll
import ./plain_salon { Entry, Pay, Salon, Source, commission, later, names, owner }
import ./review { Obstacle, Queue }
import ./tickets

// The model, and the server's people and ids in the same order as the model has them.
pub data Twins {
  model: Salon,
  users: List<TestClient>,
  user_ids: List<Text>,
  entry_ids: List<Text> = [],
}

pub fn Twins.compare(self) {
  days = @model.pay.map(it => it.day) + @model.entries.map(it => it.day) + [@model.today]
  for month in Set.of(days.map(day => day.year_month())) {
    for artist in 0..names.size { @compare_statement(artist, month) }
    @compare_payroll(month)
  }

  @compare_queue()
}

// ## Pay

fn Twins.compare_statement(self, artist: Int, month: YearMonth) {
  shown = @users[artist].send(Server.earnings.statement(none, month))
  owners = @users[owner].send(Server.earnings.statement(@user_ids[artist], month))
  expect without_reasons(owners) == without_reasons(shown)
  compare_lines(artist, shown.lines, @pay_in(artist, month))
  compare_lines(owner, owners.lines, @pay_in(artist, month))
  expect (shown.has_ended, shown.is_closed) == (@model.has_ended(month), @model.is_closed(month))
  expect shown.totals == @totals(artist, month)
  expect Set.of(shown.lines.map(line => line.id)).size == shown.lines.size
  expect shown.lines.all(line => line.is_taken_back == line.description.starts_with("Taken back"))

  waiting = @waiting_in(month)
  sets = waiting.filter(it => it.work is :set(_) and it.artist == artist)
  repairs = waiting.filter(it => it.work is :repair(_))
  expect shown.waiting == Waiting {
    sets: sets.size,
    commission: sets.sum(it => commission(@model.set_of(it))),
    repairs_by_them: repairs.count(it => it.artist == artist),
    repairs_to_their_work: repairs.count(
      it => @model.would_take(it).any(loss => loss.from == artist)
    ),
  }
}

fn without_reasons(statement: Statement) -> Statement {
  Statement { ..statement, lines: statement.lines.map(it => StatementLine { ..it, reason: none }) }
}

fn compare_lines(viewer: Int, shown: [StatementLine], all: [Pay]) {
  lines = shown.map(line => {
    other = names.find_where(name => line.description.contains(name))
    (
      line.day,
      Text(line.source.name),
      line.ticket,
      other else -1,
      line.yen,
      line.is_taken_back,
      Text(line.reason else ""),
    )
  })

  expected = all.map(pay => {
    ticket = pay.ticket.map(number => "{number}")
    reason: Text = if pay.why is some(why) and [why.artist, owner].has(viewer) {
      why.words
    } else {
      ""
    }

    (
      pay.day,
      Text(pay.source.name),
      ticket else "",
      pay.other else -1,
      pay.yen,
      pay.is_taken_back,
      reason,
    )
  })

  expect lines.sorted() == expected.sorted()
}

fn Twins.compare_payroll(self, month: YearMonth) {
  var rows = List<(Text, Text, Totals)>(), file = List<Text>()
  for artist, name in names {
    if @pay_in(artist, month).is_empty() { continue }
    Totals { set_count, sets, gained, lost, adjusted, total } = @totals(artist, month)
    rows.push((name, @user_ids[artist], @totals(artist, month)))
    file.push("{name},{set_count},{sets},{gained},{lost},{adjusted},{total}")
  }

  shown = @users[owner].send(Server.payroll.for_month(month))
  expect shown.rows.map(it => (it.artist, it.id, it.totals)).sorted_by(it => it.0)
    == rows.sorted_by(it => it.0)
  expect (shown.has_ended, shown.is_closed) == (@model.has_ended(month), @model.is_closed(month))
  expect shown.to_close_first == @model.to_close_before(month)
  expect shown.waiting_count == @waiting_in(month).size

  download = @users[owner].get("/downloads/payroll/{month}").body.replace(`"`, "")
  expect download.starts_with("\u{feff}Artist,Sets,From sets,Gained,Lost,Adjusted,To pay\r\n")
  expect download.lines()[1..].map(line => Text(line)).sorted() == file.sorted()
}

fn Twins.pay_in(self, artist: Int, month: YearMonth) -> List<Pay> {
  @model.pay.filter(it => it.artist == artist and it.day.year_month() == month)
}

fn Twins.waiting_in(self, month: YearMonth) -> List<Entry> {
  @model.waiting().filter(entry => @model.counts_on(entry).year_month() == month)
}

fn Twins.totals(self, artist: Int, month: YearMonth) -> Totals {
  pay = @pay_in(artist, month)
  Totals {
    set_count: pay.count(it => it.source is :set and not it.is_taken_back)
      - pay.count(it => it.source is :set and it.is_taken_back),
    sets: total_from(:set, pay),
    gained: total_from(:gained, pay),
    lost: total_from(:lost, pay),
    adjusted: total_from(:adjusted, pay),
    total: pay.sum(it => it.yen),
  }
}

fn total_from(source: Source, pay: [Pay]) -> Int {
  pay.filter(it => it.source == source).sum(it => it.yen)
}

// ## Entries

pub fn Twins.compare_queue(self) {
  shown = @users[owner].send(Server.review.queue())
  waiting = @model.waiting().sorted_by(entry => entry.day)
  @compare_entries(owner, shown.sets, shown.repairs, waiting)
  @compare_obstacles(shown, waiting)
  for at, user in @users {
    if @model.disabled == at { continue }
    expect user.send(Server.account.me()).to_review == if at == owner { waiting.size } else { 0 }
  }

  left = @users[owner].send(Server.review.left_behind())
  @compare_entries(owner, left.sets, left.repairs, @model.left_behind().sorted_by(it => it.day))
  @compare_obstacles(left, @model.left_behind())
}

// Accept is offered on just the repairs that would be accepted, and each of the others says why
// not.
fn Twins.compare_obstacles(self, shown: Queue, entries: [Entry]) {
  var expected = Map<Text, Obstacle>()
  for entry in entries.filter(it => it.work is :repair(_)) {
    var trial = copy @model
    if trial.accept(entry.number) { continue }
    expected[@entry_ids[entry.number]] = if @model.is_in_time(entry) {
      :set_not_accepted
    } else {
      :outside_guarantee
    }
  }

  expect shown.obstacles == expected
}

// What each person sees of this entry's ticket, and on their own sheet for its day.
pub fn Twins.compare_around(self, entry: Entry) {
  for viewer in 0..names.size {
    @compare_sheet(viewer, entry.day)
    if entry.stage is not :withdrawn { @compare_ticket(viewer, @model.original(entry)) }
  }
}

fn Twins.compare_sheet(self, artist: Int, day: time.Date) {
  shown = @users[artist].send(Server.days.sheet(day))
  own = @model.live().filter(it => it.artist == artist)
  @compare_entries(artist, shown.sets, shown.repairs, own.filter(it => it.day == day))
  expect (shown.rate, shown.guarantee_days) == (@model.rate_of(artist), @model.guarantee_days)

  returned_on = Set.of(own.filter(it => it.stage is :returned).map(it => it.day))
  expect shown.days_with_returns == returned_on.into_list().sorted()
}

fn Twins.compare_ticket(self, viewer: Int, entry: Entry) {
  shown = @users[viewer].send(Server.tickets.one(@entry_ids[entry.number]))
  (set, holders) = (@model.set_of(entry), @model.holders(entry.number))
  expect (shown.artist, shown.stage.name) == (names[entry.artist], entry.stage.name)
  expect (shown.done_on, shown.guaranteed_through) == (entry.day, @model.guaranteed_through(entry))
  expect shown.may_take_back == (viewer == owner)
  expect (shown.reason is not none)
    == (entry.stage is :returned and [entry.artist, owner].has(viewer))
  expect shown.price == seen_by(viewer, [entry.artist], set.price)
  expect shown.commission == seen_by(viewer, [entry.artist], commission(set))
  @compare_entries(
    viewer,
    [],
    shown.repairs,
    @model.repairs_of(entry.number).sorted_by(it => it.day),
  )

  listed = shown.holders.map(it => (it.name, it.fingers.map(finger => Int(finger)), it.yen))
  expect listed == Set.of([entry.artist] + holders).into_list().map(artist => {
    fingers = List.filled_by(10, it => it).filter(finger => holders[finger] == artist)
    yen = fingers.sum(finger => plain_salon.shares(set)[finger])
    (names[artist], fingers, seen_by(viewer, [entry.artist], yen))
  })
}

fn Twins.compare_entries(
  self,
  viewer: Int,
  sets: [SetEntry],
  repairs: [RepairEntry],
  all: [Entry],
) {
  (plain_sets, plain_repairs) =
    (all.filter(it => it.work is :set(_)), all.filter(it => it.work is :repair(_)))
  expect sets.map(it => it.id) == plain_sets.map(it => @entry_ids[it.number])
  expect repairs.map(it => it.id) == plain_repairs.map(it => @entry_ids[it.number])
  for at, entry in plain_sets { @compare_set(sets[at], entry) }
  for at, entry in plain_repairs { @compare_repair(viewer, repairs[at], entry) }
}

fn Twins.compare_set(self, shown: SetEntry, entry: Entry) {
  set = @model.set_of(entry)
  expect (shown.artist, shown.stage.name) == (names[entry.artist], entry.stage.name)
  expect (shown.details.ticket, shown.details.done_on) == ("{set.ticket}", entry.day)
  expect (shown.details.price, shown.rate, shown.commission)
    == (set.price, set.rate, commission(set))
  expect (shown.reason is not none) == (entry.stage is :returned)
  if entry.stage is :accepted { return }
  was = @model.last_accepted.get(entry.number)
  expect (shown.accepted_as is none) == (was is none)
  if was is some(Entry { day, work: :set(old_set), .. }) {
    expect shown.accepted_as.map(it => (it.done_on, Text(it.ticket), Int(it.price)))
      == (day, "{old_set.ticket}", old_set.price)
  }
}

fn Twins.compare_repair(self, viewer: Int, shown: RepairEntry, entry: Entry) {
  :repair(repair) = entry.work else panic("it's a repair")
  expect (shown.artist, shown.stage.name) == (names[entry.artist], entry.stage.name)
  expect (shown.ticket, shown.details.done_on) == ("{@model.set_of(entry).ticket}", entry.day)
  expect shown.details.fingers.map(it => Int(it)) == Set.of(repair.fingers).into_list().sorted()
  expect shown.guaranteed_through == @model.guaranteed_through(entry)
  expect shown.may_change == @model.may_change(viewer, entry.number)
  expect (shown.reason is not none)
    == (entry.stage is :returned and [entry.artist, owner].has(viewer))
  expect shown.moves.map(it => (it.from, it.finger_count, it.yen)).sorted_by(it => it.0)
    == @moves(viewer, entry).sorted_by(it => it.0)
  if entry.stage is :accepted { return }
  was = @model.last_accepted.get(entry.number)
  expect (shown.accepted_as is none) == (was is none)
  if was is some(Entry { day, work: :repair(old_repair), .. }) {
    expect shown.accepted_as.map(it => (it.done_on, it.fingers.map(finger => Int(finger))))
      == (day, Set.of(old_repair.fingers).into_list().sorted())
  }
}

// What would move is shown to the set's artist, and what has moved to the artists on both sides.
fn Twins.moves(self, viewer: Int, repair: Entry) -> List<(Text, Int, Int?)> {
  if repair.stage is not :accepted {
    first_artist = @model.original(repair).artist
    return @model.would_take(repair)
      .map(it => (names[it.from], it.fingers, seen_by(viewer, [first_artist], it.yen)))
  }

  @model.last_took[repair.number].map(
    it => (names[it.from], it.fingers, seen_by(viewer, [it.from, repair.artist], it.yen))
  )
}

fn seen_by(viewer: Int, artists: [Int], yen: Int) -> Int? {
  if viewer == owner or artists.has(viewer) { yen } else { none }
}

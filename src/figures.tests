// Reads back the server's figures, and compares them with the plain model's.
import time { YearMonth }
import server/scenarios { TestClient }
import ./earnings { Totals, Waiting }
import ./payroll
import ./plain_salon { Entry, Pay, Salon, Source, commission, later, names, owner }

// The model, and the server's people and ids in the same order as the model has them.
pub data Twins {
  model: Salon,
  users: List<TestClient>,
  user_ids: List<Text>,
  entry_ids: List<Text> = [],
}

pub fn Twins.compare(self) {
  days = @model.pay.map(it => it.day) + @model.entries.map(it => it.day) + [@model.today]
  for month in Set.of(days.map(day => day.year_month())) {
    for artist in 0..names.size { @compare_statement(artist, month) }
    @compare_payroll(month)
  }
}

fn Twins.compare_statement(self, artist: Int, month: YearMonth) {
  shown = @users[artist].send(Server.earnings.statement(none, month))
  expect @users[owner].send(Server.earnings.statement(@user_ids[artist], month)) == shown
  expect (shown.has_ended, shown.is_closed) == (@model.has_ended(month), @model.is_closed(month))
  expect shown.totals == @totals(artist, month)

  lines = shown.lines.map(line => {
    other = names.find_where(name => line.description.contains(name))
    (line.day, Text(line.source.name), line.ticket, other else -1, line.yen)
  })

  expect lines.sorted()
    == @pay_in(artist, month)
      .map(pay => {
        ticket = pay.entry.map(number => "{@model.set_of(@model.entries[number]).ticket}")
        (pay.day, Text(pay.source.name), ticket else "", pay.other else -1, pay.yen)
      })
      .sorted()

  waiting = @waiting_in(month)
  sets = waiting.filter(it => it.work is :set(_) and it.artist == artist)
  repairs = waiting.filter(it => it.work is :repair(_))
  expect shown.waiting == Waiting {
    sets: sets.size,
    commission: sets.sum(it => commission(@model.set_of(it))),
    repairs_by_them: repairs.count(it => it.artist == artist),
    repairs_to_their_work: repairs.count(it => @model.would_take(it).any(loss => loss.0 == artist)),
  }
}

fn Twins.compare_payroll(self, month: YearMonth) {
  var rows = List<(Text, Text, Totals)>(), file = List<Text>()
  for artist, name in names {
    if @pay_in(artist, month).is_empty() { continue }
    Totals { set_count, sets, gained, lost, adjusted, total } = @totals(artist, month)
    rows.push((name, @user_ids[artist], @totals(artist, month)))
    file.push("{name},{set_count},{sets},{gained},{lost},{adjusted},{total}")
  }

  shown = @users[owner].send(Server.payroll.for_month(month))
  expect shown.rows.map(it => (it.artist, it.id, it.totals)).sorted_by(it => it.0)
    == rows.sorted_by(it => it.0)
  expect (shown.has_ended, shown.is_closed) == (@model.has_ended(month), @model.is_closed(month))
  expect shown.waiting_count == @waiting_in(month).size

  download = @users[owner].get("/downloads/payroll/{month}").body.replace(`"`, "")
  expect download.starts_with("\u{feff}Artist,Sets,From sets,Gained,Lost,Adjusted,To pay\r\n")
  expect download.lines()[1..].map(line => Text(line)).sorted() == file.sorted()
}

fn Twins.pay_in(self, artist: Int, month: YearMonth) -> List<Pay> {
  @model.pay.filter(it => it.artist == artist and it.day.year_month() == month)
}

fn Twins.waiting_in(self, month: YearMonth) -> List<Entry> {
  @model.waiting().filter(entry => @model.counts_on(entry).year_month() == month)
}

fn Twins.totals(self, artist: Int, month: YearMonth) -> Totals {
  pay = @pay_in(artist, month)
  Totals {
    set_count: pay.count(it => it.source is :set),
    sets: total_from(:set, pay),
    gained: total_from(:gained, pay),
    lost: total_from(:lost, pay),
    adjusted: total_from(:adjusted, pay),
    total: pay.sum(it => it.yen),
  }
}

fn total_from(source: Source, pay: [Pay]) -> Int {
  pay.filter(it => it.source == source).sum(it => it.yen)
}

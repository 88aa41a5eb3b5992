// A plain model of the salon, written from SPEC.md and NOTES.md. histories.tests compares the
// server with it, so it mustn't use any of the server's code. People and fingers are just numbers
// here.
import time { Date, YearMonth }

pub const names: List<Text> = ["aoi", "mio", "rin", "Owner"]
pub const owner = 3

pub type Stage = waiting | returned | accepted | withdrawn
pub data PlainSet { ticket: Int, price: Int, rate: Int = 0, guarantee_days: Int = 0 }
pub data PlainRepair { set: Int, fingers: List<Int> }
pub type Work = set(PlainSet) | repair(PlainRepair)

// Entries are numbered in the order that they were first handed in.
pub data Entry { number: Int, artist: Int, day: Date, work: Work, stage: Stage = :waiting }

// `other` is the artist on the other side of a gain or a loss.
pub type Source = set | gained | lost | adjusted

// Why an entry was taken back, and whose entry it was.
pub data Why { words: Text, artist: Int }

pub data Pay {
  artist: Int,
  day: Date,
  source: Source,
  yen: Int,
  entry: Int? = none,
  other: Int? = none,
  ticket: Int? = none,
  is_taken_back: Bool = false,
  why: Why? = none,
  is_spent: Bool = false,  // It has been cancelled along with its set, or is such a cancellation.
}

// What a repair takes from one artist.
pub data Taken { from: Int, fingers: Int = 0, yen: Int = 0 }

pub data Salon {
  today: Date,
  entries: List<Entry> = [],
  pay: List<Pay> = [],
  last_accepted: Map<Int, Entry> = Map(),    // by number
  last_took: Map<Int, List<Taken>> = Map(),  // what each repair took when it was last accepted
  usual_rate: Int = 40,
  own_rates: List<Int?> = [none, none, none, none],
  guarantee_days: Int = 7,
  last_closed: YearMonth? = none,
  disabled: Int? = none,  // the artist whose account is disabled
}

// ## Changes. Each one that may be refused returns whether it was made.

// An entry that has the number of an earlier one is a correction.
pub fn Salon.hand_in(edit self, take entry: Entry) -> Bool {
  earlier = copy @entries.get(entry.number)
  if earlier is not none and not @may_change(entry.artist, entry.number) { return false }
  if entry.day > @today { return false }

  match copy entry.work {
    :set(set) => {
      if entry.day < later(@today, -90) and earlier?.day != entry.day { return false }
      others = @live().filter(it => it.number != entry.number)
      if others.any(it => it.work is :set(other) and other.ticket == set.ticket) { return false }
      is_renumbered = earlier is some(was) and @set_of(was).ticket != set.ticket
      if is_renumbered and not @repairs_of(entry.number).is_empty() { return false }

      guarantee_days = if earlier is some(was) {
        @set_of(was).guarantee_days
      } else {
        @guarantee_days
      }

      rate = if @last_accepted.get(entry.number)?.work is some(:set(accepted)) {
        accepted.rate
      } else {
        @rate_of(entry.artist)
      }

      entry.work = :set(PlainSet { ..set, rate, guarantee_days })
    }
    :repair(repair) => if repair.fingers.is_empty() or not @is_in_time(entry) { return false }
  }

  if earlier is none { @entries.push(entry) } else { @entries[entry.number] = copy entry }
  true
}

pub fn Salon.withdraw(edit self, artist: Int, number: Int) -> Bool {
  may_withdraw =
    @may_change(artist, number) or (artist == owner and @left_behind().has(@entries[number]))
  if not may_withdraw or not @repairs_of(number).is_empty() { return false }
  @entries[number].stage = :withdrawn
  true
}

pub fn Salon.send_back(edit self, number: Int) -> Bool {
  if @entries[number].stage is not :waiting { return false }
  @entries[number].stage = :returned
  true
}

pub fn Salon.accept(edit self, number: Int) -> Bool {
  entry = copy @entries[number]
  (artist, day, ticket) = (entry.artist, @counts_on(entry), @set_of(entry).ticket)
  if entry.stage is not :waiting and not @left_behind().has(entry) { return false }

  if entry.work is :set(set) {
    @pay.push(Pay { artist, day, source: :set, yen: commission(set), entry: number, ticket })
  } else {
    if @original(entry).stage is not :accepted or not @is_in_time(entry) { return false }
    @last_took[number] = @would_take(entry)
    for taken in @would_take(entry) {
      (other, yen) = (taken.from, taken.yen)
      @pay.push(Pay {
        artist: other,
        day,
        source: :lost,
        yen: -yen,
        entry: number,
        other: artist,
        ticket,
      })

      @pay.push(Pay { artist, day, source: :gained, yen, entry: number, other, ticket })
    }
  }

  @entries[number].stage = :accepted
  @last_accepted[number] = copy entry
  true
}

pub fn Salon.take_back(edit self, number: Int, words: Str) -> Bool {
  entry = copy @entries[number]
  if entry.stage is not :accepted { return false }
  earlier = @pay.size
  if entry.work is :set(_) { @cancel_ticket(number) } else { @give_up_fingers(entry) }
  for at in earlier..@pay.size { @pay[at].why = Why { words, artist: entry.artist } }
  @entries[number].stage = :returned
  true
}

fn Salon.cancel_ticket(edit self, set: Int) {
  for at, pay in copy @pay {
    number = pay.entry else continue
    if pay.is_spent or @original(@entries[number]).number != set { continue }
    @pay[at].is_spent = true
    day = @first_open_from(pay.day)
    @pay.push(Pay { ..pay, day, yen: -pay.yen, is_taken_back: true, is_spent: true })
  }

  for repair in @repairs_of(set) {
    if repair.stage is :accepted { @entries[repair.number].stage = :waiting }
  }
}

fn Salon.give_up_fingers(edit self, repair: Entry) {
  set = @original(repair).number
  before = @holders(set)
  @entries[repair.number].stage = :returned
  after = @holders(set)

  var given = Map<Int, Int>()
  for finger, yen in shares(@set_of(repair)) {
    if before[finger] != after[finger] { given.get_or_insert(after[finger], 0) += yen }
  }

  for receiver, yen in given {
    given_up = Pay {
      artist: repair.artist,
      day: @counts_on(repair),
      source: :gained,
      yen: -yen,
      entry: repair.number,
      other: receiver,
      ticket: @set_of(repair).ticket,
      is_taken_back: true,
    }

    @pay.push(given_up)
    @pay.push(Pay { ..given_up, artist: receiver, source: :lost, yen, other: repair.artist })
  }
}

pub fn Salon.adjust(edit self, artist: Int, month: YearMonth, yen: Int) -> Bool {
  if month > @today.year_month() or @is_closed(month) { return false }
  day = if @has_ended(month) { month.last_day() } else { @today }
  @pay.push(Pay { artist, day, source: :adjusted, yen })
  true
}

pub fn Salon.close(edit self, month: YearMonth) -> Bool {
  if not @has_ended(month) or @is_closed(month) { return false }
  if @to_close_before(month) is not none { return false }
  @last_closed = month
  true
}

// ## Questions

pub fn Salon.live(self) -> List<Entry> { @entries.filter(entry => entry.stage is not :withdrawn) }
pub fn Salon.waiting(self) -> List<Entry> { @entries.filter(entry => entry.stage is :waiting) }
pub fn Salon.rate_of(self, artist: Int) -> Int { @own_rates[artist] else @usual_rate }
pub fn Salon.has_ended(self, month: YearMonth) -> Bool { month < @today.year_month() }

pub fn Salon.left_behind(self) -> List<Entry> {
  @entries.filter(entry => entry.stage is :returned and @disabled == entry.artist)
}

pub fn Salon.is_closed(self, month: YearMonth) -> Bool {
  @last_closed is some(last) and month <= last
}

pub fn Salon.to_close_before(self, month: YearMonth) -> YearMonth? {
  @pay.map(it => it.day.year_month()).filter(it => it < month and not @is_closed(it)).min()
}

pub fn Salon.may_change(self, artist: Int, number: Int) -> Bool {
  @entries[number].artist == artist and @entries[number].stage is :waiting | :returned
}

pub fn Salon.counts_on(self, entry: Entry) -> Date { @first_open_from(entry.day) }

fn Salon.first_open_from(self, earliest: Date) -> Date {
  var day = earliest
  while @is_closed(day.year_month()) { day = later(day, 1) }
  day
}

// A set's own entry, given that entry or one of its repairs.
pub fn Salon.original(self, entry: Entry) -> Entry {
  if entry.work is :repair(repair) { @entries[repair.set] } else { entry }
}

pub fn Salon.set_of(self, entry: Entry) -> PlainSet {
  :set(set) = @original(entry).work else panic("only a set is repaired")
  set
}

pub fn Salon.repairs_of(self, set: Int) -> List<Entry> {
  @live().filter(entry => entry.work is :repair(repair) and repair.set == set)
}

pub fn Salon.guaranteed_through(self, entry: Entry) -> Date {
  later(@original(entry).day, @set_of(entry).guarantee_days)
}

pub fn Salon.is_in_time(self, repair: Entry) -> Bool {
  @original(repair).day <= repair.day <= @guaranteed_through(repair)
}

// Who holds each finger, supposing that the repair numbered `also` were accepted too.
pub fn Salon.holders(self, set: Int, also: Int? = none) -> List<Int> {
  var holders = List.filled(10, @entries[set].artist)
  for entry in @repairs_of(set).sorted_by(it => (it.day, it.number)) {
    if entry.work is :repair(repair) and (entry.stage is :accepted or also == entry.number) {
      for finger in repair.fingers { holders[finger] = entry.artist }
    }
  }

  holders
}

// Each artist who would lose a finger if this repair were accepted now.
pub fn Salon.would_take(self, repair: Entry) -> List<Taken> {
  set = @original(repair).number
  (before, after) = (@holders(set), @holders(set, also: repair.number))
  var taken = Map<Int, Taken>()
  for finger, yen in shares(@set_of(repair)) {
    if before[finger] == after[finger] { continue }
    edit loss = taken.get_or_insert(before[finger], Taken { from: before[finger] })
    loss.fingers += 1
    loss.yen += yen
  }

  taken.values()
}

pub fn commission(set: PlainSet) -> Int { set.price * set.rate / 100 }

// Each finger in turn takes its part of what's left, rounded up.
pub fn shares(set: PlainSet) -> List<Int> {
  var dealt = List<Int>()
  for finger in 0..10 {
    dealt.push((commission(set) - dealt.sum()).ceil_div(10 - finger))
  }

  dealt
}

pub fn later(day: Date, days: Int) -> Date { day.plus_days(days) else panic("it's near 2027") }

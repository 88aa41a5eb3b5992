// Steps that many scenes take.
import calls { Edit, Seen }
import random { Rng }
import test_tabs { BrowserTab, css }
import time
import server/scenarios {
  Checkpoint, TestClient, anonymous, as_user, becomes_true, checkpoint, last_as_reply, move_clock,
}
import ../share/fingers { Finger }
import ./account
import ./days
import ./earnings { StatementLine }
import ./entries { RepairDetails, SetDetails, SetEntry }
import ./payroll
import ./people
import ./repairs
import ./reset
import ./review
import ./roles { Role }
import ./sets
import ./take_backs { TakeBack }
import ./terms { UsualTerms }
import ./work { Percent, Price, Reason, TicketNumber }

// ## Days
// A day is written as "2027-01-08", and a month as "2027-01". A step that isn't given one takes the
// scene's own. Stet begins each scene on March 1, 2027, at 18:00 in Tokyo.

pub fn on(day: Str) -> time.Date { time.Date.parse(day) else panic("no such day") }

pub fn month_of(month: Str) -> time.YearMonth { on("{month}-01").year_month() }

fn today() -> time.Date {
  time.date(Moment.epoch() + Duration.from_ms(checkpoint().at) + 9h)
}

// For a scene that has just begun.
pub fn go_back_to_january_8() {
  move_clock(24h * time.days_between(on("2027-03-01"), on("2027-01-08")))
}

// ## People

// Returns the owner, Aoi and Mio, on January 8.
pub fn new_salon() -> (TestClient, TestClient, TestClient) {
  go_back_to_january_8()
  (signed_in("owner"), artist("aoi"), artist("mio"))
}

// The settings in `play` add an owner, who is `signed_in("owner")`.
pub fn signed_in(name: Str) -> TestClient {
  signing_in = Server.account.sign_in("{name}@example.com", "a-password")
  as_user(name).with_login(anonymous().post_call(signing_in))
}

pub fn artist(name: Str) -> TestClient { invited(name).0 }

// Returns someone whom the owner has invited, and their account's id.
pub fn invited(name: Str, role: Role = :artist) -> (TestClient, Text) {
  (owner, since) = (signed_in("owner"), checkpoint())
  owner.send(Server.people.invite(name, "{name}@example.com", role))
  anonymous().send(Server.reset.set_password(mailed_code(name, since), "a-password"))
  (signed_in(name), id_of(owner, name))
}

pub fn id_of(staff: TestClient, name: Str) -> Text {
  everyone = staff.send(Server.people.list())
  copy (everyone.first_where(it => it.email == "{name}@example.com") else panic("not listed")).id
}

// Returns the code in the newest mail to them, which starts with a link that ends in it.
pub fn mailed_code(name: Str, since: Checkpoint) -> Text {
  to_them: Text = "MAIL {name}@example.com"
  expect becomes_true(20s, () => not since.outgoing_calls(to_them).is_empty())
  line = copy last_as_reply(since.outgoing_calls(to_them)).body.lines()[0]
  Text(line.cut('#').1 else line)
}

pub fn sign_in_by_form(tab: BrowserTab, name: Str, password: Str) {
  tab.type("Email", "{name}@example.com")
  tab.type("Password", password)
  tab.click("Sign in")
}

// ## Handing in

pub fn set_details(ticket: TicketNumber, day: Str? = none, price: Price = 10_000) -> SetDetails {
  SetDetails {
    ticket,
    customer: "Sato Yui",
    design: "French",
    price,
    done_on: on(day else "{today()}"),
  }
}

// Returns the set's id.
pub fn hand_in(
  artist: TestClient,
  ticket: TicketNumber,
  day: Str? = none,
  price: Price = 10_000,
) -> Text {
  artist.send(Server.sets.hand_in(set_details(ticket, day, price)))
}

// Corrects the artist's set that's on this day now.
pub fn correct(artist: TestClient, day: Str, details: SetDetails) {
  entry = set_on(artist, day)
  _ = artist.send(Server.sets.correct(entry.id, Edit.of(entry.details, details)))
}

// Returns the repair's id.
pub fn redo(artist: TestClient, set_id: Str, fingers: List<Finger>, day: Str? = none) -> Text {
  details = RepairDetails { fingers, done_on: on(day else "{today()}"), note: "" }
  artist.send(Server.repairs.hand_in(set_id, details))
}

// ## What an owner does

// Accepts the set or the repair that has this id.
pub fn accept(owner: TestClient, id: Str) {
  queue = owner.send(Server.review.queue())
  if queue.sets.first_where(it => it.id == id) is some(entry) {
    return owner.send(Server.review.accept_set(Seen.of(entry)))
  }

  repair = queue.repairs.first_where(it => it.id == id) else panic("it isn't waiting")
  owner.send(Server.review.accept_repair(Seen.of(repair)))
}

// Returns the set or the repair that has this id to its artist.
pub fn send_back(owner: TestClient, id: Str, reason: Reason = "Please check.") {
  queue = owner.send(Server.review.queue())
  if queue.sets.first_where(it => it.id == id) is some(entry) {
    return owner.send(Server.review.return_set(Seen.of(entry), reason))
  }

  repair = queue.repairs.first_where(it => it.id == id) else panic("it isn't waiting")
  owner.send(Server.review.return_repair(Seen.of(repair), reason))
}

pub fn accept_all(owner: TestClient) {
  queue = owner.send(Server.review.queue())
  for entry in queue.sets { accept(owner, entry.id) }
  for entry in queue.repairs { accept(owner, entry.id) }
}

// What the owner is asked to confirm.
pub fn asked(owner: TestClient, id: Str) -> TakeBack {
  owner.send(Server.take_backs.preview(id)) else panic("it isn't accepted")
}

pub fn take_back(owner: TestClient, id: Str, reason: Reason = "My mistake.") {
  owner.send(Server.take_backs.confirm(Seen.of(asked(owner, id)), reason))
}

pub fn close_month(owner: TestClient, month: Str) {
  owner.send(Server.payroll.close(Seen.of(owner.send(Server.payroll.for_month(month_of(month))))))
}

pub fn set_usual_rate(owner: TestClient, rate: Percent) {
  current = owner.send(Server.terms.current())
  _ = owner.send(Server.terms.change(Edit.of(current, UsualTerms { ..current, rate })))
}

// ## Reading back

pub fn set_on(artist: TestClient, day: Str) -> SetEntry {
  artist.send(Server.days.sheet(on(day))).sets[0]
}

// Each one's total for the month.
pub fn earned(artists: [TestClient], month: Str? = none) -> List<Int> {
  reading = Server.earnings.statement(none, month_of(month else "{today().year_month()}"))
  artists.map(it => it.send(reading).totals.total)
}

// In order of day. They're the reader's own, unless an artist's id is given.
pub fn lines(reader: TestClient, month: Str, artist_id: Text? = none) -> List<StatementLine> {
  reader.send(Server.earnings.statement(artist_id, month_of(month))).lines.sorted_by(it => it.day)
}

// The figures at the top of a screen, each after its label.
pub fn stats(tab: BrowserTab) -> List<Text> {
  (labels, figures) = (tab.texts(css(".stats dt")), tab.texts(css(".stats dd")))
  List.filled_by(labels.size, at => "{labels[at]}: {figures[at]}")
}

// A table's headings, and then its rows.
pub fn table_rows(tab: BrowserTab) -> List<Text> {
  headings = tab.texts(css("thead th"))
  cells = headings + tab.texts(css("tbody td"))
  cells.chunks(headings.size).map(row => row.join(" | "))
}

// ## Generated input

pub fn one_of<T: Copy>(edit rng: Rng, choices: [T]) -> T {
  rng.choice(choices) else panic("there's a choice")
}

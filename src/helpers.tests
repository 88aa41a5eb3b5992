// Steps that many scenes take.
import calls { Edit, Seen }
import random { Rng }
import test_tabs { BrowserTab }
import time
import server/scenarios {
  Checkpoint, TestClient, anonymous, as_user, becomes_true, checkpoint, last_as_reply, move_clock,
}
import ../share/fingers { Finger }
import ./account
import ./days
import ./earnings { StatementLine }
import ./entries { RepairDetails, SetDetails, SetEntry }
import ./payroll
import ./people
import ./repairs
import ./reset
import ./review
import ./roles { Role }
import ./sets
import ./take_backs { TakeBack }
import ./terms { UsualTerms }
import ./work { Percent, Price, Reason, TicketNumber }

// ## Days

// A scene begins on March 1, 2027, at 18:00 in Tokyo.
pub fn march(day: Int) -> time.Date { time.Date.of(2027, 3, day) else panic("no such day") }
pub fn april(day: Int) -> time.Date { time.Date.of(2027, 4, day) else panic("no such day") }

pub fn on(day: Str) -> time.Date { time.Date.parse(day) else panic("no such day") }

pub fn month_of(month: Str) -> time.YearMonth { on("{month}-01").year_month() }

// For a scene that has just begun.
pub fn go_back_to_january_8() {
  move_clock(24h * time.days_between(march(1), on("2027-01-08")))
}

// ## People

// Returns the owner, Aoi and Mio, on January 8.
pub fn new_salon() -> (TestClient, TestClient, TestClient) {
  go_back_to_january_8()
  (signed_in("owner"), artist("aoi"), artist("mio"))
}

// The settings in `play` add an owner, who is `signed_in("owner")`.
pub fn signed_in(name: Str) -> TestClient {
  signing_in = Server.account.sign_in("{name}@example.com", "a-password")
  as_user(name).with_login(anonymous().post_call(signing_in))
}

pub fn artist(name: Str) -> TestClient { invited(name).0 }

// Returns someone whom the owner has invited, and their account's id.
pub fn invited(name: Str, role: Role = :artist) -> (TestClient, Text) {
  (owner, since) = (signed_in("owner"), checkpoint())
  owner.send(Server.people.invite(name, "{name}@example.com", role))
  anonymous().send(Server.reset.set_password(mailed_code(name, since), "a-password"))
  (signed_in(name), id_of(owner, name))
}

pub fn id_of(staff: TestClient, name: Str) -> Text {
  everyone = staff.send(Server.people.list())
  copy (everyone.first_where(it => it.email == "{name}@example.com") else panic("not listed")).id
}

// Returns the code in the newest mail to them, which starts with a link that ends in it.
pub fn mailed_code(name: Str, since: Checkpoint) -> Text {
  to_them: Text = "MAIL {name}@example.com"
  expect becomes_true(20s, () => not since.outgoing_calls(to_them).is_empty())
  line = copy last_as_reply(since.outgoing_calls(to_them)).body.lines()[0]
  Text(line.cut('#').1 else line)
}

pub fn sign_in_by_form(tab: BrowserTab, name: Str, password: Str) {
  tab.type("Email", "{name}@example.com")
  tab.type("Password", password)
  tab.click("Sign in")
}

// ## Handing in

pub fn set_details(ticket: TicketNumber, price: Price = 10_000, day: Int = 1) -> SetDetails {
  SetDetails { ticket, customer: "Sato Yui", design: "French", price, done_on: march(day) }
}

// Returns the set's id.
pub fn hand_in(
  artist: TestClient,
  ticket: TicketNumber,
  price: Price = 10_000,
  day: Int = 1,
) -> Text {
  artist.send(Server.sets.hand_in(set_details(ticket, price, day)))
}

pub fn dated_set(ticket: TicketNumber, day: Str, price: Price = 10_000) -> SetDetails {
  SetDetails { ..set_details(ticket, price), done_on: on(day) }
}

pub fn hand_in_on(artist: TestClient, ticket: TicketNumber, day: Str) -> Text {
  artist.send(Server.sets.hand_in(dated_set(ticket, day)))
}

pub fn set_on(artist: TestClient, day: Str) -> SetEntry {
  artist.send(Server.days.sheet(on(day))).sets[0]
}

// Corrects the artist's set that's on this day now.
pub fn correct(artist: TestClient, day: Str, details: SetDetails) {
  entry = set_on(artist, day)
  _ = artist.send(Server.sets.correct(entry.id, Edit.of(entry.details, details)))
}

pub fn redo_on(artist: TestClient, set_id: Str, fingers: List<Finger>, day: Str) -> Text {
  details = RepairDetails { fingers, done_on: on(day), note: "" }
  artist.send(Server.repairs.hand_in(set_id, details))
}

// Returns the repair's id.
pub fn redo(artist: TestClient, set_id: Str, fingers: List<Finger>, day: Int = 1) -> Text {
  artist.send(Server.repairs.hand_in(set_id, RepairDetails {
    fingers,
    done_on: march(day),
    note: "",
  }))
}

// ## What an owner does

// Accepts the set or the repair that has this id.
pub fn accept(owner: TestClient, id: Str) {
  queue = owner.send(Server.review.queue())
  if queue.sets.first_where(it => it.id == id) is some(entry) {
    return owner.send(Server.review.accept_set(Seen.of(entry)))
  }

  repair = queue.repairs.first_where(it => it.id == id) else panic("it isn't waiting")
  owner.send(Server.review.accept_repair(Seen.of(repair)))
}

// Returns the set or the repair that has this id to its artist.
pub fn send_back(owner: TestClient, id: Str, reason: Reason = "Please check.") {
  queue = owner.send(Server.review.queue())
  if queue.sets.first_where(it => it.id == id) is some(entry) {
    return owner.send(Server.review.return_set(Seen.of(entry), reason))
  }

  repair = queue.repairs.first_where(it => it.id == id) else panic("it isn't waiting")
  owner.send(Server.review.return_repair(Seen.of(repair), reason))
}

pub fn accept_all(owner: TestClient) {
  queue = owner.send(Server.review.queue())
  for entry in queue.sets { accept(owner, entry.id) }
  for entry in queue.repairs { accept(owner, entry.id) }
}

// What the owner is asked to confirm.
pub fn asked(owner: TestClient, id: Str) -> TakeBack {
  owner.send(Server.take_backs.preview(id)) else panic("it isn't accepted")
}

pub fn take_back(owner: TestClient, id: Str, reason: Reason = "My mistake.") {
  owner.send(Server.take_backs.confirm(Seen.of(asked(owner, id)), reason))
}

pub fn close_month(owner: TestClient, month: Str) {
  owner.send(Server.payroll.close(Seen.of(owner.send(Server.payroll.for_month(month_of(month))))))
}

pub fn set_usual_rate(owner: TestClient, rate: Percent) {
  current = owner.send(Server.terms.current())
  _ = owner.send(Server.terms.change(Edit.of(current, UsualTerms { ..current, rate })))
}

// ## Reading back

// Each one's total for the month.
pub fn earned(artists: [TestClient], month: Str = "2027-03") -> List<Int> {
  artists.map(it => it.send(Server.earnings.statement(none, month_of(month))).totals.total)
}

// In order of day. They're the reader's own, unless an artist's id is given.
pub fn lines(reader: TestClient, month: Str, artist_id: Text? = none) -> List<StatementLine> {
  reader.send(Server.earnings.statement(artist_id, month_of(month))).lines.sorted_by(it => it.day)
}

// ## Generated input

pub fn one_of<T: Copy>(edit rng: Rng, choices: [T]) -> T {
  rng.choice(choices) else panic("there's a choice")
}

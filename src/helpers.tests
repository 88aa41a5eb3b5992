// Steps that many scenes take.
import calls { Seen }
import time
import server/scenarios { TestClient }
import ./entries { SetDetails }
import ./review
import ./sets
import ./work { Price, TicketNumber }

// A scene begins on March 1, 2027, at 18:00 in Tokyo.
pub fn march(day: Int) -> time.Date { time.Date.of(2027, 3, day) else panic("no such day") }

pub fn set_details(ticket: TicketNumber, price: Price = 10_000, day: Int = 1) -> SetDetails {
  SetDetails { ticket, customer: "Sato Yui", design: "French", price, done_on: march(day) }
}

// Returns the set's id.
pub fn hand_in(
  artist: TestClient,
  ticket: TicketNumber,
  price: Price = 10_000,
  day: Int = 1,
) -> Text {
  artist.send(Server.sets.hand_in(set_details(ticket, price, day)))
}

pub fn accept_all(owner: TestClient) {
  queue = owner.send(Server.review.queue())
  for entry in queue.sets { owner.send(Server.review.accept_set(Seen.of(entry))) }
}

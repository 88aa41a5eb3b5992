// The checks behind `State.rules` and `State.invariants`. Each compares the State before a change
// with the State after it. They may read everyone's private rows, so each returns only a Bool.
// They're in these parts, in the order that state.stet lists them. This file has what they share.
part rules/people, rules/months, rules/decisions, rules/entries, rules/ledger

import time
import server/members { Members }
import server/private_rows { Private, read_as }
import server/store
import ../share/fingers { Finger }
import ./guarantee
import ./ledger { Line, Posting, Turn, acceptance_id, cancellation_id }
import ./spelling
import ./state { State }
import ./ticket_numbers
import ./work { NailSet, Repair, Status }

// A set or a repair, for the rules that are the same for both.
trait Entry {
  artist_id(self) -> Text
  status(self) -> Status
  with_status(self, status: Status) -> Self
}

NailSet is Entry {
  fn artist_id(self) -> Text { @artist_id }
  fn status(self) -> Status { @status }
  fn with_status(self, status: Status) -> NailSet { NailSet { ..self, status } }
}

Repair is Entry {
  fn artist_id(self) -> Text { @artist_id }
  fn status(self) -> Status { @status }
  fn with_status(self, status: Status) -> Repair { Repair { ..self, status } }
}

fn is_returned_to_a_leaver<T: Entry>(accounts: Members, entry: T) -> Bool {
  entry.status() is :returned(_)
    and accounts.get(entry.artist_id()) is some(artist)
    and artist.disabled
}

fn is_taken_back<T: Entry>(was: T?, now: T?) -> Bool {
  was?.status() == :accepted and now?.status() is some(:returned(_))
}

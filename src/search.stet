// Finding a ticket by its number or, if the customer has lost it, by a name or a design.
import calls
import fields
import text_search
import time
import unicode
import extra/data_table { Query, ServerPage }
import server/backend { Now, User }
import ../share/searching { longest_search }
import ./access
import ./guarantee
import ./state { State }
import ./tokyo
import ./work { NailSet }

pub data FoundTicket {
  id: Text,
  number: Text,
  customer: Text,
  design: Text,
  artist: Text,
  done_on: time.Date,
  guaranteed_through: time.Date,
}

pub FoundTicket is fields.Fields

pub data Found { page: ServerPage<FoundTicket>, today: time.Date }

export query tickets(user: User, db: State, now: Now, query: Query) -> Found {
  if query.search.char_count() > longest_search {
    fail calls.invalid("Search for up to {longest_search} characters.")
  }

  words = words_in(query.search)
  exact_ids = db.sets_on_ticket(query.search).map(((id, _)) => id)
  var found = access.all_sets(db, user).map(((id, set)) => listed(db, id, set))
  if not words.is_empty() {
    found.retain(ticket => matches(ticket, words) or exact_ids.has(ticket.id))
  }

  found.sort_by(ticket => ticket.done_on)
  if query.order("-done_on").is_descending { found.reverse() }

  // Ticket 12 comes before the newer 112 and 120.
  if not words.is_empty() { found.sort_by(ticket => not exact_ids.has(ticket.id)) }
  Found { page: query.page_of(found), today: tokyo.date(now) }
}

fn words_in(typed: Str) -> List<Text> {
  folded = searchable(typed)
  unicode.words(folded).map(word => Text(word))
}

// This makes full-width and half-width letters alike.
fn searchable(text: Str) -> Text { text_search.fold(unicode.nfkc(text)) }

// A Japanese name may be written with a space in it or without.
fn matches(ticket: FoundTicket, words: [Text]) -> Bool {
  text =
    searchable("{ticket.number}/{ticket.customer}/{ticket.design}/{ticket.artist}").replace(" ", "")
  words.all(word => text.contains(word))
}

fn listed(db: State, id: Str, set: NailSet) -> FoundTicket {
  FoundTicket {
    id,
    number: set.ticket,
    customer: set.customer,
    design: set.design,
    artist: db.name_of(set.artist_id),
    done_on: set.done_on,
    guaranteed_through: guarantee.last_day(set),
  }
}

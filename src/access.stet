// Who may see and do what. Queries and mutations get their rows from these functions, and don't
// test the user themselves.
import time
import server/backend { User }
import server/private_rows { Private }
import ./state { State }
import ./work { NailSet }

// Returns what's in a private row, or none if it's hidden from this user.
pub fn visible<T>(user: User, stored: Private<T>) -> read T? {
  from stored
  claim (result is not none) == (stored.owner == user.id)

  stored.read(private_rows.read_as(user.id))
}

pub fn own_sets_on(db: State, user: User, day: time.Date) -> List<(Text, NailSet)> {
  db.sets.all_with_key(it => it.artist_day, (user.id, day)).to_list()
}

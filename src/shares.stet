// How a set's commission is divided among its fingers, and whose each finger's share is.
import time
import ../share/fingers { Finger }

// Each finger gets a tenth, and the yen that are left over go one each to the first fingers.
pub fn share(commission: Size, finger: Finger) -> Size {
  // No finger is a whole yen away from an exact tenth.
  claim commission - 10 < result * 10 < commission + 10

  commission / 10 + (if Int(finger) < commission % 10 { 1 } else { 0 })
}

pub proof fn no_yen_is_lost_to_rounding(commission: Size) {
  claim Finger.all.sum(finger => share(commission, finger)) == commission
}

// An accepted repair. A set's list of them is in the order that they were first handed in.
pub data Rework { artist_id: Text, done_on: time.Date, fingers: List<Finger> }

// Returns the position of the last rework of this finger. Of two on one day, that's the later one
// in the list.
fn last_rework(reworks: [Rework], finger: Finger) -> Size? {
  claim (result is none) == every rework in reworks { not rework.fingers.has(finger) }
  claim if result is some(last) { is_last_rework(reworks, finger, last) }

  var last: Size? = none
  for at, rework in reworks {
    if not rework.fingers.has(finger) { continue }
    if last is some(found) and rework.done_on < reworks[found].done_on { continue }
    last = at
  }

  last
}

spec fn is_last_rework(reworks: [Rework], finger: Finger, last: Int) -> Bool {
  0 <= last < reworks.size
    and reworks[last].fingers.has(finger)
    and every other in 0..reworks.size {
      if reworks[other].fingers.has(finger) {
        reworks[other].done_on < reworks[last].done_on
          or (reworks[other].done_on == reworks[last].done_on and other <= last)
      }
    }
}

// All the work that counts toward a set's shares.
pub data History { first_artist_id: Text, reworks: List<Rework> }

// Returns the id of the artist who last worked on the finger.
pub fn History.holder(self, finger: Finger) -> Text {
  claim if every rework in @reworks { not rework.fingers.has(finger) } {
    result == @first_artist_id
  } else {
    any at in 0..@reworks.size {
      is_last_rework(@reworks, finger, at) and result == @reworks[at].artist_id
    }
  }

  if last_rework(@reworks, finger) is some(at) { @reworks[at].artist_id } else { @first_artist_id }
}

// Nobody loses a finger that wasn't redone, and nobody but the repairer gains one.
pub proof fn a_rework_moves_only_its_fingers(
  before: History,
  after: History,
  rework: Rework,
  finger: Finger,
) {
  require after.first_artist_id == before.first_artist_id
  require after.reworks == before.reworks + [rework]
  claim after.holder(finger) == before.holder(finger)
    or (rework.fingers.has(finger) and after.holder(finger) == rework.artist_id)
}

pub fn History.fingers_of(self, artist_id: Str) -> List<Finger> {
  Finger.all.filter(finger => @holder(finger) == artist_id)
}

// Everyone who holds a finger.
pub fn History.holders(self) -> List<Text> {
  var ids = List<Text>()
  for finger in Finger.all {
    id = @holder(finger)
    if not ids.has(id) { ids.push(id) }
  }

  ids
}

pub fn worth(commission: Size, fingers: [Finger]) -> Int {
  fingers.sum(finger => share(commission, finger))
}

// The fingers that one artist gives up.
pub data Loss { artist_id: Text, fingers: List<Finger> }

pub fn losses(before: History, after: History) -> List<Loss> {
  before.holders()
    .map(id => Loss {
      artist_id: id,
      fingers: before.fingers_of(id).filter(finger => after.holder(finger) != id),
    })
    .filter(loss => not loss.fingers.is_empty())
}

// How a set's commission is divided among its fingers, and whose each finger's share is.
part handover

import time
import ../share/fingers { Finger }

// Each finger gets a tenth, and the yen that are left over go one each to the first fingers.
pub fn share(commission: Size, finger: Finger) -> Size {
  // No finger is a whole yen away from an exact tenth.
  claim commission - 10 < result * 10 < commission + 10

  commission / 10 + (if Int(finger) < commission % 10 { 1 } else { 0 })
}

pub proof fn no_yen_is_lost_to_rounding(commission: Size) {
  claim Finger.all.sum(finger => share(commission, finger)) == commission
}

// An accepted repair. A set's list of them is in the order that they were first handed in.
pub data Rework { artist_id: Text, done_on: time.Date, fingers: List<Finger> }

// Returns the position of the last rework of this finger. Of two on one day, that's the later one
// in the list.
pub fn last_rework(reworks: [Rework], finger: Finger) -> Size? {
  claim (result is none) == every rework in reworks { not rework.fingers.has(finger) }
  claim if result is some(last) { is_last_rework(reworks, finger, last) }

  var last: Size? = none
  for at, rework in reworks {
    if not rework.fingers.has(finger) { continue }
    if last is some(found) and rework.done_on < reworks[found].done_on { continue }
    last = at
  }

  last
}

spec fn is_last_rework(reworks: [Rework], finger: Finger, last: Int) -> Bool {
  0 <= last < reworks.size
    and reworks[last].fingers.has(finger)
    and every other in 0..reworks.size {
      if reworks[other].fingers.has(finger) {
        reworks[other].done_on < reworks[last].done_on
          or (reworks[other].done_on == reworks[last].done_on and other <= last)
      }
    }
}

// All the work that counts toward a set's shares.
pub data History { first_artist_id: Text, reworks: List<Rework> }

// What `holder` returns, for claims.
pub spec fn History.last_artist(self, finger: Finger) -> Text {
  opaque

  last = range_list(0, @reworks.size).first_where(at => is_last_rework(@reworks, finger, at))
  if last is some(at) { @reworks[at].artist_id } else { @first_artist_id }
}

// The shares of the fingers that this artist holds.
pub spec fn History.due(self, commission: Size, artist_id: Text) -> Int {
  Finger.all.sum(finger => @due_for(commission, artist_id, finger))
}

pub spec fn History.due_for(self, commission: Size, artist_id: Text, finger: Finger) -> Int {
  if @last_artist(finger) == artist_id { share(commission, finger) } else { 0 }
}

// Returns the id of the artist who last worked on the finger.
pub fn History.holder(self, finger: Finger) -> Text {
  claim if every rework in @reworks { not rework.fingers.has(finger) } {
    result == @first_artist_id
  } else {
    any at in 0..@reworks.size {
      is_last_rework(@reworks, finger, at) and result == @reworks[at].artist_id
    }
  }

  claim result == @last_artist(finger)

  if last_rework(@reworks, finger) is some(at) { @reworks[at].artist_id } else { @first_artist_id }
}

pub fn History.fingers_of(self, artist_id: Str) -> List<Finger> {
  claim result == Finger.all.filter(finger => @last_artist(finger) == artist_id)

  Finger.all.filter(finger => @holder(finger) == artist_id)
}

// Everyone who holds a finger.
pub fn History.holders(self) -> List<Text> {
  claim every finger: Finger { result.has(@last_artist(finger)) }
  claim every j in 0..result.size {
    every i in 0..j { result[i] != result[j] }
  }

  var ids = List<Text>()
  for at, finger in Finger.all {
    invariant every done in 0..at { ids.has(@last_artist(Finger.all[done])) }

    id = @holder(finger)
    if not ids.has(id) { ids.push(id) }
  }

  ids
}

pub fn worth(commission: Size, fingers: [Finger]) -> Int {
  fingers.sum(finger => share(commission, finger))
}

// The fingers that one artist gives up.
pub data Loss { artist_id: Text, fingers: List<Finger> }

pub fn losses(before: History, after: History) -> List<Loss> {
  claim are_losses(result, before, after)

  var found = List<Loss>()
  ids = before.holders()
  for at, id in ids {
    invariant every loss in found {
      is_loss(loss, before, after) and ids[..at].has(loss.artist_id)
    }

    invariant every finger: Finger {
      if ids[..at].has(before.last_artist(finger)) {
        is_kept_or_listed(finger, found, before, after)
      }
    }

    fingers = lost_fingers(id, before, after)
    if not fingers.is_empty() { found.push(Loss { artist_id: id, fingers }) }
  }

  found
}

fn lost_fingers(artist_id: Text, before: History, after: History) -> List<Finger> {
  claim result == Finger.all.filter(finger => loses(artist_id, finger, before, after))
  claim every finger: Finger {
    if loses(artist_id, finger, before, after) { result.has(finger) }
  }

  var fingers = List<Finger>()
  for at, finger in Finger.all {
    invariant fingers == Finger.all[..at].filter(it => loses(artist_id, it, before, after))

    if before.holder(finger) == artist_id and after.holder(finger) != artist_id {
      fingers.push(finger)
    }
  }

  fingers
}

// Each finger that changes hands is listed once, under the artist who held it.
pub spec fn are_losses(all: [Loss], before: History, after: History) -> Bool {
  have_distinct_artists(all)
    and (every loss in all { is_loss(loss, before, after) })
    and every finger: Finger { is_kept_or_listed(finger, all, before, after) }
}

spec fn have_distinct_artists(all: [Loss]) -> Bool {
  every j in 0..all.size {
    every i in 0..j { all[i].artist_id != all[j].artist_id }
  }
}

spec fn is_loss(loss: Loss, before: History, after: History) -> Bool {
  opaque

  loss.fingers == Finger.all.filter(finger => loses(loss.artist_id, finger, before, after))
}

spec fn loses(artist_id: Text, finger: Finger, before: History, after: History) -> Bool {
  before.last_artist(finger) == artist_id and after.last_artist(finger) != artist_id
}

spec fn is_kept_or_listed(finger: Finger, all: [Loss], before: History, after: History) -> Bool {
  after.last_artist(finger) == before.last_artist(finger)
    or any loss in all { loss.artist_id == before.last_artist(finger) }
}

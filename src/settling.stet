// What accepting work does to the ledger.
import server/private_rows { Private, read_as }
import ../share/fingers { Finger }
import ./ledger { Line, Posting }
import ./shares { Loss }
import ./state { State }
import ./work { NailSet, Repair }

pub fn accept_set(edit db: State, id: Str, set: NailSet, commission: Size) {
  line = Private(set.artist_id, Line { cause: :own_set, yen: commission, fingers: Finger.all })
  posting = Posting {
    kind: :set,
    set_id: id,
    done_on: set.done_on,
    counts_on: db.day_to_count(set.done_on),
    lines: [line],
  }

  db.ledger.insert(id, posting)
  db.sets.put(id, NailSet { ..set, status: :accepted })
}

pub fn accept_repair(edit db: State, id: Str, repair: Repair, commission: Size) {
  posting = Posting {
    kind: :repair,
    set_id: repair.set_id,
    done_on: repair.done_on,
    counts_on: db.day_to_count(repair.done_on),
    lines: repair_lines(repair.artist_id, db.losses_from(id, repair), commission),
  }

  db.ledger.insert(id, posting)
  db.repairs.put(id, Repair { ..repair, status: :accepted })
}

fn repair_lines(repairer_id: Str, losses: [Loss], commission: Size) -> List<Private<Line>> {
  // The repairer gains just what the others lose.
  claim result.sum(line => line.read(read_as(line.owner))?.yen else 0) == 0

  var lines = List<Private<Line>>()
  for loss in losses {
    Loss { artist_id, fingers } = loss
    yen = shares.worth(commission, fingers)
    lines.push(Private(artist_id, Line { cause: :lost_to(repairer_id), yen: -yen, fingers }))
    lines.push(Private(repairer_id, Line { cause: :gained_from(artist_id), yen, fingers }))
  }

  lines
}

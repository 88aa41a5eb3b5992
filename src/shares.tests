import ./helpers { on }

fn rework(artist_id: Str, day: Int, fingers: List<Finger>) -> Rework {
  Rework { artist_id, done_on: on("2027-03-0{day}"), fingers }
}

fn aois_set(reworks: List<Rework>) -> History { History { first_artist_id: "aoi", reworks } }

test "the yen that are left over go to the first fingers" {
  expect Finger.all.map(finger => share(3_523, finger))
    == [353, 353, 353, 352, 352, 352, 352, 352, 352, 352]
  expect Finger.all.map(finger => share(1, finger)) == [1, 0, 0, 0, 0, 0, 0, 0, 0, 0]
}

test "a finger is held by whoever worked on it on the latest day" {
  history = aois_set([rework("rin", 5, [:left_ring]), rework("mio", 3, [:left_ring, :left_thumb])])
  expect history.fingers_of("rin") == [:left_ring]
  expect history.fingers_of("mio") == [:left_thumb]
  expect history.fingers_of("aoi").size == 8
}

test "of two repairs on one day, the one that was handed in later counts" {
  history = aois_set([rework("rin", 3, [:left_ring]), rework("mio", 3, [:left_ring])])
  expect history.holder(:left_ring) == "mio"
}

test "a repair takes each finger from its holder, and nothing from the repairer" {
  before = aois_set([rework("mio", 2, [:left_ring]), rework("rin", 3, [:right_ring])])
  after = aois_set(before.reworks + [rework("rin", 4, [:left_little, :left_ring, :right_ring])])
  expect losses(before, after) == [
    Loss { artist_id: "aoi", fingers: [:left_little] },
    Loss { artist_id: "mio", fingers: [:left_ring] },
  ]
}

type Artist = aoi | mio | rin
type Day = Int where 1 <= it <= 4

test "paying each repair's losses leaves everyone with the shares that they hold" (
  commission: u16,
  repairs: List<(Artist, Day, List<Finger>)>,
) {
  var history = aois_set([]), balances = Map<Text, Int>()
  balances["aoi"] = commission
  for (artist, day, fingers) in repairs {
    before = copy history
    history.reworks.push(rework(artist.name, day, fingers))
    for loss in losses(before, history) {
      balances.get_or_insert(loss.artist_id, 0) -= worth(commission, loss.fingers)
      balances.get_or_insert(artist.name, 0) += worth(commission, loss.fingers)
    }
  }

  for artist in Artist.all {
    expect (balances.get(artist.name) else 0) == worth(commission, history.fingers_of(artist.name))
  }
}

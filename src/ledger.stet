// The ledger has a line for each amount that an artist has gained or lost from a set. Earnings are
// sums of its lines, and each line is private to its artist.
import time
import server/private_rows { Private }
import server/store

pub data Line { set_id: Text, yen: Int, counts_on: time.Date }

pub data LineIndexes { set: store.Index<Text>, artist_month: store.Index<(Text, time.Date)> }

pub LineIndexes is store.Indexes<Text, Private<Line>> {
  fn add_keys(edit self, _id: Text, stored: Private<Line>) {
    line = stored.read_for_index(@set)
    @set.add(line.set_id)
    @artist_month.add((stored.owner, line.counts_on.with_day(1)))
  }
}

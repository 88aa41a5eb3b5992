// Proves that paying a repair's losses leaves each artist with the shares that they then hold.
// Picture a table of amounts for one artist, with a row for each loss and a column for each finger.
// A row adds up to what that loss pays them, and a column to the change in what they're due.
part of shares

// A set's history before and after one repair.
pub spec data Handover { before: History, after: History, repairer_id: Text, commission: Size }

pub spec fn only_gains(repairer_id: Text, before: History, after: History) -> Bool {
  every finger: Finger {
    after.last_artist(finger) == before.last_artist(finger)
      or after.last_artist(finger) == repairer_id
  }
}

// The artist may be the one who loses these fingers, the repairer, or neither.
pub spec fn Handover.pays(self, artist_id: Text, loss: Loss) -> Int {
  @sign(artist_id, loss) * loss.fingers.sum(finger => share(@commission, finger))
}

spec fn Handover.sign(self, artist_id: Text, loss: Loss) -> Int {
  (if artist_id == @repairer_id { 1 } else { 0 })
    - (if artist_id == loss.artist_id { 1 } else { 0 })
}

spec fn Handover.change(self, artist_id: Text, finger: Finger) -> Int {
  @after.due_for(@commission, artist_id, finger) - @before.due_for(@commission, artist_id, finger)
}

spec fn Handover.cell(self, artist_id: Text, loss: Loss, finger: Finger) -> Int {
  if loss.artist_id == @before.last_artist(finger) { @change(artist_id, finger) } else { 0 }
}

pub proof fn paying_losses_settles(handover: Handover, all: [Loss], id: Text) {
  require are_losses(all, handover.before, handover.after)
  require only_gains(handover.repairer_id, handover.before, handover.after)
  claim all.sum(loss => handover.pays(id, loss))
    == handover.after.due(handover.commission, id) - handover.before.due(handover.commission, id)

  prove every loss in all {
    handover.pays(id, loss) == Finger.all.sum(finger => handover.cell(id, loss, finger))
  } by {
    row_adds_up(handover, id, loss)
  }

  prove every finger in Finger.all {
    handover.change(id, finger) == all.sum(loss => handover.cell(id, loss, finger))
  }

  sum_by_rows_or_columns(
    all,
    Finger.all,
    (loss, finger) => handover.cell(id, loss, finger),
    loss => handover.pays(id, loss),
    finger => handover.change(id, finger),
  )
}

proof fn row_adds_up(handover: Handover, id: Text, loss: Loss) {
  require is_loss(loss, handover.before, handover.after)
  require only_gains(handover.repairer_id, handover.before, handover.after)
  claim handover.pays(id, loss) == Finger.all.sum(finger => handover.cell(id, loss, finger))

  Handover { before, after, commission, .. } = handover
  filter_sum(
    Finger.all,
    it => loses(loss.artist_id, it, before, after),
    it => share(commission, it),
  )
  sum_scaled(
    Finger.all,
    handover.sign(id, loss),
    it => if loses(loss.artist_id, it, before, after) { share(commission, it) } else { 0 },
    it => handover.cell(id, loss, it),
  )
}

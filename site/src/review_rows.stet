// One entry that's waiting, and the owner's buttons for it.
import calls
import locale
import time
import widgets/dialog
import ../../src/entries { RepairEntry, SetEntry }
import ../../src/review
import ../../src/work { Reason }
import ./layout { Field }
import ./money { yen }
import ./parts { TicketLink }
import ./repair_rows { RepairSummary }

pub view WaitingSet(entry: SetEntry) {
  live details = entry.details
  live decision = calls.deciding_on(entry)

  <li>
    <TicketLink set_id={entry.id} number={@details.ticket}/>
    <div class="about">
      <strong>{entry.artist}</strong>
      <small>
        {@details.customer} if not @details.design.is_blank() { " · {@details.design}" }
      </small>
      <LateNote done_on={@details.done_on} handed_in_at={entry.handed_in_at}/>
    </div>
    <div class="figures">
      <strong>{yen(entry.commission)}</strong>
      <small>"{entry.rate}% of {yen(@details.price)}"</small>
    </div>
    <Decision
      name="set {@details.ticket}"
      on.accept={await Server.review.accept_set(@decision.seen)}
      on.send_back={await Server.review.return_set(@decision.seen, value)}
    />
  </li>
}

pub view WaitingRepair(entry: RepairEntry) {
  live decision = calls.deciding_on(entry)

  <li>
    <RepairSummary entry={entry}>
      <small>"Guaranteed through {locale.date(entry.guaranteed_through, :month_and_day)}"</small>
      <LateNote done_on={entry.details.done_on} handed_in_at={entry.handed_in_at}/>
    </RepairSummary>
    <Decision
      name="{entry.artist}'s repair on {entry.ticket}"
      on.accept={await Server.review.accept_repair(@decision.seen)}
      on.send_back={await Server.review.return_repair(@decision.seen, value)}
    />
  </li>
}

// An artist chooses the day of their work, so the owner should know when that's in the past.
view LateNote(done_on: time.Date, handed_in_at: Moment) {
  handed_in_on = locale.local_date(handed_in_at, "Asia/Tokyo") else return
  days_late = time.days_between(done_on, handed_in_on)

  if days_late > 0 {
    <span class="badge warning">"Handed in {days_late.with_noun("day", "days")} later"</span>
  }
}

view Decision(name: Str, on.accept, on.send_back: Reason) {
  var is_returning = false

  fn send_back(reason: Reason) { await on.send_back(reason) }

  <div class="row controls">
    <button class="small ghost" aria-label="Return {name}" on.click={@is_returning = true}>
      "Return"
    </button>
    <button class="small primary" aria-label="Accept {name}" on.click={await on.accept()}>
      "Accept"
    </button>
  </div>
  if @is_returning {
    <dialog.Dialog aria-label="Return an entry" on.close={@is_returning = false}>
      <form on.submit={await send_back(form)}>
        <h2>"Return {name}"</h2>
        <Field
          label="What should be put right?"
          name="reason"
          required
          autofocus
          autocomplete="off"
        />
        <footer>
          <button type="button" on.click={@is_returning = false}>"Cancel"</button>
          <button class="primary">"Return it"</button>
        </footer>
      </form>
    </dialog.Dialog>
  }
}

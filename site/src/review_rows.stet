// One entry that's waiting or that a leaver has left behind, and the owner's buttons for it.
import calls
import locale
import time
import widgets/dialog
import ../../src/entries { RepairEntry, SetEntry }
import ../../src/repairs
import ../../src/review { Obstacle }
import ../../src/sets
import ../../src/work { Reason }
import ./corrections { RepairCorrections, SetCorrections }
import ./layout { Field }
import ./money { yen }
import ./parts { ReturnReason, TicketLink }
import ./repair_rows { RepairSummary }

pub view WaitingSet(entry: SetEntry, shut_out: List<RepairEntry>) {
  live decision = calls.deciding_on(entry)

  <li>
    <SetSummary entry={entry} shut_out={shut_out}/>
    <Decision
      name="set {entry.details.ticket}"
      on.accept={await Server.review.accept_set(@decision.seen)}
      on.send_back={await Server.review.return_set(@decision.seen, value)}
    />
  </li>
}

pub view WaitingRepair(entry: RepairEntry, obstacle: Obstacle?) {
  live decision = calls.deciding_on(entry)

  <li>
    <RepairWithDates entry={entry}/>
    <Decision
      name="{entry.artist}'s repair on {entry.ticket}"
      obstacle={obstacle}
      on.accept={await Server.review.accept_repair(@decision.seen)}
      on.send_back={await Server.review.return_repair(@decision.seen, value)}
    />
  </li>
}

pub view LeaversSet(entry: SetEntry, shut_out: List<RepairEntry>) {
  live decision = calls.deciding_on(entry)
  live name = "set {entry.details.ticket}"

  <li>
    <SetSummary entry={entry} shut_out={shut_out}>
      <small>"Done on {locale.date(entry.details.done_on)}"</small>
    </SetSummary>
    <LeaversButtons
      name={@name}
      on.accept={await Server.review.accept_set(@decision.seen)}
      on.withdraw={
        if await confirm_withdrawal(@name) { await Server.sets.withdraw(@decision.seen) }
      }
    />
  </li>
}

pub view LeaversRepair(entry: RepairEntry, obstacle: Obstacle?) {
  live decision = calls.deciding_on(entry)
  live name = "{entry.artist}'s repair on {entry.ticket}"

  <li>
    <RepairWithDates entry={entry}/>
    <LeaversButtons
      name={@name}
      obstacle={obstacle}
      on.accept={await Server.review.accept_repair(@decision.seen)}
      on.withdraw={
        if await confirm_withdrawal(@name) { await Server.repairs.withdraw(@decision.seen) }
      }
    />
  </li>
}

fn confirm_withdrawal(take name: Text) -> Bool {
  await dialog.confirm(
    "Withdraw {name}?",
    detail: "It won't be paid, and can't be brought back.",
    accept: "Withdraw it",
    is_destructive: true,
  )
}

// `shut_out` are its repairs that fall outside its guarantee.
view SetSummary(entry: SetEntry, shut_out: List<RepairEntry>, children: view()) {
  details = entry.details

  <TicketLink set_id={entry.id} number={details.ticket}/>
  <div class="about">
    <strong>{entry.artist}</strong>
    <small>
      {details.customer} if not details.design.is_blank() { " · {details.design}" }
    </small>
    children()
    <ReturnReason reason={entry.reason}/>
    <LateNote done_on={details.done_on} handed_in_at={entry.handed_in_at}/>
    if entry.accepted_as is some(was) { <SetCorrections was={was} now={details}/> }
    for repair in shut_out {
      <p class="shut-out">
        "{repair.artist}'s repair of {locale.date(repair.details.done_on, :long)} falls outside its guarantee."
      </p>
    }
  </div>
  <div class="figures">
    <strong>{yen(entry.commission)}</strong>
    <small>"{entry.rate}% of {yen(details.price)}"</small>
  </div>
}

view RepairWithDates(entry: RepairEntry) {
  <RepairSummary entry={entry}>
    <small>"Guaranteed through {locale.date(entry.guaranteed_through, :month_and_day)}"</small>
    <LateNote done_on={entry.details.done_on} handed_in_at={entry.handed_in_at}/>
    if entry.accepted_as is some(was) { <RepairCorrections was={was} now={entry.details}/> }
  </RepairSummary>
}

// An artist chooses the day of their work, so the owner should know when that's in the past.
view LateNote(done_on: time.Date, handed_in_at: Moment) {
  handed_in_on = locale.local_date(handed_in_at, "Asia/Tokyo") else return
  days_late = time.days_between(done_on, handed_in_on)

  if days_late > 0 {
    <span class="badge warning">"Handed in {days_late.with_noun("day", "days")} later"</span>
  }
}

view Decision(name: Str, obstacle: Obstacle? = none, on.accept, on.send_back: Reason) {
  var is_returning = false

  fn send_back(reason: Reason) { await on.send_back(reason) }

  <div class="row controls">
    <button class="small ghost" aria-label="Return {name}" on.click={@is_returning = true}>
      "Return"
    </button>
    if obstacle is some(why) {
      <ObstacleNote obstacle={why}/>
    } else {
      <button class="small primary" aria-label="Accept {name}" on.click={await on.accept()}>
        "Accept"
      </button>
    }
  </div>
  if @is_returning {
    <dialog.Dialog aria-label="Return an entry" on.close={@is_returning = false}>
      <form on.submit={await send_back(form)}>
        <h2>"Return {name}"</h2>
        <Field
          label="What should be put right?"
          name="reason"
          required
          autofocus
          autocomplete="off"
        />
        <footer>
          <button type="button" on.click={@is_returning = false}>"Cancel"</button>
          <button class="primary">"Return it"</button>
        </footer>
      </form>
    </dialog.Dialog>
  }
}

view LeaversButtons(name: Str, obstacle: Obstacle? = none, on.accept, on.withdraw) {
  <div class="row controls">
    <button class="small ghost" aria-label="Withdraw {name}" on.click={await on.withdraw()}>
      "Withdraw"
    </button>
    if obstacle is some(why) {
      <ObstacleNote obstacle={why}/>
    } else {
      <button class="small" aria-label="Accept {name}" on.click={await on.accept()}>
        "Accept"
      </button>
    }
  </div>
}

view ObstacleNote(obstacle: Obstacle) {
  <small class="obstacle">
    match obstacle {
      :outside_guarantee => "It's outside the guarantee."
      :set_not_accepted => "Its set has to be accepted first."
    }
  </small>
}

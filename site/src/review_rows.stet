// One entry that's waiting or that a leaver has left behind, and the owner's buttons for it.
// Review only lists a returned entry if it's a leaver's, so its stage says which it is.
import calls
import locale
import time
import widgets/dialog
import ../../src/entries { RepairEntry, SetEntry, Stage }
import ../../src/repairs
import ../../src/review { Obstacle }
import ../../src/sets
import ../../src/work { Reason }
import ./corrections { RepairCorrections, SetCorrections }
import ./layout { Field }
import ./money { yen }
import ./parts { OwnersReason, TicketLink }
import ./repair_rows { RepairSummary }

// `outside_guarantee` are those of its repairs that have that obstacle.
pub view SetToReview(entry: SetEntry, outside_guarantee: List<RepairEntry>) {
  live decision = calls.deciding_on(entry)
  live name = "set {entry.details.ticket}"

  <li>
    <SetSummary entry={entry} outside_guarantee={outside_guarantee}/>
    <Buttons
      name={@name}
      stage={entry.stage}
      on.accept={await Server.review.accept_set(@decision.seen)}
      on.send_back={await Server.review.return_set(@decision.seen, value)}
      on.withdraw={
        if await confirm_withdrawal(@name) { await Server.sets.withdraw(@decision.seen) }
      }
    />
  </li>
}

pub view RepairToReview(entry: RepairEntry, obstacle: Obstacle?) {
  live decision = calls.deciding_on(entry)
  live name = "{entry.artist}'s repair on {entry.ticket}"

  <li>
    <RepairSummary entry={entry}>
      <small>"Guaranteed through {locale.date(entry.guaranteed_through, :month_and_day)}"</small>
      <LateNote done_on={entry.details.done_on} handed_in_at={entry.handed_in_at}/>
      if entry.accepted_as is some(was) { <RepairCorrections was={was} now={entry.details}/> }
    </RepairSummary>
    <Buttons
      name={@name}
      stage={entry.stage}
      obstacle={obstacle}
      on.accept={await Server.review.accept_repair(@decision.seen)}
      on.send_back={await Server.review.return_repair(@decision.seen, value)}
      on.withdraw={
        if await confirm_withdrawal(@name) { await Server.repairs.withdraw(@decision.seen) }
      }
    />
  </li>
}

fn confirm_withdrawal(take name: Text) -> Bool {
  await dialog.confirm(
    "Withdraw {name}?",
    detail: "It won't be paid, and can't be brought back.",
    accept: "Withdraw it",
    is_destructive: true,
  )
}

view SetSummary(entry: SetEntry, outside_guarantee: List<RepairEntry>) {
  details = entry.details

  <TicketLink set_id={entry.id} number={details.ticket}/>
  <div class="about">
    <strong>{entry.artist}</strong>
    <small>
      {details.customer} if not details.design.is_blank() { " · {details.design}" }
    </small>

    // A waiting set has its day in the heading above it.
    if entry.stage is :returned { <small>"Done on {locale.date(details.done_on)}"</small> }
    <OwnersReason reason={entry.reason}/>
    <LateNote done_on={details.done_on} handed_in_at={entry.handed_in_at}/>
    if entry.accepted_as is some(was) { <SetCorrections was={was} now={details}/> }
    for repair in outside_guarantee {
      <p class="outside-guarantee">
        "{repair.artist}'s repair of {locale.date(repair.details.done_on, :long)} falls outside its guarantee."
      </p>
    }
  </div>
  <div class="figures">
    <strong>{yen(entry.commission)}</strong>
    <small>"{entry.rate}% of {yen(details.price)}"</small>
  </div>
}

// An artist chooses the day of their work, so the owner should know when that's in the past.
view LateNote(done_on: time.Date, handed_in_at: Moment) {
  handed_in_on = locale.local_date(handed_in_at, "Asia/Tokyo") else return
  days_late = time.days_between(done_on, handed_in_on)

  if days_late > 0 {
    <span class="badge warning">"Handed in {days_late.with_noun("day", "days")} later"</span>
  }
}

view Buttons(
  name: Str,
  stage: Stage,
  obstacle: Obstacle? = none,
  on.accept,
  on.send_back: Reason,
  on.withdraw,
) {
  var is_returning = false

  fn send_back(reason: Reason) { await on.send_back(reason) }

  <div class="row controls">
    if stage is :waiting {
      <button class="small ghost" aria-label="Return {name}" on.click={@is_returning = true}>
        "Return"
      </button>
    } else {
      <button class="small ghost" aria-label="Withdraw {name}" on.click={await on.withdraw()}>
        "Withdraw"
      </button>
    }
    match obstacle {
      some(:outside_guarantee) => <small class="obstacle">"It's outside the guarantee."</small>
      some(:set_not_accepted) => <small class="obstacle">"Its set has to be accepted first."</small>
      none => <button
        class="small"
        class.primary={stage is :waiting}
        aria-label="Accept {name}"
        on.click={await on.accept()}
      >
        "Accept"
      </button>
    }
  </div>
  if @is_returning {
    <dialog.Dialog aria-label="Return an entry" on.close={@is_returning = false}>
      <form on.submit={await send_back(form)}>
        <h2>"Return {name}"</h2>
        <Field
          label="What should be put right?"
          name="reason"
          required
          autofocus
          autocomplete="off"
        />
        <footer>
          <button type="button" on.click={@is_returning = false}>"Cancel"</button>
          <button class="primary">"Return it"</button>
        </footer>
      </form>
    </dialog.Dialog>
  }
}

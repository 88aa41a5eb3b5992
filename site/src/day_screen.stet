// An artist's sheet for one day.
import calls
import icons { Icon }
import locale
import time
import widgets/dialog
import ../../src/days { DaySheet }
import ../../src/entries { SetEntry }
import ../../src/sets
import ./layout { Shell }
import ./money { yen }
import ./parts { ChangeButtons, OwnersReason, StageBadge, Stat, Stepper, TicketLink }
import ./repair_rows { RepairRow }
import ./set_forms { NewSetForm, SetEditor }

view DayScreen(day: time.Date? = none) at "/" in Shell {
  live sheet = await Server.days.sheet(day)

  <title>"Day sheet"</title>
  <header>
    <hgroup>
      <h1>
        if @sheet.day == @sheet.today { "Today" } else { "Day sheet" }
      </h1>
      <p>{locale.date(@sheet.day, :full)}</p>
    </hgroup>
    <a class="button" href="/tickets"><Icon name={icons.hand}/>"Enter a repair"</a>
    <Stepper
      unit="day"
      previous="/?day={@sheet.day.plus_days(-1) else @sheet.day}"
      next="/?day={@sheet.day.plus_days(1) else @sheet.day}"
      has_next={@sheet.day < @sheet.today}
    />
  </header>
  for other in @sheet.days_with_returns if other != @sheet.day key "{other}" {
    <p class="alert danger">
      <a href="/?day={other}">
        "Work from {locale.date(other, :month_and_day)} has been returned to you"
      </a>
    </p>
  }
  <DayTotals sheet={@sheet}/>
  <NewSetForm day={@sheet.day} rate={@sheet.rate} guarantee_days={@sheet.guarantee_days}/>
  <section>
    <h2>"Sets"</h2>
    if @sheet.sets.is_empty() {
      <p class="empty">"You haven't handed in any sets for this day."</p>
    }
    <ul class="entries">
      for entry in @sheet.sets { <SetRow entry={entry}/> }
    </ul>
  </section>
  if not @sheet.repairs.is_empty() {
    <section>
      <h2>"Repairs"</h2>
      <ul class="entries">
        for entry in @sheet.repairs { <RepairRow entry={entry}/> }
      </ul>
    </section>
  }
}

// Returned entries don't count until they're handed in again.
view DayTotals(sheet: DaySheet) {
  counted = sheet.sets.filter(set => set.stage is not :returned)

  <dl class="stats">
    <Stat label="Sets">"{counted.size}"</Stat>
    <Stat label="Repairs">"{sheet.repairs.count(repair => repair.stage is not :returned)}"</Stat>
    <Stat label="Sales">{yen(counted.sum(set => set.details.price))}</Stat>
    <Stat label="Commission on sets">{yen(counted.sum(set => set.commission))}</Stat>
  </dl>
}

view SetRow(entry: SetEntry) {
  live details = entry.details
  live decision = calls.deciding_on(entry)
  var is_editing = false

  <li>
    <TicketLink set_id={entry.id} number={@details.ticket}/>
    <div class="about">
      <strong>{@details.customer}</strong>
      <small>{@details.design}</small>
      <OwnersReason reason={entry.reason}/>
    </div>
    <div class="figures">
      <strong>{yen(entry.commission)}</strong>
      <small>"{entry.rate}% of {yen(@details.price)}"</small>
    </div>
    <div class="row controls">
      <StageBadge stage={entry.stage}/>
      if entry.stage is not :accepted {
        <ChangeButtons
          name="set {@details.ticket}"
          on.correct={@is_editing = true}
          on.withdraw={
            if await dialog.confirm(
              "Withdraw ticket {@details.ticket}?",
              accept: "Withdraw it",
              is_destructive: true,
            ) {
              await Server.sets.withdraw(@decision.seen)
            }
          }
        />
      }
    </div>
    if @is_editing {
      <SetEditor entry={entry} on.close={@is_editing = false}/>
    }
  </li>
}

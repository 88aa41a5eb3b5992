// Small views that several screens draw.
import icons { Icon }
import locale
import time
import ../../src/earnings { Totals }
import ../../src/entries { Stage }

pub view StageBadge(stage: Stage) {
  match stage {
    :waiting => <span class="badge warning">"Waiting"</span>
    :returned => <span class="badge danger">"Returned"</span>
    :accepted => <span class="badge success">"Accepted"</span>
  }
}

pub view GuaranteeBadge(through: time.Date, today: time.Date) {
  days_left = time.days_between(today, through)

  if days_left < 0 {
    <span class="badge">"Ended"</span>
  } else if days_left == 0 {
    <span class="badge warning">"Last day"</span>
  } else {
    <span class="badge success">"{days_left.with_noun("day", "days")} left"</span>
  }
}

// Why work was returned or taken back.
pub view OwnersReason(reason: Text?) {
  if reason is some(words) { <p class="reason">"“{words}”"</p> }
}

pub view TicketLink(set_id: Str, number: Str) {
  <a class="ticket" href="/tickets/{set_id}" aria-label="Ticket {number}">{number}</a>
}

// One figure in a `<dl class="stats">`.
pub view Stat(label: Str, children: view()) {
  <div><dt>{label}</dt><dd>children()</dd></div>
}

// Says why a figure has the opposite sign from usual, if any does.
pub view ReversalNote(totals: [Totals]) {
  if totals.any(it => it.set_count < 0 or it.sets < 0 or it.gained < 0 or it.lost > 0) {
    <p class="muted reversal-note">
      "Work that's taken back comes off the figure that it went into. So a minus on sets or gains is pay taken back, and a plus on losses is pay given back."
    </p>
  }
}

// Links to the days or the months on either side.
pub view Stepper(unit: Str, previous: Href, next: Href, has_next: Bool) {
  <div class="row stepper">
    <a class="button icon" href={previous} aria-label="Previous {unit}">
      <Icon name={icons.chevron_left}/>
    </a>
    if has_next {
      <a class="button icon" href={next} aria-label="Next {unit}">
        <Icon name={icons.chevron_right}/>
      </a>
    } else {
      <button class="icon" disabled aria-label="Next {unit}">
        <Icon name={icons.chevron_right}/>
      </button>
    }
  </div>
}

pub view MonthName(month: time.YearMonth, is_closed: Bool) {
  <p>
    {locale.date(month.first_day(), :month_and_year)}
    if is_closed {
      " " <span class="badge"><Icon name={icons.lock}/>"Closed"</span>
    }
  </p>
}

pub view MonthStepper(month: time.YearMonth, has_next: Bool) {
  <Stepper
    unit="month"
    previous="?month={month.plus_months(-1) else month}"
    next="?month={month.plus_months(1) else month}"
    has_next={has_next}
  />
}

// What an artist can do to their own entry. `name` tells a screen reader which entry it is.
pub view ChangeButtons(name: Str, on.correct, on.withdraw) {
  <button class="small" aria-label="Correct {name}" on.click={on.correct()}>"Correct"</button>
  <button class="small ghost" aria-label="Withdraw {name}" on.click={await on.withdraw()}>
    "Withdraw"
  </button>
}

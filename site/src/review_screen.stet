// What's waiting for the owner to accept or return, and what leavers have left behind.
import calls { Seen }
import locale
import time
import widgets/dialog
import ../../src/entries { RepairEntry, SetEntry }
import ../../src/review { Queue }
import ./layout { Shell }
import ./money { yen }
import ./review_rows { RepairToReview, SetToReview }

view ReviewScreen() at "/review" in Shell {
  live queue = await Server.review.queue()
  live left_behind = await Server.review.left_behind()
  live days = Set.of(@queue.sets.map(set => set.details.done_on)).into_list()
  live outside_guarantee = outside_guarantee_by_set([@queue, @left_behind])

  <title>"Review"</title>
  <header>
    <hgroup>
      <h1>"Review"</h1>
      <p>"An entry counts once you accept it. You can take it back on its ticket's page."</p>
    </hgroup>
  </header>
  if @queue.sets.is_empty() and @queue.repairs.is_empty() {
    <p class="empty">"You're all caught up. Nothing is waiting."</p>
  }
  for day in @days key "{day}" {
    <DaysSets
      day={day}
      today={@queue.today}
      sets={@queue.sets.filter(set => set.details.done_on == day)}
      outside_guarantee={@outside_guarantee}
    />
  }
  if not @queue.repairs.is_empty() {
    <section>
      <h2>"Repairs"</h2>
      <ul class="entries">
        for entry in @queue.repairs {
          <RepairToReview entry={entry} obstacle={@queue.obstacles.get(entry.id)}/>
        }
      </ul>
    </section>
  }
  if not @left_behind.sets.is_empty() or not @left_behind.repairs.is_empty() {
    <section>
      <header>
        <hgroup>
          <h2>"Returned to people who have left"</h2>
          <p>"Their accounts are disabled, so accept each entry as it stands, or withdraw it."</p>
        </hgroup>
      </header>
      <ul class="entries">
        for entry in @left_behind.sets {
          <SetToReview entry={entry} outside_guarantee={@outside_guarantee.get(entry.id) else []}/>
        }
        for entry in @left_behind.repairs {
          <RepairToReview entry={entry} obstacle={@left_behind.obstacles.get(entry.id)}/>
        }
      </ul>
    </section>
  }
}

// A set names its repairs that have this obstacle. They may be in the other queue, so they're
// gathered here, once for the whole page.
fn outside_guarantee_by_set(queues: [Queue]) -> Map<Text, List<RepairEntry>> {
  var found = Map<Text, List<RepairEntry>>()
  for queue in queues {
    for repair in queue.repairs {
      if queue.obstacles.get(repair.id) == :outside_guarantee {
        found.get_or_insert(repair.set_id, []).push(repair)
      }
    }
  }

  found
}

view DaysSets(
  day: time.Date,
  today: time.Date,
  sets: List<SetEntry>,
  outside_guarantee: Map<Text, List<RepairEntry>>,
) {
  live date = locale.date(day, if day.year == today.year { :month_and_day } else { :medium })

  <section>
    <header>
      <hgroup>
        <h2>"Sets from {@date}"</h2>
        <p>{totals(sets)}</p>
      </hgroup>
      if sets.size > 1 {
        <button aria-label="Accept all from {@date}" on.click={await accept_all(sets)}>
          "Accept all {sets.size}"
        </button>
      }
    </header>
    <ul class="entries">
      for entry in sets {
        <SetToReview entry={entry} outside_guarantee={outside_guarantee.get(entry.id) else []}/>
      }
    </ul>
  </section>
}

fn totals(sets: [SetEntry]) -> Text {
  "{yen(sets.sum(set => set.details.price))} in sales, {yen(sets.sum(set => set.commission))} in commission"
}

// This takes the sets as they were when the question was asked. One that arrives meanwhile goes on
// waiting, and the server refuses one that has changed.
fn accept_all(take sets: List<SetEntry>) {
  if not await dialog.confirm(
    "Accept {sets.size} sets?",
    detail: "They come to {totals(sets)}.",
    accept: "Accept them",
  ) {
    return
  }

  // allow(unchecked-edit): these are the sets that the question was about.
  for entry in sets { await Server.review.accept_set(Seen.of(entry)) }
}

// The owner adds to an artist's pay, or takes from it.
import calls
import locale
import time
import widgets/dialog
import ../../share/amounts
import ../../src/adjustments
import ../../src/ledger { AdjustmentAmount }
import ../../src/work { Reason }
import ./layout { Field }

// Give this a key of the artist and the month, so that its dialog closes if either changes.
pub view AdjustButton(artist_id: Text, artist: Str, month: time.YearMonth) {
  var is_open = false

  fn add(yen: Text, reason: Reason) {
    await Server.adjustments.add(artist_id, month, checked_amount(yen), reason)
    @is_open = false
  }

  <button on.click={@is_open = true}>"Adjust pay"</button>
  if @is_open {
    <dialog.Dialog aria-label="Add an adjustment" on.close={@is_open = false}>
      <form on.submit={await add(form)}>
        <hgroup>
          <h2>"Adjust {artist}'s pay"</h2>
          <p>{locale.date(month.first_day(), :month_and_year)}</p>
        </hgroup>
        <p class="muted">
          "This changes only this artist's pay. If you accepted an entry by mistake, take it back on its ticket's page instead. To take an amount off, begin it with a minus sign."
        </p>

        // A number field would drop the characters that it doesn't know, and a numeric keypad may
        // have no minus.
        <Field label="Amount (¥)" name="yen" required autofocus autocomplete="off"/>
        <Field label="Reason, which the artist will see" name="reason" required autocomplete="off"/>
        <footer>
          <button type="button" on.click={@is_open = false}>"Cancel"</button>
          <button class="primary">"Add it"</button>
        </footer>
      </form>
    </dialog.Dialog>
  }
}

fn checked_amount(entered: Str) -> AdjustmentAmount {
  if amounts.parse(entered) is some(yen) and AdjustmentAmount.of(yen) is some(amount) {
    return amount
  }

  fail calls.invalid(
    "Enter an amount of up to ¥1,000,000 either way, in digits with no spaces, as in 1,200 or −500.",
    field: "yen",
  )
}

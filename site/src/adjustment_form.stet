// The owner adds to an artist's pay, or takes from it.
import time
import widgets/dialog
import ../../src/adjustments
import ./layout { Field }

pub view AdjustButton(artist_id: Text, month: time.YearMonth) {
  var is_open = false

  <button on.click={@is_open = true}>"Adjust pay"</button>
  if @is_open {
    <dialog.Dialog aria-label="Add an adjustment" on.close={@is_open = false}>
      <form
        on.submit={
          await Server.adjustments.add(artist_id, month, form)
          @is_open = false
        }
      >
        <h2>"Add an adjustment"</h2>
        <p class="muted">
          "This changes only this artist's pay. If you accepted an entry by mistake, take it back on its ticket's page instead. To take an amount off, begin it with a minus sign."
        </p>
        <Field label="Amount (¥)" name="yen" type="number" required autofocus/>
        <Field label="Reason, which the artist will see" name="reason" required autocomplete="off"/>
        <footer>
          <button type="button" on.click={@is_open = false}>"Cancel"</button>
          <button class="primary">"Add it"</button>
        </footer>
      </form>
    </dialog.Dialog>
  }
}

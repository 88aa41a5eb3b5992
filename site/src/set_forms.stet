// Handing in a set, and correcting one.
import editing { Draft }
import time
import widgets/dialog
import widgets/toasts
import ../../src/entries { SetEntry }
import ../../src/sets
import ./layout { Field }
import ./parts { OwnersReason }

pub view NewSetForm(day: time.Date, rate: Int, guarantee_days: Int) {
  <form
    class="card"
    on.submit={
      // allow(unchecked-edit): this only adds a set, and the day is the sheet's own.
      _ = await Server.sets.hand_in(form)
      form.reset()
      toasts.show("The set has been handed in.", kind: :success)
      Window.focus("new-ticket")
    }
  >
    <h2>"Hand in a set"</h2>
    <input type="hidden" name="done_on" value="{day}"/>
    <div class="set-fields">
      <Field label="Ticket" id="new-ticket" name="ticket" required autocomplete="off"/>
      <Field label="Customer" name="customer" required autocomplete="off"/>
      <Field label="Price (¥)" name="price" inputmode="numeric" required autocomplete="off"/>
      <Field label="Design" name="design" placeholder="Optional"/>
    </div>
    <div class="row">
      <button class="primary">"Hand in"</button>
      <small class="muted">"{rate}% commission · {guarantee_days}-day guarantee"</small>
    </div>
  </form>
}

pub view SetEditor(entry: SetEntry, on.close) {
  var draft = Draft.of(entry.details)

  <dialog.Dialog aria-label="Correct a set" on.close={on.close()}>
    <form
      edits={edit @draft}
      key={entry.id}
      on.submit={
        await Server.sets.correct(entry.id, form)
        on.close()
      }
    >
      <h2>"Correct a set"</h2>
      <OwnersReason reason={entry.reason}/>
      <Field label="Ticket" value={edit @draft.ticket} required/>
      <Field label="Customer" value={edit @draft.customer} required/>
      <Field label="Price (¥)" value={edit @draft.price} inputmode="numeric" required/>
      <Field label="Design" value={edit @draft.design}/>
      <Field label="Done on" type="date" value={edit @draft.done_on} required/>
      <footer>
        <button type="button" on.click={on.close()}>"Cancel"</button>
        <button class="primary">"Hand in again"</button>
      </footer>
    </form>
  </dialog.Dialog>
}

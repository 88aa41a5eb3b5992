// Handing in a repair, and correcting one.
import editing { Draft }
import widgets/dialog
import widgets/toasts
import ../../share/fingers { Finger }
import ../../src/entries { RepairDetails, RepairEntry }
import ../../src/repairs
import ../../src/tickets { Holder, Ticket }
import ./hands { Hands, finger_names }
import ./layout { Field }
import ./parts { OwnersReason }

pub view NewRepairForm(set_id: Text, ticket: Ticket) {
  var draft = Draft<RepairDetails>.blank().preset((edit new) => new.done_on.set(ticket.today))

  <form
    edits={edit @draft}
    key={set_id}
    on.submit={
      _ = await Server.repairs.hand_in(set_id, form)
      form.reset()
      toasts.show("The repair has been handed in.", kind: :success)
    }
  >
    <h2>"Which fingers did you redo?"</h2>
    <RepairFields repair={edit @draft} holders={ticket.holders}/>
    <div class="row">
      <button class="primary">"Hand in repair"</button>
      <small class="muted">"No money moves until the owner accepts it."</small>
    </div>
  </form>
}

pub view RepairEditor(entry: RepairEntry, on.close) {
  live ticket = Server.tickets.one(entry.set_id)
  var draft = Draft.of(entry.details)

  <dialog.Dialog class="repair-editor" aria-label="Correct a repair" on.close={on.close()}>
    <form
      edits={edit @draft}
      key={entry.id}
      on.submit={
        await Server.repairs.correct(entry.id, form)
        on.close()
      }
    >
      <h2>"Correct a repair"</h2>
      <OwnersReason reason={entry.reason}/>
      if @ticket is some(ticket) {
        <RepairFields repair={edit @draft} holders={ticket.holders}/>
      }
      <footer>
        <button type="button" on.click={on.close()}>"Cancel"</button>
        <button class="primary">"Hand in again"</button>
      </footer>
    </form>
  </dialog.Dialog>
}

view RepairFields(edit repair: Draft<RepairDetails>, holders: List<Holder>) {
  live chosen = @repair.fingers.value() else []
  live ticked = Finger.all.filter(finger => @chosen.has(finger))

  <Hands holders={holders}>
    view control(finger) {
      <input
        type="checkbox"
        aria-label={finger.label}
        value={finger}
        checked={edit @repair.fingers}
      />
    }
  </Hands>
  <p class="ticked muted" role="status">
    if @ticked.is_empty() { "Tap each finger to tick it." } else { {finger_names(@ticked)} }
  </p>
  <div class="repair-fields">
    <Field label="Done on" type="date" value={edit @repair.done_on} required/>
    <Field label="Note" value={edit @repair.note} placeholder="Optional"/>
  </div>
}

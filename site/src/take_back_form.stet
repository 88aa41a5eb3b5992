// The owner takes back an accepted entry, having seen what that does to everyone's pay.
import calls
import locale
import widgets/dialog
import ../../src/take_backs { TakeBack }
import ./layout { Field }
import ./money { Change }

pub view TakeBackButton(id: Text, name: Str, artist: Str) {
  var is_open = false

  <button class="small" aria-label="Take back {name}" on.click={@is_open = true}>
    "Take back"
  </button>
  if @is_open {
    <TakeBackDialog id={id} name={name} artist={artist} on.close={@is_open = false}/>
  }
}

view TakeBackDialog(id: Text, name: Str, artist: Str, on.close) {
  live preview = Server.take_backs.preview(id)

  if @preview is some(some(shown)) {
    <dialog.Dialog aria-label="Take back an entry" on.close={on.close()}>
      <TakeBackForm shown={shown} name={name} artist={artist} on.close={on.close()}/>
    </dialog.Dialog>
  }
}

view TakeBackForm(shown: TakeBack, name: Str, artist: Str, on.close) {
  live decision = calls.deciding_on(shown)

  <form
    on.submit={
      await Server.take_backs.confirm(@decision.seen, form)
      on.close()
    }
  >
    <h2>"Take back {name}"</h2>
    <p class="muted">
      "It will be returned to {artist}."
      if shown.repairs_to_wait > 0 {
        " {shown.repairs_to_wait.with_noun("accepted repair", "accepted repairs")} will go back to waiting."
      }
      if shown.changes.is_empty() { " Nobody's pay will change." }
    </p>
    if not shown.changes.is_empty() {
      <ul class="list pay-changes" aria-label="Changes to pay">
        for at, change in shown.changes key at {
          <li>
            <div>
              <span>{change.artist}</span>
              <small>{locale.date(change.month.first_day(), :month_and_year)}</small>
            </div>
            <strong><Change amount={change.yen}/></strong>
          </li>
        }
      </ul>
    }
    <Field label="What should be put right?" name="reason" required autofocus autocomplete="off"/>
    <footer>
      <button type="button" on.click={on.close()}>"Cancel"</button>
      <button class="danger">"Take it back"</button>
    </footer>
  </form>
}

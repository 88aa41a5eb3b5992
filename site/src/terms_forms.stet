// The salon's usual terms, and an artist's own rate.
import editing { Draft }
import widgets/dialog
import widgets/toasts
import ../../src/people { Person }
import ../../src/terms { OwnRate, UsualTerms }
import ./layout { Field }

pub view TermsForm(current: UsualTerms) {
  var draft = Draft.of(current)

  <form
    class="card"
    edits={edit @draft}
    key={1}
    on.submit={
      await Server.terms.change(form)
      toasts.show("The terms have been saved.", kind: :success)
    }
  >
    <h2>"Terms"</h2>
    <Field label="Usual commission (%)" value={edit @draft.rate} inputmode="numeric" required/>
    <Field
      label="Guarantee (days)"
      value={edit @draft.guarantee_days}
      inputmode="numeric"
      required
    />
    <p class="muted">
      "These apply to sets that are handed in from now on. To change the rate on one that's waiting, return it to be handed in again."
    </p>
    <button>"Save terms"</button>
  </form>
}

pub view RateEditor(person: Person, on.close) {
  var draft = Draft.of(OwnRate { rate: person.own_rate })

  <dialog.Dialog aria-label="Set a rate" on.close={on.close()}>
    <form
      edits={edit @draft}
      key={person.id}
      on.submit={
        await Server.terms.set_own_rate(person.id, form)
        on.close()
      }
    >
      <h2>"{person.name}'s commission"</h2>
      <Field label="Own rate (%)" value={edit @draft.rate} inputmode="numeric" autofocus/>
      <p class="muted">"Leave it blank for the salon's usual rate."</p>
      <footer>
        <button type="button" on.click={on.close()}>"Cancel"</button>
        <button class="primary">"Save rate"</button>
      </footer>
    </form>
  </dialog.Dialog>
}

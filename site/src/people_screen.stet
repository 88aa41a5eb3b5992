// The salon's people and terms. For anyone but an owner the queries are refused.
import avatar { Avatar }
import icons { Icon }
import extra/data_table
import widgets/menus
import widgets/toasts
import ../../src/people { Person }
import ../../src/terms
import ./layout { Field, Shell }
import ./terms_forms { RateEditor, TermsForm }

view PeopleScreen() at "/salon" in Shell {
  live everyone = await Server.people.list()
  live current = await Server.terms.current()

  <title>"Salon"</title>
  <header><h1>"Salon"</h1></header>
  <PeopleTable everyone={@everyone} usual_rate={@current.rate}/>
  <div class="columns">
    <TermsForm current={@current}/>
    <InviteForm/>
  </div>
}

view PeopleTable(everyone: List<Person>, usual_rate: Int) {
  var rating_id: Text? = none
  live columns = [
    data_table.column("name", "Name"),
    data_table.column("role", "Role"),
    data_table.column("own_rate", "Commission"),
    data_table.actions_column("Manage"),
  ]
  live table =
    data_table.table(everyone, person => person.id, @columns, default_sort: "name", is_paged: false)

  <data_table.Table table={@table} label="People">
    view cell(person, field) {
      match field {
        "name" => <span class="person">
          <Avatar name={person.name}/><span>{person.name}<small>{person.email}</small></span>
        </span>
        "role" => {
          if person.role is :owner { "Owner " } else { "Artist " }
          if person.is_invited { <span class="badge">"Invited"</span> }
          if person.is_disabled { <span class="badge danger">"Disabled"</span> }
        }
        "own_rate" => if person.own_rate is some(rate) {
          "{rate}%"
        } else {
          <span class="muted">"{usual_rate}% (usual)"</span>
        }
        "actions" => <PersonMenu person={person} on.set_rate={@rating_id = person.id}/>
        else => "{@table.cell_text(person, field)}"
      }
    }
  </data_table.Table>
  if everyone.first_where(person => @rating_id == person.id) is some(person) {
    <RateEditor person={person} on.close={@rating_id = none}/>
  }
}

view PersonMenu(person: Person, on.set_rate) {
  <menus.Menu class="ghost icon" aria-label="Manage {person.name}">
    view label() { <Icon name={icons.ellipsis}/> }
    <menus.MenuItem on.click={on.set_rate()}>"Set their rate"</menus.MenuItem>
    <menus.MenuLink href="/payroll/{person.id}">"See their earnings"</menus.MenuLink>
    if person.may_change { <AccountItems person={person}/> }
  </menus.Menu>
}

view AccountItems(person: Person) {
  if person.role is :owner {
    <menus.MenuItem on.click={await Server.people.set_role(person.id, :artist)}>
      "Make an artist"
    </menus.MenuItem>
  } else {
    <menus.MenuItem on.click={await Server.people.set_role(person.id, :owner)}>
      "Make an owner"
    </menus.MenuItem>
  }
  <menus.MenuItem on.click={await Server.people.set_disabled(person.id, not person.is_disabled)}>
    if person.is_disabled { "Enable account" } else { "Disable account" }
  </menus.MenuItem>
  if person.is_invited {
    <menus.MenuItem on.click={await Server.people.withdraw(person.id)}>
      "Withdraw invitation"
    </menus.MenuItem>
  }
}

view InviteForm() {
  <form
    class="card"
    on.submit={
      await Server.people.invite(form)
      form.reset()
      toasts.show("The invitation is on its way.", kind: :success)
    }
  >
    <h2>"Invite someone"</h2>
    <Field label="Their name" name="name" required autocomplete="off"/>
    <Field label="Their email" name="email" type="email" required autocomplete="off"/>
    <label>
      "Their role"
      <select name="role">
        <option value="artist">"Artist"</option>
        <option value="owner">"Owner"</option>
      </select>
    </label>
    <p class="muted">"An owner sees everyone's pay, and can demote or disable any other owner."</p>
    <button class="primary">"Invite"</button>
  </form>
}

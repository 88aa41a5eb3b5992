// An artist's sheet for one day.
import ../../src/sets
import ./layout { Layout }

view DayScreen() at "/" in Layout {
  live tickets = await Server.sets.todays_tickets()

  <header>
    <h1>"Today"</h1>
    <button on.click={Server.sign_out("/")}>"Sign out"</button>
  </header>
  <ul class="list">
    for ticket in @tickets { <li>{ticket}</li> }
  </ul>
}

// An artist's sheet for one day.
import ../../src/sets
import ./layout { Shell }

view DayScreen() at "/" in Shell {
  live tickets = await Server.sets.todays_tickets()

  <header>
    <h1>"Today"</h1>
  </header>
  <ul class="list">
    for ticket in @tickets { <li>{ticket}</li> }
  </ul>
}

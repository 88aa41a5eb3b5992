// One ticket: its guarantee, who holds each finger's share, and its repairs.
import locale
import ../../src/tickets { Ticket }
import ./hands { Hands, Swatch, finger_names }
import ./layout { Shell }
import ./money { yen }
import ./parts { GuaranteeBadge, StageBadge }
import ./repair_rows { RepairRow }

view TicketScreen(id: Text) at "/tickets/{id}" in Shell {
  live ticket = await Server.tickets.one(id)

  <title>"Ticket {@ticket.number}"</title>
  <header>
    <hgroup>
      <h1>{@ticket.customer}</h1>
      <p>
        "Ticket {@ticket.number} · {if @ticket.design.is_blank() { "Set" } else { @ticket.design }} "
        "by {@ticket.artist} on {locale.date(@ticket.done_on)}"
      </p>
    </hgroup>
  </header>
  <div class="columns">
    <div class="card stack wide"><Hands holders={@ticket.holders}/></div>
    <div class="stack">
      <GuaranteeCard ticket={@ticket}/>
      <SharesCard ticket={@ticket}/>
    </div>
  </div>
  <section>
    <h2>"Repairs"</h2>
    if @ticket.repairs.is_empty() { <p class="empty">"This set hasn't needed a repair."</p> }
    <ul class="entries">
      for entry in @ticket.repairs { <RepairRow entry={entry}/> }
    </ul>
  </section>
}

view GuaranteeCard(ticket: Ticket) {
  <div class="card stack">
    <div class="row">
      <h2>"Guarantee"</h2>
      <span class="end">
        <GuaranteeBadge through={ticket.guaranteed_through} today={ticket.today}/>
      </span>
    </div>
    <p class="muted">
      "Its last day is {locale.date(ticket.guaranteed_through)}. A repair doesn't extend it."
    </p>
  </div>
}

view SharesCard(ticket: Ticket) {
  <div class="card stack">
    <div class="row">
      <h2>"Shares"</h2>
      <span class="end"><StageBadge stage={ticket.stage}/></span>
    </div>
    <ul class="list shares">
      for position, holder in ticket.holders {
        <li>
          <Swatch position={position} name={holder.name}/>
          <div>
            <span>"{holder.name}, {holder.fingers.size} of 10"</span>
            if position > 0 { <small>{finger_names(holder.fingers)}</small> }
          </div>
          if holder.yen is some(amount) { <strong>{yen(amount)}</strong> }
        </li>
      }
      if ticket.commission is some(commission) and ticket.price is some(price) {
        <li><div>"Commission on {yen(price)}"</div><strong>{yen(commission)}</strong></li>
      }
    </ul>
  </div>
}

// One ticket: its guarantee, who holds each finger's share, and its repairs.
import locale
import ../../src/tickets { Ticket }
import ./hands { Hands, Swatch, finger_names }
import ./layout { Shell }
import ./money { yen }
import ./parts { GuaranteeBadge, OwnersReason, StageBadge }
import ./repair_forms { NewRepairForm }
import ./repair_rows { RepairRow }
import ./take_back_form { TakeBackButton }

view TicketScreen(id: Text) at "/tickets/{id}" in Shell {
  live ticket = await Server.tickets.one(id)

  <title>"Ticket {@ticket.number}"</title>
  <header>
    <hgroup>
      <h1>{@ticket.customer}</h1>
      <p>
        "Ticket {@ticket.number} · {if @ticket.design.is_blank() { "Set" } else { @ticket.design }} "
        "by {@ticket.artist} on {locale.date(@ticket.done_on)}"
      </p>
    </hgroup>
  </header>
  <div class="ticket-cards">
    <GuaranteeCard ticket={@ticket}/>
    <HandsCard set_id={id} ticket={@ticket}/>
    <SharesCard set_id={id} ticket={@ticket}/>
  </div>
  <section>
    <h2>"Repairs"</h2>
    if @ticket.repairs.is_empty() { <p class="empty">"This set hasn't needed a repair."</p> }
    <ul class="entries">
      for entry in @ticket.repairs {
        <RepairRow entry={entry}>
          if @ticket.may_take_back and entry.stage is :accepted {
            day = locale.date(entry.details.done_on, :month_and_day)

            <TakeBackButton
              id={entry.id}
              name="{entry.artist}'s repair of {day}"
              artist={entry.artist}
            />
          }
        </RepairRow>
      }
    </ul>
  </section>
}

view HandsCard(set_id: Text, ticket: Ticket) {
  var is_entering_late = false

  <div class="card stack hands-card">
    if ticket.today <= ticket.guaranteed_through or @is_entering_late {
      <NewRepairForm set_id={set_id} ticket={ticket}/>
    } else {
      <h2>"The guarantee has ended"</h2>
      <Hands holders={ticket.holders}/>
      <button on.click={@is_entering_late = true}>"Enter a repair that was done in time"</button>
    }
  </div>
}

view GuaranteeCard(ticket: Ticket) {
  <div class="card stack">
    <div class="row">
      <h2>"Guarantee"</h2>
      <span class="end">
        <GuaranteeBadge through={ticket.guaranteed_through} today={ticket.today}/>
      </span>
    </div>
    <p class="muted">
      "Its last day is {locale.date(ticket.guaranteed_through)}. A repair doesn't extend it."
    </p>
  </div>
}

view SharesCard(set_id: Text, ticket: Ticket) {
  <div class="card stack">
    <div class="row">
      <h2>"Shares"</h2>
      <span class="end"><StageBadge stage={ticket.stage}/></span>
    </div>
    <ul class="list shares">
      for position, holder in ticket.holders {
        <li>
          <Swatch position={position} name={holder.name}/>
          <div>
            <span>"{holder.name}, {holder.fingers.size} of 10"</span>
            if position > 0 { <small>{finger_names(holder.fingers)}</small> }
          </div>
          if holder.yen is some(amount) { <strong>{yen(amount)}</strong> }
        </li>
      }
      if ticket.commission is some(commission) and ticket.price is some(price) {
        <li><div>"Commission on {yen(price)}"</div><strong>{yen(commission)}</strong></li>
      }
    </ul>
    <OwnersReason reason={ticket.reason}/>
    if ticket.may_take_back and ticket.stage is :accepted {
      <TakeBackButton id={set_id} name="set {ticket.number}" artist={ticket.artist}/>
    }
  </div>
}

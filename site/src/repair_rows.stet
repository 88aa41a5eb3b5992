// A repair in a list.
import calls
import locale
import widgets/dialog
import ../../src/entries { Move, RepairEntry }
import ../../src/repairs
import ./hands { finger_names }
import ./money { yen }
import ./parts { ChangeButtons, OwnersReason, StageBadge, TicketLink }
import ./repair_forms { RepairEditor }

// `children` are more buttons.
pub view RepairRow(entry: RepairEntry, children: view()) {
  live decision = calls.deciding_on(entry)
  var is_editing = false

  <li>
    <RepairSummary entry={entry}/>
    <div class="row controls">
      <StageBadge stage={entry.stage}/>
      children()
      if entry.may_change {
        <ChangeButtons
          name="repair on {entry.ticket}"
          on.correct={@is_editing = true}
          on.withdraw={
            if await dialog.confirm(
              "Withdraw this repair?",
              accept: "Withdraw it",
              is_destructive: true,
            ) {
              await Server.repairs.withdraw(@decision.seen)
            }
          }
        />
      }
    </div>
    if @is_editing {
      <RepairEditor entry={entry} on.close={@is_editing = false}/>
    }
  </li>
}

pub view RepairSummary(entry: RepairEntry, children: view()) {
  details = entry.details

  <TicketLink set_id={entry.set_id} number={entry.ticket}/>
  <div class="about">
    <strong>"{entry.artist} redid {details.fingers.size.with_noun("finger", "fingers")}"</strong>
    <small>"{entry.customer} · {locale.date(details.done_on, :month_and_day)}"</small>
    <small>{finger_names(details.fingers)}</small>
    if not details.note.is_blank() { <small><i>{details.note}</i></small> }
    <OwnersReason reason={entry.reason}/>
    children()
  </div>
  <div class="figures">
    for i, move in entry.moves key i { <MoveFigure move={move}/> }
    if entry.moves.is_empty() { <small>"No money moves"</small> }
  </div>
}

view MoveFigure(move: Move) {
  <div class="move">
    if move.yen is some(amount) {
      <strong>{yen(amount)}</strong>
    } else {
      {move.finger_count.with_noun("finger", "fingers")}
    }
    <span class="muted">" from {move.from}"</span>
  </div>
}

// A repair in a list.
import locale
import ../../src/entries { Move, RepairEntry }
import ./hands { finger_names }
import ./money { yen }
import ./parts { ReturnReason, StageBadge, TicketLink }

pub view RepairRow(entry: RepairEntry) {
  <li>
    <RepairSummary entry={entry}/>
    <div class="row controls"><StageBadge stage={entry.stage}/></div>
  </li>
}

pub view RepairSummary(entry: RepairEntry) {
  details = entry.details

  <TicketLink set_id={entry.set_id} number={entry.ticket}/>
  <div class="about">
    <strong>"{entry.artist} redid {details.fingers.size.with_noun("finger", "fingers")}"</strong>
    <small>"{entry.customer} · {locale.date(details.done_on, :month_and_day)}"</small>
    <small>{finger_names(details.fingers)}</small>
    if not details.note.is_blank() { <small><i>{details.note}</i></small> }
    <ReturnReason reason={entry.reason}/>
  </div>
  <div class="figures">
    for i, move in entry.moves key i { <MoveFigure move={move}/> }
    if entry.moves.is_empty() { <small>"No money moves"</small> }
  </div>
}

view MoveFigure(move: Move) {
  <div class="move">
    if move.yen is some(amount) { <strong>{yen(amount)}</strong> } else { "Shares" }
    <span class="muted">" from {move.from}"</span>
  </div>
}

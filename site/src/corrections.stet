// What has been corrected in an entry since it was last accepted.
import locale
import ../../src/entries { RepairDetails, SetDetails }
import ./hands { finger_names }
import ./money { yen }

data Detail { key label: Text, was: Text, now: Text }

pub view SetCorrections(was: SetDetails, now: SetDetails) {
  live details = [
    Detail { label: "Ticket", was: was.ticket, now: now.ticket },
    Detail { label: "Customer", was: was.customer, now: now.customer },
    Detail { label: "Design", was: was.design, now: now.design },
    Detail { label: "Price", was: yen(was.price), now: yen(now.price) },
    Detail { label: "Day", was: locale.date(was.done_on), now: locale.date(now.done_on) },
  ]

  <Corrections details={@details}/>
}

pub view RepairCorrections(was: RepairDetails, now: RepairDetails) {
  live details = [
    Detail { label: "Fingers", was: finger_names(was.fingers), now: finger_names(now.fingers) },
    Detail { label: "Day", was: locale.date(was.done_on), now: locale.date(now.done_on) },
    Detail { label: "Note", was: was.note, now: now.note },
  ]

  <Corrections details={@details}/>
}

view Corrections(details: [Detail]) {
  corrected = details.filter(it => it.was != it.now)

  <div class="corrections">
    <span class="badge primary">"Accepted before"</span>
    for detail in corrected {
      <small>
        "{detail.label}: " <del>{or_none(detail.was)}</del> " → " <ins>{or_none(detail.now)}</ins>
      </small>
    }
    if corrected.is_empty() { <small>"Nothing has been corrected since."</small> }
  </div>
}

fn or_none(text: Str) -> Text {
  if text.is_blank() { "(none)" } else { text }
}

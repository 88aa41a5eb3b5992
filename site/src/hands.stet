// A customer's hands, with each nail painted in the color of the artist who holds its share.
import ../../share/fingers { Finger }
import ../../src/tickets { Holder }

// `control` is drawn in each finger's label, so that a checkbox there is ticked by the whole
// finger.
pub view Hands(holders: List<Holder>, control: view(Finger)) {
  <div class="hands">
    for side in 0..2 {
      <div class="hand" class.right={side == 1}>
        for finger in Finger.all if Int(finger) / 5 == side {
          position = holders.find_where(holder => holder.fingers.has(finger)) else continue
          name = holders[position].name

          <label class="finger {finger.name}" data-tip="{finger.label}: {name}">
            control(finger)
            <span class="nail polish-{position % 6}" aria-hidden="true">{initial(name)}</span>
            <span class="tick" aria-hidden="true">"✓"</span>
          </label>
        }
        <span class="palm">
          if side == 0 { "Left" } else { "Right" }
        </span>
      </div>
    }
  </div>
}

// The key to the nails' colors.
pub view Swatch(position: Int, name: Str) {
  <span class="swatch polish-{position % 6}" aria-hidden="true">{initial(name)}</span>
}

fn initial(name: Str) -> Text {
  for letter in name.trim().chars { return "{letter}" }
  ""
}

pub fn finger_names(fingers: [Finger]) -> Text {
  if fingers.size == Finger.all.size { return "All ten fingers" }
  fingers.map(finger => Text(finger.label)).join(" · ")
}

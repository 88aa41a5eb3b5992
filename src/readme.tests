// README.md's example, from where its artists have signed in.
import test_tabs
import server/scenarios
import ./helpers { new_salon, table_rows }
import ./main { play }

test "a set is handed in and repaired, and both artists are paid" with scenarios, test_tabs {
  play(() => {
    (owner, aoi, mio) = new_salon()
    aois = aoi.open_tab("/")
    aois.type("Ticket", "101")
    aois.type("Customer", "Yui")
    aois.type("Price (¥)", "10000")
    aois.click("Hand in")

    mios = mio.open_tab("/")
    for label in ["Tickets", "101", "Left ring", "Left thumb", "Hand in repair"] {
      mios.click(label)
    }

    office = owner.open_tab("/review")
    for label in ["Accept set 101", "Accept mio's repair on 101", "Payroll"] { office.click(label) }

    // Each name comes after its avatar's letter.
    expect table_rows(office) == [
      "Artist | Sets | From sets | Gained | Lost | Adjusted | To pay",
      "a aoi | 1 | ¥4,000 | ¥0 | −¥800 | ¥0 | ¥3,200",
      "m mio | 0 | ¥0 | +¥800 | ¥0 | ¥0 | ¥800",
    ]
  })
}

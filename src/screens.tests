// Reads back each screen's figures, with their labels, for one month that was worked out by hand.
import calls { Edit, Seen }
import test_tabs { BrowserTab, css }
import server/scenarios { move_clock }
import ../share/fingers { Finger }
import ./adjustments
import ./entries { RepairDetails }
import ./helpers {
  accept_all, artist, close_month, hand_in, id_of, invited, month_of, on, redo, send_back,
  signed_in, stats, table_rows,
}
import ./main { play }
import ./repairs
import ./terms { OwnRate }
import ./review

with scenarios, test_tabs

// This is all entered just after March has ended in Tokyo, while it's still March in UTC.
fn work_through_march() {
  move_clock(24h * 30 + 7h)
  (owner, aoi) = (signed_in("owner"), artist("aoi"))
  ((mio, mio_id), (rin, rin_id)) = (invited("mio"), invited("rin"))
  _ = owner.send(
    Server.terms.set_own_rate(mio_id, Edit.of(OwnRate { rate: none }, OwnRate { rate: 50 }))
  )

  // Aoi's commission is ¥4,012, so its first two fingers are worth ¥402, and the others ¥401.
  (aois, mios) = (
    hand_in(aoi, "101", "2027-03-25", price: 10_030),
    hand_in(mio, "102", "2027-03-31", price: 6_000),
  )
  _ = redo(mio, aois, [:left_little, :left_ring, :left_middle], "2027-03-29")
  _ = redo(rin, aois, [:left_little, :right_ring], "2027-03-30")
  _ = redo(mio, aois, [:left_thumb], "2027-03-31")
  _ = redo(mio, mios, [:right_thumb], "2027-03-31")
  accept_all(owner)
  owner.send(Server.adjustments.add(mio_id, month_of("2027-03"), 250, "Stayed late"))
  owner.send(Server.adjustments.add(rin_id, month_of("2027-03"), -2_000, "Advance"))

  // None of these counts yet.
  send_back(owner, hand_in(mio, "103", "2027-03-31", price: 900))
  _ = hand_in(mio, "104", "2027-03-31", price: 7_000)
  _ = redo(mio, aois, Finger.all[1..], "2027-03-26")
  _ = redo(mio, mios, Finger.all, "2027-03-31")
  _ = aoi.send(Server.repairs.hand_in(mios, RepairDetails {
    fingers: [:left_ring],
    done_on: on("2027-03-31"),
    note: "Lifting",
  }))
}

test "an artist's earnings" {
  play(() => {
    work_through_march()
    tab = signed_in("mio").open_tab("/earnings")
    expect tab.is_visible("April 2027")
    tab.click("Previous month")
    expect stats(tab) == [
      "Total: ¥4,454",
      "From 1 set: ¥3,000",
      "Gained by repairs: +¥1,606",
      "Lost to repairs: −¥402",
      "Adjustments: +¥250",
    ]
    expect table_rows(tab) == [
      "Work | Day | Ticket | Customer | Amount",
      "Full set | Mar 31 | 102 | Sato Yui | ¥3,000",
      "Redid 1 finger for aoi | Mar 31 | 101 | Sato Yui | +¥401",
      "Adjustment: Stayed late | Mar 31 |  |  | +¥250",
      "1 finger redone by rin | Mar 30 | 101 | Sato Yui | −¥402",
      "Redid 3 fingers for aoi | Mar 29 | 101 | Sato Yui | +¥1,205",
    ]
    expect tab.has_text(
      css(".alert"),
      "1 set worth ¥3,500, 2 repairs handed in, and 1 repair that would take shares away.",
    )
  })
}

test "the chart of an artist's days" {
  play(() => {
    work_through_march()
    tab = signed_in("mio").open_tab("/earnings?month=2027-03")
    expect tab.attribute(css(".day:nth-child(31)"), "data-tip")
      == "Mar 31: ¥3,000 from sets, ¥401 gained, ¥0 lost"

    // Its 140 pixels span ¥3,803, and each height is rounded up.
    for (day, part, pixels) in [
      (29, "gained", 45), (30, "lost", 15), (31, "sets", 111), (31, "gained", 15),
    ] {
      expect tab.attribute(css(".day:nth-child({day}) .{part}"), "style") == "height: {pixels}px;"
    }
  })
}

test "a repair that takes from two artists has a line for each" {
  play(() => {
    work_through_march()
    expect table_rows(signed_in("rin").open_tab("/earnings?month=2027-03"))[2..] == [
      "Redid 1 finger for mio | Mar 30 | 101 | Sato Yui | +¥402",
      "Redid 1 finger for aoi | Mar 30 | 101 | Sato Yui | +¥401",
    ]
  })
}

test "the payroll, which can be adjusted until it's closed" {
  play(() => {
    work_through_march()
    owner = signed_in("owner")
    tab = owner.open_tab("/payroll")
    expect tab.is_visible("April 2027")
    tab.click("Previous month")
    expect stats(tab) == [
      "Total to pay: ¥6,459",
      "Owed to the salon: ¥1,197",
      "Sets accepted: 2",
      "Moved by repairs: ¥2,409",
      "Still to review: 4",
    ]

    // Each name comes after its avatar's letter.
    expect table_rows(tab) == [
      "Artist | Sets | From sets | Gained | Lost | Adjusted | To pay",
      "a aoi | 1 | ¥4,012 | ¥0 | −¥2,007 | ¥0 | ¥2,005",
      "m mio | 1 | ¥3,000 | +¥1,606 | −¥402 | +¥250 | ¥4,454",
      "r rin | 0 | ¥0 | +¥803 | ¥0 | −¥2,000 | −¥1,197",
    ]

    link = tab.attribute("Download CSV", "href") else panic("it's a link")
    expect owner.get(link).header("content-disposition").contains("payroll-2027-03.csv")

    tab.click("rin")
    expect stats(tab)[0] == "Total: −¥1,197" and tab.is_visible("Adjust pay")
    close_month(owner, "2027-03")
    tab.reload()
    expect stats(tab)[0] == "Total: −¥1,197" and not tab.is_visible("Adjust pay")
  })
}

test "a day sheet counts what's accepted or waiting" {
  play(() => {
    work_through_march()
    tab = signed_in("mio").open_tab("/")
    tab.click("Previous day")
    expect stats(tab) == ["Sets: 2", "Repairs: 3", "Sales: ¥13,000", "Commission on sets: ¥6,500"]
    expect tab.texts(css(".figures small"))
      == ["50% of ¥6,000", "50% of ¥900", "50% of ¥7,000", "No money moves", "No money moves"]
  })
}

test "what the owner decides on" {
  play(() => {
    work_through_march()
    tab = signed_in("owner").open_tab("/review")
    expect tab.texts(css(".figures small")) == ["50% of ¥7,000", "No money moves"]

    // Four of Mio's nine fingers have been redone since.
    expect tab.texts(css(".move")) == ["¥2,005 from aoi", "¥300 from mio"]
    expect tab.texts(css(".about .badge")).map(it => it.replace("Handed in ", ""))
      == ["1 day later", "6 days later", "1 day later", "1 day later"]
    expect tab.texts(css(".about small")) == [
      "Sato Yui · French",
      "Sato Yui · Mar 26",
      "Left ring · Left middle · Left index · Left thumb · Right thumb · Right index · Right middle · Right ring · Right little",
      "Guaranteed through Apr 1",
      "Sato Yui · Mar 31",
      "All ten fingers",
      "Guaranteed through Apr 7",
      "Sato Yui · Mar 31",
      "Left ring",
      "Lifting",
      "Guaranteed through Apr 7",
    ]
  })
}

test "a ticket on the last day of its guarantee" {
  play(() => {
    work_through_march()
    tab = signed_in("aoi").open_tab("/tickets")
    tab.click("101")
    expect tab.is_visible("Ticket 101 · French by aoi on Mar 25, 2027")
    expect tab.is_visible("Last day") and tab.is_visible("Which fingers did you redo?")
    expect tab.texts(css(".shares div span")) == ["aoi, 5 of 10", "rin, 2 of 10", "mio, 3 of 10"]
    expect tab.texts(css(".shares strong")) == ["¥2,005", "¥803", "¥1,204", "¥4,012"]
    expect tab.is_visible("Commission on ¥10,030")
  })
}

test "whatever address an artist types, they're only offered what an artist may do" {
  set_time_limit(2m)
  play(() => {
    work_through_march()
    (owner, mio) = (signed_in("owner"), signed_in("mio"))
    set_id = copy owner.send(Server.review.queue()).repairs[0].set_id
    var addresses: List<Text> = [
      "/",
      "/?day=2027-03-31",
      "/tickets",
      "/tickets/{set_id}",
      "/account",
      "/review",
      "/salon",
    ]
    for path in [
      "/earnings",
      "/payroll",
      "/payroll/{id_of(owner, "mio")}",
      "/payroll/{id_of(owner, "aoi")}",
    ] {
      addresses += [path, "{path}?month=2027-03"]
    }

    tab = mio.open_tab("/")
    var offered = Set<Text>()
    for address in addresses {
      tab.visit(address)

      // Those in a table's heading only sort it.
      for label in tab.texts(css("main button:not(thead *)")) { offered.add(label) }
    }

    // The 1 is a table's page.
    expect offered.into_list().filter(label => not label.is_blank()).sorted()
      == ["1", "Change name", "Change password", "Correct", "Hand in", "Hand in repair", "Withdraw"]
  })
}

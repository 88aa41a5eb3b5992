import calls { Seen }
import random
import test_tabs { BrowserTab, css }
import server/scenarios { TestClient, move_clock, wait }
import ./earnings
import ./entered_amounts { some_entry }
import ./helpers {
  accept_all, artist, close_month, earned, go_back_to_january_8, hand_in, id_of, invited, month_of,
  signed_in,
}
import ./main { play }
import ./payroll
import ./people

test "an adjustment changes an artist's pay, and leaves the set's shares alone"
    with scenarios, test_tabs {
  play(() => {
    (owner, (aoi, aoi_id), (mio, _)) = (signed_in("owner"), invited("aoi"), invited("mio"))
    _ = hand_in(aoi, "101")
    accept_all(owner)
    tab = owner.open_tab("/payroll/{aoi_id}")
    tab.click("Adjust pay")
    tab.type("Amount (¥)", "-400")
    tab.type("Reason, which the artist will see", "Ticket 101 was ¥9,000.")
    tab.click("Add it")
    expect tab.texts(css(".stats dd")) == ["¥3,600", "¥4,000", "¥0", "¥0", "−¥400"]
    expect tab.is_visible("Adjustment: Ticket 101 was ¥9,000.")
    expect earned([aoi, mio]) == [3_600, 0]

    tab.click("Payroll")
    expect tab.texts(css("tbody td:not(:first-child)"))
      == ["1", "¥4,000", "¥0", "¥0", "−¥400", "¥3,600"]
    expect tab.texts(css(".stats dd")) == ["¥3,600", "1", "¥0", "0"]
    tab.click("Previous month")
    expect tab.is_visible("Nothing has been accepted for this month.")
  })
}

test "only an owner is offered Adjust pay" with scenarios, test_tabs {
  play(() => {
    go_back_to_january_8()
    (aoi, aoi_id) = invited("aoi")
    expect signed_in("owner").open_tab("/payroll/{aoi_id}").is_visible("Adjust pay")

    tab = aoi.open_tab("/payroll/{aoi_id}")
    expect tab.is_visible("aoi's earnings") and not tab.is_visible("Adjust pay")
  })
}

test "only an owner adjusts pay, and only in a month that's open" with scenarios {
  play(() => {
    ((aoi, aoi_id), month) = (invited("aoi"), month_of("2027-03"))
    adjusting = Server.adjustments.add(aoi_id, month, 500, "Thanks")
    expect aoi.send(adjusting) fails e and e.kind is :forbidden
    too_soon =
      Server.adjustments.add(aoi_id, time.YearMonth { year: 2027, month: 4 }, 500, "Thanks")
    expect signed_in("owner").send(too_soon) fails e and e.message == "That month hasn't come yet."

    move_clock(24h * 31)
    owner = signed_in("owner")
    owner.send(adjusting)
    close_month(owner, "2027-03")
    expect owner.send(adjusting) fails e and e.message.contains("has been closed")
    expect earned([signed_in("aoi")], "2027-03") == [500]
  })
}

test "withdrawing an invitation can't take someone's pay out of a closed month" with scenarios {
  play(() => {
    move_clock(24h * 31)
    (owner, month) = (signed_in("owner"), month_of("2027-03"))
    owner.send(Server.people.invite("Bo", "bo@example.com", :artist))
    owner.send(Server.people.invite("Cy", "cy@example.com", :artist))
    (bo_id, reading) = (id_of(owner, "bo"), Server.payroll.for_month(month))
    owner.send(Server.adjustments.add(bo_id, month, 5_000, "Trial day"))
    close_month(owner, "2027-03")

    refusal = owner.post_call(Server.people.withdraw(bo_id))
    expect owner.send(reading).rows.map(row => row.totals.total) == [5_000]
    expect refusal.status() == 400 and refusal.contains("on the payroll")
    owner.send(Server.people.set_disabled(bo_id, true))
    expect owner.send(reading).rows.map(row => row.totals.total) == [5_000]

    owner.send(Server.people.withdraw(id_of(owner, "cy")))
    expect owner.send(Server.people.list()).map(person => person.name).sorted() == ["Bo", "Owner"]
  })
}

// ## Entering an amount

const amount_field = "Amount (¥)"
const reason_field = "Reason, which the artist will see"

fn open_dialog(tab: BrowserTab, amount: Str, is_pasted: Bool = false) {
  tab.click("Adjust pay")
  if is_pasted { tab.paste(amount_field, amount) } else { tab.type(amount_field, amount) }
  tab.type(reason_field, "Agreed")
}

fn saved_amounts(artist: TestClient) -> List<Int> {
  artist.send(Server.earnings.statement(none, none)).lines.map(line => line.yen)
}

test "an amount is saved as it was typed or pasted" with scenarios, test_tabs {
  set_time_limit(3m)
  is_pasted = each(false, true)
  play(() => {
    go_back_to_january_8()
    (aoi, aoi_id) = invited("aoi")
    tab = signed_in("owner").open_tab("/payroll/{aoi_id}")
    amounts: List<(Text, Int)> = [
      ("-500", -500), ("−500", -500), ("\u{2010}500", -500), ("\u{2013}500", -500),
      ("－５００", -500), ("ー500", -500), ("−¥1,200", -1_200), ("1200", 1_200), ("1,200", 1_200),
      ("+¥1,200", 1_200), ("￥1200", 1_200), ("１２００円", 1_200),
    ]
    for at, (entered, _) in amounts {
      open_dialog(tab, entered, is_pasted)
      tab.click("Add it")
      expect saved_amounts(aoi) == amounts[..at + 1].map(it => it.1)
    }
  })
}

test "any other amount is refused, and stays in its field" with scenarios, test_tabs {
  set_time_limit(3m)
  is_pasted = each(false, true)
  play(() => {
    go_back_to_january_8()
    (aoi, aoi_id) = invited("aoi")
    tab = signed_in("owner").open_tab("/payroll/{aoi_id}")
    for entered in [
      "1万", "3千", "1万2000", "▲500", "(500)", "500-", "1,2", "1.5", "0", "1,000,001",
    ] {
      open_dialog(tab, entered, is_pasted)
      tab.click("Add it")
      expect saved_amounts(aoi) == []
      expect tab.value(amount_field) == entered and tab.count(css(".field-error")) == 1
      tab.click("Cancel")
    }
  })
}

test "whatever is entered, just that amount is saved, or it's refused and left as it was"
    with scenarios, test_tabs {
  set_time_limit(5m)
  play(() => {
    (aoi, aoi_id) = invited("aoi")
    tab = signed_in("owner").open_tab("/payroll/{aoi_id}")
    var rng = random.new(1), meant = List<Int>()
    for _ in 0..60 {
      entry = some_entry(edit rng)
      open_dialog(tab, entry.text, is_pasted: rng.chance(0.5))
      tab.click("Add it")
      if entry.yen is some(yen) { meant.push(yen) }
      expect saved_amounts(aoi) == meant
      if entry.yen is none {
        expect tab.value(amount_field) == entry.text and tab.count(css(".field-error")) == 1
        tab.click("Cancel")
      }
    }
  })
}

// ## Whose pay it goes into, and for which month

test "going back closes the dialog, and December's bonus goes into December"
    with scenarios, test_tabs {
  play(() => {
    go_back_to_january_8()
    (aoi, aoi_id) = invited("aoi")
    tab = signed_in("owner").open_tab("/payroll/{aoi_id}")
    tab.click("Previous month")
    open_dialog(tab, "5000")
    tab.back()
    expect tab.count(css("dialog")) == 0
    expect earned([aoi], "2026-12") + earned([aoi], "2027-01") == [0, 0]

    tab.click("Previous month")
    open_dialog(tab, "5000")
    expect tab.texts(css("dialog hgroup > *")) == ["Adjust aoi's pay", "December 2026"]
    tab.click("Add it")
    expect earned([aoi], "2026-12") + earned([aoi], "2027-01") == [5_000, 0]
  })
}

// What can happen to the page while a dialog covers it.
type Move = back | forward | back_to_a_colleague | new_month | others_change

test "however the page moves, an adjustment is saved where it was entered, or not at all"
    with scenarios, test_tabs {
  set_time_limit(3m)
  move = each(Move.all)
  play(() => {
    // It's then 23:00 on March 31 in Tokyo.
    move_clock(24h * 30 + 5h)
    (owner, aoi, mio) = (signed_in("owner"), artist("aoi"), artist("mio"))
    tab = owner.open_tab("/salon")
    for name in ["mio", "aoi"] {
      tab.click("Salon")
      tab.click("Manage {name}")
      tab.click("See their earnings")
    }

    if move is :back | :forward { tab.click("Previous month") }
    if move is :forward { tab.back() }
    open_dialog(tab, "5000")
    match move {
      :back => tab.back()
      :forward => tab.forward()
      :back_to_a_colleague => for _ in 0..2 { tab.back() }
      :new_month | :others_change => {
        if move is :new_month { move_clock(2h) }
        _ = hand_in(mio, "101", "2027-03-01")
        wait(2s)
      }
    }

    stays = move is :others_change
    if tab.is_visible("Add it") { tab.click("Add it") }
    for month in ["2027-02", "2027-03", "2027-04"] {
      expect earned([aoi, mio], month) == [if stays and month == "2027-03" { 5_000 } else { 0 }, 0]
    }

    // Nor is what was entered waiting in the next dialog.
    tab.click("Adjust pay")
    expect [tab.value(amount_field), tab.value(reason_field)] == ["", ""]
  })
}

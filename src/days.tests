import test_tabs { BrowserTab, css }
import server/scenarios { move_clock, wait }
import ./helpers { accept, artist, go_back_to_january_8, hand_in, on, send_back, signed_in }
import ./main { play }

with scenarios, test_tabs

fn enter_set(tab: BrowserTab, ticket: Str, price: Str) {
  tab.type("Ticket", ticket)
  tab.type("Customer", "佐藤 結衣")
  tab.type("Price (¥)", price)
  tab.click("Hand in")
}

test "the sheet lists and adds up an artist's own sets" {
  play(() => {
    _ = hand_in(artist("mio"), "100")
    tab = artist("aoi").open_tab("/")
    expect tab.is_visible("You haven't handed in any sets for this day.")
    enter_set(tab, "101", "8809")
    enter_set(tab, "102", "12000")
    expect tab.texts(css(".figures strong")) == ["¥3,523", "¥4,800"]
    expect tab.texts(css(".stats dd")) == ["2", "0", "¥20,809", "¥8,323"]

    enter_set(tab, "103", "0")
    expect tab.is_visible("Enter a price from ¥1 to ¥1,000,000.")
    enter_set(tab, "100", "5000")
    expect tab.is_visible("Ticket 100 has already been handed in.")
  })
}

test "a set goes on the day that's shown, and only once if its reply is lost" {
  play(() => {
    aoi = artist("aoi")
    move_clock(24h)
    tab = aoi.open_tab("/")
    tab.click("Previous day")
    tab.set_network(:lost_reply(1))
    enter_set(tab, "101", "8000")
    wait(10s)
    enter_set(tab, "102", "8000")
    expect aoi.send(Server.days.sheet(on("2027-03-01"))).sets.size == 2
    tab.click("Next day")
    expect tab.count(css(".entries li")) == 0 and tab.is_disabled("Next day")
  })
}

test "an artist is led to a returned set, corrects it, and sees it accepted" {
  play(() => {
    (owner, aoi) = (signed_in("owner"), artist("aoi"))
    id = hand_in(aoi, "101")
    send_back(owner, id, "The till says 9,000.")
    move_clock(48h)
    tab = aoi.open_tab("/")
    tab.click("Work from Mar 1 has been returned to you")
    expect tab.is_visible("“The till says 9,000.”")
    expect tab.texts(css(".stats dd")) == ["0", "0", "¥0", "¥0"]

    tab.click("Correct set 101")
    tab.type(css("dialog [inputmode=numeric]"), "9000")
    tab.click("Hand in again")
    expect tab.is_visible("Waiting") and tab.is_visible("40% of ¥9,000")
    accept(owner, id)
    wait(2s)
    expect tab.is_visible("Accepted") and not tab.is_visible("Correct set 101")
  })
}

test "an artist withdraws a set" {
  play(() => {
    tab = artist("aoi").open_tab("/")
    enter_set(tab, "101", "8000")
    tab.click("Withdraw set 101")
    tab.click("Withdraw it")
    expect tab.count(css(".entries li")) == 0
  })
}

test "a sheet that's left open overnight moves on to the new day" {
  play(() => {
    aoi = artist("aoi")
    tab = aoi.open_tab("/")
    move_clock(15h)
    wait(5s)
    enter_set(tab, "101", "８８００")
    expect tab.is_visible("Tuesday, March 2, 2027")
    expect aoi.send(Server.days.sheet(on("2027-03-02"))).sets.map(set => set.commission) == [3_520]
  })
}

test "a day that's too long ago is refused at its field, with the earliest that's allowed" {
  play(() => {
    go_back_to_january_8()
    tab = artist("mio").open_tab("/?day=2026-01-08")
    enter_set(tab, "101", "10000")
    expect tab.texts(css(".field-error")) == ["A set can't be dated before October 10, 2026."]

    tab.visit("/")
    enter_set(tab, "101", "10000")
    tab.click("Correct set 101")
    tab.type("Done on", "2026-01-08")
    tab.click("Hand in again")
    expect tab.texts(css("dialog div:has(> label > [type=date]) > .field-error"))
      == ["A set can't be dated before October 10, 2026."]
  })
}

import test_tabs { css }
import server/scenarios { move_clock, wait }
import ./entries { SetDetails }
import ./helpers { artist, hand_in, new_salon, set_details }
import ./main { play }
import ./sets
import ./work { Note }

test "a ticket is found by its number or its customer, however they're typed"
    with scenarios, test_tabs {
  play(() => {
    (aoi, mio) = (artist("aoi"), artist("mio"))
    tab = mio.open_tab("/tickets")
    expect tab.is_visible("No sets have been handed in yet.")
    move_clock(24h * 8)
    _ = (hand_in(aoi, "112", "2027-03-09"), hand_in(aoi, "12", "2027-03-01"))
    _ = mio.send(Server.sets.hand_in(SetDetails {
      ..set_details("B-007", "2027-03-03"),
      customer: "田中　花",
      design: "Sakura",
    }))

    tab.reload()
    expect tab.texts(css(".ticket")) == ["112", "B-007", "12"]
    expect tab.texts(css("td .badge")) == ["7 days left", "1 day left", "Ended"]

    searches: List<(Text, Text)> = [
      ("１２", "12 112"), ("b-7", "B-007"), ("B7", "B-007"), ("#0012", "12"), ("田中花", "B-007"),
      ("yui SATO", "112 12"), ("sakura", "B-007"), ("aoi", "112 12"),
    ]
    for (typed, numbers) in searches {
      tab.type("Ticket number or name", typed)
      wait(2s)
      expect tab.texts(css(".ticket")).join(" ") == numbers
    }

    tab.click("112")
    expect tab.is_visible("Which fingers did you redo?")
  })
}

test "tickets are sorted by their day either way, after one that has just the number searched for"
    with scenarios, test_tabs {
  play(() => {
    (_, aoi, _) = new_salon()
    _ = (hand_in(aoi, "120", "2027-01-02"), hand_in(aoi, "12", "2027-01-03"))
    _ = (hand_in(aoi, "7", "2027-01-04"), hand_in(aoi, "112", "2027-01-05"))
    tab = aoi.open_tab("/tickets")
    expect tab.texts(css(".ticket")) == ["112", "7", "12", "120"]
    tab.click("Done on")
    expect tab.texts(css(".ticket")) == ["120", "12", "7", "112"]
    tab.type("Ticket number or name", "12")
    wait(2s)
    expect tab.texts(css(".ticket")) == ["12", "120", "112"]
  })
}

test "a search can be as long as the longest design, and no longer" with scenarios {
  play(() => {
    aoi = artist("aoi")
    design = Note.of("桜".repeat(200)) else panic("that's the longest")
    _ = aoi.send(Server.sets.hand_in(SetDetails { ..set_details("101"), design }))
    expect aoi.send(Server.search.tickets(Query { search: design })).page.total == 1
    expect aoi.send(Server.search.tickets(Query { search: "{design}桜" })) fails e
      and e.message == "Search for up to 200 characters."
  })
}

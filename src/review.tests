import calls { Edit }
import test_tabs { css }
import server/scenarios { move_clock, stored_rows, wait }
import ./entries { RepairDetails, SetDetails }
import ./helpers {
  accept, accept_all, artist, correct, earned, go_back_to_january_8, hand_in, id_of, invited,
  new_salon, on, redo, send_back, set_details, set_usual_rate, signed_in, take_back,
}
import ./main { play }
import ./people
import ./repairs
import ./sets
import ./tickets

test "a set is paid once, and only when an owner accepts it" with scenarios {
  play(() => {
    (owner, aoi) = (signed_in("owner"), artist("aoi"))
    _ = hand_in(aoi, "101", price: 8_809)
    waiting = owner.send(Server.review.queue()).sets
    expect waiting.map(it => it.commission) == [3_523]

    accepting = Server.review.accept_set(Seen.of(waiting[0]))
    expect aoi.send(accepting) fails e and e.kind is :forbidden
    expect stored_rows("ledger").size == 0

    owner.send(accepting)
    expect owner.send(accepting) fails e and e.message == "That has already been accepted."
    expect stored_rows("ledger").size == 1
  })
}

test "an owner's own set is paid at the rate that it was handed in with" with scenarios {
  play(() => {
    go_back_to_january_8()
    owner = signed_in("owner")
    id = hand_in(owner, "1", "2027-01-08")
    set_usual_rate(owner, 100)
    accept(owner, id)
    expect earned([owner], "2027-01") == [4_000]
  })
}

test "a returned set leaves the queue, and can't be accepted" with scenarios {
  play(() => {
    owner = signed_in("owner")
    _ = hand_in(artist("aoi"), "101")
    waiting = owner.send(Server.review.queue()).sets
    owner.send(Server.review.return_set(Seen.of(waiting[0]), "The till says 9,000."))
    expect owner.send(Server.review.queue()).sets.is_empty()
    expect owner.send(Server.review.accept_set(Seen.of(waiting[0]))) fails e
      and e.message == "That has been returned, and is with its artist now."
  })
}

// ## Through the page

test "the owner returns one set, accepts the rest, and then a repair" with scenarios, test_tabs {
  play(() => {
    (aoi, mio) = (artist("aoi"), artist("mio"))
    set_id = hand_in(aoi, "101")
    _ = (hand_in(aoi, "102", price: 7_000), hand_in(mio, "103", price: 5_500))
    move_clock(48h)
    _ = redo(mio, set_id, [:left_ring, :left_thumb], "2027-03-02")
    tab = signed_in("owner").open_tab("/review")
    expect tab.texts(css("nav .count")) == ["4"]
    expect tab.is_visible("¥22,500 in sales, ¥9,000 in commission")
    expect tab.texts(css(".figures strong")) == ["¥4,000", "¥2,800", "¥2,200", "¥800"]
    expect tab.texts(css(".about .badge")) == ["Handed in 1 day later"]

    tab.click("Return set 102")
    tab.type("What should be put right?", "Wrong price.")
    tab.click("Return it")
    tab.click("Accept all from Mar 1")
    expect tab.is_visible("They come to ¥15,500 in sales, ¥6,200 in commission.")
    tab.click("Accept them")
    tab.click("Accept mio's repair on 101")
    expect tab.is_visible("You're all caught up. Nothing is waiting.")
    expect stored_rows("ledger").size == 3
  })
}

test "Accept all leaves out what arrives or changes while it asks" with scenarios, test_tabs {
  play(() => {
    aoi = artist("aoi")
    (_, id) = (hand_in(aoi, "101"), hand_in(aoi, "102"))
    tab = signed_in("owner").open_tab("/review")
    tab.click("Accept all from Mar 1")
    _ = hand_in(aoi, "103")
    _ = aoi.send(
      Server.sets.correct(id, Edit.of(set_details("102"), set_details("102", price: 90_000)))
    )
    wait(2s)
    tab.click("Accept them")
    wait(2s)
    expect tab.has_text(css("body"), "changed since you saw it")
    expect tab.texts(css(".ticket")) == ["102", "103"]
  })
}

test "sets are listed under their own day, oldest first" with scenarios, test_tabs {
  play(() => {
    aoi = artist("aoi")
    move_clock(24h)
    _ = (hand_in(aoi, "102", "2027-03-02", price: 5_000), hand_in(aoi, "101", "2027-03-01"))
    tab = signed_in("owner").open_tab("/review")
    expect tab.texts(css("section h2")) == ["Sets from Mar 1", "Sets from Mar 2"]
    expect tab.texts(css(".ticket")) == ["101", "102"]
  })
}

test "a heading gives the year of a day that isn't in this year" with scenarios, test_tabs {
  play(() => {
    go_back_to_january_8()
    aoi = artist("aoi")
    _ = (hand_in(aoi, "1", "2027-01-01"), hand_in(aoi, "2", "2026-12-31"))
    tab = signed_in("owner").open_tab("/review")
    expect tab.texts(css("section h2")) == ["Sets from Dec 31, 2026", "Sets from Jan 1"]

    // It's then 2028 in Tokyo, and still 2027 in UTC.
    move_clock(24h * 357 + 7h)
    expect signed_in("owner").open_tab("/review").texts(css("section h2"))
      == ["Sets from Dec 31, 2026", "Sets from Jan 1, 2027"]
  })
}

test "Review says what was accepted before, and what has been corrected since"
    with scenarios, test_tabs {
  play(() => {
    (owner, aoi, mio) = new_salon()
    set_id = hand_in(aoi, "5", "2027-01-05", price: 88_000)
    repair_id = redo(mio, set_id, [:left_ring], "2027-01-07")
    accept_all(owner)
    take_back(owner, set_id)
    correct(aoi, "2027-01-05", set_details("5", "2027-01-05", price: 8_800))
    _ = hand_in(mio, "6", "2027-01-08")
    tab = owner.open_tab("/review")
    expect tab.texts(css(".corrections .badge")) == ["Accepted before", "Accepted before"]
    expect tab.texts(css(".corrections small"))
      == ["Price: ¥88,000 → ¥8,800", "Nothing has been corrected since."]

    // The old values are those of the latest acceptance, however many corrections there have been.
    accept(owner, set_id)
    take_back(owner, set_id)
    was = copy mio.send(Server.tickets.one(set_id)).repairs[0].details
    now = RepairDetails { fingers: [:right_ring], done_on: on("2027-01-06"), note: "Lifting" }
    _ = mio.send(Server.repairs.correct(repair_id, Edit.of(was, now)))
    correct(aoi, "2027-01-05", set_details("5", "2027-01-05", price: 1))
    correct(aoi, "2027-01-05", SetDetails {
      ..set_details("05", "2026-12-31", price: 8_000),
      customer: "Kato",
      design: "",
    })

    tab.reload()
    expect tab.texts(css("section h2"))[0] == "Sets from Dec 31, 2026"
    expect tab.texts(css(".corrections small")) == [
      "Ticket: 5 → 05",
      "Customer: Sato Yui → Kato",
      "Design: French → (none)",
      "Price: ¥8,800 → ¥8,000",
      "Day: Jan 5, 2027 → Dec 31, 2026",
      "Fingers: Left ring → Right ring",
      "Day: Jan 7, 2027 → Jan 6, 2027",
      "Note: (none) → Lifting",
    ]
  })
}

// ## Repairs that have an obstacle

test "a repair isn't accepted if a correction has put it outside the guarantee" with scenarios {
  play(() => {
    (owner, aoi) = (signed_in("owner"), artist("aoi"))
    move_clock(24h * 8)
    set_id = hand_in(aoi, "101", "2027-03-05")
    repair_id = redo(aoi, set_id, [:left_ring], "2027-03-09")
    _ = aoi.send(
      Server.sets.correct(
        set_id,
        Edit.of(set_details("101", "2027-03-05"), set_details("101", "2027-03-01")),
      )
    )
    accept(owner, set_id)
    expect accept(owner, repair_id) fails e and e.message.contains("ended on March 8")
  })
}

test "a repair only has Accept while its set is accepted" with scenarios, test_tabs {
  play(() => {
    (owner, aoi, mio) = new_salon()
    set_id = hand_in(aoi, "1", "2027-01-05")
    _ = redo(mio, set_id, [:left_ring], "2027-01-06")
    tab = owner.open_tab("/review")
    controls = css("section:last-of-type .controls > *")
    expect tab.texts(controls) == ["Return", "Its set has to be accepted first."]
    tab.click("Accept set 1")
    expect tab.texts(controls) == ["Return", "Accept"]
    take_back(owner, set_id)
    wait(2s)
    expect tab.texts(controls) == ["Return", "Its set has to be accepted first."]

    tab.click("Return mio's repair on 1")
    tab.type("What should be put right?", "Which hand?")
    tab.click("Return it")
    expect tab.is_visible("You're all caught up. Nothing is waiting.")
  })
}

const repair_controls = "section:last-of-type li:last-child .controls > *"

test "a set and its repair both say when a correction leaves the repair outside the guarantee"
    with scenarios, test_tabs {
  play(() => {
    (owner, aoi, mio) = new_salon()
    _ = redo(mio, hand_in(aoi, "1", "2027-01-02"), [:left_ring], "2027-01-03")
    tab = owner.open_tab("/review")
    var day = "2027-01-02"
    for (corrected, is_outside) in [
      ("2027-01-04", true), ("2026-12-27", false), ("2026-12-26", true),
    ] {
      correct(aoi, day, set_details("1", corrected))
      day = corrected
      wait(2s)
      if is_outside {
        expect tab.texts(css(repair_controls)) == ["Return", "It's outside the guarantee."]
        expect tab.texts(css("section:first-of-type .outside-guarantee"))
          == ["mio's repair of January 3, 2027 falls outside its guarantee."]
      } else {
        expect tab.texts(css(repair_controls)) == ["Return", "Its set has to be accepted first."]
        expect tab.count(css(".outside-guarantee")) == 0
      }
    }

    tab.click("Accept set 1")
    expect tab.texts(css(repair_controls)) == ["Return", "It's outside the guarantee."]
    expect earned([aoi, mio], "2026-12") == [4_000, 0]

    // The guarantee changed under this page, which would stop the first press to say so.
    tab.reload()
    tab.click("Return mio's repair on 1")
    tab.type("What should be put right?", "Too late.")
    tab.click("Return it")
    expect tab.is_visible("You're all caught up. Nothing is waiting.")
  })
}

test "a set names just its own repairs outside the guarantee, and Accept all still takes it"
    with scenarios, test_tabs {
  play(() => {
    (owner, aoi, mio) = new_salon()
    (rin, rin_id) = invited("rin")
    id = hand_in(aoi, "1", "2027-01-02")
    _ = redo(mio, id, [:left_ring], "2027-01-02")
    _ = redo(rin, id, [:left_thumb], "2027-01-03")
    _ = redo(mio, id, [:right_thumb], "2027-01-04")
    send_back(owner, redo(mio, id, [:right_ring], "2027-01-03"))
    send_back(owner, redo(rin, id, [:right_little], "2027-01-02"))
    owner.send(Server.people.set_disabled(rin_id, true))
    correct(aoi, "2027-01-02", set_details("1", "2027-01-04"))
    _ = hand_in(aoi, "2", "2027-01-04")

    // Mio's returned repair is with her, but Rin has left, so hers is for the owner to decide.
    tab = owner.open_tab("/review")
    expect tab.texts(css("section:first-of-type li:first-child .outside-guarantee")) == [
      "mio's repair of January 2, 2027 falls outside its guarantee.",
      "rin's repair of January 3, 2027 falls outside its guarantee.",
      "rin's repair of January 2, 2027 falls outside its guarantee.",
    ]
    expect tab.count(css(".outside-guarantee")) == 3
    expect tab.texts(css(repair_controls)) == ["Withdraw", "It's outside the guarantee."]

    tab.click("Accept all from Jan 4")
    tab.click("Accept them")
    expect earned([aoi], "2027-01") == [8_000]
    expect tab.texts(css(".controls > *")).chunks(2).map(pair => pair.join(" | ")) == [
      "Return | It's outside the guarantee.",
      "Return | It's outside the guarantee.",
      "Return | Accept",
      "Withdraw | It's outside the guarantee.",
    ]
    tab.click("Withdraw rin's repair on 1")
    tab.click("Withdraw it")
    expect tab.texts(css("section h2")) == ["Repairs"]
  })
}

test "a leaver's returned set names a repair outside its guarantee" with scenarios, test_tabs {
  play(() => {
    (owner, aoi, mio) = new_salon()
    id = hand_in(aoi, "1", "2027-01-02")
    _ = redo(mio, id, [:left_ring], "2027-01-03")
    correct(aoi, "2027-01-02", set_details("1", "2027-01-04"))
    send_back(owner, id)
    owner.send(Server.people.set_disabled(id_of(owner, "aoi"), true))
    expect owner.open_tab("/review").texts(css("section:last-of-type .outside-guarantee"))
      == ["mio's repair of January 3, 2027 falls outside its guarantee."]
  })
}

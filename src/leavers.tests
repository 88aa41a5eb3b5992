// What an owner can do with the returned entries of someone whose account is disabled.
import calls { Edit, Seen }
import tasks
import test_tabs { css }
import server/scenarios { TestClient, wait }
import ./days
import ./entries { RepairEntry }
import ./helpers {
  accept, artist, go_back_to_january_8, hand_in, invited, month_of, new_salon, on, redo, send_back,
  set_details, set_on, set_usual_rate, signed_in,
}
import ./main { play }
import ./payroll
import ./people
import ./repairs
import ./review
import ./sets
import ./tickets

with scenarios

fn repair_of(viewer: TestClient, set_id: Str) -> Seen<RepairEntry> {
  Seen.of(viewer.send(Server.tickets.one(set_id)).repairs[0])
}

fn january_pay(owner: TestClient) -> List<(Text, Int)> {
  rows = owner.send(Server.payroll.for_month(month_of("2027-01"))).rows
  rows.map(row => (row.artist, row.totals.total)).sorted()
}

test "a leaver's returned set is accepted at its own rate, and then a colleague's repair" {
  play(() => {
    go_back_to_january_8()
    (owner, (rin, rin_id), mio) = (signed_in("owner"), invited("rin"), artist("mio"))
    set_id = hand_in(rin, "5", "2027-01-05")
    send_back(owner, set_id)
    repair_id = redo(mio, set_id, [:left_ring, :left_thumb, :right_ring], "2027-01-07")
    seen = Seen.of(set_on(rin, "2027-01-05"))
    owner.send(Server.people.set_disabled(rin_id, true))
    set_usual_rate(owner, 50)

    expect owner.send(Server.sets.withdraw(seen)) fails e
      and e.message.contains("A repair has been entered")
    owner.send(Server.review.accept_set(seen))
    accept(owner, repair_id)
    expect january_pay(owner) == [("mio", 1_200), ("rin", 2_800)]
  })
}

test "only an owner withdraws a leaver's returned entries, which frees their tickets" {
  play(() => {
    go_back_to_january_8()
    (owner, (rin, rin_id), aoi, mio) =
      (signed_in("owner"), invited("rin"), artist("aoi"), artist("mio"))
    accept(owner, hand_in(rin, "1", "2027-01-04"))
    send_back(owner, hand_in(rin, "6", "2027-01-08"))
    aois_id = hand_in(aoi, "7", "2027-01-08")
    send_back(owner, redo(rin, aois_id, [:left_ring], "2027-01-08"))
    (set, repair) = (Seen.of(set_on(rin, "2027-01-08")), repair_of(owner, aois_id))
    owner.send(Server.people.set_disabled(rin_id, true))

    withdrawals = [Server.sets.withdraw(set), Server.repairs.withdraw(repair)]
    for call in withdrawals[..]
        + [Server.review.accept_set(set), Server.review.accept_repair(repair)] {
      expect mio.send(call) fails e and e.kind is :forbidden
    }

    for call in withdrawals { owner.send(call) }
    expect january_pay(owner) == [("rin", 4_000)]
    renumbering = Edit.of(set_details("7", "2027-01-08"), set_details("6", "2027-01-08"))
    expect aoi.send(Server.sets.correct(aois_id, renumbering)).ticket == "6"
  })
}

test "once their account is enabled again, a returned set is its artist's alone" {
  play(() => {
    go_back_to_january_8()
    (owner, (rin, rin_id), (other_owner, _)) =
      (signed_in("owner"), invited("rin"), invited("ann", :owner))
    id = hand_in(rin, "5", "2027-01-08")
    send_back(owner, id)
    seen = Seen.of(set_on(rin, "2027-01-08"))
    owner.send(Server.people.set_disabled(rin_id, true))
    other_owner.send(Server.people.set_disabled(rin_id, false))

    expect owner.send(Server.review.accept_set(seen)) fails e
      and e.message.contains("with its artist")
    expect owner.send(Server.sets.withdraw(seen)) fails e and e.kind is :forbidden
    change = Edit.of(seen.value.details, set_details("5", "2027-01-08", price: 9_000))
    expect signed_in("rin").send(Server.sets.correct(id, change)).price == 9_000
  })
}

test "an owner still can't edit a leaver's entry, return it again, or withdraw one that's waiting" {
  play(() => {
    (owner, (rin, rin_id)) = (signed_in("owner"), invited("rin"))
    id = hand_in(rin, "5", "2027-03-01")
    repair_id = redo(rin, id, [:left_ring], "2027-03-01")
    is_returned = each(true, false)
    if is_returned {
      send_back(owner, id)
      send_back(owner, repair_id)
    }

    (set, repair) = (Seen.of(set_on(rin, "2027-03-01")), repair_of(owner, id))
    owner.send(Server.people.set_disabled(rin_id, true))
    expect owner.send(
      Server.sets.correct(id, Edit.of(set.value.details, set.value.details))
    ) fails e and e.kind is :forbidden
    expect owner.send(
      Server.repairs.correct(repair_id, Edit.of(repair.value.details, repair.value.details))
    ) fails e and e.kind is :forbidden

    if is_returned {
      for call in [
        Server.review.return_set(set, "No."),
        Server.review.return_repair(repair, "No."),
      ] {
        expect owner.send(call) fails e and e.message.contains("has been returned")
      }
    } else {
      for call in [Server.sets.withdraw(set), Server.repairs.withdraw(repair)] {
        expect owner.send(call) fails e and e.kind is :forbidden
      }
    }
  })
}

test "a leaver's set that's accepted, withdrawn and given back at once goes just one way" {
  play(() => {
    (owner, (rin, rin_id)) = (signed_in("owner"), invited("rin"))
    send_back(owner, hand_in(rin, "5", "2027-01-05"))
    seen = Seen.of(set_on(rin, "2027-01-05"))
    owner.send(Server.people.set_disabled(rin_id, true))
    requests = [
      Server.review.accept_set(seen),
      Server.sets.withdraw(seen),
      Server.people.set_disabled(rin_id, false),
    ]
    simulate(only: [], () => {
      statuses = tasks.map_index(3, i => owner.post_call(requests[i]).status())
      stages = signed_in("rin").send(Server.days.sheet(on("2027-01-05"))).sets.map(it => it.stage)
      match stages {
        [] => expect statuses == [404, 200, 200]
        [:accepted] => expect statuses == [200, 403, 200]
        else => expect stages == [:returned] and statuses == [400, 403, 200]
      }

      expect january_pay(owner) == if statuses[0] == 200 { [("rin", 4_000)] } else { [] }
    })
  })
}

// ## Through the page

test "Review lists a leaver's returned entries apart from what's waiting" with test_tabs {
  play(() => {
    go_back_to_january_8()
    (owner, (rin, rin_id), mio) = (signed_in("owner"), invited("rin"), artist("mio"))
    set_id = hand_in(rin, "5", "2027-01-05")
    send_back(owner, set_id, "Not in the till.")
    send_back(owner, hand_in(rin, "6", "2027-01-04"), "A repeat.")
    send_back(owner, hand_in(mio, "9", "2027-01-05"), "Mio is still here.")
    mios_id = hand_in(mio, "7", "2027-01-05")
    send_back(owner, redo(rin, mios_id, [:left_ring], "2027-01-06"), "Which hand?")
    _ = hand_in(rin, "8", "2027-01-05")
    _ = redo(mio, set_id, [:left_ring, :left_thumb, :right_ring], "2027-01-07")
    tab = owner.open_tab("/review")
    expect tab.texts(css("section h2")) == ["Sets from Jan 5", "Repairs"]

    owner.send(Server.people.set_disabled(rin_id, true))
    set_usual_rate(owner, 50)
    wait(2s)
    expect tab.texts(css("section h2"))
      == ["Sets from Jan 5", "Repairs", "Returned to people who have left"]
    expect tab.texts(css("section:last-of-type .ticket")) == ["6", "5", "7"]
    expect tab.texts(css(".reason")) == ["“A repeat.”", "“Not in the till.”", "“Which hand?”"]
    expect tab.texts(css("section:last-of-type .figures strong")) == ["¥4,000", "¥4,000", "¥400"]
    expect tab.is_visible("Done on Jan 4, 2027") and tab.texts(css("nav .count")) == ["3"]

    rins_repair = css("section:last-of-type li:last-child .controls > *")
    expect tab.texts(rins_repair) == ["Withdraw", "Its set has to be accepted first."]
    tab.click("Accept all from Jan 5")
    tab.click("Accept them")
    expect tab.texts(rins_repair) == ["Withdraw", "Accept"]
    expect january_pay(owner) == [("mio", 4_000), ("rin", 4_000)]

    tab.click("Withdraw set 5")
    tab.click("Withdraw it")
    expect tab.has_text(css("body"), "A repair has been entered on this ticket")
    tab.click("Withdraw set 6")
    tab.click("Cancel")
    expect tab.texts(css("section:last-of-type .ticket")) == ["6", "5", "7"]
    tab.click("Withdraw set 6")
    tab.click("Withdraw it")
    tab.click("Accept set 5")
    tab.click("Accept mio's repair on 5")
    expect january_pay(owner) == [("mio", 5_200), ("rin", 6_800)]
    expect tab.is_visible("You're all caught up. Nothing is waiting.")

    if each(true, false) {
      tab.click("Accept rin's repair on 7")
      expect january_pay(owner) == [("mio", 4_800), ("rin", 7_200)]
    } else {
      tab.click("Withdraw rin's repair on 7")
      tab.click("Withdraw it")
      expect january_pay(owner) == [("mio", 5_200), ("rin", 6_800)]
    }

    expect tab.count(css("section")) == 0
  })
}

test "an owner is warned before withdrawing a leaver's set, and its Accept is plain"
    with test_tabs {
  play(() => {
    ((owner, aoi, _), (rin, rin_id)) = (new_salon(), invited("rin"))
    send_back(owner, hand_in(rin, "5"))
    _ = hand_in(aoi, "6")
    question = css("dialog :is(h2, p)")
    rins = rin.open_tab("/")
    rins.click("Withdraw set 5")
    expect rins.texts(question) == ["Withdraw ticket 5?"]
    rins.click("Cancel")

    owner.send(Server.people.set_disabled(rin_id, true))
    tab = owner.open_tab("/review")
    expect tab.attribute("Accept set 5", "class") == "small"
    expect tab.attribute("Accept set 6", "class") == "small primary"
    tab.click("Withdraw set 5")
    expect tab.texts(question)
      == ["Withdraw set 5?", "It won't be paid, and can't be brought back."]
  })
}

test "Review stops listing an entry once its artist's account is enabled" with test_tabs {
  play(() => {
    go_back_to_january_8()
    (owner, (rin, rin_id), (other_owner, _)) =
      (signed_in("owner"), invited("rin"), invited("ann", :owner))
    send_back(owner, hand_in(rin, "5", "2027-01-08"))
    owner.send(Server.people.set_disabled(rin_id, true))
    tab = owner.open_tab("/review")
    tab.click("Withdraw set 5")
    other_owner.send(Server.people.set_disabled(rin_id, false))
    wait(2s)
    expect tab.count(css(".ticket")) == 0 and not tab.is_visible("Withdraw it")
    expect set_on(signed_in("rin"), "2027-01-08").stage is :returned
  })
}

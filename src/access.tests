import calls { Edit, Seen }
import server/access_test { Customer }
import server/scenarios { TestClient }
import ../share/fingers { Finger }
import ./days
import ./earnings
import ./entries { RepairDetails, SetDetails }
import ./helpers { accept, artist, invited, month_of, redo, set_details, signed_in, take_back }
import ./main { play }
import ./payroll
import ./people
import ./repairs
import ./sets
import ./work { CustomerName, TicketNumber }

// This finds each export by itself, and fails if an artist can use one to see or change what's
// another's, or can use one that's only for owners.
test "each route keeps users apart" with scenarios {
  set_time_limit(5m)
  access_test.run(play, set_up_users, [
    :shared("/_calls/reset/*"),
    :shared("/_calls/search/*"),
    :shared("/_calls/tickets/*"),
    :shared_input("/_calls/repairs/hand_in", "set_id"),
  ])
}

// This is called for each of two artists, on one server.
fn set_up_users(name: Str) -> Customer {
  ((user, user_id), signed_out, owner) = (invited(name), artist("old-{name}"), signed_in("owner"))
  expect signed_out.post("/_calls/sign_out", "").status() == 204
  (leaver, leaver_id) = invited("left-{name}", :owner)
  paid_id = hand_in_as(user, name, 1)
  paid_repair_id = redo(user, paid_id, [:left_ring])
  for number in 2..=5 {
    _ = hand_in_as(user, name, number)
    _ = redo(user, paid_id, [:left_thumb])
  }

  change_own_work(user)
  _ = user.send(Server.earnings.statement(user_id, month_of("2027-03")))
  _ = owner.send(Server.payroll.for_month(month_of("2027-03")))

  // Each of these works only once, so it comes last, when everyone is there to try it first.
  accept(owner, paid_id)
  accept(owner, paid_repair_id)
  take_back(owner, paid_repair_id)
  Customer {
    people: [user],
    staff: [copy owner],
    staff_only: [
      "/_calls/adjustments/*", "/_calls/payroll/*", "/_calls/people/*", "/_calls/review/*",
      "/_calls/take_backs/*", "/_calls/terms/*", "/downloads/*",
    ],
    refused: [(signed_out, "/_calls/account/me")],
    leavers: [(leaver, owner.new_call(Server.people.set_disabled(leaver_id, true)))],
  }
}

// The test knows a leak by the name in it.
fn hand_in_as(user: TestClient, name: Str, number: Int) -> Text {
  ticket = TicketNumber.of("{name}-{number}") else panic("the names are short")
  customer = CustomerName.of("A guest of {name}") else panic("the names are short")
  user.send(Server.sets.hand_in(SetDetails { ..set_details(ticket), customer }))
}

// The test can't work out by itself which entries may still be changed.
fn change_own_work(user: TestClient) {
  sheet = user.send(Server.days.sheet(none))
  (set, repair) = (copy sheet.sets[1], copy sheet.repairs[1])
  _ = user.send(Server.sets.correct(set.id, Edit.of(set.details, SetDetails {
    ..set.details,
    price: 9_000,
  })))

  var details = copy repair.details
  var choices = Finger.all.map(finger => List.filled(1, finger))
  choices.push(Finger.all)
  for fingers in choices {
    change = Edit.of(details, RepairDetails { ..details, fingers })
    details = user.send(Server.repairs.correct(repair.id, change))
  }

  user.send(Server.sets.withdraw(Seen.of(sheet.sets[2])))
  user.send(Server.repairs.withdraw(Seen.of(sheet.repairs[2])))
}

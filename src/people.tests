import test_tabs { BrowserTab, css }
import server/scenarios { anonymous, checkpoint }
import ./helpers {
  earned, go_back_to_january_8, hand_in, id_of, invited, mailed_code, new_salon, signed_in,
}
import ./main { play }
import ./people
import ./reset
import ./tickets

fn invite_by_form(office: BrowserTab, name: Str, role: Str = "Artist") {
  office.type("Their name", name)
  office.type("Their email", "{name}@example.com")
  office.type("Their role", role)
  office.click("Invite")
}

test "an owner invites another, demotes them, and disables them" with scenarios, test_tabs {
  play(() => {
    (office, since) = (signed_in("owner").open_tab("/salon"), checkpoint())
    invite_by_form(office, "ann", "Owner")
    anonymous().send(Server.reset.set_password(mailed_code("ann", since), "a-password"))

    ann = signed_in("ann")
    expect ann.send(Server.people.list()).size == 2
    office.click("Manage ann")
    office.click("Make an artist")
    expect ann.send(Server.people.list()) fails e and e.kind is :forbidden
    office.click("Manage ann")
    office.click("Disable account")
    expect ann.send(Server.people.list()) fails e and e.kind is :signed_out
  })
}

test "an artist who is made an owner accepts a set, and can't see its price once demoted"
    with scenarios, test_tabs {
  play(() => {
    (owner, aoi, mio) = new_salon()
    id = hand_in(aoi, "1", "2027-01-05")
    office = owner.open_tab("/salon")
    office.click("Manage mio")
    office.click("Make an owner")
    tab = mio.open_tab("/review")
    tab.click("Accept set 1")
    tab.visit("/tickets/{id}")
    expect tab.is_visible("Commission on ¥10,000")

    office.click("Manage mio")
    office.click("Make an artist")
    tab.reload()
    expect tab.is_visible("Shares") and not tab.screen().contains("10,000")
    expect mio.send(Server.tickets.one(id)).price is none
    tab.visit("/review")
    expect tab.is_visible("Go to your day sheet")
    expect earned([aoi]) == [4_000]
  })
}

test "someone whose invitation is withdrawn can be invited again, at the usual rate"
    with scenarios, test_tabs {
  play(() => {
    go_back_to_january_8()
    office = signed_in("owner").open_tab("/salon")
    invite_by_form(office, "bo")
    office.click("Manage bo")
    office.click("Set their rate")
    office.type("Own rate (%)", "55")
    office.click("Save rate")
    role_and_rate = css("tbody tr:has(.badge) :is(td:nth-child(2), td:nth-child(3))")
    expect office.texts(role_and_rate) == ["Artist Invited", "55%"]

    office.click("Manage bo")
    office.click("Withdraw invitation")
    expect office.texts(css("tbody small")) == ["owner@example.com"]
    invite_by_form(office, "bo")
    expect office.texts(role_and_rate) == ["Artist Invited", "40% (usual)"]
  })
}

test "an artist can't invite anyone, give a role or disable an account" with scenarios {
  play(() => {
    ((ann, ann_id), (_, bo_id)) = (invited("ann"), invited("bo"))
    expect ann.send(Server.people.invite("cy", "cy@example.com", :artist)) fails e
      and e.kind is :forbidden
    expect ann.send(Server.people.set_role(ann_id, :owner)) fails e and e.kind is :forbidden
    expect ann.send(Server.people.set_disabled(bo_id, true)) fails e and e.kind is :forbidden
  })
}

test "an owner can disable another, even the first, but not themselves" with scenarios {
  play(() => {
    ((ann, ann_id), first) = (invited("ann", :owner), signed_in("owner"))
    ann.send(Server.people.set_disabled(id_of(ann, "owner"), true))
    expect first.send(Server.people.list()) fails e and e.kind is :signed_out
    expect ann.send(Server.people.set_disabled(ann_id, true)) fails e and e.kind is :forbidden
  })
}

test "an owner reaches anyone's earnings from the list, and an artist is turned away"
    with scenarios, test_tabs {
  play(() => {
    (ann, _) = invited("ann")
    office = signed_in("owner").open_tab("/salon")
    office.click("Manage ann")
    office.click("See their earnings")
    expect office.is_visible("ann's earnings")

    for path in ["/salon", "/review", "/payroll"] {
      expect ann.open_tab(path).is_visible("Go to your day sheet")
    }
  })
}

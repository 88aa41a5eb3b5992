import test_tabs { css, open_tab }
import server/scenarios { anonymous, start }
import ./helpers { artist, sign_in_by_form, signed_in }
import ./main { play }
import ./people

test "signing in takes the right password, which its owner can change" with scenarios, test_tabs {
  play(() => {
    (_, tab) = (artist("ann"), open_tab("/"))
    sign_in_by_form(tab, "ann", "a-wrong-one")
    expect tab.is_visible("Those details don't match an account.")
    sign_in_by_form(tab, "ann", "a-password")
    tab.visit("/account")
    tab.type("Current password", "a-password")
    tab.type("New password", "another-password")
    tab.click("Change password")
    expect tab.is_visible("Your password has been changed.")
  })
}

test "someone who is invited can't sign in until they've used their link" with scenarios {
  play(() => {
    signed_in("owner").send(Server.people.invite("Bo", "bo@example.com", :artist))
    expect anonymous().send(Server.account.sign_in("bo@example.com", "a-password")) fails e
      and e.message == "Those details don't match an account."
  })
}

test "the first owner gives their own name, and signs out" with scenarios, test_tabs {
  play(() => {
    tab = signed_in("owner").open_tab("/account")
    tab.type("The name that your colleagues see", "Reiko")
    tab.click("Change name")
    expect tab.is_visible("Reiko")
    tab.click(css("header button"))
    tab.click("Sign out")
    expect tab.is_visible("Sign in") and not tab.is_visible("Reiko")
  })
}

test "nobody can take a colleague's name" with scenarios {
  play(() => {
    (_, mio) = (artist("aoi"), artist("mio"))
    expect mio.send(Server.account.rename(Edit<UserName>.of("mio", "Aoi"))) fails e
      and e.message.contains("already has that name")
    expect signed_in("owner").send(Server.people.invite("AOI", "new@example.com", :artist)) fails e
      and e.message.contains("already has that name")
  })
}

test "nobody can take a name that only looks like a colleague's, or like none" with scenarios {
  play(() => {
    (_, mio) = (artist("aoi"), artist("mio"))
    lookalikes: List<UserName> = ["ａｏｉ", "a\u{200b}oi", "aoi\u{ad}", "a\u{3000}oi", "\u{3164}"]
    for name in lookalikes {
      expect mio.send(Server.account.rename(Edit<UserName>.of("mio", name))) fails e
        and e.kind is :invalid
    }
  })
}

test "no name passes for a colleague's by a blank, or by running backwards" with scenarios {
  play(() => {
    (owner, _, mio) = (signed_in("owner"), artist("aoi"), artist("mio"))
    lookalikes: List<UserName> = ["Aoi\u{2800}", "\u{202e}ioA", "\u{2800}"]
    for name in lookalikes {
      expect mio.send(Server.account.rename(Edit<UserName>.of("mio", name))) fails e
        and e.kind is :invalid
      expect owner.send(Server.people.invite(name, "new@example.com", :artist)) fails e
        and e.kind is :invalid
    }

    _ = mio.send(Server.account.rename(Edit<UserName>.of("mio", "Aoi K")))
    owner.send(Server.people.invite("あおい", "new@example.com", :artist))
    expect owner.send(Server.people.list()).map(person => person.name).sorted()
      == ["Aoi K", "Owner", "aoi", "あおい"]
  })
}

test "each owner whom the settings add has a name of their own" with scenarios {
  play(() => {
    start(["ADMIN_EMAIL=second@example.com"])
    start(["ADMIN_EMAIL=third@example.com"])
    expect signed_in("third").send(Server.people.list()).map(person => person.name)
      == ["Owner", "Owner 2", "Owner 3"]
  })
}

import test_tabs { css }
import server/scenarios { anonymous, checkpoint }
import ./helpers/accounts { director, educator, id_of, invited, mailed_code, signed_in }
import ./main { play }
import ./people
import ./reset
import ./roles { Role }

test "a director invites a coordinator, demotes them, and disables them" with scenarios, test_tabs {
  play(() => {
    (office, since) = (director().open_tab("/account"), checkpoint())
    office.click("Accounts")
    office.type("Their name", "ann")
    office.type("Their email", "ann@example.com")
    office.type("Their role", "coordinator")
    office.click("Invite")
    anonymous().send(Server.reset.set_password(mailed_code("ann", since), "a-password"))

    ann = signed_in("ann")
    expect ann.send(Server.people.list()).size == 2
    office.click("Make ann@example.com educator")
    expect ann.send(Server.people.list()) fails e and e.kind is :forbidden
    office.click("Disable ann@example.com")
    expect ann.send(Server.people.list()) fails e and e.kind is :signed_out
  })
}

test "an educator who opens the accounts is refused" with scenarios, test_tabs {
  play(() => {
    tab = educator("ed").open_tab("/people")
    expect tab.texts(css("h1")) == ["You don't have permission to do that."]
  })
}

test "a coordinator can't give a role, or change their equals or a director" with scenarios {
  play(() => {
    ((ann, _), _) = (invited("ann", :coordinator), invited("bo", :coordinator))
    inviting = Server.people.invite("cy", "cy@example.com", :coordinator)
    expect ann.send(inviting) fails e and e.kind is :forbidden
    for person in ann.send(Server.people.list()) {
      expect ann.send(Server.people.set_disabled(person.id, true)) fails e and e.kind is :forbidden
    }
  })
}

test "a director can disable another, even the first, but not themselves" with scenarios {
  play(() => {
    ((ann, ann_id), first) = (invited("ann", :director), director())
    ann.send(Server.people.set_disabled(id_of(ann, "director"), true))
    expect first.send(Server.people.list()) fails e and e.kind is :signed_out
    expect ann.send(Server.people.set_disabled(ann_id, true)) fails e and e.kind is :forbidden
  })
}

test "a coordinator can invite an educator, and disable them" with scenarios {
  play(() => {
    ((cora, _), since) = (invited("cora", :coordinator), checkpoint())
    cora.send(Server.people.invite("ed", "ed@example.com", :educator))
    anonymous().send(Server.reset.set_password(mailed_code("ed", since), "a-password"))
    ed = signed_in("ed")
    expect ed.send(Server.account.me()).role is :educator
    cora.send(Server.people.set_disabled(id_of(cora, "ed"), true))
    expect ed.send(Server.account.me()) fails e and e.kind is :signed_out
  })
}

// An invitation sets a role and a name, so it could get around the rule about who gives roles.
test "a coordinator can't demote or rename someone by inviting them again" with scenarios {
  play(() => {
    (dee, (cora, _), role) =
      (director(), invited("cora", :coordinator), each(Role.coordinator, :director))
    _ = (invited("ann", role), invited("ed"))
    dee.send(Server.people.invite("bo", "bo@example.com", role))
    before = dee.send(Server.people.list())
    for email in ["ann@example.com", "ed@example.com", "bo@example.com", "BO@example.com"] {
      expect cora.send(Server.people.invite("Someone else", email, :educator)) fails e
        and e.kind is :forbidden | :invalid
    }

    expect cora.send(Server.people.withdraw(id_of(dee, "bo"))) fails e and e.kind is :forbidden
    expect dee.send(Server.people.list()) == before
  })
}

test "a coordinator can't enable an educator, even one whom they disabled"
    with scenarios, test_tabs {
  play(() => {
    (dee, (cora, _), (_, ed_id)) = (director(), invited("cora", :coordinator), invited("ed"))
    tab = cora.open_tab("/people")
    if each(true, false) {
      tab.click("Disable ed@example.com")
    } else {
      dee.send(Server.people.set_disabled(ed_id, true))
      tab.reload()
    }

    expect cora.send(Server.people.set_disabled(ed_id, false)) fails e
      and e.message == "Only a director can do that."
    expect tab.is_visible("ed@example.com · educator, disabled")
      and tab.count(css("li button")) == 0
    expect anonymous().send(Server.account.sign_in("ed@example.com", "a-password")) fails e
      and e.kind is :forbidden

    dee.open_tab("/people").click("Enable ed@example.com")
    expect signed_in("ed").send(Server.account.me()).role is :educator
  })
}

test "a coordinator can't delete or resend an invitation that's disabled"
    with scenarios, test_tabs {
  play(() => {
    (dee, (cora, _)) = (director(), invited("cora", :coordinator))
    cora.send(Server.people.invite("fay", "fay@example.com", :educator))
    (tab, fay_id) = (cora.open_tab("/people"), id_of(dee, "fay"))
    expect tab.texts(css("li button")) == ["Disable", "Delete"]
    dee.send(Server.people.set_disabled(fay_id, true))
    before = dee.send(Server.people.list())

    expect cora.send(Server.people.withdraw(fay_id)) fails e
      and e.message == "Only a director can do that."
    for email in ["fay@example.com", "FAY@example.com"] {
      expect cora.send(Server.people.invite("fay", email, :educator)) fails e and e.code == "taken"
    }

    tab.reload()
    expect tab.count(css("li button")) == 0 and dee.send(Server.people.list()) == before
    dee.open_tab("/people").click("Delete fay@example.com")
    cora.send(Server.people.invite("fay", "fay@example.com", :educator))
  })
}

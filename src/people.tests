import test_tabs { open_tab }
import server/scenarios { TestClient, anonymous, checkpoint }
import ./account { director, mailed_code, signed_in }
import ./main { play }
import ./people
import ./reset
import ./roles { Role }

// Returns someone whom the director has invited, and their account's id.
pub fn invited(name: Str, role: Role = :educator) -> (TestClient, Text) {
  (admin, since) = (director(), checkpoint())
  admin.send(Server.people.invite(name, "{name}@example.com", role))
  anonymous().send(Server.reset.set_password(mailed_code(name, since), "a-password"))
  (signed_in(name), id_of(admin, name))
}

pub fn id_of(staff: TestClient, name: Str) -> Text {
  everyone = staff.send(Server.people.list())
  copy (everyone.first_where(it => it.email == "{name}@example.com") else panic("not listed")).id
}

test "a director invites a coordinator, demotes them, and disables them" with scenarios, test_tabs {
  play(() => {
    (office, since) = (director().open_tab("/account"), checkpoint())
    office.click("Accounts")
    office.type("Their name", "ann")
    office.type("Their email", "ann@example.com")
    office.type("Their role", "coordinator")
    office.click("Invite")
    anonymous().send(Server.reset.set_password(mailed_code("ann", since), "a-password"))

    ann = signed_in("ann")
    expect ann.send(Server.people.list()).size == 2
    office.click("Make ann@example.com educator")
    expect ann.send(Server.people.list()) fails e and e.kind is :forbidden
    office.click("Disable ann@example.com")
    expect ann.send(Server.people.list()) fails e and e.kind is :signed_out
  })
}

test "a coordinator can't give a role, or change their equals or a director" with scenarios {
  play(() => {
    ((ann, _), _) = (invited("ann", :coordinator), invited("bo", :coordinator))
    inviting = Server.people.invite("cy", "cy@example.com", :coordinator)
    expect ann.send(inviting) fails e and e.kind is :forbidden
    for person in ann.send(Server.people.list()) {
      expect ann.send(Server.people.set_disabled(person.id, true)) fails e and e.kind is :forbidden
    }
  })
}

test "a director can disable another, even the first, but not themselves" with scenarios {
  play(() => {
    ((ann, ann_id), first) = (invited("ann", :director), director())
    ann.send(Server.people.set_disabled(id_of(ann, "director"), true))
    expect first.send(Server.people.list()) fails e and e.kind is :signed_out
    expect ann.send(Server.people.set_disabled(ann_id, true)) fails e and e.kind is :forbidden
  })
}

test "a coordinator can invite an educator, and disable them" with scenarios {
  play(() => {
    ((cora, _), since) = (invited("cora", :coordinator), checkpoint())
    cora.send(Server.people.invite("ed", "ed@example.com", :educator))
    anonymous().send(Server.reset.set_password(mailed_code("ed", since), "a-password"))
    ed = signed_in("ed")
    expect ed.send(Server.account.me()).role is :educator
    cora.send(Server.people.set_disabled(id_of(cora, "ed"), true))
    expect ed.send(Server.account.me()) fails e and e.kind is :signed_out
  })
}

// An invitation sets a role and a name, so it could get around the rule about who gives roles.
test "a coordinator can't demote or rename someone by inviting them again" with scenarios {
  play(() => {
    (dee, (cora, _), role) =
      (director(), invited("cora", :coordinator), each(Role.coordinator, :director))
    _ = (invited("ann", role), invited("ed"))
    dee.send(Server.people.invite("bo", "bo@example.com", role))
    before = dee.send(Server.people.list())
    for email in ["ann@example.com", "ed@example.com", "bo@example.com", "BO@example.com"] {
      expect cora.send(Server.people.invite("Someone else", email, :educator)) fails e
        and e.kind is :forbidden | :invalid
    }

    expect cora.send(Server.people.withdraw(id_of(dee, "bo"))) fails e and e.kind is :forbidden
    expect dee.send(Server.people.list()) == before
  })
}

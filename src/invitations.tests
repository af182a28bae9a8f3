// When an invitation ends. The first director is called Dee here.
import server/scenarios { TestClient, anonymous, checkpoint, wait }
import ./account { director, mailed_code, signed_in }
import ./main { play }
import ./people { id_of, invited }
import ./reset
import ./roles { Role }

with scenarios

// Returns the code in their link.
pub fn invite(sender: TestClient, name: Str, role: Role = :educator) -> Text {
  since = checkpoint()
  sender.send(Server.people.invite(name, "{name}@example.com", role))
  mailed_code(name, since)
}

// Returns false if the link is refused.
pub fn joins_by(code: Str) -> Bool {
  anonymous().send(Server.reset.set_password(code, "a-password")) catch e {
    expect e.message == "This link has been used or has expired."
    return false
  }

  true
}

fn listed_names() -> List<Text> {
  director().send(Server.people.list()).map(it => copy it.name)
}

fn is_mailed_on_request(name: Str) -> Bool {
  wait(11m, jumps: 1)  // Nobody is mailed twice in ten minutes.
  since = checkpoint()
  anonymous().send(Server.reset.send_link("{name}@example.com"))
  wait(20s)
  not since.outgoing_calls("MAIL {name}@example.com").is_empty()
}

test "disabling a director ends their invitations for good, but not those who have joined" {
  play(() => {
    (dee, (dana, dana_id)) = (director(), invited("dana", :director))
    sam = invite(dana, "sam", :director)
    expect joins_by(invite(dana, "eve"))
    dee.send(Server.people.set_disabled(dana_id, true))
    expect not joins_by(sam)
    expect listed_names().sorted() == ["Director", "dana", "eve"]
    expect not is_mailed_on_request("sam") and is_mailed_on_request("eve")
    expect signed_in("eve").send(Server.account.me()).role is :educator

    dee.send(Server.people.set_disabled(dana_id, false))
    expect not joins_by(sam)
    expect joins_by(invite(dee, "sam", :director))
  })
}

test "a new role ends just the invitations that it couldn't send" {
  play(() => {
    (dee, (dana, dana_id)) = (director(), invited("dana", :director))
    codes = [invite(dana, "sam", :director), invite(dana, "cal", :coordinator), invite(dana, "eve")]
    role = each(Role.all)
    dee.send(Server.people.set_role(dana_id, role))
    if each(false, true) { dee.send(Server.people.set_role(dana_id, :director)) }
    expect codes.map(code => joins_by(code))
      == [role is :director, role is :director, role is not :educator]
  })
}

test "whoever sends an invitation again becomes its sender" {
  play(() => {
    (dee, (cora, cora_id)) = (director(), invited("cora", :coordinator))
    (eve, _) = (invite(cora, "eve"), invite(cora, "fay"))
    fay = invite(dee, "fay")
    dee.send(Server.people.set_disabled(cora_id, true))
    expect not joins_by(eve) and joins_by(fay)
  })
}

test "whoever sets an invitation's role becomes its sender" {
  play(() => {
    (dee, (cora, cora_id), (dana, dana_id)) =
      (director(), invited("cora", :coordinator), invited("dana", :director))
    eve = invite(cora, "eve")
    dana.send(Server.people.set_role(id_of(dana, "eve"), :director))
    leaver = each(dana_id, cora_id)
    dee.send(Server.people.set_disabled(leaver, true))
    expect joins_by(eve) == (leaver == cora_id)
  })
}

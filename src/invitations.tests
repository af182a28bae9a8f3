// When an invitation ends. The first director is called Dee here.
import tasks
import server/scenarios { TestClient, wait }
import ./account
import ./helpers/accounts { ask_for_link, director, id_of, invite, invited, joins_by, signed_in }
import ./main { play }
import ./people
import ./roles { Role }

with scenarios

fn listed_names() -> List<Text> {
  director().send(Server.people.list()).map(it => copy it.name)
}

test "disabling a director ends their invitations for good, but not those who have joined" {
  play(() => {
    (dee, (dana, dana_id)) = (director(), invited("dana", :director))
    sam = invite(dana, "sam", :director)
    expect joins_by(invite(dana, "eve"))
    dee.send(Server.people.set_disabled(dana_id, true))
    expect not joins_by(sam)
    expect listed_names().sorted() == ["Director", "dana", "eve"]
    expect ask_for_link("sam") is none and ask_for_link("eve") is not none
    expect signed_in("eve").send(Server.account.me()).role is :educator

    dee.send(Server.people.set_disabled(dana_id, false))
    expect not joins_by(sam)
    expect joins_by(invite(dee, "sam", :director))
  })
}

test "a disabled invitation ends with its sender, and a coordinator can then invite afresh" {
  play(() => {
    (dee, (cora, _), (dana, dana_id)) =
      (director(), invited("cora", :coordinator), invited("dana", :director))
    _ = invite(dana, "sam")
    dee.send(Server.people.set_disabled(id_of(dee, "sam"), true))
    expect cora.post_call(Server.people.invite("sam", "sam@example.com", :educator)).status() != 200
    dee.send(Server.people.set_disabled(dana_id, true))
    expect not listed_names().has("sam") and joins_by(invite(cora, "sam"))
  })
}

test "a new role ends just the invitations that it couldn't send" {
  play(() => {
    (dee, (dana, dana_id)) = (director(), invited("dana", :director))
    codes = [invite(dana, "sam", :director), invite(dana, "cal", :coordinator), invite(dana, "eve")]
    role = each(Role.all)
    dee.send(Server.people.set_role(dana_id, role))
    if each(false, true) { dee.send(Server.people.set_role(dana_id, :director)) }
    expect codes.map(code => joins_by(code))
      == [role is :director, role is :director, role is not :educator]
  })
}

test "whoever sends an invitation again becomes its sender" {
  play(() => {
    (dee, (cora, cora_id)) = (director(), invited("cora", :coordinator))
    (eve, _) = (invite(cora, "eve"), invite(cora, "fay"))
    fay = invite(dee, "fay")
    dee.send(Server.people.set_disabled(cora_id, true))
    expect not joins_by(eve) and joins_by(fay)
  })
}

test "whoever sets an invitation's role becomes its sender" {
  play(() => {
    (dee, (cora, cora_id), (dana, dana_id)) =
      (director(), invited("cora", :coordinator), invited("dana", :director))
    eve = invite(cora, "eve")
    dana.send(Server.people.set_role(id_of(dana, "eve"), :director))
    leaver = each(dana_id, cora_id)
    dee.send(Server.people.set_disabled(leaver, true))
    expect joins_by(eve) == (leaver == cora_id)
  })
}

// Each of these takes away the right to invite a director.
fn remove_director(dee: TestClient, id: Str, new_role: Role?) {
  if new_role is some(role) and role is not :director {
    dee.send(Server.people.set_role(id, role))
  } else {
    dee.send(Server.people.set_disabled(id, true))
  }
}

fn has_joined(dee: TestClient, name: Str) -> Bool {
  dee.send(Server.people.list()).any(it => it.name == name and not it.is_invited)
}

// Checking a password takes time, so these are long enough for either call to be saved first.
type Delay = Int where 0 <= it < 100

test "someone who accepts as their sender is removed has joined by then, or is refused" (
  delays: [Delay; 2],
  new_role: Role?,
) {
  set_time_limit(5m)
  play(() => {
    (dee, (dana, dana_id)) = (director(), invited("dana", :director))
    code = invite(dana, "sam", :director)
    answers = simulate(only: [], () => tasks.map_index(2, i => {
      wait(100us * delays[i])
      if i == 0 { return joins_by(code) }
      remove_director(dee, dana_id, new_role)
      has_joined(dee, "sam")
    }))

    expect answers[0] == answers[1] and listed_names().has("sam") == answers[0]
  })
}

test "an invitation that's sent as its sender is removed doesn't outlast them" (
  delays: [Delay; 2],
  new_role: Role?,
) {
  set_time_limit(5m)
  play(() => {
    (dee, (dana, dana_id)) = (director(), invited("dana", :director))
    _ = simulate(only: [], () => tasks.map_index(2, i => {
      wait(100us * delays[i])
      if i == 0 {
        reply = dana.post_call(Server.people.invite("sam", "sam@example.com", :director))
        expect reply.status() is 200 | 401 | 403
      } else {
        remove_director(dee, dana_id, new_role)
      }
    }))

    expect listed_names().sorted() == ["Director", "dana"]
  })
}

// What the first release could save and this one can't. It has to open all the same.
import server/members
import server/password_reset
import server/saved_state { Tx }
import server/scenarios
import server/store
import ./account { director }
import ./invitations { ask_for_link, joins_by }
import ./main
import ./people { id_of, invited }
import ./roles { Role }
import ./state

with scenarios

// These are the tables that the tests fill, with no rules to stop them.
data OldState { names: store.Table<Text, Text> = store.Table() }

OldState is store.Tables

OldState is saved_state.Stored {
  keeps_members = true
  keeps_jobs = true

  fn rules(_before: OldState, _after: OldState, edit _tx: Tx) {}
}

const old_database = saved_state.Database<OldState>.new()

// The director has invited Sam.
fn save_old_data(edit db: OldState, edit tx: Tx) {
  sam = password_reset.invite(edit tx, "sam@example.com", members.allowed_by_app(), old_database)
  db.names.put(sam.id, "sam")
}

fn old_main() {
  with saved_state.Store = old_database.open(state.store_options) {
    members.add_admin_from_env_with(
      "ADMIN_EMAIL",
      "ADMIN_PASSWORD",
      old_database,
      Role.director.rank(),
      (draft, _) => save_old_data(edit draft.state, edit draft.tx),
    )
  }
}

fn upgrade() -> u8 {
  old_main() catch e { panic("the old data wasn't saved: {e}") }
  main.main()
}

test "an invitation with no known sender stays, until someone sets its role" {
  main.play_on(upgrade, () => {
    (dee, (dana, _)) = (director(), invited("dana", :director))
    has_new_role = each(false, true)
    if has_new_role {
      dee.send(Server.people.set_role(id_of(dee, "sam"), :coordinator))
    }

    dana.send(Server.people.set_disabled(id_of(dana, "director"), true))
    expect ask_for_link("sam").map(code => joins_by(code))
      == if has_new_role { none } else { some(true) }
  })
}

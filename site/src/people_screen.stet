// The list of accounts. For an educator the query is refused, and they get the error page.
import avatar { Avatar }
import ../../src/account
import ../../src/people { Person }
import ../../src/roles { Role }
import ./layout { Field, Shell }

view PeopleScreen() at "/people" in Shell {
  live everyone = await Server.people.list()
  live me = await Server.account.me()

  <title>"Accounts"</title>
  <main class="flow">
    <header>
      <hgroup>
        <h1>"Accounts"</h1>
        <p>
          "Educators read the plan, coordinators make it, and directors also set the rooms and ratios."
        </p>
      </hgroup>
    </header>
    <div class="columns">
      <section class="wide">
        <h2>"Who can sign in"</h2>
        <ul class="list">
          for person in @everyone {
            <PersonRow person={person} is_director={@me.may_direct}/>
          }
        </ul>
      </section>
      <section>
        <h2>"Invite someone"</h2>
        <InvitationForm is_director={@me.may_direct}/>
      </section>
    </div>
  </main>
}

view InvitationForm(is_director: Bool) {
  <form
    on.submit={
      await Server.people.invite(form)
      form.reset()
    }
  >
    <Field label="Their name" name="name" required autocomplete="off"/>
    <Field label="Their email" name="email" type="email" required autocomplete="off"/>
    <label>
      "Their role"
      <select name="role">
        for role in Role.all.filter(it => is_director or it is :educator) key role {
          <option value={role}>{role.name}</option>
        }
      </select>
    </label>
    if is_director {
      <p class="muted">"A director can demote or disable any other director, including you."</p>
    }
    <footer><button class="primary">"Invite"</button></footer>
  </form>
}

view PersonRow(person: Person, is_director: Bool) {
  <li tabindex="-1">
    <Avatar name={person.name}/>
    <div>
      {person.name}
      <small>
        "{person.email} · {person.role.name}"
        if person.is_invited { ", invited" }
        if person.is_disabled { ", disabled" }
      </small>
    </div>
    if person.may_change {
      for role in Role.all.filter(it => is_director and it != person.role) key role {
        <button
          class="ghost small"
          aria-label="Make {person.email} {role.name}"
          on.click={await Server.people.set_role(person.id, role)}
        >
          "Make {role.name}"
        </button>
      }
      verb = if person.is_disabled { "Enable" } else { "Disable" }
      <button
        class="ghost small"
        aria-label="{verb} {person.email}"
        on.click={await Server.people.set_disabled(person.id, not person.is_disabled)}
      >
        {verb}
      </button>
      if person.is_invited {
        <button
          class="ghost small"
          aria-label="Delete {person.email}"
          on.click={await Server.people.withdraw(person.id)}
        >
          "Delete"
        </button>
      }
    }
  </li>
}

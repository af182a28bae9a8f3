// How the center is set up. Everyone may read it, and a director changes it.
import ../../src/account
import ./layout { Shell }
import ./ratios_section { RatiosSection }
import ./rooms_section { RoomsSection }
import ../../src/rooms
import ../../src/policy

view CenterScreen() at "/center" in Shell {
  live me = await Server.account.me()
  live ratios = await Server.policy.ratios()
  live rooms = await Server.rooms.list()

  <title>"Center"</title>
  <main class="flow">
    <header>
      <hgroup>
        <h1>"Center"</h1>
        <p>"Every day's plan is checked against these. Only a director can change them."</p>
      </hgroup>
    </header>
    <RatiosSection saved={@ratios} may_change={@me.may_direct}/>
    <RoomsSection rooms={@rooms} may_change={@me.may_direct}/>
  </main>
}

// Where an invitation's link leads.
import router
import ../../share/bidi { isolate }
import ../../share/game { max_players }
import ../../src/game/season { House }
import ../../src/invitations
import ./how_to_play { HowToPlay }
import ./layout { Narrow }
import ./season/scene { Postcard }

// These are made up, since only neighbors may see the real ones.
const pictured_houses: List<House> =
  [3, 5, 2, 6, 4, 3].map(rooms => House { stilts: 15 - 2 * rooms, rooms })

view InvitationScreen(code: Text) at "/join/{code}" in Narrow {
  live welcome = await Server.invitations.show(code)
  live verb = if @welcome.neighbor_count == 1 { "is" } else { "are" }

  <title>"Join {isolate(@welcome.village_name)}"</title>
  <div class="card stack">
    <Postcard houses={pictured_houses[..@welcome.neighbor_count]}/>
    <h1>"Come and build in {isolate(@welcome.village_name)}"</h1>
    <p>
      "{isolate(@welcome.host_name)} is the host, and {@welcome.neighbor_count} of its {max_players} plots {@verb} taken."
    </p>
    if @welcome.home_id is some(id) {
      <p>"You already live here."</p>
      <a class="button primary" href="/villages/{id}">"Go to the village"</a>
    } else if @welcome.is_full {
      <p class="alert warning">"This village is full."</p>
    } else {
      <button
        class="primary"
        on.click={
          id = await Server.invitations.accept(code)
          router.replace("/villages/{id}")
        }
      >
        "Move in"
      </button>
    }
  </div>
  <HowToPlay class="card"/>
}

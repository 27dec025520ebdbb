// A village's own screen, where the game is played.
import ../../src/villages
import ./layout { Shell }
import ./neighbors { Neighbors }

view VillageScreen(id: Text) at "/villages/{id}" in Shell {
  live village = await Server.villages.show(id)

  <title>{@village.name}</title>
  <main class="flow">
    <h1>{@village.name}</h1>
    <Neighbors village={@village}/>
  </main>
}

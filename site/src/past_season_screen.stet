// The screen for one of a village's seasons, which the almanac links to.
import ../../share/bidi { isolate }
import ../../src/seasons
import ../../src/villages
import ./layout { Shell }
import ./season/season_view { SeasonView }
import ./turn_alert { TurnAlert }
import ./village_header { VillageHeader }

view PastSeasonScreen(id: Text, number: Int) at "/villages/{id}/seasons/{number}" in Shell {
  live village = await Server.villages.show(id)
  live board = await Server.seasons.show(id, number)

  <title>"Season {number} in {isolate(@village.name)}"</title>
  <main class="village-page">
    <VillageHeader village={@village} subtitle="Season {number}" is_almanac={true}/>

    // This address also shows a season that's running. A player can build here then, and so needs
    // no link to the game.
    <TurnAlert village={@village} has_link={@board.turn is none}/>
    <div class="stack"><SeasonView village={@village} board={@board}/></div>
  </main>
}

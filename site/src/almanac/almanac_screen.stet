// The screen with a village's standings, floods, rain and matches.
import ../../../share/bidi { isolate }
import ../../../src/almanac
import ../../../src/villages
import ../layout { Shell }
import ../match/past_matches { PastMatches }
import ../turn_alert { TurnAlert }
import ../village_header { VillageHeader }
import ./floods_card { FloodsCard }
import ./rain_card { RainCard }
import ./standings_card { StandingsCard }

view AlmanacScreen(id: Text) at "/villages/{id}/almanac" in Shell {
  live village = await Server.villages.show(id)
  live record = await Server.almanac.show(id)

  <title>"The almanac of {isolate(@village.name)}"</title>
  <main class="village-page">
    <VillageHeader village={@village} subtitle="Every flood so far" is_almanac={true}/>
    <TurnAlert village={@village} has_link={true}/>
    if @record.seasons.is_empty() {
      <p class="empty">"The almanac begins with the first flood."</p>
    } else {
      <div class="columns">
        <StandingsCard standings={@record.standings}/>
        <FloodsCard village_id={id} past={@record.seasons}/>
      </div>
      if @record.rain is some(rain) { <RainCard rain={rain}/> }
      if not @record.matches.is_empty() { <PastMatches village_id={id} matches={@record.matches}/> }
    }
  </main>
}

// A village's standings and past floods, and the screen for one past season.
import fields
import extra/data_table
import ../../share/bidi { isolate }
import ../../src/almanac { PastSeason, Standing }
import ../../src/seasons
import ../../src/villages
import ./layout { Shell }
import ./match/past_matches { PastMatches }
import ./rain_card { RainCard }
import ./season/season_view { SeasonView }
import ./turn_alert { TurnAlert }
import ./village_header { VillageHeader }
import ./words

view AlmanacScreen(id: Text) at "/villages/{id}/almanac" in Shell {
  live village = await Server.villages.show(id)
  live record = await Server.almanac.show(id)

  <title>"The almanac of {isolate(@village.name)}"</title>
  <main class="village-page">
    <VillageHeader village={@village} subtitle="Every flood so far" is_almanac={true}/>
    <TurnAlert village={@village} has_link={true}/>
    if @record.seasons.is_empty() {
      <p class="empty">"The almanac begins with the first flood."</p>
    } else {
      <div class="columns">
        <Standings standings={@record.standings}/>
        <Floods village_id={id} past={@record.seasons}/>
      </div>
      if @record.rain is some(rain) { <RainCard rain={rain}/> }
      if not @record.matches.is_empty() { <PastMatches village_id={id} matches={@record.matches}/> }
    }
  </main>
}

view Standings(standings: List<Standing>) {
  live columns = [
    data_table.column("name", "Neighbor", cell_class: "wrap"),
    data_table.column("seasons", "Played"),
    data_table.column("floodings", "Flooded"),
    data_table.column("wins", "Won"),
    data_table.column("points", "Points"),
    data_table.column("matches_won", "Matches won"),
  ]
  live table = data_table.table(standings, it => it.id, @columns, default_sort: "-points")

  <section class="card stack standings">
    <h2>"Standings"</h2>
    <data_table.Table table={@table} label="Standings" cards={false}>
      view cell(standing, field) {
        match field {
          "name" => "{isolate(standing.name)}"
          else => "{@table.cell_text(standing, field)}"
        }
      }
    </data_table.Table>
    if @table.page_count > 1 { <data_table.Footer table={@table}/> }
  </section>
}

data FloodRow { number: Int, flood: Int, winners: Text }
FloodRow is fields.Fields

view Floods(village_id: Text, past: List<PastSeason>) {
  live rows = past.map(season => FloodRow {
    number: season.number,
    flood: season.flood,
    winners: if season.winners.is_empty() { "Nobody" } else { words.with_commas(season.winners) },
  })

  live columns = [
    data_table.column("number", "Season"),
    data_table.column("winners", "Won by", cell_class: "wrap"),
    data_table.column("flood", "Flood"),
  ]
  live table = data_table.table(@rows, it => "{it.number}", @columns, default_sort: "-number")

  <section class="card stack floods">
    <h2>"Floods"</h2>
    <data_table.Table table={@table} label="Floods" cards={false}>
      view cell(row, field) {
        match field {
          "number" => <a class="row-link" href="/villages/{village_id}/seasons/{row.number}">
            "Season {row.number}"
          </a>
          "flood" => "{row.flood} ft"
          else => "{row.winners}"
        }
      }
    </data_table.Table>
    if @table.page_count > 1 { <data_table.Footer table={@table}/> }
  </section>
}

view PastSeasonScreen(id: Text, number: Int) at "/villages/{id}/seasons/{number}" in Shell {
  live village = await Server.villages.show(id)
  live board = await Server.seasons.show(id, number)

  <title>"Season {number} in {isolate(@village.name)}"</title>
  <main class="village-page">
    <VillageHeader village={@village} subtitle="Season {number}" is_almanac={true}/>
    <TurnAlert village={@village} has_link={@board.turn is none}/>
    <div class="stack"><SeasonView village={@village} board={@board}/></div>
  </main>
}

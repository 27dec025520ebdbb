// The almanac's list of the matches that have ended.
import extra/data_table/pagination { Pagination }
import ../../../src/scoreboard { Scoreboard }
import ../words
import ./score_table { ScoreTable }

const page_size = 6

pub view PastMatches(village_id: Text, matches: List<Scoreboard>) {
  var page: pagination.PageNumber = 1

  <section class="stack matches" aria-label="Matches">
    <h2>"Matches"</h2>
    <div class="cards">
      for scores in matches[(@page - 1) * page_size..min(@page * page_size, matches.size)] {
        <PastMatch village_id={village_id} scores={scores}/>
      }
    </div>
    if matches.size > page_size {
      <Pagination
        page={@page}
        page_count={matches.size.ceil_div(page_size)}
        on.change={@page = value}
      />
    }
  </section>
}

view PastMatch(village_id: Text, scores: Scoreboard) {
  live champions = scores.contenders.filter(it => it.is_champion).map(it => it.name)

  <article class="card stack">
    <div class="row">
      <h3>
        "Match {scores.number}: "
        if @champions.is_empty() { "no champion" } else { "won by {words.listed(@champions)}" }
      </h3>
      if scores.is_ended_early { <span class="badge warning">"Ended early"</span> }
    </div>
    <ScoreTable scores={scores}/>
    <p class="links">
      for earlier, number in scores.seasons key earlier {
        <a href="/villages/{village_id}/seasons/{number}">"{words.ordinal(earlier + 1)} season"</a>
      }
      if scores.play_off is some(number) {
        <a href="/villages/{village_id}/seasons/{number}">"Play-off"</a>
      }
    </p>
  </article>
}

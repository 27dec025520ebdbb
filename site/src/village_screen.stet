// A village's own screen, where the game is played.
import ../../share/bidi { isolate }
import ../../share/game { round_count }
import ../../src/board { Board }
import ../../src/overview
import ../../src/scoreboard { Scoreboard }
import ../../src/talk
import ../../src/shown_village { ShownVillage }
import ./how_to_play { HowToPlay }
import ./layout { Shell }
import ./match/match_banner { MatchBanner }
import ./match/score_table { ScoreTable }
import ./match/suspense
import ./neighbors/neighbors { Neighbors }
import ./next_season { NextSeason }
import ./season/forecast_card { ForecastCard }
import ./season/scene { Scene, bare_plot }
import ./season/season_view { SeasonView }
import ./talk_card { TalkCard }
import ./turn_alert { TurnAlert }
import ./village_header { VillageHeader }

view VillageScreen(id: Text) at "/villages/{id}" in Shell {
  live shown = await Server.overview.show(id)
  live remarks = await Server.talk.recent(id)
  live village = @shown.village
  live board = @shown.board

  // This is false all through a season, so the start can't show for a moment as the flood comes.
  var is_settled = @board?.turn is none

  live scores = match (@shown.scores, @board) {
    (some(all), some(board)) => some(suspense.as_far_as_seen(all, board, @is_settled))
    else => none
  }

  <title>{isolate(@village.name)}</title>
  <main class="village-page">
    <VillageHeader village={@village} subtitle={stage(@board)}/>
    <TurnAlert village={@village} has_link={false}/>
    <div class="stack">
      if @scores is some(scores) { <MatchBanner scores={scores}/> }
      if @board is some(board) {
        <SeasonView
          key={board.number}
          village={@village}
          board={board}
          on.settle={@is_settled = value}
        />
      } else {
        <FirstRains village={@village}/>
      }
    </div>
    <aside class="stack">
      if @board is some(board) and board.turn is not none {
        <ForecastCard village_id={id} board={board}/>
      }
      if @scores is some(scores) {
        <section class="card stack match">
          <h2>"The match"</h2>
          <ScoreTable scores={scores}/>
        </section>
      }
      if @board?.turn is none {
        // A new key forgets what the host picked, even if this page missed the season between.
        <NextSeason
          key={@board?.number else 0}
          village={@village}
          last_pace={@board?.pace}
          scores={@scores}
          is_settled={@is_settled}
        />
      }
      <TalkCard village_id={id} remarks={@remarks}/>
      if @board is not none {
        <Neighbors village={@village} may_miss_next={is_outside_tie(@scores)}/>
      }
    </aside>
    if @board is none {
      <HowToPlay class="card rules"/>
    }
  </main>
}

fn stage(latest: Board?) -> Text {
  board = latest else return "The rains haven't come yet"
  turn = board.turn else return "Season {board.number}, the flood"
  "Season {board.number}, round {turn.round} of {round_count}"
}

fn is_outside_tie(latest: Scoreboard?) -> Bool {
  scores = latest else return false
  scores.stage is :tied and not scores.contenders.any(it => it.is_me and it.is_leader)
}

// Before its first season, a village's main business is gathering neighbors.
view FirstRains(village: ShownVillage) {
  <div class="riverside gathering" aria-hidden="true">
    <Scene plots={List.filled_by(village.neighbors.size, bare_plot)} water={0}>
      view cloud(_plot) { "?" }
    </Scene>
  </div>
  <Neighbors village={village}/>
}

// A village's own screen, where the game is played.
import icons { Icon }
import tab
import ../../share/game { Pace, min_players, round_count }
import ../../src/board { Board }
import ../../src/seasons
import ../../src/talk
import ../../src/villages { ShownVillage }
import ./how_to_play { HowToPlay }
import ./layout { Shell }
import ./neighbors { Neighbors }
import ./season/forecast_card { ForecastCard }
import ./season/scene { Scene, bare_plot }
import ./season/season_view { SeasonView }
import ./talk_card { TalkCard }
import ./village_header { VillageHeader }

view VillageScreen(id: Text) at "/villages/{id}" in Shell {
  live village = await Server.villages.show(id)
  live board = await Server.seasons.latest(id)
  live remarks = await Server.talk.recent(id)

  // This is false all through a season, so the start can't show for a moment as the flood comes.
  var is_settled = @board?.turn is none

  // A hidden tab doesn't follow changes, but its title should still call a player to their turn.
  task keep_watch {
    run while not tab.visible

    loop {
      await sleep(5s)
      Server.refresh()
    }
  }

  <title>{@village.name}</title>
  <main class="village-page">
    <VillageHeader village={@village} subtitle={stage(@board)}/>
    <div class="stack">
      if @board is some(board) {
        <SeasonView
          key={board.number}
          village={@village}
          board={board}
          on.settle={@is_settled = value}
        />
      } else {
        <FirstRains village={@village}/>
      }
    </div>
    <aside class="stack">
      if @board is some(board) and board.turn is not none {
        <ForecastCard village_id={id} board={board}/>
      } else {
        <NextSeason village={@village} is_settled={@is_settled}/>
      }
      <TalkCard village_id={id} remarks={@remarks}/>
      if @board is not none { <Neighbors village={@village}/> }
    </aside>
    if @board is none {
      <HowToPlay class="card rules"/>
    }
  </main>
}

fn stage(latest: Board?) -> Text {
  board = latest else return "The rains haven't come yet"
  turn = board.turn else return "Season {board.number}, the flood"
  "Season {board.number}, round {turn.round} of {round_count}"
}

// Before its first season, a village's main business is gathering neighbors.
view FirstRains(village: ShownVillage) {
  <div class="riverside gathering" aria-hidden="true">
    <Scene plots={List.filled_by(village.neighbors.size, bare_plot)} water={0}>
      view cloud(_plot) { "?" }
    </Scene>
  </div>
  <Neighbors village={village}/>
}

view NextSeason(village: ShownVillage, is_settled: Bool) {
  <section class="card stack">
    <h2>"The next monsoon"</h2>
    if village.neighbors.size < min_players {
      <p>"You need a neighbor first. Send a friend the invitation link, or add a computer."</p>
    } else if village.why_no_season is some(reason) {
      <p>{reason}</p>
    } else if not village.is_hosted_by_me {
      <p>"Waiting for {village.host_name} to start a season."</p>
    } else if not is_settled {
      <p>"You can start it once the water has finished rising."</p>
    } else {
      <form class="start" on.submit={await Server.seasons.start(village.id, form)}>
        <label>
          "Time for each turn"
          <select name="pace" value="easy">
            for pace in Pace.all { <option value={pace.name}>{pace.label}</option> }
          </select>
        </label>
        <button class="primary"><Icon name={icons.cloud_rain}/>"Start the monsoon"</button>
      </form>
    }
  </section>
}

// One season, from its first turn to its flood.
import ../../../src/board { Board, Fate }
import ../../../src/shown_village { ShownVillage }
import ./hunches { HunchPicker }
import ./last_flood { LastFlood }
import ./plates { Plates }
import ./results { Results }
import ./scene { Scene }
import ./turn_panel { TurnPanel }

// `on.settle` is told whether the water has finished rising on this page, each time that changes.
pub view SeasonView(village: ShownVillage, board: Board, on.settle: Bool) {
  // For someone who is watching, the flood comes in steps: one for each valley, and then one for
  // the results. Someone who comes later starts at the end.
  var step = if board.aftermath is none { 0 } else { board.plots.size + 1 }
  live is_settled = @step > board.plots.size
  live fates: List<Fate> = board.aftermath?.fates else []
  live arrived = @fates[..min(@step, @fates.size)].map(fate => fate.rainfall)

  task raise_water {
    run while board.aftermath is not none and not @is_settled

    loop {
      await sleep(1.3s)
      @step += 1
    }
  }

  task report_water {
    restart on @is_settled

    on.settle(@is_settled)
  }

  if board.turn is not none and board.number > 1 {
    <LastFlood village_id={village.id} number={board.number - 1}/>
  }
  <div class="riverside">
    <Scene plots={board.plots} water={@arrived.sum(feet => Int(feet))}>
      view cloud(plot) {
        if @arrived.get(plot.seat) is some(feet) {
          "{feet} ft"
        } else if plot.is_mine and board.my_rainfall is some(feet) {
          "{feet} ft"
        } else if board.turn is none {
          "?"
        } else {
          <HunchPicker village_id={village.id} season={board.number} plot={plot}/>
        }
      }
    </Scene>
    <Plates board={board}/>
  </div>
  if board.turn is some(turn) {
    <TurnPanel village={village} board={board} turn={turn}/>
  } else if @is_settled and board.aftermath is some(aftermath) {
    <Results plots={board.plots} aftermath={aftermath} on.replay={@step = 0}/>
  } else {
    <section class="card"><h2 role="status">"The water is rising…"</h2></section>
  }
}

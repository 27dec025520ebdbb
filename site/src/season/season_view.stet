// One season, from its first turn to its flood.
import ../../../src/board { Board }
import ./hunches { HunchPicker }
import ./plates { Plates }
import ./scene { Scene }
import ./turn_panel { TurnPanel }

pub view SeasonView(village_id: Text, board: Board) {
  <div class="riverside">
    <Scene plots={board.plots}>
      view cloud(plot) {
        if plot.is_mine and board.my_rainfall is some(feet) {
          "{feet} ft"
        } else {
          <HunchPicker village_id={village_id} season={board.number} plot={plot}/>
        }
      }
    </Scene>
    <Plates board={board}/>
  </div>
  if board.turn is some(turn) {
    <TurnPanel village_id={village_id} board={board} turn={turn}/>
  }
}

// One season, from its first turn to its flood.
import ../../../src/board { Board }
import ./plates { Plates }
import ./scene { Scene }

pub view SeasonView(board: Board) {
  <div class="riverside">
    <Scene plots={board.plots}>
      view cloud(plot) {
        if plot.is_mine and board.my_rainfall is some(feet) { "{feet} ft" } else { "?" }
      }
    </Scene>
    <Plates board={board}/>
  </div>
}

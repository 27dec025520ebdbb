// The figures under each house.
import ../../../share/game { round_count }
import ../../../src/board { Board, Move }
import ../words

pub view Plates(board: Board) {
  <ul class="plates" style.--plots={board.plots.size}>
    for plot in board.plots {
      moves = board.moves.filter(move => move.seat == plot.seat)
      <li
        class="seat-{plot.seat}"
        class.next={board.turn?.seat == plot.seat}
        tabindex="0"
        data-tip={words.history(plot, moves)}
      >
        <strong dir="auto">{words.builder(plot)}</strong>
        <p class="size">
          <span>"{plot.stilts} ft"</span> " " <span>{words.rooms(plot.rooms)}</span>
        </p>
        <History moves={moves}/>
      </li>
    }
  </ul>
}

// The feet of stilts that a player added in each round, which is what their neighbors try to read.
view History(moves: List<Move>) {
  <ol class="history" aria-label="Feet of stilts added in each round">
    for round in 0..round_count {
      if moves.get(round) is some(move) {
        <li class.late={move.is_late}>"+{move.stilts}"</li>
      } else {
        <li aria-hidden="true"></li>
      }
    }
  </ol>
}

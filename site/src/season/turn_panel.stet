// Whose turn it is, and the ways to spend a round's timber.
import icons { Icon }
import ../../../share/game { room_cost, round_count, timber_per_round }
import ../../../src/board { Board, Plot, Turn }
import ../../../src/seasons
import ../../../src/shown_village { ShownVillage }
import ./countdown { Countdown }
import ./hunches
import ../words

pub view TurnPanel(village: ShownVillage, board: Board, turn: Turn) {
  live builder = board.plots[turn.seat]

  <section class="card turn" class.mine={@builder.is_mine}>
    <header>
      <div role="status">
        <h2>
          if @builder.is_mine { "Your turn" } else { "{words.builder(@builder)} is building…" }
        </h2>
        if board.moves.last() is some(move) {
          <p class="muted">{words.move(board.plots[move.seat], move)}</p>
        }
      </div>
      if not @builder.is_computer { <Countdown deadline={turn.deadline}/> }
    </header>
    <ComingTurns plots={turn.later_seats.map(seat => board.plots[seat])}/>
    if board.plots.first_where(plot => plot.is_mine) is some(mine) {
      built = board.moves.count(move => move.seat == mine.seat)
      if built < round_count {
        // A new key forgets the player's pick once they've built, but not as the others do.
        <BuildForm
          key={built}
          village_id={village.id}
          board={board}
          turn={turn}
          mine={mine}
          later_rounds={round_count - built - 1}
        />
      } else {
        <p>"Your house is finished. Now wait for the water."</p>
      }
    } else if village.neighbors.any(it => it.is_me and it.is_sitting_out) {
      <p>"You're sitting out, so you're only watching."</p>
    } else {
      <p>"This season began without you. You'll build in the next one."</p>
    }
  </section>
}

view ComingTurns(plots: List<Plot>) {
  <div class="coming muted">
    if plots.is_empty() {
      "This is the round's last turn."
    } else {
      "Then"
      <ol aria-label="The round's coming turns">
        for plot in plots {
          <li class="seat-{plot.seat}"><span dir="auto">{words.builder(plot)}</span></li>
        }
      </ol>
    }
  </div>
}

// A player can make their choice while they wait, and build when their turn comes.
view BuildForm(village_id: Text, board: Board, turn: Turn, mine: Plot, later_rounds: Int) {
  live timber = timber_per_round(board.plots.size)
  live forecast = hunches.forecast_for(village_id, board)
  var chosen_rooms: Int? = none

  fn build() {
    rooms = @chosen_rooms else return
    await Server.seasons.build(village_id, board.number, turn.number, rooms)
  }

  <div class="choices" role="group" aria-label="Ways to spend your timber">
    for rooms in 0..=@timber / room_cost {
      stilts = @timber - rooms * room_cost
      <button
        class="plain choice"
        aria-label={words.build(stilts, rooms)}
        aria-describedby="outlook-{rooms}"
        aria-pressed={@chosen_rooms == rooms}
        on.click={@chosen_rooms = rooms}
      >
        <span class="gain" class.nothing={stilts == 0}>
          <Icon name={icons.arrow_up_from_line}/>"{stilts} ft"
        </span>
        <span class="gain" class.nothing={rooms == 0}>
          <Icon name={icons.house_plus}/>{words.rooms(rooms)}
        </span>
        reach = mine.stilts + stilts + later_rounds * @timber
        <Outlook
          id="outlook-{rooms}"
          reach={reach}
          percent={@forecast.percent_dry(reach)}
          is_final={later_rounds == 0}
        />
      </button>
    }
  </div>
  <footer>
    <p class="muted">
      "Spend {@timber} timber. A foot of stilts costs 1, and a room costs {room_cost}."
      if hunches.has_any(village_id, board) { " The chances trust your hunches." }
    </p>
    <div class="build">
      // This is for a screen that's too short to show the heading, which a screen reader has read.
      if turn.seat == mine.seat { <strong aria-hidden="true">"Your turn"</strong> }
      <button
        class="primary"
        disabled={turn.seat != mine.seat or @chosen_rooms is none}
        on.click={await build()}
      >
        <Icon name={icons.hammer}/>"Build"
      </button>
    </div>
  </footer>
}

// `reach` is how tall the stilts get if all later timber goes into them, and `percent` is the
// chance that that's enough.
view Outlook(reach: Int, percent: Int, is_final: Bool, ...span) {
  <span class="outlook" style.--chance="{percent}%" ...>
    if is_final {
      <span>"Ends at {reach} ft"</span> " " <span>"{percent}% to stay dry"</span>
    } else {
      <span>"Can still reach {reach} ft"</span> " " <span>"{percent}% dry at best"</span>
    }
  </span>
}

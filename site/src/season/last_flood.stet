// How the season before ended, for anyone who missed its flood.
import ../../../src/board { Aftermath, Plot }
import ../../../src/seasons
import ../words

pub view LastFlood(village_id: Text, number: Int) {
  live ended = Server.seasons.show(village_id, number)

  // The line keeps its place while it loads, so that the houses don't jump.
  <p class="last-flood">
    if @ended is some(board) and board.aftermath is some(aftermath) {
      <a href="/villages/{village_id}/seasons/{number}">"Season {number}'s flood"</a>
      " {summary(board.plots, aftermath)}"
    }
  </p>
}

fn summary(plots: [Plot], aftermath: Aftermath) -> Text {
  winners = plots.filter(plot => aftermath.fates[plot.seat].is_winner)
  names = if winners.is_empty() { "nobody" } else { words.listed(winners.map(it => it.name)) }
  ending = "was {aftermath.height} feet, and {names} won."
  mine = plots.first_where(plot => plot.is_mine) else return ending
  match aftermath.fates[mine.seat].points {
    0 => "{ending} Your house flooded."
    points => "{ending} You scored {points}."
  }
}

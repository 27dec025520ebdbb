// Who stayed dry, and who won.
import fields
import icons { Icon }
import extra/data_table
import ../../../src/board { Aftermath, Fate, Plot }
import ../words

data Score { seat: Int, name: Text, rainfall: Int, stilts: Int, rooms: Int, points: Int }
Score is fields.Fields

pub view Results(plots: List<Plot>, aftermath: Aftermath, on.replay) {
  live scores = plots.map(plot => {
    Fate { rainfall, points, .. } = aftermath.fates[plot.seat]
    Score {
      seat: plot.seat,
      name: words.builder(plot),
      rainfall,
      stilts: plot.stilts,
      rooms: plot.rooms,
      points,
    }
  })

  live columns = [
    data_table.column("name", "Neighbor", cell_class: "wrap"),
    data_table.column("rainfall", "Rain"),
    data_table.column("stilts", "Stilts"),
    data_table.column("rooms", "Rooms"),
    data_table.column("points", "Points"),
  ]
  live table = data_table.table(@scores, score => "{score.seat}", @columns, default_sort: "-points")

  <section class="card stack results">
    <div class="row">
      <div role="status">
        <h2>{verdict(plots.filter(plot => aftermath.fates[plot.seat].is_winner))}</h2>
        <p class="muted">"The flood rose to {aftermath.height} ft."</p>
      </div>
      <button class="ghost small end" on.click={on.replay()}>
        <Icon name={icons.rotate_ccw}/>"Watch again"
      </button>
    </div>
    <data_table.Table table={@table} label="Results" cards={false}>
      view cell(score, field) {
        match field {
          "rainfall" => "{score.rainfall} ft"
          "stilts" => "{score.stilts} ft"
          "points" if score.points == 0 => <span class="danger">"Flooded"</span>
          "points" => <strong>"{score.points}"</strong>
          else => "{@table.cell_text(score, field)}"
        }
      }
    </data_table.Table>
  </section>
}

fn verdict(winners: [Plot]) -> Text {
  last = winners.last() else return "Every house is flooded"
  if winners.size == 1 {
    return if last.is_mine { "You win!" } else { "{words.builder(last)} wins" }
  }

  "{words.listed(winners.map(it => it.name))} share the win"
}

// The almanac's table of who has done best.
import extra/data_table
import ../../../share/bidi { isolate }
import ../../../src/almanac { Standing }

pub view StandingsCard(standings: List<Standing>) {
  live columns = [
    data_table.column("name", "Neighbor", cell_class: "wrap"),
    data_table.column("seasons", "Played"),
    data_table.column("floodings", "Flooded"),
    data_table.column("wins", "Won"),
    data_table.column("points", "Points"),
    data_table.column("matches_won", "Matches won"),
  ]
  live table = data_table.table(standings, it => it.id, @columns, default_sort: "-points")

  <section class="card stack standings">
    <h2>"Standings"</h2>
    <data_table.Table table={@table} label="Standings" cards={false}>
      view cell(standing, field) {
        match field {
          "name" => "{isolate(standing.name)}"
          else => "{@table.cell_text(standing, field)}"
        }
      }
    </data_table.Table>
    if @table.page_count > 1 { <data_table.Footer table={@table}/> }
  </section>
}

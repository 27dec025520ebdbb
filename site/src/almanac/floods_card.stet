// The almanac's table of past floods, each with a link to its season.
import fields
import extra/data_table
import ../../../src/almanac { PastSeason }
import ../words

data FloodRow { number: Int, flood: Int, winners: Text }
FloodRow is fields.Fields

pub view FloodsCard(village_id: Text, past: List<PastSeason>) {
  live rows = past.map(season => FloodRow {
    number: season.number,
    flood: season.flood,
    winners: if season.winners.is_empty() { "Nobody" } else { words.with_commas(season.winners) },
  })

  live columns = [
    data_table.column("number", "Season"),
    data_table.column("winners", "Won by", cell_class: "wrap"),
    data_table.column("flood", "Flood"),
  ]
  live table = data_table.table(@rows, it => "{it.number}", @columns, default_sort: "-number")

  <section class="card stack floods">
    <h2>"Floods"</h2>
    <data_table.Table table={@table} label="Floods" cards={false}>
      view cell(row, field) {
        match field {
          "number" => <a class="row-link" href="/villages/{village_id}/seasons/{row.number}">
            "Season {row.number}"
          </a>
          "flood" => "{row.flood} ft"
          else => "{row.winners}"
        }
      }
    </data_table.Table>
    if @table.page_count > 1 { <data_table.Footer table={@table}/> }
  </section>
}

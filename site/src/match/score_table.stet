// Each player's points in a match, by season and in total.
import fields
import icons { Icon }
import extra/data_table
import ../../../src/scoreboard { Contender, Scoreboard }
import ../words

// `place` is the contender's in the scoreboard.
data Row { place: Int, name: Text, total: Int }
Row is fields.Fields

pub view ScoreTable(scores: Scoreboard) {
  live rows = List
    .filled_by(scores.contenders.size, place => {
      Contender { name, is_me, total, .. } = scores.contenders[place]
      Row { place, name: words.you_or_name(is_me, name), total }
    })
    .sorted_by(row => (-row.total, not scores.contenders[row.place].is_champion))

  live season_count = if scores.stage is :ended { scores.seasons.size } else { scores.length }

  // A row has no field for each season, so those columns go by their headings.
  live season_headings = List.filled_by(@season_count, earlier => words.ordinal(earlier + 1))
  live columns = [data_table.column("name", "Neighbor", sortable: false, cell_class: "wrap")]
    + @season_headings.map(heading => {
      data_table.column(heading, heading, sortable: false, numeric: true, has_data: false)
    })
    + [data_table.column("total", "Total", sortable: false)]
  live table = data_table.table(@rows, row => "{row.place}", @columns)

  <div class="score-table">
    <data_table.Table table={@table} label="Points in match {scores.number}" cards={false}>
      view cell(row, field) {
        contender = scores.contenders.get(row.place) else return
        if @season_headings.find(field) is some(place) {
          "{points_text(contender, place)}"
        } else if field == "total" {
          <strong>"{row.total}"</strong>
        } else {
          "{row.name}"
          if contender.is_champion {
            <span class="crown" role="img" aria-label="Champion"><Icon name={icons.crown}/></span>
          }
        }
      }
    </data_table.Table>
    if @table.page_count > 1 { <data_table.Footer table={@table}/> }
  </div>
}

// A missed season has a dash, and one that's still to come has nothing.
fn points_text(contender: Contender, place: Int) -> Text {
  if place >= contender.points.size { return "" }
  points = contender.points[place] else return "–"
  "{points}"
}

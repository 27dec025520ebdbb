// The almanac's table of how much rain each player has been dealt.
import fields
import extra/data_table
import ../../../share/bidi { isolate }
import ../../../share/game { least_rain, most_rain }
import ../../../src/rain_table { Rain, RainTable }

// `place` is the row's in the table, since names may repeat.
data Row { place: Int, name: Text, average: Text }
Row is fields.Fields

// A row has no field for each count, so those columns go by their headings.
const count_headings: List<Text> =
  List.filled_by(most_rain - least_rain + 1, column => "{least_rain + column} ft")

pub view RainCard(rain: RainTable) {
  live names = rain.rows.map(row => isolate(row.name)) + ["Everyone"]
  live figures = rain.rows.map(row => row.rain) + [rain.everyone]
  live rows = List.filled_by(@names.size, place => Row {
    place,
    name: @names[place],
    average: average(@figures[place]),
  })

  live columns = [data_table.column("name", "Neighbor", sortable: false, cell_class: "wrap")]
    + count_headings.map(heading => {
      data_table.column(heading, heading, sortable: false, numeric: true, has_data: false)
    })
    + [data_table.column("average", "Average", sortable: false, numeric: true)]

  // It's all on one page, so that "Everyone" is always under the rows that it adds up.
  live table = data_table.table(@rows, row => "{row.place}", @columns, data_table.Query {
    page_size: @rows.size,
  })

  <section class="card stack rain-card">
    <h2>"Rain"</h2>
    <data_table.Table table={@table} label="Rain" cards={false}>
      view cell(row, field) {
        counted = @figures.get(row.place) else return
        if count_headings.find(field) is some(column) {
          "{counted.counts[column]}"
        } else {
          "{@table.cell_text(row, field)}"
        }
      }
    </data_table.Table>
    <p class="muted">"Fair rain averages 3.5 feet in the long run."</p>
  </section>
}

fn average(rain: Rain) -> Text { "{rain.average_tenths / 10}.{rain.average_tenths % 10}" }

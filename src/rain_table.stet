// The almanac's table of how much rain each player has been dealt.
import ../share/game { least_rain, most_rain }
import ./almanac { Entry }

const column_count = most_rain - least_rain + 1

// `counts` says how many times 1 foot fell, then 2 feet, and so on. The average is rounded.
pub data Rain { counts: List<Int>, average_tenths: Int }

pub data RainRow { id: Text, name: Text, rain: Rain }

// The `rows` have the highest average first.
pub data RainTable { rows: List<RainRow>, everyone: Rain }

// A season's rain is secret until its flood, so this is none until there has been one.
pub fn tabulate(entries: [Entry]) -> RainTable? {
  var rows = count_by_player(entries)
    .map((id, gauge) => { RainRow { id, name: gauge.name, rain: Rain(gauge.counts) } })

  if rows.is_empty() { return none }

  // The sort is stable, so equals stay in the order that they first played.
  rows.sort_with((one, other) => one.rain.is_wetter_than(other.rain))
  sums = List.filled_by(column_count, column => rows.sum(row => row.rain.counts[column]))
  RainTable { rows, everyone: Rain(sums) }
}

data Gauge { name: Text, counts: List<Int> }

// By id, in the order that they first played, and then by seat.
fn count_by_player(entries: [Entry]) -> Map<Text, Gauge> {
  var gauges = Map<Text, Gauge>()
  for entry in entries {
    flood = entry.flood else continue
    for seat, id in entry.ids {
      if not gauges.has(id) {
        gauges[id] = Gauge { name: entry.names[seat], counts: List.filled(column_count, 0) }
      }

      gauges[id].counts[flood.rainfall[seat] - least_rain] += 1
    }
  }

  gauges
}

fn Rain.new(counts: List<Int>) -> Rain {
  // Adding half the divisor rounds a half up.
  Rain { counts, average_tenths: (20 * total_feet(counts) + counts.sum()) / (2 * counts.sum()) }
}

// This compares the averages exactly, by multiplying out their divisors.
fn Rain.is_wetter_than(self, other: Rain) -> Bool {
  total_feet(@counts) * other.counts.sum() > total_feet(other.counts) * @counts.sum()
}

fn total_feet(counts: [Int]) -> Int {
  var feet = 0
  for column, count in counts { feet += (least_rain + column) * count }
  feet
}

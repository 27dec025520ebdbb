// The almanac's table of how much rain each player has been dealt.
import ../share/game { least_rain, most_rain }
import ./almanac { Entry }

const column_count = most_rain - least_rain + 1

// `counts` says how many times 1 foot fell, then 2 feet, and so on. Together they make `total_feet`
// in `times` rainfalls, whose average is given to the nearest tenth of a foot.
pub data Rain { counts: List<Int>, total_feet: Int, times: Int, average_tenths: Int }

pub data RainRow { id: Text, name: Text, rain: Rain }

// The `rows` have the highest average first.
pub data RainTable { rows: List<RainRow>, everyone: Rain }

// A season's rain is secret until its flood, so this is none until there has been one.
pub fn tabulate(entries: [Entry]) -> RainTable? {
  claim are_rows_for(result?.rows else [], entries)
  claim if result is some(counted) { not counted.rows.is_empty() and counted.adds_up() }
  claim if result is some(counted) { is_wettest_first(counted.rows) }

  var rows = rows_for(entries)
  if rows.is_empty() { return none }

  sort_wettest_first(edit rows)
  RainTable { rows, everyone: Rain(add_columns(rows)) }
}

fn rows_for(entries: [Entry]) -> List<RainRow> {
  claim are_rows_for(result, entries)
  claim every row in result { is_counted(row.rain.counts) and row.rain.has_true_average() }

  count_by_player(entries)
    .map((id, player) => RainRow { id, name: player.name, rain: Rain(player.counts) })
}

// The sort is stable, so equals stay in the order that they first played.
fn sort_wettest_first(edit rows: List<RainRow>) {
  proved require every row in rows { row.rain.times > 0 }
  claim is_permutation(rows, old rows) and is_wettest_first(rows)

  rows.sort_with((one, other) => one.rain.is_wetter_than(other.rain))
}

fn add_columns(rows: [RainRow]) -> List<Int> {
  proved require not rows.is_empty() and every row in rows { is_counted(row.rain.counts) }
  claim is_counted(result)
  claim every column in 0..6 { result[column] == rows.sum(row => row.rain.counts[column]) }

  sums = List.filled_by(column_count, column => rows.sum(row => row.rain.counts[column]))
  prove every column in 0..6 { sums[column] >= rows[0].rain.counts[column] }
  sums
}

data PlayerCounts { name: Text, counts: List<Int> }

// By id, in the order that they first played, and then by seat.
fn count_by_player(entries: [Entry]) -> Map<Text, PlayerCounts> {
  claim every id: Text { result.has(id) == has_played(entries, id) }
  claim every _, player in result { is_counted(player.counts) }
  claim every id: Text {
    every feet in 1..=6 {
      count_for(result, id, feet) == times_dealt(entries, id, feet)
    }
  }

  var players = Map<Text, PlayerCounts>()
  for done, entry in entries {
    invariant every id: Text { players.has(id) == has_played(entries[..done], id) }
    invariant every _, player in players { is_counted(player.counts) }
    invariant every id: Text {
      every feet in 1..=6 {
        count_for(players, id, feet) == times_dealt(entries[..done], id, feet)
      }
    }

    count_season(edit players, entry)
  }

  players
}

fn count_season(edit players: Map<Text, PlayerCounts>, entry: Entry) {
  proved require every _, player in players { is_counted(player.counts) }
  claim every _, player in players { is_counted(player.counts) }
  claim every id: Text {
    players.has(id) == ((old players).has(id) or (entry.flood is not none and entry.ids.has(id)))
  }

  claim every id: Text {
    every feet in 1..=6 {
      count_for(players, id, feet)
        == count_for(old players, id, feet) + times_dealt_in(entry, entry.ids.size, id, feet)
    }
  }

  flood = entry.flood else return
  for seat, player_id in entry.ids {
    invariant every _, player in players { is_counted(player.counts) }
    invariant every id: Text {
      players.has(id) == ((old players).has(id) or entry.ids[..seat].has(id))
    }

    invariant every id: Text {
      every feet in 1..=6 {
        count_for(players, id, feet)
          == count_for(old players, id, feet) + times_dealt_in(entry, seat, id, feet)
      }
    }

    if not players.has(player_id) {
      players[player_id] = PlayerCounts {
        name: entry.names[seat],
        counts: List.filled(column_count, 0),
      }
    }

    players[player_id].counts[flood.rainfall[seat] - least_rain] += 1
  }
}

fn Rain.new(counts: List<Int>) -> Rain {
  claim result.counts == counts
  claim if is_counted(counts) { result.has_true_average() }

  var total_feet = 0
  for column in 0..column_count { total_feet += (least_rain + column) * counts[column] }
  times = counts.sum()

  // Adding half the divisor rounds a half up.
  Rain { counts, total_feet, times, average_tenths: (20 * total_feet + times) / (2 * times) }
}

// This compares the averages exactly, by multiplying out their divisors.
fn Rain.is_wetter_than(self, other: Rain) -> Bool {
  i128(@total_feet) * other.times > i128(other.total_feet) * @times
}

// ## What the claims mean

pub spec fn are_rows_for(rows: [RainRow], entries: [Entry]) -> Bool {
  (every id: Text {
    rows.count(row => row.id == id) == if has_played(entries, id) { 1 } else { 0 }
  })
    and every row in rows {
      every feet in 1..=6 {
        row.rain.counts.get(feet - 1) == times_dealt(entries, row.id, feet)
      }
    }
}

pub spec fn is_wettest_first(rows: [RainRow]) -> Bool {
  every place in 1..rows.size {
    (above, below) = (rows[place - 1].rain, rows[place].rain)
    above.total_feet * below.times >= below.total_feet * above.times
  }
}

spec fn has_played(entries: [Entry], id: Str) -> Bool {
  entries.any(entry => entry.flood is not none and entry.ids.has(id))
}

pub spec fn times_dealt(entries: [Entry], id: Str, feet: Int) -> Int {
  entries.sum(entry => times_dealt_in(entry, entry.ids.size, id, feet))
}

pub spec fn times_dealt_in(entry: Entry, seat_count: Int, id: Str, feet: Int) -> Int {
  flood = entry.flood else return 0
  range_list(0, seat_count)
    .count(seat => entry.ids.get(seat) == id and flood.rainfall.get(seat) == feet)
}

pub spec fn RainTable.adds_up(self) -> Bool {
  @everyone.has_true_average()
    and @rows.all(row => row.rain.has_true_average())
    and every column in 0..6 {
      @everyone.counts[column] == @rows.sum(row => row.rain.counts[column])
    }
}

// The exact average is at most half a tenth below the one that's given, and less than that above.
spec fn Rain.has_true_average(self) -> Bool {
  [ones, twos, threes, fours, fives, sixes] = @counts else return false
  @times == ones + twos + threes + fours + fives + sixes
    and @total_feet == ones + 2 * twos + 3 * threes + 4 * fours + 5 * fives + 6 * sixes
    and (2 * @average_tenths - 1) * @times <= 20 * @total_feet < (2 * @average_tenths + 1) * @times
}

spec fn is_counted(counts: [Int]) -> Bool {
  counts.size == 6 and counts.all(count => count >= 0) and counts.sum() > 0
}

spec fn count_for(players: Map<Text, PlayerCounts>, id: Str, feet: Int) -> Int {
  player = players.get(id) else return 0
  player.counts[feet - 1]
}

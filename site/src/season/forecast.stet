// What a player can work out about the flood. It uses nothing that's hidden from them.
import ../../../share/game { Rainfall, least_rain, most_rain }

// `known` is the feet of rain that they know of or have guessed. `unknown` counts the other
// valleys.
pub data Forecast { known: Int, unknown: Int }

pub fn Forecast.new(valleys: [Rainfall?]) -> Forecast {
  Forecast { known: valleys.sum(feet => feet else 0), unknown: valleys.count(feet => feet is none) }
}

pub fn Forecast.lowest(self) -> Int { @known + @unknown * least_rain }
pub fn Forecast.highest(self) -> Int { @known + @unknown * most_rain }

// For each height from 0 up, how many ways the unknown valleys could bring the flood to it.
pub fn Forecast.ways(self) -> List<Int> {
  var ways = List.filled_by(@known + 1, height => if height == @known { 1 } else { 0 })
  for _ in 0..@unknown {
    var next = List.filled(ways.size + most_rain, 0)
    for height, count in ways {
      for feet in least_rain..=most_rain { next[height + feet] += count }
    }

    ways = next
  }

  ways
}

// This is only 0 or 100 if it's certain.
pub fn Forecast.percent_dry(self, stilts: Int) -> Int {
  if stilts <= @lowest() { return 0 }
  if stilts > @highest() { return 100 }
  ways = @ways()
  (100.0 * F64(ways[..stilts].sum()) / F64(ways.sum())).round().to_int_clamped(1, 99)
}

// How a computer neighbor builds. It's given just what a person in its seat would know.
import ../../share/computers { Computer }
import ../../share/game { Rainfall, least_rain, most_rain, room_cost, round_count }
import ./season { Season }

const average_rain = F64(least_rain + most_rain) / 2.0

// How far above the flood that they expect most players build, in feet.
const usual_margin = 2.0

table margin(computer: Computer) -> F64 {
  :heron   => 3.0
  :otter   => 0.5
  :macaque => 1.5
}

// How many rooms to build on the season's next turn, which is this computer's.
pub fn choose_rooms(computer: Computer, season: Season, rainfall: Rainfall) -> Int {
  require not season.is_over()
  claim season.can_afford(result)

  seat = season.next_seat()
  round = season.round_at(season.builds.size)
  is_bluffing = computer is :macaque and round <= 2
  var target =
    margin(computer) + F64(if is_bluffing { least_rain + most_rain - rainfall } else { rainfall })
  for other in 0..season.players.size {
    if other != seat { target += guess_rainfall(season, other) }
  }

  stilts_per_round = (target - F64(season.house(seat).stilts)) / F64(round_count - round + 1)
  rooms = (F64(season.timber()) - stilts_per_round) / F64(room_cost)

  // There's no making up for low stilts after the last round.
  rounded = if round == round_count { rooms.floor() } else { rooms.round() }
  rounded.to_int_clamped(0, season.timber() / room_cost)
}

// Works out what rainfall would explain a neighbor's stilts, and only half believes it.
fn guess_rainfall(season: Season, seat: Int) -> F64 {
  chosen = season.builds.filter(build => build.seat == seat and not build.is_late)
  if chosen.is_empty() { return average_rain }

  heading_for = F64(chosen.sum(build => Int(build.stilts)) * round_count) / F64(chosen.size)
  implied = heading_for - usual_margin - average_rain * F64(season.players.size - 1)
  (implied.clamp(F64(least_rain), F64(most_rain)) + average_rain) / 2.0
}

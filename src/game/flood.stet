// How a season ends: the flood rises, and the dry rooms score.
import ../../share/game { Rainfall }
import ./season { House, Season }

// `rainfall` and `points` are by seat.
pub data Flood { rainfall: List<Rainfall>, height: Int, points: List<Int> }

pub fn Flood.new(season: Season, rainfall: List<Rainfall>) -> Flood {
  claim result.rainfall == rainfall and result.height == rainfall.sum(feet => Int(feet))
  claim result.points.size == season.players.size
  claim every seat in 0..season.players.size {
    house = season.house(seat)
    result.points[seat] == if house.stilts > result.height { house.rooms } else { 0 }
  }

  height = rainfall.sum(feet => Int(feet))
  points = List.filled_by(season.players.size, seat => score(season.house(seat), height))
  Flood { rainfall, height, points }
}

fn score(house: House, flood_height: Int) -> Int {
  if house.stilts > flood_height { house.rooms } else { 0 }
}

// Those who tie share the win, but nobody wins a season in which every house floods.
pub fn Flood.is_winner(self, seat: Int) -> Bool {
  require 0 <= seat < @points.size
  claim result == (@points[seat] > 0 and @points.max() == @points[seat])

  @points[seat] > 0 and @points.all(other => other <= @points[seat])
}

// The water is level, so nobody is flooded while a house that's no taller stays dry.
pub proof fn taller_is_never_wetter(lower: House, taller: House, flood_height: Int) {
  require lower.stilts <= taller.stilts and score(lower, flood_height) > 0
  claim score(taller, flood_height) == taller.rooms
}

// How a season and its rainfall may change. `State.rules` names each of these.
import ../game/season { Season }
import ../state { SeasonKey, State }

pub fn is_started_by_host(before: State, key: SeasonKey, season: Season, user_id: Str) -> Bool {
  village = before.villages.get(key.0) else return false
  village.host_id == user_id and season.players == village.neighbors and season.builds.is_empty()
}

pub fn follows_a_flood(before: State, key: SeasonKey) -> Bool {
  (village_id, number) = key
  if number <= 1 { return number == 1 }
  before.seasons.get((village_id, number - 1)) is some(previous) and previous.is_over()
}

// Rainfall is written as its season starts, and removed only with its village.
pub fn keeps_rainfall(before: State, after: State) -> Bool {
  after.rainfall.all_changes(before.rainfall, (key, was, now) => {
    (village_id, number, _) = key
    if was is none {
      not before.seasons.has((village_id, number))
    } else {
      now is none and not after.villages.has(village_id)
    }
  })
}

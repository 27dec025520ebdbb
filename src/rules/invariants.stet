// How the saved rows agree with one another. `State.invariants` names each guard.
import ../game/season { Season }
import ../state { SeasonKey, State }

type RainfallKey = (Text, Int, Text)

// This is proved to hold after every change, so other proofs may rest on it.
pub spec fn is_valid(db: State) -> Bool { all_seasons_are_dealt(db) and all_rainfall_is_owned(db) }

pub proof fn new_state_is_valid() { claim is_valid(State {}) }

// A guard only reads the rows that have changed. When a release starts, that's all of them, so each
// guard claims that it's then enough.
spec fn is_start(before: State, after: State) -> Bool {
  after.seasons.has_same_origin(before.seasons)
    and after.rainfall.has_same_origin(before.rainfall)
    and every key: SeasonKey { before.seasons.row(key) is none }
    and every key: RainfallKey { before.rainfall.row(key) is none }
}

// ## Each player has a rainfall

spec fn all_seasons_are_dealt(db: State) -> Bool {
  every key: SeasonKey {
    if db.seasons.row(key) is some(season) { is_dealt(db, key, season) }
  }
}

pub fn seasons_are_dealt(before: State, after: State) -> Bool {
  claim if result and is_start(before, after) { all_seasons_are_dealt(after) }

  after.seasons.all_changes(before.seasons, (key, was, now) => {
    (none, some(season)) = (was, now) else return true
    is_dealt(after, key, season)
  })
}

fn is_dealt(db: State, key: SeasonKey, season: Season) -> Bool {
  every seat in 0..season.players.size { db.rainfall.has((key.0, key.1, season.players[seat])) }
}

// ## Each rainfall is a player's

spec fn all_rainfall_is_owned(db: State) -> Bool {
  every key: RainfallKey {
    if db.rainfall.row(key) is some(valley) { is_owned_by_player(db, key, valley.owner) }
  }
}

pub fn rainfall_is_owned(before: State, after: State) -> Bool {
  claim if result and is_start(before, after) { all_rainfall_is_owned(after) }

  after.rainfall.all_changes(before.rainfall, (key, _, now) => {
    valley = now else return true
    is_owned_by_player(after, key, valley.owner)
  })
}

fn is_owned_by_player(db: State, key: RainfallKey, owner_id: Str) -> Bool {
  (village_id, number, player_id) = key
  season = db.seasons.get((village_id, number)) else return false
  season.players.has(player_id) and owner_id == player_id
}

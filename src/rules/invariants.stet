// How the saved rows agree with one another. `State.invariants` names each guard.
import ../access
import ../game/season { Season }
import ../state { SeasonKey, State }

type RainfallKey = (Text, Int, Text)

// ## What's true of all the rows

// This is proved to hold after every change, so other proofs may rest on it.
pub spec fn is_valid(db: State) -> Bool {
  has_valid_seasons(db)
    and has_valid_rainfall(db)
    and has_valid_remarks(db)
    and has_valid_matches(db)
}

pub proof fn new_state_is_valid() { claim is_valid(State {}) }

// So `access.flood` never meets a missing valley. Nothing calls this.
pub fn flood_finds_every_valley(db: State, key: SeasonKey) {
  proved require is_valid(db)
  claim never panics

  _ = access.flood(db, key)
}

spec fn has_valid_seasons(db: State) -> Bool {
  every key: SeasonKey {
    if db.seasons.row(key) is some(season) { is_valid_season(db, key, season) }
  }
}

pub spec fn is_valid_season(db: State, key: SeasonKey, season: Season) -> Bool {
  is_latest = key.1 == db.seasons.count_in(:under(key.0))
  season.seats_each_player_once()
    and is_dealt(db, key, season)
    and fits_village(db, key.0, season)
    and (is_latest or season.is_over())
}

spec fn has_valid_rainfall(db: State) -> Bool {
  every key: RainfallKey {
    if db.rainfall.row(key) is some(valley) { is_owned_by_player(db, key, valley.owner) }
  }
}

spec fn has_valid_remarks(db: State) -> Bool {
  every key: (Text, Text) { db.remarks.row(key) is none or db.villages.has(key.0) }
}

spec fn has_valid_matches(db: State) -> Bool {
  every key: (Text, Int) { db.matches.row(key) is none or db.villages.has(key.0) }
}

fn is_dealt(db: State, key: SeasonKey, season: Season) -> Bool {
  every seat in 0..season.players.size { db.rainfall.has((key.0, key.1, season.players[seat])) }
}

// A person is playing, and so stays. That's why a village never closes on its computers' season.
fn fits_village(db: State, village_id: Str, season: Season) -> Bool {
  village = db.villages.get(village_id) else return false
  if season.is_over() { return true }
  season.has_person()
    and every seat in 0..season.players.size { village.neighbors.has(season.players[seat]) }
}

fn is_owned_by_player(db: State, key: RainfallKey, owner_id: Str) -> Bool {
  (village_id, number, player_id) = key
  season = db.seasons.get((village_id, number)) else return false
  season.players.has(player_id) and owner_id == player_id
}

// ## Guards

pub fn seasons_are_dealt(before: State, after: State) -> Bool {
  after.seasons.all_changes(before.seasons, (key, was, now) => {
    (none, some(season)) = (was, now) else return true
    is_dealt(after, key, season)
  })
}

pub fn rainfall_is_owned(before: State, after: State) -> Bool {
  after.rainfall.all_changes(before.rainfall, (key, _, now) => {
    valley = now else return true
    is_owned_by_player(after, key, valley.owner)
  })
}

// This reads every row. It's for those that another release saved, which no proof here covers.
pub fn all_rows_agree(db: State) -> Bool {
  claim result == is_valid(db)

  all_seasons_agree(db)
    and db.rainfall.all()
      .to_list()
      .all(((key, valley)) => is_owned_by_player(db, key, valley.owner))
    and db.remarks.all().keys().all(key => db.villages.has(key.0))
    and db.matches.all().keys().all(key => db.villages.has(key.0))
}

fn all_seasons_agree(db: State) -> Bool {
  claim result == has_valid_seasons(db)

  rows = db.seasons.all().to_list()
  for done, (key, season) in rows {
    invariant every i in 0..done { is_valid_season(db, rows[i].0, rows[i].1) }

    if not season.seats_each_player_once() { return false }
    if not is_dealt(db, key, season) or not fits_village(db, key.0, season) { return false }
    if not season.is_over() and key.1 != db.season_count(key.0) { return false }
  }

  true
}

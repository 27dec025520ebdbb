// Who may see and do what. Queries and mutations get their rows from these functions, and don't
// test the user themselves.
import calls
import server/backend { User }
import server/private_rows
import ../share/game { Rainfall }
import ./game/flood { Flood }
import ./game/season { Season }
import ./game/tally { Match, Result, Tally }
import ./game/village { Village }
import ./state { Remark, SeasonKey, State }

// ## Villages

// The villages that `user` lives in, each with its id.
pub fn villages(db: State, user: User) -> List<(Text, Village)> {
  db.villages.all_with_key(it => it.neighbor, user.id).to_list()
}

// A stranger is told the same whether or not the village exists.
pub fn village(db: State, user: User, id: Str) -> Village {
  claim succeeds == (db.villages.row(id) is some(saved) and saved.neighbors.has(user.id))

  if db.villages.get(id) is some(home) and home.neighbors.has(user.id) { return home }
  fail calls.not_found("You don't live in this village. Ask a neighbor for an invitation.")
}

pub fn is_host(user: User, home: Village) -> Bool { home.host_id == user.id }

pub fn hosted_village(db: State, user: User, id: Str) -> Village {
  claim if succeeds { db.villages.row(id)?.host_id == user.id }

  home = village(db, user, id)
  if not is_host(user, home) { fail calls.forbidden("Only the village's host can do that.") }
  home
}

// For what the host may only do while no season is running.
pub fn village_between_seasons(db: State, user: User, id: Str) -> Village {
  home = hosted_village(db, user, id)
  if db.running_season(id) is not none { fail calls.invalid("A season has already begun.") }
  home
}

// The village that an invitation is to, and its id.
pub fn inviting_village(db: State, code: Str) -> (Text, Village) {
  db.villages.find(it => it.invitation, code)
    else fail calls.not_found("This invitation no longer works. Ask a neighbor for a new one.")
}

pub fn is_neighbor(user: User, home: Village) -> Bool { home.neighbors.has(user.id) }

// Each with its key, oldest first.
pub fn remarks(db: State, user: User, village_id: Str) -> List<((Text, Text), Remark)> {
  _ = village(db, user, village_id)
  db.remarks.all().under(village_id).to_list()
}

// ## Seasons

// Each with its key, oldest first.
pub fn seasons(db: State, user: User, village_id: Str) -> List<(SeasonKey, Season)> {
  _ = village(db, user, village_id)
  db.seasons.all().under(village_id).to_list()
}

pub fn season(db: State, user: User, key: SeasonKey) -> Season {
  _ = village(db, user, key.0)
  db.seasons.get(key) else fail calls.not_found("This village has had no such season.")
}

// Returns the season if `turn` is the one that it's waiting for, and is the user's.
pub fn season_to_build_in(db: State, user: User, key: SeasonKey, turn: Int) -> Season {
  current = season(db, user, key)
  if current.is_over() or turn < current.builds.size {
    fail calls.invalid("That turn is over, so nothing was built.")
  }

  if turn > current.builds.size or current.next_player() != user.id {
    fail calls.forbidden("It isn't your turn.")
  }

  current
}

// Returns none if `user` isn't one of the season's players.
pub fn own_rainfall(db: State, user: User, key: SeasonKey) -> Rainfall? {
  claim if result is not none { db.rainfall.row((key.0, key.1, user.id))?.owner == user.id }

  stored = try db.rainfall.get((key.0, key.1, user.id))
  stored.read(private_rows.read_as(user.id))
}

// This opens every valley's rainfall, so it returns none until the last build.
pub fn flood(db: State, key: SeasonKey) -> Flood? {
  claim (result is not none)
    == (db.seasons.row(key) is some(saved) and saved.builds.size == 4 * saved.players.size)

  // Each valley brings the rain that was dealt to its player.
  claim if result is some(risen) and db.seasons.row(key) is some(saved) {
    risen.rainfall.size == saved.players.size and every seat, id in saved.players {
      db.rainfall.row((key.0, key.1, id)) is some(dealt)
        and dealt.read(private_rows.read_as(id)) == risen.rainfall[seat]
    }
  }

  played = try db.seasons.get(key)
  if not played.is_over() { return none }
  Flood(played, played.players.map(id => {
    stored = db.rainfall.get((key.0, key.1, id)) else panic("every player has a valley")
    stored.read(private_rows.read_as(id)) else panic("each player owns their valley's row")
  }))
}

// ## Matches

// Each with its key, oldest first.
pub fn matches(db: State, user: User, village_id: Str) -> List<((Text, Int), Match)> {
  _ = village(db, user, village_id)
  db.matches.all().under(village_id).to_list()
}

// This only learns of the rain from `flood`.
pub fn tally(db: State, village_id: Str, saved: Match) -> Tally {
  Tally(saved, number => result_of(db, (village_id, number)))
}

// Only a village's latest match can still be under way.
pub fn latest_tally(db: State, village_id: Str) -> Tally? {
  tally(db, village_id, try db.matches.get((village_id, db.match_count(village_id))))
}

pub fn is_tied(db: State, village_id: Str) -> Bool {
  latest_tally(db, village_id)?.stage() == :tied
}

fn result_of(db: State, key: SeasonKey) -> Result {
  played = db.seasons.get(key) else return Result {}
  Result { players: played.players, flood: flood(db, key) }
}

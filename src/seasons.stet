// Starting a season, building in it, and seeing how it stands.
import calls
import server/backend { Now, Tx, User }
import server/private_rows { Private }
import ../share/game { Pace, Rainfall, least_rain, min_players, most_rain }
import ./access
import ./board { Board }
import ./game/season { Season }
import ./state { State }

// The season that's being played, or else the last one. It's none in a new village.
export query latest(user: User, db: State, id: Text) -> Board? {
  _ = access.village(db, user, id)
  number = db.season_count(id)
  if number == 0 { none } else { board.seen_by(user, db, (id, number)) }
}

export query show(user: User, db: State, id: Text, number: Int) -> Board {
  board.seen_by(user, db, (id, number))
}

export query server_time(_user: User, now: Now) -> Moment { now }

export mutation start(user: User, edit db: State, edit tx: Tx, id: Text, pace: Pace) {
  players = access.hosted_village(db, user, id).neighbors
  if players.size < min_players { fail calls.invalid("A season needs at least two neighbors.") }
  if db.running_season(id) is not none { fail calls.invalid("A season has already begun.") }

  earlier_count = db.season_count(id)
  number = earlier_count + 1
  opener = earlier_count % players.size
  var season = Season { players, opener, pace, deadline: tx.now }
  season.start_clock(tx.now)
  db.seasons.insert((id, number), season)
  for player_id in players {
    db.rainfall.insert((id, number, player_id), Private(player_id, random_rainfall()))
  }
}

fn random_rainfall() -> Rainfall { least_rain + Random.below(most_rain - least_rain + 1) }

// `number` and `turn` are those of the season and the turn that the player was looking at. So a
// screen that's out of date can't spend a later turn's timber.
export mutation build(
  user: User,
  edit db: State,
  edit tx: Tx,
  id: Text,
  number: Int,
  turn: Int,
  rooms: Int,
) {
  var season = access.season_to_build_in(db, user, (id, number), turn)
  if tx.now >= season.deadline {
    fail calls.invalid("Your time ran out, so this timber goes into stilts.")
  }

  if not season.can_afford(rooms) {
    fail calls.invalid("This round's timber can't build that many rooms.")
  }

  season.build(rooms, tx.now)
  db.seasons.put((id, number), season)
}

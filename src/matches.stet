// Starting a match, and seeing how it stands.
import calls
import server/backend { Tx, User }
import ../share/game { MatchLength, Pace }
import ./access
import ./game/tally { Match }
import ./scoreboard { Scoreboard }
import ./seasons
import ./state { State }

// The match that the village's latest season belongs to, if it does to one.
export query latest(user: User, db: State, id: Text) -> Scoreboard? {
  _ = access.village(db, user, id)
  tally = try access.latest_tally(db, id)
  if tally.stage() is :ended and tally.saved.last_season() < db.season_count(id) { return none }
  scoreboard.seen_by(user.id, db.names, db.match_count(id), tally)
}

// This also starts the match's first season.
export mutation start(
  user: User,
  edit db: State,
  edit tx: Tx,
  id: Text,
  length: MatchLength,
  pace: Pace,
) {
  village = access.village_between_seasons(db, user, id)
  if access.latest_tally(db, id) is some(tally) and tally.stage() is not :ended {
    fail calls.invalid("A match is already under way.")
  }

  if village.why_no_season() is some(reason) { fail calls.invalid(reason) }
  first_season = db.season_count(id) + 1
  seasons.begin(edit db, id, village.next_players(), pace, tx.now)
  db.matches.insert((id, db.match_count(id) + 1), Match { first_season, length })
}

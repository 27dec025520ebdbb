// Starting a match, seeing how it stands, and what the host decides about its end.
import calls
import server/backend { Tx, User }
import ../share/game { MatchLength, Pace }
import ./access
import ./game/tally { Choice, Match, Tally }
import ./scoreboard { Scoreboard }
import ./seasons
import ./state { State }

// The match that the village's latest season belongs to, if it does to one.
export query latest(user: User, db: State, id: Text) -> Scoreboard? {
  village = access.village(db, user, id)
  tally = try access.latest_tally(db, id)
  if tally.stage() is :ended and tally.saved.last_season() < db.season_count(id) { return none }
  scoreboard.seen_by(user.id, db.names, village, db.match_count(id), tally)
}

// This also starts the match's first season.
export mutation start(
  user: User,
  edit db: State,
  edit tx: Tx,
  id: Text,
  length: MatchLength,
  pace: Pace,
) {
  village = access.village_between_seasons(db, user, id)
  if access.latest_tally(db, id) is some(tally) and tally.stage() is not :ended {
    fail calls.invalid("A match is already under way.")
  }

  if village.why_no_season() is some(reason) { fail calls.invalid(reason) }
  first_season = db.season_count(id) + 1
  seasons.begin(edit db, id, village.next_players(), pace, tx.now)
  db.matches.insert((id, db.match_count(id) + 1), Match { first_season, length })
}

// ## The host's choices
// `last_season` is the latest that the host was looking at. So a screen that's out of date can't
// decide a match that has moved on.

export mutation share(user: User, edit db: State, id: Text, last_season: Int) {
  _ = access.village_between_seasons(db, user, id)
  choose(edit db, id, tie_after(db, id, last_season).saved, :shared)
}

export mutation start_play_off(
  user: User,
  edit db: State,
  edit tx: Tx,
  id: Text,
  last_season: Int,
  pace: Pace,
) {
  village = access.village_between_seasons(db, user, id)
  tally = tie_after(db, id, last_season)
  leaders = tally.leaders()
  if scoreboard.why_no_play_off(db.names, village, leaders) is some(reason) {
    fail calls.invalid(reason)
  }

  seasons.begin(edit db, id, village.in_seat_order(leaders), pace, tx.now)
  choose(edit db, id, tally.saved, :play_off(last_season + 1))
}

export mutation end_early(user: User, edit db: State, id: Text, last_season: Int) {
  _ = access.village_between_seasons(db, user, id)
  check_is_latest(db, id, last_season)
  if access.latest_tally(db, id) is some(tally) and tally.played_so_far() is some(count) {
    return choose(edit db, id, tally.saved, :ended_early(u8(count), user.id))
  }

  fail calls.invalid("No match has seasons still to play.")
}

fn tie_after(db: State, id: Str, last_season: Int) -> Tally {
  check_is_latest(db, id, last_season)
  if access.latest_tally(db, id) is some(tally) and tally.stage() is :tied { return tally }
  fail calls.invalid("There's no tie to settle.")
}

fn check_is_latest(db: State, id: Str, season: Int) {
  if season != db.season_count(id) {
    fail calls.invalid("Another season has been played since, so look at the match again.")
  }
}

fn choose(edit db: State, id: Str, saved: Match, choice: Choice) {
  db.matches.put((id, db.match_count(id)), Match { ..saved, choice })
}

// Starting a match, seeing how it stands, and what the host decides about its end.
import calls
import server/backend { Tx, User }
import server/store
import ../share/computers { is_computer }
import ../share/game { MatchLength, Pace }
import ./access
import ./game/tally { Choice, Match, Tally }
import ./game/village { Village, has_no_repeats }
import ./rules/invariants
import ./scoreboard { Scoreboard }
import ./seasons
import ./state { State, UserName }

// The match that the village's latest season belongs to, if it does to one. The page gets this
// from `overview.show`, but it still has to answer at its own address.
export query latest(user: User, db: State, id: Text) -> Scoreboard? {
  claim if succeeds and result is some(shown) {
    access.latest_tally(db, id) is some(current) and shown.shows(current)
  }

  village = access.village(db, user, id)
  tally = try access.latest_tally(db, id)
  if tally.stage() is :ended and tally.saved.last_season() < db.season_count(id) { return none }
  scoreboard.seen_by(user.id, db.names, village, db.match_count(id), tally)
}

// This also starts the match's first season.
export mutation start(
  user: User,
  edit db: State,
  edit tx: Tx,
  id: Text,
  length: MatchLength,
  pace: Pace,
) {
  spec first = (old db).season_count(id) + 1
  claim succeeds
    == (hosts_between_seasons(old db, id, user.id)
      and (old db).villages.row(id)?.has_enough_players() == true
      and (access.latest_tally(old db, id)?.stage() else :ended) is :ended)
  claim if succeeds {
    db.matches.row((id, (old db).match_count(id) + 1)) == Match { first_season: first, length }
      and db.seasons.row((id, first))?.pace == pace
  }

  claim if succeeds and invariants.is_valid(old db) { invariants.is_valid(db) }
  claim if fails {
    fails calls.CallError(refusal)
      and plan_match(old db, user, id) fails calls.CallError(reason)
      and identical(refusal, reason)
  }

  players = plan_match(db, user, id)
  first_season = db.season_count(id) + 1
  seasons.begin(edit db, id, players, pace, tx.now)
  db.matches.insert((id, db.match_count(id) + 1), Match { first_season, length })
}

// Returns the first season's players.
pub fn plan_match(db: State, user: User, id: Text) -> List<Text> {
  village = access.village_between_seasons(db, user, id)
  if access.latest_tally(db, id) is some(tally) and tally.stage() is not :ended {
    fail calls.invalid("A match is already under way.")
  }

  if village.why_no_season() is some(reason) { fail calls.invalid(reason) }
  village.next_players()
}

// ## The host's choices
// `last_season` is the latest that the host was looking at. So a screen that's out of date can't
// decide a match that has moved on.

export mutation share(user: User, edit db: State, id: Text, last_season: Int) {
  claim succeeds == (may_choose(old db, id, user.id, last_season) and access.is_tied(old db, id))

  _ = access.village_between_seasons(db, user, id)
  choose(edit db, id, tie_after(db, id, last_season).saved, :shared)
}

export mutation start_play_off(
  user: User,
  edit db: State,
  edit tx: Tx,
  id: Text,
  last_season: Int,
  pace: Pace,
) {
  claim succeeds
    == (may_choose(old db, id, user.id, last_season)
      and access.latest_tally(old db, id) is some(tie)
      and tie.stage() is :tied
      and (old db).villages.row(id)?.can_seat(tie.leaders()) == true)

  // It seats just the leaders, in seat order.
  spec key = (id, (old db).match_count(id))
  claim if succeeds {
    (old db).villages.row(id) is some(home)
      and access.latest_tally(old db, id) is some(tie)
      and seasons.adds_season(db, old db, id, home.in_seat_order(tie.leaders()), pace, old tx.now)
      and are_fit_to_play(home, home.in_seat_order(tie.leaders()))
      and (old db).matches.row(key) == tie.saved
      and tie.saved.choice is none
      and db.matches.row(key) == Match { ..tie.saved, choice: :play_off(last_season + 1) }
      and db.matches.differs_only_at(old db.matches, key)
  }

  claim if succeeds and invariants.is_valid(old db) { invariants.is_valid(db) }
  claim if fails {
    fails calls.CallError(refusal)
      and plan_play_off(old db, user, id, last_season) fails calls.CallError(reason)
      and identical(refusal, reason)
  }

  (saved, players) = plan_play_off(db, user, id, last_season)
  prove access.latest_tally(db, id)?.saved == saved
  seasons.begin(edit db, id, players, pace, tx.now)
  choose(edit db, id, saved, :play_off(last_season + 1))
  prove db.matches.row((id, (old db).match_count(id)))
    == Match { ..saved, choice: :play_off(last_season + 1) }
}

// Returns the tied match, and who would play.
pub fn plan_play_off(db: State, user: User, id: Str, last_season: Int) -> (Match, List<Text>) {
  village = access.village_between_seasons(db, user, id)
  tally = tie_after(db, id, last_season)
  (tally.saved, play_off_players(db.names, village, tally.leaders()))
}

fn play_off_players(
  names: store.Table<Text, UserName>,
  village: Village,
  leaders: [Text],
) -> List<Text> {
  proved require leaders.size >= 2 and leaders[0] != leaders[1]
  claim succeeds == village.can_seat(leaders)
  claim if succeeds {
    identical(result, village.in_seat_order(leaders)) and are_fit_to_play(village, result)
  }

  if scoreboard.why_no_play_off(names, village, leaders) is some(reason) {
    fail calls.invalid(reason)
  }

  players = village.in_seat_order(leaders)
  prove players.has(leaders[0]) and players.has(leaders[1])
  players
}

export mutation end_early(user: User, edit db: State, id: Text, last_season: Int) {
  claim succeeds
    == (may_choose(old db, id, user.id, last_season)
      and access.latest_tally(old db, id) is some(open)
      and open.stage() is :under_way
      and open.saved.choice is none)

  // The match does end, and its host isn't a champion.
  claim if succeeds and access.latest_tally(db, id) returns latest {
    latest is some(ended) and ended.stage() is :ended and not ended.champions().has(user.id)
  }

  _ = access.village_between_seasons(db, user, id)
  tally = unfinished_after(db, id, last_season)
  count = tally.played_so_far() else never
  choose(edit db, id, tally.saved, :ended_early(u8(count), user.id))
}

fn tie_after(db: State, id: Str, last_season: Int) -> Tally {
  claim succeeds == (last_season == db.season_count(id) and access.is_tied(db, id))
  claim if succeeds {
    identical(access.latest_tally(db, id), some(result))
      and db.matches.row((id, db.match_count(id))) == result.saved
      and result.stage() is :tied
      and result.saved.choice is none
  }

  check_is_latest(db, id, last_season)
  if access.latest_tally(db, id) is some(tally) and tally.stage() is :tied { return tally }
  fail calls.invalid("There's no tie to settle.")
}

fn unfinished_after(db: State, id: Str, last_season: Int) -> Tally {
  check_is_latest(db, id, last_season)
  if access.latest_tally(db, id) is some(tally)
      and tally.stage() is :under_way
      and tally.saved.choice is none {
    return tally
  }

  fail calls.invalid("No match has seasons still to play.")
}

fn check_is_latest(db: State, id: Str, season: Int) {
  if season != db.season_count(id) {
    fail calls.invalid("Another season has been played since, so look at the match again.")
  }
}

fn choose(edit db: State, id: Str, saved: Match, choice: Choice) {
  db.matches.put((id, db.match_count(id)), Match { ..saved, choice })
}

// ## What the claims go by

spec fn hosts_between_seasons(db: State, id: Str, user_id: Str) -> Bool {
  count = db.seasons.count_in(:under(id))
  db.villages.row(id)?.host_id == user_id
    and (count == 0 or db.seasons.row((id, count))?.is_over() == true)
}

spec fn are_fit_to_play(village: Village, players: [Text]) -> Bool {
  2 <= players.size <= 6
    and has_no_repeats(players)
    and players.any(id => not is_computer(id))
    and players.all(id => village.neighbors.has(id) and not village.sitting_out.has(id))
}

spec fn may_choose(db: State, id: Str, user_id: Str, last_season: Int) -> Bool {
  hosts_between_seasons(db, id, user_id) and last_season == db.seasons.count_in(:under(id))
}

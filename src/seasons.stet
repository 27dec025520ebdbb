// Starting a season, building in it, and seeing how it stands.
import calls
import server/backend { Now, Tx, User }
import server/private_rows { Private }
import server/store
import ../share/computers { is_computer }
import ../share/game { Pace, Rainfall, least_rain, most_rain }
import ./access
import ./board { Board }
import ./game/opening { is_first_in_line, next_opener }
import ./game/season { Season }
import ./game/village { has_no_repeats }
import ./rules/invariants
import ./rules/village_rules { lives_in }
import ./state { SeasonKey, State }

// The season that's being played, or else the last one. It's none in a new village. The page gets
// this from `overview.show`, but it still has to answer at its own address.
export query latest(user: User, db: State, id: Text) -> Board? {
  spec count = db.seasons.count_in(:under(id))
  claim if succeeds {
    if result is some(shown) { shown.is_true_to(db, (id, count), user.id) } else { count == 0 }
  }

  _ = access.village(db, user, id)
  number = db.season_count(id)
  if number == 0 { none } else { board.seen_by(user, db, (id, number)) }
}

export query show(user: User, db: State, id: Text, number: Int) -> Board {
  claim if succeeds { result.is_true_to(db, (id, number), user.id) }

  board.seen_by(user, db, (id, number))
}

export query server_time(_user: User, now: Now) -> Moment { now }

// The season belongs to the match that's under way, if there is one.
export mutation start(user: User, edit db: State, edit tx: Tx, id: Text, pace: Pace) {
  spec count = (old db).seasons.count_in(:under(id))
  claim succeeds
    == ((old db).villages.row(id) is some(home)
      and home.host_id == user.id
      and home.has_enough_players()
      and not access.is_tied(old db, id)
      and (count == 0 or (old db).seasons.row((id, count))?.is_over() == true))
  claim if succeeds { db.seasons.row((id, count + 1))?.pace == pace }
  claim if succeeds and invariants.is_valid(old db) { invariants.is_valid(db) }
  claim if fails {
    fails calls.CallError(refusal)
      and plan_season(old db, user, id) fails calls.CallError(reason)
      and identical(refusal, reason)
  }

  begin(edit db, id, plan_season(db, user, id), pace, tx.now)
}

// Returns its players. Every refusal is here, where secrecy.stet can compare it in two worlds.
pub fn plan_season(db: State, user: User, id: Text) -> List<Text> {
  village = access.village_between_seasons(db, user, id)
  if access.is_tied(db, id) {
    fail calls.invalid("The match is tied. Share it or start a play-off first.")
  }

  if village.why_no_season() is some(reason) { fail calls.invalid(reason) }
  village.next_players()
}

// Adds the village's next season, and deals its rain. main.stet lets only a start call this.
pub fn begin(edit db: State, id: Text, players: List<Text>, pace: Pace, now: Moment) {
  proved require 2 <= players.size <= 6 and has_no_repeats(players)
  proved require players.any(player_id => not is_computer(player_id))
  proved require players.all(player_id => lives_in(db.villages.row(id), player_id))
  proved require db.running_season(id) is none
  claim adds_season(db, old db, id, players, pace, now)
  claim if invariants.is_valid(old db) { invariants.is_valid(db) }

  number = db.season_count(id) + 1
  opener = if db.latest_season(id) is some(previous) { next_opener(previous, players) } else { 0 }
  var season = Season { players, opener, pace, deadline: now }
  season.start_clock(now)
  prove season.seats_each_player_once() and season.has_person()
  prove every seat in 0..season.players.size { lives_in(db.villages.row(id), season.players[seat]) }
  prove players[0] != players[1] and season.seat_at(0) == opener
  prove opens_in_turn(season, db.seasons.row((id, number - 1)), number)
  db.seasons.insert((id, number), season)
  deal_rainfall(edit db.rainfall, (id, number), players)
  prove db.seasons.row((id, number)) is some(saved)
    and invariants.is_valid_season(db, (id, number), saved)
  prove if invariants.is_valid(old db) {
    every key: SeasonKey {
      if (old db).seasons.row(key) is some(saved) { invariants.is_valid_season(db, key, saved) }
    }
  }
}

// Whether `later` has the village's next season and its rain, and the same seasons otherwise.
pub spec fn adds_season(
  later: State,
  earlier: State,
  id: Text,
  players: List<Text>,
  pace: Pace,
  now: Moment,
) -> Bool {
  key = (id, earlier.seasons.count_in(:under(id)) + 1)
  season = later.seasons.row(key) else return false
  earlier.seasons.row(key) is none
    and later.seasons.differs_only_at(earlier.seasons, key)
    and adds_valleys(later.rainfall, earlier.rainfall, key, players)
    and identical(season.players, players)
    and opens_in_turn(season, earlier.seasons.row((id, key.1 - 1)), key.1)
    and season.pace == pace
    and season.builds.is_empty()
    and season.deadline == now + if is_computer(season.next_player()) { 2s } else { pace.turn }
}

spec fn opens_in_turn(season: Season, last: Season?, number: Int) -> Bool {
  if number == 1 { return season.opener == 0 }
  previous = last else return false
  if not previous.seats_each_player_once() { return true }
  is_first_in_line(previous, season.players, season.opener)
    and season.players[season.seat_at(0)] != previous.players[previous.seat_at(0)]
}

type Valleys = store.Table<(Text, Int, Text), Private<Rainfall>>

fn deal_rainfall(edit valleys: Valleys, key: SeasonKey, players: [Text]) {
  claim adds_valleys(valleys, old valleys, key, players)

  for seat, player_id in players {
    invariant adds_valleys(valleys, old valleys, key, players[..seat])

    valleys.insert((key.0, key.1, player_id), Private(player_id, random_rainfall()))
  }
}

// Whether `later` is `earlier` with a new row for each player, which they own.
spec fn adds_valleys(
  later: Valleys,
  earlier: Valleys,
  season_key: SeasonKey,
  players: [Text],
) -> Bool {
  later.has_same_origin(earlier) and every key: (Text, Int, Text) {
    if (key.0, key.1) == season_key and players.has(key.2) {
      earlier.row(key) is none and later.row(key)?.owner == key.2
    } else {
      identical(later.row(key), earlier.row(key))
    }
  }
}

fn random_rainfall() -> Rainfall { least_rain + Random.below(most_rain - least_rain + 1) }

// `number` and `turn` are those of the season and the turn that the player was looking at. So a
// screen that's out of date can't spend a later turn's timber.
export mutation build(
  user: User,
  edit db: State,
  edit tx: Tx,
  id: Text,
  number: Int,
  turn: Int,
  rooms: Int,
) {
  claim succeeds
    == (lives_in((old db).villages.row(id), user.id)
      and (old db).seasons.row((id, number)) is some(saved)
      and is_fair_build(saved, user.id, turn, rooms, old tx.now))
  claim if succeeds {
    (old db).seasons.row((id, number)) is some(earlier)
      and db.seasons.row((id, number)) is some(later)
      and later.adds_one_build(earlier, rooms)
  }

  claim if succeeds { db.seasons.differs_only_at(old db.seasons, (id, number)) }

  var season = access.season_to_build_in(db, user, (id, number), turn)
  if tx.now >= season.deadline {
    fail calls.invalid("Your time ran out, so this timber goes into stilts.")
  }

  if not season.can_afford(rooms) {
    fail calls.invalid("This round's timber can't build that many rooms.")
  }

  season.build(rooms, tx.now)
  db.seasons.put((id, number), season)
}

spec fn is_fair_build(season: Season, user_id: Str, turn: Int, rooms: Int, time: Moment) -> Bool {
  turn == season.builds.size
    and turn < 4 * season.players.size
    and season.players[season.seat_at(season.builds.size)] == user_id
    and time < season.deadline
    and 0 <= 2 * rooms <= season.players.size + 2
}

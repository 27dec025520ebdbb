// How a season and its rainfall may change. `State.rules` names each of these.
import ../../share/computers { is_computer }
import ../../share/game { Pace, room_cost }
import ../access
import ../game/opening { is_first_in_line }
import ../game/season { Build, Season }
import ../state { State }
import ./village_rules { lives_in, sits_out }

// The only season that can follow a tie is its play-off, and match_rules.stet says who plays that.
pub fn is_started_by_host(before: State, after: State, user_id: Str) -> Bool {
  after.seasons.all_changes(before.seasons, (key, was, now) => {
    (none, some(season)) = (was, now) else return true
    village = before.villages.get(key.0) else return false
    seats_all = season.players == village.neighbors.filter(id => not village.sitting_out.has(id))
    village.host_id == user_id
      and (seats_all or access.is_tied(before, key.0))
      and season.builds.is_empty()
  })
}

// This looks at both ends of the change, so it holds even if that also sets who's sitting out.
pub fn spares_those_sitting_out(before: State, after: State) -> Bool {
  after.seasons.all_changes(before.seasons, (key, was, now) => {
    (none, some(season)) = (was, now) else return true
    (earlier, later) = (before.villages.get(key.0), after.villages.get(key.0))
    season.players.all(id => not sits_out(earlier, id) and not sits_out(later, id))
  })
}

pub fn seats_a_person(before: State, after: State) -> Bool {
  after.seasons.all_changes(before.seasons, (_, was, now) => {
    (none, some(season)) = (was, now) else return true
    season.has_person()
  })
}

pub fn follows_a_flood(before: State, after: State) -> Bool {
  after.seasons.all_changes(before.seasons, (key, was, now) => {
    (none, some(_)) = (was, now) else return true
    (village_id, number) = key
    if number <= 1 { return number == 1 }
    before.seasons.get((village_id, number - 1)) is some(previous) and previous.is_over()
  })
}

// Seats shift as neighbors come and go, so this and the next rule compare players, and not seats.
pub fn changes_opener(before: State, after: State) -> Bool {
  after.seasons.all_changes(before.seasons, (key, was, now) => {
    (none, some(season)) = (was, now) else return true
    (village_id, number) = key
    if number <= 1 { return true }
    previous = before.seasons.get((village_id, number - 1)) else return false
    season.players[season.seat_at(0)] != previous.players[previous.seat_at(0)]
  })
}

// `is_started_by_host` says who a new season's players are.
pub fn opens_with_first_in_line(before: State, after: State) -> Bool {
  after.seasons.all_changes(before.seasons, (key, was, now) => {
    (none, some(season)) = (was, now) else return true
    (village_id, number) = key
    if number <= 1 { return season.opener == 0 }
    previous = before.seasons.get((village_id, number - 1)) else return false
    is_first_in_line(previous, season.players, season.opener)
  })
}

// This also keeps a village from closing during a season.
pub fn keeps_players(before: State, after: State) -> Bool {
  after.villages.all_changes(before.villages, (village_id, was, now) => {
    season = before.running_season(village_id) else return true
    season.players.all(id => lives_in(now, id) or not lives_in(was, id))
  })
}

// Rainfall is written as its season starts, and removed only with its village.
pub fn keeps_rainfall(before: State, after: State) -> Bool {
  after.rainfall.all_changes(before.rainfall, (key, was, now) => {
    (village_id, number, _) = key
    if was is none {
      not before.seasons.has((village_id, number))
    } else {
      now is none and not after.villages.has(village_id)
    }
  })
}

// Builds are only ever added, and a season is removed only with its village.
pub fn keeps_timber(before: State, after: State) -> Bool {
  after.seasons.all_changes(before.seasons, (key, was, now) => {
    earlier = was else return true
    later = now else return not after.villages.has(key.0)
    later.players == earlier.players
      and later.builds.size >= earlier.builds.size
      and later.builds[..earlier.builds.size] == earlier.builds
  })
}

// All that can happen to a season that has begun is one turn.
pub fn keeps_turns(before: State, after: State, user_id: Str, time: Moment) -> Bool {
  after.seasons.all_changes(before.seasons, (_, was, now) => {
    (some(earlier), some(later)) = (was, now) else return true
    later.builds.size == earlier.builds.size + 1
      and (later.opener, later.pace) == (earlier.opener, earlier.pace)
      and is_fair_turn(earlier, later.builds[earlier.builds.size], user_id, time)
  })
}

fn is_fair_turn(season: Season, build: Build, user_id: Str, time: Moment) -> Bool {
  cost = Int(build.stilts) + Int(build.rooms) * room_cost
  if build.seat != season.next_seat() or cost != season.timber() { return false }
  if time < season.deadline { return user_id == season.next_player() }
  build.rooms == 0 or is_computer(season.next_player())
}

// `is_fair_turn` goes by the deadline, so this says what a start or a build has to set that to.
pub fn keeps_clock(before: State, after: State, time: Moment) -> Bool {
  after.seasons.all_changes(before.seasons, (_, _, now) => {
    season = now else return true
    season.is_over()
      or season.deadline == time + time_for_turn(season.pace, is_computer(season.next_player()))
  })
}

// This doesn't use `Pace.turn`, or a mistake there would change the rule along with the code.
table time_for_turn(pace: Pace, is_for_computer: Bool) -> Duration {
  _      | true  => 2s
  :brisk | false => 30s
  :easy  | false => 2m
  :slow  | false => 24h
}

pub fn marks_late_builds(before: State, after: State, time: Moment) -> Bool {
  after.seasons.all_changes(before.seasons, (_, was, now) => {
    (some(earlier), some(later)) = (was, now) else return true
    build = later.builds.get(earlier.builds.size) else return true
    build.is_late == (time >= earlier.deadline and not is_computer(earlier.next_player()))
  })
}

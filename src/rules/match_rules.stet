// How a match may change, and the seasons that it allows. `State.rules` names each of these.
import ../access
import ../game/tally { Match }
import ../state { State }

// `is_started_by_host` says who may add that season.
pub fn begins_with_first_season(before: State, after: State) -> Bool {
  after.matches.all_changes(before.matches, (key, was, now) => {
    (none, some(saved)) = (was, now) else return true
    first = (key.0, saved.first_season)
    key.1 == before.match_count(key.0) + 1
      and saved.choice is none
      and after.seasons.has(first)
      and not before.seasons.has(first)
  })
}

pub fn follows_an_ending(before: State, after: State) -> Bool {
  after.matches.all_changes(before.matches, (key, was, _) => {
    if was is not none { return true }
    previous = access.latest_tally(before, key.0) else return true
    previous.stage() is :ended
  })
}

// All that can happen to a match's row is one choice before it has ended. It's removed only with
// its village.
pub fn keeps_matches(before: State, after: State) -> Bool {
  after.matches.all_changes(before.matches, (key, was, now) => {
    keeps_match(before, after, key.0, was, now)
  })
}

// match_record.stet asks this of one match.
pub fn keeps_match(before: State, after: State, village_id: Str, was: Match?, now: Match?) -> Bool {
  earlier = was else return true
  later = now else return not after.villages.has(village_id)
  (later.first_season, later.length) == (earlier.first_season, earlier.length)
    and earlier.choice is none
    and access.tally(before, village_id, earlier).stage() is not :ended
}

pub fn leaves_choices_to_host(before: State, after: State, user_id: Str) -> Bool {
  after.matches.all_changes(before.matches, (key, was, now) => {
    (some(_), some(_)) = (was, now) else return true
    before.villages.get(key.0)?.host_id == user_id and before.running_season(key.0) is none
  })
}

pub fn fits_choices_to_tally(before: State, after: State, user_id: Str) -> Bool {
  after.matches.all_changes(before.matches, (key, was, now) => {
    (some(earlier), some(choice)) = (was, now?.choice) else return true
    tally = access.tally(before, key.0, earlier)
    match choice {
      :shared => tally.stage() is :tied
      :play_off(number) => tally.stage() is :tied
        and after.seasons.has((key.0, number))
        and not before.seasons.has((key.0, number))
      :ended_early(count, host_id) => tally.played_so_far() == Int(count) and host_id == user_id
    }
  })
}

// `spares_those_sitting_out` and `seats_a_person` go for a play-off too.
pub fn follows_tie_with_play_off(before: State, after: State) -> Bool {
  after.seasons.all_changes(before.seasons, (key, was, now) => {
    (none, some(season)) = (was, now) else return true
    tally = access.latest_tally(before, key.0) else return true
    if tally.stage() is not :tied { return true }
    village = before.villages.get(key.0) else return false
    leaders = tally.leaders()
    after.matches.get((key.0, before.match_count(key.0)))?.play_off() == key.1
      and season.players == village.in_seat_order(leaders)
      and leaders.all(id => village.neighbors.has(id))
  })
}

// How a match may change, and the seasons that it allows. `State.rules` names each of these.
import ../access
import ../state { State }

// `spares_those_sitting_out` and `has_person` go for a play-off too.
pub fn follows_tie_with_play_off(before: State, after: State) -> Bool {
  after.seasons.all_changes(before.seasons, (key, was, now) => {
    (none, some(season)) = (was, now) else return true
    tally = access.latest_tally(before, key.0) else return true
    if tally.stage() is not :tied { return true }
    village = before.villages.get(key.0) else return false
    leaders = tally.leaders()
    after.matches.get((key.0, before.match_count(key.0)))?.play_off() == key.1
      and season.players == village.neighbors.filter(id => leaders.has(id))
      and leaders.all(id => village.neighbors.has(id))
  })
}

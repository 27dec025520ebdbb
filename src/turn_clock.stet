// Takes the turns that nobody has taken in time, so that one absent friend can't stall a season.
import server/backend { Tx }
import ./state { SeasonKey, State }

// This runs when a season's deadline has passed.
pub fn take_due_turn(edit db: State, edit tx: Tx, key: SeasonKey) {
  var season = db.seasons.get(key) else return
  if season.is_over() or tx.now < season.deadline { return }
  season.build(0, tx.now, is_late: true)
  db.seasons.put(key, season)
}

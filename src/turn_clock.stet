// Takes the computers' turns, and those of people who run out of time, so that one absent friend
// can't stall a season.
import server/backend { Tx }
import server/private_rows
import ../share/computers
import ./board { dealt_rainfall }
import ./game/strategy
import ./state { SeasonKey, State }

// This runs when a season's deadline has passed.
pub fn take_due_turn(edit db: State, edit tx: Tx, key: SeasonKey) {
  // A turn is taken just when it's due. `State.rules` says what it may build.
  claim if (old db).seasons.row(key) is some(earlier) {
    is_due = old tx.now >= earlier.deadline and not earlier.is_over()
    db.seasons.row(key) is some(later)
      and later.builds.size == earlier.builds.size + if is_due { 1 } else { 0 }
  }

  // A computer builds what its habit makes of its own valley's rainfall.
  claim if (old db).seasons.row(key) is some(earlier)
      and old tx.now >= earlier.deadline
      and not earlier.is_over()
      and computers.with_id(earlier.next_player()) is some(builder)
      and dealt_rainfall(old db, key, earlier.next_player()) is some(feet) {
    db.seasons.row(key) is some(later)
      and later.adds_one_build(earlier, strategy.choose_rooms(builder, earlier, feet))
  }

  var season = db.seasons.get(key) else return
  if season.is_over() or tx.now < season.deadline { return }

  player_id = season.next_player()
  if computers.with_id(player_id) is some(computer) {
    // This isn't in a helper, since a query could then call that to see a computer's rainfall.
    stored = db.rainfall.get((key.0, key.1, player_id)) else panic("every player has a valley")
    rainfall = stored.read(private_rows.read_as(player_id)) else panic("it owns its valley's row")
    season.build(strategy.choose_rooms(computer, season, rainfall), tx.now)
  } else {
    season.build(0, tx.now, is_late: true)
  }

  db.seasons.put(key, season)
}

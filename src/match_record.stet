// Proves that a match's totals are just what was scored in it, and that it stays as it ended.
// Nothing calls this code.
import ./access
import ./board { dealt_rainfall }
import ./game/tally { Match }
import ./rules/match_rules
import ./rules/season_rules
import ./state { SeasonKey, State }

// What `id` scored in a season, worked out from the saved builds and rain.
spec fn points_scored(db: State, key: SeasonKey, id: Str) -> Int {
  season = db.seasons.row(key) else return 0
  seat = season.players.find(id) else return 0
  if season.builds.size < 4 * season.players.size { return 0 }
  height = season.players.sum(player_id => Int(dealt_rainfall(db, key, player_id) else 1))
  if season.house(seat).stilts > height { season.house(seat).rooms } else { 0 }
}

pub fn totals_are_points_scored(db: State, village_id: Text, saved: Match, id: Text) -> Int {
  spec count = if saved.choice is some(:ended_early(played, _)) {
    Int(played)
  } else {
    saved.length
  }

  claim result == range_list(0, count).sum(place => {
    points_scored(db, (village_id, saved.first_season + place), id)
  })

  access.tally(db, village_id, saved).total(id)
}

// Every change keeps these four rules. The totals and champions come from the tally alone.
pub fn stays_as_it_ended(
  before: State,
  after: State,
  key: (Text, Int),
  user_id: Text,
  time: Moment,
) -> ProofOnly<Bool> {
  proved require after.seasons.has_same_origin(before.seasons)
    and after.rainfall.has_same_origin(before.rainfall)
  claim result

  saved = before.matches.get(key) else return proof_only(true)
  now = after.matches.get(key)
  ended = access.tally(before, key.0, saved)
  is_allowed = season_rules.keeps_timber(before, after)
    and season_rules.keeps_turns(before, after, user_id, time)
    and season_rules.keeps_rainfall(before, after)
    and (now == saved or match_rules.keeps_match(before, after, key.0, saved, now))
  if not is_allowed or ended.stage() is not :ended or not after.villages.has(key.0) {
    return proof_only(true)
  }

  prove every number: Int {
    if before.seasons.row((key.0, number)) is some(season) and season.is_over() {
      after.seasons.row((key.0, number)) is some(kept)
        and kept.players == season.players
        and kept.builds == season.builds
    }
  }

  prove every valley: (Text, Int, Text) {
    if valley.0 == key.0 and before.seasons.has((key.0, valley.1)) {
      after.rainfall.row(valley) == before.rainfall.row(valley)
    }
  }

  later = access.tally(after, key.0, saved)
  prove every place in 0..ended.seasons.size {
    before.seasons.row((key.0, saved.first_season + place))?.is_over() == true
  }

  prove every place, season in ended.seasons { later.seasons[place].players == season.players }
  prove every place, season in ended.seasons {
    later.seasons[place].flood?.rainfall == season.flood?.rainfall
  }

  prove every place, season in ended.seasons {
    later.seasons[place].flood?.height == season.flood?.height
  }

  prove every place, season in ended.seasons {
    later.seasons[place].flood?.points == season.flood?.points
  }

  prove later.seasons == ended.seasons
  prove later.play_off?.flood?.rainfall == ended.play_off?.flood?.rainfall
  prove later.play_off == ended.play_off
  proof_only(now == saved and later == ended)
}

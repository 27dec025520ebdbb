// Proves that the almanac's table of rain counts just what was saved. Nothing calls this code.
import server/backend { User }
import ./almanac { Entry }
import ./board { dealt_rainfall }
import ./game/season { Season }
import ./rain_table { RainTable }
import ./rules/invariants
import ./state { SeasonKey, State }

spec fn has_flooded_for(season: Season, id: Str) -> Bool {
  season.builds.size == 4 * season.players.size and season.players.has(id)
}

spec fn was_dealt(db: State, key: SeasonKey, season: Season, id: Str, feet: Int) -> Bool {
  has_flooded_for(season, id) and dealt_rainfall(db, key, id) == feet
}

// Each player of the village's flooded seasons has one row, and nobody else has any. Each count is
// the number of those seasons that dealt them that much.
pub fn counts_saved_rain(user: User, db: State, village_id: Text) -> RainTable? {
  proved require invariants.is_valid(db)
  spec seasons = db.seasons.all().under(village_id).to_list()
  claim if succeeds {
    every id: Text {
      (result?.rows else []).count(row => row.id == id)
        == if seasons.any(((_, season)) => has_flooded_for(season, id)) { 1 } else { 0 }
    }
  }

  claim if succeeds and result is some(counted) {
    every row in counted.rows {
      every feet in 1..=6 {
        row.rain.counts.get(feet - 1)
          == seasons.count(((key, season)) => was_dealt(db, key, season, row.id, feet))
      }
    }
  }

  claim if succeeds and result is some(counted) {
    counted.adds_up() and rain_table.is_wettest_first(counted.rows)
  }

  entries = almanac.entries_of(db, user, village_id)
  proof entries_are_as_saved(db, seasons, entries)
  almanac.show(user, db, village_id).rain
}

proof fn entries_are_as_saved(db: State, seasons: [(SeasonKey, Season)], entries: [Entry]) {
  require entries.size == seasons.size
  require every place in 0..seasons.size {
    is_entry_for(db, seasons[place].0, seasons[place].1, entries[place])
  }

  claim every id: Text {
    every feet in 1..=6 {
      rain_table.times_dealt(entries, id, feet)
        == seasons.count(((key, season)) => was_dealt(db, key, season, id, feet))
    }
  }

  if seasons.size > 0 {
    last = seasons.size - 1
    entries_are_as_saved(db, seasons[..last], entries[..last])
    counts_once(db, seasons[last].0, seasons[last].1, entries[last])
  }
}

spec fn is_entry_for(db: State, key: SeasonKey, season: Season, entry: Entry) -> Bool {
  season.seats_each_player_once()
    and entry.ids == season.players
    and (entry.flood is not none) == (season.builds.size == 4 * season.players.size)
    and if entry.flood is some(flood) {
      every seat, id in season.players { flood.rainfall.get(seat) == dealt_rainfall(db, key, id) }
    }
}

// No season seats anyone twice, so each counts at most once for a player.
proof fn counts_once(db: State, key: SeasonKey, season: Season, entry: Entry) {
  require is_entry_for(db, key, season, entry)
  claim every id: Text {
    every feet in 1..=6 {
      rain_table.times_dealt_in(entry, entry.ids.size, id, feet)
        == if was_dealt(db, key, season, id, feet) { 1 } else { 0 }
    }
  }
}

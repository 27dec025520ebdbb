// A village's record of its floods and matches, and of who has done best over all of them.
import fields
import server/backend { User }
import server/store
import ./access
import ./account
import ./game/flood { Flood }
import ./game/tally { Match, Result, Tally }
import ./game/village { Village }
import ./rain_table { RainTable }
import ./scoreboard { Scoreboard }
import ./state { State, UserName }

pub data Standing {
  id: Text,
  name: Text,
  seasons: Int = 0,
  floodings: Int = 0,
  wins: Int = 0,
  points: Int = 0,
  matches_won: Int = 0,
}

pub Standing is fields.Fields

pub data PastSeason { number: Int, flood: Int, winners: List<Text> }

// `standings` has everyone who has played, even if they have left since. `matches` has those that
// have ended, newest first.
pub data Almanac {
  standings: List<Standing>,
  seasons: List<PastSeason>,
  matches: List<Scoreboard>,
  rain: RainTable?,
}

// `ids` and `names` are the players', by seat.
pub data Entry { number: Int, ids: List<Text>, names: List<Text>, flood: Flood? }

export query show(user: User, db: State, id: Text) -> Almanac {
  village = access.village(db, user, id)
  entries = entries_of(db, user, id)
  matches = access.matches(db, user, id)
  add_up(entries, scoreboards(user.id, db.names, village, matches, entries))
}

pub fn entries_of(db: State, user: User, id: Str) -> List<Entry> {
  access.seasons(db, user, id).map(((key, season)) => Entry {
    number: key.1,
    ids: season.players,
    names: account.names_of(db.names, season.players),
    flood: access.flood(db, key),
  })
}

// The entries have every flood already, so this needn't open the rainfall again.
fn scoreboards(
  viewer_id: Str,
  names: store.Table<Text, UserName>,
  village: Village,
  matches: [((Text, Int), Match)],
  entries: [Entry],
) -> List<Scoreboard> {
  matches.map(((key, saved)) => {
    scoreboard.seen_by(viewer_id, names, village, key.1, Tally(saved, number => {
      entry = entries.get(number - 1) else return Result {}
      Result { players: entry.ids, flood: entry.flood }
    }))
  })
}

fn add_up(entries: [Entry], matches: [Scoreboard]) -> Almanac {
  var standings = Map<Text, Standing>(), seasons = List<PastSeason>()
  for entry in entries {
    flood = entry.flood else continue
    var winners = List<Text>()
    for seat, id in entry.ids {
      name = entry.names[seat]
      standings.get_or_insert(id, Standing { id, name }).add(flood, seat)
      if flood.is_winner(seat) { winners.push(name) }
    }

    seasons.push(PastSeason { number: entry.number, flood: flood.height, winners })
  }

  ended = matches.filter(scores => scores.stage is :ended)
  for champion in ended.flat_map(scores => scores.contenders.filter(it => it.is_champion)) {
    standings[champion.id].matches_won += 1
  }

  Almanac {
    standings: standings.values(),
    seasons,
    matches: ended.reversed(),
    rain: rain_table.tabulate(entries),
  }
}

fn Standing.add(edit self, flood: Flood, seat: Int) {
  @seasons += 1
  @points += flood.points[seat]
  if flood.points[seat] == 0 { @floodings += 1 }
  if flood.is_winner(seat) { @wins += 1 }
}

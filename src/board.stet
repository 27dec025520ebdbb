// A season as one neighbor may see it. This is all that the page is told about one.
import server/backend { User }
import ../share/computers { is_computer }
import ../share/game { Rainfall }
import ./access
import ./account
import ./game/flood { Flood }
import ./game/season { Build, House, Season }
import ./state { SeasonKey, State }

pub data Plot {
  key seat: Int,
  name: Text,
  is_mine: Bool,
  is_computer: Bool,
  stilts: Int,
  rooms: Int,
}

pub data Move { seat: Int, round: Int, rooms: Int, stilts: Int, is_late: Bool }

// `number` counts the turns before this one.
pub data Turn { number: Int, round: Int, seat: Int, deadline: Moment }

pub data Fate { rainfall: Rainfall, points: Int, is_winner: Bool }

// `fates` is by seat.
pub data Aftermath { height: Int, fates: List<Fate> }

// There's a `turn` until the flood, and an `aftermath` from then on. `my_rainfall` is none for
// someone who came after the season began.
pub data Board {
  number: Int,
  plots: List<Plot>,
  moves: List<Move>,
  my_rainfall: Rainfall?,
  turn: Turn?,
  aftermath: Aftermath?,
}

pub fn seen_by(user: User, db: State, key: SeasonKey) -> Board {
  season = access.season(db, user, key)
  Board {
    number: key.1,
    plots: plots(season, account.names_of(db.names, season.players), user.id),
    moves: moves(season),
    my_rainfall: access.own_rainfall(db, user, key),
    turn: turn(season),
    aftermath: access.flood(db, key).map(aftermath),
  }
}

fn plots(season: Season, names: [Text], viewer_id: Str) -> List<Plot> {
  List.filled_by(season.players.size, seat => {
    (id, House { stilts, rooms }) = (season.players[seat], season.house(seat))
    Plot {
      seat,
      name: names[seat],
      is_mine: id == viewer_id,
      is_computer: is_computer(id),
      stilts,
      rooms,
    }
  })
}

fn moves(season: Season) -> List<Move> {
  List.filled_by(season.builds.size, number => {
    Build { seat, rooms, stilts, is_late } = season.builds[number]
    Move { seat, round: season.round_at(number), rooms, stilts, is_late }
  })
}

fn turn(season: Season) -> Turn? {
  if season.is_over() { return none }
  number = season.builds.size
  Turn {
    number,
    round: season.round_at(number),
    seat: season.next_seat(),
    deadline: season.deadline,
  }
}

fn aftermath(flood: Flood) -> Aftermath {
  claim result.height == flood.height and result.fates.map(fate => fate.points) == flood.points

  fates = List.filled_by(flood.points.size, seat => Fate {
    rainfall: flood.rainfall[seat],
    points: flood.points[seat],
    is_winner: flood.is_winner(seat),
  })

  Aftermath { height: flood.height, fates }
}

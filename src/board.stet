// A season as one neighbor may see it. This is all that the page is told about one.
import server/backend { User }
import server/private_rows
import ../share/computers { is_computer }
import ../share/game { Pace, Rainfall }
import ./access
import ./account
import ./game/flood { Flood }
import ./game/season { Build, House, Season }
import ./rules/village_rules { lives_in }
import ./state { SeasonKey, State }

pub data Plot {
  key seat: Int,
  name: Text,
  is_mine: Bool,
  is_computer: Bool,
  stilts: Int,
  rooms: Int,
}

pub data Move { seat: Int, round: Int, rooms: Int, stilts: Int, is_late: Bool }

// `number` counts the turns before this one. `later_seats` build after it in this round, in order.
pub data Turn { number: Int, round: Int, seat: Int, deadline: Moment, later_seats: List<Int> }

pub data Fate { rainfall: Rainfall, points: Int, is_winner: Bool }

// `fates` is by seat.
pub data Aftermath { height: Int, fates: List<Fate> }

// There's a `turn` until the flood, and an `aftermath` from then on. `my_rainfall` is none for
// anyone who isn't one of its players: a latecomer, someone sitting out, or one left out of a
// play-off.
pub data Board {
  number: Int,
  pace: Pace,
  plots: List<Plot>,
  moves: List<Move>,
  my_rainfall: Rainfall?,
  turn: Turn?,
  aftermath: Aftermath?,
}

pub fn seen_by(user: User, db: State, key: SeasonKey) -> Board {
  claim succeeds == (lives_in(db.villages.row(key.0), user.id) and db.seasons.has(key))
  claim if succeeds { result.is_true_to(db, key, user.id) }

  season = access.season(db, user, key)
  Board {
    number: key.1,
    pace: season.pace,
    plots: plots(season, account.names_of(db.names, season.players), user.id),
    moves: moves(season),
    my_rainfall: access.own_rainfall(db, user, key),
    turn: turn(season),
    aftermath: access.flood(db, key).map(aftermath),
  }
}

fn plots(season: Season, names: [Text], viewer_id: Str) -> List<Plot> {
  List.filled_by(season.players.size, seat => {
    (id, House { stilts, rooms }) = (season.players[seat], season.house(seat))
    Plot {
      seat,
      name: names[seat],
      is_mine: id == viewer_id,
      is_computer: is_computer(id),
      stilts,
      rooms,
    }
  })
}

fn moves(season: Season) -> List<Move> {
  List.filled_by(season.builds.size, number => {
    Build { seat, rooms, stilts, is_late } = season.builds[number]
    Move { seat, round: season.round_at(number), rooms, stilts, is_late }
  })
}

fn turn(season: Season) -> Turn? {
  if season.is_over() { return none }
  number = season.builds.size
  later_count = season.players.size - 1 - number % season.players.size
  Turn {
    number,
    round: season.round_at(number),
    seat: season.next_seat(),
    deadline: season.deadline,
    later_seats: List.filled_by(later_count, place => Int(season.seat_at(number + 1 + place))),
  }
}

fn aftermath(flood: Flood) -> Aftermath {
  claim result.height == flood.height and result.fates.map(fate => fate.points) == flood.points
  claim every fate in result.fates {
    fate.is_winner == (fate.points > 0 and result.fates.all(other => other.points <= fate.points))
  }

  fates = List.filled_by(flood.points.size, seat => Fate {
    rainfall: flood.rainfall[seat],
    points: flood.points[seat],
    is_winner: flood.is_winner(seat),
  })

  Aftermath { height: flood.height, fates }
}

// ## What a board has to show

// Whether this is the saved season as `viewer_id` may see it, seat by seat and turn by turn.
pub spec fn Board.is_true_to(self, db: State, key: SeasonKey, viewer_id: Str) -> Bool {
  season = db.seasons.row(key) else return false
  @number == key.1
    and @pace == season.pace
    and @shows_houses(db, season, viewer_id)
    and @shows_builds(season)
    and @shows_turn(season)
    and @my_rainfall == dealt_rainfall(db, key, viewer_id)
    and @shows_flood(db, key, season)
}

spec fn Board.shows_houses(self, db: State, season: Season, viewer_id: Str) -> Bool {
  @plots.size == season.players.size and every seat, plot in @plots {
    plot.seat == seat
      and plot.name == account.name_of(db, season.players[seat])
      and plot.is_mine == (season.players[seat] == viewer_id)
      and plot.stilts == season.house(seat).stilts
      and plot.rooms == season.house(seat).rooms
  }
}

spec fn Board.shows_builds(self, season: Season) -> Bool {
  @moves.size == season.builds.size and every number, move in @moves {
    build = season.builds[number]
    move.seat == build.seat
      and move.round == season.round_at(number)
      and move.rooms == build.rooms
      and move.stilts == build.stilts
      and move.is_late == build.is_late
  }
}

spec fn Board.shows_turn(self, season: Season) -> Bool {
  next = @turn else return season.is_over()
  number = season.builds.size
  not season.is_over()
    and next.number == number
    and next.round == season.round_at(number)
    and next.seat == season.seat_at(number)
    and next.deadline == season.deadline
    and number + 1 + next.later_seats.size == next.round * season.players.size
    and every place, seat in next.later_seats { seat == season.seat_at(number + 1 + place) }
}

// The points go by the figures that the board itself shows.
spec fn Board.shows_flood(self, db: State, key: SeasonKey, season: Season) -> Bool {
  flood = @aftermath else return not season.is_over()
  season.is_over()
    and flood.height == flood.fates.map(fate => fate.rainfall).sum(feet => Int(feet))
    and flood.fates.size == season.players.size == @plots.size
    and every seat, fate in flood.fates {
      (id, plot) = (season.players[seat], @plots[seat])
      dealt_rainfall(db, key, id) == fate.rainfall
        and fate.points == (if plot.stilts > flood.height { plot.rooms } else { 0 })
        and fate.is_winner
          == (fate.points > 0 and flood.fates.all(other => other.points <= fate.points))
    }
}

pub spec fn dealt_rainfall(db: State, key: SeasonKey, player_id: Str) -> Rainfall? {
  valley = try db.rainfall.row((key.0, key.1, player_id))
  valley.read(private_rows.read_as(player_id))
}

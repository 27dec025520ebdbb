// A village as one of its neighbors sees it, on its own screens or in their list of villages.
import json { Json }
import server/backend { User }
import ../share/computers { Computer }
import ./access
import ./account
import ./game/season { House }
import ./game/village { Village }
import ./state { State }

pub type Progress = between_seasons | my_turn(round: Int) | their_turn(round: Int, name: Text)

// `houses` are those of the latest season, by seat.
pub data ListedVillage {
  key id: Text,
  name: Text,
  neighbors: List<Text>,
  houses: List<House>,
  progress: Progress,
}

// `seat` is that of their house in the latest season, or before the first, where they live.
pub data Neighbor {
  key id: Text,
  name: Text,
  seat: Int?,
  is_host: Bool,
  is_me: Bool,
  plays_running_season: Bool,
  is_sitting_out: Bool,
  computer: Computer?,
}

// Callers know that field by its first name, though it isn't about whose turn it is.
pub Neighbor is Json { plays_running_season as "is_building" }

// `why_no_season` is none if the village has the players for one.
pub data ShownVillage {
  id: Text,
  name: Text,
  host_name: Text,
  neighbors: List<Neighbor>,
  invitation: Text,
  is_hosted_by_me: Bool,
  is_my_turn: Bool,
  why_no_season: Text?,
}

pub fn seen_by(user: User, db: State, id: Text) -> ShownVillage {
  home = access.village(db, user, id)
  seated = db.latest_season(id)?.players else copy home.neighbors
  ShownVillage {
    id,
    name: home.name,
    host_name: account.name_of(db, home.host_id),
    neighbors: home.neighbors.map(neighbor_id => Neighbor {
      id: neighbor_id,
      name: account.name_of(db, neighbor_id),
      seat: seated.find(neighbor_id),
      is_host: neighbor_id == home.host_id,
      is_me: neighbor_id == user.id,
      plays_running_season: db.plays_running_season(id, neighbor_id),
      is_sitting_out: home.sitting_out.has(neighbor_id),
      computer: computers.with_id(neighbor_id),
    }),
    invitation: home.invitation,
    is_hosted_by_me: access.is_host(user, home),
    is_my_turn: db.running_season(id)?.next_player() == user.id,
    why_no_season: home.why_no_season(),
  }
}

pub spec fn has_turn(db: State, id: Str, user_id: Str) -> Bool {
  season = db.seasons.row((id, db.seasons.count_in(:under(id)))) else return false
  season.builds.size < 4 * season.players.size
    and season.players[season.seat_at(season.builds.size)] == user_id
}

pub fn listed(user: User, db: State, id: Text, home: Village) -> ListedVillage {
  ListedVillage {
    id,
    name: home.name,
    neighbors: account.names_of(db.names, home.neighbors),
    houses: latest_houses(db, id),
    progress: progress(db, user, id),
  }
}

fn latest_houses(db: State, id: Str) -> List<House> {
  claim if succeeds and db.seasons.row((id, db.seasons.count_in(:under(id)))) is some(saved) {
    result.size == saved.players.size and every seat, house in result { house == saved.house(seat) }
  }

  season = db.latest_season(id) else return []
  List.filled_by(season.players.size, seat => season.house(seat))
}

fn progress(db: State, user: User, id: Str) -> Progress {
  season = db.running_season(id) else return :between_seasons
  (round, builder_id) = (season.round_at(season.builds.size), season.next_player())
  if builder_id == user.id {
    :my_turn(round)
  } else {
    :their_turn(round, account.name_of(db, builder_id))
  }
}

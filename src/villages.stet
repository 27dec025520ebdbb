// Founding a village, seeing who lives in it, and leaving it.
import calls
import codec
import server/backend { Tx, User }
import ../share/computers { Computer }
import ./access
import ./account
import ./game/season { House }
import ./game/village { Village }
import ./rules/invariants
import ./rules/village_rules { lives_in }
import ./state { State }

pub type VillageName = village.VillageName

// This limits one account's villages and talk. Nothing limits a village's seasons.
const max_villages = 50

pub type Progress = between_seasons | my_turn(round: Int) | their_turn(round: Int, name: Text)

// `houses` are those of the latest season, by seat.
pub data ListedVillage {
  key id: Text,
  name: Text,
  neighbors: List<Text>,
  houses: List<House>,
  progress: Progress,
}

// `seat` is that of their house in the latest season, or before the first, where they live.
pub data Neighbor {
  key id: Text,
  name: Text,
  seat: Int?,
  is_host: Bool,
  is_me: Bool,
  is_building: Bool,
  is_sitting_out: Bool,
  computer: Computer?,
}

// `why_no_season` is none if the village has the players for one.
pub data ShownVillage {
  id: Text,
  name: Text,
  host_name: Text,
  neighbors: List<Neighbor>,
  invitation: Text,
  is_hosted_by_me: Bool,
  is_my_turn: Bool,
  why_no_season: Text?,
}

// Gives the newest first.
export query mine(user: User, db: State) -> List<ListedVillage> {
  claim succeeds and every id: Text {
    result.any(listed => listed.id == id) == lives_in(db.villages.row(id), user.id)
  }

  access.villages(db, user).reversed().map(((id, home)) => ListedVillage {
    id,
    name: home.name,
    neighbors: account.names_of(db.names, home.neighbors),
    houses: latest_houses(db, id),
    progress: progress(db, user, id),
  })
}

fn latest_houses(db: State, id: Str) -> List<House> {
  claim if succeeds and db.seasons.row((id, db.seasons.count_in(:under(id)))) is some(saved) {
    result.size == saved.players.size and every seat, house in result { house == saved.house(seat) }
  }

  season = db.latest_season(id) else return []
  List.filled_by(season.players.size, seat => season.house(seat))
}

fn progress(db: State, user: User, id: Str) -> Progress {
  season = db.running_season(id) else return :between_seasons
  (round, builder_id) = (season.round_at(season.builds.size), season.next_player())
  if builder_id == user.id {
    :my_turn(round)
  } else {
    :their_turn(round, account.name_of(db, builder_id))
  }
}

export query show(user: User, db: State, id: Text) -> ShownVillage {
  claim if succeeds { result.is_my_turn == has_turn(db, id, user.id) }

  home = access.village(db, user, id)
  seated = db.latest_season(id)?.players else copy home.neighbors
  ShownVillage {
    id,
    name: home.name,
    host_name: account.name_of(db, home.host_id),
    neighbors: home.neighbors.map(neighbor_id => Neighbor {
      id: neighbor_id,
      name: account.name_of(db, neighbor_id),
      seat: seated.find(neighbor_id),
      is_host: neighbor_id == home.host_id,
      is_me: neighbor_id == user.id,
      is_building: is_building(db, id, neighbor_id),
      is_sitting_out: home.sitting_out.has(neighbor_id),
      computer: computers.with_id(neighbor_id),
    }),
    invitation: home.invitation,
    is_hosted_by_me: access.is_host(user, home),
    is_my_turn: db.running_season(id)?.next_player() == user.id,
    why_no_season: home.why_no_season(),
  }
}

pub spec fn has_turn(db: State, id: Str, user_id: Str) -> Bool {
  season = db.seasons.row((id, db.seasons.count_in(:under(id)))) else return false
  season.builds.size < 4 * season.players.size
    and season.players[season.seat_at(season.builds.size)] == user_id
}

// Returns the new village's id.
export mutation found(user: User, edit db: State, edit tx: Tx, name: VillageName) -> Text {
  check_has_space(db, user)
  id = tx.new_id()
  db.villages.insert(id, Village(name, user.id, new_invitation()))
  id
}

export mutation add_computer(user: User, edit db: State, id: Text, computer: Computer) {
  home = access.hosted_village(db, user, id)
  if home.neighbors.has(computer.id()) {
    fail calls.invalid("{computer.title} already lives here.")
  }

  if home.is_full() { fail calls.invalid("This village is full.") }
  db.villages.put(id, home.with_computer(computer))
}

// This shuts out whoever has the old link but doesn't live there.
export mutation replace_invitation(user: User, edit db: State, id: Text) {
  claim succeeds == ((old db).villages.row(id)?.host_id == user.id)
  claim if succeeds and (old db).villages.row(id) is some(before) {
    db.villages.row(id) is some(after)
      and after.neighbors == before.neighbors
      and any new_invitation() returned drawn { after.invitation == drawn }
  }

  home = access.hosted_village(db, user, id)
  db.villages.put(id, home.with_invitation(new_invitation()))
}

// This is only about seasons that haven't begun.
export mutation set_sitting_out(user: User, edit db: State, id: Text, is_sitting_out: Bool) {
  claim succeeds == lives_in((old db).villages.row(id), user.id)
  claim if succeeds and (old db).villages.row(id) is some(before) {
    db.villages.row(id) is some(after)
      and after.neighbors == before.neighbors
      and after.sitting_out.has(user.id) == is_sitting_out
  }

  claim identical(db.seasons, old db.seasons)

  home = access.village(db, user, id)
  db.villages.put(id, home.with_sitting_out(user.id, is_sitting_out))
}

export mutation leave(user: User, edit db: State, id: Text) {
  claim succeeds
    == (lives_in((old db).villages.row(id), user.id) and not is_playing(old db, id, user.id))
  claim if succeeds { not lives_in(db.villages.row(id), user.id) }

  home = access.village(db, user, id)

  // A running season has a person in it, so a leaver who isn't playing can't be the last one.
  prove if invariants.is_valid(db) and db.running_season(id) is some(season) {
    season.players.any(
      player_id => not computers.is_computer(player_id) and home.neighbors.has(player_id)
    )
  }

  move_out(edit db, id, home, user.id)
}

// Removing a person replaces the invitation, or they could walk straight back in. That goes for one
// who has just left too.
export mutation remove_neighbor(user: User, edit db: State, id: Text, neighbor_id: Text) {
  // Only playing can keep someone from being removed, whatever else they do.
  claim succeeds
    == ((old db).villages.row(id)?.host_id == user.id and not is_playing(old db, id, neighbor_id))
  claim if succeeds
      and (old db).villages.row(id) is some(before)
      and db.villages.row(id) is some(after) {
    every other_id: Text {
      after.neighbors.has(other_id) == (before.neighbors.has(other_id) and other_id != neighbor_id)
    }
  }

  claim if succeeds and db.villages.row(id) is some(after) {
    if computers.is_computer(neighbor_id) {
      after.invitation == (old db).villages.row(id)?.invitation
    } else {
      any new_invitation() returned drawn { after.invitation == drawn }
    }
  }

  home = access.hosted_village(db, user, id)

  // As in `leave`, this can't close the village during a season.
  prove if invariants.is_valid(db) and db.running_season(id) is some(season) {
    season.players.any(
      player_id => not computers.is_computer(player_id) and home.neighbors.has(player_id)
    )
  }

  invitation = if computers.is_computer(neighbor_id) { home.invitation } else { new_invitation() }
  move_out(edit db, id, home.with_invitation(invitation), neighbor_id)
}

spec fn is_playing(db: State, id: Str, neighbor_id: Str) -> Bool {
  latest = db.seasons.row((id, db.seasons.count_in(:under(id))))
  latest is some(season) and not season.is_over() and season.players.has(neighbor_id)
}

fn move_out(edit db: State, id: Str, home: Village, leaver_id: Str) {
  if is_building(db, id, leaver_id) {
    fail calls.invalid("Nobody who is building can leave before the flood.")
  }

  match home.without(leaver_id) {
    some(smaller) => db.villages.put(id, smaller)
    none => close(edit db, id)
  }
}

fn is_building(db: State, id: Str, neighbor_id: Str) -> Bool {
  db.running_season(id) is some(season) and season.players.has(neighbor_id)
}

fn close(edit db: State, id: Str) {
  claim if invariants.is_valid(old db) { invariants.is_valid(db) }

  db.villages.remove(id)
  _ = db.seasons.remove_range(:under(id))
  _ = db.rainfall.remove_range(:under(id))
  _ = db.matches.remove_range(:under(id))
  _ = db.remarks.remove_range(:under(id))
}

fn new_invitation() -> Text { codec.hex(Random.bytes(12)) }

pub fn check_has_space(db: State, user: User) {
  if access.villages(db, user).size >= max_villages {
    fail calls.invalid("You already live in {max_villages} villages. Leave one first.")
  }
}

// A village is a group of friends who play one season after another.
import server/store
import ../../share/computers { Computer, is_computer }
import ../../share/game { max_players, min_players }

pub type VillageName = Text
  where not it.is_blank() and it.char_count() <= 40, "Enter a name of up to 40 characters."

// `neighbors` has their ids, in the order that they came. Whoever has the `invitation` may join.
// Those who are `sitting_out` keep their seats, but aren't dealt into a new season.
// Only this file can make or edit one, so that a person can't be added except by `with_person`.
pub type Village {
  pub readonly name: VillageName,
  pub readonly host_id: Text,
  pub readonly neighbors: List<Text>,
  pub readonly invitation: Text,
  pub readonly sitting_out: List<Text> = [],
}
  where neighbors.size <= max_players
    and has_no_repeats(neighbors)
    and neighbors.has(host_id)
    and sitting_out.all(id => neighbors.has(id))

pub Village is store.Row

pub fn has_no_repeats(ids: [Text]) -> Bool {
  every later in 0..ids.size {
    every earlier in 0..later { ids[earlier] != ids[later] }
  }
}

pub fn Village.new(name: VillageName, founder_id: Text, invitation: Text) -> Village {
  claim result.neighbors == [founder_id]

  Village { name, host_id: founder_id, neighbors: [founder_id], invitation }
}

pub fn Village.with_invitation(self, invitation: Text) -> Village {
  claim result.neighbors == @neighbors

  Village { ..self, invitation }
}

pub fn Village.is_full(self) -> Bool { @neighbors.size >= max_players }

// Who would play a season that began now, in seat order.
pub fn Village.next_players(self) -> List<Text> {
  claim has_no_repeats(result)

  @neighbors.filter(id => not @sitting_out.has(id))
}

// Returns none if the village has the players for a season.
pub fn Village.why_no_season(self) -> Text? {
  claim (result is none) == @has_enough_players()

  if @neighbors.size < min_players { return "A season needs at least two neighbors." }
  players = @next_players()
  if players.size < min_players {
    return "A season needs two neighbors who aren't sitting out."
  }

  if players.all(id => is_computer(id)) {
    return "A season needs a person to play, and every person is sitting out."
  }

  none
}

pub spec fn Village.has_enough_players(self) -> Bool {
  @neighbors.filter(id => not @sitting_out.has(id)).size >= 2
    and @neighbors.any(id => not @sitting_out.has(id) and not is_computer(id))
}

pub type Hindrance = has_left(Text) | sits_out(Text) | only_computers

// Returns none if these leaders can have a play-off.
pub fn Village.hindrance_to_play_off(self, leaders: [Text]) -> Hindrance? {
  claim (result is none) == @can_seat(leaders)

  if leaders.first_where(id => not @neighbors.has(id)) is some(id) { return :has_left(id) }
  if leaders.first_where(id => @sitting_out.has(id)) is some(id) { return :sits_out(id) }
  if leaders.all(id => is_computer(id)) { :only_computers } else { none }
}

pub spec fn Village.can_seat(self, leaders: [Text]) -> Bool {
  leaders.all(id => @neighbors.has(id) and not @sitting_out.has(id))
    and leaders.any(id => not is_computer(id))
}

// The rules share this with the code, so its claims say just what it gives.
pub fn Village.in_seat_order(self, ids: [Text]) -> List<Text> {
  claim result == @neighbors.filter(id => ids.has(id))
  claim has_no_repeats(result)
  claim every id: Text { result.has(id) == (@neighbors.has(id) and ids.has(id)) }

  @neighbors.filter(id => ids.has(id))
}

pub fn Village.with_sitting_out(self, neighbor_id: Text, is_sitting_out: Bool) -> Village {
  require @neighbors.has(neighbor_id)
  claim result.neighbors == @neighbors

  var sitting_out = @sitting_out.filter(id => id != neighbor_id)
  if is_sitting_out { sitting_out.push(neighbor_id) }
  Village { ..self, sitting_out }
}

// main.stet lets only an accepted invitation call this.
pub fn Village.with_person(self, newcomer_id: Text) -> Village {
  require not @is_full() and not @neighbors.has(newcomer_id)
  claim every id: Text {
    result.neighbors.has(id) == (@neighbors.has(id) or id == newcomer_id)
  }

  Village { ..self, neighbors: @neighbors + [newcomer_id] }
}

pub fn Village.with_computer(self, computer: Computer) -> Village {
  require not @is_full() and not @neighbors.has(computer.id())
  claim every id: Text {
    result.neighbors.has(id) == (@neighbors.has(id) or id == computer.id())
  }

  Village { ..self, neighbors: @neighbors + [computer.id()] }
}

// If the host goes, the person who has been here longest takes over. Returns none if there isn't
// one.
pub fn Village.without(self, leaver_id: Str) -> Village? {
  claim (result is none)
    == (leaver_id == @host_id and @neighbors.all(id => id == leaver_id or is_computer(id)))
  claim if result is some(smaller) {
    every id: Text {
      smaller.neighbors.has(id) == (@neighbors.has(id) and id != leaver_id)
    }
  }

  claim if result is some(smaller) {
    heir_id = smaller.neighbors.first_where(id => not is_computer(id))
    if leaver_id == @host_id { smaller.host_id == heir_id } else { smaller.host_id == @host_id }
  }

  place = @neighbors.find(leaver_id) else return self
  var neighbors = copy @neighbors
  _ = neighbors.remove(place)
  host_id = if leaver_id == @host_id {
    try neighbors.first_where(id => not is_computer(id))
  } else {
    @host_id
  }

  Village { ..self, host_id, neighbors, sitting_out: @sitting_out.filter(id => id != leaver_id) }
}

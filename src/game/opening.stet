// Who opens a village's next season. The neighbors who will play it stand in a line of three parts:
// 1. Last season's players who sat after its opener.
// 2. Those who didn't play last season.
// 3. The rest of last season's players, ending with its opener.
import ../../share/game { max_players }
import ./season { Season, Seat }

// Seats shift as neighbors come and go, so this finds the player first, and then where they sit.
pub fn next_opener(previous: Season, neighbors: [Text]) -> Seat {
  proved require 1 <= neighbors.size <= max_players
  claim never panics
  claim if previous.seats_each_player_once() { is_first_in_line(previous, neighbors, result) }

  // The last opener only opens again if nobody else plays.
  spec last_id = previous.players[previous.seat_at(0)]
  claim if previous.seats_each_player_once() and neighbors[result] == last_id {
    neighbors.all(id => id == last_id)
  }

  opener_id = previous.players[previous.seat_at(0) + 1..].first_where(id => neighbors.has(id))
    else neighbors.first_where(id => not previous.players.has(id))
    else previous.players.first_where(id => neighbors.has(id))
    else never
  neighbors.find(opener_id) else never
}

pub fn is_first_in_line(previous: Season, neighbors: [Text], seat: Seat) -> Bool {
  seat < neighbors.size and every other in 0..neighbors.size {
    place_in_line(previous, neighbors[seat], seat)
      <= place_in_line(previous, neighbors[other], other)
  }
}

// Which of the line's three parts a neighbor stands in, and the seat that orders them within it.
fn place_in_line(previous: Season, id: Str, seat: Int) -> (Int, Int) {
  match previous.players.find(id) {
    some(old_seat) if old_seat > previous.seat_at(0) => (1, old_seat)
    none => (2, seat)
    some(old_seat) => (3, old_seat)
  }
}

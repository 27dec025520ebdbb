// Who opens a village's next season. Its neighbors stand in a line of three parts:
// 1. Last season's players who sat after its opener.
// 2. Those who didn't play last season.
// 3. The rest of last season's players, ending with its opener.
import ./season { Season, Seat }

pub fn is_first_in_line(previous: Season, neighbors: [Text], seat: Seat) -> Bool {
  seat < neighbors.size and every other in 0..neighbors.size {
    place_in_line(previous, neighbors[seat], seat)
      <= place_in_line(previous, neighbors[other], other)
  }
}

// Which of the line's three parts a neighbor stands in, and the seat that orders them within it.
fn place_in_line(previous: Season, id: Str, seat: Int) -> (Int, Int) {
  match previous.players.find(id) {
    some(old_seat) if old_seat > previous.seat_at(0) => (1, old_seat)
    none => (2, seat)
    some(old_seat) => (3, old_seat)
  }
}

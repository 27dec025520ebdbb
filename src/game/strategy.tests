import ./season { season_of }

// Returns the stilts that a computer has after some rounds beside three people, who always build
// the same number of rooms.
fn stilts_of(computer: Computer, rainfall: Rainfall, rounds: Int = 4, their_rooms: Int = 1) -> Int {
  var season = season_of([computer.id(), "ann", "bo", "cy"])
  for _ in 0..4 * rounds {
    rooms = if season.next_seat() == 0 {
      choose_rooms(computer, season, rainfall)
    } else {
      their_rooms
    }

    season.build(rooms, Moment.epoch())
  }

  season.house(0).stilts
}

test "a computer builds higher if its valley is wet, or if its neighbors do" (computer: Computer) {
  expect stilts_of(computer, 6) > stilts_of(computer, 1)
  expect stilts_of(computer, 3, their_rooms: 0) > stilts_of(computer, 3, their_rooms: 3)
}

test "Heron builds higher than Otter" (rainfall: Rainfall) {
  expect stilts_of(:heron, rainfall) > stilts_of(:otter, rainfall)
}

test "for two rounds, Macaque builds as if its valley were the opposite" {
  expect stilts_of(:macaque, 1, rounds: 2) > stilts_of(:macaque, 6, rounds: 2)
}

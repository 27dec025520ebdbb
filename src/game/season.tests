// A season in which each turn so far has built the given number of rooms.
pub fn season_of(players: List<Text>, rooms_by_turn: [Int] = [], opener: Seat = 0) -> Season {
  var season = Season { players, opener, pace: :easy, deadline: Moment.epoch() + 2m }
  for rooms in rooms_by_turn { season.build(rooms, Moment.epoch()) }
  season
}

test "each round starts one seat further along" {
  season = season_of(["ann", "bo", "cy"], [0; 12], opener: 1)
  expect season.builds.map(build => Int(build.seat)) == [1, 2, 0, 2, 0, 1, 0, 1, 2, 1, 2, 0]
  expect season.round_at(2) == 1 and season.round_at(3) == 2 and season.round_at(11) == 4
}

test "a house is its first room and all that its player has built" {
  // Three players get 5 timber a round. The order is Ann, Bo, Cy, and then Bo.
  season = season_of(["ann", "bo", "cy"], [0, 1, 2, 2])
  expect season.house(0) == House { stilts: 5, rooms: 1 }
  expect season.house(1) == House { stilts: 4, rooms: 4 }
  expect season.house(2) == House { stilts: 1, rooms: 3 }
  expect season.next_player() == "cy"
}

test "rooms have to fit in the round's timber" {
  season = season_of(["ann", "bo", "cy"])
  expect season.can_afford(0) and season.can_afford(2)
  expect not season.can_afford(each(-1, 3, Int.max_value()))
}

test "however it's played, everyone ends with four builds and the same timber" (wishes: List<u8>) {
  count = each(2, 3, 4, 5, 6)
  var season = season_of(List.filled_by(count, seat => "player {seat}"), opener: each(0, 1))
  for turn in 0..4 * count {
    expect not season.is_over()
    season.build(Int(wishes.get(turn) else 0) % (count / 2 + 2), Moment.epoch())
  }

  expect season.is_over()
  for seat in 0..count {
    house = season.house(seat)
    expect season.builds.count(build => build.seat == seat) == 4
    expect house.stilts + 2 * (house.rooms - 1) == 4 * count + 8
  }
}

import ./season { season_of }

// The order is Ann, Bo, Bo, Ann, twice. Ann ends with 8 ft and 5 rooms, and Bo with 10 ft and 4.
fn uneven_season() -> Season { season_of(["ann", "bo"], [1, 0, 1, 1, 1, 1, 1, 1]) }

test "stilts one foot above the flood keep every room dry" {
  flood = Flood(uneven_season(), [3, 4])
  expect flood.height == 7 and flood.points == [5, 4]
  expect flood.is_winner(0) and not flood.is_winner(1)
}

test "stilts that only equal the flood score nothing" {
  flood = Flood(uneven_season(), [2, 6])
  expect flood.points == [0, 4]
  expect flood.is_winner(1) and not flood.is_winner(0)
}

test "nobody wins if every house floods" {
  flood = Flood(uneven_season(), [6, 6])
  expect flood.points == [0, 0] and not flood.is_winner(each(0, 1))
}

test "a tie is a win for both" {
  flood = Flood(season_of(["ann", "bo"], [1; 8]), [1, 1])
  expect flood.points == [5, 5] and flood.is_winner(each(0, 1))
}

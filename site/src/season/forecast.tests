test "two unknown valleys fall like two dice" {
  forecast = Forecast([some(4), none, none])
  expect forecast.lowest() == 6 and forecast.highest() == 16
  expect forecast.ways()[5..] == [0, 1, 2, 3, 4, 5, 6, 5, 4, 3, 2, 1]
  expect [6, 7, 11, 12, 16, 17].map(stilts => forecast.percent_dry(stilts))
    == [0, 3, 42, 58, 97, 100]
}

test "stilts that equal a known flood have no chance" {
  forecast = Forecast([some(4), some(3)])
  expect forecast.percent_dry(7) == 0 and forecast.percent_dry(8) == 100
}

test "one chance in 7,776 isn't rounded away" {
  forecast = Forecast { known: 1, unknown: 5 }
  expect forecast.percent_dry(7) == 1 and forecast.percent_dry(31) == 99
}

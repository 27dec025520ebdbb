// A finished season in which these players scored these points.
fn scored(players: List<Text>, points: List<Int>) -> Result {
  Result { players, flood: Flood { rainfall: points.map(_ => 1), height: points.size, points } }
}

fn tally_of(seasons: List<Result>, choice: Choice? = none, play_off: Result? = none) -> Tally {
  Tally { saved: Match { first_season: 1, length: 3, choice }, seasons, play_off }
}

const trio: List<Text> = ["ann", "bo", "cy"]

test "a total follows its player from seat to seat, and leaves out a running season" {
  tally = tally_of([
    scored(trio, [5, 0, 4]),
    scored(["cy", "dee"], [7, 2]),
    Result { players: ["eve", "ann"] },
  ])

  expect tally.players() == ["ann", "bo", "cy", "dee", "eve"]
  expect tally.players().map(id => tally.total(id)) == [5, 0, 11, 2, 0]
  expect tally.leaders() == ["cy"] and tally.played_so_far() == 2
  expect tally.stage() is :under_way and tally.champions().is_empty()
}

test "nobody leads with a total of 0, so such a match ends with no tie" {
  tally = tally_of(List.filled(3, scored(trio, [0, 0, 0])))
  expect tally.leaders().is_empty() and tally.stage() is :ended and tally.champions().is_empty()
}

test "a tie waits for the host, and then for any play-off" {
  seasons = List.filled(3, scored(trio, [4, 4, 3]))
  expect tally_of(seasons).stage() is :tied and tally_of(seasons).champions().is_empty()
  expect tally_of(seasons, choice: :shared).champions() == ["ann", "bo"]

  running = tally_of(seasons, choice: :play_off(4), play_off: Result { players: ["ann", "bo"] })
  expect running.stage() is :playing_off and running.champions().is_empty()

  (anns, bos, champions) = each((4, 5, "bo"), (1, 0, "ann"), (3, 3, "ann bo"), (0, 0, "ann bo"))
  finished = Tally { ..running, play_off: scored(["ann", "bo"], [anns, bos]) }
  expect finished.champions().join(" ") == champions and finished.total("bo") == 12
}

test "ending early leaves out the host, and puts nobody in their place" {
  (host_id, champions) = each(("ann", "cy"), ("bo", "ann cy"))
  tied = tally_of([scored(trio, [9, 7, 9])], choice: :ended_early(1, host_id))
  expect tied.stage() is :ended and tied.champions().join(" ") == champions
  expect tally_of([scored(trio, [5, 0, 4])], choice: :ended_early(1, "ann")).champions().is_empty()
}

type Points = Int where 0 <= it <= 2

// What each of the three scored in a season, if they played.
data Night { ann: Points?, bo: Points?, cy: Points? }

test "a match of three agrees with a count by hand" (first: Night, second: Night, third: Night) {
  var seasons = List<Result>(), totals = [0, 0, 0]
  for night in [first, second, third] {
    var players = List<Text>(), points = List<Int>()
    for who, score in [night.ann, night.bo, night.cy] {
      gained = score else continue
      players.push(trio[who])
      points.push(gained)
      totals[who] += gained
    }

    seasons.push(scored(players, points))
  }

  tally = tally_of(seasons)
  best = max(totals[0], max(totals[1], totals[2]))
  leaders = [0, 1, 2].filter(who => best > 0 and totals[who] == best).map(who => trio[who])
  expect trio.map(id => tally.total(id)) == totals and tally.leaders().sorted() == leaders
  if leaders.size > 1 {
    expect tally.stage() is :tied and tally.champions().is_empty()
  } else {
    expect tally.stage() is :ended and tally.champions() == leaders
  }
}

import server/private_rows { Private }
import ../game/season { season_of }
import ../state { broken_rule }
import ./village_rules { village_of }

// Ann hosts Bo, and this many of their first season's eight turns have been taken.
fn after_turns(count: Int) -> State {
  var db = State {}
  db.villages.put("ford", village_of(["ann", "bo"]))
  db.seasons.put(("ford", 1), season_of(["ann", "bo"], List.filled(count, 1)))
  db.rainfall.put(("ford", 1, "ann"), Private("ann", 3))
  db
}

fn rule_against_starting(before: State, user_id: Str, number: Int, season: Season) -> Text? {
  broken_rule(before, user_id, db => db.seasons.put(("ford", number), season))
}

test "only the host starts a season, with every neighbor and nothing built" {
  (flooded, rule) =
    (after_turns(8), "only the host starts a season, with every neighbor and nothing built")
  expect rule_against_starting(flooded, "ann", 2, season_of(["ann", "bo"])) is none
  expect rule_against_starting(flooded, "bo", 2, season_of(["ann", "bo"])) == rule
  expect rule_against_starting(flooded, "ann", 2, season_of(["ann", "cy"])) == rule
  expect rule_against_starting(flooded, "ann", 2, season_of(["ann", "bo"], [0])) == rule
}

test "a village plays one season at a time" {
  (fresh, rule) = (season_of(["ann", "bo"]), "a village plays one season at a time")
  expect rule_against_starting(after_turns(7), "ann", each(0, 2, 3), fresh) == rule
}

test "rainfall never changes once a season has begun" {
  (started, rule) = (after_turns(each(0, 8)), "rainfall never changes once a season has begun")
  for id in ["ann", "bo"] {
    expect broken_rule(started, id, db => db.rainfall.put(("ford", 1, id), Private(id, 6))) == rule
  }

  expect broken_rule(started, "ann", db => db.rainfall.remove(("ford", 1, "ann"))) == rule
}

// Ann has taken the first turn, so it's Bo's, and he has this long left.
fn rule_against_editing(user_id: Str, time_left: Duration = 1m, change: fn(edit Season)) -> Text? {
  var before = after_turns(1)
  _ = before.seasons.update(("ford", 1), season => { season.deadline = Moment.epoch() + time_left })
  broken_rule(before, user_id, db => { _ = db.seasons.update(("ford", 1), change) })
}

test "timber already used can't be moved" {
  rule = "timber already used can't be moved"
  all_stilts = Build { seat: 0, rooms: 0, stilts: 4 }
  expect rule_against_editing("ann", season => { season.builds[0] = all_stilts }) == rule
  expect rule_against_editing("ann", season => season.builds.clear()) == rule
  expect rule_against_editing("bo", season => season.players.reverse()) == rule
  expect broken_rule(after_turns(8), "ann", db => db.seasons.remove(("ford", 1))) == rule
}

const turn_rule = "each turn is its player's, and spends exactly the round's timber"

test "a turn is its player's, on their own house, with exactly the round's timber" {
  fair = Build { seat: 1, rooms: 1, stilts: 2 }
  expect rule_against_editing("bo", season => season.builds.push(fair)) is none
  expect rule_against_editing(each("ann", ""), season => season.builds.push(fair)) == turn_rule
  expect rule_against_editing("bo", season => season.builds.extend([fair, fair])) == turn_rule
  expect rule_against_editing("bo", season => { season.deadline += 1h }) == turn_rule

  for unfair in [
    Build { ..fair, seat: 0 },
    Build { ..fair, rooms: 2 },
    Build { ..fair, stilts: 1 },
  ] {
    expect rule_against_editing("bo", season => season.builds.push(unfair)) == turn_rule
  }
}

test "once time is up, a turn can only go into stilts" {
  expect rule_against_editing("", time_left: 0s, season => season.build(0, Moment.epoch())) is none
  expect rule_against_editing(
    each("", "bo"),
    time_left: 0s,
    season => season.build(1, Moment.epoch()),
  ) == turn_rule
}

import server/private_rows { Private }
import ../game/season { season_of }
import ../state { broken_rule }
import ./village_rules { village_of }

// Ann hosts Bo, and this many of their first season's eight turns have been taken.
fn after_turns(count: Int) -> State {
  var db = State {}
  db.villages.put("ford", village_of(["ann", "bo"]))
  db.seasons.put(("ford", 1), season_of(["ann", "bo"], List.filled(count, 1)))
  db.rainfall.put(("ford", 1, "ann"), Private("ann", 3))
  db
}

fn rule_against_starting(before: State, user_id: Str, number: Int, season: Season) -> Text? {
  broken_rule(before, user_id, db => db.seasons.put(("ford", number), season))
}

test "only the host starts a season, with every neighbor and nothing built" {
  (flooded, rule) =
    (after_turns(8), "only the host starts a season, with every neighbor and nothing built")
  expect rule_against_starting(flooded, "ann", 2, season_of(["ann", "bo"])) is none
  expect rule_against_starting(flooded, "bo", 2, season_of(["ann", "bo"])) == rule
  expect rule_against_starting(flooded, "ann", 2, season_of(["ann", "cy"])) == rule
  expect rule_against_starting(flooded, "ann", 2, season_of(["ann", "bo"], [0])) == rule
}

test "a village plays one season at a time" {
  (fresh, rule) = (season_of(["ann", "bo"]), "a village plays one season at a time")
  expect rule_against_starting(after_turns(7), "ann", each(0, 2, 3), fresh) == rule
}

test "rainfall never changes once a season has begun" {
  (started, rule) = (after_turns(each(0, 8)), "rainfall never changes once a season has begun")
  for id in ["ann", "bo"] {
    expect broken_rule(started, id, db => db.rainfall.put(("ford", 1, id), Private(id, 6))) == rule
  }

  expect broken_rule(started, "ann", db => db.rainfall.remove(("ford", 1, "ann"))) == rule
}

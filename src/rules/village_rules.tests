import ../game/village { Village }
import ../state { broken_rule }

// The first of them is the host.
pub fn village_of(neighbors: List<Text>) -> Village {
  var village = Village("Ford", neighbors[0], "come")
  for id in neighbors[1..] { village = village.with_person(id) }
  village
}

// Returns the rule that `user_id` breaks by changing who lives in Ann, Bo and Cy's village.
fn rule_against(user_id: Str, neighbors: List<Text>) -> Text? {
  var before = State {}
  before.villages.put("ford", village_of(["ann", "bo", "cy"]))
  broken_rule(before, user_id, db => {
    if neighbors.is_empty() {
      db.villages.remove("ford")
    } else {
      db.villages.put("ford", village_of(neighbors))
    }
  })
}

test "nobody is put in a village by someone else" {
  rule = "nobody is put in a village by someone else"
  expect rule_against("di", ["ann", "bo", "cy", "di"]) is none
  expect rule_against("ann", ["ann", "bo", "cy", "di"]) == rule
  expect broken_rule(State {}, "ann", db => db.villages.put("new", village_of(["ann"]))) is none
  expect broken_rule(State {}, "bo", db => db.villages.put("new", village_of(["ann"]))) == rule
  expect broken_rule(State {}, "ann", db => db.villages.put("new", village_of(["ann", "bo"])))
    == rule
}

test "only the host removes someone else" {
  expect rule_against(each("ann", "cy"), ["ann", "bo"]) is none
  expect rule_against("bo", ["ann", "bo"]) == "only the host removes someone else"
  expect rule_against("bo", []) == "only the host removes someone else"
}

test "only they decide whether someone sits out, and the host has no more say" {
  (user_id, was_sitting_out) = (each("ann", "bo", "cy", ""), each(false, true))
  home = village_of(["ann", "bo", "cy"]).with_sitting_out("bo", was_sitting_out)
  var before = State {}
  before.villages.put("ford", home)
  rule = broken_rule(before, user_id, db => {
    db.villages.put("ford", home.with_sitting_out("bo", not was_sitting_out))
  })

  expect if user_id == "bo" {
    rule is none
  } else {
    rule == "only they decide whether someone sits out"
  }
}

test "only the host hands the village over" {
  expect rule_against("ann", ["bo", "cy"]) is none
  expect rule_against("bo", ["bo", "ann", "cy"]) == "only the host hands the village over"
}

test "only the host replaces the invitation" {
  var before = State {}
  before.villages.put("ford", village_of(["ann", "bo"]))
  relinked = village_of(["ann", "bo"]).with_invitation("new")
  expect broken_rule(before, "ann", db => db.villages.put("ford", relinked)) is none
  expect broken_rule(before, each("bo", "di", ""), db => db.villages.put("ford", relinked))
    == "only the host replaces the invitation"
}

test "a village is never left to a computer" {
  rule = "a village is never left to a computer"
  expect rule_against("ann", ["bo", "computer:otter"]) is none
  expect rule_against("ann", ["computer:otter", "bo"]) == rule
  expect rule_against("ann", ["computer:otter"]) == rule
}

test "a village closes only when its last person leaves" {
  expect rule_against("ann", []) == "a village closes only when its last person leaves"

  var before = State {}
  before.villages.put("ford", village_of(["ann", "computer:otter"]))
  expect broken_rule(before, "ann", db => db.villages.remove("ford")) is none
}

test "only the host adds a computer" {
  expect rule_against("ann", ["ann", "bo", "cy", "computer:otter"]) is none
  expect rule_against("bo", ["ann", "bo", "cy", "computer:otter"]) is not none
}

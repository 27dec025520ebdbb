import ../state { broken_rule }

test "only staff can set someone else's name" {
  expect broken_rule(State {}, "ann", db => db.names.put("ann", "Ann")) is none
  expect broken_rule(State {}, "bo", db => db.names.put("ann", "Ann")) is not none
  expect broken_rule(State {}, "bo", role: :staff, db => db.names.put("ann", "Ann")) is none
}

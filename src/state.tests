// The tests in rules/ break each rule in `State.rules` on purpose. The mutations never do, so
// nothing else would notice if a rule were weakened or removed.

// Returns the name of the rule that `user_id` would break by making this edit, if any.
pub fn broken_rule(
  before: State,
  user_id: Str,
  role: Role = :member,
  make_edit: fn(edit State),
) -> Text? {
  var after = copy before, tx = saved_state.fake_tx(user_id, Moment.epoch(), role.rank())
  make_edit(edit after)
  saved_state.run_rules(before, after, edit tx)
  tx.broken_rule.map(rule => "{rule.text()}")
}

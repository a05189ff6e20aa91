// These tests break each of `State.rules` on purpose. The routes never do, so nothing else would
// notice if a rule were weakened.

// Returns whether the rules let `user_id` make this edit to a State with one manuscript, "m".
fn is_allowed(user_id: Str, make_edit: fn(edit State)) -> Bool {
  var before = State {}
  before.texts.put("m", Private<Prose>("m", "one two"))
  var after = copy before, tx = saved_state.fake_tx(user_id, Moment.epoch())
  make_edit(edit after)
  saved_state.run_rules(before, after, edit tx)
  tx.broken_rule is none
}

test "a text never changes" {
  expect is_allowed("ann", state => state.texts.put("n", Private<Prose>("n", "three")))
  expect not is_allowed("ann", state => state.texts.put("m", Private<Prose>("m", "three")))
}

// These tests break each rule on purpose. The mutations never do, so nothing else would notice if a
// rule were weakened or removed.

fn sample_state() -> State {
  var sample = State {}
  sample.areas.insert("minch", Listing { name: "Minch" })
  sample
}

// Returns the rule that stops this user from making this edit to the sample, if any does.
fn broken_rule(user_id: Str, make_edit: fn(edit State)) -> Text? {
  role: Role = if user_id == "lead" { :lead } else { :liaison }
  before = sample_state()
  var after = copy before, tx = saved_state.fake_tx(user_id, Moment.epoch(), role.rank())
  make_edit(edit after)
  saved_state.run_rules(before, after, edit tx)
  tx.broken_rule.map(rule => "{rule.text()}")
}

// Returns those who may make this edit, of two liaisons and the lead.
fn who_may(make_edit: fn(edit State)) -> List<Text> {
  users: List<Text> = ["ann", "bo", "lead"]
  users.filter(user_id => broken_rule(user_id, make_edit) is none)
}

test "only the lead sets someone else's name" {
  expect who_may(db => db.names.put("ann", "Ann")) == ["ann", "lead"]
}

test "anyone adds an area, but only the lead renames or removes one" {
  expect who_may(db => db.areas.put("clyde", Listing { name: "Clyde" })) == ["ann", "bo", "lead"]
  expect who_may(db => db.areas.put("minch", Listing { name: "Clyde" })) == ["lead"]
  expect who_may(db => db.areas.remove("minch")) == ["lead"]
}

test "only the lead sets the limits" {
  expect who_may(db => { db.limits.min_owners = 2 }) == ["lead"]
  expect who_may(db => { db.limits.max_share = 90 }) == ["lead"]
}

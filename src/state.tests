// These tests break each rule on purpose. The mutations never do, so nothing else would notice if a
// rule were weakened or removed.

// Ann looks after the Tern, which is Ivor's and fishes the Minch. Nobody fishes the Solway.
fn sample_state() -> State {
  var sample = State {}
  sample.areas.insert("minch", Listing { name: "Minch" })
  sample.areas.insert("solway", Listing { name: "Solway" })
  sample.owners.insert("ivor", Listing { name: "Ivor" })
  sample.boats.insert("tern", boat_of("ann"))
  sample
}

fn boat_of(
  liaison_id: Str,
  name: Str = "Tern",
  owner_id: Str = "ivor",
  area_id: Str = "minch",
) -> Private<Boat> {
  var catches = Map<Text, records.YearlyCatch>()
  catches[area_id] = 10.0
  Private(liaison_id, Boat { name, registration: "", port: "", contact: "", owner_id, catches })
}

// Returns the rule that stops this user from making this edit to the sample, if any does.
fn broken_rule(user_id: Str, make_edit: fn(edit State)) -> Text? {
  role: Role = if user_id == "lead" { :lead } else { :liaison }
  before = sample_state()
  var after = copy before, tx = saved_state.fake_tx(user_id, Moment.epoch(), role.rank())
  make_edit(edit after)
  saved_state.run_rules(before, after, edit tx)
  tx.broken_rule.map(rule => "{rule.text()}")
}

// Returns those who may make this edit, of two liaisons and the lead.
fn who_may(make_edit: fn(edit State)) -> List<Text> {
  users: List<Text> = ["ann", "bo", "lead"]
  users.filter(user_id => broken_rule(user_id, make_edit) is none)
}

test "only the lead sets someone else's name" {
  expect who_may(db => db.names.put("ann", "Ann")) == ["ann", "lead"]
}

test "anyone adds an area, but only the lead renames or removes one" {
  expect who_may(db => db.areas.put("clyde", Listing { name: "Clyde" })) == ["ann", "bo", "lead"]
  expect who_may(db => db.areas.put("minch", Listing { name: "Clyde" })) == ["lead"]
  expect who_may(db => db.areas.remove("solway")) == ["lead"]
}

test "only the lead sets the limits" {
  expect who_may(db => { db.limits.min_owners = 2 }) == ["lead"]
  expect who_may(db => { db.limits.max_share = 90 }) == ["lead"]
}

test "only the lead renames an owner" {
  expect who_may(db => db.owners.put("ivor", Listing { name: "Una" })) == ["lead"]
}

test "a liaison changes only their own boats, and can't give or take one" {
  expect who_may(db => db.boats.put("auk", boat_of("ann"))) == ["ann", "lead"]
  expect who_may(db => db.boats.put("tern", boat_of("ann", name: "Auk"))) == ["ann", "lead"]
  expect who_may(db => db.boats.remove("tern")) == ["ann", "lead"]
  expect who_may(db => db.boats.put("tern", boat_of("bo"))) == ["lead"]
}

test "a boat's owner and areas are always on the lists" {
  expect who_may(db => db.boats.put("tern", boat_of("ann", owner_id: "nobody"))).is_empty()
  expect who_may(db => db.boats.put("tern", boat_of("ann", area_id: "nowhere"))).is_empty()
  expect who_may(db => db.areas.remove("minch")).is_empty()
  expect who_may(db => db.owners.remove("ivor")).is_empty()
}

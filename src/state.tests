// These tests break each rule on purpose. The mutations never do, so nothing else would notice if a
// rule were weakened or removed.

// Ann looks after the Tern, which is Ivor's and fishes the Minch. Nobody fishes the Solway.
fn sample_state() -> State {
  var sample = State {}
  sample.areas.insert("minch", Listing { name: "Minch" })
  sample.areas.insert("solway", Listing { name: "Solway" })
  sample.owners.insert("ivor", Listing { name: "Ivor" })
  sample.boats.insert("tern", boat_of("ann"))
  sample.events.insert("first", event_by("ann"))
  sample
}

fn event_by(user_id: Str, summary: Str = "Something happened") -> Private<Event> {
  Private(user_id, Event {
    at: Moment.epoch(),
    summary,
    note: "",
    answer_of: none,
    gained: [],
    lost: [],
  })
}

fn set_agreed(edit db: State) {
  db.replies.put("ivor", Private("ivor", Reply { answer: :agreed, revision: 1 }))
}

fn boat_of(
  liaison_id: Str,
  name: Str = "Tern",
  owner_id: Str = "ivor",
  area_id: Str = "minch",
) -> Private<Boat> {
  var catches = Map<Text, records.YearlyCatch>()
  catches[area_id] = 10.0
  Private(liaison_id, Boat { name, registration: "", port: "", contact: "", owner_id, catches })
}

// Returns the rule that stops this user from making this edit to the sample, if any does.
fn broken_rule(user_id: Str, make_edit: fn(edit State)) -> Text? {
  role: Role = if user_id == "lead" { :lead } else { :liaison }
  before = sample_state()
  var after = copy before, tx = saved_state.fake_tx(user_id, Moment.epoch(), role.rank())
  make_edit(edit after)
  saved_state.run_rules(before, after, edit tx)
  tx.broken_rule.map(rule => "{rule.text()}")
}

// Returns those who may make this edit if they record it, of two liaisons and the lead.
fn who_may(make_edit: fn(edit State)) -> List<Text> {
  users: List<Text> = ["ann", "bo", "lead"]
  users.filter(user_id => {
    broken = broken_rule(user_id, db => {
      make_edit(edit db)
      db.events.put("latest", event_by(user_id))
    })

    broken is none
  })
}

test "only the lead sets someone else's name" {
  expect who_may(db => db.names.put("ann", "Ann")) == ["ann", "lead"]
}

test "anyone adds an area, but only the lead renames or removes one" {
  expect who_may(db => db.areas.put("clyde", Listing { name: "Clyde" })) == ["ann", "bo", "lead"]
  expect who_may(db => db.areas.put("minch", Listing { name: "Clyde" })) == ["lead"]
  expect who_may(db => db.areas.remove("solway")) == ["lead"]
}

test "only the lead sets the limits" {
  expect who_may(db => { db.limits.min_owners = 2 }) == ["lead"]
  expect who_may(db => { db.limits.max_share = 90 }) == ["lead"]
}

test "only the lead renames an owner" {
  expect who_may(db => db.owners.put("ivor", Listing { name: "Una" })) == ["lead"]
}

test "a liaison changes only their own boats, and can't give or take one" {
  expect who_may(db => db.boats.put("auk", boat_of("ann"))) == ["ann", "lead"]
  expect who_may(db => db.boats.put("tern", boat_of("ann", name: "Auk"))) == ["ann", "lead"]
  expect who_may(db => db.boats.remove("tern")) == ["ann", "lead"]
  expect who_may(db => db.boats.put("tern", boat_of("bo"))) == ["lead"]
}

test "a boat's owner and areas are always on the lists" {
  expect who_may(db => db.boats.put("tern", boat_of("ann", owner_id: "nobody"))).is_empty()
  expect who_may(db => db.boats.put("tern", boat_of("ann", area_id: "nowhere"))).is_empty()
  expect who_may(db => db.areas.remove("minch")).is_empty()
  expect who_may(db => db.owners.remove("ivor")).is_empty()
}

test "a liaison records only their own owners' answers" {
  expect who_may(set_agreed) == ["ann", "lead"]

  // A boat that's entered in the same change doesn't count.
  expect who_may(db => {
    db.boats.put("skua", boat_of("bo"))
    set_agreed(edit db)
  }) == ["lead"]
}

test "the history is only added to, and in one's own name" {
  expect who_may(db => db.events.remove("first")).is_empty()
  expect who_may(db => db.events.put("first", event_by("ann", "Nothing happened"))).is_empty()
  expect who_may(db => db.events.put("second", event_by("bo"))) == ["bo"]
}

test "a change to a boat, an answer or the limits has to be recorded" {
  rule = "a change to a boat, an answer or the limits is recorded"
  expect broken_rule("lead", set_agreed) == rule
  expect broken_rule("lead", db => db.boats.remove("tern")) == rule
  expect broken_rule("lead", db => { db.limits.max_share = 90 }) == rule
}

// These tests break each rule on purpose. The mutations never do, so nothing else would notice if a
// rule were weakened or removed.

// Ann looks after the Tern, which is Ivor's and fishes the Minch. Nobody fishes the Solway.
fn sample_state() -> State {
  var sample = State {}
  sample.areas.insert("minch", AreaListing { name: "Minch" })
  sample.areas.insert("solway", AreaListing { name: "Solway" })
  sample.owners.insert("ivor", OwnerListing { name: "Ivor" })
  sample.boats.insert("tern", boat_of("ann"))
  sample.events.insert("first", event_by("ann"))
  sample
}

// This is true of any edit that leaves the boats, the answers and the limits alone.
const same_limits = Subject.limits(Limits { min_owners: 3, max_share: 50 })

fn entry_about(subject: Subject) -> Event {
  Event {
    at: Moment.epoch(),
    summary: "Something happened",
    note: "",
    answer_of: if subject is :answer(owner_id, _) { owner_id } else { none },
    gained: [],
    lost: [],
    subject,
  }
}

fn event_by(user_id: Str, summary: Str = "Something happened") -> Private<Event> {
  Private(user_id, Event { ..entry_about(same_limits), summary })
}

fn set_agreed(edit db: State) {
  db.replies.put("ivor", Private("ivor", Reply { answer: :agreed, revision: 1 }))
}

fn boat_of(
  liaison_id: Str,
  name: Str = "Tern",
  owner_id: Str = "ivor",
  area_id: Str = "minch",
) -> Private<Boat> {
  var catches = Map<Text, records.YearlyCatch>()
  catches[area_id] = 10.0
  Private(liaison_id, Boat { name, registration: "", port: "", contact: "", owner_id, catches })
}

fn waiting_boat_of(liaison_id: Str) -> Private<Boat> {
  Private(liaison_id, Boat { ..opened(boat_of(liaison_id)), is_waiting: true })
}

// Returns the rule that stops this user from making this edit to the sample, if any does.
fn broken_rule(user_id: Str, before: State = sample_state(), make_edit: fn(edit State)) -> Text? {
  role: Role = if user_id == "lead" { :lead } else { :liaison }
  var after = copy before, tx = saved_state.fake_tx(user_id, Moment.epoch(), role.rank())
  make_edit(edit after)
  saved_state.run_rules(before, after, edit tx)
  tx.broken_rule.map(rule => "{rule.text()}")
}

// The same, if they record the edit as being about `subject`.
fn rule_against(
  user_id: Str,
  subject: Subject,
  before: State = sample_state(),
  make_edit: fn(edit State),
) -> Text? {
  broken_rule(user_id, before: before, db => {
    make_edit(edit db)
    db.events.put("latest", Private(user_id, entry_about(subject)))
  })
}

// Returns those who may make this edit if they record it, of two liaisons and the lead.
fn who_may(make_edit: fn(edit State), subject: Subject = same_limits) -> List<Text> {
  users: List<Text> = ["ann", "bo", "lead"]
  users.filter(user_id => rule_against(user_id, subject, make_edit) is none)
}

test "only the lead sets someone else's name" {
  expect who_may(db => db.names.put("ann", "Ann")) == ["ann", "lead"]
}

test "anyone adds an area, but only the lead renames or removes one" {
  expect who_may(db => db.areas.put("clyde", AreaListing { name: "Clyde" }))
    == ["ann", "bo", "lead"]
  expect who_may(db => db.areas.put("minch", AreaListing { name: "Clyde" })) == ["lead"]
  expect who_may(db => db.areas.remove("solway")) == ["lead"]
}

test "only the lead sets the limits" {
  limits = each(Limits { min_owners: 2, max_share: 50 }, Limits { min_owners: 3, max_share: 90 })
  expect who_may(db => { db.limits = limits }, subject: :limits(limits)) == ["lead"]
}

test "only the lead renames an owner" {
  expect who_may(db => db.owners.put("ivor", OwnerListing { name: "Una" })) == ["lead"]
}

const about_tern = Subject.boat("tern")

test "a liaison changes only their own boats, and can't give or take one" {
  expect who_may(db => db.boats.put("auk", boat_of("ann")), subject: :boat("auk"))
    == ["ann", "lead"]
  expect who_may(db => db.boats.put("tern", boat_of("ann", name: "Auk")), subject: about_tern)
    == ["ann", "lead"]
  expect who_may(db => db.boats.remove("tern"), subject: about_tern) == ["ann", "lead"]
  expect who_may(db => db.boats.put("tern", boat_of("bo")), subject: about_tern) == ["lead"]
}

test "a boat's owner and areas are always on the lists" {
  unlisted = each(boat_of("ann", owner_id: "nobody"), boat_of("ann", area_id: "nowhere"))
  expect who_may(db => db.boats.put("tern", unlisted), subject: about_tern).is_empty()
  expect who_may(db => db.areas.remove("minch")).is_empty()
  expect who_may(db => db.owners.remove("ivor")).is_empty()
}

test "a liaison records only their own owners' answers" {
  expect who_may(set_agreed, subject: :answer("ivor", :agreed)) == ["ann", "lead"]

  var before = sample_state()
  before.boats.put("tern", waiting_boat_of("ann"))
  expect rule_against("ann", :answer("ivor", :agreed), set_agreed, before: before)
    == "a liaison records only their own owners' answers"

  // A boat that's entered in the same change doesn't count.
  broken = rule_against("bo", :answer("ivor", :agreed), db => {
    db.boats.put("skua", boat_of("bo"))
    set_agreed(edit db)
  })

  expect broken == "a liaison records only their own owners' answers"
}

test "only the lead gives a liaison an owner who is already listed" {
  rule = "only the lead gives a liaison an owner who is already listed"
  expect rule_against("bo", :boat("skua"), db => db.boats.put("skua", boat_of("bo"))) == rule
  expect rule_against("ann", about_tern, before: answered(none), db => {
    db.boats.put("tern", boat_of("ann", owner_id: "una"))
  }) == rule

  expect rule_against("bo", :boat("skua"), db => db.boats.put("skua", waiting_boat_of("bo")))
    is none
  expect rule_against("bo", :boat("skua"), db => {
    db.owners.put("zoe", OwnerListing { name: "Zoe" })
    db.boats.put("skua", boat_of("bo", owner_id: "zoe"))
  }) is none
}

test "a liaison takes only their own owners off the list" {
  is_waiting = each(false, true)
  var before = sample_state()
  if is_waiting { before.boats.put("tern", waiting_boat_of("ann")) }
  broken = rule_against("ann", about_tern, before: before, db => {
    db.boats.remove("tern")
    db.owners.remove("ivor")
  })

  if is_waiting {
    expect broken == "a liaison takes only their own owners off the list"
  } else {
    expect broken is none
  }
}

test "only the lead confirms a boat, even of an owner whom its liaison looks after" {
  var before = sample_state()
  before.boats.insert("auk", waiting_boat_of("ann"))
  broken = ["ann", "lead"].map(
    user_id => rule_against(
      user_id,
      :boat("auk"),
      before: before,
      db => db.boats.put("auk", boat_of("ann")),
    )
  )
  expect broken[0] == "only the lead confirms a boat that waits" and broken[1] is none
}

test "the history is only added to, and in one's own name" {
  expect who_may(db => db.events.remove("first")).is_empty()
  expect who_may(db => db.events.put("first", event_by("ann", "Nothing happened"))).is_empty()
  expect who_may(db => db.events.put("second", event_by("bo"))) == ["bo"]
}

test "a change to a boat, an answer or the limits has to be recorded" {
  rule = "a change to a boat, an answer or the limits is recorded"
  expect broken_rule("lead", set_agreed) == rule
  expect broken_rule("lead", db => db.boats.remove("tern")) == rule
  expect broken_rule("lead", db => { db.limits.max_share = 90 }) == rule
}

test "an invitation has an active lead behind it, or else its guest is shut out" {
  status = each(InvitationStatus.open("nobody"), :ended)
  expect broken_rule("lead", db => db.invitations.put("di", status))
    == "an invitation works only while its sender is an active lead"
}

// ## What an entry is about

const wrong_entry = "an entry in the history is about the change that made it"

test "an entry can't stand for another kind of change, or another boat or answer" {
  subject = each(
    same_limits,
    :boat("auk"),
    :answer("ivor", :declined),
    :answer("una", :agreed),
    :renaming("ivor"),
    :hand_over(Set.of([Text("auk")]), "bo"),
    :merge("una", "ivor"),
  )
  expect rule_against("lead", subject, set_agreed) == wrong_entry
  expect rule_against("lead", subject, db => db.boats.remove("tern")) == wrong_entry
  expect rule_against("lead", subject, db => db.boats.put("tern", boat_of("bo"))) == wrong_entry
  expect rule_against("lead", subject, db => { db.limits.max_share = 90 }) == wrong_entry
}

test "a second change can't hide behind the entry for the first" {
  hidden = each("a boat", "an answer", "the limits")
  broken = rule_against("lead", about_tern, db => {
    db.boats.remove("tern")
    if hidden == "a boat" { db.boats.put("auk", boat_of("ann")) }
    if hidden == "an answer" { set_agreed(edit db) }
    if hidden == "the limits" { db.limits.max_share = 90 }
  })

  expect broken == wrong_entry
}

test "a hand-over changes only who has the boat, and to whom it says" {
  to_bo = Subject.hand_over(Set.of([Text("tern")]), "bo")
  expect rule_against("lead", to_bo, db => db.boats.put("tern", boat_of("bo"))) is none
  other = each(boat_of("cy"), boat_of("bo", name: "Auk"), boat_of("bo", area_id: "solway"))
  expect rule_against("lead", to_bo, db => db.boats.put("tern", other)) == wrong_entry
}

test "an entry has a subject and the right time, and is on its own owner's page alone" {
  (yes, limits) = (entry_about(:answer("ivor", :agreed)), entry_about(same_limits))
  entry = each(
    Event { ..yes, subject: none },
    Event { ..yes, at: yes.at + 1s },
    Event { ..yes, answer_of: none },
    Event { ..yes, answer_of: "una" },
    Event { ..limits, answer_of: "ivor" },
  )
  broken = broken_rule("lead", db => {
    if entry.subject != same_limits { set_agreed(edit db) }
    db.events.put("latest", Private("lead", entry))
  })

  expect broken == wrong_entry
}

// ## Consent

// Ivor and Una have given these answers, and Una has no boats.
fn answered(ivors: Answer?, unas: Answer? = none) -> State {
  var sample = sample_state()
  sample.owners.insert("una", OwnerListing { name: "Una" })
  if ivors is some(answer) {
    sample.replies.put("ivor", Private("ivor", Reply { answer, revision: 1 }))
  }

  if unas is some(answer) {
    sample.replies.put("una", Private("una", Reply { answer, revision: 1 }))
  }

  sample
}

fn any_answer() -> Answer? {
  each(none, some(:undecided), some(:agreed), some(:declined), some(:withdrawn))
}

fn owner_called(name: Name, merged_names: List<Name>) -> OwnerListing {
  OwnerListing { name, merged_names: Set.of(merged_names) }
}

fn merge_ivor_into_una(edit db: State) {
  replace_ivor_with_una(edit db)
  db.owners.put("una", owner_called("Una", ["Ivor"]))
}

fn replace_ivor_with_una(edit db: State) {
  db.boats.put("tern", boat_of("ann", owner_id: "una"))
  db.replies.remove("ivor")
  db.owners.remove("ivor")
}

fn rule_against_answer(before: State, answer: Answer, revision: Int) -> Text? {
  rule_against("ann", :answer("ivor", answer), before: before, db => {
    db.replies.put("ivor", Private("ivor", Reply { answer, revision }))
  })
}

test "only an owner who has agreed can withdraw" {
  earlier = any_answer()
  broken = rule_against_answer(answered(earlier), :withdrawn, 2)
  if earlier is some(:agreed | :withdrawn) {
    expect broken is none
  } else {
    expect broken == "only an owner who has agreed can withdraw"
  }
}

test "an answer's revision only goes up" {
  expect rule_against_answer(answered(:declined), :agreed, 2) is none
  expect rule_against_answer(answered(:declined), :agreed, each(0, 1))
    == "an answer's revision only goes up"
}

test "a merge never gives or takes away consent" {
  (ivors, unas) = (any_answer(), any_answer())
  broken =
    rule_against("lead", :merge("ivor", "una"), merge_ivor_into_una, before: answered(ivors, unas))
  if (ivors else :undecided) == (unas else :undecided) {
    expect broken is none
  } else {
    expect broken == "only the lead merges owners, and only if they have the same answer"
  }
}

test "a liaison can't merge even their own owners" {
  var before = answered(:declined, :declined)
  before.boats.insert("auk", boat_of("ann", owner_id: "una"))
  expect rule_against("ann", :merge("ivor", "una"), merge_ivor_into_una, before: before)
    == "only the lead renames an owner"
  expect rule_against("ann", :merge("ivor", "una"), replace_ivor_with_una, before: before)
    == "only the lead merges owners, and only if they have the same answer"
}

test "a merge changes nothing of a boat but its owner, and leaves the kept answer alone" {
  other = each(boat_of("bo", owner_id: "una"), boat_of("ann", owner_id: "una", area_id: "solway"))
  (merge, before) = (Subject.merge("ivor", "una"), answered(:agreed, :declined))
  expect rule_against("lead", merge, before: answered(none), db => {
    merge_ivor_into_una(edit db)
    db.boats.put("tern", other)
  }) == wrong_entry

  expect rule_against("lead", merge, before: before, db => {
    merge_ivor_into_una(edit db)
    db.replies.put("una", Private("una", Reply { answer: :agreed, revision: 2 }))
  }) == wrong_entry
}

test "a refusal or a withdrawal can't be dropped, whatever the entry says" {
  answer = each(Answer.declined, :withdrawn)
  subject = each(
    same_limits,
    about_tern,
    :answer("una", :undecided),
    :renaming("una"),
    :merge("una", "ivor"),
    :merge("una", "una"),
  )
  with_name = each(false, true)
  broken = rule_against("lead", subject, before: answered(none, answer), db => {
    db.replies.remove("una")
    if with_name { db.owners.remove("una") }
  })

  expect broken is not none
}

test "an owner who has answered stays on the list" {
  rule = "an owner who has answered stays on the list"
  expect broken_rule("lead", db => db.owners.remove("una"), before: answered(none)) is none
  expect broken_rule("lead", db => db.owners.remove("una"), before: answered(none, :declined))
    == rule
  expect rule_against("lead", :answer("nobody", :agreed), db => {
    db.replies.put("nobody", Private("nobody", Reply { answer: :agreed, revision: 1 }))
  }) == rule
}

test "an owner whom anyone was merged into stays on the list, unless they're merged in turn" {
  var before = answered(none)
  before.events.insert("merge", Private("lead", entry_about(:merge("wyn", "una"))))
  expect rule_against("lead", same_limits, before: before, db => db.owners.remove("una"))
    == "an owner whom anyone was merged into stays, unless they're merged in turn"
  expect rule_against("lead", :merge("una", "ivor"), before: before, db => {
    db.owners.remove("una")
    db.owners.put("ivor", owner_called("Ivor", ["Una"]))
  }) is none
}

test "a merged name goes on meaning the kept owner, through a rename or another merge" {
  rule = "a merged name goes on meaning the kept owner"
  var before = answered(none)
  before.owners.put("una", owner_called("Una", ["Wyn"]))
  expect rule_against("lead", :renaming("una"), before: before, db => {
    db.owners.put("una", owner_called("Oona", []))
  }) == rule

  for passed_on in [List<Name>(), ["Una"], ["Wyn"], ["Una", "Wyn"]] {
    broken = rule_against("lead", :merge("una", "ivor"), before: before, db => {
      db.owners.remove("una")
      db.owners.put("ivor", owner_called("Ivor", passed_on))
    })

    expect if passed_on.size == 2 { broken is none } else { broken == rule }
  }
}

// ## Releases

fn release_of(area_id: Str, title: records.Title = "Spring") -> Private<Release> {
  line = records.PublishedLine { name: "A line", area_ids: Set.of([Text(area_id)]), catches: Map() }
  Private("lead", Release {
    title,
    at: Moment.epoch(),
    lead_name: "Lead",
    limits: sample_state().limits,
    lines: [line],
    withheld: [],
    owner_names: Map(),
  })
}

fn add_spring(edit db: State) { db.releases.put("spring", release_of("solway")) }

test "only the lead publishes, and with an entry about that release" {
  expect who_may(add_spring, subject: :release("spring")) == ["lead"]
  expect broken_rule("lead", add_spring) == "a release is recorded"
  expect rule_against("lead", each(same_limits, :release("summer")), add_spring) == wrong_entry
  expect rule_against("lead", :release("spring"), _ => {}) == wrong_entry
}

test "a release never changes, and its areas stay on the list" {
  var before = sample_state()
  add_spring(edit before)
  expect broken_rule("lead", before: before, db => db.releases.remove("spring"))
    == "a release never changes"
  expect broken_rule("lead", before: before, db => {
    db.releases.put("spring", release_of("solway", title: "Summer"))
  }) == "a release never changes"

  expect broken_rule("lead", before: before, db => db.areas.remove("solway"))
    == "a published area stays"
}

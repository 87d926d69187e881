// Runs generated work on the real server and on a plain model, and compares what each person is
// shown. This reaches what the proofs leave out: that a valid request is accepted and saved as it
// was sent, what the history says, and whose figures and colleagues a report names.
import calls { Edit, Seen }
import server/scenarios { TestClient, kill, start }
import ../share/consent { Answer }
import ../share/disclosure { Limits, Tonnes }
import ./answers
import ./asks
import ./boats { Details }
import ./drafts
import ./harbor { Harbor, boat_details, confirm_boat, standing }
import ./history
import ./limits
import ./main { play }
import ./owners
import ./people { id_of }
import ./releases { Choice }
import ./reports
import ./waiting

table Person | label: Str {
  lead       | "Lead"
  ann        | "Ann"
  bo         | "Bo"
}

type Owner = ivor | una | wyn | zoe
type Grounds = clyde | minch | both
type Catch = Int where 1 <= it <= 4
type Position = Int where 0 <= it < 8

data ModelBoat { liaison: Person, owner: Owner, grounds: Grounds, tonnes: Catch }

type Action =
  | add(ModelBoat)
  | edit_boat(Person, Position, Owner, Grounds, Catch)
  | remove(Person, Position)
  | hand_over(Position, Person)
  | confirm(is_newest: Bool)
  | answer(Person, Owner, Answer)
  | merge(Owner, Owner)
  | set_limits(is_strict: Bool)
  | publish(Grounds)
  | repeat(Grounds)
  | crash

type Actions = List<Action> where it.size <= 14

// ## The model, which is written from the rules' words and calls none of the server's code

const area_names: [Str] = ["Clyde", "Minch"]

// The boats are by id, and in the order that they were added.
data Model {
  boats: List<(Text, ModelBoat)> = [],
  waiting: Set<Text> = Set(),
  listed: Set<Owner> = Set(),
  merged: Map<Owner, Owner> = Map(),  // Whom each merged name now means.
  answers: Map<Owner, Answer> = Map(),
  limits: Limits = Limits { min_owners: 3, max_share: 50 },
  releases: List<ModelRelease> = [],
}

// It has one line. A merge rewrites whose each catch was.
data ModelRelease {
  title: Text,
  grounds: Grounds,
  catches: List<(Owner, Int)>,
  source: Text? = none,
}

fn ModelBoat.fishes(self, area: Str) -> Bool {
  @grounds is :both or @grounds.name == area.lower_ascii()
}

fn Model.answer(self, owner: Owner) -> Answer { @answers.get(owner) else :undecided }

fn Model.meant_by(self, name: Owner) -> Owner { @merged.get(name) else name }

fn Model.boats_of(self, person: Person) -> List<ModelBoat> {
  @boats.map(row => row.1).filter(boat => person is :lead or boat.liaison == person)
}

fn Model.confirmed_boats(self) -> List<ModelBoat> {
  @boats.filter(row => not @waiting.has(row.0)).map(row => row.1)
}

// The boats through which this person looks after an owner.
fn Model.boats_for(self, person: Person, owner: Owner) -> List<ModelBoat> {
  if person is :lead { return @boats_of(:lead).filter(boat => boat.owner == owner) }
  @confirmed_boats().filter(boat => boat.liaison == person and boat.owner == owner)
}

fn Model.looks_after(self, person: Person, owner: Owner) -> Bool {
  if person is :lead { @listed.has(owner) } else { not @boats_for(person, owner).is_empty() }
}

fn Model.owners_in(self, person: Person, area: Str) -> List<Owner> {
  Owner.all.filter(owner => @boats_for(person, owner).any(boat => boat.fishes(area)))
}

// Call this just before the boat is given to that owner.
fn Model.decide_on(edit self, boat_id: Text, person: Person, owner: Owner) {
  is_new = @listed.add(owner)
  if person is :lead or is_new or @looks_after(person, owner) {
    _ = @waiting.swap_remove(boat_id)
  } else {
    _ = @waiting.add(boat_id)
  }
}

// Call this just before a boat is taken from that owner.
fn Model.take_from(edit self, owner: Owner, person: Person) {
  is_last = @boats_for(:lead, owner).size == 1
  if is_last
      and not @answers.has(owner)
      and not @merged.values().has(owner)
      and @looks_after(person, owner) {
    _ = @listed.swap_remove(owner)
  }
}

fn Model.merge(edit self, extra: Owner, kept: Owner) {
  for edit row in @boats {
    if row.1.owner == extra { row.1.owner = kept }
  }

  for edit release in @releases {
    for edit row in release.catches {
      if row.0 == extra { row.0 = kept }
    }
  }

  _ = @answers.swap_remove(extra)
  _ = @listed.swap_remove(extra)
  for name in Owner.all {
    if @meant_by(name) == extra { @merged[name] = kept }
  }
}

fn Model.tonnes(self, person: Person, area: Str, owner: Owner) -> Int {
  @boats_of(person)
    .filter(boat => boat.owner == owner and boat.fishes(area))
    .sum(boat => boat.tonnes)
}

fn Model.catches(self, area: Str, joining: Owner? = none) -> List<Int> {
  agreed = Owner.all.filter(owner => @answer(owner) is :agreed or owner == joining)
  agreed.map(owner => @tonnes(:lead, area, owner)).filter(tonnes => tonnes > 0)
}

fn Model.passes(self, area: Str, joining: Owner? = none) -> Bool {
  @meets_limits(@catches(area, joining: joining))
}

fn Model.meets_limits(self, catches: [Int]) -> Bool {
  catches.size >= @limits.min_owners
    and catches.all(it => (it * 100).ceil_div(catches.sum()) <= @limits.max_share)
}

fn Model.fixes(self, area: Str, owner: Owner) -> Bool {
  @answer(owner) is :undecided and not @passes(area) and @passes(area, joining: owner)
}

fn areas_in(grounds: Grounds) -> List<Str> {
  area_names.filter(area => grounds is :both or grounds.name == area.lower_ascii())
}

fn Model.line(self, grounds: Grounds, joining: Owner? = none) -> List<(Owner, Int)> {
  Owner.all
    .filter(owner => @answer(owner) is :agreed or owner == joining)
    .map(owner => (owner, areas_in(grounds).sum(area => @tonnes(:lead, area, owner))))
    .filter(row => row.1 > 0)
}

fn Model.line_passes(self, grounds: Grounds, joining: Owner? = none) -> Bool {
  @meets_limits(@line(grounds, joining: joining).map(row => row.1))
}

fn describe(among: [Owner]) -> Text {
  Owner.all.filter(owner => among.has(owner)).map(owner => owner.name).join(" ")
}

fn Model.blocks(self, grounds: Grounds) -> List<Text> {
  var blocks = List<Text>()
  if not @line_passes(grounds) {
    enough =
      Owner.all.filter(it => @answer(it) is :undecided and @line_passes(grounds, joining: it))
    blocks.push("limits {enough.map(owner => owner.name).join(" ")}")
  }

  blocks + @obstacles(grounds, @line(grounds))
}

// Whatever stops these catches from being published, apart from consent and the limits.
fn Model.obstacles(self, grounds: Grounds, catches: List<(Owner, Int)>) -> List<Text> {
  var blocks = List<Text>()
  waiting_ids = @boats
    .filter(((id, boat)) => {
      @waiting.has(id)
        and @answer(boat.owner) is :agreed
        and areas_in(grounds).any(area => boat.fishes(area))
    })
    .map(row => row.0)
  if not waiting_ids.is_empty() { blocks.push("waiting {waiting_ids.join(" ")}") }
  for release in @releases.filter(it => it.grounds == grounds and it.source is none) {
    sizes = by_owner(catches + release.catches.map(((who, tonnes)) => (who, -tonnes)))
    if not sizes.is_empty() and not @meets_limits(sizes.map(row => row.1)) {
      blocks.push("{release.title} {describe(sizes.map(row => row.0))}")
    }
  }

  if @releases.any(it => (it.grounds is :both) != (grounds is :both)) { blocks.push("regrouped") }
  blocks
}

// Returns the size of each owner's sum, if it isn't 0.
fn by_owner(rows: [(Owner, Int)]) -> List<(Owner, Int)> {
  Set.of(rows.map(row => row.0))
    .map(who => (who, rows.filter(row => row.0 == who).sum(row => row.1).abs()))
    .filter(row => row.1 > 0)
}

fn Model.no_longer_agree(self, release: ModelRelease) -> List<Owner> {
  Set.of(release.catches.map(row => row.0)).keys().filter(who => @answer(who) is not :agreed)
}

// The release that last had this line, if the line is blocked. That may be a repeat itself.
fn Model.last(self, grounds: Grounds) -> ModelRelease? {
  if @blocks(grounds).is_empty() { return none }
  copy try @releases.last_where(it => it.grounds == grounds)
}

fn Model.repeat_blocks(self, last: ModelRelease) -> List<Text> {
  var blocks = List<Text>()
  lost = @no_longer_agree(last)
  if not lost.is_empty() { blocks.push("lost {describe(lost)}") }
  if not @meets_limits(by_owner(last.catches).map(row => row.1)) { blocks.push("outdated") }
  blocks + @obstacles(last.grounds, last.catches)
}

table may_follow(earlier: Answer, next: Answer) -> Bool {
  :agreed or :withdrawn   | :declined  => false
  :undecided or :declined | :withdrawn => false
  _                       | _          => true
}

table verb(answer: Answer) -> Str {
  :undecided => "is undecided again"
  :agreed    => "agreed"
  :declined  => "declined"
  :withdrawn => "withdrew"
}

// ## Taking a step in both

fn client(team: Harbor, person: Person) -> TestClient {
  match person {
    :lead => team.lead
    :ann => team.ann
    :bo => team.bo
  }
}

fn details_of(team: Harbor, boat: ModelBoat) -> Details {
  areas = [("Clyde", team.clyde), ("Minch", team.minch)].filter(area => boat.fishes(area.0))
  boat_details("Tern", boat.owner.name, areas.map(area => (area.1, Tonnes.units(boat.tonnes * 10))))
}

fn draft_line(team: Harbor, grounds: Grounds) -> drafts.DraftLine {
  area_ids = areas_in(grounds).map(area => if area == "Clyde" { team.clyde } else { team.minch })
  lines = team.lead.send(Server.drafts.current([area_ids])).lines
  lines.first_where(line => line.area_ids == area_ids) else panic("the draft has that line")
}

// The entry that a step should add to the history.
data ModelEntry { maker: Person = :lead, summary: Text }

// Returns none if the step should change nothing.
fn take_step(edit model: Model, team: Harbor, action: Action) -> ModelEntry? {
  match action {
    :add(typed) => try_adding(edit model, team, typed)
    :edit_boat(person, at, name, grounds, tonnes) =>
      try_editing(edit model, team, person, at, name, grounds, tonnes)
    :remove(person, at) => try_removing(edit model, team, person, at)
    :hand_over(at, person) => try_handing_over(edit model, team, at, person)
    :confirm(is_newest) => try_confirming(edit model, team, is_newest)
    :answer(person, owner, answer) => try_answering(edit model, team, person, owner, answer)
    :merge(extra, kept) => try_merging(edit model, team, extra, kept)
    :set_limits(is_strict) => try_setting_limits(edit model, team, is_strict)
    :publish(grounds) => try_publishing(edit model, team, grounds)
    :repeat(grounds) => try_repeating(edit model, team, grounds)
    :crash => {
      kill()
      start([])
      none
    }
  }
}

fn try_adding(edit model: Model, team: Harbor, typed: ModelBoat) -> ModelEntry? {
  id = client(team, typed.liaison).send(Server.boats.add(details_of(team, typed), true))
  boat = ModelBoat { ..typed, owner: model.meant_by(typed.owner) }
  model.decide_on(id, boat.liaison, boat.owner)
  model.boats.push((id, boat))
  ModelEntry { maker: boat.liaison, summary: "Tern was added" }
}

// `name` is the one that's typed, which may have been merged.
fn try_editing(
  edit model: Model,
  team: Harbor,
  person: Person,
  at: Position,
  name: Owner,
  grounds: Grounds,
  tonnes: Catch,
) -> ModelEntry? {
  (id, was) = copy try model.boats.get(at)
  owner = model.meant_by(name)
  now = ModelBoat { ..was, owner, grounds, tonnes }
  saved_owner_id = standing(team.lead, was.owner.name).owner_id
  seen = Details { ..details_of(team, was), saved_owner_id }
  change = Edit.of(seen, details_of(team, ModelBoat { ..now, owner: name }))
  reply = client(team, person).post_call(Server.boats.update(id, change, true))
  if not is_accepted(reply, person is :lead or person == was.liaison) { return none }
  if owner != was.owner {
    model.take_from(was.owner, person)
    model.decide_on(id, person, owner)
  }

  model.boats[at] = (id, now)
  ModelEntry { maker: person, summary: "Tern was changed" }
}

fn try_removing(edit model: Model, team: Harbor, person: Person, at: Position) -> ModelEntry? {
  (id, was) = copy try model.boats.get(at)
  seen = Seen.of(team.lead.send(Server.boats.one(id)))
  reply = client(team, person).post_call(Server.boats.remove(seen))
  if not is_accepted(reply, person is :lead or person == was.liaison) { return none }
  model.take_from(was.owner, person)
  _ = model.boats.remove(at)
  ModelEntry { maker: person, summary: "Tern was removed" }
}

fn try_handing_over(edit model: Model, team: Harbor, at: Position, person: Person) -> ModelEntry? {
  lead = team.lead
  row = copy try lead.send(Server.boats.list()).get(at)
  lead.send(Server.boats.hand_over(Seen.of(List.filled(1, row)), id_of(lead, person.label)))
  model.boats[at].1.liaison = person
  _ = model.waiting.swap_remove(row.id)
  ModelEntry { summary: "{person.label} was handed 1 boat" }
}

fn try_confirming(edit model: Model, team: Harbor, is_newest: Bool) -> ModelEntry? {
  ids = model.boats.map(row => row.0).filter(id => model.waiting.has(id))
  id = copy try (if is_newest { ids.last() } else { ids.first() })
  confirm_boat(team.lead, id)
  _ = model.waiting.swap_remove(id)
  ModelEntry { summary: "Tern was confirmed" }
}

fn try_answering(
  edit model: Model,
  team: Harbor,
  person: Person,
  owner: Owner,
  answer: Answer,
) -> ModelEntry? {
  if not model.looks_after(:lead, owner) { return none }
  earlier = model.answer(owner)
  seen = Seen.of(standing(team.lead, owner.name))
  reply = client(team, person).post_call(Server.answers.record(seen, answer))
  if not is_accepted(reply, model.looks_after(person, owner) and may_follow(earlier, answer)) {
    return none
  }

  model.answers[owner] = answer
  words: Text = if answer == earlier { "is still down as {answer.name}" } else { verb(answer) }
  ModelEntry { maker: person, summary: "{owner.name} {words}" }
}

fn try_merging(edit model: Model, team: Harbor, extra: Owner, kept: Owner) -> ModelEntry? {
  if not model.looks_after(:lead, extra) or not model.looks_after(:lead, kept) { return none }
  lead = team.lead
  (seen, kept_id) = (Seen.of(standing(lead, extra.name)), standing(lead, kept.name).owner_id)
  reply = lead.post_call(Server.owners.merge(seen, kept_id))
  if not is_accepted(reply, extra != kept and model.answer(extra) == model.answer(kept)) {
    return none
  }

  model.merge(extra, kept)
  ModelEntry { summary: "{extra.name} was merged into {kept.name}" }
}

fn try_setting_limits(edit model: Model, team: Harbor, is_strict: Bool) -> ModelEntry? {
  (min_owners, max_share) = if is_strict { (3, 50) } else { (2, 60) }
  next = Limits { min_owners, max_share }
  model.limits = team.lead.send(Server.limits.set(Edit.of(model.limits, next)))
  expect model.limits == next
  ModelEntry { summary: "The limits were set to {min_owners} owners and {max_share}%" }
}

fn try_publishing(edit model: Model, team: Harbor, grounds: Grounds) -> ModelEntry? {
  line = draft_line(team, grounds)
  choices: List<Choice> = [
    Choice { area_ids: line.area_ids, tally: line.tally, limits: model.limits },
  ]
  title: Text = "Release {model.releases.size}"
  reply = team.lead.post_call(Server.releases.publish(Seen.of(choices), title))
  if not is_accepted(reply, model.blocks(grounds).is_empty()) { return none }
  model.releases.push(ModelRelease { title, grounds, catches: model.line(grounds) })
  ModelEntry { summary: "{title} was published" }
}

fn try_repeating(edit model: Model, team: Harbor, grounds: Grounds) -> ModelEntry? {
  lead = team.lead
  (line, draft) = (draft_line(team, grounds), lead.send(Server.drafts.current([])))
  choices: List<Choice> = [
    Choice {
      area_ids: line.area_ids,
      tally: line.last?.tally else line.tally,
      limits: model.limits,
      repeated_from: line.last?.title else "Release 0",
    },
  ]
  title: Text = "Release {model.releases.size}"
  reply = lead.post_call(Server.releases.publish(Seen.of(choices), title))
  offer = model.last(grounds)
  if not is_accepted(reply, offer is some(it) and model.repeat_blocks(it).is_empty()) {
    return none
  }

  expect lead.send(Server.drafts.current([])) == draft
  last = offer else panic("it was repeated")
  model.releases.push(ModelRelease { ..last, title, source: last.source else last.title })
  ModelEntry { summary: "{title} was published" }
}

// A refusal has to be the route's own, and not a 500 from a rule of the store.
fn is_accepted(reply: scenarios.Reply, should_be: Bool) -> Bool {
  expect reply.status() / 100 == if should_be { 2 } else { 4 }
  should_be
}

// ## Comparing

fn check_area(model: Model, user: TestClient, person: Person, area: Str, area_id: Text) {
  report = user.send(Server.reports.one(area_id))
  expect report.passes == model.passes(area) and report.owner_count == model.catches(area).size
  expect report.catches.map(all => all.map(tonnes => tonnes.units / 10))
    == if person is :lead { some(model.catches(area).sorted().reversed()) } else { none }

  known = model.owners_in(person, area)
  expect report.owners.map(it => "{it.standing.name} {it.tonnes.units / 10} {it.effect is :fixes}")
    == known.map(it => "{it.name} {model.tonnes(person, area, it)} {model.fixes(area, it)}")

  // Where it takes several yeses, any of the smallest groups may be the one that's shown.
  if report.outlook is :needs(yeses) and yeses > 1 { return }
  wanted = model.confirmed_boats().filter(
    boat => boat.fishes(area) and model.fixes(area, boat.owner) and not known.has(boat.owner)
  )
  colleagues = Person.all.filter(other => wanted.any(boat => boat.liaison == other))
  expect report.colleagues == colleagues.map(other => Text(other.label)).sorted()
}

fn check_screens(model: Model, team: Harbor, person: Person) {
  user = client(team, person)
  expect user.send(Server.boats.list()).map(row => "{row.liaison} {row.owner}")
    == model.boats_of(person).map(boat => "{boat.liaison.label} {boat.owner.name}")

  own = Owner.all.filter(owner => model.looks_after(person, owner))
  expect user.send(Server.owners.list()).map(row => "{row.name} {row.answer.name}").sorted()
    == own.map(owner => "{owner.name} {model.answer(owner).name}")

  asks = user.send(Server.asks.list())
  for (area, area_id) in [("Clyde", team.clyde), ("Minch", team.minch)] {
    check_area(model, user, person, area, area_id)
    listed = asks.filter(ask => ask.fixes.any(it => it.id == area_id))
    enough = model.owners_in(person, area).filter(owner => model.fixes(area, owner))
    expect listed.map(ask => Text(ask.standing.name)).sorted() == enough.map(it => Text(it.name))
  }
}

fn check_waiting(model: Model, lead: TestClient) {
  expected = model.boats.filter(row => model.waiting.has(row.0)).map(((id, boat)) => {
    colleagues = model.confirmed_boats().filter(it => it.owner == boat.owner).map(it => it.liaison)
    names = Person.all.filter(it => colleagues.has(it)).map(it => Text(it.label)).sorted()
    "{id} {boat.liaison.label} {boat.owner.name} {names.join(", ")}"
  })

  shown = lead.send(Server.waiting.list()).map(it => {
    boat = it.waiting
    "{boat.id} {boat.liaison} {boat.owner} {it.looked_after_by}"
  })

  expect shown.sorted() == expected and lead.send(Server.waiting.count()) == expected.size
}

fn check_blocks(blocks: [drafts.Block], expected: [Text]) {
  expect blocks.size == expected.size
  for i, block in blocks {
    expect match block {
      :fails_limits(enough) => expected[i] == "limits {enough.join(" ")}"
      :waiting(waiting) =>
        expected[i] == "waiting {waiting.map(boat => boat.id).sorted().join(" ")}"
      :too_close(title, _, differing) => expected[i] == "{title} {differing.join(" ")}"
      :regrouped(_) => expected[i] == "regrouped"
      :no_longer_agree(lost) => expected[i] == "lost {lost.join(" ")}"
      :no_longer_passes => expected[i] == "outdated"
    }
  }
}

fn check_releases(model: Model, team: Harbor) {
  for grounds in Grounds.all {
    (line, catches) = (draft_line(team, grounds), model.line(grounds).map(row => row.1 * 10))
    expect (line.tally.owner_count, line.tally.total.units, line.tally.largest.units)
      == (catches.size, catches.sum(), catches.max() else 0)
    check_blocks(line.blocks, model.blocks(grounds))
    expect (line.last is none) == (model.last(grounds) is none)
    if line.last is some(offer) and model.last(grounds) is some(last) {
      expect offer.title == (last.source else last.title)
        and offer.tally.owner_count == last.catches.size
        and offer.tally.total.units == last.catches.sum(row => row.1 * 10)
      check_blocks(offer.blocks, model.repeat_blocks(last))
    }
  }

  shown = team.lead.send(Server.releases.list(none)).releases.reversed()
  expect shown.map(it => it.title) == model.releases.map(it => it.title)
  for i, release in model.releases {
    [line] = shown[i].lines else panic("it has one line")
    expect line.name == areas_in(release.grounds).join(" + ")
      and line.owner_count == release.catches.size
      and line.total.units == release.catches.sum(row => row.1 * 10)
      and line.repeated_from == release.source
    expect line.no_longer_agree.join(" ") == describe(model.no_longer_agree(release))
  }
}

fn check_step(edit model: Model, team: Harbor, action: Action) {
  (earlier, entries_before) = (copy model, team.lead.send(Server.history.everything(none)).entries)
  expected = take_step(edit model, team, action)
  entries = team.lead.send(Server.history.everything(none)).entries
  if expected is some(ModelEntry { maker, summary }) {
    gained = area_names.filter(area => model.passes(area) and not earlier.passes(area))
    lost = area_names.filter(area => earlier.passes(area) and not model.passes(area))
    expect entries[1..] == entries_before
    expect entries[0].by == maker.label and entries[0].summary == summary
    expect entries[0].news.gained.join(" ") == gained.join(" ")
      and entries[0].news.lost.join(" ") == lost.join(" ")
  } else {
    expect entries == entries_before
  }
}

// Each run starts with a boat for every owner, and two yeses, so that areas are close to passing.
test "the server agrees with a plain model" (fleet: [(Person, Grounds, Catch); 4], actions: Actions)
    with scenarios {
  set_time_limit(5m)
  play(() => {
    team = Harbor()
    var model = Model {}
    for number, (liaison, grounds, tonnes) in fleet {
      check_step(edit model, team, :add(ModelBoat {
        liaison,
        owner: Owner.all[number],
        grounds,
        tonnes,
      }))
    }

    for owner in [Owner.ivor, :una] { check_step(edit model, team, :answer(:lead, owner, :agreed)) }
    for action in actions {
      check_step(edit model, team, action)
      for person in Person.all { check_screens(model, team, person) }
      check_waiting(model, team.lead)
      check_releases(model, team)
    }
  })
}

// Few of those runs publish a line twice. Here one is published first, and after each step
// it's tried as a repeat and with new figures.
test "the server agrees with a plain model about a line that's been published" (
  catches: [Catch; 4],
  grounds: Grounds,
  actions: Actions,
) with scenarios {
  set_time_limit(5m)
  play(() => {
    team = Harbor()
    var model = Model {}
    check_step(edit model, team, :set_limits(false))
    for number, tonnes in catches {
      owner = Owner.all[number]
      check_step(edit model, team, :add(ModelBoat { liaison: :ann, owner, grounds: :both, tonnes }))
      check_step(edit model, team, :answer(:lead, owner, :agreed))
    }

    check_step(edit model, team, :publish(grounds))
    expect model.releases.size == 1
    for action in actions {
      check_step(edit model, team, action)
      check_releases(model, team)
      if model.releases.size < 10 {
        for attempt in [Action.repeat(grounds), :publish(grounds)] {
          check_step(edit model, team, attempt)
        }
      }
    }
  })
}

// The team and the areas that most scenes start from, and the calls that any scene makes.
import calls { Edit, Seen }
import server/scenarios { TestClient }
import ../share/consent { Answer }
import ../share/disclosure { Limits, MinOwners, Percent }
import ../share/figures { share, weight }
import ../share/names { AreaName, Name }
import ./account { signed_in }
import ./answers { Standing }
import ./areas
import ./boats { AreaCatch, Details }
import ./drafts { Block, DraftLine }
import ./history
import ./limits
import ./owners
import ./people { invited }
import ./records { Title, YearlyCatch }
import ./releases { Choice }
import ./waiting

// Ann and Bo are liaisons. `minch` and `clyde` are the ids of areas.
pub data Harbor { lead: TestClient, ann: TestClient, bo: TestClient, minch: Text, clyde: Text }

pub fn Harbor.new() -> Harbor {
  lead = signed_in("lead")
  Harbor {
    ann: invited("Ann").0,
    bo: invited("Bo").0,
    minch: lead.send(Server.areas.add("Minch")),
    clyde: lead.send(Server.areas.add("Clyde")),
    lead,
  }
}

// ## Areas and limits

pub fn area_id_of(user: TestClient, area: Str) -> Text {
  listed = user.send(Server.areas.list())
  listed.first_where(it => it.name == area)?.id else panic("that area isn't listed")
}

pub fn rename_area(user: TestClient, area: AreaName, name: AreaName) {
  _ = user.send(Server.areas.rename(area_id_of(user, area), Edit.of(area, name)))
}

pub fn set_limits(user: TestClient, min_owners: MinOwners, max_share: Percent) {
  current = user.send(Server.limits.current())
  _ = user.send(Server.limits.set(Edit.of(current, Limits { min_owners, max_share })))
}

// ## Boats

pub fn boat_details(name: Str, owner: Str, catches: [(Text, YearlyCatch)]) -> Details {
  Details {
    name,
    owner,
    catches: catches.map(((area_id, tonnes)) => AreaCatch { area_id, tonnes }),
  }
}

// Returns the boat's id.
pub fn add_boat(
  liaison: TestClient,
  name: Str,
  owner: Str,
  catches: [(Text, YearlyCatch)],
) -> Text {
  liaison.send(Server.boats.add(boat_details(name, owner, catches), true))
}

// Adds a boat for an owner whom the liaison doesn't look after yet, and has the lead confirm it.
pub fn add_confirmed_boat(
  lead: TestClient,
  liaison: TestClient,
  name: Str,
  owner: Str,
  catches: [(Text, YearlyCatch)],
) {
  confirm_boat(lead, add_boat(liaison, name, owner, catches))
}

pub fn confirm_boat(lead: TestClient, id: Text) {
  rows = lead.send(Server.waiting.list()).map(row => row.waiting)
  row = rows.first_where(it => it.id == id) else panic("that boat isn't waiting")
  lead.send(Server.waiting.confirm(Seen.of(row)))
}

pub fn boat_id_of(user: TestClient, boat: Str) -> Text {
  rows = user.send(Server.boats.list())
  rows.first_where(it => it.name == boat)?.id else panic("that boat isn't listed")
}

pub fn change_boat(
  user: TestClient,
  id: Text,
  is_new_owner: Bool = false,
  change: fn(edit Details),
) {
  was = user.send(Server.boats.one(id)).details
  var now = copy was
  change(edit now)
  _ = user.send(Server.boats.update(id, Edit.of(was, now), is_new_owner))
}

pub fn remove_boat(user: TestClient, id: Text) {
  user.send(Server.boats.remove(Seen.of(user.send(Server.boats.one(id)))))
}

// ## Owners

pub fn standing(user: TestClient, owner: Str) -> Standing {
  rows = user.send(Server.owners.list())
  row = rows.first_where(it => it.name == owner) else panic("that owner isn't listed")
  user.send(Server.owners.one(row.id))
}

pub fn record_answer(user: TestClient, owner: Str, answer: Answer) {
  _ = user.send(Server.answers.record(Seen.of(standing(user, owner)), answer))
}

pub fn rename_owner(user: TestClient, owner: Name, name: Name) {
  _ = user.send(Server.owners.rename(standing(user, owner).owner_id, Edit.of(owner, name)))
}

pub fn merge_owners(lead: TestClient, extra: Str, kept: Str) {
  lead.send(Server.owners.merge(Seen.of(standing(lead, extra)), standing(lead, kept).owner_id))
}

// Ann adds a new owner, who agrees, and a boat that's named after them.
pub fn Harbor.join(self, owner: Str, catches: [(Text, YearlyCatch)]) {
  _ = add_boat(@ann, "{owner}'s boat", owner, catches)
  record_answer(@ann, owner, :agreed)
}

// Changes a boat that's named after its owner.
pub fn Harbor.set_catch(self, owner: Str, area_id: Str, tonnes: YearlyCatch) {
  change_boat(@ann, boat_id_of(@ann, "{owner}'s boat"), boat => {
    for edit line in boat.catches {
      if line.area_id == area_id { line.tonnes = tonnes }
    }
  })
}

// ## Drafts and releases

// Returns the draft's line of just these areas.
pub fn Harbor.line(self, area_ids: List<Text>) -> DraftLine {
  lines = @lead.send(Server.drafts.current([area_ids])).lines
  lines.first_where(it => it.area_ids.sorted() == area_ids.sorted())
    else panic("it has no such line")
}

pub fn Harbor.figures(self, area_ids: List<Text>) -> Text {
  DraftLine { name, tally, .. } = @line(area_ids)
  "{name}: {tally.owner_count}, {weight(tally.total)}, {share(tally.largest, tally.total)}"
}

pub fn Harbor.blocks(self, area_ids: List<Text>) -> List<Text> {
  @line(area_ids).blocks.map(block => in_brief(block))
}

fn in_brief(block: Block) -> Text {
  match block {
    :fails_limits(enough) => "limits ({enough.join(", ")})"
    :waiting(waiting) => "waiting ({waiting.map(boat => boat.name).join(", ")})"
    :too_close(title, _, differing) => "{title} ({differing.join(", ")})"
    :regrouped(area_names) => "regrouped ({area_names.join(", ")})"
    :no_longer_agree(owners) => "no longer agree ({owners.join(", ")})"
    :no_longer_passes => "no longer passes"
  }
}

// Returns a line's last figures as the draft gives them, and then whatever stops a repeat.
pub fn Harbor.offer(self, area_ids: List<Text>) -> List<Text> {
  last = @line(area_ids).last else return []
  figures: Text = "{last.title}: {last.tally.owner_count}, {weight(last.tally.total)}"
  List.filled(1, figures) + last.blocks.map(block => in_brief(block))
}

// Returns these lines as the lead would see them now.
pub fn Harbor.choose(self, groups: List<List<Text>>) -> List<Choice> {
  current = @lead.send(Server.limits.current())
  groups.map(area_ids => Choice { area_ids, tally: @line(area_ids).tally, limits: current })
}

// Returns a repeat of this line's last figures, as the lead would see them now.
pub fn Harbor.choose_repeat(self, area_ids: List<Text>) -> Choice {
  last = @line(area_ids).last else panic("it has no last figures")
  Choice { ..@choose([area_ids])[0], tally: last.tally, repeated_from: last.title }
}

// Returns the release's id.
pub fn send_release(user: TestClient, title: Title, choices: List<Choice>) -> Text {
  user.send(Server.releases.publish(Seen.of(choices), title))
}

pub fn Harbor.publish(self, title: Title, groups: List<List<Text>>) -> Text {
  send_release(@lead, title, @choose(groups))
}

pub fn Harbor.repeat(self, title: Title, area_ids: List<Text>) -> Text {
  send_release(@lead, title, [@choose_repeat(area_ids)])
}

// Tries to publish these lines, and expects this reason why not, with nothing saved.
pub fn Harbor.expect_refusal(self, choices: List<Choice>, reason: Str) {
  before = (@lead.send(Server.releases.list(none)), @lead.send(Server.history.everything(none)))
  expect send_release(@lead, "Refused", choices) fails e
    and e.kind is :invalid
    and e.message.contains(reason)
  expect before
    == (@lead.send(Server.releases.list(none)), @lead.send(Server.history.everything(none)))
}

pub fn Harbor.newest_id(self) -> Text { @lead.send(Server.releases.list(none)).releases[0].id }

// Returns the rows of a release's file, without the heading.
pub fn Harbor.rows(self, release_id: Str) -> List<Text> {
  @lead.get("/releases/{release_id}/csv").body.lines()[1..].map(row => Text(row))
}

// ## Fleets to start from
// three_areas.tests has the one for releases.

// In the Minch, Ivor has agreed with 30 t over two liaisons' boats, and Una with 20 t. Ann's Wyn
// (15 t) and Bo's Yves (50 t) would each be enough, and Bo's Zoe (9 t) is too small. Ivor is alone
// in the Clyde.
pub fn nearly_there() -> Harbor {
  team = Harbor()
  Harbor { lead, ann, bo, minch, clyde } = team
  _ = add_boat(ann, "Tern", "Ivor", [(minch, 12.0), (clyde, 99.0)])
  add_confirmed_boat(lead, bo, "Skua", "Ivor", [(minch, 18.0)])
  _ = add_boat(bo, "Auk", "Una", [(minch, 20.0)])
  _ = add_boat(ann, "Gull", "Wyn", [(minch, 15.0)])
  _ = add_boat(bo, "Shag", "Yves", [(minch, 50.0)])
  _ = add_boat(bo, "Loon", "Zoe", [(minch, 9.0)])
  for owner in ["Ivor", "Una"] { record_answer(lead, owner, :agreed) }
  team
}

// Ann has one boat each for Ivor, Wyn and Una, with 10 t in the Minch. All three have agreed.
pub fn just_passing() -> Harbor {
  team = Harbor()
  for (name, owner) in [("Tern", "Ivor"), ("Gull", "Wyn"), ("Auk", "Una")] {
    _ = add_boat(team.ann, name, owner, [(team.minch, 10.0)])
    record_answer(team.ann, owner, :agreed)
  }

  team
}

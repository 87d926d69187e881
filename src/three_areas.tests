// The fleet that the scenes about releases start from, and how they read a draft.
import calls { Seen }
import server/scenarios { TestClient }
import ../share/figures { share, weight }
import ./drafts { Block, DraftLine }
import ./harbor { Harbor, add_boat, boat_id_of, change_boat, record_answer }
import ./limits
import ./records { Title, YearlyCatch }
import ./releases { Choice }
import ./areas

// The last three are the ids of areas.
pub data Study {
  lead: TestClient,
  ann: TestClient,
  bo: TestClient,
  clyde: Text,
  minch: Text,
  moray: Text,
}

// Ann has one boat for each owner, which is named after them. Kit is undecided, and the rest have
// agreed.
pub fn Study.new() -> Study {
  Harbor { lead, ann, bo, minch, clyde } = Harbor()
  study = Study { moray: lead.send(Server.areas.add("Moray")), lead, ann, bo, clyde, minch }
  study.join("Ivor", [(clyde, 8.0), (minch, 10.0), (study.moray, 4.0)])
  study.join("Zoe", [(clyde, 6.0)])
  study.join("Una", [(minch, 10.0)])
  study.join("Wyn", [(minch, 10.0)])
  study.join("Yves", [(study.moray, 7.0)])
  _ = add_boat(ann, "Kit's boat", "Kit", [(clyde, 5.0)])
  study
}

// Spring has Clyde + Moray and the Minch, which has since been blocked by Lin's yes.
pub fn after_spring(title: Title = "Spring") -> Study {
  study = Study()
  _ = study.publish(title, [[study.clyde, study.moray], [study.minch]])
  study.join("Lin", [(study.minch, 7.0)])
  study
}

// Adds a new owner who agrees.
pub fn Study.join(self, owner: Str, catches: [(Text, YearlyCatch)]) {
  _ = add_boat(@ann, "{owner}'s boat", owner, catches)
  record_answer(@ann, owner, :agreed)
}

pub fn Study.set_catch(self, owner: Str, area_id: Str, tonnes: YearlyCatch) {
  change_boat(@ann, boat_id_of(@ann, "{owner}'s boat"), boat => {
    for edit line in boat.catches {
      if line.area_id == area_id { line.tonnes = tonnes }
    }
  })
}

// Returns the draft's line of just these areas.
pub fn Study.line(self, area_ids: List<Text>) -> DraftLine {
  lines = @lead.send(Server.drafts.current([area_ids])).lines
  lines.first_where(it => it.area_ids.sorted() == area_ids.sorted())
    else panic("it has no such line")
}

pub fn Study.figures(self, area_ids: List<Text>) -> Text {
  DraftLine { name, tally, .. } = @line(area_ids)
  "{name}: {tally.owner_count}, {weight(tally.total)}, {share(tally.largest, tally.total)}"
}

pub fn Study.blocks(self, area_ids: List<Text>) -> List<Text> {
  @line(area_ids).blocks.map(block => in_brief(block))
}

pub fn in_brief(block: Block) -> Text {
  match block {
    :fails_limits(enough) => "limits ({enough.join(", ")})"
    :waiting(waiting) => "waiting ({waiting.map(boat => boat.name).join(", ")})"
    :too_close(title, _, differing) => "{title} ({differing.join(", ")})"
    :regrouped(area_names) => "regrouped ({area_names.join(", ")})"
    :no_longer_agree(owners) => "no longer agree ({owners.join(", ")})"
    :no_longer_passes => "no longer passes"
  }
}

// Returns a line's last figures as the draft gives them, and then whatever stops a repeat.
pub fn Study.offer(self, area_ids: List<Text>) -> List<Text> {
  last = @line(area_ids).last else return []
  figures: Text = "{last.title}: {last.tally.owner_count}, {weight(last.tally.total)}"
  List.filled(1, figures) + last.blocks.map(block => in_brief(block))
}

// Returns these lines as the lead would see them now.
pub fn Study.choose(self, groups: List<List<Text>>) -> List<Choice> {
  current = @lead.send(Server.limits.current())
  groups.map(area_ids => Choice { area_ids, tally: @line(area_ids).tally, limits: current })
}

// Returns a repeat of this line's last figures, as the lead would see them now.
pub fn Study.choose_repeat(self, area_ids: List<Text>) -> Choice {
  last = @line(area_ids).last else panic("it has no last figures")
  Choice { ..@choose([area_ids])[0], tally: last.tally, repeated_from: last.title }
}

// Returns the release's id.
pub fn send_release(user: TestClient, title: Title, choices: List<Choice>) -> Text {
  user.send(Server.releases.publish(Seen.of(choices), title))
}

pub fn Study.publish(self, title: Title, groups: List<List<Text>>) -> Text {
  send_release(@lead, title, @choose(groups))
}

pub fn Study.repeat(self, title: Title, area_ids: List<Text>) -> Text {
  send_release(@lead, title, [@choose_repeat(area_ids)])
}

// Returns the rows of a release's file, without the heading.
pub fn Study.rows(self, release_id: Str) -> List<Text> {
  @lead.get("/releases/{release_id}/csv").body.lines()[1..].map(row => Text(row))
}

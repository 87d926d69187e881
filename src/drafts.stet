// The lines that a release could have, and what blocks each. Only the lead gets these.
import calls
import fields
import server/backend { Staff }
import ../share/disclosure { Limits, Tally, Tonnes }
import ./comparison
import ./past { EarlierLine, Past }
import ./reports { BoatName }
import ./state { State }

pub type Block =
  | fails_limits(enough: List<Text>)  // The undecided owners whose yes alone would meet them.
  | waiting(boats: List<BoatName>)
  | too_close(title: Text, at: Moment, differing: List<Text>)  // To this earlier release.
  | regrouped(areas: List<Text>)  // These have been published in a different line.

// It can be published if it has no blocks.
pub data DraftLine {
  name: Text,
  area_ids: List<Text>,
  tally: Tally,
  was_published: Bool,
  blocks: List<Block>,
}

pub DraftLine is fields.Fields

pub data Draft { limits: Limits, lines: List<DraftLine> }

// Each area that isn't in one of the `combined` lines is as it was published, or else alone.
export query current(lead: Staff, db: State, combined: List<List<Text>>) -> Draft {
  check_apart(combined)
  published = Past(db, lead)
  groups = published.lines.map(earlier => earlier.line.area_ids.keys()) + combined
  lines = lines_of(db, groups).map(area_ids => review(db, lead, published, area_ids).shown)
  Draft { limits: db.limits, lines }
}

pub fn check_apart(groups: [List<Text>]) {
  area_ids = groups.flat_map(group => group)
  if Set.of(area_ids).size < area_ids.size {
    fail calls.invalid("An area can be in only one line.")
  }
}

// Puts each listed area in one line, which is the last of the groups that has it, or else one of
// its own. A line's areas are in the list's order, and lines are in the order of their first areas.
pub fn lines_of(db: State, groups: [List<Text>]) -> List<List<Text>> {
  var group_of = Map<Text, Int>()
  for number, group in groups {
    for id in group { group_of[id] = number }
  }

  var lines = Map<Int, List<Text>>()
  for at, id in reports.area_ids(db) {
    lines.get_or_insert(group_of.get(id) else (groups.size + at), []).push(id)
  }

  lines.values()
}

// `catches` has each participant's, by owner id.
pub data Review { shown: DraftLine, catches: Map<Text, Tonnes> }

pub fn review(db: State, lead: Staff, published: Past, area_ids: [Text]) -> Review {
  (survey, waiting) = reports.line_for(db, lead, area_ids)
  var blocks = List<Block>()
  if not survey.passes {
    blocks.push(:fails_limits(published.names_of(db, survey.decisive.keys())))
  }

  if not waiting.is_empty() { blocks.push(:waiting(waiting)) }
  (own, positions) = (Set.of(area_ids), published.sharing(area_ids))
  same = positions.filter(at => published.lines[at].line.area_ids == own)
  blocks.append(same.filter_map(at => closeness(db, published, published.lines[at], survey.agreed)))
  if same.size < positions.size {
    blocks.push(:regrouped(db.area_names(area_ids.filter(id => published.has_area(id)))))
  }

  shown = DraftLine {
    name: db.area_names(area_ids).join(" + "),
    area_ids,
    tally: survey.tally,
    was_published: not same.is_empty(),
    blocks,
  }

  Review { shown, catches: survey.agreed }
}

// Returns none if these catches are far enough from the earlier line's.
fn closeness(
  db: State,
  published: Past,
  earlier: EarlierLine,
  catches: Map<Text, Tonnes>,
) -> Block? {
  sizes = comparison.differences(earlier.line.catches, catches, published.successors)
  if not comparison.is_too_close(sizes, db.limits) { return none }
  some(:too_close(earlier.title, earlier.at, published.names_of(db, sizes.keys())))
}

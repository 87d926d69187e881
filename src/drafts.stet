// The lines that a release could have, and what blocks each. Only the lead gets these.
import calls
import fields
import server/backend { Staff }
import ../share/disclosure { Limits, Tally, Tonnes }
import ../share/names
import ./reports { BoatName }
import ./state { State }

pub type Block =
  | fails_limits(enough: List<Text>)  // The undecided owners whose yes alone would meet them.
  | waiting(boats: List<BoatName>)

// It can be published if it has no blocks.
pub data DraftLine { name: Text, area_ids: List<Text>, tally: Tally, blocks: List<Block> }

pub DraftLine is fields.Fields

pub data Draft { limits: Limits, lines: List<DraftLine> }

// Each area that isn't in one of the `combined` lines is alone.
export query current(lead: Staff, db: State, combined: List<List<Text>>) -> Draft {
  check_apart(combined)
  lines = lines_of(db, combined).map(area_ids => review(db, lead, area_ids).shown)
  Draft { limits: db.limits, lines }
}

pub fn check_apart(groups: [List<Text>]) {
  area_ids = groups.flat_map(group => group)
  if Set.of(area_ids).size < area_ids.size {
    fail calls.invalid("An area can be in only one line.")
  }
}

// Puts each listed area in one line, which is the last of the groups that has it, or else one of
// its own. A line's areas are in the list's order, and lines are in the order of their first areas.
pub fn lines_of(db: State, groups: [List<Text>]) -> List<List<Text>> {
  var group_of = Map<Text, Int>()
  for number, group in groups {
    for id in group { group_of[id] = number }
  }

  var lines = Map<Int, List<Text>>()
  for at, id in reports.area_ids(db) {
    lines.get_or_insert(group_of.get(id) else (groups.size + at), []).push(id)
  }

  lines.values()
}

// `catches` has each participant's, by owner id.
pub data Review { shown: DraftLine, catches: Map<Text, Tonnes> }

pub fn review(db: State, lead: Staff, area_ids: [Text]) -> Review {
  (survey, waiting) = reports.line_for(db, lead, area_ids)
  var blocks = List<Block>()
  if not survey.passes {
    enough = survey.decisive.into_list().map(id => Text(db.owner_name(id)))
    blocks.push(:fails_limits(enough.sorted_by(name => names.key_of(name))))
  }

  if not waiting.is_empty() { blocks.push(:waiting(waiting)) }
  name = db.area_names(area_ids).join(" + ")
  Review {
    shown: DraftLine { name, area_ids, tally: survey.tally, blocks },
    catches: survey.agreed,
  }
}

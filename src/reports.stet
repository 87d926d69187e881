// How each area stands, as one user may see it. A result depends on every liaison's boats, so it
// gives a liaison conclusions, and only their own figures.
part report_claims
part report_lemmas

import fields
import server/backend { User }
import ../share/consent { Answer }
import ../share/disclosure { Tonnes }
import ../share/names { AreaName }
import ./access
import ./answers { Standing, standing_of }
import ./areas
import ./fleet { are_on_record, landed_by, same_items_are_a_permutation }
import ./on_record
import ./roles
import ./state { State }
import ./survey { Landing, Survey }

pub type Outlook =
  | secure             // It passes, and still would if any one owner withdrew.
  | fragile            // It passes, but one withdrawal could change that.
  | needs(yeses: Int)  // It fails, and this is the fewest yeses that would fix it.
  | out_of_reach       // It fails, whichever of the undecided owners agree.

// What an owner's yes would do to an area. One that `helps` fixes it along with others.
pub type Effect = fixes | helps | spoils | nothing

// `tonnes` covers only the boats that the user may open.
pub data AreaOwner { standing: Standing, tonnes: Tonnes, effect: Effect }

pub AreaOwner is fields.Fields

pub data Report {
  key id: Text,
  name: AreaName,
  passes: Bool,
  outlook: Outlook,
  owner_count: Int,
  is_dominated: Bool,
  // The catch of each owner who takes part, largest first. Only the lead gets these.
  catches: List<Tonnes>?,
  // Those whom the user looks after by a boat that fishes here.
  owners: List<AreaOwner>,
  // The liaisons of any other owners who are needed.
  colleagues: List<Text>,
}

// To keep this short, it leaves out the owners whose yes would change nothing.
export query overview(user: User, db: State) -> List<Report> {
  claim if succeeds {
    every id: Text { result.any(report => report.id == id) == db.areas.has(id) }
  }

  claim if succeeds {
    every report in result { report.is_true(db) and report.lists_all_who_fix(db, user) }
  }

  claim if succeeds and user.role < roles.Role.lead.rank() {
    every report in result { report.catches is none }
  }

  var reports = db.area_ids().map(id => report_for(db, user, id))
  for edit report in reports { report.owners.retain(owner => owner.effect is not :nothing) }
  reports
}

export query one(user: User, db: State, id: Text) -> Report {
  claim if succeeds {
    result.id == id and result.is_true(db) and result.lists_all_who_fix(db, user)
  }

  claim if succeeds and user.role < roles.Role.lead.rank() { result.catches is none }

  report_for(db, user, areas.find(db, id).id)
}

pub fn report_for(db: State, user: User, area_id: Str) -> Report {
  claim if succeeds { result.id == area_id and result.is_true(db) }
  claim if succeeds {
    every id: Text {
      result.lists(id) == access.looks_after_in(db, user, area_id, id)
    }
  }

  claim if succeeds {
    (result.catches is not none) == (user.role >= roles.Role.lead.rank())
  }

  area = survey_of(db, area_id)
  proof has_the_participants(area, db, area_id)
  group = area.smallest_group()
  proof advice_is_true(area, group, db, area_id)
  own_catches = access.catches_in(db, user, area_id)
  Report {
    id: area_id,
    name: db.area_name(area_id),
    passes: area.passes,
    outlook: outlook_of(area, group),
    owner_count: area.tally.owner_count,
    is_dominated: area.tally.is_dominated(db.limits),
    catches: if access.sees_shares(user) { area.agreed.values().sorted().reversed() } else { none },
    owners: listed_owners(db, user, own_catches, area, group else []),
    colleagues: fleet.liaisons_of(
      db,
      area_id,
      id => not own_catches.has(id) and effect_of(id, area, group else []) is :fixes | :helps,
    ),
  }
}

// Returns their ids, in order of name. The whole team may know which they are.
pub fn passing_areas(db: State) -> List<Text> {
  claim every id: Text {
    result.has(id) == (db.areas.has(id) and on_record.passes(db, id))
  }

  var passing = List<Text>()
  ids = db.area_ids()
  for done, area_id in ids {
    invariant every id: Text {
      passing.has(id) == (ids[..done].has(id) and on_record.passes(db, id))
    }

    if survey_of(db, area_id).passes { passing.push(area_id) }
  }

  passing
}

fn survey_of(db: State, area_id: Str) -> Survey {
  claim is_survey_of(result, db, area_id) and result.passes == on_record.passes(db, area_id)

  landings = fleet.landings_in(db, area_id)
  area = Survey(landings, db.limits)
  proof sorts_owners_by_answer(:agreed, area.agreed, landings, db, area_id)
  proof sorts_owners_by_answer(:undecided, area.undecided, landings, db, area_id)
  proof has_the_participants(area, db, area_id)
  area
}

fn listed_owners(
  db: State,
  user: User,
  catches: Map<Text, Tonnes>,
  area: Survey,
  group: [Text],
) -> List<AreaOwner> {
  claim if succeeds {
    every id: Text {
      result.any(it => it.standing.owner_id == id) == catches.has(id)
    }
  }

  claim if succeeds {
    every owner in result {
      owner.standing.is_on_record(db)
        and owner.effect == effect_of(owner.standing.owner_id, area, group)
    }
  }

  var owners = List<AreaOwner>()
  for id, tonnes in catches {
    invariant every other: Text {
      owners.any(it => it.standing.owner_id == other)
        == (catches.has(other) and not _rest.has(other))
    }

    owners.push(AreaOwner {
      standing: standing_of(db, user, id),
      tonnes,
      effect: effect_of(id, area, group),
    })
  }

  owners.sorted_by(owner => names.key_of(owner.standing.name))
}

fn outlook_of(area: Survey, group: List<Text>?) -> Outlook {
  match group {
    none => :out_of_reach
    some([]) => if area.is_fragile() { :fragile } else { :secure }
    some(ids) => :needs(ids.size)
  }
}

fn effect_of(owner_id: Str, area: Survey, group: [Text]) -> Effect {
  if area.decisive.has(owner_id) {
    return if area.passes { :spoils } else { :fixes }
  }

  if group.has(owner_id) { :helps } else { :nothing }
}

// How each area stands, as one user may see it. A result depends on every liaison's boats, so this
// is the one module that reads them all. It gives a liaison conclusions, and only their own
// figures.
part report_claims
part report_lemmas

import calls
import fields
import server/backend { Staff, User }
import server/private_rows
import ../share/consent { Answer }
import ../share/disclosure { Tonnes }
import ../share/names { AreaName }
import ./access
import ./account
import ./answers { Standing, standing_of }
import ./areas
import ./on_record
import ./publishable
import ./records
import ./roles
import ./state { State }
import ./survey { Landing, Survey }

pub type Outlook =
  | secure             // It passes, and still would if any one owner withdrew.
  | fragile            // It passes, but one withdrawal could change that.
  | needs(yeses: Int)  // It fails, and this is the fewest yeses that would fix it.
  | out_of_reach       // It fails, whichever of the undecided owners agree.

// What an owner's yes would do to an area. One that `helps` fixes it along with others.
pub type Effect = fixes | helps | spoils | nothing

// `tonnes` covers only the boats that the user may open.
pub data AreaOwner { standing: Standing, tonnes: Tonnes, effect: Effect }

pub AreaOwner is fields.Fields

pub data Report {
  key id: Text,
  name: AreaName,
  passes: Bool,
  outlook: Outlook,
  owner_count: Int,
  is_dominated: Bool,
  // The catch of each owner who takes part, largest first. Only the lead gets these.
  catches: List<Tonnes>?,
  // Those whom the user looks after by a boat that fishes here.
  owners: List<AreaOwner>,
  // The liaisons of any other owners who are needed.
  colleagues: List<Text>,
}

// To keep this short, it leaves out the owners whose yes would change nothing.
export query overview(user: User, db: State) -> List<Report> {
  claim if succeeds {
    every id: Text { result.any(report => report.id == id) == db.areas.has(id) }
  }

  claim if succeeds {
    every report in result { report.is_true(db) and report.lists_all_who_fix(db, user) }
  }

  claim if succeeds and user.role < roles.Role.lead.rank() {
    every report in result { report.catches is none }
  }

  var reports = area_ids(db).map(id => report_for(db, user, id))
  for edit report in reports { report.owners.retain(owner => owner.effect is not :nothing) }
  reports
}

export query one(user: User, db: State, id: Text) -> Report {
  claim if succeeds {
    result.id == id and result.is_true(db) and result.lists_all_who_fix(db, user)
  }

  claim if succeeds and user.role < roles.Role.lead.rank() { result.catches is none }

  report_for(db, user, areas.find(db, id).id)
}

pub fn report_for(db: State, user: User, area_id: Str) -> Report {
  claim if succeeds { result.id == area_id and result.is_true(db) }
  claim if succeeds {
    every id: Text {
      result.lists(id) == access.looks_after_in(db, user, area_id, id)
    }
  }

  claim if succeeds {
    (result.catches is not none) == (user.role >= roles.Role.lead.rank())
  }

  area = survey_of(db, area_id)
  proof has_the_participants(area, db, area_id)
  group = area.smallest_group()
  proof advice_is_true(area, group, db, area_id)
  own_catches = access.catches_in(db, user, area_id)
  Report {
    id: area_id,
    name: db.area_name(area_id),
    passes: area.passes,
    outlook: outlook_of(area, group),
    owner_count: area.tally.owner_count,
    is_dominated: area.tally.is_dominated(db.limits),
    catches: if access.sees_shares(user) { area.agreed.values().sorted().reversed() } else { none },
    owners: listed_owners(db, user, own_catches, area, group else []),
    colleagues: liaisons_of(
      db,
      area_id,
      id => not own_catches.has(id) and effect_of(id, area, group else []) is :fixes | :helps,
    ),
  }
}

// Returns their ids, in order of name. The whole team may know which they are.
pub fn passing_areas(db: State) -> List<Text> {
  claim every id: Text {
    result.has(id) == (db.areas.has(id) and on_record.passes(db, id))
  }

  var passing = List<Text>()
  ids = area_ids(db)
  for done, area_id in ids {
    invariant every id: Text {
      passing.has(id) == (ids[..done].has(id) and on_record.passes(db, id))
    }

    if survey_of(db, area_id).passes { passing.push(area_id) }
  }

  passing
}

// Returns them in order of name.
pub fn area_ids(db: State) -> List<Text> {
  claim every id: Text { result.has(id) == db.areas.has(id) }

  db.areas.all_by(it => it.name).keys()
}

fn listed_owners(
  db: State,
  user: User,
  catches: Map<Text, Tonnes>,
  area: Survey,
  group: [Text],
) -> List<AreaOwner> {
  claim if succeeds {
    every id: Text {
      result.any(it => it.standing.owner_id == id) == catches.has(id)
    }
  }

  claim if succeeds {
    every owner in result {
      owner.standing.is_on_record(db)
        and owner.effect == effect_of(owner.standing.owner_id, area, group)
    }
  }

  var owners = List<AreaOwner>()
  for id, tonnes in catches {
    invariant every other: Text {
      owners.any(it => it.standing.owner_id == other)
        == (catches.has(other) and not _rest.has(other))
    }

    owners.push(AreaOwner {
      standing: standing_of(db, user, id),
      tonnes,
      effect: effect_of(id, area, group),
    })
  }

  owners.sorted_by(owner => names.key_of(owner.standing.name))
}

fn outlook_of(area: Survey, group: List<Text>?) -> Outlook {
  match group {
    none => :out_of_reach
    some([]) => if area.is_fragile() { :fragile } else { :secure }
    some(ids) => :needs(ids.size)
  }
}

fn effect_of(owner_id: Str, area: Survey, group: [Text]) -> Effect {
  if area.decisive.has(owner_id) {
    return if area.passes { :spoils } else { :fixes }
  }

  if group.has(owner_id) { :helps } else { :nothing }
}

// ## A line of a release

pub data BoatName { key id: Text, name: Text }

// Returns how these areas stand as one, and its participants' boats that wait there. It has
// everyone's catches, so only a lead can ask.
pub fn line_for(db: State, _: Staff, line: [Text]) -> (Survey, List<BoatName>) {
  claim result.0.limits == db.limits and publishable.are_catches_in(result.0.agreed, db, line)
  claim result.1.is_empty() == not publishable.has_waiting_participant(db, line)

  (survey_of_line(db, line), waiting_in(db, line))
}

fn survey_of_line(db: State, line: [Text]) -> Survey {
  claim result.limits == db.limits and publishable.are_catches_in(result.agreed, db, line)

  var landings = List<Landing>()
  for done, area_id in line {
    invariant are_on_record_for_line(landings, db, line[..done])

    more = landings_in(db, area_id)
    proof one_more_area(landings, more, db, line, done)
    landings.append(more)
  }

  found = Survey(landings, db.limits)
  proof has_the_lines_participants(found.agreed, landings, db, line)
  found
}

fn waiting_in(db: State, line: [Text]) -> List<BoatName> {
  claim result.is_empty() == not publishable.has_waiting_participant(db, line)

  var boat_ids = Set<Text>()
  for done, area_id in line {
    invariant every id: Text {
      boat_ids.has(id)
        == (db.boats.row(id) is some(stored)
          and any i in 0..done { records.inside(stored).catches.has(line[i]) })
    }

    boat_ids.extend(db.boats.all_with_key(it => it.area, area_id).keys())
  }

  boat_ids.keys().filter_map(id => waiting_participant(db, id))
}

fn waiting_participant(db: State, boat_id: Str) -> BoatName? {
  claim (result is not none)
    == (db.boats.row(boat_id) is some(stored)
      and records.inside(stored).is_waiting
      and on_record.answer(db, records.inside(stored).owner_id) is :agreed)

  try db.boats.read(boat_id, stored => {
    boat = stored.read(private_rows.read_as(stored.owner)) else never
    if not boat.is_waiting or answer_of(db, boat.owner_id) is not :agreed { return none }
    some(BoatName { id: boat_id, name: boat.name })
  })
}

// ## Reading every liaison's rows

fn survey_of(db: State, area_id: Str) -> Survey {
  claim is_survey_of(result, db, area_id) and result.passes == on_record.passes(db, area_id)

  landings = landings_in(db, area_id)
  area = Survey(landings, db.limits)
  proof sorts_owners_by_answer(:agreed, area.agreed, landings, db, area_id)
  proof sorts_owners_by_answer(:undecided, area.undecided, landings, db, area_id)
  proof has_the_participants(area, db, area_id)
  area
}

// Returns the ids of the boats that fish here.
fn boats_in(db: State, area_id: Str) -> List<Text> {
  claim every id in result { db.boats.has(id) }
  claim is_permutation(result.map(id => saved_boat(db, id)), on_record.boats(db, area_id))

  ids = db.boats.all_with_key(it => it.area, area_id).keys()
  proof index_finds_the_saved_boats(ids, db, area_id)
  ids
}

// This doesn't copy the boat. A copy for each of its areas would cost the square of their number.
fn landing_of(db: State, boat_id: Str, area_id: Str) -> Landing {
  claim db.boats.has(boat_id) and result.owner_id == saved_boat(db, boat_id).owner_id
  claim saved_boat(db, boat_id).catches.get(area_id) == result.tonnes
  claim result.answer == on_record.answer(db, result.owner_id)

  landing = db.boats.read(boat_id, stored => {
    boat = stored.read(private_rows.read_as(stored.owner)) else never
    Landing {
      owner_id: boat.owner_id,
      answer: answer_of(db, boat.owner_id),
      tonnes: boat.catches.get(area_id) else panic("the index found it by this area"),
    }
  })

  landing else panic("the index found this boat")
}

fn answer_of(db: State, owner_id: Str) -> Answer {
  claim result == on_record.answer(db, owner_id)

  stored = db.replies.get(owner_id) else return :undecided
  (stored.read(private_rows.read_as(stored.owner)) else never).answer
}

fn landings_in(db: State, area_id: Str) -> List<Landing> {
  claim are_on_record(result, db, area_id)

  boat_ids = boats_in(db, area_id)
  landings = boat_ids.map(id => landing_of(db, id, area_id))
  prove every id: Text {
    landed_by(id, landings) == on_record.catch_of(db, area_id, id)
  } by {
    adds_up_the_saved_boats(landings, boat_ids.map(it => saved_boat(db, it)), db, area_id, id)
  }

  landings
}

// Returns the names of the liaisons who have a confirmed boat here of an owner who `is_wanted`.
fn liaisons_of(db: State, area_id: Str, is_wanted: fn(Str) -> Bool) -> List<Text> {
  boat_ids = boats_in(db, area_id).filter(id => is_wanted(landing_of(db, id, area_id).owner_id))
  account.names_of(db, boat_ids.filter_map(id => confirmed_liaison_of(db, id)))
}

fn confirmed_liaison_of(db: State, boat_id: Str) -> Text? {
  try db.boats.read(boat_id, stored => {
    boat = stored.read(private_rows.read_as(stored.owner)) else never
    if boat.is_waiting { none } else { some(Text(stored.owner)) }
  })
}

// How each area stands, as one user may see it. A result depends on every liaison's boats, so this
// is the one module that reads them all. It gives a liaison conclusions, and only their own
// figures.
import calls
import fields
import server/backend { User }
import server/private_rows
import ../share/consent { Answer }
import ../share/disclosure { Tonnes }
import ../share/names { Name }
import ./access
import ./account
import ./answers { Standing, standing_of }
import ./areas
import ./roles
import ./state { State }
import ./survey { Landing, Survey }

pub type Outlook =
  | secure             // It passes, and still would if any one owner withdrew.
  | fragile            // It passes, but one withdrawal could change that.
  | needs(yeses: Int)  // It fails, and this is the fewest yeses that would fix it.
  | out_of_reach       // It fails, whichever of the undecided owners agree.

// What an owner's yes would do to an area. One that `helps` fixes it along with others.
pub type Effect = fixes | helps | spoils | nothing

// `tonnes` covers only the boats that the user may open.
pub data AreaOwner { standing: Standing, tonnes: Tonnes, effect: Effect }

pub AreaOwner is fields.Fields

pub data Report {
  key id: Text,
  name: Name,
  passes: Bool,
  outlook: Outlook,
  owner_count: Int,
  is_dominated: Bool,
  // The catch of each owner who takes part, largest first. Only the lead gets these.
  catches: List<Tonnes>?,
  // Those who fish here with a boat that the user may open.
  owners: List<AreaOwner>,
  // The liaisons of any other owners who are needed.
  colleagues: List<Text>,
}

// To keep this short, it leaves out the owners whose yes would change nothing.
export query overview(user: User, db: State) -> List<Report> {
  var reports = db.areas.all_by(it => it.name).keys().map(id => report_for(db, user, id))
  for edit report in reports { report.owners.retain(owner => owner.effect is not :nothing) }
  reports
}

export query one(user: User, db: State, id: Text) -> Report {
  report_for(db, user, areas.find(db, id).id)
}

pub fn report_for(db: State, user: User, area_id: Str) -> Report {
  claim if succeeds {
    (result.catches is not none) == (user.role >= roles.Role.lead.rank())
  }

  area = Survey(landings_in(db, area_id), db.limits)
  group = area.smallest_group()
  own_catches = access.catches_in(db, user, area_id)
  Report {
    id: area_id,
    name: db.area_name(area_id),
    passes: area.passes,
    outlook: match group {
      none => :out_of_reach
      some([]) => if area.is_fragile() { :fragile } else { :secure }
      some(ids) => :needs(ids.size)
    },
    owner_count: area.tally.owner_count,
    is_dominated: area.tally.is_dominated(db.limits),
    catches: if access.sees_shares(user) { area.agreed.values().sorted().reversed() } else { none },
    owners: own_catches
      .map((id, tonnes) => AreaOwner {
        standing: standing_of(db, user, id),
        tonnes,
        effect: effect_of(id, area, group else []),
      })
      .sorted_by(owner => names.key_of(owner.standing.name)),
    colleagues: liaisons_of(
      db,
      area_id,
      id => not own_catches.has(id) and effect_of(id, area, group else []) is :fixes | :helps,
    ),
  }
}

// Returns their names, which the whole team may know.
pub fn passing_areas(db: State) -> List<Text> {
  ids = db.areas.all_by(it => it.name).keys()
  ids.filter(id => Survey(landings_in(db, id), db.limits).passes).map(id => Text(db.area_name(id)))
}

fn effect_of(owner_id: Str, area: Survey, group: [Text]) -> Effect {
  if area.decisive.has(owner_id) {
    return if area.passes { :spoils } else { :fixes }
  }

  if group.has(owner_id) { :helps } else { :nothing }
}

// ## Reading every liaison's rows

fn boats_in(db: State, area_id: Str) -> List<access.OpenBoat> {
  db.boats.all_with_key(it => it.area, area_id).map(row => {
    stored = row.value()
    record = stored.read(private_rows.read_as(stored.owner)) else never
    access.OpenBoat { id: row.key(), liaison_id: stored.owner, record }
  })
}

fn answer_of(db: State, owner_id: Str) -> Answer {
  stored = db.replies.get(owner_id) else return :undecided
  (stored.read(private_rows.read_as(stored.owner)) else never).answer
}

fn landings_in(db: State, area_id: Str) -> List<Landing> {
  boats_in(db, area_id).map(boat => Landing {
    owner_id: boat.record.owner_id,
    answer: answer_of(db, boat.record.owner_id),
    tonnes: boat.record.catches.get(area_id) else panic("the index found it by this area"),
  })
}

// Returns the names of the liaisons who have a boat here of an owner who `is_wanted`.
fn liaisons_of(db: State, area_id: Str, is_wanted: fn(Str) -> Bool) -> List<Text> {
  boats = boats_in(db, area_id).filter(boat => is_wanted(boat.record.owner_id))
  account.names_of(db, boats.map(boat => boat.liaison_id))
}

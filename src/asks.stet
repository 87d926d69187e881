// Whom to ask next: the user's undecided owners whose yes would do the most.
import server/backend { User }
import ../share/names
import ./answers { Standing }
import ./areas { Area }
import ./boats { BoatRow }
import ./reports
import ./state { State }

// An owner, with the areas that their yes would fix, help to fix, or make fail.
pub data Ask {
  standing: Standing,
  fixes: List<Area> = [],
  helps: List<Area> = [],
  spoils: List<Area> = [],
  boats: List<BoatRow> = [],
}

export query list(user: User, db: State) -> List<Ask> {
  var asks = asks_by_owner(db, user).values().filter(ask => ask.fixes.size + ask.helps.size > 0)
  for edit ask in asks { ask.boats = boats.owned_by(user, db, ask.standing.owner_id) }
  asks.sorted_by(
    ask => (-ask.fixes.size, ask.spoils.size, -ask.helps.size, names.key_of(ask.standing.name))
  )
}

// Returns none if this owner's yes would change nothing.
export query one(user: User, db: State, owner_id: Text) -> Ask? {
  asks_by_owner(db, user).get(owner_id)
}

fn asks_by_owner(db: State, user: User) -> Map<Text, Ask> {
  var by_owner = Map<Text, Ask>()
  for report in reports.overview(user, db) {
    area = Area { id: report.id, name: report.name }
    for owner in report.owners {
      edit ask = by_owner.get_or_insert(owner.standing.owner_id, Ask { standing: owner.standing })
      match owner.effect {
        :fixes => ask.fixes.push(area)
        :helps => ask.helps.push(area)
        :spoils => ask.spoils.push(area)
        :nothing => {}
      }
    }
  }

  by_owner
}

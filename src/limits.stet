// The two limits that every area has to meet. The whole team sees them, and the lead sets them.
import calls { Edit }
import server/backend { Staff, User }
import ../share/disclosure { Limits }
import ./state { State }

export query current(_: User, db: State) -> Limits { db.limits }

// allow(mass-assignment): the lead is meant to set both limits.
export mutation set(_: Staff, edit db: State, change: Edit<Limits>) -> Limits {
  db.limits = change.over(db.limits)
  db.limits
}

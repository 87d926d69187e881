// The two limits that every area has to meet. The whole team sees them, and the lead sets them.
import calls { Edit }
import server/backend { Staff, Tx, User }
import ../share/disclosure { Limits }
import ./history
import ./state { State }

export query current(_: User, db: State) -> Limits { db.limits }

// allow(mass-assignment): the lead is meant to set both limits.
export mutation set(_: Staff, edit db: State, edit tx: Tx, change: Edit<Limits>) -> Limits {
  next = change.over(db.limits)
  summary: Text = "The limits were set to {next.min_owners} owners and {next.max_share}%"
  _ = history.record(edit db, edit tx, :limits(next), summary, changed => { changed.limits = next })
  next
}

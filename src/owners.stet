// The owners. The whole team shares one list of their names, so that nobody is counted twice.
import calls
import server/backend { Tx, User }
import ../share/names { Name }
import ./records { Listing }
import ./state { State }

export query all_names(_: User, db: State) -> List<Text> {
  db.owners.all_by(it => it.name).map(row => Text(row.value().name))
}

// A name that's mistyped, or out of date, would split one owner in two. So a new one has to be
// confirmed.
pub fn find_or_add(edit db: State, edit tx: Tx, name: Name, may_add: Bool) -> Text {
  if db.owners.find(it => it.name, names.key_of(name)) is some((id, _)) { return id }
  if not may_add {
    fail calls.invalid("{name} isn't on the list of owners. Pick one, or confirm that they're new.")
  }

  id = tx.new_id()
  db.owners.insert(id, Listing { name: names.tidied(name) })
  id
}

pub fn remove_if_unused(edit db: State, id: Str) {
  if db.boats.count_by(it => it.owner, id) == 0 { db.owners.remove(id) }
}

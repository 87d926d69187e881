// The fishing areas, which the whole team shares.
import calls
import server/backend { Tx, User }
import ../share/names { Name }
import ./records { Listing }
import ./state { State }

pub data Area { key id: Text, name: Name }

export query list(_: User, db: State) -> List<Area> {
  db.areas.all_by(it => it.name).map(row => Area { id: row.key(), name: row.value().name })
}

export mutation add(_: User, edit db: State, edit tx: Tx, name: Name) -> Text {
  if db.areas.find(it => it.name, names.key_of(name)) is some((_, area)) {
    fail calls.invalid("{area.name} is already on the list.", field: "name")
  }

  id = tx.new_id()
  db.areas.insert(id, Listing { name: names.tidied(name) })
  id
}

// The fishing areas, which the whole team shares.
import calls { Edit, Seen }
import server/backend { Staff, Tx, User }
import ../share/names { AreaName }
import ./records { AreaListing }
import ./state { State }

pub data Area { key id: Text, name: AreaName }

export query list(_: User, db: State) -> List<Area> {
  db.areas.all_by(it => it.name).map(row => Area { id: row.key(), name: row.value().name })
}

export mutation add(_: User, edit db: State, edit tx: Tx, name: AreaName) -> Text {
  id = tx.new_id()
  db.areas.insert(id, checked_listing(db, id, name))
  id
}

export mutation rename(_: Staff, edit db: State, id: Text, name: Edit<AreaName>) -> AreaName {
  renamed = checked_listing(db, id, name.over(find(db, id).name))
  db.areas.put(id, renamed)
  renamed.name
}

export mutation remove(_: Staff, edit db: State, seen: Seen<Area>) {
  area = find(db, seen.value.id)
  seen.check_unchanged(area)
  if db.releases.count_by(it => it.area, area.id) > 0 {
    fail calls.invalid("{area.name} has been published, so it stays on the list.")
  }

  if db.boats.count_by(it => it.area, area.id) > 0 {
    fail calls.invalid("There are boats that fish in {area.name}. Take it off them first.")
  }

  db.areas.remove(area.id)
}

pub fn find(db: State, id: Str) -> Area {
  listing = db.areas.get(id) else fail calls.not_found("That area isn't on the list any more.")
  Area { id, name: listing.name }
}

fn checked_listing(db: State, id: Str, name: AreaName) -> AreaListing {
  if db.areas.find(it => it.name, names.area_key_of(name)) is some((other_id, other))
      and other_id != id {
    fail calls.invalid("{other.name} is already on the list.")
  }

  AreaListing { name: names.tidied_area(name) }
}

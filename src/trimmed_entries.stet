// Trims an entry in an owner's history to what `sees_whole_entry` says that a user may have of it.
part of access

// `known` has the areas where the user knows that this owner fishes.
fn shown_answer(db: State, user: User, id: Str, owner_id: Str, known: Set<Text>) -> OpenEvent {
  proved require every area_id in known { looks_after_in(db, user, area_id, owner_id) }
  claim result.id == id and result.is_fit_for(user, db, owner_id)

  saved = saved_event(db, id)
  if sees_whole_entry(user, saved.maker_id) { return saved }

  event = saved.record
  gained_ids = event.gained_ids.filter(area_id => known.has(area_id))
  lost_ids = event.lost_ids.filter(area_id => known.has(area_id))
  record = Event {
    ..event,
    note: "",
    gained: db.area_names(gained_ids),
    lost: db.area_names(lost_ids),
    gained_ids,
    lost_ids,
  }

  OpenEvent { ..saved, record }
}

fn saved_event(db: State, id: Str) -> OpenEvent {
  claim result.id == id
    and db.events.row(id) is some(stored)
    and result.maker_id == stored.owner
    and identical(result.record, records.inside(stored))

  stored = db.events.get(id) else panic("an index found this entry")
  record = stored.read(private_rows.read_as(stored.owner)) else never
  OpenEvent { id, maker_id: stored.owner, record }
}

// Returns the ids of the areas where a liaison's confirmed boats of this owner fish.
fn areas_fished_by(db: State, user: User, owner_id: Str) -> Set<Text> {
  claim every id: Text {
    if result.has(id) { looks_after_in(db, user, id, owner_id) }
  }

  rows = db.boats.all_with_key(it => it.confirmed, (user.id, owner_id)).values()
  own = rows.filter_map(stored => open_boat(user, stored))
  prove every record in own {
    any stored in rows { identical(record, records.inside(stored)) }
  }

  prove every record in own {
    every id, _ in record.catches { looks_after_in(db, user, id, owner_id) }
  }

  area_ids = own.flat_map(record => record.catches.keys())
  prove every id in area_ids { looks_after_in(db, user, id, owner_id) }
  Set.of(area_ids)
}

// ## What the history is proved to have

spec fn is_answer_among(db: State, event_id: Text, owner_ids: [Text]) -> Bool {
  db.events.row(event_id) is some(stored)
    and records.inside(stored).answer_of is some(id)
    and owner_ids.has(id)
}

// Whether it's worded as it was saved. A colleague's entry also has no note, and names only areas
// that it changed, and where the liaison's own boat shows the owner.
spec fn OpenEvent.is_fit_for(self, user: User, db: State, owner_id: Text) -> Bool {
  stored = db.events.row(@id) else return false
  saved = records.inside(stored)
  if user.role >= Role.lead.rank() or stored.owner == user.id { return identical(@record, saved) }
  @record.summary == saved.summary
    and @record.note == ""
    and are_known_among(saved.gained_ids, @record.gained, db, user, owner_id)
    and are_known_among(saved.lost_ids, @record.lost, db, user, owner_id)
}

spec fn are_known_among(
  area_ids: [Text],
  area_names: [Text],
  db: State,
  user: User,
  owner_id: Text,
) -> Bool {
  every name in area_names {
    any id in area_ids {
      db.areas.row(id)?.name == name and looks_after_in(db, user, id, owner_id)
    }
  }
}

// The owners. The whole team shares one list of their names, so that nobody is counted twice.
import calls { Edit, Seen }
import fields
import server/backend { Staff, Tx, User }
import server/private_rows { Private }
import ../share/consent { Answer }
import ../share/disclosure { Tonnes }
import ../share/names { Name }
import ./access
import ./answers { Standing, standing_of }
import ./history
import ./records { Boat, OwnerListing }
import ./state { State }

// `boats` and `tonnes` cover only the boats that the user may open.
pub data OwnerRow { key id: Text, name: Text, answer: Answer, boats: Text, tonnes: Tonnes }

pub OwnerRow is fields.Fields

export query list(user: User, db: State) -> List<OwnerRow> {
  access.owner_ids(db, user).map(id => {
    Standing { name, answer, .. } = standing_of(db, user, id)
    boats = access.boats_owned_by(db, user, id)
    OwnerRow {
      id,
      name,
      answer,
      boats: boats.map(boat => Text(boat.record.name)).sorted().join(", "),
      tonnes: boats.sum(boat => boat.record.total_catch()),
    }
  })
}

export query one(user: User, db: State, id: Text) -> Standing { standing_of(db, user, id) }

export query all_names(_: User, db: State) -> List<Text> {
  db.owners.all_by(it => it.name).map(row => Text(row.value().name))
}

// A boat that the user enters for any other listed owner will wait.
export query own_names(user: User, db: State) -> List<Text> {
  access.owner_ids(db, user).map(id => Text(db.owner_name(id)))
}

export mutation rename(
  lead: Staff,
  edit db: State,
  edit tx: Tx,
  id: Text,
  name: Edit<Name>,
) -> Name {
  old_name = standing_of(db, User.of_staff(lead), id).name
  new_name = names.tidied(name.over(old_name))
  if db.owners.find(it => it.any_name, names.key_of(new_name)) is some((other_id, other))
      and other_id != id {
    fail calls.invalid("{other.name} is already on the list. If they're one owner, merge them.")
  }

  _ = history.record(
    edit db,
    edit tx,
    :renaming(id),
    "{old_name} was renamed {new_name}",
    changed => { changed.owners.put(id, OwnerListing { name: new_name }) },
  )

  new_name
}

// Moves the boats of an owner who was entered twice to their other entry.
export mutation merge(
  lead: Staff,
  edit db: State,
  edit tx: Tx,
  seen: Seen<Standing>,
  kept_id: Text,
) {
  user = User.of_staff(lead)
  (extra, kept) = (standing_of(db, user, seen.value.owner_id), standing_of(db, user, kept_id))
  seen.check_unchanged(extra)
  check_can_merge(extra, kept)
  moving = access.boats_owned_by(db, user, extra.owner_id)
  _ = history.record(
    edit db,
    edit tx,
    :merge(extra.owner_id, kept_id),
    "{extra.name} was merged into {kept.name}",
    changed => {
      move_boats(edit changed, moving, kept_id)
      changed.replies.remove(extra.owner_id)
      changed.owners.remove(extra.owner_id)
    },
  )
}

fn move_boats(edit db: State, moving: [access.OpenBoat], owner_id: Str) {
  proved require every boat in moving { boat.is_saved_in(db) }
  claim identical(db, State { ..old db, boats: db.boats })
  claim are_moved_to(owner_id, moving, old db, db)

  for done, boat in moving {
    invariant are_moved_to(owner_id, moving[..done], old db, db)

    db.boats.put(boat.id, Private(boat.liaison_id, Boat { ..boat.record, owner_id }))
  }
}

spec fn are_moved_to(
  owner_id: Text,
  moved: [access.OpenBoat],
  before: State,
  after: State,
) -> Bool {
  every id: Text {
    if moved.any(boat => boat.id == id) {
      before.boats.row(id) is some(was)
        and after.boats.row(id) is some(now)
        and now.owner == was.owner
        and identical(records.inside(now), Boat { ..records.inside(was), owner_id })
    } else {
      identical(after.boats.row(id), before.boats.row(id))
    }
  }
}

fn check_can_merge(extra: Standing, kept: Standing) {
  if extra.owner_id == kept.owner_id { fail calls.invalid("Pick a different owner.") }
  if extra.answer != kept.answer {
    difference: Text =
      "{extra.name} is down as {extra.answer.name}, but {kept.name} as {kept.answer.name}."
    fail calls.invalid("{difference} Find out which is right, and record it for both first.")
  }
}

// A name that's mistyped, or out of date, would split one owner in two. So a new one has to be
// confirmed. Returns the owner's id, and whether they were added.
pub fn find_or_add(edit db: State, edit tx: Tx, name: Name, may_add: Bool) -> (Text, Bool) {
  claim if succeeds {
    db.owners.has(result.0) and result.1 == not (old db).owners.has(result.0)
  }

  if db.owners.find(it => it.any_name, names.key_of(name)) is some((id, _)) { return (id, false) }
  if not may_add {
    fail calls.invalid("{name} isn't on the list of owners. Pick one, or confirm that they're new.")
  }

  id = tx.new_id()
  db.owners.insert(id, OwnerListing { name: names.tidied(name) })
  (id, true)
}

// An owner who has answered stays, so that a refusal isn't forgotten, and so does one who stands for
// someone merged into them. Call this only for a user who looked after them, since anyone else could
// then enter them as new, and answer for them.
pub fn remove_if_unused(edit db: State, id: Str) {
  claim identical(db, State { ..old db, owners: db.owners })
  claim every boat_id: Text {
    if db.boats.row(boat_id) is some(stored)
        and (old db).owners.has(records.inside(stored).owner_id) {
      db.owners.has(records.inside(stored).owner_id)
    }
  }

  if not db.has_boats(id) and not db.replies.has(id) and not db.was_kept(id) { db.owners.remove(id) }
}

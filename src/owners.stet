// The owners. The whole team shares one list of their names, so that nobody is counted twice.
import calls { Edit, Seen }
import fields
import server/backend { Staff, Tx, User }
import server/private_rows { Private }
import ../share/consent { Answer }
import ../share/disclosure { Tonnes }
import ../share/names { Name }
import ./access
import ./answers { Standing, standing_of }
import ./history
import ./records { Boat, OwnerListing }
import ./state { State }

// `boats` and `tonnes` cover only the boats that the user may open.
pub data OwnerRow { key id: Text, name: Text, answer: Answer, boats: Text, tonnes: Tonnes }

pub OwnerRow is fields.Fields

export query list(user: User, db: State) -> List<OwnerRow> {
  access.owner_ids(db, user).map(id => {
    Standing { name, answer, .. } = standing_of(db, user, id)
    boats = access.boats_owned_by(db, user, id)
    OwnerRow {
      id,
      name,
      answer,
      boats: boats.map(boat => Text(boat.record.name)).sorted().join(", "),
      tonnes: boats.sum(boat => boat.record.total_catch()),
    }
  })
}

export query one(user: User, db: State, id: Text) -> Standing { standing_of(db, user, id) }

export query all_names(_: User, db: State) -> List<Text> {
  db.owners.all_by(it => it.name).map(row => Text(row.value().name))
}

// `owner` is the current name of the owner whom `name` means.
pub data KnownName { name: Text, owner: Text }

export query merged_names(_: User, db: State) -> List<KnownName> {
  db.owners.all().values().flat_map(listing => {
    others = listing.merged_names.keys().filter(name => name != listing.name)
    others.map(name => KnownName { name, owner: listing.name })
  })
}

// A boat that the user enters for any other listed owner will wait.
export query own_names(user: User, db: State) -> List<Text> {
  access.owner_ids(db, user).map(id => Text(db.owner_name(id)))
}

export mutation rename(
  lead: Staff,
  edit db: State,
  edit tx: Tx,
  id: Text,
  name: Edit<Name>,
) -> Name {
  old_name = standing_of(db, User.of_staff(lead), id).name
  new_name = names.tidied(name.over(old_name))
  check_is_free(db, id, new_name)
  renamed = OwnerListing { ..listing_of(db, id), name: new_name }
  _ = history.record(
    edit db,
    edit tx,
    :renaming(id),
    "{old_name} was renamed {new_name}",
    changed => { changed.owners.put(id, renamed) },
  )

  new_name
}

fn check_is_free(db: State, owner_id: Str, name: Name) {
  key = names.key_of(name)
  (other_id, other) = db.owners.find(it => it.any_name, key) else return
  if other_id == owner_id { return }
  reason: Text = if names.key_of(other.name) == key {
    "{other.name} is already on the list."
  } else {
    "{name} was merged into {other.name}."
  }

  fail calls.invalid("{reason} If they're one owner, merge them.")
}

fn listing_of(db: State, id: Str) -> OwnerListing {
  db.owners.get(id) else panic("an owner who has a standing is on the list")
}

// Moves the boats and the names of an owner who was entered twice to their other entry.
export mutation merge(
  lead: Staff,
  edit db: State,
  edit tx: Tx,
  seen: Seen<Standing>,
  kept_id: Text,
) {
  user = User.of_staff(lead)
  (extra, kept) = (standing_of(db, user, seen.value.owner_id), standing_of(db, user, kept_id))
  seen.check_unchanged(extra)
  check_can_merge(extra, kept)
  moving = access.boats_owned_by(db, user, extra.owner_id)
  _ = history.record(
    edit db,
    edit tx,
    :merge(extra.owner_id, kept_id),
    "{extra.name} was merged into {kept.name}",
    changed => {
      move_boats(edit changed, moving, kept_id)
      changed.replies.remove(extra.owner_id)
      join_listings(edit changed, extra.owner_id, kept_id)
    },
  )
}

// Takes the extra owner off the list, and gives all their names to the kept one. The claims keep
// the table's index out of the proofs of the store's rules.
fn join_listings(edit db: State, extra_id: Str, kept_id: Str) {
  proved require extra_id != kept_id
  claim identical(db, State { ..old db, owners: db.owners }) and not db.owners.has(extra_id)
  claim every id: Text {
    id == extra_id or id == kept_id or identical(db.owners.row(id), (old db).owners.row(id))
  }

  claim (old db).owners.row(extra_id) is some(extra)
    and (old db).owners.row(kept_id) is some(kept)
    and db.owners.row(kept_id) is some(joined)
    and joined.merged_names.has(extra.name)
    and (every name in extra.merged_names { joined.merged_names.has(name) })
    and every name in kept.merged_names { joined.merged_names.has(name) }

  extra = listing_of(db, extra_id)
  var kept = listing_of(db, kept_id)
  for name in extra.merged_names { _ = kept.merged_names.add(name) }
  _ = kept.merged_names.add(extra.name)
  db.owners.remove(extra_id)
  db.owners.put(kept_id, kept)
}

fn move_boats(edit db: State, moving: [access.OpenBoat], owner_id: Str) {
  proved require every boat in moving { boat.is_saved_in(db) }
  claim identical(db, State { ..old db, boats: db.boats })
  claim are_moved_to(owner_id, moving, old db, db)

  for done, boat in moving {
    invariant are_moved_to(owner_id, moving[..done], old db, db)

    db.boats.put(boat.id, Private(boat.liaison_id, Boat { ..boat.record, owner_id }))
  }
}

spec fn are_moved_to(
  owner_id: Text,
  moved: [access.OpenBoat],
  before: State,
  after: State,
) -> Bool {
  every id: Text {
    if moved.any(boat => boat.id == id) {
      before.boats.row(id) is some(was)
        and after.boats.row(id) is some(now)
        and now.owner == was.owner
        and identical(records.inside(now), Boat { ..records.inside(was), owner_id })
    } else {
      identical(after.boats.row(id), before.boats.row(id))
    }
  }
}

fn check_can_merge(extra: Standing, kept: Standing) {
  if extra.owner_id == kept.owner_id { fail calls.invalid("Pick a different owner.") }
  if extra.answer != kept.answer {
    difference: Text =
      "{extra.name} is down as {extra.answer.name}, but {kept.name} as {kept.answer.name}."
    fail calls.invalid("{difference} Find out which is right, and record it for both first.")
  }
}

// A name that's mistyped, or out of date, would split one owner in two. So a new one has to be
// confirmed, and a merged one means the kept owner. Returns the owner's id, and whether they were
// added.
pub fn find_or_add(edit db: State, edit tx: Tx, name: Name, may_add: Bool) -> (Text, Bool) {
  claim if succeeds {
    db.owners.has(result.0) and result.1 == not (old db).owners.has(result.0)
  }

  if db.owners.find(it => it.any_name, names.key_of(name)) is some((id, _)) { return (id, false) }
  if not may_add {
    fail calls.invalid("{name} isn't on the list of owners. Pick one, or confirm that they're new.")
  }

  id = tx.new_id()
  db.owners.insert(id, OwnerListing { name: names.tidied(name) })
  (id, true)
}

// An owner who has answered stays, so that a refusal isn't forgotten, and so does one who stands
// for someone merged into them. Call this only for a user who looked after them, since anyone else
// could then enter them as new, and answer for them.
pub fn remove_if_unused(edit db: State, id: Str) {
  claim identical(db, State { ..old db, owners: db.owners })
  claim every boat_id: Text {
    if db.boats.row(boat_id) is some(stored)
        and (old db).owners.has(records.inside(stored).owner_id) {
      db.owners.has(records.inside(stored).owner_id)
    }
  }

  if not db.has_boats(id) and not db.replies.has(id) and not db.was_kept(id) {
    db.owners.remove(id)
  }
}

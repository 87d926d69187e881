// The boats, each of which is looked after by one liaison.
import calls { Edit, Seen }
import fields
import server/backend { Staff, Tx, User }
import server/private_rows { Private }
import ../share/disclosure { Tonnes }
import ../share/figures { weight }
import ../share/names { Name }
import ./access { OpenBoat }
import ./account
import ./history
import ./owners
import ./records { Boat, ShortText, YearlyCatch }
import ./roles
import ./state { State }

pub data AreaCatch { key area_id: Text, tonnes: YearlyCatch }

// What the form for a boat edits.
pub data Details {
  name: Name,
  registration: ShortText = "",
  port: ShortText = "",
  contact: ShortText = "",
  owner: Name,
  catches: List<AreaCatch>,

  // This is only compared, so that an owner who has taken another's name counts as a change.
  saved_owner_id: Text = "",
}

pub data ShownBoat { id: Text, details: Details, is_waiting: Bool }

// The ids are here so that a lead decides on the owner and the liaison whom they saw, and no
// namesake.
pub data BoatRow {
  key id: Text,
  name: Text,
  registration: Text,
  port: Text,
  contact: Text,
  owner: Text,
  owner_id: Text,
  areas: Text,
  tonnes: Tonnes,
  liaison: Text,
  liaison_id: Text,
  is_waiting: Bool,
}

pub BoatRow is fields.Fields

export query list(user: User, db: State) -> List<BoatRow> {
  access.boats(db, user).map(boat => row_of(db, boat))
}

export query owned_by(user: User, db: State, owner_id: Text) -> List<BoatRow> {
  access.boats_owned_by(db, user, owner_id).map(boat => row_of(db, boat))
}

export query one(user: User, db: State, id: Text) -> ShownBoat {
  shown(db, id, access.boat(db, user, id).record)
}

export mutation add(
  user: User,
  edit db: State,
  edit tx: Tx,
  details: Details,
  is_new_owner: Bool = false,
) -> Text {
  id = tx.new_id()
  record = checked_record(edit db, edit tx, user, id, details, is_new_owner)
  _ = history.record(
    edit db,
    edit tx,
    :boat(id),
    "{record.name} was added",
    describe(db, record),
    changed => { changed.boats.insert(id, Private(user.id, record)) },
  )

  id
}

export mutation update(
  user: User,
  edit db: State,
  edit tx: Tx,
  id: Text,
  change: Edit<Details>,
  is_new_owner: Bool = false,
) -> Details {
  saved = access.boat(db, user, id)
  was_own_owner = access.looks_after(db, user, saved.record.owner_id)
  details = change.over(details_of(db, saved.record))
  record = checked_record(edit db, edit tx, user, id, details, is_new_owner, earlier: saved.record)
  save(
    edit db,
    edit tx,
    OpenBoat { ..saved, record },
    "{record.name} was changed",
    describe(db, record),
  )
  if was_own_owner { owners.remove_if_unused(edit db, saved.record.owner_id) }
  details_of(db, record)
}

export mutation remove(user: User, edit db: State, edit tx: Tx, seen: Seen<ShownBoat>) {
  OpenBoat { id, record, .. } = access.boat(db, user, seen.value.id)
  seen.check_unchanged(shown(db, id, record))
  was_own_owner = access.looks_after(db, user, record.owner_id)
  _ = history.record(
    edit db,
    edit tx,
    :boat(id),
    "{record.name} was removed",
    describe(db, record),
    changed => { changed.boats.remove(id) },
  )

  if was_own_owner { owners.remove_if_unused(edit db, record.owner_id) }
}

export mutation hand_over(
  lead: Staff,
  edit db: State,
  edit tx: Tx,
  seen: Seen<List<BoatRow>>,
  liaison_id: Text,
) {
  moving = ticked_boats(db, lead, seen)
  if moving.is_empty() { fail calls.invalid("Tick the boats to hand over first.") }
  if tx.members.get(liaison_id)?.disabled != false {
    fail calls.invalid("That person is no longer on the team.")
  }

  summary: Text =
    "{account.name_of(db, liaison_id)} was handed {moving.size.with_noun("boat", "boats")}"
  _ = history.record(
    edit db,
    edit tx,
    :hand_over(ids_of(moving), liaison_id),
    summary,
    seen.value.map(row => row.name).join(", "),
    changed => give_to(edit changed, moving, liaison_id),
  )
}

fn ticked_boats(db: State, lead: Staff, seen: Seen<List<BoatRow>>) -> List<OpenBoat> {
  claim if succeeds {
    result.size == seen.value.size and every i in 0..result.size {
      result[i].is_saved_in(db)
        and result[i].id == seen.value[i].id
        and result[i].liaison_id == seen.value[i].liaison_id
        and result[i].record.owner_id == seen.value[i].owner_id
    }
  }

  ticked = seen.value.map(row => access.boat(db, User.of_staff(lead), row.id))
  seen.check_unchanged(
    ticked.map(boat => row_of(db, boat)),
    "One of those boats has changed since you ticked it. Cancel, and tick them again.",
  )
  ticked
}

// Replaces a boat, and records that. The claims sum it up for the proofs of the store's rules.
pub fn save(edit db: State, edit tx: Tx, boat: OpenBoat, summary: Str, note: Str) {
  claim identical(db, State { ..old db, boats: db.boats, events: db.events })
  claim boat.is_saved_in(db) and every id: Text {
    id == boat.id or identical(db.boats.row(id), (old db).boats.row(id))
  }

  claim db.events.size() > (old db).events.size()
  claim every id: Text {
    identical(db.events.row(id), (old db).events.row(id))
      or (not (old db).events.has(id)
        and db.events.row(id) is some(stored)
        and is_entry_for(boat.id, stored, tx))
  }

  _ = history.record(edit db, edit tx, :boat(boat.id), summary, note, changed => {
    changed.boats.put(boat.id, Private(boat.liaison_id, boat.record))
  })
}

spec fn is_entry_for(boat_id: Text, stored: Private<records.Event>, tx: Tx) -> Bool {
  entry = records.inside(stored)
  stored.owner == tx.user_id
    and entry.at == tx.now
    and entry.answer_of is none
    and entry.subject is some(:boat(id))
    and id == boat_id
}

fn ids_of(boats: [OpenBoat]) -> Set<Text> {
  claim every boat in boats { result.has(boat.id) }

  Set.of(boats.map(boat => Text(boat.id)))
}

fn give_to(edit db: State, moving: [OpenBoat], liaison_id: Str) {
  proved require every boat in moving { boat.is_saved_in(db) }
  claim identical(db, State { ..old db, boats: db.boats })
  claim are_given_to(liaison_id, moving, old db, db)

  for done, boat in moving {
    invariant are_given_to(liaison_id, moving[..done], old db, db)

    db.boats.put(boat.id, Private(liaison_id, Boat { ..boat.record, is_waiting: false }))
  }
}

spec fn are_given_to(liaison_id: Text, moved: [OpenBoat], before: State, after: State) -> Bool {
  every id: Text {
    if moved.any(boat => boat.id == id) {
      before.boats.row(id) is some(was)
        and after.boats.row(id) is some(now)
        and now.owner == liaison_id
        and identical(records.inside(now), Boat { ..records.inside(was), is_waiting: false })
    } else {
      identical(after.boats.row(id), before.boats.row(id))
    }
  }
}

// Turns what was typed into a row to save under `id`, and adds its owner if they're new.
fn checked_record(
  edit db: State,
  edit tx: Tx,
  user: User,
  id: Str,
  details: Details,
  is_new_owner: Bool,
  earlier: Boat? = none,
) -> Boat {
  claim if succeeds { db.owners.has(result.owner_id) }
  claim identical(db, State { ..old db, owners: db.owners })
  claim if succeeds {
    result.is_waiting
      == if earlier is some(was) and was.owner_id == result.owner_id {
        was.is_waiting
      } else {
        user.role < roles.Role.lead.rank()
          and (old db).owners.has(result.owner_id)
          and not (old db).has_confirmed_boat_of(user.id, result.owner_id)
      }
  }

  Details { name, registration, port, contact, owner, catches, .. } = details
  if db.boats.find(it => it.registration, names.key_of(registration)) is some((other_id, _))
      and other_id != id {
    fail calls.invalid(
      "The team has already entered a boat with that registration.",
      field: "registration",
    )
  }

  (owner_id, is_new) = owners.find_or_add(edit db, edit tx, owner, may_add: is_new_owner)
  is_waiting = if earlier is some(was) and was.owner_id == owner_id {
    was.is_waiting
  } else {
    not is_new and not access.looks_after(db, user, owner_id)
  }

  Boat {
    name: names.tidied(name),
    registration,
    port,
    contact,
    owner_id,
    catches: checked_catches(db, catches),
    is_waiting,
  }
}

fn checked_catches(db: State, lines: [AreaCatch]) -> Map<Text, YearlyCatch> {
  if lines.is_empty() {
    fail calls.invalid("Add at least one area where this boat fishes.")
  }

  if not lines.all(line => db.areas.has(line.area_id)) {
    fail calls.invalid(
      "One of those areas has been removed. Take it off this boat, and save again."
    )
  }

  catches = Map.of(lines, line => (line.area_id, line.tonnes))
  if catches.size < lines.size { fail calls.invalid("Enter each area only once.") }
  catches
}

fn describe(db: State, boat: Boat) -> Text {
  catches = boat.catches.map((area_id, tonnes) => "{db.area_name(area_id)} {weight(tonnes)}")
  "Owned by {db.owner_name(boat.owner_id)}. {catches.join(", ")}."
}

fn shown(db: State, id: Str, boat: Boat) -> ShownBoat {
  ShownBoat { id, details: details_of(db, boat), is_waiting: boat.is_waiting }
}

fn details_of(db: State, boat: Boat) -> Details {
  Details {
    name: boat.name,
    registration: boat.registration,
    port: boat.port,
    contact: boat.contact,
    owner: db.owner_name(boat.owner_id),
    catches: boat.catches.map((area_id, tonnes) => AreaCatch { area_id, tonnes }),
    saved_owner_id: boat.owner_id,
  }
}

pub fn row_of(db: State, boat: OpenBoat) -> BoatRow {
  record = boat.record
  BoatRow {
    id: boat.id,
    name: record.name,
    registration: record.registration,
    port: record.port.trim(),
    contact: record.contact,
    owner: db.owner_name(record.owner_id),
    owner_id: record.owner_id,
    areas: record.catches.keys().map(id => Text(db.area_name(id))).sorted().join(", "),
    tonnes: record.total_catch(),
    liaison: account.name_of(db, boat.liaison_id),
    liaison_id: boat.liaison_id,
    is_waiting: record.is_waiting,
  }
}

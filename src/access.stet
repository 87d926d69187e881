// Who may see and do what. Queries and mutations get private rows from these functions, and don't
// test the user themselves.
part trimmed_entries

import calls
import server/backend { User }
import server/private_rows { Private }
import ../share/disclosure { Tonnes }
import ./merges { is_lineage }
import ./records { Boat, Event, Release, Reply }
import ./roles { Role, is_lead }
import ./state { State }

// ## Boats
// Whoever may open a boat may also change it.

pub data OpenBoat { id: Text, liaison_id: Text, record: Boat }

// Whether this is the boat as it's saved.
pub spec fn OpenBoat.is_saved_in(self, db: State) -> Bool {
  db.boats.row(@id) is some(stored)
    and stored.owner == @liaison_id
    and identical(records.inside(stored), @record)
}

pub fn open_boat(user: User, stored: Private<Boat>) -> read Boat? {
  from stored

  claim (result is not none) == (stored.owner == user.id or user.role >= Role.lead.rank())
  claim if result is some(record) { identical(record, records.inside(stored)) }

  stored.read(private_rows.read_as(if is_lead(user.role) { stored.owner } else { user.id }))
}

// A colleague's boat gets the same refusal as one that doesn't exist.
pub fn boat(db: State, user: User, id: Str) -> OpenBoat {
  claim succeeds
    == (db.boats.row(id) is some(stored)
      and (stored.owner == user.id or user.role >= Role.lead.rank()))
  claim if succeeds { result.id == id and result.is_saved_in(db) }

  if db.boats.get(id) is some(stored) and open_boat(user, stored) is some(record) {
    return OpenBoat { id, liaison_id: stored.owner, record }
  }

  fail calls.not_found("That boat isn't on your list. It may have been removed or handed over.")
}

pub fn boats(db: State, user: User) -> List<OpenBoat> {
  ids = if is_lead(user.role) {
    db.boats.all().keys()
  } else {
    db.boats.all_with_key(it => it.liaison, user.id).keys()
  }

  ids.map(id => boat(db, user, id))
}

pub fn boats_owned_by(db: State, user: User, owner_id: Str) -> List<OpenBoat> {
  claim if succeeds {
    every found in result { found.is_saved_in(db) and found.record.owner_id == owner_id }
  }

  // So a merge leaves none behind.
  claim if succeeds and user.role >= Role.lead.rank() {
    every id: Text {
      if db.boats.row(id) is some(stored) and records.inside(stored).owner_id == owner_id {
        result.any(found => found.id == id)
      }
    }
  }

  ids = if is_lead(user.role) {
    db.boats.all_with_key(it => it.owner, owner_id).keys()
  } else {
    db.boats.all_with_key(it => it.liaison_and_owner, (user.id, owner_id)).keys()
  }

  ids.map(id => boat(db, user, id))
}

// ## Owners
// A liaison looks after an owner through a confirmed boat. Whoever may see an owner's answer may
// also record one.

pub fn looks_after(db: State, user: User, owner_id: Str) -> Bool {
  db.owners.has(owner_id) and (is_lead(user.role) or db.has_confirmed_boat_of(user.id, owner_id))
}

pub fn owner_ids(db: State, user: User) -> List<Text> {
  db.owners.all().keys().filter(id => looks_after(db, user, id))
}

pub fn latest_reply(db: State, user: User, owner_id: Str) -> Reply? {
  spec may_see = user.role >= Role.lead.rank() or db.has_confirmed_boat_of(user.id, owner_id)
  claim succeeds == (may_see and db.owners.has(owner_id))
  claim if succeeds {
    result == db.replies.row(owner_id).map(stored => records.inside(stored))
  }

  if not looks_after(db, user, owner_id) {
    fail calls.not_found("That owner isn't on your list. They may have been merged with another.")
  }

  stored = try db.replies.get(owner_id)
  stored.read(private_rows.read_as(stored.owner))
}

// ## Areas

// A liaison could subtract their own boats from a total, and be left with a colleague's.
pub fn sees_shares(user: User) -> Bool { is_lead(user.role) }

// Returns the catch of each owner whom the user looks after in an area, from just the boats that
// they may open. One that waits adds to a catch, but doesn't put its owner here.
pub fn catches_in(db: State, user: User, area_id: Str) -> Map<Text, Tonnes> {
  claim every id: Text { result.has(id) == looks_after_in(db, user, area_id, id) }

  var catches = Map<Text, Tonnes>(), own = Set<Text>()
  boat_ids = db.boats.all_with_key(it => it.area, area_id).keys()
  for at, boat_id in boat_ids {
    invariant every id: Text {
      own.has(id) == any i in 0..at {
        db.boats.row(boat_ids[i]) is some(stored) and looks_after_by(user, stored, area_id, id)
      }
    }

    invariant every id in own { catches.has(id) }

    if catch_in(db, user, boat_id, area_id) is some((owner_id, tonnes, is_waiting)) {
      catches.get_or_insert(owner_id, 0) += tonnes
      if is_lead(user.role) or not is_waiting { _ = own.add(owner_id) }
    }
  }

  catches.retain((id, _) => own.has(id))
  catches
}

// Returns a boat's owner, its catch here and whether it waits. This doesn't copy the boat, which
// may have many areas.
fn catch_in(db: State, user: User, boat_id: Str, area_id: Str) -> (Text, Tonnes, Bool)? {
  claim every id: Text {
    (result is some((owner_id, _, is_waiting))
        and owner_id == id
        and (is_lead(user.role) or not is_waiting))
      == (db.boats.row(boat_id) is some(stored) and looks_after_by(user, stored, area_id, id))
  }

  try db.boats.read(boat_id, stored => {
    record = try open_boat(user, stored)
    some((Text(record.owner_id), Tonnes(try record.catches.get(area_id)), record.is_waiting))
  })
}

// Whether the user looks after this owner by a boat that fishes in this area.
pub spec fn looks_after_in(db: State, user: User, area_id: Text, owner_id: Text) -> Bool {
  any id: Text {
    db.boats.row(id) is some(stored) and looks_after_by(user, stored, area_id, owner_id)
  }
}

spec fn looks_after_by(user: User, stored: Private<Boat>, area_id: Text, owner_id: Text) -> Bool {
  (user.role >= Role.lead.rank()
      or (stored.owner == user.id and not records.inside(stored).is_waiting))
    and records.inside(stored).owner_id == owner_id
    and records.inside(stored).catches.has(area_id)
}

// ## Releases

pub fn open_release(user: User, stored: Private<Release>) -> read Release? {
  from stored

  claim (result is not none) == (user.role >= Role.lead.rank())
  claim if result is some(release) { identical(release, records.inside(stored)) }

  if not is_lead(user.role) { return none }
  stored.read(private_rows.read_as(stored.owner))
}

// ## History

pub data OpenEvent { id: Text, maker_id: Text, record: Event }

// The team's activity is for a lead alone.
pub fn open_event(user: User, stored: Private<Event>) -> Event? {
  claim (result is not none) == (user.role >= Role.lead.rank())

  if not is_lead(user.role) { return none }
  try stored.read(private_rows.read_as(stored.owner))
}

// Returns the answers of an owner whom the user looks after, and of those merged into them, newest
// first.
pub fn answer_history(db: State, user: User, owner_id: Str) -> List<OpenEvent> {
  claim result.is_empty()
    or user.role >= Role.lead.rank()
    or db.has_confirmed_boat_of(user.id, owner_id)
  claim every shown in result { shown.is_fit_for(user, db, owner_id) }
  claim any owner_ids: List<Text> {
    is_lineage(db, owner_id, owner_ids)
      and every shown in result { is_answer_among(db, shown.id, owner_ids) }
  }

  if not looks_after(db, user, owner_id) {
    prove is_lineage(db, owner_id, [owner_id])
    return []
  }

  owner_ids = merges.lineage_of(db, owner_id)
  ids = owner_ids.flat_map(id => db.events.all_with_key(it => it.answer_of, id).keys())
  prove every id in ids { is_answer_among(db, id, owner_ids) }
  known = areas_fished_by(db, user, owner_id)
  ids.sorted().reversed().map(id => shown_answer(db, user, id, owner_id, known))
}

// Anyone else doesn't get the entry's note, which might be about a colleague's boats. They're told
// what it did to an area only if their own confirmed boat of that owner fishes there.
fn sees_whole_entry(user: User, maker_id: Str) -> Bool { is_lead(user.role) or maker_id == user.id }

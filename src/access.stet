// Who may see and do what. Queries and mutations get private rows from these functions, and don't
// test the user themselves.
import calls
import server/backend { Staff, User }
import server/private_rows { Private }
import ../share/disclosure { Tonnes }
import ./publishable
import ./records { Boat, Event, Release, Reply }
import ./roles { Role, is_lead }
import ./state { State }

// ## Boats
// Whoever may open a boat may also change it.

pub data OpenBoat { id: Text, liaison_id: Text, record: Boat }

// Whether this is the boat as it's saved.
pub spec fn OpenBoat.is_saved_in(self, db: State) -> Bool {
  db.boats.row(@id) is some(stored)
    and stored.owner == @liaison_id
    and identical(records.inside(stored), @record)
}

pub fn open_boat(user: User, stored: Private<Boat>) -> read Boat? {
  from stored

  claim (result is not none) == (stored.owner == user.id or user.role >= Role.lead.rank())
  claim if result is some(record) { identical(record, records.inside(stored)) }

  stored.read(private_rows.read_as(if is_lead(user.role) { stored.owner } else { user.id }))
}

// A colleague's boat gets the same refusal as one that doesn't exist.
pub fn boat(db: State, user: User, id: Str) -> OpenBoat {
  claim succeeds
    == (db.boats.row(id) is some(stored)
      and (stored.owner == user.id or user.role >= Role.lead.rank()))
  claim if succeeds { result.id == id and result.is_saved_in(db) }

  if db.boats.get(id) is some(stored) and open_boat(user, stored) is some(record) {
    return OpenBoat { id, liaison_id: stored.owner, record }
  }

  fail calls.not_found("That boat isn't on your list. It may have been removed or handed over.")
}

pub fn boats(db: State, user: User) -> List<OpenBoat> {
  ids = if is_lead(user.role) {
    db.boats.all().keys()
  } else {
    db.boats.all_with_key(it => it.liaison, user.id).keys()
  }

  ids.map(id => boat(db, user, id))
}

pub fn boats_owned_by(db: State, user: User, owner_id: Str) -> List<OpenBoat> {
  claim if succeeds {
    every found in result { found.is_saved_in(db) and found.record.owner_id == owner_id }
  }

  // So a merge leaves none behind.
  claim if succeeds and user.role >= Role.lead.rank() {
    every id: Text {
      if db.boats.row(id) is some(stored) and records.inside(stored).owner_id == owner_id {
        result.any(found => found.id == id)
      }
    }
  }

  ids = if is_lead(user.role) {
    db.boats.all_with_key(it => it.owner, owner_id).keys()
  } else {
    db.boats.all_with_key(it => it.liaison_and_owner, (user.id, owner_id)).keys()
  }

  ids.map(id => boat(db, user, id))
}

// ## Owners
// A liaison looks after an owner through a confirmed boat. Whoever may see an owner's answer may
// also record one.

pub fn looks_after(db: State, user: User, owner_id: Str) -> Bool {
  db.owners.has(owner_id) and (is_lead(user.role) or db.has_confirmed_boat_of(user.id, owner_id))
}

pub fn owner_ids(db: State, user: User) -> List<Text> {
  db.owners.all().keys().filter(id => looks_after(db, user, id))
}

pub fn latest_reply(db: State, user: User, owner_id: Str) -> Reply? {
  spec may_see = user.role >= Role.lead.rank() or db.has_confirmed_boat_of(user.id, owner_id)
  claim succeeds == (may_see and db.owners.has(owner_id))
  claim if succeeds {
    result == db.replies.row(owner_id).map(stored => records.inside(stored))
  }

  if not looks_after(db, user, owner_id) {
    fail calls.not_found("That owner isn't on your list. They may have been merged with another.")
  }

  stored = try db.replies.get(owner_id)
  stored.read(private_rows.read_as(stored.owner))
}

// ## Areas

// A liaison could subtract their own boats from a total, and be left with a colleague's.
pub fn sees_shares(user: User) -> Bool { is_lead(user.role) }

// Returns the catch of each owner whom the user looks after in an area, from just the boats that
// they may open. One that waits adds to a catch, but doesn't put its owner here.
pub fn catches_in(db: State, user: User, area_id: Str) -> Map<Text, Tonnes> {
  claim every id: Text { result.has(id) == looks_after_in(db, user, area_id, id) }

  var catches = Map<Text, Tonnes>(), own = Set<Text>()
  boat_ids = db.boats.all_with_key(it => it.area, area_id).keys()
  for at, boat_id in boat_ids {
    invariant every id: Text {
      own.has(id) == any i in 0..at {
        db.boats.row(boat_ids[i]) is some(stored) and looks_after_by(user, stored, area_id, id)
      }
    }

    invariant every id in own { catches.has(id) }

    if catch_in(db, user, boat_id, area_id) is some((owner_id, tonnes, is_waiting)) {
      catches.get_or_insert(owner_id, 0) += tonnes
      if is_lead(user.role) or not is_waiting { _ = own.add(owner_id) }
    }
  }

  catches.retain((id, _) => own.has(id))
  catches
}

// Returns a boat's owner, its catch here and whether it waits. This doesn't copy the boat, which
// may have many areas.
fn catch_in(db: State, user: User, boat_id: Str, area_id: Str) -> (Text, Tonnes, Bool)? {
  claim every id: Text {
    (result is some((owner_id, _, is_waiting))
        and owner_id == id
        and (is_lead(user.role) or not is_waiting))
      == (db.boats.row(boat_id) is some(stored) and looks_after_by(user, stored, area_id, id))
  }

  try db.boats.read(boat_id, stored => {
    record = try open_boat(user, stored)
    some((Text(record.owner_id), Tonnes(try record.catches.get(area_id)), record.is_waiting))
  })
}

// Whether the user looks after this owner by a boat that fishes in this area.
pub spec fn looks_after_in(db: State, user: User, area_id: Text, owner_id: Text) -> Bool {
  any id: Text {
    db.boats.row(id) is some(stored) and looks_after_by(user, stored, area_id, owner_id)
  }
}

spec fn looks_after_by(user: User, stored: Private<Boat>, area_id: Text, owner_id: Text) -> Bool {
  (user.role >= Role.lead.rank()
      or (stored.owner == user.id and not records.inside(stored).is_waiting))
    and records.inside(stored).owner_id == owner_id
    and records.inside(stored).catches.has(area_id)
}

// ## Releases

pub fn open_release(user: User, stored: Private<Release>) -> read Release? {
  from stored

  claim (result is not none) == (user.role >= Role.lead.rank())
  claim if result is some(release) { identical(release, records.inside(stored)) }

  if not is_lead(user.role) { return none }
  stored.read(private_rows.read_as(stored.owner))
}

// ## History

pub data OpenEvent { id: Text, maker_id: Text, record: Event }

// The team's activity is for a lead alone.
pub fn open_event(user: User, stored: Private<Event>) -> Event? {
  claim (result is not none) == (user.role >= Role.lead.rank())

  if not is_lead(user.role) { return none }
  try stored.read(private_rows.read_as(stored.owner))
}

// Returns the answers of an owner whom the user looks after, and of those merged into them, newest
// first.
pub fn answer_history(db: State, user: User, owner_id: Str) -> List<OpenEvent> {
  claim result.is_empty()
    or user.role >= Role.lead.rank()
    or db.has_confirmed_boat_of(user.id, owner_id)
  claim every shown in result { shown.is_fit_for(user, db, owner_id) }
  claim any owner_ids: List<Text> {
    is_lineage(db, owner_id, owner_ids)
      and every shown in result { is_answer_among(db, shown.id, owner_ids) }
  }

  if not looks_after(db, user, owner_id) {
    prove is_lineage(db, owner_id, [owner_id])
    return []
  }

  owner_ids = lineage_of(db, owner_id)
  ids = owner_ids.flat_map(id => db.events.all_with_key(it => it.answer_of, id).keys())
  prove every id in ids { is_answer_among(db, id, owner_ids) }
  known = areas_fished_by(db, user, owner_id)
  ids.sorted().reversed().map(id => shown_answer(db, user, id, owner_id, known))
}

// Returns the extra owner and the kept one of every merge, oldest first. Only a lead can ask.
pub fn merges(db: State, _: Staff) -> List<(Text, Text)> {
  claim result == publishable.merges(db)

  ids = Set.of(db.events.all_by(it => it.merged_into).keys()).keys().sorted()
  prove every id: Text { ids.has(id) == (publishable.merge_in(db, id) is not none) }
  prove ids.all_distinct(id => id)
  prove db.events.entries().map(row => row.0).strictly_sorted((a, b) => a < b)
  proof same_members_sorted(ids, publishable.merge_ids(db), (a, b) => a < b)
  ids.map(id => saved_merge(db, id))
}

fn saved_merge(db: State, id: Str) -> (Text, Text) {
  claim publishable.merge_in(db, id) == some(result)

  some(:merge(extra_id, kept_id)) =
    saved_event(db, id).record.subject else panic("the index has only merges")
  (extra_id, kept_id)
}

// Returns this owner's id, and then that of each who was merged into them, directly or not.
fn lineage_of(db: State, owner_id: Str) -> List<Text> {
  claim is_lineage(db, owner_id, result)

  var ids: List<Text> = [owner_id], at = 0
  while at < ids.size {
    invariant is_lineage(db, owner_id, ids)

    ids.append(merged_into(db, ids[at]))
    at += 1
  }

  ids
}

fn merged_into(db: State, kept_id: Str) -> List<Text> {
  claim every id in result { was_merged(db, id, kept_id) }

  var ids = List<Text>()
  for event_id in db.events.all_with_key(it => it.merged_into, kept_id).keys() {
    invariant every id in ids { was_merged(db, id, kept_id) }

    some(:merge(extra_id, _)) =
      saved_event(db, event_id).record.subject else panic("the index has only merges")
    ids.push(extra_id)
  }

  ids
}

fn saved_event(db: State, id: Str) -> OpenEvent {
  claim result.id == id
    and db.events.row(id) is some(stored)
    and result.maker_id == stored.owner
    and identical(result.record, records.inside(stored))

  stored = db.events.get(id) else panic("an index found this entry")
  record = stored.read(private_rows.read_as(stored.owner)) else never
  OpenEvent { id, maker_id: stored.owner, record }
}

// A liaison doesn't get a colleague's note, which might be about that colleague's boats. Nor are
// they told what a colleague's entry did to an area, unless they've `known` that the owner fishes
// there.
fn shown_answer(db: State, user: User, id: Str, owner_id: Str, known: Set<Text>) -> OpenEvent {
  proved require every area_id in known { looks_after_in(db, user, area_id, owner_id) }
  claim result.id == id and result.is_fit_for(user, db, owner_id)

  saved = saved_event(db, id)
  if is_lead(user.role) or saved.maker_id == user.id { return saved }

  event = saved.record
  gained_ids = event.gained_ids.filter(area_id => known.has(area_id))
  lost_ids = event.lost_ids.filter(area_id => known.has(area_id))
  record = Event {
    ..event,
    note: "",
    gained: db.area_names(gained_ids),
    lost: db.area_names(lost_ids),
    gained_ids,
    lost_ids,
  }

  OpenEvent { ..saved, record }
}

spec fn was_merged(db: State, extra_id: Text, kept_id: Text) -> Bool {
  any id: Text {
    db.events.row(id) is some(stored)
      and records.inside(stored).subject is some(:merge(extra, kept))
      and extra == extra_id
      and kept == kept_id
  }
}

// Whether these are this owner, and then others who were each merged into an earlier one.
spec fn is_lineage(db: State, owner_id: Text, ids: [Text]) -> Bool {
  ids.size > 0 and ids[0] == owner_id and every i in 1..ids.size {
    any j in 0..i { was_merged(db, ids[i], ids[j]) }
  }
}

spec fn is_answer_among(db: State, event_id: Text, owner_ids: [Text]) -> Bool {
  db.events.row(event_id) is some(stored)
    and records.inside(stored).answer_of is some(id)
    and owner_ids.has(id)
}

// Whether it's worded as it was saved. A colleague's entry also has no note, and names only areas
// that it changed, and where the liaison's own boat shows the owner.
spec fn OpenEvent.is_fit_for(self, user: User, db: State, owner_id: Text) -> Bool {
  stored = db.events.row(@id) else return false
  saved = records.inside(stored)
  if user.role >= Role.lead.rank() or stored.owner == user.id { return identical(@record, saved) }
  @record.summary == saved.summary
    and @record.note == ""
    and are_known_among(saved.gained_ids, @record.gained, db, user, owner_id)
    and are_known_among(saved.lost_ids, @record.lost, db, user, owner_id)
}

spec fn are_known_among(
  area_ids: [Text],
  area_names: [Text],
  db: State,
  user: User,
  owner_id: Text,
) -> Bool {
  every name in area_names {
    any id in area_ids {
      db.areas.row(id)?.name == name and looks_after_in(db, user, id, owner_id)
    }
  }
}

// Returns the ids of the areas where a liaison's confirmed boats of this owner fish.
fn areas_fished_by(db: State, user: User, owner_id: Str) -> Set<Text> {
  claim every id: Text {
    if result.has(id) { looks_after_in(db, user, id, owner_id) }
  }

  rows = db.boats.all_with_key(it => it.confirmed, (user.id, owner_id)).values()
  own = rows.filter_map(stored => open_boat(user, stored))
  prove every record in own {
    any stored in rows { identical(record, records.inside(stored)) }
  }

  prove every record in own {
    every id, _ in record.catches { looks_after_in(db, user, id, owner_id) }
  }

  area_ids = own.flat_map(record => record.catches.keys())
  prove every id in area_ids { looks_after_in(db, user, id, owner_id) }
  Set.of(area_ids)
}

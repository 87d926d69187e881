// What the saved boats and answers say about an area, in the brief's own terms. Reports are proved
// against this. It reads every boat and uses no index, and none of it runs.
import ../share/consent { Answer }
import ./records { Boat, inside }
import ./state { State }

pub spec fn answer(db: State, owner_id: Text) -> Answer {
  if db.replies.row(owner_id) is some(stored) { inside(stored).answer } else { :undecided }
}

pub spec fn revision(db: State, owner_id: Text) -> Int {
  if db.replies.row(owner_id) is some(stored) { inside(stored).revision } else { 0 }
}

pub spec fn boats(db: State, area_id: Text) -> List<Boat> {
  db.boats.entries().filter(row => inside(row.1).catches.has(area_id)).map(row => inside(row.1))
}

pub spec fn fishes(db: State, area_id: Text, owner_id: Text) -> Bool {
  boats(db, area_id).any(boat => boat.owner_id == owner_id)
}

// An owner's boats added together, whoever entered them, in tenths of a tonne.
pub spec fn catch_of(db: State, area_id: Text, owner_id: Text) -> Int {
  boats(db, area_id).sum(boat => part_of(boat, area_id, owner_id))
}

pub spec fn part_of(boat: Boat, area_id: Text, owner_id: Text) -> Int {
  if boat.owner_id == owner_id { boat.catches.get(area_id)?.units else 0 } else { 0 }
}

// Those who fish here and have agreed, each once.
pub spec fn participants(db: State, area_id: Text) -> List<Text> {
  claim result.all_distinct(id => id)
  claim every id: Text {
    result.has(id) == (fishes(db, area_id, id) and answer(db, id) is :agreed)
  }

  each_once(boats(db, area_id).map(boat => boat.owner_id).filter(id => answer(db, id) is :agreed))
}

pub spec fn is_dominated(db: State, area_id: Text, owner_ids: [Text]) -> Bool {
  total = owner_ids.sum(id => catch_of(db, area_id, id))
  any id in owner_ids {
    catch_of(db, area_id, id) * 100 > total * db.limits.max_share
  }
}

// Whether the area would pass if just these owners took part.
pub spec fn passes_among(db: State, area_id: Text, owner_ids: [Text]) -> Bool {
  owner_ids.size >= db.limits.min_owners and not is_dominated(db, area_id, owner_ids)
}

pub spec fn passes(db: State, area_id: Text) -> Bool {
  passes_among(db, area_id, participants(db, area_id))
}

pub spec fn is_undecided(db: State, area_id: Text, owner_id: Text) -> Bool {
  fishes(db, area_id, owner_id) and answer(db, owner_id) is :undecided
}

// Whether these are undecided owners with whose yeses the area would pass.
pub spec fn would_pass_with(db: State, area_id: Text, group: [Text]) -> Bool {
  group.all_distinct(id => id)
    and (every id in group { is_undecided(db, area_id, id) })
    and passes_among(db, area_id, participants(db, area_id) + group)
}

pub spec fn is_smallest_fix(db: State, area_id: Text, group: [Text]) -> Bool {
  would_pass_with(db, area_id, group) and every other: List<Text> {
    if would_pass_with(db, area_id, other) { group.size <= other.size }
  }
}

pub spec fn would_pass_without(db: State, area_id: Text, owner_id: Text) -> Bool {
  passes_among(db, area_id, participants(db, area_id).filter(id => id != owner_id))
}

spec fn each_once(ids: [Text]) -> List<Text> {
  claim result.all_distinct(id => id) and every id: Text { result.has(id) == ids.has(id) }

  last = ids.last() else return []
  earlier = each_once(ids[..ids.size - 1])
  if earlier.has(last) { earlier } else { earlier + [last] }
}

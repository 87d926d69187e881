// Following the merges of owners. A merge takes the extra owner off the list, and leaves the kept
// one. It's saved in two places, which answer different questions:
// - Its entry in the history has both owners' ids, and this module reads those. `Successors` says
//   who an owner has become, for judging an earlier release. `lineage_of` says who became an owner,
//   for showing their answers. `State.was_kept` only says whether anyone did.
// - `OwnerListing.merged_names` says whom a typed name means. The entries can't, since an id leads
//   to no name once its owner has left the list.
import server/backend { Staff }
import server/private_rows
import ./publishable { successor }
import ./records
import ./state { State }

// ## Who an owner has become

// Returns the extra owner and the kept one of every merge, oldest first. Only a lead can ask.
pub fn all(db: State, _: Staff) -> List<(Text, Text)> {
  claim result == publishable.merges(db)

  ids = Set.of(db.events.all_by(it => it.merged_into).keys()).keys().sorted()
  prove every id: Text { ids.has(id) == (publishable.merge_in(db, id) is not none) }
  prove ids.all_distinct(id => id)
  prove db.events.entries().map(row => row.0).strictly_sorted((a, b) => a < b)
  proof same_members_sorted(ids, publishable.merge_ids(db), (a, b) => a < b)
  ids.map(id => saved_merge(db, id))
}

// It follows any number of merges.
pub type Successors { pub readonly merges: List<(Text, Text)>, ids: Map<Text, Text> }
  claim every id: Text { (@ids.get(id) else id) == successor(@merges, id) }

// `merges` has the extra owner and the kept one of each, oldest first.
pub fn Successors.new(take merges: List<(Text, Text)>) -> Successors {
  claim identical(result.merges, old merges)

  var ids = Map<Text, Text>()
  for at, (extra_id, kept_id) in reverse merges {
    invariant every id: Text { (ids.get(id) else id) == successor(merges[at..], id) }

    ids[extra_id] = ids.get(kept_id) else kept_id
  }

  Successors { merges, ids }
}

pub fn Successors.of(self, owner_id: Str) -> Text {
  claim result == successor(@merges, owner_id)

  @ids.get(owner_id) else owner_id
}

// ## Who became an owner

// Returns this owner's id, and then that of each who was merged into them, directly or not.
pub fn lineage_of(db: State, owner_id: Str) -> List<Text> {
  claim is_lineage(db, owner_id, result)

  var ids: List<Text> = [owner_id], at = 0
  while at < ids.size {
    invariant is_lineage(db, owner_id, ids)

    ids.append(merged_into(db, ids[at]))
    at += 1
  }

  ids
}

fn merged_into(db: State, kept_id: Str) -> List<Text> {
  claim every id in result { was_merged(db, id, kept_id) }

  db.events.all_with_key(it => it.merged_into, kept_id).keys().map(id => saved_merge(db, id).0)
}

spec fn was_merged(db: State, extra_id: Text, kept_id: Text) -> Bool {
  any id: Text {
    db.events.row(id) is some(stored)
      and records.inside(stored).subject is some(:merge(extra, kept))
      and extra == extra_id
      and kept == kept_id
  }
}

// Whether these are this owner, and then others who were each merged into an earlier one.
pub spec fn is_lineage(db: State, owner_id: Text, ids: [Text]) -> Bool {
  ids.size > 0 and ids[0] == owner_id and every i in 1..ids.size {
    any j in 0..i { was_merged(db, ids[i], ids[j]) }
  }
}

// ## Reading an entry

// Returns the extra owner and the kept one, and nothing else of the entry.
fn saved_merge(db: State, id: Str) -> (Text, Text) {
  claim publishable.merge_in(db, id) == some(result)

  stored = db.events.get(id) else panic("an index found this entry")
  entry = stored.read(private_rows.read_as(stored.owner)) else never
  some(:merge(extra_id, kept_id)) = entry.subject else panic("the index has only merges")
  (extra_id, kept_id)
}

// What makes a line safe to publish, in the terms of NOTES.md. Drafts and releases are proved
// against this. It uses no index, and none of it runs.
import ../share/disclosure { Limits, Tonnes, meets_both_limits }
import ./on_record
import ./records { PublishedLine, Release, inside }
import ./state { State }

// `db` is the state just before it's published.
pub spec fn is_safe(release: Release, db: State) -> Bool {
  release.limits == db.limits and are_safe_together(release.lines, db)
}

pub spec fn are_safe_together(lines: [PublishedLine], db: State) -> Bool {
  (every line in lines { is_safe_line(line, db) }) and every i in 0..lines.size {
    every j in 0..i {
      every id in lines[i].area_ids { not lines[j].area_ids.has(id) }
    }
  }
}

pub spec fn is_safe_line(line: PublishedLine, db: State) -> Bool {
  any area_ids: List<Text> {
    area_ids.all_distinct(id => id)
      and (every id: Text { line.area_ids.has(id) == area_ids.has(id) })
      and are_catches_in(line.catches, db, area_ids)
      and is_unblocked(db, area_ids, line.catches)
  }
}

// Whether this has just the owners who have agreed and fish in any of these areas, each with their
// catches there added together.
pub spec fn are_catches_in(catches: Map<Text, Tonnes>, db: State, area_ids: [Text]) -> Bool {
  (every id: Text {
    catches.has(id)
      == (on_record.answer(db, id) is :agreed
        and any area_id in area_ids { on_record.fishes(db, area_id, id) })
  })
    and every id, tonnes in catches {
      tonnes.units == area_ids.sum(area_id => on_record.catch_of(db, area_id, id))
    }
}

pub spec fn is_unblocked(db: State, area_ids: [Text], catches: Map<Text, Tonnes>) -> Bool {
  meets_both_limits(catches.values(), db.limits)
    and not has_waiting_participant(db, area_ids)
    and every earlier in earlier_lines(db) { may_follow(earlier, db, area_ids, catches) }
}

pub spec fn has_waiting_participant(db: State, area_ids: [Text]) -> Bool {
  any id: Text {
    db.boats.row(id) is some(stored)
      and inside(stored).is_waiting
      and on_record.answer(db, inside(stored).owner_id) is :agreed
      and any area_id in area_ids { inside(stored).catches.has(area_id) }
  }
}

// ## Earlier releases

pub spec fn earlier_lines(db: State) -> List<PublishedLine> {
  db.releases.entries().flat_map(row => originals_in(inside(row.1)))
}

pub spec fn originals_in(release: Release) -> List<PublishedLine> {
  release.lines.filter(line => line.repeated_from is none)
}

pub spec fn may_follow(
  earlier: PublishedLine,
  db: State,
  area_ids: [Text],
  catches: Map<Text, Tonnes>,
) -> Bool {
  if any id in area_ids { earlier.area_ids.has(id) } {
    (every id: Text { earlier.area_ids.has(id) == area_ids.has(id) })
      and is_far_enough(earlier.catches, catches, merges(db), db.limits)
  } else {
    true
  }
}

pub spec fn is_far_enough(
  earlier: Map<Text, Tonnes>,
  current: Map<Text, Tonnes>,
  merged: [(Text, Text)],
  limits: Limits,
) -> Bool {
  any sizes: Map<Text, Tonnes> {
    are_differences(sizes, earlier, current, merged)
      and (sizes.is_empty() or meets_both_limits(sizes.values(), limits))
  }
}

// Whether `sizes` has just the owners whose catch differs, each with how much, up or down.
pub spec fn are_differences(
  sizes: Map<Text, Tonnes>,
  earlier: Map<Text, Tonnes>,
  current: Map<Text, Tonnes>,
  merged: [(Text, Text)],
) -> Bool {
  every id: Text {
    change = (current.get(id)?.units else 0) - earlier_catch(earlier, merged, id)
    sizes.has(id) == (change != 0) and (sizes.get(id)?.units else 0) == max(change, -change)
  }
}

// Adds together the catches of everyone who has since become this owner.
pub spec fn earlier_catch(
  catches: Map<Text, Tonnes>,
  merged: [(Text, Text)],
  owner_id: Text,
) -> Int {
  catches.keys()
    .sum(id => if successor(merged, id) == owner_id { catches.get(id)?.units else 0 } else { 0 })
}

// ## Merges

// The extra owner and the kept one of each, oldest first.
pub spec fn merges(db: State) -> List<(Text, Text)> {
  merge_ids(db).map(id => merge_in(db, id) else ("", ""))
}

pub spec fn merge_ids(db: State) -> List<Text> {
  db.events.entries().map(row => row.0).filter(id => merge_in(db, id) is not none)
}

pub spec fn merge_in(db: State, event_id: Text) -> (Text, Text)? {
  stored = db.events.row(event_id) else return none
  if inside(stored).subject is some(:merge(extra_id, kept_id)) { (extra_id, kept_id) } else { none }
}

pub spec fn successor(merged: [(Text, Text)], owner_id: Text) -> Text {
  (extra_id, kept_id) = merged.first() else return owner_id
  successor(merged[1..], if owner_id == extra_id { kept_id } else { owner_id })
}

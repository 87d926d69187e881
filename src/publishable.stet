// What makes a line safe to publish, in the terms of NOTES.md. Drafts and releases are proved
// against this. It uses no index, and none of it runs.
import ../share/disclosure { Limits, Tonnes, meets_both_limits }
import ./on_record
import ./past { EarlierLine }
import ./records { PublishedLine, Release, inside }
import ./state { State }

// `db` is the state just before it's published.
pub spec fn is_safe(release: Release, db: State) -> Bool {
  release.limits == db.limits and are_safe_together(release.lines, db)
}

pub spec fn are_safe_together(lines: [PublishedLine], db: State) -> Bool {
  (every line in lines { is_safe_line(line, db) }) and every i in 0..lines.size {
    every j in 0..i {
      every id in lines[i].area_ids { not lines[j].area_ids.has(id) }
    }
  }
}

pub spec fn is_safe_line(line: PublishedLine, db: State) -> Bool {
  any area_ids: List<Text> {
    area_ids.all_distinct(id => id)
      and (every id: Text { line.area_ids.has(id) == area_ids.has(id) })
      and if line.repeated_from is none {
        are_catches_in(line.catches, db, area_ids) and is_unblocked(db, area_ids, line.catches)
      } else {
        is_safe_repeat(line, db, area_ids)
      }
  }
}

// Whether this has just the owners who have agreed and fish in any of these areas, each with their
// catches there added together.
pub spec fn are_catches_in(catches: Map<Text, Tonnes>, db: State, area_ids: [Text]) -> Bool {
  (every id: Text {
    catches.has(id)
      == (on_record.answer(db, id) is :agreed
        and any area_id in area_ids { on_record.fishes(db, area_id, id) })
  })
    and every id, tonnes in catches {
      tonnes.units == area_ids.sum(area_id => on_record.catch_of(db, area_id, id))
    }
}

pub spec fn is_unblocked(db: State, area_ids: [Text], catches: Map<Text, Tonnes>) -> Bool {
  meets_both_limits(catches.values(), db.limits)
    and not has_waiting_participant(db, area_ids)
    and every earlier in earlier_lines(db) { may_follow(earlier.line, db, area_ids, catches) }
}

pub spec fn has_waiting_participant(db: State, area_ids: [Text]) -> Bool {
  any id: Text {
    db.boats.row(id) is some(stored)
      and inside(stored).is_waiting
      and on_record.answer(db, inside(stored).owner_id) is :agreed
      and any area_id in area_ids { inside(stored).catches.has(area_id) }
  }
}

// ## Repeats

// Whether it copies the last figures of a line that's blocked today, and says where they're from.
pub spec fn is_safe_repeat(line: PublishedLine, db: State, area_ids: [Text]) -> Bool {
  last = last_of(earlier_lines(db), area_ids) else return false
  identical(line.catches, last.line.catches)
    and line.repeated_from == last.title
    and (any todays: Map<Text, Tonnes> {
      are_catches_in(todays, db, area_ids) and not is_unblocked(db, area_ids, todays)
    })
    and any merged: Map<Text, Tonnes> {
      are_merged(merged, last.line.catches, merges(db))
        and may_repeat(last.line, db, area_ids, merged)
    }
}

pub spec fn last_of(lines: [EarlierLine], area_ids: [Text]) -> EarlierLine? {
  lines.last_where(earlier => has_just(earlier.line, area_ids))
}

pub spec fn has_just(line: PublishedLine, area_ids: [Text]) -> Bool {
  not area_ids.is_empty() and every id: Text { line.area_ids.has(id) == area_ids.has(id) }
}

// `merged` has its catches under the owners whom they've since become.
pub spec fn may_repeat(
  line: PublishedLine,
  db: State,
  area_ids: [Text],
  merged: Map<Text, Tonnes>,
) -> Bool {
  all_still_agree(line, db) and is_unblocked(db, area_ids, merged)
}

pub spec fn all_still_agree(line: PublishedLine, db: State) -> Bool {
  every id in line.catches.keys() {
    any owner_id: Text {
      owner_id == successor(merges(db), id) and is_agreed(db, owner_id)
    }
  }
}

pub spec fn is_agreed(db: State, owner_id: Text) -> Bool {
  db.owners.has(owner_id) and on_record.answer(db, owner_id) is :agreed
}

// Each owner's catch is its difference from no catch at all.
pub spec fn are_merged(
  catches: Map<Text, Tonnes>,
  earlier: Map<Text, Tonnes>,
  merged: [(Text, Text)],
) -> Bool {
  are_differences(catches, earlier, Map(), merged)
}

// The scientists already have whatever a repeat says, in a release of the title that it gives. So a
// line that's safe beside that one is safe beside the repeat.
pub proof fn a_repeat_tells_nothing_new(line: PublishedLine, db: State, area_ids: [Text]) {
  require is_safe_repeat(line, db, area_ids)
  claim any row in db.releases.entries() {
    line.repeated_from == inside(row.1).title and any earlier in inside(row.1).lines {
      earlier.repeated_from is none
        and has_just(earlier, area_ids)
        and identical(earlier.catches, line.catches)
    }
  }

  last = last_of(earlier_lines(db), area_ids) else never
  prove any row in db.releases.entries() {
    any it in originals_in(inside(row.1)) { identical(it, last) }
  }
}

// ## Earlier releases

// Oldest first. It leaves out repeats, so no line is judged by one.
pub spec fn earlier_lines(db: State) -> List<EarlierLine> {
  db.releases.entries().flat_map(row => originals_in(inside(row.1)))
}

pub spec fn originals_in(release: Release) -> List<EarlierLine> {
  release.lines
    .filter(line => line.repeated_from is none)
    .map(line => EarlierLine { title: release.title, at: release.at, line })
}

pub spec fn may_follow(
  earlier: PublishedLine,
  db: State,
  area_ids: [Text],
  catches: Map<Text, Tonnes>,
) -> Bool {
  if any id in area_ids { earlier.area_ids.has(id) } {
    (every id: Text { earlier.area_ids.has(id) == area_ids.has(id) })
      and is_far_enough(earlier.catches, catches, merges(db), db.limits)
  } else {
    true
  }
}

pub spec fn is_far_enough(
  earlier: Map<Text, Tonnes>,
  current: Map<Text, Tonnes>,
  merged: [(Text, Text)],
  limits: Limits,
) -> Bool {
  any sizes: Map<Text, Tonnes> {
    are_differences(sizes, earlier, current, merged)
      and (sizes.is_empty() or meets_both_limits(sizes.values(), limits))
  }
}

// Whether `sizes` has just the owners whose catch differs, each with how much, up or down.
pub spec fn are_differences(
  sizes: Map<Text, Tonnes>,
  earlier: Map<Text, Tonnes>,
  current: Map<Text, Tonnes>,
  merged: [(Text, Text)],
) -> Bool {
  every id: Text {
    change = (current.get(id)?.units else 0) - earlier_catch(earlier, merged, id)
    sizes.has(id) == (change != 0) and (sizes.get(id)?.units else 0) == max(change, -change)
  }
}

// Adds together the catches of everyone who has since become this owner.
pub spec fn earlier_catch(
  catches: Map<Text, Tonnes>,
  merged: [(Text, Text)],
  owner_id: Text,
) -> Int {
  catches.keys()
    .sum(id => if successor(merged, id) == owner_id { catches.get(id)?.units else 0 } else { 0 })
}

// ## Merges

// The extra owner and the kept one of each, oldest first.
pub spec fn merges(db: State) -> List<(Text, Text)> {
  merge_ids(db).map(id => merge_in(db, id) else ("", ""))
}

pub spec fn merge_ids(db: State) -> List<Text> {
  db.events.entries().map(row => row.0).filter(id => merge_in(db, id) is not none)
}

pub spec fn merge_in(db: State, event_id: Text) -> (Text, Text)? {
  stored = db.events.row(event_id) else return none
  if inside(stored).subject is some(:merge(extra_id, kept_id)) { (extra_id, kept_id) } else { none }
}

pub spec fn successor(merged: [(Text, Text)], owner_id: Text) -> Text {
  (extra_id, kept_id) = merged.first() else return owner_id
  successor(merged[1..], if owner_id == extra_id { kept_id } else { owner_id })
}

// The lines that a release could have, and what blocks each. Only the lead gets these.
import calls
import fields
import server/backend { Staff }
import ../share/disclosure { Limits, Tally, Tonnes }
import ./comparison
import ./past { EarlierLine, Past }
import ./publishable
import ./release_lines { BoatName }
import ./state { State }
import ./survey

pub type Block =
  | fails_limits(enough: List<Text>)  // The undecided owners whose yes alone would meet them.
  | waiting(boats: List<BoatName>)
  | too_close(title: Text, at: Moment, differing: List<Text>)  // To this earlier release.
  | regrouped(areas: List<Text>)  // These have been published in a different line.

  // Only a repeat has these.
  | no_longer_agree(participants: List<Text>)
  | no_longer_passes

// What a line last had in a release, which can be repeated if it has no blocks of its own. `title`
// is that of the release that the figures were worked out for.
pub data LastFigures { title: Text, tally: Tally, blocks: List<Block> }

// It can be published with today's figures if it has no blocks.
pub data DraftLine {
  name: Text,
  area_ids: List<Text>,
  tally: Tally,
  was_published: Bool,  // Whether any of its areas has been.
  blocks: List<Block>,
  last: LastFigures?,  // If it's blocked, and has been published as this line.
}

pub DraftLine is fields.Fields

pub spec fn DraftLine.is_true_with(self, catches: Map<Text, Tonnes>, db: State) -> Bool {
  publishable.are_catches_in(catches, db, @area_ids)
    and survey.is_tally_of(@tally, catches.values())
    and @blocks.is_empty() == publishable.is_unblocked(db, @area_ids, catches)
    and if @blocks.is_empty() { @last is none } else { are_last_figures(@last, db, @area_ids) }
}

spec fn are_last_figures(figures: LastFigures?, db: State, area_ids: [Text]) -> Bool {
  last = publishable.last_of(publishable.earlier_lines(db), area_ids) else return figures is none
  shown = figures else return false
  shown.title == last.title
    and survey.is_tally_of(shown.tally, last.line.catches.values())
    and any merged: Map<Text, Tonnes> {
      publishable.are_merged(merged, last.line.catches, publishable.merges(db))
        and shown.blocks.is_empty() == publishable.may_repeat(last.line, db, area_ids, merged)
    }
}

pub data Draft { limits: Limits, lines: List<DraftLine> }

// Each area that isn't in one of the `combined` lines is as it was published, or else alone.
export query current(lead: Staff, db: State, combined: List<List<Text>>) -> Draft {
  claim if succeeds {
    result.limits == db.limits and every line in result.lines {
      any catches: Map<Text, Tonnes> { line.is_true_with(catches, db) }
    }
  }

  check_apart(combined)
  published = Past(db, lead)
  groups = published.lines.map(earlier => earlier.line.area_ids.keys()) + combined
  lines = lines_of(db, groups).map(area_ids => review(db, lead, published, area_ids).shown)
  Draft { limits: db.limits, lines }
}

pub fn check_apart(groups: [List<Text>]) {
  area_ids = groups.flat_map(group => group)
  if Set.of(area_ids).size < area_ids.size {
    fail calls.invalid("An area can be in only one line.")
  }
}

// Puts each listed area in one line, which is the last of the groups that has it, or else one of
// its own. A line's areas are in the list's order, and lines are in the order of their first areas.
pub fn lines_of(db: State, groups: [List<Text>]) -> List<List<Text>> {
  claim are_apart(result)

  var group_of = Map<Text, Int>()
  for number, group in groups {
    for id in group { group_of[id] = number }
  }

  var lines = Map<Int, List<Text>>()
  ids = Set.of(db.area_ids()).keys()  // The set shows the prover that none comes twice.
  for at, id in ids {
    invariant every _, line in lines {
      line.all_distinct(it => it) and every it in line { ids[..at].has(it) }
    }

    invariant every first, line in lines {
      every second, other in lines {
        first == second or every it in line { not other.has(it) }
      }
    }

    lines.get_or_insert(group_of.get(id) else (groups.size + at), []).push(id)
  }

  lines.values()
}

// Whether no area is in two of these lines, or twice in one.
pub spec fn are_apart(lines: [List<Text>]) -> Bool {
  (every line in lines { line.all_distinct(id => id) }) and every i in 0..lines.size {
    every j in 0..i {
      every id in lines[i] { not lines[j].has(id) }
    }
  }
}

// `catches` has each participant's, by owner id.
pub data Review { shown: DraftLine, catches: Map<Text, Tonnes> }

pub fn review(db: State, lead: Staff, published: Past, area_ids: [Text]) -> Review {
  proved require published.is_of(db)
  claim result.shown.area_ids == area_ids and result.shown.is_true_with(result.catches, db)

  (line, waiting) = release_lines.line_for(db, lead, area_ids)
  var blocks = List<Block>()
  if not line.passes {
    blocks.push(:fails_limits(published.names_of(db, line.decisive.keys())))
  }

  if not waiting.is_empty() { blocks.push(:waiting(waiting)) }
  blocks.append(clashes(db, published, area_ids, line.agreed))
  last = if blocks.is_empty() { none } else { last_figures(db, lead, published, area_ids, waiting) }
  shown = DraftLine {
    name: db.area_names(area_ids).join(" + "),
    area_ids,
    tally: line.tally,
    was_published: area_ids.any(id => published.has_area(id)),
    blocks,
    last,
  }

  Review { shown, catches: line.agreed }
}

// A repeat is published today, so its old catches have to pass all that new ones would.
fn last_figures(
  db: State,
  lead: Staff,
  published: Past,
  area_ids: [Text],
  waiting: [BoatName],
) -> LastFigures? {
  proved require published.is_of(db)
  proved require waiting.is_empty() == not publishable.has_waiting_participant(db, area_ids)
  claim are_last_figures(result, db, area_ids)

  last = try published.last_of(area_ids)
  catches = comparison.after_merges(last.line.catches, published.successors)
  var blocks = List<Block>()
  lost_ids = published.no_longer_agreeing(db, lead, last.line)
  if not lost_ids.is_empty() {
    blocks.push(:no_longer_agree(published.names_of(db, lost_ids)))
  }

  proof disclosure.passes_just_when_both_limits_are_met(catches.values(), db.limits)
  if not Tally.from(catches.values()).passes(db.limits) { blocks.push(:no_longer_passes) }
  if not waiting.is_empty() { blocks.push(:waiting(waiting)) }
  blocks.append(clashes(db, published, area_ids, catches))
  LastFigures { title: last.title, tally: last.line.tally(), blocks }
}

// Returns the blocks that come from earlier releases.
fn clashes(
  db: State,
  published: Past,
  area_ids: [Text],
  catches: Map<Text, Tonnes>,
) -> List<Block> {
  proved require published.is_of(db)
  claim result.is_empty() == every earlier in publishable.earlier_lines(db) {
    publishable.may_follow(earlier.line, db, area_ids, catches)
  }

  var blocks = List<Block>(), is_regrouped = false
  (own, positions) = (Set.of(area_ids), published.sharing(area_ids))
  for done, at in positions {
    invariant (blocks.is_empty() and not is_regrouped) == every i in 0..done {
      publishable.may_follow(published.lines[positions[i]].line, db, area_ids, catches)
    }

    earlier = published.lines[at]
    prove any id in area_ids { earlier.line.area_ids.has(id) }
    prove (earlier.line.area_ids == own)
      == every id: Text { earlier.line.area_ids.has(id) == area_ids.has(id) }
    if earlier.line.area_ids != own {
      is_regrouped = true
    } else if closeness(db, published, earlier, catches) is some(block) {
      blocks.push(block)
    }
  }

  prove (blocks.is_empty() and not is_regrouped) == every at in 0..published.lines.size {
    publishable.may_follow(published.lines[at].line, db, area_ids, catches)
  }

  if is_regrouped {
    blocks.push(:regrouped(db.area_names(area_ids.filter(id => published.has_area(id)))))
  }

  blocks
}

// Returns none if these catches are far enough from the earlier line's.
fn closeness(
  db: State,
  published: Past,
  earlier: EarlierLine,
  catches: Map<Text, Tonnes>,
) -> Block? {
  claim (result is none) == publishable.is_far_enough(
    earlier.line.catches, catches, published.successors.merges, db.limits,
  )

  owner_ids =
    try comparison.exposed_owners(earlier.line.catches, catches, published.successors, db.limits)
  some(:too_close(earlier.title, earlier.at, published.names_of(db, owner_ids)))
}

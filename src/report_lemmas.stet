// Ties the Survey of an area to what's on record about it. None of this runs.
part of reports

// Whether the survey has just the owners who are on record, each with their whole catch.
spec fn is_survey_of(area: Survey, db: State, area_id: Text) -> Bool {
  area.limits == db.limits
    and has_those_who_said(:agreed, area.agreed, db, area_id)
    and has_those_who_said(:undecided, area.undecided, db, area_id)
}

spec fn has_those_who_said(
  answer: Answer,
  totals: Map<Text, Tonnes>,
  db: State,
  area_id: Text,
) -> Bool {
  (every id: Text {
    totals.has(id) == (on_record.fishes(db, area_id, id) and on_record.answer(db, id) == answer)
  }) and every id, tonnes in totals { tonnes.units == on_record.catch_of(db, area_id, id) }
}

proof fn sorts_owners_by_answer(
  answer: Answer,
  totals: Map<Text, Tonnes>,
  landings: [Landing],
  db: State,
  area_id: Text,
) {
  require are_on_record(landings, db, area_id) and survey.is_added_up(totals, landings, answer)
  claim has_those_who_said(answer, totals, db, area_id)

  prove every id: Text {
    if on_record.answer(db, id) == answer {
      survey.catch_of(id, landings, answer) == landed_by(id, landings)
    }
  }
}

proof fn decides_by_catches(db: State, area_id: Text, owner_ids: [Text], catches: [Tonnes]) {
  require catches.size == owner_ids.size
  require every i in 0..catches.size {
    catches[i].units == on_record.catch_of(db, area_id, owner_ids[i])
  }

  claim catches.sum(tonnes => tonnes).units
    == owner_ids.sum(id => on_record.catch_of(db, area_id, id))
  claim disclosure.meets_both_limits(catches, db.limits)
    == on_record.passes_among(db, area_id, owner_ids)
}

proof fn decides_in_any_order(db: State, area_id: Text, some_order: [Text], other_order: [Text]) {
  require is_permutation(some_order, other_order)
  claim on_record.is_dominated(db, area_id, some_order)
    == on_record.is_dominated(db, area_id, other_order)
  claim on_record.passes_among(db, area_id, some_order)
    == on_record.passes_among(db, area_id, other_order)
}

proof fn has_the_participants(area: Survey, db: State, area_id: Text) {
  require is_survey_of(area, db, area_id)
  claim is_permutation(area.agreed.keys(), on_record.participants(db, area_id))
  claim area.passes == on_record.passes(db, area_id)
  claim (area.tally.largest.units * 100 > area.tally.total.units * db.limits.max_share)
    == on_record.is_dominated(db, area_id, on_record.participants(db, area_id))

  same_items_are_a_permutation(area.agreed.keys(), on_record.participants(db, area_id), id => id)
  decides_by_catches(db, area_id, area.agreed.keys(), area.agreed.values())
  decides_in_any_order(db, area_id, area.agreed.keys(), on_record.participants(db, area_id))
}

proof fn judges_a_group_as_on_record(area: Survey, db: State, area_id: Text, group: [Text]) {
  require is_survey_of(area, db, area_id)
  claim area.would_pass_with(group) == on_record.would_pass_with(db, area_id, group)

  if not every id in group { area.undecided.has(id) } { return }
  has_the_participants(area, db, area_id)
  owner_ids = area.agreed.keys() + group
  decides_by_catches(
    db,
    area_id,
    owner_ids,
    area.agreed.values() + group.map(id => area.offer_of(id)),
  )
  decides_in_any_order(db, area_id, owner_ids, on_record.participants(db, area_id) + group)
}

proof fn judges_one_yes_as_on_record(area: Survey, db: State, area_id: Text, owner_id: Text) {
  require is_survey_of(area, db, area_id)
  claim area.decisive.has(owner_id)
    == (on_record.is_undecided(db, area_id, owner_id)
      and on_record.would_pass_with(db, area_id, [owner_id]) != on_record.passes(db, area_id))

  has_the_participants(area, db, area_id)
  judges_a_group_as_on_record(area, db, area_id, [owner_id])
  prove [owner_id].map(id => area.offer_of(id)) == [area.offer_of(owner_id)]
}

proof fn judges_a_loss_as_on_record(area: Survey, db: State, area_id: Text, at: Int) {
  require is_survey_of(area, db, area_id) and 0 <= at < area.agreed.size
  claim disclosure.meets_both_limits(area.agreed.values().without(at), db.limits)
    == on_record.would_pass_without(db, area_id, area.agreed.keys()[at])

  has_the_participants(area, db, area_id)
  (owner_ids, lost) = (area.agreed.keys(), area.agreed.keys()[at])
  remaining = on_record.participants(db, area_id).filter(id => id != lost)
  distinct_without(owner_ids, at, id => id)
  same_items_are_a_permutation(owner_ids.without(at), remaining, id => id)
  decides_by_catches(db, area_id, owner_ids.without(at), area.agreed.values().without(at))
  decides_in_any_order(db, area_id, owner_ids.without(at), remaining)
}

proof fn advice_is_true(area: Survey, group: List<Text>?, db: State, area_id: Text) {
  require is_survey_of(area, db, area_id)
  require if group is some(ids) { area.would_pass_with(ids) }
  require every other: List<Text> {
    if area.would_pass_with(other) { group is some(ids) and ids.size <= other.size }
  }

  claim is_true_outlook(outlook_of(area, group), db, area_id)
  claim every id: Text {
    is_true_effect(effect_of(id, area, group else []), db, area_id, id)
  } by {
    judges_one_yes_as_on_record(area, db, area_id, id)
  }

  has_the_participants(area, db, area_id)
  prove every other: List<Text> {
    area.would_pass_with(other) == on_record.would_pass_with(db, area_id, other)
  } by {
    judges_a_group_as_on_record(area, db, area_id, other)
  }

  prove area.would_pass_with([]) == area.passes
  prove if group is some(ids) {
    on_record.is_smallest_fix(db, area_id, ids) and ids.is_empty() == area.passes
  }

  prove every at in 0..area.agreed.size {
    disclosure.meets_both_limits(area.agreed.values().without(at), db.limits)
      == on_record.would_pass_without(db, area_id, area.agreed.keys()[at])
  } by {
    judges_a_loss_as_on_record(area, db, area_id, at)
  }
}

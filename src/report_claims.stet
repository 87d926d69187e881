// What it means for a report to be true of the saved boats and answers.
part of reports

spec fn Report.has_true_verdict(self, db: State) -> Bool {
  taking_part = on_record.participants(db, @id)
  @passes == on_record.passes(db, @id)
    and @owner_count == taking_part.size
    and @is_dominated == on_record.is_dominated(db, @id, taking_part)
}

spec fn is_true_outlook(outlook: Outlook, db: State, area_id: Text) -> Bool {
  can_spare_anyone = every id in on_record.participants(db, area_id) {
    on_record.would_pass_without(db, area_id, id)
  }

  match outlook {
    :secure => on_record.passes(db, area_id) and can_spare_anyone
    :fragile => on_record.passes(db, area_id) and not can_spare_anyone
    :needs(yeses) => yeses > 0 and any group: List<Text> {
      on_record.is_smallest_fix(db, area_id, group) and group.size == yeses
    }
    :out_of_reach => every group: List<Text> { not on_record.would_pass_with(db, area_id, group) }
  }
}

pub spec fn is_true_effect(effect: Effect, db: State, area_id: Text, owner_id: Text) -> Bool {
  (passes_now, would_pass) =
    (on_record.passes(db, area_id), on_record.would_pass_with(db, area_id, [owner_id]))
  (effect is :fixes) == (not passes_now and would_pass)
    and (effect is :spoils)
      == (passes_now and on_record.is_undecided(db, area_id, owner_id) and not would_pass)
    and if effect is :helps {
      any group: List<Text> {
        on_record.is_smallest_fix(db, area_id, group) and group.has(owner_id)
      }
    }
}

// Whether all that it says of the area and its owners, names included, is true. Who is listed is
// claimed apart.
pub spec fn Report.is_true(self, db: State) -> Bool {
  has_own_name = db.areas.row(@id)?.name == @name
  has_own_name
    and @has_true_verdict(db)
    and is_true_outlook(@outlook, db, @id)
    and every owner in @owners {
      owner.standing.is_on_record(db)
        and is_true_effect(owner.effect, db, @id, owner.standing.owner_id)
    }
}

spec fn Report.lists(self, owner_id: Text) -> Bool {
  @owners.any(owner => owner.standing.owner_id == owner_id)
}

// Whether it has each owner whose yes would be enough, of those whom the user knows to fish here.
spec fn Report.lists_all_who_fix(self, db: State, user: User) -> Bool {
  every id: Text {
    if access.looks_after_in(db, user, @id, id)
        and not on_record.passes(db, @id)
        and on_record.would_pass_with(db, @id, [id]) {
      @lists(id)
    }
  }
}

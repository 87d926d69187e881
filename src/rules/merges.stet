// When the extra owner may be merged into the kept one, and what stays true of both afterwards.
part of state

fn check_merges(before: State, after: State, edit tx: saved_state.Tx) {
  State { owners, replies, events, .. } = after
  is_lead = roles.is_lead(tx.role)

  are_fair_merges = events.all_changes(before.events, (_, _, new_row) => {
    some(:merge(extra_id, kept_id)) = opened(new_row else return true).subject else return true
    is_lead and answer_in(before.replies.get(extra_id)) == answer_in(replies.get(kept_id))
  })

  merging_held = tx.keeps_rule(
    "only the lead merges owners, and only if they have the same answer",
    are_fair_merges,
  )
  proved require merging_held

  // The kept owner stands for the extra one in the history and in earlier releases. This is no
  // invariant, since older data may have lost such an owner.
  kept_owners_stay = owners.all_changes(
    before.owners,
    (id, _, _) => owners.has(id) or not before.was_kept(id) or is_merged_away(id, before, after),
  )
  staying_held = tx.keeps_rule(
    "an owner whom anyone was merged into stays, unless they're merged in turn",
    kept_owners_stay,
  )
  proved require staying_held

  // The owners' index then stops anyone else from having a merged name.
  names_pass_on = events.all_changes(before.events, (_, _, new_row) => {
    some(:merge(extra_id, kept_id)) = opened(new_row else return true).subject else return true
    (some(extra), some(kept)) = (before.owners.get(extra_id), owners.get(kept_id)) else return false
    kept.merged_names.has(extra.name) and has_merged_names_of(kept, extra)
  })

  names_stay = owners.all_changes(before.owners, (_, old_row, new_row) => {
    (some(was), some(now)) = (old_row, new_row) else return true
    has_merged_names_of(now, was)
  })

  meaning_held =
    tx.keeps_rule("a merged name goes on meaning the kept owner", names_pass_on and names_stay)
  proved require meaning_held
}

// Whether this change is recorded as merging this owner into another.
fn is_merged_away(owner_id: Str, before: State, after: State) -> Bool {
  after.events.size() > before.events.size()
    and after.events.all_changes(before.events, (_, _, new_row) => {
      opened(new_row else return true).subject is some(:merge(extra_id, _)) and extra_id == owner_id
    })
}

fn has_merged_names_of(owner: OwnerListing, other: OwnerListing) -> Bool {
  other.merged_names.all(name => owner.merged_names.has(name))
}

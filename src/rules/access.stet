// Who may make each change.
part of state

fn check_access_to_shared_rows(before: State, after: State, edit tx: saved_state.Tx) {
  State { limits, names: user_names, areas, owners, .. } = after
  is_lead = roles.is_lead(tx.role)

  only_own_name = user_names.all_changes(before.names, (id, _, _) => id == tx.user_id)
  names_held = tx.keeps_rule("only the lead sets someone else's name", is_lead or only_own_name)
  proved require names_held

  limits_held = tx.keeps_rule("only the lead sets the limits", is_lead or limits == before.limits)
  proved require limits_held

  areas_only_added = areas.all_old_rows(before.areas, _ => false)
  areas_held =
    tx.keeps_rule("only the lead renames or removes an area", is_lead or areas_only_added)
  proved require areas_held

  no_owner_renamed =
    owners.all_changes(before.owners, (_, old_row, new_row) => old_row is none or new_row is none)
  renaming_held = tx.keeps_rule("only the lead renames an owner", is_lead or no_owner_renamed)
  proved require renaming_held
}

fn check_access_to_boats_and_answers(before: State, after: State, edit tx: saved_state.Tx) {
  State { owners, boats, replies, .. } = after
  is_lead = roles.is_lead(tx.role)

  only_own_boats = boats.all_old_rows(before.boats, stored => stored.owner == tx.user_id)
    and boats.all_new_values(before.boats, stored => stored.owner, id => id == tx.user_id)
  boats_held = tx.keeps_rule("a liaison changes only their own boats", is_lead or only_own_boats)
  proved require boats_held

  only_own_owners = replies.all_changes(
    before.replies,
    (owner_id, _, _) => before.has_confirmed_boat_of(tx.user_id, owner_id),
  )
  answers_held =
    tx.keeps_rule("a liaison records only their own owners' answers", is_lead or only_own_owners)
  proved require answers_held

  // Otherwise a liaison could answer for any owner, by making up a boat of theirs.
  gains_no_listed_owner = boats.all_changes(before.boats, (_, _, new_row) => {
    owner_id = opened(new_row else return true).owner_id
    before.has_confirmed_boat_of(tx.user_id, owner_id)
      or not before.owners.has(owner_id)
      or not after.has_confirmed_boat_of(tx.user_id, owner_id)
  })

  gaining_held = tx.keeps_rule(
    "only the lead gives a liaison an owner who is already listed",
    is_lead or gains_no_listed_owner,
  )
  proved require gaining_held

  // Otherwise a liaison could take a colleague's owner off the list, and enter them as new.
  drops_only_own = owners.all_changes(
    before.owners,
    (id, _, new_row) => new_row is not none or before.has_confirmed_boat_of(tx.user_id, id),
  )
  dropping_held =
    tx.keeps_rule("a liaison takes only their own owners off the list", is_lead or drops_only_own)
  proved require dropping_held

  still_wait = boats.all_changes(before.boats, (_, old_row, new_row) => {
    (some(was), some(now)) = (old_row, new_row) else return true
    opened(now).owner_id != opened(was).owner_id or opened(now).is_waiting == opened(was).is_waiting
  })

  waiting_held = tx.keeps_rule("only the lead confirms a boat that waits", is_lead or still_wait)
  proved require waiting_held
}

// This reads every row, since a change to an account touches none.
fn check_invitations(after: State, edit tx: saved_state.Tx) {
  have_senders = after.invitations.all().to_list().all(((id, status)) => match status {
    :open(sender_id) => tx.members.get(sender_id) is some(sender)
      and roles.is_lead(sender.role)
      and not sender.disabled
    :ended => tx.members.get(id)?.disabled == true
  })

  tx.guard_rule("an invitation works only while its sender is an active lead", have_senders)
}

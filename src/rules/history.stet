// Each change has a true entry in the history, which is never altered.
part of state

fn check_history(before: State, after: State, edit tx: saved_state.Tx) {
  State { limits, boats, replies, events, .. } = after

  only_added_to = events.all_old_rows(before.events, _ => false)
    and events.all_new_values(before.events, stored => stored.owner, id => id == tx.user_id)
  events_held = tx.keeps_rule("the history is only added to, and in one's own name", only_added_to)
  proved require events_held

  has_nothing_to_record = limits == before.limits
    and boats.all_changes(before.boats, (_, _, _) => false)
    and replies.all_changes(before.replies, (_, _, _) => false)
  recording_held = tx.keeps_rule(
    "a change to a boat, an answer or the limits is recorded",
    has_nothing_to_record or events.size() > before.events.size(),
  )
  proved require recording_held

  are_about_this_change = events.all_changes(before.events, (_, _, new_row) => {
    entry = opened(new_row else return true)
    entry.at == tx.now and is_about_change(entry, before, after)
  })

  subject_held =
    tx.keeps_rule("an entry in the history is about the change that made it", are_about_this_change)
  proved require subject_held
}

// Whether the entry's subject did happen, and nothing else did to a boat, an answer, the limits or
// a release.
fn is_about_change(entry: Event, before: State, after: State) -> Bool {
  subject = entry.subject else return false
  limits_fit = if subject is :limits(set) {
    after.limits == set
  } else {
    after.limits == before.limits
  }

  boats_fit = after.boats.all_changes(
    before.boats,
    (id, old_row, new_row) => covers_boat(subject, id, old_row, new_row),
  )
  replies_fit = after.replies.all_changes(before.replies, (id, _, new_row) => match subject {
    :answer(owner_id, _) => id == owner_id
    :merge(extra_id, _) => id == extra_id and new_row is none
    else => false
  })

  releases_fit = after.releases.all_changes(
    before.releases,
    (id, _, _) => subject is :release(named_id) and id == named_id,
  )
  limits_fit
    and boats_fit
    and replies_fit
    and releases_fit
    and has_happened(subject, entry, before, after)
}

fn covers_boat(
  subject: Subject,
  id: Str,
  old_row: Private<Boat>?,
  new_row: Private<Boat>?,
) -> Bool {
  if subject is :boat(named_id) { return id == named_id }
  (some(was), some(now)) = (old_row, new_row) else return false
  match subject {
    :hand_over(boat_ids, liaison_id) => boat_ids.has(id)
      and now.owner == liaison_id
      and opened(now) == Boat { ..opened(was), is_waiting: false }
    :merge(extra_id, kept_id) => opened(was).owner_id == extra_id
      and now.owner == was.owner
      and opened(now) == Boat { ..opened(was), owner_id: kept_id }
    else => false
  }
}

fn has_happened(subject: Subject, entry: Event, before: State, after: State) -> Bool {
  // `answer_of` puts the entry on an owner's page, where liaisons can read it.
  if subject is not :answer(_, _) and entry.answer_of is not none { return false }
  match subject {
    :boat(id) => before.boats.has(id) or after.boats.has(id)
    :answer(owner_id, answer) => entry.answer_of == owner_id
      and after.replies.get(owner_id) is some(stored)
      and opened(stored).answer == answer
    :merge(extra_id, kept_id) => not after.owners.has(extra_id) and after.owners.has(kept_id)
    :release(id) => after.releases.has(id) and not before.releases.has(id)
    :hand_over(_, _) | :renaming(_) | :limits(_) => true
  }
}

// What the server saves, and the rules that it follows. Rows are held in memory, and each change is
// synced to a log on disk before the reply is sent.
part entry_rules

import server/members
import server/private_rows { Private }
import server/saved_state
import server/store
import ../share/consent { Answer }
import ../share/disclosure { Limits }
import ../share/names { AreaName, Name }
import ./publishable
import ./records {
  AreaIndexes, AreaListing, Boat, BoatIndexes, Event, EventIndexes, InvitationStatus, OwnerIndexes,
  OwnerListing, Release, ReleaseIndexes, Reply, Subject,
}
import ./roles { Role }

pub type State {
  pub limits: Limits = Limits { min_owners: 3, max_share: 50 },

  // By user id. Show these to others, and not email addresses.
  pub names: store.Table<Text, Name> = store.Table(),
  pub areas: store.Table<Text, AreaListing, store.InMemory, AreaIndexes> = store.Table(),
  pub owners: store.Table<Text, OwnerListing, store.InMemory, OwnerIndexes> = store.Table(),
  pub boats: store.Table<Text, Private<Boat>, store.InMemory, BoatIndexes> = store.Table(),

  // By owner id. An owner who has none is undecided.
  pub replies: store.Table<Text, Private<Reply>> = store.Table(),
  pub events: store.Table<Text, Private<Event>, store.InMemory, EventIndexes> = store.Table(),

  // By the id of someone who hasn't accepted. Those from before senders were saved have no row.
  pub invitations: store.Table<Text, InvitationStatus> = store.Table(),
  pub releases: store.Table<Text, Private<Release>, store.InMemory, ReleaseIndexes> = store.Table(),
}

pub State is store.Tables

pub const database = saved_state.Database<State>.new()

// Users sign in with an email address that they've shown is theirs. Their session is in a cookie.
pub const store_options: saved_state.Options = saved_state.Options {
  members: members.Options {
    token_transport: :cookie,
    names: :confirmed_emails,
    top_role: Role.lead.rank(),  // So that a lead who leaves can be removed by another.
  },
}

pub State is saved_state.Stored {
  keeps_members = true
  keeps_jobs = true
  staff_role = Role.lead.rank()  // The lowest rank for an export that takes `Staff`.

  // This runs after every change, whichever mutation made it. If a rule is broken, nothing is
  // saved.
  fn rules(before: State, after: State, edit tx: saved_state.Tx) {
    // A new table won't compile until it's listed here.
    State {
      limits,
      names: user_names,
      areas,
      owners,
      boats,
      replies,
      events,
      invitations,
      releases,
    } = after

    is_lead = roles.is_lead(tx.role)

    only_own_name = user_names.all_changes(before.names, (id, _, _) => id == tx.user_id)
    kept_names = tx.keeps_rule("only the lead sets someone else's name", is_lead or only_own_name)
    proved require kept_names

    kept_limits = tx.keeps_rule("only the lead sets the limits", is_lead or limits == before.limits)
    proved require kept_limits

    areas_only_added = areas.all_old_rows(before.areas, _ => false)
    kept_areas =
      tx.keeps_rule("only the lead renames or removes an area", is_lead or areas_only_added)
    proved require kept_areas

    no_owner_renamed =
      owners.all_changes(before.owners, (_, old_row, new_row) => old_row is none or new_row is none)
    kept_owners = tx.keeps_rule("only the lead renames an owner", is_lead or no_owner_renamed)
    proved require kept_owners

    only_own_boats = boats.all_old_rows(before.boats, stored => stored.owner == tx.user_id)
      and boats.all_new_values(before.boats, stored => stored.owner, id => id == tx.user_id)
    kept_boats = tx.keeps_rule("a liaison changes only their own boats", is_lead or only_own_boats)
    proved require kept_boats

    only_own_owners = replies.all_changes(
      before.replies,
      (owner_id, _, _) => before.has_confirmed_boat_of(tx.user_id, owner_id),
    )
    kept_replies =
      tx.keeps_rule("a liaison records only their own owners' answers", is_lead or only_own_owners)
    proved require kept_replies

    // Otherwise a liaison could meet the last rule by making up a boat.
    gains_no_listed_owner = boats.all_changes(before.boats, (_, _, new_row) => {
      owner_id = opened(new_row else return true).owner_id
      before.has_confirmed_boat_of(tx.user_id, owner_id)
        or not before.owners.has(owner_id)
        or not after.has_confirmed_boat_of(tx.user_id, owner_id)
    })

    kept_apart = tx.keeps_rule(
      "only the lead gives a liaison an owner who is already listed",
      is_lead or gains_no_listed_owner,
    )
    proved require kept_apart

    // Or they could get round that by taking the owner off the list first.
    drops_only_own = owners.all_changes(
      before.owners,
      (id, _, new_row) => new_row is not none or before.has_confirmed_boat_of(tx.user_id, id),
    )
    kept_listed =
      tx.keeps_rule("a liaison takes only their own owners off the list", is_lead or drops_only_own)
    proved require kept_listed

    still_wait = boats.all_changes(before.boats, (_, old_row, new_row) => {
      (some(was), some(now)) = (old_row, new_row) else return true
      opened(now).owner_id != opened(was).owner_id
        or opened(now).is_waiting == opened(was).is_waiting
    })

    kept_waiting = tx.keeps_rule("only the lead confirms a boat that waits", is_lead or still_wait)
    proved require kept_waiting

    only_added_to = events.all_old_rows(before.events, _ => false)
      and events.all_new_values(before.events, stored => stored.owner, id => id == tx.user_id)
    kept_events =
      tx.keeps_rule("the history is only added to, and in one's own name", only_added_to)
    proved require kept_events

    stay_as_published = releases.all_old_rows(before.releases, _ => false)
    kept_releases = tx.keeps_rule("a release never changes", stay_as_published)
    proved require kept_releases

    none_published = releases.all_changes(before.releases, (_, _, _) => false)
    kept_publishing = tx.keeps_rule("only the lead publishes a release", is_lead or none_published)
    proved require kept_publishing

    // This is only proved, since testing it here would work out every line again.
    if not tx.skips_proof {
      proved require every id: Text {
        if releases.row(id) is some(stored) and not before.releases.has(id) {
          publishable.is_safe(records.inside(stored), before)
        }
      }
    }

    release_is_recorded = none_published or events.size() > before.events.size()
    kept_announced = tx.keeps_rule("a release is recorded", release_is_recorded)
    proved require kept_announced

    has_nothing_to_record = limits == before.limits
      and boats.all_changes(before.boats, (_, _, _) => false)
      and replies.all_changes(before.replies, (_, _, _) => false)
    kept_recorded = tx.keeps_rule(
      "a change to a boat, an answer or the limits is recorded",
      has_nothing_to_record or events.size() > before.events.size(),
    )
    proved require kept_recorded

    are_about_this_change = events.all_changes(before.events, (_, _, new_row) => {
      entry = opened(new_row else return true)
      entry.at == tx.now and is_about_change(entry, before, after)
    })

    kept_subject = tx.keeps_rule(
      "an entry in the history is about the change that made it",
      are_about_this_change,
    )
    proved require kept_subject

    // By the last two rules, an answer changes only as an entry says, and goes only in a merge.
    had_agreed = replies.all_changes(before.replies, (_, old_row, new_row) => {
      answer_in(new_row) is not :withdrawn or answer_in(old_row) is :agreed | :withdrawn
    })

    kept_withdrawals = tx.keeps_rule("only an owner who has agreed can withdraw", had_agreed)
    proved require kept_withdrawals

    // Otherwise a screen that showed the earlier answer could overwrite this one.
    are_newer = replies.all_changes(before.replies, (_, old_row, new_row) => {
      (some(was), some(now)) = (old_row, new_row) else return true
      opened(now).revision > opened(was).revision
    })

    kept_revisions = tx.keeps_rule("an answer's revision only goes up", are_newer)
    proved require kept_revisions

    are_fair_merges = events.all_changes(before.events, (_, _, new_row) => {
      some(:merge(extra_id, kept_id)) = opened(new_row else return true).subject else return true
      is_lead and answer_in(before.replies.get(extra_id)) == answer_in(replies.get(kept_id))
    })

    kept_merges = tx.keeps_rule(
      "only the lead merges owners, and only if they have the same answer",
      are_fair_merges,
    )
    proved require kept_merges

    // They stand for the other in the history and in earlier releases. This is no invariant, since
    // older data may have lost such an owner.
    kept_owners_stay = owners.all_changes(
      before.owners,
      (id, _, _) => owners.has(id) or not before.was_kept(id) or is_merged_away(id, before, after),
    )
    kept_merged = tx.keeps_rule(
      "an owner whom anyone was merged into stays, unless they're merged in turn",
      kept_owners_stay,
    )
    proved require kept_merged

    // The owners' index then keeps anyone else from having such a name.
    names_pass_on = events.all_changes(before.events, (_, _, new_row) => {
      some(:merge(extra_id, kept_id)) = opened(new_row else return true).subject else return true
      (some(extra), some(kept)) =
        (before.owners.get(extra_id), owners.get(kept_id)) else return false
      kept.merged_names.has(extra.name) and has_merged_names_of(kept, extra)
    })

    names_stay = owners.all_changes(before.owners, (_, old_row, new_row) => {
      (some(was), some(now)) = (old_row, new_row) else return true
      has_merged_names_of(now, was)
    })

    kept_meaning =
      tx.keeps_rule("a merged name goes on meaning the kept owner", names_pass_on and names_stay)
    proved require kept_meaning

    // This reads every row, since a change to an account touches none.
    have_senders = invitations.all().to_list().all(((id, status)) => match status {
      :open(sender_id) => tx.members.get(sender_id) is some(sender)
        and roles.is_lead(sender.role)
        and not sender.disabled
      :ended => tx.members.get(id)?.disabled == true
    })

    tx.guard_rule("an invitation works only while its sender is an active lead", have_senders)
  }

  // These also run on all the rows when a new release starts.
  fn invariants(before: State, after: State, edit checks: saved_state.Checks) {
    State { areas, owners, boats, replies, releases, .. } = after

    has_listed_owner =
      boats.all_new_values(before.boats, stored => opened(stored).owner_id, id => owners.has(id))
    kept_owner = checks.keeps_rule("a boat's owner is on the list", has_listed_owner)
    proved require kept_owner

    has_listed_areas = boats.all_changes(before.boats, (_, _, new_row) => {
      opened(new_row else return true).catches.all((area_id, _) => areas.has(area_id))
    })

    checks.guard_rule("a boat's areas are on the list", has_listed_areas)

    areas_stay = areas.all_changes(
      before.areas,
      (id, _, _) => areas.has(id) or boats.count_by(it => it.area, id) == 0,
    )
    kept_fished = checks.keeps_rule("an area that has boats stays", areas_stay)
    proved require kept_fished

    published_stay = areas.all_changes(
      before.areas,
      (id, _, _) => areas.has(id) or releases.count_by(it => it.area, id) == 0,
    )
    kept_published = checks.keeps_rule("a published area stays", published_stay)
    proved require kept_published

    owners_stay =
      owners.all_changes(before.owners, (id, _, _) => owners.has(id) or not after.has_boats(id))
    kept_owning = checks.keeps_rule("an owner who has boats stays", owners_stay)
    proved require kept_owning

    // A refusal is found by the owner's name, so it would be forgotten along with that.
    have_owners = replies.all_changes(
      before.replies,
      (id, _, _) => owners.has(id) or not replies.has(id),
    ) and owners.all_changes(before.owners, (id, _, _) => owners.has(id) or not replies.has(id))
    kept_answered = checks.keeps_rule("an owner who has answered stays on the list", have_owners)
    proved require kept_answered
  }
}

pub fn State.has_confirmed_boat_of(self, liaison_id: Str, owner_id: Str) -> Bool {
  claim result == any id: Text {
    @boats.row(id) is some(stored)
      and stored.owner == liaison_id
      and records.inside(stored).owner_id == owner_id
      and not records.inside(stored).is_waiting
  }

  @boats.count_by(it => it.confirmed, (liaison_id, owner_id)) > 0
}

pub fn State.has_boats(self, owner_id: Str) -> Bool {
  claim result == any id: Text {
    @boats.row(id) is some(stored) and records.inside(stored).owner_id == owner_id
  }

  @boats.count_by(it => it.owner, owner_id) > 0
}

// Whether anyone was merged into this owner.
pub fn State.was_kept(self, owner_id: Str) -> Bool {
  claim result == any id: Text {
    @events.row(id) is some(stored)
      and records.inside(stored).subject is some(:merge(_, kept_id))
      and kept_id == owner_id
  }

  @events.count_by(it => it.merged_into, owner_id) > 0
}

// This doesn't copy the row, which may have many merged names.
pub fn State.owner_name(self, id: Str) -> Name {
  @owners.read(id, listing => copy listing.name) else panic("a boat's owner is on the list")
}

pub fn State.area_name(self, id: Str) -> AreaName {
  @areas.get(id)?.name else panic("a boat's areas are on the list")
}

pub fn State.area_names(self, ids: [Text]) -> List<Text> {
  claim result.size == ids.size
  claim every i in 0..ids.size { @areas.row(ids[i])?.name == result[i] }

  var found = List<Text>()
  for id in ids { found.push(@area_name(id)) }
  found
}

// What the server saves, and the rules that it follows. Rows are held in memory, and each change is
// synced to a log on disk before the reply is sent. The rules about a change are in rules/, by
// subject. They share no code with the mutations that they judge.
part rules/access, rules/releases, rules/history, rules/consent, rules/merges

import server/members
import server/private_rows { Private }
import server/saved_state
import server/store
import ../share/consent { Answer }
import ../share/disclosure { Limits }
import ../share/names { AreaName, Name }
import ./publishable
import ./records {
  AreaIndexes, AreaListing, Boat, BoatIndexes, Event, EventIndexes, InvitationStatus, OwnerIndexes,
  OwnerListing, Release, ReleaseIndexes, Reply, Subject,
}
import ./roles { Role }

pub type State {
  pub limits: Limits = Limits { min_owners: 3, max_share: 50 },

  // By user id. Show these to others, and not email addresses.
  pub names: store.Table<Text, Name> = store.Table(),
  pub areas: store.Table<Text, AreaListing, store.InMemory, AreaIndexes> = store.Table(),
  pub owners: store.Table<Text, OwnerListing, store.InMemory, OwnerIndexes> = store.Table(),
  pub boats: store.Table<Text, Private<Boat>, store.InMemory, BoatIndexes> = store.Table(),

  // By owner id. An owner who has none is undecided.
  pub replies: store.Table<Text, Private<Reply>> = store.Table(),
  pub events: store.Table<Text, Private<Event>, store.InMemory, EventIndexes> = store.Table(),

  // By the id of someone who hasn't accepted. Those from before senders were saved have no row.
  pub invitations: store.Table<Text, InvitationStatus> = store.Table(),
  pub releases: store.Table<Text, Private<Release>, store.InMemory, ReleaseIndexes> = store.Table(),
}

pub State is store.Tables

pub const database = saved_state.Database<State>.new()

// Users sign in with an email address that they've shown is theirs. Their session is in a cookie.
pub const store_options: saved_state.Options = saved_state.Options {
  members: members.Options {
    token_transport: :cookie,
    names: :confirmed_emails,
    top_role: Role.lead.rank(),  // So that a lead who leaves can be removed by another.
  },
}

pub State is saved_state.Stored {
  keeps_members = true
  keeps_jobs = true
  staff_role = Role.lead.rank()  // The lowest rank for an export that takes `Staff`.

  // This runs after every change, whichever mutation made it. If a rule is broken, nothing is
  // saved. Each `proved require` also has the prover show that no mutation can break its rule.
  fn rules(before: State, after: State, edit tx: saved_state.Tx) {
    // A new table won't compile until it's listed here, as a reminder to give it rules.
    State {
      limits: _,
      names: _,
      areas: _,
      owners: _,
      boats: _,
      replies: _,
      events: _,
      invitations: _,
      releases: _,
    } = after

    check_access_to_shared_rows(before, after, edit tx)
    check_access_to_boats_and_answers(before, after, edit tx)
    check_invitations(after, edit tx)
    check_releases(before, after, edit tx)
    check_history(before, after, edit tx)
    check_consent(before, after, edit tx)
    check_merges(before, after, edit tx)

    // This is only proved, since testing it would work out every line again. It stays here because
    // a function needs a `proved require` of its own to pass its helpers' on to each mutation.
    if not tx.skips_proof {
      proved require are_new_releases_safe(before, after)
    }
  }

  // These run after every change too, and on all the saved rows when a new build is deployed.
  fn invariants(before: State, after: State, edit checks: saved_state.Checks) {
    State { areas, owners, boats, replies, releases, .. } = after

    has_listed_owner =
      boats.all_new_values(before.boats, stored => opened(stored).owner_id, id => owners.has(id))
    owner_held = checks.keeps_rule("a boat's owner is on the list", has_listed_owner)
    proved require owner_held

    has_listed_areas = boats.all_changes(before.boats, (_, _, new_row) => {
      opened(new_row else return true).catches.all((area_id, _) => areas.has(area_id))
    })

    checks.guard_rule("a boat's areas are on the list", has_listed_areas)

    areas_stay = areas.all_changes(
      before.areas,
      (id, _, _) => areas.has(id) or boats.count_by(it => it.area, id) == 0,
    )
    fished_held = checks.keeps_rule("an area that has boats stays", areas_stay)
    proved require fished_held

    published_stay = areas.all_changes(
      before.areas,
      (id, _, _) => areas.has(id) or releases.count_by(it => it.area, id) == 0,
    )
    published_held = checks.keeps_rule("a published area stays", published_stay)
    proved require published_held

    owners_stay =
      owners.all_changes(before.owners, (id, _, _) => owners.has(id) or not after.has_boats(id))
    owning_held = checks.keeps_rule("an owner who has boats stays", owners_stay)
    proved require owning_held

    // A refusal is found by the owner's name, so it would be forgotten along with that.
    have_owners = replies.all_changes(
      before.replies,
      (id, _, _) => owners.has(id) or not replies.has(id),
    ) and owners.all_changes(before.owners, (id, _, _) => owners.has(id) or not replies.has(id))
    answered_held = checks.keeps_rule("an owner who has answered stays on the list", have_owners)
    proved require answered_held
  }
}

// The rules can read anyone's row.
fn opened<T: Copy>(stored: Private<T>) -> read T {
  from stored

  stored.read(private_rows.read_as(stored.owner)) else never
}

pub fn State.has_confirmed_boat_of(self, liaison_id: Str, owner_id: Str) -> Bool {
  claim result == any id: Text {
    @boats.row(id) is some(stored)
      and stored.owner == liaison_id
      and records.inside(stored).owner_id == owner_id
      and not records.inside(stored).is_waiting
  }

  @boats.count_by(it => it.confirmed, (liaison_id, owner_id)) > 0
}

pub fn State.has_boats(self, owner_id: Str) -> Bool {
  claim result == any id: Text {
    @boats.row(id) is some(stored) and records.inside(stored).owner_id == owner_id
  }

  @boats.count_by(it => it.owner, owner_id) > 0
}

// Whether anyone was merged into this owner.
pub fn State.was_kept(self, owner_id: Str) -> Bool {
  claim result == any id: Text {
    @events.row(id) is some(stored)
      and records.inside(stored).subject is some(:merge(_, kept_id))
      and kept_id == owner_id
  }

  @events.count_by(it => it.merged_into, owner_id) > 0
}

// This doesn't copy the row, which may have many merged names.
pub fn State.owner_name(self, id: Str) -> Name {
  @owners.read(id, listing => copy listing.name) else panic("a boat's owner is on the list")
}

// Returns them in order of name.
pub fn State.area_ids(self) -> List<Text> {
  claim every id: Text { result.has(id) == @areas.has(id) }

  @areas.all_by(it => it.name).keys()
}

pub fn State.area_name(self, id: Str) -> AreaName {
  @areas.get(id)?.name else panic("a boat's areas are on the list")
}

pub fn State.area_names(self, ids: [Text]) -> List<Text> {
  claim result.size == ids.size
  claim every i in 0..ids.size { @areas.row(ids[i])?.name == result[i] }

  var found = List<Text>()
  for id in ids { found.push(@area_name(id)) }
  found
}

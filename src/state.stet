// What the server saves, and the rules that it follows. Rows are held in memory, and each change is
// synced to a log on disk before the reply is sent.
import server/members
import server/saved_state
import server/store
import ../share/disclosure { Limits }
import ../share/names { Name, key_of }
import ./roles { Role }

// A name on a list that the whole team shares.
pub data Listing { name: Name }

pub data ListingIndexes { name: store.Index<Text> }

pub ListingIndexes is store.Indexes<Text, Listing> {
  fn add_keys(edit self, _id: Text, listing: Listing) { @name.add_unique(key_of(listing.name)) }
}

pub type State {
  pub limits: Limits = Limits { min_owners: 3, max_share: 50 },

  // By user id. Show these to others, and not email addresses.
  pub names: store.Table<Text, Name> = store.Table(),
  pub areas: store.Table<Text, Listing, store.InMemory, ListingIndexes> = store.Table(),
}

pub State is store.Tables

pub const database = saved_state.Database<State>.new()

// Users sign in with an email address that they've shown is theirs. Their session is in a cookie.
pub const store_options: saved_state.Options = saved_state.Options {
  members: members.Options {
    token_transport: :cookie,
    names: :confirmed_emails,
    top_role: Role.lead.rank(),  // So that a lead who leaves can be removed by another.
  },
}

pub State is saved_state.Stored {
  keeps_members = true
  keeps_jobs = true
  staff_role = Role.lead.rank()  // The lowest rank for an export that takes `Staff`.

  // This runs after every change, whichever mutation made it. If a rule is broken, nothing is
  // saved.
  fn rules(before: State, after: State, edit tx: saved_state.Tx) {
    // A new table won't compile until it's listed here.
    State { limits, names: user_names, areas } = after
    is_lead = roles.is_lead(tx.role)

    only_own_name = user_names.all_changes(before.names, (id, _, _) => id == tx.user_id)
    tx.guard_rule("only the lead sets someone else's name", is_lead or only_own_name)

    kept_limits = tx.keeps_rule("only the lead sets the limits", is_lead or limits == before.limits)
    proved require kept_limits

    areas_only_added = areas.all_old_rows(before.areas, _ => false)
    kept_areas =
      tx.keeps_rule("only the lead renames or removes an area", is_lead or areas_only_added)
    proved require kept_areas
  }
}

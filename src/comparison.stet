// What subtracting one release of a line from another would show.
import ../share/disclosure { Limits, Tally, Tonnes }

pub data Merge { extra_id: Text, kept_id: Text }

// Who each owner has become, through any number of merges.
pub type Successors { ids: Map<Text, Text> }

// `merges` is oldest first.
pub fn Successors.new(merges: [Merge]) -> Successors {
  var found = Successors { ids: Map() }
  for merge in reverse merges { found.ids[merge.extra_id] = found.of(merge.kept_id) }
  found
}

pub fn Successors.of(self, owner_id: Str) -> Text { @ids.get(owner_id) else owner_id }

// Returns the size of the difference, up or down, for each owner whose catch differs.
pub fn differences(
  earlier: Map<Text, Tonnes>,
  current: Map<Text, Tonnes>,
  successors: Successors,
) -> Map<Text, Tonnes> {
  var changes = copy current
  for id, tonnes in earlier { changes.get_or_insert(successors.of(id), 0) -= tonnes }
  var sizes = Map<Text, Tonnes>()
  for id, change in changes {
    if change != 0 { sizes[id] = max(change, -change) }
  }

  sizes
}

pub fn is_too_close(sizes: Map<Text, Tonnes>, limits: Limits) -> Bool {
  not sizes.is_empty() and not Tally.from(sizes.values()).passes(limits)
}

// What subtracting one release of a line from another would show.
import ../share/disclosure { Limits, Tally, Tonnes, meets_both_limits }
import ./merges { Successors }
import ./publishable { are_differences, earlier_catch, is_far_enough, successor }

// Returns the owners whose catch differs, if that could expose one of them, and otherwise none.
pub fn exposed_owners(
  earlier: Map<Text, Tonnes>,
  current: Map<Text, Tonnes>,
  successors: Successors,
  limits: Limits,
) -> List<Text>? {
  claim (result is none) == is_far_enough(earlier, current, successors.merges, limits)
  claim if result is some(ids) {
    every id: Text {
      ids.has(id) == differs(earlier, current, successors.merges, id)
    }
  }

  // Whatever the lead sets, two totals never differ by one owner's catch alone.
  claim if result is none {
    every id: Text {
      if differs(earlier, current, successors.merges, id) {
        any other: Text {
          other != id and differs(earlier, current, successors.merges, other)
        }
      }
    }
  }

  sizes = differences(earlier, current, successors)
  prove every other: Map<Text, Tonnes> {
    if are_differences(other, earlier, current, successors.merges) { other == sizes }
  }

  prove every other: Map<Text, Tonnes> {
    if other == sizes {
      meets_both_limits(other.values(), limits) == meets_both_limits(sizes.values(), limits)
    }
  } by {
    permutation_of_equal_maps(other, sizes)
  }

  prove every id: Text {
    sizes.has(id) == differs(earlier, current, successors.merges, id)
  }

  prove if sizes.size > 1 {
    sizes.keys()[0] != sizes.keys()[1] and sizes.has(sizes.keys()[0]) and sizes.has(sizes.keys()[1])
  }

  proof disclosure.passes_just_when_both_limits_are_met(sizes.values(), limits)
  if sizes.is_empty() or Tally.from(sizes.values()).passes(limits) { return none }
  sizes.keys()
}

spec fn differs(
  earlier: Map<Text, Tonnes>,
  current: Map<Text, Tonnes>,
  merges: [(Text, Text)],
  id: Text,
) -> Bool {
  (current.get(id)?.units else 0) != earlier_catch(earlier, merges, id)
}

// Returns these catches under the owners whom they've since become, added together.
pub fn after_merges(earlier: Map<Text, Tonnes>, successors: Successors) -> Map<Text, Tonnes> {
  claim publishable.are_merged(result, earlier, successors.merges)
  claim every _, tonnes in result { tonnes > 0 }

  differences(earlier, Map(), successors)  // A catch is its difference from no catch at all.
}

// Returns the size of the difference, up or down, for each owner whose catch differs.
fn differences(
  earlier: Map<Text, Tonnes>,
  current: Map<Text, Tonnes>,
  successors: Successors,
) -> Map<Text, Tonnes> {
  claim are_differences(result, earlier, current, successors.merges)
  claim every _, size in result { size > 0 }

  var changes = copy current
  earlier_ids = earlier.keys()
  for done, id in earlier_ids {
    invariant every owner_id: Text {
      (changes.get(owner_id)?.units else 0)
        == (current.get(owner_id)?.units else 0)
          - earlier_ids[..done].sum(it => if successor(successors.merges, it) == owner_id {
            earlier.get(it)?.units else 0
          } else {
            0
          })
    }

    changes.get_or_insert(successors.of(id), 0) -= earlier[id]
  }

  var sizes = Map<Text, Tonnes>()
  for id, change in changes {
    if change != 0 { sizes[id] = max(change, -change) }
  }

  sizes
}

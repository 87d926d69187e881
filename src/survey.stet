// Works out where one area stands: whether it passes, and whose yes would change that.
part survey_lemmas

import ../share/consent { Answer }
import ../share/disclosure { Limits, Tally, Tonnes, meets_both_limits }
import ./records { YearlyCatch }

// One boat's yearly catch in the area, with what its owner has answered.
pub data Landing { owner_id: Text, answer: Answer, tonnes: YearlyCatch }

// The maps have each owner's whole catch in the area, by owner id.
pub type Survey {
  pub readonly limits: Limits,
  pub readonly agreed: Map<Text, Tonnes>,
  pub readonly undecided: Map<Text, Tonnes>,
  pub readonly tally: Tally,
  pub readonly passes: Bool,
  // The undecided owners whose yes alone would turn a fail into a pass, or a pass into a fail.
  pub readonly decisive: Set<Text>,
}
  claim every _, tonnes in @agreed { tonnes > 0 }
  claim every _, tonnes in @undecided { tonnes > 0 }
  claim is_tally_of(@tally, @agreed.values())
  claim @passes == meets_both_limits(@agreed.values(), @limits)
  claim every id: Text {
    @decisive.has(id)
      == (@undecided.get(id) is some(tonnes)
        and meets_both_limits(@agreed.values() + [tonnes], @limits) != @passes)
  }

pub fn Survey.new(landings: [Landing], limits: Limits) -> Survey {
  claim is_added_up(result.agreed, landings, :agreed)
  claim is_added_up(result.undecided, landings, :undecided)
  claim result.limits == limits

  // However an owner's catch is spread over boats, it's never too much of a published total.
  claim if result.passes {
    every id, _ in result.agreed {
      catch_of(id, landings, :agreed) * 100 <= agreed_total(landings) * limits.max_share
    }
  }

  agreed = catches_by_owner(landings, :agreed)
  undecided = catches_by_owner(landings, :undecided)
  tally = Tally.from(agreed.values())
  decisive = decisive_owners(agreed.values(), undecided, limits)
  Survey { limits, agreed, undecided, tally, passes: tally.passes(limits), decisive }
}

pub spec fn is_tally_of(tally: Tally, catches: [Tonnes]) -> Bool {
  tally.owner_count == catches.size
    and tally.total == catches.sum(tonnes => tonnes)
    and (every tonnes in catches { tonnes <= tally.largest })
    and (tally.largest == 0 or (tally.largest > 0 and catches.has(tally.largest)))
}

// Whether `totals` has just the owners who gave this answer, each with their boats added together.
pub spec fn is_added_up(totals: Map<Text, Tonnes>, landings: [Landing], answer: Answer) -> Bool {
  every id: Text {
    totals.has(id) == landings.any(it => it.owner_id == id and it.answer == answer)
      and (totals.get(id)?.units else 0) == catch_of(id, landings, answer)
  }
}

pub spec fn catch_of(id: Text, landings: [Landing], answer: Answer) -> Int {
  landings.sum(it => if it.owner_id == id and it.answer == answer { it.tonnes.units } else { 0 })
}

spec fn agreed_total(landings: [Landing]) -> Int {
  landings.sum(it => if it.answer is :agreed { it.tonnes.units } else { 0 })
}

fn catches_by_owner(landings: [Landing], answer: Answer) -> Map<Text, Tonnes> {
  claim is_added_up(result, landings, answer)
  claim every _, tonnes in result { tonnes > 0 }
  claim if answer is :agreed {
    result.values().sum(tonnes => tonnes).units == agreed_total(landings)
  }

  var totals = Map<Text, Tonnes>()
  for landing in landings {
    if landing.answer == answer { totals.get_or_insert(landing.owner_id, 0) += landing.tonnes }
  }

  totals
}

fn decisive_owners(agreed: [Tonnes], undecided: Map<Text, Tonnes>, limits: Limits) -> Set<Text> {
  proved require every tonnes in agreed { tonnes > 0 }
  proved require every _, tonnes in undecided { tonnes > 0 }
  claim every id: Text {
    result.has(id)
      == (undecided.get(id) is some(tonnes)
        and meets_both_limits(agreed + [tonnes], limits) != meets_both_limits(agreed, limits))
  }

  tally = Tally.from(agreed)
  var found = Set<Text>()
  for id, tonnes in undecided {
    if tally.joined_by(tonnes).passes(limits) != tally.passes(limits) { _ = found.add(id) }
  }

  found
}

// Returns one of the smallest groups of undecided owners with whom the area would pass, or none if
// it passes with no group. Whoever is a group's largest, their share is lowest beside the next
// largest catches. So only neighbors in order of size need to be tried.
pub fn Survey.smallest_group(self) -> List<Text>? {
  claim if result is some(group) { @would_pass_with(group) }
  claim every other: List<Text> {
    if @would_pass_with(other) { result is some(group) and group.size <= other.size }
  }

  if @passes { return some([]) }
  by_size = @undecided.map((id, tonnes) => (tonnes, Text(id))).sorted()
  prove @are_in_order_of_size(by_size)

  // groups[i] is the tally with the `size` owners from position i on.
  var groups = List.filled(by_size.size, @tally)
  for size in 1..=by_size.size {
    invariant groups.size == by_size.size
    invariant every i in 0..by_size.size - size + 1 {
      @is_tally_with(groups[i], by_size, i, size - 1)
    }

    invariant every other: List<Text> {
      if @would_pass_with(other) { other.size >= size }
    }

    for first in 0..=by_size.size - size {
      invariant groups.size == by_size.size
      invariant every i in 0..first { @is_tally_with(groups[i], by_size, i, size) }
      invariant every i in first..by_size.size - size + 1 {
        @is_tally_with(groups[i], by_size, i, size - 1)
      }

      invariant every i in 0..first { not @passes_with_neighbors(by_size, i, size) }

      groups[first] = groups[first].joined_by(by_size[first + size - 1].0)
      prove @is_tally_with(groups[first], by_size, first, size)
      proof @neighbors_are_a_group(by_size, first, size)
      if groups[first].passes(@limits) { return by_size[first..first + size].map(((_, id)) => id) }
    }

    prove every other: List<Text> {
      if other.size == size { not @would_pass_with(other) }
    } by {
      @neighbors_do_best(by_size, other, by_size.size)
    }
  }

  prove every other: List<Text> {
    if @is_group(other) { other.size <= by_size.size }
  } by {
    @largest_catch_most(by_size, other, by_size.size)
  }

  none
}

// Whether the area would pass if all of these owners agreed.
pub spec fn Survey.would_pass_with(self, group: [Text]) -> Bool {
  @is_group(group) and meets_both_limits(@agreed.values() + group.map(id => @offer_of(id)), @limits)
}

spec fn Survey.is_group(self, group: [Text]) -> Bool {
  group.all_distinct(id => id) and every id in group { @undecided.has(id) }
}

pub spec fn Survey.offer_of(self, id: Text) -> Tonnes { @undecided.get(id) else 0 }

// Whether the area passes, but wouldn't if some one owner withdrew.
pub fn Survey.is_fragile(self) -> Bool {
  spec catches = @agreed.values()
  claim result
    == (@passes
      and any at in 0..catches.size { not meets_both_limits(catches.without(at), @limits) })

  if not @passes { return false }

  // The worst to lose is the second largest catch, which leaves the largest with the highest share.
  var remaining = @agreed.values().sorted().reversed()
  proof second_largest_is_the_worst_loss(catches, remaining, @limits)
  spec falling = remaining
  _ = remaining.remove(1)
  prove remaining == falling.without(1)
  proof disclosure.passes_just_when_both_limits_are_met(remaining, @limits)
  not Tally.from(remaining).passes(@limits)
}

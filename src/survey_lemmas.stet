// Why the shortcuts in survey.stet give the same answers as trying every case. None of this runs.
part of survey

// ## The smallest group

// An undecided owner's catch, and their id.
type Offer = (Tonnes, Text)

spec fn Survey.are_in_order_of_size(self, offers: [Offer]) -> Bool {
  offers.all_distinct(offer => offer.1)
    and (every offer in offers { @undecided.get(offer.1) == some(offer.0) })
    and (every id, _ in @undecided {
      any i in 0..offers.size { offers[i].1 == id }
    })
    and every j in 0..offers.size {
      every i in 0..j { offers[i].0 <= offers[j].0 }
    }
}

spec fn total_of(offers: [Offer], first: Int, size: Int) -> Int {
  require 0 <= first <= first + size <= offers.size

  offers[first..first + size].sum(offer => offer.0.units)
}

spec fn Survey.total_offered(self, group: [Text]) -> Int { group.sum(id => @offer_of(id).units) }

spec fn Survey.is_tally_with(self, tally: Tally, offers: [Offer], first: Int, size: Int) -> Bool {
  0 <= first <= first + size <= offers.size
    and tally.owner_count == @tally.owner_count + size
    and tally.total.units == @tally.total.units + total_of(offers, first, size)
    and tally.largest
      == if size == 0 { @tally.largest } else { max(@tally.largest, offers[first + size - 1].0) }
}

// Whether the area would pass with some more owners, given their total and their largest catch.
spec fn Survey.passes_with(self, size: Int, total: Int, largest: Tonnes) -> Bool {
  @tally.owner_count + size >= @limits.min_owners
    and max(@tally.largest, largest).units * 100 <= (@tally.total.units + total) * @limits.max_share
}

spec fn Survey.passes_with_neighbors(self, offers: [Offer], first: Int, size: Int) -> Bool {
  0 <= first < first + size <= offers.size
    and @passes_with(size, total_of(offers, first, size), offers[first + size - 1].0)
}

spec fn is_among(group: [Text], offers: [Offer], end: Int) -> Bool {
  0 <= end <= offers.size and every id in group {
    any i in 0..end { offers[i].1 == id }
  }
}

proof fn Survey.only_three_figures_matter(self, group: [Text], largest_id: Text) {
  require @is_group(group) and group.has(largest_id)
  require every id in group { @offer_of(id) <= @offer_of(largest_id) }
  claim @would_pass_with(group)
    == @passes_with(group.size, @total_offered(group), @offer_of(largest_id))

  catches = @agreed.values() + group.map(id => @offer_of(id))
  largest = max(@tally.largest, @offer_of(largest_id))
  prove catches.sum(tonnes => tonnes).units == @tally.total.units + @total_offered(group)
  prove catches.has(largest)
  prove every tonnes in catches { tonnes <= largest }
}

proof fn Survey.neighbors_are_a_group(self, offers: [Offer], first: Int, size: Int) {
  require @are_in_order_of_size(offers) and 0 <= first < first + size <= offers.size
  claim @would_pass_with(offers[first..first + size].map(((_, id)) => id))
    == @passes_with_neighbors(offers, first, size)

  group = offers[first..first + size].map(((_, id)) => id)
  prove every i in 0..size {
    group[i] == offers[first + i].1 and @offer_of(group[i]) == offers[first + i].0
  }

  prove @is_group(group)
  prove @total_offered(group) == total_of(offers, first, size)
  @only_three_figures_matter(group, offers[first + size - 1].1)
}

// Of the owners before `end`, no group catches more than the same number of the last ones do.
proof fn Survey.largest_catch_most(self, offers: [Offer], group: [Text], end: Int) {
  require @are_in_order_of_size(offers) and 0 <= end <= offers.size
  claim if @is_group(group) and is_among(group, offers, end) {
    group.size <= end and @total_offered(group) <= total_of(offers, end - group.size, group.size)
  }

  decreases end

  if not @is_group(group) or not is_among(group, offers, end) or group.is_empty() { return }
  prove any i in 0..end { offers[i].1 == group[0] }
  size = group.size
  if group.find(offers[end - 1].1) is some(at) {
    distinct_without(group, at, id => id)
    sum_without(group, at, id => @offer_of(id).units)
    prove @is_group(group.without(at))
    prove is_among(group.without(at), offers, end - 1)
    @largest_catch_most(offers, group.without(at), end - 1)
    prove total_of(offers, end - size, size)
      == total_of(offers, end - size, size - 1) + offers[end - 1].0.units
  } else {
    prove is_among(group, offers, end - 1)
    @largest_catch_most(offers, group, end - 1)
    prove total_of(offers, end - size, size)
      == total_of(offers, end - size, size - 1) + offers[end - 1].0.units
    prove total_of(offers, end - 1 - size, size)
      == total_of(offers, end - size, size - 1) + offers[end - 1 - size].0.units
  }
}

// If a group would do, then so would its largest owner with those who are next in size.
proof fn Survey.neighbors_do_best(self, offers: [Offer], group: [Text], end: Int) {
  require @are_in_order_of_size(offers) and 0 <= end <= offers.size
  claim if @would_pass_with(group) and is_among(group, offers, end) and not group.is_empty() {
    any first in 0..end - group.size + 1 { @passes_with_neighbors(offers, first, group.size) }
  }

  decreases end

  if not @would_pass_with(group) or not is_among(group, offers, end) or group.is_empty() { return }
  @largest_catch_most(offers, group, end)
  if group.has(offers[end - 1].1) {
    prove every id in group { @offer_of(id) <= @offer_of(offers[end - 1].1) }
    @only_three_figures_matter(group, offers[end - 1].1)
    prove @passes_with_neighbors(offers, end - group.size, group.size)
  } else {
    prove is_among(group, offers, end - 1)
    @neighbors_do_best(offers, group, end - 1)
  }
}

// ## One withdrawal

proof fn second_largest_is_the_worst_loss(catches: [Tonnes], falling: [Tonnes], limits: Limits) {
  require is_permutation(falling, catches) and falling.size >= 2
  require every j in 0..falling.size {
    every i in 0..j { falling[i] >= falling[j] }
  }

  claim meets_both_limits(falling.without(1), limits)
    == every at in 0..catches.size { meets_both_limits(catches.without(at), limits) }

  prove every at in 0..catches.size {
    any i in 0..falling.size { falling[i] == catches[at] }
  }

  prove every at in 0..catches.size {
    every i in 0..falling.size {
      if falling[i] == catches[at] {
        meets_both_limits(catches.without(at), limits)
          == meets_both_limits(falling.without(i), limits)
      }
    }
  } by {
    order_is_irrelevant(catches.without(at), falling.without(i), limits)
  }

  prove every i in 0..falling.size {
    if meets_both_limits(falling.without(1), limits) {
      meets_both_limits(falling.without(i), limits)
    }
  } by {
    other_losses_are_no_worse(falling, i, limits)
  }

  prove any at in 0..catches.size { catches[at] == falling[1] }
}

proof fn order_is_irrelevant(some_order: [Tonnes], other_order: [Tonnes], limits: Limits) {
  claim if is_permutation(some_order, other_order) {
    meets_both_limits(some_order, limits) == meets_both_limits(other_order, limits)
  }
}

proof fn other_losses_are_no_worse(falling: [Tonnes], lost: Int, limits: Limits) {
  require falling.size >= 2 and 0 <= lost < falling.size
  require every j in 0..falling.size {
    every i in 0..j { falling[i] >= falling[j] }
  }

  claim if meets_both_limits(falling.without(1), limits) {
    meets_both_limits(falling.without(lost), limits)
  }
}

// Why the shortcuts in survey.stet give the same answers as trying every case. None of this runs.
part of survey

// ## One withdrawal

proof fn second_largest_is_the_worst_loss(catches: [Tonnes], falling: [Tonnes], limits: Limits) {
  require is_permutation(falling, catches) and falling.size >= 2
  require every j in 0..falling.size {
    every i in 0..j { falling[i] >= falling[j] }
  }

  claim meets_both_limits(falling.without(1), limits)
    == every at in 0..catches.size { meets_both_limits(catches.without(at), limits) }

  prove every at in 0..catches.size {
    any i in 0..falling.size { falling[i] == catches[at] }
  }

  prove every at in 0..catches.size {
    every i in 0..falling.size {
      if falling[i] == catches[at] {
        meets_both_limits(catches.without(at), limits)
          == meets_both_limits(falling.without(i), limits)
      }
    }
  } by {
    order_is_irrelevant(catches.without(at), falling.without(i), limits)
  }

  prove every i in 0..falling.size {
    if meets_both_limits(falling.without(1), limits) {
      meets_both_limits(falling.without(i), limits)
    }
  } by {
    other_losses_are_no_worse(falling, i, limits)
  }

  prove any at in 0..catches.size { catches[at] == falling[1] }
}

proof fn order_is_irrelevant(some_order: [Tonnes], other_order: [Tonnes], limits: Limits) {
  claim if is_permutation(some_order, other_order) {
    meets_both_limits(some_order, limits) == meets_both_limits(other_order, limits)
  }
}

proof fn other_losses_are_no_worse(falling: [Tonnes], lost: Int, limits: Limits) {
  require falling.size >= 2 and 0 <= lost < falling.size
  require every j in 0..falling.size {
    every i in 0..j { falling[i] >= falling[j] }
  }

  claim if meets_both_limits(falling.without(1), limits) {
    meets_both_limits(falling.without(lost), limits)
  }
}

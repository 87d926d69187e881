// When an area passes. The server decides with this, and the lead's page uses it to try out other
// limits and other answers.
import json { Json }

pub type Tonnes = Decimal(1)

pub type MinOwners = Int where 2 <= it <= 1_000, "Enter a whole number from 2 to 1,000."
pub type Percent = Int where 1 <= it <= 100, "Enter a whole percentage from 1 to 100."
pub data Limits { min_owners: MinOwners, max_share: Percent }

pub Limits is Json  // They're saved, and the whole team may see all of them.

// All that the limits look at, about the owners who take part in one area.
pub data Tally { owner_count: Int = 0, total: Tonnes = 0, largest: Tonnes = 0 }

// `catches` has one figure for each owner.
pub fn Tally.from(catches: [Tonnes]) -> Tally {
  claim result.owner_count == catches.size and result.total == catches.sum(tonnes => tonnes)
  claim every tonnes in catches { tonnes <= result.largest }
  claim result.largest == 0 or (result.largest > 0 and catches.has(result.largest))

  var tally = Tally {}
  for tonnes in catches { tally = tally.joined_by(tonnes) }
  tally
}

// Returns the tally once one more owner has joined with this catch.
pub fn Tally.joined_by(self, tonnes: Tonnes) -> Tally {
  Tally { owner_count: @owner_count + 1, total: @total + tonnes, largest: max(@largest, tonnes) }
}

pub fn Tally.has_enough_owners(self, limits: Limits) -> Bool { @owner_count >= limits.min_owners }

// This multiplies and doesn't divide, so nothing is rounded.
pub fn Tally.is_dominated(self, limits: Limits) -> Bool {
  @largest * 100 > @total * limits.max_share
}

pub fn Tally.passes(self, limits: Limits) -> Bool {
  @has_enough_owners(limits) and not @is_dominated(limits)
}

// The rule as the brief gives it. It shares no code with Tally, which is checked against it.
pub spec fn meets_both_limits(catches: [Tonnes], limits: Limits) -> Bool {
  total = catches.sum(tonnes => tonnes)
  catches.size >= limits.min_owners
    and every tonnes in catches { tonnes.units * 100 <= total.units * limits.max_share }
}

pub proof fn passes_just_when_both_limits_are_met(catches: [Tonnes], limits: Limits) {
  require every tonnes in catches { tonnes > 0 }
  claim Tally.from(catches).passes(limits) == meets_both_limits(catches, limits)
}

// Whatever the lead sets, a published total is never one owner's catch.
pub proof fn nobody_is_published_alone(catches: [Tonnes], limits: Limits) {
  claim if Tally.from(catches).passes(limits) { catches.size > 1 }
}

pub proof fn stricter_limits_pass_no_more(tally: Tally, loose: Limits, strict: Limits) {
  require tally.total >= 0
  require strict.min_owners >= loose.min_owners and strict.max_share <= loose.max_share
  claim if tally.passes(strict) { tally.passes(loose) }
}

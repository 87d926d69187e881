const usual = Limits { min_owners: 3, max_share: 50 }

fn survey_of(boats: [(Str, Answer, YearlyCatch)]) -> Survey {
  Survey(boats.map(((owner_id, answer, tonnes)) => Landing { owner_id, answer, tonnes }), usual)
}

test "three boats aren't three participants if two have the same owner" {
  expect not survey_of([("a", :agreed, 5.0), ("a", :agreed, 5.0), ("b", :agreed, 10.0)]).passes
}

test "an owner can dominate though none of their boats does" {
  expect not survey_of([
    ("a", :agreed, 11.0), ("b", :agreed, 10.0), ("c", :agreed, 10.0), ("a", :agreed, 11.0),
  ]).passes
}

test "a yes is enough only if the catch is neither too small nor too large" {
  area = survey_of([
    ("a", :agreed, 60.0),
    ("b", :agreed, 20.0),
    ("too small", :undecided, 39.9),
    ("least", :undecided, 40.0),
    ("most", :undecided, 80.0),
    ("too large", :undecided, 80.1),
    ("said no", :declined, 50.0),
    ("left", :withdrawn, 50.0),
  ])
  expect area.decisive == Set.of([Text("least"), "most"])
}

// ## Against a model that tries every group of owners

type OwnerNumber = Int where 0 <= it < 8
type SmallCatch = Int where 1 <= it <= 40
type FewOwners = Int where 2 <= it <= 5
type LikelyShare = Int where 25 <= it <= 70

fn model_passes(catches: [Int], limits: Limits) -> Bool {
  catches.size >= limits.min_owners
    and catches.all(it => (it * 100).ceil_div(catches.sum()) <= limits.max_share)
}

fn subsets(catches: [Int]) -> List<List<Int>> {
  var found: List<List<Int>> = [[]]
  for next in catches { found += found.map(subset => subset + [next]) }
  found
}

test "the smallest group and the risk from a withdrawal match the model" (
  boats: [(SmallCatch, Bool); 8],
  second_boats: List<(OwnerNumber, SmallCatch)>,
  min_owners: FewOwners,
  max_share: LikelyShare,
) {
  limits = Limits { min_owners, max_share }
  var totals = [0; 8], landings = List<Landing>()
  for owner, (first_boat, has_agreed) in boats {
    others = second_boats.filter(boat => boat.0 == owner).map(boat => Int(boat.1))
    for tenths in others + [first_boat * first_boat] {
      totals[owner] += tenths
      answer: Answer = if has_agreed { :agreed } else { :undecided }
      landings.push(Landing { owner_id: "{owner}", answer, tonnes: Tonnes.units(tenths) })
    }
  }

  owners = List.filled_by(8, owner => owner)
  agreed = owners.filter(owner => boats[owner].1).map(owner => totals[owner])
  undecided = owners.filter(owner => not boats[owner].1)
  fixes = subsets(undecided.map(owner => totals[owner]))
    .filter(group => model_passes(agreed + group, limits))
  area = Survey(landings, limits)
  found = area.smallest_group()
  expect found?.size == fixes.map(group => group.size).min()
  if found is some(ids) {
    joining = undecided.filter(owner => ids.has("{owner}")).map(owner => totals[owner])
    expect joining.size == ids.size and model_passes(agreed + joining, limits)
  }

  can_break =
    subsets(agreed).any(rest => rest.size == agreed.size - 1 and not model_passes(rest, limits))
  expect area.is_fragile() == (model_passes(agreed, limits) and can_break)
}

// ## At the ends of the ranges

type AnyBoats = List<(Answer, YearlyCatch)> where it.size <= 11
type ReachableMinimum = Int where 2 <= it <= 12

test "a survey matches the model for any share, any answers and catches of any size" (
  boats: AnyBoats,
  min_owners: ReachableMinimum,
  max_share: disclosure.Percent,
) {
  limits = Limits { min_owners, max_share }
  var landings = List<Landing>()
  for owner, (answer, tonnes) in boats {
    landings.push(Landing { owner_id: "{owner}", answer, tonnes })
  }

  agreed = boats.filter(boat => boat.0 is :agreed).map(boat => boat.1.units)
  undecided = boats.filter(boat => boat.0 is :undecided).map(boat => boat.1.units)
  fixes = subsets(undecided).filter(group => model_passes(agreed + group, limits))
  area = Survey(landings, limits)
  expect area.smallest_group()?.size == fixes.map(group => group.size).min()

  can_break =
    subsets(agreed).any(rest => rest.size == agreed.size - 1 and not model_passes(rest, limits))
  expect area.is_fragile() == (model_passes(agreed, limits) and can_break)
}

// Each owner has the largest catch that a boat can.
fn equal_owners(count: Int, answer: Answer, limits: Limits) -> Survey {
  Survey(
    List.filled_by(count, owner => Landing { owner_id: "{owner}", answer, tonnes: 1_000_000 }),
    limits,
  )
}

test "the strictest limits take 1,000 owners, or 100 for a share of 1%" {
  (limits, needed) = each(
    (Limits { min_owners: 1_000, max_share: 100 }, 1_000),
    (Limits { min_owners: 2, max_share: 1 }, 100),
  )
  expect equal_owners(needed - 1, :undecided, limits).smallest_group() is none
  expect equal_owners(needed + 1, :undecided, limits).smallest_group()?.size == needed
  expect equal_owners(needed, :agreed, limits).is_fragile()
  spare = equal_owners(needed + 1, :agreed, limits)
  expect spare.passes and not spare.is_fragile()
}

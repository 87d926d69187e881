const usual = Limits { min_owners: 3, max_share: 50 }

fn passes(catches: [Tonnes]) -> Bool { Tally.from(catches).passes(usual) }

test "exactly the minimum of owners, and exactly the largest share, pass" {
  expect passes([25.0, 50.0, 25.0])
}

test "one limit isn't enough without the other" {
  expect not passes([50.0, 50.0])
  expect not passes([10.0, 60.0, 10.0, 10.0, 10.0])
}

test "a share that's over by a hair isn't rounded down" {
  expect not passes([250_000.0, 500_000.1, 250_000.0])
}

test "an area with nobody in it fails" { expect not passes([]) }

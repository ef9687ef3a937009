import ./amounts { Weight }
import ./ranking { Tenth }

fn changed(change: Dollars, weight: Weight, tenth: Tenth = 1) -> Outcome {
  Outcome {
    reference: "a",
    weight,
    region: :otago,
    family_type: :couple,
    tenth,
    adjusted_income: 100,
    baseline_income: 100,
    proposed_income: 100 + change,
  }
}

test "a cent makes a winner or a loser, and no part of a cent is lost" {
  found = total([changed(0.01, 0.01), changed(10, 2.5), changed(-0.01, 3), changed(0, 4)])
  expect found.winners == Count { sample: 2, households: 2.51, change: 25.0001 }
  expect found.losers == Count { sample: 1, households: 3, change: -0.03 }
  expect found.unchanged == Count { sample: 1, households: 4, change: 0 }
  expect found.cost() == 24.9701 and found.households() == 9.51 and found.sample() == 4
  expect found.average_change() == 2.63 and total([]).average_change() is none
}

test "a household is counted in the row that has its group's name" (
  tenth: Tenth,
  family_type: FamilyType,
  region: Region,
) {
  outcome = Outcome { ..changed(5, 1, tenth), family_type, region }
  names = Breakdown.all.map(breakdown => {
    at = breakdown.rows([outcome]).find_where(row => row.sample() == 1) else panic("it's in a row")
    breakdown.groups()[at]
  })

  // The regions are listed from north to south.
  island = if Int(region) <= Int(Region.wellington) { "north_island" } else { "south_island" }
  expect names.join(" ") == "{tenth} {family_type.name} {region.name} {island}"
}

test "gains and losses that could overflow are noticed, even if they cancel out" {
  most = changed(10_000_000, 10_000_000)
  expect can_tally([most]) and total([most]).cost() == 100_000_000_000_000
  expect not can_tally([most, changed(-0.01, 0.01)])
  expect not can_tally([changed(20_000_000_000, 10_000_000), changed(-20_000_000_000, 10_000_000)])
}

test "the most households, at the largest weight, can be tallied" {
  most = List.filled(50_000, changed(-200, 10_000_000))
  found = tabulate(most).total
  expect found.households() == 500_000_000_000 and found.cost() == -100_000_000_000_000
  expect found.average_change() == -200
  expect not can_tally(most + [changed(0, 0.01)])
}

import ./amounts { Income, Rate }
import ./household { Members, Person }
import ./tax { Band, Credit }

fn earner(reference: Reference, income: Income) -> Household {
  members = Members { people: [Person { age: 30, income }] }
  Household { reference, weight: 1, region: :otago, family_type: :single, members }
}

fn flat(rate: Rate) -> Scheme { Scheme { bands: [Band { from: 0, rate }], credits: [] } }

test "a household stays in its tenth when a proposal lifts it past another" {
  grant = Credit { name: "grant", per: :household, amount: 90_000, threshold: 0, abatement_rate: 1 }
  proposal = Scheme { ..flat(0.5), credits: [grant] }
  found = compare([earner("rich", 100_000), earner("poor", 1_000)], flat(0.1), proposal)
  expect found.map(one => "{one.reference} {one.tenth} {one.baseline_income} {one.proposed_income}")
    == ["poor 3 900.00 89500.00", "rich 8 90000.00 50000.00"]
}

test "a scheme compared with itself changes nothing" (households: List<Household>, scheme: Scheme) {
  expect compare(households, scheme, scheme).all(one => one.proposed_income == one.baseline_income)
}

test "the order of loading makes no difference" (
  loaded: List<Household>,
  baseline: Scheme,
  proposal: Scheme,
) {
  households = List.filled_by(loaded.size, at => Household { ..loaded[at], reference: "{at}" })
  expect compare(households, baseline, proposal)
    == compare(households.reversed(), baseline, proposal)
}

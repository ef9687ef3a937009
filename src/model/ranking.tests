import ./amounts { Income }
import ./household { Members, Person, Reference }
import ./tax { Band, Credit }

test "equal weights fill the tenths evenly" {
  expect tenths(List.filled(10, Weight(3))) == [1, 2, 3, 4, 5, 6, 7, 8, 9, 10]
  found = tenths(List.filled(1_000, Weight(0.01)))
  for wanted in 1..=10 { expect found.count(tenth => tenth == wanted) == 100 }
}

test "a heavy household goes where its middle is, and may leave other tenths empty" {
  expect tenths([]).is_empty()
  expect tenths([7]) == [6]
  expect tenths([90, 5, 5]) == [5, 10, 10]
  expect tenths([0.01, 10_000_000, 0.01]) == [1, 6, 10]
}

test "a tenth is off by at most the heaviest weight" (weights: List<Weight>, tenth: Tenth) {
  heaviest = weights.max() else return
  var held = 0
  for at, found in tenths(weights) {
    if found == tenth { held += weights[at].units }
  }

  expect (10 * held - weights.sum(weight => weight.units)).abs() <= 10 * heaviest.units
}

fn adults(reference: Reference, incomes: [Income]) -> Household {
  members = Members { people: incomes.map(income => Person { age: 30, income }) }
  Household { reference, weight: 1, region: :otago, family_type: :other, members }
}

fn order(households: [Household], baseline: Scheme) -> Text {
  poorest_first(households, baseline).map(each => Text(each.household.reference)).join(" ")
}

const no_tax = Scheme { bands: [Band { from: 0, rate: 0 }], credits: [] }

test "households are ranked by income after tax and credits, adjusted for size" {
  households = [adults("one", [30_000]), adults("two", [42_000, 0]), adults("loss", [-10])]
  expect order(households, no_tax) == "loss two one"

  credit = Credit { name: "each", per: :adult, amount: 9_000, threshold: 0, abatement_rate: 0 }
  expect order(households, Scheme { ..no_tax, credits: [credit] }) == "loss one two"
}

test "equal incomes are ranked the same however they were loaded" {
  (a, b) = (adults("a", [100]), adults("b", [100]))
  expect order([a, b], no_tax) == "a b" and order([b, a], no_tax) == "a b"
}

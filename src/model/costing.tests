import ./amounts { Weight }
import ./household { Members, Person }
import ./tax { Band, Credit }

fn twenty_adults(weight: Weight) -> Household {
  members = Members { people: List.filled(20, Person { age: 30 }) }
  Household { reference: "a", weight, region: :otago, family_type: :other, members }
}

test "each credit may reach the limit, even if together they're far over it" {
  most = Credit { name: "most", per: :adult, amount: 1_000_000, threshold: 0, abatement_rate: 0 }
  none_paid = Scheme { bands: [Band { from: 0, rate: 0 }], credits: [] }
  generous = Scheme { ..none_paid, credits: List.filled(20, most) }
  found = of([twenty_adults(5_000_000)], generous, generous) else panic("it's at the limit")
  expect found.cost == 0 and found.proposal.credits.all(credit => credit.paid == max_figure)

  expect of([twenty_adults(5_000_000.01)], generous, none_paid) is none
  expect of([twenty_adults(5_000_000.01)], none_paid, generous) is none
}

test "a costing has the cost of the tables" (
  group: List<Household>,
  baseline: Scheme,
  proposal: Scheme,
) {
  compared = outcomes.compare(group, baseline, proposal)
  if tallies.can_tally(compared) and of(group, baseline, proposal) is some(found) {
    expect found.cost == tallies.tabulate(compared).total.cost()
  }
}

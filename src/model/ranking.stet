// Ranks households by their baseline income, and divides them into tenths.
import ./amounts { Dollars, Weight }
import ./assessment
import ./household { Household }
import ./tax { Scheme }

// The poorest is 1.
pub type Tenth = Int where 1 <= it <= 10

// A household's income under the baseline, after tax and credits.
pub data Standing { household: Household, net_income: Dollars, adjusted_income: Dollars }

pub fn standing(household: Household, baseline: Scheme) -> Standing {
  net_income = assessment.net_income(baseline, household.members)
  adjusted_income = household.members.adjusted_for_size(net_income)
  Standing { household, net_income, adjusted_income }
}

// Equal incomes go in order of reference, so the order of loading makes no difference.
pub fn poorest_first(households: [Household], baseline: Scheme) -> List<Standing> {
  claim is_permutation(result, households.map(household => standing(household, baseline)))
  claim result.sum(each => each.household.weight.units) == households.sum(each => each.weight.units)
  claim every i in 0..result.size {
    every j in i..result.size { result[i].adjusted_income <= result[j].adjusted_income }
  }

  var standings = households.map(household => standing(household, baseline))
  standings.sort_by(each => (each.adjusted_income, each.household.reference[..]))
  standings
}

spec fn total_units(weights: [Weight]) -> Int { weights.sum(weight => weight.units) }

// Lays the weights end to end, and gives each the tenth of that line in which its middle falls. So
// a household is never split, and a tenth can be off by up to the weights at its two ends.
pub fn tenths(weights: [Weight]) -> List<Tenth> {
  claim result.size == weights.size
  claim every i in 0..weights.size {
    result[i] == 1 + 5 * (2 * total_units(weights[..i]) + weights[i].units) / total_units(weights)
  }

  claim result.is_sorted()

  total = weights.sum(weight => weight.units)
  var found = List<Tenth>(), below = 0
  for at, weight in weights {
    invariant found.size == at and below == total_units(weights[..at]) and below >= 0
    invariant every i in 0..at {
      found[i] == 1 + 5 * (2 * total_units(weights[..i]) + weights[i].units) / total
    }

    found.push(1 + 5 * (2 * below + weight.units) / total)
    below += weight.units
  }

  found
}

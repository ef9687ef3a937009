// Ranks households by their baseline income, and divides them into tenths.
import ./amounts { NetIncome, Weight }
import ./assessment
import ./household { Household }
import ./tax { Scheme }

// The poorest is 1.
pub type Tenth = Int where 1 <= it <= 10

// A household's income under the baseline, after tax and credits.
pub data Standing { household: Household, net_income: NetIncome, adjusted_income: NetIncome }

pub fn standing(household: Household, baseline: Scheme) -> Standing {
  claim never panics

  net_income = assessment.net_income(baseline, household)
  adjusted_income = household.members.adjusted_for_size(net_income)
  Standing { household, net_income, adjusted_income }
}

// Equal incomes go in order of reference, so the order of loading makes no difference.
pub fn poorest_first(households: [Household], baseline: Scheme) -> List<Standing> {
  claim is_permutation(result, households.map(household => standing(household, baseline)))
  claim is_permutation(result.map(each => each.household), households)
  claim every each in result {
    each.net_income.units == assessment.net_cents(baseline, each.household)
      and each.adjusted_income.units == each.household.members.adjusted_cents(each.net_income.units)
  }

  claim result.sum(each => each.household.weight.units) == households.sum(each => each.weight.units)
  claim every i in 0..result.size {
    every j in i..result.size {
      (result[i].adjusted_income, result[i].household.reference[..])
        <= (result[j].adjusted_income, result[j].household.reference[..])
    }
  }

  var standings = households.map(household => standing(household, baseline))
  standings.sort_by(each => (each.adjusted_income, each.household.reference[..]))
  standings
}

spec fn total_units(weights: [Weight]) -> Int { weights.sum(weight => weight.units) }

// Whether the middle of one weight falls in this tenth, when all of them are laid end to end.
pub spec fn has_middle_in(weights: [Weight], at: Int, tenth: Int) -> Bool {
  if at < 0 or at >= weights.size { return false }
  twice_middle = 2 * total_units(weights[..at]) + weights[at].units
  (tenth - 1) * total_units(weights) <= 5 * twice_middle < tenth * total_units(weights)
}

// A household is never split, so a tenth can be off by up to the weights at its two ends.
pub fn tenths(weights: [Weight]) -> List<Tenth> {
  claim never panics
  claim result.size == weights.size
  claim every i in 0..weights.size {
    result[i] == 1 + 5 * (2 * total_units(weights[..i]) + weights[i].units) / total_units(weights)
  }

  claim every i in 0..weights.size { has_middle_in(weights, i, result[i]) }
  claim result.is_sorted()

  // The sums are wide enough for any number of households.
  total = weights.sum(weight => i128(weight.units))
  var found = List<Tenth>(), below = i128(0)
  for at, weight in weights {
    invariant found.size == at and below == total_units(weights[..at]) and below >= 0
    invariant every i in 0..at {
      found[i] == 1 + 5 * (2 * total_units(weights[..i]) + weights[i].units) / total
    }

    found.push(1 + Int(5 * (2 * below + weight.units) / total))
    below += weight.units
  }

  found
}

// What a proposal means for each household.
import json { Json }
import sql { Row }
import ./amounts { Dollars, Weight }
import ./assessment
import ./household { FamilyType, Household, Reference, Region }
import ./ranking { Standing, Tenth }
import ./tax { Scheme }

// The incomes are after tax and credits. Only the proposed one depends on the proposal.
pub data Outcome {
  reference: Reference,
  weight: Weight,
  region: Region,
  family_type: FamilyType,
  tenth: Tenth,
  adjusted_income: Dollars,
  baseline_income: Dollars,
  proposed_income: Dollars,
}

pub Outcome is Json
pub Outcome is Row

fn outcome(standing: Standing, tenth: Tenth, proposal: Scheme) -> Outcome {
  Outcome {
    reference: standing.household.reference,
    weight: standing.household.weight,
    region: standing.household.region,
    family_type: standing.household.family_type,
    tenth,
    adjusted_income: standing.adjusted_income,
    baseline_income: standing.net_income,
    proposed_income: assessment.net_income(proposal, standing.household.members),
  }
}

// Returns an outcome for each household, poorest first.
pub fn compare(households: [Household], baseline: Scheme, proposal: Scheme) -> List<Outcome> {
  claim result.size == households.size

  // No weight is lost or counted twice.
  claim result.sum(each => each.weight.units) == households.sum(each => each.weight.units)

  // Nobody is in a higher tenth than someone who was better off under the baseline.
  claim every a in result {
    every b in result {
      if a.adjusted_income < b.adjusted_income { a.tenth <= b.tenth }
    }
  }

  standings = ranking.poorest_first(households, baseline)
  tenths = ranking.tenths(standings.map(each => each.household.weight))
  found = List.filled_by(standings.size, at => outcome(standings[at], tenths[at], proposal))
  prove found.map(each => each.weight.units) == standings.map(each => each.household.weight.units)
  found
}

// Households keep their baseline income tenth under every proposal.
pub proof fn tenths_ignore_the_proposal(
  households: [Household],
  baseline: Scheme,
  one: Scheme,
  another: Scheme,
) {
  spec first = compare(households, baseline, one)
  spec second = compare(households, baseline, another)
  claim every i in 0..households.size {
    first[i].reference == second[i].reference and first[i].tenth == second[i].tenth
  }
}

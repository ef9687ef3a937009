// What a proposal means for each household.
import json { Json }
import sql { Row }
import ./amounts { Dollars, NetIncome, Weight }
import ./assessment
import ./household { FamilyType, Household, Reference, Region }
import ./ranking { Standing, Tenth }
import ./tax { Scheme }

// The incomes are after tax and credits. Only the proposed one depends on the proposal.
pub data Outcome {
  reference: Reference,
  weight: Weight,
  region: Region,
  family_type: FamilyType,
  tenth: Tenth,
  adjusted_income: NetIncome,
  baseline_income: NetIncome,
  proposed_income: NetIncome,
}

pub Outcome is Json
pub Outcome is Row

pub fn Outcome.change(self) -> Dollars { @proposed_income - @baseline_income }

// The changes in income that make a household a winner, a loser or neither. The tallies and the
// SQL that drills into a group both go by this table.
pub table Verdict | least: Dollars? | most: Dollars? {
  winner          | 0.01            | none
  loser           | none            | -0.01
  unchanged       | 0               | 0
}

fn Verdict.covers(self, change: Dollars) -> Bool {
  (@least else change) <= change <= (@most else change)
}

pub fn Outcome.verdict(self) -> Verdict {
  claim never panics

  // No other row covers the change, so picking households by one row's limits agrees with this.
  claim every verdict: Verdict { verdict.covers(@change()) == (verdict == result) }

  Verdict.all.first_where(verdict => verdict.covers(@change())) else never
}

fn outcome(standing: Standing, tenth: Tenth, proposal: Scheme) -> Outcome {
  Outcome {
    reference: standing.household.reference,
    weight: standing.household.weight,
    region: standing.household.region,
    family_type: standing.household.family_type,
    tenth,
    adjusted_income: standing.adjusted_income,
    baseline_income: standing.net_income,
    proposed_income: assessment.net_income(proposal, standing.household),
  }
}

// All that an outcome says but its tenth, which depends on the other households too.
spec data Facts {
  reference: Reference,
  weight: Weight,
  region: Region,
  family_type: FamilyType,
  adjusted_cents: Int,
  baseline_cents: Int,
  proposed_cents: Int,
}

spec fn Outcome.facts(self) -> Facts {
  Facts {
    reference: @reference,
    weight: @weight,
    region: @region,
    family_type: @family_type,
    adjusted_cents: @adjusted_income.units,
    baseline_cents: @baseline_income.units,
    proposed_cents: @proposed_income.units,
  }
}

spec fn facts_of(household: Household, baseline: Scheme, proposal: Scheme) -> Facts {
  baseline_cents = assessment.net_cents(baseline, household)
  Facts {
    reference: household.reference,
    weight: household.weight,
    region: household.region,
    family_type: household.family_type,
    adjusted_cents: household.members.adjusted_cents(baseline_cents),
    baseline_cents,
    proposed_cents: assessment.net_cents(proposal, household),
  }
}

spec fn Facts.cost(self) -> Int { (@proposed_cents - @baseline_cents) * @weight.units }

// What the proposal adds to the households' incomes, each times its weight.
pub spec fn true_cost(households: [Household], baseline: Scheme, proposal: Scheme) -> Int {
  households.map(household => facts_of(household, baseline, proposal)).sum(each => each.cost())
}

pub proof fn cost_is_rise_in_income(households: [Household], baseline: Scheme, proposal: Scheme) {
  claim true_cost(households, baseline, proposal)
    == households.sum(each => assessment.net_cents(proposal, each) * each.weight.units)
      - households.sum(each => assessment.net_cents(baseline, each) * each.weight.units)
}

// Whether these are the households' own outcomes, one each, in any order and with any tenths.
pub spec fn belong_to(
  found: [Outcome],
  households: [Household],
  baseline: Scheme,
  proposal: Scheme,
) -> Bool {
  is_permutation(
    found.map(each => each.facts()),
    households.map(household => facts_of(household, baseline, proposal)),
  )
}

pub proof fn cost_of_outcomes(
  found: [Outcome],
  households: [Household],
  baseline: Scheme,
  proposal: Scheme,
) {
  require belong_to(found, households, baseline, proposal)
  claim found.sum(
    each => (each.proposed_income.units - each.baseline_income.units) * each.weight.units
  ) == true_cost(households, baseline, proposal)

  permutation_sum(
    found.map(each => each.facts()),
    households.map(household => facts_of(household, baseline, proposal)),
    each => each.cost(),
  )
}

// Returns an outcome for each household, poorest first.
pub fn compare(households: [Household], baseline: Scheme, proposal: Scheme) -> List<Outcome> {
  claim never panics
  claim result.size == households.size

  // Each household has one outcome, with its own groups and its own income under each scheme.
  claim belong_to(result, households, baseline, proposal)

  // They're in order of adjusted income, and then of reference.
  claim every i in 0..result.size {
    every j in i..result.size {
      (result[i].adjusted_income, result[i].reference[..])
        <= (result[j].adjusted_income, result[j].reference[..])
    }
  }

  // In that order, each is in the tenth that holds the middle of its weight.
  claim every at in 0..result.size {
    ranking.has_middle_in(result.map(each => each.weight), at, result[at].tenth)
  }

  // No weight or cost is lost or counted twice.
  claim result.sum(each => each.weight.units) == households.sum(each => each.weight.units)
  claim result.sum(
    each => (each.proposed_income.units - each.baseline_income.units) * each.weight.units
  ) == true_cost(households, baseline, proposal)

  // Nobody is in a higher tenth than someone who was better off under the baseline.
  claim every a in result {
    every b in result {
      if a.adjusted_income < b.adjusted_income { a.tenth <= b.tenth }
    }
  }

  standings = ranking.poorest_first(households, baseline)
  tenths = ranking.tenths(standings.map(each => each.household.weight))
  found = List.filled_by(standings.size, at => outcome(standings[at], tenths[at], proposal))
  prove found.map(each => each.weight.units) == standings.map(each => each.household.weight.units)
  prove found.map(each => each.facts()) == standings
    .map(each => each.household)
    .map(household => facts_of(household, baseline, proposal))
  proof permutation_map(
    standings.map(each => each.household),
    households,
    household => facts_of(household, baseline, proposal),
  )
  proof cost_of_outcomes(found, households, baseline, proposal)
  found
}

// Households keep their baseline income tenth under every proposal.
pub proof fn tenths_ignore_the_proposal(
  households: [Household],
  baseline: Scheme,
  one: Scheme,
  another: Scheme,
) {
  spec first = compare(households, baseline, one)
  spec second = compare(households, baseline, another)
  claim every i in 0..households.size {
    first[i].reference == second[i].reference and first[i].tenth == second[i].tenth
  }
}

// What each scheme raises in tax and spends on each credit, for a group of households.
part proofs/costing

import json { Json }
import ./amounts { Weighted, WeightedDollars, max_households }
import ./assessment
import ./household { Household }
import ./outcomes { Outcome }
import ./tallies
import ./tax { Payment, Scheme }

// The most that a scheme's tax, or one of its credits, may come to.
const max_figure: WeightedDollars = 100_000_000_000_000

// `households` counts those that the credit pays at least a cent.
pub data CreditCost { name: Text, paid: WeightedDollars, households: Weighted }

// The tax is before credits.
pub data SchemeCost { tax: WeightedDollars, credits: List<CreditCost> }

pub data Costing { baseline: SchemeCost, proposal: SchemeCost, cost: WeightedDollars }
pub Costing is Json

spec fn true_tax(scheme: Scheme, group: [Household]) -> Int {
  group.sum(household => assessment.tax_cents(scheme, household) * household.weight.units)
}

spec fn true_paid(scheme: Scheme, at: Int, group: [Household]) -> Int {
  group.sum(
    household => assessment.credit_cents(scheme.credits, at, household) * household.weight.units
  )
}

spec fn true_reach(scheme: Scheme, at: Int, group: [Household]) -> Int {
  group.sum(household => {
    if assessment.credit_cents(scheme.credits, at, household) >= 1 {
      household.weight.units
    } else {
      0
    }
  })
}

spec fn fits_limit(units: Int) -> Bool { units <= 100_000_000_000_000 * 10_000 }

spec fn is_within_limit(scheme: Scheme, group: [Household]) -> Bool {
  fits_limit(true_tax(scheme, group))
    and every at in 0..scheme.credits.size { fits_limit(true_paid(scheme, at, group)) }
}

spec fn CreditCost.is_true_of(self, scheme: Scheme, at: Int, group: [Household]) -> Bool {
  0 <= at < scheme.credits.size
    and @name == scheme.credits[at].name
    and @paid.units == true_paid(scheme, at, group)
    and @households.units == true_reach(scheme, at, group)
}

spec fn SchemeCost.is_true_of(self, scheme: Scheme, group: [Household]) -> Bool {
  @tax.units == true_tax(scheme, group)
    and @credits.size == scheme.credits.size
    and every at, credit in @credits { credit.is_true_of(scheme, at, group) }
}

fn figure(units: i128) -> WeightedDollars? {
  if units > max_figure.units { none } else { WeightedDollars.units(Int(units)) }
}

// `payments` has each of the group's households' payments under the scheme.
fn credit_cost(
  scheme: Scheme,
  at: Size,
  group: [Household],
  payments: [List<Payment>],
) -> CreditCost? {
  proved require at < scheme.credits.size, payments.size == group.size <= max_households
  proved require every row in 0..group.size {
    payments[row].size == scheme.credits.size
      and payments[row][at].paid().units == assessment.credit_cents(scheme.credits, at, group[row])
  }

  claim never panics
  claim (result is not none) == fits_limit(true_paid(scheme, at, group))
  claim if result is some(found) { found.is_true_of(scheme, at, group) }

  var paid = i128(0), households = Weighted(0)
  for row, household in group {
    invariant paid == true_paid(scheme, at, group[..row])
      and 0 <= paid <= row * 2_000_000_000_000_000_000

    cents = payments[row][at].paid().units
    paid += i128(cents) * household.weight.units
    if cents > 0 { households += household.weight }
  }

  CreditCost { name: scheme.credits[at].name, paid: try figure(paid), households }
}

fn scheme_cost(scheme: Scheme, group: [Household]) -> SchemeCost? {
  require group.size <= max_households
  claim never panics
  claim (result is not none) == is_within_limit(scheme, group)
  claim if result is some(found) { found.is_true_of(scheme, group) }

  payments = group.map(household => assessment.payments(scheme.credits, household))
  var credits = List<CreditCost>()
  for at in 0..scheme.credits.size {
    invariant credits.size == at
    invariant every i in 0..at {
      credits[i].is_true_of(scheme, i, group) and fits_limit(true_paid(scheme, i, group))
    }

    credits.push(try credit_cost(scheme, at, group, payments))
  }

  taxes =
    group.sum(household => i128(assessment.taxes(scheme, household).units) * household.weight.units)
  SchemeCost { tax: try figure(taxes), credits }
}

// Credits less tax. Twenty credits that are each within the limit can be too much for an Int.
fn SchemeCost.net_spending(self) -> i128 {
  @credits.sum(credit => i128(credit.paid.units)) - @tax.units
}

// Returns none if a scheme's tax or one of its credits is over the limit.
pub fn of(group: [Household], baseline: Scheme, proposal: Scheme) -> Costing? {
  require group.size <= max_households
  claim (result is not none)
    == (is_within_limit(baseline, group) and is_within_limit(proposal, group))
  claim if result is some(found) {
    found.baseline.is_true_of(baseline, group) and found.proposal.is_true_of(proposal, group)
  }

  // The rise in credits less the rise in tax is the cost, and that's what the households gain.
  claim if result is some(found) {
    found.cost.units
        == (
          found.proposal.credits.sum(each => each.paid.units)
            - found.baseline.credits.sum(each => each.paid.units)
        ) - (found.proposal.tax.units - found.baseline.tax.units)
      and found.cost.units == outcomes.true_cost(group, baseline, proposal)
  }

  before = try scheme_cost(baseline, group)
  after = try scheme_cost(proposal, group)
  proof spending_is_income(before, baseline, group)
  proof spending_is_income(after, proposal, group)
  proof outcomes.cost_is_rise_in_income(group, baseline, proposal)

  // This fits for any group of a comparison, whose gains and losses have a limit of their own.
  cost = WeightedDollars.units(Int(after.net_spending() - before.net_spending()))
  Costing { baseline: before, proposal: after, cost }
}

// Why a costing agrees with the tables.
part of costing

// A group's costing has the cost in that group's tables, whatever order their rows are read in.
pub proof fn costing_agrees_with_tables(
  group: [Household],
  compared: [Outcome],
  baseline: Scheme,
  proposal: Scheme,
) {
  require outcomes.belong_to(compared, group, baseline, proposal), tallies.can_tally(compared)
  require group.size <= max_households
  claim if of(group, baseline, proposal) is some(found) {
    found.cost == tallies.tabulate(compared).total.cost()
  }

  outcomes.cost_of_outcomes(compared, group, baseline, proposal)
  tallies.cost_is_weighted_change(compared)
}

// Adding up by credit gives the same as adding up by household.
proof fn spending_is_income(found: SchemeCost, scheme: Scheme, group: [Household]) {
  require found.is_true_of(scheme, group)
  claim found.credits.sum(each => each.paid.units) - found.tax.units
    == group.sum(each => assessment.net_cents(scheme, each) * each.weight.units)
      - group.sum(each => assessment.gross_cents(each.members.people) * each.weight.units)

  spec places = range_list(0, scheme.credits.size)

  sum_by_rows_or_columns(
    group,
    places,
    (household, at) => assessment.credit_cents(scheme.credits, at, household)
      * household.weight.units,
    household => places.sum(at => assessment.credit_cents(scheme.credits, at, household))
      * household.weight.units,
    at => true_paid(scheme, at, group),
  )
  prove found.credits.map(each => each.paid.units) == places.map(at => true_paid(scheme, at, group))
  prove every each in group {
    assessment.net_cents(scheme, each) * each.weight.units
      == assessment.gross_cents(each.members.people) * each.weight.units
        - assessment.tax_cents(scheme, each) * each.weight.units
        + places.sum(at => assessment.credit_cents(scheme.credits, at, each)) * each.weight.units
  }
}

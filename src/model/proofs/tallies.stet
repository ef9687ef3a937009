// Rules that span several calls, and the lemma that no total overflows.
part of tallies

// From the households to the tables, everyone is counted once, and the cost is what the proposal
// adds to their incomes.
pub proof fn tables_cover_the_population(
  households: [Household],
  baseline: Scheme,
  proposal: Scheme,
) {
  spec compared = outcomes.compare(households, baseline, proposal)

  require can_tally(compared)

  spec all = tabulate(compared).total
  claim all.amount(:winners) + all.amount(:losers) + all.amount(:unchanged)
    == households.sum(each => each.weight.units)
  claim all.amount(:cost) == outcomes.true_cost(households, baseline, proposal)
}

pub proof fn cost_is_weighted_change(group: [Outcome]) {
  require can_tally(group)
  claim tabulate(group).total.cost().units == group.sum(
    each => (each.proposed_income.units - each.baseline_income.units) * each.weight.units
  )

  prove tabulate(group).total.amount(:cost) == group.sum(each => share(each, :cost))
}

// A group is any of a comparison's outcomes, in any order, which is what a query returns.
pub proof fn any_group_can_be_tallied(whole: [Outcome], group: [Outcome], rest: [Outcome]) {
  require is_permutation(group + rest, whole)
  claim if can_tally(whole) { can_tally(group) }
}

// No total overflows on the way, whichever of the first `count` outcomes it has.
proof fn part_fits(
  outcomes: [Outcome],
  count: Int,
  is_picked: fn(Outcome) -> Bool,
  measure: Measure,
) {
  require is_small_enough(outcomes), 0 <= count <= outcomes.size
  claim fits(
    outcomes[..count].sum(each => if is_picked(each) { share(each, measure) } else { 0 }),
    measure,
  )
}

spec fn Breakdown.row_sum(self, at: Int, outcomes: [Outcome], measure: Measure) -> Int {
  outcomes.sum(each => if @has_in_row(at, each) { share(each, measure) } else { 0 })
}

// Each of an island's households is in just one of its regions.
proof fn island_is_its_regions(outcomes: [Outcome], island: Island, measure: Measure) {
  claim Breakdown.island.row_sum(Int(island), outcomes, measure) == Region.all.sum(region => {
    if region.island() == island {
      Breakdown.region.row_sum(Int(region), outcomes, measure)
    } else {
      0
    }
  })

  if outcomes.size > 0 {
    island_is_its_regions(outcomes[..outcomes.size - 1], island, measure)
  }
}

proof fn islands_are_subtotals(outcomes: [Outcome], islands: [Tally], regions: [Tally]) {
  require Breakdown.island.divides(outcomes, islands), Breakdown.region.divides(outcomes, regions)
  claim are_subtotals(islands, regions)

  prove every island: Island {
    every measure: Measure {
      islands[Int(island)].amount(measure) == Region.all.sum(region => {
        if region.island() == island { regions[Int(region)].amount(measure) } else { 0 }
      })
    }
  } by {
    island_is_its_regions(outcomes, island, measure)
  }
}

// Adds up outcomes, for the whole population and for each group in it.
part proofs/tallies

import ./amounts { Dollars, Weighted, WeightedDollars, max_households }
import ./household { FamilyType, Household, Island, Region }
import ./outcomes { Outcome }
import ./tax { Scheme }

// The most that a comparison's weighted gains and losses may come to together.
const max_moved: WeightedDollars = 100_000_000_000_000

// The largest weight, for each of the most households.
const max_group_weight: Weighted = 10_000_000 * max_households

// These hold any group of outcomes that passes `can_tally`.
pub type SampleSize = Int where 0 <= it <= max_households
pub type GroupWeight = Weighted where 0 <= it <= max_group_weight
pub type GroupChange = WeightedDollars where -max_moved <= it <= max_moved

// Some sample households, how many they stand for, and their total change in income.
pub data Count { sample: SampleSize = 0, households: GroupWeight = 0, change: GroupChange = 0 }

pub data Tally { winners: Count = Count {}, losers: Count = Count {}, unchanged: Count = Count {} }

pub fn Tally.sample(self) -> Int { @winners.sample + @losers.sample + @unchanged.sample }

pub fn Tally.households(self) -> Weighted {
  @winners.households + @losers.households + @unchanged.households
}

// What households gain, the government pays. So a proposal that raises money has a negative cost.
pub fn Tally.cost(self) -> WeightedDollars { @winners.change + @losers.change }

// The mean change for a household, to the nearest cent. An empty group has none.
pub fn Tally.average_change(self) -> Dollars? {
  claim never panics
  spec weight = @amount(:winners) + @amount(:losers) + @amount(:unchanged)
  claim (result is none) == (weight == 0)
  claim if result is some(mean) {
    -weight <= 2 * (mean.units * weight - @amount(:cost)) <= weight
  }

  if @households() == 0 { return none }
  Dollars.units(@cost().units.mul_div(1, @households().units, :half_even) else panic("a mean fits"))
}

fn Tally.add(edit self, outcome: Outcome) {
  proved require every measure: Measure {
    fits(@amount(measure) + share(outcome, measure), measure)
  }

  claim never panics
  claim every measure: Measure {
    @amount(measure) == (old self).amount(measure) + share(outcome, measure)
  }

  edit count = match outcome.verdict() {
    :winner => @winners
    :loser => @losers
    :unchanged => @unchanged
  }

  count.sample += 1
  count.households += outcome.weight
  count.change += WeightedDollars.units(outcome.change().units * outcome.weight.units)
}

// Whether any group of these can be tallied without overflow.
pub fn can_tally(outcomes: [Outcome]) -> Bool {
  claim never panics
  claim result == is_small_enough(outcomes)

  outcomes.size <= max_households
    and outcomes.sum(outcome => i128(outcome.change().abs().units) * outcome.weight.units)
      <= max_moved.units
}

spec fn is_small_enough(outcomes: [Outcome]) -> Bool {
  outcomes.size <= 50_000
    and outcomes.sum(each => share(each, :gains) + share(each, :losses))
      <= 100_000_000_000_000 * 10_000
}

// Whether a Count has room for this much. The cost isn't kept in one.
spec fn fits(amount: Int, measure: Measure) -> Bool {
  match measure {
    :winners | :losers | :unchanged => amount <= max_group_weight.units
    :cost => true
    :gains | :losses => amount <= max_moved.units
    :sample_winners | :sample_losers | :sample_unchanged => amount <= max_households
  }
}

// The figures that have to add up, each in its own smallest unit.
pub type Measure =
  | winners
  | losers
  | unchanged
  | cost
  | gains
  | losses
  | sample_winners
  | sample_losers
  | sample_unchanged

pub spec fn Tally.amount(self, measure: Measure) -> Int {
  match measure {
    :winners => @winners.households.units
    :losers => @losers.households.units
    :unchanged => @unchanged.households.units
    :cost => @winners.change.units + @losers.change.units
    :gains => @winners.change.units
    :losses => -@losers.change.units
    :sample_winners => @winners.sample
    :sample_losers => @losers.sample
    :sample_unchanged => @unchanged.sample
  }
}

// What one household should add to a figure.
spec fn share(outcome: Outcome, measure: Measure) -> Int {
  (before, after) = (outcome.baseline_income.units, outcome.proposed_income.units)
  match measure {
    :winners => if after > before { outcome.weight.units } else { 0 }
    :losers => if after < before { outcome.weight.units } else { 0 }
    :unchanged => if after == before { outcome.weight.units } else { 0 }
    :cost => (after - before) * outcome.weight.units
    :gains => if after > before { (after - before) * outcome.weight.units } else { 0 }
    :losses => if after < before { (before - after) * outcome.weight.units } else { 0 }
    :sample_winners => if after > before { 1 } else { 0 }
    :sample_losers => if after < before { 1 } else { 0 }
    :sample_unchanged => if after == before { 1 } else { 0 }
  }
}

fn total(outcomes: [Outcome]) -> Tally {
  proved require is_small_enough(outcomes)
  claim never panics
  claim every measure: Measure {
    result.amount(measure) == outcomes.sum(outcome => share(outcome, measure))
  }

  claim result.amount(:winners) + result.amount(:losers) + result.amount(:unchanged)
    == outcomes.sum(outcome => outcome.weight.units)

  var tally = Tally {}
  for done, outcome in outcomes {
    invariant every measure: Measure {
      tally.amount(measure) == outcomes[..done].sum(each => share(each, measure))
    }

    prove every measure: Measure {
      fits(tally.amount(measure) + share(outcome, measure), measure)
    } by {
      part_fits(outcomes, done + 1, _ => true, measure)
    }

    tally.add(outcome)
  }

  tally
}

pub type Breakdown = tenth | family_type | region | island

pub spec fn Breakdown.row_count(self) -> Int {
  match self {
    :tenth => 10
    :family_type => FamilyType.all.size
    :region => Region.all.size
    :island => Island.all.size
  }
}

// Whether a household belongs in the row at this position.
spec fn Breakdown.has_in_row(self, at: Int, outcome: Outcome) -> Bool {
  match self {
    :tenth => outcome.tenth == at + 1
    :family_type => FamilyType.all.get(at) == outcome.family_type
    :region => Region.all.get(at) == outcome.region
    :island => Island.all.get(at) == outcome.region.island()
  }
}

// Whether this is what the households in that row call their group.
pub spec fn Breakdown.is_name_of_row(self, at: Int, name: Str) -> Bool {
  every outcome: Outcome {
    if @has_in_row(at, outcome) {
      match self {
        :tenth => name == signed_decimal(outcome.tenth)
        :family_type => name == outcome.family_type.name
        :region => name == outcome.region.name
        :island => name == outcome.region.island().name
      }
    }
  }
}

// The name of each row, in order.
pub fn Breakdown.groups(self) -> List<Text> {
  claim result.size == @row_count()
  claim every at, name in result { @is_name_of_row(at, name) }

  match self {
    :tenth => List.filled_by(10, at => "{at + 1}")
    :family_type => FamilyType.all.map(family_type => Text(family_type.name))
    :region => Region.all.map(region => Text(region.name))
    :island => Island.all.map(island => Text(island.name))
  }
}

fn Breakdown.row_of(self, outcome: Outcome) -> Size {
  claim result < @row_count()
  claim every at in 0..@row_count() { @has_in_row(at, outcome) == (at == result) }

  match self {
    :tenth => outcome.tenth - 1
    :family_type => Int(outcome.family_type)
    :region => Int(outcome.region)
    :island => Int(outcome.region.island())
  }
}

// Whether each group has a row, even an empty one, with all of its own households and no others.
spec fn Breakdown.divides(self, outcomes: [Outcome], rows: [Tally]) -> Bool {
  rows.size == @row_count() and every at in 0..rows.size {
    every measure: Measure {
      rows[at].amount(measure)
        == outcomes.sum(each => if @has_in_row(at, each) { share(each, measure) } else { 0 })
    }
  }
}

fn Breakdown.rows(self, outcomes: [Outcome]) -> List<Tally> {
  proved require is_small_enough(outcomes)
  claim never panics
  claim @divides(outcomes, result)
  claim every measure: Measure {
    result.sum(row => row.amount(measure)) == outcomes.sum(outcome => share(outcome, measure))
  }

  var rows = List.filled(@groups().size, Tally {})
  for done, outcome in outcomes {
    invariant @divides(outcomes[..done], rows)
    invariant every measure: Measure {
      rows.sum(row => row.amount(measure)) == outcomes[..done].sum(each => share(each, measure))
    }

    at = @row_of(outcome)
    prove every measure: Measure {
      fits(rows[at].amount(measure) + share(outcome, measure), measure)
    } by {
      part_fits(outcomes, done + 1, each => @has_in_row(at, each), measure)
    }

    rows[at].add(outcome)
  }

  rows
}

pub spec fn adds_up(rows: [Tally], whole: Tally) -> Bool {
  every measure: Measure {
    rows.sum(row => row.amount(measure)) == whole.amount(measure)
  }
}

// Whether each island's figures are the sums of its own regions'.
spec fn are_subtotals(islands: [Tally], regions: [Tally]) -> Bool {
  islands.size == Island.all.size and regions.size == Region.all.size and every island: Island {
    every measure: Measure {
      islands[Int(island)].amount(measure) == Region.all.sum(region => {
        if region.island() == island { regions[Int(region)].amount(measure) } else { 0 }
      })
    }
  }
}

pub type Tables {
  pub readonly total: Tally,
  pub readonly by_tenth: List<Tally>,
  pub readonly by_family_type: List<Tally>,
  pub readonly by_region: List<Tally>,
  pub readonly by_island: List<Tally>,
}
  // Every breakdown gives the same total cost, winners, losers and unchanged households.
  claim adds_up(@by_tenth, @total), adds_up(@by_family_type, @total), adds_up(@by_region, @total)
  claim adds_up(@by_island, @total), are_subtotals(@by_island, @by_region)
  claim @by_tenth.size == Breakdown.tenth.row_count()
  claim @by_family_type.size == Breakdown.family_type.row_count()
  claim @by_region.size == Breakdown.region.row_count()
  claim @by_island.size == Breakdown.island.row_count()

pub fn tabulate(outcomes: [Outcome]) -> Tables {
  require can_tally(outcomes)
  claim never panics
  claim every measure: Measure {
    result.total.amount(measure) == outcomes.sum(outcome => share(outcome, measure))
  }

  // Winners, losers and unchanged households add up exactly to the population.
  claim result.total.amount(:winners)
      + result.total.amount(:losers)
      + result.total.amount(:unchanged)
    == outcomes.sum(outcome => outcome.weight.units)

  // Each row holds its own group.
  claim Breakdown.tenth.divides(outcomes, result.by_tenth)
  claim Breakdown.family_type.divides(outcomes, result.by_family_type)
  claim Breakdown.region.divides(outcomes, result.by_region)
  claim Breakdown.island.divides(outcomes, result.by_island)

  by_region = Breakdown.region.rows(outcomes)
  by_island = Breakdown.island.rows(outcomes)
  proof islands_are_subtotals(outcomes, by_island, by_region)
  Tables {
    total: total(outcomes),
    by_tenth: Breakdown.tenth.rows(outcomes),
    by_family_type: Breakdown.family_type.rows(outcomes),
    by_region,
    by_island,
  }
}

// Adds up outcomes, for the whole population and for each group in it.
import ./amounts { Dollars, Weighted, WeightedDollars }
import ./household { FamilyType, Region }
import ./outcomes { Outcome }

// Some sample households, how many they stand for, and their total change in income.
pub data Count { sample: Size = 0, households: Weighted = 0, change: WeightedDollars = 0 }

pub data Tally { winners: Count = Count {}, losers: Count = Count {}, unchanged: Count = Count {} }

pub fn Tally.sample(self) -> Int { @winners.sample + @losers.sample + @unchanged.sample }

pub fn Tally.households(self) -> Weighted {
  @winners.households + @losers.households + @unchanged.households
}

// What households gain, the government pays. So a proposal that raises money has a negative cost.
pub fn Tally.cost(self) -> WeightedDollars { @winners.change + @losers.change }

// The mean change for a household, to the nearest cent. An empty group has none.
pub fn Tally.average_change(self) -> Dollars? {
  if @households() == 0 { return none }
  Dollars.units(@cost().units.mul_div(1, @households().units, :half_even) else panic("a mean fits"))
}

fn Tally.add(edit self, outcome: Outcome) {
  claim every measure: Measure {
    @amount(measure) == (old self).amount(measure) + share(outcome, measure)
  }

  edit count = match outcome.verdict() {
    :winner => @winners
    :loser => @losers
    :unchanged => @unchanged
  }

  count.sample += 1
  count.households += outcome.weight
  count.change += WeightedDollars.units(outcome.change().units * outcome.weight.units)
}

// Whether any group of these can be tallied without overflow. It takes 100 trillion dollars of
// gains and losses to break that.
pub fn can_tally(outcomes: [Outcome]) -> Bool {
  moved = outcomes.sum(outcome => { i128(outcome.change().abs().units) * outcome.weight.units })

  moved <= WeightedDollars(100_000_000_000_000).units
}

// The figures that have to add up, each in its own smallest unit.
pub type Measure =
  | winners
  | losers
  | unchanged
  | cost
  | gains
  | losses
  | sample_winners
  | sample_losers
  | sample_unchanged

pub spec fn Tally.amount(self, measure: Measure) -> Int {
  match measure {
    :winners => @winners.households.units
    :losers => @losers.households.units
    :unchanged => @unchanged.households.units
    :cost => @winners.change.units + @losers.change.units
    :gains => @winners.change.units
    :losses => -@losers.change.units
    :sample_winners => @winners.sample
    :sample_losers => @losers.sample
    :sample_unchanged => @unchanged.sample
  }
}

// What one household should add to a figure.
spec fn share(outcome: Outcome, measure: Measure) -> Int {
  (before, after) = (outcome.baseline_income.units, outcome.proposed_income.units)
  match measure {
    :winners => if after > before { outcome.weight.units } else { 0 }
    :losers => if after < before { outcome.weight.units } else { 0 }
    :unchanged => if after == before { outcome.weight.units } else { 0 }
    :cost => (after - before) * outcome.weight.units
    :gains => if after > before { (after - before) * outcome.weight.units } else { 0 }
    :losses => if after < before { (before - after) * outcome.weight.units } else { 0 }
    :sample_winners => if after > before { 1 } else { 0 }
    :sample_losers => if after < before { 1 } else { 0 }
    :sample_unchanged => if after == before { 1 } else { 0 }
  }
}

fn total(outcomes: [Outcome]) -> Tally {
  claim every measure: Measure {
    result.amount(measure) == outcomes.sum(outcome => share(outcome, measure))
  }

  claim result.amount(:winners) + result.amount(:losers) + result.amount(:unchanged)
    == outcomes.sum(outcome => outcome.weight.units)

  var tally = Tally {}
  for outcome in outcomes { tally.add(outcome) }
  tally
}

pub type Breakdown = tenth | family_type | region

pub spec fn Breakdown.row_count(self) -> Int {
  match self {
    :tenth => 10
    :family_type => FamilyType.all.size
    :region => Region.all.size
  }
}

// Whether a household belongs in the row at this position.
spec fn Breakdown.has_in_row(self, at: Int, outcome: Outcome) -> Bool {
  match self {
    :tenth => outcome.tenth == at + 1
    :family_type => FamilyType.all.get(at) == outcome.family_type
    :region => Region.all.get(at) == outcome.region
  }
}

spec fn Breakdown.group_of(self, outcome: Outcome) -> [u8] {
  match self {
    :tenth => signed_decimal(outcome.tenth)
    :family_type => outcome.family_type.name
    :region => outcome.region.name
  }
}

// The name of each row, in order.
pub fn Breakdown.groups(self) -> List<Text> {
  claim result.size == @row_count()

  // A row is named for the households that belong in it.
  claim every at, name in result {
    every outcome: Outcome {
      if @has_in_row(at, outcome) { name == @group_of(outcome) }
    }
  }

  match self {
    :tenth => List.filled_by(10, at => "{at + 1}")
    :family_type => FamilyType.all.map(family_type => Text(family_type.name))
    :region => Region.all.map(region => Text(region.name))
  }
}

fn Breakdown.row_of(self, outcome: Outcome) -> Size {
  claim result < @row_count()
  claim every at in 0..@row_count() { @has_in_row(at, outcome) == (at == result) }

  match self {
    :tenth => outcome.tenth - 1
    :family_type => Int(outcome.family_type)
    :region => Int(outcome.region)
  }
}

// Whether each group has a row, even an empty one, with all of its own households and no others.
spec fn Breakdown.divides(self, outcomes: [Outcome], rows: [Tally]) -> Bool {
  rows.size == @row_count() and every at in 0..rows.size {
    every measure: Measure {
      rows[at].amount(measure)
        == outcomes.sum(each => if @has_in_row(at, each) { share(each, measure) } else { 0 })
    }
  }
}

fn Breakdown.rows(self, outcomes: [Outcome]) -> List<Tally> {
  claim @divides(outcomes, result)
  claim every measure: Measure {
    result.sum(row => row.amount(measure)) == outcomes.sum(outcome => share(outcome, measure))
  }

  var rows = List.filled(@groups().size, Tally {})
  for done, outcome in outcomes {
    invariant @divides(outcomes[..done], rows)
    invariant every measure: Measure {
      rows.sum(row => row.amount(measure)) == outcomes[..done].sum(each => share(each, measure))
    }

    rows[@row_of(outcome)].add(outcome)
  }

  rows
}

pub spec fn adds_up(rows: [Tally], whole: Tally) -> Bool {
  every measure: Measure {
    rows.sum(row => row.amount(measure)) == whole.amount(measure)
  }
}

pub type Tables {
  pub readonly total: Tally,
  pub readonly by_tenth: List<Tally>,
  pub readonly by_family_type: List<Tally>,
  pub readonly by_region: List<Tally>,
}
  // Every breakdown gives the same total cost, winners, losers and unchanged households.
  claim adds_up(@by_tenth, @total), adds_up(@by_family_type, @total), adds_up(@by_region, @total)
  claim @by_tenth.size == Breakdown.tenth.row_count()
  claim @by_family_type.size == Breakdown.family_type.row_count()
  claim @by_region.size == Breakdown.region.row_count()

pub fn tabulate(outcomes: [Outcome]) -> Tables {
  claim every measure: Measure {
    result.total.amount(measure) == outcomes.sum(outcome => share(outcome, measure))
  }

  // Winners, losers and unchanged households add up exactly to the population.
  claim result.total.amount(:winners)
      + result.total.amount(:losers)
      + result.total.amount(:unchanged)
    == outcomes.sum(outcome => outcome.weight.units)

  // Each row holds its own group.
  claim Breakdown.tenth.divides(outcomes, result.by_tenth)
  claim Breakdown.family_type.divides(outcomes, result.by_family_type)
  claim Breakdown.region.divides(outcomes, result.by_region)

  Tables {
    total: total(outcomes),
    by_tenth: Breakdown.tenth.rows(outcomes),
    by_family_type: Breakdown.family_type.rows(outcomes),
    by_region: Breakdown.region.rows(outcomes),
  }
}

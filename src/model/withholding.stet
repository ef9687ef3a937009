// Decides which figures advisers may see. It's given only numbers of sample households, so what it
// decides can't give away a weight or an amount.
//
// A decision about one figure is a `[Sample?]`, which has each row's sample if the row shows that
// figure, and none if it's withheld. A spec function named `true_x` checks the function `x`.
part proofs/withholding

import ./household { Island, Region }
import ./tallies { SampleSize, Tally }

// The fewest sample households that a published figure may be based on.
pub type MinSample = Int where it >= 1

// The counts are of winners, losers and unchanged households. They're shown or withheld together,
// since any two of them and the group's size give the third.
pub type Figure = cost | counts

// The sample households in a group.
pub data Sample { winners: SampleSize, losers: SampleSize, unchanged: SampleSize }

pub fn Sample.of(tally: Tally) -> Sample {
  Sample {
    winners: tally.winners.sample,
    losers: tally.losers.sample,
    unchanged: tally.unchanged.sample,
  }
}

// Which of a group's sample households. They're covered in this order, since a row that covers the
// changed households covers everyone too.
pub type Basis = changed | everyone | winners | losers | unchanged

table Figure.rests_on(self, basis: Basis) -> Bool {
  :cost   | :everyone or :changed             => true
  :counts | :winners or :losers or :unchanged => true
  _       | _                                 => false
}

fn Sample.count(self, basis: Basis) -> Int {
  match basis {
    :everyone => @winners + @losers + @unchanged
    :changed => @winners + @losers
    :winners => @winners
    :losers => @losers
    :unchanged => @unchanged
  }
}

// ## One group, taken by itself

// None at all is fine, or a tax cut could never be published as having no losers.
fn is_too_few(sample: Int, least: MinSample) -> Bool { 0 < sample < least }

// This checks `is_too_few`.
spec fn is_few(sample: Int, least: Int) -> Bool { 0 < sample < least }

// Whether a figure that comes from these sample households would single out a few of them.
pub spec fn singles_out(
  winners: Int,
  losers: Int,
  unchanged: Int,
  figure: Figure,
  least: Int,
) -> Bool {
  match figure {
    :cost => is_few(winners + losers, least) or is_few(winners + losers + unchanged, least)
    :counts => is_few(winners, least) or is_few(losers, least) or is_few(unchanged, least)
  }
}

spec fn are_enough(winners: Int, losers: Int, unchanged: Int, figure: Figure, least: Int) -> Bool {
  winners + losers + unchanged >= least
    and not singles_out(winners, losers, unchanged, figure, least)
}

pub spec fn is_well_based(tally: Tally, figure: Figure, least: Int) -> Bool {
  are_enough(tally.winners.sample, tally.losers.sample, tally.unchanged.sample, figure, least)
}

// This checks `if_enough`.
pub spec fn Sample.supports(self, figure: Figure, least: Int) -> Bool {
  are_enough(@winners, @losers, @unchanged, figure, least)
}

// Returns the sample if this figure of its group may be shown, taken by itself.
pub fn if_enough(sample: Sample, figure: Figure, least: MinSample) -> Sample? {
  claim (result is not none) == sample.supports(figure, least)
  claim if result is some(shown) { shown == sample }

  if sample.count(:everyone) < least { return none }
  if Basis.all.any(basis => figure.rests_on(basis) and is_too_few(sample.count(basis), least)) {
    return none
  }

  sample
}

// ## Subtracting the shown rows from a total or a subtotal

fn shown_sample(row: Sample?, basis: Basis) -> Int { row?.count(basis) else 0 }

// Whether the shown rows' households can be added up without overflow.
spec fn can_add_up(shown: [Sample?]) -> Bool {
  every basis: Basis {
    shown.sum(row => shown_sample(row, basis)) <= Int.max_value()
  }
}

// The sample households behind what's left when the shown rows are subtracted from the total.
fn remainder(shown: [Sample?], total: Sample, basis: Basis) -> Int {
  proved require can_add_up(shown)
  claim never panics
  spec winners = true_remainder(shown, total, :winners)
  spec losers = true_remainder(shown, total, :losers)
  spec unchanged = true_remainder(shown, total, :unchanged)
  claim result == match basis {
    :everyone => winners + losers + unchanged
    :changed => winners + losers
    :winners => winners
    :losers => losers
    :unchanged => unchanged
  }

  total.count(basis) - shown.sum(row => shown_sample(row, basis))
}

pub spec fn true_remainder(shown: [Sample?], total: Sample, basis: Basis) -> Int {
  total.count(basis) - shown.sum(row => if row is some(sample) { sample.count(basis) } else { 0 })
}

// The first kind of household that this figure rests on, and of which the remainder has just a few.
fn first_exposed(shown: [Sample?], total: Sample, figure: Figure, least: MinSample) -> Basis? {
  proved require can_add_up(shown)
  claim never panics
  claim (result is not none) == is_any_exposed(shown, total, figure, least)

  Basis.all.first_where(basis => {
    figure.rests_on(basis) and is_too_few(remainder(shown, total, basis), least)
  })
}

// This checks `first_exposed`.
pub spec fn is_any_exposed(shown: [Sample?], total: Sample, figure: Figure, least: Int) -> Bool {
  singles_out(
    true_remainder(shown, total, :winners),
    true_remainder(shown, total, :losers),
    true_remainder(shown, total, :unchanged),
    figure,
    least,
  )
}

// ## Every table

// Returns each row, or none if this figure of it is withheld. If what's withheld would be too small
// to hide behind the total, further rows are withheld with it, starting with the smallest.
pub fn shown_rows(
  rows: [Sample],
  total: Sample,
  figure: Figure,
  least: MinSample,
) -> List<Sample?> {
  proved require add_up(rows, total)
  claim never panics
  claim terminates
  claim result.size == rows.size
  claim every at in 0..rows.size {
    if result[at] is some(shown) { shown == rows[at] and shown.supports(figure, least) }
  }

  // If the total is shown, subtracting from it doesn't single out a few households.
  claim if total.supports(figure, least) { not is_any_exposed(result, total, figure, least) }

  // Every row that's large enough is shown, but for the covers.
  spec fewest =
    rows.count(row => row.supports(figure, least)) - covers_allowed(rows, total, figure, least)
  claim result.count(row => row is not none) >= fewest

  var shown = rows.map(row => if_enough(row, figure, least))
  if if_enough(total, figure, least) is none { return shown }
  prove shown.count(row => row is not none) == rows.count(row => row.supports(figure, least))
  prove true_remainder(shown, total, :winners)
    == rows.sum(row => if row.supports(figure, least) { 0 } else { row.winners })
  prove true_remainder(shown, total, :losers)
    == rows.sum(row => if row.supports(figure, least) { 0 } else { row.losers })
  prove true_remainder(shown, total, :unchanged)
    == rows.sum(row => if row.supports(figure, least) { 0 } else { row.unchanged })
  loop {
    invariant shown.size == rows.size and every at in 0..rows.size {
      if shown[at] is some(row) { row == rows[at] and row.supports(figure, least) }
    }

    invariant every basis: Basis {
      shown.sum(row => shown_sample(row, basis)) <= total.count(basis)
    }

    invariant shown.count(row => row is not none) - exposures_left(shown, total, figure, least)
      >= fewest
    decreases shown.count(row => row is not none)

    exposed = first_exposed(shown, total, figure, least) else return shown
    at = smallest_cover(shown, exposed)
    proof cover_ends_an_exposure(shown, at, total, figure, exposed, least)
    shown[at] = none
  }
}

// The position of the smallest shown row that has any households of this kind.
fn smallest_cover(shown: [Sample?], basis: Basis) -> Int {
  proved require shown.sum(row => shown_sample(row, basis)) > 0
  claim never panics
  claim 0 <= result < shown.size and shown_sample(shown[result], basis) > 0
  claim every row in shown {
    if shown_sample(row, basis) > 0 {
      shown_sample(shown[result], :everyone) <= shown_sample(row, :everyone)
    }
  }

  shown.find_min_by(row => (shown_sample(row, basis) == 0, shown_sample(row, :everyone)))
    else panic("the total has enough and the remainder doesn't, so a shown row has the rest")
}

spec fn add_up(rows: [Sample], total: Sample) -> Bool {
  rows.sum(row => row.winners) == total.winners
    and rows.sum(row => row.losers) == total.losers
    and rows.sum(row => row.unchanged) == total.unchanged
}

// In how many ways a figure would single out a few. One more withheld row is enough to hide each.
pub spec fn exposures(
  winners: Int,
  losers: Int,
  unchanged: Int,
  figure: Figure,
  least: Int,
) -> Int {
  match figure {
    :cost => if singles_out(winners, losers, unchanged, :cost, least) { 1 } else { 0 }
    :counts => one_if_few(winners, least) + one_if_few(losers, least) + one_if_few(unchanged, least)
  }
}

spec fn one_if_few(sample: Int, least: Int) -> Int {
  if is_few(sample, least) { 1 } else { 0 }
}

spec fn exposures_left(shown: [Sample?], total: Sample, figure: Figure, least: Int) -> Int {
  exposures(
    true_remainder(shown, total, :winners),
    true_remainder(shown, total, :losers),
    true_remainder(shown, total, :unchanged),
    figure,
    least,
  )
}

// How many rows that are large enough may be withheld, to cover those that aren't.
pub spec fn covers_allowed(rows: [Sample], total: Sample, figure: Figure, least: Int) -> Int {
  if not total.supports(figure, least) { return 0 }
  exposures(
    rows.sum(row => if row.supports(figure, least) { 0 } else { row.winners }),
    rows.sum(row => if row.supports(figure, least) { 0 } else { row.losers }),
    rows.sum(row => if row.supports(figure, least) { 0 } else { row.unchanged }),
    figure,
    least,
  )
}

// ## Tenths

// Everyone knows a tenth's size, so a cost of 0 would give away the counts of one in which nobody's
// income changes, and subtraction would give the others'. If there's such a tenth among those whose
// counts are withheld, all their costs are withheld too, since one alone could be subtracted back.
pub fn shown_tenth_costs(
  tenths: [Sample],
  total: Sample,
  counts: [Sample?],
  least: MinSample,
) -> List<Sample?> {
  proved require add_up(tenths, total) and counts.size == tenths.size
  claim never panics
  claim terminates
  spec usual = shown_rows(tenths, total, :cost, least)
  spec would_tell = any at in 0..tenths.size {
    counts[at] is none and tenths[at].winners + tenths[at].losers == 0
  }

  claim shown_rows(tenths, total, :cost, least) returns _  // so that a lemma can use `usual`
  claim result.size == tenths.size
  claim every at in 0..tenths.size {
    result[at] == if would_tell and counts[at] is none { none } else { usual[at] }
  }

  claim every at in 0..tenths.size {
    if result[at] is some(shown) { shown == tenths[at] and shown.supports(:cost, least) }
  }

  claim if total.supports(:cost, least) { not is_any_exposed(result, total, :cost, least) }

  var costs = shown_rows(tenths, total, :cost, least)
  if not any at in 0..tenths.size { counts[at] is none and tenths[at].count(:changed) == 0 } {
    return costs
  }

  for at, row in counts {
    proof withholding_more_exposes_nothing(costs, at, total, least)
    if row is none { costs[at] = none }
  }

  costs
}

// ## Islands

// Returns each island, or none if this figure of it is withheld. The regions' covers are chosen for
// the whole country, so an island less its shown regions may leave just a few households. It's then
// withheld, and so is the other island if that could be subtracted from the total.
pub fn shown_islands(
  islands: [Sample],
  shown_regions: [Sample?],
  total: Sample,
  figure: Figure,
  least: MinSample,
) -> List<Sample?> {
  proved require islands.size == Island.all.size and shown_regions.size == Region.all.size
  claim never panics
  claim result.size == islands.size
  claim every island: Island {
    (result[Int(island)] is not none)
      == (islands[Int(island)].supports(figure, least) and every told: Island {
        if told == island or total.supports(figure, least) {
          not is_any_exposed(
            true_regions_on(told, shown_regions),
            islands[Int(told)],
            figure,
            least,
          )
        }
      })
  }

  exposes = Island.all.map(island => {
    regions = regions_on(island, shown_regions)
    first_exposed(regions, islands[Int(island)], figure, least) is not none
  })

  withholds_both = exposes.has(true) and if_enough(total, figure, least) is not none
  List.filled_by(islands.size, at => {
    if exposes[at] or withholds_both { none } else { if_enough(islands[at], figure, least) }
  })
}

// The shown regions that can be subtracted from this island. The other island's become none.
fn regions_on(island: Island, shown_regions: [Sample?]) -> List<Sample?> {
  proved require shown_regions.size == Region.all.size
  claim never panics
  claim result == true_regions_on(island, shown_regions)

  Region.all.map(region => if region.island() == island {
    shown_regions[Int(region)]
  } else {
    none
  })
}

pub spec fn true_regions_on(island: Island, shown_regions: [Sample?]) -> [Sample?] {
  if shown_regions.size != Region.all.size { return [] }
  Region.all.map(region => if region.island() == island {
    shown_regions[Int(region)]
  } else {
    none
  })
}

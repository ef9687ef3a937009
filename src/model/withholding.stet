// Decides which figures advisers may see.
import ./tallies { Measure, Tally }

// The fewest sample households that a published figure may be based on.
pub type MinSample = Int where it >= 1

// The counts are of winners, losers and unchanged households. They're shown or withheld together,
// since any two of them and the group's size give the third.
pub type Figure = cost | counts

// Which of a group's sample households.
type Basis = everyone | changed | winners | losers | unchanged

table Figure.rests_on(self, basis: Basis) -> Bool {
  :cost   | :everyone or :changed             => true
  :counts | :winners or :losers or :unchanged => true
  _       | _                                 => false
}

fn sample_of(tally: Tally, basis: Basis) -> Int {
  match basis {
    :everyone => tally.sample()
    :changed => tally.winners.sample + tally.losers.sample
    :winners => tally.winners.sample
    :losers => tally.losers.sample
    :unchanged => tally.unchanged.sample
  }
}

// None at all is fine, or a tax cut could never be published as having no losers.
fn is_too_few(sample: Int, least: MinSample) -> Bool { 0 < sample < least }

spec fn is_few(sample: Int, least: Int) -> Bool { 0 < sample < least }

// Whether a figure that comes from these sample households would single out a few of them.
spec fn singles_out(winners: Int, losers: Int, unchanged: Int, figure: Figure, least: Int) -> Bool {
  match figure {
    :cost => is_few(winners + losers, least) or is_few(winners + losers + unchanged, least)
    :counts => is_few(winners, least) or is_few(losers, least) or is_few(unchanged, least)
  }
}

pub spec fn is_well_based(tally: Tally, figure: Figure, least: Int) -> Bool {
  (winners, losers, unchanged) = (tally.winners.sample, tally.losers.sample, tally.unchanged.sample)
  winners + losers + unchanged >= least
    and not singles_out(winners, losers, unchanged, figure, least)
}

// What a reader gets by subtracting the shown rows from the total.
spec fn left_over(shown: [Tally?], total: Tally, measure: Measure) -> Int {
  total.amount(measure)
    - shown.sum(row => if row is some(tally) { tally.amount(measure) } else { 0 })
}

// Returns the tally if this figure of it may be shown, taken by itself.
pub fn if_enough(tally: Tally, figure: Figure, least: MinSample) -> Tally? {
  claim (result is not none) == is_well_based(tally, figure, least)
  claim if result is some(shown) { shown == tally }

  if tally.sample() < least { return none }
  if Basis.all.any(basis => figure.rests_on(basis) and is_too_few(sample_of(tally, basis), least)) {
    return none
  }

  tally
}

fn shown_sample(row: Tally?, basis: Basis) -> Int { sample_of(row else return 0, basis) }

// The sample households behind what's left when the shown rows are subtracted from the total.
fn remainder(shown: [Tally?], total: Tally, basis: Basis) -> Int {
  spec winners = left_over(shown, total, :sample_winners)
  spec losers = left_over(shown, total, :sample_losers)
  spec unchanged = left_over(shown, total, :sample_unchanged)
  claim result == match basis {
    :everyone => winners + losers + unchanged
    :changed => winners + losers
    :winners => winners
    :losers => losers
    :unchanged => unchanged
  }

  sample_of(total, basis) - shown.sum(row => shown_sample(row, basis))
}

// Returns each row, or none if this figure of it is withheld. If what's withheld would be too small
// to hide behind the total, further rows are withheld with it, starting with the smallest.
pub fn shown_rows(rows: [Tally], total: Tally, figure: Figure, least: MinSample) -> List<Tally?> {
  claim result.size == rows.size
  claim every at in 0..rows.size {
    if result[at] is some(shown) { shown == rows[at] and is_well_based(shown, figure, least) }
  }

  // If the total is shown, subtracting from it doesn't single out a few households.
  claim if is_well_based(total, figure, least) {
    not singles_out(
      left_over(result, total, :sample_winners),
      left_over(result, total, :sample_losers),
      left_over(result, total, :sample_unchanged),
      figure,
      least,
    )
  }

  var shown = rows.map(row => if_enough(row, figure, least))
  if if_enough(total, figure, least) is none { return shown }
  loop {
    exposed = Basis.all.first_where(basis => {
      figure.rests_on(basis) and is_too_few(remainder(shown, total, basis), least)
    }) else return shown

    shown[smallest_cover(shown, exposed)] = none
  }
}

// The position of the smallest shown row that has any households of this kind.
fn smallest_cover(shown: [Tally?], basis: Basis) -> Int {
  positions = List.filled_by(shown.size, at => at)
  positions
      .filter(at => shown_sample(shown[at], basis) > 0)
      .min_by(at => shown_sample(shown[at], :everyone))
    else panic("the total has enough and the remainder doesn't, so a shown row has the rest")
}

// The tables that advisers see. They're saved in this form, so a withheld figure isn't in them.
// The code comes first, and then the terms that its claims use.
part proofs/published

import json { Json }
import ./amounts { Weighted, WeightedDollars }
import ./household { Island, Region }
import ./tallies { Breakdown, Measure, Tables, Tally }
import ./withholding { Figure, MinSample, Sample, is_well_based }

// A figure is none if it's withheld, and the reason isn't given.
pub data PublishedRow {
  group: Text,
  cost: WeightedDollars?,
  winners: Weighted?,
  losers: Weighted?,
  unchanged: Weighted?,
}

pub PublishedRow is Json { writes_null = true }

// Other modules can't make or change these, except by reading saved ones.
pub type PublishedTables {
  pub readonly min_sample: MinSample,
  pub readonly total: PublishedRow,
  pub readonly by_tenth: List<PublishedRow>,
  pub readonly by_family_type: List<PublishedRow>,
  pub readonly by_region: List<PublishedRow>,

  // This is none in a publication that was saved before there were subtotals.
  pub readonly island_subtotals: List<PublishedRow>?,
}

pub PublishedTables is Json { is_saved = true }

// Returns a comparison's tables, less each figure that would single out a few sample households.
pub fn for_advisers(tables: Tables, least: MinSample) -> PublishedTables {
  claim never panics
  claim terminates

  spec subtotals = result.island_subtotals else []
  claim result.min_sample == least and result.total.group == "all"
  claim are_named_for(result.by_tenth, :tenth)
  claim are_named_for(result.by_family_type, :family_type)
  claim are_named_for(result.by_region, :region)
  claim are_named_for(subtotals, :island)

  claim is_safe(result.total, tables.total, least)
  claim are_safe(result.by_tenth, tables.by_tenth, least)
  claim are_safe(result.by_family_type, tables.by_family_type, least)
  claim are_safe(result.by_region, tables.by_region, least)
  claim are_safe(subtotals, tables.by_island, least)

  // Subtracting from a total that's shown leaves a figure from none or enough sample households.
  claim every figure: Figure {
    if result.total.shows(figure) {
      hide_each_other(result.by_tenth, tables.by_tenth, figure, least)
        and hide_each_other(result.by_family_type, tables.by_family_type, figure, least)
        and hide_each_other(result.by_region, tables.by_region, figure, least)
        and hide_each_other(subtotals, tables.by_island, figure, least)
    }
  }

  // That holds even if each tenth that's seen to be unaffected is subtracted too.
  claim if result.total.shows(:counts) {
    hide_each_other_as_tenths(result.by_tenth, tables.by_tenth, least)
  }

  // It also holds for an island less its shown regions.
  claim every figure: Figure {
    every island: Island {
      if is_known(island, subtotals, result.total, figure) {
        hide_each_other_on(island, result.by_region, tables.by_region, figure, least)
      }
    }
  }

  // If an unaffected tenth's counts are withheld, no tenth shows a cost without its counts.
  claim every row in result.by_tenth {
    if cost_goes_with_counts(result.by_tenth, tables.by_tenth, row) { row.cost is none }
  }

  // Nothing is withheld without a reason.
  claim every figure: Figure {
    result.total.shows(figure) == is_well_based(tables.total, figure, least)
      and shows_enough(result.by_family_type, tables.by_family_type, tables.total, figure, least)
      and shows_enough(result.by_region, tables.by_region, tables.total, figure, least)
      and islands_show_enough(subtotals, result.by_region, tables, figure, least)
  }

  claim shows_enough(result.by_tenth, tables.by_tenth, tables.total, :counts, least)
  claim tenths_show_enough_costs(result.by_tenth, tables.by_tenth, tables.total, least)

  tenths = choose_tenths(tables, least)
  family_types = choose_rows(tables.by_family_type, tables.total, least)
  regions = choose_rows(tables.by_region, tables.total, least)
  islands = choose_islands(tables, regions, least)

  proof tenths_keep_the_rules(tables, least)
  proof rows_keep_the_rules(:family_type, tables.by_family_type, tables.total, least)
  proof rows_keep_the_rules(:region, tables.by_region, tables.total, least)
  proof islands_keep_the_rules(tables, least)

  PublishedTables {
    min_sample: least,
    total: published_row(
      "all",
      tables.total,
      shows_cost: withholding.if_enough(Sample.of(tables.total), :cost, least) is not none,
      shows_counts: withholding.if_enough(Sample.of(tables.total), :counts, least) is not none,
    ),
    by_tenth: published_rows(:tenth, tables.by_tenth, tenths),
    by_family_type: published_rows(:family_type, tables.by_family_type, family_types),
    by_region: published_rows(:region, tables.by_region, regions),
    island_subtotals: published_rows(:island, tables.by_island, islands),
  }
}

// Which of a table's rows show each figure.
data Choice { costs: List<Sample?>, counts: List<Sample?> }

fn choose_rows(groups: [Tally], total: Tally, least: MinSample) -> Choice {
  proved require tallies.adds_up(groups, total)
  claim result.costs.size == result.counts.size == groups.size

  samples = groups.map(group => Sample.of(group))
  Choice {
    costs: withholding.shown_rows(samples, Sample.of(total), :cost, least),
    counts: withholding.shown_rows(samples, Sample.of(total), :counts, least),
  }
}

fn choose_tenths(tables: Tables, least: MinSample) -> Choice {
  tenths = tables.by_tenth.map(tenth => Sample.of(tenth))
  total = Sample.of(tables.total)
  counts = withholding.shown_rows(tenths, total, :counts, least)
  Choice { costs: withholding.shown_tenth_costs(tenths, total, counts, least), counts }
}

fn choose_islands(tables: Tables, regions: Choice, least: MinSample) -> Choice {
  proved require regions.costs.size == regions.counts.size == Region.all.size

  islands = tables.by_island.map(island => Sample.of(island))
  total = Sample.of(tables.total)
  Choice {
    costs: withholding.shown_islands(islands, regions.costs, total, :cost, least),
    counts: withholding.shown_islands(islands, regions.counts, total, :counts, least),
  }
}

fn published_rows(breakdown: Breakdown, groups: [Tally], choice: Choice) -> List<PublishedRow> {
  proved require groups.size == choice.costs.size == choice.counts.size == breakdown.row_count()
  claim never panics
  claim are_named_for(result, breakdown)

  names = breakdown.groups()
  List.filled_by(groups.size, at => {
    published_row(
      names[at],
      groups[at],
      choice.costs[at] is not none,
      choice.counts[at] is not none,
    )
  })
}

fn published_row(group: Str, tally: Tally, shows_cost: Bool, shows_counts: Bool) -> PublishedRow {
  PublishedRow {
    group,
    cost: if shows_cost { tally.cost() } else { none },
    winners: if shows_counts { tally.winners.households } else { none },
    losers: if shows_counts { tally.losers.households } else { none },
    unchanged: if shows_counts { tally.unchanged.households } else { none },
  }
}

// ## Terms for every table
// These judge the finished rows against the tallies, whatever `withholding` was given or returned.

spec fn are_named_for(rows: [PublishedRow], breakdown: Breakdown) -> Bool {
  rows.size == breakdown.row_count()
    and every at, row in rows { breakdown.is_name_of_row(at, row.group) }
}

// Each figure that the row shows is the tally's own, and is based on enough sample households.
spec fn is_safe(row: PublishedRow, tally: Tally, least: Int) -> Bool {
  (row.cost is none
      or is_well_based(tally, :cost, least) and row.cost?.units == tally.amount(:cost))
    and (row.winners is none and row.losers is none and row.unchanged is none
      or is_well_based(tally, :counts, least)
        and row.winners == tally.winners.households
        and row.losers == tally.losers.households
        and row.unchanged == tally.unchanged.households)
}

spec fn are_safe(rows: [PublishedRow], tallies: [Tally], least: Int) -> Bool {
  rows.size == tallies.size and every at in 0..rows.size { is_safe(rows[at], tallies[at], least) }
}

spec fn PublishedRow.shows(self, figure: Figure) -> Bool {
  match figure {
    :cost => @cost is not none
    :counts => @winners is not none or @losers is not none or @unchanged is not none
  }
}

// The sum of a measure over the rows that withhold this figure.
spec fn withheld(rows: [PublishedRow], tallies: [Tally], figure: Figure, measure: Measure) -> Int {
  range_list(0, min(rows.size, tallies.size))
    .sum(at => if rows[at].shows(figure) { 0 } else { tallies[at].amount(measure) })
}

// Subtracting the shown rows from the total gives the withheld rows together. This says that those
// don't single out a few sample households.
spec fn hide_each_other(
  rows: [PublishedRow],
  tallies: [Tally],
  figure: Figure,
  least: Int,
) -> Bool {
  not withholding.singles_out(
    withheld(rows, tallies, figure, :sample_winners),
    withheld(rows, tallies, figure, :sample_losers),
    withheld(rows, tallies, figure, :sample_unchanged),
    figure,
    least,
  )
}

// Whether every row that's large enough shows this figure, but for those that are needed as covers.
spec fn shows_enough(
  rows: [PublishedRow],
  tallies: [Tally],
  total: Tally,
  figure: Figure,
  least: Int,
) -> Bool {
  range_list(0, min(rows.size, tallies.size)).count(at => {
    is_well_based(tallies[at], figure, least) and not rows[at].shows(figure)
  }) <= covers_allowed(tallies, total, figure, least)
}

spec fn covers_allowed(tallies: [Tally], total: Tally, figure: Figure, least: Int) -> Int {
  withholding.covers_allowed(
    tallies.map(tally => Sample.of(tally)),
    Sample.of(total),
    figure,
    least,
  )
}

// ## Terms for the tenths

spec fn is_unaffected(tally: Tally) -> Bool { tally.winners.sample + tally.losers.sample == 0 }

// Whether a reader can tell that nobody's income changes in this group. Either its cost is shown,
// or the withheld costs leave a remainder that nobody is behind.
spec fn is_seen_unaffected(rows: [PublishedRow], tallies: [Tally], at: Int) -> Bool {
  0 <= at < min(rows.size, tallies.size)
    and is_unaffected(tallies[at])
    and (rows[at].shows(:cost)
      or withheld(rows, tallies, :cost, :sample_winners)
          + withheld(rows, tallies, :cost, :sample_losers)
        == 0)
}

// The sum of a measure over the tenths whose counts a reader can't fill in. Everyone knows a
// tenth's size, so they can fill in one that's seen to be unaffected.
spec fn unknown(rows: [PublishedRow], tenths: [Tally], measure: Measure) -> Int {
  range_list(0, min(rows.size, tenths.size)).sum(at => {
    if rows[at].shows(:counts) or is_seen_unaffected(rows, tenths, at) {
      0
    } else {
      tenths[at].amount(measure)
    }
  })
}

spec fn hide_each_other_as_tenths(rows: [PublishedRow], tenths: [Tally], least: Int) -> Bool {
  not withholding.singles_out(
    unknown(rows, tenths, :sample_winners),
    unknown(rows, tenths, :sample_losers),
    unknown(rows, tenths, :sample_unchanged),
    :counts,
    least,
  )
}

// Whether this tenth's counts are withheld along with an unaffected tenth's, so that its cost has
// to be withheld too.
spec fn cost_goes_with_counts(rows: [PublishedRow], tenths: [Tally], row: PublishedRow) -> Bool {
  not row.shows(:counts) and any at in 0..min(rows.size, tenths.size) {
    not rows[at].shows(:counts) and is_unaffected(tenths[at])
  }
}

// Whether every tenth that's large enough shows its cost, but for the covers, and for the costs
// that go with their counts.
spec fn tenths_show_enough_costs(
  rows: [PublishedRow],
  tenths: [Tally],
  total: Tally,
  least: Int,
) -> Bool {
  range_list(0, min(rows.size, tenths.size)).count(at => {
    is_well_based(tenths[at], :cost, least)
      and not rows[at].shows(:cost)
      and not cost_goes_with_counts(rows, tenths, rows[at])
  }) <= covers_allowed(tenths, total, :cost, least)
}

// ## Terms for the islands

// `withheld`, for just the regions on one island.
spec fn withheld_on(
  island: Island,
  rows: [PublishedRow],
  regions: [Tally],
  figure: Figure,
  measure: Measure,
) -> Int {
  if rows.size != Region.all.size or regions.size != Region.all.size { return 0 }
  Region.all.sum(region => {
    at = Int(region)
    if region.island() != island or rows[at].shows(figure) {
      0
    } else {
      regions[at].amount(measure)
    }
  })
}

// `hide_each_other`, for the regions that are left when an island's shown ones are subtracted from
// it.
spec fn hide_each_other_on(
  island: Island,
  rows: [PublishedRow],
  regions: [Tally],
  figure: Figure,
  least: Int,
) -> Bool {
  not withholding.singles_out(
    withheld_on(island, rows, regions, figure, :sample_winners),
    withheld_on(island, rows, regions, figure, :sample_losers),
    withheld_on(island, rows, regions, figure, :sample_unchanged),
    figure,
    least,
  )
}

// Whether a reader is shown an island's figure, or can take the other island's from the total.
spec fn is_known(
  island: Island,
  rows: [PublishedRow],
  total: PublishedRow,
  figure: Figure,
) -> Bool {
  rows.size == 2
    and (rows[Int(island)].shows(figure)
      or total.shows(figure) and rows[1 - Int(island)].shows(figure))
}

// Whether each island that's large enough shows this figure, unless that would give a few away.
spec fn islands_show_enough(
  rows: [PublishedRow],
  regions: [PublishedRow],
  tables: Tables,
  figure: Figure,
  least: Int,
) -> Bool {
  rows.size == Island.all.size and every island: Island {
    rows[Int(island)].shows(figure)
      == (is_well_based(tables.by_island[Int(island)], figure, least) and every told: Island {
        if told == island or is_well_based(tables.total, figure, least) {
          hide_each_other_on(told, regions, tables.by_region, figure, least)
        }
      })
  }
}

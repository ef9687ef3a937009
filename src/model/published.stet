// The tables that advisers see. They're saved in this form, so a withheld figure isn't in them.
import json { Json }
import ./amounts { Weighted, WeightedDollars }
import ./tallies { Breakdown, Tables, Tally }
import ./withholding { MinSample, is_well_based }

// A figure is none if it's withheld, and the reason isn't given.
pub data PublishedRow {
  group: Text,
  cost: WeightedDollars?,
  winners: Weighted?,
  losers: Weighted?,
  unchanged: Weighted?,
}

pub PublishedRow is Json { writes_null = true }

pub data PublishedTables {
  min_sample: MinSample,
  total: PublishedRow,
  by_tenth: List<PublishedRow>,
  by_family_type: List<PublishedRow>,
  by_region: List<PublishedRow>,
}

pub PublishedTables is Json { is_saved = true }

// Each figure that the row shows is the tally's own, and is based on enough sample households.
spec fn is_safe(row: PublishedRow, tally: Tally, least: Int) -> Bool {
  (row.cost is none
      or is_well_based(tally, :cost, least) and row.cost?.units == tally.amount(:cost))
    and (row.winners is none and row.losers is none and row.unchanged is none
      or is_well_based(tally, :counts, least)
        and row.winners == tally.winners.households
        and row.losers == tally.losers.households
        and row.unchanged == tally.unchanged.households)
}

spec fn are_safe(rows: [PublishedRow], tallies: [Tally], least: Int) -> Bool {
  rows.size == tallies.size and every at in 0..rows.size { is_safe(rows[at], tallies[at], least) }
}

pub fn for_advisers(tables: Tables, least: MinSample) -> PublishedTables {
  claim is_safe(result.total, tables.total, least)
  claim are_safe(result.by_tenth, tables.by_tenth, least)
  claim are_safe(result.by_family_type, tables.by_family_type, least)
  claim are_safe(result.by_region, tables.by_region, least)

  PublishedTables {
    min_sample: least,
    total: published_row(
      "all",
      withholding.if_enough(tables.total, :cost, least),
      withholding.if_enough(tables.total, :counts, least),
    ),
    by_tenth: published_rows(:tenth, tables.by_tenth, tables.total, least),
    by_family_type: published_rows(:family_type, tables.by_family_type, tables.total, least),
    by_region: published_rows(:region, tables.by_region, tables.total, least),
  }
}

fn published_rows(
  breakdown: Breakdown,
  rows: [Tally],
  total: Tally,
  least: MinSample,
) -> List<PublishedRow> {
  claim are_safe(result, rows, least)

  groups = breakdown.groups()
  costs = withholding.shown_rows(rows, total, :cost, least)
  counts = withholding.shown_rows(rows, total, :counts, least)
  List.filled_by(rows.size, at => published_row(groups[at], costs[at], counts[at]))
}

fn published_row(group: Str, for_cost: Tally?, for_counts: Tally?) -> PublishedRow {
  PublishedRow {
    group,
    cost: for_cost.map(tally => tally.cost()),
    winners: for_counts?.winners.households,
    losers: for_counts?.losers.households,
    unchanged: for_counts?.unchanged.households,
  }
}

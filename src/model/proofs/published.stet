// That a publication hides what it withholds, and the lemmas for its other claims.
part of published

// Whether two groups have as many sample households, and differ only in figures that `row`
// withholds.
spec fn look_alike(one: Tally, another: Tally, row: PublishedRow) -> Bool {
  Sample.of(one) == Sample.of(another)
    and (row.cost is none or one.amount(:cost) == another.amount(:cost))
    and (row.winners is none or one.amount(:winners) == another.amount(:winners))
    and (row.losers is none or one.amount(:losers) == another.amount(:losers))
    and (row.unchanged is none or one.amount(:unchanged) == another.amount(:unchanged))
}

spec fn all_look_alike(some_rows: [Tally], others: [Tally], rows: [PublishedRow]) -> Bool {
  some_rows.size == others.size == rows.size
    and every at, row in rows { look_alike(some_rows[at], others[at], row) }
}

// Nothing that's published depends on a withheld figure, not even which rows are withheld.
pub proof fn withheld_figures_make_no_difference(one: Tables, another: Tables, least: MinSample) {
  spec shown = for_advisers(one, least)

  require look_alike(one.total, another.total, shown.total)
  require all_look_alike(one.by_tenth, another.by_tenth, shown.by_tenth)
  require all_look_alike(one.by_family_type, another.by_family_type, shown.by_family_type)
  require all_look_alike(one.by_region, another.by_region, shown.by_region)

  claim for_advisers(another, least) == shown

  rows_agree(:tenth, one.by_tenth, one.total, another.by_tenth, another.total, least)
  rows_agree(
    :family_type, one.by_family_type, one.total, another.by_family_type, another.total, least,
  )
  rows_agree(:region, one.by_region, one.total, another.by_region, another.total, least)
}

proof fn rows_agree(
  breakdown: Breakdown,
  rows: [Tally],
  total: Tally,
  others: [Tally],
  other_total: Tally,
  least: MinSample,
) {
  require tallies.adds_up(rows, total), tallies.adds_up(others, other_total)
  require rows.size == breakdown.row_count(), Sample.of(total) == Sample.of(other_total)

  spec shown = published_rows(breakdown, rows, total, least)

  require all_look_alike(rows, others, shown)

  claim published_rows(breakdown, others, other_total, least) == shown

  spec samples = rows.map(row => Sample.of(row))
  spec other_samples = others.map(row => Sample.of(row))
  prove identical(samples, other_samples)
  spec counts = withholding.shown_rows(samples, Sample.of(total), :counts, least)
  spec other_counts = withholding.shown_rows(other_samples, Sample.of(other_total), :counts, least)
  prove identical(counts, other_counts)
  prove identical(
    withholding.shown_rows(samples, Sample.of(total), :cost, least),
    withholding.shown_rows(other_samples, Sample.of(other_total), :cost, least),
  )
  prove identical(
    withholding.shown_tenth_costs(samples, Sample.of(total), counts, least),
    withholding.shown_tenth_costs(other_samples, Sample.of(other_total), other_counts, least),
  )
  spec other_shown = published_rows(breakdown, others, other_total, least)
  prove every at in 0..shown.size { other_shown[at] == shown[at] }
}

proof fn subtracting_leaves_the_withheld(
  rows: [PublishedRow],
  groups: [Tally],
  total: Tally,
  shown: [Sample?],
  figure: Figure,
) {
  require rows.size == groups.size == shown.size, tallies.adds_up(groups, total)
  require every at, row in rows {
    (shown[at] is not none) == row.shows(figure)
      and if shown[at] is some(sample) { sample == Sample.of(groups[at]) }
  }

  spec whole = Sample.of(total)
  claim withholding.left_over(shown, whole, :winners)
    == withheld(rows, groups, figure, :sample_winners)
  claim withholding.left_over(shown, whole, :losers)
    == withheld(rows, groups, figure, :sample_losers)
  claim withholding.left_over(shown, whole, :unchanged)
    == withheld(rows, groups, figure, :sample_unchanged)
}

// `usual` is what `shown_rows` chose for this figure.
proof fn little_more_is_withheld(
  breakdown: Breakdown,
  rows: [PublishedRow],
  groups: [Tally],
  total: Tally,
  usual: [Sample?],
  figure: Figure,
  least: MinSample,
) {
  spec samples = groups.map(group => Sample.of(group))

  require rows.size == groups.size == usual.size
  require every at, row in rows {
    row.shows(figure)
        == (usual[at] is not none and not goes_with_counts(breakdown, rows, groups, figure, row))
      and if usual[at] is not none { is_well_based(groups[at], figure, least) }
  }

  require usual.count(row => row is not none)
    >= samples.count(row => row.supports(figure, least))
      - withholding.covers_allowed(samples, Sample.of(total), figure, least)

  claim shows_enough(breakdown, rows, groups, total, figure, least)

  prove samples.count(row => row.supports(figure, least))
    == range_list(0, rows.size).count(at => is_well_based(groups[at], figure, least))
  prove usual.count(row => row is not none)
    == range_list(0, rows.size).count(at => usual[at] is not none)
}

proof fn known_sizes_give_nothing_away(rows: [PublishedRow], tenths: [Tally], least: MinSample) {
  require rows.size == tenths.size and hide_each_other(rows, tenths, :counts, least)
  require every row in rows {
    if goes_with_counts(:tenth, rows, tenths, :cost, row) { row.cost is none }
  }

  claim hide_each_other_as_tenths(rows, tenths, least)

  if every at in 0..rows.size {
    rows[at].shows(:counts) or not is_seen_unaffected(rows, tenths, at)
  } {
    prove every measure: Measure {
      unknown(rows, tenths, measure) == withheld(rows, tenths, :counts, measure)
    }
  } else {
    // Only a remainder of zero shows that one is unaffected, and then all of them are.
    prove every at in 0..rows.size { rows[at].shows(:counts) or not rows[at].shows(:cost) }
    prove every at in 0..rows.size {
      rows[at].shows(:counts) or is_seen_unaffected(rows, tenths, at)
    }
  }
}

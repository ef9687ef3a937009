// That a publication hides what it withholds, and the lemmas for its other claims.
part of published

// ## Withheld figures make no difference

// Whether two groups have as many sample households, and differ only in figures that `row`
// withholds.
spec fn look_alike(one: Tally, another: Tally, row: PublishedRow) -> Bool {
  Sample.of(one) == Sample.of(another)
    and (row.cost is none or one.amount(:cost) == another.amount(:cost))
    and (row.winners is none or one.amount(:winners) == another.amount(:winners))
    and (row.losers is none or one.amount(:losers) == another.amount(:losers))
    and (row.unchanged is none or one.amount(:unchanged) == another.amount(:unchanged))
}

spec fn all_look_alike(some_rows: [Tally], others: [Tally], rows: [PublishedRow]) -> Bool {
  some_rows.size == others.size == rows.size
    and every at, row in rows { look_alike(some_rows[at], others[at], row) }
}

// Nothing that's published depends on a withheld figure, not even which rows are withheld.
pub proof fn withheld_figures_make_no_difference(one: Tables, another: Tables, least: MinSample) {
  spec shown = for_advisers(one, least)

  require look_alike(one.total, another.total, shown.total)
  require all_look_alike(one.by_tenth, another.by_tenth, shown.by_tenth)
  require all_look_alike(one.by_family_type, another.by_family_type, shown.by_family_type)
  require all_look_alike(one.by_region, another.by_region, shown.by_region)

  spec other = for_advisers(another, least)
  claim other.min_sample == shown.min_sample and other.total == shown.total
  claim other.by_tenth == shown.by_tenth and other.by_family_type == shown.by_family_type
  claim other.by_region == shown.by_region

  // A subtotal that's shown counts its withheld regions, as the total does.
  claim if all_look_alike(one.by_island, another.by_island, shown.island_subtotals else []) {
    other == shown
  }

  tenths_agree(one, another, least)
  tables_agree(
    :family_type, one.by_family_type, one.total, another.by_family_type, another.total, least,
  )
  tables_agree(:region, one.by_region, one.total, another.by_region, another.total, least)
  islands_agree(one, another, least)
}

proof fn tables_agree(
  breakdown: Breakdown,
  groups: [Tally],
  total: Tally,
  others: [Tally],
  other_total: Tally,
  least: MinSample,
) {
  require tallies.adds_up(groups, total), tallies.adds_up(others, other_total)
  require groups.size == others.size == breakdown.row_count(),
    Sample.of(total) == Sample.of(other_total)

  spec choice = choose_rows(groups, total, least)
  spec other_choice = choose_rows(others, other_total, least)
  spec shown = published_rows(breakdown, groups, choice)
  claim if all_look_alike(groups, others, shown) {
    identical(choice, other_choice) and published_rows(breakdown, others, other_choice) == shown
  }

  if all_look_alike(groups, others, shown) { samples_agree(groups, others, shown) }
}

proof fn tenths_agree(one: Tables, another: Tables, least: MinSample) {
  require Sample.of(one.total) == Sample.of(another.total)

  spec choice = choose_tenths(one, least)
  spec other_choice = choose_tenths(another, least)
  spec shown = published_rows(:tenth, one.by_tenth, choice)
  claim if all_look_alike(one.by_tenth, another.by_tenth, shown) {
    published_rows(:tenth, another.by_tenth, other_choice) == shown
  }

  if all_look_alike(one.by_tenth, another.by_tenth, shown) {
    samples_agree(one.by_tenth, another.by_tenth, shown)
    prove identical(choice.counts, other_choice.counts)
    prove identical(choice, other_choice)
    rows_agree(:tenth, one.by_tenth, another.by_tenth, choice)
  }
}

proof fn islands_agree(one: Tables, another: Tables, least: MinSample) {
  require Sample.of(one.total) == Sample.of(another.total)

  spec regions = choose_rows(one.by_region, one.total, least)
  spec choice = choose_islands(one, regions, least)
  spec other_choice = choose_islands(another, regions, least)
  spec shown = published_rows(:island, one.by_island, choice)
  claim if all_look_alike(one.by_island, another.by_island, shown) {
    published_rows(:island, another.by_island, other_choice) == shown
  }

  if all_look_alike(one.by_island, another.by_island, shown) {
    samples_agree(one.by_island, another.by_island, shown)
  }
}

proof fn samples_agree(groups: [Tally], others: [Tally], rows: [PublishedRow]) {
  require all_look_alike(groups, others, rows)
  claim identical(groups.map(group => Sample.of(group)), others.map(group => Sample.of(group)))
}

proof fn rows_agree(breakdown: Breakdown, groups: [Tally], others: [Tally], choice: Choice) {
  require groups.size == choice.costs.size == choice.counts.size == breakdown.row_count()

  spec shown = published_rows(breakdown, groups, choice)

  require all_look_alike(groups, others, shown)

  spec other = published_rows(breakdown, others, choice)
  claim other == shown
}

// ## Every table

proof fn rows_keep_the_rules(
  breakdown: Breakdown,
  groups: [Tally],
  total: Tally,
  least: MinSample,
) {
  require groups.size == breakdown.row_count(), tallies.adds_up(groups, total)
  require choose_rows(groups, total, least) returns _

  spec choice = choose_rows(groups, total, least)
  spec rows = published_rows(breakdown, groups, choice)
  claim are_safe(rows, groups, least)
  claim every figure: Figure { shows_enough(rows, groups, total, figure, least) }
  claim every figure: Figure {
    if is_well_based(total, figure, least) { hide_each_other(rows, groups, figure, least) }
  }

  subtracting_leaves_the_withheld(rows, groups, total, choice.costs, :cost)
  subtracting_leaves_the_withheld(rows, groups, total, choice.counts, :counts)
  little_more_is_withheld(rows, groups, total, choice.costs, :cost, least)
  little_more_is_withheld(rows, groups, total, choice.counts, :counts, least)
}

// Whether just the rows that were chosen show this figure.
spec fn show_as_chosen(
  rows: [PublishedRow],
  groups: [Tally],
  shown: [Sample?],
  figure: Figure,
) -> Bool {
  rows.size == groups.size == shown.size and every at, row in rows {
    (shown[at] is not none) == row.shows(figure)
      and if shown[at] is some(sample) { sample == Sample.of(groups[at]) }
  }
}

proof fn subtracting_leaves_the_withheld(
  rows: [PublishedRow],
  groups: [Tally],
  total: Tally,
  shown: [Sample?],
  figure: Figure,
) {
  require tallies.adds_up(groups, total)
  require show_as_chosen(rows, groups, shown, figure)

  spec whole = Sample.of(total)
  claim withholding.true_remainder(shown, whole, :winners)
    == withheld(rows, groups, figure, :sample_winners)
  claim withholding.true_remainder(shown, whole, :losers)
    == withheld(rows, groups, figure, :sample_losers)
  claim withholding.true_remainder(shown, whole, :unchanged)
    == withheld(rows, groups, figure, :sample_unchanged)
}

// `usual` is what `shown_rows` chose for this figure.
proof fn little_more_is_withheld(
  rows: [PublishedRow],
  groups: [Tally],
  total: Tally,
  usual: [Sample?],
  figure: Figure,
  least: MinSample,
) {
  spec samples = groups.map(group => Sample.of(group))

  require rows.size == groups.size == usual.size
  require every at, row in usual {
    if row is not none { is_well_based(groups[at], figure, least) }
  }

  require usual.count(row => row is not none)
    >= samples.count(row => row.supports(figure, least))
      - covers_allowed(groups, total, figure, least)

  spec is_as_usual = every at, row in rows { row.shows(figure) == (usual[at] is not none) }
  claim if is_as_usual { shows_enough(rows, groups, total, figure, least) }

  spec is_as_for_tenths = figure == :cost and every at, row in rows {
    row.shows(:cost) == (usual[at] is not none and not cost_goes_with_counts(rows, groups, row))
  }

  claim if is_as_for_tenths { tenths_show_enough_costs(rows, groups, total, least) }

  prove samples.count(row => row.supports(figure, least))
    == range_list(0, rows.size).count(at => is_well_based(groups[at], figure, least))
  prove usual.count(row => row is not none)
    == range_list(0, rows.size).count(at => usual[at] is not none)
}

// ## Tenths

proof fn tenths_keep_the_rules(tables: Tables, least: MinSample) {
  require choose_tenths(tables, least) returns _

  spec tenths = tables.by_tenth
  spec total = tables.total
  spec choice = choose_tenths(tables, least)
  spec rows = published_rows(:tenth, tenths, choice)
  claim are_safe(rows, tenths, least)
  claim shows_enough(rows, tenths, total, :counts, least)
  claim tenths_show_enough_costs(rows, tenths, total, least)
  claim every figure: Figure {
    if is_well_based(total, figure, least) { hide_each_other(rows, tenths, figure, least) }
  }

  claim every row in rows {
    if cost_goes_with_counts(rows, tenths, row) { row.cost is none }
  }

  claim if is_well_based(total, :counts, least) { hide_each_other_as_tenths(rows, tenths, least) }

  subtracting_leaves_the_withheld(rows, tenths, total, choice.costs, :cost)
  subtracting_leaves_the_withheld(rows, tenths, total, choice.counts, :counts)
  spec samples = tenths.map(tenth => Sample.of(tenth))
  spec usual_costs = withholding.shown_rows(samples, Sample.of(total), :cost, least)
  prove every at, row in rows {
    row.shows(:cost)
      == (usual_costs[at] is not none and not cost_goes_with_counts(rows, tenths, row))
  }

  little_more_is_withheld(rows, tenths, total, usual_costs, :cost, least)
  little_more_is_withheld(rows, tenths, total, choice.counts, :counts, least)
  if is_well_based(total, :counts, least) { known_sizes_give_nothing_away(rows, tenths, least) }
}

proof fn known_sizes_give_nothing_away(rows: [PublishedRow], tenths: [Tally], least: MinSample) {
  require rows.size == tenths.size and hide_each_other(rows, tenths, :counts, least)
  require every row in rows {
    if cost_goes_with_counts(rows, tenths, row) { row.cost is none }
  }

  claim hide_each_other_as_tenths(rows, tenths, least)

  if every at in 0..rows.size {
    rows[at].shows(:counts) or not is_seen_unaffected(rows, tenths, at)
  } {
    prove every measure: Measure {
      unknown(rows, tenths, measure) == withheld(rows, tenths, :counts, measure)
    }
  } else {
    // Only a remainder of zero shows that one is unaffected, and then all of them are.
    prove every at in 0..rows.size { rows[at].shows(:counts) or not rows[at].shows(:cost) }
    prove every at in 0..rows.size {
      rows[at].shows(:counts) or is_seen_unaffected(rows, tenths, at)
    }
  }
}

// ## Islands

proof fn islands_keep_the_rules(tables: Tables, least: MinSample) {
  require choose_rows(tables.by_region, tables.total, least) returns _

  spec choice = choose_rows(tables.by_region, tables.total, least)
  spec regions = published_rows(:region, tables.by_region, choice)
  spec rows = published_rows(:island, tables.by_island, choose_islands(tables, choice, least))
  claim are_safe(rows, tables.by_island, least)
  claim every figure: Figure { islands_show_enough(rows, regions, tables, figure, least) }
  claim every figure: Figure {
    if is_well_based(tables.total, figure, least) {
      hide_each_other(rows, tables.by_island, figure, least)
    }
  }

  rows_keep_the_rules(:region, tables.by_region, tables.total, least)
  subtracting_from_islands(regions, tables, choice.costs, :cost, least)
  subtracting_from_islands(regions, tables, choice.counts, :counts, least)

  // A small island's households are in its withheld regions, so it needs no cover of its own.
  islands_hide_each_other(rows, regions, tables, :cost, least)
  islands_hide_each_other(rows, regions, tables, :counts, least)
}

spec fn sum_on(among: [Region], island: Island, regions: [Tally], measure: Measure) -> Int {
  if regions.size != Region.all.size { return 0 }
  among.sum(region => if region.island() == island {
    regions[Int(region)].amount(measure)
  } else {
    0
  })
}

// What the shown regions among these add to an island's measure.
spec fn shown_on(
  among: [Region],
  island: Island,
  rows: [PublishedRow],
  regions: [Tally],
  figure: Figure,
  measure: Measure,
) -> Int {
  if rows.size != Region.all.size or regions.size != Region.all.size { return 0 }
  sum_on(among, island, regions, measure) - among.sum(region => {
    at = Int(region)
    if region.island() != island or rows[at].shows(figure) {
      0
    } else {
      regions[at].amount(measure)
    }
  })
}

// An island less its shown regions is its withheld regions.
proof fn subtracting_from_islands(
  rows: [PublishedRow],
  tables: Tables,
  shown: [Sample?],
  figure: Figure,
  least: MinSample,
) {
  require show_as_chosen(rows, tables.by_region, shown, figure)

  claim every island: Island {
    withholding.is_any_exposed(
      withholding.true_regions_on(island, shown),
      Sample.of(tables.by_island[Int(island)]),
      figure,
      least,
    ) != hide_each_other_on(island, rows, tables.by_region, figure, least)
  } by {
    island_leaves_its_withheld(island, rows, tables, shown, figure)
  }
}

proof fn island_leaves_its_withheld(
  island: Island,
  rows: [PublishedRow],
  tables: Tables,
  shown: [Sample?],
  figure: Figure,
) {
  require show_as_chosen(rows, tables.by_region, shown, figure)

  spec own = withholding.true_regions_on(island, shown)
  spec whole = Sample.of(tables.by_island[Int(island)])
  claim withholding.true_remainder(own, whole, :winners)
    == withheld_on(island, rows, tables.by_region, figure, :sample_winners)
  claim withholding.true_remainder(own, whole, :losers)
    == withheld_on(island, rows, tables.by_region, figure, :sample_losers)
  claim withholding.true_remainder(own, whole, :unchanged)
    == withheld_on(island, rows, tables.by_region, figure, :sample_unchanged)

  // Each of an island's three counts is the sum of its regions'.
  prove whole.winners == sum_on(Region.all, island, tables.by_region, :sample_winners)
  prove whole.losers == sum_on(Region.all, island, tables.by_region, :sample_losers)
  prove whole.unchanged == sum_on(Region.all, island, tables.by_region, :sample_unchanged)
  shown_regions_are_subtracted(Region.all, island, rows, tables.by_region, shown, whole, figure)
}

proof fn shown_regions_are_subtracted(
  among: [Region],
  island: Island,
  rows: [PublishedRow],
  regions: [Tally],
  shown: [Sample?],
  whole: Sample,
  figure: Figure,
) {
  require regions.size == Region.all.size
  require show_as_chosen(rows, regions, shown, figure)

  spec own = among.map(region => if region.island() == island { shown[Int(region)] } else { none })
  claim withholding.true_remainder(own, whole, :winners)
    == whole.winners - shown_on(among, island, rows, regions, figure, :sample_winners)
  claim withholding.true_remainder(own, whole, :losers)
    == whole.losers - shown_on(among, island, rows, regions, figure, :sample_losers)
  claim withholding.true_remainder(own, whole, :unchanged)
    == whole.unchanged - shown_on(among, island, rows, regions, figure, :sample_unchanged)
}

proof fn islands_hide_each_other(
  rows: [PublishedRow],
  regions: [PublishedRow],
  tables: Tables,
  figure: Figure,
  least: MinSample,
) {
  require are_safe(regions, tables.by_region, least)
  require islands_show_enough(rows, regions, tables, figure, least)
  claim if is_well_based(tables.total, figure, least) {
    hide_each_other(rows, tables.by_island, figure, least)
  }

  a_few_on_an_island_are_left(:north_island, regions, tables, figure, least)
  a_few_on_an_island_are_left(:south_island, regions, tables, figure, least)
}

// A shown region has none or enough of each kind, so an island's few are in its withheld regions.
proof fn a_few_on_an_island_are_left(
  island: Island,
  regions: [PublishedRow],
  tables: Tables,
  figure: Figure,
  least: MinSample,
) {
  require are_safe(regions, tables.by_region, least)

  spec all = Sample.of(tables.by_island[Int(island)])
  claim if withholding.singles_out(all.winners, all.losers, all.unchanged, figure, least) {
    not hide_each_other_on(island, regions, tables.by_region, figure, least)
  }

  shown_regions_single_out_nobody(Region.all, island, regions, tables.by_region, figure, least)
  prove all.winners == sum_on(Region.all, island, tables.by_region, :sample_winners)
  prove all.losers == sum_on(Region.all, island, tables.by_region, :sample_losers)
  prove all.unchanged == sum_on(Region.all, island, tables.by_region, :sample_unchanged)
}

proof fn shown_regions_single_out_nobody(
  among: [Region],
  island: Island,
  rows: [PublishedRow],
  regions: [Tally],
  figure: Figure,
  least: MinSample,
) {
  require are_safe(rows, regions, least), rows.size == Region.all.size

  spec winners = shown_on(among, island, rows, regions, figure, :sample_winners)
  spec losers = shown_on(among, island, rows, regions, figure, :sample_losers)
  spec unchanged = shown_on(among, island, rows, regions, figure, :sample_unchanged)
  claim winners >= 0 and losers >= 0 and unchanged >= 0
  claim not withholding.singles_out(winners, losers, unchanged, figure, least)

  if among.size > 0 {
    shown_regions_single_out_nobody(among[..among.size - 1], island, rows, regions, figure, least)
  }
}

// The sample winners, losers and unchanged households in a group.
type Few = Int where 0 <= it <= 25
type Group = (Few, Few, Few)

fn total_of(samples: [Group]) -> Sample {
  Sample {
    winners: samples.sum(sample => Int(sample.0)),
    losers: samples.sum(sample => Int(sample.1)),
    unchanged: samples.sum(sample => Int(sample.2)),
  }
}

// Returns a + for each row that's shown, and a - for each that's withheld.
fn pattern(samples: [Group], figure: Figure, least: MinSample = 10) -> Text {
  rows = samples.map(sample => total_of([sample]))
  shown_rows(rows, total_of(samples), figure, least)
    .map(row => if row is none { "-" } else { "+" })
    .join("")
}

test "ten sample households are enough, and nine aren't" {
  expect pattern([(10, 0, 0), (0, 10, 0), (0, 0, 10)], each(Figure.all)) == "+++"
  expect pattern([(9, 0, 0), (9, 0, 0), (20, 0, 0)], each(Figure.all)) == "--+"
}

test "a few losers withhold a large group's counts, but not its cost" {
  samples: List<Group> = [(20, 5, 0), (20, 5, 0), (20, 0, 0)]
  expect pattern(samples, :counts) == "--+" and pattern(samples, :cost) == "+++"
}

test "a cost that comes from a few households is withheld, however large their group" {
  expect pattern([(3, 2, 25), (5, 0, 25), (10, 0, 25)], :cost) == "--+"
}

test "a lone small group is withheld with the smallest that covers it" {
  expect pattern([(25, 0, 0), (2, 0, 0), (15, 0, 0)], each(Figure.all)) == "+--"

  // The smallest has no losers, so it would hide none.
  expect pattern([(10, 0, 0), (20, 2, 0), (0, 25, 0)], :counts) == "+--"
}

test "a cost isn't covered by a row in which nobody's income changes" {
  expect pattern([(3, 0, 0), (0, 0, 10), (15, 0, 0)], :cost) == "-+-"
}

test "of two equally small covers, the first is withheld" {
  expect pattern([(2, 0, 0), (15, 0, 0), (15, 0, 0)], each(Figure.all)) == "--+"
}

test "an empty group is withheld, and needs no cover" {
  expect pattern([(0, 0, 0), (10, 0, 0)], each(Figure.all)) == "-+"
}

test "no cover is needed when the total is withheld" {
  expect pattern([(20, 1, 0), (20, 0, 0)], :counts) == "-+"
}

// The same, for the costs in a table by tenth.
fn tenth_costs(samples: [Group], least: MinSample = 10) -> Text {
  rows = samples.map(sample => total_of([sample]))
  counts = shown_rows(rows, total_of(samples), :counts, least)
  shown_tenth_costs(rows, total_of(samples), counts, least)
    .map(row => if row is none { "-" } else { "+" })
    .join("")
}

test "an unaffected tenth that covers another's counts withholds both their costs" {
  expect tenth_costs([(0, 0, 20), (0, 0, 20), (0, 17, 3)]) == "-+-"
  expect tenth_costs([(10, 0, 10), (0, 0, 20), (0, 17, 3)]) == "+++"
}

test "a small or empty tenth withholds costs along with counts, even if the total has no counts" {
  expect tenth_costs([(0, 0, 0), (15, 0, 0), (20, 0, 0), (0, 17, 3)]) == "-++-"

  // The second covers the small one's cost, as it would in any table.
  expect tenth_costs([(0, 0, 4), (15, 0, 0), (20, 0, 0), (0, 17, 3)]) == "--+-"
}

// The same, for the two islands. Each is given its first few regions, and the rest are empty.
fn island_pattern(north: [Group], south: [Group], figure: Figure) -> Text {
  var regions = List.filled(16, total_of([]))
  for at, sample in north { regions[Int(Region.northland) + at] = total_of([sample]) }
  for at, sample in south { regions[Int(Region.tasman) + at] = total_of([sample]) }
  total = total_of(north + south)
  shown_regions = shown_rows(regions, total, figure, 10)
  shown_islands([total_of(north), total_of(south)], shown_regions, total, figure, 10)
    .map(row => if row is none { "-" } else { "+" })
    .join("")
}

test "ten households in an island's withheld regions are enough, and nine withhold both islands" {
  figure = each(Figure.all)
  ten: List<Group> = [(20, 0, 0), (5, 0, 0), (5, 0, 0)]
  nine: List<Group> = [(20, 0, 0), (5, 0, 0), (4, 0, 0)]
  expect island_pattern(ten, ten, figure) == "++"
  expect island_pattern(ten, [(20, 0, 0)], figure) == "++"
  expect island_pattern(nine, ten, figure) == "--" and island_pattern(ten, nine, figure) == "--"
}

test "a small island withholds the other, and an empty one doesn't" {
  figure = each(Figure.all)
  expect island_pattern([(20, 0, 0), (10, 0, 0)], [(3, 0, 0)], figure) == "--"
  expect island_pattern([(20, 0, 0), (10, 0, 0)], [], figure) == "+-"
}

test "an island's cost and its counts are withheld separately" {
  regions: List<Group> = [(20, 5, 0), (20, 20, 0)]
  expect island_pattern(regions, regions, :counts) == "--"
  expect island_pattern(regions, regions, :cost) == "++"
}

test "an island's cost is withheld if it leaves a few changed households, or a few of any kind" {
  south: List<Group> = [(5, 0, 0), (5, 0, 0)]
  expect island_pattern([(20, 0, 0), (3, 0, 25)], south, :cost) == "--"
  expect island_pattern([(20, 0, 0), (0, 0, 3)], south, :cost) == "--"
}

test "each island stands alone when the total is withheld" {
  expect island_pattern([(20, 0, 0)], [(20, 1, 0)], :counts) == "+-"
  expect island_pattern([(20, 0, 0), (2, 0, 0)], [(20, 1, 0)], :counts) == "--"
}

test "little is withheld besides the rows that are too small" (
  samples: List<Group>,
  figure: Figure,
  least: Few,
) {
  if least == 0 { return }
  too_small = samples.count(sample => if_enough(total_of([sample]), figure, least) is none)
  empty = samples.count(sample => sample == (0, 0, 0))
  covers = pattern(samples, figure, least).count("-") - too_small
  expect covers <= if too_small == empty { 0 } else { 3 }
}

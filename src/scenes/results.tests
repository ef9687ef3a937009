import keys
import server/scenarios { Reply }
import ../model/household { FamilyType }
import ./helpers {
  Rules, add_population, add_scheme, add_user, admin, both_islands, child_credit, column, compare,
  compare_family_credits, compare_groups, compare_one_in_each_region, five_households, flat_19,
  flat_20, four_households, household_json, is_refused_for, no_tax, post_comparison, publish,
  run_sql, single, unweighted, with_server,
}

with scenarios
with Keys, keys.KeyChecks = helpers.test_keys()

// ## Tables, households and workings

// The sole parent gains $10,000, the family gains $2,500, and the rich one loses $5,000.
test "the tables match figures worked by hand" {
  with_server(() => {
    ann = add_user("ann", :analyst)
    tables = ann.get("/comparisons/{compare(ann, four_households())}/tables")
    expect tables.json_at("total")
      == `{"group":"all","households":1000.00,"winners":500.50,"losers":100.25,"unchanged":399.25,`
        + `"gains":2751250.0000,"losses":501250.0000,"cost":2250000.0000,"average_change":2250.00,`
        + `"sample":{"winners":2,"losers":1,"unchanged":1}}`

    expect column(tables, "by_tenth", "average_change")
      == "null 10000.00 null 2500.00 null null null 0.00 null -5000.00"
    expect column(tables, "by_family_type", "group")
      == "single couple sole_parent couple_with_children other"
    expect column(tables, "by_family_type", "cost")
      == "-501250.0000 0.0000 2000000.0000 751250.0000 0.0000"
    expect tables.text_at("by_region.1.group") == "auckland"
    expect tables.json_at("by_region.1.cost") == "250000.0000"
  })
}

test "an analyst drills into any group, whose households keep their national tenths" {
  with_server(() => {
    ann = add_user("ann", :analyst)
    _ = compare(ann, [single("elsewhere", 1)])
    path = "/comparisons/{compare(ann, four_households())}"
    for (query, references, households) in [
      ("", "parent family pair rich", "1000.00"),
      ("tenth=4", "family", "300.50"),
      ("family_type=couple", "pair", "399.25"),
      ("region=auckland", "family rich", "400.75"),
      ("outcome=winner", "parent family", "500.50"),
      ("outcome=loser", "rich", "100.25"),
      ("outcome=unchanged", "pair", "399.25"),
      ("region=otago&outcome=winner&tenth=2", "parent", "200.00"),
      ("region=nelson", "", "0.00"),
    ] {
      expect column(ann.get("{path}/households?{query}"), "items", "reference") == references
      expect ann.get("{path}/tables?{query}").json_at("total.households") == households
    }

    expect ann.get("{path}/tables?region=auckland").json_at("by_tenth.3.households") == "300.50"
    next = ann.get("{path}/households?limit=3").text_at("next")
    expect column(ann.get("{path}/households?after={next}"), "items", "reference") == "rich"

    for query in ["tenth=11", "region=narnia"] {
      expect ann.get("{path}/tables?{query}").status() == 400
    }

    for part in ["tables", "households", "working?reference=rich"] {
      expect ann.get("/comparisons/9/{part}").status() == 404
    }
  })
}

test "drilling by outcome picks the households that the tables count, down to a cent" {
  with_server(() => {
    ann = add_user("ann", :analyst)
    sample = [single("0", 0), single("1", 1), single("2", 2), single("3", 3), single("4", 4)]

    // The first dollar is taxed a cent less, and each later one a cent more.
    proposal = Rules { bands: `[{"from":0,"rate":0.19},{"from":1,"rate":0.21}]` }
    path = "/comparisons/{compare(ann, sample, proposal: proposal)}"

    whole = ann.get("{path}/tables")
    for (outcome, counted_as, references) in [
      ("winner", "winners", "1"),
      ("loser", "losers", "3 4"),
      ("unchanged", "unchanged", "0 2"),
    ] {
      listed = ann.get("{path}/households?outcome={outcome}")
      expect column(listed, "items", "reference") == references
      expect listed.int_at("items.size") == whole.int_at("total.sample.{counted_as}")

      group = ann.get("{path}/tables?outcome={outcome}")
      expect group.json_at("total.households") == whole.json_at("total.{counted_as}")
      expect group.json_at("total.households") == group.json_at("total.{counted_as}")
    }
  })
}

test "a household's working shows each person's tax and each credit" {
  with_server(() => {
    ann = add_user("ann", :analyst)
    people = [(40, 110_000), (38, 10_000), (4, 0), (3, 0), (2, 0), (1, 0), (0, 0)]
    id = compare(ann, [household_json("../a;b", "1", "otago", "couple_with_children", people)])
    detail = ann.get("/comparisons/{id}/working?reference=..%2Fa%3Bb")
    expect column(detail, "baseline.people", "tax").starts_with("22000.00 2000.00 0.00")
    expect column(detail, "proposal.people", "tax").starts_with("23000.00 2000.00 0.00")
    expect detail.json_at("proposal.credits")
      == `[{"name":"Child","full":25000.00,"abated":20000.00,"paid":5000.00}]`
    expect detail.json_at("household.baseline_income") == "96000.00"
    expect detail.json_at("household.proposed_income") == "100000.00"
    expect ann.get("/comparisons/{id}/working?reference=a").status() == 404
  })
}

test "households keep their tenths under a proposal that reverses their order" {
  with_server(() => {
    ann = add_user("ann", :analyst)
    mild = compare(ann, four_households())
    drastic = add_scheme(ann, `[{"from":0,"rate":1}]`, child_credit).int_at("id")
    for id in [mild, post_comparison(ann, 1, 1, drastic).int_at("id")] {
      found = ann.get("/comparisons/{id}/households")
      expect column(found, "items", "reference") == "parent family pair rich"
      expect column(found, "items", "tenth") == "2 4 8 10"
    }
  })
}

test "a household that earns more ranks lower, if its credits shrink by more than that" {
  credit: Text =
    `{"name":"A credit","per":"household","amount":1000,"threshold":10000,"abatement_rate":0.6}`
  with_server(() => {
    ann = add_user("ann", :analyst)
    _ = compare(
      ann,
      [unweighted("a", 10_000), unweighted("b", 11_000)],
      baseline: Rules { bands: no_tax, credits: "[{credit},{credit}]" },
      proposal: Rules { bands: no_tax },
    )

    listed = ann.get("/comparisons/1/households")
    expect column(listed, "items", "reference") == "b a"
    expect column(listed, "items", "baseline_income") == "11800.00 12000.00"
    expect column(listed, "items", "tenth") == "3 8"
    expect ann.get("/comparisons/1/tables").json_at("total.cost") == "-2800.0000"
  })
}

test "paging through equal incomes gives each household once, in order of reference" {
  with_server(() => {
    ann = add_user("ann", :analyst)
    households = ["a", "9", "B", "10"].map(reference => unweighted(reference, 30_000))
    _ = compare(ann, households, Rules { bands: no_tax }, Rules { bands: no_tax })
    var after = ""
    for (reference, expected_tenth) in [("10", "2"), ("9", "4"), ("B", "7"), ("a", "9")] {
      page = ann.get("/comparisons/1/households?limit=1&after={after}")
      expect column(page, "items", "reference") == reference
      expect column(page, "items", "tenth") == expected_tenth
      if reference == "a" { expect not page.contains("next") } else { after = page.text_at("next") }
    }
  })
}

test "an average change that's halfway between two cents goes to the even one" {
  (income, cost, average) = each((1, "0.0100", "0.00"), (3, "0.0300", "0.02"))
  with_server(() => {
    ann = add_user("ann", :analyst)
    households = [unweighted("a", 0), unweighted("b", income)]
    _ = compare(ann, households, proposal: Rules { bands: flat_19 })
    tables = ann.get("/comparisons/1/tables")
    expect tables.json_at("total.cost") == cost
    expect tables.json_at("total.average_change") == average
  })
}

// ## Conditions and chains

// Each of the baseline's credits in a working, as full/abated/paid.
fn shrinking(working: Reply) -> Text {
  List
    .filled_by(working.int_at("baseline.credits.size"), at => {
      ["full", "abated", "paid"]
        .map(field => working.json_at("baseline.credits.{at}.{field}"))
        .join("/")
    })
    .join(" ")
    .replace(".00", "")
}

test "credits with conditions shrink in turn, as worked by hand" {
  with_server(() => {
    ann = add_user("ann", :analyst)
    id = compare_family_credits(ann)
    for (reference, credits, baseline, proposed) in [
      ("a", "13500/2500/11000 5000/0/5000 4000/0/4000 0/0/0", "60000.00", "60500.00"),
      ("b", "7500/7500/0 5000/2500/2500 0/0/0 0/0/0", "66500.00", "66700.00"),
      ("c", "7500/0/7500 0/0/0 0/0/0 0/0/0", "34700.00", "34360.00"),
      ("d", "0/0/0 0/0/0 0/0/0 520/260/260", "61060.00", "60300.00"),
      ("e", "7500/7500/0 0/0/0 4000/2500/1500 520/520/0", "65500.03", "65700.03"),
    ] {
      working = ann.get("/comparisons/{id}/working?reference={reference}")
      expect shrinking(working) == credits
      expect working.json_at("household.baseline_income") == baseline
      expect working.json_at("household.proposed_income") == proposed
    }
  })
}

test "a chain's first credit passes everything on if the household doesn't qualify" {
  credits = `[{"name":"Baby","per":"child","amount":3000,"max_age":0,`
    + `"threshold":40000,"abatement_rate":0.25},`
    + `{"name":"Child","per":"child","amount":2000,"abates_after":"Baby"}]`
  with_server(() => {
    ann = add_user("ann", :analyst)
    _ = add_population(ann, five_households)
    _ = add_scheme(ann, flat_20, credits)
    _ = post_comparison(ann, 1, 1, 1)
    expect shrinking(ann.get("/comparisons/1/working?reference=a")) == "0/0/0 4000/2500/1500"
  })
}

// ## Costings

// One scheme's tax, what each of its credits pays, and to how many households.
fn costs(costing: Reply, side: Str) -> Text {
  paid = column(costing, "{side}.credits", "paid")
  households = column(costing, "{side}.credits", "households")
  "{costing.json_at("{side}.tax")} | {paid} | {households}".replace(".0000", "").replace(".00", "")
}

test "the costing matches figures worked by hand" {
  with_server(() => {
    ann = add_user("ann", :analyst)
    path = "/comparisons/{compare_family_credits(ann)}/costing"
    whole = ann.get(path)
    expect whole.json_at("cost") == "-153170.0000"
    expect whole.json_at("baseline.credits.0")
      == `{"name":"Family","paid":1478750.0000,"households":150.50}`
    expect costs(whole, "baseline") == "9263400 | 1478750 1000000 415000 78000 | 150.50 300 110 300"
    expect costs(whole, "proposal") == "9726570 | 1578750 1200000 425000 78000 | 150.50 300 110 300"

    otago = ann.get("{path}?region=otago")
    expect otago.json_at("cost") == "32830.0000"
    expect costs(otago, "baseline") == "1343400 | 1478750 500000 400000 0 | 150.50 100 100 0"
    expect costs(otago, "proposal") == "1410570 | 1578750 500000 400000 0 | 150.50 100 100 0"

    losers = ann.get("{path}?outcome=loser")
    expect losers.json_at("cost") == "-245170.0000"
    expect losers.json_at("baseline.tax") == "4903400.0000"
    expect losers.json_at("proposal.tax") == "5148570.0000"

    nobody = ann.get("{path}?region=nelson")
    expect nobody.json_at("cost") == "0.0000"
    for side in ["baseline", "proposal"] {
      expect column(nobody, "{side}.credits", "name") == "Family In-work Infant Earner"
      expect costs(nobody, side) == "0 | 0 0 0 0 | 0 0 0 0"
    }
  })
}

test "each group's costing has the cost in its tables, even beside households of the same names" {
  queries = List.filled_by(10, at => "tenth={at + 1}")
    + FamilyType.all.map(family_type => "family_type={family_type.name}")
    + ["", "region=auckland", "outcome=winner", "outcome=unchanged", "region=otago&outcome=loser"]
  with_server(() => {
    ann = add_user("ann", :analyst)
    _ = compare(ann, [single("a", 500_000), single("d", 1)])
    path = "/comparisons/{compare_family_credits(ann)}"
    for query in queries {
      expect ann.get("{path}/costing?{query}").json_at("cost")
        == ann.get("{path}/tables?{query}").json_at("total.cost")
    }
  })
}

test "a costing is for analysts, and takes only the four filters" {
  with_server(() => {
    (ann, vic) = (add_user("ann", :analyst), add_user("vic", :adviser))
    _ = publish(ann, compare_family_credits(ann))
    expect is_refused_for(ann.get("/comparisons/1/costing?limit=5"), "limit")
    expect is_refused_for(ann.get("/comparisons/1/costing?region="), "region")
    expect vic.get("/comparisons/1/costing").status() == 403
    expect ann.get("/comparisons/99/costing").status() == 404
  })
}

test "a costing that's over $100 trillion is refused, and its comparison stays usable" {
  with_server(() => {
    ann = add_user("ann", :analyst)
    _ = add_scheme(ann, flat_20)
    for weight in ["500000", "500000.01"] {
      tycoons = household_json("a", weight, "otago", "single", [(30, 1_000_000_000)])
      _ = post_comparison(ann, add_population(ann, [tycoons]).int_at("id"), 1, 1)
    }

    side = `{"tax":100000000000000.0000,"credits":[]}`
    expect ann.get("/comparisons/1/costing").body
      == "\{\"baseline\":{side},\"proposal\":{side},\"cost\":0.0000}"
    expect ann.get("/comparisons/2/costing").status() == 422
    expect ann.get("/comparisons/2/costing?region=nelson").status() == 200
    expect ann.get("/comparisons/2/tables").status() == 200
  })
}

test "a comparison that was saved before credits had conditions can be costed" {
  people = `{"people":[{"age":30,"income":50000.00},{"age":2,"income":0.00}]}`
  rules = (
    `{"bands":` + flat_20 + `,"credits":[]}`,
    `{"bands":` + flat_20 + `,"credits":` + child_credit + `}`,
  )
  with_server(() => {
    expect run_sql([
      "insert into scheme values (1, 'Now', {rules.0}::text::jsonb), (2, 'New', {rules.1}::text::jsonb)",
      "insert into population values (1, 'Old', 1, 10)",
      "insert into household values (1, 'a', 10, 'otago', 'sole_parent', {people}::text::jsonb)",
      "insert into comparison values (1, 1, 1, 2)",
      "insert into outcome values (1, 'a', 10, 'otago', 'sole_parent', 6, 30769.23, 40000, 42500)",
    ]) == 200

    costing = admin().get("/comparisons/1/costing")
    expect costs(costing, "proposal") == "100000 | 25000 | 10"
    expect costing.json_at("cost") == admin().get("/comparisons/1/tables").json_at("total.cost")
  })
}

// ## Island subtotals

test "the island subtotals match figures worked by hand" {
  with_server(() => {
    ann = add_user("ann", :analyst)
    tables = ann.get("/comparisons/{compare_groups(ann, both_islands)}/tables")
    expect tables.json_at("total.cost") == "673000.0000" and tables.int_at("by_region.size") == 16
    expect tables.json_at("island_subtotals")
      == `[{"group":"north_island","households":2683.00,"winners":2183.00,"losers":500.00,`
        + `"unchanged":0.00,"gains":2183000.0000,"losses":1000000.0000,"cost":1183000.0000,`
        + `"average_change":440.92,"sample":{"winners":32,"losers":10,"unchanged":0}},`
        + `{"group":"south_island","households":690.00,"winners":90.00,"losers":300.00,`
        + `"unchanged":300.00,"gains":90000.0000,"losses":600000.0000,"cost":-510000.0000,`
        + `"average_change":-739.13,"sample":{"winners":10,"losers":12,"unchanged":10}}]`

    spread = ann.get("/comparisons/{compare_one_in_each_region(ann)}/tables")
    expect column(spread, "island_subtotals", "winners") == "9.00 7.00"
    expect column(spread, "island_subtotals", "cost") == "9000.0000 7000.0000"
  })
}

test "the four filters apply to the island subtotals, and an island isn't a filter" {
  with_server(() => {
    ann = add_user("ann", :analyst)
    path = "/comparisons/{compare_groups(ann, both_islands)}/tables"
    for (query, field, expected) in [
      ("outcome=loser", "losers", "500.00 300.00"),
      ("outcome=loser", "cost", "-1000000.0000 -600000.0000"),
      ("region=nelson", "winners", "0.00 50.00"),
      ("region=nelson", "cost", "0.0000 50000.0000"),
      ("region=nelson", "average_change", "null 1000.00"),
      ("tenth=1", "households", "300.00 0.00"),
      ("family_type=couple", "households", "0.00 0.00"),
    ] {
      expect column(ann.get("{path}?{query}"), "island_subtotals", field) == expected
    }

    nelson = ann.get("{path}?region=nelson")
    expect nelson.json_at("island_subtotals.0")
      == nelson.json_at("by_region.0").replace("northland", "north_island")
    expect is_refused_for(ann.get("{path}?island=south_island"), "island")
  })
}

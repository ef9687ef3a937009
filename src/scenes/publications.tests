import keys
import tasks
import server/scenarios { Reply, TestClient, kill, start }
import ../model/household { Region }
import ./helpers {
  Rules, add_user, admin, both_islands, column, compare, compare_groups, compare_one_in_each_region,
  compare_rise, flat_19, four_households, publish, run_sql, single, unweighted, with_minimum,
  with_server,
}

with scenarios
with Keys, keys.KeyChecks = helpers.test_keys()

// The cost, winners, losers and unchanged households in one row of a publication.
fn figures(shown: Reply, row: Str) -> Text {
  ["cost", "winners", "losers", "unchanged"]
    .map(figure => shown.json_at("tables.{row}.{figure}"))
    .join(" ")
}

const all_withheld: Str = "null null null null"
const all_unchanged: Str = "0.0000 0.00 0.00 2000.00"

// Publishes a comparison, and returns what an adviser then sees.
fn as_published(analyst: TestClient, comparison: Int) -> Reply {
  add_user("vic", :adviser).get("/publications/{publish(analyst, comparison).int_at("id")}")
}

// ## Publications

// Each of these loses $1,000 and stands for 100 households.
fn losers_in(region: Str, count: Size) -> List<Text> {
  List.filled_by(count, at => single("{region} {at}", 110_000, region))
}

fn three_regions() -> List<Text> {
  losers_in("northland", 2) + losers_in("auckland", 12) + losers_in("waikato", 10)
}

test "an adviser sees published tables, less a small region and the one that covers it" {
  with_server(() => {
    (ann, vic) = (add_user("ann", :analyst), add_user("vic", :adviser))
    comparison = compare(ann, three_regions())
    expect vic.get("/publications").int_at("items.size") == 0

    shown = vic.get("/publications/{publish(ann, comparison).int_at("id")}")
    expect shown.text_at("title") == "A child credit" and shown.int_at("tables.min_sample") == 10
    expect shown.json_at("tables.total")
      == `{"group":"all","cost":-2400000.0000,"winners":0.00,"losers":2400.00,"unchanged":0.00}`
    expect shown.json_at("tables.by_region.0")
      == `{"group":"northland","cost":null,"winners":null,"losers":null,"unchanged":null}`
    expect column(shown, "tables.by_region", "cost").starts_with("null -1200000.0000 null null")
    expect column(shown, "tables.by_region", "losers").starts_with("null 1200.00 null null")
    expect column(shown, "tables.by_family_type", "losers") == "2400.00 null null null null"
    expect column(shown, "tables.by_tenth", "cost").replace("null", "").is_blank()

    expect ann.get("/comparisons/{comparison}/tables").json_at("by_region.0.losers") == "200.00"
  })
}

test "a few winners withhold the counts, and a tiny sample withholds even the total" {
  with_server(() => {
    ann = add_user("ann", :analyst)
    _ = publish(ann, compare(ann, three_regions() + four_households()))
    expect ann.get("/publications/1").json_at("tables.total")
      == `{"group":"all","cost":-150000.0000,"winners":null,"losers":null,"unchanged":null}`

    _ = publish(ann, compare(ann, four_households()))
    expect ann.get("/publications/2").json_at("tables.total")
      == `{"group":"all","cost":null,"winners":null,"losers":null,"unchanged":null}`
  })
}

test "a publication outlasts a restart, and keeps the minimum that it was made under" {
  with_server(() => {
    ann = add_user("ann", :analyst)
    before = ann.get("/publications/{publish(ann, compare(ann, three_regions())).int_at("id")}")
    kill()
    start(["MIN_SAMPLE=2"])
    expect ann.get("/publications/1").body == before.body

    after = ann.get("/publications/{publish(ann, compare(ann, three_regions())).int_at("id")}")
    expect column(after, "tables.by_region", "losers").starts_with("200.00 1200.00 1000.00 null")
  })
}

test "under a minimum of 15, a total of 15 households is shown, and one of 14 isn't" {
  (count, total) = each((14, all_withheld), (15, "150.0000 15.00 0.00 0.00"))
  with_minimum(15, () => {
    ann = add_user("ann", :analyst)
    households = List.filled_by(count, at => unweighted("h{at}", 1_000))
    shown = as_published(ann, compare(ann, households, proposal: Rules { bands: flat_19 }))
    expect figures(shown, "total") == total and shown.int_at("tables.min_sample") == 15
  })
}

test "a comparison is published once, and stays until that's withdrawn" {
  with_server(() => {
    analysts = [add_user("ann", :analyst), add_user("bo", :analyst)]
    (ann, vic) = (analysts[0], add_user("vic", :adviser))
    comparison = compare(ann, four_households())
    expect tasks.map_index(2, i => publish(analysts[i], comparison).status()).sorted() == [201, 409]
    expect publish(ann, 9).status() == 404
    expect ann.delete("/comparisons/{comparison}").status() == 409

    path = "/publications/{vic.get("/publications").int_at("items.0.id")}"
    expect ann.delete(path).status() == 204 and vic.get(path).status() == 404
    expect ann.delete("/comparisons/{comparison}").status() == 204
  })
}

test "a repeated publication gets its first reply even once it's withdrawn, and publishes nothing" {
  with_server(() => {
    ann = add_user("ann", :analyst)
    comparison = compare(ann, four_households())
    first = publish(ann.with_header("idempotency-key", "k"), comparison)
    expect ann.delete("/publications/{first.int_at("id")}").status() == 204

    repeat = publish(ann.with_header("idempotency-key", "k"), comparison)
    expect repeat.status() == 201 and repeat.body == first.body
    expect ann.get("/publications").int_at("items.size") == 0

    expect publish(ann.with_header("idempotency-key", "new"), comparison).status() == 201
    expect ann.get("/publications").int_at("items.size") == 1
  })
}

test "analysts are told which comparison was published, and advisers aren't" {
  with_server(() => {
    (ann, vic) = (add_user("ann", :analyst), add_user("vic", :adviser))
    _ = compare(ann, four_households())
    _ = publish(ann, compare(ann, four_households()))
    for (path, field) in [
      ("/publications", "items.0.comparison_id"),
      ("/publications/1", "comparison_id"),
    ] {
      expect ann.get(path).int_at(field) == 2 and admin().get(path).int_at(field) == 2
      expect vic.get(path).contains("A child credit") and not vic.get(path).contains("comparison")
    }
  })
}

// ## Tenths

fn tenth(shown: Reply, number: Int) -> Text { figures(shown, "by_tenth.{number - 1}") }

test "a tenth's cost of 0 doesn't give away the top tenth's 3 unchanged households" {
  with_server(() => {
    ann = add_user("ann", :analyst)
    shown = as_published(ann, compare_rise(ann, 183_000))
    for row in ["total", "by_family_type.0", "by_region.1"] {
      expect figures(shown, row) == "-1530000.0000 0.00 1700.00 18300.00"
    }

    for number in 2..=9 { expect tenth(shown, number) == all_unchanged }
    expect tenth(shown, 1) == all_withheld and tenth(shown, 10) == all_withheld

    unpublished = admin().get("/comparisons/1/tables")
    expect unpublished.json_at("by_tenth.0.cost") == "0.0000"
    expect unpublished.json_at("by_tenth.9.cost") == "-1530000.0000"
  })
}

test "a tenth whose counts are shown keeps its cost, while others lose theirs" {
  with_server(() => {
    ann = add_user("ann", :analyst)
    shown = as_published(ann, compare_rise(ann, 163_000))
    expect tenth(shown, 1) == all_withheld and tenth(shown, 9) == all_withheld
    for number in 2..=8 { expect tenth(shown, number) == all_unchanged }
    expect tenth(shown, 10) == "-5500000.0000 0.00 2000.00 0.00"
    expect figures(shown, "total") == "-7030000.0000 0.00 3700.00 16300.00"
  })
}

test "tenths whose counts are withheld keep their costs, if incomes change in each" {
  credit: Str =
    `[{"name":"Low","per":"household","amount":1000,"threshold":10000,"abatement_rate":1}]`
  with_server(() => {
    ann = add_user("ann", :analyst)
    shown = as_published(ann, compare_rise(ann, 183_000, credit))
    expect tenth(shown, 1) == "1000000.0000 null null null"
    expect tenth(shown, 10) == "-1530000.0000 null null null"
    expect figures(shown, "total") == "-530000.0000 1000.00 1700.00 17300.00"
  })
}

test "a rise that takes in exactly the top tenth withholds nothing of any tenth" {
  with_server(() => {
    ann = add_user("ann", :analyst)
    shown = as_published(ann, compare_rise(ann, 180_000))
    for number in 1..=9 { expect tenth(shown, number) == all_unchanged }
    expect tenth(shown, 10) == "-2100000.0000 0.00 2000.00 0.00"
  })
}

// ## Island subtotals

fn shown_regions(shown: Reply) -> List<Region> {
  Region.all.filter(region => figures(shown, "by_region.{Int(region)}") != all_withheld)
}

const both_islands_published: Text = `[{"group":"north_island","cost":1183000.0000,"winners":2183.00,"losers":500.00,"unchanged":0.00},`
  + `{"group":"south_island","cost":-510000.0000,"winners":90.00,"losers":300.00,"unchanged":300.00}]`

test "a published subtotal counts the regions that are withheld" {
  with_server(() => {
    ann = add_user("ann", :analyst)
    shown = as_published(ann, compare_groups(ann, both_islands))
    expect shown_regions(shown) == [:auckland, :canterbury]
    expect shown.json_at("tables.island_subtotals") == both_islands_published
  })
}

test "an island with every household has the total's figures, and the empty one is withheld" {
  with_server(() => {
    ann = add_user("ann", :analyst)
    shown = as_published(ann, compare_groups(ann, both_islands[..2]))
    for row in ["total", "island_subtotals.0"] {
      expect figures(shown, row) == "1000000.0000 2000.00 500.00 0.00"
    }

    expect figures(shown, "island_subtotals.1") == all_withheld
  })
}

test "two small islands are withheld, though their total is shown" {
  with_server(() => {
    ann = add_user("ann", :analyst)
    shown = as_published(ann, compare_one_in_each_region(ann))
    expect figures(shown, "total") == "16000.0000 16.00 0.00 0.00"
    for at in 0..2 {
      expect figures(shown, "island_subtotals.{at}") == all_withheld
    }
  })
}

// Northland's 2 would be the North less Auckland, or the total less the South and Auckland.
test "neither subtotal gives away a small region whose cover is on the other island" {
  with_server(() => {
    ann = add_user("ann", :analyst)
    comparison = compare_groups(ann, [
      (:northland, 2, "1", 30_000),
      (:auckland, 20, "1", 30_000),
      (:nelson, 10, "1", 30_000),
      (:canterbury, 20, "1", 30_000),
    ])

    shown = as_published(ann, comparison)
    expect figures(shown, "total") == "52000.0000 52.00 0.00 0.00"
    expect shown_regions(shown) == [:auckland, :canterbury]
    for at in 0..2 {
      expect figures(shown, "island_subtotals.{at}") == all_withheld
    }
  })
}

test "a publication that was saved without subtotals gets them only by being published again" {
  with_server(() => {
    ann = add_user("ann", :analyst)
    tables = as_published(ann, compare_groups(ann, both_islands)).json_at("tables")
    older = compare_groups(ann, both_islands)
    expect run_sql([
      """
        insert into publication (comparison_id, title, tables)
        select {older}, title, tables - 'island_subtotals' from publication
        """,
    ]) == 200

    expect not ann.get("/publications/2").contains("island")
    expect ann.get("/publications/2").json_at("tables")
      == tables.replace(`,"island_subtotals":` + both_islands_published, "")
    expect ann.delete("/publications/2").status() == 204
    expect as_published(ann, older).json_at("tables") == tables
  })
}
